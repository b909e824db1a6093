test "a new room never replaces one that has the same code" with Shared = new() {
  for _ in 0..code_size { Random.below.answer_next(0) }
  first = open_room()
  for _ in 0..code_size { Random.below.answer_next(0) }
  second = open_room()
  expect first.code == "AAAA-AAAA" and second.code != first.code
}

test "the two keys are drawn separately, and again if they're the same" {
  for letter in [0, 0, 1, 2] {
    for _ in 0..code_size { Random.below.answer_next(letter) }
  }

  expect random_keys() == Both { left: "BBBB-BBBB", right: "CCCC-CCCC" }
}
