import ./samples { sample_pair, standing }

test "east and west are mirrored" {
  pair = sample_pair()
  expect pair.after(pair.start(), :east) == standing((0, 1), (0, 3))
  expect pair.after(standing((0, 1), (0, 3)), :west) == pair.start()
}

test "a wall stops just the player who meets it" {
  pair = sample_pair()
  expect pair.after(pair.start(), :south) == standing((1, 0), (0, 4))
  expect pair.after(standing((1, 0), (0, 4)), :east) == standing((1, 0), (0, 3))
  expect pair.after(pair.start(), :north) == pair.start()
}

test "a door is open only if the other player is on its plate as the move begins" {
  pair = sample_pair()
  expect pair.after(standing((0, 1), (0, 3)), :south) == standing((0, 1), (0, 3))
  expect pair.after(standing((0, 2), (0, 3)), :south) == standing((1, 2), (1, 3))
  expect pair.after(standing((1, 2), (1, 3)), :north) == standing((0, 2), (1, 3))
  expect pair.after(standing((0, 2), (1, 3)), :north) == standing((0, 2), (0, 3))
}
