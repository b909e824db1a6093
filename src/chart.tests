import ./samples { pair_with_trap, sample_pair, standing }

test "finds the shortest escape" {
  pair = sample_pair()
  chart = Chart(pair)
  expect chart.shortest_route(pair.start()) == [:east, :east, :south, :south]
  expect chart.has_escape(pair.start(), 4) and not chart.has_escape(pair.start(), 3)
  expect chart.distance(pair.exits()) == 0
  expect chart.distance(standing((1, 0), (0, 4))) == 5
}

test "a door without its plate leaves no escape" {
  var pair = sample_pair()
  pair.mazes.left.plates[2] = none
  expect Chart(pair).shortest_route(pair.start()) is none
}

test "there's no escape once both players are shut in" {
  pair = pair_with_trap()
  chart = Chart(pair)
  expect chart.distance(pair.start()) == 4
  expect chart.distance(pair.after(pair.start(), :south)) is none
}
