import ./model { Model }
import ./samples { sample_pair }
import ./seat { Seat }
import ./view { View }

test "a deal can be escaped as it's drawn, in just the moves that it says" {
  deal = Deal.from_seed(each(0..20))
  pair = deal.chart.pair
  drawn =
    Model(View(pair, pair.start(), :left).picture(), View(pair, pair.start(), :right).picture())
  expect drawn.shortest_route(drawn.players())?.size == deal.fewest_moves()
  expect 12 <= deal.fewest_moves() <= 18
}

test "neither player can get out without the other's plates" {
  var pair = Deal.from_seed(each(0..5)).chart.pair
  pair.mazes.at(each(Seat.all)).plates = [none; cell_count]
  expect Chart(pair).distance(pair.start()) is none
}

// The privacy proof holds for any pair, even one in which a player's maze is a map of their
// friend's.
test "the two players are dealt different mazes" {
  Both { left, right } = Deal.from_seed(each(0..20)).chart.pair.mazes
  expect left.east_sides.map(side => side is :gap) != right.east_sides.map(side => side is :gap)
}

test "a maze shows each of its marks once" (seed: Int) {
  var rng = random.new(seed)
  built = random_maze(edit rng, doors: [:a, :b], plates: [:c, :d])
  picture = View { maze: built, cell: built.start, open_door: none }.picture()
  for mark in [" @ ", " X ", " c ", " d ", "A", "B"] { expect picture.count(mark) == 1 }
}

test "a pair with no escape isn't a deal" {
  var pair = sample_pair()
  expect Deal.of(pair)?.fewest_moves() == 4
  pair.mazes.left.exit = Cell { row: 4, column: 4 }
  expect Deal.of(pair) is none
}
