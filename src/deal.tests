import ./model { Model }
import ./samples { pair_with_trap, sample_pair }
import ./seat { Seat }
import ./view { View }

fn Deal.as_drawn(self) -> Model {
  pair = @chart.pair
  Model(View(pair, pair.start(), :left).picture(), View(pair, pair.start(), :right).picture())
}

test "a deal can be escaped as it's drawn, in just the moves that it says" {
  (level, low, high) = each((Level.easy, 7, 11), (Level.normal, 12, 18), (Level.hard, 20, 26))
  deal = Deal.from_seed(each(0..20), level)
  drawn = deal.as_drawn()
  expect drawn.shortest_route(drawn.players())?.size == deal.fewest_moves()
  expect low <= deal.fewest_moves() <= high and deal.level == level
}

test "every hard deal has a trap as it's drawn" {
  expect Deal.from_seed(each(0..20), :hard).as_drawn().trap(55) is not none
}

test "a trap is found just where there is one" {
  expect Deal.of(pair_with_trap(), :hard)?.has_trap() == true
  expect Deal.of(sample_pair(), :hard)?.has_trap() == false
}

test "neither player can get out without the other's plates" {
  var pair = Deal.from_seed(each(0..5), each(Level.all)).chart.pair
  pair.mazes.at(each(Seat.all)).plates = [none; cell_count]
  expect Chart(pair).distance(pair.start()) is none
}

// The privacy proof holds for any pair, even one in which a player's maze is a map of their
// friend's.
test "the two players are dealt different mazes" {
  Both { left, right } = Deal.from_seed(each(0..20), each(Level.all)).chart.pair.mazes
  expect left.east_sides.map(side => side is :gap) != right.east_sides.map(side => side is :gap)
}

test "a maze shows each of its marks once" (seed: Int) {
  var rng = random.new(seed)
  built = random_maze(edit rng, doors: [:a, :b], plates: [:c, :d])
  picture = View { maze: built, cell: built.start, open_door: none }.picture()
  for mark in [" @ ", " X ", " c ", " d ", "A", "B"] { expect picture.count(mark) == 1 }
}

test "a pair with no escape isn't a deal" {
  var pair = sample_pair()
  expect Deal.of(pair, :normal)?.fewest_moves() == 4
  pair.mazes.left.exit = Cell { row: 4, column: 4 }
  expect Deal.of(pair, :normal) is none
}
