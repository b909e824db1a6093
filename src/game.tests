import random
import ./model { Model }
import ./samples { pair_with_trap, sample_pair }

fn game_on(pair: Pair, level: Level = :normal) -> Game {
  Game(Frozen.of(Deal.of(pair, level) else panic("the pair has no escape")))
}

// Has the players take turns to make moves, which are given as the left player sees them.
fn Game.play(edit self, moves: [Direction]) {
  for move in moves { @step(@now.turn, seen_from(@now.turn, move)) }
}

test "the players take turns, each in their own directions" {
  var game = game_on(sample_pair())
  expect game.step(:right, :west) fails :not_your_turn
  game.step(:left, :east)
  expect game.step(:left, :east) fails :not_your_turn
  game.step(:right, :west)
  game.step(:left, :south)

  // One exit isn't enough.
  expect game.now.position.right == game.pair().mazes.right.exit
  expect game.status() == :playing and game.shortest_route() is none
  expect game.undo() fails :nothing_to_undo

  game.step(:right, :south)
  expect game.status() == :escaped and game.shortest_route() == game.now.route
  expect game.step(:left, :north) fails :game_over
}

test "a move that shuts the players in has to be undone" {
  var game = game_on(pair_with_trap())
  game.play([:north])
  before = game.now
  game.play([:south])
  expect game.status() == :stuck and game.is_shut_in()
  expect game.step(:left, :north) fails :must_undo

  game.undo()
  expect game.now == before and game.status() == :playing and game.undos == 1
  expect game.undo() fails :nothing_to_undo
}

test "a level's last move can win, and wasting one more is reported at once" {
  (level, moves) = each((Level.easy, 40), (Level.normal, 50), (Level.hard, 55))
  var game = game_on(sample_pair(), level)
  game.play(List.filled(moves - 4, Direction.north))
  expect game.status() == :playing
  game.play([:north])
  expect game.status() == :stuck and not game.is_shut_in()

  game.undo()
  game.play([:east, :east, :south, :north])
  expect game.status() == :stuck and game.moves_left() == 0
  game.undo()
  game.play([:south])
  expect game.status() == :escaped and game.moves_left() == 0
}

test "each player has their level's messages" {
  (level, messages) = each((Level.easy, 8), (Level.normal, 6), (Level.hard, 4))
  var game = game_on(sample_pair(), level)
  for sender in Seat.all {
    for _ in 0..messages { game.spend_message(sender, "hi") }
    expect game.spend_message(sender, "hi") fails :out_of_messages
  }
}

fn Game.as_drawn(self) -> Model { Model(@view(:left).picture(), @view(:right).picture()) }

test "random play agrees with the model at each move, and undoing always leads out" {
  seed = each(0..6)
  (level, moves) = each((Level.easy, 40), (Level.normal, 50), (Level.hard, 55))
  var game = Game(Frozen.of(Deal.from_seed(seed, level))), rng = random.new(seed)
  drawn = game.as_drawn()
  var spots = drawn.players(), moves_left = moves
  while spots != drawn.exits() {
    expect game.status() == :playing
    move = Direction.all[rng.below(4)]
    game.play([move])
    next = drawn.after(spots, move.letter[0])
    expect game.as_drawn().players() == next

    if drawn.shortest_route(next) is some(route) and route.size < moves_left {
      spots = next
      moves_left -= 1
    } else {
      expect game.status() == :stuck
      game.undo()
    }

    expect game.as_drawn().players() == spots and game.moves_left() == moves_left
  }

  expect game.status() == :escaped
}
