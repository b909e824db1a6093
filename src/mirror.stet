// How two players move through a pair of mazes, and what it means to escape.
import ./maze { Cell, Direction, Letter, Maze }
import ./seat { Both, Seat }

pub data Pair { mazes: Both<Maze> }

// Where both players stand.
pub type Position = Both<Cell>

// A move has the same effect whoever makes it, so it's named by the way that the left player goes.
// This returns the way that the player in `seat` goes. It also converts back.
pub table seen_from(seat: Seat, move: Direction) -> Direction {
  :right | :east => :west
  :right | :west => :east
  _      | _     => move
}

pub fn Pair.start(self) -> Position { Both { left: @mazes.left.start, right: @mazes.right.start } }

pub fn Pair.exits(self) -> Position { Both { left: @mazes.left.exit, right: @mazes.right.exit } }

// Returns the plate that the player in `seat` stands on.
pub fn Pair.pressed_by(self, seat: Seat, position: Position) -> Letter? {
  @mazes.at(seat).plate(position.at(seat))
}

// A player goes one cell that way, unless there's a wall, or a door whose plate isn't pressed.
spec fn is_fair_step(maze: Maze, from: Cell, way: Direction, pressed: Letter?, to: Cell) -> Bool {
  side = maze.side(from, way)
  if side is :wall or (side is :door(letter) and pressed != letter) { return to == from }
  match way {
    :north => to.row == from.row - 1 and to.column == from.column
    :south => to.row == from.row + 1 and to.column == from.column
    :east => to.row == from.row and to.column == from.column + 1
    :west => to.row == from.row and to.column == from.column - 1
  }
}

// The mover steps that way, and their friend is pulled the mirrored way.
pub spec fn is_fair_move(
  pair: Pair,
  from: Position,
  mover: Seat,
  way: Direction,
  to: Position,
) -> Bool {
  friend = mover.other()
  own = pair.mazes.at(mover)
  theirs = pair.mazes.at(friend)
  pull: Direction = if way is :east { :west } else if way is :west { :east } else { way }
  is_fair_step(own, from.at(mover), way, theirs.plate(from.at(friend)), to.at(mover))
    and is_fair_step(theirs, from.at(friend), pull, own.plate(from.at(mover)), to.at(friend))
}

pub fn Pair.after(self, from: Position, move: Direction) -> Position {
  claim every mover: Seat {
    is_fair_move(self, from, mover, seen_from(mover, move), result)
  }

  Both {
    left: @mazes.left.walk(from.left, move, @pressed_by(:right, from)),
    right: @mazes.right.walk(from.right, seen_from(:right, move), @pressed_by(:left, from)),
  }
}

// Returns where a series of moves leads.
pub spec fn end_of(pair: Pair, from: Position, route: [Direction]) -> Position {
  first = route.first() else return from
  end_of(pair, pair.after(from, first), route[1..])
}

pub proof fn one_more_move(pair: Pair, from: Position, route: [Direction], move: Direction) {
  claim end_of(pair, from, route + [move]) == pair.after(end_of(pair, from, route), move)

  if route.first() is some(first) {
    one_more_move(pair, pair.after(from, first), route[1..], move)
  }
}

// Whether the players can stand on both exits at once within that many moves.
pub spec fn can_escape(pair: Pair, from: Position, moves: Int) -> Bool {
  if moves < 0 { return false }
  from == pair.exits()
    or can_escape(pair, pair.after(from, :north), moves - 1)
    or can_escape(pair, pair.after(from, :south), moves - 1)
    or can_escape(pair, pair.after(from, :east), moves - 1)
    or can_escape(pair, pair.after(from, :west), moves - 1)
}

// `can_escape` overlooks no route.
pub proof fn every_route_counts(pair: Pair, from: Position, route: [Direction], moves: Int) {
  require end_of(pair, from, route) == pair.exits(), route.size <= moves
  claim can_escape(pair, from, moves)

  if route.first() is some(first) {
    every_route_counts(pair, pair.after(from, first), route[1..], moves - 1)
  }
}

pub proof fn a_spare_move_is_harmless(pair: Pair, from: Position, moves: Int) {
  claim if can_escape(pair, from, moves) { can_escape(pair, from, moves + 1) }
}
