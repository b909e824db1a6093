// Solves a pair of mazes: finds how far every position is from an escape.
import ./maze { Cell, Direction, cell_count }
import ./mirror { Pair, Position, can_escape, end_of }
import ./seat { Both }

const position_count = cell_count * cell_count

type PositionIndex = Int where 0 <= it < position_count

fn index_of(position: Position) -> PositionIndex {
  claim position_at(result) == position

  position.left.index() * cell_count + position.right.index()
}

fn position_at(index: PositionIndex) -> Position {
  Both { left: Cell.at(index / cell_count), right: Cell.at(index % cell_count) }
}

// Where the four moves lead from each position. Working this out once makes the search much faster.
type Successors = [[PositionIndex; 4]; position_count]

fn successors_of(pair: Pair, from: Position) -> [PositionIndex; 4] {
  [
    index_of(pair.after(from, :north)),
    index_of(pair.after(from, :south)),
    index_of(pair.after(from, :east)),
    index_of(pair.after(from, :west)),
  ]
}

spec fn is_table_for(pair: Pair, successors: Successors) -> Bool {
  every at in 0..position_count { successors[at] == successors_of(pair, position_at(at)) }
}

fn all_successors(pair: Pair) -> Successors {
  claim is_table_for(pair, result)

  var successors: Successors = [[0; 4]; position_count]
  for index in 0..position_count { successors[index] = successors_of(pair, position_at(index)) }
  successors
}

// The fewest moves to an escape from each position, or none if no escape is known.
type Distances = [Size?; position_count]

spec fn is_within(distance: Size?, moves: Int) -> Bool {
  distance is some(fewest) and fewest <= moves
}

// The distances say exactly which positions can be escaped from in that many moves.
spec fn is_exact(pair: Pair, distances: Distances, moves: Int) -> Bool {
  every from: Position {
    is_within(distances[index_of(from)], moves) == can_escape(pair, from, moves)
  }
}

spec fn is_capped(distances: Distances, depth: Int) -> Bool {
  every distance in distances { distance is none or is_within(distance, depth) }
}

pub type Chart { pub readonly pair: Pair, distances: Distances }
  claim every moves: Int { is_exact(@pair, @distances, moves) }

// Searches back from the exits, one move further in each round, until a round finds nothing new.
pub fn Chart.new(pair: Pair) -> Chart {
  claim result.pair == pair

  successors = all_successors(pair)
  var distances: Distances = [none; position_count], depth: Size = 0
  distances[index_of(pair.exits())] = 0
  loop {
    invariant every moves: Int {
      if moves <= depth { is_exact(pair, distances, moves) }
    }

    deeper = deepen(pair, successors, distances, depth)
    if deeper == distances { break }
    distances = deeper
    depth += 1
  }

  prove every moves: Int { is_exact(pair, distances, moves) } by {
    if moves > depth { stays_exact(pair, distances, depth, moves) }
  }

  Chart { pair, distances }
}

// Adds the positions that are one move from a known one.
fn deepen(pair: Pair, successors: Successors, known: Distances, depth: Size) -> Distances {
  proved require is_table_for(pair, successors)
  proved require is_capped(known, depth), is_exact(pair, known, depth)
  claim is_capped(result, depth + 1), is_exact(pair, result, depth + 1)
  claim every at in 0..position_count {
    result[at] == known[at]
      or (known[at] is none and result[at] is some(fewest) and fewest == depth + 1)
  }

  var deeper = known
  for index in 0..position_count {
    // So far, just the positions that need exactly one more move have been added.
    invariant every at in 0..position_count {
      if at < index and known[at] is none and can_escape(pair, position_at(at), depth + 1) {
        deeper[at] is some(fewest) and fewest == depth + 1
      } else {
        deeper[at] == known[at]
      }
    }

    if known[index] is none and successors[index].any(next => known[next] is not none) {
      deeper[index] = depth + 1
    }
  }

  prove every from: Position {
    if can_escape(pair, from, depth) { can_escape(pair, from, depth + 1) }
  } by {
    mirror.a_spare_move_is_harmless(pair, from, depth)
  }

  deeper
}

// If one more move doesn't help from any position, no number of them does.
proof fn stays_exact(pair: Pair, distances: Distances, depth: Size, moves: Int) {
  require is_capped(distances, depth), moves > depth
  require is_exact(pair, distances, depth), is_exact(pair, distances, depth + 1)
  claim is_exact(pair, distances, moves)

  if moves > depth + 1 { stays_exact(pair, distances, depth, moves - 1) }
}

// Returns the fewest moves to an escape, or none if no number of moves would do.
pub fn Chart.distance(self, from: Position) -> Size? {
  claim every moves: Int {
    can_escape(@pair, from, moves) == (result is some(fewest) and fewest <= moves)
  }

  @distances[index_of(from)]
}

pub fn Chart.has_escape(self, from: Position, moves: Int) -> Bool {
  claim result == can_escape(@pair, from, moves)

  @distance(from) is some(fewest) and fewest <= moves
}

// Returns one of the shortest escapes, or none if there's no escape.
pub fn Chart.shortest_route(self, from: Position) -> List<Direction>? {
  claim never panics
  claim terminates
  claim if result is some(found) {
    end_of(@pair, from, found) == @pair.exits() and not can_escape(@pair, from, found.size - 1)
  } else {
    every moves: Int { not can_escape(@pair, from, moves) }
  }

  fewest = try @distance(from)
  var route = List<Direction>(), position = from
  while position != @pair.exits() {
    invariant end_of(@pair, from, route) == position
    invariant can_escape(@pair, position, fewest - route.size)
    decreases fewest - route.size

    moves_after = fewest - route.size - 1
    move = Direction.all.first_where(way => @has_escape(@pair.after(position, way), moves_after))
      else panic("an escape has a first move")
    proof mirror.one_more_move(@pair, from, route, move)
    route.push(move)
    position = @pair.after(position, move)
  }

  route
}
