// Deals pairs of mazes. Chance proposes them, and the solver decides.
import random { Rng }
import ./chart { Chart }
import ./level { Level }
import ./maze { Cell, CellIndex, Direction, Letter, Maze, Side, cell_count }
import ./mirror { Pair, Position, can_escape }
import ./seat { Both }

const trap_depth = 12  // the most moves that a trap may be from the start

// Without a few loops, a maze is mostly dead ends, and nearly every pull is a bump.
const loop_count = 4

// A solved pair of mazes that's fit to be played at a level.
pub type Deal { pub readonly chart: Chart, pub readonly level: Level }
  claim can_escape(@chart.pair, @chart.pair.start(), @level.moves)

// Returns none if the pair can't be escaped within the level's moves.
pub fn Deal.of(pair: Pair, level: Level) -> Deal? {
  chart = Chart(pair)
  if chart.has_escape(pair.start(), level.moves) { Deal { chart, level } } else { none }
}

pub fn Deal.fewest_moves(self) -> Size {
  claim never panics
  claim every moves: Int {
    can_escape(@chart.pair, @chart.pair.start(), moves) == (moves >= result)
  }

  @chart.distance(@chart.pair.start()) else panic("a deal can be escaped")
}

spec fn is_dead_end(pair: Pair, position: Position) -> Bool {
  every moves: Int { not can_escape(pair, position, moves) }
}

// Whether some series of at most `depth` moves leaves no way out. The game has to be winnable until
// the last of them, or the players would be stopped sooner.
spec fn can_be_trapped(pair: Pair, from: Position, moves_left: Int, depth: Int) -> Bool {
  if depth <= 0 or not can_escape(pair, from, moves_left) { return false }
  any move: Direction {
    is_dead_end(pair, pair.after(from, move))
      or can_be_trapped(pair, pair.after(from, move), moves_left - 1, depth - 1)
  }
}

// The players can still win from there after that many moves, and a trap that's near enough to it
// is near enough to the start.
spec fn Deal.is_on_the_way(self, place: Position, made: Int) -> Bool {
  pair = @chart.pair
  can_escape(pair, place, @level.moves - made)
    and if can_be_trapped(pair, place, @level.moves - made, trap_depth - made) {
      can_be_trapped(pair, pair.start(), @level.moves, trap_depth)
    }
}

// Whether a few moves from the start can leave no way out. The search stops where too few moves
// would be left, since the players are stopped there too.
fn Deal.has_trap(self) -> Bool {
  claim if result {
    can_be_trapped(@chart.pair, @chart.pair.start(), @level.moves, trap_depth)
  }

  start = @chart.pair.start()
  var seen = Set.of([start]), frontier: List<Position> = [start]
  for made in 0..trap_depth {
    invariant every place in frontier { @is_on_the_way(place, made) }

    var further = List<Position>()
    for from in frontier {
      invariant every place in further { @is_on_the_way(place, made + 1) }

      for move in Direction.all {
        next = @chart.pair.after(from, move)
        if @chart.distance(next) is none { return true }
        if @chart.has_escape(next, @level.moves - made - 1) and seen.add(next) {
          further.push(next)
        }
      }
    }

    frontier = further
  }

  false
}

pub fn Deal.from_seed(seed: Int, level: Level) -> Deal {
  claim result.level == level
  claim match level {
    :easy => 7 <= result.fewest_moves() <= 11
    :normal => 12 <= result.fewest_moves() <= 18
    :hard => 20 <= result.fewest_moves() <= 26
  }

  claim if level is :hard {
    can_be_trapped(result.chart.pair, result.chart.pair.start(), 55, 12)
  }

  var rng = random.new(seed)
  loop {
    left = random_maze(edit rng, doors: [:a, :b], plates: [:c, :d])
    right = random_maze(edit rng, doors: [:c, :d], plates: [:a, :b])
    deal = Deal.of(Pair { mazes: Both { left, right } }, level) else continue
    is_right_length = level.min_escape <= deal.fewest_moves() <= level.max_escape
    if is_right_length and (not level.needs_trap or deal.has_trap()) { return deal }
  }
}

// The side between two neighbors. `far` is east or south of `near`.
data Border { near: CellIndex, far: CellIndex, is_east: Bool }

fn all_borders() -> List<Border> {
  var borders = List<Border>()
  for near in 0..cell_count {
    for is_east in [true, false] {
      far = Cell.at(near).neighbor(if is_east { :east } else { :south }) else continue
      borders.push(Border { near, far: far.index(), is_east })
    }
  }

  borders
}

fn set_side(edit built: Maze, border: Border, side: Side) {
  edit sides = if border.is_east { built.east_sides } else { built.south_sides }
  sides[border.near] = side
}

// Builds a maze in two parts, one with the start and one with the exit. Only doors join them, so
// each player needs the other.
fn random_maze(edit rng: Rng, doors: [Letter; 2], plates: [Letter; 2]) -> Maze {
  spots = rng.sample(List.filled_by(cell_count, index => Cell.at(index)), 2 + plates.size)
  var built = Maze { start: spots[0], exit: spots[1] }
  for at, letter in plates { built.plates[spots[2 + at].index()] = letter }

  var walls = carve(edit built, edit rng)
  for _ in 0..loop_count {
    if walls.inner.pop() is some(border) { set_side(edit built, border, :gap) }
  }

  // One door leads to the exit. The other may be a second way there, a shortcut or a false lead.
  letters = rng.sample(doors, doors.size)
  gate = walls.dividing.pop() else panic("the two parts touch")
  spare = rng.choice(walls.dividing + walls.inner) else panic("the two parts touch at least twice")
  set_side(edit built, gate, :door(letters[0]))
  set_side(edit built, spare, :door(letters[1]))
  built
}

// The walls between a maze's two parts, and those inside either, in a random order.
data Walls { dividing: List<Border>, inner: List<Border> }

// Knocks down walls until every cell has one path to the start or else to the exit. This is
// Kruskal's algorithm, except that it never joins those two.
fn carve(edit built: Maze, edit rng: Rng) -> Walls {
  var borders = all_borders(), standing = List<Border>()
  var parts = List.filled_by(cell_count, index => index)
  rng.shuffle(edit borders)
  for border in borders {
    (near, far) = (parts[border.near], parts[border.far])
    ends = [parts[built.start.index()], parts[built.exit.index()]]
    if near == far or (ends.has(near) and ends.has(far)) {
      standing.push(border)
      continue
    }

    set_side(edit built, border, :gap)
    for edit part in parts {
      if part == far { part = near }
    }
  }

  Walls {
    dividing: standing.filter(wall => parts[wall.near] != parts[wall.far]),
    inner: standing.filter(wall => parts[wall.near] == parts[wall.far]),
  }
}
