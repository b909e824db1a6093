// Mazes for tests, which are read from pictures.
import ./maze { Cell, Letter, Maze, Side, cell_count }
import ./mirror { Pair, Position }
import ./seat { Both }

// The shortest escape takes 4 moves, which the left player sees as e e s s. The right player has to
// go through door C on the third, while the left one is on its plate.
pub const left_picture = """
    +---+---+---+---+---+
    | @       c |   |   |
    +   +---+   +---+---+
    |   |   |   |   |   |
    +---+---+   +---+---+
    |   |   | X |   |   |
    +---+---+---+---+---+
    |   |   |   |   |   |
    +---+---+---+---+---+
    |   |   |   |   |   |
    +---+---+---+---+---+
    """

pub const right_picture = """
    +---+---+---+---+---+
    |   |   |   |     @ |
    +---+---+---+-C-+---+
    |   |   |   | X |   |
    +---+---+---+---+---+
    |   |   |   |   |   |
    +---+---+---+---+---+
    |   |   |   |   |   |
    +---+---+---+---+---+
    |   |   |   |   |   |
    +---+---+---+---+---+
    """

pub fn sample_pair() -> Pair {
  Pair { mazes: Both { left: read_maze(left_picture), right: read_maze(right_picture) } }
}

// The same, but each player starts on the plate of a door that is just south of the other. Going
// south drops both into cells that they can never leave.
pub fn pair_with_trap() -> Pair {
  var pair = sample_pair()
  pair.mazes.right.plates[4] = :a
  pair.mazes.left.south_sides[0] = :door(:a)
  pair.mazes.left.plates[0] = :d
  pair.mazes.right.south_sides[4] = :door(:d)
  pair
}

// Each cell is a row and a column.
pub fn standing(left: (Int, Int), right: (Int, Int)) -> Position {
  Both { left: Cell { row: left.0, column: left.1 }, right: Cell { row: right.0, column: right.1 } }
}

pub fn read_maze(picture: Str) -> Maze {
  lines = picture.lines()
  var found = Maze { start: Cell.at(0), exit: Cell.at(0) }
  for index in 0..cell_count {
    cell = Cell.at(index)
    (y, x) = (2 * cell.row + 1, 4 * cell.column + 2)
    if lines[y][x - 1..x + 1].has('@') { found.start = cell }
    if lines[y][x] == 'X' { found.exit = cell }
    found.plates[index] = Letter.from_name(lines[y][x..x + 1])
    found.east_sides[index] = read_side(lines[y][x + 2..x + 3])
    found.south_sides[index] = read_side(lines[y + 1][x..x + 1])
  }

  found
}

fn read_side(mark: Str) -> Side {
  if Letter.from_name(mark.lower_ascii()) is some(letter) { return :door(letter) }
  if mark == " " { :gap } else { :wall }
}
