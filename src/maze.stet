// One maze: a grid of cells, with walls and doors between them and plates on the floor.

pub const width = 5
pub const cell_count = width * width

pub table Direction | letter: Str | down: Int | across: Int {
  north             | "n"         | -1        | 0
  south             | "s"         | 1         | 0
  east              | "e"         | 0         | 1
  west              | "w"         | 0         | -1
}

pub type Coordinate = Int where 0 <= it < width
pub type CellIndex = Int where 0 <= it < cell_count

// Row 0 is the northmost, and column 0 the westmost.
pub data Cell { row: Coordinate, column: Coordinate }

pub fn Cell.index(self) -> CellIndex { @row * width + @column }

pub fn Cell.at(index: CellIndex) -> Cell { Cell { row: index / width, column: index % width } }

// Returns none at the edge of the grid.
pub fn Cell.neighbor(self, direction: Direction) -> Cell? {
  Cell {
    row: try Coordinate.of(@row + direction.down),
    column: try Coordinate.of(@column + direction.across),
  }
}

// A plate opens the door with the same letter, which is in the other maze.
pub type Letter = a | b | c | d

pub fn Letter.door_name(self) -> Text { @name.upper_ascii() }

// What lies between two cells.
pub type Side = gap | wall | door(Letter)

// `pressed` is the plate that the other player stands on.
pub fn Side.is_open(self, pressed: Letter?) -> Bool {
  match self {
    :gap => true
    :wall => false
    :door(letter) => pressed == letter
  }
}

// The arrays have an item for each cell. Two neighbors share one side, so no wall is one-way.
pub data Maze {
  start: Cell,
  exit: Cell,
  east_sides: [Side; cell_count] = [:wall; cell_count],
  south_sides: [Side; cell_count] = [:wall; cell_count],
  plates: [Letter?; cell_count] = [none; cell_count],
}

pub fn Maze.plate(self, cell: Cell) -> Letter? { @plates[cell.index()] }

pub fn Maze.side(self, cell: Cell, direction: Direction) -> Side {
  // The grid is walled in, and two neighbors find the same thing between them.
  claim match direction {
    :north => result == if cell.row == 0 { :wall } else { @south_sides[cell.index() - width] }
    :south => result == if cell.row == width - 1 { :wall } else { @south_sides[cell.index()] }
    :west => result == if cell.column == 0 { :wall } else { @east_sides[cell.index() - 1] }
    :east => result == if cell.column == width - 1 { :wall } else { @east_sides[cell.index()] }
  }

  beyond = cell.neighbor(direction) else return :wall
  match direction {
    :north => @south_sides[beyond.index()]
    :south => @south_sides[cell.index()]
    :east => @east_sides[cell.index()]
    :west => @east_sides[beyond.index()]
  }
}

// Returns where a player ends up who steps, or is pulled, from `cell`.
pub fn Maze.walk(self, cell: Cell, direction: Direction, pressed: Letter?) -> Cell {
  beyond = cell.neighbor(direction) else return cell
  if @side(cell, direction).is_open(pressed) { beyond } else { cell }
}
