// What one player can see, and its picture.
import ./maze { Cell, Letter, Maze, Side, width }
import ./mirror { Pair, Position }
import ./seat { Seat }

pub const legend = "@ you   X exit   a-d plate   A-D shut door   ... or : open door"

// `open_door` is the letter of the plate that the friend stands on.
pub data View { maze: Maze, cell: Cell, open_door: Letter? }

pub fn View.new(pair: Pair, position: Position, viewer: Seat) -> View {
  View {
    maze: pair.mazes.at(viewer),
    cell: position.at(viewer),
    open_door: pair.pressed_by(viewer.other(), position),
  }
}

// Whatever the friend's maze is like, and wherever they are in it, only their plate shows.
pub proof fn friend_is_hidden(
  viewer: Seat,
  one: Pair,
  here: Position,
  another: Pair,
  there: Position,
) {
  require one.mazes.at(viewer) == another.mazes.at(viewer), here.at(viewer) == there.at(viewer)
  require one.pressed_by(viewer.other(), here) == another.pressed_by(viewer.other(), there)
  claim View(one, here, viewer).picture() == View(another, there, viewer).picture()
}

pub fn View.picture(self) -> Text {
  var picture = "+" + "---+".repeat(width)
  for row in 0..width {
    var floor = "|", below = "+"
    for column in 0..width {
      cell = Cell { row, column }
      floor.add("{@floor_mark(cell)}{@side_mark(@maze.side(cell, :east))}")
      below.add("{widened(@side_mark(@maze.side(cell, :south)))}+")
    }

    picture.add("\n{floor}\n{below}")
  }

  picture
}

// The player is drawn beside whatever they stand on.
fn View.floor_mark(self, cell: Cell) -> Text {
  feature = if cell == @maze.exit { "X" } else { @maze.plate(cell)?.name }
  match (cell == @cell, feature) {
    (true, some(mark)) => "@{mark} "
    (true, none) => " @ "
    (false, some(mark)) => " {mark} "
    (false, none) => "   "
  }
}

fn View.side_mark(self, side: Side) -> Text {
  match side {
    :gap => " "
    :wall => "|"
    :door(letter) => if side.is_open(@open_door) { ":" } else { letter.door_name() }
  }
}

// Turns a side's mark to run from west to east.
table widened(mark: Str) -> Text {
  " "  => "   "
  "|"  => "---"
  ":"  => "..."
  else => "-{mark}-"
}
