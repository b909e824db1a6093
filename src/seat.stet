// The two sides of the mirror.

pub type Seat = left | right

pub table Seat.other(self) -> Seat {
  :left  => :right
  :right => :left
}

// One value for each player.
pub data Both<T> { left: T, right: T }

pub fn Both.at(self, seat: Seat) -> edit T {
  match seat {
    :left => @left
    :right => @right
  }
}
