// A room seats two friends, and collects what each has yet to be sent.
import ./seat { Both, Seat }

const max_outbox_size = 64 << 10  // A player who falls further behind than this is disconnected.

// If `is_last` is set, the player's connection ends after the text is sent.
pub data Outbox { text: Text = "", is_last: Bool = false }

type Player { outbox: Outbox = Outbox {} }

pub type Room { code: Text, players: Both<Player?> }

// Opens a room, with its first player in the left seat.
pub fn Room.new(code: Str) -> Room {
  var room = Room { code, players: Both { left: Player {}, right: none } }
  room.tell(:left, room.invitation())
  room
}

fn Room.invitation(self) -> Text { "Waiting for your friend, who should type: join {@code}" }

pub fn Room.is_empty(self) -> Bool { @players.left is none and @players.right is none }

fn Room.free_seat(self) -> Seat? {
  if @players.left is none { :left } else if @players.right is none { :right } else { none }
}

// Seats a newcomer. Returns none if the room is full.
pub fn Room.enter(edit self) -> Seat? {
  // Nobody's seat is given away while they're in it.
  claim if result is some(given) { (old @players).at(given) is none }

  free = try @free_seat()
  @players.at(free) = Player {}
  @tell(free, "You have joined your friend.")
  @tell(free.other(), "Your friend is here.")
  free
}

pub fn Room.leave(edit self, leaver: Seat) {
  @players.at(leaver) = none
  @tell(leaver.other(), "Your friend has left.\n{@invitation()}")
}

// Queues a line for the player in that seat, if there is one.
fn Room.tell(edit self, listener: Seat, line: Str) {
  edit player = @players.at(listener) else return
  edit outbox = player.outbox
  if outbox.is_last { return }
  outbox.is_last = outbox.text.size + line.size > max_outbox_size
  outbox.text.add(if outbox.is_last { "You fell too far behind. Goodbye." } else { line })
  outbox.text.push('\n')
}

pub fn Room.has_output(self, listener: Seat) -> Bool {
  @players.at(listener) is some(player) and not player.outbox.text.is_empty()
}

pub fn Room.take_outbox(edit self, listener: Seat) -> Outbox {
  edit player = @players.at(listener) else panic("only a seated player collects output")
  replace(edit player.outbox, Outbox {})
}
