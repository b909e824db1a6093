// The rooms, which are all that connections share. A connection reaches its own through a Member.
import shared_state { SharedState, Table, Tx, Visitor }
import tasks
import ./command { Action }
import ./room { Outbox, Room }
import ./seat { Both, Seat }

// A code or a key is read out or retyped, so it's short, and has no 0, O, 1 or I to mix up.
const code_letters = "ABCDEFGHJKLMNPQRSTUVWXYZ23456789"
const code_size = 8
const room_changed = tasks.Notify.new()

pub shared port Shared = SharedState<Lobby>

// A room lasts only while someone is in it, so the listener's limit on connections bounds these.
pub type Lobby { rooms: Table<Text, Room> = Table() }

fn Lobby.visit_tables(edit self, edit visitor: Visitor) { @rooms.visit(edit visitor) }

pub fn new() -> SharedState<Lobby> { shared_state.new(Lobby {}, Lobby.visit_tables) }

// A seat in a room. However its connection ends, dropping this frees the seat.
pub unique type Member { code: Text, seat: Seat } cleanup leave(code, seat)

fn random_code() -> Text {
  var code = ""
  for at in 0..code_size {
    if at == code_size / 2 { code.push('-') }
    code.push(code_letters[Random.below(code_letters.size)])
  }

  code
}

fn random_keys() -> Both<Text> {
  loop {
    keys = Both { left: random_code(), right: random_code() }
    if keys.left != keys.right { return keys }
  }
}

pub fn open_room() -> Member {
  code = shared_state.change(Shared, (lobby, _) => {
    var unused = random_code()
    while lobby.rooms.has(unused) { unused = random_code() }
    lobby.rooms.put(unused, Room(unused, random_keys()))
    unused
  })

  Member { code, seat: :left }
}

// Returns none if no room has that code and a free seat for the caller.
pub fn join(code: Str, key: Text?) -> Member? {
  seat = try shared_state.change(Shared, (lobby, tx) => lobby.enter(edit tx, code, key))
  Member { code, seat }
}

fn Lobby.enter(edit self, edit tx: Tx, code: Str, key: Text?) -> Seat? {
  edit room = @rooms.get_to_edit(code) else return none
  tx.wake_all(changes_to(code))
  room.enter(key)
}

fn leave(code: Str, seat: Seat) {
  shared_state.change(Shared, (lobby, tx) => {
    edit room = lobby.rooms.get_to_edit(code) else return  // A cleanup may run twice.
    room.leave(seat)
    if room.is_empty() { lobby.rooms.remove(code) }
    tx.wake_all(changes_to(code))
  })
}

fn changes_to(code: Str) -> tasks.Notify { room_changed.derive_from_text(code) }

pub fn Member.act(self, action: Action) {
  shared_state.change(Shared, (lobby, tx) => {
    lobby.rooms.at_to_edit(@code).act(@seat, action)
    tx.wake_all(changes_to(@code))
  })
}

// This is woken whenever the member may have new output.
pub fn Member.notify(self) -> tasks.Notify { changes_to(@code) }

pub fn Member.has_output(self) -> Bool {
  shared_state.read(Shared, lobby => lobby.rooms.at(@code).has_output(@seat))
}

pub fn Member.take_outbox(self) -> Outbox {
  shared_state.change(Shared, (lobby, _) => lobby.rooms.at_to_edit(@code).take_outbox(@seat))
}
