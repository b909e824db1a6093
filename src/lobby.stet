// The rooms, which are all that connections share. A connection reaches its own through a Member.
import cores
import shared_state { KeyQueue, SharedState, Table, Tx, Visitor }
import tasks
import server/slots
import ./code { random_code }
import ./command { Action }
import ./deal { Deal }
import ./level { Level }
import ./name { Name }
import ./room { Outbox, Room }
import ./seat { Both, Seat }
import ./story

const room_changed = tasks.Notify.new()

const empty_room_lifetime = 2h

pub shared port Shared = SharedState<Lobby>

// The listener's limit on connections bounds the rooms that aren't empty.
pub type Lobby {
  rooms: Table<Text, Booking> = Table(),
  empty_rooms: KeyQueue<Text> = KeyQueue(),  // their codes, with the longest empty first
  max_empty_rooms: Int = 2000,
  passes_issued: Int = 0,
}

// A seat is held by its latest pass, and no other pass works. It's nobody's until its player first
// arrives, and after they quit.
type Holder = pass(number: Int) | cut_off | nobody

data Booking {
  room: Room,
  holders: Both<Holder> = Both { left: :nobody, right: :nobody },
  empty_since: MonotonicTime? = none,
}

// One connection's right to a seat. No two have the same number.
data Pass { code: Text, seat: Seat, number: Int }

fn Lobby.visit_tables(edit self, edit visitor: Visitor) {
  @rooms.visit(edit visitor)
  @empty_rooms.visit(edit visitor)
}

pub fn new() -> SharedState<Lobby> { shared_state.new(Lobby {}, Lobby.visit_tables) }

// A seat in a room, until its key is used on another connection. However its own connection ends,
// dropping this gives the seat up.
pub unique type Member { pass: Pass } cleanup cut_off(pass)

fn Lobby.issue_pass(edit self, code: Str, given: Seat) -> Pass {
  @passes_issued += 1
  @rooms.at_to_edit(code).holders.at(given) = :pass(@passes_issued)
  Pass { code, seat: given, number: @passes_issued }
}

fn Lobby.honors(self, pass: Pass) -> Bool {
  @rooms.get(pass.code) is some(booking) and booking.holders.at(pass.seat) == :pass(pass.number)
}

fn random_keys() -> Both<Text> {
  loop {
    keys = Both { left: random_code(), right: random_code() }
    if keys.left != keys.right { return keys }
  }
}

// A hard deal takes tens of milliseconds. So it's made on another thread, and never during a
// change, which would hold up every room.
fn random_deal(level: Level) -> Frozen<Deal> {
  seed = Random.below(Int.max_value())
  tasks.uncanceled(forever, () => cores.compute(() => Frozen.of(Deal.from_seed(seed, level))))
    else panic("only a cancel or a deadline stops the work")
}

// Anyone can ask for any number of rooms. So they wait in a line for each level, and an agreed
// deal, which doesn't, has only a few to share the cores with. Each line deals a room on every core
// at once, unlike the listener's own queue, which `talk.options` turns off for that reason.
fn first_deal(level: Level) -> Frozen<Deal> {
  tasks.uncanceled(
    forever,
    () => slots.run_when_free(level.name, () => cores.count(), forever, () => random_deal(level)),
  ) else panic("only a cancel or a deadline ends the wait")
}

pub fn open_room(level: Level, name: Name? = none) -> Member {
  dealt = first_deal(level)
  pass = shared_state.change(Shared, (lobby, _) => {
    var unused = random_code()
    while lobby.rooms.has(unused) { unused = random_code() }
    lobby.rooms.put(unused, Booking { room: Room(unused, random_keys(), dealt, name) })
    lobby.issue_pass(unused, :left)
  })

  Member { pass }
}

// Returns none if no room has that code and a seat for the caller.
pub fn join(code: Str, key: Text?, name: Name? = none) -> Member? {
  pass = try shared_state.change(Shared, (lobby, tx) => lobby.enter(edit tx, code, key, name))
  Member { pass }
}

fn Lobby.enter(edit self, edit tx: Tx, code: Str, key: Text?, name: Name?) -> Pass? {
  @end_old_rooms()
  edit booking = @rooms.get_to_edit(code) else return none
  given = try booking.room.enter(key, name)
  booking.empty_since = none
  @empty_rooms.remove(code)
  tx.wake_all(changes_to(code))
  @issue_pass(code, given)
}

pub fn Member.quit(self) { leave(@pass, :nobody) }

fn cut_off(pass: Pass) { leave(pass, :cut_off) }

// Only the first call with a pass does anything. A cleanup follows a `quit`, and may run twice.
fn leave(pass: Pass, next_holder: Holder) {
  shared_state.change(Shared, (lobby, tx) => {
    if not lobby.honors(pass) { return }
    edit booking = lobby.rooms.at_to_edit(pass.code)
    booking.holders.at(pass.seat) = next_holder
    booking.room.leave(pass.seat)
    if booking.holders == Both { left: :nobody, right: :nobody } {
      lobby.rooms.remove(pass.code)
    } else if booking.room.is_empty() {
      booking.empty_since = Clock.monotonic()
      lobby.empty_rooms.push_back(pass.code)
      lobby.end_old_rooms()
    }

    tx.wake_all(changes_to(pass.code))
  })
}

// Ends the rooms that have been empty for too long, or are too many. This needs no timer, since
// only a caller of `enter` could tell that one is still there.
fn Lobby.end_old_rooms(edit self) {
  while @empty_rooms.first() is some(code) {
    since = @rooms.at(code).empty_since else panic("the room is empty")
    is_overdue = Clock.monotonic() - since >= empty_room_lifetime
    if not is_overdue and @empty_rooms.size() <= @max_empty_rooms { return }
    @empty_rooms.remove(code)
    @rooms.remove(code)
  }
}

fn changes_to(code: Str) -> tasks.Notify { room_changed.derive_from_text(code) }

// The room may change while mazes are being dealt, so the action is then judged afresh.
pub fn Member.act(self, action: Action) {
  var needed = @try_to_act(action, none)
  while needed is some(level) { needed = @try_to_act(action, random_deal(level)) }
}

// If the action needs mazes that it wasn't given, this changes nothing and returns their level.
fn Member.try_to_act(self, action: Action, dealt: Frozen<Deal>?) -> Level? {
  shared_state.change(Shared, (lobby, tx) => {
    if not lobby.honors(@pass) { return none }
    edit booking = lobby.rooms.at_to_edit(@pass.code)
    match (booking.room.level_to_deal(@pass.seat, action), dealt) {
      (none, _) => booking.room.act(@pass.seat, action)
      (some(needed), some(ready)) if ready.level == needed =>
        booking.room.agree(@pass.seat, action, ready)
      (some(needed), _) => return needed
    }

    tx.wake_all(changes_to(@pass.code))
    none
  })
}

// This is woken whenever the member may have new output.
pub fn Member.notify(self) -> tasks.Notify { changes_to(@pass.code) }

pub fn Member.has_output(self) -> Bool {
  shared_state.read(Shared, lobby => {
    not lobby.honors(@pass) or lobby.rooms.at(@pass.code).room.has_output(@pass.seat)
  })
}

pub fn Member.take_outbox(self) -> Outbox {
  shared_state.change(Shared, (lobby, _) => {
    if not lobby.honors(@pass) { return Outbox { text: "{story.replaced}\n", is_last: true } }

    lobby.rooms.at_to_edit(@pass.code).room.take_outbox(@pass.seat)
  })
}
