import ./code { code_size }
import ./texts { key_in }

fn Member.read_key(self) -> Text { key_in(@take_outbox().text) }

// Returns the host and the guest of a new game.
fn seat_two() -> (Member, Member) {
  host = open_room(:normal)
  guest = join(host.pass.code, none) else panic("no seat")
  _ = [host.take_outbox(), guest.take_outbox()]
  (host, guest)
}

// Returns the code and the guest's key of a room whose players are then cut off.
fn deserted_room() -> (Text, Text) {
  host = open_room(:normal)
  guest = join(host.pass.code, none) else panic("no seat")
  (host.pass.code, guest.read_key())
}

fn lobby_keeping(max_empty_rooms: Int) -> SharedState<Lobby> {
  shared_state.new(Lobby { max_empty_rooms }, Lobby.visit_tables)
}

// Each deal begins by drawing its seed.
fn deals_begun() -> Int {
  Random.below.calls.count(call => call.args.n == Int.max_value())
}

// Agrees to the friend's request, and runs `meanwhile` once the deal has begun and before its mazes
// arrive. `tasks.all` starts its last function first, and that runs until it waits for the deal.
fn Member.agree(self, meanwhile: fn()) {
  _ = @take_outbox()
  earlier = deals_begun()
  tasks.all(
    () => {
      expect deals_begun() == earlier + 1 and not @has_output()
      meanwhile()
    },
    () => @act(:again(none)),
  )
}

// A room draws its deal's seed, and then its code.
test "a new room never replaces one that has the same code" with Shared = new() {
  for _ in 0..1 + code_size { Random.below.answer_next(0) }
  first = open_room(:normal)
  for _ in 0..1 + code_size { Random.below.answer_next(0) }
  second = open_room(:normal)
  expect first.pass.code == "AAAA-AAAA" and second.pass.code != first.pass.code
}

test "the two keys are drawn separately, and again if they're the same" {
  for letter in [0, 0, 1, 2] {
    for _ in 0..code_size { Random.below.answer_next(letter) }
  }

  expect random_keys() == Both { left: "BBBB-BBBB", right: "CCCC-CCCC" }
}

test "a member who has lost their seat can't act, read or leave for its new holder"
    with Shared = new() {
  has_left = each(false, true)
  host = open_room(:normal)
  stale = join(host.pass.code, none) else panic("no seat")
  key = stale.read_key()
  if has_left { cut_off(stale.pass) }
  fresh = join(host.pass.code, key) else panic("no seat")
  _ = host.take_outbox()

  stale.act(:say("hi"))
  stale.act(:name("Eve"))
  stale.quit()
  cut_off(stale.pass)
  expect not host.has_output()
  expect stale.has_output() and stale.take_outbox().is_last
  shown = fresh.take_outbox().text
  expect shown.starts_with("You have joined") and not shown.contains("Eve")

  // It may even outlast the room.
  host.quit()
  fresh.quit()
  stale.act(:look)
  expect stale.has_output() and stale.take_outbox().is_last
  expect join(host.pass.code, key) is none
}

test "a cleanup that runs twice tells the friend once" with Shared = new() {
  host = open_room(:normal)
  guest = join(host.pass.code, none) else panic("no seat")
  for _ in 0..2 { cut_off(guest.pass) }
  expect host.take_outbox().text.count("Your friend has left.") == 1
}

test "other rooms play on while mazes are dealt" with Shared = new() {
  (host, guest) = seat_two()
  (bystander, _friend) = seat_two()
  host.act(:again(:hard))
  _ = host.take_outbox()
  guest.agree(meanwhile: () => {
    bystander.act(:look)
    expect bystander.has_output() and not host.has_output()
  })

  expect host.take_outbox().text.starts_with("Level: hard.")
}

test "if a request lapses while its mazes are dealt, the agreement is only a request"
    with Shared = new() {
  (host, guest) = seat_two()
  host.act(:again(:hard))
  guest.agree(meanwhile: () => host.act(:step(:north)))
  heard = host.take_outbox().text
  expect heard.ends_with("Your friend wants new mazes (normal). Type \"again\" to agree.\n")
  expect not heard.contains("Level:")
}

test "if a request changes while its mazes are dealt, they're dealt again" with Shared = new() {
  (host, guest) = seat_two()
  host.act(:again(:hard))
  earlier = deals_begun()
  guest.agree(meanwhile: () => {
    host.act(:step(:north))
    host.act(:again(:easy))
  })

  expect deals_begun() == earlier + 2
  for heard in [host.take_outbox().text, guest.take_outbox().text] {
    expect heard.count("You gave up.") == 1
    expect heard.count("Level:") == 1 and heard.contains("Level: easy.")
  }

  host.act(:score)
  expect host.take_outbox().text.contains("\nnormal: 0 escaped, 1 given up, 0 stars\n")
}

test "two who agree at once to each other's requests get one new game" with Shared = new() {
  (host, guest) = seat_two()
  host.act(:step(:north))
  host.act(:again(:easy))
  guest.act(:again(:normal))
  simulate(only: [], () => tasks.all(() => host.act(:again(none)), () => guest.act(:again(none))))
  for heard in [host.take_outbox().text, guest.take_outbox().text] {
    expect heard.count("Level:") == 1 and heard.count("You gave up.") == 1
  }

  host.act(:score)
  expect host.take_outbox().text.count(" 1 given up") == 1
}

test "a name that's given while mazes are dealt is shown with them" with Shared = new() {
  (host, guest) = seat_two()
  host.act(:again(:easy))
  guest.agree(meanwhile: () => host.act(:name("Ann")))
  expect guest.take_outbox().text.starts_with("Your friend is now called Ann.\nLevel: easy.\n")
}

test "a `quit` from a connection that has lost its seat doesn't end the room" with Shared = new() {
  host = open_room(:easy)
  stale = join(host.pass.code, none) else panic("no seat")
  key = stale.read_key()
  cut_off((join(host.pass.code, key) else panic("no seat")).pass)
  stale.quit()
  host.quit()
  expect join(host.pass.code, key) is not none
}

// A visit to a room that's still kept ends with being cut off again. A wrong key isn't a visit.
type RoomNumber = Int where 0 <= it < 5
type Traffic = desert_new_room | visit(RoomNumber) | guess(RoomNumber)
type Day = List<Traffic> where it.size <= 16

test "of too many empty rooms, just those that have been empty longest end" (day: Day)
    with Shared = lobby_keeping(2) {
  (host, _guest) = seat_two()
  var rooms = List.filled_by(3, _ => deserted_room()), emptied: List<Int> = [0, 1, 2]
  for traffic in day {
    match traffic {
      :desert_new_room => {
        emptied.push(rooms.size)
        rooms.push(deserted_room())
      }
      :visit(number) => if rooms.get(number) is some((code, key)) {
        is_kept = emptied.last_items(2).has(number)
        expect (join(code, key) is not none) == is_kept
        if is_kept {
          emptied = emptied.filter(other => other != number) + [number]
        }
      }
      :guess(number) => if rooms.get(number) is some((code, _)) { expect join(code, code) is none }
    }

    expect shared_state.read(Shared, lobby => lobby.rooms.size()) == 3
  }

  host.act(:look)
  expect host.take_outbox().text.ends_with("Your turn.\n")
}

test "an empty room ends at two hours, and not before" with Shared = new() {
  (absence, is_kept) = each((2h - 1ms, true), (2h, false))
  (code, key) = deserted_room()
  _ = tasks.sleep(absence)
  expect (join(code, key) is not none) == is_kept
}
