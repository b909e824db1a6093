// Checks the built server on real sockets, with many games at once and the largest inputs.
//
// It runs in an empty folder, with the program's path in PROGRAM and a free port in PORT.
import exec
import net
import settings
import tasks
import unix

const room_count = 200

// Each of these is one character once it's composed. The message fills the longest line.
const nine_bytes = "\u{1112}\u{1161}\u{11ab}"
const eight_bytes = "\u{3b1}\u{313}\u{300}\u{345}"
const longest_message: Text = nine_bytes.repeat(60) + eight_bytes.repeat(60)
const longest_name: Text = nine_bytes.repeat(20)

// The rooms take turns at the levels.
table Level | moves: Int | messages: Int {
  easy      | 40         | 8
  normal    | 50         | 6
  hard      | 55         | 4
}

fn level_of(room: Int) -> Level { Level.all[room % Level.all.size] }

// Reads until `wanted` has arrived in a whole line, and returns all that was read.
fn read_until(client: net.Conn, wanted: Str) -> Text {
  var text = ""
  while not (text.contains(wanted) and text.ends_with("\n")) {
    text.add((client.next() else panic("the server hung up")).utf8_lossy())
  }

  text
}

// Reads a picture and the prompt below it.
fn read_scene(client: net.Conn) -> Text {
  var text = ""
  while not ["turn.\n", "\"undo\".\n", "\"quit\".\n"].any(end => text.ends_with(end)) {
    text.add(read_until(client, "\n"))
  }

  text
}

fn send_largest_inputs(host: net.Conn, guest: net.Conn, level: Level) {
  host.add("{"x".repeat(1 << 20)}\n".bytes)
  _ = read_until(host, "That line is too long.")

  // The guest goes on seeing the longest name, since a game is in play.
  host.add("name {"x".repeat(1019)}\nname Ann\n".bytes)
  if not read_until(host, "once this game is over").starts_with("A name has 1 to 20") {
    panic("an overlong name wasn't refused")
  }

  for _ in 0..level.messages {
    send_longest_message(host, guest)
    send_longest_message(guest, host)
  }
}

fn send_longest_message(sender: net.Conn, friend: net.Conn) {
  sender.add("say {longest_message}\n".bytes)
  _ = read_until(sender, "Sent.")
  _ = read_until(friend, "{longest_name} says: {longest_message}")
}

// Returns the line that a player was told to type to come back.
fn key_line_in(text: Str) -> Text {
  advice = text.cut_text("If you're cut off, type: ").1 else panic("no key")
  "{advice.cut('\n').0}\n"
}

// The guest comes back on a new connection.
fn come_back(host: net.Conn, guest: net.Conn, opening: Str, level: Level) {
  guest.add(key_line_in(opening).bytes)
  _ = read_scene(host)
  exchange = "  {longest_name}: {longest_message}\n  You: {longest_message}\n"
  if not read_scene(guest).contains("Messages so far:\n{exchange.repeat(level.messages)}\n+") {
    panic("the guest wasn't shown all the messages")
  }
}

// Moves at random, and undoes when told to. If the warnings are right, that always gets out.
fn blunder_out(host: net.Conn, guest: net.Conn, level: Level) {
  var moves = 0
  while moves < level.moves {
    line = "{["n", "s", "e", "w"][Random.below(4)]}\n"
    if moves % 2 == 0 { host.add(line.bytes) } else { guest.add(line.bytes) }
    scenes = [read_scene(host), read_scene(guest)]
    if scenes.all(scene => scene.contains("You both escaped")) { return }
    if scenes.all(scene => scene.contains("made escape impossible")) {
      guest.add("undo\n".bytes)
      _ = [read_scene(host), read_scene(guest)]
    } else {
      moves += 1
    }
  }

  panic("the moves ran out with no warning")
}

// Returns the host and the guest of a new game.
fn seat_two(port: net.Port, level: Level) -> (net.Conn, net.Conn) {
  (host, guest) = (net.connect("127.0.0.1", port), net.connect("127.0.0.1", port))
  host.add("new {level.name}\n".bytes)
  invitation = read_until(host, "should type")
  guest.add("join {invitation.words().last() else panic("no code")}\n".bytes)
  _ = [read_scene(host), read_scene(guest)]
  (host, guest)
}

fn ask_again(host: net.Conn, guest: net.Conn, level: Level) {
  host.add("again\n".bytes)
  _ = [read_until(host, "Waiting"), read_until(guest, "wants new mazes ({level.name})")]
}

// Only the built server shows how long dealing takes.
fn agree_within_a_second(host: net.Conn, guest: net.Conn) {
  began = Clock.monotonic()
  guest.add("again\n".bytes)
  _ = [read_scene(host), read_scene(guest)]
  taken = Clock.monotonic() - began
  if taken >= 1s { panic("an agreed deal took {taken}") }
}

fn give_up_hard_games(port: net.Port) {
  (host, guest) = seat_two(port, :hard)
  for _ in 0..40 {
    host.add("n\n".bytes)
    _ = [read_scene(host), read_scene(guest)]
    ask_again(host, guest, :hard)
    agree_within_a_second(host, guest)
  }

  host.add("score\n".bytes)
  if not read_until(host, "hard:").ends_with("hard: 0 escaped, 40 given up, 0 stars\n") {
    panic("the record is wrong")
  }
}

// Sends a line on a new connection and hangs up. Returns all that the server sent before it closed
// its own end, by which time it has given up any seat.
fn call_once(port: net.Port, line: Str) -> Text {
  client = net.connect("127.0.0.1", port)
  client.add(line.bytes)
  _ = Net.shutdown(client)
  var text = ""
  while client.next() is some(piece) { text.add(piece.utf8_lossy()) }
  text
}

// Returns the line with which the host can come back.
fn open_and_hang_up(port: net.Port) -> Text { key_line_in(call_once(port, "new easy\n")) }

fn leave_too_many_rooms_empty(port: net.Port) {
  // Only the order of the first two and the last matters, and the rest are quicker side by side.
  var key_lines = List.filled_by(2, _ => open_and_hang_up(port))
  key_lines.append(tasks.map_index(1998, max_tasks: 32, _ => open_and_hang_up(port)))
  key_lines.push(open_and_hang_up(port))
  for (room, reply) in [(0, "No room with that code"), (1, "Waiting"), (2000, "Waiting")] {
    if not call_once(port, key_lines[room]).contains(reply) {
      panic("the host of empty room {room} wasn't told {reply}")
    }
  }
}

// 900 strangers open rooms, taking turns at the levels in `theirs`. Two friends then agree on new
// mazes a few times.
fn agree_amid_strangers(port: net.Port, ours: Level, theirs: [Level], hang_up: Bool) {
  server = start_server(port)
  (host, guest) = seat_two(port, ours)
  ask_again(host, guest, ours)
  var staying = List<net.Conn>()
  for at in 0..900 {
    stranger = net.connect("127.0.0.1", port)
    _ = read_until(stranger, "name NAME")
    stranger.add("new {theirs[at % theirs.size].name}\n".bytes)
    if not hang_up { staying.push(stranger) }
  }

  for _ in 0..3 {
    agree_within_a_second(host, guest)
    ask_again(host, guest, ours)
  }

  _ = exec.stop(server, :kill, 10s)
}

fn start_server(port: net.Port) -> exec.Child {
  program = Env.get("PROGRAM") else panic("PROGRAM isn't set")
  command = exec.any_program(program, ["--listen", "127.0.0.1:{port}"])
  :started(server) = exec.start(command, exec.Start { output: :pipe, error: :inherit })
    else panic("the server didn't start")
  if Exec.stream(server, :output)?.next() is none { panic("the server didn't start") }
  server
}

fn main() {
  port = settings.port("PORT") else panic("PORT isn't set")
  for hang_up in [true, false] {
    agree_amid_strangers(port, :easy, [:hard], hang_up)
    agree_amid_strangers(port, :normal, [:easy], hang_up)
    agree_amid_strangers(port, :easy, Level.all, hang_up)
  }

  server = start_server(port)
  var hosts = List<net.Conn>(), guests = List<net.Conn>()
  for _ in 0..room_count {
    hosts.push(net.connect("127.0.0.1", port))
    guests.push(net.connect("127.0.0.1", port))
  }

  for guest in guests { guest.add("name {longest_name}\n".bytes) }
  for room, host in hosts {
    host.add("name {longest_name}\nnew {level_of(room).name}\n".bytes)
  }

  for room, host in hosts {
    invitation = read_until(host, "should type")
    guests[room].add("join {invitation.words().last() else panic("no code")}\n".bytes)
  }

  _ = tasks.map_index(room_count, room => {
    _ = read_scene(hosts[room])
    opening = read_scene(guests[room])
    send_largest_inputs(hosts[room], guests[room], level_of(room))
    returner = net.connect("127.0.0.1", port)
    come_back(hosts[room], returner, opening, level_of(room))
    blunder_out(hosts[room], returner, level_of(room))
  })

  give_up_hard_games(port)
  leave_too_many_rooms_empty(port)

  // On Windows, :term is a kill.
  stopped = exec.stop(server, :term, 10s)
  if stopped is not :exited(0) and Process.system() is not :windows {
    panic("the server didn't stop cleanly")
  }
}
