import ./maze { Cell }
import ./mirror { Pair }
import ./samples { left_picture, pair_with_trap, right_picture, sample_pair }
import ./texts

const sample_keys: Both<Text> = Both { left: "LEFT", right: "RIGHT" }

fn deal_of(pair: Pair, level: Level) -> Frozen<Deal> {
  Frozen.of(Deal.of(pair, level) else panic("the pair has no escape"))
}

fn room_with(pair: Pair, level: Level = :normal) -> Room {
  Room {
    code: "CODE",
    keys: sample_keys,
    first_deal: deal_of(pair, level),
    players: Both { left: Player {}, right: Player {} },
    game: Game(deal_of(pair, level)),
  }
}

// Returns what each player is sent in answer to the line.
fn Room.hear(edit self, actor: Seat, line: Str) -> Both<Text> {
  :act(action) = command.parse(line) else panic("that isn't an action")
  match @level_to_deal(actor, action) {
    some(needed) => @agree(actor, action, deal_of(pair_with_trap(), needed))
    none => @act(actor, action)
  }

  Both { left: @collect(:left), right: @collect(:right) }
}

fn Room.collect(edit self, reader: Seat) -> Text {
  if @has_output(reader) { @take_outbox(reader).text } else { "" }
}

// Types each word for the player whose turn it is, and returns the answers to the last.
fn Room.play(edit self, words: Str) -> Both<Text> {
  var heard = Both<Text> { left: "", right: "" }
  for word in words.words() { heard = @hear(@current_game().now.turn, word) }
  heard
}

test "only the player who looks, or is refused, hears of it" {
  var room = room_with(sample_pair())
  expect room.hear(:left, "look") == Both {
    left: "\n{left_picture}\n50 moves left. You have 6 messages. Your turn.\n",
    right: "",
  }

  expect room.hear(:right, "look").right.contains(right_picture)
  expect room.hear(:right, "n") == Both { left: "", right: "It's your friend's turn.\n" }
}

test "each player is told of a move from their own side" {
  var room = room_with(sample_pair())
  var heard = room.play("e")
  expect heard.left.starts_with("You step east.\n\n")
  expect heard.right.starts_with("Your friend pulls you west.\n\n")

  heard = room.play("s")
  expect heard.left.starts_with("Your friend pulls you south, but a wall stops you.\n\n")
  expect heard.right.starts_with("You step south, but door C stops you.\n\n")

  heard = room.play("e")
  expect heard.left.contains("\nPlate c sinks, and holds your friend's door C open.\n")
  expect heard.right.contains("\nDoor C swings open.\n")
  expect room.play("s").right
    .starts_with("You step south.\nDoor C slams shut.\nYou're on your exit.\n")
}

test "an escape is compared with the shortest" {
  var room = room_with(sample_pair())
  heard = room.play("s n e w s s")
  comparison = "in 6 moves with 0 undos!\nThe shortest escape is 4 moves. You took 2 more.\n"
  expect heard.left.contains(comparison) and heard.right.contains(comparison)
  expect heard.left.contains("  yours:    snees s\n  shortest: eess\n")
  expect heard.right.contains("  yours:    snwws s\n  shortest: wwss\n")
}

test "the result counts both players' undos, but not those that were refused" {
  (undos, words) = each((0, "0 undos"), (1, "1 undo"), (3, "3 undos"))
  var room = room_with(pair_with_trap())
  for done in 0..undos {
    _ = room.play("s")
    _ = room.hear(Seat.all[done % 2], "undo")
  }

  heard = room.play("undo e w s s")
  for reader in Seat.all {
    expect heard.at(reader).contains("in 4 moves with {words}!\n")
  }
}

// Escapes from `pair_with_trap`, with that many undos and that many moves more than the shortest.
fn Room.escape(edit self, undos: Int, extra: Int) -> Both<Text> {
  for _ in 0..undos { _ = @play("s undo") }
  @play("n ".repeat(extra) + if extra % 2 == 0 { "e w s s" } else { "w e s s" })
}

test "an escape earns stars for few moves and few undos" {
  (undos, extra, stars) = each((0, 0, 3), (0, 10, 3), (0, 11, 2), (1, 0, 2), (3, 36, 2), (4, 0, 1))
  var room = room_with(pair_with_trap(), each(Level.all))
  heard = room.escape(undos, extra)
  for reader in Seat.all {
    lines = heard.at(reader).lines()
    shortest = lines.find_where(line => line.starts_with("The shortest")) else panic("no result")
    expect lines[shortest + 1] == "Stars: {stars} of 3."
  }
}

test "an escape is counted at once, at its own level, and the record is shown to the asker alone" {
  var room = room_with(pair_with_trap(), :easy)
  _ = room.escape(undos: 4, extra: 0)
  expect room.hear(:right, "score") == Both {
    left: "",
    right: """
        easy: 1 escaped, 0 given up, 1 star
        normal: 0 escaped, 0 given up, 0 stars
        hard: 0 escaped, 0 given up, 0 stars

        """,
  }
}

test "five escapes add up, and nothing that follows counts one again" {
  var room = room_with(pair_with_trap())
  for at, (undos, extra) in [(0, 10), (0, 11), (1, 0), (3, 0), (4, 0)] {
    if at > 0 {
      for asker in Seat.all { _ = room.hear(asker, "again") }
    }

    _ = room.escape(undos, extra)
  }

  score = room.hear(:left, "score").left
  expect score.contains("\nnormal: 5 escaped, 0 given up, 10 stars\n")
  _ = room.play("look n undo")
  room.leave(:right)
  _ = room.collect(:left)
  expect room.hear(:left, "score").left == score

  _ = room.enter(sample_keys.right)
  for asker in Seat.all {
    expect not room.hear(asker, "again").left.contains("You gave up.")
  }

  expect room.hear(:right, "score").right == score
}

test "giving up shows each player their opening picture and the way out, and is counted" {
  var room = room_with(sample_pair())
  _ = room.play("e")
  expect room.hear(:left, "again easy") == Both { left: wait_notice, right: notice("easy") }

  heard = room.hear(:right, "again")
  for (reader, picture, route) in [
    (Seat.left, left_picture, "eess"),
    (Seat.right, right_picture, "wwss"),
  ] {
    expect heard.at(reader).starts_with("""
        You gave up. The shortest escape was 4 moves.
        {picture}
        From your side of the mirror:
          shortest: {route}

        Level: easy.
        """)
  }

  expect room.hear(:left, "score").left == """
      easy: 0 escaped, 0 given up, 0 stars
      normal: 0 escaped, 1 given up, 0 stars
      hard: 0 escaped, 0 given up, 0 stars

      """
}

test "a bump, a fatal step or one that was undone makes new mazes count as giving up" {
  var room = room_with(pair_with_trap(), :hard)
  (words, prompt) =
    each(("n", "54 moves left"), ("s", "no way out remains"), ("s undo", "55 moves left"))
  expect room.play(words).left.contains(prompt)
  _ = room.hear(:left, "again")
  heard = room.hear(:right, "again")
  for reader in Seat.all { expect heard.at(reader).starts_with("You gave up.") }
  expect room.hear(:left, "score").left.ends_with("\nhard: 0 escaped, 1 given up, 0 stars\n")
}

test "a game in which nobody has stepped is replaced with no answer, and isn't counted" {
  var room = room_with(sample_pair())
  for line in ["n", "undo", "say hi", "again"] { _ = room.hear(:right, line) }
  heard = room.hear(:left, "again")
  for reader in Seat.all { expect heard.at(reader).starts_with("Level: normal.") }
  expect room.hear(:left, "score").left.count(": 0 escaped, 0 given up, 0 stars\n") == 3
}

test "both are told of a fatal move, and either can undo it" {
  var room = room_with(pair_with_trap())
  before = Both { left: room.hear(:left, "look").left, right: room.hear(:right, "look").right }
  warned = room.play("s")
  undone = room.hear(each(Seat.all), "undo")
  for reader in Seat.all {
    expect warned.at(reader).contains("That move made escape impossible: no way out remains.")
    expect undone.at(reader).ends_with(before.at(reader))
  }

  expect room.play("n ".repeat(47)).left.contains("impossible: too few moves are left.")
}

test "nothing that a player is sent shows their friend's walls or bumps" {
  reader = each(Seat.all)
  var altered = sample_pair()
  edit below_start =
    altered.mazes.at(reader.other()).south_sides[if reader is :left { 4 } else { 0 }]
  below_start = if below_start is :wall { :gap } else { :wall }

  var one = room_with(sample_pair()), another = room_with(altered)
  one.introduce_game()
  another.introduce_game()
  for word in "s look undo n e w s s look".words() {
    expect one.play(word).at(reader) == another.play(word).at(reader)
  }
}

test "the game waits while a seat is empty" {
  var unplayed = Room("CODE", sample_keys, deal_of(sample_pair(), :normal))
  expect unplayed.hear(:left, each("n", "undo", "look", "score", "say hi", "again")).left
    == texts.key_notice("CODE", "LEFT") + texts.invitation("CODE").repeat(2)

  var room = room_with(sample_pair())
  room.leave(:right)
  _ = room.take_outbox(:left)
  expect room.hear(:left, "e").left == texts.paused("CODE")
  expect room.hear(:left, "look").left.contains(left_picture)
}

test "a player who stops reading is cut off, and their friend isn't" {
  var room = room_with(pair_with_trap())
  for _ in 0..200 {
    room.act(:left, :step(:south))
    room.act(:left, :undo)
    expect not room.take_outbox(:left).is_last
  }

  unread = room.take_outbox(:right)
  expect unread.is_last and unread.text.size < 65 << 10
  expect unread.text.ends_with("You fell too far behind. Goodbye.\n")
}

test "each player has six messages, which neither an undo nor rejoining gives back" {
  var room = room_with(pair_with_trap())
  sender = each(Seat.all)
  _ = room.play("s")
  for _ in 0..6 {
    expect room.hear(sender, "say hi").at(sender.other()) == "Your friend says: hi\n"
  }

  room.leave(sender)
  expect room.enter(sample_keys.at(sender)) == sender
  _ = room.play("undo")
  refused = room.hear(sender, "say hi")
  expect refused.at(sender) == texts.out_of_messages and refused.at(sender.other()) == ""
  expect room.hear(sender.other(), "say hi").at(sender.other()) == "Sent. You have 5 messages.\n"

  _ = room.play("e w s s")
  expect room.hear(sender, "say phew").at(sender.other()) == "Your friend says: phew\n"
}

test "a message that's too long or unsafe is neither sent nor counted" {
  var room = room_with(sample_pair())
  refused = room.hear(:left, "say {each("é".repeat(121), "a\rYou both escaped", "{Char(27)}[2J")}")
  expect refused.left.starts_with("Not sent") and refused.right == ""
  expect room.hear(:left, "say {"é".repeat(120)}").left == "Sent. You have 5 messages.\n"
}

test "new mazes take both players, and come with full allowances" {
  asked = "Your friend wants new mazes (normal). Type \"again\" to agree.\n"
  var room = room_with(sample_pair())
  _ = room.hear(:left, "say this is too hard")
  expect room.hear(:left, "again").right == asked
  expect room.hear(:left, "again").right == ""

  _ = room.play("e")
  expect room.hear(:right, "again").left == asked
  expect room.hear(:left, "again").left
    .ends_with("50 moves left. You have 6 messages. Your turn.\n")
  expect room.hear(:left, "again").right == asked
}

fn notice(level: Str) -> Text {
  "Your friend wants new mazes ({level}). Type \"again\" to agree.\n"
}

const wait_notice: Text = "Waiting for your friend to type \"again\" too.\n"

test "requests for different levels both stand, and can't be changed before the escape" {
  var room = room_with(sample_pair())
  expect room.hear(:left, "again easy") == Both { left: wait_notice, right: notice("easy") }
  expect room.hear(:right, "again hard") == Both { left: notice("hard"), right: wait_notice }
  expect room.hear(:left, "look").left.contains(left_picture)
  expect room.hear(:left, "again normal")
    == Both { left: "You have already asked for easy mazes.\n", right: "" }
  expect room.hear(:left, "again easy") == Both { left: wait_notice, right: "" }

  heard = room.hear(:left, each("again", "again hard"))
  for reader in Seat.all { expect heard.at(reader).starts_with("Level: hard.\n") }
  expect room.hear(:left, "score").left.count(": 0 escaped, 0 given up, 0 stars\n") == 3
  expect room.hear(:right, "again") == Both { left: notice("hard"), right: wait_notice }
}

test "after the escape a request can be changed, and only a change is passed on" {
  var room = room_with(sample_pair(), :easy)
  _ = room.play("e w s s")
  expect room.hear(:left, "again normal").right == notice("normal")
  expect room.hear(:left, "again hard").right == notice("hard")
  expect room.hear(:left, each("again", "again hard")) == Both { left: wait_notice, right: "" }
  expect room.hear(:right, "again normal").left == notice("normal")
}

test "a bare `again` doesn't take up a request that has lapsed" {
  var room = room_with(sample_pair())
  _ = room.hear(:left, "again hard")
  _ = room.play("e")
  expect room.hear(:right, "again") == Both { left: notice("normal"), right: wait_notice }
  expect room.current_game().now.route == [:east]
}

test "a player who was cut off before they read a request for new mazes still hears of it" {
  var room = room_with(sample_pair())
  room.act(:left, :again(none))
  room.leave(:right)
  _ = room.enter(sample_keys.right)
  expect room.hear(:left, "again").right.count("Your friend wants new mazes (normal).") == 1
}

test "the opening and the longest escape fit in 80 columns" {
  var room = room_with(sample_pair(), :hard)
  room.introduce_game()
  text = room.collect(:left) + room.play("n ".repeat(51) + "w e s s").left
  expect text.contains("escaped, in 55 moves") and text.lines().all(line => line.size <= 80)
}

test "a fatal first step, its undo and a request are told by name" {
  // Going east takes both off their plates, and shuts the only doors that lead on.
  var pair = pair_with_trap()
  pair.mazes.left.east_sides[0] = :door(:a)
  pair.mazes.right.east_sides[3] = :door(:d)
  pair.mazes.left.exit = Cell.at(5)
  pair.mazes.right.exit = Cell.at(9)
  var room = Room("CODE", sample_keys, deal_of(pair, :hard), "Ann")
  _ = room.enter(none, "Bob")
  _ = room.play("look")

  heard = room.play("e")
  expect heard.left.starts_with("You step east.") and heard.left.contains("no way out remains")
  expect heard.right.starts_with("Ann pulls you west.")
  expect room.hear(:right, "undo").left.starts_with("Bob takes back the last move.\n")
  expect room.hear(:right, "again easy").left
    == "Bob wants new mazes (easy). Type \"again\" to agree.\n"
  expect room.hear(:left, "again").right
    .ends_with("\n40 moves left. You have 8 messages. Ann's turn.\n")
}

test "a name that's given during a game reaches the friend only when it's escaped" {
  var room = room_with(pair_with_trap())
  expect room.hear(:right, "name go south")
    == Both { left: "", right: "You are now called go south.\n{texts.held_notice}" }
  for word in "s undo look e w s".words() { expect not room.play(word).left.contains("go south") }
  expect room.hear(:right, "say hi")
    == Both { left: "Your friend says: hi\n", right: "Sent. You have 5 messages.\n" }

  _ = room.hear(:right, "name Bob")
  expect room.play("s").left.starts_with("Your friend is now called Bob.\nBob pulls you south")
}

test "leaving and coming back passes on no name until there are new mazes" {
  var room = room_with(sample_pair())
  room.leave(:right)
  _ = room.hear(:left, "name go east")
  _ = room.enter(sample_keys.right, "go west")
  (stayer_sees, returner_sees) = (room.collect(:left), room.collect(:right))
  expect stayer_sees.starts_with("Your friend is here.\n") and not stayer_sees.contains("go west")
  expect returner_sees.starts_with("You have joined your friend.\n{texts.held_notice}")
  expect not returner_sees.contains("go east")

  expect room.hear(:left, "again").right == notice("normal")
  heard = room.hear(:right, "again")
  expect heard.left.starts_with("Your friend is now called go west.\nLevel: normal.\n")
  expect heard.right.starts_with("Your friend is now called go east.\nLevel: normal.\n")
}

test "a friend hears nothing of a name that's changed back before the game ends" {
  var room = Room("CODE", sample_keys, deal_of(sample_pair(), :normal), "Ann")
  _ = room.enter(none)
  _ = room.hear(:left, "name Anne")
  expect room.hear(:left, "name Ann") == Both { left: "You are now called Ann.\n", right: "" }
  expect room.play("e w s s").right.starts_with("You step south")
}

test "no name gets a friend's message listed as the reader's own" {
  (name, listed) = each(("You", "Your friend"), ("You: no", "Your friend"), ("Youssef", "Youssef"))
  var room = Room("CODE", sample_keys, deal_of(sample_pair(), :normal))
  _ = room.hear(:left, "name {name}")
  _ = room.enter(none)
  expect room.hear(:left, "say hi").right.ends_with("\n{name} says: hi\n")
  _ = room.hear(:right, "say ok")
  _ = room.enter(sample_keys.right)
  expect room.collect(:right).contains("\nMessages so far:\n  {listed}: hi\n  You: ok\n")
}

test "names that are given before the game are shown, though the two were never there together" {
  var room = Room("CODE", sample_keys, deal_of(sample_pair(), :normal), "Anne")
  room.leave(:left)
  expect room.enter(sample_keys.right) is none and room.enter(sample_keys.left, "Ann") == :left
  expect room.collect(:left) == texts.invitation("CODE")
  room.leave(:left)
  expect room.enter(none, "Bob") == :right
  expect room.collect(:right).ends_with(" Ann's turn.\n")
  room.leave(:right)
  expect room.enter(none) is none and room.enter(sample_keys.left) == :left
  _ = room.enter(sample_keys.right)
  expect room.collect(:left).contains("\nBob is here.\n")
}

// Ways to type a character, and how many it is once composed. The last two don't compose to one.
table Spelling       | typed: Str                 | counts_as: Int {
  ascii              | "x"                        | 1
  composed           | "\u{1ec5}"                 | 1
  half_composed      | "\u{ea}\u{303}"            | 1
  marks_out_of_order | "e\u{302}\u{323}"          | 1
  jamo               | "\u{1112}\u{1161}\u{11ab}" | 1
  ligature           | "\u{fb03}"                 | 1
  lone_mark          | "x\u{301}"                 | 2
  never_composed     | "\u{958}"                  | 2
}

type Spellings = List<Spelling> where it.size <= 10

// Fills the text up to that many composed characters.
fn text_of(spellings: [Spelling], size: Int) -> Text {
  spellings.map(spelling => spelling.typed).join("")
    + "z".repeat(size - spellings.sum(spelling => spelling.counts_as))
}

test "names and messages are limited by their composed length, and passed on as typed" (
  spellings: Spellings,
) {
  expect command.parse("name {text_of(spellings, 21)}") fails :invalid_name
  (name, message) = (text_of(spellings, 20), text_of(spellings, 120))
  var room = room_with(sample_pair())
  _ = room.play("e w s s")
  expect room.hear(:left, "name {name}").right == "Your friend is now called {name}.\n"
  expect room.hear(:left, "say {message}").right == "{name} says: {message}\n"
  expect room.hear(:left, "say {message}z") == Both { left: texts.message_too_long, right: "" }
}
