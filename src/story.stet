// Every sentence that a player reads. Other modules only choose which is sent, and view.stet draws
// the pictures. `friend` is the name that the reader knows the other player by.
import ./command { Mistake }
import ./game { Game, Message, Refusal, max_extra_moves, max_undos }
import ./level { Level }
import ./maze { Direction }
import ./message { Flaw, max_message_chars }
import ./mirror { seen_from }
import ./name { Name, max_name_chars }
import ./record { Record, Tally }
import ./seat { Seat }
import ./view { View, legend }

// The words around a picture give away no more of the friend's side than the game is meant to.
pub proof fn words_hide_friend(
  reader: Seat,
  one: Game,
  another: Game,
  before: View,
  friend: Name?,
) {
  require one.looks_like(another, reader)
  claim opening(one, reader, friend, false) == opening(another, reader, friend, false)
  claim opening(one, reader, friend, true) == opening(another, reader, friend, true)
  claim scene(one, reader, friend) == scene(another, reader, friend)
  claim latest_move(one, reader, friend, before) == latest_move(another, reader, friend, before)
  claim every actor: Seat {
    undoing(one, reader, friend, actor) == undoing(another, reader, friend, actor)
  }

  claim sent(one, reader) == sent(another, reader)
}

// Help and mistakes

pub const welcome = """
    THE MIRROR ESCAPE
    You and a friend are trapped in two mazes, and each can see only their own.
    Type "new" to open a room, "join CODE" to join your friend's, or "help".
    To pick a level, type "new easy", "new normal" or "new hard".
    To go by your name, first type "name NAME".
    """

pub const help: Text = """
    You and your friend win by standing on both exits at once, within the moves that
    your level allows. You take turns. A step pulls the other player too, with east
    and west swapped. A wall stops only the one who meets it, even on their own
    turn, so bump into walls to get out of step. A door is open while your friend is
    on its plate.

    {legend}

      Level    Shortest escape   Moves   Messages each
    {Level.all.map(level => level_row(level)).join("\n")}

    Hard mazes always have a trap near the start. An escape earns 3 stars with no
    undo and at most {max_extra_moves} moves more than the shortest, or else 2 with at most {max_undos}
    undos, or else 1. Agreeing to new mazes after a step, but before the escape,
    gives the game up and shows the way out.

    You're disconnected after an hour of silence, and can come back with your key.
    An empty room is kept for up to two hours, unless you both left by "quit".

      name NAME     go by a name of up to {max_name_chars} characters. If you give one during a
                    game, your friend sees it once that game is over
      new LEVEL     open a room. Without a level, it's normal
      join CODE     join your friend's room. To come back to a game, add your key
      n s e w       step north (up), south (down), east (right) or west (left)
      say TEXT      send one of your messages, of up to {max_message_chars} characters
      undo          take back a move that made escape impossible
      look          see your maze
      score         see the room's escapes, games given up and stars at each level
      again LEVEL   get new mazes, once you've both asked for the same level
      again         agree to your friend's level, or else ask for the same again
      quit          leave
    """

fn level_row(level: Level) -> Text {
  shortest = "{level.min_escape} to {level.max_escape}"
  "  {level.name.pad_end(9)}{shortest.pad_end(18)}{"{level.moves}".pad_end(8)}{level.messages}"
}

pub fn correction(mistake: Mistake) -> Text {
  match mistake {
    :not_a_command => "That isn't a command. Try \"help\"."
    :unknown_level => "The levels are easy, normal and hard."
    :invalid_name => "A name has 1 to {max_name_chars} characters, and no control characters."
    :non_utf8_name => "A name must be in UTF-8."
  }
}

pub const line_too_long = "That line is too long."
pub const not_in_a_room = "First type \"new\", or \"join CODE\"."
pub const already_in_a_room = "You're in a room already."

// Coming and going

pub const no_seat = """
    No room with that code has a free seat for you.
    To come back to a game, type "join CODE KEY", with the key that you were given.
    """

pub const too_many_wrong_codes = "Too many wrong codes. Try again later."
pub const server_full = "The server is full. Try again later."

pub fn key_notice(code: Str, key: Str) -> Text {
  "Keep this to yourself. If you're cut off, type: join {code} {key}"
}

pub fn invitation(code: Str) -> Text { "Waiting for your friend, who should type: join {code}" }

pub fn paused(code: Str) -> Text {
  "Waiting for your friend, who should type \"join {code}\" and their own key."
}

pub fn greeting(friend: Name?) -> Text { "You have joined {mention(friend)}." }

pub fn arrival(friend: Name?) -> Text { "{subject(friend)} is here." }

pub fn departure(friend: Name?) -> Text { "{subject(friend)} has left." }

pub const goodbye = "Goodbye."
pub const replaced = "Your key was used on another connection. Goodbye."
pub const silent_too_long = "You've been silent for too long. Goodbye."
pub const too_far_behind = "You fell too far behind. Goodbye."
pub const shutting_down = "The server is shutting down. Goodbye."

// Names

// How a sentence about the friend begins.
fn subject(friend: Name?) -> Text { friend else "Your friend" }

// How they're spoken of later in a sentence.
fn mention(friend: Name?) -> Text { friend else "your friend" }

pub fn naming(own: Name) -> Text { "You are now called {own}." }

pub fn renaming(friend: Name) -> Text { "Your friend is now called {friend}." }

pub const name_held_back = "Your friend will see your new name once this game is over."

// The game

pub fn opening(game: Game, reader: Seat, friend: Name?, with_messages: Bool) -> Text {
  level = game.level()
  messages = if with_messages { recap(game.messages, reader, friend) } else { "" }
  """
      Level: {level.name}.
      Stand on both exits at once, within {level.moves} moves. Take turns to type n, s, e or w.
      Each step pulls the other player the same way, but with east and west swapped.
      A door is open only while your friend stands on its plate, in their maze.
      Type "say" and a message to tell your friend what you need.
      {legend}
      {messages}{scene(game, reader, friend)}
      """
}

// The reader's maze, and what they can do next.
pub fn scene(game: Game, reader: Seat, friend: Name?) -> Text {
  prompt = match game.status() {
    :playing => whose_turn(game, reader, friend)
    :stuck => dead_end(game)
    :escaped => verdict(game, reader)
  }

  "\n{game.view(reader).picture()}\n{prompt}"
}

fn whose_turn(game: Game, reader: Seat, friend: Name?) -> Text {
  turn = if game.now.turn == reader { "Your turn." } else { "{subject(friend)}'s turn." }
  moves = game.moves_left().with_noun("move", "moves")
  "{moves} left. {messages_left(game, reader)} {turn}"
}

fn dead_end(game: Game) -> Text {
  reason = if game.is_shut_in() { "no way out remains" } else { "too few moves are left" }
  "That move made escape impossible: {reason}. Type \"undo\"."
}

// Compares the players' escape with the shortest one.
fn verdict(game: Game, reader: Seat) -> Text {
  best = game.shortest_route() else panic("the players have escaped")
  stars = game.stars() else panic("the players have escaped")
  taken = game.now.route
  extra = taken.size - best.size
  comparison = if extra == 0 { "You matched it!" } else { "You took {extra} more." }
  """
      You both escaped, in {taken.size} moves with {game.undos.with_noun("undo", "undos")}!
      The shortest escape is {best.size} moves. {comparison}
      Stars: {stars} of 3.
      From your side of the mirror:
        yours:    {spelled(taken, reader)}
        shortest: {spelled(best, reader)}
      Type "again" for new mazes, or "quit".
      """
}

// Writes the moves in fives, so that the longest route fits on a line.
fn spelled(route: [Direction], reader: Seat) -> Text {
  letters = route.map(move => seen_from(reader, move).letter)
  letters.chunks(5).map(five => five.join("")).join(" ")
}

// Tells what the latest move did to the reader, who saw `before` until then.
pub fn latest_move(game: Game, reader: Seat, friend: Name?, before: View) -> Text {
  way = seen_from(reader, game.now.route.last() else panic("a move was made"))
  after = game.view(reader)
  effort = if game.now.turn == reader { "{subject(friend)} pulls you" } else { "You step" }
  outcome = if after.cell != before.cell {
    "."
  } else if before.maze.side(before.cell, way) is :door(letter) {
    ", but door {letter.door_name()} stops you."
  } else {
    ", but a wall stops you."
  }

  "{effort} {way.name}{outcome}{changes(before, after)}\n{scene(game, reader, friend)}"
}

fn changes(before: View, after: View) -> Text {
  var news = ""
  if after.open_door != before.open_door {
    if before.open_door is some(letter) { news.add("\nDoor {letter.door_name()} slams shut.") }
    if after.open_door is some(letter) { news.add("\nDoor {letter.door_name()} swings open.") }
  }

  if after.cell != before.cell {
    if after.cell == after.maze.exit { news.add("\nYou're on your exit.") }
    if after.maze.plate(after.cell) is some(letter) {
      news.add(
        "\nPlate {letter.name} sinks, and holds your friend's door {letter.door_name()} open."
      )
    }
  }

  news
}

pub fn undoing(game: Game, reader: Seat, friend: Name?, actor: Seat) -> Text {
  who = if reader == actor { "You take" } else { "{subject(friend)} takes" }
  "{who} back the last move.\n{scene(game, reader, friend)}"
}

pub fn refusal(reason: Refusal, friend: Name?) -> Text {
  match reason {
    :not_your_turn => "It's {mention(friend)}'s turn."
    :must_undo => "There's no escape from here. Type \"undo\"."
    :game_over => "You have already escaped."
    :nothing_to_undo => "Only a move that made escape impossible can be undone."
    :out_of_messages => "You have no messages left."
  }
}

// Messages

pub fn saying(friend: Name?, text: Str) -> Text { "{subject(friend)} says: {text}" }

pub fn sent(game: Game, reader: Seat) -> Text { "Sent. {messages_left(game, reader)}" }

pub fn not_sent(flaw: Flaw) -> Text {
  match flaw {
    :not_utf8 => "Not sent: a message must be in UTF-8."
    :empty => "Not sent: a message can't be empty."
    :too_long => "Not sent: a message can have at most {max_message_chars} characters."
    :unsafe => "Not sent: a message can't have control characters."
  }
}

fn messages_left(game: Game, reader: Seat) -> Text {
  if game.status() is :escaped { return "You can talk freely now." }
  "You have {game.messages_left(reader).with_noun("message", "messages")}."
}

pub fn recap(messages: [Message], reader: Seat, friend: Name?) -> Text {
  if messages.is_empty() { return "" }
  var lines = "Messages so far:\n"
  for message in messages {
    name = if message.sender == reader { "You" } else { label(friend) }
    lines.add("  {name}: {message.text}\n")
  }

  lines
}

// In the list of messages, the friend's mustn't pass for the reader's own.
fn label(friend: Name?) -> Text {
  subject(if friend is some(name) and reads_as_you(name) { none } else { friend })
}

fn reads_as_you(name: Str) -> Bool {
  name.cut(':').0.bytes.filter(byte => byte.is_letter()).equals_no_case_ascii("you")
}

// New mazes and the record

pub fn request(level: Level, friend: Name?) -> Text {
  "{subject(friend)} wants new mazes ({level.name}). Type \"again\" to agree."
}

pub const awaiting_agreement = `Waiting for your friend to type "again" too.`

pub fn already_asked(level: Level) -> Text { "You have already asked for {level.name} mazes." }

// `start` is the reader's maze as the game began, and `best` is a shortest escape from there.
pub fn surrender(start: View, best: [Direction], reader: Seat) -> Text {
  """
      You gave up. The shortest escape was {best.size} moves.
      {start.picture()}
      From your side of the mirror:
        shortest: {spelled(best, reader)}

      """
}

pub fn score(record: Record) -> Text {
  "{tally(record, :easy)}\n{tally(record, :normal)}\n{tally(record, :hard)}"
}

fn tally(record: Record, level: Level) -> Text {
  Tally { escaped, given_up, stars } = record.at(level)
  "{level.name}: {escaped} escaped, {given_up} given up, {stars.with_noun("star", "stars")}"
}
