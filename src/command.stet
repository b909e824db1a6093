// What a player can type.
import ./code { read_code_and_key }
import ./level { Level }
import ./maze { Direction }
import ./name { Name }

// Only a command's answer depends on whether the player is in a room.
pub type Line = command(Command) | blank | help | mistake(Mistake)

pub type Mistake = not_a_command | unknown_level | invalid_name | non_utf8_name

pub type Command = new(Level) | join(code: Text, key: Text?) | quit | act(Action)

// The commands that a room carries out. Only `name` works outside one too. A message is none if it
// isn't UTF-8, and is the room's to refuse, since the answer depends on whether any can be sent.
pub type Action = step(Direction) | undo | look | score | say(Text?) | again(Level?) | name(Name)

// Case and the spaces around words don't matter.
pub fn classify(line: [u8]) -> Line {
  typed = line.trim()
  if typed.is_empty() { return :blank }
  if typed.equals_no_case_ascii("help") { return :help }
  :command(parse(typed) catch mistake { return :mistake(mistake) })
}

pub fn parse(line: [u8]) -> Command {
  // These two are recognized whatever follows them.
  (first, others) = line.trim().cut(' ')
  if first.equals_no_case_ascii("name") { return :act(:name(parse_name(others))) }
  if first.equals_no_case_ascii("say") { return :act(:say(parse_text(others))) }

  (word, rest) = (line.utf8() else fail Mistake.not_a_command).trim().cut(' ')
  verb = word.lower_ascii()
  argument = rest else return (parse_word(verb) else fail Mistake.not_a_command)
  match verb {
    "new" => :new(parse_level(argument))
    "again" => :act(:again(parse_level(argument)))
    "join" => parse_join(argument)
    else => fail Mistake.not_a_command
  }
}

fn parse_join(typed: Str) -> Command {
  (code, key) = read_code_and_key(typed)
  :join(code, key)
}

// Returns none if it isn't UTF-8.
fn parse_text(typed: [u8]?) -> Text? { (typed else return "").trim().utf8() }

fn parse_name(typed: [u8]?) -> Name {
  text = parse_text(typed) else fail Mistake.non_utf8_name
  Name.of(text) else fail Mistake.invalid_name
}

fn parse_level(word: Str) -> Level {
  Level.from_name(word.trim().lower_ascii()) else fail Mistake.unknown_level
}

table parse_word(word: Str) -> Command? {
  "new"          => :new(:normal)
  "quit"         => :quit
  "n" or "north" => :act(:step(:north))
  "s" or "south" => :act(:step(:south))
  "e" or "east"  => :act(:step(:east))
  "w" or "west"  => :act(:step(:west))
  "undo"         => :act(:undo)
  "look"         => :act(:look)
  "score"        => :act(:score)
  "again"        => :act(:again(none))
  else           => none
}

expect classify(" \t\r") == :blank
expect classify(" Help\r") == :help
expect classify("help me") == :mistake(:not_a_command)
expect classify("quit") == :command(:quit)

expect parse(" NEW ") == :new(:normal)
expect parse("new  Hard ") == :new(:hard)
expect parse("join  abcd-2345") == :join("ABCD-2345", none)
expect parse("join abcd-2345  wxyz-6789") == :join("ABCD-2345", "WXYZ-6789")
expect parse("West") == :act(:step(:west))
expect parse("SAY  Go  North ") == :act(:say("Go  North"))
expect parse("say  ") == :act(:say(""))
expect parse(concat(["say caf", [0xe9]])) == :act(:say(none))
expect parse("join") fails :not_a_command
expect parse("new game") fails :unknown_level
expect parse("new easy hard") fails :unknown_level
expect parse("Again ") == :act(:again(none))
expect parse("again EASY") == :act(:again(:easy))
expect parse("again please") fails :unknown_level
expect parse([0xff]) fails :not_a_command
expect parse(" NAME  Mary  Ann \r") == :act(:name("Mary  Ann"))
expect parse("name x") == :act(:name("x"))
expect parse("name  ") fails :invalid_name
expect parse("name Mary\tAnn") fails :invalid_name
expect parse(concat(["name Zo", [0xeb]])) fails :non_utf8_name
expect parse("names") fails :not_a_command

test "a direction can be typed by its name or its letter" {
  way = each(Direction.all)
  expect parse(way.name) == :act(:step(way)) and parse(way.name[..1]) == :act(:step(way))
}
