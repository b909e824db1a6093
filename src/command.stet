// What a player can type.
import ./code { read_code_and_key }
import ./level { Level }
import ./maze { Direction }
import ./name { Name }

pub type Command =
  | new(Level)
  | join(code: Text, key: Text?)
  | help
  | quit
  | act(Action)
  | unknown_level
  | invalid_name
  | non_utf8_name

// The commands that a room carries out. Only `name` works outside one too. A message is none if it
// isn't UTF-8, and is the room's to refuse, since the answer depends on whether any can be sent.
pub type Action = step(Direction) | undo | look | score | say(Text?) | again(Level?) | name(Name)

// Returns none if the line isn't a command. Case and the spaces around words don't matter.
pub fn parse(line: [u8]) -> Command? {
  // These two are commands whatever follows them.
  (first, others) = line.trim().cut(' ')
  if first.equals_no_case_ascii("name") { return parse_name(parse_text(others)) }
  if first.equals_no_case_ascii("say") { return :act(:say(parse_text(others))) }

  (word, rest) = (try line.utf8()).trim().cut(' ')
  verb = word.lower_ascii()
  argument = rest else return parse_word(verb)
  match verb {
    "new" => :new(parse_level(argument) else return :unknown_level)
    "again" => :act(:again(parse_level(argument) else return :unknown_level))
    "join" => parse_join(argument)
    else => none
  }
}

fn parse_join(typed: Str) -> Command {
  (code, key) = read_code_and_key(typed)
  :join(code, key)
}

// Returns none if it isn't UTF-8.
fn parse_text(typed: [u8]?) -> Text? { (typed else return "").trim().utf8() }

fn parse_name(typed: Text?) -> Command {
  text = typed else return :non_utf8_name
  :act(:name(Name.of(text) else return :invalid_name))
}

fn parse_level(word: Str) -> Level? { Level.from_name(word.trim().lower_ascii()) }

table parse_word(word: Str) -> Command? {
  "new"          => :new(:normal)
  "help"         => :help
  "quit"         => :quit
  "n" or "north" => :act(:step(:north))
  "s" or "south" => :act(:step(:south))
  "e" or "east"  => :act(:step(:east))
  "w" or "west"  => :act(:step(:west))
  "undo"         => :act(:undo)
  "look"         => :act(:look)
  "score"        => :act(:score)
  "again"        => :act(:again(none))
  else           => none
}

expect parse(" NEW ") == :new(:normal)
expect parse("new  Hard ") == :new(:hard)
expect parse("join  abcd-2345") == :join("ABCD-2345", none)
expect parse("join abcd-2345  wxyz-6789") == :join("ABCD-2345", "WXYZ-6789")
expect parse("West") == :act(:step(:west))
expect parse("SAY  Go  North ") == :act(:say("Go  North"))
expect parse("say  ") == :act(:say(""))
expect parse(concat(["say caf", [0xe9]])) == :act(:say(none))
expect parse("join") is none
expect parse("new game") == :unknown_level
expect parse("new easy hard") == :unknown_level
expect parse("Again ") == :act(:again(none))
expect parse("again EASY") == :act(:again(:easy))
expect parse("again please") == :unknown_level
expect parse([0xff]) is none
expect parse(" NAME  Mary  Ann \r") == :act(:name("Mary  Ann"))
expect parse("name x") == :act(:name("x"))
expect parse("name  ") == :invalid_name
expect parse("name Mary\tAnn") == :invalid_name
expect parse(concat(["name Zo", [0xeb]])) == :non_utf8_name
expect parse("names") is none

test "a direction can be typed by its name or its letter" {
  way = each(Direction.all)
  expect parse(way.name) == :act(:step(way)) and parse(way.name[..1]) == :act(:step(way))
}
