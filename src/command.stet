// What a player can type.

pub type Command = new | join(code: Text) | quit

// Returns none if the line isn't a command. Case and the spaces around words don't matter.
pub fn parse(line: [u8]) -> Command? {
  (word, rest) = (try line.utf8()).trim().cut(' ')
  verb = word.lower_ascii()
  argument = rest else return parse_word(verb)
  match verb {
    "join" => :join(argument.trim().upper_ascii())
    else => none
  }
}

table parse_word(word: Str) -> Command? {
  "new"  => :new
  "quit" => :quit
  else   => none
}

expect parse(" NEW ") == :new
expect parse("join  abcd-2345") == :join("ABCD-2345")
expect parse("join") is none
expect parse("new game") is none
expect parse([0xff]) is none
