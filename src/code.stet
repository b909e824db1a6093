// How a room's code, or a seat's key, is drawn, written and read.

// A code or a key is read out or retyped, so it's short, and has no 0, O, 1 or I to mix up.
pub const code_size = 8
const code_letters = "ABCDEFGHJKLMNPQRSTUVWXYZ23456789"

pub fn random_code() -> Text {
  with_hyphen(List.filled_by(code_size, _ => Char(code_letters[Random.below(code_letters.size)])))
}

// Returns the code, and any key after it, as they're written. Case, hyphens and spaces don't count.
pub fn read_code_and_key(typed: Str) -> (Text, Text?) {
  chars = typed.upper_ascii().char_list().filter(char => char != '-' and not char.is_space())
  key: Text? = if chars.size > code_size { with_hyphen(chars[code_size..]) } else { none }
  (with_hyphen(chars.first_items(code_size)), key)
}

fn with_hyphen(chars: [Char]) -> Text {
  var written = ""
  for at, char in chars {
    if at == code_size / 2 { written.push('-') }
    written.push_char(char)
  }

  written
}
