// How a room's code, or a seat's key, is written.

pub const code_size = 8

pub fn with_hyphen(chars: [Char]) -> Text {
  var written = ""
  for at, char in chars {
    if at == code_size / 2 { written.push('-') }
    written.push_char(char)
  }

  written
}
