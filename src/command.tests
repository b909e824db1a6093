type Separator = nothing | hyphen | space | several

table Separator.spelled(self) -> Str {
  :nothing => ""
  :hyphen  => "-"
  :space   => " "
  :several => " -- \t"
}

test "hyphens, spaces and case make no difference to a code or a key, and all else does" (
  separators: [Separator; 18],
  is_lower: [Bool; 17],
) {
  (letters, key): (Str, Text?) = each(
    ("ABCD2345", none),
    ("ABCD2345WXYZ6789", "WXYZ-6789"),
    ("ABCD2345W", "W"),
    ("ABCD2345WXYZ_6789", "WXYZ-_6789"),
  )
  var line = "join {separators[0].spelled()}"
  for at in 0..letters.size {
    letter = letters[at..at + 1]
    line.add(if is_lower[at] { letter.lower_ascii() } else { letter })
    line.add(separators[at + 1].spelled())
  }

  expect parse(line) == :join("ABCD-2345", key)
}
