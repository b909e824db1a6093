import unicode

// These come from Unicode's own lists, which the code doesn't read.
fn unseen_chars() -> List<Char> {
  var found = List<Char>()
  for property in ["White_Space", "Default_Ignorable_Code_Point"] {
    ranges = unicode.property_ranges(property) else panic("no such property")
    for range in ranges.chunks(2) {
      for code in range[0]..=range[1] { found.push(Char.of(u32(code)) else panic("no character")) }
    }
  }

  found
}

test "no character that shows nothing makes a name, alone or with others, or spoils one" {
  unseen = unseen_chars()
  expect unseen.has('\u{3164}') and unseen.size > 4000
  for char in unseen {
    expect Name.of("{char}") is none and Name.of("\u{a0}{char}\u{200b}") is none
    expect (Name.of("{char}x{char}") is none) == char.is_unsafe_to_print()
  }
}
