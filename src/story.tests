import ./characters { is_safe_to_show }

// Anything may stand between the letters that a reader goes by, or be missing there.
type Filler = Char where it.lower_ascii() is not 'a'..='z' | ':'
type Gap = nothing | no_break_space | zero_width_space | other(Filler)

fn Gap.spelled(self) -> Text {
  match self {
    :nothing => ""
    :no_break_space => "\u{a0}"
    :zero_width_space => "\u{200b}"
    :other(filler) => if is_safe_to_show("{filler}") { "{filler}" } else { "" }
  }
}

// Spells a word in any case, with something in each gap.
fn disguised(word: Str, gaps: [Gap; 5], capitals: [Bool; 4]) -> Text {
  var spelling = gaps[0].spelled()
  for at in 0..word.size {
    letter = word[at..at + 1]
    spelling.add(if capitals[at] { letter.upper_ascii() } else { letter })
    spelling.add(gaps[at + 1].spelled())
  }

  spelling
}

test "a friend is listed by their name, unless its letters before any colon spell just \"you\"" (
  gaps: [Gap; 5],
  capitals: [Bool; 4],
) {
  word = each("you", "yo", "your", "ayou", "yuo", "")
  friend = disguised(word, gaps, capitals) + if word.is_empty() { ":you" } else { each("", ": no") }
  listed = if word == "you" { "Your friend" } else { friend }
  messages = [Message { sender: :right, text: "hi" }, Message { sender: :left, text: "ok" }]
  expect recap(messages, :left, friend) == "Messages so far:\n  {listed}: hi\n  You: ok\n"
}
