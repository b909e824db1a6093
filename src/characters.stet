// How the characters of a name or a message are counted, and which are allowed.
import unicode

// An accent counts the same whether or not it comes as a separate mark.
pub fn length_of(text: Str) -> Int { unicode.nfc(text).char_count() }

// A name or a message that isn't safe could redraw the friend's terminal, or pass for the server's
// own words.
pub fn is_safe_to_show(text: Str) -> Bool {
  not text.char_list().any(char => char.is_unsafe_to_print())
}
