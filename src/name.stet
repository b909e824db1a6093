// What a player can be called.
import unicode

pub const max_name_chars = 20

pub type Name = Text
  where 1 <= length_of(it) <= max_name_chars and is_safe_to_show(it) and is_visible(it)

// An accent counts the same whether or not it comes as a separate mark.
pub fn length_of(text: Str) -> Int { unicode.nfc(text).char_count() }

fn is_visible(text: Str) -> Bool {
  text.char_list().any(char => not char.is_space() and not unicode.is_default_ignorable(char))
}

// A name or a message that isn't safe could redraw the friend's terminal, or pass for the server's
// own words.
pub fn is_safe_to_show(text: Str) -> Bool {
  not text.char_list().any(char => char.is_unsafe_to_print())
}
