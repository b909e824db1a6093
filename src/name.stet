// What a player can be called.
import unicode
import ./characters { is_safe_to_show, length_of }

pub const max_name_chars = 20

pub type Name = Text
  where 1 <= length_of(it) <= max_name_chars and is_safe_to_show(it) and is_visible(it)

fn is_visible(text: Str) -> Bool {
  text.char_list().any(char => not char.is_space() and not unicode.is_default_ignorable(char))
}
