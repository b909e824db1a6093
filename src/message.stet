// What a player can say.
import ./characters { is_safe_to_show, length_of }

// A limit on the number of messages means little without one on their length.
pub const max_message_chars = 120

pub type Flaw = not_utf8 | empty | too_long | unsafe

// Returns the first reason that the text can't be sent, if there is one.
pub fn flaw_in(text: Str) -> Flaw? {
  if text.is_empty() { return :empty }
  if length_of(text) > max_message_chars { return :too_long }
  if is_safe_to_show(text) { none } else { :unsafe }
}
