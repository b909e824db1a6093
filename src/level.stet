// How hard a game is.

// A deal's shortest escape is from `min_escape` to `max_escape` moves. The rest of `moves`, which
// is for both players together, is for playing blind. `messages` is for each player.
pub table Level | min_escape: Int | max_escape: Int | moves: Int | messages: Int
    | needs_trap: Bool {
  easy   | 7  | 11 | 40 | 8 | false
  normal | 12 | 18 | 50 | 6 | false
  hard   | 20 | 26 | 55 | 4 | true
}
