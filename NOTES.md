# Notes

## Rules that must always hold
1. Every pair of mazes that we're dealt can be escaped within its level's moves.
2. We take turns. My step pulls my friend the mirrored way, and neither of us ever goes through a wall,
   or through a door whose plate the other isn't on.
3. We win when we stand on both exits at once, and only then.
4. We're told that escape is impossible exactly when it is, and undo then puts us back exactly where
   we were, with an escape still open.
5. The shortest escape that ours is compared with really is the shortest.
6. I'm never shown my friend's maze, or where they are in it.
7. Neither of us gets more messages than the level allows before we've escaped.
8. Neither of us can swap our game for a new one alone.
9. When I come back, I'm shown every message that either of us paid for in this game, once each, in
   order and under the right name.
10. Leaving and coming back costs no message, gives none back, and passes on no words that weren't paid
    for.
11. Each game that we escape or give up is counted once, at its own level, with the stars that it
    earned, and nothing else changes our record.
12. After our first game, we're dealt mazes only at a level that we both asked for.
13. We're never shown the shortest escape of a game that we can still play.
14. Only I can set or change my name.
15. Naming myself never moves either of us, or changes whose turn it is, our requests or our record.
16. While our room is kept, my key brings me back to my own seat, with our game, messages, names and
    record as they were.
17. A room that has ended opens to no code or key.

## Other rules
- The mirror swaps east and west, and keeps north and south.
- Whoever opened the room has the left seat, which moves first in every game.
- Walking into your own wall is a move: you stay, your turn and a move are spent, and your friend is
  still pulled.
- A door is open only while its plate is stood on. What counts is where the players stand as a move
  begins, so one can go through a door as the other steps off its plate.
- Escape is "impossible" when none fits in the moves that are left. Only a move that makes it so can be
  undone, and as often as that happens. So a game is never lost, and the result counts the undos.
- Either player may undo or send a message, whoever's turn it is. An undo gives back the move and the
  turn, but no message. No other move is accepted until the fatal one is undone.
- A player isn't told whether their friend bumped. They do see their own doors open and shut.
- Doors cut each maze's start off from its exit.
- A hard deal's trap can be reached with no earlier warning. Other levels may have one too.
- Dealing takes under a second, apart from the waits that README.md lists, and other rooms play on
  meanwhile. An `again` that agrees counts from when its mazes are ready, so if the friend's request has
  lapsed by then, it's only a request itself.
- A message that's empty, too long or not UTF-8, or has a control character, is neither sent nor counted.
  Outside a room, or while a seat is empty, it gets the same answer as any other message.
- A name that isn't UTF-8 is refused as such. Apart from `say` and `name`, such a line isn't a command.
- Only the player who comes back is shown "Messages so far:", between the legend and the picture, and
  only if there are any. The list leaves out refused messages and the free talk after an escape. An undo
  removes nothing from it, and new mazes empty it.
- Each player can have one request for new mazes open, and the two may be for different levels. A
  request lapses when its maker steps or leaves, and new mazes end both. A friend who comes back is
  told of it, with its level. A maker who comes back may ask for any level.
- A bare `again` asks for the level of the friend's request, or else of your own, or else of the game.
- Before the escape, a request can't be changed, except by agreeing to the friend's. After it, a new
  one replaces the old, and the friend is told. A repeat is never passed on.
- An undone step, or a bump, is enough to make new mazes count as giving up. A refused step isn't.
- The answer to a game that's given up is shown once, and not again to a player who comes back.
- A game that's still in play when its room ends isn't counted, since the record ends with the room.
- Every way of leaving but `quit` counts as being cut off. A player who quit can still use their key
  while the room is kept. A refused `join` doesn't start an empty room's two hours again.
- `score` works while the friend is away, but not before they first arrive.
- While a seat is empty the game is paused. The code alone only seats the friend who first arrives.
  Otherwise it takes a seat's own key, which stays the same for as long as the room lasts. A player
  who loses their key as well as their connection can't come back, and the two have to open a new room.
- The host is told their key on `new`, and again if they're there when the friend first arrives. The
  first game begins at that arrival, even if the host is away.
- A key works even while its seat's old connection seems alive. That connection is told and closed, and
  the player counts as having left and come back.
- A name that's given during a game, even a paused one, or brought back to one, is held back, and its
  owner is told so. The friend goes on seeing the earlier name, or none. They're told the latest one, if
  it differs, just ahead of the move that escapes or of the new mazes.
- "Messages so far:" uses the name that the friend is known by now, even for earlier messages.
- A player may be called "You". Only "Messages so far:" calls them "Your friend" instead.
- Both players may have the same name. A name that's typed outside a room outlasts a refused `join`.
- The host is trusted not to join their own room before their friend does.
- A public address that tries many wrong codes or keys has to wait before it can try more.
- Anything but a level after `new` or `again` gets the list of levels, in a room or outside one.
- After `join`, hyphens and white space of any kind are ignored. The first eight characters that are left
  are the code, and any others are the key.
- Commands, levels, codes and keys ignore case. A line that isn't a command, or is over 1,024 bytes, is
  refused, and the connection stays open. Until an overlong line ends, its sender is sent nothing.
- A player is disconnected after an hour of silence, or once 64 KB of output is queued for them, or a
  write to them has been blocked for a minute.
