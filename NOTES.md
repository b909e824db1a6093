# Notes

## Rules that must always hold
1. Every pair of mazes that we're dealt can be escaped within its level's moves.
2. We take turns. My step pulls my friend the mirrored way, and neither of us ever goes through a wall,
   or through a door whose plate the other isn't on.
3. We win when we stand on both exits at once, and only then.
4. We're told that escape is impossible exactly when it is, and undo then puts us back exactly where
   we were, with an escape still open.
5. The shortest escape that ours is compared with really is the shortest.
6. I'm never shown my friend's maze, where they are in it, or the shortest escape of a game that we can
   still play.
7. Neither of us gets more messages than the level allows before we've escaped. Leaving and coming back
   costs no message, gives none back, and passes on no words that weren't paid for.
8. We get new mazes only when we've both asked for them, and at the level that we both asked for.
9. While our room is kept, my key brings me back to my own seat, with our game, messages, names and
   record as they were. I'm then shown every message that either of us paid for in this game, once
   each, in order and under the right name.
10. A room that has ended opens to no code or key.
11. Each game that we escape or give up is counted once, at its own level, with the stars that it
    earned, and nothing else changes our record.
12. Only I can set or change my name, and doing so never moves either of us, or changes whose turn it
    is, our requests or our record.

## Other rules

### Moves
- Walking into your own wall is a move: you stay, your turn and a move are spent, and your friend is
  still pulled.
- Whether a door is open depends on where the players stand as a move begins, so one can go through it
  as the other steps off its plate.
- A player isn't told whether their friend bumped. They do see their own doors open and shut.
- No move is accepted until a fatal one is undone. There's no limit on undos, so a game is never lost,
  and the result counts them.
- Either player may undo or send a message, whoever's turn it is.
- Doors cut each maze's start off from its exit. An easy or normal deal may have a trap too.

### Messages and names
- A message that's refused is neither sent nor counted. Outside a room, or while a seat is empty, every
  message gets the same answer, whatever is wrong with it.
- "Messages so far:" comes between the legend and the picture, and only if there are any. It uses the
  name that the friend is known by now, even for earlier messages.
- A name is held back even if the game is paused, or the name is brought back to it, and its owner is
  told so. The friend goes on seeing the earlier name, or none. They're told the latest one, if it
  differs, just ahead of the move that escapes or of the new mazes.
- A player may be called "You", or have the same name as their friend.
- A name that's typed outside a room outlasts a refused `join`.

### New mazes
- Each player can have one request open, and the two may be for different levels. New mazes end both.
- The friend is told of each new or changed request, and of an open one when they come back. A repeat is
  never passed on.
- An `again` that agrees counts from when its mazes are ready, so it's judged by the friend's request as
  it stands then. If that has lapsed, it's only a request itself.
- An undone step, or a bump, is enough to make new mazes count as giving up. A refused step isn't.

### Seats and keys
- The first game begins when the guest first arrives, even if the host is away. A host who is there is
  told their key again.
- `look` and `score` work while the friend is away, but not before they first arrive.
- A key works even while its seat's old connection seems alive. That connection is told and closed, and
  the player counts as having left and come back.
- A player who quit can still use their key while the room is kept.
- A refused `join` doesn't start an empty room's two hours again.

### Lines
- Commands and levels ignore case.
- After `join`, the first eight characters that aren't hyphens or white space of any kind are the code,
  and any others are the key.
- Anything but a level after `new` or `again` gets the list of levels, in a room or outside one.
- A name or a message that isn't UTF-8 is refused as such. Any other such line isn't a command.
- A line that isn't a command, or is too long, is refused, and the connection stays open. Until an
  overlong line ends, its sender is sent nothing.
