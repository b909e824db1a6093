# The Mirror Escape

A game for two, served over TCP. You and a friend are trapped in two mazes, and each can see only their
own. You take turns to step, and each step pulls the other player too, with east and west swapped. A
wall stops only the one who meets it, so bumping is how you get out of step. Stand on both exits at
once within your moves, and the server shows how your escape compares with the shortest.

    +---+---+---+---+---+
    |   |           A   |     @    you
    +   +   +---+   +   +     X    your exit
    |               : c |     c d  plates, which hold your friend's doors C and D open
    +   +   +---+   +   +     A    a shut door
    |             X |   |     :    an open door: your friend is on its plate
    +---+---+---+---+   +
    |       | @         |
    +   +   +   +---+   +
    | d |               |
    +---+---+---+---+---+

## Playing

    stet build
    tmp/main --listen 127.0.0.1:9000

Each player connects with a line-by-line client, as in `nc 127.0.0.1 9000`.

| Type | To |
|-|-|
| `name NAME` | go by a name of 1 to 20 characters. It works outside a room or in one, and stays with your seat |
| `new LEVEL` | open a room, and get a code to give your friend. A bare `new` means normal |
| `join CODE` | join your friend. You're each given a key then, to keep to yourselves |
| `join CODE KEY` | come back to your own seat after losing your connection, and see the messages that you've both paid for in this game |
| `n` `s` `e` `w` | step north (up), south, east (right) or west |
| `say TEXT` | send up to 120 characters. You each have your level's messages, and talk is free once you're out |
| `undo` | take back a move that made escape impossible. You're told when one does |
| `again LEVEL` | get new mazes, once you've both asked for that level. Before the escape you can't change your request, except by agreeing to your friend's |
| `again` | ask for the level of your friend's request, or else of your own, or else of this game |
| `score` | see the room's record: its escapes, games given up and stars at each level |
| `look`, `help`, `quit` | see your maze, read the rules, or leave |

| Level | Shortest escape | Moves | Messages each |
|-|-|-|-|
| easy | 7 to 11 | 40 | 8 |
| normal | 12 to 18 | 50 | 6 |
| hard | 20 to 26 | 55 | 4 |

Every hard deal has a trap: some series of at most 12 moves from the start leaves no way out.

An escape earns 3 stars with no undo and at most 10 moves more than the shortest. Otherwise it earns 2
with at most 3 undos, and else 1.

Agreeing to new mazes before the escape gives the game up, and you're each shown your old maze and the
shortest way out. If nobody has stepped yet, the game is just replaced, and nothing is counted.

Give your name before `new` or `join`. If you give or change it during a game, your friend sees it only
once you've escaped or have new mazes, since it would otherwise be a free message.

Nothing is saved. A room and its record last until both players have left, or the server stops.

The host is trusted not to join their own room first. One who does can see both mazes and keep both
keys, and the friend's only sign is being invited with a key as well as a code.

## What's proved, and what's only tested

- **Every deal can be escaped in its level's moves.** Proved: each random pair is checked by a solver
  that's proved exact, and only one that passes can become a game. It's also proved that the dealer's
  shortest escapes are in the level's range, and that its hard deals have a trap which no earlier
  warning blocks. That it finds one within a second, while other rooms play on, and that a deal needs
  both players' plates, is only tested.
- **Moves are fair.** It's proved that turns alternate, that the friend is pulled the mirrored way, and
  that each goes one cell unless a wall or a shut door is there. While both are seated, a step on your
  turn or an undo that's due is always carried out, and nothing else moves you within a game. That the
  walls, doors and plates are those in the picture is only tested, against a model that reads it.
- **You win exactly when you're on both exits at once.** Proved.
- **A game is judged impossible exactly when no escape fits in the moves left.** Proved, and so is that
  undo then restores the positions, the turn and the move count, with an escape open again.
- **The shortest escape works, and none is shorter,** in a result or after giving up. Proved.
- **You're never shown your friend's maze, place or key, or the way out of a game that you can still
  play.** It's proved that all a room tells you, refusals included, depends on their side only through
  what they type, the plate they stand on, whether you've both escaped, whether escape is impossible and
  for which of two reasons, the record, and the shortest route once you're out or the game has been
  given up and replaced. The proof ends where a room hands over a seat's text. That this goes to the
  right connection is only tested, and so is that the two mazes differ, and that new mazes aren't the
  old ones. Nothing checks what timing might give away.
- **Once a game has begun, a seat always opens to its key, and to nothing else.** Proved, and so is
  that keys never change, and that your own never opens your friend's seat. That keys are random, and
  that the connection which had the seat loses it, is only tested. The server knows keys and not
  people, so someone who has both can see both mazes.
- **It takes both of you to give up a game.** It's proved that the mazes change only when both have
  asked for the same level, that the new ones are at that level, and that they end both requests.
  It's also proved that a request otherwise lapses just when its maker moves or leaves, that it can be
  replaced only after the escape, that a repeat isn't passed on, and that leaving, coming back or typing
  while a seat is empty changes nothing in the game. That an agreement always gets its mazes is only
  tested.
- **Each game that you escape or give up is counted once, at its own level, with the stars that it
  earned.** Proved, and so is that the record starts at zero and that nothing else changes it. That
  `score` and a result print those numbers is only tested.
- **Each player can pay for just their level's messages before the escape,** and no message is passed on
  that wasn't paid for. Proved, and so is that only new mazes give any back. The limits on a message's
  length and characters are only tested.
- **When you come back, you're shown every message that was paid for in this game.** It's proved that a
  game keeps just those, once each, in order, with their senders and their text unchanged, and that only
  new mazes empty the list. It's also proved that leaving and coming back changes neither the list nor
  the allowances, and that the list is queued for whoever comes back, unless 64 KB would then be waiting
  for them. That it always fits, that its lines have the right names and texts, and that the friend who
  stayed isn't shown it, is only tested.
- **Only you can set or change your name.** It's proved that a seat's name changes just when its player
  gives one, or someone who's let into that seat brings one, and that `name` changes nothing in the game,
  the requests or the record. Keeping a name until you're in a room, the limits on its length and
  characters, and the lines that it appears in are only tested.
- **A name is never a free message.** It's proved that the name your friend knows you by stays the same
  until the game is escaped or replaced, and then becomes your latest, and that nothing a room tells them
  depends on a name that's held back.

The proofs are about calls that finish, and don't rule out a crash. These are only tested:

- That each level's moves and messages are those in the table. The proofs take them from the code.
- Reading commands, passing each to the right room and seat, and putting the results into words, such
  as the warnings, the count of undos and the answer after giving up. On a simulated network, random
  mixes of play, leaving, coming back, `again` and `score` are judged at each level by a referee that
  knows only the pictures.
- Opening and closing rooms, the wait after many wrong codes, and dropping silent or slow players.
- 200 games at once, on the built server.

A hard deal takes about 20 ms of one core, on average. Rooms that are dealt at the same moment share the
cores, so on four, 200 hard deals at once take a little over a second.
