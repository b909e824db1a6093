# The Mirror Escape

A game for two, served over TCP. You and a friend are trapped in two mazes, and each can see only their
own. You take turns to step, and each step pulls the other player too, with east and west swapped. A
wall stops only the one who meets it, so bumping is how you get out of step. Stand on both exits at
once within 50 moves, and the server shows how your escape compares with the shortest.

    +---+---+---+---+---+
    |   |           A   |     @    you
    +   +   +---+   +   +     X    your exit
    |               : c |     c d  plates, which hold your friend's doors C and D open
    +   +   +---+   +   +     A    a shut door
    |             X |   |     :    an open door: your friend is on its plate
    +---+---+---+---+   +
    |       | @         |
    +   +   +   +---+   +
    | d |               |
    +---+---+---+---+---+

## Playing

    stet build
    tmp/main --listen 127.0.0.1:9000

Each player connects with a line-by-line client, as in `nc 127.0.0.1 9000`.

| Type | To |
|-|-|
| `new` | open a room, and get a code to give your friend |
| `join CODE` | join your friend. You're each given a key then, to keep to yourselves |
| `join CODE KEY` | come back to your own seat after losing your connection |
| `n` `s` `e` `w` | step north (up), south, east (right) or west |
| `say TEXT` | send up to 120 characters. You each have 6 messages, and talk is free once you're out |
| `undo` | take back a move that made escape impossible. You're told when one does |
| `again` | get new mazes, once you've both asked |
| `look`, `help`, `quit` | see your maze, read the rules, or leave |

Nothing is saved. A room lasts until both players have left, or the server stops.

## What's proved, and what's only tested

- **Every deal can be escaped in 50 moves.** Proved: each random pair is checked by a solver that's
  proved exact, and only one that passes can become a game. That the dealer soon finds one is only
  tested.
- **Moves are fair.** It's proved that turns alternate, that the friend is pulled the mirrored way, and
  that each goes one cell unless a wall or a shut door is there. That those are the walls and doors in
  the picture is only tested, against a model that reads the pictures.
- **You win exactly when you're on both exits at once.** Proved.
- **A game is judged impossible exactly when no escape fits in the moves left.** Proved, and so is that
  undo then restores the positions, the turn and the move count, with an escape open again.
- **The shortest escape works, and none is shorter.** Proved.
- **Your picture shows nothing of your friend's maze or place,** but for the door that they hold open.
  Proved of the drawing. That each player is sent their own picture, and that the words around it give
  away no more than the warnings and the final routes do, is only tested.
- **Each player can pay for just 6 messages before the escape,** and `say` passes on none that wasn't
  paid for. Proved. The limits on a message's length and characters are only tested.

Reading commands, putting the game's results into words, and the handling of rooms and connections are
only tested, on a simulated network and with 200 games at once on the built server.
