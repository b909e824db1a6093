# The Mirror Escape

The Mirror Escape is a game for two, which you play by typing lines to a TCP server. You and a friend
are trapped in two mazes, and each can see only their own. You take turns to step, and each step pulls
the other player too, with east and west swapped. A wall stops only the one who meets it, so bumping is
how you get out of step. A door in your maze is open only while your friend stands on its plate in
theirs, and you have just a few messages to tell each other what you need. You win by standing on both
exits at once within your moves, and the server then compares your escape with the shortest.

    +---+---+---+---+---+
    |   |           A   |     @    you
    +   +   +---+   +   +     X    your exit
    |               : c |     c d  plates, which hold your friend's doors C and D open
    +   +   +---+   +   +     A    a shut door
    |             X |   |     :    an open door: your friend is on its plate
    +---+---+---+---+   +
    |       | @         |
    +   +   +   +---+   +
    | d |               |
    +---+---+---+---+---+

## A first game

You need Stet, two terminals, and a line-by-line client such as `nc`. The room's code, the two keys and
the mazes are random, so type the code and the key that you're given in place of the ones here. A line
that begins with `$` or `>` is one that you type, without that mark, and `[...]` stands for lines that
are left out.

**1. Open a room.** In the first terminal, in this folder, build the server and start it in the
background. Once it's listening, connect as Ann. She opens the room, which makes her its host.

    $ stet build
    [...]
    $ tmp/main --listen 127.0.0.1:9000 &
    listening on 127.0.0.1:9000
    $ nc 127.0.0.1 9000
    THE MIRROR ESCAPE
    [...]
    > name Ann
    You are now called Ann.
    > new easy
    Keep this to yourself. If you're cut off, type: join YV8Q-J558 44LW-XMFA
    Waiting for your friend, who should type: join YV8Q-J558

**2. Join it.** In the second terminal, connect as Bob, the guest, and type the room's code. He gets a
key of his own, and each player is shown their maze.

    $ nc 127.0.0.1 9000
    THE MIRROR ESCAPE
    [...]
    > name Bob
    You are now called Bob.
    > join YV8Q-J558
    You have joined Ann.
    Keep this to yourself. If you're cut off, type: join YV8Q-J558 4R7B-ZTKV
    Level: easy.
    [...]
    40 moves left. You have 8 messages. Ann's turn.

**3. Take a step.** The host moves first in every game, so step east in the first terminal.

    > e
    You step east.
    [...]
    39 moves left. You have 8 messages. Bob's turn.

Bob is told that Ann pulls him west. In your mazes, a wall or a door may stop either of you, and the
reply then says so. If it says that the move made escape impossible, type `undo` and try another way.

**4. Send a message** from the second terminal. Ann sees "Bob says: Please stand on plate c."

    > say Please stand on plate c.
    Sent. You have 7 messages.

**5. Come back.** Press Ctrl-C in the second terminal. Ann sees "Bob has left.", and the game is paused.
Connect again, and type the line with Bob's key from step 2.

    $ nc 127.0.0.1 9000
    THE MIRROR ESCAPE
    [...]
    > join YV8Q-J558 4R7B-ZTKV
    You have joined Ann.
    [...]
    Messages so far:
      You: Please stand on plate c.
    [...]
    39 moves left. You have 7 messages. Your turn.

Play on until you escape, or type `quit` in both terminals. To stop the server, leave `nc` in the first
terminal with Ctrl-C if it's still running, and type `kill $!`. To play from two machines, give
`--listen` an address that both can reach.

## Commands and levels

| Command | What it does |
|-|-|
| `name NAME` | You go by that name. It works outside a room or in one, and the name stays with your seat. |
| `new LEVEL` | You open a room, and get a code to give your friend and a key to keep to yourself. A bare `new` means normal. |
| `join CODE` | You join your friend, and get a key of your own. The game is paused whenever one of you is away. |
| `join CODE KEY` | You come back to your own seat, and see the messages that you've both paid for in this game. |
| `n` `s` `e` `w` | You step north (up), south, east (right) or west. |
| `say TEXT` | You send your friend a message. You each have your level's messages, and talk is free once you're out. |
| `undo` | You take back a move that made escape impossible. You're told when one does. |
| `again LEVEL` | You get new mazes, once you've both asked for that level. Before the escape you can't change your request, except by agreeing to your friend's. |
| `again` | You ask for the level of your friend's request, or else of your own, or else of this game. |
| `score` | You see the room's record, which is its escapes, games given up and stars at each level. |
| `look`, `help`, `quit` | You see your maze, read the rules, or leave. |

Case, hyphens and spaces don't matter in a code or a key.

| Level | Shortest escape | Moves | Messages each |
|-|-|-|-|
| easy | 7 to 11 | 40 | 8 |
| normal | 12 to 18 | 50 | 6 |
| hard | 20 to 26 | 55 | 4 |

Every hard deal has a trap: some series of at most 12 moves from the start leaves no way out.

An escape earns 3 stars with no undo and at most 10 moves more than the shortest. Otherwise it earns 2
with at most 3 undos, and else 1.

Agreeing to new mazes before the escape gives the game up, and you're each shown your old maze and the
shortest way out. If nobody has stepped yet, the game is just replaced, and nothing is counted.

Give your name before `new` or `join`. If you give or change it during a game, your friend sees it only
once you've escaped or have new mazes, since it would otherwise be a free message.

## What's proved, and what's only tested

The proofs cover the mazes, the game and what a room decides. They don't rule out a crash or a hang.
For every rule below, it's only tested that the server reads what you type, passes it to the right room
and seat, and sends each reply to the right player. It's also only tested that the pictures, warnings,
routes, numbers, names, keys and lists of messages that are printed match the game, and that each level
has the moves and messages in the table above.

- **Every deal can be escaped within its level's moves.** This is proved, by having a solver that's proved
  exact check each pair before it's dealt. It's also proved that the shortest escape is in the level's
  range, and that a hard deal has a trap that you can reach with no earlier warning. That your two mazes
  differ, that new ones aren't the old ones, and that you need each other's plates is only tested.
- **Moves are fair.** It's proved that you take turns, that your friend is pulled the mirrored way, and
  that each of you goes one cell unless a wall or a shut door is there. While you're both in the room, a
  step on your turn always works, unless you've escaped or have to undo. Within a game, only a step or
  an undo moves you.
- **You win exactly when you're on both exits at once.** This is proved.
- **Escape is called impossible exactly when none fits in the moves left.** This is proved, and so is
  that undo then restores your places, the turn and the move count, with an escape open again.
- **The shortest escape works, and none is shorter,** in a result or after giving up. This is proved.
- **You're never shown your friend's maze, place or key, or the way out of a game that you can still
  play.** It's proved that a room tells you only this about their side: what they do and say, the plate
  that they're on, whether you've escaped, whether and why escape is impossible, your record, and the
  shortest escape once the game is over. Nothing checks what the timing of replies might give away.
- **From when a seat is first taken, it opens to its own key, and to nothing else.** This is proved for as
  long as the room is kept. So is that you're sent your key as you first sit down, if that reply fits in
  64 KB, and that the two keys differ and never change. That they're random, and that using one
  disconnects whoever had the seat, is only tested. Someone who has both keys can see both mazes.
- **While your room is kept, you come back to it as it was.** It's proved that leaving and coming back,
  by one of you or both, changes nothing in a game that has begun, its messages or the record, and no
  name unless you bring a new one. That the room is kept meanwhile is only tested.
- **It takes both of you to give up a game.** It's proved that you get new mazes only when you've both
  asked for the same level, and that they're at that level. It's also proved that, until then, your
  request stands unless you step or leave, and can be changed only after the escape. That your friend is
  told of it, and that the mazes always arrive once you agree, is only tested.
- **Each game that you escape or give up is counted once, at its own level, with the stars that it
  earned.** This is proved, and so is that the record starts at zero and changes only when a game ends.
  That a game in which nobody has stepped isn't counted as given up is only tested.
- **Before the escape, you can send no more than your level's messages.** It's proved that each one that
  reaches your friend is counted, and that only new mazes give any back. Which messages are accepted,
  and that they do reach your friend, is only tested.
- **When you come back, you're shown every message that was counted in this game.** It's proved that
  the game doesn't change while you're away, that it keeps each of those messages once, in order, with
  its sender and text, and that you're sent the list if it fits in 64 KB. That it always fits, and that
  the friend who stayed isn't sent it, is only tested.
- **Only you can set or change your name.** This is proved for a name that's given in a room or brought
  into one, and so is that `name` changes nothing in the game, the requests or the record. Which names
  are accepted, and that yours is kept until you enter a room, is only tested.
- **A name is never a free message.** It's proved that your friend learns nothing of a name that you
  give during a game until you've escaped or have new mazes. They then know you by your latest name.

Opening rooms, keeping empty ones and ending them are only tested, as is that an ended room opens to no
code or key. So are the wait after many wrong codes, dropping silent or slow players, and that an
agreed deal takes under a second, while other rooms play on or open. The tests include random play on a
simulated network, judged by a referee that knows only the pictures, and 200 games at once on the built
server.

To check all of this, run `stet prove --thorough` and then `stet test --thorough --scripts`. AGENTS.md
says where the code and the tests are.

## Limits

### What you can type

- A name has 1 to 20 characters, and a message has 1 to 120. Each must be in UTF-8, with no control
  characters. Its characters are counted in composed form (NFC), and it's kept as you typed it.
- A name of only white space and characters that Unicode calls default-ignorable is refused.
- A line has at most 1,024 bytes, so a message of 120 characters or fewer can still be too long a line.
  For example, 114 Korean syllables that are each sent as three letters get "That line is too long."

### How long things last

- You're disconnected after an hour of silence, even if you're only waiting or reading. You're also
  disconnected once 64 KB of output is queued for you, or a write to you has been blocked for a minute.
  In each case, you can come back with your key.
- An empty room is kept, with its game and record, for two hours from when it last emptied. It ends at
  once only if each of its players last left by `quit`.
- At most 2,000 empty rooms are kept, and one more ends the one that's been empty longest. They take up
  to about 70 MB.
- Rooms that nobody joined count toward the 2,000. So a stranger who opens and abandons 2,000 rooms ends
  every other empty room, and can do that in under a second.
- Nothing is saved, so every room ends when the server stops.

### Coming back

- You can't come back without your key. If you lose it, or are cut off before you've read it, the two of
  you have to open a new room.
- A right key can be kept out. A full server turns you away, even if it's your own old connection that
  you'd replace. And after 30 wrong codes or keys, everyone at that public address has to wait before
  they can try again.
- While you're cut off, you can miss the free talk after an escape, and the answer to a game that was
  given up. Neither is shown again when you come back.

### Ways to cheat

- The host is trusted not to join their own room by its code alone. One who does takes the friend's seat,
  so can see both mazes and keep both keys, and the friend's only sign is being invited with a key as
  well as a code.
- A name can read like the server's words. A friend called "Your turn. Not Bob" makes your prompt end in
  "Your turn. Not Bob's turn."
- In the list of messages, your friend is "Your friend" if the letters a to z in their name, before any
  colon, spell just "you", in any case. Other look-alikes aren't caught, such as "Y0u", or "You" with a
  Cyrillic "о".
- Requests can be free signals. A player who comes back may ask for any level again, and their friend is
  told each time, at no cost in messages.

### What may wait

New mazes that you've agreed on arrive within a second, however many rooms others are opening. A hard
deal takes 20 to 35 ms of one core, on average, so two things can take longer:

- `new` waits in line behind other new rooms of the same level, with addresses taking turns. On four
  cores it waits up to 9 s behind 900 hard ones from your own address, or from 900 different ones.
- Agreed deals share the cores with each other. 200 rooms that agree on hard mazes at the same moment
  take about two seconds, and hold up other deals meanwhile.
