# Reviews

## 2027-01-08, at 3b0985f

**No bug found.** All of this was tried on the built server, over real sockets:

- 720 games at all three levels, eight rooms at a time, against a separate solver that read only the
  pictures. About 147,000 random commands mixed steps, undos, messages, names, requests, leaving and
  coming back. Every position, warning, shortest route, star, score and list of messages was right, and
  every hard deal had its trap.
- Names, messages and lines at and over their limits, with accents, emoji, Persian, control characters,
  bad UTF-8 and CRLF. Also half a line, a 64 MB line, and 100,000 commands sent at once.
- A stranger with wrong keys, six connections racing with one key, two agreements at once, a flood of
  talk to a reader who keeps up and to one who doesn't, a shutdown while dealing, and a restart.

Not tried: the hour of silence, and the wait after many wrong codes, which needs a public address.

### For the owner to decide

These aren't counted as bugs, and most are in README.md or NOTES.md, but each could hurt a player.

1. **A name that's given during a game isn't shown, though the ticket says that it is.** Two players
   enter with no names, and the host types `name Ann`. The guest is told nothing, and still sees "Your
   friend says: hi" until the game is over. A guest who joins before naming themselves always meets
   this. It's the first open question in NOTES.md.
2. **A short loss of connection can end a room.** If both connections close, as they may on a shared
   network, both keys are refused a moment later, and the game and the record are gone. A restart does
   the same. A guest who drops before reading their key is refused on `join CODE`, while the host is
   told to wait for them.
3. **A name can pass for "You", or for the server's words.** After `name You` with a no-break space
   (U+00A0) or a zero-width space (U+200B) on the end, a friend who comes back sees what reads as
   "You: go north" for a message that they didn't send. A name of just one such space is accepted too.
   After `name Your turn. Not Bob`, the friend's prompt ends "Your turn. Not Bob's turn." when it isn't
   their turn. The second open question in NOTES.md covers only a plain "You".
4. **A stranger can delay everyone's new mazes.** 900 connections each sent `new hard` and hung up.
   Another room's agreed easy deal then took 5.6 s, where NOTES.md says under a second. `look` still
   answered in 8 ms.
5. **A host can see both mazes,** by joining their own room, leaving that seat, and inviting the friend
   with its key. NOTES.md says that the host is trusted.
6. **Requests can be free signals.** With no messages left, a player came back with their key three
   times, and asked for easy, hard and normal. The friend saw all three. The last ticket chose to leave
   this as it is.

## 2027-01-08, at e141949

**No bug found.** This review looked where the last one didn't. On the built server, over real sockets:

- A real hour of silence, on 15 connections: outside a room, waiting, playing, only listening, and partway
  through a line. The silent ones were told and dropped at the hour, and the rest stayed. A message that
  was finished after 59 minutes arrived whole. Keys still worked where the friend had stayed.
- 200 rooms in which both players sent 1,500 commands each at the same time, without waiting for replies,
  even while mazes were dealt. Both saw the same events in the same order, and all 52,000 moves, 2,253
  deals and final scores agreed with a separate solver.
- 12,000 games in one room. No maze came twice, the score was right, the slowest deal took 0.16 s, and
  memory stayed under 5 MB. Also 6,000 rooms at once, three times over, in about 200 MB each time.
- A server that's full, for lack of files or of memory, with nearly every room flooding a player who reads
  nothing. Also 1,000 connections racing with one key, and 20,000 fatal steps and undos sent at once.
- Typing a byte at a time while the friend talks, half-closed connections, telnet's own bytes, and
  mistyped codes and options.
- Whether the time of a reply shows that the friend bumped. Over 8,000 steps the medians were 95 and
  101 µs, and the middle half of each spanned 54 µs, so one reply tells next to nothing.

The wait after wrong codes was tried only on the simulated network. Good joins used up no tries, and
didn't start the count again.

### For the owner to decide

These aren't counted as bugs, but each could hurt a player. The six points above are still open.

1. **An hour's break ends the room, with no warning.** Two players in a game typed nothing for an hour.
   Both were dropped, and `join CODE KEY` was then refused, so the game and the record were gone. A player
   who is waiting for their friend, or only reading what they say, counts as silent too. README.md doesn't
   give the hour, and nor does `help`.
2. **A player with the right key can be kept out.** On a full server they get "The server is full.", even
   when it's their own old connection that they'd replace. And while someone at the same public address
   sent two wrong codes a second, all 60 tries with the right key got "Too many wrong codes."
3. **A host who is cut off while waiting can't come back,** since they have no key yet. If the server
   hasn't noticed, the guest joins and is told "Your friend's turn.", while the host's key goes to the dead
   connection and their `join CODE` is refused. If it has, the code that they gave out no longer works.
4. **A player who is cut off isn't told that their game was given up.** The host steps, types `again` and
   stops reading, and the guest agrees. The host comes back to different mazes, with no explanation and
   no way out of the old ones. Only `score` shows it. Free talk after an escape is lost in the same way,
   though its sender is told "Sent."
5. **Some accented text is refused, with a misleading reason.** An accent that's sent as a separate mark
   counts as a character. So `name Nguyễn Thị Hương`, which reads as 16, is accepted in one Unicode form
   and gets "A name has 1 to 20 characters" in the other. `say café` in Latin-1 gets "That isn't a
   command.", though it costs no message.
