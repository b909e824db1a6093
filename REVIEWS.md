# Reviews

## 2027-01-08, at 3b0985f

**No bug found.** All of this was tried on the built server, over real sockets:

- 720 games at all three levels, eight rooms at a time, against a separate solver that read only the
  pictures. About 147,000 random commands mixed steps, undos, messages, names, requests, leaving and
  coming back. Every position, warning, shortest route, star, score and list of messages was right, and
  every hard deal had its trap.
- Names, messages and lines at and over their limits, with accents, emoji, Persian, control characters,
  bad UTF-8 and CRLF. Also half a line, a 64 MB line, and 100,000 commands sent at once.
- A stranger with wrong keys, six connections racing with one key, two agreements at once, a flood of
  talk to a reader who keeps up and to one who doesn't, a shutdown while dealing, and a restart.

Not tried: the hour of silence, and the wait after many wrong codes, which needs a public address.

### For the owner to decide

These aren't counted as bugs, and most are in README.md or NOTES.md, but each could hurt a player.

1. **A name that's given during a game isn't shown, though the ticket says that it is.** Two players
   enter with no names, and the host types `name Ann`. The guest is told nothing, and still sees "Your
   friend says: hi" until the game is over. A guest who joins before naming themselves always meets
   this. It's the first open question in NOTES.md.
2. **A short loss of connection can end a room.** If both connections close, as they may on a shared
   network, both keys are refused a moment later, and the game and the record are gone. A restart does
   the same. A guest who drops before reading their key is refused on `join CODE`, while the host is
   told to wait for them.
3. **A name can pass for "You", or for the server's words.** After `name You` with a no-break space
   (U+00A0) or a zero-width space (U+200B) on the end, a friend who comes back sees what reads as
   "You: go north" for a message that they didn't send. A name of just one such space is accepted too.
   After `name Your turn. Not Bob`, the friend's prompt ends "Your turn. Not Bob's turn." when it isn't
   their turn. The second open question in NOTES.md covers only a plain "You".
4. **A stranger can delay everyone's new mazes.** 900 connections each sent `new hard` and hung up.
   Another room's agreed easy deal then took 5.6 s, where NOTES.md says under a second. `look` still
   answered in 8 ms.
5. **A host can see both mazes,** by joining their own room, leaving that seat, and inviting the friend
   with its key. NOTES.md says that the host is trusted.
6. **Requests can be free signals.** With no messages left, a player came back with their key three
   times, and asked for easy, hard and normal. The friend saw all three. The last ticket chose to leave
   this as it is.
