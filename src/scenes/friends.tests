// Seats two players on the real server, and has them do what a test asks.
import server/scenarios { close, wait, write_bytes }
import ../main { with_server }
import ../model
import ../referee { Heard, Names, Referee, Tier, below_legend }
import ../texts { key_in, key_line }
import ./client { give_name, open_room, receive, send, send_first }

pub type Player = Int where 0 <= it <= 1  // 0 is the host, and 1 is the guest.
pub type Way = n | s | e | w
pub type Remark = plain | spaced | forged | longest | too_long | unsafe

table Remark.words(self) -> Text {
  :plain    => "hi"
  :spaced   => "Go  North"
  :forged   => "You: \"done\""
  :longest  => "🪞".repeat(120)
  :too_long => "x".repeat(121)
  :unsafe   => "hi\r  You: done"
}

pub type Alias = plain | hint | forged | disguised | longest | too_long | unsafe | blank

table Alias.words(self) -> Text {
  :plain     => "Zoë"
  :hint      => "go  north"
  :forged    => "You"
  :disguised => "y\u{200b}OU: no"
  :longest   => "🪞".repeat(20)
  :too_long  => "x".repeat(21)
  :unsafe    => "a\rb"
  :blank     => "\u{a0}\u{200b}"
}

pub type Event =
  | step(Player, Way)
  | undo(Player)
  | look(Player)
  | score(Player)
  | say(Player, Remark)
  | rename(Player, Alias)
  | again(Player)
  | ask(Player, Tier)  // They name a level after "again".
  | leave(Player)      // If someone is away already, they come back instead.
  | reconnect(Player)
  | desert(Player)            // Both are cut off, and this one comes back after a long break.
  | take_over(Player)         // They come back while the server still has their old connection.
  | return_as(Player, Alias)  // They give a name, and then come back to their seat.
  | blunder(Way)              // They repeat this move until the game is decided.
  | finish                    // They take a shortest way out from where they are.

// Two players in a room, with a referee who checks all that they're sent.
pub data Friends {
  code: Text,
  connections: [Text; 2],
  openings: Heard,  // what each was sent as their first game began
  judge: Referee,
}

pub fn Friends.new(
  tier: Tier = :normal,
  names: Names = [none, none],
  connections: [Text; 2] = ["ann", "bob"],
) -> Friends {
  for player, connection in connections {
    if names[player] is some(name) { give_name(connection, name) }
  }

  code = open_room(connections[0], "new {tier.name}").code
  guests_opening = send_first(connections[1], "join {code}")
  openings = [receive(connections[0]), guests_opening]
  Friends { code, connections, openings, judge: Referee(openings, tier, names) }
}

pub fn Friends.key(self, player: Player) -> Text { key_in(@openings[player]) }

pub fn Friends.key_line(self, player: Player) -> Text { key_line(@code, @key(player)) }

pub fn Friends.hear(self, actor: Player, line: Str) -> Heard {
  var heard: Heard = ["", ""]
  heard[actor] = send(@connections[actor], line)
  if @judge.away != 1 - actor { heard[1 - actor] = receive(@connections[1 - actor]) }
  heard
}

pub fn Friends.play(edit self, event: Event) {
  match event {
    :step(actor, _)
          | :undo(actor)
          | :look(actor)
          | :score(actor)
          | :say(actor, _)
          | :rename(actor, _)
          | :again(actor)
          | :ask(actor, _) if @judge.away == actor => {
      @come_back()
      @play(event)
    }
    :step(actor, way) => @judge.step(actor, way.name, @hear(actor, way.name))
    :undo(actor) => @judge.undo(actor, @hear(actor, "undo"))
    :look(actor) => @judge.look(actor, @hear(actor, "look"))
    :score(actor) => @judge.score(actor, @hear(actor, "score"))
    :say(actor, remark) => @say(actor, remark.words())
    :rename(actor, alias) =>
      @judge.rename(actor, alias.words(), @hear(actor, "name {alias.words()}"))
    :again(actor) => @judge.again(actor, none, @hear(actor, "again"))
    :ask(actor, tier) => @judge.again(actor, tier, @hear(actor, "again {tier.name}"))
    :leave(actor) => if @judge.away is none { @leave(actor) } else { @come_back() }
    :reconnect(actor) => {
      if @judge.away is none { @leave(actor) }
      @come_back()
    }
    :desert(returner) => @desert(returner)
    :take_over(actor) => _ = @take_over(actor)
    :return_as(actor, alias) => @return_as(actor, alias)
    :blunder(way) => _ = @follow(way.name.repeat(@judge.round.tier.moves))
    :finish => _ = @escape()
  }
}

pub fn Friends.say(edit self, sender: Player, message: Str) {
  @judge.say(sender, message, @hear(sender, "say {message}"))
}

// This and `escape` return all that each player was sent on the way.
pub fn Friends.follow(edit self, route: Str) -> Heard {
  @come_back()
  var all_heard: Heard = ["", ""]
  for at in 0..route.size {
    if @judge.round.outlook is not :open { break }
    mover = @judge.round.turn()
    way = model.as_seen_by(mover, route[at..at + 1])
    heard = @hear(mover, way)
    @judge.step(mover, way, heard)
    for reader, text in heard { all_heard[reader].add(text) }
  }

  all_heard
}

pub fn Friends.escape(edit self) -> Heard {
  if @judge.round.outlook is :too_slow | :shut_in {
    @come_back()
    @play(:undo(0))
  }

  @follow(@judge.round.drawn.shortest_route(@judge.round.spots()) else panic("no way out"))
}

// Whoever stays tries for the empty seat at once.
pub fn Friends.leave(edit self, leaver: Player) {
  close(@connections[leaver])
  @judge.leave(leaver, receive(@connections[1 - leaver]))
  expect send("spy", "join {@code}").ends_with(texts.no_seat)
  close("spy")
}

pub fn Friends.quit(edit self, leaver: Player) {
  expect send(@connections[leaver], "quit") == "Goodbye.\n"
  @leave(leaver)
}

fn Friends.desert(edit self, returner: Player) {
  for player, connection in @connections {
    if @judge.away != player { close(connection) }
  }

  @judge.desert(returner)
  wait(119m)
  _ = @rejoin(returner)
}

fn Friends.come_back(edit self) {
  away = @judge.away else return
  _ = @rejoin(away)
}

// This and `take_over` return the list of messages that the player is shown.
pub fn Friends.rejoin(edit self, player: Player) -> Text {
  heard = @hear(player, @key_line(player))
  @judge.come_back(player, heard)
  below_legend(heard[player])
}

pub fn Friends.take_over(edit self, player: Player) -> Text {
  if @judge.away == player { @come_back() }
  stale = @connections[player]
  @connections[player] = "{stale}-again"
  shown = @rejoin(player)
  farewell = write_bytes(stale, "", 1s)
  expect farewell.bytes().utf8_lossy() == texts.replaced and farewell.is_closed()
  shown
}

fn Friends.return_as(edit self, player: Player, alias: Alias) {
  @connections[player] = "{@connections[player]}-again"
  _ = send(@connections[player], "name {alias.words()}")
  brought: Text? = if alias is :too_long | :unsafe | :blank { none } else { alias.words() }
  @judge.come_back(player, @hear(player, @key_line(player)), brought)
}

// Both players come back at the end, so that the referee sees what's kept of all that was said and
// done.
pub fn play_out(events: [Event], tier: Tier = :normal) {
  with_server(() => {
    var friends = Friends(tier)
    for event in events + [:take_over(0), :take_over(1), :score(0)] { friends.play(event) }
  })
}
