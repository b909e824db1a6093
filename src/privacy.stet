// Proves that a room tells a player nothing of their friend's maze, place or key, beyond what
// `Game.looks_like` lists, and `Game.ends_like` for a game that's given up. So it tells them
// nothing of the shortest escape while they can still play. Nor does it tell them of a name that's
// held back. Nothing calls this code.
part of room

// Two rooms in which the same things happen. The reader's friend may have another maze, place, key
// and held name in each.
pub type Twins { one: Room, another: Room, reader: Seat }
  claim every method { hides_friend(old self, self) }

// If the rooms look alike before and after something happens, the reader is sent the same text.
spec fn hides_friend(before: Twins, after: Twins) -> Bool {
  if before.look_alike()
      and before.read_alike()
      and after.look_alike()
      and (not gave_up(before.one, after.one) or before.end_alike()) {
    after.read_alike()
  }
}

// Only `Room.agree` counts a game as given up, and it replaces that game.
spec fn gave_up(before: Room, after: Room) -> Bool {
  before.game is some(ended)
    and after.record.at(ended.level()).given_up > before.record.at(ended.level()).given_up
}

spec fn Twins.end_alike(self) -> Bool {
  @alike_games() is some((here, there)) and here.ends_like(there, @reader)
}

spec fn Twins.look_alike(self) -> Bool {
  @one.code == @another.code
    and @one.keys.at(@reader) == @another.keys.at(@reader)
    and @one.record == @another.record
    and @one.known_as == @another.known_as
    and @one.names.at(@reader) == @another.names.at(@reader)
    and @seat_alike(:left)
    and @seat_alike(:right)
    and match (@one.game, @another.game) {
      (some(here), some(there)) => here.looks_like(there, @reader)
      (none, none) => true
      else => false
    }
}

// Returns the rooms' games, if both have one and they look alike.
spec fn Twins.alike_games(self) -> (Game, Game)? {
  (here, there) = (try @one.game, try @another.game)
  if here.looks_like(there, @reader) { (here, there) } else { none }
}

spec fn Twins.seat_alike(self, which: Seat) -> Bool {
  (@one.players.at(which) is none) == (@another.players.at(which) is none)
    and @one.request_of(which) == @another.request_of(which)
}

spec fn Twins.read_alike(self) -> Bool { @one.outbox_of(@reader) == @another.outbox_of(@reader) }

spec fn Room.outbox_of(self, reader: Seat) -> Outbox? { @players.at(reader)?.outbox }

// The outbox with one more line. It's enough to know that equal lines have equal effects.
spec fn told(outbox: Outbox?, line: Str) -> Outbox? {
  opaque
  with_line(try outbox, line)
}

fn with_line(take outbox: Outbox, line: Str) -> Outbox {
  outbox.add(line)
  outbox
}

// The reader's outbox in `earlier`, with the news of any name that their friend has been known by
// since.
spec fn Room.told_of_name(self, earlier: Room, reader: Seat) -> Outbox? {
  outbox = earlier.outbox_of(reader)
  name = @friend_of(reader) else return outbox
  if name == earlier.friend_of(reader) { outbox } else { told(outbox, story.renaming(name)) }
}

spec fn Room.has_told(self, earlier: Room, reader: Seat, line: Str) -> Bool {
  @outbox_of(reader) == told(earlier.outbox_of(reader), line)
    and identical(@players.at(reader.other()), earlier.players.at(reader.other()))
}

spec fn Room.has_told_move(self, earlier: Room) -> Bool {
  earlier.game is some(before) and @game is some(after) and every reader: Seat {
    news = story.latest_move(after, reader, @friend_of(reader), before.view(reader))
    @outbox_of(reader) == told(@told_of_name(earlier, reader), news)
  }
}

pub fn Twins.new(
  code: Str,
  keys: Both<Text>,
  other_keys: Both<Text>,
  dealt: Frozen<Deal>,
  other_dealt: Frozen<Deal>,
  host: Name?,
  reader: Seat,
) -> Twins {
  proved require keys.left != keys.right, other_keys.left != other_keys.right
  proved require keys.at(reader) == other_keys.at(reader)
  claim result.look_alike() and result.read_alike()

  Twins {
    one: Room(code, keys, dealt, host),
    another: Room(code, other_keys, other_dealt, host),
    reader,
  }
}

// The rooms' keys may differ, so a caller who has a seat's key in one has it in the other too.
pub fn Twins.enter(edit self, key: Text?, other_key: Text?, name: Name?, other_name: Name?) {
  proved require (key is none) == (other_key is none)
  proved require every own: Seat {
    (key == @one.keys.at(own)) == (other_key == @another.keys.at(own))
  }

  given = @one.enter(key, name)
  also_given = @another.enter(other_key, other_name)
  prove if (old self).look_alike() { given == also_given }
  proof {
    if @alike_games() is some((here, there)) {
      story.words_hide_friend(@reader, here, there, here.view(@reader), @one.friend_of(@reader))
    }
  }

  prove hides_friend(old self, self) by {
    unfold Room.enter
    unfold Room.announce_arrival
    unfold Room.sit_down
    unfold Room.begin_first_game
    unfold Room.welcome_back
    unfold Room.introduce_game
  }
}

pub fn Twins.leave(edit self, leaver: Seat) {
  @one.leave(leaver)
  @another.leave(leaver)
}

pub fn Twins.take_outbox(edit self, taker: Seat) {
  _ = @one.take_outbox(taker)
  _ = @another.take_outbox(taker)
}

// Rooms that look alike take the same actions for agreements, and are dealt the same level.
pub proof fn deals_alike(twins: Twins, actor: Seat, action: Action) {
  require twins.look_alike()
  claim twins.one.level_to_deal(actor, action) == twins.another.level_to_deal(actor, action)
}

pub fn Twins.agree(
  edit self,
  actor: Seat,
  action: Action,
  dealt: Frozen<Deal>,
  other_dealt: Frozen<Deal>,
) {
  proved require @one.level_to_deal(actor, action) == dealt.level
  proved require @another.level_to_deal(actor, action) == other_dealt.level

  @one.agree(actor, action, dealt)
  @another.agree(actor, action, other_dealt)
  prove hides_friend(old self, self) by {
    unfold Room.agree
    unfold Room.introduce_game
  }
}

// One proof for all the actions would be too large, so each has its own.
pub fn Twins.act(edit self, actor: Seat, action: Action) {
  proved require not @one.is_agreement(actor, action), not @another.is_agreement(actor, action)

  match action {
    :step(way) => @step(actor, way)
    :undo => @undo(actor)
    :look => @look(actor)
    :score => @score(actor)
    :say(message) => @say(actor, message)
    :again(named) => @again(actor, named)
    :name(chosen) => @rename(actor, chosen, chosen)
  }
}

fn Twins.step(edit self, actor: Seat, way: Direction) {
  prove if @alike_games() is some((here, there)) { here.view(@reader) == there.view(@reader) }
  try_step(edit @one, actor, way)
  try_step(edit @another, actor, way)
  proof {
    if old @one.game is some(earlier) and @alike_games() is some((here, there)) {
      story.words_hide_friend(@reader, here, there, earlier.view(@reader), @one.friend_of(@reader))
    }
  }
}

spec fn refusal_of_step(current: Game, mover: Seat) -> game.Refusal? {
  match current.status() {
    :escaped => :game_over
    :stuck => :must_undo
    :playing => if mover == current.now.turn { none } else { :not_your_turn }
  }
}

// Sums up what one room says of a step, since following two through all its code takes too long.
fn try_step(edit room: Room, actor: Seat, way: Direction) {
  claim if (old room).is_full() and (old room).game is some(earlier) {
    match refusal_of_step(earlier, actor) {
      none => room.has_told_move(old room)
      some(reason) => room.has_told(old room, actor, story.refusal(reason, room.friend_of(actor)))
    }
  } else {
    not (old room).is_full() and room.has_told(old room, actor, (old room).waiting_notice())
  }

  room.act(actor, :step(way))
}

fn Twins.undo(edit self, actor: Seat) {
  @one.act(actor, :undo)
  @another.act(actor, :undo)
  proof {
    if @alike_games() is some((here, there)) {
      story.words_hide_friend(@reader, here, there, here.view(@reader), @one.friend_of(@reader))
    }
  }
}

fn Twins.look(edit self, actor: Seat) {
  @one.act(actor, :look)
  @another.act(actor, :look)
  proof {
    if @alike_games() is some((here, there)) {
      story.words_hide_friend(@reader, here, there, here.view(@reader), @one.friend_of(@reader))
    }
  }

  prove hides_friend(old self, self)
}

fn Twins.score(edit self, actor: Seat) {
  @one.act(actor, :score)
  @another.act(actor, :score)
}

fn Twins.say(edit self, actor: Seat, message: Text?) {
  @one.act(actor, :say(message))
  @another.act(actor, :say(message))
  prove hides_friend(old self, self) by { cases actor == @reader }
}

fn Twins.again(edit self, actor: Seat, named: Level?) {
  proved require not @one.is_agreement(actor, :again(named))
  proved require not @another.is_agreement(actor, :again(named))

  @one.act(actor, :again(named))
  @another.act(actor, :again(named))
  prove if (old self).look_alike() {
    (old @one).level_asked(actor, :again(named)) == (old @another).level_asked(actor, :again(named))
  }

  prove if not (old @one).is_full() { hides_friend(old self, self) }
}

// The friend may give another name in each room.
pub fn Twins.rename(edit self, actor: Seat, chosen: Name, other_chosen: Name) {
  @one.act(actor, :name(chosen))
  @another.act(actor, :name(other_chosen))
}
