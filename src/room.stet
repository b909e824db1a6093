// A room seats two friends, runs their game, and collects what each has yet to be sent.
part privacy

import ./command { Action }
import ./deal { Deal }
import ./game { Game, Message }
import ./level { Level }
import ./maze { Direction }
import ./message { flaw_in }
import ./name { Name }
import ./record { Record, Tally }
import ./seat { Both, Seat }
import ./story

const max_outbox_size = 64 << 10  // A player who falls further behind than this is disconnected.

// If `is_last` is set, the player's connection ends after the text is sent.
pub data Outbox { text: Text = "", is_last: Bool = false }

// `request` is the level at which the player has asked for new mazes.
type Player { outbox: Outbox = Outbox {}, request: Level? = none }

// The host is seated as the room opens, and there is no game until the guest first arrives. Both
// know the code, so once a seat has been taken, only its own key opens it. Otherwise one could look
// at the other's maze.
pub type Room {
  code: Text,
  keys: Both<Text>,
  first_deal: Frozen<Deal>,
  players: Both<Player?>,
  game: Game? = none,
  record: Record = Record {},
  names: Both<Name?> = Both { left: none, right: none },     // the latest that each player gave
  known_as: Both<Name?> = Both { left: none, right: none },  // what their friend is shown
}
  claim @keys.left != @keys.right
  claim every method except [player, current_game] {
    @code == old @code and @keys == old @keys and identical(@first_deal, old @first_deal)
  }
  // A second request for the same level settles the first.
  claim @players.left?.request is none or @players.left?.request != @players.right?.request
  // Only an agreement can lose a game. The last two here change nothing themselves.
  claim every method except [agree, player, current_game] { @keeps_game_of(old self) }
  // Only that or a step can change the record, and `agree` and `act` say how.
  claim every method except [agree, act, perform, step, player, current_game] {
    @record == old @record
  }
  // Only a name's owner can change it, and `enter` and `act` say how.
  claim every method except [enter, sit_down, act, perform, rename, player, current_game] {
    @names == old @names
  }
  claim every owner: Seat { @names.at(owner) is not none or @known_as.at(owner) is none }
  claim every method except [player, current_game] { @shows_given_names(old self) }
  // No name can carry a message, since those that are shown stay the same until the escape.
  claim every method except [agree, reveal_name, player, current_game] {
    if old @game is not none and @game?.status() != :escaped { @known_as == old @known_as }
  }

// A player only comes to be known by the latest name that they gave, and only a game in play can
// delay that.
spec fn Room.shows_given_names(self, earlier: Room) -> Bool {
  every owner: Seat {
    was_overdue = earlier.has_held_name(owner) and not earlier.is_in_play()
    @known_as.at(owner) == @names.at(owner)
      or (@known_as.at(owner) == earlier.known_as.at(owner) and (@is_in_play() or was_overdue))
  }
}

// The record has just that much added to it, at that level.
spec fn grows(
  earlier: Record,
  level: Level,
  escaped: Int,
  given_up: Int,
  stars: Int,
  later: Record,
) -> Bool {
  later.at(level).escaped == earlier.at(level).escaped + escaped
    and later.at(level).given_up == earlier.at(level).given_up + given_up
    and later.at(level).stars == earlier.at(level).stars + stars
    and every other: Level { other == level or later.at(other) == earlier.at(other) }
}

spec fn counts_escape(earlier: Record, before: Game, after: Game, later: Record) -> Bool {
  if before.status() is :escaped or after.status() is not :escaped { return later == earlier }
  grows(earlier, before.level(), escaped: 1, given_up: 0, stars: after.stars_due(), later: later)
}

spec fn counts_giving_up(earlier: Record, replaced: Game, later: Record) -> Bool {
  if replaced.status() is :escaped or not replaced.has_begun() { return later == earlier }
  grows(earlier, replaced.level(), escaped: 0, given_up: 1, stars: 0, later: later)
}

spec fn Room.keeps_game_of(self, earlier: Room) -> Bool {
  if earlier.game is some(before) { @game is some(after) and after.continues(before) }
}

// The game has moved just as the actor asked, if the rules allow that, and otherwise not at all.
spec fn obeys(before: Game, actor: Seat, action: Action, after: Game) -> Bool {
  match (action, before.status()) {
    (:step(way), :playing) if actor == before.now.turn => after.is_step_from(before, actor, way)
    (:undo, :stuck) => after.is_undo_of(before)
    else => identical(after.now, before.now) and after.undos == before.undos
  }
}

spec fn Room.is_taken(self, place: Seat) -> Bool { @players.at(place) is not none }

spec fn Room.keeps_seats_of(self, earlier: Room) -> Bool {
  every place: Seat {
    @is_taken(place) == earlier.is_taken(place) and @request_of(place) == earlier.request_of(place)
  }
}

// The level that an action asks for new mazes at, if it does.
spec fn Room.level_asked(self, actor: Seat, action: Action) -> Level? {
  if not @is_full() { return none }
  match action {
    :again(some(named)) => named
    :again(none) => @request_of(actor.other()) else @request_of(actor) else @game?.level()
    else => none
  }
}

spec fn Room.is_agreement(self, actor: Seat, action: Action) -> Bool {
  @level_asked(actor, action) is some(asked) and asked == @request_of(actor.other())
}

// The player has been sent that text, unless it would have overflowed their outbox.
spec fn Room.has_sent(self, reader: Seat, text: Str) -> Bool {
  @outbox_of(reader) is some(sent) and (sent.is_last or sent.text.contains(text))
}

// Opens a room, with its first player in the left seat.
pub fn Room.new(code: Str, keys: Both<Text>, first_deal: Frozen<Deal>, host: Name? = none) -> Room {
  proved require keys.left != keys.right
  claim result.code == code and result.keys == keys and identical(result.first_deal, first_deal)
  claim result.names.left == host and result.names.right is none and result.known_as == result.names
  claim result.has_sent(:left, result.key_notice(:left))
  claim every level: Level {
    result.record.at(level) == Tally { escaped: 0, given_up: 0, stars: 0 }
  }

  var room = Room { code, keys, first_deal, players: Both { left: Player {}, right: none } }
  room.names.left = host
  room.known_as.left = host
  room.tell(:left, "{room.key_notice(:left)}\n{room.waiting_notice()}")
  room
}

fn Room.waiting_notice(self) -> Text {
  if @game is none { story.invitation(@code) } else { story.paused(@code) }
}

fn Room.key_notice(self, reader: Seat) -> Text { story.key_notice(@code, @keys.at(reader)) }

pub fn Room.is_empty(self) -> Bool { @players.left is none and @players.right is none }

fn Room.is_full(self) -> Bool { @players.left is not none and @players.right is not none }

fn Room.request_of(self, asker: Seat) -> Level? { @players.at(asker)?.request }

// A game is in play until it's escaped or replaced, even while a seat is empty.
fn Room.is_in_play(self) -> Bool { @game is some(current) and current.status() is not :escaped }

fn Room.friend_of(self, reader: Seat) -> read Name? { @known_as.at(reader.other()) }

fn Room.has_held_name(self, owner: Seat) -> Bool { @names.at(owner) != @known_as.at(owner) }

fn Room.player(self, taken: Seat) -> edit Player {
  @players.at(taken) else panic("the seat is taken")
}

fn Room.current_game(self) -> edit Game {
  @game else panic("the friend has joined, so there's a game")
}

// Returns the seat that a caller with the room's code and this key is entitled to.
fn Room.seat_for(self, key: Text?) -> Seat? {
  if key == @keys.left { return :left }
  is_guest = if @game is none { key is none and @players.right is none } else { key == @keys.right }
  if is_guest { :right } else { none }
}

// Seats the invited guest, who has no key yet, or a player who comes back with theirs. Returns
// none for anyone else. A key works even if its seat is taken, since a connection can die without
// the server's knowing.
pub fn Room.enter(edit self, key: Text?, name: Name? = none) -> Seat? {
  // From when a seat is first taken, it always opens to its key, and to nothing else. Until then,
  // the guest needs only the code.
  claim (result == :left) == (key == @keys.left)
  claim if old @game is not none { (result == :right) == (key == @keys.right) }
  claim if old @game is none {
    (result == :right) == (key is none and (old @players).right is none)
  }

  // A caller who's refused changes nothing, and one who's let in is seated.
  claim if result is none { identical(self, old self) }
  claim every place: Seat {
    @is_taken(place) == (result == place or (old self).is_taken(place))
  }

  // The guest's first arrival begins the game, whether or not the host is there.
  claim if old @game is none and result == :right {
    @game?.level() == @first_deal.level
  } else {
    identical(@game, old @game)
  }

  // A player who comes back had left, so their request lapses.
  claim every asker: Seat {
    @request_of(asker) == if result == asker { none } else { (old self).request_of(asker) }
  }

  // A name is brought only to the seat that's given. Without one, the seat keeps the name it had.
  claim every owner: Seat {
    @names.at(owner)
      == if result == owner and name is not none { name } else { (old @names).at(owner) }
  }

  // A name that's brought before the first game isn't held back.
  claim if old @game is none and result is some(given) { @known_as.at(given) == @names.at(given) }

  // Whoever is seated is sent their key unless they brought it, and all of the game's messages.
  claim if result is some(given) {
    key == @keys.at(given) or @has_sent(given, @key_notice(given))
  }

  claim if result is some(given) and old @game is some(resumed) {
    @has_sent(given, story.recap(resumed.messages, given, @friend_of(given)))
  }

  own = try @seat_for(key)
  @sit_down(own, name)
  is_guests_first_arrival = own is :right and @game is none
  if is_guests_first_arrival { @begin_first_game() } else { @welcome_back(own) }
  own
}

fn Room.sit_down(edit self, own: Seat, name: Name?) {
  @players.at(own) = Player {}
  if name is not none { @names.at(own) = name }
  if not @is_in_play() { @known_as.at(own) = @names.at(own) }
}

fn Room.begin_first_game(edit self) {
  proved require @game is none
  claim @keeps_seats_of(old self)

  @game = Game(@first_deal)
  @announce_arrival(:right)
  @tell(:left, @key_notice(:left))
  @tell(:right, @key_notice(:right))
  @introduce_game(newcomer: :right)
}

fn Room.welcome_back(edit self, own: Seat) {
  claim @keeps_seats_of(old self)

  @announce_arrival(own)
  if @game is not none { @introduce_game(newcomer: own) }
}

fn Room.announce_arrival(edit self, own: Seat) {
  claim @keeps_seats_of(old self)

  @tell(own, if @is_full() { story.greeting(@friend_of(own)) } else { @waiting_notice() })
  if @has_held_name(own) { @tell(own, story.name_held_back) }
  if @request_of(own.other()) is some(wanted) { @tell(own, story.request(wanted, @friend_of(own))) }
  @tell(own.other(), story.arrival(@known_as.at(own)))
}

// The server can't know which messages reached a player's last connection, so one who has just been
// seated is shown them all.
fn Room.introduce_game(edit self, newcomer: Seat? = none) {
  claim @keeps_seats_of(old self)
  claim if @game is some(current) {
    every reader: Seat {
      opening = story.opening(current, reader, @friend_of(reader), reader == newcomer)
      @outbox_of(reader) == told((old self).outbox_of(reader), opening)
    }
  }

  claim if newcomer is some(seated) and @is_taken(seated) and @game is some(current) {
    @has_sent(seated, story.recap(current.messages, seated, @friend_of(seated)))
  }

  for reader in Seat.all {
    friend = @friend_of(reader)
    @tell(reader, story.opening(@current_game(), reader, friend, with_messages: reader == newcomer))
  }
}

pub fn Room.leave(edit self, leaver: Seat) {
  claim identical(@game, old @game)
  claim every place: Seat {
    @is_taken(place) == (place != leaver and (old self).is_taken(place))
  }

  // The leaver's request lapses, and their friend's doesn't.
  claim every asker: Seat {
    @request_of(asker) == if asker == leaver { none } else { (old self).request_of(asker) }
  }

  @players.at(leaver) = none
  @tell(leaver.other(), "{story.departure(@known_as.at(leaver))}\n{@waiting_notice()}")
}

// If the action agrees to the friend's request, this returns the level, and the action is one for
// `agree`. Any other is one for `act`.
pub fn Room.level_to_deal(self, actor: Seat, action: Action) -> Level? {
  claim result == if @is_agreement(actor, action) { @level_asked(actor, action) } else { none }

  :again(named) = action else return none
  if not @is_full() { return none }
  wanted = @level_meant(actor, named)
  if @request_of(actor.other()) == wanted { wanted } else { none }
}

// It takes both players to leave a game for a new one, at a level that both have asked for.
pub fn Room.agree(edit self, actor: Seat, action: Action, dealt: Frozen<Deal>) {
  proved require @is_agreement(actor, action), @level_asked(actor, action) == dealt.level
  claim @game is some(fresh) and fresh.is_start_of(dealt)
  claim old @game is some(replaced) and counts_giving_up(old @record, replaced, @record)
  claim @known_as == @names

  // An agreement is good for just one new game.
  claim every asker: Seat { @request_of(asker) is none }

  @player(:left).request = none
  @player(:right).request = none
  if @current_game().start_over(dealt) is some(answer) {
    @record.at(answer.level).given_up += 1
    @tell(:left, story.surrender(answer.start.left, answer.route, :left))
    @tell(:right, story.surrender(answer.start.right, answer.route, :right))
  }

  @reveal_name(:left)
  @reveal_name(:right)
  @introduce_game()
}

// While a seat is empty the game is paused, and the other player can only look, see the score, or
// give a name.
pub fn Room.act(edit self, actor: Seat, action: Action) {
  proved require not @is_agreement(actor, action)
  claim if not (old self).is_full() { identical(@game, old @game) }

  // A step or an undo is carried out for whoever typed it, and nothing else moves the players.
  claim if (old self).is_full() and old @game is some(before) {
    @game is some(after) and obeys(before, actor, action, after)
  }

  // A game is counted by the move that escapes it, and the record changes in no other way.
  claim match (old @game, @game) {
    (some(before), some(after)) => counts_escape(old @record, before, after, @record)
    else => @record == old @record
  }

  // A request stands from its maker's own "again" until their own next move, and can be replaced
  // only after the escape.
  spec asked = (old self).level_asked(actor, action)
  spec standing = (old self).request_of(actor)
  spec may_ask = asked is not none and (standing is none or (old @game)?.status() == :escaped)
  claim if action is :step(_) and not identical(@game, old @game) {
    @request_of(actor) is none
  } else {
    @request_of(actor) == if may_ask { asked } else { standing }
  }

  claim @request_of(actor.other()) == (old self).request_of(actor.other())

  // A player can always name themselves, and never their friend.
  claim @names.at(actor) == if action is :name(chosen) { chosen } else { (old @names).at(actor) }
  claim @names.at(actor.other()) == (old @names).at(actor.other())
  claim if action is :name(_) {
    identical(@game, old @game) and @record == old @record and @request_of(actor) == standing
  }

  // Whatever a player does, their friend hears of it only if it's a move, an undo, a new request,
  // a message that was paid for, or a new name while no game is in play.
  claim if not identical(@players.at(actor.other()), (old @players).at(actor.other())) {
    match action {
      :look | :score => false
      :again(_) => @request_of(actor) != standing
      :name(chosen) => not @is_in_play() and chosen != (old @known_as).at(actor)
      :step(_) | :undo => not identical(@game, old @game)
      :say(_) => old @game is some(before)
        and @game is some(after)
        and (before.status() is :escaped
          or after.messages_left(actor) < before.messages_left(actor))
    }
  }

  // A message that's paid for is kept as it was typed, under its sender's name and after the rest.
  // Nothing else is ever added or taken away.
  claim if old @game is some(before) {
    @game is some(after)
      and after.messages == match action {
        :say(some(text)) if after.messages_left(actor) < before.messages_left(actor) =>
          before.messages + [Message { sender: actor, text }]
        else => before.messages
      }
  }

  may_act = match action {
    :name(_) => true
    :look | :score => @game is not none
    else => @is_full()
  }

  if not may_act { return @tell(actor, @waiting_notice()) }
  @perform(actor, action) catch reason { @tell(actor, story.refusal(reason, @friend_of(actor))) }
}

fn Room.perform(edit self, actor: Seat, action: Action) {
  proved require not @is_agreement(actor, action), @is_full() or action is :look | :score | :name(_)

  match action {
    :step(way) => @step(actor, way)
    :undo => @undo(actor)
    :again(named) => @ask_for_new_game(actor, @level_meant(actor, named))
    :say(message) => @say(actor, message)
    :name(chosen) => @rename(actor, chosen)
    :look => @tell(actor, story.scene(@current_game(), actor, @friend_of(actor)))
    :score => @tell(actor, story.score(@record))
  }
}

fn Room.step(edit self, mover: Seat, way: Direction) {
  claim old @game is some(earlier)
    and @game is some(later)
    and counts_escape(old @record, earlier, later, @record)
  claim if succeeds {
    @request_of(mover) is none
      and @request_of(mover.other()) == (old self).request_of(mover.other())
  } else {
    identical(self, old self)
  }

  claim if succeeds { @has_told_move(old self) }

  before = Both { left: @current_game().view(:left), right: @current_game().view(:right) }
  @current_game().step(mover, way)
  @player(mover).request = none
  if @current_game().stars() is some(earned) {
    edit tally = @record.at(@current_game().level())
    tally.escaped += 1
    tally.stars += earned
    @reveal_name(:left)
    @reveal_name(:right)
  }

  @tell(:left, story.latest_move(@current_game(), :left, @friend_of(:left), before.left))
  @tell(:right, story.latest_move(@current_game(), :right, @friend_of(:right), before.right))
}

fn Room.undo(edit self, actor: Seat) {
  @current_game().undo()
  for reader in Seat.all {
    @tell(reader, story.undoing(@current_game(), reader, @friend_of(reader), actor))
  }
}

fn Room.say(edit self, sender: Seat, typed: Text?) {
  // The friend hears only a message that its sender has paid for.
  claim before Room.tell(_, reader, _) {
    reader == sender or Game.spend_message(sender: sender) returned _
  }

  message = typed else return @tell(sender, story.not_sent(:not_utf8))
  if flaw_in(message) is some(flaw) { return @tell(sender, story.not_sent(flaw)) }

  @current_game().spend_message(sender, message)
  @tell(sender.other(), story.saying(@known_as.at(sender), message))
  @tell(sender, story.sent(@current_game(), sender))
}

// Names are free, so passing one on during a game would be a way around the limit on messages. It's
// held back until that game is over.
fn Room.rename(edit self, owner: Seat, chosen: Name) {
  @names.at(owner) = chosen
  @tell(owner, story.naming(chosen))
  if not @is_in_play() { @reveal_name(owner) }
  if @has_held_name(owner) { @tell(owner, story.name_held_back) }
}

fn Room.reveal_name(edit self, owner: Seat) {
  claim @known_as.at(owner) == @names.at(owner)
  claim @known_as.at(owner.other()) == (old @known_as).at(owner.other())
  claim identical(@game, old @game) and @keeps_seats_of(old self)
  claim every reader: Seat { @outbox_of(reader) == @told_of_name(old self, reader) }

  if @has_held_name(owner) and @names.at(owner) is some(latest) {
    @known_as.at(owner) = latest
    @tell(owner.other(), story.renaming(latest))
  }
}

fn Room.level_meant(self, asker: Seat, named: Level?) -> Level {
  claim if @is_full() { result == @level_asked(asker, :again(named)) }

  named else @request_of(asker.other()) else @request_of(asker) else @current_game().level()
}

// A request lapses if its maker plays on.
fn Room.ask_for_new_game(edit self, asker: Seat, wanted: Level) {
  proved require @request_of(asker.other()) != wanted

  // Requests are free, so changing one at will would be a way around the limit on messages.
  standing = @request_of(asker)
  if standing is some(asked) and asked != wanted and @current_game().status() is not :escaped {
    return @tell(asker, story.already_asked(asked))
  }

  @player(asker).request = wanted
  if standing != wanted {
    @tell(asker.other(), story.request(wanted, @known_as.at(asker)))
  }

  @tell(asker, story.awaiting_agreement)
}

// Queues a line for the player in that seat, if there is one.
fn Room.tell(edit self, reader: Seat, line: Str) {
  claim @has_told(old self, reader, line)
  claim if @is_taken(reader) { @has_sent(reader, line) }
  claim @keeps_seats_of(old self)

  edit player = @players.at(reader) else return
  player.outbox.add(line)
}

fn Outbox.add(edit self, line: Str) {
  if @is_last { return }
  @is_last = @text.size + line.size > max_outbox_size
  @text.add(if @is_last { story.too_far_behind } else { line })
  @text.push('\n')
}

pub fn Room.has_output(self, reader: Seat) -> Bool {
  @players.at(reader) is some(player) and not player.outbox.text.is_empty()
}

pub fn Room.take_outbox(edit self, reader: Seat) -> Outbox {
  claim (old @players).at(reader)?.outbox == result

  replace(edit @player(reader).outbox, Outbox {})
}
