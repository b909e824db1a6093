// A room seats two friends, runs their game, and collects what each has yet to be sent.
part privacy

import ./command { Action }
import ./deal { Deal }
import ./game { Game, Message }
import ./level { Level }
import ./maze { Direction }
import ./record { Record }
import ./seat { Both, Seat }
import ./story

// A limit on the number of messages means little without one on their length.
pub const max_message_chars = 120
const max_outbox_size = 64 << 10  // A player who falls further behind than this is disconnected.

// If `is_last` is set, the player's connection ends after the text is sent.
pub data Outbox { text: Text = "", is_last: Bool = false }

// `request` is the level at which the player has asked for new mazes.
type Player { outbox: Outbox = Outbox {}, request: Level? = none }

// There is no game until the second player first arrives. Both players know the code, so from then
// on it takes a seat's own key to sit there. Otherwise one could look at the other's maze.
pub type Room {
  code: Text,
  keys: Both<Text>,
  first_deal: Frozen<Deal>,
  players: Both<Player?>,
  game: Game? = none,
  record: Record = Record {},
}
  claim @keys.left != @keys.right
  claim every method except [player, current_game] {
    @code == old @code and @keys == old @keys and identical(@first_deal, old @first_deal)
  }
  // A second request for the same level settles the first.
  claim @players.left?.request is none or @players.left?.request != @players.right?.request
  // Only `again` can lose a game, and `act` says when. The last two here change nothing themselves.
  claim every method except [act, perform, ask_for_new_game, replace_game, player, current_game] {
    @keeps_game_of(old self)
  }

spec fn Room.keeps_game_of(self, earlier: Room) -> Bool {
  if earlier.game is some(before) { @game is some(after) and after.continues(before) }
}

// The game has moved just as the actor asked, if the rules allow that, and otherwise not at all.
spec fn obeys(before: Game, actor: Seat, action: Action, after: Game) -> Bool {
  match (action, before.status()) {
    (:step(way), :playing) if actor == before.now.turn => after.is_step_from(before, actor, way)
    (:undo, :stuck) => after.is_undo_of(before)
    else => identical(after.now, before.now) and after.undos == before.undos
  }
}

spec fn Room.is_taken(self, place: Seat) -> Bool { @players.at(place) is not none }

// The level that an action asks for new mazes at, if it does.
spec fn Room.level_asked(self, actor: Seat, action: Action) -> Level? {
  if not @is_full() { return none }
  match action {
    :again(some(named)) => named
    :again(none) => @request_of(actor.other()) else @request_of(actor) else @game?.level()
    else => none
  }
}

spec fn Room.is_agreement(self, actor: Seat, action: Action) -> Bool {
  @level_asked(actor, action) is some(asked) and asked == @request_of(actor.other())
}

// Opens a room, with its first player in the left seat.
pub fn Room.new(code: Str, keys: Both<Text>, first_deal: Frozen<Deal>) -> Room {
  proved require keys.left != keys.right
  claim result.code == code and result.keys == keys and identical(result.first_deal, first_deal)

  var room = Room { code, keys, first_deal, players: Both { left: Player {}, right: none } }
  room.tell(:left, room.waiting_notice())
  room
}

fn Room.waiting_notice(self) -> Text {
  if @game is none {
    return "Waiting for your friend, who should type: join {@code}"
  }

  "Waiting for your friend, who should type \"join {@code}\" and their own key."
}

pub fn Room.is_empty(self) -> Bool { @players.left is none and @players.right is none }

fn Room.is_full(self) -> Bool { @players.left is not none and @players.right is not none }

fn Room.request_of(self, asker: Seat) -> Level? { @players.at(asker)?.request }

fn Room.player(self, taken: Seat) -> edit Player {
  @players.at(taken) else panic("the seat is taken")
}

// Returns the seat that a caller with the room's code and this key is entitled to.
fn Room.seat_for(self, key: Text?) -> Seat? {
  if @game is none {
    return if key is none and @players.right is none { :right } else { none }
  }

  if key == @keys.left { :left } else if key == @keys.right { :right } else { none }
}

// Seats the invited friend, who has no key yet, or a player who comes back with theirs. Returns
// none for anyone else. A key works even if its seat is taken, since a connection can die without
// the server's knowing.
pub fn Room.enter(edit self, key: Text?) -> Seat? {
  // Nobody loses their seat to a caller who doesn't have its key.
  claim if result is some(given) { (old @players).at(given) is none or key == @keys.at(given) }

  // The invited friend needs only the code, and whoever is let in is seated.
  claim if old @game is none and (old @players).right is none and key is none { result == :right }
  claim every place: Seat {
    @is_taken(place) == (result == place or (old self).is_taken(place))
  }

  // Once there's a maze to hide, a seat always opens to its key, and to nothing else.
  claim if old @game is not none {
    every wanted: Seat { (result == wanted) == (key == @keys.at(wanted)) }
  }

  // A player's own key never gets them their friend's seat.
  claim if result is some(given) { key != @keys.at(given.other()) }
  claim if result is none { identical(self, old self) }
  claim if old @game is not none { identical(@game, old @game) }
  claim if old @game is none and result is not none { @game?.level() == @first_deal.level }

  // A player who comes back had left, so their request lapses.
  claim every asker: Seat {
    @request_of(asker) == if result == asker { none } else { (old self).request_of(asker) }
  }

  // They're sent the whole list of the game's messages, unless that would overflow their outbox.
  claim if result is some(given) and old @game is some(resumed) {
    @players.at(given)?.outbox is some(sent)
      and (sent.is_last or sent.text.contains(story.recap(resumed.messages, given)))
  }

  own = try @seat_for(key)
  @players.at(own) = Player {}
  @tell(own, if @is_full() { "You have joined your friend." } else { @waiting_notice() })
  @tell(own.other(), "Your friend is here.")
  if @request_of(own.other()) is some(wanted) { @tell(own, story.request(wanted)) }
  if @game is none {
    @game = Game(@first_deal)
    for reader in Seat.all { @tell(reader, @key_notice(reader)) }
  }

  @introduce_game(newcomer: own)
  own
}

fn Room.key_notice(self, reader: Seat) -> Text {
  "Keep this to yourself. If you're cut off, type: join {@code} {@keys.at(reader)}"
}

fn Room.current_game(self) -> edit Game { @game else panic("a room that has been full has a game") }

// The server can't know which messages reached a player's last connection, so one who has just been
// seated is shown them all.
fn Room.introduce_game(edit self, newcomer: Seat? = none) {
  for reader in Seat.all {
    @tell(reader, story.opening(@current_game(), reader, with_messages: reader == newcomer))
  }
}

pub fn Room.leave(edit self, leaver: Seat) {
  claim identical(@game, old @game)
  claim every place: Seat {
    @is_taken(place) == (place != leaver and (old self).is_taken(place))
  }

  // The leaver's request lapses, and their friend's doesn't.
  claim every asker: Seat {
    @request_of(asker) == if asker == leaver { none } else { (old self).request_of(asker) }
  }

  @players.at(leaver) = none
  @tell(leaver.other(), "Your friend has left.\n{@waiting_notice()}")
}

// Returns the level of the mazes that `act` would need for this action, if it would need any.
pub fn Room.level_to_deal(self, actor: Seat, action: Action) -> Level? {
  :again(named) = action else return none
  if not @is_full() { return none }
  wanted = @level_meant(actor, named)
  if @request_of(actor.other()) == wanted { wanted } else { none }
}

// While a seat is empty the game is paused, and the other player can only look at it and
// at the record.
pub fn Room.act(edit self, actor: Seat, action: Action, dealt: Frozen<Deal>? = none) {
  proved require if @level_to_deal(actor, action) is some(needed) { dealt?.level == needed }
  spec asked = (old self).level_asked(actor, action)
  spec is_agreed = (old self).is_agreement(actor, action)
  claim if not (old self).is_full() { identical(@game, old @game) }

  // A step or an undo is carried out for whoever typed it, and nothing else moves the players.
  claim if (old self).is_full() and not is_agreed and old @game is some(before) {
    @game is some(after) and obeys(before, actor, action, after)
  }

  // One player alone can't throw the game away, and an agreement is good for just one new game, at
  // the level that both asked for.
  claim if is_agreed {
    @game is some(fresh)
      and fresh.now.route.is_empty()
      and fresh.level() == asked
      and every asker: Seat { @request_of(asker) is none }
  } else {
    @keeps_game_of(old self)
  }

  // Otherwise a request stands from its maker's own "again" until their own next move, and can be
  // replaced only after the escape.
  claim if not is_agreed {
    standing = (old self).request_of(actor)
    may_ask = standing is none or (old @game)?.status() == :escaped
    has_moved = action is :step(_) and not identical(@game, old @game)
    @request_of(actor.other()) == (old self).request_of(actor.other())
      and @request_of(actor)
        == if has_moved { none } else if asked is not none and may_ask { asked } else { standing }
  }

  // Whatever a player does, their friend hears of it only if it's a move, an undo, a new request,
  // an agreement, or a message that was paid for.
  claim if not identical(@players.at(actor.other()), (old @players).at(actor.other())) {
    match action {
      :look | :score => false
      :again(_) => is_agreed or @request_of(actor) != (old self).request_of(actor)
      :step(_) | :undo => not identical(@game, old @game)
      :say(_) => old @game is some(before)
        and @game is some(after)
        and (before.status() is :escaped
          or after.messages_left(actor) < before.messages_left(actor))
    }
  }

  // A message that's paid for is kept as it was typed, under its sender's name and after the rest.
  // Nothing else is ever added, and only new mazes take any away.
  claim if old @game is some(before) {
    @game is some(after)
      and after.messages == match action {
        :say(text) if after.messages_left(actor) < before.messages_left(actor) =>
          before.messages + [Message { sender: actor, text }]
        :again(_) if is_agreed => []
        else => before.messages
      }
  }

  may_act = if action is :look | :score { @game is not none } else { @is_full() }
  if not may_act { return @tell(actor, @waiting_notice()) }
  @perform(actor, action, dealt) catch reason { @tell(actor, story.refusal(reason)) }
}

fn Room.perform(edit self, actor: Seat, action: Action, dealt: Frozen<Deal>?) {
  match action {
    :step(way) => @step(actor, way)
    :undo => @undo(actor)
    :again(named) => @ask_for_new_game(actor, @level_meant(actor, named), dealt)
    :say(message) => @say(actor, message)
    :look => @tell(actor, story.scene(@current_game(), actor))
    :score => @tell(actor, story.score(@record))
  }
}

fn Room.step(edit self, mover: Seat, way: Direction) {
  before = Both { left: @current_game().view(:left), right: @current_game().view(:right) }
  @current_game().step(mover, way)
  @player(mover).request = none
  if @current_game().stars() is some(earned) {
    edit tally = @record.at(@current_game().level())
    tally.escaped += 1
    tally.stars += earned
  }

  @tell(:left, story.latest_move(@current_game(), :left, before.left))
  @tell(:right, story.latest_move(@current_game(), :right, before.right))
}

fn Room.undo(edit self, actor: Seat) {
  @current_game().undo()
  for reader in Seat.all {
    who = if reader == actor { "You take" } else { "Your friend takes" }
    @tell(reader, "{who} back the last move.\n{story.scene(@current_game(), reader)}")
  }
}

fn Room.say(edit self, sender: Seat, message: Str) {
  // The friend hears only a message that its sender has paid for.
  claim before Room.tell(_, reader, _) {
    reader == sender or Game.spend_message(sender: sender) returned _
  }

  if message.char_count() > max_message_chars {
    return @tell(sender, "Not sent: a message can have at most {max_message_chars} characters.")
  }

  // These could redraw the friend's terminal, or pass for the server's own words.
  if message.char_list().any(char => char.is_unsafe_to_print()) {
    return @tell(sender, "Not sent: a message can't have control characters.")
  }

  @current_game().spend_message(sender, message)
  @tell(sender.other(), "Your friend says: {message}")
  @tell(sender, "Sent. {story.messages_left(@current_game(), sender)}")
}

fn Room.level_meant(self, asker: Seat, named: Level?) -> Level {
  named else @request_of(asker.other()) else @request_of(asker) else @current_game().level()
}

// It takes both players to leave a game for a new one. A request lapses if its maker plays on.
fn Room.ask_for_new_game(edit self, asker: Seat, wanted: Level, dealt: Frozen<Deal>?) {
  if @request_of(asker.other()) == wanted {
    return @replace_game(dealt else panic("an agreement comes with a deal"))
  }

  // Requests are free, so changing one at will would be a way around the limit on messages.
  standing = @request_of(asker)
  if standing is some(asked) and asked != wanted and @current_game().status() is not :escaped {
    return @tell(asker, "You have already asked for {asked.name} mazes.")
  }

  @player(asker).request = wanted
  if standing != wanted { @tell(asker.other(), story.request(wanted)) }
  @tell(asker, `Waiting for your friend to type "again" too.`)
}

fn Room.replace_game(edit self, dealt: Frozen<Deal>) {
  claim @game is some(fresh)
    and fresh.now.route.is_empty()
    and fresh.messages.is_empty()
    and fresh.level() == dealt.level
  claim every asker: Seat { @request_of(asker) is none }

  for asker in Seat.all { @player(asker).request = none }
  if @current_game().start_over(dealt) is some(answer) {
    @record.at(answer.level).given_up += 1
    for reader in Seat.all {
      @tell(reader, story.surrender(answer.start.at(reader), answer.route, reader))
    }
  }

  @introduce_game()
}

// Queues a line for the player in that seat, if there is one.
fn Room.tell(edit self, reader: Seat, line: Str) {
  edit player = @players.at(reader) else return
  edit outbox = player.outbox
  if outbox.is_last { return }
  outbox.is_last = outbox.text.size + line.size > max_outbox_size
  outbox.text.add(if outbox.is_last { "You fell too far behind. Goodbye." } else { line })
  outbox.text.push('\n')
}

pub fn Room.has_output(self, reader: Seat) -> Bool {
  @players.at(reader) is some(player) and not player.outbox.text.is_empty()
}

pub fn Room.take_outbox(edit self, reader: Seat) -> Outbox {
  claim (old @players).at(reader)?.outbox == result

  replace(edit @player(reader).outbox, Outbox {})
}
