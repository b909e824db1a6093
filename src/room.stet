// A room seats two friends, runs their game, and collects what each has yet to be sent.
part privacy

import ./command { Action }
import ./deal { Deal }
import ./game { Game, Message }
import ./level { Level }
import ./maze { Direction }
import ./seat { Both, Seat }
import ./story

// A limit on the number of messages means little without one on their length.
pub const max_message_chars = 120
const max_outbox_size = 64 << 10  // A player who falls further behind than this is disconnected.

const request_notice = `Your friend wants new mazes. Type "again" to agree.`

// If `is_last` is set, the player's connection ends after the text is sent.
pub data Outbox { text: Text = "", is_last: Bool = false }

type Player { outbox: Outbox = Outbox {}, wants_new_game: Bool = false }

// There is no game until the second player first arrives. Both players know the code, so from then
// on it takes a seat's own key to sit there. Otherwise one could look at the other's maze.
pub type Room {
  code: Text,
  keys: Both<Text>,
  first_level: Level,
  players: Both<Player?>,
  game: Game? = none,
}
  claim @keys.left != @keys.right
  claim every method except [player, current_game] {
    @code == old @code and @keys == old @keys and @first_level == old @first_level
  }
  // A second request for new mazes settles the first.
  claim not (@players.left?.wants_new_game == true and @players.right?.wants_new_game == true)
  // Only `again` can lose a game, and `act` says when. The last two here change nothing themselves.
  claim every method except [act, perform, ask_for_new_game, player, current_game] {
    @keeps_game_of(old self)
  }

spec fn Room.keeps_game_of(self, earlier: Room) -> Bool {
  if earlier.game is some(before) { @game is some(after) and after.continues(before) }
}

// The game has moved just as the actor asked, if the rules allow that, and otherwise not at all.
spec fn obeys(before: Game, actor: Seat, action: Action, after: Game) -> Bool {
  match (action, before.status()) {
    (:step(way), :playing) if actor == before.now.turn => after.is_step_from(before, actor, way)
    (:undo, :stuck) => after.is_undo_of(before)
    else => identical(after.now, before.now) and after.undos == before.undos
  }
}

spec fn Room.is_taken(self, place: Seat) -> Bool { @players.at(place) is not none }

// Whether the player in that seat has a request for new mazes open.
spec fn Room.has_asked(self, asker: Seat) -> Bool {
  @players.at(asker) is some(player) and player.wants_new_game
}

// Opens a room, with its first player in the left seat.
pub fn Room.new(code: Str, keys: Both<Text>, first_level: Level) -> Room {
  proved require keys.left != keys.right
  claim result.code == code and result.keys == keys and result.first_level == first_level

  var room = Room { code, keys, first_level, players: Both { left: Player {}, right: none } }
  room.tell(:left, room.waiting_notice())
  room
}

fn Room.waiting_notice(self) -> Text {
  if @game is none {
    return "Waiting for your friend, who should type: join {@code}"
  }

  "Waiting for your friend, who should type \"join {@code}\" and their own key."
}

pub fn Room.is_empty(self) -> Bool { @players.left is none and @players.right is none }

fn Room.is_full(self) -> Bool { @players.left is not none and @players.right is not none }

fn Room.player(self, taken: Seat) -> edit Player {
  @players.at(taken) else panic("the seat is taken")
}

// Returns the seat that a caller with the room's code and this key is entitled to.
fn Room.seat_for(self, key: Text?) -> Seat? {
  if @game is none {
    return if key is none and @players.right is none { :right } else { none }
  }

  if key == @keys.left { :left } else if key == @keys.right { :right } else { none }
}

// Seats the invited friend, who has no key yet, or a player who comes back with theirs. Returns
// none for anyone else. A key works even if its seat is taken, since a connection can die without
// the server's knowing.
pub fn Room.enter(edit self, key: Text?) -> Seat? {
  // Nobody loses their seat to a caller who doesn't have its key.
  claim if result is some(given) { (old @players).at(given) is none or key == @keys.at(given) }

  // The invited friend needs only the code, and whoever is let in is seated.
  claim if old @game is none and (old @players).right is none and key is none { result == :right }
  claim every place: Seat {
    @is_taken(place) == (result == place or (old self).is_taken(place))
  }

  // Once there's a maze to hide, a seat always opens to its key, and to nothing else.
  claim if old @game is not none {
    every wanted: Seat { (result == wanted) == (key == @keys.at(wanted)) }
  }

  // A player's own key never gets them their friend's seat.
  claim if result is some(given) { key != @keys.at(given.other()) }
  claim if result is none { identical(self, old self) }
  claim if old @game is not none { identical(@game, old @game) }

  // A player who comes back had left, so their request lapses.
  claim every asker: Seat {
    @has_asked(asker) == (result != asker and (old self).has_asked(asker))
  }

  // They're sent the whole list of the game's messages, unless that would overflow their outbox.
  claim if result is some(given) and old @game is some(resumed) {
    @players.at(given)?.outbox is some(sent)
      and (sent.is_last or sent.text.contains(story.recap(resumed.messages, given)))
  }

  own = try @seat_for(key)
  @players.at(own) = Player {}
  @tell(own, if @is_full() { "You have joined your friend." } else { @waiting_notice() })
  @tell(own.other(), "Your friend is here.")
  if @players.at(own.other())?.wants_new_game == true { @tell(own, request_notice) }
  if @game is none {
    @game = random_game(@first_level)
    for reader in Seat.all { @tell(reader, @key_notice(reader)) }
  }

  @introduce_game(newcomer: own)
  own
}

fn Room.key_notice(self, reader: Seat) -> Text {
  "Keep this to yourself. If you're cut off, type: join {@code} {@keys.at(reader)}"
}

fn random_game(level: Level) -> Game { Game(Deal.from_seed(Random.below(Int.max_value()), level)) }

fn Room.current_game(self) -> edit Game { @game else panic("a room that has been full has a game") }

// The server can't know which messages reached a player's last connection, so one who has just been
// seated is shown them all.
fn Room.introduce_game(edit self, newcomer: Seat? = none) {
  for reader in Seat.all {
    @tell(reader, story.opening(@current_game(), reader, with_messages: reader == newcomer))
  }
}

pub fn Room.leave(edit self, leaver: Seat) {
  claim identical(@game, old @game)
  claim every place: Seat {
    @is_taken(place) == (place != leaver and (old self).is_taken(place))
  }

  // The leaver's request lapses, and their friend's doesn't.
  claim every asker: Seat {
    @has_asked(asker) == (asker != leaver and (old self).has_asked(asker))
  }

  @players.at(leaver) = none
  @tell(leaver.other(), "Your friend has left.\n{@waiting_notice()}")
}

// While a seat is empty the game is paused, and the other player can only look at it.
pub fn Room.act(edit self, actor: Seat, action: Action) {
  spec asks = action is :again and (old self).is_full()
  spec is_agreed = asks and (old self).has_asked(actor.other())
  claim if not (old self).is_full() { identical(@game, old @game) }

  // A step or an undo is carried out for whoever typed it, and nothing else moves the players.
  claim if (old self).is_full() and not is_agreed and old @game is some(before) {
    @game is some(after) and obeys(before, actor, action, after)
  }

  // One player alone can't throw the game away, and an agreement is good for just one new game.
  claim if is_agreed {
    @game is some(fresh)
      and fresh.now.route.is_empty()
      and every asker: Seat { not @has_asked(asker) }
  } else {
    @keeps_game_of(old self)
  }

  // Otherwise a request stands from its maker's own "again" until their own next move.
  claim if not is_agreed {
    has_moved = action is :step(_) and not identical(@game, old @game)
    @has_asked(actor) == (asks or ((old self).has_asked(actor) and not has_moved))
      and @has_asked(actor.other()) == (old self).has_asked(actor.other())
  }

  // Whatever a player does, their friend hears of it only if it's a move, an undo, a first request
  // for new mazes, or a message that was paid for.
  claim if not identical(@players.at(actor.other()), (old @players).at(actor.other())) {
    match action {
      :look => false
      :again => not (old self).has_asked(actor)
      :step(_) | :undo => not identical(@game, old @game)
      :say(_) => old @game is some(before)
        and @game is some(after)
        and (before.status() is :escaped
          or after.messages_left(actor) < before.messages_left(actor))
    }
  }

  // A message that's paid for is kept as it was typed, under its sender's name and after the rest.
  // Nothing else is ever added, and only new mazes take any away.
  claim if old @game is some(before) {
    @game is some(after)
      and after.messages == match action {
        :say(text) if after.messages_left(actor) < before.messages_left(actor) =>
          before.messages + [Message { sender: actor, text }]
        :again if is_agreed => []
        else => before.messages
      }
  }

  may_act = if action is :look { @game is not none } else { @is_full() }
  if not may_act { return @tell(actor, @waiting_notice()) }
  @perform(actor, action) catch reason { @tell(actor, story.refusal(reason)) }
}

fn Room.perform(edit self, actor: Seat, action: Action) {
  match action {
    :step(way) => @step(actor, way)
    :undo => @undo(actor)
    :again => @ask_for_new_game(actor)
    :say(message) => @say(actor, message)
    :look => @tell(actor, story.scene(@current_game(), actor))
  }
}

fn Room.step(edit self, mover: Seat, way: Direction) {
  before = Both { left: @current_game().view(:left), right: @current_game().view(:right) }
  @current_game().step(mover, way)
  @player(mover).wants_new_game = false
  @tell(:left, story.latest_move(@current_game(), :left, before.left))
  @tell(:right, story.latest_move(@current_game(), :right, before.right))
}

fn Room.undo(edit self, actor: Seat) {
  @current_game().undo()
  for reader in Seat.all {
    who = if reader == actor { "You take" } else { "Your friend takes" }
    @tell(reader, "{who} back the last move.\n{story.scene(@current_game(), reader)}")
  }
}

fn Room.say(edit self, sender: Seat, message: Str) {
  // The friend hears only a message that its sender has paid for.
  claim before Room.tell(_, reader, _) {
    reader == sender or Game.spend_message(sender: sender) returned _
  }

  if message.char_count() > max_message_chars {
    return @tell(sender, "Not sent: a message can have at most {max_message_chars} characters.")
  }

  // These could redraw the friend's terminal, or pass for the server's own words.
  if message.char_list().any(char => char.is_unsafe_to_print()) {
    return @tell(sender, "Not sent: a message can't have control characters.")
  }

  @current_game().spend_message(sender, message)
  @tell(sender.other(), "Your friend says: {message}")
  @tell(sender, "Sent. {story.messages_left(@current_game(), sender)}")
}

// It takes both players to leave a game for a new one. A request lapses if its maker plays on.
fn Room.ask_for_new_game(edit self, asker: Seat) {
  claim not @has_asked(asker.other())
  claim if (old self).has_asked(asker.other()) {
    @game is some(fresh)
      and fresh.now.route.is_empty()
      and fresh.messages.is_empty()
      and not @has_asked(asker)
  } else {
    identical(@game, old @game) and @has_asked(asker)
  }

  if not @player(asker.other()).wants_new_game {
    is_repeat = replace(edit @player(asker).wants_new_game, true)
    if not is_repeat { @tell(asker.other(), request_notice) }

    return @tell(asker, `Waiting for your friend to type "again" too.`)
  }

  @player(asker.other()).wants_new_game = false
  @game = random_game(@current_game().level())
  @introduce_game()
}

// Queues a line for the player in that seat, if there is one.
fn Room.tell(edit self, reader: Seat, line: Str) {
  edit player = @players.at(reader) else return
  edit outbox = player.outbox
  if outbox.is_last { return }
  outbox.is_last = outbox.text.size + line.size > max_outbox_size
  outbox.text.add(if outbox.is_last { "You fell too far behind. Goodbye." } else { line })
  outbox.text.push('\n')
}

pub fn Room.has_output(self, reader: Seat) -> Bool {
  @players.at(reader) is some(player) and not player.outbox.text.is_empty()
}

pub fn Room.take_outbox(edit self, reader: Seat) -> Outbox {
  claim (old @players).at(reader)?.outbox == result

  replace(edit @player(reader).outbox, Outbox {})
}
