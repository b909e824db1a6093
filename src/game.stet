// The rules of one game.
import ./deal { Deal }
import ./level { Level }
import ./maze { Direction }
import ./mirror { Pair, Position, can_escape, end_of, is_fair_move, seen_from }
import ./seat { Both, Seat }
import ./view { View }

pub const max_extra_moves = 10  // beyond the shortest escape, for 3 stars
pub const max_undos = 3         // for 2 stars

// All that a move changes.
pub data Progress { position: Position, turn: Seat, route: List<Direction> }

// The moves that were counted fit in the allowance, and lead to where the players stand.
spec fn is_earned(dealt: Deal, progress: Progress) -> Bool {
  progress.route.size <= dealt.level.moves
    and end_of(dealt.chart.pair, dealt.chart.pair.start(), progress.route) == progress.position
}

spec fn is_winnable(dealt: Deal, progress: Progress) -> Bool {
  can_escape(dealt.chart.pair, progress.position, dealt.level.moves - progress.route.size)
}

// A game is stuck when no escape fits in the moves that are left.
pub type Status = playing | stuck | escaped

pub type Refusal = not_your_turn | must_undo | game_over | nothing_to_undo | out_of_messages

pub data Message { sender: Seat, text: Text }

// What the players are shown of a game that they've given up.
pub data Answer { level: Level, start: Both<View>, route: List<Direction> }

pub type Game {
  deal: Frozen<Deal>,
  pub readonly now: Progress,
  previous: Progress,
  pub readonly undos: Size = 0,
  pub readonly messages: List<Message> = [],  // those that were paid for, oldest first
}
  claim is_earned(@deal, @now) and is_earned(@deal, @previous)
  // The players are never stranded: one undo always gives them an escape again.
  claim is_winnable(@deal, @previous)
  // No move is made from the exits, so an undo never leads to them.
  claim if @previous.position == @deal.chart.pair.exits() { @now.position == @previous.position }
  claim every player: Seat { count_from(@messages, player) <= @deal.level.messages }

fn count_from(messages: [Message], sender: Seat) -> Int {
  messages.count(message => message.sender == sender)
}

pub fn Game.level(self) -> Level { @deal.level }

pub fn Game.moves_left(self) -> Int { @level().moves - @now.route.size }

pub fn Game.messages_left(self, player: Seat) -> Int {
  @level().messages - count_from(@messages, player)
}

// This is the same game as `earlier`, with its mazes and level, and no message lost or given back.
pub spec fn Game.continues(self, earlier: Game) -> Bool {
  @pair() == earlier.pair()
    and @level() == earlier.level()
    and @messages.first_items(earlier.messages.size) == earlier.messages
    and every player: Seat { @messages_left(player) <= earlier.messages_left(player) }
}

pub spec fn Game.is_step_from(self, earlier: Game, mover: Seat, way: Direction) -> Bool {
  is_fair_move(@pair(), earlier.now.position, mover, way, @now.position)
    and @now.turn != mover
    and @now.route.size == earlier.now.route.size + 1
    and identical(self, Game { ..earlier, now: @now, previous: earlier.now })
}

pub spec fn Game.is_undo_of(self, earlier: Game) -> Bool {
  @undos == earlier.undos + 1
    and identical(self, Game { ..earlier, now: earlier.previous, undos: @undos })
}

pub spec fn Game.is_start_of(self, dealt: Frozen<Deal>) -> Bool {
  identical(@deal, dealt) and @now.route.is_empty() and @undos == 0 and @messages.is_empty()
}

pub fn Game.new(dealt: Frozen<Deal>) -> Game {
  claim result.now.position.left == dealt.chart.pair.mazes.left.start
  claim result.now.position.right == dealt.chart.pair.mazes.right.start
  claim result.now.route.is_empty() and result.now.turn == :left and result.undos == 0
  claim is_winnable(result.deal, result.now)
  claim result.level() == dealt.level and result.messages.is_empty()
  claim every player: Seat { result.messages_left(player) == dealt.level.messages }

  start = Progress { position: dealt.chart.pair.start(), turn: :left, route: [] }
  Game { deal: dealt, now: start, previous: start }
}

fn Game.pair(self) -> read Pair { @deal.chart.pair }

pub fn Game.view(self, viewer: Seat) -> View { View(@pair(), @now.position, viewer) }

// The two games agree on all that the viewer may learn. This doesn't call `view`, or a mistake
// there would change the rule along with the code.
pub spec fn Game.looks_like(self, another: Game, viewer: Seat) -> Bool {
  friend = viewer.other()
  @pair().mazes.at(viewer) == another.pair().mazes.at(viewer)
    and @now.position.at(viewer) == another.now.position.at(viewer)
    and @pair().mazes.at(friend).plate(@now.position.at(friend))
      == another.pair().mazes.at(friend).plate(another.now.position.at(friend))
    and @level() == another.level()
    and @now.turn == another.now.turn
    and @now.route == another.now.route
    and @undos == another.undos
    and @messages == another.messages
    and @status() == another.status()
    and match @status() {
      :playing => true
      :stuck => @is_shut_in() == another.is_shut_in()
      :escaped => @shortest_route() == another.shortest_route()
    }
}

pub fn Game.status(self) -> Status {
  claim (result is :escaped)
    == (@now.position.left == @pair().mazes.left.exit
      and @now.position.right == @pair().mazes.right.exit)
  claim (result is :stuck) == not is_winnable(@deal, @now)

  if @now.position == @pair().exits() { return :escaped }
  if @deal.chart.has_escape(@now.position, @moves_left()) { :playing } else { :stuck }
}

// Whether there would be no escape even with unlimited moves.
pub fn Game.is_shut_in(self) -> Bool {
  claim result == every moves: Int { not can_escape(@pair(), @now.position, moves) }

  distance = @deal.chart.distance(@now.position)
  prove if distance is some(fewest) { can_escape(@pair(), @now.position, fewest) }
  distance is none
}

// `way` is the direction as the mover sees it.
pub fn Game.step(edit self, mover: Seat, way: Direction) {
  claim succeeds == ((old self).status() is :playing and mover == old @now.turn)
  claim if fails { identical(self, old self) }
  claim if succeeds { @is_step_from(old self, mover, way) and @has_begun() }

  match @status() {
    :escaped => fail Refusal.game_over
    :stuck => fail Refusal.must_undo
    :playing => if mover != @now.turn { fail Refusal.not_your_turn }
  }

  move = seen_from(mover, way)
  proof mirror.one_more_move(@pair(), @pair().start(), @now.route, move)
  next = Progress {
    position: @pair().after(@now.position, move),
    turn: mover.other(),
    route: @now.route + [move],
  }

  @previous = replace(edit @now, next)
}

// Takes back the move that made escape impossible.
pub fn Game.undo(edit self) {
  claim succeeds == ((old self).status() is :stuck)
  claim if fails { identical(self, old self) }
  claim if succeeds {
    @is_undo_of(old self) and is_winnable(@deal, @now) and @status() is :playing and @has_begun()
  }

  if @status() is not :stuck { fail Refusal.nothing_to_undo }
  @now = @previous
  @undos += 1
}

// Pays for a message, and keeps it. Once the players have escaped, talk is free and isn't kept.
pub fn Game.spend_message(edit self, sender: Seat, text: Str) {
  claim succeeds == ((old self).status() is :escaped or (old self).messages_left(sender) > 0)
  claim if succeeds and @status() is not :escaped {
    @messages_left(sender) == (old self).messages_left(sender) - 1
      and @messages_left(sender.other()) == (old self).messages_left(sender.other())
      and @messages == old @messages + [Message { sender, text }]
      and identical(self, Game { ..old self, messages: @messages })
  } else {
    identical(self, old self)
  }

  if @status() is :escaped { return }
  if @messages_left(sender) == 0 { fail Refusal.out_of_messages }
  @messages.push(Message { sender, text })
}

// Returns a shortest escape from the start. It would spoil the game, so it's none until the end.
pub fn Game.shortest_route(self) -> List<Direction>? {
  claim (result is not none) == (@status() is :escaped)
  claim if result is some(best) {
    end_of(@pair(), @pair().start(), best) == @pair().exits()
      and not can_escape(@pair(), @pair().start(), best.size - 1)
  }

  // The players are never told that they beat the shortest escape.
  claim if result is some(best) { best.size <= @now.route.size }

  if @status() is not :escaped { return none }
  proof mirror.every_route_counts(@pair(), @pair().start(), @now.route, @now.route.size)
  @deal.chart.shortest_route(@pair().start())
}

// What the play so far is worth, if it has ended in an escape.
pub spec fn Game.stars_due(self) -> Int {
  is_wasteful = can_escape(@pair(), @pair().start(), @now.route.size - 11)
  if @undos > 3 { 1 } else if @undos > 0 or is_wasteful { 2 } else { 3 }
}

// Returns the stars that the escape earned, or none if there hasn't been one.
pub fn Game.stars(self) -> Int? {
  claim (result is not none) == (@status() is :escaped)
  claim if result is some(earned) { earned == @stars_due() }

  best = try @shortest_route()
  proof mirror.every_route_counts(@pair(), @pair().start(), best, best.size)
  if @undos == 0 and @now.route.size - best.size <= max_extra_moves { return 3 }
  if @undos <= max_undos { 2 } else { 1 }
}

// Whether anyone has stepped. An undone step is still a step.
pub fn Game.has_begun(self) -> Bool { not @now.route.is_empty() or @undos > 0 }

spec fn Game.solution(self) -> List<Direction>? { @deal.chart.shortest_route(@pair().start()) }

// The two games agree on what the viewer learns by giving up, beyond what `looks_like` lists: a
// shortest escape, and the plate that their friend started on.
pub spec fn Game.ends_like(self, another: Game, viewer: Seat) -> Bool {
  theirs = @pair().mazes.at(viewer.other())
  other_theirs = another.pair().mazes.at(viewer.other())
  @solution() == another.solution()
    and theirs.plate(theirs.start) == other_theirs.plate(other_theirs.start)
}

// Makes way for a new game. If that gives this one up, it returns the answer, which can no longer
// spoil anything.
pub fn Game.start_over(edit self, dealt: Frozen<Deal>) -> Answer? {
  claim @is_start_of(dealt)
  claim (result is not none) == ((old self).has_begun() and (old self).status() is not :escaped)
  claim if result is some(answer) {
    mazes = (old self).pair()
    answer.level == (old self).level()
      and answer.route == (old self).solution()
      and end_of(mazes, mazes.start(), answer.route) == mazes.exits()
      and not can_escape(mazes, mazes.start(), answer.route.size - 1)
      and every viewer: Seat {
        answer.start.at(viewer) == View(mazes, mazes.start(), viewer)
      }
  }

  ended = replace(edit self, Game(dealt))
  if not ended.has_begun() or ended.status() is :escaped { return none }
  pair = ended.pair()
  Answer {
    level: ended.level(),
    start: Both { left: View(pair, pair.start(), :left), right: View(pair, pair.start(), :right) },
    route: ended.deal.chart.shortest_route(pair.start()) else panic("a deal can be escaped"),
  }
}
