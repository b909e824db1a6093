// A slow model of a room, which judges what its two players are sent. Like model.tests, it calls
// none of the program's code. Player 0 opened the room, and player 1 joined it.
import unicode
import ./model { Model, Spots, as_seen_by }

// What each player was sent in answer to one thing that happened.
pub type Heard = [Text; 2]

// The name that each player goes by, if any.
pub type Names = [Text?; 2]

fn called(names: Names, player: Int) -> Text { names[player] else "Your friend" }

pub type Outlook = open | too_slow | shut_in | escaped

pub table Tier | fewest: Int | most: Int | moves: Int | messages: Int {
  easy         | 7           | 11        | 40         | 8
  normal       | 12          | 18        | 50         | 6
  hard         | 20          | 26        | 55         | 4
}

// One pair of mazes, and the play in it. `route` has a letter for each move, as player 0 sees it.
pub data Round {
  drawn: Model,
  tier: Tier,
  route: Text = "",
  steps: Int = 0,  // including those that were undone
  undos: Int = 0,
  messages: [Int; 2],
  paid_for: List<(Int, Text)> = [],  // each message's sender and text
  outlook: Outlook = :open,
}

pub fn Round.spots(self) -> Spots { @drawn.end_of(@route) }

pub fn Round.turn(self) -> Int { @route.size % 2 }

fn Round.move(edit self, way: Str) {
  @route.add(way)
  @steps += 1
  @outlook = match @drawn.shortest_route(@spots())?.size {
    none => :shut_in
    some(0) => :escaped
    some(needed) => if @route.size + needed <= @tier.moves { :open } else { :too_slow }
  }
}

// What the latest move, which was made from `before`, did to the reader.
fn Round.news(self, reader: Int, before: Spots) -> Text {
  way = as_seen_by(reader, @route.last_bytes(1))
  var news: Text = ["north", "south", "east", "west"].first_where(name => name.starts_with(way))
    else panic("no move")
  (held_before, held_now) = (@drawn.floor(1 - reader, before), @drawn.floor(1 - reader, @spots()))
  ahead = @drawn.ahead(reader, before, way)
  has_moved = ahead == " " or ahead.lower_ascii() == held_before
  obstacle = if "ABCD".contains(ahead) { "door {ahead}" } else { "a wall" }
  news.add(if has_moved { "." } else { ", but {obstacle} stops you." })

  if held_now != held_before {
    if is_plate(held_before) { news.add("\nDoor {held_before.upper_ascii()} slams shut.") }
    if is_plate(held_now) { news.add("\nDoor {held_now.upper_ascii()} swings open.") }
  }

  floor = @drawn.floor(reader, @spots())
  if has_moved and floor == "X" { news.add("\nYou're on your exit.") }
  if has_moved and is_plate(floor) {
    news.add("\nPlate {floor} sinks, and holds your friend's door {floor.upper_ascii()} open.")
  }

  news
}

fn is_plate(mark: Str) -> Bool { "abcd".contains(mark) }

// Checks the picture that a text ends with, and the words below it.
fn Round.check_scene(self, reader: Int, text: Str, names: Names) {
  (_, below) = text.cut_text("\n{@drawn.picture(reader, @spots())}\n")
  prompt = below else panic("player {reader} wasn't shown their maze as it stands:\n{text}")
  match @outlook {
    :open => {
      moves = (@tier.moves - @route.size).with_noun("move", "moves")
      turn = if reader == @turn() { "Your turn." } else { "{called(names, 1 - reader)}'s turn." }
      expect prompt == "{moves} left. {@allowance(reader)} {turn}\n"
    }
    :too_slow | :shut_in => {
      reason = if @outlook is :shut_in { "no way out remains" } else { "too few moves are left" }
      expect prompt == "That move made escape impossible: {reason}. Type \"undo\".\n"
    }
    :escaped => @check_result(reader, prompt.lines())
  }
}

fn Round.check_opening(self, reader: Int, text: Str, names: Names) {
  expect "\n{text}".contains(
    "\nLevel: {@tier.name}.\nStand on both exits at once, within {@tier.moves} moves."
  )
  @check_scene(reader, text, names)
}

fn Round.fewest_moves(self) -> Int {
  @drawn.shortest_route(@drawn.players())?.size else panic("the deal has no escape")
}

// What a player who comes back has to be shown below the legend.
fn Round.recap(self, reader: Int, names: Names) -> Text {
  var recap: Text = if @paid_for.is_empty() { "" } else { "Messages so far:\n" }
  friend = called(names, 1 - reader)
  letters = "{friend}:".lower_ascii().bytes.filter(byte => byte is 'a'..='z' | ':')
  label = if letters.starts_with("you:") { "Your friend" } else { friend }
  for (sender, text) in @paid_for {
    recap.add(if sender == reader { "  You: {text}\n" } else { "  {label}: {text}\n" })
  }

  recap
}

// Returns the lines between an opening's legend and the blank line above its picture.
pub fn below_legend(opening: Str) -> Text {
  rest = opening.cut_text(": open door\n").1 else panic("there's no legend in:\n{opening}")
  rest.cut_text("\n+---+").0
}

fn Round.allowance(self, reader: Int) -> Text {
  if @outlook is :escaped { return "You can talk freely now." }
  "You have {@messages[reader].with_noun("message", "messages")}."
}

fn Round.stars(self) -> Int {
  match @undos {
    0 => if @route.size <= @fewest_moves() + 10 { 3 } else { 2 }
    1..=3 => 2
    else => 1
  }
}

fn Round.check_result(self, reader: Int, lines: [Str]) {
  fewest = @fewest_moves()
  comparison = if @route.size == fewest {
    "You matched it!"
  } else {
    "You took {@route.size - fewest} more."
  }

  expect lines[0]
    == "You both escaped, in {@route.size} moves with {@undos.with_noun("undo", "undos")}!"
  expect lines[1] == "The shortest escape is {fewest} moves. {comparison}"
  expect lines[2] == "Stars: {@stars()} of 3."
  expect as_seen_by(reader, lines[4].replace(" ", "").trim_prefix("yours:")) == @route
  @check_shortest(reader, lines[5])
}

fn Round.check_shortest(self, reader: Int, line: Str) {
  best = as_seen_by(reader, line.trim_prefix("  shortest: ").replace(" ", ""))
  expect best.size == @fewest_moves() and @drawn.end_of(best) == @drawn.exits()
}

// Checks the answer that a text begins with, and returns the rest.
fn Round.check_answer(self, reader: Int, text: Str) -> Text {
  heading = """
      You gave up. The shortest escape was {@fewest_moves()} moves.
      {@drawn.picture(reader, @drawn.players())}
      From your side of the mirror:

      """
  (line, rest) = (text.strip_prefix(heading) else panic("no answer in:\n{text}")).cut_text("\n\n")
  @check_shortest(reader, line)
  rest else panic("no new game in:\n{text}")
}

// Each method follows one thing that a player did, and checks what both were sent.
pub type Referee {
  pub readonly round: Round,
  pub readonly away: Int? = none,
  names: Names,
  held: Names = [none, none],  // new names that the friend isn't to see until this round is over
  requests: [Tier?; 2] = [none, none],
  ended: List<(Tier, Int)> = [],  // each finished game's level, and its stars or 0 if given up
}

pub fn Referee.new(openings: Heard, tier: Tier, names: Names = [none, none]) -> Referee {
  round = Round { drawn: Model(openings[0], openings[1]), tier, messages: [tier.messages; 2] }
  expect tier.fewest <= round.fewest_moves() <= tier.most
  for reader, text in openings {
    expect below_legend(text) == ""
    round.check_opening(reader, text, names)
  }

  Referee { round, names }
}

fn check_words(heard: Heard, actor: Int, reply: Str, friend_hears: Str = "") {
  expect heard[actor] == "{reply}\n"
  expect heard[1 - actor].trim_suffix("\n") == friend_hears
}

fn check_paused(heard: Heard, actor: Int) {
  expect heard[actor].starts_with("Waiting for your friend, who") and heard[actor].count("\n") == 1
}

pub fn Referee.step(edit self, mover: Int, way: Str, heard: Heard) {
  if @away is not none { return check_paused(heard, mover) }
  if @round.outlook is :escaped {
    return check_words(heard, mover, "You have already escaped.")
  }

  if @round.outlook is not :open {
    return check_words(heard, mover, `There's no escape from here. Type "undo".`)
  }

  if mover != @round.turn() {
    friend = @names[1 - mover] else "your friend"
    return check_words(heard, mover, "It's {friend}'s turn.")
  }

  before = @round.spots()
  @round.move(as_seen_by(mover, way))
  @requests[mover] = none
  if @round.outlook is :escaped { @ended.push((@round.tier, @round.stars())) }
  told = if @round.outlook is :escaped { @release_names(heard) } else { heard }
  for reader, text in told {
    effort = if reader == mover { "You step" } else { "{called(@names, mover)} pulls you" }
    expect text.starts_with("{effort} {@round.news(reader, before)}\n\n+")
    @round.check_scene(reader, text, @names)
  }
}

pub fn Referee.undo(edit self, actor: Int, heard: Heard) {
  if @away is not none { return check_paused(heard, actor) }
  if @round.outlook is :open | :escaped {
    return check_words(heard, actor, "Only a move that made escape impossible can be undone.")
  }

  @round.route.truncate(@round.route.size - 1)
  @round.outlook = :open
  @round.undos += 1
  expect heard[actor].starts_with("You take back")
    and heard[1 - actor].starts_with("{called(@names, actor)} takes back")
  for reader, text in heard { @round.check_scene(reader, text, @names) }
}

pub fn Referee.look(self, actor: Int, heard: Heard) {
  expect heard[actor].starts_with("\n+---+")
  @round.check_scene(actor, heard[actor], @names)
  expect heard[1 - actor] == ""
}

pub fn Referee.score(self, actor: Int, heard: Heard) {
  lines = Tier.all.map(tier => {
    earned = @ended.filter(game => game.0 == tier).map(game => game.1)
    stars = if earned.sum() == 1 { "1 star" } else { "{earned.sum()} stars" }
    given_up = earned.count(count => count == 0)
    "{tier.name}: {earned.size - given_up} escaped, {given_up} given up, {stars}"
  })

  check_words(heard, actor, lines.join("\n"))
}

pub fn Referee.say(edit self, sender: Int, message: Str, heard: Heard) {
  if @away is not none { return check_paused(heard, sender) }
  if unicode.nfc(message).char_count() > 120 {
    return check_words(heard, sender, "Not sent: a message can have at most 120 characters.")
  }

  if message.bytes.any(byte => byte < ' ') {
    return check_words(heard, sender, "Not sent: a message can't have control characters.")
  }

  if @round.outlook is not :escaped {
    if @round.messages[sender] == 0 {
      return check_words(heard, sender, "You have no messages left.")
    }

    @round.messages[sender] -= 1
    @round.paid_for.push((sender, message))
  }

  passed_on = "{called(@names, sender)} says: {message}"
  check_words(heard, sender, "Sent. {@round.allowance(sender)}", passed_on)
}

fn Referee.request_notice(self, asker: Int, tier: Tier) -> Text {
  "{called(@names, asker)} wants new mazes ({tier.name}). Type \"again\" to agree."
}

pub fn Referee.again(edit self, actor: Int, named: Tier?, heard: Heard) {
  if @away is not none { return check_paused(heard, actor) }
  (own, friends) = (@requests[actor], @requests[1 - actor])
  wanted = [named, friends, own].filter_map(tier => tier).first() else @round.tier
  if friends == wanted { return @agree(wanted, heard) }

  wait = `Waiting for your friend to type "again" too.`
  if own == wanted { return check_words(heard, actor, wait) }
  if own is some(tier) and @round.outlook is not :escaped {
    return check_words(heard, actor, "You have already asked for {tier.name} mazes.")
  }

  check_words(heard, actor, wait, @request_notice(actor, wanted))
  @requests[actor] = wanted
}

fn Referee.agree(edit self, tier: Tier, heard: Heard) {
  var openings = heard
  if @round.steps > 0 and @round.outlook is not :escaped {
    @ended.push((@round.tier, 0))
    for reader, text in heard { openings[reader] = @round.check_answer(reader, text) }
  }

  openings = @release_names(openings)
  expect openings.all(text => text.starts_with("Level: "))
  expect Model(openings[0], openings[1]) != @round.drawn
  self = Referee { ..Referee(openings, tier, @names), ended: @ended }
}

const held_notice = "Your friend will see your new name once this game is over."

fn Referee.take_name(edit self, owner: Int, name: Text) {
  if @round.outlook is :escaped { @names[owner] = name }
  @held[owner] = if @names[owner] == name { none } else { name }
}

pub fn Referee.rename(edit self, owner: Int, name: Text, heard: Heard) {
  is_blank = name.replace("\u{a0}", "").replace("\u{200b}", "").is_blank()
  if is_blank or unicode.nfc(name).char_count() > 20 or name.bytes.any(byte => byte < ' ') {
    return check_words(heard, owner, "A name has 1 to 20 characters, and no control characters.")
  }

  reply = "You are now called {name}."
  is_new = @names[owner] != name
  @take_name(owner, name)
  match (is_new, @round.outlook) {
    (false, _) => check_words(heard, owner, reply)
    (true, :escaped) if @away is not none => check_words(heard, owner, reply)
    (true, :escaped) => check_words(heard, owner, reply, "Your friend is now called {name}.")
    (true, _) => check_words(heard, owner, "{reply}\n{held_notice}")
  }
}

// Checks that each text begins with any name that was held back, and returns the rest.
fn Referee.release_names(edit self, heard: Heard) -> Heard {
  var rest = heard
  for owner in 0..2 {
    name = @held[owner].take() else continue
    @names[owner] = name
    rest[1 - owner] = heard[1 - owner].strip_prefix("Your friend is now called {name}.\n")
      else panic("no new name in:\n{heard[1 - owner]}")
  }

  rest
}

pub fn Referee.leave(edit self, leaver: Int, friend_hears: Str) {
  @away = leaver
  @requests[leaver] = none
  expect friend_hears.starts_with("{called(@names, leaver)} has left.\n")
    and friend_hears.count("\n") == 2
}

// Both players have left, and `returner` will be the first to come back.
pub fn Referee.desert(edit self, returner: Int) {
  @away = 1 - returner
  @requests = [none, none]
}

pub fn Referee.come_back(edit self, returner: Int, heard: Heard, brought: Text? = none) {
  if brought is some(name) { @take_name(returner, name) }
  expect heard[returner].contains(held_notice) == (@held[returner] is not none)
  if @away == returner { @away = none }
  @requests[returner] = none
  friend = @names[1 - returner] else "your friend"
  expect heard[returner].contains("You have joined {friend}.") == (@away is none)
  expect heard[1 - returner].starts_with("{called(@names, returner)} is here.\nLevel: ")
    == (@away is none)
  expect heard[returner].contains("Waiting for your friend, who") == (@away is not none)
  for reader, text in heard {
    // A new connection knows nothing, so it's told of a request just if one is open.
    request = if reader == returner { @requests[1 - returner] } else { none }
    expect text.contains("wants new mazes") == (request is not none)
    if request is some(tier) {
      expect text.contains("\n{@request_notice(1 - returner, tier)}\n")
    }

    if @away == reader { continue }
    expect below_legend(text) == if reader == returner { @round.recap(reader, @names) } else { "" }
    @round.check_opening(reader, text, @names)
  }
}
