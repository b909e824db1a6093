// A slow model of the spec's rules. It knows only the pictures that players are shown, and calls
// none of the program's code.

pub type Spot = (Int, Int)  // a line of a picture, and a column in it
pub type Spots = (Spot, Spot)

pub data Model { left: List<Text>, right: List<Text> }

// The texts may have other lines around their pictures.
pub fn Model.new(left: Str, right: Str) -> Model {
  Model { left: picture_lines(left), right: picture_lines(right) }
}

pub fn picture_lines(text: Str) -> List<Text> {
  var picture = List<Text>()
  for line in text.lines() {
    if line.starts_with("+") or line.starts_with("|") { picture.push(line) }
  }

  picture
}

fn find(picture: [Text], mark: u8) -> Spot {
  for y, line in picture {
    if line.bytes.find(mark) is some(x) { return (y, x / 4 * 4 + 2) }
  }

  panic("the picture lacks a mark")
}

pub fn Model.players(self) -> Spots { (find(@left, '@'), find(@right, '@')) }

pub fn Model.exits(self) -> Spots { (find(@left, 'X'), find(@right, 'X')) }

fn walk(picture: [Text], from: Spot, down: Int, across: Int, friends_floor: u8) -> Spot {
  between = picture[from.0 + down][from.1 + 2 * across]
  is_open = between == ' ' or (between is 'A'..='D' and between.lower_ascii() == friends_floor)
  if is_open { (from.0 + 2 * down, from.1 + 4 * across) } else { from }
}

// `way` is n, s, e or w, as the left player goes.
pub fn Model.after(self, spots: Spots, way: u8) -> Spots {
  (left, right) = spots
  down = if way == 's' { 1 } else if way == 'n' { -1 } else { 0 }
  across = if way == 'e' { 1 } else if way == 'w' { -1 } else { 0 }
  (
    walk(@left, left, down, across, @right[right.0][right.1]),
    walk(@right, right, down, -across, @left[left.0][left.1]),
  )
}

// Returns where a route leads from the start.
pub fn Model.end_of(self, route: Str) -> Spots {
  var spots = @players()
  for way in route.bytes { spots = @after(spots, way) }
  spots
}

// Returns what the left player (0) or the right one (1) should be shown when they stand there.
pub fn Model.picture(self, player: Int, spots: Spots) -> Text {
  (own, theirs) = if player == 0 { spots } else { (spots.1, spots.0) }
  pictures = [@left, @right]
  var lines = pictures[player].map(line => line.replace("@", " "))
  floor = lines[own.0]
  x = if floor[own.1] == ' ' { own.1 } else { own.1 - 1 }
  lines[own.0] = "{floor[..x]}@{floor[x + 1..]}"

  plate = pictures[1 - player][theirs.0][theirs.1]
  if plate is not 'a'..='d' { return lines.join("\n") }
  door = "{Char(plate)}".upper_ascii()
  lines.join("\n").replace("-{door}-", "...").replace(door, ":")
}

fn Model.mark_near(self, player: Int, spots: Spots, down: Int, across: Int) -> Text {
  (y, x) = if player == 0 { spots.0 } else { spots.1 }
  lines = if player == 0 { @left } else { @right }
  "{Char(lines[y + down][x + 2 * across])}"
}

// Returns the mark that a player stands on.
pub fn Model.floor(self, player: Int, spots: Spots) -> Text { @mark_near(player, spots, 0, 0) }

// Returns the mark for the wall, door or gap beside a player. `way` is as that player sees it.
pub fn Model.ahead(self, player: Int, spots: Spots, way: Str) -> Text {
  @mark_near(player, spots, way.count("s") - way.count("n"), way.count("e") - way.count("w"))
}

// Searches forward, breadth first. Returns a letter for each move.
pub fn Model.shortest_route(self, from: Spots) -> Text? {
  exits = @exits()
  var seen = Set.of([from]), queue = Deque<(Spots, Text)>()
  queue.push_back((from, ""))
  loop {
    (spots, route) = try queue.pop_front()
    if spots == exits { return route }
    for way in "nsew".bytes {
      next = @after(spots, way)
      if seen.add(next) { queue.push_back((next, "{route}{Char(way)}")) }
    }
  }
}

// Returns one of the shortest series of moves that leave no way out, if it has at most 12, and none
// of the moves before its last leaves too few of the game's `moves`.
pub fn Model.trap(self, moves: Int) -> Text? {
  var seen = Set.of([@players()]), queue = Deque<Text>()
  queue.push_back("")
  loop {
    route = try queue.pop_front()
    way_out = @shortest_route(@end_of(route)) else return route
    if route.size == 12 or route.size + way_out.size > moves { continue }
    for way in ["n", "s", "e", "w"] {
      if seen.add(@end_of(route + way)) { queue.push_back(route + way) }
    }
  }
}

// Turns the left player's moves into that player's, or back.
pub fn as_seen_by(player: Int, route: Str) -> Text {
  if player == 0 { route } else { route.replace("e", "W").replace("w", "e").lower_ascii() }
}
