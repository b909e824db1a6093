// How long a room is kept once its players have gone.
import tasks
import server/scenarios { close, wait, write_bytes }
import ../main { with_server }
import ../model { picture_lines }
import ../texts { key_in, key_line }
import ./client { NewRoom, open_room, receive, send, send_first }
import ./friends { Friends, Player }

// A pause is a number of 25-minute spells, so it never ends close to one of the server's deadlines.
type Spells = Int where 1 <= it <= 5
type Errand = hang_up(Player) | quit(Player) | come_back(Player) | pause(Spells)
type Errands = List<Errand> where it.size <= 16

// Where a player is, and the minute at which they last typed or left.
type Presence = here(Int) | cut_off(Int) | quit(Int)

// A model of how long a room lasts. Until the guest first comes, they have no key, and count as
// having quit.
data Attendance {
  code: Text,
  keys: [Text; 2],
  players: [Presence; 2] = [:here(0), :quit(0)],
  minute: Int = 0,
  connections: [Text; 2] = ["ann", "bob"],
}

fn Attendance.is_kept(self) -> Bool {
  match (@players[0], @players[1]) {
    (:here(_), _) | (_, :here(_)) => true
    (:quit(_), :quit(_)) => false
    (:cut_off(one) | :quit(one), :cut_off(other) | :quit(other)) => @minute < max(one, other) + 120
  }
}

// Has the errand run on the server, and checks whether a key lets its player in.
fn Attendance.follow(edit self, errand: Errand) {
  match errand {
    :hang_up(player) => if @players[player] is :here(_) {
      close(@connections[player])
      @players[player] = :cut_off(@minute)
    }
    :quit(player) => if @players[player] is :here(_) {
      expect send(@connections[player], "quit").ends_with("Goodbye.\n")
      @players[player] = :quit(@minute)
    }
    :come_back(player) => {
      @connections[player].add("-again")
      reply = send_first(@connections[player], key_line(@code, @keys[player]))
      if not @is_kept() {
        expect reply == texts.no_seat
        return
      }

      if @keys[player].is_empty() { @keys[player] = key_in(reply) }
      waiting = if @keys[1].is_empty() { texts.invitation(@code) } else { texts.paused(@code) }
      expect reply.starts_with(
        if @players[1 - player] is :here(_) { "You have joined" } else { waiting }
      )
      @players[player] = :here(@minute)
    }
    :pause(spells) => {
      wait(25m * spells)
      @minute += 25 * spells
      for edit presence in @players {
        if presence is :here(typed) and typed + 60 < @minute { presence = :cut_off(typed + 60) }
      }
    }
  }
}

test "a seat is freed when its player goes, and a room when both have quit" with scenarios {
  with_server(() => {
    friends = Friends()
    close("ann")
    expect receive("bob") == "Your friend has left.\n{texts.paused(friends.code)}"
    expect send("ann", friends.key_line(0)).contains("You have joined")

    for player in friends.connections { expect write_bytes(player, "quit\n", 1s).is_closed() }
    expect send("eve", "join {friends.code}").ends_with(texts.no_seat)
    expect send("ann", friends.key_line(0)).ends_with(texts.no_seat)
  })
}

test "a room ends at once if all of its players quit" with scenarios {
  with_server(() => {
    var friends = Friends(:easy)
    friends.quit(1)
    expect send("ann", "quit") == "Goodbye.\n"
    for player in 0..2 {
      expect send("eve", friends.key_line(player)).ends_with(texts.no_seat)
    }

    code = open_room("cat").code
    expect send("cat", "quit") == "Goodbye.\n"
    expect send("eve", "join {code}") == texts.no_seat
  })
}

test "a room is kept if one player is cut off and the other quits" with scenarios {
  first = each(0..2)
  with_server(() => {
    var friends = Friends(:easy)
    friends.leave(1)
    expect send("ann", "quit") == "Goodbye.\n"
    expect send_first("eve", "join {friends.code}") == texts.no_seat
    expect send_first("first", friends.key_line(first)).starts_with(texts.paused(friends.code))
    expect send_first("second", friends.key_line(1 - first)).starts_with("You have joined")
  })
}

test "a game is kept for a host who was cut off before it began, until they quit too"
    with scenarios {
  with_server(() => {
    NewRoom { code, key } = open_room("ann")
    close("ann")
    bobs_key = key_in(send("bob", "join {code}"))
    expect send("bob", "quit") == "Goodbye.\n"
    expect send_first("eve", "join {code}") == texts.no_seat

    ann_sees = send_first("ann", key_line(code, key))
    expect ann_sees.starts_with(texts.paused(code)) and picture_lines(ann_sees).size == 11
    expect ann_sees.ends_with("\n50 moves left. You have 6 messages. Your turn.\n")

    expect send("ann", "quit") == "Goodbye.\n"
    for tried in [key, bobs_key] { expect send("eve", key_line(code, tried)) == texts.no_seat }
  })
}

test "a room is kept for two hours from when it last emptied" with scenarios {
  with_server(() => {
    friends = Friends(:easy)
    wait(60m)
    for player in friends.connections { expect receive(player).ends_with(texts.silent_too_long) }

    for player in 0..2 {
      wait(90m)
      expect send_first("returner", friends.key_line(player))
        .starts_with(texts.paused(friends.code))
      close("returner")
    }

    wait(121m)
    for player in 0..2 {
      expect send("eve", friends.key_line(player)).ends_with(texts.no_seat)
    }
  })
}

test "a key that's used as the last player quits opens the room, or finds it ended" with scenarios {
  with_server(() => {
    var friends = Friends(:easy)
    friends.quit(1)
    _ = receive("bob-again")
    typed: List<(Text, Text)> = [("ann", "quit"), ("bob-again", friends.key_line(1))]
    replies = simulate(only: [], () => tasks.map(typed, ((player, line)) => send(player, line)))
    expect send_first("ann-again", friends.key_line(0))
      .starts_with(if replies[1] == texts.no_seat { texts.no_seat } else { "You have joined" })
  })
}

test "however its players come and go, a room opens to their keys just while it's to be kept" (
  guest_comes_first: Bool,
  errands: Errands,
) with scenarios {
  with_server(() => {
    NewRoom { code, key } = open_room("ann", "new easy")
    var model = Attendance { code, keys: [key, ""] }
    if guest_comes_first { model.follow(:come_back(1)) }
    for errand in errands + [:come_back(0), :come_back(1)] { model.follow(errand) }
    expect send_first("eve", "join {code}") == texts.no_seat
  })
}
