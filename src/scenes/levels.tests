// Picking a level, and agreeing on new mazes.
import server/scenarios
import ../main { with_server }
import ../referee { Tier }
import ../texts
import ./client { open_room, receive, send }
import ./friends { Event, Friends, play_out }

test "a bare `new` opens a normal room, and the welcome mentions the others" with scenarios {
  with_server(() => {
    expect receive("ann").contains(`To pick a level, type "new easy", "new normal" or "new hard".`)
    expect send("bob", "join {open_room("ann").code}").contains("\nLevel: normal.\n")
  })
}

test "an unknown level opens no room, and a known one does in any case" with scenarios {
  with_server(() => {
    _ = receive("ann")
    expect send("ann", "new extreme") == texts.unknown_level
    expect send("ann", "look").starts_with(`First type "new"`)

    expect send("bob", "join {open_room("ann", "NEW Hard").code}").contains("\nLevel: hard.\n")
  })
}

test "an easy room has 40 moves and 8 messages, all shown on coming back" with scenarios {
  with_server(() => {
    var friends = Friends(:easy)
    for player in 0..2 {
      for _ in 0..8 { friends.say(player, "hi") }
      expect send(friends.connections[player], "say hi") == texts.out_of_messages
    }

    friends.quit(1)
    expect send("ann", "score").count(": 0 escaped, 0 given up, 0 stars\n") == 3
    opening = send("bob", friends.key_line(1))
    expect opening.contains("\nLevel: easy.\n") and opening.count(": hi\n") == 16
    expect opening.contains("\n40 moves left. You have 0 messages.")
  })
}

test "a hard room has 55 moves, 4 messages and a trap" with scenarios {
  with_server(() => {
    var friends = Friends(:hard)
    for opening in friends.openings {
      expect opening.contains("\nLevel: hard.\nStand on both exits at once, within 55 moves.")
      expect opening.contains("\n55 moves left. You have 4 messages.")
    }

    for _ in 0..4 { friends.say(0, "hi") }
    expect send("ann", "say hi") == texts.out_of_messages

    trap = friends.judge.round.drawn.trap(55) else panic("the deal has no trap")
    _ = friends.follow(trap)
    expect trap.size <= 12 and send("ann", "look").contains("no way out remains")
    friends.play(:undo(0))
    expect friends.judge.round.route == trap[..trap.size - 1]
  })
}

test "an unknown level changes nothing in a room" with scenarios {
  with_server(() => {
    var friends = Friends()
    friends.play(:ask(0, :easy))
    for line in ["again extreme", "again easy please", "new extreme"] {
      expect friends.hear(1, line) == ["", texts.unknown_level]
    }

    friends.play(:again(1))
    expect friends.judge.round.tier == :easy
  })
}

test "any two requests and an answer agree with the referee, before or after the escape"
    with scenarios {
  before: List<Event> = each([], [:step(0, :e)], [:finish])
  answer = each(Event.again(0), Event.again(1), Event.ask(0, :normal), Event.ask(0, :easy))
  play_out(before + [:ask(0, :easy), :ask(1, each(Tier.all)), answer])
}

test "a request for new mazes lapses when its maker leaves, but not when their friend does"
    with scenarios {
  (asker, leaver) = (each(0..2), each(0..2))
  return_trip = each(Event.reconnect(leaver), Event.take_over(leaver))
  play_out([:step(0, :e), :again(asker), return_trip, :again(1 - asker), :again(asker)])
}

test "a request that was made before the escape gives nothing up after it" with scenarios {
  with_server(() => {
    var friends = Friends()
    drawn = friends.judge.round.drawn
    route = drawn.shortest_route(drawn.players()) else panic("the deal has no escape")
    _ = friends.follow(route[..route.size - 1])
    last_mover = friends.judge.round.turn()
    for event in [Event.ask(1 - last_mover, :hard), :finish, :again(last_mover)] {
      friends.play(event)
    }

    expect friends.judge.round.tier == :hard
    expect send("ann", "score").contains("\nnormal: 1 escaped, 0 given up, 3 stars\n")
  })
}
