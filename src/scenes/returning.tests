// What a player finds when they come back with their key.
import tasks
import server/scenarios { close, wait }
import ../main { with_server }
import ../model { picture_lines }
import ../referee { Referee, below_legend }
import ../texts { key_in, key_line }
import ./client { NewRoom, open_room, receive, send, send_first }
import ./friends { Event, Friends, play_out }

test "a player who loses their connection comes back to the same game" with scenarios {
  with_server(() => {
    friends = Friends()
    _ = send("ann", "e")
    last_seen = receive("bob")
    close("bob")
    expect receive("ann").contains(friends.code)
    expect send("bob", "look").ends_with("First type \"new\", or \"join CODE\".\n")
    seen_again = send("bob", friends.key_line(1))
    expect picture_lines(seen_again) == picture_lines(last_seen)
    expect seen_again.lines().last() == last_seen.lines().last()
  })
}

test "a player comes back though the server never saw their connection die" with scenarios {
  with_server(() => {
    friends = Friends()

    // Bob's network drops, so no close arrives on his old connection.
    seen_again = send_first("bob-again", friends.key_line(1))
    expect seen_again.starts_with("You have joined your friend.\n")
    expect picture_lines(seen_again) == picture_lines(friends.openings[1])
  })
}

test "a player who comes back while their friend is away is told to wait" with scenarios {
  stayer = each(0..2)
  play_out([:leave(1 - stayer), :take_over(stayer), :step(stayer, :n), :finish])
}

test "a dead end, spent messages and a result all outlast a lost connection" with scenarios {
  play_out(
    List.filled(7, Event.say(1, :plain))
      + [
        :blunder(:n),
        :step(0, :s),
        :say(0, :plain),
        :leave(0),
        :undo(1),
        :look(1),
        :undo(0),
        :reconnect(1),
        :say(1, :plain),
      ]
      + [
        :finish,
        :reconnect(0),
        :step(1, :s),
        :undo(1),
        :say(1, :plain),
        :again(1),
        :again(0),
        :finish,
      ]
  )
}

test "a player who comes back after an escape sees the stars and the latest request"
    with scenarios {
  with_server(() => {
    var friends = Friends(:easy)
    for event in [Event.finish, :ask(0, :normal), :ask(0, :hard)] { friends.play(event) }
    friends.quit(1)
    heard = friends.hear(1, friends.key_line(1))
    friends.judge.come_back(1, heard)
    expect heard[1].contains(`Your friend wants new mazes (hard). Type "again" to agree.`)
    expect heard[1].contains("\nStars: 3 of 3.\n")

    friends.play(:again(1))
    expect friends.judge.round.tier == :hard
    expect send("bob", "score").starts_with("easy: 1 escaped, 0 given up, 3 stars\n")

    // Another room has a record of its own.
    _ = Friends(connections: ["cat", "dan"])
    expect send("cat", "score").count(": 0 escaped, 0 given up, 0 stars\n") == 3
  })
}

test "a game, its messages and the record outlast both connections" with scenarios {
  with_server(() => {
    var friends = Friends(:easy, ["Ann", "Bob"])
    for event in [Event.finish, :again(0), :again(1)] { friends.play(event) }
    friends.play(:step(0, :n))
    friends.say(0, "wait")
    last_seen = send("bob", "look")
    for player in friends.connections { close(player) }

    wait(119m)
    bob_sees = send_first("bob", friends.key_line(1))
    expect bob_sees.starts_with(texts.paused(friends.code))
    expect below_legend(bob_sees) == "Messages so far:\n  Ann: wait\n"
    expect bob_sees.ends_with(last_seen)
    expect bob_sees.ends_with("\n39 moves left. You have 8 messages. Your turn.\n")
    expect send("bob", "n") == texts.paused(friends.code)

    expect send_first("ann", friends.key_line(0)).starts_with("You have joined Bob.\n")
    expect receive("bob").starts_with("Ann is here.\n")
    friends.play(:step(1, :n))
    expect send("bob", "score").starts_with("easy: 1 escaped, 0 given up, 3 stars\n")
  })
}

test "whatever state a game is in, it's there when the first player comes back" with scenarios {
  state = each(Event.step(0, :e), Event.blunder(:n), Event.finish)
  before: List<Event> = [:rename(0, :plain), :say(1, :plain), state, :ask(1, :hard)]
  play_out(before + [:desert(each(0..2)), :again(0), :finish], :easy)
}

test "a host who's cut off while waiting can come back, before or after the friend joins"
    with scenarios {
  with_server(() => {
    NewRoom { code, key } = open_room("ann")
    close("ann")
    expect send_first("ann", key_line(code, key)) == texts.invitation(code)
    close("ann")

    bob_sees = send_first("bob", "join {code}")
    expect bob_sees.starts_with(texts.paused(code)) and key_in(bob_sees) != key
    expect not picture_lines(bob_sees).is_empty()
    expect send("bob", "say hi") == texts.paused(code)
    expect send_first("eve", "join {code}") == texts.no_seat

    ann_sees = send_first("ann", key_line(code, key))
    expect ann_sees.ends_with("\n50 moves left. You have 6 messages. Your turn.\n")
    _ = Referee([ann_sees, receive("bob")], :normal)
  })
}

test "a waiting host's key replaces their old connection, and the friend can still join"
    with scenarios {
  with_server(() => {
    NewRoom { code, key } = open_room("ann")
    expect send_first("ann-again", key_line(code, key)) == texts.invitation(code)
    expect receive("ann") == texts.replaced
    expect send_first("bob", "join {code}").starts_with("You have joined your friend.\n")
    expect receive("ann-again").starts_with("Your friend is here.\n{texts.key_notice(code, key)}")
  })
}

test "a host who comes back as the friend joins ends up in the game with them" with scenarios {
  with_server(() => {
    NewRoom { code, key } = open_room("ann", "new easy")
    close("ann")
    for player in ["ann", "bob"] { _ = receive(player) }
    typed: List<(Text, Text)> = [("ann", key_line(code, key)), ("bob", "join {code}")]
    replies = simulate(only: [], () => tasks.map(typed, ((player, line)) => send(player, line)))
    expect key_in(replies[1]) != key
    for player in ["ann", "bob"] { _ = receive(player) }
    expect send("ann", "n").starts_with("You step north")
    expect receive("bob").starts_with("Your friend pulls you north")
  })
}
