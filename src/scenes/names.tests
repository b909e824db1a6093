// Giving a name, and when the friend sees it.
import tasks
import server/scenarios { close }
import ../main { with_server }
import ../referee { below_legend }
import ../texts
import ./client { give_name, open_room, receive, send, send_first }
import ./friends { Event, Friends, play_out }

test "players who name themselves before entering are spoken of by name" with scenarios {
  with_server(() => {
    _ = receive("ann")
    expect send("ann", "NAME  Mary Ann ") == "You are now called Mary Ann.\n"
    code = open_room("ann").code
    give_name("zoe", "Zoë")
    guest_sees = send("zoe", "join {code}")
    expect guest_sees.starts_with("You have joined Mary Ann.\n")
    expect guest_sees.ends_with("\n50 moves left. You have 6 messages. Mary Ann's turn.\n")
    host_sees = receive("ann")
    expect host_sees.starts_with("Zoë is here.\n") and host_sees.ends_with(" Your turn.\n")
    expect send("zoe", "n") == "It's Mary Ann's turn.\n"
  })
}

test "a host can be named while waiting, and a guest needs no name" with scenarios {
  with_server(() => {
    code = open_room("ann").code
    for name in ["Anne", "Ann"] {
      expect send("ann", "name {name}") == "You are now called {name}.\n"
    }

    expect send("bob", "join {code}").contains("\nYou have joined Ann.\n")
    expect receive("ann").starts_with("Your friend is here.\n")
    _ = send("ann", "say hello")
    expect receive("bob") == "Ann says: hello\n"
    _ = send("bob", "say hello")
    expect receive("ann") == "Your friend says: hello\n"
  })
}

test "moves, undos and requests are told by name, and names outlast new mazes" with scenarios {
  with_server(() => {
    var friends = Friends(:hard, ["Ann", "Bob"])
    for event in [Event.blunder(:e), :undo(1), :ask(1, :easy), :again(0)] { friends.play(event) }
    expect send("bob", "look").ends_with("\n40 moves left. You have 8 messages. Ann's turn.\n")
  })
}

test "a name stays with its seat while its player is away" with scenarios {
  with_server(() => {
    var friends = Friends(names: ["Ann", "Bob"])
    friends.say(0, "wait")
    friends.say(1, "ok")
    expect friends.hear(1, "quit")[0] == "Bob has left.\n{texts.paused(friends.code)}"
    heard = friends.hear(1, friends.key_line(1))
    expect heard[0].starts_with("Bob is here.\n")
    expect below_legend(heard[1]) == "Messages so far:\n  Ann: wait\n  You: ok\n"
  })
}

test "a name comes in only with the seat's key" with scenarios {
  with_server(() => {
    var friends = Friends(:easy, ["Ann", "Bob"])
    friends.play(:finish)
    friends.quit(1)
    give_name("eve", "Eve")
    expect send("eve", "join {friends.code} AAAA-AAA0") == texts.no_seat
    expect receive("ann") == ""

    give_name("bob", "Robert")
    expect send("bob", "join {friends.code}") == texts.no_seat
    expect send("bob", friends.key_line(1)).starts_with("You have joined Ann.\n")
    expect receive("ann").starts_with("Robert is here.\n")
  })
}

test "a name stays held back while the room is empty, and is shown with new mazes" with scenarios {
  with_server(() => {
    var friends = Friends()
    expect friends.hear(1, "name Bob") == ["", "You are now called Bob.\n{texts.held_notice}"]
    for player in friends.connections { close(player) }
    expect not send("ann", friends.key_line(0)).contains("Bob")
    expect send_first("bob", friends.key_line(1))
      .starts_with("You have joined your friend.\n{texts.held_notice}")
    expect receive("ann").starts_with("Your friend is here.\n")

    friends.play(:again(0))
    expect friends.hear(1, "again")[0]
      .starts_with("Your friend is now called Bob.\nLevel: normal.\n")
  })
}

test "after the escape a new name is passed on once, and the request and the record stand"
    with scenarios {
  with_server(() => {
    var friends = Friends(:easy, ["Ann", "Bob"])
    for event in [Event.finish, :ask(1, :hard)] { friends.play(event) }
    reply = "You are now called Rob.\n"
    expect friends.hear(1, "name Rob") == ["Your friend is now called Rob.\n", reply]
    expect friends.hear(1, "name Rob") == ["", reply]
    expect friends.hear(0, "again").all(text => text.starts_with("Level: hard.\n"))
    expect send("ann", "score").starts_with("easy: 1 escaped, 0 given up, 3 stars\n")
    expect friends.hear(1, "say hi")[0] == "Rob says: hi\n"
  })
}

test "a new name agrees with the referee, whenever and however it's given" with scenarios {
  before = each(Event.step(0, :e), Event.blunder(:n), Event.finish)
  absence = each(Event.look(0), Event.leave(0))
  naming = each(Event.rename(1, :hint), Event.return_as(1, :hint))
  play_out(
    [:say(1, :plain), before, :ask(1, :easy), absence, naming, :rename(1, :too_long)]
      + [:reconnect(0), :again(1), :again(0), :say(1, :plain), :rename(1, :longest), :finish],
    :easy,
  )
}

test "two who name themselves at once each get their own name" with scenarios {
  with_server(() => {
    var friends = Friends(:easy)
    friends.play(:finish)
    players = friends.connections
    replies = simulate(only: [], () => tasks.map(players, own => send(own, "name {own}\nsay hi")))
    for at, own in players {
      friend = players[1 - at]
      heard = replies[at] + receive(own)
      expect heard.lines().filter(line => line.contains(own)) == ["You are now called {own}."]
      expect heard.lines().filter(line => line.contains(friend))
        == ["Your friend is now called {friend}.", "{friend} says: hi"]
    }
  })
}
