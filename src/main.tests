// These tests run the real main on a simulated network and clock.
import tasks
import server/scenarios { checkpoint, close, send_sigterm, wait, write_bytes }
import ./referee { below_legend }
import ./scenes/client { NewRoom, give_name, open_room, receive, send, send_bytes }
import ./scenes/friends { Event, Friends, play_out }
import ./texts { key_line }

pub fn with_server(scenario: fn()) {
  scenarios.run(main, settings: ["--listen", "127.0.0.1:8090"], scenario)
}

test "a slip doesn't end the connection, in a room or outside one" with scenarios {
  is_in_room = each(false, true)
  with_server(() => {
    if is_in_room { _ = open_room("ann") } else { _ = receive("ann") }
    expect send("ann", "dance").starts_with("That isn't a command.")
    expect send("ann", "help").contains("send one of your messages, of up to 120 characters")
    expect send("ann", "  ") == ""
    expect send("ann", "help".pad_end(1024)).contains("send one of your")
    expect send("ann", "help".pad_end(1025)) == texts.line_too_long
    expect send("ann", "x".repeat(5000)) == texts.line_too_long
    expect send("ann", "quit") == "Goodbye.\n"
  })
}

test "a web page can't post its way into a room" with scenarios {
  with_server(() => {
    _ = receive("browser")
    reply = write_bytes("browser", "POST / HTTP/1.1\r\nHost: x\r\n\r\nnew\n", 1s)
    expect reply.is_closed()
    expect not reply.bytes().contains("Waiting")
  })
}

test "a player may be silent for up to an hour" with scenarios {
  with_server(() => {
    _ = open_room("ann")
    wait(59m)
    expect receive("ann") == ""
    wait(1m)
    expect receive("ann") == texts.silent_too_long
  })
}

// Has ann and bob escape, so that talk is free, and has her send more than he has room for.
fn flood_bob() {
  var friends = Friends()
  friends.play(:finish)
  for _ in 0..6 {
    expect send("ann", "say {"🪞".repeat(120)}\n".repeat(80))
      == "Sent. You can talk freely now.\n".repeat(80)
  }
}

test "a player who has fallen too far behind is disconnected" with scenarios {
  with_server(() => {
    flood_bob()
    backlog = write_bytes("bob", "", 1s)
    expect backlog.bytes().ends_with("You fell too far behind. Goodbye.\n") and backlog.is_closed()
    expect receive("ann").starts_with("Your friend has left.")
  })
}

test "a player who reads nothing is disconnected after a minute" with scenarios {
  with_server(() => {
    flood_bob()
    wait(55s)
    expect receive("ann") == ""
    wait(10s)
    expect receive("ann").starts_with("Your friend has left.")
  })
}

test "a shutdown tells the players, and doesn't wait for them" with scenarios {
  with_server(() => {
    _ = open_room("ann")
    since = checkpoint()
    send_sigterm()
    expect since.exit_codes() == [0]
    expect checkpoint().at - since.at < 1000
    expect receive("ann") == "The server is shutting down. Goodbye.\n"
  })
}

test "a player who comes back is shown the messages that went to their dead connection"
    with scenarios {
  with_server(() => {
    friends = Friends()
    _ = send("ann", "say stand on plate c")
    expect send("ann", "say then go north twice") == "Sent. You have 4 messages.\n"

    bob_sees = send("bob-again", friends.key_line(1))
    expect bob_sees.contains("""
        open door
        Messages so far:
          Your friend: stand on plate c
          Your friend: then go north twice

        +---+
        """)
    expect bob_sees.contains("You have 6 messages.")
    ann_sees = receive("ann")
    expect ann_sees.contains("You have 4 messages.") and not ann_sees.contains("Messages so far:")
  })
}

test "every return shows each message exactly as it was sent, and as often" with scenarios {
  with_server(() => {
    var friends = Friends()
    friends.say(0, "Go  North")
    for _ in 0..2 { friends.say(1, "ok") }
    for _ in 0..2 {
      friends.quit(0)
      expect friends.rejoin(0)
        == "Messages so far:\n  You: Go  North\n  Your friend: ok\n  Your friend: ok\n"
    }

    expect send("ann", "look").contains("You have 5 messages.")
  })
}

test "messages that were refused leave no list" with scenarios {
  with_server(() => {
    var friends = Friends()
    friends.play(:say(0, :too_long))
    friends.play(:say(0, :unsafe))
    friends.quit(1)
    friends.say(0, "hello")
    expect friends.rejoin(1) == ""
  })
}

test "the list has all twelve messages in order, and not a thirteenth" with scenarios {
  with_server(() => {
    var friends = Friends(), expected = "Messages so far:\n"
    for number in 1..=6 {
      for sender in 0..2 { friends.say(sender, "{number}") }
      expected.add("  Your friend: {number}\n  You: {number}\n")
    }

    friends.say(0, "7")
    expect friends.take_over(1) == expected
  })
}

test "the list outlasts a dead end, an undo and an escape, and has no free talk" with scenarios {
  expected = "Messages so far:\n  Your friend: oops\n"
  with_server(() => {
    var friends = Friends()
    friends.play(:blunder(:n))
    friends.say(1, "oops")
    expect friends.take_over(0) == expected

    friends.play(:undo(0))
    friends.play(:finish)
    expect friends.judge.round.undos == 1 and friends.judge.round.outlook == :escaped
    friends.say(1, "well done")
    expect friends.take_over(0) == expected
  })
}

test "new mazes begin a new list, which is shown even while the friend is away" with scenarios {
  with_server(() => {
    var friends = Friends()
    friends.say(0, "old plan")
    for asker in 0..2 { friends.play(:again(asker)) }
    friends.say(1, "new plan")
    friends.quit(1)
    expect friends.take_over(0) == "Messages so far:\n  Your friend: new plan\n"
  })
}

test "a player who comes back as their friend is talking sees each message once" with scenarios {
  with_server(() => {
    friends = Friends()
    _ = receive("bob-again")
    typed: List<(Text, Text)> = [
      ("ann", "say #1\nsay #2\nsay #3"),
      ("bob-again", friends.key_line(1)),
    ]
    replies = simulate(only: [], () => tasks.map(typed, ((player, line)) => send(player, line)))
    heard = replies[1] + receive("bob-again")
    expect heard.words().filter(word => word.starts_with("#")).join(" ") == "#1 #2 #3"
  })
}

test "the help explains levels, stars and the score, in 80 columns" with scenarios {
  with_server(() => {
    text = send("ann", "help")
    expect text.contains("""
          Level    Shortest escape   Moves   Messages each
          easy     7 to 11           40      8
          normal   12 to 18          50      6
          hard     20 to 26          55      4

        """)
    expect text.replace("\n", " ").contains(
      "3 stars with no undo and at most 10 moves more than the shortest, or else 2 with at most 3 undos"
    )
    expect text.contains("\n  score ") and text.lines().all(line => line.size <= 80)
  })
}

test "players who name themselves before entering are spoken of by name" with scenarios {
  with_server(() => {
    _ = receive("ann")
    expect send("ann", "NAME  Mary Ann ") == "You are now called Mary Ann.\n"
    code = open_room("ann").code
    give_name("zoe", "Zoë")
    guest_sees = send("zoe", "join {code}")
    expect guest_sees.starts_with("You have joined Mary Ann.\n")
    expect guest_sees.ends_with("\n50 moves left. You have 6 messages. Mary Ann's turn.\n")
    host_sees = receive("ann")
    expect host_sees.starts_with("Zoë is here.\n") and host_sees.ends_with(" Your turn.\n")
    expect send("zoe", "n") == "It's Mary Ann's turn.\n"
  })
}

test "a name that's missing, too long or unsafe changes nothing" with scenarios {
  with_server(() => {
    give_name("ann", "é".repeat(20))
    give_name("ann", "Ann")
    for line in ["name", "name {"x".repeat(21)}", "name A{Char(27)}[2J"] {
      expect send("ann", line) == texts.invalid_name
    }

    expect send("bob", "join {open_room("ann").code}").contains("\nYou have joined Ann.\n")
  })
}

test "moves, undos and requests are told by name, and names outlast new mazes" with scenarios {
  with_server(() => {
    var friends = Friends(:hard, ["Ann", "Bob"])
    for event in [Event.blunder(:e), :undo(1), :ask(1, :easy), :again(0)] { friends.play(event) }
    expect send("bob", "look").ends_with("\n40 moves left. You have 8 messages. Ann's turn.\n")
  })
}

test "a name stays with its seat while its player is away" with scenarios {
  with_server(() => {
    var friends = Friends(names: ["Ann", "Bob"])
    friends.say(0, "wait")
    friends.say(1, "ok")
    expect friends.hear(1, "quit")[0] == "Bob has left.\n{texts.paused(friends.code)}"
    heard = friends.hear(1, friends.key_line(1))
    expect heard[0].starts_with("Bob is here.\n")
    expect below_legend(heard[1]) == "Messages so far:\n  Ann: wait\n  You: ok\n"
  })
}

test "a name comes in only with the seat's key" with scenarios {
  with_server(() => {
    var friends = Friends(:easy, ["Ann", "Bob"])
    friends.play(:finish)
    friends.quit(1)
    give_name("eve", "Eve")
    expect send("eve", "join {friends.code} AAAA-AAA0") == texts.no_seat
    expect receive("ann") == ""

    give_name("bob", "Robert")
    expect send("bob", "join {friends.code}") == texts.no_seat
    expect send("bob", friends.key_line(1)).starts_with("You have joined Ann.\n")
    expect receive("ann").starts_with("Robert is here.\n")
  })
}

test "a host can be named while waiting, and a guest needs no name" with scenarios {
  with_server(() => {
    code = open_room("ann").code
    for name in ["Anne", "Ann"] {
      expect send("ann", "name {name}") == "You are now called {name}.\n"
    }

    expect send("bob", "join {code}").contains("\nYou have joined Ann.\n")
    expect receive("ann").starts_with("Your friend is here.\n")
    _ = send("ann", "say hello")
    expect receive("bob") == "Ann says: hello\n"
    _ = send("bob", "say hello")
    expect receive("ann") == "Your friend says: hello\n"
  })
}

test "after the escape a new name is passed on once, and the request and the record stand"
    with scenarios {
  with_server(() => {
    var friends = Friends(:easy, ["Ann", "Bob"])
    for event in [Event.finish, :ask(1, :hard)] { friends.play(event) }
    reply = "You are now called Rob.\n"
    expect friends.hear(1, "name Rob") == ["Your friend is now called Rob.\n", reply]
    expect friends.hear(1, "name Rob") == ["", reply]
    expect friends.hear(0, "again").all(text => text.starts_with("Level: hard.\n"))
    expect send("ann", "score").starts_with("easy: 1 escaped, 0 given up, 3 stars\n")
    expect friends.hear(1, "say hi")[0] == "Rob says: hi\n"
  })
}

test "a new name agrees with the referee, whenever and however it's given" with scenarios {
  before = each(Event.step(0, :e), Event.blunder(:n), Event.finish)
  absence = each(Event.look(0), Event.leave(0))
  naming = each(Event.rename(1, :hint), Event.return_as(1, :hint))
  play_out(
    [:say(1, :plain), before, :ask(1, :easy), absence, naming, :rename(1, :too_long)]
      + [:reconnect(0), :again(1), :again(0), :say(1, :plain), :rename(1, :longest), :finish],
    :easy,
  )
}

test "two who name themselves at once each get their own name" with scenarios {
  with_server(() => {
    var friends = Friends(:easy)
    friends.play(:finish)
    players = friends.connections
    replies = simulate(only: [], () => tasks.map(players, own => send(own, "name {own}\nsay hi")))
    for at, own in players {
      friend = players[1 - at]
      heard = replies[at] + receive(own)
      expect heard.lines().filter(line => line.contains(own)) == ["You are now called {own}."]
      expect heard.lines().filter(line => line.contains(friend))
        == ["Your friend is now called {friend}.", "{friend} says: hi"]
    }
  })
}

test "the welcome and the help mention `name`" with scenarios {
  with_server(() => {
    expect receive("ann").contains(`"name NAME"`)
    expect send("ann", "help").contains("\n  name NAME ")
  })
}

test "the help gives the hour of silence, and the two that a room is kept for" with scenarios {
  with_server(() => {
    text = send("ann", "help")
    expect text.contains("an hour of silence") and text.contains("two hours")
  })
}

test "a friend whose name reads as \"You\" isn't listed under it" with scenarios {
  (name, listed) = each(
    ("You\u{200b}", "Your friend"),
    ("you", "Your friend"),
    ("\u{a0}You", "Your friend"),
    ("Y\u{200b}ou", "Your friend"),
    ("Young", "Young"),
  )
  with_server(() => {
    NewRoom { code, key } = open_room("ann")
    give_name("bob", name)
    _ = send("bob", "join {code}\nsay go north")
    expect below_legend(send("ann-again", key_line(code, key)))
      == "Messages so far:\n  {listed}: go north\n"
  })
}

test "a name that shows nothing is refused, and one in another script isn't" with scenarios {
  is_in_room = each(false, true)
  with_server(() => {
    if is_in_room { _ = open_room("ann") } else { _ = receive("ann") }
    for name in ["\u{a0}", "\u{200b}", "\u{a0}\u{200b}"] {
      expect send("ann", "name {name}") == texts.invalid_name
    }

    for name in ["李明", "👨\u{200d}👩\u{200d}👧"] { give_name("ann", name) }
  })
}

test "an accent that comes as a separate mark doesn't count as a character" with scenarios {
  with_server(() => {
    _ = Friends()
    expect send("bob", "say {"e\u{301}".repeat(121)}") == texts.message_too_long
    expect send("bob", "say {"e\u{301}".repeat(120)}") == "Sent. You have 5 messages.\n"
    expect receive("ann") == "Your friend says: {"e\u{301}".repeat(120)}\n"

    name = "Nguye\u{302}\u{303}n Thi\u{323} Hu\u{31b}o\u{31b}ng"
    expect send("bob", "name {name}").starts_with("You are now called {name}.\n")
  })
}

test "an empty message, or text in Latin-1, is refused for that reason and at no cost"
    with scenarios {
  with_server(() => {
    _ = Friends()
    expect send("bob", "say") == "Not sent: a message can't be empty.\n"
    expect send_bytes("bob", "say caf", [0xe9]) == "Not sent: a message must be in UTF-8.\n"
    expect send_bytes("bob", "name Zo", [0xeb]) == "A name must be in UTF-8.\n"
    expect receive("ann") == ""
    expect send("bob", "say hi") == "Sent. You have 5 messages.\n"
  })
}

type Situation = outside | waiting | playing | paused | out_of_messages | escaped

// Puts ann there, and bob too if she has a game.
fn arrange(situation: Situation) {
  if situation is :outside | :waiting {
    if situation is :waiting { _ = open_room("ann") } else { _ = receive("ann") }
    return
  }

  var friends = Friends()
  match situation {
    :paused => close("bob")
    :out_of_messages => _ = send("ann", "say hi\n".repeat(6))
    :escaped => friends.play(:finish)
    else => {}
  }

  for player in friends.connections { _ = receive(player) }
}

type Scribble = List<u8> where it.size <= 40

test "whatever follows `say` or `name`, the answer is about that, wherever the player is" (
  situation: Situation,
  scribbles: [Scribble; 3],
) with scenarios {
  with_server(() => {
    arrange(situation)
    is_with_friend = situation is :playing | :out_of_messages | :escaped
    usual = if is_with_friend { none } else { send("ann", "say hi") }
    before = send("ann", "look")
    drawn = scribbles.map(scribble => scribble.filter(byte => byte != '\n'))
    for typed in drawn + [[], [' ', '\t', '\r'], [0xe9]] {
      is_utf8 = typed.utf8() is not none
      expect (send_bytes("ann", "name ", typed) == "A name must be in UTF-8.\n") == not is_utf8
      if situation is :escaped { _ = receive("bob") }

      // A message that gets past these two checks is the referee's to judge.
      if is_utf8 and not typed.trim().is_empty() { continue }
      reason = if is_utf8 { "can't be empty" } else { "must be in UTF-8" }
      expect send_bytes("ann", "SAY ", typed) == (usual else "Not sent: a message {reason}.\n")
      if is_with_friend { expect receive("bob") == "" }
    }

    expect send("ann", "look") == before
  })
}
