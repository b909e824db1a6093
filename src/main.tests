// These tests run the real main on a simulated network and clock.
import server/scenarios { checkpoint, close, send_sigterm, wait, write_bytes }
import ./scenes/client { give_name, open_room, receive, send, send_bytes }
import ./scenes/friends { Friends }
import ./texts

pub fn with_server(scenario: fn()) {
  scenarios.run(main, settings: ["--listen", "127.0.0.1:8090"], scenario)
}

test "a slip doesn't end the connection, in a room or outside one" with scenarios {
  is_in_room = each(false, true)
  with_server(() => {
    if is_in_room { _ = open_room("ann") } else { _ = receive("ann") }
    expect send("ann", "dance").starts_with("That isn't a command.")
    expect send("ann", "help").contains("send one of your messages, of up to 120 characters")
    expect send("ann", "  ") == ""
    expect send("ann", "help".pad_end(1024)).contains("send one of your")
    expect send("ann", "help".pad_end(1025)) == texts.line_too_long
    expect send("ann", "x".repeat(5000)) == texts.line_too_long
    expect send("ann", "quit") == "Goodbye.\n"
  })
}

test "a web page can't post its way into a room" with scenarios {
  with_server(() => {
    _ = receive("browser")
    reply = write_bytes("browser", "POST / HTTP/1.1\r\nHost: x\r\n\r\nnew\n", 1s)
    expect reply.is_closed()
    expect not reply.bytes().contains("Waiting")
  })
}

test "a player may be silent for up to an hour" with scenarios {
  with_server(() => {
    _ = open_room("ann")
    wait(59m)
    expect receive("ann") == ""
    wait(1m)
    expect receive("ann") == texts.silent_too_long
  })
}

// Has ann and bob escape, so that talk is free, and has her send more than he has room for.
fn flood_bob() {
  var friends = Friends()
  friends.play(:finish)
  for _ in 0..6 {
    expect send("ann", "say {"🪞".repeat(120)}\n".repeat(80))
      == "Sent. You can talk freely now.\n".repeat(80)
  }
}

test "a player who has fallen too far behind is disconnected" with scenarios {
  with_server(() => {
    flood_bob()
    backlog = write_bytes("bob", "", 1s)
    expect backlog.bytes().ends_with("You fell too far behind. Goodbye.\n") and backlog.is_closed()
    expect receive("ann").starts_with("Your friend has left.")
  })
}

test "a player who reads nothing is disconnected after a minute" with scenarios {
  with_server(() => {
    flood_bob()
    wait(55s)
    expect receive("ann") == ""
    wait(10s)
    expect receive("ann").starts_with("Your friend has left.")
  })
}

test "a shutdown tells the players, and doesn't wait for them" with scenarios {
  with_server(() => {
    _ = open_room("ann")
    since = checkpoint()
    send_sigterm()
    expect since.exit_codes() == [0]
    expect checkpoint().at - since.at < 1000
    expect receive("ann") == "The server is shutting down. Goodbye.\n"
  })
}

test "the help explains levels, stars and the score, in 80 columns" with scenarios {
  with_server(() => {
    text = send("ann", "help")
    expect text.contains("""
          Level    Shortest escape   Moves   Messages each
          easy     7 to 11           40      8
          normal   12 to 18          50      6
          hard     20 to 26          55      4

        """)
    expect text.replace("\n", " ").contains(
      "3 stars with no undo and at most 10 moves more than the shortest, or else 2 with at most 3 undos"
    )
    expect text.contains("\n  score ") and text.lines().all(line => line.size <= 80)
  })
}

test "a name that's missing, too long or unsafe changes nothing" with scenarios {
  with_server(() => {
    give_name("ann", "é".repeat(20))
    give_name("ann", "Ann")
    for line in ["name", "name {"x".repeat(21)}", "name A{Char(27)}[2J"] {
      expect send("ann", line) == texts.invalid_name
    }

    expect send("bob", "join {open_room("ann").code}").contains("\nYou have joined Ann.\n")
  })
}

test "the welcome and the help mention `name`" with scenarios {
  with_server(() => {
    expect receive("ann").contains(`"name NAME"`)
    expect send("ann", "help").contains("\n  name NAME ")
  })
}

test "the help gives the hour of silence, and the two that a room is kept for" with scenarios {
  with_server(() => {
    text = send("ann", "help")
    expect text.contains("an hour of silence") and text.contains("two hours")
  })
}

test "a name that shows nothing is refused, and one in another script isn't" with scenarios {
  is_in_room = each(false, true)
  with_server(() => {
    if is_in_room { _ = open_room("ann") } else { _ = receive("ann") }
    for name in ["\u{a0}", "\u{200b}", "\u{a0}\u{200b}"] {
      expect send("ann", "name {name}") == texts.invalid_name
    }

    for name in ["李明", "👨\u{200d}👩\u{200d}👧"] { give_name("ann", name) }
  })
}

test "an accent that comes as a separate mark doesn't count as a character" with scenarios {
  with_server(() => {
    _ = Friends()
    expect send("bob", "say {"e\u{301}".repeat(121)}") == texts.message_too_long
    expect send("bob", "say {"e\u{301}".repeat(120)}") == "Sent. You have 5 messages.\n"
    expect receive("ann") == "Your friend says: {"e\u{301}".repeat(120)}\n"

    name = "Nguye\u{302}\u{303}n Thi\u{323} Hu\u{31b}o\u{31b}ng"
    expect send("bob", "name {name}").starts_with("You are now called {name}.\n")
  })
}

test "an empty message, or text in Latin-1, is refused for that reason and at no cost"
    with scenarios {
  with_server(() => {
    _ = Friends()
    expect send("bob", "say") == "Not sent: a message can't be empty.\n"
    expect send_bytes("bob", "say caf", [0xe9]) == "Not sent: a message must be in UTF-8.\n"
    expect send_bytes("bob", "name Zo", [0xeb]) == "A name must be in UTF-8.\n"
    expect receive("ann") == ""
    expect send("bob", "say hi") == "Sent. You have 5 messages.\n"
  })
}

type Situation = outside | waiting | playing | paused | out_of_messages | escaped

// Puts ann there, and bob too if she has a game.
fn arrange(situation: Situation) {
  if situation is :outside | :waiting {
    if situation is :waiting { _ = open_room("ann") } else { _ = receive("ann") }
    return
  }

  var friends = Friends()
  match situation {
    :paused => close("bob")
    :out_of_messages => _ = send("ann", "say hi\n".repeat(6))
    :escaped => friends.play(:finish)
    else => {}
  }

  for player in friends.connections { _ = receive(player) }
}

type Scribble = List<u8> where it.size <= 40

test "whatever follows `say` or `name`, the answer is about that, wherever the player is" (
  situation: Situation,
  scribbles: [Scribble; 3],
) with scenarios {
  with_server(() => {
    arrange(situation)
    is_with_friend = situation is :playing | :out_of_messages | :escaped
    usual = if is_with_friend { none } else { send("ann", "say hi") }
    before = send("ann", "look")
    drawn = scribbles.map(scribble => scribble.filter(byte => byte != '\n'))
    for typed in drawn + [[], [' ', '\t', '\r'], [0xe9]] {
      is_utf8 = typed.utf8() is not none
      expect (send_bytes("ann", "name ", typed) == "A name must be in UTF-8.\n") == not is_utf8
      if situation is :escaped { _ = receive("bob") }

      // A message that gets past these two checks is the referee's to judge.
      if is_utf8 and not typed.trim().is_empty() { continue }
      reason = if is_utf8 { "can't be empty" } else { "must be in UTF-8" }
      expect send_bytes("ann", "SAY ", typed) == (usual else "Not sent: a message {reason}.\n")
      if is_with_friend { expect receive("bob") == "" }
    }

    expect send("ann", "look") == before
  })
}
