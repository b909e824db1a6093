// A scene runs the real main on a simulated network and clock. These are about the help and the
// connection itself, and scenes/ has a file for each other subject.
import server/scenarios { checkpoint, send_sigterm, wait, write_bytes }
import ./scenes/client { open_room, receive, send }
import ./scenes/friends { Friends }
import ./texts

pub fn with_server(scenario: fn()) {
  scenarios.run(main, settings: ["--listen", "127.0.0.1:8090"], scenario)
}

// Has ann and bob escape, so that talk is free, and has her send more than he has room for.
fn flood_bob() {
  var friends = Friends()
  friends.play(:finish)
  for _ in 0..6 {
    expect send("ann", "say {"🪞".repeat(120)}\n".repeat(80))
      == "Sent. You can talk freely now.\n".repeat(80)
  }
}

test "the help explains levels, stars and the score, in 80 columns" with scenarios {
  with_server(() => {
    text = send("ann", "help")
    expect text.contains("""
          Level    Shortest escape   Moves   Messages each
          easy     7 to 11           40      8
          normal   12 to 18          50      6
          hard     20 to 26          55      4

        """)
    expect text.replace("\n", " ").contains(
      "3 stars with no undo and at most 10 moves more than the shortest, or else 2 with at most 3 undos"
    )
    expect text.contains("\n  score ") and text.lines().all(line => line.size <= 80)
  })
}

test "the welcome and the help mention `name`" with scenarios {
  with_server(() => {
    expect receive("ann").contains(`"name NAME"`)
    expect send("ann", "help").contains("\n  name NAME ")
  })
}

test "the help gives the hour of silence, and the two that a room is kept for" with scenarios {
  with_server(() => {
    text = send("ann", "help")
    expect text.contains("an hour of silence") and text.contains("two hours")
  })
}

test "a web page can't post its way into a room" with scenarios {
  with_server(() => {
    _ = receive("browser")
    reply = write_bytes("browser", "POST / HTTP/1.1\r\nHost: x\r\n\r\nnew\n", 1s)
    expect reply.is_closed()
    expect not reply.bytes().contains("Waiting")
  })
}

test "a player may be silent for up to an hour" with scenarios {
  with_server(() => {
    _ = open_room("ann")
    wait(59m)
    expect receive("ann") == ""
    wait(1m)
    expect receive("ann") == texts.silent_too_long
  })
}

test "a player who has fallen too far behind is disconnected" with scenarios {
  with_server(() => {
    flood_bob()
    backlog = write_bytes("bob", "", 1s)
    expect backlog.bytes().ends_with("You fell too far behind. Goodbye.\n") and backlog.is_closed()
    expect receive("ann").starts_with("Your friend has left.")
  })
}

test "a player who reads nothing is disconnected after a minute" with scenarios {
  with_server(() => {
    flood_bob()
    wait(55s)
    expect receive("ann") == ""
    wait(10s)
    expect receive("ann").starts_with("Your friend has left.")
  })
}

test "a shutdown tells the players, and doesn't wait for them" with scenarios {
  with_server(() => {
    _ = open_room("ann")
    since = checkpoint()
    send_sigterm()
    expect since.exit_codes() == [0]
    expect checkpoint().at - since.at < 1000
    expect receive("ann") == "The server is shutting down. Goodbye.\n"
  })
}
