// Who gets a seat, by a code or by a key.
import fake_net
import net
import tasks
import server/scenarios { close, wait }
import ../main { with_server }
import ../model { picture_lines }
import ../texts { key_in, key_line }
import ./client { NewRoom, open_room, receive, send, send_first }
import ./friends { Friends, play_out }

// A scene's named connections have no address, so nothing limits their wrong codes.
fn connect_from(address: Str) -> net.Conn {
  fake_net.at(address)
  net.connect("127.0.0.1", 8090)
}

// Like `send`, on such a connection.
fn ask(client: net.Conn, line: Str) -> Text {
  client.add("{line}\n".bytes)
  wait(100ms)
  (client.next() else panic("the server hung up")).utf8_lossy()
}

test "a friend joins by the room's code, and a third player can't" with scenarios {
  with_server(() => {
    expect receive("ann").starts_with("THE MIRROR ESCAPE\n")
    code = open_room("ann").code
    expect send("bob", "join AAAA-AAA0").ends_with(texts.no_seat)
    expect send("bob", "JOIN {code.lower_ascii()}\r").starts_with("You have joined your friend.\n")
    expect receive("ann").starts_with("Your friend is here.\n")
    expect send("eve", "join {code}").ends_with(texts.no_seat)
    expect send("ann", "new") == "You're in a room already.\n"
  })
}

test "of several players who join at once, one gets the seat" with scenarios {
  with_server(() => {
    code = open_room("ann").code
    for i in 0..3 { _ = receive("guest-{i}") }
    replies = simulate(only: [], () => tasks.map_index(3, i => send("guest-{i}", "join {code}")))
    expect replies.count(reply => reply.starts_with("You have joined")) == 1
    expect replies.count(reply => reply == texts.no_seat) == 2
  })
}

test "a waiting host can't ask for new mazes, or join on the same connection" with scenarios {
  with_server(() => {
    NewRoom { code, key } = open_room("ann")
    expect send("ann", "again hard") == texts.invitation(code)
    expect send("ann", key_line(code, key)) == "You're in a room already.\n"
    opening = send("bob", "join {code}")
    expect opening.contains("\nLevel: normal.\n") and not opening.contains("wants new mazes")
  })
}

test "a code and a key work without their hyphens, or with spaces for them" with scenarios {
  with_server(() => {
    code = open_room("ann").code
    opening = send_first("bob", "join {code.replace("-", "").lower_ascii()}")
    expect opening.starts_with("You have joined your friend.\n")

    both = "{code} {key_in(opening)}"
    for at, typed in [both.replace("-", " "), both.replace("-", "").lower_ascii()] {
      expect picture_lines(send_first("bob-{at}", "join {typed}")) == picture_lines(opening)
    }
  })
}

test "no two codes or keys are alike, and a key is no use in another room" with scenarios {
  with_server(() => {
    (ours, theirs) = (Friends(), Friends(connections: ["cat", "dan"]))
    secrets = [ours.code, ours.key(0), ours.key(1), theirs.code, theirs.key(0), theirs.key(1)]
    expect Set.of(secrets).size == 6
    close("bob")
    expect send("eve", key_line(ours.code, theirs.key(1))).ends_with(texts.no_seat)
  })
}

test "a player can't take their friend's empty seat with anything they know" with scenarios {
  (spy, friend) = each((0, 1), (1, 0))
  with_server(() => {
    friends = Friends()
    Friends { code, connections, openings, .. } = friends
    close(connections[friend])
    expect not (openings[spy] + receive(connections[spy])).contains(friends.key(friend))

    _ = receive("second")
    for guess in ["", code] {
      expect send("second", key_line(code, guess)) == texts.no_seat
    }

    expect receive(connections[spy]) == ""
    expect picture_lines(send("second", friends.key_line(spy))) == picture_lines(openings[spy])
    expect picture_lines(send(connections[friend], friends.key_line(friend)))
      == picture_lines(openings[friend])
  })
}

test "of several who try for an empty seat at once, one with its key keeps it" with scenarios {
  with_server(() => {
    friends = Friends()
    lines = [friends.key_line(0), friends.key_line(1), friends.key_line(1)]
    close("bob")
    for i in 0..3 { _ = receive("guest-{i}") }
    replies = simulate(only: [], () => tasks.map_index(3, i => send("guest-{i}", lines[i])))
    heard = List.filled_by(3, i => replies[i] + receive("guest-{i}"))
    expect Set.of(picture_lines(heard[0])) == Set.of(picture_lines(friends.openings[0]))
    expect heard.count(text => text.contains(texts.replaced)) == 1

    keeper = if heard[1].contains(texts.replaced) { 2 } else { 1 }
    expect heard[keeper].starts_with("You have joined")
    _ = send("guest-0", "say hi")
    expect receive("guest-{keeper}") == "Your friend says: hi\n"
  })
}

test "a key still opens the same seat after new mazes" with scenarios {
  play_out([:again(0), :again(1), :reconnect(each(0..2))])
}

test "after 30 wrong codes a public address has to wait, even with the right one" with scenarios {
  must_wait = "Too many wrong codes. Try again later.\n"
  with_server(() => {
    (anns_code, cats_code) = (open_room("ann").code, open_room("cat").code)
    guesser = connect_from(fake_net.nth_address(1))  // The odd ones are public.
    expect ask(guesser, "join AAAA-AAA0\n".repeat(30) + "join {anns_code}")
      .ends_with(texts.no_seat.repeat(30) + must_wait)

    // A new connection doesn't start the count again, and another address has its own.
    same_guesser = connect_from(fake_net.nth_address(1))
    expect ask(same_guesser, "join {anns_code}").ends_with(must_wait)
    stranger = connect_from(fake_net.nth_address(3))
    expect ask(stranger, "join {cats_code}").contains("You have joined")
    expect receive("ann") == ""

    wait(2s)
    expect ask(guesser, "join {anns_code}").starts_with("You have joined")
  })
}
