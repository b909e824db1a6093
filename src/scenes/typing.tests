// Which lines, names and messages are refused, and for what reason.
import server/scenarios { close }
import ../main { with_server }
import ../texts
import ./client { give_name, open_room, receive, send, send_bytes, send_first }
import ./friends { Friends }

type Situation = outside | waiting | playing | paused | out_of_messages | escaped

// Puts ann there, and bob too if she has a game.
fn arrange(situation: Situation) {
  if situation is :outside | :waiting {
    if situation is :waiting { _ = open_room("ann") } else { _ = receive("ann") }
    return
  }

  var friends = Friends()
  match situation {
    :paused => close("bob")
    :out_of_messages => _ = send("ann", "say hi\n".repeat(6))
    :escaped => friends.play(:finish)
    else => {}
  }

  for player in friends.connections { _ = receive(player) }
}

type Scribble = List<u8> where it.size <= 40

test "a slip doesn't end the connection, in a room or outside one" with scenarios {
  is_in_room = each(false, true)
  with_server(() => {
    if is_in_room { _ = open_room("ann") } else { _ = receive("ann") }
    expect send("ann", "dance").starts_with("That isn't a command.")
    expect send("ann", "help").contains("send one of your messages, of up to 120 characters")
    expect send("ann", "  ") == ""
    expect send("ann", "help".pad_end(1024)).contains("send one of your")
    expect send("ann", "help".pad_end(1025)) == texts.line_too_long
    expect send("ann", "x".repeat(5000)) == texts.line_too_long
    expect send("ann", "quit") == "Goodbye.\n"
  })
}

test "a known word isn't a command with too little, too much or Latin-1 after it" with scenarios {
  refusal = "That isn't a command. Try \"help\".\n"
  with_server(() => {
    expect send_first("ann", "join") == refusal
    expect send("ann", "look around") == refusal
    expect send_bytes("ann", "new ", [0xe9]) == refusal
    expect send("ann", "join -") == texts.no_seat
  })
}

test "a name that's missing, too long or unsafe changes nothing" with scenarios {
  with_server(() => {
    give_name("ann", "é".repeat(20))
    give_name("ann", "Ann")
    for line in ["name", "name {"x".repeat(21)}", "name A{Char(27)}[2J"] {
      expect send("ann", line) == texts.invalid_name
    }

    expect send("bob", "join {open_room("ann").code}").contains("\nYou have joined Ann.\n")
  })
}

test "a name that shows nothing is refused, and one in another script isn't" with scenarios {
  is_in_room = each(false, true)
  with_server(() => {
    if is_in_room { _ = open_room("ann") } else { _ = receive("ann") }
    for name in ["\u{a0}", "\u{200b}", "\u{a0}\u{200b}"] {
      expect send("ann", "name {name}") == texts.invalid_name
    }

    for name in ["李明", "👨\u{200d}👩\u{200d}👧"] { give_name("ann", name) }
  })
}

test "an accent that comes as a separate mark doesn't count as a character" with scenarios {
  with_server(() => {
    _ = Friends()
    expect send("bob", "say {"e\u{301}".repeat(121)}") == texts.message_too_long
    expect send("bob", "say {"e\u{301}".repeat(120)}") == "Sent. You have 5 messages.\n"
    expect receive("ann") == "Your friend says: {"e\u{301}".repeat(120)}\n"

    name = "Nguye\u{302}\u{303}n Thi\u{323} Hu\u{31b}o\u{31b}ng"
    expect send("bob", "name {name}").starts_with("You are now called {name}.\n")
  })
}

test "a message that has few enough characters can still be too long a line" with scenarios {
  syllable = "\u{1112}\u{1161}\u{11ab}"  // one character in nine bytes
  with_server(() => {
    friends = Friends()
    expect friends.hear(0, "say {syllable.repeat(114)}") == [texts.line_too_long, ""]
    expect friends.hear(0, "say {syllable.repeat(113)}")
      == ["Sent. You have 5 messages.\n", "Your friend says: {syllable.repeat(113)}\n"]
  })
}

test "a message's length is judged first, then its characters, and then the allowance"
    with scenarios {
  with_server(() => {
    var friends = Friends()
    for _ in 0..6 { friends.say(0, "hi") }
    for end in ["", "\u{7}"] {
      expect friends.hear(0, "say {"x".repeat(121)}{end}") == [texts.message_too_long, ""]
    }

    expect friends.hear(0, "say x\u{7}")
      == ["Not sent: a message can't have control characters.\n", ""]
    expect friends.hear(0, "say hi") == [texts.out_of_messages, ""]
  })
}

test "an empty message, or text in Latin-1, is refused for that reason and at no cost"
    with scenarios {
  with_server(() => {
    _ = Friends()
    expect send("bob", "say") == "Not sent: a message can't be empty.\n"
    expect send_bytes("bob", "say caf", [0xe9]) == "Not sent: a message must be in UTF-8.\n"
    expect send_bytes("bob", "name Zo", [0xeb]) == "A name must be in UTF-8.\n"
    expect receive("ann") == ""
    expect send("bob", "say hi") == "Sent. You have 5 messages.\n"
  })
}

test "whatever follows `say` or `name`, the answer is about that, wherever the player is" (
  situation: Situation,
  scribbles: [Scribble; 3],
) with scenarios {
  with_server(() => {
    arrange(situation)
    is_with_friend = situation is :playing | :out_of_messages | :escaped
    usual = if is_with_friend { none } else { send("ann", "say hi") }
    before = send("ann", "look")
    drawn = scribbles.map(scribble => scribble.filter(byte => byte != '\n'))
    for typed in drawn + [[], [' ', '\t', '\r'], [0xe9]] {
      is_utf8 = typed.utf8() is not none
      expect (send_bytes("ann", "name ", typed) == "A name must be in UTF-8.\n") == not is_utf8
      if situation is :escaped { _ = receive("bob") }

      // A message that gets past these two checks is the referee's to judge.
      if is_utf8 and not typed.trim().is_empty() { continue }
      reason = if is_utf8 { "can't be empty" } else { "must be in UTF-8" }
      expect send_bytes("ann", "SAY ", typed) == (usual else "Not sent: a message {reason}.\n")
      if is_with_friend { expect receive("bob") == "" }
    }

    expect send("ann", "look") == before
  })
}
