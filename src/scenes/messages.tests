// The list of messages that a player is shown when they come back.
import tasks
import server/scenarios
import ../main { with_server }
import ../referee { below_legend }
import ../texts { key_line }
import ./client { NewRoom, give_name, open_room, receive, send }
import ./friends { Friends }

test "a player who comes back is shown the messages that went to their dead connection"
    with scenarios {
  with_server(() => {
    friends = Friends()
    _ = send("ann", "say stand on plate c")
    expect send("ann", "say then go north twice") == "Sent. You have 4 messages.\n"

    bob_sees = send("bob-again", friends.key_line(1))
    expect bob_sees.contains("""
        open door
        Messages so far:
          Your friend: stand on plate c
          Your friend: then go north twice

        +---+
        """)
    expect bob_sees.contains("You have 6 messages.")
    ann_sees = receive("ann")
    expect ann_sees.contains("You have 4 messages.") and not ann_sees.contains("Messages so far:")
  })
}

test "every return shows each message exactly as it was sent, and as often" with scenarios {
  with_server(() => {
    var friends = Friends()
    friends.say(0, "Go  North")
    for _ in 0..2 { friends.say(1, "ok") }
    for _ in 0..2 {
      friends.quit(0)
      expect friends.rejoin(0)
        == "Messages so far:\n  You: Go  North\n  Your friend: ok\n  Your friend: ok\n"
    }

    expect send("ann", "look").contains("You have 5 messages.")
  })
}

test "messages that were refused leave no list" with scenarios {
  with_server(() => {
    var friends = Friends()
    friends.play(:say(0, :too_long))
    friends.play(:say(0, :unsafe))
    friends.quit(1)
    friends.say(0, "hello")
    expect friends.rejoin(1) == ""
  })
}

test "the list has all twelve messages in order, and not a thirteenth" with scenarios {
  with_server(() => {
    var friends = Friends(), expected = "Messages so far:\n"
    for number in 1..=6 {
      for sender in 0..2 { friends.say(sender, "{number}") }
      expected.add("  Your friend: {number}\n  You: {number}\n")
    }

    friends.say(0, "7")
    expect friends.take_over(1) == expected
  })
}

test "the list outlasts a dead end, an undo and an escape, and has no free talk" with scenarios {
  expected = "Messages so far:\n  Your friend: oops\n"
  with_server(() => {
    var friends = Friends()
    friends.play(:blunder(:n))
    friends.say(1, "oops")
    expect friends.take_over(0) == expected

    friends.play(:undo(0))
    friends.play(:finish)
    expect friends.judge.round.undos == 1 and friends.judge.round.outlook == :escaped
    friends.say(1, "well done")
    expect friends.take_over(0) == expected
  })
}

test "new mazes begin a new list, which is shown even while the friend is away" with scenarios {
  with_server(() => {
    var friends = Friends()
    friends.say(0, "old plan")
    for asker in 0..2 { friends.play(:again(asker)) }
    friends.say(1, "new plan")
    friends.quit(1)
    expect friends.take_over(0) == "Messages so far:\n  Your friend: new plan\n"
  })
}

test "a player who comes back as their friend is talking sees each message once" with scenarios {
  with_server(() => {
    friends = Friends()
    _ = receive("bob-again")
    typed: List<(Text, Text)> = [
      ("ann", "say #1\nsay #2\nsay #3"),
      ("bob-again", friends.key_line(1)),
    ]
    replies = simulate(only: [], () => tasks.map(typed, ((player, line)) => send(player, line)))
    heard = replies[1] + receive("bob-again")
    expect heard.words().filter(word => word.starts_with("#")).join(" ") == "#1 #2 #3"
  })
}

test "a friend whose name reads as \"You\" isn't listed under it" with scenarios {
  (name, listed) = each(
    ("You\u{200b}", "Your friend"),
    ("you", "Your friend"),
    ("\u{a0}You", "Your friend"),
    ("Y\u{200b}ou", "Your friend"),
    ("Young", "Young"),
  )
  with_server(() => {
    NewRoom { code, key } = open_room("ann")
    give_name("bob", name)
    _ = send("bob", "join {code}\nsay go north")
    expect below_legend(send("ann-again", key_line(code, key)))
      == "Messages so far:\n  {listed}: go north\n"
  })
}
