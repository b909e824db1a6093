// Whole games.
import tasks
import server/scenarios
import ../main { with_server }
import ../referee { Tier }
import ./client { receive, send }
import ./friends { Event, Friends, play_out }

type Events = List<Event> where it.size <= 24

test "two friends escape twice, and another room hears nothing of it" with scenarios {
  with_server(() => {
    _ = Friends(connections: ["cat", "dan"])
    var friends = Friends()
    for heard in friends.escape() {
      expect heard.count("You both escaped") == 1 and heard.contains("You matched it!")
    }

    for asker in 0..2 { friends.play(:again(asker)) }
    for heard in friends.escape() { expect heard.contains("You matched it!") }
    expect receive("cat") == "" and receive("dan") == ""
  })
}

test "players who send everything at once still take turns, and get six messages" with scenarios {
  with_server(() => {
    _ = Friends()
    burst = "say hi\nn\nundo\n".repeat(8)
    replies = simulate(only: [], () => tasks.map(["ann", "bob"], player => send(player, burst)))
    for at, player in ["ann", "bob"] {
      heard = replies[at] + receive(player)
      expect heard.count("Your friend says: hi") == 6 and heard.count("no messages left") == 2

      var is_own_turn = player == "ann"
      for line in heard.lines() {
        is_move = line.starts_with("You step") or line.starts_with("Your friend pulls")
        if is_move { expect line.starts_with("You step") == is_own_turn }
        if is_move or line.ends_with("back the last move.") { is_own_turn = not is_own_turn }
      }
    }
  })
}

test "any mix of play, leaving and new mazes agrees with the referee" (events: Events, tier: Tier)
    with scenarios {
  play_out(events, tier)
}
