// Handles one connection: first at the door, where the player picks a room, and then in that room.
import net
import tasks
import server/auth_throttle
import server/listener
import ./command { Command }
import ./game { max_extra_moves, max_undos }
import ./level { Level }
import ./lobby { Member }
import ./message { max_message_chars }
import ./name { Name, max_name_chars }
import ./story
import ./view { legend }

const max_line_size = 1024

const welcome = """
    THE MIRROR ESCAPE
    You and a friend are trapped in two mazes, and each can see only their own.
    Type "new" to open a room, "join CODE" to join your friend's, or "help".
    To pick a level, type "new easy", "new normal" or "new hard".
    To go by your name, first type "name NAME".
    """

const no_seat = """
    No room with that code has a free seat for you.
    To come back to a game, type "join CODE KEY", with the key that you were given.
    """

fn level_row(level: Level) -> Text {
  shortest = "{level.min_escape} to {level.max_escape}"
  "  {level.name.pad_end(9)}{shortest.pad_end(18)}{"{level.moves}".pad_end(8)}{level.messages}"
}

const help: Text = """
    You and your friend win by standing on both exits at once, within the moves that
    your level allows. You take turns. A step pulls the other player too, with east
    and west swapped. A wall stops only the one who meets it, even on their own
    turn, so bump into walls to get out of step. A door is open while your friend is
    on its plate.

    {legend}

      Level    Shortest escape   Moves   Messages each
    {Level.all.map(level => level_row(level)).join("\n")}

    Hard mazes always have a trap near the start. An escape earns 3 stars with no
    undo and at most {max_extra_moves} moves more than the shortest, or else 2 with at most {max_undos}
    undos, or else 1. Agreeing to new mazes after a step, but before the escape,
    gives the game up and shows the way out.

    You're disconnected after an hour of silence, and can come back with your key.
    An empty room is kept for up to two hours, unless you both left by "quit".

      name NAME     go by a name of up to {max_name_chars} characters. If you give one during a
                    game, your friend sees it once that game is over
      new LEVEL     open a room. Without a level, it's normal
      join CODE     join your friend's room. To come back to a game, add your key
      n s e w       step north (up), south (down), east (right) or west (left)
      say TEXT      send one of your messages, of up to {max_message_chars} characters
      undo          take back a move that made escape impossible
      look          see your maze
      score         see the room's escapes, games given up and stars at each level
      again LEVEL   get new mazes, once you've both asked for the same level
      again         agree to your friend's level, or else ask for the same again
      quit          leave
    """

pub const options: listener.Options = listener.Options {
  idle_timeout: 1h,  // Players wait for each other, and think.
  shutdown_timeout: 4s,
  files_per_connection: 0,
  memory_per_connection: 160 << 10,  // a full outbox, one that's being sent, and a game
  // The listener's queue would deal new rooms one at a time, however many cores there are. So it's
  // off, and they wait in `lobby.first_deal` instead, whose lines use every core.
  limits: tasks.Limits { cpu: :per_slice(10s), memory: 2 << 20, queues_new_callers: false },
}

pub fn handle_connection(edit connection: listener.Connection) {
  connection.send("{welcome}\n")
  member = find_room(edit connection) else return
  play(edit connection, member)
}

// Returns none if the player quits first.
fn find_room(edit connection: listener.Connection) -> Member? {
  var name: Name? = none
  loop {
    connection.mark_idle()
    line = connection.read_line(max_line_size) catch :too_long {
      skip_long_line(edit connection)
      continue
    }

    given = interpret(edit connection, line) else continue
    match given {
      :new(level) => return lobby.open_room(level, name)
      :join(code, key) => match take auth_throttle.attempt(
        auth_throttle.from_conn(connection.socket),
        () => lobby.join(code, key, name),
      ) {
        :valid(member) => return member
        :invalid => connection.send("{no_seat}\n")
        :try_later => connection.send("Too many wrong codes. Try again later.\n")
      }
      :act(:name(chosen)) => {
        name = chosen
        connection.send("{story.naming(chosen)}\n")
      }
      :act(_) => connection.send("First type \"new\", or \"join CODE\".\n")
      :quit => {
        connection.send("Goodbye.\n")
        return none
      }
    }
  }
}

fn play(edit connection: listener.Connection, member: Member) {
  loop {
    outbox = member.take_outbox()
    connection.send(outbox.text)
    if outbox.is_last { return }

    connection.mark_idle()
    input = connection.read_line_or(
      max_line_size,
      member.notify(),
      () => member.has_output(),
    ) catch :too_long {
      skip_long_line(edit connection)
      continue
    }

    line = input else continue
    given = interpret(edit connection, line) else continue
    match given {
      :act(action) => member.act(action)
      :new(_) | :join(_, _) => connection.send("You're in a room already.\n")
      :quit => {
        member.quit()
        return connection.send("Goodbye.\n")
      }
    }
  }
}

// Returns the line's command, or else answers the line here. People type these lines, so a mistake
// doesn't end the connection.
fn interpret(edit connection: listener.Connection, line: [u8]) -> Command? {
  match take command.classify(line) {
    :command(given) => return given
    :blank => {}
    :help => connection.send("{help}\n")
    :mistake(mistake) => connection.send("{story.correction(mistake)}\n")
  }

  none
}

fn skip_long_line(edit connection: listener.Connection) {
  connection.skip_line()
  connection.send("That line is too long.\n")
}

// The listener calls this whenever a connection ends, unless handle_connection returned normally.
pub fn send_goodbye(socket: net.Conn, reason: listener.EndReason) {
  match reason {
    :full => _ = Net.write(socket, "The server is full. Try again later.\n")
    :idle => _ = Net.write(socket, "You've been silent for too long. Goodbye.\n")
    :draining => _ = Net.write(socket, "The server is shutting down. Goodbye.\n")
    :too_long | :stopped(_) | :closed | :aborted => {}
  }
}
