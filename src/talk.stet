// Handles one connection: first at the door, where the player picks a room, and then in that room.
import net
import tasks
import server/auth_throttle
import server/listener
import ./command { Command }
import ./lobby { Member }
import ./name { Name }
import ./story

const max_line_size = 1024

pub const options: listener.Options = listener.Options {
  idle_timeout: 1h,  // Players wait for each other, and think.
  shutdown_timeout: 4s,
  files_per_connection: 0,
  memory_per_connection: 160 << 10,  // a full outbox, one that's being sent, and a game
  // The listener's queue would deal new rooms one at a time, however many cores there are. So it's
  // off, and they wait in `lobby.first_deal` instead, whose lines use every core.
  limits: tasks.Limits { cpu: :per_slice(10s), memory: 2 << 20, queues_new_callers: false },
}

pub fn handle_connection(edit connection: listener.Connection) {
  send_line(edit connection, story.welcome)
  member = find_room(edit connection) else return
  play(edit connection, member)
}

// Returns none if the player quits first.
fn find_room(edit connection: listener.Connection) -> Member? {
  var name: Name? = none
  loop {
    connection.mark_idle()
    line = connection.read_line(max_line_size) catch :too_long {
      skip_long_line(edit connection)
      continue
    }

    given = interpret(edit connection, line) else continue
    match given {
      :new(level) => return lobby.open_room(level, name)
      :join(code, key) => match take auth_throttle.attempt(
        auth_throttle.from_conn(connection.socket),
        () => lobby.join(code, key, name),
      ) {
        :valid(member) => return member
        :invalid => send_line(edit connection, story.no_seat)
        :try_later => send_line(edit connection, story.too_many_wrong_codes)
      }
      :act(:name(chosen)) => {
        name = chosen
        send_line(edit connection, story.naming(chosen))
      }
      :act(_) => send_line(edit connection, story.not_in_a_room)
      :quit => {
        send_line(edit connection, story.goodbye)
        return none
      }
    }
  }
}

fn play(edit connection: listener.Connection, member: Member) {
  loop {
    outbox = member.take_outbox()
    connection.send(outbox.text)
    if outbox.is_last { return }

    connection.mark_idle()
    input = connection.read_line_or(
      max_line_size,
      member.notify(),
      () => member.has_output(),
    ) catch :too_long {
      skip_long_line(edit connection)
      continue
    }

    line = input else continue
    given = interpret(edit connection, line) else continue
    match given {
      :act(action) => member.act(action)
      :new(_) | :join(_, _) => send_line(edit connection, story.already_in_a_room)
      :quit => {
        member.quit()
        return send_line(edit connection, story.goodbye)
      }
    }
  }
}

// Returns the line's command, or else answers the line here. People type these lines, so a mistake
// doesn't end the connection.
fn interpret(edit connection: listener.Connection, line: [u8]) -> Command? {
  match take command.classify(line) {
    :command(given) => return given
    :blank => {}
    :help => send_line(edit connection, story.help)
    :mistake(mistake) => send_line(edit connection, story.correction(mistake))
  }

  none
}

fn skip_long_line(edit connection: listener.Connection) {
  connection.skip_line()
  send_line(edit connection, story.line_too_long)
}

fn send_line(edit connection: listener.Connection, line: Str) { connection.send("{line}\n") }

// The listener calls this whenever a connection ends, unless handle_connection returned normally.
pub fn send_goodbye(socket: net.Conn, reason: listener.EndReason) {
  match reason {
    :full => _ = Net.write(socket, "{story.server_full}\n")
    :idle => _ = Net.write(socket, "{story.silent_too_long}\n")
    :draining => _ = Net.write(socket, "{story.shutting_down}\n")
    :too_long | :stopped(_) | :closed | :aborted => {}
  }
}
