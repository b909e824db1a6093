// Checks the built server on real sockets, with many rooms open at once.
//
// It runs in an empty folder, with the program's path in PROGRAM and a free port in PORT.
import exec
import net
import settings
import unix

const room_count = 200

// Reads until `wanted` has arrived in a whole line, and returns all that was read.
fn read_until(client: net.Conn, wanted: Str) -> Text {
  var text = ""
  while not (text.contains(wanted) and text.ends_with("\n")) {
    text.add((client.next() else panic("the server hung up")).utf8_lossy())
  }

  text
}

fn main() {
  program = Env.get("PROGRAM") else panic("PROGRAM isn't set")
  port = settings.port("PORT") else panic("PORT isn't set")
  command = exec.any_program(program, ["--listen", "127.0.0.1:{port}"])
  :started(server) = exec.start(command, exec.Start { output: :pipe, error: :inherit })
    else panic("the server didn't start")
  if Exec.stream(server, :output)?.next() is none { panic("the server didn't start") }

  var hosts = List<net.Conn>(), guests = List<net.Conn>()
  for _ in 0..room_count {
    hosts.push(net.connect("127.0.0.1", port))
    guests.push(net.connect("127.0.0.1", port))
  }

  for host in hosts { host.add("new\n".bytes) }
  for room, host in hosts {
    invitation = read_until(host, "should type")
    guests[room].add("join {invitation.words().last() else panic("no code")}\n".bytes)
  }

  for host in hosts { _ = read_until(host, "Your friend is here.") }

  // On Windows, :term is a kill.
  stopped = exec.stop(server, :term, 10s)
  if stopped is not :exited(0) and Process.system() is not :windows {
    panic("the server didn't stop cleanly")
  }
}
