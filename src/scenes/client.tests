// Types and reads on a scene's connections. Each has a name, and is opened when it's first used.
import server/scenarios { write_bytes }
import ../texts { key_in }

// Sends a line on the named connection, which stays open, and returns what arrives within a second.
pub fn send(player: Str, line: Str) -> Text {
  write_bytes(player, "{line}\n", 1s).bytes().utf8_lossy()
}

// Like `send`, for a line that needn't be UTF-8.
pub fn send_bytes(player: Str, start: Str, rest: [u8]) -> Text {
  write_bytes(player, concat([start, rest, "\n"]), 1s).bytes().utf8_lossy()
}

pub fn receive(player: Str) -> Text { write_bytes(player, "", 1s).bytes().utf8_lossy() }

// Returns what a new connection is sent in answer to the line, without the welcome.
pub fn send_first(player: Str, line: Str) -> Text {
  _ = receive(player)
  send(player, line)
}

// Has a connection that's in no room give a name.
pub fn give_name(player: Str, name: Str) {
  expect send(player, "name {name}").lines().last() == "You are now called {name}."
}

pub data NewRoom { code: Text, key: Text }

pub fn open_room(host: Str, line: Str = "new") -> NewRoom {
  reply = send_first(host, line)
  (code, key) = (reply.words().last() else panic("no reply"), key_in(reply))
  expect reply == texts.key_notice(code, key) + texts.invitation(code)
  NewRoom { code, key }
}
