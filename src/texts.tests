// The replies that several tests expect. They're spelled out here, and not taken from the program,
// so that a change to its words fails a test.

pub const no_seat: Text = """
    No room with that code has a free seat for you.
    To come back to a game, type "join CODE KEY", with the key that you were given.

    """

pub const replaced: Text = "Your key was used on another connection. Goodbye.\n"
pub const silent_too_long: Text = "You've been silent for too long. Goodbye.\n"
pub const line_too_long: Text = "That line is too long.\n"
pub const unknown_level: Text = "The levels are easy, normal and hard.\n"
pub const invalid_name: Text = "A name has 1 to 20 characters, and no control characters.\n"
pub const held_notice: Text = "Your friend will see your new name once this game is over.\n"
pub const message_too_long: Text = "Not sent: a message can have at most 120 characters.\n"
pub const out_of_messages: Text = "You have no messages left.\n"

pub fn invitation(code: Str) -> Text { "Waiting for your friend, who should type: join {code}\n" }

pub fn paused(code: Str) -> Text {
  "Waiting for your friend, who should type \"join {code}\" and their own key.\n"
}

// What a player types to come back.
pub fn key_line(code: Str, key: Str) -> Text { "join {code} {key}" }

pub fn key_notice(code: Str, key: Str) -> Text {
  "Keep this to yourself. If you're cut off, type: {key_line(code, key)}\n"
}

// Finds the key that a player is given as they first sit down.
pub fn key_in(heard: Str) -> Text {
  notice = heard.lines().first_where(line => line.starts_with("Keep this")) else panic("no key")
  notice.words().last() else panic("no key")
}
