// Puts into words what happens to a connection or at a table, apart from the game's own story. Each
// phrase is whole lines. A `roll_call` parameter is what the function of that name returned.
import ../game

// --- A connection ---

pub const welcome = "Welcome to Kitchen Marble Run! Type join TABLE NAME to sit down, or help.\n"
pub const goodbye = "Goodbye.\n"
pub const kitchen_full = "The kitchen is full. Try again later.\n"
pub const kitchen_closing = "The kitchen is closing. {goodbye}"
pub const silent_too_long = "You've been quiet for a long time. {goodbye}"
pub const line_too_long = "That line was too long. {goodbye}"
pub const too_far_behind = "You fell too far behind. {goodbye}"

// --- Between games ---

fn label(name: Str, is_computer: Bool) -> Text {
  if is_computer { "{name} (computer)" } else { name }
}

// `seats` has each player's name, and whether they're a computer player.
pub fn roll_call(seats: [(Str, Bool)]) -> Text {
  labels = seats.map(((name, is_computer)) => label(name, is_computer))
  advice = if seats.size < game.min_players {
    "A game needs {game.min_players} players. Type bot NAME to add a computer player."
  } else {
    "Anyone may type start."
  }

  "At the table: {labels.join(", ")}. {advice}\n"
}

// `got_up` is the computer player that made room, if one had to.
pub fn sits_down(name: Str, got_up: Str?, roll_call: Str) -> Text {
  room_made = if got_up is some(other) { "The computer player {other} gets up, and " } else { "" }
  "{room_made}{name} sits down. {roll_call}"
}

pub fn seats_computer(host: Str, name: Str, roll_call: Str) -> Text {
  "{host} seats the computer player {name}. {roll_call}"
}

pub fn dismisses(host: Str, name: Str, roll_call: Str) -> Text {
  "{host} dismisses the computer player {name}. {roll_call}"
}

pub fn leaves(name: Str, roll_call: Str) -> Text { "{name} leaves. {roll_call}" }

pub const you_leave = "You leave the table.\n"

pub fn seat_given_up(table_name: Str) -> Text {
  "Your seat was given up. To sit down, type join {table_name} NAME.\n"
}

// --- During a game ---

pub fn starts_game(name: Str, move_time: Duration) -> Text {
  "{name} starts the game. You have {move_time} for each move.\n"
}

pub fn time_is_up(late: [Text]) -> Text { "Time's up for {late.join(", ")}.\n" }

pub const made_to_leave =
  "You leave the table, because you've twice kept others waiting until your time ran out.\n"

pub fn has_gone(name: Str) -> Text { "{name} has gone, and the game carries on.\n" }

pub const called_off = "\nSorry: a fault in the server has ended this game.\n"

// --- Keys ---

fn rejoin_line(table_name: Str, key: Str) -> Text { "rejoin {table_name} {key}\n" }

pub fn key_reminder(table_name: Str, key: Str) -> Text {
  "If you're cut off, type: {rejoin_line(table_name, key)}"
}

pub fn how_to_come_back(table_name: Str, key: Str) -> Text {
  "To come back, type: {rejoin_line(table_name, key)}"
}

pub fn is_back(name: Str) -> Text { "{name} is back.\n" }

pub const seat_taken = "Another connection has used your key, and taken your seat.\n"
