// These helpers run the real main on a simulated network and clock. The tests that use them are in
// scenes/, a file for each subject, apart from those below of main's options and its shutdown.
import server/scenarios { checkpoint, send_sigterm, wait, write_bytes }
import ./pieces { Marble }

pub fn with_options(options: [Text], scenario: fn()) {
  listen: List<Text> = ["--listen", "127.0.0.1:8090"]
  scenarios.run(main, settings: listen + options, scenario)
}

pub fn with_server(scenario: fn()) { with_options([], scenario) }

// Sends text on the named connection, which stays open, and returns what arrives soon after.
pub fn send(connection: Str, text: Str) -> Text {
  write_bytes(connection, text, 100ms).bytes().utf8_lossy()
}

pub fn receive(connection: Str) -> Text { send(connection, "") }

// How long it is before ann is told `news`.
pub fn time_until(news: Str) -> Duration {
  since = checkpoint()
  while not receive("ann").contains(news) { expect checkpoint().at - since.at < 60_000 }
  Duration.from_ms(checkpoint().at - since.at)
}

pub const too_few = "A game needs 3 players. Type bot NAME to add a computer player.\n"

pub const advised_to_rejoin = "Sorry: a game is under way at that table. "
  + "If you have a seat there, type rejoin TABLE KEY. Otherwise, choose another table.\n"

pub const trio: List<Text> = ["ann", "bob", "cleo"]

// Each player's connection has their name.
pub fn sit(names: [Str], table_name: Str = "oak") {
  for name in names {
    expect send(name, "join {table_name} {name}\n").contains("{name} sits down")
  }

  for name in names { _ = receive(name) }
}

pub fn seat_computers(names: [Str]) {
  for name in names {
    expect send("ann", "bot {name}\n").contains("{name} (computer).")
  }
}

// Starts a game, and returns what each of the trio is told.
pub fn start_game() -> List<Text> {
  sit(["ann", "bob", "cleo"])
  trio.map(name => send(name, if name == "ann" { "start\n" } else { "" }))
}

// Starts a game between ann, bob and robo, and returns what ann and bob are told.
pub fn start_game_with_robo() -> (Text, Text) {
  sit(["ann", "bob"])
  seat_computers(["robo"])
  (send("ann", "start\n"), receive("bob"))
}

// Answers the last prompt in `text` with the last piece on offer, or with a bet on the mug.
pub fn answer(text: Str) -> Text {
  (before, prompt) = text.trim().cut_last('\n')
  match (prompt else "").words().list() {
    ["Your", "move:", "bet", marble, ..] => "bet {marble} mug 3\n"
    ["Your", "move:", verb, "PIECE"] => {
      card = before.cut_last('\n').1 else panic("no cards")
      "{verb} {card.words().first() else panic("a blank card")}\n"
    }
    else => ""
  }
}

pub fn make_move(name: Str) { _ = send(name, answer(send(name, "look\n"))) }

// The steps of a round with three players.
pub const picks = 5
pub const placings = 4
pub const steps_before_reveal = picks + placings + Marble.all.size

pub fn play_steps(names: [Text], steps: Size) {
  for _ in 0..steps {
    for name in names { make_move(name) }
  }
}

// Plays for these players until it's time to bet on cork.
pub fn build_track(names: [Text], picks_made: Size = 0) {
  play_steps(names, picks - picks_made + placings)
}

// Plays for these players until their game ends, and returns all that the first was told.
pub fn play_to_end(names: [Text]) -> Text {
  var told = names.map(name => send(name, "look\n"))
  while not told[0].contains("Game over") {
    for at, name in names { told[at] += send(name, answer(told[at])) }
    expect told.all(text => not text.contains("Sorry") and not text.contains("Time's up"))
    if not told[0].ends_with("PIECE\n") { wait(1s) }
  }

  told[0]
}

test "the options set the move time and the reveal time" with scenarios {
  with_options(["--move-time", "3s", "--reveal-time", "5s"], () => {
    _ = start_game()
    expect 2500ms <= time_until("Time's up") <= 3500ms
    _ = time_until("The marbles leave the chute")
    expect 4500ms <= time_until("Piece 1, ") <= 5500ms
  })
}

test "a move time of 0, or a negative reveal time, is refused" with scenarios {
  scenarios.run(main, autostart: false, () => {
    since = checkpoint()
    scenarios.start(["--listen", "127.0.0.1:8090", each("--move-time=0s", "--reveal-time=-1s")])
    expect since.exit_codes() == [2]
  })
}

test "a shutdown says goodbye, and doesn't wait for an idle player" with scenarios {
  with_server(() => {
    _ = send("ann", "pieces\n")
    since = checkpoint()
    send_sigterm()
    expect since.exit_codes() == [0]
    expect checkpoint().at - since.at < 1000
    expect receive("ann") == "The kitchen is closing. Goodbye.\n"
  })
}
