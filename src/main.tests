// These tests run the real main on a simulated network and clock.
import tasks
import server/scenarios { checkpoint, close, send_sigterm, wait, write_bytes }
import ./helpers { key_in, rejoin_line }
import ./physics
import ./pieces { Marble, Piece }

fn with_server(scenario: fn()) {
  scenarios.run(main, settings: ["--listen", "127.0.0.1:8090"], scenario)
}

// Sends text on the named connection, which stays open, and returns what arrives soon after.
fn send(connection: Str, text: Str) -> Text {
  write_bytes(connection, text, 100ms).bytes().utf8_lossy()
}

fn receive(connection: Str) -> Text { send(connection, "") }

test "anyone can list the pieces" with scenarios {
  with_server(() => {
    expect receive("ann").starts_with("Welcome to Kitchen Marble Run!")
    lines = send("ann", "pieces\r\n")
    expect lines.count("\n") == 25
    expect lines.contains("  jelly     jelly jump                2  6 to 15      1/2/3\n")
  })
}

test "a line that's too long ends the connection" with scenarios {
  with_server(() => {
    reply = write_bytes("ann", "x".repeat(300), 1s)
    expect reply.bytes().ends_with("That line was too long. Goodbye.\n")
    expect reply.is_closed()
  })
}

test "a line may have 256 bytes, and no more" with scenarios {
  with_server(() => {
    expect send("ann", "{"help".pad_end(256)}\n").contains("Commands:")
    expect send("ann", "{"help".pad_end(257)}\n") == "That line was too long. Goodbye.\n"
  })
}

test "a connection that's silent for 30 minutes is ended, and its seat is freed" with scenarios {
  with_server(() => {
    sit(["ann"])
    for _ in 0..3 { wait(599s) }
    expect receive("ann") == ""
    wait(5s)
    expect receive("ann") == "You've been quiet for a long time. Goodbye.\n"
    expect send("new", "join oak ann\n").contains("ann sits down. At the table: ann.")
  })
}

test "a shutdown says goodbye, and doesn't wait for an idle player" with scenarios {
  with_server(() => {
    _ = send("ann", "pieces\n")
    since = checkpoint()
    send_sigterm()
    expect since.exit_codes() == [0]
    expect checkpoint().at - since.at < 1000
    expect receive("ann") == "The kitchen is closing. Goodbye.\n"
  })
}

const too_few = "A game needs 3 players. Type bot NAME to add a computer player.\n"

// Each player's connection has their name.
fn sit(names: [Str], table_name: Str = "oak") {
  for name in names {
    expect send(name, "join {table_name} {name}\n").contains("{name} sits down")
  }

  for name in names { _ = receive(name) }
}

test "players at a table see each other come and go, and other tables don't" with scenarios {
  with_server(() => {
    sit(["ann", "bob", "cleo"])
    sit(["dan"], "elm")
    expect send("bob", "leave\n") == "You leave the table.\n"
    expect receive("ann") == "bob leaves. At the table: ann, cleo. {too_few}"
    close("cleo")
    expect receive("ann") == "cleo leaves. At the table: ann. {too_few}"
    expect send("dan", "look\n") == "At the table: dan. {too_few}"

    reply = write_bytes("ann", "quit\nlook\n", 1s)
    expect reply.bytes() == "Goodbye.\n" and reply.is_closed()
    expect send("bob", "join oak ann\n").ends_with("At the table: ann. {too_few}")
  })
}

test "a mistake is explained, and the player can carry on" with scenarios {
  with_server(() => {
    sit(["ann"])
    _ = receive("bob")
    expect send("bob", "\n") == ""
    expect send("bob", "dance\n") == "Sorry: that isn't a command. Type help to list them.\n"
    expect send("bob", "join oak\n") == "Sorry: to sit down, type join TABLE NAME.\n"
    expect send("bob", "rejoin oak\n") == "Sorry: to take your seat again, type rejoin TABLE KEY.\n"
    expect send("bob", "look\n") == "Sorry: you aren't at a table. Type join TABLE NAME.\n"
    expect send("bob", "join oak ANN\n") == "Sorry: someone at that table has that name.\n"
    expect send("ann", "join elm ann\n") == "Sorry: you're already at a table. Type leave first.\n"
    expect send("bob", "help\n").contains("join TABLE NAME")
  })
}

test "of players who race for the last seat, exactly one gets it" with scenarios {
  with_server(() => {
    sit(["ann", "bob", "cleo", "dan", "eve"])
    replies = simulate(only: [], () => tasks.map_index(3, i => send("p{i}", "join oak p{i}\n")))
    expect replies.count(reply => reply.contains("sits down")) == 1
    expect replies.count(reply => reply.ends_with("Sorry: that table is full.\n")) == 2
  })
}

const trio: List<Text> = ["ann", "bob", "cleo"]

// Starts a game, and returns what each of the trio is told.
fn start_game() -> List<Text> {
  sit(["ann", "bob", "cleo"])
  trio.map(name => send(name, if name == "ann" { "start\n" } else { "" }))
}

// Answers the last prompt in `text` with the last piece on offer, or with a bet on the mug.
fn answer(text: Str) -> Text {
  (before, prompt) = text.trim().cut_last('\n')
  match (prompt else "").words().list() {
    ["Your", "move:", "bet", marble, ..] => "bet {marble} mug 3\n"
    ["Your", "move:", verb, "PIECE"] => {
      card = before.cut_last('\n').1 else panic("no cards")
      "{verb} {card.words().first() else panic("a blank card")}\n"
    }
    else => ""
  }
}

// Plays for these players until their game ends, and returns all that the first was told.
fn play_to_end(names: [Text]) -> Text {
  var told = names.map(name => send(name, "look\n"))
  while not told[0].contains("Game over") {
    for at, name in names { told[at] += send(name, answer(told[at])) }
    expect told.all(text => not text.contains("Sorry") and not text.contains("Time's up"))
    if not told[0].ends_with("PIECE\n") { wait(1s) }
  }

  told[0]
}

test "three players play a whole game, and can then play another" with scenarios {
  with_server(() => {
    _ = start_game()
    told = play_to_end(trio)
    expect told.contains("=== Round 3 of 3 ===")
    expect told.count("\nPiece 1, from ") == 3 and told.count("Staked 27, ") == 3
    expect told.ends_with("At the table: ann, bob, cleo. Anyone may type start.\n")
    expect send("bob", "start\n").contains("Chips: ann 60, bob 60, cleo 60. Carried-over pot: 0.")
  })
}

test "a game needs three players, and then its table is closed to others" with scenarios {
  with_server(() => {
    sit(["ann", "bob"])
    expect send("ann", "start\n") == "Sorry: a game needs at least 3 players.\n"
    expect send("ann", "pass cork\n") == "Sorry: the game hasn't started.\n"
    sit(["cleo"])
    expect send("cleo", "start\n").starts_with("cleo starts the game. You have 90s for each")
    expect send("cleo", "start\n") == "Sorry: a game is under way at that table.\n"
    expect send("dan", "join oak dan\n").ends_with(advised_to_rejoin)
  })
}

test "players who move at once end the step exactly once" with scenarios {
  with_server(() => {
    told = start_game()
    replies = simulate(only: [], () => tasks.map_index(3, i => send(trio[i], answer(told[i]))))
    for at, name in trio {
      text = replies[at] + receive(name)
      expect text.starts_with("You take the ") and text.count("Your move: pick") == 1
    }
  })
}

// The steps of a round with three players.
const picks = 5
const placings = 4
const steps_before_reveal = picks + placings + Marble.all.size

fn make_move(name: Str) { _ = send(name, answer(send(name, "look\n"))) }

fn play_steps(names: [Text], steps: Size) {
  for _ in 0..steps {
    for name in names { make_move(name) }
  }
}

// Plays for these players until it's time to bet on cork.
fn build_track(names: [Text], picks_made: Size = 0) {
  play_steps(names, picks - picks_made + placings)
}

test "a move that the rules refuse is explained" with scenarios {
  with_server(() => {
    (opening, bobs_opening) = start_game_with_robo()
    expect send("ann", "place wok\n")
      == "Sorry: it isn't the time for that. Type look to see what's next.\n"
    expect send("ann", answer(bobs_opening)) == "Sorry: that piece isn't in this pack.\n"
    expect send("ann", answer(opening)).starts_with("You take the ")
    expect send("ann", answer(opening))
      == "Sorry: you've made your move, and have to wait for the others.\n"

    _ = send("bob", answer(bobs_opening))
    play_steps(["ann", "bob"], picks - 1)
    expect send("ann", answer(send("bob", "look\n")))
      .ends_with("Sorry: that piece isn't in your hand.\n")
    play_steps(["ann", "bob"], placings)
    expect send("ann", "bet cork 13 1\n")
      .ends_with("Sorry: the track has no piece with that number.\n")
  })
}

// The last thing that the prompt for a bet offers.
fn pass_line(name: Str) -> Text {
  _ = receive(name)
  Text(send(name, "look\n").cut_text("CHIPS, or ").1 else panic("it isn't time to bet"))
}

test "a pass that's sent twice, or too late, doesn't cost a player their next bet" with scenarios {
  with_server(() => {
    _ = start_game()
    build_track(trio)
    for name in trio[1..] { _ = send(name, pass_line(name)) }
    pass = pass_line("ann")
    if each("twice", "late") == "twice" { _ = send("ann", pass) } else { wait(91s) }
    expect receive("bob").contains("Where will glass stop?")

    _ = receive("ann")
    expect pass == "pass cork\n"
    expect send("ann", pass) == "Sorry: the marble that's open for betting is glass.\n"
    expect send("ann", "pass\n")
      == "Sorry: a pass names its marble. Type pass MARBLE, as in pass cork.\n"
    expect send("ann", "bet glass 4 5\n").starts_with("Your bet is sealed.")
  })
}

test "a bet on piece 1 isn't offered, and is refused without taking any chips" with scenarios {
  with_server(() => {
    _ = start_game()
    build_track(trio)
    expect send("ann", "bet cork 1 5\n")
      .ends_with("Sorry: no marble can stop at piece 1, so choose a later spot.\n")
    expect send("ann", "look\n").contains("SPOT is 2 to 12 or mug")
    expect send("ann", "bet cork 2 5\n").starts_with("Your bet is sealed.")
    for name in trio[1..] { _ = send(name, "pass cork\n") }
    expect send("ann", "look\n").contains("Chips: ann 55, bob 60, cleo 60.")
  })
}

test "a player who stalls is only waited for until time is up" with scenarios {
  with_server(() => {
    told = start_game()
    expect send("ann", answer(told[0])).ends_with("Waiting for bob, cleo.\n")
    expect send("bob", answer(told[1])).ends_with("Waiting for cleo.\n")
    wait(88s)
    expect receive("ann") == ""
    wait(2s)
    expect receive("ann").starts_with("Time's up for cleo.\n")
    expect receive("cleo").contains("Your hand: ")
  })
}

test "a place that comes too late lays its piece at the player's next place" with scenarios {
  with_server(() => {
    sit(["ann"])
    seat_computers(["robo", "tin"])
    var told = send("ann", "start\n")
    for _ in 0..picks { told = send("ann", answer(told)) }
    expect told.contains("Choose piece 1 of 12")

    wait(91s)
    told = receive("ann")
    expect told.contains(" is laid face down for you, as piece 1.\n")
    line = answer(told)
    piece = Piece.from_name(line.trim().trim_prefix("place ")) else panic("no piece was named")
    expect send("ann", line)
      .starts_with("You lay the {piece.title} face down.\n\nChoose piece 7 of 12")
    expect send("ann", "look\n").contains("    4  ann   {piece.title}\n")
  })
}

test "nobody waits for a player who has gone, and none of their chips are bet" with scenarios {
  with_server(() => {
    told = start_game()
    for at in 0..2 { _ = send(trio[at], answer(told[at])) }
    close("cleo")
    next = receive("ann")
    expect next.starts_with("cleo has gone") and next.ends_with("Your move: pick PIECE\n")

    rest = play_to_end(trio[..2])
    expect rest.count("Chips: ") + rest.count("Final chips: ") == rest.count("cleo 60.")
    expect rest.ends_with("At the table: ann, bob. {too_few}")
  })
}

test "look doesn't say that the game is waiting for a player who has gone" with scenarios {
  with_server(() => {
    told = start_game()
    close("bob")
    expect send("ann", answer(told[0])).ends_with("Waiting for cleo.\n")
    expect send("ann", "look\n").ends_with("Waiting for cleo.\n")
  })
}

test "a player who is cut off gets their seat back with their key, and only with it"
    with scenarios {
  with_server(() => {
    told = start_game()
    expect Set.of(told.map(text => rejoin_line(text))).size == 3
    _ = send("bob", answer(told[1]))
    before = send("bob", "look\n")
    close("bob")

    _ = receive("new")
    for line in ["rejoin oak bob\n", rejoin_line(told[1]).replace("oak", "elm")] {
      expect send("new", line) == "Sorry: no seat at that table has that key.\n"
    }

    expect send("new", "join oak bob\n") == advised_to_rejoin
    expect send("new", rejoin_line(told[1])) == "bob is back.\n{before}"
    expect receive("ann") == "bob has gone, and the game carries on.\nbob is back.\n"
    expect send("ann", rejoin_line(told[1])).starts_with("Sorry: you're already at a table.")
  })
}

test "a player who quits is given no key, and can rejoin in capitals" with scenarios {
  with_server(() => {
    (_, bobs_opening) = start_game_with_robo()
    reply = write_bytes("bob", "quit\n", 1s)
    expect reply.bytes() == "Goodbye.\n" and reply.is_closed()
    expect receive("ann") == "bob has gone, and the game carries on.\n"

    _ = receive("new")
    expect send("new", rejoin_line(bobs_opening).upper_ascii()).starts_with("bob is back.\n")
  })
}

test "when connections race for a seat with its key, only one is left in it" with scenarios {
  with_server(() => {
    told = start_game()
    _ = simulate(only: [], () => tasks.map_index(2, i => send("new-{i}", rejoin_line(told[1]))))
    expect receive("bob") == "Another connection has used your key, and taken your seat.\n"
    expect send("bob", answer(told[1])).starts_with("Sorry: you aren't at a table.")
    close("bob")

    replies = ["new-0", "new-1"].map(name => send(name, answer(told[1])))
    expect replies.count(reply => reply.contains("You take the ")) == 1
    expect replies.count(reply => reply.contains("Sorry: you aren't at a table.")) == 1
  })
}

test "a game that everyone has left is kept as it was for five minutes" with scenarios {
  with_server(() => {
    told = start_game()
    for name in trio { close(name) }
    wait(299s)
    expect answer(send("ann", rejoin_line(told[0]))) == answer(told[0])
    wait(60s)
    expect receive("ann") == ""

    close("ann")
    wait(301s)
    expect send("ann", rejoin_line(told[0])).ends_with("no seat at that table has that key.\n")
    expect send("ann", "join oak ann\n").starts_with("ann sits down. At the table: ann.")
  })
}

test "the first player back in a deserted game doesn't wait for the others" with scenarios {
  with_server(() => {
    told = start_game()
    _ = send("ann", answer(told[0]))
    for name in trio {
      close(name)
      wait(1s)
    }

    expect send("ann", rejoin_line(told[0])).ends_with("Your move: pick PIECE\n")
  })
}

test "whatever a player does instead of moving, their time is up when it would have been"
    with scenarios {
  with_server(() => {
    told = start_game()
    for at in [0, 2] { _ = send(trio[at], answer(told[at])) }
    wait(45s)

    rejoin = rejoin_line(told[1])
    match each("redial", "take over", "chatter") {
      "redial" => {
        close("cleo")
        expect send("new", rejoin_line(told[2])).contains("cleo is back")
      }
      "take over" => { expect send("new", rejoin).contains("bob is back") }
      else => _ = send("bob", "look\npass cork\nstart\n{rejoin}join elm bob\nhelp\ndance\n")
    }

    wait(42s)
    expect not receive("ann").contains("Time's up")
    wait(3s)
    expect receive("ann").starts_with("Time's up for bob.\n")
  })
}

test "each move gets the move time, each piece the reveal time, and the scores four times that"
    with scenarios {
  with_server(() => {
    _ = start_game()
    for _ in 0..steps_before_reveal {
      wait(88s)
      expect receive("ann") == ""
      expect 1500ms <= time_until("Time's up for ann, bob, cleo.") <= 2500ms
    }

    expect 1500ms <= time_until("Piece 1, ") <= 2500ms
    expect 1500ms <= time_until("Piece 2, ") <= 2500ms
    _ = time_until("Staked 0, ")
    expect 7500ms <= time_until("=== Round 2 of 3 ===") <= 8500ms
  })
}

test "the options set the move time and the reveal time" with scenarios {
  settings = ["--listen", "127.0.0.1:8090", "--move-time", "3s", "--reveal-time", "5s"]
  scenarios.run(main, settings: settings, () => {
    _ = start_game()
    expect 2500ms <= time_until("Time's up") <= 3500ms
    _ = time_until("The marbles leave the chute")
    expect 4500ms <= time_until("Piece 1, ") <= 5500ms
  })
}

test "a player who waited long for a game to start has the whole time for their move"
    with scenarios {
  with_server(() => {
    sit(["ann"])
    for _ in 0..3 { wait(590s) }
    sit(["bob", "cleo"])
    _ = send("bob", "start\n")
    told = receive("ann")
    wait(80s)
    expect send("ann", answer(told)).starts_with("You take the ")
  })
}

test "with an hour for each move, a player isn't cut off while waiting for the others"
    with scenarios {
  scenarios.run(main, settings: ["--listen", "127.0.0.1:8090", "--move-time", "1h"], () => {
    told = start_game()
    _ = send("ann", answer(told[0]))
    wait(45m)
    expect receive("ann") == ""
  })
}

test "at any pace, players who only type their moves, and in time, are never cut off"
    with scenarios {
  (move_time, reveal_time) = each((90s, 2s), (2h, 2s), (2h, 20m))
  settings: List<Text> = [
    "--listen",
    "127.0.0.1:8090",
    "--move-time={move_time}",
    "--reveal-time={reveal_time}",
  ]
  scenarios.run(main, settings: settings, () => {
    sit(["ann", "bob", "cleo"])
    wait(each(1s, 29m + 50s), jumps: 10)
    var told = trio.map(name => send(name, if name == "ann" { "start\n" } else { "" }))

    // For a round and a pick, each player moves at once in one step, and late in the next.
    for step in 0..steps_before_reveal + 1 {
      while answer(told[0]) == "" {
        wait(reveal_time, jumps: 10)
        for at, name in trio { told[at] += receive(name) }
        expect not told[0].contains("Goodbye")
      }

      moves = told.map(text => answer(text))
      for is_late in [false, true] {
        if is_late { wait(move_time - reveal_time - 5s, jumps: 10) }
        for at, name in trio {
          if is_late == ((step + at) % 2 == 0) { told[at] += send(name, moves[at]) }
        }
      }

      for at, name in trio { told[at] += receive(name) }
      for trouble in ["Goodbye", "has gone", "Time's up", "Sorry"] {
        expect not told.any(text => text.contains(trouble))
      }
    }

    expect told[0].contains("=== Round 2 of 3 ===")
  })
}

test "a player who stays silent in a game is cut off once their extra time is over" with scenarios {
  with_server(() => {
    _ = start_game()
    wait(30m + 2 * 90s + 17 * 2s - 5s, jumps: 3000)
    expect not receive("ann").contains("Goodbye")
    wait(10s)
    expect receive("ann").ends_with("You've been quiet for a long time. Goodbye.\n")
  })
}

test "a move time of 0, or a negative reveal time, is refused" with scenarios {
  scenarios.run(main, autostart: false, () => {
    since = checkpoint()
    scenarios.start(["--listen", "127.0.0.1:8090", each("--move-time=0s", "--reveal-time=-1s")])
    expect since.exit_codes() == [2]
  })
}

test "a player who stops reading is dropped after a minute, and doesn't hold up the others"
    with scenarios {
  with_server(() => {
    told = start_game()

    // These replies are more than the network and an outbox hold, and cleo never reads them.
    _ = write_bytes("cleo", "pieces\n".repeat(200), 0s)
    for at in 0..2 {
      expect send(trio[at], answer(told[at])).starts_with("You take the ")
    }

    wait(65s)
    next = receive("ann")
    expect next.starts_with("cleo has gone") and next.ends_with("Your move: pick PIECE\n")
  })
}

// How long it is before ann is told `news`.
fn time_until(news: Str) -> Duration {
  since = checkpoint()
  while not receive("ann").contains(news) { expect checkpoint().at - since.at < 60_000 }
  Duration.from_ms(checkpoint().at - since.at)
}

test "someone who keeps coming and going can't flood the others, or lock them out" with scenarios {
  with_server(() => {
    sit(["dan"], "elm")
    expect send("eve", "join elm eve\nleave\n".repeat(100)).contains("too much coming and going")
    expect receive("dan").count("eve sits down") == 19

    told = start_game()
    close("cleo")
    _ = send("bob", "leave\n{rejoin_line(told[1])}".repeat(100))
    expect send("new", rejoin_line(told[2])).contains("cleo is back")
    expect receive("ann").count("bob is back") == 20
  })
}

test "nothing that a player is told gives away another's move" with scenarios {
  with_server(() => {
    _ = start_game()
    for _ in 0..steps_before_reveal {
      _ = receive("ann")
      before = send("ann", "look\n")
      make_move("bob")
      expect send("ann", "look\n") == before
      expect before.count("  bob   ?\n") == 4 and before.count("  cleo  ?\n") == 4

      make_move("cleo")
      _ = send("ann", answer(before))
    }

    expect send("ann", "look\n").contains("bob bets 3 on steel to stop at the mug.")
  })
}

fn seat_computers(names: [Str]) {
  for name in names {
    expect send("ann", "bot {name}\n").contains("{name} (computer).")
  }
}

test "one person plays a whole game with two computer players, who stay for the next"
    with scenarios {
  with_server(() => {
    roll_call = "At the table: ann, robo (computer), tin (computer). Anyone may type start.\n"
    expect send("ann", "join oak ann\n").ends_with("At the table: ann. {too_few}")
    seat_computers(["robo"])
    expect send("ann", "bot Tin\n") == "ann seats the computer player tin. {roll_call}"

    var told = send("ann", "start\n")
    expect told.count("rejoin oak ") == 1
    for _ in 0..steps_before_reveal { told += send("ann", answer(told)) }
    expect told.ends_with("The marbles leave the chute at speed 10...\n")
    expect 1500ms <= time_until("Piece 1, ") <= 2500ms

    told += play_to_end(["ann"])
    expect not told.contains("Waiting for") and told.contains("=== Round 3 of 3 ===")
    final_chips = (told.cut_text("Final chips: ").1 else panic("no final chips")).cut('.').0
    expect final_chips.replace(",", "").words().filter_map(word => word.to_int()).sum() == 180
    expect told.ends_with(roll_call)
    expect send("ann", "start\n").contains("Chips: ann 60, robo 60, tin 60.")
  })
}

test "a computer player is refused a seat for the reasons that a person is" with scenarios {
  with_server(() => {
    expect send("ann", "bot robo\n").ends_with("you aren't at a table. Type join TABLE NAME.\n")
    sit(["ann", "bob"])
    seat_computers(["robo"])
    roll_call = "At the table: ann, bob, robo (computer). Anyone may type start.\n"
    expect receive("bob") == "ann seats the computer player robo. {roll_call}"

    for name in ["bob", "ROBO"] {
      expect send("ann", "bot {name}\n") == "Sorry: someone at that table has that name.\n"
    }

    expect send("ann", "bot seventeen-letters\n").starts_with("Sorry: a name has 1 to 16 letters")
    expect send("ann", "bot\n") == "Sorry: to seat a computer player, type bot NAME.\n"
    expect send("bob", "look\n") == roll_call

    if each("full", "playing") == "full" {
      seat_computers(["r4", "r5", "r6"])
      expect send("ann", "bot tin\n") == "Sorry: that table is full.\n"
    } else {
      expect send("ann", "start\nbot tin\n")
        .ends_with("Sorry: a game is under way at that table.\n")
    }
  })
}

test "a computer player is never waited for, and its bet is shown with the others" with scenarios {
  with_server(() => {
    sit(["ann", "bob"])
    seat_computers(["robo"])
    expect send("ann", answer(send("ann", "start\n"))).ends_with("Waiting for bob.\n")
    expect send("ann", "look\n").ends_with("Waiting for bob.\n")
    wait(88s)
    expect receive("ann") == ""
    wait(2s)
    expect receive("ann").starts_with("Time's up for bob.\n")

    build_track(["ann", "bob"], picks_made: 1)
    _ = receive("ann")
    sealed = send("ann", "bet cork mug 3\nlook\n")
    expect sealed.contains("Chips: ann 60, bob 60, robo 60.") and not sealed.contains("robo bets")
    expect sealed.count("  robo  ?\n") == 4

    _ = send("bob", "bet cork 4 2\n")
    shown = receive("ann")
    expect ["ann", "bob", "robo"].all(name => shown.count("\n{name} bets ") == 1)
    expect not send("ann", "look\n").contains("robo 60")
  })
}

// Plays with robo and tin, and hangs up before betting on glass. Returns the line for rejoining.
fn desert_computers() -> Text {
  sit(["ann"])
  seat_computers(["robo", "tin"])
  var told = send("ann", "start\n")
  for _ in 0..picks + placings + 1 { told += send("ann", answer(told)) }
  expect told.ends_with("or pass glass\n")
  close("ann")
  rejoin_line(told)
}

test "computer players wait for the last person to come back, and get no second move"
    with scenarios {
  with_server(() => {
    rejoin = desert_computers()
    wait(4m)
    expect send("ann", rejoin).ends_with("or pass glass\n")
    wait(89s)
    expect receive("ann") == ""

    expect send("ann", "bet glass 4 1\n").ends_with("or pass steel\n")
    screen = send("ann", "look\n")
    for name in ["robo", "tin"] {
      bets = screen.lines().filter(line => line.starts_with("{name} bets "))
      expect bets.size == 2 and bets[0].contains(" on cork ") and bets[1].contains(" on glass ")
    }
  })
}

test "computer players don't keep a table going" with scenarios {
  with_server(() => {
    if each("during a game", "between games") == "during a game" {
      _ = desert_computers()
      wait(301s)
    } else {
      sit(["ann"])
      seat_computers(["robo", "tin"])
      _ = send("ann", each("leave\n", "quit\n"))
    }

    expect send("bob", "join oak bob\n").ends_with("At the table: bob. {too_few}")
  })
}

test "anyone at a table can dismiss a computer player between games, and nobody else"
    with scenarios {
  with_server(() => {
    sit(["ann", "bob"])
    seat_computers(["robo"])
    expect send("dan", "dismiss robo\n").ends_with("you aren't at a table. Type join TABLE NAME.\n")
    expect send("ann", "dismiss bob\n") == "Sorry: only a computer player can be dismissed.\n"
    expect send("ann", "dismiss zed\n") == "Sorry: nobody at this table has that name.\n"
    expect send("ann", "dismiss a b\n")
      == "Sorry: to remove a computer player, type dismiss NAME.\n"
    expect send("ann", "look\n").starts_with("At the table: ann, bob, robo (computer).")

    news = "bob dismisses the computer player robo. At the table: ann, bob. {too_few}"
    expect send("bob", "dismiss robo\n").ends_with(news)
    expect receive("ann") == news
    expect send("ann", "start\n") == "Sorry: a game needs at least 3 players.\n"

    seat_computers(["robo"])
    _ = send("ann", "start\n")
    expect send("ann", "dismiss robo\n") == "Sorry: a game is under way at that table.\n"
  })
}

test "seating computer players counts toward the table's limit on joins" with scenarios {
  with_server(() => {
    sit(["ann"])
    expect send("ann", "bot robo\ndismiss robo\n".repeat(30)).count("ann seats ") == 19
    expect send("bob", "join oak bob\n").contains("too much coming and going")
  })
}

test "at a full table, the computer player that was seated last gets up for a person"
    with scenarios {
  with_server(() => {
    sit(["ann"])
    seat_computers(["r1", "r2", "r3"])
    sit(["bob"])
    seat_computers(["r4"])
    front = "At the table: ann, r1 (computer), r2 (computer)"
    expect send("cleo", "join oak r4\n").ends_with("Sorry: someone at that table has that name.\n")
    expect send("ann", "look\n").starts_with("{front}, r3 (computer), bob, r4 (computer).")

    news = "The computer player r4 gets up, and cleo sits down. "
      + "{front}, r3 (computer), bob, cleo. Anyone may type start.\n"
    expect send("cleo", "join oak cleo\n") == news
    expect receive("ann") == news
    expect send("dan", "join oak dan\n")
      .contains("r3 gets up, and dan sits down. {front}, bob, cleo, dan.")
  })
}

test "a join that comes too soon, or during a game, removes no computer player" with scenarios {
  with_server(() => {
    sit(["ann"])
    seat_computers(["r1", "r2", "r3", "r4", "r5"])
    _ = send("ann", each("dismiss r5\nbot r5\n".repeat(14), "start\n"))
    expect send("bob", "join oak bob\n").contains("Sorry: ")
    expect receive("ann") == "" and send("ann", "look\n").contains(", r5 ")
  })
}

test "of people who race for two computer players' seats, exactly two get one" with scenarios {
  with_server(() => {
    sit(["ann", "bob", "cleo", "dan"])
    seat_computers(["robo", "tin"])
    replies = simulate(only: [], () => tasks.map_index(3, i => send("p{i}", "join oak p{i}\n")))
    expect replies.count(reply => reply.contains("sits down")) == 2
    expect replies.count(reply => reply.ends_with("Sorry: that table is full.\n")) == 1
    expect receive("ann").count(" gets up") == 2
  })
}

// Puts the track together from what each of the trio sees of it.
fn whole_track() -> List<Piece> {
  for name in trio { _ = receive(name) }
  screens = trio.map(name => send(name, "look\n")).join("")
  List.filled_by(12, at => {
    lines = screens.lines().filter(line => line.trim().starts_with("{at + 1}  "))
    Piece.all.first_where(piece => lines.any(line => line.ends_with("  {piece.title}")))
      else panic("the track has a gap")
  })
}

// Plays up to the draft of round 3. cleo loses 10 on each marble, ann loses `anns_loss` in all, and
// bob passes.
fn ruin_cleo(anns_loss: Size = 0) {
  _ = start_game()
  var to_lose: Int = anns_loss
  for next_round in [2, 3] {
    build_track(trio)
    track = whole_track()
    for marble in Marble.all {
      far_off = if physics.roll(track, marble).stop() < 7 { "mug" } else { "2" }
      _ = send("cleo", "bet {marble.name} {far_off} 10\n")
      _ = send("bob", "pass {marble.name}\n")

      stake = min(10, to_lose)
      to_lose -= stake
      move = if stake == 0 { "pass {marble.name}" } else { "bet {marble.name} {far_off} {stake}" }
      _ = send("ann", "{move}\n")
    }

    _ = time_until("=== Round {next_round} of 3 ===")
  }

  for name in trio { _ = receive(name) }
}

test "a player gives chips to one who has run out, which isn't a move and buys no time"
    with scenarios {
  with_server(() => {
    ruin_cleo()
    for name in trio[1..] { make_move(name) }
    wait(45s)
    news = "ann gives 5 chips to cleo.\nChips: ann 55, bob 60, cleo 5. Carried-over pot: 60.\n"
    expect send("ann", "give Cleo 5\n") == news
    expect receive("bob") == news and receive("cleo") == news
    expect send("bob", "look\n").ends_with("Waiting for ann.\n")
    expect send("ann", "give cleo 1\n") == "Sorry: you've already given chips in this round.\n"

    wait(42s)
    expect receive("bob") == ""
    wait(3s)
    expect receive("bob").starts_with("Time's up for ann.\n")

    build_track(trio, picks_made: 1)
    expect send("cleo", "look\n")
      .contains("Where will cork stop? SPOT is 2 to 12 or mug, and CHIPS is 1 to 5.")
  })
}

test "only the giver is told why a gift is refused, and they can still give" with scenarios {
  with_server(() => {
    ruin_cleo()
    bad_size = "a gift is 1 to 10 chips."
    form = "to give chips to a player who has none, type give NAME CHIPS."
    refusals = [
      ("give cleo 0", bad_size),
      ("give cleo 11", bad_size),
      ("give cleo -1", bad_size),
      ("give cleo five", bad_size),
      ("give zed 5", "nobody at this table has that name."),
      ("give ann 5", "you can't give chips to yourself."),
      ("give bob 5", "you can only give to a player who has no chips."),
      ("give", form),
      ("give cleo", form),
    ]
    for (line, why) in refusals { expect send("ann", "{line}\n") == "Sorry: {why}\n" }

    // Having ann's name, at another table or none, is no way to give her chips away.
    expect send("new", "give cleo 5\n").ends_with("you aren't at a table. Type join TABLE NAME.\n")
    expect send("new", "join elm ann\ngive cleo 5\n").ends_with("Sorry: the game hasn't started.\n")

    expect receive("bob") == "" and receive("cleo") == ""
    expect send("ann", "give cleo 1\n")
      == "ann gives 1 chip to cleo.\nChips: ann 59, bob 60, cleo 1. Carried-over pot: 60.\n"
  })
}

test "a player can't stake chips that they don't have, or give away those of a sealed bet"
    with scenarios {
  with_server(() => {
    ruin_cleo(anns_loss: 54)
    build_track(trio)
    expect send("ann", "look\n").contains("Chips: ann 6, bob 60, cleo 0.")
    expect send("ann", "bet cork 4 7\n") == "Sorry: you don't have that many chips.\n"
    expect send("ann", "bet cork 4 5\n").starts_with("Your bet is sealed.")
    expect send("ann", "give cleo 2\n")
      == "Sorry: that would leave too few chips for your sealed bet.\n"
    expect send("ann", "give cleo 1\n").starts_with("ann gives 1 chip to cleo.\n")
  })
}

test "of two players who give to a third at once, exactly one parts with chips" with scenarios {
  with_server(() => {
    ruin_cleo()
    replies = simulate(only: [], () => tasks.map_index(2, i => send(trio[i], "give cleo 5\n")))
    refused =
      replies.map(reply => reply.contains("Sorry: you can only give to a player who has no"))
    expect refused[0] != refused[1]
    expect receive("cleo")
      == if refused[0] {
        "bob gives 5 chips to cleo.\nChips: ann 60, bob 55, cleo 5. Carried-over pot: 60.\n"
      } else {
        "ann gives 5 chips to cleo.\nChips: ann 55, bob 60, cleo 5. Carried-over pot: 60.\n"
      }
  })
}

// Starts a game between ann, bob and robo, and returns what ann and bob are told.
fn start_game_with_robo() -> (Text, Text) {
  sit(["ann", "bob"])
  seat_computers(["robo"])
  (send("ann", "start\n"), receive("bob"))
}

test "a player who has walked away is waited for twice, and then leaves the table" with scenarios {
  with_server(() => {
    (opening, bobs_opening) = start_game_with_robo()
    rejoin = rejoin_line(bobs_opening)
    _ = send("ann", answer(opening))
    wait(91s)
    expect send("ann", answer(receive("ann"))).ends_with("Waiting for bob.\n")
    expect receive("bob").ends_with("Your move: pick PIECE\n")

    wait(91s)
    told = receive("ann")
    expect told.starts_with("Time's up for bob.\nbob has gone, and the game carries on.\n")
    expect not told.contains(key_in(bobs_opening))
    expect receive("bob").cut_text(" is picked for you.\n").1
      == "You leave the table, because you've twice kept others waiting until your time ran out.\n"
        + "To come back, type: {rejoin}"
    expect send("bob", "pick wok\n") == "Sorry: you aren't at a table. Type join TABLE NAME.\n"

    rest = play_to_end(["ann"])
    expect not rest.contains("Waiting for")
    expect rest.ends_with("At the table: ann, robo (computer). {too_few}")
    expect receive("bob") == ""
  })
}

test "a player who is made to leave while betting is told nothing of the next step" with scenarios {
  with_server(() => {
    (_, bobs_opening) = start_game_with_robo()
    build_track(["ann", "bob"])
    _ = send("ann", "pass cork\n")
    wait(91s)
    _ = send("ann", "pass glass\n")
    _ = receive("bob")
    wait(91s)
    expect receive("bob")
      == "Time's up for bob.\n"
        + "You leave the table, because you've twice kept others waiting until your time ran out.\n"
        + "To come back, type: {rejoin_line(bobs_opening)}"

    told = receive("ann")
    expect told.contains(" on glass to stop at ") and told.ends_with("or pass steel\n")
  })
}

test "a player who was made to leave can sit elsewhere, and has to get up to rejoin"
    with scenarios {
  with_server(() => {
    (_, bobs_opening) = start_game_with_robo()
    for _ in 0..2 {
      make_move("ann")
      wait(91s)
    }

    expect send("bob", "join ash bob\n").ends_with("bob sits down. At the table: bob. {too_few}")
    expect send("ann", answer(receive("ann"))).starts_with("You take the ")
    expect receive("bob") == ""

    rejoin = rejoin_line(bobs_opening)
    expect send("bob", rejoin) == "Sorry: you're already at a table. Type leave first.\n"
    expect send("bob", "leave\n") == "You leave the table.\n"
    expect send("bob", rejoin).starts_with("bob is back.\n")
  })
}

test "at any pace, a player who is made to leave stays connected, and can rejoin" with scenarios {
  move_time = each(90s, 1h)
  settings: List<Text> = ["--listen", "127.0.0.1:8090", "--move-time={move_time}"]
  scenarios.run(main, settings: settings, () => {
    sit(["bob"])
    wait(29m, jumps: 10)
    sit(["ann"])
    seat_computers(["robo"])
    _ = send("ann", "start\n")
    for _ in 0..2 {
      make_move("ann")
      wait(move_time + 1s, jumps: 10)
    }

    told = receive("bob")
    expect told.ends_with("To come back, type: {rejoin_line(told)}")
    expect send("bob", rejoin_line(told)).ends_with("Your move: pick PIECE\n")
  })
}

const shared_win = "Final chips: ann 60, bob 60, cleo 60.\n"
  + "Game over: ann, bob, cleo share the win with 60 chips!\n"

// The trio pass on every marble, and bob is cut off during the last reveal. Returns their lines for
// rejoining, once the game is over.
fn cut_bob_off_at_the_end() -> List<Text> {
  lines = start_game().map(told => rejoin_line(told))
  for next_round in 2..=4 {
    build_track(trio)
    for marble in Marble.all {
      for name in trio { _ = send(name, "pass {marble.name}\n") }
    }

    if next_round <= 3 { _ = time_until("=== Round {next_round} of 3 ===") }
  }

  close("bob")
  _ = time_until("Game over")
  for name in trio { _ = receive(name) }
  lines
}

test "a player who was cut off in the last reveal can learn that they won" with scenarios {
  with_server(() => {
    lines = cut_bob_off_at_the_end()
    told = send("bob", lines[1])
    expect told.contains("Staked 0, paid 0.\n")
    expect told.ends_with("{shared_win}Your seat was given up. To sit down, type join oak NAME.\n")
    expect send("bob", "look\n") == "Sorry: you aren't at a table. Type join TABLE NAME.\n"
    expect receive("ann") == "" and receive("cleo") == ""

    screen = send("ann", "look\n")
    expect screen.ends_with("{shared_win}At the table: ann, cleo. {too_few}")
    expect send("new", lines[2]).ends_with("cleo is back.\n{screen}")

    wrong_key = "Sorry: no seat at that table has that key.\n"
    expect send("bob", "rejoin oak {"0".repeat(32)}\n") == wrong_key
    if each("another game", "cleared") == "another game" {
      expect send("ann", "bot robo\nstart\n").ends_with("Your move: pick PIECE\n")
    } else {
      for name in ["ann", "new"] { _ = send(name, "leave\n") }
    }

    expect send("bob", lines[1]) == wrong_key
  })
}

test "a player who leaves and joins again between games gets a new key, and the others keep theirs"
    with scenarios {
  with_server(() => {
    (opening, bobs_opening) = start_game_with_robo()
    old_line = rejoin_line(bobs_opening)
    result = play_to_end(["ann", "bob"]).cut_text("Final chips: ").1?.cut('!').0
      else panic("the game has no result")
    expect send("bob", "leave\njoin oak bob\n").contains("bob sits down")

    told = send("new", old_line)
    expect told.contains(result) and told.contains("Your seat was given up.")
    expect receive("bob") == ""
    expect send("bob", "look\n").contains("At the table: ann, robo (computer), bob.")

    expect rejoin_line(send("ann", "start\n")) == rejoin_line(opening)
    expect rejoin_line(receive("bob")) != old_line
    expect send("new", old_line) == "Sorry: no seat at that table has that key.\n"
  })
}

const advised_to_rejoin = "Sorry: a game is under way at that table. "
  + "If you have a seat there, type rejoin TABLE KEY. Otherwise, choose another table.\n"

test "during a game, look and leave show a player their own key, and join says to use it"
    with scenarios {
  with_server(() => {
    (opening, bobs_opening) = start_game_with_robo()
    (own, bobs) = (rejoin_line(opening), rejoin_line(bobs_opening))
    screen = send("ann", "look\n")
    expect screen.contains(own) and screen.ends_with("Your move: pick PIECE\n")
    bobs_screen = send("bob", "look\n")
    expect bobs_screen.contains(bobs) and not bobs_screen.contains(own)

    expect send("ann", "leave\n") == "To come back, type: {own}You leave the table.\n"
    expect receive("bob") == "ann has gone, and the game carries on.\n"
    expect send("ann", "join oak ann\n") == advised_to_rejoin
    expect send("ann", own) == "ann is back.\n{screen}"

    _ = play_to_end(["ann", "bob"])
    expect not send("ann", "look\n").contains("rejoin")
    expect send("ann", "leave\n") == "You leave the table.\n"
  })
}
