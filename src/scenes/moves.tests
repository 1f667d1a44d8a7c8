// People play a game, and make their moves.
import tasks
import server/scenarios { wait }
import ../main {
  answer, build_track, make_move, picks, placings, play_steps, play_to_end, receive, seat_computers,
  send, sit, start_game, start_game_with_robo, steps_before_reveal, trio, with_server,
}
import ../pieces { Piece }

test "three players play a whole game, and can then play another" with scenarios {
  with_server(() => {
    _ = start_game()
    told = play_to_end(trio)
    expect told.contains("=== Round 3 of 3 ===")
    expect told.count("\nPiece 1, from ") == 3 and told.count("Staked 27, ") == 3
    expect told.ends_with("At the table: ann, bob, cleo. Anyone may type start.\n")
    expect send("bob", "start\n").contains("Chips: ann 60, bob 60, cleo 60. Carried-over pot: 0.")
  })
}

test "players who move at once end the step exactly once" with scenarios {
  with_server(() => {
    told = start_game()
    replies = simulate(only: [], () => tasks.map_index(3, i => send(trio[i], answer(told[i]))))
    for at, name in trio {
      text = replies[at] + receive(name)
      expect text.starts_with("You take the ") and text.count("Your move: pick") == 1
    }
  })
}

test "a move that the rules refuse is explained" with scenarios {
  with_server(() => {
    (opening, bobs_opening) = start_game_with_robo()
    expect send("ann", "place wok\n")
      == "Sorry: it isn't the time for that. Type look to see what's next.\n"
    expect send("ann", answer(bobs_opening)) == "Sorry: that piece isn't in this pack.\n"
    expect send("ann", answer(opening)).starts_with("You take the ")
    expect send("ann", answer(opening))
      == "Sorry: you've made your move, and have to wait for the others.\n"

    _ = send("bob", answer(bobs_opening))
    play_steps(["ann", "bob"], picks - 1)
    expect send("ann", answer(send("bob", "look\n")))
      .ends_with("Sorry: that piece isn't in your hand.\n")
    play_steps(["ann", "bob"], placings)
    expect send("ann", "bet cork 13 1\n")
      .ends_with("Sorry: the track has no piece with that number.\n")
  })
}

test "nothing that a player is told gives away another's move" with scenarios {
  with_server(() => {
    _ = start_game()
    for _ in 0..steps_before_reveal {
      _ = receive("ann")
      before = send("ann", "look\n")
      make_move("bob")
      expect send("ann", "look\n") == before
      expect before.count("  bob   ?\n") == 4 and before.count("  cleo  ?\n") == 4

      make_move("cleo")
      _ = send("ann", answer(before))
    }

    expect send("ann", "look\n").contains("bob bets 3 on steel to stop at the mug.")
  })
}

// The last thing that the prompt for a bet offers.
fn pass_line(name: Str) -> Text {
  _ = receive(name)
  Text(send(name, "look\n").cut_text("CHIPS, or ").1 else panic("it isn't time to bet"))
}

test "a pass that's sent twice, or too late, doesn't cost a player their next bet" with scenarios {
  with_server(() => {
    _ = start_game()
    build_track(trio)
    for name in trio[1..] { _ = send(name, pass_line(name)) }
    pass = pass_line("ann")
    if each("twice", "late") == "twice" { _ = send("ann", pass) } else { wait(91s) }
    expect receive("bob").contains("Where will glass stop?")

    _ = receive("ann")
    expect pass == "pass cork\n"
    expect send("ann", pass) == "Sorry: the marble that's open for betting is glass.\n"
    expect send("ann", "pass\n")
      == "Sorry: a pass names its marble. Type pass MARBLE, as in pass cork.\n"
    expect send("ann", "bet glass 4 5\n").starts_with("Your bet is sealed.")
  })
}

test "a bet on piece 1 isn't offered, and is refused without taking any chips" with scenarios {
  with_server(() => {
    _ = start_game()
    build_track(trio)
    expect send("ann", "bet cork 1 5\n")
      .ends_with("Sorry: no marble can stop at piece 1, so choose a later spot.\n")
    expect send("ann", "look\n").contains("SPOT is 2 to 12 or mug")
    expect send("ann", "bet cork 2 5\n").starts_with("Your bet is sealed.")
    for name in trio[1..] { _ = send(name, "pass cork\n") }
    expect send("ann", "look\n").contains("Chips: ann 55, bob 60, cleo 60.")
  })
}

test "a place that comes too late lays its piece at the player's next place" with scenarios {
  with_server(() => {
    sit(["ann"])
    seat_computers(["robo", "tin"])
    var told = send("ann", "start\n")
    for _ in 0..picks { told = send("ann", answer(told)) }
    expect told.contains("Choose piece 1 of 12")

    wait(91s)
    told = receive("ann")
    expect told.contains(" is laid face down for you, as piece 1.\n")
    line = answer(told)
    piece = Piece.from_name(line.trim().trim_prefix("place ")) else panic("no piece was named")
    expect send("ann", line)
      .starts_with("You lay the {piece.title} face down.\n\nChoose piece 7 of 12")
    expect send("ann", "look\n").contains("    4  ann   {piece.title}\n")
  })
}
