// How long each step lasts, and what becomes of a player who keeps letting it run out.
import server/scenarios { close, wait }
import ../helpers { key_in, rejoin_line }
import ../main {
  answer, build_track, make_move, play_to_end, receive, seat_computers, send, sit, start_game,
  start_game_with_robo, steps_before_reveal, time_until, too_few, trio, with_options, with_server,
}

test "each move gets the move time, each piece the reveal time, and the scores four times that"
    with scenarios {
  with_server(() => {
    _ = start_game()
    for _ in 0..steps_before_reveal {
      wait(88s)
      expect receive("ann") == ""
      expect 1500ms <= time_until("Time's up for ann, bob, cleo.") <= 2500ms
    }

    expect 1500ms <= time_until("Piece 1, ") <= 2500ms
    expect 1500ms <= time_until("Piece 2, ") <= 2500ms
    _ = time_until("Staked 0, ")
    expect 7500ms <= time_until("=== Round 2 of 3 ===") <= 8500ms
  })
}

test "a player who stalls is only waited for until time is up" with scenarios {
  with_server(() => {
    told = start_game()
    expect send("ann", answer(told[0])).ends_with("Waiting for bob, cleo.\n")
    expect send("bob", answer(told[1])).ends_with("Waiting for cleo.\n")
    wait(88s)
    expect receive("ann") == ""
    wait(2s)
    expect receive("ann").starts_with("Time's up for cleo.\n")
    expect receive("cleo").contains("Your hand: ")
  })
}

test "whatever a player does instead of moving, their time is up when it would have been"
    with scenarios {
  with_server(() => {
    told = start_game()
    for at in [0, 2] { _ = send(trio[at], answer(told[at])) }
    wait(45s)

    rejoin = rejoin_line(told[1])
    match each("redial", "take over", "chatter") {
      "redial" => {
        close("cleo")
        expect send("new", rejoin_line(told[2])).contains("cleo is back")
      }
      "take over" => { expect send("new", rejoin).contains("bob is back") }
      else => _ = send("bob", "look\npass cork\nstart\n{rejoin}join elm bob\nhelp\ndance\n")
    }

    wait(42s)
    expect not receive("ann").contains("Time's up")
    wait(3s)
    expect receive("ann").starts_with("Time's up for bob.\n")
  })
}

test "a player who has walked away is waited for twice, and then leaves the table" with scenarios {
  with_server(() => {
    (opening, bobs_opening) = start_game_with_robo()
    rejoin = rejoin_line(bobs_opening)
    _ = send("ann", answer(opening))
    wait(91s)
    expect send("ann", answer(receive("ann"))).ends_with("Waiting for bob.\n")
    expect receive("bob").ends_with("Your move: pick PIECE\n")

    wait(91s)
    told = receive("ann")
    expect told.starts_with("Time's up for bob.\nbob has gone, and the game carries on.\n")
    expect not told.contains(key_in(bobs_opening))
    expect receive("bob").cut_text(" is picked for you.\n").1
      == "You leave the table, because you've twice kept others waiting until your time ran out.\n"
        + "To come back, type: {rejoin}"
    expect send("bob", "pick wok\n") == "Sorry: you aren't at a table. Type join TABLE NAME.\n"

    rest = play_to_end(["ann"])
    expect not rest.contains("Waiting for")
    expect rest.ends_with("At the table: ann, robo (computer). {too_few}")
    expect receive("bob") == ""
  })
}

test "a player who is made to leave while betting is told nothing of the next step" with scenarios {
  with_server(() => {
    (_, bobs_opening) = start_game_with_robo()
    build_track(["ann", "bob"])
    _ = send("ann", "pass cork\n")
    wait(91s)
    _ = send("ann", "pass glass\n")
    _ = receive("bob")
    wait(91s)
    expect receive("bob")
      == "Time's up for bob.\n"
        + "You leave the table, because you've twice kept others waiting until your time ran out.\n"
        + "To come back, type: {rejoin_line(bobs_opening)}"

    told = receive("ann")
    expect told.contains(" on glass to stop at ") and told.ends_with("or pass steel\n")
  })
}

test "a player who was made to leave can sit elsewhere, and has to get up to rejoin"
    with scenarios {
  with_server(() => {
    (_, bobs_opening) = start_game_with_robo()
    for _ in 0..2 {
      make_move("ann")
      wait(91s)
    }

    expect send("bob", "join ash bob\n").ends_with("bob sits down. At the table: bob. {too_few}")
    expect send("ann", answer(receive("ann"))).starts_with("You take the ")
    expect receive("bob") == ""

    rejoin = rejoin_line(bobs_opening)
    expect send("bob", rejoin) == "Sorry: you're already at a table. Type leave first.\n"
    expect send("bob", "leave\n") == "You leave the table.\n"
    expect send("bob", rejoin).starts_with("bob is back.\n")
  })
}

test "at any pace, a player who is made to leave stays connected, and can rejoin" with scenarios {
  move_time = each(90s, 1h)
  with_options(["--move-time={move_time}"], () => {
    sit(["bob"])
    wait(29m, jumps: 10)
    sit(["ann"])
    seat_computers(["robo"])
    _ = send("ann", "start\n")
    for _ in 0..2 {
      make_move("ann")
      wait(move_time + 1s, jumps: 10)
    }

    told = receive("bob")
    expect told.ends_with("To come back, type: {rejoin_line(told)}")
    expect send("bob", rejoin_line(told)).ends_with("Your move: pick PIECE\n")
  })
}
