// People leave a game, and come back to it or for its result.
import tasks
import server/scenarios { close, wait, write_bytes }
import ../helpers { rejoin_line }
import ../main {
  advised_to_rejoin, answer, build_track, play_to_end, receive, send, start_game,
  start_game_with_robo, time_until, too_few, trio, with_server,
}
import ../pieces { Marble }

test "nobody waits for a player who has gone, and none of their chips are bet" with scenarios {
  with_server(() => {
    told = start_game()
    for at in 0..2 { _ = send(trio[at], answer(told[at])) }
    close("cleo")
    next = receive("ann")
    expect next.starts_with("cleo has gone") and next.ends_with("Your move: pick PIECE\n")

    rest = play_to_end(trio[..2])
    expect rest.count("Chips: ") + rest.count("Final chips: ") == rest.count("cleo 60.")
    expect rest.ends_with("At the table: ann, bob. {too_few}")
  })
}

test "look doesn't say that the game is waiting for a player who has gone" with scenarios {
  with_server(() => {
    told = start_game()
    close("bob")
    expect send("ann", answer(told[0])).ends_with("Waiting for cleo.\n")
    expect send("ann", "look\n").ends_with("Waiting for cleo.\n")
  })
}

test "during a game, look and leave show a player their own key, and join says to use it"
    with scenarios {
  with_server(() => {
    (opening, bobs_opening) = start_game_with_robo()
    (own, bobs) = (rejoin_line(opening), rejoin_line(bobs_opening))
    screen = send("ann", "look\n")
    expect screen.contains(own) and screen.ends_with("Your move: pick PIECE\n")
    bobs_screen = send("bob", "look\n")
    expect bobs_screen.contains(bobs) and not bobs_screen.contains(own)

    expect send("ann", "leave\n") == "To come back, type: {own}You leave the table.\n"
    expect receive("bob") == "ann has gone, and the game carries on.\n"
    expect send("ann", "join oak ann\n") == advised_to_rejoin
    expect send("ann", own) == "ann is back.\n{screen}"

    _ = play_to_end(["ann", "bob"])
    expect not send("ann", "look\n").contains("rejoin")
    expect send("ann", "leave\n") == "You leave the table.\n"
  })
}

test "a player who is cut off gets their seat back with their key, and only with it"
    with scenarios {
  with_server(() => {
    told = start_game()
    expect Set.of(told.map(text => rejoin_line(text))).size == 3
    _ = send("bob", answer(told[1]))
    before = send("bob", "look\n")
    close("bob")

    _ = receive("new")
    for line in ["rejoin oak bob\n", rejoin_line(told[1]).replace("oak", "elm")] {
      expect send("new", line) == "Sorry: no seat at that table has that key.\n"
    }

    expect send("new", "join oak bob\n") == advised_to_rejoin
    expect send("new", rejoin_line(told[1])) == "bob is back.\n{before}"
    expect receive("ann") == "bob has gone, and the game carries on.\nbob is back.\n"
    expect send("ann", rejoin_line(told[1])).starts_with("Sorry: you're already at a table.")
  })
}

test "a player who quits is given no key, and can rejoin in capitals" with scenarios {
  with_server(() => {
    (_, bobs_opening) = start_game_with_robo()
    reply = write_bytes("bob", "quit\n", 1s)
    expect reply.bytes() == "Goodbye.\n" and reply.is_closed()
    expect receive("ann") == "bob has gone, and the game carries on.\n"

    _ = receive("new")
    expect send("new", rejoin_line(bobs_opening).upper_ascii()).starts_with("bob is back.\n")
  })
}

test "when connections race for a seat with its key, only one is left in it" with scenarios {
  with_server(() => {
    told = start_game()
    _ = simulate(only: [], () => tasks.map_index(2, i => send("new-{i}", rejoin_line(told[1]))))
    expect receive("bob") == "Another connection has used your key, and taken your seat.\n"
    expect send("bob", answer(told[1])).starts_with("Sorry: you aren't at a table.")
    close("bob")

    replies = ["new-0", "new-1"].map(name => send(name, answer(told[1])))
    expect replies.count(reply => reply.contains("You take the ")) == 1
    expect replies.count(reply => reply.contains("Sorry: you aren't at a table.")) == 1
  })
}

test "a game that everyone has left is kept as it was for five minutes" with scenarios {
  with_server(() => {
    told = start_game()
    for name in trio { close(name) }
    wait(299s)
    expect answer(send("ann", rejoin_line(told[0]))) == answer(told[0])
    wait(60s)
    expect receive("ann") == ""

    close("ann")
    wait(301s)
    expect send("ann", rejoin_line(told[0])).ends_with("no seat at that table has that key.\n")
    expect send("ann", "join oak ann\n").starts_with("ann sits down. At the table: ann.")
  })
}

test "the first player back in a deserted game doesn't wait for the others" with scenarios {
  with_server(() => {
    told = start_game()
    _ = send("ann", answer(told[0]))
    for name in trio {
      close(name)
      wait(1s)
    }

    expect send("ann", rejoin_line(told[0])).ends_with("Your move: pick PIECE\n")
  })
}

const shared_win = "Final chips: ann 60, bob 60, cleo 60.\n"
  + "Game over: ann, bob, cleo share the win with 60 chips!\n"

// The trio pass on every marble, and bob is cut off during the last reveal. Returns their lines for
// rejoining, once the game is over.
fn cut_bob_off_at_the_end() -> List<Text> {
  lines = start_game().map(told => rejoin_line(told))
  for next_round in 2..=4 {
    build_track(trio)
    for marble in Marble.all {
      for name in trio { _ = send(name, "pass {marble.name}\n") }
    }

    if next_round <= 3 { _ = time_until("=== Round {next_round} of 3 ===") }
  }

  close("bob")
  _ = time_until("Game over")
  for name in trio { _ = receive(name) }
  lines
}

test "a player who was cut off in the last reveal can learn that they won" with scenarios {
  with_server(() => {
    lines = cut_bob_off_at_the_end()
    told = send("bob", lines[1])
    expect told.contains("Staked 0, paid 0.\n")
    expect told.ends_with("{shared_win}Your seat was given up. To sit down, type join oak NAME.\n")
    expect send("bob", "look\n") == "Sorry: you aren't at a table. Type join TABLE NAME.\n"
    expect receive("ann") == "" and receive("cleo") == ""

    screen = send("ann", "look\n")
    expect screen.ends_with("{shared_win}At the table: ann, cleo. {too_few}")
    expect send("new", lines[2]).ends_with("cleo is back.\n{screen}")

    wrong_key = "Sorry: no seat at that table has that key.\n"
    expect send("bob", "rejoin oak {"0".repeat(32)}\n") == wrong_key
    if each("another game", "cleared") == "another game" {
      expect send("ann", "bot robo\nstart\n").ends_with("Your move: pick PIECE\n")
    } else {
      for name in ["ann", "new"] { _ = send(name, "leave\n") }
    }

    expect send("bob", lines[1]) == wrong_key
  })
}

test "a player who leaves and joins again between games gets a new key, and the others keep theirs"
    with scenarios {
  with_server(() => {
    (opening, bobs_opening) = start_game_with_robo()
    old_line = rejoin_line(bobs_opening)
    result = play_to_end(["ann", "bob"]).cut_text("Final chips: ").1?.cut('!').0
      else panic("the game has no result")
    expect send("bob", "leave\njoin oak bob\n").contains("bob sits down")

    told = send("new", old_line)
    expect told.contains(result) and told.contains("Your seat was given up.")
    expect receive("bob") == ""
    expect send("bob", "look\n").contains("At the table: ann, robo (computer), bob.")

    expect rejoin_line(send("ann", "start\n")) == rejoin_line(opening)
    expect rejoin_line(receive("bob")) != old_line
    expect send("new", old_line) == "Sorry: no seat at that table has that key.\n"
  })
}
