// People play with computer players.
import tasks
import server/scenarios { close, wait }
import ../helpers { rejoin_line }
import ../main {
  answer, build_track, picks, placings, play_to_end, receive, seat_computers, send, sit,
  steps_before_reveal, time_until, too_few, with_server,
}

test "one person plays a whole game with two computer players, who stay for the next"
    with scenarios {
  with_server(() => {
    roll_call = "At the table: ann, robo (computer), tin (computer). Anyone may type start.\n"
    expect send("ann", "join oak ann\n").ends_with("At the table: ann. {too_few}")
    seat_computers(["robo"])
    expect send("ann", "bot Tin\n") == "ann seats the computer player tin. {roll_call}"

    var told = send("ann", "start\n")
    expect told.count("rejoin oak ") == 1
    for _ in 0..steps_before_reveal { told += send("ann", answer(told)) }
    expect told.ends_with("The marbles leave the chute at speed 10...\n")
    expect 1500ms <= time_until("Piece 1, ") <= 2500ms

    told += play_to_end(["ann"])
    expect not told.contains("Waiting for") and told.contains("=== Round 3 of 3 ===")
    final_chips = (told.cut_text("Final chips: ").1 else panic("no final chips")).cut('.').0
    expect final_chips.replace(",", "").words().filter_map(word => word.to_int()).sum() == 180
    expect told.ends_with(roll_call)
    expect send("ann", "start\n").contains("Chips: ann 60, robo 60, tin 60.")
  })
}

test "a computer player is never waited for, and its bet is shown with the others" with scenarios {
  with_server(() => {
    sit(["ann", "bob"])
    seat_computers(["robo"])
    expect send("ann", answer(send("ann", "start\n"))).ends_with("Waiting for bob.\n")
    expect send("ann", "look\n").ends_with("Waiting for bob.\n")
    wait(88s)
    expect receive("ann") == ""
    wait(2s)
    expect receive("ann").starts_with("Time's up for bob.\n")

    build_track(["ann", "bob"], picks_made: 1)
    _ = receive("ann")
    sealed = send("ann", "bet cork mug 3\nlook\n")
    expect sealed.contains("Chips: ann 60, bob 60, robo 60.") and not sealed.contains("robo bets")
    expect sealed.count("  robo  ?\n") == 4

    _ = send("bob", "bet cork 4 2\n")
    shown = receive("ann")
    expect ["ann", "bob", "robo"].all(name => shown.count("\n{name} bets ") == 1)
    expect not send("ann", "look\n").contains("robo 60")
  })
}

test "a computer player is refused a seat for the reasons that a person is" with scenarios {
  with_server(() => {
    expect send("ann", "bot robo\n").ends_with("you aren't at a table. Type join TABLE NAME.\n")
    sit(["ann", "bob"])
    seat_computers(["robo"])
    roll_call = "At the table: ann, bob, robo (computer). Anyone may type start.\n"
    expect receive("bob") == "ann seats the computer player robo. {roll_call}"

    for name in ["bob", "ROBO"] {
      expect send("ann", "bot {name}\n") == "Sorry: someone at that table has that name.\n"
    }

    expect send("ann", "bot seventeen-letters\n").starts_with("Sorry: a name has 1 to 16 letters")
    expect send("ann", "bot\n") == "Sorry: to seat a computer player, type bot NAME.\n"
    expect send("bob", "look\n") == roll_call

    if each("full", "playing") == "full" {
      seat_computers(["r4", "r5", "r6"])
      expect send("ann", "bot tin\n") == "Sorry: that table is full.\n"
    } else {
      expect send("ann", "start\nbot tin\n")
        .ends_with("Sorry: a game is under way at that table.\n")
    }
  })
}

test "seating computer players counts toward the table's limit on joins" with scenarios {
  with_server(() => {
    sit(["ann"])
    expect send("ann", "bot robo\ndismiss robo\n".repeat(30)).count("ann seats ") == 19
    expect send("bob", "join oak bob\n").contains("too much coming and going")
  })
}

test "anyone at a table can dismiss a computer player between games, and nobody else"
    with scenarios {
  with_server(() => {
    sit(["ann", "bob"])
    seat_computers(["robo"])
    expect send("dan", "dismiss robo\n").ends_with("you aren't at a table. Type join TABLE NAME.\n")
    expect send("ann", "dismiss bob\n") == "Sorry: only a computer player can be dismissed.\n"
    expect send("ann", "dismiss zed\n") == "Sorry: nobody at this table has that name.\n"
    expect send("ann", "dismiss a b\n")
      == "Sorry: to remove a computer player, type dismiss NAME.\n"
    expect send("ann", "look\n").starts_with("At the table: ann, bob, robo (computer).")

    news = "bob dismisses the computer player robo. At the table: ann, bob. {too_few}"
    expect send("bob", "dismiss robo\n").ends_with(news)
    expect receive("ann") == news
    expect send("ann", "start\n") == "Sorry: a game needs at least 3 players.\n"

    seat_computers(["robo"])
    _ = send("ann", "start\n")
    expect send("ann", "dismiss robo\n") == "Sorry: a game is under way at that table.\n"
  })
}

test "at a full table, the computer player that was seated last gets up for a person"
    with scenarios {
  with_server(() => {
    sit(["ann"])
    seat_computers(["r1", "r2", "r3"])
    sit(["bob"])
    seat_computers(["r4"])
    front = "At the table: ann, r1 (computer), r2 (computer)"
    expect send("cleo", "join oak r4\n").ends_with("Sorry: someone at that table has that name.\n")
    expect send("ann", "look\n").starts_with("{front}, r3 (computer), bob, r4 (computer).")

    news = "The computer player r4 gets up, and cleo sits down. "
      + "{front}, r3 (computer), bob, cleo. Anyone may type start.\n"
    expect send("cleo", "join oak cleo\n") == news
    expect receive("ann") == news
    expect send("dan", "join oak dan\n")
      .contains("r3 gets up, and dan sits down. {front}, bob, cleo, dan.")
  })
}

test "a join that comes too soon, or during a game, removes no computer player" with scenarios {
  with_server(() => {
    sit(["ann"])
    seat_computers(["r1", "r2", "r3", "r4", "r5"])
    _ = send("ann", each("dismiss r5\nbot r5\n".repeat(14), "start\n"))
    expect send("bob", "join oak bob\n").contains("Sorry: ")
    expect receive("ann") == "" and send("ann", "look\n").contains(", r5 ")
  })
}

test "of people who race for two computer players' seats, exactly two get one" with scenarios {
  with_server(() => {
    sit(["ann", "bob", "cleo", "dan"])
    seat_computers(["robo", "tin"])
    replies = simulate(only: [], () => tasks.map_index(3, i => send("p{i}", "join oak p{i}\n")))
    expect replies.count(reply => reply.contains("sits down")) == 2
    expect replies.count(reply => reply.ends_with("Sorry: that table is full.\n")) == 1
    expect receive("ann").count(" gets up") == 2
  })
}

// Plays with robo and tin, and hangs up before betting on glass. Returns the line for rejoining.
fn desert_computers() -> Text {
  sit(["ann"])
  seat_computers(["robo", "tin"])
  var told = send("ann", "start\n")
  for _ in 0..picks + placings + 1 { told += send("ann", answer(told)) }
  expect told.ends_with("or pass glass\n")
  close("ann")
  rejoin_line(told)
}

test "computer players wait for the last person to come back, and get no second move"
    with scenarios {
  with_server(() => {
    rejoin = desert_computers()
    wait(4m)
    expect send("ann", rejoin).ends_with("or pass glass\n")
    wait(89s)
    expect receive("ann") == ""

    expect send("ann", "bet glass 4 1\n").ends_with("or pass steel\n")
    screen = send("ann", "look\n")
    for name in ["robo", "tin"] {
      bets = screen.lines().filter(line => line.starts_with("{name} bets "))
      expect bets.size == 2 and bets[0].contains(" on cork ") and bets[1].contains(" on glass ")
    }
  })
}

test "computer players don't keep a table going" with scenarios {
  with_server(() => {
    if each("during a game", "between games") == "during a game" {
      _ = desert_computers()
      wait(301s)
    } else {
      sit(["ann"])
      seat_computers(["robo", "tin"])
      _ = send("ann", each("leave\n", "quit\n"))
    }

    expect send("bob", "join oak bob\n").ends_with("At the table: bob. {too_few}")
  })
}
