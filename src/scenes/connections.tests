// What a connection may send, and when it's ended.
import server/scenarios { wait, write_bytes }
import ../main {
  answer, receive, send, sit, start_game, steps_before_reveal, trio, with_options, with_server,
}

test "anyone can list the pieces" with scenarios {
  with_server(() => {
    expect receive("ann").starts_with("Welcome to Kitchen Marble Run!")
    lines = send("ann", "pieces\r\n")
    expect lines.count("\n") == 25
    expect lines.contains("  jelly     jelly jump                2  6 to 15      1/2/3\n")
  })
}

test "a mistake is explained, and the player can carry on" with scenarios {
  with_server(() => {
    sit(["ann"])
    _ = receive("bob")
    expect send("bob", "\n") == ""
    expect send("bob", "dance\n") == "Sorry: that isn't a command. Type help to list them.\n"
    expect send("bob", "join oak\n") == "Sorry: to sit down, type join TABLE NAME.\n"
    expect send("bob", "rejoin oak\n") == "Sorry: to take your seat again, type rejoin TABLE KEY.\n"
    expect send("bob", "look\n") == "Sorry: you aren't at a table. Type join TABLE NAME.\n"
    expect send("bob", "join oak ANN\n") == "Sorry: someone at that table has that name.\n"
    expect send("ann", "join elm ann\n") == "Sorry: you're already at a table. Type leave first.\n"
    expect send("bob", "help\n").contains("join TABLE NAME")
  })
}

test "a line that's too long ends the connection" with scenarios {
  with_server(() => {
    reply = write_bytes("ann", "x".repeat(300), 1s)
    expect reply.bytes().ends_with("That line was too long. Goodbye.\n")
    expect reply.is_closed()
  })
}

test "a line may have 256 bytes, and no more" with scenarios {
  with_server(() => {
    expect send("ann", "{"help".pad_end(256)}\n").contains("Commands:")
    expect send("ann", "{"help".pad_end(257)}\n") == "That line was too long. Goodbye.\n"
  })
}

test "a player who stops reading is dropped after a minute, and doesn't hold up the others"
    with scenarios {
  with_server(() => {
    told = start_game()

    // These replies are more than the network and an outbox hold, and cleo never reads them.
    _ = write_bytes("cleo", "pieces\n".repeat(200), 0s)
    for at in 0..2 {
      expect send(trio[at], answer(told[at])).starts_with("You take the ")
    }

    wait(65s)
    next = receive("ann")
    expect next.starts_with("cleo has gone") and next.ends_with("Your move: pick PIECE\n")
  })
}

test "a connection that's silent for 30 minutes is ended, and its seat is freed" with scenarios {
  with_server(() => {
    sit(["ann"])
    for _ in 0..3 { wait(599s) }
    expect receive("ann") == ""
    wait(5s)
    expect receive("ann") == "You've been quiet for a long time. Goodbye.\n"
    expect send("new", "join oak ann\n").contains("ann sits down. At the table: ann.")
  })
}

test "a player who waited long for a game to start has the whole time for their move"
    with scenarios {
  with_server(() => {
    sit(["ann"])
    for _ in 0..3 { wait(590s) }
    sit(["bob", "cleo"])
    _ = send("bob", "start\n")
    told = receive("ann")
    wait(80s)
    expect send("ann", answer(told)).starts_with("You take the ")
  })
}

test "with an hour for each move, a player isn't cut off while waiting for the others"
    with scenarios {
  with_options(["--move-time", "1h"], () => {
    told = start_game()
    _ = send("ann", answer(told[0]))
    wait(45m)
    expect receive("ann") == ""
  })
}

test "at any pace, players who only type their moves, and in time, are never cut off"
    with scenarios {
  (move_time, reveal_time) = each((90s, 2s), (2h, 2s), (2h, 20m))
  with_options(["--move-time={move_time}", "--reveal-time={reveal_time}"], () => {
    sit(["ann", "bob", "cleo"])
    wait(each(1s, 29m + 50s), jumps: 10)
    var told = trio.map(name => send(name, if name == "ann" { "start\n" } else { "" }))

    // For a round and a pick, each player moves at once in one step, and late in the next.
    for step in 0..steps_before_reveal + 1 {
      while answer(told[0]) == "" {
        wait(reveal_time, jumps: 10)
        for at, name in trio { told[at] += receive(name) }
        expect not told[0].contains("Goodbye")
      }

      moves = told.map(text => answer(text))
      for is_late in [false, true] {
        if is_late { wait(move_time - reveal_time - 5s, jumps: 10) }
        for at, name in trio {
          if is_late == ((step + at) % 2 == 0) { told[at] += send(name, moves[at]) }
        }
      }

      for at, name in trio { told[at] += receive(name) }
      for trouble in ["Goodbye", "has gone", "Time's up", "Sorry"] {
        expect not told.any(text => text.contains(trouble))
      }
    }

    expect told[0].contains("=== Round 2 of 3 ===")
  })
}

test "a player who stays silent in a game is cut off once their extra time is over" with scenarios {
  with_server(() => {
    _ = start_game()
    wait(30m + 2 * 90s + 17 * 2s - 5s, jumps: 3000)
    expect not receive("ann").contains("Goodbye")
    wait(10s)
    expect receive("ann").ends_with("You've been quiet for a long time. Goodbye.\n")
  })
}
