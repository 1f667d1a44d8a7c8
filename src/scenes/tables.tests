// People sit down at tables, and get up.
import tasks
import server/scenarios { close, write_bytes }
import ../helpers { rejoin_line }
import ../main { advised_to_rejoin, receive, send, sit, start_game, too_few, with_server }

test "players at a table see each other come and go, and other tables don't" with scenarios {
  with_server(() => {
    sit(["ann", "bob", "cleo"])
    sit(["dan"], "elm")
    expect send("bob", "leave\n") == "You leave the table.\n"
    expect receive("ann") == "bob leaves. At the table: ann, cleo. {too_few}"
    close("cleo")
    expect receive("ann") == "cleo leaves. At the table: ann. {too_few}"
    expect send("dan", "look\n") == "At the table: dan. {too_few}"

    reply = write_bytes("ann", "quit\nlook\n", 1s)
    expect reply.bytes() == "Goodbye.\n" and reply.is_closed()
    expect send("bob", "join oak ann\n").ends_with("At the table: ann. {too_few}")
  })
}

test "of players who race for the last seat, exactly one gets it" with scenarios {
  with_server(() => {
    sit(["ann", "bob", "cleo", "dan", "eve"])
    replies = simulate(only: [], () => tasks.map_index(3, i => send("p{i}", "join oak p{i}\n")))
    expect replies.count(reply => reply.contains("sits down")) == 1
    expect replies.count(reply => reply.ends_with("Sorry: that table is full.\n")) == 2
  })
}

test "a game needs three players, and then its table is closed to others" with scenarios {
  with_server(() => {
    sit(["ann", "bob"])
    expect send("ann", "start\n") == "Sorry: a game needs at least 3 players.\n"
    expect send("ann", "pass cork\n") == "Sorry: the game hasn't started.\n"
    sit(["cleo"])
    expect send("cleo", "start\n").starts_with("cleo starts the game. You have 90s for each")
    expect send("cleo", "start\n") == "Sorry: a game is under way at that table.\n"
    expect send("dan", "join oak dan\n").ends_with(advised_to_rejoin)
  })
}

test "someone who keeps coming and going can't flood the others, or lock them out" with scenarios {
  with_server(() => {
    sit(["dan"], "elm")
    expect send("eve", "join elm eve\nleave\n".repeat(100)).contains("too much coming and going")
    expect receive("dan").count("eve sits down") == 19

    told = start_game()
    close("cleo")
    _ = send("bob", "leave\n{rejoin_line(told[1])}".repeat(100))
    expect send("new", rejoin_line(told[2])).contains("cleo is back")
    expect receive("ann").count("bob is back") == 20
  })
}
