// These tests run the real main on a simulated network and clock.
import tasks
import server/scenarios { checkpoint, close, send_sigterm, write_bytes }

fn with_server(scenario: fn()) {
  scenarios.run(main, settings: ["--listen", "127.0.0.1:8090"], scenario)
}

// Sends text on the named connection, which stays open, and returns what arrives soon after.
fn send(connection: Str, text: Str) -> Text {
  write_bytes(connection, text, 100ms).bytes().utf8_lossy()
}

fn receive(connection: Str) -> Text { send(connection, "") }

test "anyone can list the pieces" with scenarios {
  with_server(() => {
    expect receive("ann").starts_with("Welcome to Kitchen Marble Run!")
    lines = send("ann", "pieces\r\n")
    expect lines.count("\n") == 25
    expect lines.contains("  jelly     jelly jump                2  6 to 15      1/2/3\n")
  })
}

test "a line that's too long ends the connection" with scenarios {
  with_server(() => {
    reply = write_bytes("ann", "x".repeat(300), 1s)
    expect reply.bytes().ends_with("That line was too long. Goodbye.\n")
    expect reply.is_closed()
  })
}

test "a shutdown says goodbye, and doesn't wait for an idle player" with scenarios {
  with_server(() => {
    _ = send("ann", "pieces\n")
    since = checkpoint()
    send_sigterm()
    expect since.exit_codes() == [0]
    expect checkpoint().at - since.at < 1000
    expect receive("ann") == "The kitchen is closing. Goodbye.\n"
  })
}

// Each player's connection has their name.
fn sit(names: [Str], table_name: Str = "oak") {
  for name in names {
    expect send(name, "join {table_name} {name}\n").contains("{name} sits down")
  }

  for name in names { _ = receive(name) }
}

test "players at a table see each other come and go, and other tables don't" with scenarios {
  with_server(() => {
    sit(["ann", "bob", "cleo"])
    sit(["dan"], "elm")
    expect send("bob", "leave\n") == "You leave the table.\n"
    expect receive("ann") == "bob leaves. At the table: ann, cleo.\n"
    close("cleo")
    expect receive("ann") == "cleo leaves. At the table: ann.\n"
    expect send("dan", "look\n") == "At the table: dan.\n"

    reply = write_bytes("ann", "quit\nlook\n", 1s)
    expect reply.bytes() == "Goodbye.\n" and reply.is_closed()
    expect send("bob", "join oak ann\n").ends_with("At the table: ann.\n")
  })
}

test "a mistake is explained, and the player can carry on" with scenarios {
  with_server(() => {
    sit(["ann"])
    _ = receive("bob")
    expect send("bob", "\n") == ""
    expect send("bob", "dance\n") == "Sorry: that isn't a command. Type help to list them.\n"
    expect send("bob", "look\n") == "Sorry: you aren't at a table. Type join TABLE NAME.\n"
    expect send("bob", "join oak ANN\n") == "Sorry: someone at that table has that name.\n"
    expect send("ann", "join elm ann\n") == "Sorry: you're already at a table. Type leave first.\n"
    expect send("bob", "help\n").contains("join TABLE NAME")
  })
}

test "of players who race for the last seat, exactly one gets it" with scenarios {
  with_server(() => {
    sit(["ann", "bob", "cleo", "dan", "eve"])
    replies = simulate(only: [], () => tasks.map_index(3, i => send("p{i}", "join oak p{i}\n")))
    expect replies.count(reply => reply.contains("sits down")) == 1
    expect replies.count(reply => reply.ends_with("Sorry: that table is full.\n")) == 2
  })
}
