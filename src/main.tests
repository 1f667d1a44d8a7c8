// These tests run the real main on a simulated network and clock.
import server/scenarios { checkpoint, send_sigterm, write_bytes }

fn with_server(scenario: fn()) {
  scenarios.run(main, settings: ["--listen", "127.0.0.1:8090"], scenario)
}

// Sends text on the named connection, which stays open, and returns what arrives soon after.
fn send(connection: Str, text: Str) -> Text {
  write_bytes(connection, text, 100ms).bytes().utf8_lossy()
}

fn receive(connection: Str) -> Text { send(connection, "") }

test "anyone can list the pieces" with scenarios {
  with_server(() => {
    lines = send("ann", "pieces\r\n")
    expect lines.count("\n") == 25
    expect lines.contains("  jelly     jelly jump                2  6 to 15      1/2/3\n")
  })
}

test "a line that's too long ends the connection" with scenarios {
  with_server(() => {
    reply = write_bytes("ann", "x".repeat(300), 1s)
    expect reply.bytes().ends_with("That line was too long. Goodbye.\n")
    expect reply.is_closed()
  })
}

test "a shutdown says goodbye, and doesn't wait for an idle player" with scenarios {
  with_server(() => {
    _ = send("ann", "pieces\n")
    since = checkpoint()
    send_sigterm()
    expect since.exit_codes() == [0]
    expect checkpoint().at - since.at < 1000
    expect receive("ann") == "The kitchen is closing. Goodbye.\n"
  })
}
