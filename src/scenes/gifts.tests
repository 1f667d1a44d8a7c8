// People give chips to a player who has run out.
import tasks
import server/scenarios { wait }
import ../main { build_track, make_move, receive, send, start_game, time_until, trio, with_server }
import ../physics
import ../pieces { Marble, Piece }

// Puts the track together from what each of the trio sees of it.
fn whole_track() -> List<Piece> {
  for name in trio { _ = receive(name) }
  screens = trio.map(name => send(name, "look\n")).join("")
  List.filled_by(12, at => {
    lines = screens.lines().filter(line => line.trim().starts_with("{at + 1}  "))
    Piece.all.first_where(piece => lines.any(line => line.ends_with("  {piece.title}")))
      else panic("the track has a gap")
  })
}

// Plays up to the draft of round 3. cleo loses 10 on each marble, ann loses `anns_loss` in all, and
// bob passes.
fn ruin_cleo(anns_loss: Size = 0) {
  _ = start_game()
  var to_lose: Int = anns_loss
  for next_round in [2, 3] {
    build_track(trio)
    track = whole_track()
    for marble in Marble.all {
      far_off = if physics.roll(track, marble).stop() < 7 { "mug" } else { "2" }
      _ = send("cleo", "bet {marble.name} {far_off} 10\n")
      _ = send("bob", "pass {marble.name}\n")

      stake = min(10, to_lose)
      to_lose -= stake
      move = if stake == 0 { "pass {marble.name}" } else { "bet {marble.name} {far_off} {stake}" }
      _ = send("ann", "{move}\n")
    }

    _ = time_until("=== Round {next_round} of 3 ===")
  }

  for name in trio { _ = receive(name) }
}

test "a player gives chips to one who has run out, which isn't a move and buys no time"
    with scenarios {
  with_server(() => {
    ruin_cleo()
    for name in trio[1..] { make_move(name) }
    wait(45s)
    news = "ann gives 5 chips to cleo.\nChips: ann 55, bob 60, cleo 5. Carried-over pot: 60.\n"
    expect send("ann", "give Cleo 5\n") == news
    expect receive("bob") == news and receive("cleo") == news
    expect send("bob", "look\n").ends_with("Waiting for ann.\n")
    expect send("ann", "give cleo 1\n") == "Sorry: you've already given chips in this round.\n"

    wait(42s)
    expect receive("bob") == ""
    wait(3s)
    expect receive("bob").starts_with("Time's up for ann.\n")

    build_track(trio, picks_made: 1)
    expect send("cleo", "look\n")
      .contains("Where will cork stop? SPOT is 2 to 12 or mug, and CHIPS is 1 to 5.")
  })
}

test "only the giver is told why a gift is refused, and they can still give" with scenarios {
  with_server(() => {
    ruin_cleo()
    bad_size = "a gift is 1 to 10 chips."
    form = "to give chips to a player who has none, type give NAME CHIPS."
    refusals = [
      ("give cleo 0", bad_size),
      ("give cleo 11", bad_size),
      ("give cleo -1", bad_size),
      ("give cleo five", bad_size),
      ("give zed 5", "nobody at this table has that name."),
      ("give ann 5", "you can't give chips to yourself."),
      ("give bob 5", "you can only give to a player who has no chips."),
      ("give", form),
      ("give cleo", form),
    ]
    for (line, why) in refusals { expect send("ann", "{line}\n") == "Sorry: {why}\n" }

    // Having ann's name, at another table or none, is no way to give her chips away.
    expect send("new", "give cleo 5\n").ends_with("you aren't at a table. Type join TABLE NAME.\n")
    expect send("new", "join elm ann\ngive cleo 5\n").ends_with("Sorry: the game hasn't started.\n")

    expect receive("bob") == "" and receive("cleo") == ""
    expect send("ann", "give cleo 1\n")
      == "ann gives 1 chip to cleo.\nChips: ann 59, bob 60, cleo 1. Carried-over pot: 60.\n"
  })
}

test "a player can't stake chips that they don't have, or give away those of a sealed bet"
    with scenarios {
  with_server(() => {
    ruin_cleo(anns_loss: 54)
    build_track(trio)
    expect send("ann", "look\n").contains("Chips: ann 6, bob 60, cleo 0.")
    expect send("ann", "bet cork 4 7\n") == "Sorry: you don't have that many chips.\n"
    expect send("ann", "bet cork 4 5\n").starts_with("Your bet is sealed.")
    expect send("ann", "give cleo 2\n")
      == "Sorry: that would leave too few chips for your sealed bet.\n"
    expect send("ann", "give cleo 1\n").starts_with("ann gives 1 chip to cleo.\n")
  })
}

test "of two players who give to a third at once, exactly one parts with chips" with scenarios {
  with_server(() => {
    ruin_cleo()
    replies = simulate(only: [], () => tasks.map_index(2, i => send(trio[i], "give cleo 5\n")))
    refused =
      replies.map(reply => reply.contains("Sorry: you can only give to a player who has no"))
    expect refused[0] != refused[1]
    expect receive("cleo")
      == if refused[0] {
        "bob gives 5 chips to cleo.\nChips: ann 60, bob 55, cleo 5. Carried-over pot: 60.\n"
      } else {
        "ann gives 5 chips to cleo.\nChips: ann 55, bob 60, cleo 5. Carried-over pot: 60.\n"
      }
  })
}
