// The tests of secrets play a round twice or more, with only one player's secrets changed, and
// compare every byte that anyone else is sent.
import clock { FakeRandom }
import ./game { PlayerCount }
import ./helpers { key_in, rejoin_line }
import ./party { Pace }
import ./pieces { Marble }

const names: List<Text> = ["ann", "bob", "cleo", "dan", "eve", "fay"]
const pace = Pace { move_time: 90s, reveal_time: 2s }

fn connect() -> ClientId { shared_state.change(Shared, (state, _) => state.connect()) }

fn receive(client: ClientId) -> Text {
  shared_state.change(Shared, (state, _) => state.take_outbox(client)).text
}

fn send(client: ClientId, line: Str) -> Text {
  handle_line(client, line)
  receive(client)
}

// Returns the players in the order of their seats, so that bob is at 1.
fn start_game(size: PlayerCount) -> List<ClientId> {
  players = List.filled_by(size, _ => connect())
  for seat, player in players { handle_line(player, "join oak {names[seat]}") }
  handle_line(players[0], "start")
  players
}

// Every line that answers the prompt at the end of `screen`.
fn legal_moves(screen: Str) -> List<Text> {
  prompt = screen.lines().last() else ""
  match prompt.words().list() {
    ["Your", "move:", "bet", marble, ..] => {
      spots = if screen.contains("SPOT is 2 to 10 ") { 10 } else { 12 }
      var lines: List<Text> = [prompt.cut_text(", or ").1 else panic("no way to pass")]
      for stake in 1..=10 {
        lines.push("bet {marble} mug {stake}")
        for spot in 2..=spots { lines.push("bet {marble} {spot} {stake}") }
      }

      lines
    }
    ["Your", "move:", verb, "PIECE"] => {
      on_offer = Piece.all.filter(piece => screen.contains("\n  {piece.name} "))
      on_offer.map(piece => "{verb} {piece.name}")
    }
    else => []
  }
}

// Has a player try each command and each piece that won't make a move, and returns the replies.
fn snoop(client: ClientId) -> Text {
  var told = send(client, "look")
  legal = legal_moves(told)
  var lines: List<Text> = ["start", "pieces", "help", "pass", "join oak zed", "rejoin oak bob"]
  for name in names { lines.push("give {name} 10") }
  for piece in Piece.all { lines.append(["pick {piece.name}", "place {piece.name}"]) }
  for marble in Marble.all {
    lines.append([
      "bet {marble.name} 7 7",
      "bet {marble.name} 13 1",
      "bet {marble.name} 1 1",
      "pass {marble.name}",
    ])
  }

  for line in lines {
    if not legal.has(line) { told += send(client, line) }
  }

  told
}

// Makes one of a player's legal moves, and returns all that they're told.
fn choose(client: ClientId, choice: Int) -> Text {
  screen = send(client, "look")
  legal = legal_moves(screen)
  screen + send(client, legal[choice % legal.size])
}

// Runs `scene`, and then puts the kitchen back as it was.
fn imagine(scene: fn() -> Text) -> Text {
  before = shared_state.read(Shared, state => copy state)
  told = scene()
  shared_state.change(Shared, (state, _) => { state = copy before })
  told
}

test "until a step ends, everyone else is told the same whichever move a player makes"
    with Shared = kitchen.new(pace) {
  players = start_game(3)
  seat = each(0..3)
  (mover, snooper, slow) = (players[seat], players[(seat + 1) % 3], players[(seat + 2) % 3])
  (rejoin, stranger) = (rejoin_line(receive(mover)), connect())

  // Five picks, four pieces and three bets lead up to the reveal.
  for _ in 0..12 {
    outcomes = legal_moves(send(mover, "look")).map(line => imagine(() => {
      expect not send(mover, line).contains("Sorry")
      expect (send(mover, "leave") + send(mover, rejoin)).contains(" is back.")
      told = snoop(snooper) + choose(snooper, 0)
      told + send(slow, "look") + send(stranger, "join oak zed")
    }))

    expect outcomes.size >= 2 and Set.of(outcomes).size == 1
    for player in players { _ = choose(player, 1) }
  }

  expect receive(players[0]).contains("The marbles leave the chute")
}

// Stops as soon as time is called, so that several steps that time out don't run on into the
// reveal. `rejoin` brings ann back if she has had to leave.
fn run_out_of_time(client: ClientId, rejoin: Str) -> Text {
  _ = tasks.sleep(pace.move_time)
  _ = tasks.within(150ms, kitchen.watch_deadlines)
  told = receive(client)
  expect told.starts_with("Time's up for ann.")
  if told.contains("You leave the table") { told + send(client, rejoin) } else { told }
}

test "once a step has ended, no line that answered it counts for the next, except a place"
    with Shared = kitchen.new(pace) {
  players = start_game(3)
  (rejoin, is_late) = (rejoin_line(receive(players[0])), each(false, true))
  for step in 0..12 {
    _ = receive(players[0])
    stale = legal_moves(send(players[0], "look")).filter(line => not line.starts_with("place "))
    for player in players[1..] { _ = choose(player, step) }
    _ = if is_late { run_out_of_time(players[0], rejoin) } else { choose(players[0], step) }

    before = send(players[0], "look")
    for line in stale { expect send(players[0], line).starts_with("Sorry: ") }
    expect send(players[0], "look") == before
  }
}

type Choice = Int where 0 <= it < 131

// What bob can choose without changing what anyone else may see before the reveal: his last pick,
// whose pack isn't passed on, and the order in which he lays his pieces.
data Secrets { last_pick: Choice, placings: [Choice; 4] }

// What happens to ann or bob in a step, besides their moves.
type Mishap = no_mishap | ann_rejoins | bob_rejoins | ann_runs_out_of_time

// Plays up to the reveal, and returns all that the players other than bob are told.
fn told_to_others(size: PlayerCount, secrets: Secrets, mishaps: [Mishap; 12]) -> Text {
  players = start_game(size)
  (ann, bob) = (players[0], players[1])
  var told = receive(ann)
  (anns_line, bobs_line) = (rejoin_line(told), rejoin_line(receive(bob)))
  to_lay = match size {
    3 => 4
    4 => 3
    else => 2
  }

  for step in 0..2 * to_lay + 4 {
    choice = if step == to_lay {
      secrets.last_pick
    } else if to_lay < step <= 2 * to_lay {
      secrets.placings[step - to_lay - 1]
    } else {
      1
    }

    _ = choose(bob, choice)
    if mishaps[step] is :ann_rejoins { told += send(ann, "leave") + send(ann, anns_line) }
    if mishaps[step] is :bob_rejoins { _ = send(bob, "leave") + send(bob, bobs_line) }
    told += snoop(ann)
    for player in players[2..] { told += choose(player, step) }
    if mishaps[step] is :ann_runs_out_of_time {
      told += run_out_of_time(ann, anns_line)
    } else {
      told += choose(ann, step)
    }
  }

  for player in players {
    if player != bob { told += receive(player) }
  }

  told
}

test "until the reveal, everyone else is told the same whichever pieces bob keeps and lays" (
  size: PlayerCount,
  seed: u32,
  one: Secrets,
  another: Secrets,
  mishaps: [Mishap; 12],
) {
  worlds = [one, another].map(secrets => {
    with Random = FakeRandom { seed } {
      with Shared = kitchen.new(pace) { told_to_others(size, secrets, mishaps) }
    }
  })

  expect worlds[0].contains("The marbles leave the chute") and not worlds[0].contains("Piece 1, ")
  expect worlds[0] == worlds[1]
}

type Who = Int where 0 <= it < 3
type Deed = join(Who) | leave(Who) | rejoin(Who) | start(Who) | move(Who) | time_out | play_to_end

const quick_pace = Pace { move_time: 100ms, reveal_time: 0s }

// `keys` has the last key that each player was given. The kitchen has to be at `quick_pace`.
fn perform(deed: Deed, players: [ClientId], keys: [Text]) {
  match deed {
    :join(who) => handle_line(players[who], "join oak {names[who]}")
    :leave(who) => handle_line(players[who], "leave")
    :rejoin(who) => handle_line(players[who], "rejoin oak {keys[who]}")
    :start(who) => {
      for line in ["bot robo", "start"] { handle_line(players[who], line) }
    }
    :move(who) => handle_line(players[who], legal_moves(send(players[who], "look")).first() else "")
    :time_out => _ = tasks.within(150ms, kitchen.watch_deadlines)
    :play_to_end => _ = tasks.within(20s, kitchen.watch_deadlines)
  }
}

// The final chips and the winners, if the text has them.
fn result_in(text: Str) -> Text? { Text((try text.cut_text("Final chips: ").1).cut('!').0) }

test "a game's result is kept for its players, until its table starts another or is cleared" (
  deeds: List<Deed>,
) with Random = FakeRandom {}, Shared = kitchen.new(quick_pace) {
  players = start_game(3)
  var keys = players.map(player => key_in(receive(player)))
  var last_games_keys = copy keys, all_keys = Set.of(keys), result: Text? = none
  for deed in deeds {
    perform(deed, players, keys)
    told = players.map(player => receive(player))
    if told.any(text => text.contains(" starts the game.")) {
      last_games_keys.clear()
      for who, text in told {
        if not text.contains(" starts the game.") { continue }
        keys[who] = key_in(text)
        last_games_keys.push(keys[who])
      }

      all_keys.extend(keys)
      result = none
    }

    if deed is :time_out | :play_to_end { result = result_in(told.join("")) else result }
    screens = players.map(player => send(player, "look")).filter(text => not text.contains("Sorry"))
    if screens.is_empty() { result = none }

    for screen in screens { expect result_in(screen) == result }
    for key in all_keys {
      reply = imagine(() => send(connect(), "rejoin oak {key}"))
      expect result_in(reply) == if last_games_keys.has(key) { result } else { none }
    }
  }
}

fn keys_in(text: Str) -> List<Text> {
  text.words().filter(word => word.size == 32).map(word => Text(word))
}

test "whoever looks at a game or leaves it is given their own key, and never anyone else's" (
  deeds: List<Deed>,
) with Random = FakeRandom {}, Shared = kitchen.new(quick_pace) {
  players = start_game(3)
  var keys = players.map(player => keys_in(receive(player)))
  for deed in deeds {
    before = players.map(player => send(player, "look"))
    perform(deed, players, keys.map(own => copy own[0]))
    for who, player in players {
      (told, screen) = (receive(player), send(player, "look"))
      if told.contains(" starts the game.") { keys[who] = keys_in(told) }
      (was_playing, is_playing) = (before[who].contains("Round "), screen.contains("Round "))
      has_left = screen.contains("you aren't at a table")
      expect keys_in(screen) == if is_playing { keys[who] } else { [] }
      expect keys_in(told)
        == if (was_playing and has_left) or (is_playing and not was_playing) {
          keys[who]
        } else {
          []
        }
    }

    expect Set.of(keys).size == 3
  }
}
