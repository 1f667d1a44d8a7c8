import sim
import system { FakeLog }
import ./game { Move }
import ./helpers { key_in }

fn new_kitchen() -> Kitchen { Kitchen { pace: Pace { move_time: 90s, reveal_time: 2s } } }

fn Kitchen.start_game(edit self, edit tx: Tx, table_name: Name) -> List<ClientId> {
  players = List.filled_by(3, _ => @connect())
  for at, client in players { @join(edit tx, client, table_name, "p{at}") }
  @at_own_table(edit tx, players[0], :start)
  players
}

test "a client that stops reading is cut off, and its outbox stops growing" {
  var state = new_kitchen(), tx = Tx.for_test()
  client = state.connect()
  for _ in 0..100 { state.tell(edit tx, client, "x".repeat(1024)) }
  outbox = state.take_outbox(client)
  expect outbox.is_last
  expect outbox.text == "x".repeat(64 << 10) + "You fell too far behind. Goodbye.\n"
}

test "at the limit on tables, the game deserted longest makes room, and no other is lost" {
  var state = new_kitchen(), tx = Tx.for_test()
  _ = state.start_game(edit tx, "live")
  (oak, elm) = (state.start_game(edit tx, "oak"), state.start_game(edit tx, "elm"))
  for players in [elm, oak] {
    _ = tasks.sleep(1s)
    for client in players { state.disconnect(edit tx, client) }
  }

  deserted = copy state.parties.at("oak")
  for n in 4..max_tables { state.parties.put("copy-{n}", deserted) }

  state.join(edit tx, state.connect(), "fits", "ann")
  expect state.parties.size() == max_tables
  state.join(edit tx, state.connect(), "new", "ann")
  expect state.parties.size() == max_tables
  expect state.parties.has("new") and not state.parties.has("elm")
}

test "a game that's called off leaves its players at the table, ready for another" {
  var state = new_kitchen(), tx = Tx.for_test()
  players = state.start_game(edit tx, "oak")
  state.call_off_at(edit tx, "oak")
  expect state.take_outbox(players[1]).text.contains("a fault in the server has ended this game")
  expect state.at_own_table(edit tx, players[1], :start) succeeds
}

// Long enough for some twenty steps of a game, or for a deserted one to end.
fn Kitchen.let_time_pass(edit self, edit tx: Tx) {
  for _ in 0..20 {
    _ = tasks.sleep(90s)
    for table_name in @tables_due(Clock.monotonic()) { @keep_time_at(edit tx, table_name) }
  }
}

type Who = Int where 0 <= it < 4

type Step =
  | join(Who)
  | bot(Who, Who)
  | dismiss(Who, Who)
  | leave(Who)
  | redial(Who)
  | rejoin(Who, Who)
  | start(Who)
  | play(Who, Move)
  | wait

test "whatever clients do, each sits where the kitchen thinks, and nothing is left behind" (
  steps: List<Step>,
) {
  var state = new_kitchen(), tx = Tx.for_test()
  var clients = state.start_game(edit tx, "oak")
  keys = clients.map(client => key_in(state.take_outbox(client).text))
  clients.push(state.connect())
  for step in steps {
    var draft = copy state
    {
      match step {
        :join(who) => draft.join(edit tx, clients[who], "oak", "p{who}")
        :bot(who, number) => draft.at_own_table(edit tx, clients[who], :bot("r{number}"))
        :dismiss(who, number) => draft.at_own_table(edit tx, clients[who], :dismiss("r{number}"))
        :leave(who) => draft.leave(edit tx, clients[who])
        :redial(who) => {
          draft.disconnect(edit tx, clients[who])
          clients[who] = draft.connect()
        }
        :rejoin(who, seat) => draft.rejoin(edit tx, clients[who], "oak", keys.get(seat) else "")
        :start(who) => draft.at_own_table(edit tx, clients[who], :start)
        :play(who, move) => draft.at_own_table(edit tx, clients[who], :play(move))
        :wait => draft.let_time_pass(edit tx)
      }
    } catch _ {
      continue
    }  // As in shared_state, a refusal drops the draft.

    state = draft
    for client in clients {
      if state.clients.at(client).table_name is none { continue }
      expect state.at_own_table(edit tx, client, :look) succeeds
      _ = state.take_outbox(client)
    }
  }

  for client in clients { state.disconnect(edit tx, client) }
  state.let_time_pass(edit tx)
  expect state.clients.is_empty() and state.parties.is_empty()
}

fn start_game_at(table_name: Name) -> List<ClientId> {
  shared_state.change(Shared, (state, tx) => state.start_game(edit tx, table_name))
}

fn told(client: ClientId) -> Text {
  shared_state.change(Shared, (state, _) => state.take_outbox(client)).text
}

test "however many games run out of time at once, each moves on at the next tick"
    with Shared = shared_state.new(new_kitchen(), Kitchen.visit_tables) {
  tables = List.filled_by(200, n => start_game_at("t{n}"))
  _ = tasks.within(90s + 2 * tick, watch_deadlines)
  expect tables.all(players => told(players[0]).count("Time's up") == 1)
}

test "a game that can't even be called off doesn't stop the others"
    with Shared = shared_state.new(new_kitchen(), Kitchen.visit_tables), Log = FakeLog {} {
  (broken, sound) = (start_game_at("broken"), start_game_at("sound"))

  // Anything that's told to this table now panics.
  sim.allow_panics(10)
  shared_state.change(Shared, (state, _) => state.clients.remove(broken[0]))
  _ = tasks.within(90s + 2 * tick, watch_deadlines)
  expect told(sound[0]).count("Time's up") == 1
  expect Log.lines.any(line => line.starts_with("couldn't call off a game"))
}
