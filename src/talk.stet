// Handles one connection: it reads each line, and sends what the player is told.
import net
import shared_state { Tx }
import tasks
import server/listener
import ./command { Command }
import ./game
import ./kitchen { Kitchen, Shared }
import ./party { ClientId }
import ./pieces { Piece }
import ./wording/advice
import ./wording/cards
import ./wording/phrases

const max_line_size = 256

pub const options: listener.Options = listener.Options {
  max_connections: kitchen.max_clients,
  idle_timeout: 30m,
  shutdown_timeout: 4s,
  files_per_connection: 0,
  memory_per_connection: 2 * kitchen.max_outbox_size,
  limits: tasks.Limits { cpu: :per_slice(10s), memory: 2 << 20 },
}

// However a connection ends, even in a panic, its Guest is dropped, and that runs the cleanup.
unique type Guest { client: ClientId } cleanup disconnect(client)

fn disconnect(client: ClientId) {
  shared_state.change(Shared, (state, tx) => state.disconnect(edit tx, client))
}

pub fn handle_connection(edit connection: listener.Connection) {
  guest = Guest { client: shared_state.change(Shared, (state, _) => state.connect()) }
  connection.send(phrases.welcome)
  loop {
    outbox = shared_state.change(Shared, (state, _) => state.take_outbox(guest.client))
    connection.send(outbox.text)
    if outbox.is_last { return }

    // A player is told when a game starts or ends, which brings them back here.
    connection.idle_timeout =
      options.idle_timeout + shared_state.read(Shared, state => state.extra_silence(guest.client))

    connection.mark_idle()
    line = connection.read_line_or(
      max_line_size,
      kitchen.output_added_for(guest.client),
      () => shared_state.read(Shared, state => state.has_output(guest.client)),
    ) else continue

    handle_line(guest.client, line)
  }
}

fn handle_line(client: ClientId, line: [u8]) {
  {
    order = command.parse(line) else return
    shared_state.change(Shared, (state, tx) => run(edit state, edit tx, client, order))
  } catch e {
    why = match e {
      command.Mistake(mistake) => advice.explain_mistake(mistake)
      kitchen.Refusal(refusal) => advice.explain_kitchen(refusal)
      party.Refusal(refusal) => advice.explain_party(refusal)
      game.Refusal(refusal) => advice.explain_game(refusal)
    }

    shared_state.change(Shared, (state, tx) => state.tell(edit tx, client, advice.sorry(why)))
  }
}

fn run(edit state: Kitchen, edit tx: Tx, client: ClientId, order: Command) {
  match order {
    :help => state.tell(edit tx, client, advice.help)
    :pieces => state.tell(edit tx, client, cards.list(Piece.all))
    :quit => state.say_goodbye(edit tx, client)
    :join(table_name, name) => state.join(edit tx, client, table_name, name)
    :rejoin(table_name, key) => state.rejoin(edit tx, client, table_name, key)
    :leave => state.leave(edit tx, client)
    :at_table(request) => state.at_own_table(edit tx, client, request)
  }
}

// The listener calls this whenever a connection ends, unless handle_connection returned normally.
pub fn send_goodbye(socket: net.Conn, reason: listener.EndReason) {
  goodbye = match reason {
    :full => phrases.kitchen_full
    :draining => phrases.kitchen_closing
    :idle => phrases.silent_too_long
    :too_long => phrases.line_too_long
    :stopped(_) | :closed | :aborted => return
  }

  _ = Net.write(socket, goodbye)
}
