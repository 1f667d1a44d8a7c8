// Handles one connection: it reads each line, and sends what the player is told.
import net
import shared_state { Tx }
import tasks
import server/listener
import ./command { Command }
import ./game
import ./kitchen { Kitchen, Shared }
import ./party { ClientId }
import ./pieces { Piece }
import ./wording/cards
import ./wording/phrases

const max_line_size = 256

const how_to_get_in =
  "If you have a seat there, type rejoin TABLE KEY. Otherwise, choose another table."

pub const options: listener.Options = listener.Options {
  max_connections: kitchen.max_clients,
  idle_timeout: 30m,
  shutdown_timeout: 4s,
  files_per_connection: 0,
  memory_per_connection: 2 * kitchen.max_outbox_size,
  limits: tasks.Limits { cpu: :per_slice(10s), memory: 2 << 20 },
}

// However a connection ends, even in a panic, its Guest is dropped, and that runs the cleanup.
unique type Guest { client: ClientId } cleanup disconnect(client)

fn disconnect(client: ClientId) {
  shared_state.change(Shared, (state, tx) => state.disconnect(edit tx, client))
}

pub fn handle_connection(edit connection: listener.Connection) {
  guest = Guest { client: shared_state.change(Shared, (state, _) => state.connect()) }
  connection.send(phrases.welcome)
  loop {
    outbox = shared_state.change(Shared, (state, _) => state.take_outbox(guest.client))
    connection.send(outbox.text)
    if outbox.is_last { return }

    // A player is told when a game starts or ends, which brings them back here.
    connection.idle_timeout =
      options.idle_timeout + shared_state.read(Shared, state => state.extra_silence(guest.client))

    connection.mark_idle()
    line = connection.read_line_or(
      max_line_size,
      kitchen.output_added_for(guest.client),
      () => shared_state.read(Shared, state => state.has_output(guest.client)),
    ) else continue

    handle_line(guest.client, line)
  }
}

fn handle_line(client: ClientId, line: [u8]) {
  {
    order = command.parse(line) else return
    shared_state.change(Shared, (state, tx) => run(edit state, edit tx, client, order))
  } catch e {
    why = match e {
      command.Mistake(mistake) => mistake.explain()
      kitchen.Refusal(refusal) => explain_kitchen(refusal)
      party.Refusal(refusal) => explain_party(refusal)
      game.Refusal(refusal) => explain_game(refusal)
    }

    shared_state.change(Shared, (state, tx) => state.tell(edit tx, client, "Sorry: {why}\n"))
  }
}

fn run(edit state: Kitchen, edit tx: Tx, client: ClientId, order: Command) {
  match order {
    :help => state.tell(edit tx, client, command.help)
    :pieces => state.tell(edit tx, client, cards.list(Piece.all))
    :quit => state.say_goodbye(edit tx, client)
    :join(table_name, name) => state.join(edit tx, client, table_name, name)
    :rejoin(table_name, key) => state.rejoin(edit tx, client, table_name, key)
    :leave => state.leave(edit tx, client)
    :at_table(request) => state.at_own_table(edit tx, client, request)
  }
}

table explain_kitchen(refusal: kitchen.Refusal) -> Str {
  :not_seated     => "you aren't at a table. Type join TABLE NAME."
  :already_seated => "you're already at a table. Type leave first."
}

table explain_party(refusal: party.Refusal) -> Text {
  :table_full      => "that table is full."
  :name_taken      => "someone at that table has that name."
  :no_such_name    => "nobody at this table has that name."
  :not_a_computer  => "only a computer player can be dismissed."
  :too_few_players => "a game needs at least 3 players."
  :game_under_way  => "a game is under way at that table."
  :table_closed    => "a game is under way at that table. {how_to_get_in}"
  :no_game         => "the game hasn't started."
  :wrong_key       => "no seat at that table has that key."
  :too_soon        => "there's been too much coming and going. Try again in a second."
}

table explain_game(refusal: game.Refusal) -> Text {
  :wrong_phase        => "it isn't the time for that. Type look to see what's next."
  :wrong_marble(open) => "the marble that's open for betting is {open.name}."
  :already_moved      => "you've made your move, and have to wait for the others."
  :not_in_pack        => "that piece isn't in this pack."
  :not_in_hand        => "that piece isn't in your hand."
  :no_such_spot       => "the track has no piece with that number."
  :first_piece        => "no marble can stop at piece 1, so choose a later spot."
  :too_few_chips      => "you don't have that many chips."
  :gift_to_self       => "you can't give chips to yourself."
  :already_given      => "you've already given chips in this round."
  :receiver_has_chips => "you can only give to a player who has no chips."
  :chips_staked       => "that would leave too few chips for your sealed bet."
}

// The listener calls this whenever a connection ends, unless handle_connection returned normally.
pub fn send_goodbye(socket: net.Conn, reason: listener.EndReason) {
  goodbye = match reason {
    :full => phrases.kitchen_full
    :draining => phrases.kitchen_closing
    :idle => phrases.silent_too_long
    :too_long => phrases.line_too_long
    :stopped(_) | :closed | :aborted => return
  }

  _ = Net.write(socket, goodbye)
}
