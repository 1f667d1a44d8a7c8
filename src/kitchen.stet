// The state that all connections share: the tables, and an outbox for each client. A change runs on
// a draft, so if it's refused or panics, nothing has changed and nobody has been told anything.
import shared_state { SharedState, Table, Tx, Visitor }
import tasks
import ./command { Name, TableCommand }
import ./party { ClientId, Notice, Pace, Party }
import ./wording/phrases

pub const max_clients = 5000
const max_tables = 2 * max_clients
pub const max_outbox_size = 64 << 10  // A client that falls further behind is disconnected.
const tick = 100ms
const output_added = tasks.Notify.new()

pub shared port Shared = SharedState<Kitchen>

// What a client has yet to be sent. If `is_last` is set, its connection ends after that.
pub data Outbox { text: Text = "", is_last: Bool = false }

// A client that's made to leave a game has been silent for a while. It keeps that game's
// `extra_silence` while it's at no table, or leaving could end its connection too.
data Client { outbox: Outbox = Outbox {}, table_name: Name? = none, extra_silence: Duration = 0s }

pub type Refusal = not_seated | already_seated

pub type Kitchen {
  pace: Pace,
  clients: Table<ClientId, Client> = Table(),
  parties: Table<Name, Party> = Table(),
  clients_so_far: Int = 0,
}

fn Kitchen.visit_tables(edit self, edit visitor: Visitor) {
  @clients.visit(edit visitor)
  @parties.visit(edit visitor)
}

pub fn new(pace: Pace) -> SharedState<Kitchen> {
  shared_state.new(Kitchen { pace }, Kitchen.visit_tables)
}

pub fn output_added_for(client: ClientId) -> tasks.Notify { output_added.derive(Int(client)) }

pub fn Kitchen.connect(edit self) -> ClientId {
  @clients_so_far += 1
  client = ClientId(@clients_so_far)
  @clients.put(client, Client {})
  client
}

pub fn Kitchen.disconnect(edit self, edit tx: Tx, client: ClientId) {
  if @clients.at(client).table_name is some(table_name) { @unseat(edit tx, client, table_name) }
  @clients.remove(client)
}

pub fn Kitchen.tell(edit self, edit tx: Tx, client: ClientId, text: Str) {
  edit outbox = @clients.at_to_edit(client).outbox
  if outbox.is_last { return }
  outbox.is_last = outbox.text.size + text.size > max_outbox_size
  outbox.text.add(if outbox.is_last { phrases.too_far_behind } else { text })
  tx.wake_all(output_added_for(client))
}

pub fn Kitchen.say_goodbye(edit self, edit tx: Tx, client: ClientId) {
  @tell(edit tx, client, phrases.goodbye)
  @clients.at_to_edit(client).outbox.is_last = true
}

pub fn Kitchen.has_output(self, client: ClientId) -> Bool { @clients.at(client).outbox.text != "" }

pub fn Kitchen.take_outbox(edit self, client: ClientId) -> Outbox {
  replace(edit @clients.at_to_edit(client).outbox, Outbox {})
}

pub fn Kitchen.extra_silence(self, client: ClientId) -> Duration {
  table_name = @clients.at(client).table_name else return @clients.at(client).extra_silence
  @parties.at(table_name).extra_silence()
}

// Every change to a party comes through here, which delivers its mail and clears an empty table.
// Returns what `change` does.
fn Kitchen.change_party<R: Owned, E>(
  edit self,
  edit tx: Tx,
  table_name: Name,
  change: fn(edit Party, edit List<Notice>) -> R fails E,
) -> R fails E {
  var mail = List<Notice>()
  outcome = change(edit @parties.at_to_edit(table_name), edit mail)
  if @parties.at(table_name).is_finished() { @parties.remove(table_name) }
  for notice in mail { @tell(edit tx, notice.to, notice.text) }
  outcome
}

fn Kitchen.table_of(self, client: ClientId) -> Name {
  @clients.at(client).table_name else fail Refusal.not_seated
}

pub fn Kitchen.at_own_table(edit self, edit tx: Tx, client: ClientId, order: TableCommand) {
  @change_party(edit tx, @table_of(client), (party, mail) => match order {
    :bot(name) => party.seat_computer(edit mail, client, name)
    :dismiss(name) => party.dismiss(edit mail, client, name)
    :look => party.look(edit mail, client)
    :start => party.start(edit mail, client)
    :play(move) => party.play(edit mail, client, move)
    :give(name, chips) => party.give(edit mail, client, name, chips)
  })
}

pub fn Kitchen.join(edit self, edit tx: Tx, client: ClientId, table_name: Name, name: Name) {
  if @clients.at(client).table_name is not none { fail Refusal.already_seated }
  if not @parties.has(table_name) { @set_up_table(table_name) }
  @change_party(edit tx, table_name, (party, mail) => party.join(edit mail, client, name))
  @clients.at_to_edit(client).table_name = table_name
}

fn Kitchen.set_up_table(edit self, table_name: Name) {
  // Nothing else limits the games that clients walk away from, so those make room for new ones.
  // Only one goes, since this has to fit in the memory limit of the connection that asked.
  if @parties.size() >= max_tables { @parties.remove(@longest_deserted()) }
  @parties.put(table_name, Party(table_name, @pace))
}

fn Kitchen.longest_deserted(self) -> Name {
  var longest: (Name, MonotonicTime)? = none
  @parties.each((table_name, party) => {
    until = party.kept_until() else return
    if longest is some((_, earliest)) and earliest <= until { return }
    longest = (table_name, until)
  })

  (longest else panic("there are more tables than clients, so some are deserted")).0
}

pub fn Kitchen.rejoin(edit self, edit tx: Tx, client: ClientId, table_name: Name, key: Str) {
  if @clients.at(client).table_name is not none { fail Refusal.already_seated }
  if not @parties.has(table_name) { fail party.Refusal.wrong_key }
  if @parties.at(table_name).news_for_former_player(key) is some(news) {
    return @tell(edit tx, client, news)
  }

  displaced =
    @change_party(edit tx, table_name, (party, mail) => party.rejoin(edit mail, client, key))
  @clients.at_to_edit(client).table_name = table_name
  if displaced is some(other) {
    @clients.at_to_edit(other).table_name = none
    @tell(edit tx, other, phrases.seat_taken)
  }
}

pub fn Kitchen.leave(edit self, edit tx: Tx, client: ClientId) {
  @unseat(edit tx, client, @table_of(client))
  @tell(edit tx, client, phrases.you_leave)
}

fn Kitchen.unseat(edit self, edit tx: Tx, client: ClientId, table_name: Name) {
  @clients.at_to_edit(client).table_name = none
  @change_party(edit tx, table_name, (party, mail) => party.leave(edit mail, client))
}

// Moves each game on when its deadline passes, until the server stops.
pub fn watch_deadlines() {
  while tasks.sleep(tick) is :woke {
    now = Clock.monotonic()
    for table_name in shared_state.read(Shared, state => state.tables_due(now)) {
      // A bug in one game mustn't stop the server, or be hit again at every tick.
      tasks.isolated(() => {
        shared_state.change(Shared, (state, tx) => state.keep_time_at(edit tx, table_name))
      }) catch why {
        if tasks.is_canceled() { return }
        Log.line("calling off a game: {why}")

        // This can panic too, as any change does when memory is short. The next tick tries again.
        tasks.isolated(() => {
          shared_state.change(Shared, (state, tx) => state.call_off_at(edit tx, table_name))
        }) catch why_not {
          Log.line("couldn't call off a game: {why_not}")
        }
      }
    }
  }
}

fn Kitchen.tables_due(self, now: MonotonicTime) -> List<Name> {
  @parties.keys_where((_, party) => party.is_due(now))
}

fn Kitchen.keep_time_at(edit self, edit tx: Tx, table_name: Name) {
  if not @parties.has(table_name) { return }

  removed = @change_party(edit tx, table_name, (party, mail) => party.keep_time(edit mail))
  for client in removed {
    // The table and its game are still there, since whoever was kept waiting is.
    extra_silence = @parties.at(table_name).extra_silence()
    @clients.at_to_edit(client).table_name = none
    @clients.at_to_edit(client).extra_silence = extra_silence
  }
}

fn Kitchen.call_off_at(edit self, edit tx: Tx, table_name: Name) {
  if not @parties.has(table_name) { return }
  @change_party(edit tx, table_name, (party, mail) => party.call_off(edit mail))
}
