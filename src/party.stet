// The people at one table. Its methods add what each of them should be told to `mail`.
import ./command { Name }
import ./game

pub type ClientId = distinct Int

pub data Notice { to: ClientId, text: Text }

pub type Refusal = table_full | name_taken

data Seat { name: Name, client: ClientId }

pub type Party { seats: List<Seat> = [] }
  claim @seats.size <= game.max_players

pub fn Party.new() -> Party { Party {} }

pub fn Party.is_finished(self) -> Bool { @seats.is_empty() }

fn Party.names(self) -> List<Text> { @seats.map(seat => Text(seat.name)) }

fn Party.seat_of(self, client: ClientId) -> Size {
  @seats.find_where(seat => seat.client == client) else panic("the client isn't at this table")
}

fn Party.tell_all(self, edit mail: List<Notice>, text: Str) {
  for seat in @seats { mail.push(Notice { to: seat.client, text }) }
}

fn Party.roll_call(self) -> Text { "At the table: {@names().join(", ")}.\n" }

pub fn Party.join(edit self, edit mail: List<Notice>, client: ClientId, name: Name) {
  if @seats.size == game.max_players { fail Refusal.table_full }
  if @seats.any(seat => seat.name == name) { fail Refusal.name_taken }

  @seats.push(Seat { name, client })
  @tell_all(edit mail, "{name} sits down. {@roll_call()}")
}

pub fn Party.leave(edit self, edit mail: List<Notice>, client: ClientId) {
  seat = @seats.remove(@seat_of(client))
  @tell_all(edit mail, "{seat.name} leaves. {@roll_call()}")
}

pub fn Party.look(self, edit mail: List<Notice>, client: ClientId) {
  mail.push(Notice { to: client, text: @roll_call() })
}
