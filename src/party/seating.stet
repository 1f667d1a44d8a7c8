// People and computer players sit down at a table, and get up from it.
part of party

// Everyone is told of each arrival, so a flood of them could fill the others' outboxes and cut them
// off. A table has this limit on joining, which counts computer players too. Each seat has its own
// on rejoining, so that nobody can use up another player's.
const arrival_limit = BucketLimit { n: 1, per: 1s, burst: 20 }

fn no_arrivals() -> Bucket { Bucket.full(arrival_limit, Clock.monotonic()) }

fn count_arrival(edit arrivals: Bucket) {
  if arrivals.try_take(arrival_limit, Clock.monotonic()) is :wait(_) { fail Refusal.too_soon }
}

fn Party.roll_call(self) -> Text {
  phrases.roll_call(@seats.map(seat => (seat.name[..], seat.is_computer())))
}

pub fn Party.join(edit self, edit mail: List<Notice>, client: ClientId, name: Name) {
  // A seat's key is 16 bytes that were drawn for it alone, and no other person's seat changes.
  claim if succeeds {
    @seats.size > 0
      and has_made_room(old @seats, @seats[..@seats.size - 1])
      and @seats[@seats.size - 1].client() == client
      and any Random.bytes(count) returned drawn {
        count == 16 and @seats[@seats.size - 1].key() == codec.hex(drawn)
      }
  }

  claim if fails { identical(@seats, old @seats) }

  if @contest is not none { fail Refusal.game_under_way_with_advice }
  giving_way = @seat_to_give_up()
  @admit(name)

  got_up: Name? = if giving_way is some(at) { @seats.remove(at).name } else { none }
  person = Person { key: codec.hex(Random.bytes(16)), client, rejoins: no_arrivals() }
  @seats.push(Seat { name, occupant: :person(person) })
  @tell_all(edit mail, phrases.sits_down(name, got_up, @roll_call()))
}

// People come first, so at a full table this is the computer player that was seated last. Seats are
// in the order that they were taken.
fn Party.seat_to_give_up(self) -> Size? {
  if @seats.size < game.max_players { return none }
  some(@seats.find_last_where(seat => seat.is_computer()) else fail Refusal.table_full)
}

pub fn Party.seat_computer(edit self, edit mail: List<Notice>, client: ClientId, name: Name) {
  if @contest is not none { fail Refusal.game_under_way }
  if @seats.size == game.max_players { fail Refusal.table_full }
  @admit(name)

  host = @seats[@seat_of(client)].name
  @seats.push(Seat { name, occupant: :computer })
  @tell_all(edit mail, phrases.seats_computer(host, name, @roll_call()))
}

// Counts a newcomer's arrival, or refuses them.
fn Party.admit(edit self, name: Name) {
  if @seats.any(seat => seat.name == name) { fail Refusal.name_taken }
  count_arrival(edit @joins)
}

pub fn Party.dismiss(edit self, edit mail: List<Notice>, client: ClientId, name: Name) {
  claim if succeeds {
    any at, seat in old @seats {
      seat.name == name and seat.is_computer() and identical(@seats[..], (old @seats).without(at))
    }
  } else {
    identical(@seats, old @seats)
  }

  if @contest is not none { fail Refusal.game_under_way }
  at = @seats.find_where(seat => seat.name == name) else fail Refusal.no_such_name
  if not @seats[at].is_computer() { fail Refusal.not_a_computer }

  host = @seats[@seat_of(client)].name
  @seats.remove(at)
  @tell_all(edit mail, phrases.dismisses(host, name, @roll_call()))
}

pub fn Party.leave(edit self, edit mail: List<Notice>, client: ClientId) {
  claim not is_held_up(self)
  claim waits_for_others(old self, self, client)

  at = @seat_of(client)
  if @contest is none {
    seat = @seats.remove(at)
    return @tell_all(edit mail, phrases.leaves(seat.name, @roll_call()))
  }

  @vacate(edit mail, at)
  if @is_deserted() { @set_deadline(time_to_come_back) } else { @advance_if_all_moved(edit mail) }
}

fn Party.vacate(edit self, edit mail: List<Notice>, at: Size) {
  client = @seats[at].person().client.take() else panic("nobody is in that seat")
  mail.push(Notice { to: client, text: phrases.how_to_come_back(@table_name, @key_at(at)) })
  @tell_all(edit mail, phrases.has_gone(@seats[at].name))
}
