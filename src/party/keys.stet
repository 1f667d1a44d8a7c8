// A person's key takes their seat again, or shows how their last game ended.
part of party

fn Party.seat_with_key(self, key: Str) -> Size? {
  @seats.find_where(seat => seat.key() is some(own) and sha256.constant_time_eq(own, key))
}

fn Party.key_at(self, at: Size) -> Str { @seats[at].person().key }

fn Party.key_reminder(self, at: Size) -> Text { phrases.key_reminder(@table_name, @key_at(at)) }

// Returns the client that had the seat until now, since a dead connection can take minutes to
// notice, and its player shouldn't have to wait for that.
pub fn Party.rejoin(edit self, edit mail: List<Notice>, client: ClientId, key: Str) -> ClientId? {
  // It takes a seat's whole key to get that seat, and no other changes hands.
  claim if not (old @seats).any(seat => seat.key() == key) { fails :wrong_key }
  claim if succeeds { is_taken_by_key(old self, self, client, key) }
  claim if succeeds { not is_held_up(self) }
  claim waits_for_others(old self, self, client)
  claim if succeeds {
    is_counted_afresh(old self, self, client)
  } else {
    keeps_stalls(old self, self)
  }

  at = @seat_with_key(key) else fail Refusal.wrong_key
  count_arrival(edit @seats[at].person().rejoins)

  if @is_deserted() { @set_deadline(@pace.time_for(@game().phase)) }
  displaced = replace(edit @seats[at].person().client, client)
  @seats[at].person().has_stalled = false
  @tell_all(edit mail, phrases.is_back(@seats[at].name))
  @look(edit mail, client)

  // Coming back makes no move, and leaves everyone else where they were.
  prove is_taken_by_key(old self, self, client, key)

  // If the game was deserted, this player may have moved already, and has nobody to wait for.
  if @contest is not none { @advance_if_all_moved(edit mail) }
  displaced
}

// What to tell someone whose key is from the last game, if their seat has been given up.
pub fn Party.news_for_former_player(self, key: Str) -> Text? {
  claim (result is not none)
    == (@ending is some(last) and last.keys.has(key) and not @seats.any(seat => seat.key() == key))

  ending = try @ending
  if not ending.keys.any(own => sha256.constant_time_eq(own, key)) { return none }
  if @seat_with_key(key) is not none { return none }
  ending.text + phrases.seat_given_up(@table_name)
}
