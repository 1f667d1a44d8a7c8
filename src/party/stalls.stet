// Counts the times that a person keeps others waiting, and has them leave at the second.
part of party

// As a step ends, the people who haven't moved have kept others waiting, if a person who is there
// has. They leave if it's the second time. Returns the clients who leave.
fn Party.count_stalls(edit self, edit mail: List<Notice>) -> List<ClientId> {
  proved require @contest is not none and has_anyone(self)
  claim is_after_stalls(old self, self) and has_anyone(self) and identical(@contest, old @contest)
  claim if not awaits_anyone(old self) {
    identical(self, old self) and mail == old mail and result.is_empty()
  }

  var removed = List<ClientId>()
  if not @has_any_person_moved() { return removed }

  for at in 0..@seats.size {
    client = @seats[at].client() else continue
    if not @game().awaits(at) { continue }
    if @seats[at].person().has_stalled {
      mail.push(Notice { to: client, text: phrases.made_to_leave })
      @vacate(edit mail, at)
      removed.push(client)
    } else {
      @seats[at].person().has_stalled = true
    }
  }

  removed
}

// Only the people who are there count.
fn Party.has_any_person_moved(self) -> Bool {
  if not @game().takes_moves() { return false }
  for at, seat in @seats {
    if seat.client() is not none and not @game().awaits(at) { return true }
  }

  false
}

fn Party.forget_stalls(edit self) {
  for edit seat in @seats {
    if edit seat.occupant is :person(person) { person.has_stalled = false }
  }
}
