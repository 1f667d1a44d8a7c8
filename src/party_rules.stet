// The terms that the claims in party.stet use. They never run.
part of party

spec fn has_anyone(party: Party) -> Bool {
  any seat in party.seats { seat.client() is not none }
}

// The game that was under way has ended, or has got to a later step.
spec fn has_moved_on(was: Party, now: Party) -> Bool {
  was.contest is some(earlier)
    and if now.contest is some(later) { later.game.step() > earlier.game.step() }
}

// A step's deadline only changes as the last player leaves, or the first comes back.
spec fn keeps_deadline(was: Party, now: Party) -> Bool {
  if was.contest is some(earlier) and now.contest is some(later) {
    later.deadline == earlier.deadline
      or has_moved_on(was, now)
      or has_anyone(was) != has_anyone(now)
  }
}

// Someone who is there has a move to make.
spec fn awaits_anyone(party: Party) -> Bool {
  party.contest is some(contest)
    and any at, seat in party.seats { seat.client() is not none and contest.game.awaits(at) }
}

spec fn is_waited_for(party: Party, name: Str) -> Bool {
  party.contest is some(contest) and any at, seat in party.seats {
    seat.name == name and seat.client() is not none and contest.game.awaits(at)
  }
}

spec fn has_all_moves(party: Party) -> Bool {
  party.contest is some(contest) and contest.game.takes_moves() and not awaits_anyone(party)
}

// Someone is there, and the game is only waiting for players who have gone.
spec fn is_held_up(party: Party) -> Bool { has_anyone(party) and has_all_moves(party) }

// Everyone who is there has moved, except perhaps `client`.
spec fn has_others_moves(party: Party, client: ClientId) -> Bool {
  party.contest is some(contest) and contest.game.takes_moves() and every at, seat in party.seats {
    seat.client() is none or seat.client() == client or not contest.game.awaits(at)
  }
}

// What `client` does can't end a step in which someone else who is there has yet to move.
spec fn waits_for_others(was: Party, now: Party, client: ClientId) -> Bool {
  if has_moved_on(was, now) { has_others_moves(was, client) }
}

spec fn keeps_seats(was: Party, now: Party) -> Bool {
  if was.contest is not none and now.contest is not none {
    now.seats.size == was.seats.size and every at, seat in now.seats {
      seat.key() == was.seats[at].key()
        and (seat.client() is none or seat.client() == was.seats[at].client())
    }
  }
}

spec fn is_taken_by_key(was: Party, now: Party, client: ClientId, key: Str) -> Bool {
  now.seats.size == was.seats.size
    and (any seat in now.seats { seat.key() == key and seat.client() == client })
    and every at, seat in now.seats {
      seat.key() == was.seats[at].key()
        and (seat.client() == was.seats[at].client()
          or (seat.key() == key and seat.client() == client))
    }
}

// Each of these notices is made from the view of the player that it's sent to.
spec fn is_news(party: Party, notices: [Notice]) -> Bool {
  party.contest is some(contest) and every notice in notices {
    any at, seat in party.seats {
      seat.client() == notice.to and notice.text == story.news(contest.game.view(at), party.names())
    }
  }
}
