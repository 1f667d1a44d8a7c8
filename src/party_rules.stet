// The terms that the claims in party.stet and its parts use. They never run.
part of party

spec fn has_anyone(party: Party) -> Bool {
  any seat in party.seats { seat.client() is not none }
}

// The game that was under way has ended, or has got to a later step.
spec fn has_moved_on(was: Party, now: Party) -> Bool {
  was.contest is some(earlier)
    and if now.contest is some(later) { later.game.step() > earlier.game.step() }
}

// A step's deadline only changes as the last player leaves, or the first comes back.
spec fn keeps_deadline(was: Party, now: Party) -> Bool {
  if was.contest is some(earlier) and now.contest is some(later) {
    later.deadline == earlier.deadline
      or has_moved_on(was, now)
      or has_anyone(was) != has_anyone(now)
  }
}

// Someone who is there has a move to make.
spec fn awaits_anyone(party: Party) -> Bool {
  party.contest is some(contest)
    and any at, seat in party.seats { seat.client() is not none and contest.game.awaits(at) }
}

spec fn is_waited_for(party: Party, name: Str) -> Bool {
  party.contest is some(contest) and any at, seat in party.seats {
    seat.name == name and seat.client() is not none and contest.game.awaits(at)
  }
}

spec fn has_all_moves(party: Party) -> Bool {
  party.contest is some(contest) and contest.game.takes_moves() and not awaits_anyone(party)
}

// Someone is there, and the game is only waiting for players who have gone.
spec fn is_held_up(party: Party) -> Bool { has_anyone(party) and has_all_moves(party) }

// Everyone who is there has moved, except perhaps `client`.
spec fn has_others_moves(party: Party, client: ClientId) -> Bool {
  party.contest is some(contest) and contest.game.takes_moves() and every at, seat in party.seats {
    seat.client() is none or seat.client() == client or not contest.game.awaits(at)
  }
}

// What `client` does can't end a step in which someone else who is there has yet to move.
spec fn waits_for_others(was: Party, now: Party, client: ClientId) -> Bool {
  if has_moved_on(was, now) { has_others_moves(was, client) }
}

spec fn keeps_seats(was: Party, now: Party) -> Bool {
  if was.contest is not none and now.contest is not none {
    now.seats.size == was.seats.size and every at, seat in now.seats {
      seat.key() == was.seats[at].key()
        and (seat.client() is none or seat.client() == was.seats[at].client())
    }
  }
}

spec fn is_taken_by_key(was: Party, now: Party, client: ClientId, key: Str) -> Bool {
  now.seats.size == was.seats.size
    and (any seat in now.seats { seat.key() == key and seat.client() == client })
    and every at, seat in now.seats {
      seat.key() == was.seats[at].key()
        and (seat.client() == was.seats[at].client()
          or (seat.key() == key and seat.client() == client))
    }
}

// Each of these notices is made from the view of the player that it's sent to.
spec fn is_news(party: Party, notices: [Notice]) -> Bool {
  party.contest is some(contest) and every notice in notices {
    any at, seat in party.seats {
      seat.client() == notice.to and notice.text == story.news(contest.game.view(at), party.names())
    }
  }
}

spec fn is_named_by(party: Party, gift: Gift, client: ClientId, name: Name, chips: Int) -> Bool {
  party.seats.get(gift.giver)?.client() == client
    and party.seats.get(gift.receiver)?.name == name
    and gift.chips == chips
}

// The game has taken this gift, and the seats and the deadline are as they were.
spec fn is_after_gift(was: Party, now: Party, gift: Gift) -> Bool {
  identical(now.seats, was.seats)
    and was.contest is some(earlier)
    and now.contest is some(later)
    and later.deadline == earlier.deadline
    and game.is_after_gift(earlier.game, later.game, gift)
}

// Each of these notices tells of the gift from the view of the player that it's sent to.
spec fn is_gift_news(party: Party, notices: [Notice], gift: Gift) -> Bool {
  party.contest is some(contest) and every notice in notices {
    any at, seat in party.seats {
      seat.client() == notice.to
        and notice.text == story.gift_news(contest.game.view(at), party.names(), gift)
    }
  }
}

spec fn awaits_no_computer(seats: [Seat], now: Game) -> Bool {
  now.size == seats.size and every at, seat in seats {
    if seat.is_computer() { not now.awaits(at) }
  }
}

// The computer players have moved, and nothing else has happened.
spec fn is_after_computers(seats: [Seat], was: Game, now: Game) -> Bool {
  game.is_same_step(was, now)
    and awaits_no_computer(seats, now)
    and every at, seat in seats { seat.is_computer() or game.has_same_player(was, now, at) }
}

// If there's still a game, it's just as it was.
spec fn is_paused(was: Party, now: Party) -> Bool {
  if now.contest is some(later) {
    was.contest is some(earlier) and identical(later.game, earlier.game)
  }
}

// Everyone stays, except at a full table, where the last of the computer players goes.
spec fn has_made_room(was: [Seat], kept: [Seat]) -> Bool {
  if was.size < game.max_players { return identical(kept, was) }
  any at, seat in was {
    seat.is_computer()
      and (every later in at + 1..was.size { not was[later].is_computer() })
      and identical(kept, was.without(at))
  }
}

spec fn has_stalled(seat: Seat) -> Bool { seat.occupant is :person(person) and person.has_stalled }

// The person in this seat has yet to move, and another who is there has moved.
spec fn keeps_others_waiting(party: Party, at: Int) -> Bool {
  party.contest is some(contest)
    and party.seats[at].client() is not none
    and contest.game.awaits(at)
    and any other, seat in party.seats {
      seat.client() is not none and not contest.game.awaits(other)
    }
}

// Time has run out. It counts against just those who kept others waiting, and they leave if it's
// the second time.
spec fn is_after_stalls(was: Party, now: Party) -> Bool {
  now.seats.size == was.seats.size and every at, seat in was.seats {
    is_late = keeps_others_waiting(was, at)
    has_stalled(now.seats[at]) == (has_stalled(seat) or is_late)
      and now.seats[at].client() == if is_late and has_stalled(seat) { none } else { seat.client() }
  }
}

spec fn keeps_stalls(was: Party, now: Party) -> Bool {
  if was.contest is not none and now.contest is not none {
    now.seats.map(seat => has_stalled(seat)) == was.seats.map(seat => has_stalled(seat))
  }
}

// The count has started afresh for a seat that `client` is in, and for no other.
spec fn is_counted_afresh(was: Party, now: Party, client: ClientId) -> Bool {
  now.seats.size == was.seats.size and any own, mine in now.seats {
    mine.client() == client and every at, seat in now.seats {
      has_stalled(seat) == (at != own and has_stalled(was.seats[at]))
    }
  }
}
