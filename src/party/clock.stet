// How long a step or a deserted game is given, and what happens when that time is up.
part of party

const time_to_come_back = 5m

pub data Pace { move_time: Duration, reveal_time: Duration }

fn Pace.time_for(self, phase: Phase) -> Duration {
  match phase {
    :drafting | :building | :betting(_) => @move_time
    :rolling(_) => @reveal_time
    :settled(_) => @reveal_time * 4
    :over(_) => 0s
  }
}

// From one of a player's moves to their next: two steps, and between them the chute, 12 pieces and
// the scores.
fn Pace.longest_gap(self) -> Duration { @move_time * 2 + @reveal_time * (1 + 12 + 4) }

// How much longer than usual a player here may be silent. In a game, it's as long as one who misses
// no move might type nothing.
pub fn Party.extra_silence(self) -> Duration {
  if @contest is none { 0s } else { @pace.longest_gap() }
}

fn Party.set_deadline(edit self, from_now: Duration) {
  claim identical(@seats, old @seats)
  claim @contest is some(now) and old @contest is some(was) and identical(now.game, was.game)

  edit contest = @contest else panic("no game is under way")
  contest.deadline = Clock.monotonic() + from_now
}

// When a deserted game will be given up. It's none if anyone is there.
pub fn Party.kept_until(self) -> MonotonicTime? {
  claim if has_anyone(self) { result is none }

  if @is_deserted() { @contest?.deadline } else { none }
}

pub fn Party.is_due(self, now: MonotonicTime) -> Bool {
  @contest is some(contest) and contest.deadline <= now
}

// Moves the game on, if its deadline has passed. Returns the clients who were made to leave.
pub fn Party.keep_time(edit self, edit mail: List<Notice>) -> List<ClientId> {
  claim any Clock.monotonic() returned now {
    has_moved_on(old self, self) == (old self).is_due(now)
  }

  // Time only counts against anyone as it runs out.
  claim if not has_moved_on(old self, self) {
    identical(self, old self)
  } else if @contest is not none {
    is_after_stalls(old self, self)
  }

  // Nobody loses their seat unless they've just kept a person waiting, and had done so before.
  claim every at, seat in old @seats {
    seat.client() is none
      or (any kept in @seats { kept.client() == seat.client() })
      or (has_stalled(seat) and keeps_others_waiting(old self, at))
  }

  if not @is_due(Clock.monotonic()) { return [] }
  if @is_deserted() {
    @clear_game(edit mail)
    return []
  }

  late = @awaited_names()
  if not late.is_empty() { @tell_all(edit mail, phrases.time_is_up(late)) }
  @advance(edit mail)
}
