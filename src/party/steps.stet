// How a game gets from one step to the next, and how it ends. `advance` shows the whole way.
part of party

// Nobody waits for a player who has gone.
fn Party.awaited_names(self) -> List<Text> {
  claim result.is_empty() == not awaits_anyone(self)
  claim every name in result { is_waited_for(self, name) }

  var names = List<Text>()
  for at, seat in @seats {
    if seat.client() is not none and @game().awaits(at) { names.push(seat.name) }
  }

  names
}

fn Party.advance_if_all_moved(edit self, edit mail: List<Notice>) {
  proved require has_anyone(self)
  claim not is_held_up(self) and identical(@seats, old @seats)
  claim identical(self, old self) or (has_moved_on(old self, self) and has_all_moves(old self))
  claim (old mail).is_prefix_of(mail)
  claim if has_moved_on(old self, self) {
    is_news(self, mail[(old mail).size..])
  } else {
    mail == old mail
  }

  if @game().takes_moves() and @awaited_names().is_empty() { _ = @advance(edit mail) }
}

// Every step ends here, whether everyone has moved or time has run out. Returns the clients who
// were made to leave.
fn Party.advance(edit self, edit mail: List<Notice>) -> List<ClientId> {
  proved require has_anyone(self)
  claim has_moved_on(old self, self) and not is_held_up(self)
  claim if @contest is not none { is_after_stalls(old self, self) }
  claim (old mail).is_prefix_of(mail)

  // The last settlement ends the game.
  claim if Party.tell_result called { @contest is none }

  // If everyone has moved, it counts against nobody, and there's only the news to tell.
  claim if has_all_moves(old self) {
    is_news(self, mail[(old mail).size..]) and identical(@seats, old @seats) and result.is_empty()
  }

  var next = copy @game()
  @carry_out_moves(edit mail, edit next)

  // Whoever has to leave has been told of the piece that was chosen for them, and isn't told more.
  removed = @count_stalls(edit mail)

  if next.is_last_settlement() {
    @tell_result(edit mail, next)
    @clear_game(edit mail)
  } else {
    @begin_step(edit mail, next)
  }

  removed
}

// Takes `next` on to its following step. It chooses a piece for anyone who hasn't, and tells them
// which if they're there. The draws are made only now, and not from a seed, so that nothing which
// was sent earlier can foretell them.
fn Party.carry_out_moves(self, edit mail: List<Notice>, edit next: Game) {
  proved require next.size == @seats.size and has_anyone(self)
  claim next.size == @seats.size and next.step() > (old next).step()
  claim every seat in 0..next.size { next.awaits(seat) == next.takes_moves() }
  claim next.is_over() == (old next).is_last_settlement()
  claim if (old next).takes_moves() { not next.is_last_settlement() }

  // Nobody is sent anything unless someone who is there has yet to move.
  claim (old mail).is_prefix_of(mail)
  claim mail == old mail
    or any at, seat in @seats { seat.client() is not none and (old next).awaits(at) }

  // Each seat has a draw of its own, among all the pieces that it has on offer.
  claim before Game.advance(ended, draws) {
    Random.below.calls.size == draws.size and every seat, draw in draws {
      Random.below.calls[seat].args.n == ended.pieces_on_offer(seat)
        and Random.below.calls[seat].result == draw
    }
  }

  draws = List.filled_by(next.size, seat => Random.below(next.pieces_on_offer(seat)))
  for at, seat in @seats {
    if seat.client() is some(client) and next.pieces_on_offer(at) > 0 {
      mail.push(Notice { to: client, text: story.chosen_for(next.view(at), draws[at]) })
    }
  }

  next.advance(draws)
}

fn Party.begin_step(edit self, edit mail: List<Notice>, take next: Game) {
  proved require next.size == @seats.size and has_anyone(self)
  proved require not next.is_last_settlement() and not next.is_over()
  proved require every seat in 0..next.size { next.awaits(seat) == next.takes_moves() }
  claim identical(@seats, old @seats)

  // Each player is only sent the news in their own view.
  claim (old mail).is_prefix_of(mail) and is_news(self, mail[(old mail).size..])

  // Each step gets the time that's set for it, from when it begins.
  claim @contest is some(contest)
    and is_after_computers(@seats, old next, contest.game)
    and any Clock.monotonic() returned now { contest.deadline == now + @pace.time_for(next.phase) }

  @move_computers(edit next)
  @tell_news(edit mail, next)
  deadline = Clock.monotonic() + @pace.time_for(next.phase)
  @contest = Contest { game: next, deadline }
}

// Tells of the last settlement, and then of the last pot and the winners with no pause, since
// there's no round to come. All of that is kept, to be shown again.
fn Party.tell_result(edit self, edit mail: List<Notice>, take last: Game) {
  proved require last.size == @seats.size and last.is_last_settlement() and has_anyone(self)

  settled = last.view(0)
  @tell_news(edit mail, last)
  @carry_out_moves(edit mail, edit last)
  @tell_news(edit mail, last)

  keys = @seats.filter_map(seat => seat.key().map(key => Text(key)))
  @ending = Ending { text: story.ending(settled, last.view(0), @names()), keys }
}

fn Party.tell_news(self, edit mail: List<Notice>, next: Game) {
  proved require next.size == @seats.size
  claim (old mail).is_prefix_of(mail)
  claim every notice in mail[(old mail).size..] {
    any at, seat in @seats {
      seat.client() == notice.to and notice.text == story.news(next.view(at), @names())
    }
  }

  names = @names()
  @tell_each(edit mail, seat => story.news(next.view(seat), names))
}

pub fn Party.call_off(edit self, edit mail: List<Notice>) {
  @tell_all(edit mail, phrases.called_off)
  @clear_game(edit mail)
}

// Readies the table for another game, whether this one was played out, dropped or called off. The
// seats of those who have gone are given up.
fn Party.clear_game(edit self, edit mail: List<Notice>) {
  @contest = none
  @seats.retain(seat => seat.is_computer() or seat.client() is not none)
  @tell_all(edit mail, @roll_call())
}
