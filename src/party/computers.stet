// Makes the computer players' moves, which computer.stet chooses.
part of party

// Computer players only move here, as a step begins. So nobody waits for one, and nothing that
// happens later in the step can give it another move.
fn Party.move_computers(self, edit next: Game) {
  proved require next.size == @seats.size
  proved require every seat in 0..next.size { next.awaits(seat) == next.takes_moves() }
  claim is_after_computers(@seats, old next, next)

  // Each move is legal, and is chosen from the view of the computer player that makes it.
  claim before Game.play(played, seat, made) {
    @seats.get(seat)?.is_computer() == true
      and game.refusal_for(played.view(seat), made) is none
      and last computer.choose(view, _) returned chosen
      and view == played.view(seat)
      and made == chosen
  }

  // All else that a move depends on is a draw that's made for it alone.
  claim before computer.choose(view, draw) {
    Random.below.calls.size == computer.choose.calls.size + 1
      and last Random.below(range) returned drawn
      and range == computer.draw_range(view)
      and draw == drawn
  }

  if not next.takes_moves() { return }
  for at, seat in @seats {
    if not seat.is_computer() { continue }
    view = next.view(at)
    move = computer.choose(view, Random.below(computer.draw_range(view)))
    next.play(at, move) catch _ { panic("a computer player's move was refused") }
  }
}
