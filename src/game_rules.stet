// The terms that the claims in game.stet use. They restate README.md's rules apart from the code,
// and never run.
part of game

// How many of these pieces the player had when this step began.
spec fn before_move(player: Player, held: [Piece]) -> Int {
  held.size - if player.has_moved { 1 } else { 0 }
}

// `to_lay` is how many pieces each player lays in a round.
spec fn is_in_step(player: Player, other: Player, phase: Phase, to_lay: Int) -> Bool {
  match phase {
    :drafting => {
      player.laid.is_empty()
        and player.pack.size + player.hand.size == to_lay + 2
        and 0 <= before_move(player, player.hand) <= to_lay
        and before_move(player, player.hand) == before_move(other, other.hand)
    }
    :building => {
      player.hand.size + player.laid.size == to_lay + 1
        and 0 <= before_move(player, player.laid) < to_lay
        and before_move(player, player.laid) == before_move(other, other.laid)
    }
    :betting(_) => player.laid.size == to_lay
    :rolling(_) | :settled(_) => player.laid.size == to_lay and not player.has_moved
  }
}

// Why a move is refused, if it is. It's worked out from the mover's view alone, so a refusal can't
// give away anything that the view doesn't.
spec fn refusal_for(view: View, move: Move) -> Refusal? {
  if view.phase is :rolling(_) | :settled(_) { return :wrong_phase }
  if view.is_awaited.get(view.seat) != true { return :already_moved }
  match move {
    :pick(_) if view.phase is not :drafting => :wrong_phase
    :pick(piece) if not view.pack.has(piece) => :not_in_pack
    :place(_) if view.phase is not :building => :wrong_phase
    :place(piece) if not view.hand.has(piece) => :not_in_hand
    :bet(marble, _, _) if view.phase != :betting(marble) => :wrong_phase
    :bet(_, :piece(number), _) if number < 1 or number > view.track.size => :no_such_spot
    :bet(_, _, stake) if stake > (view.bank.chips.get(view.seat) else 0) => :too_few_chips
    :pass if view.phase is not :betting(_) => :wrong_phase
    else => none
  }
}

// `piece` has gone from one list to the end of another.
spec fn is_moved(piece: Piece, from: [Piece], rest: [Piece], to: [Piece], more: [Piece]) -> Bool {
  from.find(piece) is some(at) and rest == from.without(at) and more == to + [piece]
}

// `now` is what the player at `seat` holds after making `move`.
spec fn has_made(move: Move, was: Player, now: Player, seat: Int, track_size: Int) -> Bool {
  now.has_moved and match move {
    :pick(piece) => {
      is_moved(piece, was.pack, now.pack, was.hand, now.hand) and now.laid == was.laid
    }
    :place(piece) => {
      is_moved(piece, was.hand, now.hand, was.laid, now.laid) and now.pack == was.pack
    }
    :bet(marble, spot, stake) => {
      now.sealed_bet is some(bet)
        and bet.seat == seat
        and bet.marble == marble
        and bet.stake == stake
        and bet.place == (if spot is :piece(number) { number } else { track_size + 1 })
        and has_same_pieces(was, now)
    }
    :pass => now.sealed_bet is none and has_same_pieces(was, now)
  }
}

spec fn has_same_pieces(was: Player, now: Player) -> Bool {
  now.pack == was.pack and now.hand == was.hand and now.laid == was.laid
}
