// The terms that the claims in game.stet use. They restate README.md's rules apart from the code,
// and never run.
part of game

// How many of these pieces the player had when this step began.
spec fn before_move(player: Player, held: [Piece]) -> Int {
  held.size - if player.has_moved { 1 } else { 0 }
}

// `to_lay` is how many pieces each player lays in a round.
spec fn is_in_step(player: Player, other: Player, phase: Phase, to_lay: Int) -> Bool {
  match phase {
    :drafting => {
      player.laid.is_empty()
        and player.pack.size + player.hand.size == to_lay + 2
        and 0 <= before_move(player, player.hand) <= to_lay
        and before_move(player, player.hand) == before_move(other, other.hand)
    }
    :building => {
      player.hand.size + player.laid.size == to_lay + 1
        and 0 <= before_move(player, player.laid) < to_lay
        and before_move(player, player.laid) == before_move(other, other.laid)
    }
    :betting(_) => player.laid.size == to_lay
    :rolling(_) | :settled(_) | :over(_) => player.laid.size == to_lay and not player.has_moved
  }
}

spec fn rounds_settled(round: Int, phase: Phase) -> Int {
  if phase is :settled(_) | :over(_) { round + 1 } else { round }
}

// A round has at most 5 picks, 4 placings, 3 bets, 13 steps of the reveal, a settlement and the
// sharing of the last pot.
const most_steps = 27

// A number for the step that the game is at. A round that has fewer steps skips some numbers.
pub spec fn Game.step(self) -> Int {
  first = @players[0]
  most_steps * @round + match @phase {
    :drafting => before_move(first, first.hand)
    :building => 5 + before_move(first, first.laid)
    :betting(marble) => 9 + Int(marble)
    :rolling(face_up) => 12 + face_up
    :settled(_) => 25
    :over(_) => 26
  }
}

// Why a move is refused, if it is. It's worked out from the mover's view alone, so a refusal can't
// give away anything that the view doesn't.
pub spec fn refusal_for(view: View, move: Move) -> Refusal? {
  if view.phase is :rolling(_) | :settled(_) | :over(_) { return :wrong_phase }
  if view.phase is :betting(open) {
    if move is :bet(marble, _, _) and marble != open { return :wrong_marble(open) }
    if move is :pass(marble) and marble != open { return :wrong_marble(open) }
  }

  if view.is_awaited.get(view.seat) != true { return :already_moved }
  match move {
    :pick(_) if view.phase is not :drafting => :wrong_phase
    :pick(piece) if not view.pack.has(piece) => :not_in_pack
    :place(_) if view.phase is not :building => :wrong_phase
    :place(piece) if not view.hand.has(piece) => :not_in_hand
    :bet(marble, _, _) if view.phase != :betting(marble) => :wrong_phase
    :bet(_, :piece(number), _) if number < 1 or number > view.track.size => :no_such_spot
    :bet(_, :piece(1), _) => :first_piece
    :bet(_, _, stake) if stake > (view.bank.chips.get(view.seat) else 0) => :too_few_chips
    :pass(marble) if view.phase != :betting(marble) => :wrong_phase
    else => none
  }
}

// Likewise for a gift, from the giver's view.
spec fn gift_refusal_for(view: View, gift: Gift) -> Refusal? {
  held = view.bank.chips.get(view.seat) else 0
  if gift.receiver == view.seat { return :gift_to_self }
  if view.has_given { return :already_given }
  if view.bank.chips.get(gift.receiver) != 0 { return :receiver_has_chips }
  if gift.chips > held { return :too_few_chips }
  if view.sealed_bet is some(bet) and gift.chips + bet.stake > held { return :chips_staked }
  none
}

// The chips have changed hands, the giver has had their gift for the round, and that's all.
pub spec fn is_after_gift(was: Game, now: Game, gift: Gift) -> Bool {
  bank.is_handed_over(was.bank, now.bank, gift)
    and now.step() == was.step()
    and now.size == was.size
    and now.phase == was.phase
    and now.round == was.round
    and now.decks == was.decks
    and every seat, player in was.players {
      now.players[seat] == Player { ..player, has_given: player.has_given or seat == gift.giver }
    }
}

// `piece` has gone from one list to the end of another.
spec fn is_moved(piece: Piece, from: [Piece], rest: [Piece], to: [Piece], more: [Piece]) -> Bool {
  from.find(piece) is some(at) and rest == from.without(at) and more == to + [piece]
}

// `now` is what the player at `seat` holds after making `move`.
spec fn has_made(move: Move, was: Player, now: Player, seat: Int, track_size: Int) -> Bool {
  now.has_moved and match move {
    :pick(piece) => {
      is_moved(piece, was.pack, now.pack, was.hand, now.hand) and now.laid == was.laid
    }
    :place(piece) => {
      is_moved(piece, was.hand, now.hand, was.laid, now.laid) and now.pack == was.pack
    }
    :bet(marble, spot, stake) => {
      now.sealed_bet is some(bet)
        and bet.seat == seat
        and bet.marble == marble
        and bet.stake == stake
        and bet.place == (if spot is :piece(number) { number } else { track_size + 1 })
        and has_same_pieces(was, now)
    }
    :pass(_) => now.sealed_bet is none and has_same_pieces(was, now)
  }
}

// The two games are at the same step, and can differ only in the players' own parts.
pub spec fn is_same_step(was: Game, now: Game) -> Bool {
  now.step() == was.step()
    and now.size == was.size
    and now.phase == was.phase
    and now.round == was.round
    and now.decks == was.decks
    and identical(now.bank, was.bank)
}

pub spec fn has_same_player(was: Game, now: Game, seat: Int) -> Bool {
  now.players.get(seat) == was.players.get(seat)
}

spec fn has_same_pieces(was: Player, now: Player) -> Bool {
  now.pack == was.pack and now.hand == was.hand and now.laid == was.laid
}

// Each seat has its own part of this round's deck, and nothing else.
spec fn is_freshly_dealt(game: Game) -> Bool {
  pack_size = pieces_each(game.size) + 2
  game.phase is :drafting and every seat, player in game.players {
    player.pack == game.decks[game.round][seat * pack_size..(seat + 1) * pack_size]
      and player.hand.is_empty()
      and not player.has_moved
  }
}

spec fn is_next_round(was: Game, now: Game) -> Bool {
  now.round == was.round + 1 and is_freshly_dealt(now) and identical(now.bank, was.bank)
}

spec fn is_after_last_round(was: Game, now: Game) -> Bool {
  has_same_track(was, now)
    and now.phase is :over(shares)
    and bank.is_last_pot_shared(was.bank, now.bank, shares)
}

spec fn offered_in(view: View) -> [Piece] {
  if view.is_awaited.get(view.seat) != true { return [] }
  if view.phase is :drafting { view.pack } else if view.phase is :building { view.hand } else { [] }
}

pub spec fn are_on_offer(game: Game, draws: [Int]) -> Bool {
  draws.size == game.size and every seat in 0..game.size {
    game.pieces_on_offer(seat) == 0 or 0 <= draws[seat] < game.pieces_on_offer(seat)
  }
}

// Whoever didn't pick takes the piece that was drawn, and then each pack goes to the next seat.
spec fn is_after_pick(was: Game, now: Game, draws: [Int]) -> Bool {
  now.round == was.round
    and identical(now.bank, was.bank)
    and now.size == was.size
    and every seat, player in was.players {
      hand = if player.has_moved { player.hand } else { player.hand + [player.pack[draws[seat]]] }
      pack = if player.has_moved { player.pack } else { player.pack.without(draws[seat]) }
      next_seat = if seat + 1 == was.size { 0 } else { seat + 1 }
      now.players[seat].hand == hand
        and not now.players[seat].has_moved
        and if hand.size > pieces_each(was.size) {
          now.phase is :building
            and now.players[seat].laid.is_empty()
            and now.players[seat].pack.is_empty()
        } else {
          now.phase is :drafting and now.players[next_seat].pack == pack
        }
    }
}

// Whoever didn't place a piece lays the one that was drawn.
spec fn is_after_placing(was: Game, now: Game, draws: [Int]) -> Bool {
  now.round == was.round
    and identical(now.bank, was.bank)
    and now.size == was.size
    and every seat, player in was.players {
      laid = if player.has_moved { player.laid } else { player.laid + [player.hand[draws[seat]]] }
      hand = if player.has_moved { player.hand } else { player.hand.without(draws[seat]) }
      now.players[seat].laid == laid
        and now.players[seat].hand == hand
        and not now.players[seat].has_moved
        and if laid.size == pieces_each(was.size) {
          now.phase == :betting(:cork)
        } else {
          now.phase is :building
        }
    }
}

spec fn sealed_bets(players: [Player]) -> [Bet] {
  players.flat_map(player => if player.sealed_bet is some(bet) { [bet] } else { [] })
}

spec fn sealed_stake(player: Player) -> Int {
  if player.sealed_bet is some(bet) { bet.stake } else { 0 }
}

// The bank takes each sealed bet once, and no other, and each player pays their own stake.
spec fn is_after_betting(was: Game, now: Game, marble: Marble) -> Bool {
  has_same_track(was, now)
    and now.bank.bets == was.bank.bets + sealed_bets(was.players)
    and now.bank.pot == was.bank.pot
    and now.bank.paid == was.bank.paid
    and every seat, player in was.players {
      now.bank.chips[seat] == was.bank.chips[seat] - sealed_stake(player)
        and not now.players[seat].has_moved
    }
    and match marble {
      :cork => now.phase == :betting(:glass)
      :glass => now.phase == :betting(:steel)
      :steel => now.phase == :rolling(0)
    }
}

spec fn has_same_track(was: Game, now: Game) -> Bool {
  now.size == was.size
    and now.round == was.round
    and every seat, player in was.players { has_same_pieces(player, now.players[seat]) }
}

// `track` goes around the table from this round's first seat, a piece from each player in turn.
spec fn is_laid(game: Game, track: [Piece]) -> Bool {
  track.size == game.size * pieces_each(game.size) and every slot, piece in track {
    game.players[(game.round + slot) % game.size].laid.get(slot / game.size) == piece
  }
}

spec fn are_stops_on(track: [Piece], stops: Stops) -> Bool {
  stops.cork == physics.roll(track, :cork).stop()
    and stops.glass == physics.roll(track, :glass).stop()
    and stops.steel == physics.roll(track, :steel).stop()
}

// The next piece is turned over if any marble reaches it. Otherwise the bets that the bank took are
// settled, by where the marbles stop on the track that was laid.
spec fn is_after_rolling(was: Game, now: Game, face_up: Int) -> Bool {
  stops = was.stops()
  farthest = max(stops.cork, max(stops.glass, stops.steel))
  has_same_track(was, now)
    and if face_up < min(farthest, was.track_size()) {
      now.phase is :rolling(shown) and shown == face_up + 1 and identical(now.bank, was.bank)
    } else {
      now.phase is :settled(payouts) and bank.is_settlement(was.bank, now.bank, stops, payouts)
    }
}
