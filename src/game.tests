import random
import ./helpers { advance_to, end_step, unshuffled }

test "a pick goes into the hand, and the pack goes to the next seat" {
  var game = unshuffled(6)
  game.play(0, :pick(:towel))
  expect not game.awaits(0) and game.awaits(1)
  end_step(edit game)
  expect game.awaits(0)
  expect game.players[0].hand == [:towel]
  expect game.players[1].pack == [:tray, :board, :tube]
  expect game.players[0].pack == [:jelly, :sink, :pancake]
}

test "only a player who hasn't moved is given the piece that's drawn for them" {
  var game = unshuffled(3)
  game.play(0, :pick(:tray))
  expect List.filled_by(3, seat => game.pieces_on_offer(seat)) == [0, 6, 6]
  game.advance([3, 5, 2])
  expect game.players.map(player => player.hand[0]) == [:tray, :colander, :tin]
  expect game.players[0].pack == [:icing, :teapot, :bagel, :whisk, :hose]
}

test "a player moves once in a step, with a piece that they have" {
  var game = unshuffled(3)
  expect game.play(0, :pick(:wok)) fails :not_in_pack
  expect game.play(0, :place(:tray)) fails :wrong_phase
  game.play(0, :pick(:tray))
  expect game.play(0, :pick(:board)) fails :already_moved

  advance_to(edit game, :building)
  expect game.play(1, :place(:tray)) fails :not_in_hand
  game.play(0, :place(:tray))
  end_step(edit game)
  expect game.piece_at(0) == :tray
  expect game.play(0, :place(:tray)) fails :not_in_hand
}

test "players who never move still build a whole track, and each keeps one spare piece" {
  (size, track_size) = each((3, 12), (4, 12), (5, 10), (6, 12))
  var game = unshuffled(size)
  advance_to(edit game, :betting(:cork))
  expect game.track_size() == track_size
  expect Set.of(List.filled_by(track_size, slot => game.piece_at(slot) else panic("a gap"))).size
    == track_size
  expect game.players.all(player => player.hand.size == 1)
}

fn ready_to_bet() -> Game {
  var game = unshuffled(3)
  advance_to(edit game, :betting(:cork))
  game
}

test "a bet has to be on the open marble, and on the track" {
  var game = ready_to_bet()
  expect game.play(0, :bet(:steel, :mug, 1)) fails :wrong_marble(:cork)
  expect game.play(0, :bet(:cork, :piece(each(-1, 0, 13)), 1)) fails :no_such_spot
  expect game.play(0, :bet(:cork, :piece(1), 1)) fails :first_piece
  game.play(0, :bet(:cork, :piece(12), 1))
  expect game.play(0, :pass(:cork)) fails :already_moved

  advance_to(edit game, :rolling(0))
  expect game.play(1, :bet(:steel, :mug, 1)) fails :wrong_phase
}

test "a pass or a bet on another marble is refused, and the reply names the open one" {
  (open, named) = (each(Marble.all), each(Marble.all))
  move: Move = each(:pass(named), :bet(named, :mug, 1))
  var game = unshuffled(3)
  expect game.play(0, move) fails :wrong_phase

  advance_to(edit game, :betting(open))
  game.play(1, :pass(open))
  if named == open {
    expect game.play(0, move) succeeds
    expect game.play(1, move) fails :already_moved
  } else {
    expect game.play(each(0, 1), move) fails Refusal.wrong_marble(open)
    expect game.awaits(0)
  }
}

test "a player who has lost everything can only pass" {
  var game = unshuffled(3)
  for _ in 0..2 {
    for marble in Marble.all {
      advance_to(edit game, :betting(marble))
      game.play(0, :bet(marble, :piece(9), 10))
    }

    advance_to(edit game, :drafting)
  }

  advance_to(edit game, :betting(:cork))
  expect game.play(0, :bet(:cork, :mug, 1)) fails :too_few_chips
  game.play(0, :pass(:cork))
}

test "the reveal goes a piece at a time, and chips only move when it ends" {
  var game = ready_to_bet()
  stop = game.stops().cork
  game.play(0, :bet(:cork, :piece(stop), 2))
  game.play(1, :bet(:cork, :mug, 10))
  advance_to(edit game, :rolling(0))

  var steps = 0
  while game.phase is :rolling(face_up) {
    expect face_up == steps
    expect game.bank.chips == [58, 50, 60]
    steps += 1
    end_step(edit game)
  }

  expect steps == 1 + max(stop, max(game.stops().glass, game.stops().steel))
  expect game.bank.chips == [66, 50, 60]
  end_step(edit game)
  expect game.phase == :drafting and game.bank.pot == 4
}

test "a game ends when everyone has laid the first piece once" {
  size = each(3, 4, 5, 6)
  var game = unshuffled(size), leaders = List<Size>()
  while not game.is_over() {
    if game.phase == :rolling(0) { leaders.push(game.owner(0)) }
    end_step(edit game)
  }

  expect leaders == List.filled_by(size, seat => seat)
  expect game.bank.chips.all(held => held == 60)
}

test "a player sees their own pieces, and then the others' as they're turned over" {
  var game = ready_to_bet()
  expect game.view(1).track.map(slot => slot.piece is not none)
    == List.filled_by(12, at => at % 3 == 1)
  advance_to(edit game, :rolling(1))
  expect game.view(1).track[..3].map(slot => slot.piece is not none) == [true, true, false]
}

// Makes a legal move from what the player can see.
fn random_move(view: View, edit rng: random.Rng) -> Move {
  match view.phase {
    :drafting => :pick(rng.choice(view.pack) else panic("an empty pack"))
    :building => :place(rng.choice(view.hand) else panic("an empty hand"))
    :betting(marble) => {
      stake = Stake.of(rng.below(1 + min(10, view.bank.chips[view.seat]))) else return :pass(marble)
      number = 2 + rng.below(view.track.size)
      :bet(marble, if number > view.track.size { :mug } else { :piece(number) }, stake)
    }
    :rolling(_) | :settled(_) | :over(_) => panic("no move is awaited")
  }
}

// Works out the payouts as a player could, from README.md and the track on the table.
fn expected_payouts(view: View, bets: [Bet], carried: Int) -> List<Payout> {
  track = view.track.filter_map(slot => slot.piece)
  prizes = bets.map(bet => match bet.place - physics.roll(track, bet.marble).stop() {
    0 => 4 * bet.stake
    -1 | 1 => 1 * bet.stake
    else => 0
  })

  pot = carried + bets.sum(bet => bet.stake)
  List.filled_by(bets.size, at => {
    due = prizes[at]
    paid = if prizes.sum() > pot { due * pot / prizes.sum() } else { due }
    Payout { bet: bets[at], due, paid }
  })
}

test "in any game, the bets that were made are settled on the pieces that were laid" (
  size: PlayerCount,
  seed: u32,
) {
  var rng = random.new(seed), bets = List<Bet>(), placed = List<(Size, Piece)>(), carried = 0
  var game = Game(size, List.filled_by(size, _ => rng.sample(Piece.all, Piece.all.size)))
  while not game.is_over() {
    for seat in 0..size {
      // Now and then, a player runs out of time.
      if not game.awaits(seat) or rng.chance(0.1) { continue }
      move = random_move(game.view(seat), edit rng)
      game.play(seat, move)
      if move is :place(piece) { placed.push((seat, piece)) }
      if move is :bet(marble, spot, stake) {
        place = if spot is :piece(number) { number } else { game.track_size() + 1 }
        bets.push(Bet { seat, marble, place, stake })
      }
    }

    game.advance(List.filled_by(size, seat => rng.below(max(1, game.pieces_on_offer(seat)))))
    view = game.view(0)
    if view.phase is :settled(payouts) {
      expect Set.of(view.track.filter_map(slot => slot.piece)).size == view.track.size
      expect placed.all(((owner, piece)) => view.track.has(Slot { owner, piece }))
      expect payouts == expected_payouts(view, bets, carried)
      carried = view.bank.pot
      bets.clear()
      placed.clear()
    }
  }

  expect game.bank.chips.sum() == 60 * size and game.bank.pot == 0
}

// It's the draft of round 3. Each seat has lost that many of its chips, and been paid nothing.
fn after_losing(losses: [Int]) -> Game {
  var game = unshuffled(PlayerCount(losses.size))
  for _ in 0..2 {
    for marble in Marble.all {
      advance_to(edit game, :betting(marble))
      far_off: Spot = if game.stops().of_marble(marble) < 7 { :mug } else { :piece(2) }
      for seat, loss in losses {
        stake = Stake.of(min(10, loss - (60 - game.bank.chips[seat]))) else continue
        game.play(seat, :bet(marble, far_off, stake))
      }
    }

    advance_to(edit game, :drafting)
  }

  game
}

fn gift(giver: Size, receiver: Size, chips: bank.GiftSize) -> Gift {
  Gift { giver, receiver, chips }
}

test "a player may give their last chip, and then be given some" {
  var game = after_losing([0, 56, 60, 0])
  expect game.give(gift(1, 2, 5)) fails :too_few_chips
  game.give(gift(1, 2, 4))
  game.give(gift(0, 1, 10))
  expect game.bank.chips == [50, 10, 4, 60] and game.bank.pot == 116

  // The third seat has none again in round 4, when the first may give again.
  advance_to(edit game, :betting(:cork))
  game.play(2, :bet(:cork, if game.stops().cork < 7 { :mug } else { :piece(2) }, 4))
  advance_to(edit game, :drafting)
  game.give(gift(0, 2, 1))
  expect game.bank.chips == [49, 10, 1, 60]
}

test "any step of a round takes a player's gift, and none takes their second" {
  var game = after_losing([0, 0, 60, 60])
  game.give(gift(0, 2, 1))
  while game.round == 2 {
    var trial = copy game
    expect trial.give(gift(0, 3, 1)) fails :already_given
    expect trial.give(gift(1, 2, 1)) fails :receiver_has_chips
    expect trial.give(gift(3, 3, 1)) fails :gift_to_self
    expect trial == game
    expect trial.give(gift(1, 3, 1)) succeeds
    end_step(edit game)
  }

  expect game.give(gift(0, 3, 1)) succeeds
}

test "chips that a sealed bet needs can't be given, and still count as their owner's" {
  var game = after_losing([48, 50, 60])
  advance_to(edit game, :betting(:cork))
  for seat in 0..2 { game.play(seat, :bet(:cork, :mug, 10)) }
  expect game.give(gift(0, 1, 1)) fails :receiver_has_chips
  expect game.give(gift(0, 2, 3)) fails :chips_staked
  game.give(gift(0, 2, 2))

  end_step(edit game)
  expect game.bank.chips == [0, 0, 2]
  expect game.give(gift(2, 1, 1)) succeeds
}

test "chips that were given away can't be staked" {
  var game = after_losing([48, 0, 60])
  advance_to(edit game, :betting(:cork))
  game.give(gift(0, 2, 3))
  expect game.play(0, :bet(:cork, :mug, 10)) fails :too_few_chips
  expect game.play(0, :bet(:cork, :mug, 9)) succeeds
}
