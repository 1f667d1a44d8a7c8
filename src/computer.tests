import ./game { Game, PlayerCount }
import ./helpers { advance_to, end_step, unshuffled }

fn shuffled_game(size: PlayerCount, edit rng: Rng) -> Game {
  Game(size, List.filled_by(size, _ => rng.sample(Piece.all, Piece.all.size)))
}

fn computer_move(view: View, edit rng: Rng) -> Move { choose(view, rng.below(draw_range(view))) }

fn random_move(view: View, edit rng: Rng) -> Move {
  if view.phase is :drafting { return :pick(view.pack[rng.below(view.pack.size)]) }
  :betting(marble) = view.phase else return :place(view.hand[rng.below(view.hand.size)])
  chips = view.bank.chips[view.seat]
  if chips == 0 { return :pass(marble) }

  place = rng.between(2, view.track.size + 1)
  spot: Spot = if place > view.track.size { :mug } else { :piece(place) }
  :bet(marble, spot, rng.between(1, min(chips, 10)))
}

test "against two random players, a computer player wins at least 600 of 1,000 games outright" {
  set_time_limit(120s)
  var rng = random.new(1), wins = 0
  for number in 0..1000 {
    own_seat = number % 3
    var game = shuffled_game(3, edit rng)
    while not game.is_over() {
      for seat in 0..3 {
        if not game.awaits(seat) { continue }
        view = game.view(seat)
        move = if seat == own_seat {
          computer_move(view, edit rng)
        } else {
          random_move(view, edit rng)
        }

        game.play(seat, move)
      }

      end_step(edit game)
    }

    chips = game.view(0).bank.chips
    if chips.count(held => held >= chips[own_seat]) == 1 { wins += 1 }
  }

  expect wins >= 600
}

test "the rules take every move of a computer player's, and it only passes with no chips" (
  size: PlayerCount,
  seed: u32,
) {
  var rng = random.new(seed)
  var game = shuffled_game(size, edit rng)
  while not game.is_over() {
    for seat in 0..size {
      if not game.awaits(seat) { continue }
      view = game.view(seat)
      move = computer_move(view, edit rng)
      expect (move is :pass(_)) == (view.phase is :betting(_) and view.bank.chips[seat] == 0)
      expect game.play(seat, move) succeeds
    }

    end_step(edit game)
  }
}

// The first seat has laid the celery as piece 1, and the ladle as piece 4.
fn celery_and_ladle(marble: Marble) -> View {
  var deck = copy Piece.all[..]
  deck.swap(0, Int(Piece.celery))
  deck.swap(13, Int(Piece.ladle))
  var game = Game(3, List.filled(3, deck))
  advance_to(edit game, :betting(marble))

  view = game.view(0)
  expect view.track[0].piece == :celery and view.track[3].piece == :ladle
  view
}

test "it never bets on a spot that its own pieces rule out" {
  marble = each(Marble.all)
  view = celery_and_ladle(marble)
  for seed in 0..500 {
    :bet(_, spot, _) = choose(view, seed) else panic("it has chips to bet")
    expect spot != :piece(4)
    expect spot != :piece(2) or marble is :steel
  }
}

test "it stakes no more than it has, and passes with no chips" {
  chips = each(0, 3)
  var game = unshuffled(3)

  // The first seat loses these stakes, since no marble gets near the mug on these tracks.
  for stake in [10, 10, 10, 10, 10, 10 - chips] {
    while game.phase is not :betting(_) { end_step(edit game) }
    :betting(marble) = game.phase else panic("it's time to bet")
    game.play(0, :bet(marble, :mug, stake))
    end_step(edit game)
  }

  while game.phase is not :betting(_) { end_step(edit game) }
  view = game.view(0)
  expect view.bank.chips[0] == chips
  for seed in 0..50 {
    move = choose(view, seed)
    if chips == 0 {
      expect move == :pass(:cork)
    } else {
      expect move is :bet(:cork, _, stake) and 1 <= stake <= 3
    }
  }
}
