import random
import ../bank { Stake }
import ../game { Game }
import ../helpers { advance_to, end_step, laid_track, unshuffled }

const names: List<Text> = ["ann", "bob", "cleo"]

// If nobody moves, this game's track begins with a whisk, a bagel and a spoon.
fn new_game() -> Game {
  var deck = copy Piece.all[..]
  deck.swap(0, 16)
  deck.swap(6, 15)
  deck.swap(12, 19)
  Game(3, List.filled(3, deck))
}

test "a round begins with the chips, the player's places and a pack" {
  lines = news(new_game().view(1), names).lines().map(line => Text(line))
  expect lines[1] == "=== Round 1 of 3 ==="
  expect lines[2] == "Chips: ann 60, bob 60, cleo 60. Carried-over pot: 0."
  expect lines[3] == "You will lay pieces 2, 5, 8, 11 of 12. This pack has:"
  expect lines[5].starts_with("  bagel ")
  expect lines[11] == "Your move: pick PIECE"
}

test "the reveal tells of each marble until it stops" {
  var game = new_game()
  advance_to(edit game, :rolling(2))
  expect news(game.view(0), names) == """

    Piece 2, from bob: bagel loop (entry speed: 7 or more)
      cork  speed 6 is TOO SLOW: it drops off the top of the loop
      glass speed 8 -> 6, height 25    ======o
      steel speed 9 -> 6, height 25    ======o

    """

  end_step(edit game)
  expect news(game.view(0), names) == """

    Piece 3, from cleo: wooden-spoon jump (entry speed: 7 to 16)
      glass speed 6 is TOO SLOW: it falls short
      steel speed 6 is TOO SLOW: it falls short

    """
}

test "the settlement shows where the marbles lie, and what each bet is paid" {
  var game = new_game()
  advance_to(edit game, :betting(:cork))
  game.play(0, :bet(:cork, :piece(2), 2))
  game.play(2, :bet(:cork, :mug, 9))
  advance_to(edit game, :rolling(3))
  end_step(edit game)

  text = news(game.view(1), names)
  expect text.contains("    2  bob   bagel loop <- cork\n")
  expect text.contains("    3  cleo  wooden-spoon jump <- glass, steel\n")
  expect text.ends_with("""
      mug
    ann bet 2 on cork to stop at piece 2, and is paid 8.
    cleo bet 9 on cork to stop at the mug, and gets nothing.
    Staked 11, paid 8.
    Chips: ann 66, bob 60, cleo 51. Carried-over pot: 3.

    """)

  while not game.is_over() { end_step(edit game) }
  expect news(game.view(1), names).ends_with("\nGame over: ann wins with 69 chips!\n")
}

type Miss = Int where 0 <= it <= 2

test "a settlement explains itself just when someone is paid less than the odds" (
  rounds: [[(Stake, Miss)?; 3]; 3],
) {
  var game = new_game()
  for bets in rounds {
    advance_to(edit game, :betting(:cork))
    var due = 0, held = game.view(0).bank.pot
    stop = physics.roll(laid_track(game), :cork).stop()
    for seat, bet in bets {
      (stake, miss) = bet else continue
      game.play(seat, :bet(:cork, :piece(stop + miss), stake))
      due += [4, 1, 0][miss] * stake
      held += stake
    }

    while game.phase is not :settled(_) { end_step(edit game) }
    text = news(game.view(0), names)
    is_underpaid = held - game.view(0).bank.pot < due
    expect text.contains(" was due") == is_underpaid
    expect text.contains("because {due} was due and the pot held {held}.\n") == is_underpaid
  }
}

test "an overview shows a sealed bet only to its owner, and says whose move it is" {
  var game = new_game()
  advance_to(edit game, :betting(:glass))
  game.play(0, :bet(:glass, :piece(4), 7))
  own = overview(game.view(0), names, names[1..])
  expect own.contains("Your sealed bet: 7 on glass to stop at piece 4.\n")
  expect own.ends_with("Waiting for bob, cleo.\n")

  other = overview(game.view(1), names, names[1..])
  expect not other.contains("7 on glass")
  expect other.ends_with("Your move: bet glass SPOT CHIPS, or pass glass\n")
}

test "every step of a game can be told to every player, and a tie is shared" {
  var game = new_game()
  while not game.is_over() {
    end_step(edit game)
    for seat in 0..3 {
      view = game.view(seat)
      expect news(view, names).contains("Your move") == game.awaits(seat)
      expect overview(view, names, []).contains("Your move") == game.awaits(seat)
    }
  }

  // The pot is empty, so there are no shares to tell of.
  expect news(game.view(0), names) == """

    Final chips: ann 60, bob 60, cleo 60.
    Game over: ann, bob, cleo share the win with 60 chips!

    """
}

// Searches for tracks that take a marble further and further, and notes where it stops on the way.
fn reachable_places(marble: Marble, track_size: Size) -> Set<Int> {
  var rng = random.new(1), places = Set<Int>(), best = copy Piece.all[..]
  for _ in 0..5000 {
    var deck = copy best
    deck.swap(rng.below(track_size), rng.below(deck.size))
    stop = physics.roll(deck[..track_size], marble).stop()
    places.add(stop)
    if stop >= physics.roll(best[..track_size], marble).stop() { best = deck }
  }

  places
}

test "the spots that are offered, and that take a bet, are just those where the marble can stop" {
  (size, marble) = (each(3, 5), each(Marble.all))
  var game = unshuffled(size)
  advance_to(edit game, :betting(marble))
  last = game.view(0).track.size
  places = reachable_places(marble, last)
  for place in -1..=last + 1 {
    var trial = copy game, is_taken = true
    trial.play(0, :bet(marble, if place > last { :mug } else { :piece(place) }, 1)) catch _ {
      is_taken = false
    }

    expect (place, is_taken) == (place, places.has(place))
  }

  first = places.keys().min() else panic("a marble stops somewhere")
  expect ask_for_bet(game.view(0), marble).contains("SPOT is {first} to {last} or mug")
}

test "a player is never asked for more chips than they have" {
  var game = new_game()
  for stake in [10, 10, 10, 10, 10, 6, 4] {
    while game.phase is not :betting(_) { end_step(edit game) }
    :betting(marble) = game.phase else panic("it's time to bet")
    most = if stake == 4 { 4 } else { 10 }
    expect news(game.view(0), names).contains("CHIPS is 1 to {most}.")
    game.play(0, :bet(marble, :piece(9), Stake(stake)))
    end_step(edit game)
  }

  expect news(game.view(0), names)
    .ends_with("You have no chips to bet on glass.\nYour move: pass glass\n")
}
