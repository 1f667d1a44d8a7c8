// Chooses a computer player's moves. It's only given that player's View and a random draw, and
// keeps nothing between moves, so it can't cheat or pool what it knows with another.
import random { Rng }
import ./bank { Stake }
import ./game { Move, Spot, View }
import ./physics
import ./pieces { Marble, Piece }

part computer_rules

// More would hardly improve its bets, and other tables wait while it thinks.
const tracks_imagined = 60

const seeds = 1 << 62

// A move's draw is a random number below this. It's a piece's position, or the seed for a bet.
pub fn draw_range(view: View) -> Int {
  match view.phase {
    :drafting => view.pack.size
    :building => view.hand.size
    else => seeds
  }
}

pub fn choose(view: View, draw: Int) -> Move uses nothing {
  claim if view.is_awaited.get(view.seat) == true { game.refusal_for(view, result) is none }

  // Each piece on offer has exactly one draw.
  claim if view.phase is :drafting {
    draw_range(view) == view.pack.size and result == :pick(view.pack[draw])
  }

  claim if view.phase is :building {
    draw_range(view) == view.hand.size and result == :place(view.hand[draw])
  }

  // It bets while it has chips, and never on a spot that its own pieces rule out.
  claim if result is :pass(_) { view.bank.chips[view.seat] == 0 }
  claim if result is :bet(marble, spot, _) {
    might_stop_at(view, marble, if spot is :piece(number) { number } else { view.track.size + 1 })
  }

  match view.phase {
    :drafting => :pick(view.pack[draw])
    :building => :place(view.hand[draw])
    :betting(marble) => choose_bet(view, marble, draw)
    :rolling(_) | :settled(_) | :over(_) => panic("this step takes no moves")
  }
}

fn choose_bet(view: View, marble: Marble, seed: Int) -> Move {
  chips = view.bank.chips[view.seat]
  if chips == 0 { return :pass(marble) }

  stops = imagine_stops(view, marble, seed)
  place = best_place(stops)
  spot: Spot = if place > view.track.size { :mug } else { :piece(place) }
  :bet(marble, spot, min(chips, stake_for(prizes_for_a_chip(place, stops))))
}

// Where the marble stops on each of the tracks that the player imagines.
fn imagine_stops(view: View, marble: Marble, seed: Int) -> List<Size> {
  claim every stop in result { might_stop_at(view, marble, stop) }
  claim every stop in result {
    stop > min(1, view.track.size) and stop <= view.track.size + 1
  }

  var rng = random.new(seed)
  unseen = Piece.all.filter(piece => {
    not view.hand.has(piece) and not view.track.any(slot => slot.piece == piece)
  })

  List.filled_by(
    tracks_imagined,
    _ => physics.roll(imagine_track(view, unseen, edit rng), marble).stop(),
  )
}

// Fills each face-down place with a different one of the `unseen` pieces.
fn imagine_track(view: View, unseen: [Piece], edit rng: Rng) -> List<Piece> {
  proved require are_unseen(view, unseen)
  claim result.size == view.track.size and fits_view(view, result)

  var left = copy unseen, track = List<Piece>()
  for slot in view.track {
    invariant are_unseen(view, left) and every piece in left { not track.has(piece) }

    track.push(slot.piece else left.swap_remove(rng.below(left.size)))
  }

  track
}

// What one chip on `place` would be paid in all, if it were bet once for each of these stops.
fn prizes_for_a_chip(place: Size, stops: [Size]) -> Size {
  stops.sum(stop => bank.prize(1, place, stop))
}

// The one of these stops that would be paid most. No other place is tried, since the marble may be
// unable to stop there.
fn best_place(stops: [Size]) -> Size {
  claim stops.has(result)

  var places = List<Size>()
  for stop in stops { places.push_unique(stop) }
  places.max_by(place => prizes_for_a_chip(place, stops)) else panic("no track was imagined")
}

expect best_place([9, 9, 5, 5, 6]) == 5

// The better a spot pays, the higher the stake. In simulated games, this won more often than always
// staking the most, or than staking less boldly.
fn stake_for(prizes: Size) -> Stake { min(1 + 6 * prizes / tracks_imagined, bank.max_stake) }

expect [30, 60, 89, 90, 240].map(prizes => stake_for(prizes)) == [4, 7, 9, 10, 10]
