// Rolls a marble down a track, in whole numbers.
import ./pieces { Marble, Piece }

// Every marble starts at rest at this height, and gains its first speed in a smooth chute.
pub const start_height = 35
pub const chute_drop = 10

// `height` is above the tabletop. Both are in centimeters, as pieces.stet explains.
pub data Motion { height: Int, speed: Int }

pub const launch: Motion = Motion { height: start_height - chute_drop, speed: chute_drop }

pub type Failure = too_slow | too_fast
type Passage = through(Motion) | stopped(Failure)

// `entries` has the marble's motion as it reached each piece, and then the mug if it got that far.
// `failure` is none if it did.
pub data Run { entries: List<Motion>, failure: Failure? }

// Where the marble stopped. Pieces count from 1, and the mug comes after the last of them.
pub fn Run.stop(self) -> Int { @entries.size }

spec fn energy(marble: Marble, motion: Motion) -> Int {
  marble.weight * (motion.height + motion.speed)
}

// A marble can't hide extra energy behind a negative height or speed.
spec fn is_possible(motion: Motion) -> Bool {
  motion.height >= 0 and motion.speed > 0 and motion.height + motion.speed <= start_height
}

spec fn height_after(piece: Piece, entry: Motion) -> Int { max(entry.height - piece.drop, 0) }

spec fn speed_after(piece: Piece, marble: Marble, entry: Motion) -> Int {
  lost = piece.drag / marble.weight + piece.sag * marble.weight
  entry.speed + (entry.height - height_after(piece, entry)) - lost
}

spec fn is_too_fast(piece: Piece, entry: Motion) -> Bool {
  piece.fastest is some(fastest) and entry.speed > fastest
}

spec fn is_too_slow(piece: Piece, marble: Marble, entry: Motion) -> Bool {
  entry.speed < piece.slowest or speed_after(piece, marble, entry) <= 0
}

spec fn passes(piece: Piece, marble: Marble, entry: Motion, exit: Motion) -> Bool {
  not is_too_fast(piece, entry)
    and not is_too_slow(piece, marble, entry)
    and exit.height == height_after(piece, entry)
    and exit.speed == speed_after(piece, marble, entry)
}

fn cross(piece: Piece, marble: Marble, entry: Motion) -> Passage {
  proved require is_possible(entry)
  claim match result {
    :through(exit) => passes(piece, marble, entry, exit) and is_possible(exit)
    :stopped(:too_fast) => is_too_fast(piece, entry)
    :stopped(:too_slow) => is_too_slow(piece, marble, entry)
  }

  if piece.fastest is some(fastest) and entry.speed > fastest { return :stopped(:too_fast) }
  drop = min(piece.drop, entry.height)  // On the tabletop, a piece has to lie flat.
  speed = entry.speed + drop - pieces.friction(piece, marble)
  if entry.speed < piece.slowest or speed <= 0 { return :stopped(:too_slow) }
  :through(Motion { height: entry.height - drop, speed })
}

pub fn roll(track: [Piece], marble: Marble) -> Run {
  // It never has more energy than its starting height gave it.
  claim every motion in result.entries {
    is_possible(motion) and energy(marble, motion) <= marble.weight * start_height
  }

  // It passes every piece before the place where it stops.
  claim 1 <= result.stop() <= track.size + 1 and result.entries[0] == launch
  claim every at in 1..result.stop() {
    passes(track[at - 1], marble, result.entries[at - 1], result.entries[at])
  }

  // It stops short of the mug only at a piece that it can't pass, and for the reason that's given.
  claim (result.failure is none) == (result.stop() == track.size + 1)
  claim if result.failure is some(failure) {
    last = result.stop() - 1
    match failure {
      :too_fast => is_too_fast(track[last], result.entries[last])
      :too_slow => is_too_slow(track[last], marble, result.entries[last])
    }
  }

  var entries: List<Motion> = [launch]
  for at, piece in track {
    match cross(piece, marble, entries[at]) {
      :through(exit) => entries.push(exit)
      :stopped(failure) => return Run { entries, failure }
    }
  }

  Run { entries, failure: none }
}

// Otherwise whoever lays the first piece would have a bet that can't lose.
pub proof fn first_piece_stops_no_marble(track: [Piece], marble: Marble) {
  claim if track.size > 0 { roll(track, marble).stop() > 1 }
}
