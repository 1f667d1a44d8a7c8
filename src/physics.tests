import random

fn speeds(track: [Piece], marble: Marble) -> List<Int> {
  roll(track, marble).entries.map(motion => motion.speed)
}

test "weight decides which marble is too slow for a loop" {
  expect speeds([:whisk, :bagel], :cork) == [10, 6]
  expect roll([:whisk, :bagel], :cork).failure == :too_slow
  expect speeds([:whisk, :bagel], :steel) == [10, 9, 6]
  expect roll([:whisk, :bagel], :steel).failure is none
}

test "a marble at a funnel's limit passes, and a faster one doesn't" {
  expect speeds([:towel, :jam], :cork) == [10, 14, 13]
  expect speeds([:tray, :jam, :foil], :cork) == [10, 15]
  expect roll([:tray, :jam, :foil], :cork).failure == :too_fast
}

test "a marble at a loop's limit passes" { expect speeds([:tin, :bagel], :cork) == [10, 7, 6] }

test "a marble that runs out of speed on a piece stops there" {
  expect speeds([:whisk, :spatula, :coffee], :steel) == [10, 9, 7, 4]
  expect speeds([:tin, :bagel, :spatula, :spatula], :cork) == [10, 7, 6, 2]
  expect roll([:tin, :bagel, :spatula, :spatula], :cork).failure == :too_slow
}

test "no piece drops below the tabletop" {
  run = roll([:ladle, :tray, :celery, :board, :grater], :steel)
  expect run.entries.map(motion => motion.height) == [25, 17, 10, 4, 0, 0]
  expect run.entries.map(motion => motion.speed) == [10, 15, 22, 26, 29, 28]
}

// This keeps a change to the table of pieces from making the bets dull.
test "on random tracks, marbles stop all along the way, and mostly not together" {
  tracks = 1000
  var rng = random.new(1), stops = Map<(Marble, Int), Int>(), together = 0
  for _ in 0..tracks {
    track = rng.sample(Piece.all, 12)
    places = Marble.all.map(marble => roll(track, marble).stop())
    for at, marble in Marble.all { stops.increment((marble, places[at])) }
    if places.all(place => place == places[0]) { together += 1 }
  }

  expect together < tracks / 3
  expect stops.size == 3 * 12
  expect stops.all((_, count) => count < tracks / 3)
}
