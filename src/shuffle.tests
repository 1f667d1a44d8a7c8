// Each count is 100 on average, and a fair shuffle seldom gets even 40 away from that.
test "any piece is as likely as another at each place in a deck" {
  var counts = Map<(Size, Piece), Int>()
  for _ in 0..2400 {
    for at, piece in shuffled_deck() { counts.increment((at, piece)) }
  }

  expect counts.size == 24 * 24
  expect counts.all((_, count) => 50 < count < 150)
}
