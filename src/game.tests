// A game whose decks are in the order of the table of pieces.
pub fn unshuffled(size: PlayerCount) -> Game { Game(size, List.filled(size, copy Piece.all[..])) }

fn Game.advance_to(edit self, phase: Phase) {
  while @phase != phase { @advance() }
}

test "a pick goes into the hand, and the pack goes to the next seat" {
  var game = unshuffled(6)
  game.play(0, :pick(:towel))
  expect not game.awaits(0) and game.awaits(1)
  game.advance()
  expect game.awaits(0)
  expect game.players[0].hand == [:towel]
  expect game.players[1].pack == [:tray, :board, :tube]
  expect game.players[0].pack == [:jelly, :sink, :pancake]
}

test "a player moves once in a step, with a piece that they have" {
  var game = unshuffled(3)
  expect game.play(0, :pick(:wok)) fails :not_in_pack
  expect game.play(0, :place(:tray)) fails :wrong_phase
  game.play(0, :pick(:tray))
  expect game.play(0, :pick(:board)) fails :already_moved

  game.advance_to(:building)
  expect game.play(1, :place(:tray)) fails :not_in_hand
  game.play(0, :place(:tray))
  game.advance()
  expect game.piece_at(0) == :tray
  expect game.play(0, :place(:tray)) fails :not_in_hand
}

test "players who never move still build a whole track, and each keeps one spare piece" {
  (size, track_size) = each((3, 12), (4, 12), (5, 10), (6, 12))
  var game = unshuffled(size)
  game.advance_to(:betting(:cork))
  expect game.track_size() == track_size
  expect Set.of(List.filled_by(track_size, slot => game.piece_at(slot) else panic("a gap"))).size
    == track_size
  expect game.players.all(player => player.hand.size == 1)
}

fn ready_to_bet() -> Game {
  var game = unshuffled(3)
  game.advance_to(:betting(:cork))
  game
}

test "a bet has to be on the open marble, and on the track" {
  var game = ready_to_bet()
  expect game.play(0, :bet(:steel, :mug, 1)) fails :wrong_phase
  expect game.play(0, :bet(:cork, :piece(each(-1, 0, 13)), 1)) fails :no_such_spot
  game.play(0, :bet(:cork, :piece(12), 1))
  expect game.play(0, :pass) fails :already_moved

  game.advance_to(:rolling(0))
  expect game.play(1, :bet(:steel, :mug, 1)) fails :wrong_phase
}

test "a player who has lost everything can only pass" {
  var game = unshuffled(3)
  for _ in 0..2 {
    for marble in Marble.all {
      game.advance_to(:betting(marble))
      game.play(0, :bet(marble, :piece(9), 10))
    }

    game.advance_to(:drafting)
  }

  game.advance_to(:betting(:cork))
  expect game.play(0, :bet(:cork, :mug, 1)) fails :too_few_chips
  game.play(0, :pass)
}

test "the reveal goes a piece at a time, and chips only move when it ends" {
  var game = ready_to_bet()
  stop = game.stops().cork
  game.play(0, :bet(:cork, :piece(stop), 2))
  game.play(1, :bet(:cork, :mug, 10))
  game.advance_to(:rolling(0))

  var steps = 0
  while game.phase is :rolling(face_up) {
    expect face_up == steps
    expect game.bank.chips == [58, 50, 60]
    steps += 1
    game.advance()
  }

  expect steps == 1 + max(stop, max(game.stops().glass, game.stops().steel))
  expect game.bank.chips == [66, 50, 60]
  game.advance()
  expect game.phase == :drafting and game.bank.pot == 4
}

test "a game ends when everyone has laid the first piece once" {
  size = each(3, 4, 5, 6)
  var game = unshuffled(size), leaders = List<Size>()
  while not game.is_over() {
    if game.phase == :rolling(0) { leaders.push(game.owner(0)) }
    game.advance()
  }

  expect leaders == List.filled_by(size, seat => seat)
  expect game.bank.chips.all(held => held == 60)
}
