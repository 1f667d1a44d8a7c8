// A game whose decks are in the order of the table of pieces.
pub fn unshuffled(size: PlayerCount) -> Game { Game(size, List.filled(size, copy Piece.all[..])) }

fn Game.advance_to(edit self, phase: Phase) {
  while @phase != phase { @advance() }
}

test "a pick goes into the hand, and the pack goes to the next seat" {
  var game = unshuffled(6)
  game.play(0, :pick(:towel))
  expect not game.awaits(0) and game.awaits(1)
  game.advance()
  expect game.awaits(0)
  expect game.players[0].hand == [:towel]
  expect game.players[1].pack == [:tray, :board, :tube]
  expect game.players[0].pack == [:jelly, :sink, :pancake]
}

test "a player moves once in a step, with a piece that they have" {
  var game = unshuffled(3)
  expect game.play(0, :pick(:wok)) fails :not_in_pack
  expect game.play(0, :place(:tray)) fails :wrong_phase
  game.play(0, :pick(:tray))
  expect game.play(0, :pick(:board)) fails :already_moved

  game.advance_to(:building)
  expect game.play(1, :place(:tray)) fails :not_in_hand
  game.play(0, :place(:tray))
  game.advance()
  expect game.piece_at(0) == :tray
  expect game.play(0, :place(:tray)) fails :not_in_hand
}

test "players who never move still build a whole track, and each keeps one spare piece" {
  (size, track_size) = each((3, 12), (4, 12), (5, 10), (6, 12))
  var game = unshuffled(size)
  game.advance_to(:built)
  expect game.track_size() == track_size
  expect Set.of(List.filled_by(track_size, slot => game.piece_at(slot) else panic("a gap"))).size
    == track_size
  expect game.players.all(player => player.hand.size == 1)
}
