// Helpers that the tests of several modules share.
import ./game { Game, Phase, PlayerCount }
import ./pieces { Piece }

// A game whose decks are in the order of the table of pieces.
pub fn unshuffled(size: PlayerCount) -> Game { Game(size, List.filled(size, copy Piece.all[..])) }

// Anyone who hasn't moved picks or places their first piece.
pub fn end_step(edit game: Game) { game.advance(List.filled(game.size, 0)) }

pub fn advance_to(edit game: Game, phase: Phase) {
  while game.phase != phase { end_step(edit game) }
}

// Puts the whole track together from the views of those who laid it.
pub fn laid_track(game: Game) -> List<Piece> {
  slots = game.view(0).track
  List.filled_by(slots.size, at => game.view(slots[at].owner).track[at].piece else panic("a gap"))
}

// The line that a player was told to type if they're cut off.
pub fn rejoin_line(told: Str) -> Text {
  rest = told.cut_text("If you're cut off, type: ").1 else panic("no key was given")
  "{rest.cut('\n').0}\n"
}

pub fn key_in(told: Str) -> Text { Text(rejoin_line(told).trim().last_bytes(32)) }
