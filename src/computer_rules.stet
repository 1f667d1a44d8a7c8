// The terms that the claims in computer.stet use. They never run.
part of computer

spec fn is_unseen(view: View, piece: Piece) -> Bool {
  not view.hand.has(piece) and every slot in view.track { slot.piece != piece }
}

// Each of these pieces is unseen, and is listed once.
spec fn are_unseen(view: View, unseen: [Piece]) -> Bool {
  every at, piece in unseen {
    is_unseen(view, piece) and every earlier in 0..at { unseen[earlier] != piece }
  }
}

// The player's own pieces are where they laid them. Each other place has a piece that's nowhere
// else in the track, and isn't in their hand.
spec fn fits_view(view: View, track: [Piece]) -> Bool {
  track.size <= view.track.size and every at, piece in track {
    if view.track[at].piece is some(own) {
      piece == own
    } else {
      is_unseen(view, piece)
        and every other in 0..track.size { other == at or track[other] != piece }
    }
  }
}

spec fn might_stop_at(view: View, marble: Marble, place: Int) -> Bool {
  any track: List<Piece> {
    track.size == view.track.size
      and fits_view(view, track)
      and physics.roll(track, marble).stop() == place
  }
}
