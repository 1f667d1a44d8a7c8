// Shuffles the deck for a round.
import ./pieces { Piece }

// This doesn't use a seeded generator, since players could work out its later shuffles.
pub fn shuffled_deck() -> List<Piece> {
  claim is_permutation(result, Piece.all)

  // There are as many ways for the draws to go as there are orders for the deck.
  claim Random.below.calls.map(call => call.args.n) == range_list(2, Piece.all.size + 1)

  var deck = copy Piece.all[..]
  for at in 1..deck.size { deck.swap(at, Random.below(at + 1)) }
  deck
}
