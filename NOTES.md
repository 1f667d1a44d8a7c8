# Notes

## Open questions
SPEC.md is a short brief, so the pieces, the numbers, the draft and the payouts in README.md are
our own choices. The owner may want to decide these differently:

- **Who gets the pot that's left after the last round?** Nobody. It's announced with the scores.
- **Should a game outlive the server?** It doesn't. Chips are only points, and nothing is saved.

## What must always hold
1. A marble never has more energy than its starting height gave it.
2. A marble stops at the first piece that it's too slow or too fast to pass, and nowhere else.
3. Payouts and the carried-over pot add up exactly to the stakes. No chip is made or lost.
4. I never stake chips that I don't have, and a bet on the exact place never loses me chips.
5. Nobody sees my hand, my face-down pieces or my sealed bet before they're turned over.
6. Nobody else can move for me, and a player who stalls or leaves can't hold up my game.
