# Notes

## Open questions
- Should a player who keeps nobody waiting be spared the limit on silence? They're never made to
  leave for running out of time. But a game in which nobody moves takes about an hour at the usual
  pace, and a connection that types nothing at all is still ended after 33 and a half minutes.

## What must always hold
1. A marble never has more energy than its starting height gave it.
2. A marble stops at the first piece that it's too slow or too fast to pass, and nowhere else.
3. Payouts and the carried-over pot add up exactly to the stakes. No chip is made or lost.
4. I never stake chips that I don't have, and a bet on the exact place never loses me chips.
5. Nobody sees my hand, my face-down pieces or my sealed bet before they're turned over. Nothing
   that they're sent foretells a piece that's chosen for me. What they work out from the packs that
   they saw is part of the game.
6. Nobody else can move for me, and a player who stalls or leaves can't hold up my game.
7. When a game ends, the pot is empty, and the players' chips add up to exactly what they began with.
8. My share of the last pot is never smaller than that of someone who was paid less than I was.
9. A pass counts only for the marble that it names.
10. A computer player never cheats: its moves don't depend on the decks, or on anyone else's pack,
    hand, face-down pieces or sealed bet.
11. A computer player makes exactly one legal move in each step that takes moves, and I never wait
    for it.
12. No game moves on while there's no person at its table.
13. A gift moves exactly the chips that I named, from me to the player that I named, and touches
    nobody else's chips or the pot.
14. Nobody but me can give my chips away.
15. Someone who stops moving makes me wait out two steps of a game at most, unless they rejoin.
    Nobody loses their seat by running out of time unless they kept a person waiting twice.
16. `look` and `rejoin` show all that I hold, and give away nothing of a piece that's still face down
    to me.
17. My key is told to nobody but me.

Rules 4 to 9 and 14 protect a computer player as they do a person.

## Other rules that a player would notice
- Nobody waits for a player who has gone. They keep their chips, and can still win. If they rejoin,
  they see what they hold and have laid, but aren't told which pieces were chosen for them.
- When `look` or `rejoin` shows a settlement, its chips are as they are now, after any later gift.
- While betting is on, a pass or a bet on another marble is refused with the name of the open one,
  even if the player has already moved. A `place` that comes too late lays its piece at the player's
  next place, if they still hold it.
- A move can't be taken back. A player with no chips still drafts and builds, and passes on bets.
- I can't give away chips that my sealed bet needs (rule 4), though the list of chips still shows
  them. Only I am told of that refusal. What others work out from a gift that I choose to make is
  part of the game.
- Only the list of chips says who may be given some (rule 5). So a player who has staked their last
  chip may once that bet is shown, and not while it's sealed. So may one who gave their last away,
  or who has already had a gift in this round.
- If nobody was paid anything, a stake goes back to whoever made it, even if the chips were a gift.
- The last pot is shared out straight after the last settlement, with no pause. A game that's
  dropped or called off has no shares and no winner.
- Someone who joins a table after a game can `look` at its result too.
- Players with equal chips share the win. After a game, those still there can start another.
- Anyone who knows a table's name can join it, except during a game. A name has 1 to 16 letters,
  digits or hyphens. Case doesn't matter in anything that's typed.
- `bot` at a full table is refused, even if some of the six are computer players. Only a person's
  `join` makes one get up, and not if they ask for a name that's at the table.
- A computer player has no key, and never takes over for a person who has gone. It stays for the
  table's next game, even after one that's called off, so long as a person is there.
- Each person is given a key as a game starts. `rejoin TABLE KEY` takes their seat, even from a
  connection that's still open. A seat that's empty when the game ends is given up. Otherwise it
  keeps its key for the table's later games.
- A game that every person has left is paused and kept for 5 minutes. When someone comes back, the
  step's time starts again, or the step ends at once if they have already moved. If a new table is
  needed when there are 10,000, the game that has been deserted longest is dropped.
- A computer player moves as a step begins, and that move stands through any pause. A table is
  cleared, with its computer players, when its last person leaves between games, or its game is
  dropped.
- Once every marble has stopped, the rest of the track is shown at once. The next round begins
  after four times the reveal time.
- A table takes 20 joins in a burst, and then one a second. A `bot` counts as a join, and a
  `dismiss` doesn't. Each seat has that limit on rejoining.
- The server takes up to 5,000 connections, if the system lets it open enough files. When it's full,
  a newcomer is turned away, or takes the place of a connection that has never sent a line.
  Computer players use no connections.
- It ends a connection that's silent for 30 minutes, sends a line of more than 256 bytes, falls more
  than 64 KB behind in reading, or holds up a write for a minute.
- During a game, a player may be silent for longer, by the time for two moves and a whole reveal.
  One who is made to leave keeps that longer limit while they're at no table.
