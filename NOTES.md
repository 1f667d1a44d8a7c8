# Notes

## What must always hold
1. A marble never has more energy than its starting height gave it.
2. A marble stops at the first piece that it's too slow or too fast to pass, and nowhere else.
3. No chip is made or lost. Payouts and the carried-over pot add up exactly to the stakes, and a game
   ends with an empty pot and with the players holding just as many chips as they began with.
4. I never stake chips that I don't have, and a bet on the exact place never loses me chips.
5. My share of the last pot is never smaller than that of someone who was paid less than I was.
6. Nobody but me can give my chips away. A gift moves exactly the chips that I named, from me to the
   player that I named, and touches nobody else's chips or the pot.
7. `look` and `rejoin` show me all that I hold, but nobody else sees my hand, my face-down pieces or
   my sealed bet before they're turned over. Nothing that they're sent gives one away, or foretells
   a piece that's chosen for me. What they work out from the packs that they saw is part of the game.
8. Nobody else can move for me, and my key is told to nobody but me.
9. A pass counts only for the marble that it names.
10. A player who stalls or leaves can't hold up my game: someone who stops moving makes me wait out
    two steps of it at most, unless they rejoin. Nobody loses their seat by running out of time
    unless they kept a person waiting twice.
11. No game moves on while there's no person at its table.
12. A computer player never cheats: its moves don't depend on the decks, or on anyone else's pack,
    hand, face-down pieces or sealed bet.
13. A computer player makes exactly one legal move in each step that takes moves, and I never wait
    for it.

Rules 3 to 10 protect a computer player as they do a person.

## Other rules that a player would notice

### Tables
- Anyone who knows a table's name can join it, except during a game. A name has 1 to 16 letters,
  digits or hyphens. Case doesn't matter in anything that's typed.
- `bot` at a full table is refused, even if some of the six are computer players. A `join` that asks
  for a name that's at the table makes none of them get up.
- A table takes 20 joins in a burst, and then one a second. A `bot` counts as a join, and a
  `dismiss` doesn't. Each seat has that limit on rejoining.

### Moves
- A move can't be taken back. A player with no chips still drafts and builds.
- While betting is on, a pass or a bet on another marble is refused with the name of the open one,
  even if the player has already moved.
- A `place` that comes too late lays its piece at the player's next place, if they still hold it.
- Once every marble has stopped, the rest of the track is shown at once. The next round begins
  after four times the reveal time, but the last pot is shared out with no pause.
- Players with equal chips share the win.

### Gifts
- The list of chips still counts a sealed bet's stake, and only that list says who may be given
  some. So a player who has staked their last chip may once that bet is shown, and not while it's
  sealed. So may one who gave their last away, or who has already had a gift in this round.
- What others work out from a gift is part of the game. One that leaves its giver no chips to stake
  may show that they've passed.
- When `look` or `rejoin` shows a settlement during a game, its chips are as they are now, after any
  later gift.

### Leaving and coming back
- Nobody waits for a player who has gone, even if their connection only drops for a moment. They
  keep their chips, and can still win. If they rejoin, they aren't told which of their pieces were
  chosen for them.
- `rejoin` takes a seat even from a connection that's still open. A seat that's empty when the game
  ends is given up. Otherwise it keeps its key for the table's later games.
- A game that every person has left is paused, and dropped after 5 minutes, with its table and with
  no result. When someone comes back, the moves that were made stand, and the step's time starts
  again, or the step ends at once if they have already moved.
- If a new table is needed when there are 10,000, the game that has been paused longest is dropped.

### Connections
- The server takes up to 5,000 connections, if the system lets it open enough files. When it's full,
  a new one takes the place of one that has never sent a line, or else is turned away, even if it's
  from a player who wants to `rejoin`.
- It ends a connection that's silent for 30 minutes, sends a line of more than 256 bytes, falls more
  than 64 KB behind in reading, or holds up a write for a minute.
- During a game, the limit on silence is longer by the time for two moves and a whole reveal, and
  holds even for a player who keeps nobody waiting. One who is made to leave keeps that longer limit
  while they're at no table.
