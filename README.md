# Kitchen Marble Run

Kitchen Marble Run is a betting game for three to six players, who may be people or computer
players. They build one marble coaster out of household things, laying their pieces face down, and
then bet on where a cork, a glass and a steel marble will stop. This program is the game's server.
People reach it over TCP, with any client that sends and shows lines of text.

## Your first game

Build the server and start it, from the top of this project:

    stet build
    tmp/main --listen 127.0.0.1:9000

It prints `listening on 127.0.0.1:9000`, and runs until you stop it. Connect from another terminal:

    nc 127.0.0.1 9000

If you don't have `nc`, this does the same in bash:

    (cat <&3 & cat >&3) 3<>/dev/tcp/127.0.0.1/9000

Now sit down at a table, add two computer players, start a game and pick your first piece. The lines
that you type are marked here with `>`, which you leave out.

    Welcome to Kitchen Marble Run! Type join TABLE NAME to sit down, or help.
    > join oak ann
    ann sits down. At the table: ann. A game needs 3 players. Type bot NAME to add a computer player.
    > bot robo
    ann seats the computer player robo. At the table: ann, robo (computer). A game needs 3 players. Type bot NAME to add a computer player.
    > bot chip
    ann seats the computer player chip. At the table: ann, robo (computer), chip (computer). Anyone may type start.
    > start
    ann starts the game. You have 90s for each move.
    After the last round, the pot is shared out in proportion to what each player was paid in this
    game. If nobody was paid anything, everyone gets back what they staked.
    If you're cut off, type: rejoin oak d835e2e36386da962cd930b4680d18a7

    === Round 1 of 3 ===
    Chips: ann 60, robo 60, chip 60. Carried-over pot: 0.
    You will lay pieces 1, 4, 7, 10 of 12. This pack has:
      piece     what it is             drop  entry speed  friction cork/glass/steel
      colander  colander funnel           4  1 to 17      6/3/2
      jam       sticky jam funnel         3  1 to 14      4/2/1
      spatula   uphill spatula ramp      -2  any          2/1/0
      bagel     bagel loop                0  7 or more    1/2/3
      icing     icing-bag funnel          2  1 to 15      1/2/3
      foil      tinfoil ramp              3  any          2/1/0
    Your move: pick PIECE
    > pick colander
    You take the colander funnel.

    Your hand: colander.
    You will lay pieces 1, 4, 7, 10 of 12. This pack has:
      piece     what it is             drop  entry speed  friction cork/glass/steel
      ladle     soup-ladle ramp           8  any          1/2/3
      tube      cardboard-tube ramp       4  any          1/2/3
      pancake   pancake jump              0  5 to 14      1/2/3
      spoon     wooden-spoon jump         1  7 to 16      2/1/0
      whisk     whisk loop                0  6 or more    4/2/1
    Your move: pick PIECE

The key after `rejoin oak` and the pieces in both packs are random, so yours will differ. In place of
`colander`, type the first word of any piece's line in your own pack, and the reply and your hand will
name that piece. The rest is the same every time, if you pick within the 90 seconds.

From here on, the server says what to type. `look` shows all that you can see, `pieces` lists every
piece, `help` lists the commands, and `quit` hangs up.

## Playing with others

Each person connects, and joins the same table under a name of their own, as in `join oak bob`. When
three to six players are seated, anyone may type `start`. After a game, those who are still there
can start another.

Between games, anyone at the table can seat a computer player with `bot robo`, or remove one with
`dismiss robo`. Computer players stay for the next game, so long as a person does. If someone joins
a full table, the computer player that was seated last gets up.

## The game

Everyone begins with 60 chips. There's a round for each player, and the most chips wins. In each
step of a round, everyone moves at once and in secret.

1. **Draft.** Take a piece from your pack (`pick wok`), and the packs move on a seat. You draft one
   more piece than you'll lay.
2. **Build.** Lay your pieces face down, one at a time (`place wok`). The track's 12 places (10 with
   five players) go around the table, starting one seat later each round. It ends in a mug.
3. **Bet.** Stake 1 to 10 chips on where cork will stop (`bet cork 4 10` or `bet cork mug 2`), or
   type `pass cork`. Those bets are then shown, which may hint at what the others laid. Glass is
   next, and then steel.
4. **Roll.** The track is turned over piece by piece:

       Piece 2, from bob: bagel loop (entry speed: 7 or more)
         cork  speed 6 is TOO SLOW: it drops off the top of the loop
         glass speed 8 -> 6, height 25    ======o
         steel speed 9 -> 6, height 25    ======o

5. **Settle.** The stakes go into the pot. A bet on the exact place is paid 4 times its stake, and
   one that's a place away gets its stake back. If the pot can't cover that, every payout shrinks
   in proportion, rounded down, and the settlement says so. What's left is carried over to the next
   round.

After the last round, the whole pot is shared out in proportion to what each player was paid in that
game, counting stakes that were given back. Each share is rounded down. The spare chips go one each
to those who lost most by rounding, and on a tie to whoever is earlier in the list of chips. If
nobody was paid anything, everyone gets back what they staked. Players who have gone share too, and
the winners are named after that.

### Running out of time

A player who runs out of time, or has gone, doesn't bet. Their pick or their piece to lay is chosen
at random, with each that's on offer equally likely. One who ran out of time is told which it was,
and nobody else is.

A person keeps others waiting when their time runs out in a step in which another person, who is
still there, has moved. The second time, they leave the table as by `leave`, after being told of any
piece that was chosen for them. They stay connected, and are told why, with their `rejoin` line. The
count starts afresh when they move or rejoin, and with each game. Nothing else changes it.

### Leaving and coming back

`leave` gets you up from the table. Each person is given a `rejoin TABLE KEY` line as a game starts,
which takes their seat again if they leave or are cut off. During a game, `look` and `leave` show
that line again.

`rejoin` and `look` both catch you up. They show your hand, how each marble has fared so far in the
reveal, and then the settlement until the next round.

After a game, `look` shows anyone at the table its last settlement, the final chips and the winners.
So does `rejoin`, with any key from that game. If that seat was given up, `rejoin` takes none, and
you have to `join`. The result is kept until the table starts another game or is cleared, which
happens when its last person leaves. A game that was called off, after a fault in the server, has no
result.

### Giving chips

A player with no chips can only pass, so you may slide a few across. `give NAME CHIPS`, as in
`give cleo 5`, hands 1 to 10 of yours to another player who has 0 in the list of chips. That may be
a computer player, or a person who has gone. You may give once in each round, at any point until the
next begins, but have to keep enough for a bet that you've sealed.

The chips change hands at once, and everyone is told. A gift isn't a move, so the step, its time and
who is waited for stay as they were. If betting is on and the receiver has yet to move, they're
asked for their bet again. A pass that they've already made stands.

A gift is for good, and counts as neither paid nor staked when the last pot is shared out. If one is
refused, only you are told why, and you can still give in that round.

### How a marble rolls

Height is in centimeters above the table. So is speed, which is how high it could carry the marble,
so energy is weight × (height + speed). Cork weighs 1, glass 2 and steel 3. Each starts at height
35, and a chute brings it to the first piece at height 25 and speed 10.

A piece turns its *drop* into speed, but can't drop below the tabletop, and takes its *friction* off
the speed. Rough things slow a light marble most, and soft things a heavy one. A marble stops at a
piece if it arrives outside the piece's *entry speed*, or would leave it with no speed. Nothing can
stop a marble at piece 1, so whoever lays that has no sure bet, and a bet on it is refused.

### How computer players play

A computer player follows the same rules as you, and can win. It moves as each step begins, so you
never wait for it. It knows only what `look` would show a person in its seat, and shares nothing
with the others. It picks and lays at random, with each piece on offer equally likely. It never
gives chips. If it's given some while betting is on, it has already passed on that marble.

It bets on every marble while it has chips. For each bet, it imagines 60 tracks, with its own pieces
where it laid them and the other places filled at random from the pieces that it didn't draft. It
rolls the marble down each. Of the spots where the marble stopped, it takes the one that would have
been paid most over all 60. It stakes 1 chip, plus 6 times what a chip there was paid on average,
rounded down, and at most 10 or all that it has. It doesn't remember the packs that it passed on,
or read anything into the others' bets.

Against two players who pick, lay and bet at random, it won 71% of 20,000 simulated games outright.

## Running a server

`--move-time` sets the time for each move, which is `90s` by default. `--reveal-time` sets the pause
after each piece is turned over, which is `2s` by default. Games are kept in memory, so they end
with the server. NOTES.md gives its limits, and the finer points of the rules.

The server is meant for people who trust each other. Connections aren't encrypted, and there are no
passwords or limits for each address. So one stranger can fill a table, lock it by starting a game
there, or start enough games to push out the paused ones.

## What's proved

`stet prove` checks these statements for every possible input. The proofs stop at one table. They
begin with a move or a gift that has been read, and end with messages that have been addressed. The
first three groups are about the game's rules, and the others also cover the table that runs them.
Where a rule names the starting chips, or the largest stake or gift, its proof takes that number from
the code.

**Marbles and chips**

- A marble never has more energy than its starting height gave it. It passes each piece by the
  rules above, and stops at the first that it's too slow or too fast for, which is never piece 1.
- Every sealed bet, and no other, is settled once, by where its marble stops on the track that was
  laid. It's paid by the odds above, to the seat that made it. Payouts and the carried-over pot add
  up exactly to the stakes and the pot that was carried in.
- No chip is made or lost, nobody stakes chips that they don't have, and an exact bet is paid at
  least its stake.
- The last pot is shared by the rule above, and nobody's share is smaller than that of someone who
  was paid less. A game ends with an empty pot, and the players' chips add up to what they began
  with.

**Moves and steps**

- The rules take every legal move as it was made, and change only that seat's part of the game. They
  refuse any other, and change nothing. A bet or a pass is only taken if it names the marble that's
  open for betting.
- The draft, the building, the bets and the reveal follow the order above, and the track doesn't
  change once it's built. These rules never panic, and every step brings the game's end closer.

**Gifts**

- The rules take every gift that's allowed above. They refuse any other, such as a player's second
  in a round, and change nothing.
- A gift moves exactly its chips from the giver to the receiver. It leaves alone everyone else's
  chips, the pot, the bets, what anyone was paid, the step and who has moved.
- If nobody was paid anything, each player ends with their starting chips, plus what they were
  given, less what they gave.

**Secrets**

- A player's view of the game doesn't depend on the decks, on the others' packs, hands or sealed
  bets, or on their pieces that the reveal hasn't reached.
- Whether the rules refuse a move or a gift, and why, follows from that player's view alone.
- The others are sent nothing about a move, except the news if it ends the step. That news, and
  what `look` shows during a game, is made from the reader's own view. `look` also names who is
  being waited for, and has a `rejoin` line.
- The news of a gift is made from the gift and the reader's own view. The others are sent nothing
  about one that's refused.
- Each round is dealt from a deck of its own, which has every piece once.
- The code that chooses a piece for a player makes a fresh random draw for them alone, among all
  that they have on offer.

**Seats and time**

- A person's move is made for the seat that they're in. During a game, a seat only passes to someone
  who gives its whole key, which is 16 random bytes. A computer player's seat has no key.
- A person's gift comes from their own seat, and hands the chips that they named to the player that
  they named.
- A step's deadline only changes as the last person leaves or the first comes back.
- No move, departure or return leaves the game waiting only for players who have gone, or ends a
  step in which someone else who is there has yet to move.
- When time runs out, it counts against just the people who kept others waiting. They lose their
  seats if it's the second time, and nobody else does. Their own move or rejoin, or a new game,
  starts the count afresh, and nothing else changes it.
- No game moves on while there's no person at its table. It can only be dropped or called off.

**Computer players**

- Each has moved by the time that anyone is told of a step that takes moves. The move is legal, and
  the rules refuse a second.
- Its move depends only on its own view, which keeps the secrets above, and on a fresh random draw.
  Each piece on offer is equally likely.
- It only passes when it has no chips. It only bets on a spot where the marble would stop on some
  track that has its own pieces where it laid them.
- At a table, `dismiss` only removes the computer player that it names. A join only removes the last
  computer player in the list, and only if the table is full. If refused, they remove nobody.

## What's only tested

`stet test --scripts` tries these on examples and on generated games, but nothing proves them.

**Commands and messages**

- Commands are read rightly, messages are worded rightly, and each goes to the right table or
  connection. test/tournament.py plays many games on the built server, and audits each from what was
  sent.
- A table hands every move and gift to the rules, stops at every step and plays its game to the end.
- Players begin with 60 chips, and a stake or a gift is 10 at most.
- A gift is only made when its giver types `give`. Everyone is told of it, and its receiver is asked
  for their bet again.
- `look` and `rejoin` show a player's whole hand, the marbles so far and the settlement.
- A table keeps a game's result for as long as is said above, and shows it to those who may see it.

**Secrets**

- The messages that the proofs leave out keep secrets too, such as the reply to a move that's taken,
  and those about leaving, rejoining and running out of time. src/talk.tests plays a round again
  with one player's secrets changed, and compares every byte that the others are sent.
- A table ends every step by the fresh draws above. A player who ran out of time is told which piece
  was chosen, and nobody else is.
- The key in a player's `rejoin` line is their own, is told only to them and lets them back in.
- The shuffle is even, and two runs of the server share no key or deal.

**Seats and time**

- Every table is checked on time, each step gets the time that it should, and time runs out at the
  deadline and not before.
- A person who is made to leave is told why, stays connected and is then at no table. In
  test/walkaways.py, over 4,000 players are made to leave at once, and come back for the result.
- Joining a table works, as does a game whose players move at once or are cut off.
- The limits in NOTES.md hold. test/crowd.py tries every command on a built server that's at them.

**Computer players**

- They stake as is said above, and bet well enough to win 600 of 1,000 games against random players.
- They can be seated, they stay for the next game, and their table is cleared when the last person
  goes.
- Their thinking doesn't hold up other tables. test/computers.py times `look` while 200 games with
  five of them are played, and while nearly 5,000 keep running out of time.

**Panics**

- There's no panic in seating players, keeping time, wording a message, making a gift or choosing a
  computer player's move. If one did happen at a table, it wouldn't stop the others.

## What's checked at run time

The server checks that a game is given a whole deck for each round, that a client who acts at a
table has a seat there, and that a piece which is described is face up.

If one of these fails in a command, that connection ends. If it fails as a deadline passes, that game
is called off.
