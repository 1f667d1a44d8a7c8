# Reviews

## 2027-01-06, at 375e931

I found one small bug. I saw no wrong payout, lost chip or panic.

### Bug: a player who rejoins during betting isn't shown the piece that they hold

**Input.** ann types `join oak ann`, bob types `join oak bob`, and ann types `bot robo` and `start`.
bob types `leave`. ann picks five pieces and lays four. Once betting on cork is open, bob types
`rejoin oak KEY`, and then `look`.

**Right answer.** Both show the fifth piece that was drafted for him, which is still in his hand.
NOTES.md says that those who rejoin "see what they hold and have laid", and README.md says that
`look` "shows all that you can see". It matters a little to his bet, since that piece can't be in
the track. A computer player does rule its own spare piece out as it bets, though README.md says
that it "knows only what `look` would show a person in its seat".

**What it did.** Both showed the four pieces that he had laid and asked for his bet, with no hand.
Only after his `pass cork`, while ann had yet to move, did `look` say `Your hand: hose.` It left the
hand out again during the reveal.

### For the owner to decide

NOTES.md allows each of these, and I saw each on the built server.

- **A gift can give away a sealed move.** With 6 chips, ann typed `pass cork` and `give cleo 6`.
  bob, who had yet to bet, was shown `ann 0`, which means that she passed. Nothing warns her of that.
- **A connection that drops for a moment can cost a move.** ann had picked, and bob's connection
  closed. He was back in 50 ms, with nearly all of his 90 s unused, but a piece had been picked for
  him.
- **A late `place` fills the next place.** ann's time for piece 1 ran out. Her `place hose`, a
  moment later, laid it as piece 4, which can't be taken back.
- **A stranger can end a paused game, or lock a table.** One connection started and left 10,000
  games with computer players in half a second, and ann's key to her paused game was then refused.
  Its `join`, `bot`, `start` and `leave` at a table where she was waiting shut her friend out. You
  chose a server for people who trust each other before one connection could do either alone.

### What I tried

All of it was on the built server.

- 400 games of three to six players, two at each table, checked against a model written from
  README.md. Every settlement and final score matched, with 518 short pots and 76 games in which
  nobody was paid. Players had names such as `mug`, `5`, `-` and `give`.
- In those games, 1,380 gifts were taken and 9,039 refused, each as the model said and told to just
  the right players. A new connection took a seat by its key 2,193 times, and the old one could
  never give its chips.
- A minute of 60 clients at once, with 200 ms for each move, who moved, gave, seated and dismissed
  computer players, left and rejoined at random. The chips added up in all 389 final scores seen.
- Lines of 256, 257 and 100,000 bytes, CRLF, a line cut short, bad UTF-8, odd numbers, 500 commands
  in one write, and move times from 1 ms to over 1,000 years.
- A deserted game after 295 s (kept) and 303 s (dropped), and an old key after a restart (refused).

I didn't try the limit of 5,000 connections, or 30 minutes of silence.

### What's called proved

In a scratch copy, `stet prove` passed with all three of these slips. The committed code has none of
them, and README.md now says which part of each rule is proved.

- `Party.is_due` turned around, so that a step ends only before its deadline. The claim on
  `keep_time` calls that same function.
- A command that lets any player give away the first seat's chips, by calling `Party.give` with that
  seat's client. No claim says who may call `Party.give`, or for whom, so "nobody but me can give my
  chips away" is only partly proved.
- Stakes and gifts of up to 11, and 50 chips to begin with. The claims use the code's constants.

## 2027-01-07, at 3a1a123

I found no new bug. The code hasn't changed since the review above, so its bug is still open. I
didn't check what README.md calls proved.

### For the owner to decide

NOTES.md allows each of these or is silent on it, and I saw each on the built server.

- **A player who is cut off in the last reveal may never learn that they won.** bob's connection
  closed as the last round's marbles left the chute, and he shared the win. Once the game was over,
  his `rejoin` got only `no seat at that table has that key`.
- **A player who rejoins isn't told what they missed of a roll.** During the reveal, bob was shown
  the face-up pieces but nothing about the marbles. After the settlement, he was shown where they had
  stopped and the new chips, but no bets or payouts. `look` gives that same text.
- **Someone who walks away while connected slows every step.** bob never moved, and ann waited for
  his time to run out in all 36 steps that took moves. She can't dismiss him, even between games.
  With the usual times, such a player was only cut off after 33 and a half minutes.
- **A key is shown only once.** `look` leaves it out. Without it, `join oak ann` gets `a game is
  under way at that table`, with no word of `rejoin`. So does a lone player who leaves a game with
  computer players in order to start afresh.
- **A full server turns away a player whose old connection is still open.** With 5,000 connections,
  a `rejoin` with the right key got `The kitchen is full`. It worked once the old one had closed.

### What I tried

All of it was on the built server.

- **Silence, in real time.** Connections that sent nothing, half a line, or only a `join` were ended
  after 1,800 s, whatever they had been sent since. One in a game was ended after 2,014 s, as
  NOTES.md says. A player who stopped reading was dropped after 61 s.
- **5,000 connections,** nearly all in games. Newcomers took the places of the two that had never
  sent a line, and the next was turned away. SIGTERM then said goodbye to all 4,997 that I checked.
  With only 1,024 files, the server took 704 connections and turned away the next.
- **The reveal,** in 7,000 three-player games. Every speed, height, stop and "too slow" or "too fast"
  matched a separate model. Each of the 24 pieces came up about equally often in a first pack.
- **Computer players.** One won 71% of 5,000 games against two random players, as README.md says.
- **Floods** of blank lines, `pieces`, `look`, wrong keys and new games, from three connections at
  once. Another table was answered within 2 ms, and its steps kept their time.
- **Long use.** Six connections played 183 games at one table, and 40,000 others were reset just
  after asking to start a game. Memory didn't grow with either, and no file was left open.
- **A server that's frozen** for 4 s, with 1 s for each move. All 50 picks that were sent meanwhile
  were taken, and no game skipped a step.
- **Odd clients:** one byte at a time, half a line while news arrives, a half-closed connection, a
  byte-order mark, Telnet options and an HTTP request. Also a port that's in use, and reveal times of
  over 100 years.
