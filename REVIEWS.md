# Reviews

## 2027-01-06, at 375e931

I found one small bug. I saw no wrong payout, lost chip or panic.

### Bug: a player who rejoins during betting isn't shown the piece that they hold

**Input.** ann types `join oak ann`, bob types `join oak bob`, and ann types `bot robo` and `start`.
bob types `leave`. ann picks five pieces and lays four. Once betting on cork is open, bob types
`rejoin oak KEY`, and then `look`.

**Right answer.** Both show the fifth piece that was drafted for him, which is still in his hand.
NOTES.md says that those who rejoin "see what they hold and have laid", and README.md says that
`look` "shows all that you can see". It matters a little to his bet, since that piece can't be in
the track. A computer player does rule its own spare piece out as it bets, though README.md says
that it "knows only what `look` would show a person in its seat".

**What it did.** Both showed the four pieces that he had laid and asked for his bet, with no hand.
Only after his `pass cork`, while ann had yet to move, did `look` say `Your hand: hose.` It left the
hand out again during the reveal.

### For the owner to decide

NOTES.md allows each of these, and I saw each on the built server.

- **A gift can give away a sealed move.** With 6 chips, ann typed `pass cork` and `give cleo 6`.
  bob, who had yet to bet, was shown `ann 0`, which means that she passed. Nothing warns her of that.
- **A connection that drops for a moment can cost a move.** ann had picked, and bob's connection
  closed. He was back in 50 ms, with nearly all of his 90 s unused, but a piece had been picked for
  him.
- **A late `place` fills the next place.** ann's time for piece 1 ran out. Her `place hose`, a
  moment later, laid it as piece 4, which can't be taken back.
- **A stranger can end a paused game, or lock a table.** One connection started and left 10,000
  games with computer players in half a second, and ann's key to her paused game was then refused.
  Its `join`, `bot`, `start` and `leave` at a table where she was waiting shut her friend out. You
  chose a server for people who trust each other before one connection could do either alone.

### What I tried

All of it was on the built server.

- 400 games of three to six players, two at each table, checked against a model written from
  README.md. Every settlement and final score matched, with 518 short pots and 76 games in which
  nobody was paid. Players had names such as `mug`, `5`, `-` and `give`.
- In those games, 1,380 gifts were taken and 9,039 refused, each as the model said and told to just
  the right players. A new connection took a seat by its key 2,193 times, and the old one could
  never give its chips.
- A minute of 60 clients at once, with 200 ms for each move, who moved, gave, seated and dismissed
  computer players, left and rejoined at random. The chips added up in all 389 final scores seen.
- Lines of 256, 257 and 100,000 bytes, CRLF, a line cut short, bad UTF-8, odd numbers, 500 commands
  in one write, and move times from 1 ms to over 1,000 years.
- A deserted game after 295 s (kept) and 303 s (dropped), and an old key after a restart (refused).

I didn't try the limit of 5,000 connections, or 30 minutes of silence.

### What's called proved

In a scratch copy, `stet prove` passed with all three of these slips. The committed code has none of
them, and README.md now says which part of each rule is proved.

- `Party.is_due` turned around, so that a step ends only before its deadline. The claim on
  `keep_time` calls that same function.
- A command that lets any player give away the first seat's chips, by calling `Party.give` with that
  seat's client. No claim says who may call `Party.give`, or for whom, so "nobody but me can give my
  chips away" is only partly proved.
- Stakes and gifts of up to 11, and 50 chips to begin with. The claims use the code's constants.
