// Puts a game into words for one player. It's only given that player's View, so it has no secrets
// to let slip. `names` has a name for each seat.
import ../bank { Bet, Gift, Payout }
import ../game { Move, View }
import ../physics { Failure, Run }
import ../pieces { Kind, Marble, Piece }
import ./cards

pub const last_pot_rule = """
  After the last round, the pot is shared out in proportion to what each player was paid in this
  game. If nobody was paid anything, everyone gets back what they staked.

  """

// What a player is told as a step begins.
pub fn news(view: View, names: [Text]) -> Text {
  match view.phase {
    :drafting if view.hand.is_empty() => {
      "\n=== {round_title(view, names)} ===\n{chips(view, names)}{draft(view)}"
    }
    :drafting => "\n{hand(view)}{draft(view)}"
    :building => "\n{build(view)}"
    :betting(:cork) => {
      own = cards.list(view.track.filter_map(slot => slot.piece))
      "\nThe track is built.\n{track(view, names)}You laid:\n{own}{ask_for_bet(view, :cork)}"
    }
    :betting(:glass) => "\n{bets_on(view, :cork, names)}{ask_for_bet(view, :glass)}"
    :betting(:steel) => "\n{bets_on(view, :glass, names)}{ask_for_bet(view, :steel)}"
    :rolling(0) => {
      "\n{bets_on(view, :steel, names)}\n"
        + "The marbles leave the chute at speed {physics.launch.speed}...\n"
    }
    :rolling(face_up) => reveal_piece(view, face_up, names)
    :settled(payouts) => "\n{track(view, names)}{settlement(view, payouts, names)}"
    :over(shares) => "{last_pot(view, shares, names)}{final_score(view, names)}"
  }
}

// Everything that a player can see, for one who has lost their place. `awaited` names those who
// are there and have yet to move.
pub fn overview(view: View, names: [Text], awaited: [Text]) -> Text {
  scene = if view.phase is :settled(payouts) {
    "{track(view, names)}{settlement(view, payouts, names)}"
  } else {
    round_so_far(view, names)
  }

  "{round_title(view, names)}\n{scene}{hand(view)}{whose_move(view, awaited)}"
}

fn round_so_far(view: View, names: [Text]) -> Text {
  var text = "{chips(view, names)}{track(view, names)}"
  for marble in Marble.all {
    if view.bank.bets.any(bet => bet.marble == marble) { text.add(bets_on(view, marble, names)) }
  }

  if view.phase is :rolling(face_up) {
    for marble in Marble.all { text.add(whereabouts(view, face_up, marble)) }
  }

  if view.sealed_bet is some(bet) { text.add("Your sealed bet: {wager(view, bet)}.\n") }
  text
}

fn whose_move(view: View, awaited: [Text]) -> Text {
  if not view.is_awaited[view.seat] {
    return if awaited.is_empty() { "" } else { waiting_for(awaited) }
  }

  if view.phase is :betting(marble) { return ask_for_bet(view, marble) }
  if view.phase is :drafting { draft(view) } else { build(view) }
}

fn waiting_for(awaited: [Text]) -> Text { "Waiting for {awaited.join(", ")}.\n" }

// How a game ended, from its last settlement on. Nothing is face down by then, so it's the same for
// every seat.
pub fn ending(settled: View, over: View, names: [Text]) -> Text {
  "The last game ended like this:{news(settled, names)}{news(over, names)}"
}

// The reply to a move that's taken.
pub fn confirmation(move: Move, awaited: [Text]) -> Text {
  done: Text = match move {
    :pick(piece) => "You take the {piece.title}."
    :place(piece) => "You lay the {piece.title} face down."
    :bet(_, _, _) => "Your bet is sealed."
    :pass(marble) => "You pass on {marble.name}."
  }

  if awaited.is_empty() { "{done}\n" } else { "{done} {waiting_for(awaited)}" }
}

// What a player is told once a gift has been made.
pub fn gift_news(view: View, names: [Text], gift: Gift) -> Text {
  amount = gift.chips.with_noun("chip", "chips")
  text = "{names[gift.giver]} gives {amount} to {names[gift.receiver]}.\n{chips(view, names)}"
  if view.seat == gift.receiver and view.is_awaited[view.seat] and view.phase is :betting(marble) {
    return text + ask_for_bet(view, marble)
  }

  text
}

// Tells a player who ran out of time of the piece at position `draw` in their pack or hand.
pub fn chosen_for(view: View, draw: Int) -> Text {
  if view.phase is :drafting { return "The {view.pack[draw].title} is picked for you.\n" }
  "The {view.hand[draw].title} is laid face down for you, as piece {gaps(view)[0]}.\n"
}

fn names_where(names: [Text], is_wanted: fn(Size) -> Bool) -> List<Text> {
  var wanted = List<Text>()
  for seat, name in names {
    if is_wanted(seat) { wanted.push(name) }
  }

  wanted
}

fn round_title(view: View, names: [Text]) -> Text { "Round {view.round + 1} of {names.size}" }

fn holdings(view: View, names: [Text]) -> Text {
  List.filled_by(names.size, seat => "{names[seat]} {view.bank.chips[seat]}").join(", ")
}

fn chips(view: View, names: [Text]) -> Text {
  "Chips: {holdings(view, names)}. Carried-over pot: {view.bank.pot}.\n"
}

fn hand(view: View) -> Text {
  if view.hand.is_empty() { return "" }
  "Your hand: {view.hand.map(piece => piece.name).join(", ")}.\n"
}

// The numbers of the player's own places in the track that are still empty.
fn gaps(view: View) -> List<Int> {
  var numbers = List<Int>()
  for at, slot in view.track {
    if slot.owner == view.seat and slot.piece is none { numbers.push(at + 1) }
  }

  numbers
}

fn draft(view: View) -> Text {
  numbers = gaps(view).map(number => "{number}").join(", ")
  "You will lay pieces {numbers} of {view.track.size}. This pack has:\n"
    + "{cards.list(view.pack)}Your move: pick PIECE\n"
}

fn build(view: View) -> Text {
  "Choose piece {gaps(view)[0]} of {view.track.size} from your hand:\n"
    + "{cards.list(view.hand)}Your move: place PIECE\n"
}

fn ask_for_bet(view: View, marble: Marble) -> Text {
  most = min(bank.max_stake, view.bank.chips[view.seat])
  if most == 0 {
    return "You have no chips to bet on {marble.name}.\nYour move: pass {marble.name}\n"
  }

  "Where will {marble.name} stop? SPOT is 2 to {view.track.size} or mug, and CHIPS is 1 to {most}.\n"
    + "Your move: bet {marble.name} SPOT CHIPS, or pass {marble.name}\n"
}

fn wager(view: View, bet: Bet) -> Text {
  spot = if bet.place > view.track.size { "the mug" } else { "piece {bet.place}" }
  "{bet.stake} on {bet.marble.name} to stop at {spot}"
}

fn bets_on(view: View, marble: Marble, names: [Text]) -> Text {
  bets = view.bank.bets.filter(bet => bet.marble == marble)
  if bets.is_empty() { return "Nobody bets on {marble.name}.\n" }
  bets.map(bet => "{names[bet.seat]} bets {wager(view, bet)}.\n").join("")
}

fn roll_face_up(view: View, face_up: Size, marble: Marble) -> Run {
  shown = view.track[..face_up].map(slot => slot.piece else panic("it should be face up"))
  physics.roll(shown, marble)
}

// A player's own pieces further on are left out, since the marble has yet to reach them.
fn whereabouts(view: View, face_up: Size, marble: Marble) -> Text {
  run = roll_face_up(view, face_up, marble)
  if run.failure is some(failure) {
    why = if failure is :too_fast { "too fast" } else { "too slow" }
    return "{marble.name} was {why} at piece {run.stop()}, and stopped there.\n"
  }

  now = run.entries[face_up]
  "{marble.name} has speed {now.speed} at height {now.height}.\n"
}

// Once the bets are settled, this points to the marbles that lie at a place.
fn marker(view: View, place: Int) -> Text {
  if view.phase is not :settled(_) { return "" }
  here = Marble.all.filter(marble => roll_face_up(view, view.track.size, marble).stop() == place)
  if here.is_empty() { "" } else { " <- {here.map(marble => marble.name).join(", ")}" }
}

fn track(view: View, names: [Text]) -> Text {
  width = names.map(name => name.size).max() else panic("a game has players")
  var text = ""
  for at, slot in view.track {
    title = if slot.piece is some(piece) { piece.title } else { "?" }
    number = "{at + 1}".pad_start(5)
    text.add("{number}  {names[slot.owner].pad_end(width)}  {title}{marker(view, at + 1)}\n")
  }

  "{text}  mug{marker(view, view.track.size + 1)}\n"
}

table mishap(kind: Kind, failure: Failure) -> Str {
  :ramp          | :too_slow => "trickles to a halt"
  :funnel        | :too_slow => "sticks in the spout"
  :loop_the_loop | :too_slow => "drops off the top of the loop"
  :jump          | :too_slow => "falls short"
  :jump          | :too_fast => "sails clean over the landing"
  _              | :too_fast => "shoots over the rim"
}

// Tells how the marbles that were still rolling fare on the piece with this number.
fn reveal_piece(view: View, number: Size, names: [Text]) -> Text {
  slot = view.track[number - 1]
  piece = slot.piece else panic("it should be face up")
  about = "{piece.title} (entry speed: {cards.entry_speeds(piece)})"
  var text = "\nPiece {number}, from {names[slot.owner]}: {about}\n"
  for marble in Marble.all {
    run = roll_face_up(view, number, marble)
    if run.stop() >= number {
      text.add("  {marble.name.pad_end(6)}{fate(run, number, piece)}\n")
    }
  }

  text
}

fn fate(run: Run, number: Size, piece: Piece) -> Text {
  entry = run.entries[number - 1]
  if run.failure is some(failure) {
    why = if failure is :too_fast { "TOO FAST" } else { "TOO SLOW" }
    return "speed {entry.speed} is {why}: it {mishap(piece.kind, failure)}"
  }

  exit = run.entries[number]
  change = "speed {entry.speed} -> {exit.speed}, height {exit.height}"
  "{change.pad_end(27)}{"=".repeat(exit.speed)}o"
}

fn settlement(view: View, payouts: [Payout], names: [Text]) -> Text {
  var text = ""
  for payout in payouts {
    outcome = if payout.paid == 0 { "gets nothing" } else { "is paid {payout.paid}" }
    text.add("{names[payout.bet.seat]} bet {wager(view, payout.bet)}, and {outcome}.\n")
  }

  staked = payouts.sum(payout => payout.bet.stake)
  due = payouts.sum(payout => payout.due)
  paid = payouts.sum(payout => payout.paid)
  if paid < due {
    held = paid + view.bank.pot
    text.add("The payouts shrank in proportion, because {due} was due and the pot held {held}.\n")
  }

  "{text}Staked {staked}, paid {paid}.\n{chips(view, names)}"
}

fn last_pot(view: View, shares: [Int], names: [Text]) -> Text {
  pot = shares.sum()
  if pot == 0 { return "" }

  var text = if view.bank.paid.sum() == 0 {
    "\nNobody was paid anything, so the last pot of {pot} goes back to those who staked it.\n"
  } else {
    "\nThe last pot of {pot} is shared out by what each player was paid.\n"
  }

  for seat, share in shares {
    text.add("{names[seat]} was paid {view.bank.paid[seat]} in all, and gets a share of {share}.\n")
  }

  text
}

fn final_score(view: View, names: [Text]) -> Text {
  best = view.bank.chips.max() else panic("a game has players")
  winners = names_where(names, seat => view.bank.chips[seat] == best)
  verb = if winners.size == 1 { "wins" } else { "share the win" }
  "\nFinal chips: {holdings(view, names)}.\n"
    + "Game over: {winners.join(", ")} {verb} with {best.with_noun("chip", "chips")}!\n"
}
