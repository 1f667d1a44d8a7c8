import clock { FakeRandom }
import random
import tasks
import ./bank { Stake }
import ./helpers { end_step, laid_track, unshuffled }
import ./physics
import ./pieces { Marble, Piece }

// A person always has the same seat, and a client with that number. A computer player's seat
// depends on the table, so ask `seat_named` for it.
const people: List<Name> = ["ann", "bob", "cleo", "dan", "eve", "fay"]
const ann = 0
const bob = 1
const cleo = 2
const dan = 3

const trio: List<Name> = ["ann", "bob", "cleo"]
const solo: List<Name> = ["ann", "tin", "robo"]
const pair_and_robo: List<Name> = ["ann", "bob", "robo"]

// Seats these players in order. Any who isn't one of `people` is a computer player.
fn party_of(names: [Name]) -> Party {
  var party = Party("oak", Pace { move_time: 90s, reveal_time: 2s }), mail = List<Notice>()
  for seat, name in names {
    if people.has(name) {
      expect people[seat] == name
      party.join(edit mail, ClientId(seat), name)
    } else {
      party.seat_computer(edit mail, ClientId(ann), name)
    }
  }

  party
}

// These players' game has just started.
fn game_of(names: [Name]) -> Party {
  var party = party_of(names), mail = List<Notice>()
  party.start(edit mail, ClientId(ann))
  party
}

fn Party.seat_named(self, name: Str) -> Size {
  @seats.find_where(seat => seat.name == name) else panic("nobody has that name")
}

// Ends the step at once, and holds that against nobody.
fn Party.skip_step(edit self, edit mail: List<Notice>) {
  if not @game().takes_moves() {
    expect @advance(edit mail) == []
    return
  }

  seats = copy @seats
  @forget_stalls()
  expect @advance(edit mail) == []
  @seats = seats
}

test "no pack is dealt again, in a later round or in the table's next game" {
  var party = party_of(trio), mail = List<Notice>(), packs = List<List<Piece>>()
  for _ in 0..2 {
    party.start(edit mail, ClientId(ann))
    while party.contest is not none {
      for seat in 0..3 {
        view = party.game().view(seat)
        if view.phase is :drafting and view.hand.is_empty() { packs.push(view.pack) }
      }

      party.skip_step(edit mail)
    }
  }

  expect packs.size == 18 and Set.of(packs).size == 18
}

test "each player is told their own key, and no other" {
  size = each(3, 4, 5, 6)
  var party = party_of(people[..size]), mail = List<Notice>()
  party.start(edit mail, ClientId(ann))
  for seat in party.seats {
    expect mail.filter(notice => notice.text.contains(seat.person().key)).map(notice => notice.to)
      == [seat.client() else panic("nobody has left")]
  }
}

test "a key that's nearly right, or is from another table with the same names, takes no seat" {
  var party = game_of(trio), mail = List<Notice>()
  key = party.seats[1].person().key
  guess = each("", key[..31], key[1..], "{key}0", "bob", party_of(trio).seats[1].person().key)
  expect party.rejoin(edit mail, ClientId(9), guess) fails :wrong_key
  expect party.rejoin(edit mail, ClientId(9), key) == ClientId(1)
}

type Doing = thinking | moved | gone | moved_and_gone

fn Party.make_any_move(edit self, edit mail: List<Notice>, seat: Size) {
  view = @game().view(seat)
  move: Move = match view.phase {
    :drafting => :pick(view.pack[0])
    :betting(marble) => :pass(marble)
    else => :place(view.hand[0])
  }

  @play(edit mail, ClientId(seat), move)
}

test "whenever a player is told who the game is waiting for, it's waiting for just them" (
  size: PlayerCount,
  doings: [Doing; 6],
) {
  // The first seat is the one that is told, and the second keeps the step from ending.
  var party = game_of(people[..size]), mail = List<Notice>()
  for seat in 2..size {
    if doings[seat] is :moved | :moved_and_gone { party.make_any_move(edit mail, seat) }
    if doings[seat] is :gone | :moved_and_gone { party.leave(edit mail, ClientId(seat)) }
  }

  mail.clear()
  party.make_any_move(edit mail, 0)
  party.look(edit mail, ClientId(ann))
  _ = party.rejoin(edit mail, ClientId(9), party.seats[0].person().key)
  lists = mail.filter_map(notice => notice.text.cut_text("Waiting for ").1.map(rest => Text(rest)))
  expect lists.size == 3

  for list in lists {
    var rest = copy party
    for name in list.trim_suffix(".\n").split_text(", ") {
      seat = rest.seat_named(name)
      expect rest.seats[seat].client() is not none and rest.game().view(seat).hand.is_empty()
      rest.make_any_move(edit mail, seat)
    }

    expect rest.game().awaits(0)
  }
}

fn told_to(mail: [Notice], seat: Size) -> Text {
  mail.filter(notice => notice.to == ClientId(seat)).map(notice => notice.text).join("")
}

// Looks at everyone's pieces, to find a spot that's `miss` places from where a marble will stop.
fn Party.spot_near_stop(self, marble: Marble, miss: Size) -> game.Spot {
  track = laid_track(@game())
  stop = physics.roll(track, marble).stop()
  place = if stop + miss <= track.size { stop + miss } else { stop - miss }
  if place > track.size { :mug } else { :piece(place) }
}

// Plays a round with bets of (seat, marble, stake, how many places it misses by), and no others.
fn Party.play_round(edit self, edit mail: List<Notice>, bets: [(Size, Marble, Stake, Size)]) {
  round = @game().view(0).round
  while @contest is not none and @game().view(0).round == round {
    phase = @game().phase
    for (seat, marble, stake, miss) in bets {
      if phase != :betting(marble) { continue }
      @play(edit mail, ClientId(seat), :bet(marble, @spot_near_stop(marble, miss), stake))
    }

    if @game().phase == phase { @skip_step(edit mail) }
  }
}

// ann stakes 70 and is paid 40, bob stakes 40 and is paid 20, and cleo never bets.
fn Party.play_busy_game(edit self, edit mail: List<Notice>) {
  @start(edit mail, ClientId(ann))
  @play_round(edit mail, [(ann, :cork, 10, 3), (ann, :glass, 10, 3), (bob, :steel, 10, 3)])
  @play_round(edit mail, [(ann, :cork, 10, 0), (ann, :glass, 10, 3), (bob, :steel, 10, 1)])
  @play_round(
    edit mail,
    Marble.all.map(marble => (ann, marble, 10, 3)) + [(bob, :cork, 10, 1), (bob, :steel, 10, 3)],
  )
}

test "the last pot goes to those who were paid, so sitting out doesn't win" {
  var party = party_of(trio), mail = List<Notice>()
  party.play_busy_game(edit mail)
  told = told_to(mail, each(ann, bob, cleo))
  expect told.contains("After the last round, the pot is shared out in proportion to what each")
  expect told.ends_with("""
    Chips: ann 30, bob 40, cleo 60. Carried-over pot: 50.

    The last pot of 50 is shared out by what each player was paid.
    ann was paid 40 in all, and gets a share of 33.
    bob was paid 20 in all, and gets a share of 17.
    cleo was paid 0 in all, and gets a share of 0.

    Final chips: ann 63, bob 57, cleo 60.
    Game over: ann wins with 63 chips!
    At the table: ann, bob, cleo. Anyone may type start.

    """)
}

test "a tie for a spare chip goes to the earlier seat, even if that player has gone" {
  var party = game_of(trio), mail = List<Notice>()
  party.play_round(edit mail, [(ann, :cork, 2, 3), (bob, :cork, 4, 3), (cleo, :steel, 4, 3)])
  party.play_round(edit mail, [(ann, :cork, 1, 0), (bob, :glass, 4, 1), (cleo, :steel, 4, 1)])
  while party.game().phase != :betting(:cork) { party.skip_step(edit mail) }
  party.play(edit mail, ClientId(ann), :bet(:cork, party.spot_near_stop(:cork, 3), 3))
  if each(false, true) { party.leave(edit mail, ClientId(ann)) }
  party.play_round(edit mail, [])
  expect told_to(mail, bob).contains("""
    ann was paid 4 in all, and gets a share of 4.
    bob was paid 4 in all, and gets a share of 3.
    cleo was paid 4 in all, and gets a share of 3.

    Final chips: ann 62, bob 59, cleo 59.
    Game over: ann wins with 62 chips!
    """)
}

test "if no bet is paid, all get their stakes back, whatever happened in the table's last game" {
  var party = party_of(trio), mail = List<Notice>()
  if each(false, true) { party.play_busy_game(edit mail) }
  mail.clear()
  party.start(edit mail, ClientId(ann))
  party.play_round(edit mail, [(ann, :cork, 10, 2)])
  party.play_round(edit mail, [])
  party.play_round(edit mail, [(bob, :steel, 5, 2)])
  expect told_to(mail, cleo).contains("""
    Nobody was paid anything, so the last pot of 15 goes back to those who staked it.
    ann was paid 0 in all, and gets a share of 10.
    bob was paid 0 in all, and gets a share of 5.
    cleo was paid 0 in all, and gets a share of 0.

    Final chips: ann 60, bob 60, cleo 60.
    Game over: ann, bob, cleo share the win with 60 chips!
    """)
}

// The piece that a player picked or laid between two of their views, as a position in their list.
fn position_chosen(before: game.View, after: game.View) -> Size {
  position = if before.phase is :drafting {
    before.pack.find_where(piece => after.hand.has(piece))
  } else {
    before.hand.find_where(piece => not after.hand.has(piece))
  }

  position else panic("no piece was chosen")
}

// The counts are 100 and 120 on average, and fair draws seldom get even 40 away from that.
test "for a player who has gone, each piece in the first pack or hand is chosen about as often" {
  var picked = List.filled(6, 0), laid = List.filled(5, 0)
  for _ in 0..600 {
    var party = game_of(trio), mail = List<Notice>()
    party.leave(edit mail, ClientId(bob))
    for step in 0..6 {
      before = party.game().view(bob)
      for seat in [ann, cleo] { party.make_any_move(edit mail, seat) }
      position = position_chosen(before, party.game().view(bob))
      if step == 0 { picked[position] += 1 }
      if step == 5 { laid[position] += 1 }
    }
  }

  expect picked.all(count => 50 < count < 150) and laid.all(count => 65 < count < 175)
}

// Every try starts from a copy of one table, so everything that anyone has been sent is the same.
// Counting pairs also shows that ann's piece says nothing of bob's.
test "nothing that has happened at a table foretells the piece that's chosen for a player" {
  var party = game_of(people[..each(3, 4, 6)]), mail = List<Notice>()
  if each(false, true) { party.leave(edit mail, ClientId(bob)) }
  while party.game().phase is :drafting | :building {
    _ = tasks.sleep(90s)
    before = [ann, bob].map(seat => party.game().view(seat))
    on_offer = if before[0].phase is :drafting { before[0].pack.size } else { before[0].hand.size }
    var counts = Map<List<Size>, Int>()
    for _ in 0..50 * on_offer * on_offer {
      var trial = copy party
      mail.clear()
      _ = trial.keep_time(edit mail)
      counts.increment(before.map(view => position_chosen(view, trial.game().view(view.seat))))
    }

    expect counts.size == on_offer * on_offer
    expect counts.all((_, count) => 15 < count < 100)
    _ = party.keep_time(edit mail)
  }
}

test "a player who runs out of time is told which piece was chosen, and nobody else is" {
  var party = game_of(trio), mail = List<Notice>()
  for step in 0..12 {
    _ = party.rejoin(edit mail, ClientId(bob), party.seats[bob].person().key)  // to keep his seat
    for seat in [ann, cleo] { party.make_any_move(edit mail, seat) }
    mail.clear()
    _ = tasks.sleep(90s)
    _ = party.keep_time(edit mail)

    after = party.game().view(bob)
    chosen = if step < 5 {
      "The {after.hand[step].title} is picked for you.\n"
    } else if step < 9 {
      number = [2, 5, 8, 11][step - 5]
      piece = after.track[number - 1].piece else panic("bob has laid nothing there")
      "The {piece.title} is laid face down for you, as piece {number}.\n"
    } else {
      ""
    }

    for seat in [ann, bob, cleo] {
      news = story.news(party.game().view(seat), party.names())
      expect told_to(mail, seat)
        == "Time's up for bob.\n{if seat == bob { chosen } else { "" }}{news}"
    }
  }
}

test "when a short pot shrinks a payout, the settlement says what was due and what the pot held" {
  var party = game_of(trio), mail = List<Notice>()
  party.play_round(edit mail, [(ann, :cork, 10, 0), (bob, :cork, 5, 3)])
  told = told_to(mail, each(ann, bob, cleo))
  expect told.contains(", and is paid 15.\n")
  expect told.contains("""
    The payouts shrank in proportion, because 40 was due and the pot held 15.
    Staked 15, paid 15.
    Chips: ann 65, bob 55, cleo 60. Carried-over pot: 0.
    """)
}

// Plays a round up to the bets on cork. Everyone takes their first piece, but `odd_one` lays their
// last.
fn built_track(decks: [List<Piece>], odd_one: Size?) -> Game {
  var built = Game(3, decks)
  while built.phase is :drafting | :building {
    built.advance(List.filled_by(3, seat => {
      if built.phase is :building and seat == odd_one { built.pieces_on_offer(seat) - 1 } else { 0 }
    }))
  }

  built
}

test "with the same draws, robo bets the same whatever ann or tin has laid and sealed" (seed: u32) {
  party = game_of(solo)
  (tin, robo) = (party.seat_named("tin"), party.seat_named("robo"))
  decks = List.filled_by(3, _ => shuffled_deck())
  var worlds = [built_track(decks, none), built_track(decks, ann), built_track(decks, tin)]
  for at, edit world in worlds {
    world.play(ann, :bet(:cork, :piece(2 + 4 * at), 1 + 4 * at))
    with Random = FakeRandom { seed } { party.move_computers(edit world) }
  }

  expect worlds[1].view(ann).track != worlds[0].view(ann).track
  expect worlds[2].view(tin).track != worlds[0].view(tin).track
  bets = worlds.map(world => world.view(robo).sealed_bet)
  expect bets[0] is not none and bets[1] == bets[0] and bets[2] == bets[0]
}

// As for a player who has gone, every try starts from a copy of one table.
test "a computer player's pieces are equally likely, and nothing at the table foretells them" {
  var party = game_of(solo), mail = List<Notice>()
  for on_offer in [5, 4, 3, 2, 5, 4, 3, 2] {
    var unmoved = copy party.game()
    end_step(edit unmoved)
    before = ["tin", "robo"].map(name => unmoved.view(party.seat_named(name)))

    var counts = Map<List<Size>, Int>()
    for _ in 0..50 * on_offer * on_offer {
      var trial = copy party
      mail.clear()
      trial.make_any_move(edit mail, ann)
      counts.increment(before.map(view => position_chosen(view, trial.game().view(view.seat))))
    }

    expect counts.size == on_offer * on_offer
    expect counts.all((_, count) => 15 < count < 100)
    party.make_any_move(edit mail, ann)
  }
}

test "until the reveal, a person is told the same whichever pieces the computer players lay" {
  var party = game_of(solo), mail = List<Notice>()
  robo = party.seat_named("robo")
  for _ in 0..3 { party.make_any_move(edit mail, ann) }

  // These moves cover the last pick, whose pack isn't passed on, and end with the bets on cork
  // sealed.
  var told = Set<Text>(), tracks = Set<List<Piece>>()
  for _ in 0..20 {
    var trial = copy party
    mail.clear()
    for _ in 0..6 {
      trial.make_any_move(edit mail, ann)
      trial.look(edit mail, ClientId(ann))
    }

    expect trial.game().view(robo).sealed_bet is not none
    told.add(told_to(mail, ann))
    tracks.add(trial.game().view(robo).track.filter_map(slot => slot.piece))
  }

  expect told.size == 1 and tracks.size > 1
}

test "no key takes a computer player's seat" {
  var party = game_of(solo), mail = List<Notice>()
  expect party.rejoin(edit mail, ClientId(9), each("", "robo", "0".repeat(32))) fails :wrong_key
}

test "no computer player takes over for a person who has gone, and each stays when a game ends" {
  var party = party_of(trio), mail = List<Notice>()
  party.seat_computer(edit mail, ClientId(bob), "robo")
  party.start(edit mail, ClientId(ann))
  party.leave(edit mail, ClientId(bob))
  if each(false, true) { party.call_off(edit mail) }
  while party.contest is not none { party.skip_step(edit mail) }

  told = told_to(mail, ann)
  expect not told.contains("bob bet")
  expect told.ends_with("At the table: ann, cleo, robo (computer). Anyone may type start.\n")
}

fn Party.advance_to(edit self, phase: Phase) {
  var mail = List<Notice>()
  while @game().phase != phase { @skip_step(edit mail) }
}

// It's the draft of round 3, and cleo has lost all her chips. Nobody else has bet.
fn cleo_is_broke() -> Party {
  var party = game_of(trio), mail = List<Notice>()
  for _ in 0..2 {
    party.play_round(edit mail, Marble.all.map(marble => (cleo, marble, 10, 3)))
  }

  party
}

fn ann_has_given_cleo_five() -> Party {
  var party = cleo_is_broke(), mail = List<Notice>()
  party.give(edit mail, ClientId(ann), "cleo", 5)
  party
}

test "in any step, everyone is told of a gift, and the step goes on as it was" {
  var party = cleo_is_broke(), mail = List<Notice>()
  news = "ann gives 5 chips to cleo.\nChips: ann 55, bob 60, cleo 5. Carried-over pot: 60.\n"
  while party.contest is not none {
    _ = tasks.sleep(1s)
    var trial = copy party
    mail.clear()
    trial.give(edit mail, ClientId(ann), "cleo", 5)
    expect told_to(mail, ann) == news and told_to(mail, bob) == news
    expect told_to(mail, cleo).starts_with(news)
    expect (told_to(mail, cleo) != news) == (party.game().phase is :betting(_))
    expect trial.contest?.deadline == party.contest?.deadline
    expect trial.game().phase == party.game().phase
    expect trial.awaited_names() == party.awaited_names()
    party.skip_step(edit mail)
  }
}

test "a receiver is asked for their bet again, unless they've passed" {
  var party = ann_has_given_cleo_five(), mail = List<Notice>()
  expect party.give(edit mail, ClientId(bob), "cleo", 3) fails game.Refusal.receiver_has_chips
  party.advance_to(:betting(:cork))
  party.play(edit mail, ClientId(cleo), :bet(:cork, :mug, 5))
  for seat in [ann, bob] { party.play(edit mail, ClientId(seat), :pass(:cork)) }
  expect party.give(edit mail, ClientId(ann), "cleo", 1) fails game.Refusal.already_given

  has_passed = each(false, true)
  if has_passed { party.play(edit mail, ClientId(cleo), :pass(:glass)) }
  mail.clear()
  party.give(edit mail, ClientId(bob), "cleo", 3)

  news = "bob gives 3 chips to cleo.\nChips: ann 55, bob 57, cleo 3. Carried-over pot: 60.\n"
  bet: Move = :bet(:glass, :mug, 3)
  if has_passed {
    expect told_to(mail, cleo) == news
    expect party.play(edit mail, ClientId(cleo), bet) fails game.Refusal.already_moved
    party.advance_to(:betting(:steel))
    expect party.play(edit mail, ClientId(cleo), :bet(:steel, :mug, 3)) succeeds
  } else {
    expect told_to(mail, cleo) == news + """
      Where will glass stop? SPOT is 2 to 12 or mug, and CHIPS is 1 to 3.
      Your move: bet glass SPOT CHIPS, or pass glass

      """
    expect party.play(edit mail, ClientId(cleo), bet) succeeds
  }
}

test "a gift counts as neither staked nor paid when the last pot is shared out" {
  var party = ann_has_given_cleo_five(), mail = List<Notice>()
  if each("nobody is paid", "two are paid") == "nobody is paid" {
    party.play_round(edit mail, [])
    expect told_to(mail, bob).contains("""
      ann was paid 0 in all, and gets a share of 0.
      bob was paid 0 in all, and gets a share of 0.
      cleo was paid 0 in all, and gets a share of 60.

      Final chips: ann 55, bob 60, cleo 65.
      """)
  } else {
    party.play_round(edit mail, [(ann, :cork, 10, 0), (cleo, :cork, 5, 0)])
    expect told_to(mail, bob).contains("""
      The last pot of 15 is shared out by what each player was paid.
      ann was paid 40 in all, and gets a share of 10.
      bob was paid 0 in all, and gets a share of 0.
      cleo was paid 20 in all, and gets a share of 5.

      Final chips: ann 95, bob 60, cleo 25.
      """)
  }

  // The table's next game owes nothing to that gift.
  mail.clear()
  party.start(edit mail, ClientId(ann))
  for _ in 0..3 { party.play_round(edit mail, []) }
  expect told_to(mail, bob).contains("Final chips: ann 60, bob 60, cleo 60.")
}

// Betting on cork has opened in round 3, and robo and dan have no chips. The first two rounds are
// played away from the table, since robo wouldn't choose to bet so badly.
fn robo_and_dan_are_broke() -> Party {
  var party = party_of(["ann", "bob", "robo", "dan"]), mail = List<Notice>()
  robo = party.seat_named("robo")

  var rigged = unshuffled(4)
  while rigged.view(ann).round < 2 {
    if rigged.phase is :betting(marble) {
      for seat in [robo, dan] { rigged.play(seat, :bet(marble, :mug, 10)) }
    }

    end_step(edit rigged)
  }

  party.begin_step(edit mail, rigged)
  party.advance_to(:betting(:cork))
  party
}

test "a computer player's pass stands after a gift, and it stakes the chips on the next marble" {
  var party = robo_and_dan_are_broke(), mail = List<Notice>()
  party.give(edit mail, ClientId(ann), "robo", 6)
  expect party.awaited_names() == ["ann", "bob", "dan"]
  party.advance_to(:betting(:steel))
  expect party.game().view(ann).bank.bets is [bet]
    and bet.seat == party.seat_named("robo")
    and bet.marble is :glass
    and 1 <= bet.stake <= 6
}

test "a person who has gone can be given chips, and sees them when they rejoin" {
  var party = robo_and_dan_are_broke(), mail = List<Notice>()
  party.leave(edit mail, ClientId(dan))
  mail.clear()
  party.give(edit mail, ClientId(bob), "dan", 2)
  expect mail.map(notice => Int(notice.to)) == [ann, bob]
  expect party.awaited_names() == ["ann", "bob"]

  _ = party.rejoin(edit mail, ClientId(9), party.seats[dan].person().key)
  expect told_to(mail, 9).contains("Chips: ann 60, bob 58, robo 0, dan 2.")
  expect told_to(mail, 9).contains("CHIPS is 1 to 2.")
}

// What one of three people does next, or else what happens at their table.
type Event = moves | fidgets | leaves | rejoins | time_runs_out | game_ends

const events: List<Event> = List.filled(8, Event.moves)
  + List.filled(6, Event.time_runs_out)
  + [:fidgets, :fidgets, :leaves, :rejoins, :rejoins]

// Does all that a player can without making a move.
fn Party.fidget(edit self, edit mail: List<Notice>, client: ClientId) {
  @look(edit mail, client)
  expect @play(edit mail, client, :bet(:cork, :piece(1), 1)) fails
  @give(edit mail, client, "robo", 1) catch _ {}
}

// Plays out the game with no waiting, and starts another with a seat for each of the three.
fn Party.start_afresh(edit self, edit mail: List<Notice>) {
  for who in [ann, bob, cleo] {
    key = @seats[who].person().key
    if @seats[who].client() is none { _ = @rejoin(edit mail, ClientId(who), key) }
  }

  while @contest is not none { @skip_step(edit mail) }
  @start(edit mail, ClientId(ann))
}

// The test keeps its own count, by README.md's rule, of the waits that each person has caused.
test "a person loses their seat just when they've kept another waiting twice" (seed: u32)
    with Random = FakeRandom { seed } {
  var rng = random.new(seed), party = game_of(["ann", "bob", "cleo", "robo"]), mail = List<Notice>()

  seats = [ann, bob, cleo]
  var is_there = [true; 3], waits = [0; 3]
  for _ in 0..100 {
    (who, game_now) = (rng.below(3), copy party.game())
    is_ending = game_now.view(ann).round == 3 or rng.chance(0.02)
    match if is_ending { Event.game_ends } else { events[rng.below(events.size)] } {
      :moves if is_there[who] and game_now.awaits(who) => {
        party.make_any_move(edit mail, who)
        waits[who] = 0
      }
      :fidgets if is_there[who] => party.fidget(edit mail, ClientId(who))
      :leaves if is_there[who] => {
        party.leave(edit mail, ClientId(who))
        is_there[who] = false
      }
      :rejoins => {
        _ = tasks.sleep(1s)
        _ = party.rejoin(edit mail, ClientId(who), party.seats[who].person().key)
        is_there[who] = true
        waits[who] = 0
      }
      :time_runs_out if is_there.has(true) => {
        _ = tasks.sleep(90s)
        _ = party.keep_time(edit mail)
        if seats.any(other => is_there[other] and not game_now.awaits(other)) {
          for late in seats.filter(other => is_there[other] and game_now.awaits(other)) {
            waits[late] += 1
            is_there[late] = waits[late] < 2
          }
        }
      }
      :game_ends => {
        party.start_afresh(edit mail)
        is_there = [true; 3]
        waits = [0; 3]
      }
      else => {}
    }

    expect seats.map(seat => party.seats[seat].client() is not none) == is_there[..]
    mail.clear()
  }
}

// Only these seats move before time runs out. Returns those who have to leave.
fn Party.time_out(edit self, movers: [Size]) -> List<Int> {
  var mail = List<Notice>()
  for seat in movers { @make_any_move(edit mail, seat) }
  _ = tasks.sleep(90s)
  @keep_time(edit mail).map(client => Int(client))
}

test "a move or a rejoin starts the count afresh, and a look doesn't" {
  var party = game_of(pair_and_robo), mail = List<Notice>()
  expect party.time_out([ann]) == []
  for seat in [ann, bob] { party.make_any_move(edit mail, seat) }
  expect party.time_out([ann]) == []
  party.look(edit mail, ClientId(bob))
  expect party.time_out([ann]) == [bob]

  _ = party.rejoin(edit mail, ClientId(bob), party.seats[bob].person().key)
  expect party.time_out([ann]) == []
  expect party.time_out([ann]) == [bob]
}

test "the count lasts from one round to the next, and a gift doesn't change it" {
  var party = game_of(pair_and_robo), mail = List<Notice>()
  party.advance_to(:betting(:steel))
  expect party.time_out([ann]) == []
  while party.game().phase is not :drafting { expect party.time_out([]) == [] }
  expect party.time_out([ann]) == [bob]

  party = cleo_is_broke()
  expect party.time_out([ann]) == []
  party.give(edit mail, ClientId(bob), "cleo", 5)
  expect party.time_out([ann]) == [bob, cleo]
}

test "each game starts the count afresh" {
  var party = game_of(pair_and_robo), mail = List<Notice>()
  expect party.time_out([ann]) == []
  while party.contest is not none { expect party.time_out([]) == [] }
  party.start(edit mail, ClientId(ann))
  expect party.time_out([ann]) == []
  expect party.time_out([ann]) == [bob]
}

test "if no person ever moves, all keep their seats to the game's end" {
  var party = each(game_of(solo), game_of(pair_and_robo))
  before = party.names()
  while party.contest is not none { expect party.time_out([]) == [] }
  expect party.names() == before
}

test "two players who never move both leave as the second pick ends" {
  var party = game_of(trio), mail = List<Notice>()
  expect party.time_out([ann]) == []
  expect party.time_out([ann]) == [bob, cleo]
  expect party.awaited_names() == ["ann"]
}

test "a step that everyone misses neither adds to the count nor starts it afresh" {
  var party = game_of(pair_and_robo)
  expect party.time_out([ann]) == []
  expect party.time_out([]) == []
  expect party.time_out([ann]) == [bob]
}

// Starts a game in which the first round's track is built, and betting on cork is open. Each player
// holds their piece in `spares`.
fn party_with_track(track: [Piece], spares: [Piece]) -> Party {
  // Everyone takes the first piece of each pack, and the packs move on a seat.
  drafted = track + spares
  var deck = Piece.all.filter(piece => not drafted.has(piece))
  for pack in 0..3 {
    for pick in 0..5 {
      deck.insert(6 * pack + pick, drafted[3 * pick + (pack + pick) % 3])
    }
  }

  var party = party_of(trio), mail = List<Notice>()
  party.begin_step(edit mail, built_track(List.filled(3, deck), none))
  party
}

fn ready_to_bet() -> Party {
  party_with_track(
    [
      :whisk,
      :spoon,
      :tray,
      :foil,
      :tin,
      :jelly,
      :hose,
      :icing,
      :toaster,
      :ladle,
      :spatula,
      :grater,
    ],
    [:wok, :bagel, :sink],
  )
}

fn Party.screen(self, client: Size) -> Text {
  var mail = List<Notice>()
  @look(edit mail, ClientId(client))
  told_to(mail, client)
}

// Has a player who has gone take their seat again, and returns what they're told.
fn Party.come_back(edit self, seat: Size) -> Text {
  var mail = List<Notice>()
  _ = @rejoin(edit mail, ClientId(seat), @seats[seat].person().key)
  told_to(mail, seat)
}

test "a player who rejoins during betting is shown their spare piece, and nobody else is" {
  var party = ready_to_bet(), mail = List<Notice>()
  party.leave(edit mail, ClientId(bob))
  for told in [party.come_back(bob), party.screen(bob)] {
    expect told.contains("Your hand: bagel.\n") and told.ends_with("or pass cork\n")
  }

  party.play(edit mail, ClientId(bob), :pass(:cork))
  while party.game().phase is not :drafting {
    expect party.screen(bob).contains("Your hand: bagel.\n")
    expect not party.screen(ann).contains("bagel")
    party.skip_step(edit mail)
  }
}

fn pieces_named(text: Str) -> Set<Piece> {
  spaced = text.replace(",", " ").replace(".", " ")
  words = Set.of(spaced.words().list())
  Set.of(Piece.all.filter(piece => words.has(piece.name) or text.contains(piece.title)))
}

test "at every step, look and rejoin name just the pieces that the player holds or can see" (
  size: PlayerCount,
  seed: u32,
) with Random = FakeRandom { seed } {
  var party = game_of(people[..size]), mail = List<Notice>()
  seat = seed % size
  while party.game().view(seat).round == 0 {
    if party.game().awaits(seat) and Random.below(2) == 0 { party.make_any_move(edit mail, seat) }

    view = party.game().view(seat)
    on_offer = if party.game().awaits(seat) { view.pack } else { [] }
    seen = Set.of(view.hand + on_offer + view.track.filter_map(slot => slot.piece))
    _ = tasks.sleep(1s)
    for told in [party.screen(seat), party.come_back(seat)] {
      expect pieces_named(told) == seen
      expect told.trim().cut_last('\n').1?.starts_with("Your move: ") == party.game().awaits(seat)
    }

    party.skip_step(edit mail)
  }
}

test "a player who rejoins during the reveal is told how each marble has fared so far" {
  var party = ready_to_bet(), mail = List<Notice>()
  party.advance_to(:rolling(0))
  for marble in Marble.all {
    expect party.screen(bob).contains("\n{marble.name} has speed 10 at height 25.\n")
  }

  party.leave(edit mail, ClientId(bob))
  party.advance_to(:rolling(3))
  told = party.come_back(bob)
  expect told.contains("""
    cork was too slow at piece 2, and stopped there.
    glass has speed 14 at height 17.
    steel has speed 17 at height 17.
    """)
  expect not told.contains("piece 6") and not told.contains("jelly") and not told.contains("<-")
}

test "a player who rejoins after the settlement is shown it" {
  var party = ready_to_bet(), mail = List<Notice>()
  party.play(edit mail, ClientId(ann), :bet(:cork, :piece(4), 10))
  party.play(edit mail, ClientId(bob), :bet(:cork, :piece(3), 5))
  party.leave(edit mail, ClientId(bob))
  for at, marble in Marble.all {
    party.advance_to(:betting(marble))
    party.play(edit mail, ClientId(cleo), :bet(marble, :piece(6), Stake(8 + at)))
  }

  while party.game().phase is not :settled(_) { party.skip_step(edit mail) }
  for told in [party.come_back(bob), party.screen(ann)] {
    expect told.contains("""
      ann bet 10 on cork to stop at piece 4, and gets nothing.
      bob bet 5 on cork to stop at piece 3, and is paid 4.
      cleo bet 8 on cork to stop at piece 6, and gets nothing.
      cleo bet 9 on glass to stop at piece 6, and gets nothing.
      cleo bet 10 on steel to stop at piece 6, and is paid 37.
      The payouts shrank in proportion, because 45 was due and the pot held 42.
      Staked 42, paid 41.
      Chips: ann 50, bob 59, cleo 70. Carried-over pot: 1.
      """)
  }
}

// What a marble's line in the reveal of this piece says of where it now is.
fn marble_after(line: Str, number: Size) -> Text {
  match line.replace(",", "").words().list() {
    [name, "speed", _, "->", speed, "height", height, _] => {
      "{name} has speed {speed} at height {height}."
    }
    [name, "speed", _, "is", "TOO", why, ..] => {
      "{name} was too {why.lower_ascii().trim_suffix(":")} at piece {number}, and stopped there."
    }
    else => panic("that isn't about a marble")
  }
}

test "look and rejoin say just what a player who stayed has been told of the roll and the payouts" (
  size: PlayerCount,
  seed: u32,
) with Random = FakeRandom { seed } {
  var party = game_of(people[..size]), mail = List<Notice>()
  for marble in Marble.all {
    party.advance_to(:betting(marble))
    for seat in 0..size {
      spot = party.spot_near_stop(marble, 0)
      bet: Move = :bet(marble, if Random.below(2) == 0 { spot } else { :mug }, 10)
      party.play(edit mail, ClientId(seat), if Random.below(2) == 0 { bet } else { :pass(marble) })
    }
  }

  var marbles = Marble.all.map(marble => "{marble.name} has speed 10 at height 25.")
  while party.game().phase is :rolling(face_up) {
    for at, marble in Marble.all {
      for line in told_to(mail, ann).lines() {
        if line.starts_with("  {marble.name} ") { marbles[at] = marble_after(line, face_up) }
      }
    }

    for told in [party.screen(bob), party.come_back(bob)] {
      about_marbles = told.lines().filter(line => {
        not line.contains(" bets ") and Marble.all.any(marble => line.contains(marble.name))
      })

      expect about_marbles.join("\n") == marbles.join("\n")
    }

    mail.clear()
    party.skip_step(edit mail)
  }

  settlement = told_to(mail, ann)
  expect settlement.contains("Staked ")
  expect party.screen(bob).contains(settlement) and party.come_back(bob).contains(settlement)
}

test "a settlement that's shown again has the chips as they are, after any gift" {
  var party = robo_and_dan_are_broke(), mail = List<Notice>()
  while party.game().phase is not :settled(_) { party.skip_step(edit mail) }
  party.give(edit mail, ClientId(bob), "dan", 2)
  expect party.screen(ann).count("Chips: ") == 1
  expect party.screen(ann).contains("Staked 0, paid 0.\nChips: ann 60, bob 58, robo 0, dan 2.")
}

test "the last settlement and the result are shown again as they were told, whoever has come since" {
  var party = party_of(trio), mail = List<Notice>()
  party.play_busy_game(edit mail)
  ending = party.screen(bob).trim_prefix("The last game ended like this:")
  expect ending.contains("Staked 50, paid 10.") and told_to(mail, bob).ends_with(ending)

  key = party.seats[ann].person().key
  party.leave(edit mail, ClientId(ann))
  party.join(edit mail, ClientId(dan), "ann")
  result = "Final chips: ann 63, bob 57, cleo 60.\nGame over: ann wins with 63 chips!\n"
  expect party.screen(dan).contains(result)
  expect party.news_for_former_player(key)?.contains(result) == true
}

test "a game that's called off has no result, and doesn't bring back the one before" {
  var party = party_of(trio), mail = List<Notice>()
  if each(false, true) { party.play_busy_game(edit mail) }
  party.start(edit mail, ClientId(ann))
  key = party.seats[bob].person().key
  party.leave(edit mail, ClientId(bob))
  party.call_off(edit mail)
  expect party.screen(ann) == party.roll_call()
  expect party.news_for_former_player(key) is none
}
