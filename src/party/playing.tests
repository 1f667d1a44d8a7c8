import clock { FakeRandom }
import tasks
import ../bank { Stake }
import ../helpers { end_step, unshuffled }
import ../pieces { Marble, Piece }

// --- What look and rejoin show ---

// Starts a game in which the first round's track is built, and betting on cork is open. Each player
// holds their piece in `spares`.
fn party_with_track(track: [Piece], spares: [Piece]) -> Party {
  // Everyone takes the first piece of each pack, and the packs move on a seat.
  drafted = track + spares
  var deck = Piece.all.filter(piece => not drafted.has(piece))
  for pack in 0..3 {
    for pick in 0..5 {
      deck.insert(6 * pack + pick, drafted[3 * pick + (pack + pick) % 3])
    }
  }

  var party = party_of(trio), mail = List<Notice>()
  party.begin_step(edit mail, built_track(List.filled(3, deck), none))
  party
}

fn ready_to_bet() -> Party {
  party_with_track(
    [
      :whisk,
      :spoon,
      :tray,
      :foil,
      :tin,
      :jelly,
      :hose,
      :icing,
      :toaster,
      :ladle,
      :spatula,
      :grater,
    ],
    [:wok, :bagel, :sink],
  )
}

// Has a player who has gone take their seat again, and returns what they're told.
fn Party.come_back(edit self, seat: Size) -> Text {
  var mail = List<Notice>()
  _ = @rejoin(edit mail, ClientId(seat), @seats[seat].person().key)
  told_to(mail, seat)
}

test "a player who rejoins during betting is shown their spare piece, and nobody else is" {
  var party = ready_to_bet(), mail = List<Notice>()
  party.leave(edit mail, ClientId(bob))
  for told in [party.come_back(bob), party.screen(bob)] {
    expect told.contains("Your hand: bagel.\n") and told.ends_with("or pass cork\n")
  }

  party.play(edit mail, ClientId(bob), :pass(:cork))
  while party.game().phase is not :drafting {
    expect party.screen(bob).contains("Your hand: bagel.\n")
    expect not party.screen(ann).contains("bagel")
    party.skip_step(edit mail)
  }
}

fn pieces_named(text: Str) -> Set<Piece> {
  spaced = text.replace(",", " ").replace(".", " ")
  words = Set.of(spaced.words().list())
  Set.of(Piece.all.filter(piece => words.has(piece.name) or text.contains(piece.title)))
}

test "at every step, look and rejoin name just the pieces that the player holds or can see" (
  size: PlayerCount,
  seed: u32,
) with Random = FakeRandom { seed } {
  var party = game_of(people[..size]), mail = List<Notice>()
  seat = seed % size
  while party.game().view(seat).round == 0 {
    if party.game().awaits(seat) and Random.below(2) == 0 { party.make_any_move(edit mail, seat) }

    view = party.game().view(seat)
    on_offer = if party.game().awaits(seat) { view.pack } else { [] }
    seen = Set.of(view.hand + on_offer + view.track.filter_map(slot => slot.piece))
    _ = tasks.sleep(1s)
    for told in [party.screen(seat), party.come_back(seat)] {
      expect pieces_named(told) == seen
      expect told.trim().cut_last('\n').1?.starts_with("Your move: ") == party.game().awaits(seat)
    }

    party.skip_step(edit mail)
  }
}

test "a player who rejoins during the reveal is told how each marble has fared so far" {
  var party = ready_to_bet(), mail = List<Notice>()
  party.advance_to(:rolling(0))
  for marble in Marble.all {
    expect party.screen(bob).contains("\n{marble.name} has speed 10 at height 25.\n")
  }

  party.leave(edit mail, ClientId(bob))
  party.advance_to(:rolling(3))
  told = party.come_back(bob)
  expect told.contains("""
    cork was too slow at piece 2, and stopped there.
    glass has speed 14 at height 17.
    steel has speed 17 at height 17.
    """)
  expect not told.contains("piece 6") and not told.contains("jelly") and not told.contains("<-")
}

test "a player who rejoins after the settlement is shown it" {
  var party = ready_to_bet(), mail = List<Notice>()
  party.play(edit mail, ClientId(ann), :bet(:cork, :piece(4), 10))
  party.play(edit mail, ClientId(bob), :bet(:cork, :piece(3), 5))
  party.leave(edit mail, ClientId(bob))
  for at, marble in Marble.all {
    party.advance_to(:betting(marble))
    party.play(edit mail, ClientId(cleo), :bet(marble, :piece(6), Stake(8 + at)))
  }

  while party.game().phase is not :settled(_) { party.skip_step(edit mail) }
  for told in [party.come_back(bob), party.screen(ann)] {
    expect told.contains("""
      ann bet 10 on cork to stop at piece 4, and gets nothing.
      bob bet 5 on cork to stop at piece 3, and is paid 4.
      cleo bet 8 on cork to stop at piece 6, and gets nothing.
      cleo bet 9 on glass to stop at piece 6, and gets nothing.
      cleo bet 10 on steel to stop at piece 6, and is paid 37.
      The payouts shrank in proportion, because 45 was due and the pot held 42.
      Staked 42, paid 41.
      Chips: ann 50, bob 59, cleo 70. Carried-over pot: 1.
      """)
  }
}

// What a marble's line in the reveal of this piece says of where it now is.
fn marble_after(line: Str, number: Size) -> Text {
  match line.replace(",", "").words().list() {
    [name, "speed", _, "->", speed, "height", height, _] => {
      "{name} has speed {speed} at height {height}."
    }
    [name, "speed", _, "is", "TOO", why, ..] => {
      "{name} was too {why.lower_ascii().trim_suffix(":")} at piece {number}, and stopped there."
    }
    else => panic("that isn't about a marble")
  }
}

test "look and rejoin say just what a player who stayed has been told of the roll and the payouts" (
  size: PlayerCount,
  seed: u32,
) with Random = FakeRandom { seed } {
  var party = game_of(people[..size]), mail = List<Notice>()
  for marble in Marble.all {
    party.advance_to(:betting(marble))
    for seat in 0..size {
      spot = party.spot_near_stop(marble, 0)
      bet: Move = :bet(marble, if Random.below(2) == 0 { spot } else { :mug }, 10)
      party.play(edit mail, ClientId(seat), if Random.below(2) == 0 { bet } else { :pass(marble) })
    }
  }

  var marbles = Marble.all.map(marble => "{marble.name} has speed 10 at height 25.")
  while party.game().phase is :rolling(face_up) {
    for at, marble in Marble.all {
      for line in told_to(mail, ann).lines() {
        if line.starts_with("  {marble.name} ") { marbles[at] = marble_after(line, face_up) }
      }
    }

    for told in [party.screen(bob), party.come_back(bob)] {
      about_marbles = told.lines().filter(line => {
        not line.contains(" bets ") and Marble.all.any(marble => line.contains(marble.name))
      })

      expect about_marbles.join("\n") == marbles.join("\n")
    }

    mail.clear()
    party.skip_step(edit mail)
  }

  settlement = told_to(mail, ann)
  expect settlement.contains("Staked ")
  expect party.screen(bob).contains(settlement) and party.come_back(bob).contains(settlement)
}

// --- Gifts ---

fn ann_has_given_cleo_five() -> Party {
  var party = cleo_is_broke(), mail = List<Notice>()
  party.give(edit mail, ClientId(ann), "cleo", 5)
  party
}

test "in any step, everyone is told of a gift, and the step goes on as it was" {
  var party = cleo_is_broke(), mail = List<Notice>()
  news = "ann gives 5 chips to cleo.\nChips: ann 55, bob 60, cleo 5. Carried-over pot: 60.\n"
  while party.contest is not none {
    _ = tasks.sleep(1s)
    var trial = copy party
    mail.clear()
    trial.give(edit mail, ClientId(ann), "cleo", 5)
    expect told_to(mail, ann) == news and told_to(mail, bob) == news
    expect told_to(mail, cleo).starts_with(news)
    expect (told_to(mail, cleo) != news) == (party.game().phase is :betting(_))
    expect trial.contest?.deadline == party.contest?.deadline
    expect trial.game().phase == party.game().phase
    expect trial.awaited_names() == party.awaited_names()
    party.skip_step(edit mail)
  }
}

test "a receiver is asked for their bet again, unless they've passed" {
  var party = ann_has_given_cleo_five(), mail = List<Notice>()
  expect party.give(edit mail, ClientId(bob), "cleo", 3) fails game.Refusal.receiver_has_chips
  party.advance_to(:betting(:cork))
  party.play(edit mail, ClientId(cleo), :bet(:cork, :mug, 5))
  for seat in [ann, bob] { party.play(edit mail, ClientId(seat), :pass(:cork)) }
  expect party.give(edit mail, ClientId(ann), "cleo", 1) fails game.Refusal.already_given

  has_passed = each(false, true)
  if has_passed { party.play(edit mail, ClientId(cleo), :pass(:glass)) }
  mail.clear()
  party.give(edit mail, ClientId(bob), "cleo", 3)

  news = "bob gives 3 chips to cleo.\nChips: ann 55, bob 57, cleo 3. Carried-over pot: 60.\n"
  bet: Move = :bet(:glass, :mug, 3)
  if has_passed {
    expect told_to(mail, cleo) == news
    expect party.play(edit mail, ClientId(cleo), bet) fails game.Refusal.already_moved
    party.advance_to(:betting(:steel))
    expect party.play(edit mail, ClientId(cleo), :bet(:steel, :mug, 3)) succeeds
  } else {
    expect told_to(mail, cleo) == news + """
      Where will glass stop? SPOT is 2 to 12 or mug, and CHIPS is 1 to 3.
      Your move: bet glass SPOT CHIPS, or pass glass

      """
    expect party.play(edit mail, ClientId(cleo), bet) succeeds
  }
}

test "a gift counts as neither staked nor paid when the last pot is shared out" {
  var party = ann_has_given_cleo_five(), mail = List<Notice>()
  if each("nobody is paid", "two are paid") == "nobody is paid" {
    party.play_round(edit mail, [])
    expect told_to(mail, bob).contains("""
      ann was paid 0 in all, and gets a share of 0.
      bob was paid 0 in all, and gets a share of 0.
      cleo was paid 0 in all, and gets a share of 60.

      Final chips: ann 55, bob 60, cleo 65.
      """)
  } else {
    party.play_round(edit mail, [(ann, :cork, 10, 0), (cleo, :cork, 5, 0)])
    expect told_to(mail, bob).contains("""
      The last pot of 15 is shared out by what each player was paid.
      ann was paid 40 in all, and gets a share of 10.
      bob was paid 0 in all, and gets a share of 0.
      cleo was paid 20 in all, and gets a share of 5.

      Final chips: ann 95, bob 60, cleo 25.
      """)
  }

  // The table's next game owes nothing to that gift.
  mail.clear()
  party.start(edit mail, ClientId(ann))
  for _ in 0..3 { party.play_round(edit mail, []) }
  expect told_to(mail, bob).contains("Final chips: ann 60, bob 60, cleo 60.")
}

// Betting on cork has opened in round 3, and robo and dan have no chips. The first two rounds are
// played away from the table, since robo wouldn't choose to bet so badly.
fn robo_and_dan_are_broke() -> Party {
  var party = party_of(["ann", "bob", "robo", "dan"]), mail = List<Notice>()
  robo = party.seat_named("robo")

  var rigged = unshuffled(4)
  while rigged.view(ann).round < 2 {
    if rigged.phase is :betting(marble) {
      for seat in [robo, dan] { rigged.play(seat, :bet(marble, :mug, 10)) }
    }

    end_step(edit rigged)
  }

  party.begin_step(edit mail, rigged)
  party.advance_to(:betting(:cork))
  party
}

test "a computer player's pass stands after a gift, and it stakes the chips on the next marble" {
  var party = robo_and_dan_are_broke(), mail = List<Notice>()
  party.give(edit mail, ClientId(ann), "robo", 6)
  expect party.awaited_names() == ["ann", "bob", "dan"]
  party.advance_to(:betting(:steel))
  expect party.game().view(ann).bank.bets is [bet]
    and bet.seat == party.seat_named("robo")
    and bet.marble is :glass
    and 1 <= bet.stake <= 6
}

test "a person who has gone can be given chips, and sees them when they rejoin" {
  var party = robo_and_dan_are_broke(), mail = List<Notice>()
  party.leave(edit mail, ClientId(dan))
  mail.clear()
  party.give(edit mail, ClientId(bob), "dan", 2)
  expect mail.map(notice => Int(notice.to)) == [ann, bob]
  expect party.awaited_names() == ["ann", "bob"]

  _ = party.rejoin(edit mail, ClientId(9), party.seats[dan].person().key)
  expect told_to(mail, 9).contains("Chips: ann 60, bob 58, robo 0, dan 2.")
  expect told_to(mail, 9).contains("CHIPS is 1 to 2.")
}

test "a settlement that's shown again has the chips as they are, after any gift" {
  var party = robo_and_dan_are_broke(), mail = List<Notice>()
  while party.game().phase is not :settled(_) { party.skip_step(edit mail) }
  party.give(edit mail, ClientId(bob), "dan", 2)
  expect party.screen(ann).count("Chips: ") == 1
  expect party.screen(ann).contains("Staked 0, paid 0.\nChips: ann 60, bob 58, robo 0, dan 2.")
}
