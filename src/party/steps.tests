import tasks

// --- Who is waited for ---

type Doing = thinking | moved | gone | moved_and_gone

test "whenever a player is told who the game is waiting for, it's waiting for just them" (
  size: PlayerCount,
  doings: [Doing; 6],
) {
  // The first seat is the one that is told, and the second keeps the step from ending.
  var party = game_of(people[..size]), mail = List<Notice>()
  for seat in 2..size {
    if doings[seat] is :moved | :moved_and_gone { party.make_any_move(edit mail, seat) }
    if doings[seat] is :gone | :moved_and_gone { party.leave(edit mail, ClientId(seat)) }
  }

  mail.clear()
  party.make_any_move(edit mail, 0)
  party.look(edit mail, ClientId(ann))
  _ = party.rejoin(edit mail, ClientId(9), party.seats[0].person().key)
  lists = mail.filter_map(notice => notice.text.cut_text("Waiting for ").1.map(rest => Text(rest)))
  expect lists.size == 3

  for list in lists {
    var rest = copy party
    for name in list.trim_suffix(".\n").split_text(", ") {
      seat = rest.seat_named(name)
      expect rest.seats[seat].client() is not none and rest.game().view(seat).hand.is_empty()
      rest.make_any_move(edit mail, seat)
    }

    expect rest.game().awaits(0)
  }
}

// --- Pieces that are chosen for a player ---

test "a player who runs out of time is told which piece was chosen, and nobody else is" {
  var party = game_of(trio), mail = List<Notice>()
  for step in 0..12 {
    _ = party.rejoin(edit mail, ClientId(bob), party.seats[bob].person().key)  // to keep his seat
    for seat in [ann, cleo] { party.make_any_move(edit mail, seat) }
    mail.clear()
    _ = tasks.sleep(90s)
    _ = party.keep_time(edit mail)

    after = party.game().view(bob)
    chosen = if step < 5 {
      "The {after.hand[step].title} is picked for you.\n"
    } else if step < 9 {
      number = [2, 5, 8, 11][step - 5]
      piece = after.track[number - 1].piece else panic("bob has laid nothing there")
      "The {piece.title} is laid face down for you, as piece {number}.\n"
    } else {
      ""
    }

    for seat in [ann, bob, cleo] {
      news = story.news(party.game().view(seat), party.names())
      expect told_to(mail, seat)
        == "Time's up for bob.\n{if seat == bob { chosen } else { "" }}{news}"
    }
  }
}

// The counts are 100 and 120 on average, and fair draws seldom get even 40 away from that.
test "for a player who has gone, each piece in the first pack or hand is chosen about as often" {
  var picked = List.filled(6, 0), laid = List.filled(5, 0)
  for _ in 0..600 {
    var party = game_of(trio), mail = List<Notice>()
    party.leave(edit mail, ClientId(bob))
    for step in 0..6 {
      before = party.game().view(bob)
      for seat in [ann, cleo] { party.make_any_move(edit mail, seat) }
      position = position_chosen(before, party.game().view(bob))
      if step == 0 { picked[position] += 1 }
      if step == 5 { laid[position] += 1 }
    }
  }

  expect picked.all(count => 50 < count < 150) and laid.all(count => 65 < count < 175)
}

// Every try starts from a copy of one table, so everything that anyone has been sent is the same.
// Counting pairs also shows that ann's piece says nothing of bob's.
test "nothing that has happened at a table foretells the piece that's chosen for a player" {
  var party = game_of(people[..each(3, 4, 6)]), mail = List<Notice>()
  if each(false, true) { party.leave(edit mail, ClientId(bob)) }
  while party.game().phase is :drafting | :building {
    _ = tasks.sleep(90s)
    before = [ann, bob].map(seat => party.game().view(seat))
    on_offer = if before[0].phase is :drafting { before[0].pack.size } else { before[0].hand.size }
    var counts = Map<List<Size>, Int>()
    for _ in 0..50 * on_offer * on_offer {
      var trial = copy party
      mail.clear()
      _ = trial.keep_time(edit mail)
      counts.increment(before.map(view => position_chosen(view, trial.game().view(view.seat))))
    }

    expect counts.size == on_offer * on_offer
    expect counts.all((_, count) => 15 < count < 100)
    _ = party.keep_time(edit mail)
  }
}

// --- Settlements, and the last pot ---

test "when a short pot shrinks a payout, the settlement says what was due and what the pot held" {
  var party = game_of(trio), mail = List<Notice>()
  party.play_round(edit mail, [(ann, :cork, 10, 0), (bob, :cork, 5, 3)])
  told = told_to(mail, each(ann, bob, cleo))
  expect told.contains(", and is paid 15.\n")
  expect told.contains("""
    The payouts shrank in proportion, because 40 was due and the pot held 15.
    Staked 15, paid 15.
    Chips: ann 65, bob 55, cleo 60. Carried-over pot: 0.
    """)
}

test "the last pot goes to those who were paid, so sitting out doesn't win" {
  var party = party_of(trio), mail = List<Notice>()
  party.play_busy_game(edit mail)
  told = told_to(mail, each(ann, bob, cleo))
  expect told.contains("After the last round, the pot is shared out in proportion to what each")
  expect told.ends_with("""
    Chips: ann 30, bob 40, cleo 60. Carried-over pot: 50.

    The last pot of 50 is shared out by what each player was paid.
    ann was paid 40 in all, and gets a share of 33.
    bob was paid 20 in all, and gets a share of 17.
    cleo was paid 0 in all, and gets a share of 0.

    Final chips: ann 63, bob 57, cleo 60.
    Game over: ann wins with 63 chips!
    At the table: ann, bob, cleo. Anyone may type start.

    """)
}

test "a tie for a spare chip goes to the earlier seat, even if that player has gone" {
  var party = game_of(trio), mail = List<Notice>()
  party.play_round(edit mail, [(ann, :cork, 2, 3), (bob, :cork, 4, 3), (cleo, :steel, 4, 3)])
  party.play_round(edit mail, [(ann, :cork, 1, 0), (bob, :glass, 4, 1), (cleo, :steel, 4, 1)])
  while party.game().phase != :betting(:cork) { party.skip_step(edit mail) }
  party.play(edit mail, ClientId(ann), :bet(:cork, party.spot_near_stop(:cork, 3), 3))
  if each(false, true) { party.leave(edit mail, ClientId(ann)) }
  party.play_round(edit mail, [])
  expect told_to(mail, bob).contains("""
    ann was paid 4 in all, and gets a share of 4.
    bob was paid 4 in all, and gets a share of 3.
    cleo was paid 4 in all, and gets a share of 3.

    Final chips: ann 62, bob 59, cleo 59.
    Game over: ann wins with 62 chips!
    """)
}

test "if no bet is paid, all get their stakes back, whatever happened in the table's last game" {
  var party = party_of(trio), mail = List<Notice>()
  if each(false, true) { party.play_busy_game(edit mail) }
  mail.clear()
  party.start(edit mail, ClientId(ann))
  party.play_round(edit mail, [(ann, :cork, 10, 2)])
  party.play_round(edit mail, [])
  party.play_round(edit mail, [(bob, :steel, 5, 2)])
  expect told_to(mail, cleo).contains("""
    Nobody was paid anything, so the last pot of 15 goes back to those who staked it.
    ann was paid 0 in all, and gets a share of 10.
    bob was paid 0 in all, and gets a share of 5.
    cleo was paid 0 in all, and gets a share of 0.

    Final chips: ann 60, bob 60, cleo 60.
    Game over: ann, bob, cleo share the win with 60 chips!
    """)
}
