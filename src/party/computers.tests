import clock { FakeRandom }
import ../helpers { end_step }
import ../pieces { Piece }

test "with the same draws, robo bets the same whatever ann or tin has laid and sealed" (seed: u32) {
  party = game_of(solo)
  (tin, robo) = (party.seat_named("tin"), party.seat_named("robo"))
  decks = List.filled_by(3, _ => shuffled_deck())
  var worlds = [built_track(decks, none), built_track(decks, ann), built_track(decks, tin)]
  for at, edit world in worlds {
    world.play(ann, :bet(:cork, :piece(2 + 4 * at), 1 + 4 * at))
    with Random = FakeRandom { seed } { party.move_computers(edit world) }
  }

  expect worlds[1].view(ann).track != worlds[0].view(ann).track
  expect worlds[2].view(tin).track != worlds[0].view(tin).track
  bets = worlds.map(world => world.view(robo).sealed_bet)
  expect bets[0] is not none and bets[1] == bets[0] and bets[2] == bets[0]
}

// As for a player who has gone, every try starts from a copy of one table.
test "a computer player's pieces are equally likely, and nothing at the table foretells them" {
  var party = game_of(solo), mail = List<Notice>()
  for on_offer in [5, 4, 3, 2, 5, 4, 3, 2] {
    var unmoved = copy party.game()
    end_step(edit unmoved)
    before = ["tin", "robo"].map(name => unmoved.view(party.seat_named(name)))

    var counts = Map<List<Size>, Int>()
    for _ in 0..50 * on_offer * on_offer {
      var trial = copy party
      mail.clear()
      trial.make_any_move(edit mail, ann)
      counts.increment(before.map(view => position_chosen(view, trial.game().view(view.seat))))
    }

    expect counts.size == on_offer * on_offer
    expect counts.all((_, count) => 15 < count < 100)
    party.make_any_move(edit mail, ann)
  }
}

test "until the reveal, a person is told the same whichever pieces the computer players lay" {
  var party = game_of(solo), mail = List<Notice>()
  robo = party.seat_named("robo")
  for _ in 0..3 { party.make_any_move(edit mail, ann) }

  // These moves cover the last pick, whose pack isn't passed on, and end with the bets on cork
  // sealed.
  var told = Set<Text>(), tracks = Set<List<Piece>>()
  for _ in 0..20 {
    var trial = copy party
    mail.clear()
    for _ in 0..6 {
      trial.make_any_move(edit mail, ann)
      trial.look(edit mail, ClientId(ann))
    }

    expect trial.game().view(robo).sealed_bet is not none
    told.add(told_to(mail, ann))
    tracks.add(trial.game().view(robo).track.filter_map(slot => slot.piece))
  }

  expect told.size == 1 and tracks.size > 1
}

test "no computer player takes over for a person who has gone, and each stays when a game ends" {
  var party = party_of(trio), mail = List<Notice>()
  party.seat_computer(edit mail, ClientId(bob), "robo")
  party.start(edit mail, ClientId(ann))
  party.leave(edit mail, ClientId(bob))
  if each(false, true) { party.call_off(edit mail) }
  while party.contest is not none { party.skip_step(edit mail) }

  told = told_to(mail, ann)
  expect not told.contains("bob bet")
  expect told.ends_with("At the table: ann, cleo, robo (computer). Anyone may type start.\n")
}
