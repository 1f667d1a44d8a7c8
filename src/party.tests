// Most of party's tests are in party/, beside the part that they test. This file has the helpers
// that those share.
import ./bank { Stake }
import ./helpers { laid_track }
import ./physics
import ./pieces { Marble, Piece }

// A person always has the same seat, and a client with that number. A computer player's seat
// depends on the table, so ask `seat_named` for it.
const people: List<Name> = ["ann", "bob", "cleo", "dan", "eve", "fay"]
const ann = 0
const bob = 1
const cleo = 2
const dan = 3

const trio: List<Name> = ["ann", "bob", "cleo"]
const solo: List<Name> = ["ann", "tin", "robo"]
const pair_and_robo: List<Name> = ["ann", "bob", "robo"]

// Seats these players in order. Any who isn't one of `people` is a computer player.
fn party_of(names: [Name]) -> Party {
  var party = Party("oak", Pace { move_time: 90s, reveal_time: 2s }), mail = List<Notice>()
  for seat, name in names {
    if people.has(name) {
      expect people[seat] == name
      party.join(edit mail, ClientId(seat), name)
    } else {
      party.seat_computer(edit mail, ClientId(ann), name)
    }
  }

  party
}

// These players' game has just started.
fn game_of(names: [Name]) -> Party {
  var party = party_of(names), mail = List<Notice>()
  party.start(edit mail, ClientId(ann))
  party
}

fn Party.seat_named(self, name: Str) -> Size {
  @seats.find_where(seat => seat.name == name) else panic("nobody has that name")
}

fn told_to(mail: [Notice], seat: Size) -> Text {
  mail.filter(notice => notice.to == ClientId(seat)).map(notice => notice.text).join("")
}

fn Party.screen(self, client: Size) -> Text {
  var mail = List<Notice>()
  @look(edit mail, ClientId(client))
  told_to(mail, client)
}

fn Party.make_any_move(edit self, edit mail: List<Notice>, seat: Size) {
  view = @game().view(seat)
  move: Move = match view.phase {
    :drafting => :pick(view.pack[0])
    :betting(marble) => :pass(marble)
    else => :place(view.hand[0])
  }

  @play(edit mail, ClientId(seat), move)
}

// Ends the step at once, and holds that against nobody.
fn Party.skip_step(edit self, edit mail: List<Notice>) {
  if not @game().takes_moves() {
    expect @advance(edit mail) == []
    return
  }

  seats = copy @seats
  @forget_stalls()
  expect @advance(edit mail) == []
  @seats = seats
}

fn Party.advance_to(edit self, phase: Phase) {
  var mail = List<Notice>()
  while @game().phase != phase { @skip_step(edit mail) }
}

// Looks at everyone's pieces, to find a spot that's `miss` places from where a marble will stop.
fn Party.spot_near_stop(self, marble: Marble, miss: Size) -> game.Spot {
  track = laid_track(@game())
  stop = physics.roll(track, marble).stop()
  place = if stop + miss <= track.size { stop + miss } else { stop - miss }
  if place > track.size { :mug } else { :piece(place) }
}

// Plays a round with bets of (seat, marble, stake, how many places it misses by), and no others.
fn Party.play_round(edit self, edit mail: List<Notice>, bets: [(Size, Marble, Stake, Size)]) {
  round = @game().view(0).round
  while @contest is not none and @game().view(0).round == round {
    phase = @game().phase
    for (seat, marble, stake, miss) in bets {
      if phase != :betting(marble) { continue }
      @play(edit mail, ClientId(seat), :bet(marble, @spot_near_stop(marble, miss), stake))
    }

    if @game().phase == phase { @skip_step(edit mail) }
  }
}

// ann stakes 70 and is paid 40, bob stakes 40 and is paid 20, and cleo never bets.
fn Party.play_busy_game(edit self, edit mail: List<Notice>) {
  @start(edit mail, ClientId(ann))
  @play_round(edit mail, [(ann, :cork, 10, 3), (ann, :glass, 10, 3), (bob, :steel, 10, 3)])
  @play_round(edit mail, [(ann, :cork, 10, 0), (ann, :glass, 10, 3), (bob, :steel, 10, 1)])
  @play_round(
    edit mail,
    Marble.all.map(marble => (ann, marble, 10, 3)) + [(bob, :cork, 10, 1), (bob, :steel, 10, 3)],
  )
}

// It's the draft of round 3, and cleo has lost all her chips. Nobody else has bet.
fn cleo_is_broke() -> Party {
  var party = game_of(trio), mail = List<Notice>()
  for _ in 0..2 {
    party.play_round(edit mail, Marble.all.map(marble => (cleo, marble, 10, 3)))
  }

  party
}

// Plays a round up to the bets on cork. Everyone takes their first piece, but `odd_one` lays their
// last.
fn built_track(decks: [List<Piece>], odd_one: Size?) -> Game {
  var built = Game(3, decks)
  while built.phase is :drafting | :building {
    built.advance(List.filled_by(3, seat => {
      if built.phase is :building and seat == odd_one { built.pieces_on_offer(seat) - 1 } else { 0 }
    }))
  }

  built
}

// The piece that a player picked or laid between two of their views, as a position in their list.
fn position_chosen(before: game.View, after: game.View) -> Size {
  position = if before.phase is :drafting {
    before.pack.find_where(piece => after.hand.has(piece))
  } else {
    before.hand.find_where(piece => not after.hand.has(piece))
  }

  position else panic("no piece was chosen")
}

test "no pack is dealt again, in a later round or in the table's next game" {
  var party = party_of(trio), mail = List<Notice>(), packs = List<List<Piece>>()
  for _ in 0..2 {
    party.start(edit mail, ClientId(ann))
    while party.contest is not none {
      for seat in 0..3 {
        view = party.game().view(seat)
        if view.phase is :drafting and view.hand.is_empty() { packs.push(view.pack) }
      }

      party.skip_step(edit mail)
    }
  }

  expect packs.size == 18 and Set.of(packs).size == 18
}
