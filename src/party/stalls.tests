import clock { FakeRandom }
import random
import tasks

// Only these seats move before time runs out. Returns those who have to leave.
fn Party.time_out(edit self, movers: [Size]) -> List<Int> {
  var mail = List<Notice>()
  for seat in movers { @make_any_move(edit mail, seat) }
  _ = tasks.sleep(90s)
  @keep_time(edit mail).map(client => Int(client))
}

test "two players who never move both leave as the second pick ends" {
  var party = game_of(trio), mail = List<Notice>()
  expect party.time_out([ann]) == []
  expect party.time_out([ann]) == [bob, cleo]
  expect party.awaited_names() == ["ann"]
}

test "a move or a rejoin starts the count afresh, and a look doesn't" {
  var party = game_of(pair_and_robo), mail = List<Notice>()
  expect party.time_out([ann]) == []
  for seat in [ann, bob] { party.make_any_move(edit mail, seat) }
  expect party.time_out([ann]) == []
  party.look(edit mail, ClientId(bob))
  expect party.time_out([ann]) == [bob]

  _ = party.rejoin(edit mail, ClientId(bob), party.seats[bob].person().key)
  expect party.time_out([ann]) == []
  expect party.time_out([ann]) == [bob]
}

test "the count lasts from one round to the next, and a gift doesn't change it" {
  var party = game_of(pair_and_robo), mail = List<Notice>()
  party.advance_to(:betting(:steel))
  expect party.time_out([ann]) == []
  while party.game().phase is not :drafting { expect party.time_out([]) == [] }
  expect party.time_out([ann]) == [bob]

  party = cleo_is_broke()
  expect party.time_out([ann]) == []
  party.give(edit mail, ClientId(bob), "cleo", 5)
  expect party.time_out([ann]) == [bob, cleo]
}

test "each game starts the count afresh" {
  var party = game_of(pair_and_robo), mail = List<Notice>()
  expect party.time_out([ann]) == []
  while party.contest is not none { expect party.time_out([]) == [] }
  party.start(edit mail, ClientId(ann))
  expect party.time_out([ann]) == []
  expect party.time_out([ann]) == [bob]
}

test "a step that everyone misses neither adds to the count nor starts it afresh" {
  var party = game_of(pair_and_robo)
  expect party.time_out([ann]) == []
  expect party.time_out([]) == []
  expect party.time_out([ann]) == [bob]
}

test "if no person ever moves, all keep their seats to the game's end" {
  var party = each(game_of(solo), game_of(pair_and_robo))
  before = party.names()
  while party.contest is not none { expect party.time_out([]) == [] }
  expect party.names() == before
}

// What one of three people does next, or else what happens at their table.
type Event = moves | fidgets | leaves | rejoins | time_runs_out | game_ends

const events: List<Event> = List.filled(8, Event.moves)
  + List.filled(6, Event.time_runs_out)
  + [:fidgets, :fidgets, :leaves, :rejoins, :rejoins]

// Does all that a player can without making a move.
fn Party.fidget(edit self, edit mail: List<Notice>, client: ClientId) {
  @look(edit mail, client)
  expect @play(edit mail, client, :bet(:cork, :piece(1), 1)) fails
  @give(edit mail, client, "robo", 1) catch _ {}
}

// Plays out the game with no waiting, and starts another with a seat for each of the three.
fn Party.start_afresh(edit self, edit mail: List<Notice>) {
  for who in [ann, bob, cleo] {
    key = @seats[who].person().key
    if @seats[who].client() is none { _ = @rejoin(edit mail, ClientId(who), key) }
  }

  while @contest is not none { @skip_step(edit mail) }
  @start(edit mail, ClientId(ann))
}

// The test keeps its own count, by README.md's rule, of the waits that each person has caused.
test "a person loses their seat just when they've kept another waiting twice" (seed: u32)
    with Random = FakeRandom { seed } {
  var rng = random.new(seed), party = game_of(["ann", "bob", "cleo", "robo"]), mail = List<Notice>()

  seats = [ann, bob, cleo]
  var is_there = [true; 3], waits = [0; 3]
  for _ in 0..100 {
    (who, game_now) = (rng.below(3), copy party.game())
    is_ending = game_now.view(ann).round == 3 or rng.chance(0.02)
    match if is_ending { Event.game_ends } else { events[rng.below(events.size)] } {
      :moves if is_there[who] and game_now.awaits(who) => {
        party.make_any_move(edit mail, who)
        waits[who] = 0
      }
      :fidgets if is_there[who] => party.fidget(edit mail, ClientId(who))
      :leaves if is_there[who] => {
        party.leave(edit mail, ClientId(who))
        is_there[who] = false
      }
      :rejoins => {
        _ = tasks.sleep(1s)
        _ = party.rejoin(edit mail, ClientId(who), party.seats[who].person().key)
        is_there[who] = true
        waits[who] = 0
      }
      :time_runs_out if is_there.has(true) => {
        _ = tasks.sleep(90s)
        _ = party.keep_time(edit mail)
        if seats.any(other => is_there[other] and not game_now.awaits(other)) {
          for late in seats.filter(other => is_there[other] and game_now.awaits(other)) {
            waits[late] += 1
            is_there[late] = waits[late] < 2
          }
        }
      }
      :game_ends => {
        party.start_afresh(edit mail)
        is_there = [true; 3]
        waits = [0; 3]
      }
      else => {}
    }

    expect seats.map(seat => party.seats[seat].client() is not none) == is_there[..]
    mail.clear()
  }
}
