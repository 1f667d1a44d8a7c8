// The players at one table, and the pace of their game. Its methods add what each of them should be
// told to `mail`.
import codec
import rate_limit { Bucket, BucketLimit }
import sha256
import ./bank { Gift, GiftSize }
import ./command { Name }
import ./computer
import ./game { Game, Move, Phase, PlayerCount }
import ./shuffle { shuffled_deck }
import ./wording/phrases
import ./wording/story

part party/seating    // sitting down and getting up
part party/keys       // taking a seat again
part party/playing    // a player's look, move or gift
part party/steps      // how a game gets from one step to the next, and how it ends
part party/clock      // deadlines
part party/stalls     // the count of waits, which can cost a person their seat
part party/computers  // the computer players' moves
part party_rules      // the terms that the claims use

pub type ClientId = distinct Int

pub data Notice { to: ClientId, text: Text }

pub type Refusal =
  | table_full
  | name_taken
  | no_such_name
  | not_a_computer
  | too_few_players
  | game_under_way
  | game_under_way_with_advice  // for a join, which may have been meant as a rejoin
  | no_game
  | wrong_key
  | too_soon

// `client` is none if the player has left during a game. Whoever knows `key` can take the seat.
// `has_stalled` is set if they've kept others waiting in this game, and not moved or rejoined
// since.
data Person { key: Text, client: ClientId?, rejoins: Bucket, has_stalled: Bool = false }

type Occupant = person(Person) | computer

data Seat { name: Name, occupant: Occupant }

fn Seat.is_computer(self) -> Bool { @occupant is :computer }

fn Seat.client(self) -> ClientId? {
  if @occupant is :person(person) { person.client } else { none }
}

fn Seat.key(self) -> Str? {
  if @occupant is :person(person) { person.key } else { none }
}

fn Seat.person(self) -> edit Person {
  if edit @occupant is :person(person) { person } else { panic("a computer player has that seat") }
}

// At `deadline`, the game moves on by itself, or ends if nobody is there.
data Contest { game: Game, deadline: MonotonicTime }

// How the table's last game ended, and the keys of the people who played in it.
data Ending { text: Text, keys: List<Text> }

pub type Party {
  table_name: Name,
  pace: Pace,
  joins: Bucket,
  seats: List<Seat> = [],
  contest: Contest? = none,
  ending: Ending? = none,
}
  claim @seats.size <= game.max_players
  claim if @contest is some(contest) {
    contest.game.size == @seats.size
      and not contest.game.is_last_settlement()
      and not contest.game.is_over()
  }

  // A computer player has always made its move by the time that anyone could wait for it.
  claim if @contest is some(contest) { awaits_no_computer(@seats, contest.game) }

  // No game moves on while there's no person at its table. Nor is one played to its end, since
  // `advance` requires a person too.
  claim every method {
    if not has_anyone(self) { is_paused(old self, self) }
  }

  // During a game, only `rejoin` puts anyone in a seat, and no key changes.
  claim every method except [rejoin] { keeps_seats(old self, self) }

  // Only time running out counts against a player, and only their move or rejoin, or a new game,
  // starts the count afresh.
  claim every method except [keep_time, advance, count_stalls, forget_stalls, play, rejoin] {
    keeps_stalls(old self, self)
  }

  // Nothing that anyone does buys more time for a step, or takes any away.
  claim every method except [set_deadline, begin_step] { keeps_deadline(old self, self) }

pub fn Party.new(table_name: Name, pace: Pace) -> Party {
  Party { table_name, pace, joins: no_arrivals() }
}

pub fn Party.start(edit self, edit mail: List<Notice>, client: ClientId) {
  // Each round's deck comes from a shuffle of its own.
  claim before Game.new(_, decks) {
    shuffled_deck.calls.size == decks.size
      and every at, deck in decks { shuffled_deck.calls[at].result == deck }
  }

  claim if succeeds {
    @ending is none and every seat in @seats { not has_stalled(seat) }
  }

  if @contest is not none { fail Refusal.game_under_way }
  size = PlayerCount.of(@seats.size) else fail Refusal.too_few_players

  @ending = none
  @forget_stalls()

  starter = @seats[@seat_of(client)].name
  @tell_all(edit mail, phrases.starts_game(starter, @pace.move_time))
  @tell_all(edit mail, story.last_pot_rule)
  @tell_each(edit mail, at => @key_reminder(at))
  @begin_step(edit mail, Game(size, List.filled_by(size, _ => shuffled_deck())))
}

// Computer players don't keep a table going.
pub fn Party.is_finished(self) -> Bool { @contest is none and @is_deserted() }

fn Party.is_deserted(self) -> Bool {
  claim result == not has_anyone(self)

  @seats.all(seat => seat.client() is none)
}

fn Party.game(self) -> read Game { (@contest else panic("no game is under way")).game }

fn Party.names(self) -> List<Text> { @seats.map(seat => Text(seat.name)) }

fn Party.seat_of(self, client: ClientId) -> Size {
  claim result < @seats.size and @seats[result].client() == client

  @seats.find_where(seat => seat.client() == client) else panic("the client isn't at this table")
}

fn Party.tell_each(self, edit mail: List<Notice>, text_for: fn(Size) -> Text) {
  for at, seat in @seats {
    if seat.client() is some(client) { mail.push(Notice { to: client, text: text_for(at) }) }
  }
}

fn Party.tell_all(self, edit mail: List<Notice>, text: Str) { @tell_each(edit mail, _ => text) }
