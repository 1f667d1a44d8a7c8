// The players at one table, and the pace of their game. Its methods add what each of them should be
// told to `mail`.
import codec
import rate_limit { Bucket, BucketLimit }
import sha256
import ./bank { Gift, GiftSize }
import ./command { Name }
import ./computer
import ./game { Game, Move, Phase, PlayerCount }
import ./shuffle { shuffled_deck }
import ./story

part party/steps      // how a game gets from one step to the next, and how it ends
part party/clock      // deadlines
part party/stalls     // the count of waits, which can cost a person their seat
part party/computers  // the computer players' moves
part party_rules      // the terms that the claims use

// Everyone is told of each arrival, so a flood of them could fill the others' outboxes and cut them
// off. A table has this limit on joining, which counts computer players too. Each seat has its own
// on rejoining, so that nobody can use up another player's.
const arrival_limit = BucketLimit { n: 1, per: 1s, burst: 20 }

pub type ClientId = distinct Int

pub data Notice { to: ClientId, text: Text }

pub type Refusal =
  | table_full
  | name_taken
  | no_such_name
  | not_a_computer
  | too_few_players
  | game_under_way
  | table_closed
  | no_game
  | wrong_key
  | too_soon

// `client` is none if the player has left during a game. Whoever knows `key` can take the seat.
// `has_stalled` is set if they've kept others waiting in this game, and not moved or rejoined
// since.
data Person { key: Text, client: ClientId?, rejoins: Bucket, has_stalled: Bool = false }

type Occupant = person(Person) | computer

data Seat { name: Name, occupant: Occupant }

fn Seat.is_computer(self) -> Bool { @occupant is :computer }

fn Seat.label(self) -> Text {
  if @is_computer() { "{@name} (computer)" } else { @name }
}

fn Seat.client(self) -> ClientId? {
  if @occupant is :person(person) { person.client } else { none }
}

fn Seat.key(self) -> Str? {
  if @occupant is :person(person) { person.key } else { none }
}

fn Seat.person(self) -> edit Person {
  if edit @occupant is :person(person) { person } else { panic("a computer player has that seat") }
}

// At `deadline`, the game moves on by itself, or ends if nobody is there.
data Contest { game: Game, deadline: MonotonicTime }

// How the table's last game ended, and the keys of the people who played in it.
data Ending { text: Text, keys: List<Text> }

pub type Party {
  table_name: Name,
  pace: Pace,
  joins: Bucket,
  seats: List<Seat> = [],
  contest: Contest? = none,
  ending: Ending? = none,
}
  claim @seats.size <= game.max_players
  claim if @contest is some(contest) {
    contest.game.size == @seats.size
      and not contest.game.is_last_settlement()
      and not contest.game.is_over()
  }

  // A computer player has always made its move by the time that anyone could wait for it.
  claim if @contest is some(contest) { awaits_no_computer(@seats, contest.game) }

  // No game moves on while there's no person at its table. Nor is one played to its end, since
  // `advance` requires a person too.
  claim every method {
    if not has_anyone(self) { is_paused(old self, self) }
  }

  // During a game, only `rejoin` puts anyone in a seat, and no key changes.
  claim every method except [rejoin] { keeps_seats(old self, self) }

  // Only time running out counts against a player, and only their move or rejoin, or a new game,
  // starts the count afresh.
  claim every method except [keep_time, advance, count_stalls, forget_stalls, play, rejoin] {
    keeps_stalls(old self, self)
  }

  // Nothing that anyone does buys more time for a step, or takes any away.
  claim every method except [set_deadline, begin_step] { keeps_deadline(old self, self) }

pub fn Party.new(table_name: Name, pace: Pace) -> Party {
  Party { table_name, pace, joins: no_arrivals() }
}

fn no_arrivals() -> Bucket { Bucket.full(arrival_limit, Clock.monotonic()) }

fn count_arrival(edit arrivals: Bucket) {
  if arrivals.try_take(arrival_limit, Clock.monotonic()) is :wait(_) { fail Refusal.too_soon }
}

// Computer players don't keep a table going.
pub fn Party.is_finished(self) -> Bool { @contest is none and @is_deserted() }

fn Party.is_deserted(self) -> Bool {
  claim result == not has_anyone(self)

  @seats.all(seat => seat.client() is none)
}

fn Party.names(self) -> List<Text> { @seats.map(seat => Text(seat.name)) }

fn Party.seat_of(self, client: ClientId) -> Size {
  claim result < @seats.size and @seats[result].client() == client

  @seats.find_where(seat => seat.client() == client) else panic("the client isn't at this table")
}

fn Party.seat_with_key(self, key: Str) -> Size? {
  @seats.find_where(seat => seat.key() is some(own) and sha256.constant_time_eq(own, key))
}

fn Party.tell_each(self, edit mail: List<Notice>, text_for: fn(Size) -> Text) {
  for at, seat in @seats {
    if seat.client() is some(client) { mail.push(Notice { to: client, text: text_for(at) }) }
  }
}

fn Party.tell_all(self, edit mail: List<Notice>, text: Str) { @tell_each(edit mail, _ => text) }

fn Party.rejoin_line(self, at: Size) -> Text { "rejoin {@table_name} {@seats[at].person().key}\n" }

fn Party.key_reminder(self, at: Size) -> Text { "If you're cut off, type: {@rejoin_line(at)}" }

fn Party.roll_call(self) -> Text {
  advice = if @seats.size < game.min_players {
    "A game needs {game.min_players} players. Type bot NAME to add a computer player."
  } else {
    "Anyone may type start."
  }

  "At the table: {@seats.map(seat => seat.label()).join(", ")}. {advice}\n"
}

pub fn Party.join(edit self, edit mail: List<Notice>, client: ClientId, name: Name) {
  // A seat's key is 16 bytes that were drawn for it alone, and no other person's seat changes.
  claim if succeeds {
    @seats.size > 0
      and has_made_room(old @seats, @seats[..@seats.size - 1])
      and @seats[@seats.size - 1].client() == client
      and any Random.bytes(count) returned drawn {
        count == 16 and @seats[@seats.size - 1].key() == codec.hex(drawn)
      }
  }

  claim if fails { identical(@seats, old @seats) }

  if @contest is not none { fail Refusal.table_closed }
  giving_way = @seat_to_give_up()
  @admit(name)

  var news = "{name} sits down."
  if giving_way is some(at) {
    news = "The computer player {@seats.remove(at).name} gets up, and {news}"
  }

  person = Person { key: codec.hex(Random.bytes(16)), client, rejoins: no_arrivals() }
  @seats.push(Seat { name, occupant: :person(person) })
  @tell_all(edit mail, "{news} {@roll_call()}")
}

// People come first, so at a full table this is the computer player that was seated last. Seats are
// in the order that they were taken.
fn Party.seat_to_give_up(self) -> Size? {
  if @seats.size < game.max_players { return none }
  some(@seats.find_last_where(seat => seat.is_computer()) else fail Refusal.table_full)
}

pub fn Party.seat_computer(edit self, edit mail: List<Notice>, client: ClientId, name: Name) {
  if @contest is not none { fail Refusal.game_under_way }
  if @seats.size == game.max_players { fail Refusal.table_full }
  @admit(name)

  host = @seats[@seat_of(client)].name
  @seats.push(Seat { name, occupant: :computer })
  @tell_all(edit mail, "{host} seats the computer player {name}. {@roll_call()}")
}

// Counts a newcomer's arrival, or refuses them.
fn Party.admit(edit self, name: Name) {
  if @seats.any(seat => seat.name == name) { fail Refusal.name_taken }
  count_arrival(edit @joins)
}

pub fn Party.dismiss(edit self, edit mail: List<Notice>, client: ClientId, name: Name) {
  claim if succeeds {
    any at, seat in old @seats {
      seat.name == name and seat.is_computer() and identical(@seats[..], (old @seats).without(at))
    }
  } else {
    identical(@seats, old @seats)
  }

  if @contest is not none { fail Refusal.game_under_way }
  at = @seats.find_where(seat => seat.name == name) else fail Refusal.no_such_name
  if not @seats[at].is_computer() { fail Refusal.not_a_computer }

  host = @seats[@seat_of(client)].name
  @seats.remove(at)
  @tell_all(edit mail, "{host} dismisses the computer player {name}. {@roll_call()}")
}

pub fn Party.leave(edit self, edit mail: List<Notice>, client: ClientId) {
  claim not is_held_up(self)
  claim waits_for_others(old self, self, client)

  at = @seat_of(client)
  if @contest is none {
    seat = @seats.remove(at)
    return @tell_all(edit mail, "{seat.name} leaves. {@roll_call()}")
  }

  @vacate(edit mail, at)
  if @is_deserted() { @set_deadline(time_to_come_back) } else { @advance_if_all_moved(edit mail) }
}

fn Party.vacate(edit self, edit mail: List<Notice>, at: Size) {
  client = @seats[at].person().client.take() else panic("nobody is in that seat")
  mail.push(Notice { to: client, text: "To come back, type: {@rejoin_line(at)}" })
  @tell_all(edit mail, "{@seats[at].name} has gone, and the game carries on.\n")
}

// Returns the client that had the seat until now, since a dead connection can take minutes to
// notice, and its player shouldn't have to wait for that.
pub fn Party.rejoin(edit self, edit mail: List<Notice>, client: ClientId, key: Str) -> ClientId? {
  // It takes a seat's whole key to get that seat, and no other changes hands.
  claim if not (old @seats).any(seat => seat.key() == key) { fails :wrong_key }
  claim if succeeds { is_taken_by_key(old self, self, client, key) }
  claim if succeeds { not is_held_up(self) }
  claim waits_for_others(old self, self, client)
  claim if succeeds {
    is_counted_afresh(old self, self, client)
  } else {
    keeps_stalls(old self, self)
  }

  at = @seat_with_key(key) else fail Refusal.wrong_key
  count_arrival(edit @seats[at].person().rejoins)

  if @is_deserted() { @set_deadline(@pace.time_for(@game().phase)) }
  displaced = replace(edit @seats[at].person().client, client)
  @seats[at].person().has_stalled = false
  @tell_all(edit mail, "{@seats[at].name} is back.\n")
  @look(edit mail, client)

  // Coming back makes no move, and leaves everyone else where they were.
  prove is_taken_by_key(old self, self, client, key)

  // If the game was deserted, this player may have moved already, and has nobody to wait for.
  if @contest is not none { @advance_if_all_moved(edit mail) }
  displaced
}

// What to tell someone whose key is from the last game, if their seat has been given up.
pub fn Party.news_for_former_player(self, key: Str) -> Text? {
  claim (result is not none)
    == (@ending is some(last) and last.keys.has(key) and not @seats.any(seat => seat.key() == key))

  ending = try @ending
  if not ending.keys.any(own => sha256.constant_time_eq(own, key)) { return none }
  if @seat_with_key(key) is not none { return none }
  "{ending.text}Your seat was given up. To sit down, type join {@table_name} NAME.\n"
}

pub fn Party.look(self, edit mail: List<Notice>, client: ClientId) {
  // It only tells the client, and only their own key, what's in the view from their seat and who is
  // waited for.
  claim mail.size == (old mail).size + 1
    and mail[..mail.size - 1] == old mail
    and mail[mail.size - 1].to == client
  claim if @contest is some(contest) {
    any at, seat in @seats {
      seat.client() == client
        and mail[mail.size - 1].text
          == @key_reminder(at) + story.overview(contest.game.view(at), @names(), @awaited_names())
    }
  }

  text = if @contest is some(contest) {
    at = @seat_of(client)
    @key_reminder(at) + story.overview(contest.game.view(at), @names(), @awaited_names())
  } else if @ending is some(ending) {
    ending.text + @roll_call()
  } else {
    @roll_call()
  }

  mail.push(Notice { to: client, text })
}

pub fn Party.start(edit self, edit mail: List<Notice>, client: ClientId) {
  // Each round's deck comes from a shuffle of its own.
  claim before Game.new(_, decks) {
    shuffled_deck.calls.size == decks.size
      and every at, deck in decks { shuffled_deck.calls[at].result == deck }
  }

  claim if succeeds {
    @ending is none and every seat in @seats { not has_stalled(seat) }
  }

  if @contest is not none { fail Refusal.game_under_way }
  size = PlayerCount.of(@seats.size) else fail Refusal.too_few_players

  @ending = none
  @forget_stalls()

  starter = @seats[@seat_of(client)].name
  @tell_all(edit mail, "{starter} starts the game. You have {@pace.move_time} for each move.\n")
  @tell_all(edit mail, story.last_pot_rule)
  @tell_each(edit mail, at => @key_reminder(at))
  @begin_step(edit mail, Game(size, List.filled_by(size, _ => shuffled_deck())))
}

pub fn Party.play(edit self, edit mail: List<Notice>, client: ClientId, move: Move) {
  // The others are told nothing of a move, only the news in their own views if it ends the step.
  claim if fails {
    mail == old mail
  } else {
    sent = (old mail).size
    mail.size > sent
      and mail[..sent] == old mail
      and mail[sent].to == client
      and if has_moved_on(old self, self) {
        is_news(self, mail[sent + 1..])
      } else {
        mail.size == sent + 1
      }
  }

  // The move is made as it was given, and for the seat that the client is in. Any other is a
  // computer player's own, in the next step.
  claim before Game.play(played, seat, made) {
    if (old @seats).get(seat)?.is_computer() == true {
      last computer.choose(view, _) returned chosen and view == played.view(seat) and made == chosen
    } else {
      (old @seats).get(seat)?.client() == client and made == move
    }
  }

  claim if succeeds { not is_held_up(self) }
  claim waits_for_others(old self, self, client)
  claim if succeeds { is_counted_afresh(old self, self, client) } else { identical(self, old self) }

  seat = @seat_of(client)
  edit contest = @contest else fail Refusal.no_game
  contest.game.play(seat, move)
  @seats[seat].person().has_stalled = false

  awaited = @awaited_names()
  waiting = if awaited.is_empty() { "" } else { " Waiting for {awaited.join(", ")}." }
  mail.push(Notice { to: client, text: "{story.confirmation(move)}{waiting}\n" })
  @advance_if_all_moved(edit mail)
}

pub fn Party.give(
  edit self,
  edit mail: List<Notice>,
  client: ClientId,
  name: Name,
  chips: GiftSize,
) {
  claim if fails { identical(self, old self) and mail == old mail }

  // The gift is made as it was named, and from the seat that the client is in.
  claim before Game.give(_, made) { is_named_by(old self, made, client, name, chips) }
  claim if succeeds {
    any Game.give(_, made) returned _ {
      is_after_gift(old self, self, made)
        and (old mail).is_prefix_of(mail)
        and is_gift_news(self, mail[(old mail).size..], made)
    }
  }

  giver = @seat_of(client)
  edit contest = @contest else fail Refusal.no_game
  receiver = @seats.find_where(seat => seat.name == name) else fail Refusal.no_such_name
  gift = Gift { giver, receiver, chips }
  contest.game.give(gift)

  names = @names()
  @tell_each(edit mail, seat => story.gift_news(@game().view(seat), names, gift))
}

fn Party.game(self) -> read Game { (@contest else panic("no game is under way")).game }
