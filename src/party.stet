// The players at one table, and the pace of their game. Its methods add what each of them should be
// told to `mail`.
import codec
import rate_limit { Bucket, BucketLimit }
import sha256
import ./bank { Gift, GiftSize }
import ./command { Name }
import ./computer
import ./game { Game, Move, Phase, PlayerCount }
import ./pieces { Piece }
import ./story

part party_rules

const time_to_come_back = 5m

// Everyone is told of each arrival, so a flood of them could fill the others' outboxes and cut them
// off. A table has this limit on joining, which counts computer players too. Each seat has its own
// on rejoining, so that nobody can use up another player's.
const arrival_limit = BucketLimit { n: 1, per: 1s, burst: 20 }

pub type ClientId = distinct Int

pub data Notice { to: ClientId, text: Text }

pub data Pace { move_time: Duration, reveal_time: Duration }

fn Pace.time_for(self, phase: Phase) -> Duration {
  match phase {
    :drafting | :building | :betting(_) => @move_time
    :rolling(_) => @reveal_time
    :settled(_) => @reveal_time * 4
    :over(_) => 0s
  }
}

// From one of a player's moves to their next: two steps, and between them the chute, 12 pieces and
// the scores.
fn Pace.longest_gap(self) -> Duration { @move_time * 2 + @reveal_time * (1 + 12 + 4) }

pub type Refusal =
  | table_full
  | name_taken
  | no_such_name
  | not_a_computer
  | too_few_players
  | game_under_way
  | table_closed
  | no_game
  | wrong_key
  | too_soon

// `client` is none if the player has left during a game. Whoever knows `key` can take the seat.
// `has_stalled` is set if they've kept others waiting in this game, and not moved or rejoined
// since.
data Person { key: Text, client: ClientId?, rejoins: Bucket, has_stalled: Bool = false }

type Occupant = person(Person) | computer

data Seat { name: Name, occupant: Occupant }

fn Seat.is_computer(self) -> Bool { @occupant is :computer }

fn Seat.label(self) -> Text {
  if @is_computer() { "{@name} (computer)" } else { @name }
}

fn Seat.client(self) -> ClientId? {
  if @occupant is :person(person) { person.client } else { none }
}

fn Seat.key(self) -> Str? {
  if @occupant is :person(person) { person.key } else { none }
}

fn Seat.person(self) -> edit Person {
  if edit @occupant is :person(person) { person } else { panic("a computer player has that seat") }
}

// At `deadline`, the game moves on by itself, or ends if nobody is there.
data Contest { game: Game, deadline: MonotonicTime }

// How the table's last game ended, and the keys of the people who played in it.
data Ending { text: Text, keys: List<Text> }

pub type Party {
  table_name: Name,
  pace: Pace,
  joins: Bucket,
  seats: List<Seat> = [],
  contest: Contest? = none,
  ending: Ending? = none,
}
  claim @seats.size <= game.max_players
  claim if @contest is some(contest) {
    contest.game.size == @seats.size
      and not contest.game.is_last_settlement()
      and not contest.game.is_over()
  }

  // A computer player has always made its move by the time that anyone could wait for it.
  claim if @contest is some(contest) { awaits_no_computer(@seats, contest.game) }

  // No game moves on while there's no person at its table. Nor is one played to its end, since
  // `advance` requires a person too.
  claim every method {
    if not has_anyone(self) { is_paused(old self, self) }
  }

  // During a game, only `rejoin` puts anyone in a seat, and no key changes.
  claim every method except [rejoin] { keeps_seats(old self, self) }

  // Only time running out counts against a player, and only their move or rejoin, or a new game,
  // starts the count afresh.
  claim every method except [keep_time, advance, count_stalls, forget_stalls, play, rejoin] {
    keeps_stalls(old self, self)
  }

  // Nothing that anyone does buys more time for a step, or takes any away.
  claim every method except [set_deadline, begin_step] { keeps_deadline(old self, self) }

pub fn Party.new(table_name: Name, pace: Pace) -> Party {
  Party { table_name, pace, joins: no_arrivals() }
}

fn no_arrivals() -> Bucket { Bucket.full(arrival_limit, Clock.monotonic()) }

fn count_arrival(edit arrivals: Bucket) {
  if arrivals.try_take(arrival_limit, Clock.monotonic()) is :wait(_) { fail Refusal.too_soon }
}

// Computer players don't keep a table going.
pub fn Party.is_finished(self) -> Bool { @contest is none and @is_deserted() }

fn Party.is_deserted(self) -> Bool {
  claim result == not has_anyone(self)

  @seats.all(seat => seat.client() is none)
}

// When a deserted game will be given up. It's none if anyone is there.
pub fn Party.kept_until(self) -> MonotonicTime? {
  claim if has_anyone(self) { result is none }

  if @is_deserted() { @contest?.deadline } else { none }
}

// How long a player who misses no move might type nothing.
pub fn Party.expected_silence(self) -> Duration {
  if @contest is none { 0s } else { @pace.longest_gap() }
}

fn Party.names(self) -> List<Text> { @seats.map(seat => Text(seat.name)) }

fn Party.seat_of(self, client: ClientId) -> Size {
  claim result < @seats.size and @seats[result].client() == client

  @seats.find_where(seat => seat.client() == client) else panic("the client isn't at this table")
}

fn Party.seat_with_key(self, key: Str) -> Size? {
  @seats.find_where(seat => seat.key() is some(own) and sha256.constant_time_eq(own, key))
}

fn Party.tell_each(self, edit mail: List<Notice>, text_for: fn(Size) -> Text) {
  for at, seat in @seats {
    if seat.client() is some(client) { mail.push(Notice { to: client, text: text_for(at) }) }
  }
}

fn Party.tell_all(self, edit mail: List<Notice>, text: Str) { @tell_each(edit mail, _ => text) }

fn Party.rejoin_line(self, at: Size) -> Text { "rejoin {@table_name} {@seats[at].person().key}\n" }

fn Party.key_reminder(self, at: Size) -> Text { "If you're cut off, type: {@rejoin_line(at)}" }

fn Party.roll_call(self) -> Text {
  advice = if @seats.size < game.min_players {
    "A game needs {game.min_players} players. Type bot NAME to add a computer player."
  } else {
    "Anyone may type start."
  }

  "At the table: {@seats.map(seat => seat.label()).join(", ")}. {advice}\n"
}

pub fn Party.join(edit self, edit mail: List<Notice>, client: ClientId, name: Name) {
  // A seat's key is 16 bytes that were drawn for it alone, and no other person's seat changes.
  claim if succeeds {
    @seats.size > 0
      and has_made_room(old @seats, @seats[..@seats.size - 1])
      and @seats[@seats.size - 1].client() == client
      and any Random.bytes(count) returned drawn {
        count == 16 and @seats[@seats.size - 1].key() == codec.hex(drawn)
      }
  }

  claim if fails { identical(@seats, old @seats) }

  if @contest is not none { fail Refusal.table_closed }
  giving_way = @seat_to_give_up()
  @admit(name)

  var news = "{name} sits down."
  if giving_way is some(at) {
    news = "The computer player {@seats.remove(at).name} gets up, and {news}"
  }

  person = Person { key: codec.hex(Random.bytes(16)), client, rejoins: no_arrivals() }
  @seats.push(Seat { name, occupant: :person(person) })
  @tell_all(edit mail, "{news} {@roll_call()}")
}

// People come first, so at a full table this is the computer player that was seated last. Seats are
// in the order that they were taken.
fn Party.seat_to_give_up(self) -> Size? {
  if @seats.size < game.max_players { return none }
  some(@seats.find_last_where(seat => seat.is_computer()) else fail Refusal.table_full)
}

pub fn Party.seat_computer(edit self, edit mail: List<Notice>, client: ClientId, name: Name) {
  if @contest is not none { fail Refusal.game_under_way }
  if @seats.size == game.max_players { fail Refusal.table_full }
  @admit(name)

  host = @seats[@seat_of(client)].name
  @seats.push(Seat { name, occupant: :computer })
  @tell_all(edit mail, "{host} seats the computer player {name}. {@roll_call()}")
}

// Counts a newcomer's arrival, or refuses them.
fn Party.admit(edit self, name: Name) {
  if @seats.any(seat => seat.name == name) { fail Refusal.name_taken }
  count_arrival(edit @joins)
}

pub fn Party.dismiss(edit self, edit mail: List<Notice>, client: ClientId, name: Name) {
  claim if succeeds {
    any at, seat in old @seats {
      seat.name == name and seat.is_computer() and identical(@seats[..], (old @seats).without(at))
    }
  } else {
    identical(@seats, old @seats)
  }

  if @contest is not none { fail Refusal.game_under_way }
  at = @seats.find_where(seat => seat.name == name) else fail Refusal.no_such_name
  if not @seats[at].is_computer() { fail Refusal.not_a_computer }

  host = @seats[@seat_of(client)].name
  @seats.remove(at)
  @tell_all(edit mail, "{host} dismisses the computer player {name}. {@roll_call()}")
}

pub fn Party.leave(edit self, edit mail: List<Notice>, client: ClientId) {
  claim not is_held_up(self)
  claim waits_for_others(old self, self, client)

  at = @seat_of(client)
  if @contest is none {
    seat = @seats.remove(at)
    return @tell_all(edit mail, "{seat.name} leaves. {@roll_call()}")
  }

  @vacate(edit mail, at)
  if @is_deserted() { @set_deadline(time_to_come_back) } else { @advance_if_all_moved(edit mail) }
}

fn Party.vacate(edit self, edit mail: List<Notice>, at: Size) {
  client = @seats[at].person().client.take() else panic("nobody is in that seat")
  mail.push(Notice { to: client, text: "To come back, type: {@rejoin_line(at)}" })
  @tell_all(edit mail, "{@seats[at].name} has gone, and the game carries on.\n")
}

// Returns the client that had the seat until now, since a dead connection can take minutes to
// notice, and its player shouldn't have to wait for that.
pub fn Party.rejoin(edit self, edit mail: List<Notice>, client: ClientId, key: Str) -> ClientId? {
  // It takes a seat's whole key to get that seat, and no other changes hands.
  claim if not (old @seats).any(seat => seat.key() == key) { fails :wrong_key }
  claim if succeeds { is_taken_by_key(old self, self, client, key) }
  claim if succeeds { not is_held_up(self) }
  claim waits_for_others(old self, self, client)
  claim if succeeds {
    is_counted_afresh(old self, self, client)
  } else {
    keeps_stalls(old self, self)
  }

  at = @seat_with_key(key) else fail Refusal.wrong_key
  count_arrival(edit @seats[at].person().rejoins)

  if @is_deserted() { @set_deadline(@pace.time_for(@game().phase)) }
  displaced = replace(edit @seats[at].person().client, client)
  @seats[at].person().has_stalled = false
  @tell_all(edit mail, "{@seats[at].name} is back.\n")
  @look(edit mail, client)

  // Coming back makes no move, and leaves everyone else where they were.
  prove is_taken_by_key(old self, self, client, key)

  // If the game was deserted, this player may have moved already, and has nobody to wait for.
  if @contest is not none { @advance_if_all_moved(edit mail) }
  displaced
}

// What to tell someone whose key is from the last game, if their seat has been given up.
pub fn Party.news_for_former_player(self, key: Str) -> Text? {
  claim (result is not none)
    == (@ending is some(last) and last.keys.has(key) and not @seats.any(seat => seat.key() == key))

  ending = try @ending
  if not ending.keys.any(own => sha256.constant_time_eq(own, key)) { return none }
  if @seat_with_key(key) is not none { return none }
  "{ending.text}Your seat was given up. To sit down, type join {@table_name} NAME.\n"
}

fn Party.set_deadline(edit self, from_now: Duration) {
  claim identical(@seats, old @seats)
  claim @contest is some(now) and old @contest is some(was) and identical(now.game, was.game)

  edit contest = @contest else panic("no game is under way")
  contest.deadline = Clock.monotonic() + from_now
}

pub fn Party.look(self, edit mail: List<Notice>, client: ClientId) {
  // It only tells the client, and only their own key, what's in the view from their seat and who is
  // waited for.
  claim mail.size == (old mail).size + 1
    and mail[..mail.size - 1] == old mail
    and mail[mail.size - 1].to == client
  claim if @contest is some(contest) {
    any at, seat in @seats {
      seat.client() == client
        and mail[mail.size - 1].text
          == @key_reminder(at) + story.overview(contest.game.view(at), @names(), @awaited_names())
    }
  }

  text = if @contest is some(contest) {
    at = @seat_of(client)
    @key_reminder(at) + story.overview(contest.game.view(at), @names(), @awaited_names())
  } else if @ending is some(ending) {
    ending.text + @roll_call()
  } else {
    @roll_call()
  }

  mail.push(Notice { to: client, text })
}

// This doesn't use a seeded generator, since players could work out its later shuffles.
fn shuffled_deck() -> List<Piece> {
  claim is_permutation(result, Piece.all)

  // There are as many ways for the draws to go as there are orders for the deck.
  claim Random.below.calls.map(call => call.args.n) == range_list(2, Piece.all.size + 1)

  var deck = copy Piece.all[..]
  for at in 1..deck.size { deck.swap(at, Random.below(at + 1)) }
  deck
}

pub fn Party.start(edit self, edit mail: List<Notice>, client: ClientId) {
  // Each round's deck comes from a shuffle of its own.
  claim before Game.new(_, decks) {
    shuffled_deck.calls.size == decks.size
      and every at, deck in decks { shuffled_deck.calls[at].result == deck }
  }

  claim if succeeds {
    @ending is none and every seat in @seats { not has_stalled(seat) }
  }

  if @contest is not none { fail Refusal.game_under_way }
  size = PlayerCount.of(@seats.size) else fail Refusal.too_few_players

  @ending = none
  @forget_stalls()

  starter = @seats[@seat_of(client)].name
  @tell_all(edit mail, "{starter} starts the game. You have {@pace.move_time} for each move.\n")
  @tell_all(edit mail, story.last_pot_rule)
  @tell_each(edit mail, at => @key_reminder(at))
  @begin_step(edit mail, Game(size, List.filled_by(size, _ => shuffled_deck())))
}

pub fn Party.play(edit self, edit mail: List<Notice>, client: ClientId, move: Move) {
  // The others are told nothing of a move, only the news in their own views if it ends the step.
  claim if fails {
    mail == old mail
  } else {
    sent = (old mail).size
    mail.size > sent
      and mail[..sent] == old mail
      and mail[sent].to == client
      and if has_moved_on(old self, self) {
        is_news(self, mail[sent + 1..])
      } else {
        mail.size == sent + 1
      }
  }

  // The move is made as it was given, and for the seat that the client is in. Any other is a
  // computer player's own, in the next step.
  claim before Game.play(played, seat, made) {
    if (old @seats).get(seat)?.is_computer() == true {
      last computer.choose(view, _) returned chosen and view == played.view(seat) and made == chosen
    } else {
      (old @seats).get(seat)?.client() == client and made == move
    }
  }

  claim if succeeds { not is_held_up(self) }
  claim waits_for_others(old self, self, client)
  claim if succeeds { is_counted_afresh(old self, self, client) } else { identical(self, old self) }

  seat = @seat_of(client)
  edit contest = @contest else fail Refusal.no_game
  contest.game.play(seat, move)
  @seats[seat].person().has_stalled = false

  awaited = @awaited_names()
  waiting = if awaited.is_empty() { "" } else { " Waiting for {awaited.join(", ")}." }
  mail.push(Notice { to: client, text: "{story.confirmation(move)}{waiting}\n" })
  @advance_if_all_moved(edit mail)
}

pub fn Party.give(
  edit self,
  edit mail: List<Notice>,
  client: ClientId,
  name: Name,
  chips: GiftSize,
) {
  claim if fails { identical(self, old self) and mail == old mail }

  // The gift is made as it was named, and from the seat that the client is in.
  claim before Game.give(_, made) { is_named_by(old self, made, client, name, chips) }
  claim if succeeds {
    any Game.give(_, made) returned _ {
      is_after_gift(old self, self, made)
        and (old mail).is_prefix_of(mail)
        and is_gift_news(self, mail[(old mail).size..], made)
    }
  }

  giver = @seat_of(client)
  edit contest = @contest else fail Refusal.no_game
  receiver = @seats.find_where(seat => seat.name == name) else fail Refusal.no_such_name
  gift = Gift { giver, receiver, chips }
  contest.game.give(gift)

  names = @names()
  @tell_each(edit mail, seat => story.gift_news(@game().view(seat), names, gift))
}

fn Party.game(self) -> read Game { (@contest else panic("no game is under way")).game }

// Nobody waits for a player who has gone.
fn Party.awaited_names(self) -> List<Text> {
  claim result.is_empty() == not awaits_anyone(self)
  claim every name in result { is_waited_for(self, name) }

  var names = List<Text>()
  for at, seat in @seats {
    if seat.client() is not none and @game().awaits(at) { names.push(seat.name) }
  }

  names
}

fn Party.advance_if_all_moved(edit self, edit mail: List<Notice>) {
  proved require has_anyone(self)
  claim not is_held_up(self) and identical(@seats, old @seats)
  claim identical(self, old self) or (has_moved_on(old self, self) and has_all_moves(old self))
  claim (old mail).is_prefix_of(mail)
  claim if has_moved_on(old self, self) {
    is_news(self, mail[(old mail).size..])
  } else {
    mail == old mail
  }

  if @game().takes_moves() and @awaited_names().is_empty() { _ = @advance(edit mail) }
}

pub fn Party.is_due(self, now: MonotonicTime) -> Bool {
  @contest is some(contest) and contest.deadline <= now
}

// Moves the game on, if its deadline has passed. Returns the clients who were made to leave.
pub fn Party.keep_time(edit self, edit mail: List<Notice>) -> List<ClientId> {
  claim any Clock.monotonic() returned now {
    has_moved_on(old self, self) == (old self).is_due(now)
  }

  // Time only counts against anyone as it runs out.
  claim if not has_moved_on(old self, self) {
    identical(self, old self)
  } else if @contest is not none {
    is_after_stalls(old self, self)
  }

  // Nobody loses their seat unless they've just kept a person waiting, and had done so before.
  claim every at, seat in old @seats {
    seat.client() is none
      or (any kept in @seats { kept.client() == seat.client() })
      or (has_stalled(seat) and keeps_others_waiting(old self, at))
  }

  if not @is_due(Clock.monotonic()) { return [] }
  if @is_deserted() {
    @clear_game(edit mail)
    return []
  }

  late = @awaited_names()
  if not late.is_empty() { @tell_all(edit mail, "Time's up for {late.join(", ")}.\n") }
  @advance(edit mail)
}

// As a step ends, the people who haven't moved have kept others waiting, if a person who is there
// has. They leave if it's the second time. Returns the clients who leave.
fn Party.count_stalls(edit self, edit mail: List<Notice>) -> List<ClientId> {
  proved require @contest is not none and has_anyone(self)
  claim is_after_stalls(old self, self) and has_anyone(self) and identical(@contest, old @contest)

  var removed = List<ClientId>()
  if not @has_any_person_moved() { return removed }

  for at in 0..@seats.size {
    client = @seats[at].client() else continue
    if not @game().awaits(at) { continue }
    if @seats[at].person().has_stalled {
      why = "You leave the table, because you've twice kept others waiting until your time ran out."
      mail.push(Notice { to: client, text: "{why}\n" })
      @vacate(edit mail, at)
      removed.push(client)
    } else {
      @seats[at].person().has_stalled = true
    }
  }

  removed
}

// Only the people who are there count.
fn Party.has_any_person_moved(self) -> Bool {
  if not @game().takes_moves() { return false }
  for at, seat in @seats {
    if seat.client() is not none and not @game().awaits(at) { return true }
  }

  false
}

fn Party.forget_stalls(edit self) {
  for edit seat in @seats {
    if edit seat.occupant is :person(person) { person.has_stalled = false }
  }
}

// Every step ends here, whether everyone has moved or time has run out. Returns the clients who
// were made to leave.
fn Party.advance(edit self, edit mail: List<Notice>) -> List<ClientId> {
  proved require has_anyone(self)
  claim has_moved_on(old self, self) and not is_held_up(self)
  claim if @contest is not none { is_after_stalls(old self, self) }
  claim (old mail).is_prefix_of(mail)

  // If everyone has moved, it counts against nobody, and there's only the news to tell.
  claim if has_all_moves(old self) {
    is_news(self, mail[(old mail).size..]) and identical(@seats, old @seats) and result.is_empty()
  }

  var next = copy @game()
  @carry_out_moves(edit mail, edit next)

  // Whoever has to leave has been told of the piece that was chosen for them, and isn't told more.
  removed = @count_stalls(edit mail)

  if next.is_last_settlement() {
    @tell_result(edit mail, next)
    @clear_game(edit mail)
  } else {
    @begin_step(edit mail, next)
  }

  removed
}

// Takes `next` on to its following step. It chooses a piece for anyone who hasn't, and tells them
// which if they're there. The draws are made only now, and not from a seed, so that nothing which
// was sent earlier can foretell them.
fn Party.carry_out_moves(self, edit mail: List<Notice>, edit next: Game) {
  proved require next.size == @seats.size and has_anyone(self)
  claim next.size == @seats.size and next.step() > (old next).step()
  claim every seat in 0..next.size { next.awaits(seat) == next.takes_moves() }
  claim next.is_over() == (old next).is_last_settlement()
  claim if (old next).takes_moves() { not next.is_last_settlement() }

  // Nobody is sent anything unless someone who is there has yet to move.
  claim (old mail).is_prefix_of(mail)
  claim mail == old mail
    or any at, seat in @seats { seat.client() is not none and (old next).awaits(at) }

  // Each seat has a draw of its own, among all the pieces that it has on offer.
  claim before Game.advance(ended, draws) {
    Random.below.calls.size == draws.size and every seat, draw in draws {
      Random.below.calls[seat].args.n == ended.pieces_on_offer(seat)
        and Random.below.calls[seat].result == draw
    }
  }

  draws = List.filled_by(next.size, seat => Random.below(next.pieces_on_offer(seat)))
  for at, seat in @seats {
    if seat.client() is some(client) and next.pieces_on_offer(at) > 0 {
      mail.push(Notice { to: client, text: story.chosen_for(next.view(at), draws[at]) })
    }
  }

  next.advance(draws)
}

fn Party.tell_news(self, edit mail: List<Notice>, next: Game) {
  proved require next.size == @seats.size
  claim (old mail).is_prefix_of(mail)
  claim every notice in mail[(old mail).size..] {
    any at, seat in @seats {
      seat.client() == notice.to and notice.text == story.news(next.view(at), @names())
    }
  }

  names = @names()
  @tell_each(edit mail, seat => story.news(next.view(seat), names))
}

fn Party.begin_step(edit self, edit mail: List<Notice>, take next: Game) {
  proved require next.size == @seats.size and has_anyone(self)
  proved require not next.is_last_settlement() and not next.is_over()
  proved require every seat in 0..next.size { next.awaits(seat) == next.takes_moves() }
  claim identical(@seats, old @seats)

  // Each player is only sent the news in their own view.
  claim (old mail).is_prefix_of(mail) and is_news(self, mail[(old mail).size..])

  // Each step gets the time that's set for it, from when it begins.
  claim @contest is some(contest)
    and is_after_computers(@seats, old next, contest.game)
    and any Clock.monotonic() returned now { contest.deadline == now + @pace.time_for(next.phase) }

  @move_computers(edit next)
  @tell_news(edit mail, next)
  deadline = Clock.monotonic() + @pace.time_for(next.phase)
  @contest = Contest { game: next, deadline }
}

// Tells of the last settlement, and then of the last pot and the winners with no pause, since
// there's no round to come. All of that is kept, to be shown again.
fn Party.tell_result(edit self, edit mail: List<Notice>, take last: Game) {
  proved require last.size == @seats.size and last.is_last_settlement() and has_anyone(self)

  settled = last.view(0)
  @tell_news(edit mail, last)
  @carry_out_moves(edit mail, edit last)
  @tell_news(edit mail, last)

  keys = @seats.filter_map(seat => seat.key().map(key => Text(key)))
  @ending = Ending { text: story.ending(settled, last.view(0), @names()), keys }
}

// Computer players only move here, as a step begins. So nobody waits for one, and nothing that
// happens later in the step can give it another move.
fn Party.move_computers(self, edit next: Game) {
  proved require next.size == @seats.size
  proved require every seat in 0..next.size { next.awaits(seat) == next.takes_moves() }
  claim is_after_computers(@seats, old next, next)

  // Each move is legal, and is chosen from the view of the computer player that makes it.
  claim before Game.play(played, seat, made) {
    @seats.get(seat)?.is_computer() == true
      and game.refusal_for(played.view(seat), made) is none
      and last computer.choose(view, _) returned chosen
      and view == played.view(seat)
      and made == chosen
  }

  // All else that a move depends on is a draw that's made for it alone.
  claim before computer.choose(view, draw) {
    Random.below.calls.size == computer.choose.calls.size + 1
      and last Random.below(range) returned drawn
      and range == computer.draw_range(view)
      and draw == drawn
  }

  if not next.takes_moves() { return }
  for at, seat in @seats {
    if not seat.is_computer() { continue }
    view = next.view(at)
    move = computer.choose(view, Random.below(computer.draw_range(view)))
    next.play(at, move) catch _ { panic("a computer player's move was refused") }
  }
}

pub fn Party.call_off(edit self, edit mail: List<Notice>) {
  @tell_all(edit mail, "\nSorry: a fault in the server has ended this game.\n")
  @clear_game(edit mail)
}

// Readies the table for another game, whether this one was played out, dropped or called off. The
// seats of those who have gone are given up.
fn Party.clear_game(edit self, edit mail: List<Notice>) {
  @contest = none
  @seats.retain(seat => seat.is_computer() or seat.client() is not none)
  @tell_all(edit mail, @roll_call())
}
