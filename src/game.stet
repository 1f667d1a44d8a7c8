// The rules of one game. It goes in steps: everyone makes one secret move, in any order, and then
// `advance` begins the next step. Nothing here waits, or knows about connections.
import ./bank { Bank, Bet, Gift, Payout, Stake, Stops }
import ./physics
import ./pieces { Marble, Piece }

part game_rules

pub const min_players = 3
pub const max_players = 6
const deck_size = Piece.all.size

pub type PlayerCount = Int where min_players <= it <= max_players

// How many pieces each player lays. They draft one more than this, so that they have a choice.
table pieces_each(players: PlayerCount) -> Size {
  3    => 4
  4    => 3
  else => 2
}

pub type Phase =
  | drafting
  | building
  | betting(Marble)
  | rolling(face_up: Size)
  | settled(payouts: List<Payout>)
  | over(shares: List<Int>)  // each seat's share of the last pot

pub type Spot = piece(number: Int) | mug
pub type Move = pick(Piece) | place(Piece) | bet(Marble, Spot, Stake) | pass(Marble)

pub type Refusal =
  | wrong_phase
  | wrong_marble(open: Marble)
  | already_moved
  | not_in_pack
  | not_in_hand
  | no_such_spot
  | first_piece
  | too_few_chips
  | gift_to_self
  | already_given
  | receiver_has_chips
  | chips_staked

// A player's part in one round. Everything here but `has_moved` and `has_given` is their secret.
data Player {
  pack: List<Piece>,
  hand: List<Piece> = [],
  laid: List<Piece> = [],
  sealed_bet: Bet? = none,
  has_moved: Bool = false,
  has_given: Bool = false,
}

// There's a round for each player, and a shuffled deck for each round. `round` counts from 0.
pub type Game {
  pub readonly size: PlayerCount,
  pub readonly phase: Phase = :drafting,
  round: Size = 0,
  decks: List<List<Piece>>,
  players: List<Player>,
  bank: Bank,
}
  claim @players.size == @size and @decks.size == @size and @round < @size
  claim @bank.chips.size == @size and every deck in @decks { deck.size == deck_size }

  // Everyone has a piece to pick or to place when it's time, and the track is whole before any bet.
  claim every player in @players { is_in_step(player, @players[0], @phase, pieces_each(@size)) }

  // A sealed bet is its owner's, on the open marble, and they have the chips for it.
  claim every seat in 0..@size {
    if @players[seat].sealed_bet is some(bet) {
      @players[seat].has_moved
        and @phase == :betting(bet.marble)
        and bet.seat == seat
        and bet.stake <= @bank.chips[seat]
    }
  }

  claim if @phase is :rolling(face_up) { face_up <= @size * pieces_each(@size) }

  // No bet is left over from an earlier round.
  claim @bank.bets.is_empty() or @phase is :betting(_) | :rolling(_)

  // When the game ends, the players hold every chip that they began with.
  claim if @phase is :over(_) {
    @bank.pot == 0 and @bank.chips.sum() == bank.starting_chips * @size
  }

  // A round pays out no more chips than there are, so these totals can't overflow.
  claim @bank.paid.sum() <= bank.starting_chips * max_players * rounds_settled(@round, @phase)

pub fn Game.new(size: PlayerCount, take decks: List<List<Piece>>) -> Game {
  require decks.size == size and decks.all(deck => deck.size == deck_size)
  claim never panics
  claim result.size == size and result.decks == decks and result.round == 0
  claim is_freshly_dealt(result) and every total in result.bank.paid { total == 0 }
  claim every net in result.bank.net_gifts { net == 0 }

  players = deal(size, decks[0])
  Game { size, decks, players, bank: Bank(size) }
}

// A pack has one more piece than anyone drafts, so that even the last pick is a choice.
fn deal(size: PlayerCount, deck: [Piece]) -> List<Player> {
  pack_size = pieces_each(size) + 2
  List.filled_by(size, seat => Player { pack: copy deck[seat * pack_size..][..pack_size] })
}

fn Game.track_size(self) -> Size { @size * pieces_each(@size) }

// The track goes around the table, and begins one seat later in each round.
fn Game.owner(self, slot: Size) -> Size { (@round + slot) % @size }

fn Game.piece_at(self, slot: Size) -> Piece? { @players[@owner(slot)].laid.get(slot / @size) }

fn Game.stops(self) -> Stops {
  proved require @phase is :betting(_) | :rolling(_) | :settled(_)

  // Each marble is rolled down the pieces that were laid, in their order around the table.
  claim any track: List<Piece> { is_laid(self, track) and are_stops_on(track, result) }

  track = List.filled_by(@track_size(), slot => @piece_at(slot) else panic("the track has a gap"))
  Stops {
    cork: physics.roll(track, :cork).stop(),
    glass: physics.roll(track, :glass).stop(),
    steel: physics.roll(track, :steel).stop(),
  }
}

pub fn Game.takes_moves(self) -> Bool { @phase is :drafting | :building | :betting(_) }

pub fn Game.awaits(self, seat: Size) -> Bool { @takes_moves() and not @players[seat].has_moved }

// How many pieces a seat has to choose from. It's 0 unless they have yet to pick or place one.
pub fn Game.pieces_on_offer(self, seat: Size) -> Size {
  // They're the very pieces that the player is shown, and asked to choose among.
  claim if seat < @size { result == offered_in(@view(seat)).size }

  if not @awaits(seat) { return 0 }
  match @phase {
    :drafting => @players[seat].pack.size
    :building => @players[seat].hand.size
    else => 0
  }
}

pub fn Game.is_last_settlement(self) -> Bool { @phase is :settled(_) and @round == @size - 1 }

pub fn Game.is_over(self) -> Bool { @phase is :over(_) }

fn place_of(spot: Spot, track_size: Size) -> Size {
  match spot {
    :mug => track_size + 1
    :piece(1) => fail Refusal.first_piece  // No marble can stop there.
    :piece(number) if 2 <= number <= track_size => number
    :piece(_) => fail Refusal.no_such_spot
  }
}

pub fn Game.play(edit self, seat: Size, move: Move) {
  require seat < @size
  claim never panics
  claim if fails { identical(self, old self) }

  // Every legal move is taken just as it was made, and the reply to any other keeps every secret.
  claim if refusal_for((old self).view(seat), move) is some(refusal) {
    fails refusal
  } else {
    succeeds
  }

  claim if succeeds {
    has_made(move, (old @players)[seat], @players[seat], seat, @track_size())
  }

  // A move changes nothing but that player's own part of the game.
  claim @step() == (old self).step()
  claim identical(self, Game { ..old self, players: @players })
  claim every other in 0..@size {
    if other != seat { @players[other] == (old @players)[other] }
  }

  // It neither uses up their gift for the round, nor earns them another.
  claim @players[seat].has_given == (old @players)[seat].has_given

  // Nobody bets on a marble after seeing the others' bets on it, or once it's rolling.
  claim if succeeds and move is :bet(marble, _, _) { @phase == :betting(marble) }

  // A pass counts only for the marble that it names.
  claim if succeeds and move is :pass(marble) { @phase == :betting(marble) }

  // This comes first, so that even a player who has moved is told which marble is open.
  if @phase is :betting(open) and move is :bet(marble, _, _) | :pass(marble) and marble != open {
    fail Refusal.wrong_marble(open)
  }

  track_size = @track_size()
  edit player = @players[seat]
  if player.has_moved { fail Refusal.already_moved }
  match (@phase, move) {
    (:drafting, :pick(piece)) => {
      at = player.pack.find(piece) else fail Refusal.not_in_pack
      player.hand.push(player.pack.remove(at))
    }
    (:building, :place(piece)) => {
      at = player.hand.find(piece) else fail Refusal.not_in_hand
      player.laid.push(player.hand.remove(at))
    }
    (:betting(_), :bet(marble, spot, stake)) => {
      bet = Bet { seat, marble, place: place_of(spot, track_size), stake }
      if not @bank.can_afford(bet) { fail Refusal.too_few_chips }
      player.sealed_bet = bet
    }
    (:betting(_), :pass(_)) => {}
    else => fail Refusal.wrong_phase
  }

  player.has_moved = true
}

// A gift isn't a move, so any step takes one, whether or not the giver has moved.
pub fn Game.give(edit self, gift: Gift) {
  proved require gift.giver < @size and gift.receiver < @size and not @is_over()
  claim if fails { identical(self, old self) }

  // Every legal gift is taken just as it was made, and the reply to any other keeps every secret.
  claim if gift_refusal_for((old self).view(gift.giver), gift) is some(refusal) {
    fails refusal
  } else {
    succeeds
  }

  claim if succeeds { is_after_gift(old self, self, gift) }

  edit giver = @players[gift.giver]
  if gift.receiver == gift.giver { fail Refusal.gift_to_self }
  if giver.has_given { fail Refusal.already_given }
  if @bank.chips[gift.receiver] > 0 { fail Refusal.receiver_has_chips }

  // A sealed bet's stake is still among the giver's chips, and has to stay there.
  left = @bank.chips[gift.giver] - gift.chips
  if left < 0 { fail Refusal.too_few_chips }
  if giver.sealed_bet is some(bet) and left < bet.stake { fail Refusal.chips_staked }

  giver.has_given = true
  @bank.hand_over(gift)
}

// Ends this step. Anyone who hasn't moved doesn't bet, or picks or places the piece whose position
// in their pack or hand is their seat's number in `draws`.
pub fn Game.advance(edit self, draws: [Int]) {
  require not @is_over()
  proved require are_on_offer(self, draws)
  claim never panics
  claim @size == old @size and @decks == old @decks

  // Every step brings the end closer, and then everyone has a move again if the phase takes any.
  claim (old self).step() < @step() < most_steps * @size
  claim every seat in 0..@size { @awaits(seat) == @takes_moves() }

  // No step makes a gift or undoes one, and only a new round lets a player give again.
  claim @bank.net_gifts == (old @bank).net_gifts
  claim every seat in 0..@size {
    @players[seat].has_given == (@round == old @round and (old @players)[seat].has_given)
  }

  // Each step carries out the moves that were made in it, and leads to the step that the rules
  // give.
  claim match old @phase {
    :drafting => is_after_pick(old self, self, draws)
    :building => is_after_placing(old self, self, draws)
    :betting(marble) => is_after_betting(old self, self, marble)
    :rolling(face_up) => is_after_rolling(old self, self, face_up)
    :settled(_) if old @round == @size - 1 => is_after_last_round(old self, self)
    :settled(_) => is_next_round(old self, self)
    :over(_) => false
  }

  match @phase {
    :drafting => @finish_pick(draws)
    :building => @finish_placing(draws)
    :betting(marble) => @finish_betting(marble)
    :rolling(face_up) => @roll_on(face_up)
    :settled(_) if @is_last_settlement() => @phase = :over(@bank.share_last_pot())
    :settled(_) => @begin_next_round()
    :over(_) => panic("the game is over")
  }
}

fn seat_before(seat: Size, size: Size) -> Int {
  if seat == 0 { size - 1 } else { seat - 1 }
}

fn Game.finish_pick(edit self, draws: [Int]) {
  proved require @phase is :drafting and are_on_offer(self, draws)

  for seat, edit player in @players {
    if not player.has_moved { player.hand.push(player.pack.remove(draws[seat])) }
    player.has_moved = false
  }

  // Each pack goes to the next seat.
  packs = @players.map(player => copy player.pack)
  for seat, edit player in @players { player.pack = packs[seat_before(seat, packs.size)] }
  if @players[0].hand.size > pieces_each(@size) {
    for edit player in @players { player.pack.clear() }
    @phase = :building
  }
}

fn Game.finish_placing(edit self, draws: [Int]) {
  proved require @phase is :building and are_on_offer(self, draws)

  for seat, edit player in @players {
    if not player.has_moved { player.laid.push(player.hand.remove(draws[seat])) }
    player.has_moved = false
  }

  if @players[0].laid.size == pieces_each(@size) { @phase = :betting(:cork) }
}

// Stakes only leave the players' chips now, since a change in those would give a sealed bet away.
fn Game.finish_betting(edit self, marble: Marble) {
  proved require @phase == :betting(marble)
  claim @decks == old @decks and is_after_betting(old self, self, marble)
  claim @bank.net_gifts == (old @bank).net_gifts
  claim every seat in 0..@size { @players[seat].has_given == (old @players)[seat].has_given }

  for seat, edit player in @players {
    invariant @bank.bets == (old @bank).bets + sealed_bets((old @players)[..seat])
    invariant @bank.chips.size == (old @players).size and every other, held in @bank.chips {
      held
        == (old @bank).chips[other]
          - if other < seat { sealed_stake((old @players)[other]) } else { 0 }
    }

    if player.sealed_bet.take() is some(bet) { @bank.take_bet(bet) }
    player.has_moved = false
  }

  @phase = match marble {
    :cork => :betting(:glass)
    :glass => :betting(:steel)
    :steel => :rolling(0)
  }
}

// Turns over the next piece, or settles the bets if no marble is left to reach one.
fn Game.roll_on(edit self, face_up: Size) {
  proved require @phase == :rolling(face_up)

  stops = @stops()
  if face_up < @track_size() and Marble.all.any(marble => stops.of_marble(marble) > face_up) {
    @phase = :rolling(face_up + 1)
  } else {
    @phase = :settled(@bank.settle(stops))
  }
}

fn Game.begin_next_round(edit self) {
  require @round + 1 < @size
  proved require @phase is :settled(_)

  @round += 1
  @players = deal(@size, @decks[@round])
  @phase = :drafting
}

// `piece` is none if it's face down to the viewer, or hasn't been laid yet.
pub data Slot { owner: Size, piece: Piece? }

// All that one player may know. Other modules can only learn about the pieces from this.
pub data View {
  seat: Size,
  round: Size,
  phase: Phase,
  pack: List<Piece>,
  hand: List<Piece>,
  sealed_bet: Bet?,
  has_given: Bool,
  track: List<Slot>,
  is_awaited: List<Bool>,  // for each seat
  bank: Bank,
}

fn Game.is_face_up(self, slot: Size) -> Bool {
  match @phase {
    :drafting | :building | :betting(_) => false
    :rolling(face_up) => slot < face_up
    :settled(_) | :over(_) => true
  }
}

fn Game.slot_seen_by(self, seat: Size, slot: Size) -> Slot {
  owner = @owner(slot)
  Slot { owner, piece: if owner == seat or @is_face_up(slot) { @piece_at(slot) } else { none } }
}

pub fn Game.view(self, seat: Size) -> View {
  require seat < @size
  claim never panics

  // A player sees their own pieces, and another's once the reveal has reached it and not before.
  claim result.track.size == @track_size()
  claim every slot in 0..@track_size() {
    is_shown = @owner(slot) == seat or is_revealed(@phase, slot)
    result.track[slot].piece == if is_shown { @piece_at(slot) } else { none }
  }

  player = @players[seat]
  View {
    seat,
    round: @round,
    phase: @phase,
    pack: player.pack,
    hand: player.hand,
    sealed_bet: player.sealed_bet,
    has_given: player.has_given,
    track: List.filled_by(@track_size(), slot => @slot_seen_by(seat, slot)),
    is_awaited: List.filled_by(@size, other => @awaits(other)),
    bank: @bank,
  }
}

spec fn is_revealed(phase: Phase, slot: Int) -> Bool {
  phase is :settled(_) | :over(_) or (phase is :rolling(face_up) and slot < face_up)
}

// Two games that differ only in their decks and in other players' secrets look exactly the same.
pub proof fn view_keeps_secrets(a: Game, b: Game, seat: Size) {
  require a.size == b.size
    and a.round == b.round
    and a.phase == b.phase
    and identical(a.bank, b.bank)
  require seat < a.size and a.players[seat] == b.players[seat]
  require every other in 0..a.size { a.players[other].has_moved == b.players[other].has_moved }
  require every slot in 0..a.track_size() {
    if is_revealed(a.phase, slot) { a.piece_at(slot) == b.piece_at(slot) }
  }

  claim a.view(seat) == b.view(seat)
}
