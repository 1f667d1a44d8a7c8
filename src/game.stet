// The rules of one game. It goes in steps: everyone makes one secret move, in any order, and then
// `advance` begins the next step. Nothing here waits, or knows about connections.
import ./pieces { Piece }

pub const min_players = 3
pub const max_players = 6

pub type PlayerCount = Int where min_players <= it <= max_players

// How many pieces each player lays. They draft one more than this, so that they have a choice.
table pieces_each(players: PlayerCount) -> Size {
  3    => 4
  4    => 3
  else => 2
}

pub type Phase = drafting | building | built
pub type Move = pick(Piece) | place(Piece)
pub type Refusal = wrong_phase | already_moved | not_in_pack | not_in_hand

// Everything here but `has_moved` is the player's secret.
data Player {
  pack: List<Piece>,
  hand: List<Piece> = [],
  laid: List<Piece> = [],
  has_moved: Bool = false,
}

// There's a round for each player, and a shuffled deck for each round. `round` counts from 0.
pub type Game {
  pub readonly size: PlayerCount,
  pub readonly phase: Phase = :drafting,
  round: Size = 0,
  decks: List<List<Piece>>,
  players: List<Player>,
}
  claim @players.size == @size and @decks.size == @size and @round < @size

pub fn Game.new(size: PlayerCount, take decks: List<List<Piece>>) -> Game {
  require decks.size == size

  players = deal(size, decks[0])
  Game { size, decks, players }
}

// A pack has one more piece than anyone drafts, so that even the last pick is a choice.
fn deal(size: PlayerCount, deck: [Piece]) -> List<Player> {
  pack_size = pieces_each(size) + 2
  List.filled_by(size, seat => Player { pack: copy deck[seat * pack_size..][..pack_size] })
}

fn Game.track_size(self) -> Size { @size * pieces_each(@size) }

// The track goes around the table, and begins one seat later in each round.
fn Game.owner(self, slot: Size) -> Size { (@round + slot) % @size }

fn Game.piece_at(self, slot: Size) -> Piece? { @players[@owner(slot)].laid.get(slot / @size) }

pub fn Game.awaits(self, seat: Size) -> Bool {
  @phase is :drafting | :building and not @players[seat].has_moved
}

pub fn Game.play(edit self, seat: Size, move: Move) {
  require seat < @size
  claim if fails { identical(self, old self) }

  // A move changes nothing but that player's own part of the game.
  claim identical(self, Game { ..old self, players: @players })
  claim every other in 0..@size {
    if other != seat { @players[other] == (old @players)[other] }
  }

  edit player = @players[seat]
  if player.has_moved { fail Refusal.already_moved }
  match (@phase, move) {
    (:drafting, :pick(piece)) => {
      at = player.pack.find(piece) else fail Refusal.not_in_pack
      player.hand.push(player.pack.remove(at))
    }
    (:building, :place(piece)) => {
      at = player.hand.find(piece) else fail Refusal.not_in_hand
      player.laid.push(player.hand.remove(at))
    }
    else => fail Refusal.wrong_phase
  }

  player.has_moved = true
}

// Ends this step, and moves for anyone who hasn't.
pub fn Game.advance(edit self) {
  match @phase {
    :drafting => @finish_pick()
    :building => @finish_placing()
    :built => {}
  }

  for edit player in @players { player.has_moved = false }
}

fn Game.finish_pick(edit self) {
  for edit player in @players {
    if not player.has_moved { player.hand.push(player.pack.remove(0)) }
  }

  // Each pack goes to the next seat.
  packs = @players.map(player => copy player.pack)
  for seat, pack in packs { @players[(seat + 1) % @size].pack = pack }
  if @players[0].hand.size > pieces_each(@size) {
    for edit player in @players { player.pack.clear() }
    @phase = :building
  }
}

fn Game.finish_placing(edit self) {
  for edit player in @players {
    if not player.has_moved { player.laid.push(player.hand.remove(0)) }
  }

  if @players[0].laid.size == pieces_each(@size) { @phase = :built }
}
