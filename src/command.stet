// Reads the lines that players type.
import ./bank { GiftSize, Stake }
import ./game { Move, Spot }
import ./pieces { Marble, Piece }

// Other players see a name, so it can't hold anything that would pass for a message or upset a
// terminal.
pub type Name = Text
  where 1 <= it.size <= 16 and it.bytes.all(c => c is 'a'..='z' | '0'..='9' | '-')

pub type Command =
  | help
  | pieces
  | quit
  | join(table_name: Name, name: Name)
  | rejoin(table_name: Name, key: Text)
  | leave
  | at_table(TableCommand)

// What a player can ask of the table that they're at.
pub type TableCommand = bot(Name) | dismiss(Name) | look | start | play(Move) | give(Name, GiftSize)

pub type Mistake =
  | unknown_command
  | bad_join
  | bad_rejoin
  | bad_bot
  | bad_dismiss
  | bad_name
  | bad_piece
  | bad_bet
  | bad_stake
  | bad_pass
  | bad_give
  | bad_gift_size

// Returns none for a blank line. Case and spacing don't matter.
pub fn parse(line: [u8]) -> Command? fails Mistake {
  text = line.utf8_lossy().lower_ascii()
  words = text.words().list()
  match words {
    [] => none
    ["help"] => :help
    ["pieces"] => :pieces
    ["quit"] => :quit
    ["join", table_name, name] => :join(parse_name(table_name), parse_name(name))
    ["join", ..] => fail Mistake.bad_join
    ["rejoin", table_name, key] => :rejoin(parse_name(table_name), key)
    ["rejoin", ..] => fail Mistake.bad_rejoin
    ["leave"] => :leave
    else => :at_table(parse_table_command(words))
  }
}

fn parse_table_command(words: [Str]) -> TableCommand {
  match words {
    ["bot", name] => :bot(parse_name(name))
    ["bot", ..] => fail Mistake.bad_bot
    ["dismiss", name] => :dismiss(parse_name(name))
    ["dismiss", ..] => fail Mistake.bad_dismiss
    ["look"] => :look
    ["start"] => :start
    ["pick", piece] => :play(:pick(parse_piece(piece)))
    ["place", piece] => :play(:place(parse_piece(piece)))
    ["pick", ..] | ["place", ..] => fail Mistake.bad_piece
    ["bet", marble, spot, stake] => :play(parse_bet(marble, spot, stake))
    ["bet", ..] => fail Mistake.bad_bet
    ["pass", marble] => :play(:pass(Marble.from_name(marble) else fail Mistake.bad_pass))
    ["pass", ..] => fail Mistake.bad_pass
    ["give", name, chips] => :give(parse_name(name), parse_gift_size(chips))
    ["give", ..] => fail Mistake.bad_give
    else => fail Mistake.unknown_command
  }
}

fn parse_name(word: Str) -> Name { Name.of(word) else fail Mistake.bad_name }

fn parse_piece(word: Str) -> Piece { Piece.from_name(word) else fail Mistake.bad_piece }

fn parse_spot(word: Str) -> Spot {
  if word == "mug" { :mug } else { :piece(word.to_int() else fail Mistake.bad_bet) }
}

fn parse_bet(marble_word: Str, spot_word: Str, stake_word: Str) -> Move {
  marble = Marble.from_name(marble_word) else fail Mistake.bad_bet
  spot = parse_spot(spot_word)
  chips = stake_word.to_int() else fail Mistake.bad_stake
  :bet(marble, spot, Stake.of(chips) else fail Mistake.bad_stake)
}

fn parse_gift_size(word: Str) -> GiftSize {
  chips = word.to_int() else fail Mistake.bad_gift_size
  GiftSize.of(chips) else fail Mistake.bad_gift_size
}

expect parse("pick wok") == :at_table(:play(:pick(:wok)))
expect parse("place wok loop") fails :bad_piece
expect parse("bet steel mug 10") == :at_table(:play(:bet(:steel, :mug, 10)))
expect parse("bet cork 4 1") == :at_table(:play(:bet(:cork, :piece(4), 1)))
expect parse("bet 4 1") fails :bad_bet
expect parse(each("bet wood 4 1", "bet cork cup 1")) fails :bad_bet
expect parse("Pass GLASS") == :at_table(:play(:pass(:glass)))
expect parse(each("pass", "pass wood", "pass cork glass")) fails :bad_pass
expect parse("pick kettle") fails :bad_piece
expect parse("bet cork 4 {each("0", "-1", "11", "all", "99999999999999999999")}") fails :bad_stake
expect parse("Give CLEO 10") == :at_table(:give("cleo", 10))
expect parse("give cleo {each("0", "11", "1.5", "99999999999999999999")}") fails :bad_gift_size
expect parse("  JOIN\tOak  Ann-2 ") == :join("oak", "ann-2")
expect parse(" ") is none
expect parse("join oak") fails :bad_join
expect parse("dance") fails :unknown_command
expect parse("join oak seventeen-letters") fails :bad_name
expect parse("join oak a\u{1b}[2J") fails :bad_name
