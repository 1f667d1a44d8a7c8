// Tells a player what they can type, and why a line was refused.
import ../bank
import ../command
import ../game
import ../kitchen
import ../party

pub const help = """
  Commands:
    join TABLE NAME        sit at a table, which is set up if it's new
    bot NAME               seat a computer player at your table
    dismiss NAME           remove a computer player
    start                  begin a game, with {game.min_players} to {game.max_players} players
    pick PIECE             draft a piece from the pack
    place PIECE            lay a piece from your hand face down
    bet MARBLE SPOT CHIPS  bet on where a marble stops, as in: bet cork 4 10
    pass MARBLE            make no bet on a marble, as in: pass cork
    give NAME CHIPS        give 1 to {bank.max_gift} chips to a player who has none, once a round
    look                   show all that you can see
    pieces                 list every piece
    leave                  get up from the table
    rejoin TABLE KEY       take your seat again, after losing the connection
    quit                   hang up

  """

// `why` is one of the explanations below.
pub fn sorry(why: Str) -> Text { "Sorry: {why}\n" }

pub table explain_mistake(mistake: command.Mistake) -> Text {
  :unknown_command => "that isn't a command. Type help to list them."
  :bad_join        => "to sit down, type join TABLE NAME."
  :bad_rejoin      => "to take your seat again, type rejoin TABLE KEY."
  :bad_bot         => "to seat a computer player, type bot NAME."
  :bad_dismiss     => "to remove a computer player, type dismiss NAME."
  :bad_name        => "a name has 1 to 16 letters (a to z), digits or hyphens."
  :bad_piece       => "name one piece, by the first word on its line."
  :bad_bet         => "a bet looks like bet cork 4 10, or bet steel mug 2."
  :bad_stake       => "a stake is 1 to {bank.max_stake} chips."
  :bad_pass        => "a pass names its marble. Type pass MARBLE, as in pass cork."
  :bad_give        => "to give chips to a player who has none, type give NAME CHIPS."
  :bad_gift_size   => "a gift is 1 to {bank.max_gift} chips."
}

pub table explain_kitchen(refusal: kitchen.Refusal) -> Str {
  :not_seated     => "you aren't at a table. Type join TABLE NAME."
  :already_seated => "you're already at a table. Type leave first."
}

const under_way = "a game is under way at that table."

const how_to_get_in =
  "If you have a seat there, type rejoin TABLE KEY. Otherwise, choose another table."

pub table explain_party(refusal: party.Refusal) -> Text {
  :table_full                 => "that table is full."
  :name_taken                 => "someone at that table has that name."
  :no_such_name               => "nobody at this table has that name."
  :not_a_computer             => "only a computer player can be dismissed."
  :too_few_players            => "a game needs at least {game.min_players} players."
  :game_under_way             => under_way
  :game_under_way_with_advice => "{under_way} {how_to_get_in}"
  :no_game                    => "the game hasn't started."
  :wrong_key                  => "no seat at that table has that key."
  :too_soon                   => "there's been too much coming and going. Try again in a second."
}

pub table explain_game(refusal: game.Refusal) -> Text {
  :wrong_phase        => "it isn't the time for that. Type look to see what's next."
  :wrong_marble(open) => "the marble that's open for betting is {open.name}."
  :already_moved      => "you've made your move, and have to wait for the others."
  :not_in_pack        => "that piece isn't in this pack."
  :not_in_hand        => "that piece isn't in your hand."
  :no_such_spot       => "the track has no piece with that number."
  :first_piece        => "no marble can stop at piece 1, so choose a later spot."
  :too_few_chips      => "you don't have that many chips."
  :gift_to_self       => "you can't give chips to yourself."
  :already_given      => "you've already given chips in this round."
  :receiver_has_chips => "you can only give to a player who has no chips."
  :chips_staked       => "that would leave too few chips for your sealed bet."
}
