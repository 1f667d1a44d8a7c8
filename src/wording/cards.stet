// Lists pieces with the numbers that a player needs to judge them.
import ../pieces { Marble, Piece }

const heading = "  piece     what it is             drop  entry speed  friction cork/glass/steel\n"

pub fn entry_speeds(piece: Piece) -> Text {
  if piece.fastest is some(fastest) {
    "{piece.slowest} to {fastest}"
  } else if piece.slowest > 1 {
    "{piece.slowest} or more"
  } else {
    "any"
  }
}

fn card(piece: Piece) -> Text {
  drop = "{piece.drop}".pad_start(4)
  friction = Marble.all.map(marble => "{pieces.friction(piece, marble)}").join("/")
  label = "{piece.name.pad_end(10)}{piece.title.pad_end(23)}"
  "  {label}{drop}  {entry_speeds(piece).pad_end(13)}{friction}\n"
}

pub fn list(shown: [Piece]) -> Text { heading + shown.map(card).join("") }

expect card(:tray) == "  tray      baking-tray ramp          7  any          2/1/0\n"
expect card(:wok) == "  wok       wok loop                  0  10 or more   2/1/0\n"
expect card(:toaster) == "  toaster   toaster jump             -1  8 to 19      2/1/0\n"
