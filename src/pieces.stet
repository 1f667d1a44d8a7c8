// The marbles, and the household things that a track is built from.
//
// Heights are in centimeters. So is speed, which is measured by how high it could carry a marble.

pub table Marble | weight: Int {
  cork           | 1
  glass          | 2
  steel          | 3
}

pub type Kind = ramp | funnel | loop_the_loop | jump

// A marble has to enter a piece at a speed from `slowest` to `fastest`. A negative `drop` is a
// climb. `drag` holds back light marbles most, and `sag` holds back heavy ones.
pub table Piece | kind: Kind | drop: Int | slowest: Int | fastest: Int? | drag: Int | sag: Int
    | title: Str {
  tray     | :ramp          | 7  | 1  | none | 2 | 0 | "baking-tray ramp"
  board    | :ramp          | 5  | 1  | none | 3 | 0 | "chopping-board ramp"
  towel    | :ramp          | 6  | 1  | none | 0 | 2 | "tea-towel ramp"
  tube     | :ramp          | 4  | 1  | none | 0 | 1 | "cardboard-tube ramp"
  celery   | :ramp          | 6  | 1  | none | 6 | 0 | "celery-stick ramp"
  foil     | :ramp          | 3  | 1  | none | 2 | 0 | "tinfoil ramp"
  ladle    | :ramp          | 8  | 1  | none | 0 | 1 | "soup-ladle ramp"
  grater   | :ramp          | 5  | 1  | none | 4 | 0 | "cheese-grater ramp"
  spatula  | :ramp          | -2 | 1  | none | 2 | 0 | "uphill spatula ramp"
  jam      | :funnel        | 3  | 1  | 14   | 4 | 0 | "sticky jam funnel"
  coffee   | :funnel        | 3  | 1  | 13   | 0 | 2 | "coffee-filter funnel"
  colander | :funnel        | 4  | 1  | 17   | 6 | 0 | "colander funnel"
  icing    | :funnel        | 2  | 1  | 15   | 0 | 1 | "icing-bag funnel"
  teapot   | :funnel        | 2  | 1  | 19   | 2 | 0 | "teapot funnel"
  tin      | :loop_the_loop | 0  | 8  | none | 3 | 0 | "cake-tin loop"
  bagel    | :loop_the_loop | 0  | 7  | none | 0 | 1 | "bagel loop"
  whisk    | :loop_the_loop | 0  | 6  | none | 4 | 0 | "whisk loop"
  hose     | :loop_the_loop | 0  | 9  | none | 0 | 1 | "rubber-hose loop"
  wok      | :loop_the_loop | 0  | 10 | none | 2 | 0 | "wok loop"
  spoon    | :jump          | 1  | 7  | 16   | 2 | 0 | "wooden-spoon jump"
  toaster  | :jump          | -1 | 8  | 19   | 2 | 0 | "toaster jump"
  jelly    | :jump          | 2  | 6  | 15   | 0 | 1 | "jelly jump"
  sink     | :jump          | 2  | 10 | 22   | 3 | 0 | "kitchen-sink jump"
  pancake  | :jump          | 0  | 5  | 14   | 0 | 1 | "pancake jump"
}

// The speed that a marble loses to a piece.
pub fn friction(piece: Piece, marble: Marble) -> Int {
  claim result >= 0

  piece.drag / marble.weight + piece.sag * marble.weight
}

expect Marble.all.map(marble => friction(:celery, marble)) == [6, 3, 2]
expect Marble.all.map(marble => friction(:towel, marble)) == [2, 4, 6]
