// Reads the lines that players type.

// Other players see a name, so it can't hold anything that would pass for a message or upset a
// terminal.
pub type Name = Text
  where 1 <= it.size <= 16 and it.bytes.all(c => c is 'a'..='z' | '0'..='9' | '-')

pub type Command = help | pieces | quit | join(table_name: Name, name: Name) | leave | look

pub type Mistake = unknown_command | bad_name

pub fn Mistake.explain(self) -> Str {
  match self {
    :unknown_command => "that isn't a command. Type help to list them."
    :bad_name => "a name has 1 to 16 letters (a to z), digits or hyphens."
  }
}

pub const help = """
  Commands:
    join TABLE NAME        sit at a table, which is set up if it's new
    look                   show all that you can see
    pieces                 list every piece
    leave                  get up from the table
    quit                   hang up

  """

// Returns none for a blank line. Case and spacing don't matter.
pub fn parse(line: [u8]) -> Command? fails Mistake {
  text = line.utf8_lossy().lower_ascii()
  match text.words().list() {
    [] => none
    ["help"] => :help
    ["pieces"] => :pieces
    ["quit"] => :quit
    ["join", table_name, name] => :join(parse_name(table_name), parse_name(name))
    ["leave"] => :leave
    ["look"] => :look
    else => fail Mistake.unknown_command
  }
}

fn parse_name(word: Str) -> Name { Name.of(word) else fail Mistake.bad_name }

expect parse("  JOIN\tOak  Ann-2 ") == :join("oak", "ann-2")
expect parse(" ") is none
expect parse("join oak") fails :unknown_command
expect parse("join oak seventeen-letters") fails :bad_name
expect parse("join oak a\u{1b}[2J") fails :bad_name
