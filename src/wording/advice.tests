// The form of each command in the help that takes more words, such as "join TABLE NAME".
fn forms() -> List<Text> {
  listed = help.lines().filter(line => line.starts_with("  "))
  listed.map(line => Text(line.trim().cut_text("  ").0)).filter(form => form.contains(" "))
}

expect forms().size == 9
expect help.contains("with 3 to 6 players") and help.contains("give 1 to 10 chips")

test "a command with too few or too many words is told how to type it" {
  form = each(forms())
  words = form.words().list()
  count = each(1..7)
  if count == words.size { return }

  line = "{words[0]}{" cork".repeat(count - 1)}"
  _ = command.parse(line) catch mistake {
    advice = explain_mistake(mistake)
    expect advice.contains(form)
      or (words[0] == "bet" and mistake is :bad_bet)
      or (form.ends_with(" PIECE") and mistake is :bad_piece)
    return
  }

  panic("{line} was taken for a command")
}
