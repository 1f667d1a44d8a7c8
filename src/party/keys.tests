test "each player is told their own key, and no other" {
  size = each(3, 4, 5, 6)
  var party = party_of(people[..size]), mail = List<Notice>()
  party.start(edit mail, ClientId(ann))
  for seat in party.seats {
    expect mail.filter(notice => notice.text.contains(seat.person().key)).map(notice => notice.to)
      == [seat.client() else panic("nobody has left")]
  }
}

test "a key that's nearly right, or is from another table with the same names, takes no seat" {
  var party = game_of(trio), mail = List<Notice>()
  key = party.seats[1].person().key
  guess = each("", key[..31], key[1..], "{key}0", "bob", party_of(trio).seats[1].person().key)
  expect party.rejoin(edit mail, ClientId(9), guess) fails :wrong_key
  expect party.rejoin(edit mail, ClientId(9), key) == ClientId(1)
}

test "no key takes a computer player's seat" {
  var party = game_of(solo), mail = List<Notice>()
  expect party.rejoin(edit mail, ClientId(9), each("", "robo", "0".repeat(32))) fails :wrong_key
}

test "the last settlement and the result are shown again as they were told, whoever has come since" {
  var party = party_of(trio), mail = List<Notice>()
  party.play_busy_game(edit mail)
  ending = party.screen(bob).trim_prefix("The last game ended like this:")
  expect ending.contains("Staked 50, paid 10.") and told_to(mail, bob).ends_with(ending)

  key = party.seats[ann].person().key
  party.leave(edit mail, ClientId(ann))
  party.join(edit mail, ClientId(dan), "ann")
  result = "Final chips: ann 63, bob 57, cleo 60.\nGame over: ann wins with 63 chips!\n"
  expect party.screen(dan).contains(result)
  expect party.news_for_former_player(key)?.contains(result) == true
}

test "a game that's called off has no result, and doesn't bring back the one before" {
  var party = party_of(trio), mail = List<Notice>()
  if each(false, true) { party.play_busy_game(edit mail) }
  party.start(edit mail, ClientId(ann))
  key = party.seats[bob].person().key
  party.leave(edit mail, ClientId(bob))
  party.call_off(edit mail)
  expect party.screen(ann) == party.roll_call()
  expect party.news_for_former_player(key) is none
}
