// What a person at the table can do: look, make a move or give chips.
part of party

pub fn Party.look(self, edit mail: List<Notice>, client: ClientId) {
  // It only tells the client, and only their own key, what's in the view from their seat and who is
  // waited for.
  claim mail.size == (old mail).size + 1
    and mail[..mail.size - 1] == old mail
    and mail[mail.size - 1].to == client
  claim if @contest is some(contest) {
    any at, seat in @seats {
      seat.client() == client
        and mail[mail.size - 1].text
          == @key_reminder(at) + story.overview(contest.game.view(at), @names(), @awaited_names())
    }
  }

  text = if @contest is some(contest) {
    at = @seat_of(client)
    @key_reminder(at) + story.overview(contest.game.view(at), @names(), @awaited_names())
  } else if @ending is some(ending) {
    ending.text + @roll_call()
  } else {
    @roll_call()
  }

  mail.push(Notice { to: client, text })
}

pub fn Party.play(edit self, edit mail: List<Notice>, client: ClientId, move: Move) {
  // The others are told nothing of a move, only the news in their own views if it ends the step.
  claim if fails {
    mail == old mail
  } else {
    sent = (old mail).size
    mail.size > sent
      and mail[..sent] == old mail
      and mail[sent].to == client
      and if has_moved_on(old self, self) {
        is_news(self, mail[sent + 1..])
      } else {
        mail.size == sent + 1
      }
  }

  // The move is made as it was given, and for the seat that the client is in. Any other is a
  // computer player's own, in the next step.
  claim before Game.play(played, seat, made) {
    if (old @seats).get(seat)?.is_computer() == true {
      last computer.choose(view, _) returned chosen and view == played.view(seat) and made == chosen
    } else {
      (old @seats).get(seat)?.client() == client and made == move
    }
  }

  claim if succeeds { not is_held_up(self) }
  claim waits_for_others(old self, self, client)
  claim if succeeds { is_counted_afresh(old self, self, client) } else { identical(self, old self) }

  seat = @seat_of(client)
  edit contest = @contest else fail Refusal.no_game
  contest.game.play(seat, move)
  @seats[seat].person().has_stalled = false

  mail.push(Notice { to: client, text: story.confirmation(move, @awaited_names()) })
  @advance_if_all_moved(edit mail)
}

pub fn Party.give(
  edit self,
  edit mail: List<Notice>,
  client: ClientId,
  name: Name,
  chips: GiftSize,
) {
  claim if fails { identical(self, old self) and mail == old mail }

  // The gift is made as it was named, and from the seat that the client is in.
  claim before Game.give(_, made) { is_named_by(old self, made, client, name, chips) }
  claim if succeeds {
    any Game.give(_, made) returned _ {
      is_after_gift(old self, self, made)
        and (old mail).is_prefix_of(mail)
        and is_gift_news(self, mail[(old mail).size..], made)
    }
  }

  giver = @seat_of(client)
  edit contest = @contest else fail Refusal.no_game
  receiver = @seats.find_where(seat => seat.name == name) else fail Refusal.no_such_name
  gift = Gift { giver, receiver, chips }
  contest.game.give(gift)

  names = @names()
  @tell_each(edit mail, seat => story.gift_news(@game().view(seat), names, gift))
}
