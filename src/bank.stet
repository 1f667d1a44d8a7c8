// The players' chips, their bets and the pot.
import ./pieces { Marble }

part bank_rules

pub const starting_chips = 60
pub const max_stake = 10
pub const max_gift = 10
pub const exact_odds = 4

pub type Stake = Int where 1 <= it <= max_stake
pub type GiftSize = Int where 1 <= it <= max_gift

// `place` is a piece's number, or one more than the last for the mug.
pub data Bet { seat: Size, marble: Marble, place: Size, stake: Stake }

// `giver` and `receiver` are seats.
pub data Gift { giver: Size, receiver: Size, chips: GiftSize }

// Where each marble stopped.
pub data Stops { cork: Size, glass: Size, steel: Size }

pub fn Stops.of_marble(self, marble: Marble) -> Size {
  match marble {
    :cork => @cork
    :glass => @glass
    :steel => @steel
  }
}

// What a stake on `place` is paid if its marble stops at `stop`, and the pot can afford it.
pub fn prize(stake: Stake, place: Size, stop: Size) -> Int {
  miss = (place - stop).abs()
  if miss == 0 { exact_odds * stake } else if miss == 1 { stake } else { 0 }
}

// Pays each prize in full if the pot covers them all. If it doesn't, they all shrink in the same
// proportion, rounded down, so that no seat is favored.
fn shrink_to_pot(prizes: [Int], pot: Int) -> List<Int> {
  proved require pot >= 0 and every due in prizes { due >= 0 }
  claim result.size == prizes.size and result.sum() <= pot
  claim every at in 0..prizes.size {
    result[at] >= 0
      and result[at]
        == if prizes.sum() <= pot { prizes[at] } else { prizes[at] * pot / prizes.sum() }
  }

  total = prizes.sum()
  if total <= pot { return copy prizes }

  var paid = List<Int>()
  for at, due in prizes {
    // Rounding down keeps the payouts so far within their part of the pot.
    invariant paid.size == at and paid.sum() * total <= prizes[..at].sum() * pot
    invariant every i in 0..at { paid[i] >= 0 and paid[i] == prizes[i] * pot / total }

    paid.push(due * pot / total)
  }

  paid
}

// `pot` is what earlier rounds carried over, and doesn't include the stakes of `bets`. `paid` is
// all that each seat's bets have been paid in this game, and `net_gifts` is all that it has been
// given, less all that it gave.
pub type Bank {
  pub readonly chips: List<Int>,
  pub readonly paid: List<Int>,
  pub readonly net_gifts: List<Int>,
  pub readonly bets: List<Bet> = [],
  pub readonly pot: Int = 0,
}
  // No chip is ever made or lost, and nobody is in debt.
  claim @chips.sum() + @bets.sum(bet => bet.stake) + @pot == starting_chips * @chips.size
  claim @pot >= 0 and every held in @chips { held >= 0 }
  claim every bet in @bets { bet.seat < @chips.size }
  claim @paid.size == @chips.size and every total in @paid { total >= 0 }
  claim @net_gifts.size == @chips.size and @net_gifts.sum() == 0

  // Until a bet has been paid, only a gift gets anyone ahead.
  claim if @paid.sum() == 0 {
    every seat, held in @chips { held <= starting_chips + @net_gifts[seat] }
  }

pub fn Bank.new(players: Size) -> Bank {
  claim result.chips.size == players and every held in result.chips { held == starting_chips }
  claim every total in result.paid { total == 0 }
  claim every net in result.net_gifts { net == 0 }

  Bank {
    chips: List.filled(players, starting_chips),
    paid: List.filled(players, 0),
    net_gifts: List.filled(players, 0),
  }
}

pub fn Bank.can_afford(self, bet: Bet) -> Bool {
  bet.seat < @chips.size and bet.stake <= @chips[bet.seat]
}

pub fn Bank.take_bet(edit self, bet: Bet) {
  // The first lets the compiler drop the guards below, and is checked as tests run. Only the second
  // makes every caller prove it, so that the first can never fail.
  require @can_afford(bet)
  proved require @can_afford(bet)
  claim @bets == old @bets + [bet] and @pot == old @pot and @chips.size == (old @chips).size
  claim @paid == old @paid and @net_gifts == old @net_gifts
  claim every seat in 0..@chips.size {
    @chips[seat] == (old @chips)[seat] - if seat == bet.seat { bet.stake } else { 0 }
  }

  @chips[bet.seat] -= bet.stake
  @bets.push(bet)
}

pub fn Bank.hand_over(edit self, gift: Gift) {
  proved require gift.giver < @chips.size and gift.receiver < @chips.size
  proved require gift.giver != gift.receiver and gift.chips <= @chips[gift.giver]
  claim is_handed_over(old self, self, gift)

  @chips[gift.giver] -= gift.chips
  @chips[gift.receiver] += gift.chips
  @net_gifts[gift.giver] -= gift.chips
  @net_gifts[gift.receiver] += gift.chips
}

// `paid` is less than `due` if the pot was short.
pub data Payout { bet: Bet, due: Int, paid: Int }

// Works out what each bet is paid, from a pot that includes their stakes.
fn payouts_for(bets: [Bet], stops: Stops, pot: Int) -> List<Payout> {
  proved require pot >= bets.sum(bet => bet.stake)
  claim result.size == bets.size and result.sum(payout => payout.paid) <= pot
  claim every at in 0..bets.size {
    result[at].bet == bets[at] and is_fair(result[at], bets, stops, pot)
  }

  prizes = bets.map(bet => prize(bet.stake, bet.place, stops.of_marble(bet.marble)))
  paid = shrink_to_pot(prizes, pot)
  List.filled_by(bets.size, at => Payout { bet: bets[at], due: prizes[at], paid: paid[at] })
}

// Pays the bets, and carries over what's left in the pot.
pub fn Bank.settle(edit self, stops: Stops) -> List<Payout> {
  claim is_settlement(old self, self, stops, result)
  claim @bets.is_empty() and @net_gifts == old @net_gifts
  claim @paid.sum() == (old @paid).sum() + result.sum(payout => payout.paid)

  // However short the pot is, being exactly right never loses chips.
  claim every payout in result {
    if payout.bet.place == stops.of_marble(payout.bet.marble) { payout.paid >= payout.bet.stake }
  }

  pot = @pot + @bets.sum(bet => bet.stake)
  payouts = payouts_for(@bets, stops, pot)
  prove every payout in payouts {
    if payout.bet.place == stops.of_marble(payout.bet.marble) { payout.paid >= payout.bet.stake }
  } by {
    exact_bet_never_loses(payout, @bets, stops, pot)
  }

  credit(edit @chips, payouts)
  credit(edit @paid, payouts)
  @pot = pot - payouts.sum(payout => payout.paid)
  @bets.clear()
  payouts
}

// Adds each payout to its seat's total.
fn credit(edit totals: List<Int>, payouts: [Payout]) {
  proved require every payout in payouts { payout.bet.seat < totals.size }
  proved require every payout in payouts { payout.paid >= 0 }
  proved require every total in totals { total >= 0 }
  claim totals.size == (old totals).size
  claim totals.sum() == (old totals).sum() + payouts.sum(payout => payout.paid)
  claim every seat in 0..totals.size { totals[seat] == (old totals)[seat] + paid_to(seat, payouts) }

  for at, payout in payouts {
    invariant totals.sum() == (old totals).sum() + payouts[..at].sum(each => each.paid)
    invariant every total in totals { total >= 0 }

    totals[payout.bet.seat] += payout.paid
  }
}

// Empties the pot at the end of a game, and returns each seat's share.
pub fn Bank.share_last_pot(edit self) -> List<Int> {
  proved require @bets.is_empty() and fits_product(@pot, @paid.sum())
  claim never panics
  claim is_last_pot_shared(old self, self, result)

  // Being paid more never earns a smaller share.
  claim every seat in 0..result.size {
    every other in 0..result.size {
      if @paid[seat] > @paid[other] { result[seat] >= result[other] }
    }
  }

  shares = if @paid.sum() == 0 { losses(@chips, @net_gifts) } else { apportion(@pot, @paid) }

  for seat, share in shares { @chips[seat] += share }
  @pot = 0
  shares
}

// How many chips each seat is short of, gifts aside. If nobody was paid, that's what it staked.
fn losses(chips: [Int], net_gifts: [Int]) -> List<Int> {
  proved require net_gifts.size == chips.size and net_gifts.sum() == 0
  proved require every seat, held in chips { 0 <= held <= starting_chips + net_gifts[seat] }
  claim never panics
  claim result.size == chips.size and result.sum() + chips.sum() == starting_chips * chips.size
  claim every seat, lost in result { chips[seat] + lost == starting_chips + net_gifts[seat] }

  // Nobody can have been given more chips than there are.
  spec owned = net_gifts.map(net => starting_chips + net)
  prove owned.sum() == starting_chips * chips.size

  var lost = List<Int>()
  for seat, held in chips { lost.push(starting_chips + net_gifts[seat] - held) }

  lost
}

// Splits a whole pot in proportion to `paid`.
fn apportion(pot: Int, paid: [Int]) -> List<Int> {
  proved require pot >= 0 and paid.sum() > 0 and every amount in paid { amount >= 0 }
  proved require fits_product(pot, paid.sum())
  claim never panics
  claim is_apportioned(result, pot, paid)
  claim every share in result { 0 <= share <= pot }

  total = paid.sum()

  // `lost` is how far each seat's share is below its exact part, with `total` of those to a chip.
  var shares = List<Int>(), lost = List<Int>()
  for at, amount in paid {
    invariant shares.size == at and lost.size == at
    invariant shares.sum() * total + lost.sum() == paid[..at].sum() * pot
    invariant every i in 0..at {
      shares[i] == paid[i] * pot / total and lost[i] == paid[i] * pot % total
    }

    shares.push(amount * pot / total)
    lost.push(amount * pot % total)
  }

  spare = pot - shares.sum()
  for given in 0..spare {
    invariant shares.size == paid.size and lost.size == paid.size
    invariant shares.sum() == pot - spare + given and lost.sum() == (spare - given) * total
    invariant every at in 0..paid.size {
      if lost[at] < 0 {
        shares[at] == paid[at] * pot / total + 1 and lost[at] == paid[at] * pot % total - total
      } else {
        shares[at] == paid[at] * pot / total and lost[at] == paid[at] * pot % total
      }
    }

    invariant every at in 0..paid.size {
      every other in 0..paid.size {
        if lost[at] < 0 and lost[other] >= 0 {
          lost[at] + total > lost[other] or (lost[at] + total == lost[other] and at < other)
        }
      }
    }

    seat = lost.find_max_by(amount => amount) else panic("somebody was paid")
    prove lost[seat] > 0

    // A spare chip takes a share above its exact part, so `lost` turns negative. That's what keeps
    // the seat from getting a second.
    shares[seat] += 1
    lost[seat] -= total
  }

  shares
}
