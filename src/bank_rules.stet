// The terms that the claims in bank.stet use. They restate README.md's rules apart from the code,
// and never run.
part of bank

// Just the gift's chips move, between just those two seats. They're neither staked nor paid.
pub spec fn is_handed_over(was: Bank, now: Bank, gift: Gift) -> Bool {
  now.pot == was.pot
    and now.bets == was.bets
    and now.paid == was.paid
    and now.chips.size == was.chips.size
    and every seat, held in now.chips {
      gain = if seat == gift.receiver {
        gift.chips
      } else if seat == gift.giver {
        -gift.chips
      } else {
        0
      }

      held == was.chips[seat] + gain and now.net_gifts[seat] == was.net_gifts[seat] + gain
    }
}

spec fn owed(bet: Bet, stops: Stops) -> Int {
  stop = match bet.marble {
    :cork => stops.cork
    :glass => stops.glass
    :steel => stops.steel
  }

  if bet.place == stop {
    4 * bet.stake
  } else if bet.place == stop - 1 or bet.place == stop + 1 {
    bet.stake
  } else {
    0
  }
}

spec fn is_fair(payout: Payout, bets: [Bet], stops: Stops, pot: Int) -> Bool {
  due = owed(payout.bet, stops)
  total = bets.sum(bet => owed(bet, stops))
  payout.due == due
    and payout.paid >= 0
    and payout.paid == if total <= pot or total <= 0 { due } else { due * pot / total }
}

// No prize is more than four times its stake, so the pot covers at least a quarter of each.
proof fn exact_bet_never_loses(payout: Payout, bets: [Bet], stops: Stops, pot: Int) {
  require pot >= bets.sum(bet => bet.stake) and is_fair(payout, bets, stops, pot)
  claim if payout.bet.place == stops.of_marble(payout.bet.marble) {
    payout.paid >= payout.bet.stake
  }

  prove bets.sum(bet => owed(bet, stops)) <= 4 * bets.sum(bet => bet.stake)
}

spec fn paid_to(seat: Int, payouts: [Payout]) -> Int {
  payouts.sum(payout => if payout.bet.seat == seat { payout.paid } else { 0 })
}

// Each bet is settled once, by the odds, and its payout goes to whoever made it. Payouts and the
// carried-over pot add up exactly to the stakes and the pot that was carried in.
pub spec fn is_settlement(was: Bank, now: Bank, stops: Stops, payouts: [Payout]) -> Bool {
  whole_pot = was.pot + was.bets.sum(bet => bet.stake)
  payouts.size == was.bets.size
    and every at, payout in payouts {
      payout.bet == was.bets[at] and is_fair(payout, was.bets, stops, whole_pot)
    }
    and payouts.sum(payout => payout.paid) + now.pot == whole_pot
    and now.chips.size == was.chips.size
    and every seat, held in now.chips { held == was.chips[seat] + paid_to(seat, payouts) }
    and every seat, total in now.paid { total == was.paid[seat] + paid_to(seat, payouts) }
}

spec fn fits_product(a: Int, b: Int) -> Bool { a < 1 << 31 and b < 1 << 31 }

// Each share is rounded down, or gets one spare chip. Whoever gets one lost more by rounding than
// anyone who doesn't, or as much from an earlier seat.
spec fn is_apportioned(shares: [Int], pot: Int, paid: [Int]) -> Bool {
  total = paid.sum()
  total > 0 and shares.size == paid.size and shares.sum() == pot and every seat in 0..paid.size {
    spare = shares[seat] - paid[seat] * pot / total
    (spare == 0 or spare == 1) and every other in 0..paid.size {
      if spare == 1 and shares[other] == paid[other] * pot / total {
        (lost, other_lost) = (paid[seat] * pot % total, paid[other] * pot % total)
        lost > other_lost or (lost == other_lost and seat < other)
      }
    }
  }
}

pub spec fn is_last_pot_shared(was: Bank, now: Bank, shares: [Int]) -> Bool {
  shares.size == was.chips.size
    and now.chips.size == was.chips.size
    and now.pot == 0
    and now.bets.is_empty()
    and now.paid == was.paid
    and now.net_gifts == was.net_gifts
    and (every seat, held in now.chips { held == was.chips[seat] + shares[seat] })
    and if was.paid.sum() == 0 {
      every seat, held in now.chips { held == starting_chips + was.net_gifts[seat] }
    } else {
      is_apportioned(shares, was.pot, was.paid)
    }
}
