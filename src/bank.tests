const stops = Stops { cork: 3, glass: 7, steel: 13 }

// Takes bets of (seat, marble, place, stake), settles them, and returns what each was paid.
fn Bank.play(edit self, bets: [(Size, Marble, Size, Stake)]) -> List<Int> {
  for (seat, marble, place, stake) in bets { @take_bet(Bet { seat, marble, place, stake }) }
  @settle(stops).map(payout => payout.paid)
}

test "an exact bet pays four times its stake, and one that's next door gets its stake back" {
  var bank = Bank(3)
  paid = bank.play([(0, :cork, 3, 2), (1, :glass, 8, 5), (1, :steel, 12, 3), (2, :steel, 11, 10)])
  expect paid == [8, 5, 3, 0]
  expect bank.chips == [66, 60, 50]
  expect bank.pot == 4
}

test "a short pot is shared in proportion, and the odd chip is carried over" {
  var bank = Bank(3)
  expect bank.play([(0, :cork, 3, 10), (1, :glass, 7, 5), (2, :steel, 1, 2)]) == [11, 5, 0]
  expect bank.pot == 1
}

test "a pot that nobody wins pays a later round" {
  var bank = Bank(3)
  expect bank.play([(0, :cork, 7, 10), (1, :glass, 3, 10)]) == [0, 0]
  expect bank.play([]) == []
  expect bank.pot == 20
  expect bank.play([(2, :steel, 13, 5)]) == [20]
  expect bank.chips == [50, 50, 75]
  expect bank.pot == 5
}

test "a player can stake their last chip, and no more" {
  var bank = Bank(3)
  for _ in 0..6 { _ = bank.play([(0, :cork, 9, 10)]) }
  expect bank.chips[0] == 0
  expect not bank.can_afford(Bet { seat: 0, marble: :cork, place: 3, stake: 1 })
}

test "what a player was paid counts stakes given back, and payouts as they were shrunk" {
  var bank = Bank(3)
  expect bank.play([(0, :cork, 3, 10), (1, :glass, 8, 10), (2, :steel, 2, 5)]) == [20, 5, 0]
  expect bank.play([(1, :cork, 4, 3), (2, :steel, 2, 10)]) == [3, 0]
  expect bank.paid == [20, 8, 0]
  expect bank.share_last_pot() == [7, 3, 0]
  expect bank.chips == [77, 58, 45] and bank.pot == 0
}

test "if nobody was paid, the last pot gives everyone back what they staked" {
  var bank = Bank(3)
  expect bank.play([(0, :cork, 9, 10), (1, :glass, 3, 5)]) == [0, 0]
  expect bank.share_last_pot() == [10, 5, 0]
  expect bank.chips == [60, 60, 60] and bank.pot == 0
}

test "a gift isn't given back with the stakes, even if it was staked" {
  var bank = Bank(3)
  for _ in 0..6 { _ = bank.play([(2, :cork, 9, 10)]) }
  bank.hand_over(Gift { giver: 0, receiver: 2, chips: 5 })
  expect bank.chips == [55, 60, 5] and bank.pot == 60 and bank.paid == [0, 0, 0]

  expect bank.play([(0, :cork, 9, 1), (2, :cork, 9, 3)]) == [0, 0]
  expect bank.share_last_pot() == [1, 0, 63]
  expect bank.chips == [55, 60, 65] and bank.pot == 0
}

test "spare chips go one each to those who lost most by rounding, and on a tie to earlier seats" {
  expect apportion(50, [40, 20, 0]) == [33, 17, 0]
  expect apportion(10, [4, 4, 4]) == [4, 3, 3]
  expect apportion(2, [0, 1, 1, 1]) == [0, 1, 1, 0]
  expect apportion(2, [1, 3, 0]) == [1, 1, 0]
  expect apportion(5, [9, 9, 9, 9, 9, 10]) == [1, 1, 1, 1, 0, 1]
  expect apportion(1, [1, 2000, 1]) == [0, 1, 0]
  expect apportion(0, [3, 0, 5]) == [0, 0, 0]
}
