fn balances_of(periods: [(Count, Count)], carry_periods: Count? = none) -> List<Balance> {
  carry_forward(periods.map(((allowance, used)) => Activity { allowance, used }), carry_periods)
}

test "unused pages cover later periods until they run out" {
  balances = balances_of([(100, 40), (100, 110), (100, 200), (100, 100)])
  expect balances.map(balance => balance.carried_forward) == [60, 50, 0, 0]
  expect balances.map(balance => balance.overage) == [0, 0, 50, 0]
}

test "a later period's pages don't cover an earlier one's" {
  balances = balances_of([(100, 150), (100, 0)])
  expect balances[0].overage == 50 and balances[1].carried_forward == 100
}

test "the oldest pages are used first, and the rest expire at the end of their last period" {
  balances = balances_of([(100, 10), (50, 10), (20, 10), (0, 60), (5, 0), (0, 6)], 2)
  expect balances.map(balance => balance.expired) == [0, 0, 70, 0, 10, 0]
  expect balances.map(balance => balance.carried_forward) == [90, 130, 70, 10, 5, 0]
  expect balances.map(balance => balance.overage) == [0, 0, 0, 0, 0, 1]
}

test "pages that outlast the contract never expire" {
  periods: List<(Count, Count)> = [(100, 40), (100, 0)]
  expect balances_of(periods, each(2, 3, Int.max_value())) == balances_of(periods)
}

test "allowances that were used or have expired may add up to more than an Int holds" {
  most = Int.max_value()
  expect balances_of([(most, most), (most, most), (9, 0)], each(none, 2))[2].carried_forward == 9
  expect balances_of([(most, 0), (most, 0)], 0).all(balance => balance.expired == most)
}

expect balances_of([]).is_empty()
expect balances_of([(Int.max_value(), 0), (1, 0)]) fails :too_large
