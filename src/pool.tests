fn balances_of(periods: [(Count, Count)]) -> List<Balance> {
  carry_forward(periods.map(((allowance, used)) => Activity { allowance, used }))
}

test "unused pages cover later periods until they run out" {
  balances = balances_of([(100, 40), (100, 110), (100, 200), (100, 100)])
  expect balances.map(balance => balance.carried_forward) == [60, 50, 0, 0]
  expect balances.map(balance => balance.overage) == [0, 0, 50, 0]
}

test "a later period's pages don't cover an earlier one's" {
  balances = balances_of([(100, 150), (100, 0)])
  expect balances[0].overage == 50 and balances[1].carried_forward == 100
}

expect balances_of([]).is_empty()
expect balances_of([(Int.max_value(), 0), (1, 0)]) fails :too_large
