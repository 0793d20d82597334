fn bill_for(allowance: Count, price: Price, printed: [Count]) -> Bill {
  balances = pool.carry_forward([pool.Activity { allowance, used: printed.sum() }], none)
  Bill(balances[0], price, printed.map(pages => Usage { department: "any", pages }))
}

test "a charge is shared by all the pages printed, and not by who went over" {
  bill = bill_for(300, 0.1, [300, 0, 100])
  expect bill.charge == 10 and bill.departments.map(share => share.charge) == [7.5, 0, 2.5]
}

test "an odd cent goes to the first of equal departments" {
  expect bill_for(200, 0.01, [100, 100, 100]).departments.map(share => share.charge)
    == [0.34, 0.33, 0.33]
}

test "a charge is rounded once, and half a cent goes up" {
  expect bill_for(0, 0.0025, [1]).charge == 0
  expect bill_for(0, 0.0025, [1, 1]).charge == 0.01
}

expect bill_for(100, 0.1, []).charge == 0
expect bill_for(0, 0.02, [Int.max_value()]) fails :too_large
