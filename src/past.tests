import ../fleet { Correction, Refusal, resettle, resettle_after }
import ./findings { departments, figures, paid_under, pointed_out }
import ./samples {
  corrected_swap, monthly_contract, one_month, one_month_with_birch, respelled, swap_in_january,
  swap_through_february, the_demo, three_months, two_machines, two_price_rises, untidy_demo,
  with_periods,
}

// What a customer has paid.

expect resettle_after([], untidy_demo()) == resettle(untidy_demo())

test "a customer who paid the last settlement is credited the fall since then" {
  outcome = resettle_after([one_month(0.25)], one_month(0.4))
  expect figures(outcome) == ["Acme 5.50 2.80 2.70"]
  expect departments(outcome) == ["Acme Sales 5.50 2.80 2.70"] and pointed_out(outcome) == []
}

test "withdrawing a correction doesn't refund the shortfall that it caused" {
  outcome = resettle_after([one_month(1, 100)], one_month(0, 100))
  expect figures(outcome) == ["Acme 0.00 0.00 0.00"]
  expect departments(outcome) == ["Acme Sales 0.00 0.00 0.00"] and pointed_out(outcome) == []
}

test "what an older resettlement credited isn't credited again" {
  outcome = resettle_after([one_month(0.5), one_month(0.25)], one_month(0.4))
  expect figures(outcome) == ["Acme 1.00 2.80 0.00 short 1.80"]
  expect departments(outcome) == ["Acme Sales 1.00 2.80 0.00"] and pointed_out(outcome) == []
}

test "the lowest settlement is chosen for each customer" {
  outcome = resettle_after([one_month_with_birch(0.75)], one_month_with_birch(0.5))
  expect figures(outcome) == ["Acme 1.50 1.00 0.50", "Birch 0.00 0.50 0.00 short 0.50"]
  expect departments(outcome) == ["Acme Sales 1.50 1.00 0.50", "Birch Sales 0.00 0.50 0.00"]
  expect pointed_out(outcome) == []
}

// The correction takes north from 10.00 to 1.50, and south from 0.00 to 0.75.
test "a customer's groups are added up before the lowest settlement is chosen" {
  var earlier = one_month_with_birch(0.75)
  earlier.contracts[1].customer = "Acme"
  latest = Records { ..earlier, corrections: [Correction { model: "CX", factor: 0.5 }] }
  outcome = resettle_after([earlier], latest)
  expect figures(outcome) == ["Acme 2.25 1.50 0.75"] and paid_under(outcome) == [1]
}

test "on a tie, the departments are those of the latest settlement" {
  earlier = [one_month(0.25), one_month(0.25, department: "Legal")]
  outcome = resettle_after(earlier, one_month(0.5, department: "Legal"))
  expect figures(outcome) == ["Acme 5.50 1.00 4.50"]
  expect departments(outcome) == ["Acme Legal 5.50 1.00 4.50"] and pointed_out(outcome) == []
}

test "a customer who has once had no group has paid nothing" {
  acme = one_month(0.25)
  var cedar = copy acme
  cedar.contracts[0].customer = "Cedar"

  leaves = resettle_after([acme, acme], cedar)
  expect figures(leaves) == ["Acme 5.50 0.00 5.50", "Cedar 0.00 5.50 0.00 short 5.50"]
  expect paid_under(leaves) == [2, 2]

  comes_back = resettle_after([acme, cedar, acme], acme)
  expect figures(comes_back) == ["Acme 0.00 5.50 0.00 short 5.50", "Cedar 0.00 0.00 0.00"]
  expect paid_under(comes_back) == [2, 3]

  stays_away = resettle_after([acme, acme, cedar], cedar)
  expect figures(stays_away) == ["Acme 0.00 0.00 0.00", "Cedar 0.00 5.50 0.00 short 5.50"]
  expect paid_under(stays_away) == [3, 2]
}

test "each file has its own terms, so a price that was billed wrongly is put right" {
  var latest = two_price_rises()
  _ = latest.contracts[0].amendments.remove(0)
  outcome = resettle_after([two_price_rises()], latest)
  expect figures(outcome) == ["Acme 18.50 17.00 1.50"] and paid_under(outcome) == [1]
  expect departments(outcome) == ["Acme Sales 18.50 17.00 1.50"] and pointed_out(outcome) == []
  expect outcome.billed == resettle(two_price_rises()).rebuilt
}

test "the original invoices follow the first file's terms, and not the new ones" {
  latest = three_months([20, 30, 250])
  var earlier = copy latest
  earlier.contracts[0].carry_periods = 0
  outcome = resettle_after([earlier], latest)
  expect figures(outcome) == ["Acme 15.00 0.00 15.00"] and paid_under(outcome) == [1]
}

// Added periods.

test "a running contract is credited only what its earlier resettlements weren't" {
  earlier = [swap_in_january(), swap_through_february()]
  first = resettle_after([], earlier[0])
  expect figures(first) == ["Acme 26.00 12.05 13.95"] and pointed_out(first) == []

  second = resettle_after(earlier[..1], earlier[1])
  expect figures(second) == ["Acme 27.05 31.73 0.00 short 4.68"] and pointed_out(second) == []

  for files in 1..=2 {
    last = resettle_after(earlier[..files], corrected_swap())
    expect figures(last) == ["Acme 27.05 22.55 4.50"] and pointed_out(last) == []
    expect paid_under(last) == [1] and last.billed == resettle(earlier[files - 1]).rebuilt
  }
}

// January's correction carried 50 pages into Acme's February, but its invoice didn't have them.
test "added periods were invoiced with no correction, even to the pages carried into them" {
  outcome = resettle_after([with_periods(1, the_demo())], the_demo())
  expect figures(outcome) == ["Acme 10.00 5.00 5.00", "Birch 30.00 16.50 13.50"]
  expect pointed_out(outcome) == []
}

test "added periods were invoiced to the customer in the first file that has them" {
  outcome = resettle_after([swap_in_january()], respelled(corrected_swap()))
  expect figures(outcome) == ["ACME 15.00 22.55 0.00 short 7.55", "Acme 12.05 0.00 12.05"]
  expect pointed_out(outcome) == ["reassigned north Acme ACME"]
}

test "one group can gain periods while another doesn't" {
  (group, acme, birch) = each(
    (0, "Acme 10.00 5.00 5.00", "Birch 16.50 16.50 0.00"),
    (1, "Acme 5.00 5.00 0.00", "Birch 30.00 16.50 13.50"),
  )
  var earlier = the_demo()
  earlier.contracts[group].periods = 1
  outcome = resettle_after([earlier], the_demo())
  expect figures(outcome) == [acme, birch] and pointed_out(outcome) == []
}

// Refusals.

test "a refusal of earlier records says which they are" {
  var longer = untidy_demo()
  longer.contracts[0].periods = 4
  earlier = [untidy_demo(), longer, untidy_demo()]
  expect resettle_after(earlier, untidy_demo()) fails EarlierRefusal {
    position: 2,
    cause: :different_periods("south"),
  }
}

expect EarlierRefusal { position: 2, cause: :too_large }.text()
  == "in set 2 of the earlier records, a total of pages or cents doesn't fit in 64 bits"

test "records with fewer periods are refused unless they come first" {
  var shorter = untidy_demo()
  shorter.contracts[0].periods = 2
  whole = untidy_demo()
  expect resettle_after([shorter, whole, whole], whole) succeeds
  expect resettle_after([whole, shorter, whole], whole) fails EarlierRefusal {
    position: 2,
    cause: :lost_periods("south"),
  }

  expect resettle_after([whole, whole, shorter], whole) fails EarlierRefusal {
    position: 3,
    cause: :lost_periods("south"),
  }
}

// South's contract is listed first, and north's statement is.
test "of several groups at fault, lost periods name the first listed, and others the first by name" {
  (shorter, whole) = (with_periods(2, untidy_demo()), the_demo())
  expect resettle_after([whole, shorter], whole) fails EarlierRefusal {
    position: 2,
    cause: :lost_periods("south"),
  }

  expect resettle_after([untidy_demo()], shorter) fails EarlierRefusal {
    position: 1,
    cause: :different_periods("north"),
  }
}

test "a group can't be added or dropped between resettlements" {
  var wider = untidy_demo()
  wider.contracts.push(monthly_contract("east", "Acme", 1))
  (earlier, latest) = each((untidy_demo(), wider), (wider, untidy_demo()))
  expect resettle_after([earlier], latest) fails EarlierRefusal {
    position: 1,
    cause: :different_periods("east"),
  }
}

test "a customer's total that's too large is blamed on the records that have it" {
  (huge, small) = (two_machines(Int.max_value(), "south"), two_machines(1, "south"))
  expect resettle_after([huge], small) fails EarlierRefusal { position: 1, cause: :too_large }
  expect resettle_after([small, huge], small) fails EarlierRefusal {
    position: 2,
    cause: :too_large,
  }

  expect resettle_after([small], huge) fails Refusal(:too_large)
}

test "invoices are refused if they're too large only with the added periods" {
  var earlier = three_months([Int.max_value() / 10, 0, 0]), latest = three_months([0, 1000, 0])
  earlier.contracts[0].periods = 1
  expect resettle_after([earlier], earlier) succeeds
  latest.contracts[0].periods = 2
  expect resettle_after([earlier], latest) fails Refusal(:too_large)
}
