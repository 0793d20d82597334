// Tests `resettle` and `compare`. `resettle_after` is tested in src/past.tests, and each list
// that's pointed out is tested beside its module.
import time { Date }
import ./src/findings { departments, figures, paid_under, pointed_out }
import ./src/samples {
  added, corrected_swap, date, monthly_contract, moved, reading, swap_with_group_allowance,
  the_demo, three_months, two_machines, two_price_rises, untidy_demo, with_periods,
}

// Legal uses up the black allowance. Half of Sales's 200 color pages were really black.
fn with_color_allowance(pages: Size) -> Records {
  Records {
    contracts: [monthly_contract("north", "Acme", 1)],
    machines: [
      Machine {
        serial: "A",
        model: "CX",
        readings: [reading("01-01", 0, 0), reading("02-01", 0, 200)],
      },
      Machine {
        serial: "B",
        model: "DX",
        readings: [reading("01-01", 0, 0), reading("02-01", 900, 0)],
      },
    ],
    history: [
      added("01-01", "A", "north", "Sales", 0, pages),
      added("01-01", "B", "north", "Legal", 900),
    ],
    corrections: [Correction { model: "CX", factor: 0.5 }],
  }
}

// Acme's credit in the corrected swap, if N is of this model and CX was fixed on this day.
fn credit_in_swap(model: Name, fixed: Text? = none) -> Money {
  var supplied = corrected_swap()
  supplied.machines[1].model = model
  supplied.corrections[0].until = fixed.map(day => Date.read(day) else panic("it's a date"))
  outcome = resettle(supplied)
  expect pointed_out(outcome) == []
  outcome.credits[0].credit
}

fn expired_color(settled: Settlement) -> List<Int> {
  settled.groups[0].periods.map(period => period.color.pages.expired)
}

// A first resettlement.

// Acme had 100 extra color pages in February, and 50 carried forward now cover half of them. Birch
// has 150 fewer extra color pages, and 150 more black ones.
test "each customer is credited for the time that they had the faulty machine" {
  outcome = resettle(untidy_demo())
  expect figures(outcome) == ["Acme 10.00 5.00 5.00", "Birch 30.00 16.50 13.50"]
  expect departments(outcome)
    == ["Acme Design 10.00 5.00 5.00", "Acme Sales 0.00 0.00 0.00", "Birch Legal 30.00 16.50 13.50"]
}

test "without a correction there's nothing to credit" {
  expect resettle(Records { ..untidy_demo(), corrections: [] }).credits
    .all(owed => owed.credit == 0 and owed.shortfall == 0)
}

test "a correction that would raise the bill gives a shortfall, and no negative credit" {
  outcome = resettle(with_color_allowance(200))
  expect figures(outcome) == ["Acme 0.00 1.00 0.00 short 1.00"]
  expect departments(outcome) == ["Acme Legal 0.00 0.90 0.00", "Acme Sales 0.00 0.10 0.00"]
}

test "one department's share can rise while the customer's total falls" {
  outcome = resettle(with_color_allowance(100))
  expect figures(outcome) == ["Acme 10.00 1.00 9.00"]
  expect departments(outcome) == ["Acme Legal 0.00 0.90 -0.90", "Acme Sales 10.00 0.10 9.90"]
}

test "the billed charges and the rebuilt ones both follow the amendments" {
  outcome = resettle(two_price_rises())
  expect figures(outcome) == ["Acme 37.00 18.50 18.50"]
  expect departments(outcome) == ["Acme Sales 37.00 18.50 18.50"] and pointed_out(outcome) == []
}

test "without carry_periods, nothing expires" {
  outcome = resettle(three_months([20, 30, 250]))
  expect expired_color(outcome.rebuilt) == [0, 0, 0]
  expect figures(outcome) == ["Acme 0.00 0.00 0.00"] and paid_under(outcome) == [0]
}

test "pages that a correction gives back expire as if they had never been used" {
  var supplied = three_months([100, 100, 200])
  supplied.corrections = [Correction { model: "CX", factor: 0.5, until: date("02-01") }]
  supplied.contracts[0].carry_periods = 0
  expect expired_color(settle(supplied)) == [50, 0, 0]
  expect figures(resettle(supplied)) == ["Acme 10.00 10.00 0.00"]
  expect paid_under(resettle(supplied)) == [0]

  supplied.contracts[0].carry_periods = 1
  expect expired_color(settle(supplied)) == [0, 0, 0]
  expect figures(resettle(supplied)) == ["Acme 10.00 5.00 5.00"]
  expect paid_under(resettle(supplied)) == [0]
}

test "the billed charges and the rebuilt ones both have the pages up to a collection" {
  var supplied = swap_with_group_allowance()
  expect figures(resettle(supplied)) == ["Acme 41.00 41.00 0.00"]

  supplied.corrections = [Correction { model: "CX", factor: 0.5 }]
  expect figures(resettle(supplied)) == ["Acme 41.00 22.55 18.45"]
}

test "a replaced machine stays in its department when the new one moves" {
  var supplied = swap_with_group_allowance()
  supplied.history.push(moved("02-01", "N", "north", "Design"))
  outcome = resettle(supplied)
  expect departments(outcome) == ["Acme Design 9.00 9.00 0.00", "Acme Sales 32.00 32.00 0.00"]
  expect pointed_out(outcome) == []
}

test "a machine that returns on the day it's collected is charged to its new department" {
  var supplied = swap_with_group_allowance()
  supplied.machines[0].readings.push(reading("03-01", 0, 460))
  supplied.history.push(added("02-11", "M", "north", "Design"))
  outcome = resettle(supplied)
  expect departments(outcome) == ["Acme Design 3.33 3.33 0.00", "Acme Sales 42.67 42.67 0.00"]
  expect pointed_out(outcome) == ["unread M 2026-04-01"]
}

// Limits that can cost money, which README.md warns of.

test "models are compared exactly" {
  expect credit_in_swap("CX") == 26.95
  expect credit_in_swap("cx") == 18.45
}

test "a fix has one date for a whole model" {
  expect credit_in_swap("CX", fixed: "2026-02-11") == 23.13
  expect credit_in_swap("DX", fixed: "2026-02-11") == 18.45
}

test "a correction whose dates miss every period is accepted, and credits nothing" {
  expect credit_in_swap(each("CX", "DX"), fixed: "2025-02-11") == 0
}

test "a contract has no opening balance, so a later start loses the pages that were carried" {
  var supplied = with_periods(2, the_demo())
  for edit terms in supplied.contracts { terms.start = date("02-01") }
  outcome = resettle(supplied)
  expect figures(outcome) == ["Acme 10.00 10.00 0.00", "Birch 30.00 16.50 13.50"]
  expect outcome.rebuilt.groups[0].unsettled == Pages { black: 550, color: 250 }
}

// Comparing two settlements.

test "a revised factor credits only what wasn't credited before" {
  revised = Records { ..untidy_demo(), corrections: [Correction { model: "CX", factor: 0.3 }] }
  outcome = compare(settle(untidy_demo()), settle(revised))
  expect figures(outcome) == ["Acme 5.00 4.00 1.00", "Birch 16.50 13.80 2.70"]
  expect departments(outcome)
    == ["Acme Design 5.00 4.00 1.00", "Acme Sales 0.00 0.00 0.00", "Birch Legal 16.50 13.80 2.70"]
}

// Acme was billed for 300 extra color pages in February, and had only 100. Birch was billed
// nothing.
test "a move that was recorded late takes its pages off the old customer's bill" {
  latest = Records { ..untidy_demo(), corrections: [] }
  earlier = Records { ..latest, history: latest.history.filter(change => change is not :moved(_)) }
  credits = compare(settle(earlier), settle(latest)).credits
  expect credits[0].credit == 20 and credits[1].shortfall == 30
}

test "a group that was billed to the wrong customer is refunded, and is the right one's shortfall" {
  var latest = untidy_demo()
  latest.contracts[0].customer = "Cedar"
  outcome = compare(settle(untidy_demo()), settle(latest))
  expect figures(outcome)
    == ["Acme 5.00 5.00 0.00", "Birch 16.50 0.00 16.50", "Cedar 0.00 16.50 0.00 short 16.50"]
  expect departments(outcome) == [
    "Acme Design 5.00 5.00 0.00",
    "Acme Sales 0.00 0.00 0.00",
    "Birch Legal 16.50 0.00 16.50",
    "Cedar Legal 0.00 16.50 0.00",
  ]
}

// Acme paid nothing. A correction gave it a shortfall of 1.00, and is now withdrawn.
test "compare takes its first settlement as paid, even a shortfall in it" {
  corrected = with_color_allowance(200)
  uncorrected = settle(Records { ..corrected, corrections: [] })
  expect compare(settle(corrected), uncorrected).credits[0].credit == 1
  expect compare(uncorrected, uncorrected).credits[0].credit == 0
}

test "compare refunds pages that were billed if the new records have lost their readings" {
  var latest = untidy_demo()
  latest.machines[0].readings.truncate(1)
  expect compare(settle(untidy_demo()), settle(latest)).credits.map(owed => owed.credit)
    == [5, 16.5]
}

test "compare points nothing out" {
  var latest = untidy_demo()
  latest.contracts[0].customer = "Cedar"
  latest.machines[0].readings.truncate(1)
  outcome = compare(settle(untidy_demo()), settle(latest))
  expect outcome
    == Resettlement { credits: outcome.credits, billed: outcome.billed, rebuilt: outcome.rebuilt }
}

test "settlements of different periods or groups can't be compared" {
  var longer = untidy_demo(), wider = untidy_demo()
  longer.contracts[0].periods = 4
  wider.contracts.push(monthly_contract("east", "Acme", 1))
  other = settle(each(longer, wider))
  expect compare(settle(untidy_demo()), other) fails :different_periods(_)
  expect compare(other, settle(untidy_demo())) fails :different_periods(_)
}

test "a month can't be compared with a quarter that starts on the same day" {
  var month = untidy_demo()
  month.contracts[0].periods = 1
  var quarter = copy month
  quarter.contracts[0].months_per_period = 3
  expect compare(settle(quarter), settle(month)) fails :different_periods("south")
}

// A caller can join settlements by hand. The second copy's charges would be refunded in full.
test "a settlement that lists a group twice can't be compared" {
  once = settle(untidy_demo())
  twice = Settlement { ..once, groups: once.groups + [once.groups[1]] }
  expect compare(twice, once) fails :repeated_group("south")
  expect compare(once, twice) fails :repeated_group("south")
}

test "a group's pages or a customer's charges are refused if only their total is too large" {
  expect settle(two_machines(Int.max_value(), "north")) fails :too_large

  (huge, small) = (settle(two_machines(Int.max_value(), "south")), settle(two_machines(1, "south")))
  expect compare(huge, small) fails :too_large
  expect compare(small, huge) fails :too_large
}

// JSON from older versions.

test "a resettlement that was saved by an older version still opens" {
  saved = `{"credits":[{"customer":"Acme","billed":0.00,"rebuilt":0.00,"credit":0.00,`
    + `"shortfall":0.00,"departments":[]}],"billed":{"groups":[],"machines":[]},`
    + `"rebuilt":{"groups":[],"machines":[]}}`
  opened = json.decode_strict<Resettlement>(saved)
  expect figures(opened) == ["Acme 0.00 0.00 0.00"] and paid_under(opened) == [0]
}

test "a period's pages that were saved before any could expire still open" {
  saved = `{"brought_forward":5,"allowance":100,"used":20,"overage":0,"carried_forward":85}`
  expect json.decode_strict<Balance>(saved).expired == 0
}
