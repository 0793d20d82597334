import time { Date }
import ./src/findings { departments, figures, paid_under, pointed_out }
import ./src/samples {
  added, corrected_swap, date, the_demo, with_periods, monthly_contract, moved, one_month,
  one_month_with_birch, reading, three_months, untidy_demo,
}

// Acme had 100 extra color pages in February, and 50 carried forward now cover half of them. Birch
// has 150 fewer extra color pages, and 150 more black ones.
test "each customer is credited for the time that they had the faulty machine" {
  outcome = resettle(untidy_demo())
  expect figures(outcome) == ["Acme 10.00 5.00 5.00", "Birch 30.00 16.50 13.50"]
  expect departments(outcome)
    == ["Acme Design 10.00 5.00 5.00", "Acme Sales 0.00 0.00 0.00", "Birch Legal 30.00 16.50 13.50"]
}

test "without a correction there's nothing to credit" {
  expect resettle(Records { ..untidy_demo(), corrections: [] }).credits
    .all(owed => owed.credit == 0 and owed.shortfall == 0)
}

// Legal uses up the black allowance. Half of Sales's 200 color pages were really black.
fn with_color_allowance(pages: Size) -> Records {
  Records {
    contracts: [monthly_contract("north", "Acme", 1)],
    machines: [
      Machine {
        serial: "A",
        model: "CX",
        readings: [reading("01-01", 0, 0), reading("02-01", 0, 200)],
      },
      Machine {
        serial: "B",
        model: "DX",
        readings: [reading("01-01", 0, 0), reading("02-01", 900, 0)],
      },
    ],
    history: [
      added("01-01", "A", "north", "Sales", 0, pages),
      added("01-01", "B", "north", "Legal", 900),
    ],
    corrections: [Correction { model: "CX", factor: 0.5 }],
  }
}

test "a correction that would raise the bill gives a shortfall, and no negative credit" {
  outcome = resettle(with_color_allowance(200))
  expect figures(outcome) == ["Acme 0.00 1.00 0.00 short 1.00"]
  expect departments(outcome) == ["Acme Legal 0.00 0.90 0.00", "Acme Sales 0.00 0.10 0.00"]
}

test "one department's share can rise while the customer's total falls" {
  outcome = resettle(with_color_allowance(100))
  expect figures(outcome) == ["Acme 10.00 1.00 9.00"]
  expect departments(outcome) == ["Acme Legal 0.00 0.90 -0.90", "Acme Sales 10.00 0.10 9.90"]
}

// Acme's credit in the corrected swap, if N is of this model and CX was fixed on this day.
fn credit_in_swap(model: Name, fixed: Text? = none) -> Money {
  var supplied = corrected_swap()
  supplied.machines[1].model = model
  supplied.corrections[0].until = fixed.map(day => Date.read(day) else panic("it's a date"))
  outcome = resettle(supplied)
  expect pointed_out(outcome) == []
  outcome.credits[0].credit
}

test "models are compared exactly" {
  expect credit_in_swap("CX") == 26.95
  expect credit_in_swap("cx") == 18.45
}

test "a fix has one date for a whole model" {
  expect credit_in_swap("CX", fixed: "2026-02-11") == 23.13
  expect credit_in_swap("DX", fixed: "2026-02-11") == 18.45
}

test "a correction whose dates miss every period is accepted, and credits nothing" {
  expect credit_in_swap(each("CX", "DX"), fixed: "2025-02-11") == 0
}

test "a contract has no opening balance, so a later start loses the pages that were carried" {
  var supplied = with_periods(2, the_demo())
  for edit terms in supplied.contracts { terms.start = date("02-01") }
  outcome = resettle(supplied)
  expect figures(outcome) == ["Acme 10.00 10.00 0.00", "Birch 30.00 16.50 13.50"]
  expect outcome.rebuilt.groups[0].unsettled == Pages { black: 550, color: 250 }
}

test "a revised factor credits only what wasn't credited before" {
  revised = Records { ..untidy_demo(), corrections: [Correction { model: "CX", factor: 0.3 }] }
  outcome = compare(settle(untidy_demo()), settle(revised))
  expect figures(outcome) == ["Acme 5.00 4.00 1.00", "Birch 16.50 13.80 2.70"]
  expect departments(outcome)
    == ["Acme Design 5.00 4.00 1.00", "Acme Sales 0.00 0.00 0.00", "Birch Legal 16.50 13.80 2.70"]
}

// Acme was billed for 300 extra color pages in February, and had only 100. Birch was billed
// nothing.
test "a move that was recorded late takes its pages off the old customer's bill" {
  latest = Records { ..untidy_demo(), corrections: [] }
  earlier = Records { ..latest, history: latest.history.filter(change => change is not :moved(_)) }
  credits = compare(settle(earlier), settle(latest)).credits
  expect credits[0].credit == 20 and credits[1].shortfall == 30
}

test "a group that was billed to the wrong customer is refunded, and is the right one's shortfall" {
  var latest = untidy_demo()
  latest.contracts[0].customer = "Cedar"
  outcome = compare(settle(untidy_demo()), settle(latest))
  expect figures(outcome)
    == ["Acme 5.00 5.00 0.00", "Birch 16.50 0.00 16.50", "Cedar 0.00 16.50 0.00 short 16.50"]
  expect departments(outcome) == [
    "Acme Design 5.00 5.00 0.00",
    "Acme Sales 0.00 0.00 0.00",
    "Birch Legal 16.50 0.00 16.50",
    "Cedar Legal 0.00 16.50 0.00",
  ]
}

// Acme paid nothing. A correction gave it a shortfall of 1.00, and is now withdrawn.
test "compare takes its first settlement as paid, even a shortfall in it" {
  corrected = with_color_allowance(200)
  uncorrected = settle(Records { ..corrected, corrections: [] })
  expect compare(settle(corrected), uncorrected).credits[0].credit == 1
  expect compare(uncorrected, uncorrected).credits[0].credit == 0
}

test "compare refunds pages that were billed if the new records have lost their readings" {
  var latest = untidy_demo()
  latest.machines[0].readings.truncate(1)
  expect compare(settle(untidy_demo()), settle(latest)).credits.map(owed => owed.credit)
    == [5, 16.5]
}

test "compare points nothing out" {
  var latest = untidy_demo()
  latest.contracts[0].customer = "Cedar"
  latest.machines[0].readings.truncate(1)
  outcome = compare(settle(untidy_demo()), settle(latest))
  expect outcome
    == Resettlement { credits: outcome.credits, billed: outcome.billed, rebuilt: outcome.rebuilt }
}

test "settlements of different periods or groups can't be compared" {
  var longer = untidy_demo(), wider = untidy_demo()
  longer.contracts[0].periods = 4
  wider.contracts.push(monthly_contract("east", "Acme", 1))
  other = settle(each(longer, wider))
  expect compare(settle(untidy_demo()), other) fails :different_periods(_)
  expect compare(other, settle(untidy_demo())) fails :different_periods(_)
}

test "a month can't be compared with a quarter that starts on the same day" {
  var month = untidy_demo()
  month.contracts[0].periods = 1
  var quarter = copy month
  quarter.contracts[0].months_per_period = 3
  expect compare(settle(quarter), settle(month)) fails :different_periods("south")
}

// A caller can join settlements by hand. The second copy's charges would be refunded in full.
test "a settlement that lists a group twice can't be compared" {
  once = settle(untidy_demo())
  twice = Settlement { ..once, groups: once.groups + [once.groups[1]] }
  expect compare(twice, once) fails :repeated_group("south")
  expect compare(once, twice) fails :repeated_group("south")
}

// Acme has two machines, and each prints `black` pages at a cent apiece.
fn two_machines(black: Count, second_group: Name) -> Records {
  readings: List<Reading> = [reading("01-01", 0, 0), reading("02-01", black, 0)]
  Records {
    contracts: [monthly_contract("north", "Acme", 1), monthly_contract("south", "Acme", 1)],
    machines: [
      Machine { serial: "A", model: "CX", readings },
      Machine { serial: "B", model: "CX", readings },
    ],
    history: [added("01-01", "A", "north", "Sales"), added("01-01", "B", second_group, "Sales")],
  }
}

test "a group's pages or a customer's charges are refused if only their total is too large" {
  expect settle(two_machines(Int.max_value(), "north")) fails :too_large

  (huge, small) = (settle(two_machines(Int.max_value(), "south")), settle(two_machines(1, "south")))
  expect compare(huge, small) fails :too_large
  expect compare(small, huge) fails :too_large
}

expect resettle_after([], untidy_demo()) == resettle(untidy_demo())

test "a refusal of earlier records says which they are" {
  var longer = untidy_demo()
  longer.contracts[0].periods = 4
  earlier = [untidy_demo(), longer, untidy_demo()]
  expect resettle_after(earlier, untidy_demo()) fails EarlierRefusal {
    position: 2,
    cause: :different_periods("south"),
  }
}

test "records with fewer periods are refused unless they come first" {
  var shorter = untidy_demo()
  shorter.contracts[0].periods = 2
  whole = untidy_demo()
  expect resettle_after([shorter, whole, whole], whole) succeeds
  expect resettle_after([whole, shorter, whole], whole) fails EarlierRefusal {
    position: 2,
    cause: :lost_periods("south"),
  }

  expect resettle_after([whole, whole, shorter], whole) fails EarlierRefusal {
    position: 3,
    cause: :lost_periods("south"),
  }
}

// South's contract is listed first, and north's statement is.
test "of several groups at fault, lost periods name the first listed, and others the first by name" {
  (shorter, whole) = (with_periods(2, untidy_demo()), the_demo())
  expect resettle_after([whole, shorter], whole) fails EarlierRefusal {
    position: 2,
    cause: :lost_periods("south"),
  }

  expect resettle_after([untidy_demo()], shorter) fails EarlierRefusal {
    position: 1,
    cause: :different_periods("north"),
  }
}

test "a group can't be added or dropped between resettlements" {
  var wider = untidy_demo()
  wider.contracts.push(monthly_contract("east", "Acme", 1))
  (earlier, latest) = each((untidy_demo(), wider), (wider, untidy_demo()))
  expect resettle_after([earlier], latest) fails EarlierRefusal {
    position: 1,
    cause: :different_periods("east"),
  }
}

expect EarlierRefusal { position: 2, cause: :too_large }.text()
  == "in set 2 of the earlier records, a total of pages or cents doesn't fit in 64 bits"

// The correction takes north from 10.00 to 1.50, and south from 0.00 to 0.75.
test "a customer's groups are added up before the lowest settlement is chosen" {
  var earlier = one_month_with_birch(0.75)
  earlier.contracts[1].customer = "Acme"
  latest = Records { ..earlier, corrections: [Correction { model: "CX", factor: 0.5 }] }
  outcome = resettle_after([earlier], latest)
  expect figures(outcome) == ["Acme 2.25 1.50 0.75"] and paid_under(outcome) == [1]
}

test "a customer who has once had no group has paid nothing" {
  acme = one_month(0.25)
  var cedar = copy acme
  cedar.contracts[0].customer = "Cedar"

  leaves = resettle_after([acme, acme], cedar)
  expect figures(leaves) == ["Acme 5.50 0.00 5.50", "Cedar 0.00 5.50 0.00 short 5.50"]
  expect paid_under(leaves) == [2, 2]

  comes_back = resettle_after([acme, cedar, acme], acme)
  expect figures(comes_back) == ["Acme 0.00 5.50 0.00 short 5.50", "Cedar 0.00 0.00 0.00"]
  expect paid_under(comes_back) == [2, 3]

  stays_away = resettle_after([acme, acme, cedar], cedar)
  expect figures(stays_away) == ["Acme 0.00 0.00 0.00", "Cedar 0.00 5.50 0.00 short 5.50"]
  expect paid_under(stays_away) == [3, 2]
}

test "one group can gain periods while another doesn't" {
  (group, acme, birch) = each(
    (0, "Acme 10.00 5.00 5.00", "Birch 16.50 16.50 0.00"),
    (1, "Acme 5.00 5.00 0.00", "Birch 30.00 16.50 13.50"),
  )
  var earlier = the_demo()
  earlier.contracts[group].periods = 1
  outcome = resettle_after([earlier], the_demo())
  expect figures(outcome) == [acme, birch] and pointed_out(outcome) == []
}

test "a customer's total that's too large is blamed on the records that have it" {
  (huge, small) = (two_machines(Int.max_value(), "south"), two_machines(1, "south"))
  expect resettle_after([huge], small) fails EarlierRefusal { position: 1, cause: :too_large }
  expect resettle_after([small, huge], small) fails EarlierRefusal {
    position: 2,
    cause: :too_large,
  }

  expect resettle_after([small], huge) fails Refusal(:too_large)
}

test "invoices are refused if they're too large only with the added periods" {
  var earlier = three_months([Int.max_value() / 10, 0, 0]), latest = three_months([0, 1000, 0])
  earlier.contracts[0].periods = 1
  expect resettle_after([earlier], earlier) succeeds
  latest.contracts[0].periods = 2
  expect resettle_after([earlier], latest) fails Refusal(:too_large)
}

test "a resettlement that was saved by an older version still opens" {
  saved = `{"credits":[{"customer":"Acme","billed":0.00,"rebuilt":0.00,"credit":0.00,`
    + `"shortfall":0.00,"departments":[]}],"billed":{"groups":[],"machines":[]},`
    + `"rebuilt":{"groups":[],"machines":[]}}`
  opened = json.decode_strict<Resettlement>(saved)
  expect figures(opened) == ["Acme 0.00 0.00 0.00"] and paid_under(opened) == [0]
}

test "a period's pages that were saved before any could expire still open" {
  saved = `{"brought_forward":5,"allowance":100,"used":20,"overage":0,"carried_forward":85}`
  expect json.decode_strict<Balance>(saved).expired == 0
}

fn expired_color(settled: Settlement) -> List<Int> {
  settled.groups[0].periods.map(period => period.color.pages.expired)
}

test "without carry_periods, nothing expires" {
  outcome = resettle(three_months([20, 30, 250]))
  expect expired_color(outcome.rebuilt) == [0, 0, 0]
  expect figures(outcome) == ["Acme 0.00 0.00 0.00"] and paid_under(outcome) == [0]
}

test "pages that a correction gives back expire as if they had never been used" {
  var supplied = three_months([100, 100, 200])
  supplied.corrections = [Correction { model: "CX", factor: 0.5, until: date("02-01") }]
  supplied.contracts[0].carry_periods = 0
  expect expired_color(settle(supplied)) == [50, 0, 0]
  expect figures(resettle(supplied)) == ["Acme 10.00 10.00 0.00"]
  expect paid_under(resettle(supplied)) == [0]

  supplied.contracts[0].carry_periods = 1
  expect expired_color(settle(supplied)) == [0, 0, 0]
  expect figures(resettle(supplied)) == ["Acme 10.00 5.00 5.00"]
  expect paid_under(resettle(supplied)) == [0]
}

test "the original invoices follow the first file's terms, and not the new ones" {
  latest = three_months([20, 30, 250])
  var earlier = copy latest
  earlier.contracts[0].carry_periods = 0
  outcome = resettle_after([earlier], latest)
  expect figures(outcome) == ["Acme 15.00 0.00 15.00"] and paid_under(outcome) == [1]
}
