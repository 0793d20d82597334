import ../fleet { Amendment, Correction, Money, Prices, Replacement, settle }
import ./samples {
  added, swap_with_group_allowance, monthly_contract, moved, new_allowance, new_price, reading,
  replaced, resized, retired, three_months, untidy_demo, two_price_rises,
}

test "pages freed by a correction stay with the old group after the machine has left" {
  color = settle(untidy_demo()).groups[0].periods.map(period => period.color.pages)
  expect color.map(pool => (pool.allowance, pool.used, pool.overage, pool.carried_forward))
    == [(300, 250, 0, 50), (100, 200, 50, 0), (100, 0, 0, 100)]
}

test "a replacement has the old machine's allowance, and its own model's factor" {
  march = settle(untidy_demo()).groups[1].periods[2]
  expect "{march.first_day} {march.last_day}" == "2026-03-01 2026-03-31"
  expect (march.black.pages.allowance, march.color.pages.allowance) == (1000, 200)
  expect (march.black.pages.used, march.color.pages.used) == (1050, 250)
  expect march.black.charge == 0.50 and march.color.charge == 5
}

test "a machine's total is the same after correction" {
  machine = settle(untidy_demo()).machines[0]
  expect machine.counted == Pages { black: 2000, color: 800 }
  expect machine.corrected == Pages { black: 2200, color: 600 }
}

test "pages after the last period are reported, and not charged" {
  var records = untidy_demo()
  records.machines[1].readings.push(reading("04-09", 9507, 108))
  south = settle(records).groups[1]
  expect south.unsettled == Pages { black: 9000, color: 1 }
  expect south.periods == settle(untidy_demo()).groups[1].periods
}

// B enters service on March 16 with 7 pages of each kind. README.md says how to record a spare.
test "a spare's earlier pages are refused, or charged if it wasn't read on its first day" {
  var records = untidy_demo()
  records.machines[1].readings.push(reading("01-01", 0, 0))
  expect settle(records) fails :printed_out_of_service("B", _)

  _ = records.machines[1].readings.remove(0)
  march = settle(records).groups[1].periods[2]
  expect (march.black.pages.used, march.color.pages.used) == (1057, 257)
}

test "a name that's unknown or repeated is refused" {
  good = untidy_demo()
  expect settle(Records {
    ..good,
    contracts: good.contracts + good.contracts,
  }) fails :repeated_group("south")

  expect settle(Records {
    ..good,
    machines: good.machines + good.machines,
  }) fails :repeated_machine("A")

  expect settle(Records {
    ..good,
    history: good.history + [moved("03-01", "C", "North", "Design")],
  }) fails :unknown_group("North")

  expect settle(Records {
    ..good,
    history: good.history + [replaced("03-01", "C", "Z")],
  }) fails :unknown_machine("Z")

  expect settle(Records {
    ..good,
    corrections: [records.Correction { model: "cx", factor: 1 }],
  }) fails :unknown_model("cx")
}

expect settle(Records { contracts: [], machines: [], history: [] })
  == Settlement { groups: [], machines: [] }

fn color_allowances(records: Records) -> List<Int> {
  settle(records).groups[0].periods.map(period => period.color.pages.allowance)
}

test "a machine can be resized and then replaced on one day, but not the other way around" {
  var records = three_months()
  records.machines.push(Machine { serial: "N", model: "CX", readings: [reading("02-01", 0, 0)] })
  records.history += [resized("02-01", "M", 1000, 300), replaced("02-01", "M", "N")]
  expect color_allowances(records) == [100, 300, 300]

  records.history.swap(1, 2)
  expect settle(records) fails :not_in_service("M", _)
}

fn color_charges(records: Records) -> List<Money> {
  settle(records).groups[0].periods.map(period => period.color.charge)
}

test "a period's extra pages are charged at the price in force on its first day" {
  expect color_charges(two_price_rises()) == [5, 6, 7.5]
}

// Rounded apart, January's would be 9 pages and 148.
test "an amended allowance and a resized one are prorated, and rounded down together" {
  var records = three_months()
  records.contracts[0].amendments = [new_allowance("01-17", 20), new_price("03-01", 0.15)]
  records.history.push(resized("01-17", "M", 1000, 200))
  expect color_allowances(records) == [158, 220, 220]
}

test "an amendment on the contract's first day applies to all of its first period" {
  var records = three_months([200, 0, 0])
  records.contracts[0].amendments = [new_price("01-01", 0.2)]
  records.contracts[0].amendments[0].monthly_allowance = Pages { black: 0, color: 31 }
  expect color_allowances(records) == [131, 131, 131]
  expect color_charges(records) == [13.8, 0, 0]
}

test "an amendment after the last period changes nothing" {
  var records = two_price_rises()
  records.contracts[0].amendments.push(Amendment {
    date: Date.read(each("2026-04-01", "2027-01-01", "9999-12-31")) else panic("it's a date"),
    overage_price: Prices { black: 9, color: 9 },
    monthly_allowance: Pages { black: 900, color: 900 },
  })

  expect settle(records) == settle(two_price_rises())
}

test "pages last for whole periods, and expire in the last one as in any other" {
  var records = three_months()
  records.contracts[0] = Contract {
    ..records.contracts[0],
    periods: 2,
    months_per_period: 3,
    amendments: [new_allowance("02-01", 30)],
    carry_periods: 1,
  }

  color = settle(records).groups[0].periods.map(period => period.color.pages)
  expect color.map(pool => (pool.allowance, pool.expired, pool.carried_forward))
    == [(359, 0, 359), (390, 359, 390)]
}

fn color_used(records: Records) -> List<Int> {
  settle(records).groups[0].periods.map(period => period.color.pages.used)
}

test "a replaced machine prints until it's collected" {
  expect color_used(swap_with_group_allowance()) == [360, 250, 100]
  expect color_charges(swap_with_group_allowance()) == [26, 15, 0]
  expect settle(swap_with_group_allowance(none)) fails :printed_out_of_service("M", _)
}

test "a machine that's read only at collection has its pages spread up to that day" {
  var collected = swap_with_group_allowance(), uncollected = swap_with_group_allowance(none)
  _ = collected.machines[0].readings.remove(1)
  uncollected.machines = collected.machines
  expect color_used(collected) == [360, 250, 100]
  expect color_used(uncollected) == [460, 150, 100]
}

test "a machine that awaits collection is corrected by its own model's factor" {
  var records = swap_with_group_allowance()
  records.corrections = [Correction { model: "CX", factor: 0.5 }]
  expect color_used(records) == [205, 200, 100]
  expect settle(records).groups[0].periods.map(period => period.black.pages.used) == [155, 50, 0]
}

test "a collection on the day of the replacement is the same as none" {
  var same_day = swap_with_group_allowance("01-22"), without = swap_with_group_allowance(none)
  same_day.machines[0].readings.truncate(2)
  without.machines = same_day.machines
  expect color_used(same_day) == [260, 150, 100]
  expect settle(same_day) == settle(without)
}

test "a collected machine's pages are refused, unless it returns to service" {
  var records = swap_with_group_allowance()
  records.machines[0].readings.push(reading("03-01", 0, 460))
  expect settle(records) fails :printed_out_of_service("M", _)

  records.history.push(added("02-11", "M", "north", "Design"))
  expect color_used(records) == [360, 300, 100]
}

test "a machine may be collected after the last period, and its pages then are unsettled" {
  var records = swap_with_group_allowance()
  records.machines[0].readings.push(reading("04-11", 0, 1000))
  collected = Date.read(each("2026-04-11", "9999-12-31")) else panic("it's a date")
  records.history[1] =
    :replaced(Replacement { date: samples.date("01-22"), serial: "M", by: "N", collected })
  expect color_used(records) == [360, 430, 410]
  expect settle(records).groups[0].unsettled == Pages { black: 0, color: 100 }
}

test "a machine that awaits collection adds no second allowance" {
  var records = swap_with_group_allowance()
  records.history[0] = added("01-01", "M", "north", "Sales", 0, 280)
  expect color_allowances(records) == [380, 380, 380]

  records.history.push(retired("02-01", "N"))
  records.machines[1].readings.truncate(2)
  expect color_allowances(records) == [380, 100, 100]
}

test "the allowance moves with the new machine, and the old one's pages stay behind" {
  var records = swap_with_group_allowance()
  records.contracts.push(monthly_contract("south", "Birch", 3))
  records.history[0] = added("01-01", "M", "north", "Sales", 0, 280)
  records.history.push(moved("02-01", "N", "south", "Legal"))
  february = settle(records).groups.map(statement => statement.periods[1].color.pages)
  expect february.map(pool => (pool.allowance, pool.used)) == [(100, 100), (280, 150)]
}
