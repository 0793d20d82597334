// Tries the whole library on generated fleets.
import random { Rng }
import time { Date }
import ../fleet {
  compare, Credit, Period, Reassignment, resettle, resettle_after, Resettlement, settle, Settlement,
}
import ./model { Cents, Line, Owed }
import ./pages { Kind, Pages }
import ./records {
  Addition, Amendment, Contract, Correction, Machine, Millionths, Move, Name, Prices, Reading,
  Records, Replacement, Resize, Retirement,
}
import ./samples { date }

fn any_name(edit rng: Rng, prefix: Str, choices: Int) -> Name { "{prefix}{rng.below(choices)}" }

fn any_pages(edit rng: Rng, limit: Int) -> Pages {
  Pages { black: rng.below(limit), color: rng.below(limit) }
}

fn any_millionths(edit rng: Rng) -> Millionths { Millionths.units(rng.below(1_000_001)) }
fn day_of_2026(number: Int) -> Date { date("01-01").plus_days(number) else panic("it's in 2026") }

fn any_prices(edit rng: Rng) -> Prices {
  Prices { black: any_millionths(edit rng), color: any_millionths(edit rng) }
}

// About half are a whole number of months after the start, where a period may begin.
fn any_amendments(edit rng: Rng, start: Date) -> List<Amendment> {
  var amendments = List<Amendment>()
  for day in start.through(date("07-31")) {
    if rng.below(if day.day == start.day { 5 } else { 120 }) > 0 { continue }
    terms = rng.below(3)
    amendments.push(Amendment {
      date: day,
      overage_price: if terms == 0 { none } else { any_prices(edit rng) },
      monthly_allowance: if terms == 1 { none } else { any_pages(edit rng, 100) },
    })
  }

  rng.shuffle(edit amendments)
  amendments
}

fn any_contract(edit rng: Rng, group: Name) -> Contract {
  start = day_of_2026(rng.below(35))
  Contract {
    group,
    customer: any_name(edit rng, "customer", 2),
    start,
    periods: 1 + rng.below(5),
    months_per_period: 1 + rng.below(2),
    monthly_allowance: any_pages(edit rng, 20),
    overage_price: any_prices(edit rng),
    amendments: any_amendments(edit rng, start),
    carry_periods: if rng.below(4) == 0 { none } else { rng.below(4) },
  }
}

// It may be on the day of the replacement, a few days later, or after every period.
fn any_collection(edit rng: Rng, replaced_on: Date) -> Date? {
  if rng.below(3) == 0 { return none }
  replaced_on.plus_days(rng.below([3, 20, 20, 500][rng.below(4)]))
}

fn awaits_collection(supplied: Records, serial: Text, today: Date) -> Bool {
  supplied.history.any(
    change => change is :replaced(swapped)
      and swapped.serial == serial
      and today < (swapped.collected else today)
  )
}

// Adds a change that's possible, given which machines are in service.
fn add_change(edit rng: Rng, edit supplied: Records, edit serving: Set<Text>, today: Date) {
  serial = any_name(edit rng, "serial", supplied.machines.size)
  spare = any_name(edit rng, "serial", supplied.machines.size)
  group = any_name(edit rng, "group", supplied.contracts.size)
  department = any_name(edit rng, "department", 3)
  if awaits_collection(supplied, serial, today) { return }

  if not serving.has(serial) {
    serving.add(serial)
    monthly_allowance = any_pages(edit rng, 300)
    supplied.history.push(:added(Addition {
      date: today,
      serial,
      group,
      department,
      monthly_allowance,
    }))
  } else if rng.below(4) == 0 {
    monthly_allowance = any_pages(edit rng, 300)
    supplied.history.push(:resized(Resize { date: today, serial, monthly_allowance }))
  } else if not serving.has(spare) and not awaits_collection(supplied, spare, today) {
    _ = serving.swap_remove(serial)
    serving.add(spare)
    collected = any_collection(edit rng, today)
    supplied.history.push(:replaced(Replacement { date: today, serial, by: spare, collected }))
  } else if rng.below(3) == 0 {
    _ = serving.swap_remove(serial)
    supplied.history.push(:retired(Retirement { date: today, serial }))
  } else {
    supplied.history.push(:moved(Move { date: today, serial, group, department }))
  }
}

// Five machines print for half a year, and are read and changed on random days.
fn any_records(seed: u32) -> Records {
  var rng = random.new(seed)
  fix = day_of_2026(rng.below(150))
  var supplied = Records {
    contracts: List.filled_by(3, number => any_contract(edit rng, "group{number}")),
    machines: List.filled_by(5, number => Machine {
      serial: "serial{number}",
      model: "model{number % 3}",
      readings: [],
    }),
    history: [],
    corrections: [
      Correction { model: "model0", factor: any_millionths(edit rng), from: fix },
      Correction { model: "model0", factor: any_millionths(edit rng), until: fix },
      Correction { model: "model1", factor: any_millionths(edit rng), until: fix },
    ],
  }

  var serving = Set<Text>(), counters = List.filled_by(5, _ => any_pages(edit rng, 1000))
  for number in 0..180 {
    today = day_of_2026(number)
    while rng.below(6) == 0 { add_change(edit rng, edit supplied, edit serving, today) }
    uncollected =
      supplied.machines.map(machine => awaits_collection(supplied, machine.serial, today))
    for at, edit machine in supplied.machines {
      Pages { black, color } = counters[at]
      if number == 0 or rng.below(20) == 0 {
        machine.readings.push(Reading { date: today, black, color })
      }

      if serving.has(machine.serial) or uncollected[at] {
        counters[at] = Pages { black: black + rng.below(15), color: color + rng.below(15) }
      }
    }
  }

  supplied
}

fn lines_of(settled: Settlement) -> List<Line> {
  settled.groups.flat_map(statement => Kind.all.flat_map(kind => statement.periods.map(period => {
    bill = if kind == :black { period.black } else { period.color }
    Line {
      group: statement.group,
      customer: statement.customer,
      kind,
      first_day: period.first_day,
      allowance: bill.pages.allowance,
      by_department: Map.of(bill.departments, share => (share.department, Int(share.pages))),
      expired: bill.pages.expired,
      left: bill.pages.carried_forward,
      cents: bill.charge.units,
      cents_by_department: Map.of(
        bill.departments,
        share => (share.department, share.charge.units),
      ),
    }
  })))
}

fn owed_in(outcome: Resettlement) -> List<Owed> {
  outcome.credits.map(owed => Owed {
    customer: Cents {
      name: owed.customer,
      billed: owed.billed.units,
      rebuilt: owed.rebuilt.units,
      credit: owed.credit.units,
    },
    shortfall: owed.shortfall.units,
    paid_under: owed.paid_under,
    departments: owed.departments.map(line => Cents {
      name: line.department,
      billed: line.billed.units,
      rebuilt: line.rebuilt.units,
      credit: line.credit.units,
    }),
  })
}

test "every period and every credit matches the day-by-day model" (seed: u32) {
  supplied = any_records(seed)
  billed = model.settle(Records { ..supplied, corrections: [] })
  rebuilt = model.settle(supplied)
  outcome = resettle(supplied)
  expect lines_of(outcome.billed) == billed
  expect lines_of(outcome.rebuilt) == rebuilt
  expect owed_in(outcome) == model.compare(billed, rebuilt)
}

type Revision = history | readings | factors | customers | terms

// Takes one part of the records from another fleet, or loses the readings beyond as many as it has.
// The groups and their periods stay the same.
fn revise(edit supplied: Records, revision: Revision, other: Records) {
  match revision {
    :history => (supplied.history, supplied.machines) = (other.history, other.machines)
    :readings => for at, edit machine in supplied.machines {
      machine.readings.truncate(other.machines[at].readings.size)
    }
    :factors => supplied.corrections = other.corrections
    :customers => for at, edit terms in supplied.contracts {
      terms.customer = other.contracts[at].customer
    }
    :terms => for at, edit terms in supplied.contracts {
      terms.monthly_allowance = other.contracts[at].monthly_allowance
      terms.overage_price = other.contracts[at].overage_price
      terms.carry_periods = other.contracts[at].carry_periods
      terms.amendments = other.contracts[at].amendments.filter(listed => terms.start <= listed.date)
    }
  }
}

test "credits between two sets of records match the model, as revisions pile up" (seed: u32) {
  (earlier, other) = (any_records(seed), any_records(seed +% 1))
  (billed, billed_lines) = (settle(earlier), model.settle(earlier))
  var latest = copy earlier, revisions: List<Revision> = Revision.all, rng = random.new(seed)
  rng.shuffle(edit revisions)
  for revision in revisions {
    revise(edit latest, revision, other)
    expect owed_in(compare(billed, settle(latest)))
      == model.compare(billed_lines, model.settle(latest))
  }
}

// Five sets of records. Each revises one part of an older set, or goes back to it, which makes
// ties. About half of the contracts are running, and gain periods along the way.
fn any_revisions(seed: u32) -> List<Records> {
  var files: List<Records> = [any_records(seed)], rng = random.new(seed)
  for number in 1..5 {
    var next = copy files[rng.below(files.size)]
    match rng.below(6) {
      0 => {}
      1 => next.corrections = []
      else => revise(
        edit next,
        Revision.all[rng.below(Revision.all.size)],
        any_records(seed +% u32(number)),
      )
    }

    files.push(next)
  }

  for group in 0..files[0].contracts.size {
    if rng.below(2) == 0 { continue }
    periods = List.filled_by(files.size, _ => 1 + rng.below(5)).sorted()
    for at, edit file in files { file.contracts[group].periods = periods[at] }
  }

  files
}

fn with_periods_of(earlier: Records, take latest: Records) -> Records {
  for at, edit terms in latest.contracts { terms.periods = earlier.contracts[at].periods }
  latest
}

fn with_more_periods(edit rng: Rng, take supplied: Records) -> Records {
  for edit terms in supplied.contracts { terms.periods += rng.below(3) }
  supplied
}

fn cents_charged(customer: Text, lines: [Line]) -> Int {
  lines.filter(line => line.customer == customer).sum(line => line.cents)
}

test "a customer's credits add up to their original invoices less their lowest settlement" (
  seed: u32,
) {
  files = any_revisions(seed)
  var invoices = List<Line>(), settlements = List<List<Line>>(), paid_out = List<Credit>()
  for at, latest in files {
    invoices = model.filled_from(invoices, lines_of(settle(Records { ..latest, corrections: [] })))
    settlements.push(lines_of(settle(latest)))
    all = [invoices] + settlements.map(lines => model.filled_from(lines, invoices))
    paid_out += resettle_after(files[..at], latest).credits
    for customer in ["customer0", "customer1"] {
      lowest = all.map(lines => cents_charged(customer, lines)).min() else panic("some")
      expect paid_out.filter(owed => owed.customer == customer).sum(owed => owed.credit.units)
        == cents_charged(customer, invoices) - lowest
    }
  }
}

test "credits after several resettlements match the model" (seed: u32) {
  files = any_revisions(seed)
  settlements = files.map(file => model.settle(file))
  var invoices = List<Line>()
  for at, latest in files {
    invoices = model.filled_from(invoices, model.settle(Records { ..latest, corrections: [] }))
    earlier = [invoices] + settlements[..at].map(lines => model.filled_from(lines, invoices))
    outcome = resettle_after(files[..at], latest)
    expect owed_in(outcome) == model.compare_after(earlier, settlements[at])
    expect lines_of(outcome.billed) == if at == 0 { invoices } else { settlements[at - 1] }
    expect lines_of(outcome.rebuilt) == settlements[at]
  }
}

test "the recounted machines match the model" (seed: u32) {
  files = any_revisions(seed)
  for at in 1..files.size {
    billed = model.settled_pages(files[at - 1])
    rebuilt = model.settled_pages(with_periods_of(files[at - 1], files[at]))
    recounted = resettle_after(files[..at], files[at]).recounted
    expect recounted.map(machine => (machine.serial, Int(machine.billed), Int(machine.rebuilt)))
      == model.recounted(billed, rebuilt)
  }
}

fn pages_used(settled: Settlement) -> Int {
  lines_of(settled).sum(line => line.by_department.values().sum())
}

test "no page leaves the bills or joins them without a recounted machine to explain it" (
  seed: u32,
) {
  files = any_revisions(seed)
  for at in 1..files.size {
    outcome = resettle_after(files[..at], files[at])
    expect outcome.recounted.sum(machine => Int(machine.billed) - Int(machine.rebuilt))
      == pages_used(outcome.billed) - pages_used(settle(with_periods_of(files[at - 1], files[at])))
  }
}

type Slip = exchanged_kinds | lost_middle_reading | lost_moves

// Each of these leaves a machine's total the same, unless it takes pages into or out of a term.
fn with_slip(edit rng: Rng, take supplied: Records, slip: Slip) -> Records {
  edit machine = supplied.machines[rng.below(supplied.machines.size)]
  match slip {
    :exchanged_kinds => for edit counters in machine.readings {
      swap(edit counters.black, edit counters.color)
    }
    :lost_middle_reading => if machine.readings.size > 2 {
      _ = machine.readings.remove(1 + rng.below(machine.readings.size - 2))
    }
    :lost_moves =>
      supplied.history.retain(change => change is not :moved(move) or move.serial != machine.serial)
  }

  supplied
}

test "the shifted machines match the model, whatever the corrections are" (seed: u32) {
  earlier = any_records(seed)
  billed = model.counted_pages(earlier)
  revised = Records { ..earlier, corrections: any_records(seed +% 1).corrections }
  var rng = random.new(seed)
  for slip in Slip.all {
    latest = with_slip(edit rng, revised, slip)
    shifted = resettle_after([latest, earlier], with_more_periods(edit rng, latest)).shifted
    expect shifted.map(machine => (machine.serial, Int(machine.pages)))
      == model.shifted(billed, model.counted_pages(latest))
  }
}

fn uncorrected_pages(supplied: Records) -> List<Int> {
  lines_of(settle(Records { ..supplied, corrections: [] }))
    .map(line => line.by_department.values().sum())
}

test "unless a machine is pointed out, each group has the same pages in each billed period" (
  seed: u32,
) {
  earlier = any_records(seed)
  var rng = random.new(seed)
  for slip in Slip.all {
    latest = with_slip(edit rng, earlier, slip)
    outcome = resettle_after([earlier], with_more_periods(edit rng, latest))
    if outcome.recounted.is_empty() and outcome.shifted.is_empty() {
      expect uncorrected_pages(latest) == uncorrected_pages(earlier)
    }
  }
}

// The other fleet's corrections have other dates too, so the machines' service is cut differently.
test "other factors, other terms and more periods never list a machine as recounted or shifted" (
  seed: u32,
) {
  (earlier, other) = (any_records(seed), any_records(seed +% 1))
  var amended = copy earlier, rng = random.new(seed)
  revise(edit amended, :terms, other)
  for latest in [
    Records { ..earlier, corrections: other.corrections },
    Records { ..earlier, corrections: [] },
    amended,
    with_more_periods(edit rng, earlier),
    with_more_periods(edit rng, Records { ..amended, corrections: other.corrections }),
  ] {
    outcome = resettle_after([earlier], latest)
    expect outcome.recounted == [] and outcome.shifted == []
  }
}

test "a group is reassigned exactly if its customer differs from the last file's" (seed: u32) {
  files = any_revisions(seed)
  for at in 1..files.size {
    expected = files[at].contracts.filter_map(now => {
      was = try files[at - 1].contracts.first_where(terms => terms.group == now.group)
      if was.customer == now.customer { return none }
      Reassignment { group: now.group, billed: was.customer, rebuilt: now.customer }
    })

    reordered = Records { ..files[at], contracts: files[at].contracts.reversed() }
    expect resettle_after(files[..at], reordered).reassigned == expected
  }
}

test "the unread machines match the model, whatever the earlier records were" (seed: u32) {
  files = any_revisions(seed)
  for at, latest in files {
    unread = resettle_after(files[..at], latest).unread
    expect unread.map(listed => (listed.serial, listed.date)) == model.unread(latest)
  }
}

test "unless a machine is unread, no later reading can change its settled pages" (seed: u32) {
  var supplied = any_records(seed)
  for edit terms in supplied.contracts { terms.periods = min(terms.periods, 2) }
  outcome = resettle(supplied)
  for at, machine in supplied.machines {
    if outcome.unread.any(listed => listed.serial == machine.serial) { continue }
    var read_again = copy supplied
    read_again.machines[at].readings.push(Reading {
      date: date("12-31"),
      black: 99_999,
      color: 99_999,
    })

    settled = settle(read_again) catch :printed_out_of_service(_, _) { continue }
    expect lines_of(settled) == lines_of(outcome.rebuilt)
  }
}

test "the groups account for every page on the counters" (seed: u32) {
  supplied = any_records(seed)
  on_counters = supplied.machines.map(machine => {
    (first, last) = (machine.readings[0], machine.readings[machine.readings.size - 1])
    last.black + last.color - first.black - first.color
  })

  rebuilt = resettle(supplied).rebuilt
  expect rebuilt.machines.map(machine => machine.corrected.black + machine.corrected.color)
    == on_counters
  expect on_counters.sum() == rebuilt.groups.sum(
    statement => statement.unsettled.black
      + statement.unsettled.color
      + statement.periods.sum(period => period.black.pages.used + period.color.pages.used)
  )
}

test "replacing a machine under warranty, and swapping it back, changes no statement" (seed: u32) {
  supplied = any_records(seed)
  var swapped = Records { ..supplied, history: [] }
  swapped.machines.push(Machine { serial: "spare", model: "model0", readings: [] })
  for change in supplied.history {
    swapped.history.push(change)
    :added(new) = change else continue
    swapped.history.push(:replaced(Replacement { date: new.date, serial: new.serial, by: "spare" }))
    swapped.history.push(:replaced(Replacement { date: new.date, serial: "spare", by: new.serial }))
  }

  expect settle(swapped).groups == settle(supplied).groups
}

test "however late the old machines are collected, no group's allowance changes" (seed: u32) {
  supplied = any_records(seed)
  var at_once = copy supplied
  for edit change in at_once.history {
    if edit change is :replaced(swapped) { swapped.collected = none }
  }

  // Their pages would be refused, with no day in service.
  for edit machine in at_once.machines { machine.readings.truncate(1) }
  expect lines_of(settle(supplied)).map(line => line.allowance)
    == lines_of(settle(at_once)).map(line => line.allowance)
}

fn periods_ended_before(day: Date, settled: Settlement) -> List<Period> {
  settled.groups.flat_map(statement => statement.periods.filter(period => period.last_day < day))
}

test "an amendment or a resize never changes a period that ended before its date" (seed: u32) {
  supplied = any_records(seed)
  settled = settle(supplied)
  for day in supplied.contracts.flat_map(terms => terms.amendments.map(listed => listed.date))
      + supplied.history.filter(change => change is :resized(_)).map(change => change.date()) {
    var so_far = copy supplied
    so_far.history.retain(change => change is not :resized(_) or change.date() < day)
    for edit terms in so_far.contracts { terms.amendments.retain(listed => listed.date < day) }
    expect periods_ended_before(day, settle(so_far)) == periods_ended_before(day, settled)
  }
}

test "amendments, resizes and expiry never change what a department printed" (seed: u32) {
  supplied = any_records(seed)
  var plain = copy supplied
  plain.history.retain(change => change is not :resized(_))
  for edit terms in plain.contracts {
    terms = Contract { ..terms, amendments: [], carry_periods: none }
  }

  outcome = resettle_after([plain], supplied)
  expect lines_of(outcome.rebuilt).map(line => line.by_department)
    == lines_of(outcome.billed).map(line => line.by_department)
  expect outcome.recounted == [] and outcome.shifted == []
}

test "the order of the records doesn't move a page or a cent" (seed: u32) {
  supplied = any_records(seed)
  var reordered = copy supplied
  reordered.contracts.reverse()
  reordered.machines.reverse()
  reordered.corrections.reverse()
  reordered.history.sort_by(change => -change.date().day_number())
  for edit terms in reordered.contracts { terms.amendments.reverse() }
  for edit machine in reordered.machines { machine.readings.reverse() }
  expect resettle(reordered) == resettle(supplied)
}

// Every number and date here can be anything that its type allows.
test "extreme values are settled or refused, and never panic" (
  days: [Date; 3],
  printed: Pages,
  monthly_allowance: Pages,
  overage_price: Prices,
  months_per_period: records.Positive,
  factor: records.Factor,
  carry_periods: pages.Count?,
  new_terms: (Prices, Pages)?,
  collected: Date?,
) {
  (start, first, last) = (days[0], min(days[1], days[2]), max(days[1], days[2]))
  readings: List<Reading> = [
    Reading { date: first, black: 0, color: 0 },
    Reading { date: last, black: printed.black, color: printed.color },
  ]
  serials: List<Name> = ["A", "B"]
  var supplied = Records {
    contracts: [
      Contract {
        group: "north",
        customer: "Acme",
        start,
        periods: 2,
        months_per_period,
        overage_price,
        carry_periods,
      },
    ],
    machines: serials.map(serial => Machine { serial, model: "CX", readings }),
    history: serials.map(serial => :added(Addition {
      date: first,
      serial,
      group: "north",
      department: serial,
      monthly_allowance,
    })),
    corrections: [Correction { model: "CX", factor }],
  }

  if new_terms is some((prices, allowance)) {
    supplied.contracts[0].amendments = [
      Amendment { date: max(start, last), overage_price: prices, monthly_allowance: allowance },
    ]
    supplied.history.push(:resized(Resize {
      date: last,
      serial: "A",
      monthly_allowance: allowance,
    }))
  }

  if collected is some(day) and first < day {
    supplied.machines.push(Machine { serial: "C", model: "CX", readings })
    supplied.history.push(:replaced(Replacement { date: first, serial: "B", by: "C", collected }))
  }

  outcome = resettle(supplied) catch refusal {
    expect refusal is :too_large | :contract_too_long(_)
      or (first == last and refusal is :conflicting_readings(_, _))
    return
  }

  expect outcome.rebuilt.machines.all(machine => machine.counted == printed)
}
