// Tries the whole library on the fleets from generators.tests. Some tests compare it with the slow
// model in model.tests, and the rest check a rule directly.
import random
import time { Date }
import ../fleet {
  compare, Credit, Period, Reassignment, resettle, resettle_after, Resettlement, settle, Settlement,
}
import ./generators {
  any_records, any_revisions, revised, Revision, tangled_records, with_more_periods,
}
import ./model { Cents, Line, Owed }
import ./pages { Kind, Pages }
import ./records {
  Addition, Amendment, Contract, Correction, Machine, Name, Prices, Reading, Records, Replacement,
  Resize,
}
import ./samples { date }

fn lines_of(settled: Settlement) -> List<Line> {
  settled.groups.flat_map(statement => Kind.all.flat_map(kind => statement.periods.map(period => {
    bill = if kind == :black { period.black } else { period.color }
    Line {
      group: statement.group,
      customer: statement.customer,
      kind,
      first_day: period.first_day,
      allowance: bill.pages.allowance,
      by_department: Map.of(bill.departments, share => (share.department, Int(share.pages))),
      expired: bill.pages.expired,
      left: bill.pages.carried_forward,
      cents: bill.charge.units,
      cents_by_department: Map.of(
        bill.departments,
        share => (share.department, share.charge.units),
      ),
    }
  })))
}

fn owed_in(outcome: Resettlement) -> List<Owed> {
  outcome.credits.map(owed => Owed {
    customer: Cents {
      name: owed.customer,
      billed: owed.billed.units,
      rebuilt: owed.rebuilt.units,
      credit: owed.credit.units,
    },
    shortfall: owed.shortfall.units,
    paid_under: owed.paid_under,
    departments: owed.departments.map(line => Cents {
      name: line.department,
      billed: line.billed.units,
      rebuilt: line.rebuilt.units,
      credit: line.credit.units,
    }),
  })
}

fn cents_charged(customer: Text, lines: [Line]) -> Int {
  lines.filter(line => line.customer == customer).sum(line => line.cents)
}

fn pages_used(settled: Settlement) -> Int {
  lines_of(settled).sum(line => line.by_department.values().sum())
}

fn uncorrected_pages(supplied: Records) -> List<Int> {
  lines_of(settle(Records { ..supplied, corrections: [] }))
    .map(line => line.by_department.values().sum())
}

fn periods_ended_before(day: Date, settled: Settlement) -> List<Period> {
  settled.groups.flat_map(statement => statement.periods.filter(period => period.last_day < day))
}

fn with_periods_of(earlier: Records, take latest: Records) -> Records {
  for at, edit terms in latest.contracts { terms.periods = earlier.contracts[at].periods }
  latest
}

// One set of records.

test "every period and every credit matches the day-by-day model" (seed: u32) {
  supplied = any_records(seed)
  billed = model.settle(Records { ..supplied, corrections: [] })
  rebuilt = model.settle(supplied)
  outcome = resettle(supplied)
  expect lines_of(outcome.billed) == billed
  expect lines_of(outcome.rebuilt) == rebuilt
  expect owed_in(outcome) == model.compare(billed, rebuilt)
}

test "the groups account for every page on the counters" (seed: u32) {
  supplied = any_records(seed)
  on_counters = supplied.machines.map(machine => {
    (first, last) = (machine.readings[0], machine.readings[machine.readings.size - 1])
    last.black + last.color - first.black - first.color
  })

  rebuilt = resettle(supplied).rebuilt
  expect rebuilt.machines.map(machine => machine.corrected.black + machine.corrected.color)
    == on_counters
  expect on_counters.sum() == rebuilt.groups.sum(
    statement => statement.unsettled.black
      + statement.unsettled.color
      + statement.periods.sum(period => period.black.pages.used + period.color.pages.used)
  )
}

test "replacing a machine under warranty, and swapping it back, changes no statement" (seed: u32) {
  supplied = any_records(seed)
  var swapped = Records { ..supplied, history: [] }
  swapped.machines.push(Machine { serial: "spare", model: "model0", readings: [] })
  for change in supplied.history {
    swapped.history.push(change)
    :added(new) = change else continue
    swapped.history.push(:replaced(Replacement { date: new.date, serial: new.serial, by: "spare" }))
    swapped.history.push(:replaced(Replacement { date: new.date, serial: "spare", by: new.serial }))
  }

  expect settle(swapped).groups == settle(supplied).groups
}

test "however late the old machines are collected, no group's allowance changes" (seed: u32) {
  supplied = any_records(seed)
  var at_once = copy supplied
  for edit change in at_once.history {
    if edit change is :replaced(swapped) { swapped.collected = none }
  }

  // Their pages would be refused, with no day in service.
  for edit machine in at_once.machines { machine.readings.truncate(1) }
  expect lines_of(settle(supplied)).map(line => line.allowance)
    == lines_of(settle(at_once)).map(line => line.allowance)
}

test "an amendment or a resize never changes a period that ended before its date" (seed: u32) {
  supplied = any_records(seed)
  settled = settle(supplied)
  for day in supplied.contracts.flat_map(terms => terms.amendments.map(listed => listed.date))
      + supplied.history.filter(change => change is :resized(_)).map(change => change.date()) {
    var so_far = copy supplied
    so_far.history.retain(change => change is not :resized(_) or change.date() < day)
    for edit terms in so_far.contracts { terms.amendments.retain(listed => listed.date < day) }
    expect periods_ended_before(day, settle(so_far)) == periods_ended_before(day, settled)
  }
}

test "amendments, resizes and expiry never change what a department printed" (seed: u32) {
  supplied = any_records(seed)
  var plain = copy supplied
  plain.history.retain(change => change is not :resized(_))
  for edit terms in plain.contracts {
    terms = Contract { ..terms, amendments: [], carry_periods: none }
  }

  outcome = resettle_after([plain], supplied)
  expect lines_of(outcome.rebuilt).map(line => line.by_department)
    == lines_of(outcome.billed).map(line => line.by_department)
  expect outcome.recounted == [] and outcome.shifted == []
}

test "the order of the records doesn't move a page or a cent" (seed: u32) {
  supplied = any_records(seed)
  var reordered = copy supplied
  reordered.contracts.reverse()
  reordered.machines.reverse()
  reordered.corrections.reverse()
  reordered.history.sort_by(change => -change.date().day_number())
  for edit terms in reordered.contracts { terms.amendments.reverse() }
  for edit machine in reordered.machines { machine.readings.reverse() }
  expect resettle(reordered) == resettle(supplied)
}

// Every number and date here can be anything that its type allows.
test "extreme values are settled or refused, and never panic" (
  days: [Date; 3],
  printed: Pages,
  monthly_allowance: Pages,
  overage_price: Prices,
  months_per_period: records.Positive,
  factor: records.Factor,
  carry_periods: pages.Count?,
  new_terms: (Prices, Pages)?,
  collected: Date?,
) {
  (start, first, last) = (days[0], min(days[1], days[2]), max(days[1], days[2]))
  readings: List<Reading> = [
    Reading { date: first, black: 0, color: 0 },
    Reading { date: last, black: printed.black, color: printed.color },
  ]
  serials: List<Name> = ["A", "B"]
  var supplied = Records {
    contracts: [
      Contract {
        group: "north",
        customer: "Acme",
        start,
        periods: 2,
        months_per_period,
        overage_price,
        carry_periods,
      },
    ],
    machines: serials.map(serial => Machine { serial, model: "CX", readings }),
    history: serials.map(serial => :added(Addition {
      date: first,
      serial,
      group: "north",
      department: serial,
      monthly_allowance,
    })),
    corrections: [Correction { model: "CX", factor }],
  }

  if new_terms is some((prices, allowance)) {
    supplied.contracts[0].amendments = [
      Amendment { date: max(start, last), overage_price: prices, monthly_allowance: allowance },
    ]
    supplied.history.push(:resized(Resize {
      date: last,
      serial: "A",
      monthly_allowance: allowance,
    }))
  }

  if collected is some(day) and first < day {
    supplied.machines.push(Machine { serial: "C", model: "CX", readings })
    supplied.history.push(:replaced(Replacement { date: first, serial: "B", by: "C", collected }))
  }

  outcome = resettle(supplied) catch refusal {
    expect refusal is :too_large | :contract_too_long(_)
      or (first == last and refusal is :conflicting_readings(_, _))
    return
  }

  expect outcome.rebuilt.machines.all(machine => machine.counted == printed)
}

// Credits when the records are revised.

test "credits between two sets of records match the model, as revisions pile up" (seed: u32) {
  earlier = any_records(seed)
  (billed, billed_lines) = (settle(earlier), model.settle(earlier))
  var latest = copy earlier, revisions: List<Revision> = Revision.all, rng = random.new(seed)
  rng.shuffle(edit revisions)
  for revision in revisions {
    latest = revised(edit rng, latest, revision)
    expect owed_in(compare(billed, settle(latest)))
      == model.compare(billed_lines, model.settle(latest))
  }
}

test "credits after several resettlements match the model" (seed: u32) {
  files = any_revisions(seed)
  settlements = files.map(file => model.settle(file))
  var invoices = List<Line>()
  for at, latest in files {
    invoices = model.filled_from(invoices, model.settle(Records { ..latest, corrections: [] }))
    earlier = [invoices] + settlements[..at].map(lines => model.filled_from(lines, invoices))
    outcome = resettle_after(files[..at], latest)
    expect owed_in(outcome) == model.compare_after(earlier, settlements[at])
    expect lines_of(outcome.billed) == if at == 0 { invoices } else { settlements[at - 1] }
    expect lines_of(outcome.rebuilt) == settlements[at]
  }
}

test "a customer's credits add up to their original invoices less their lowest settlement" (
  seed: u32,
) {
  files = any_revisions(seed)
  var invoices = List<Line>(), settlements = List<List<Line>>(), paid_out = List<Credit>()
  for at, latest in files {
    invoices = model.filled_from(invoices, lines_of(settle(Records { ..latest, corrections: [] })))
    settlements.push(lines_of(settle(latest)))
    all = [invoices] + settlements.map(lines => model.filled_from(lines, invoices))
    paid_out += resettle_after(files[..at], latest).credits
    for customer in ["customer0", "customer1"] {
      lowest = all.map(lines => cents_charged(customer, lines)).min() else panic("some")
      expect paid_out.filter(owed => owed.customer == customer).sum(owed => owed.credit.units)
        == cents_charged(customer, invoices) - lowest
    }
  }
}

// What's pointed out.

test "the recounted machines match the model" (seed: u32) {
  files = any_revisions(seed)
  for at in 1..files.size {
    billed = model.settled_pages(files[at - 1])
    rebuilt = model.settled_pages(with_periods_of(files[at - 1], files[at]))
    recounted = resettle_after(files[..at], files[at]).recounted
    expect recounted.map(machine => (machine.serial, Int(machine.billed), Int(machine.rebuilt)))
      == model.recounted(billed, rebuilt)
  }
}

test "no page leaves the bills or joins them without a recounted machine to explain it" (
  seed: u32,
) {
  files = any_revisions(seed)
  for at in 1..files.size {
    outcome = resettle_after(files[..at], files[at])
    expect outcome.recounted.sum(machine => Int(machine.billed) - Int(machine.rebuilt))
      == pages_used(outcome.billed) - pages_used(settle(with_periods_of(files[at - 1], files[at])))
  }
}

test "the shifted machines match the model, whatever the corrections are" (seed: u32) {
  earlier = any_records(seed)
  billed = model.counted_pages(earlier)
  var rng = random.new(seed)
  recorrected = revised(edit rng, earlier, :other_factors)
  for revision in Revision.all {
    latest = revised(edit rng, recorrected, revision)
    shifted = resettle_after([latest, earlier], with_more_periods(edit rng, latest)).shifted
    expect shifted.map(machine => (machine.serial, Int(machine.pages)))
      == model.shifted(billed, model.counted_pages(latest))
  }
}

test "unless a machine is pointed out, each group has the same pages in each billed period" (
  seed: u32,
) {
  earlier = any_records(seed)
  var rng = random.new(seed)
  for revision in Revision.all {
    latest = revised(edit rng, earlier, revision)
    outcome = resettle_after([earlier], with_more_periods(edit rng, latest))
    if outcome.recounted.is_empty() and outcome.shifted.is_empty() {
      expect uncorrected_pages(latest) == uncorrected_pages(earlier)
    }
  }
}

// The other fleet's corrections have other dates too, so the machines' service is cut differently.
test "other factors, other terms and more periods never list a machine as recounted or shifted" (
  seed: u32,
) {
  earlier = any_records(seed)
  var rng = random.new(seed)
  recorrected = revised(edit rng, earlier, :other_factors)
  amended = revised(edit rng, earlier, :other_terms)
  for latest in [
    recorrected,
    Records { ..earlier, corrections: [] },
    amended,
    with_more_periods(edit rng, earlier),
    with_more_periods(edit rng, Records { ..amended, corrections: recorrected.corrections }),
  ] {
    outcome = resettle_after([earlier], latest)
    expect outcome.recounted == [] and outcome.shifted == []
  }
}

test "a group is reassigned exactly if its customer differs from the last file's" (seed: u32) {
  files = any_revisions(seed)
  for at in 1..files.size {
    expected = files[at].contracts.filter_map(now => {
      was = try files[at - 1].contracts.first_where(terms => terms.group == now.group)
      if was.customer == now.customer { return none }
      Reassignment { group: now.group, billed: was.customer, rebuilt: now.customer }
    })

    reordered = Records { ..files[at], contracts: files[at].contracts.reversed() }
    expect resettle_after(files[..at], reordered).reassigned == expected
  }
}

test "the unread machines match the model, whatever the earlier records were" (seed: u32) {
  files = any_revisions(seed)
  for at, latest in files {
    unread = resettle_after(files[..at], latest).unread
    expect unread.map(listed => (listed.serial, listed.date)) == model.unread(latest)
  }
}

test "the unread machines match the model when changes and readings share their days" (seed: u32) {
  var rng = random.new(seed)
  for _ in 0..100 {
    supplied = Records { ..tangled_records(edit rng), corrections: [] }
    if not model.are_consistent(supplied) { continue }
    expect resettle(supplied).unread.map(listed => (listed.serial, listed.date))
      == model.unread(supplied)
  }
}

test "unless a machine is unread, no later reading can change its settled pages" (seed: u32) {
  var supplied = any_records(seed)
  for edit terms in supplied.contracts { terms.periods = min(terms.periods, 2) }
  outcome = resettle(supplied)
  for at, machine in supplied.machines {
    if outcome.unread.any(listed => listed.serial == machine.serial) { continue }
    var read_again = copy supplied
    read_again.machines[at].readings.push(Reading {
      date: date("12-31"),
      black: 99_999,
      color: 99_999,
    })

    settled = settle(read_again) catch :printed_out_of_service(_, _) { continue }
    expect lines_of(settled) == lines_of(outcome.rebuilt)
  }
}
