// Makes records for the generated tests.
import random { Rng }
import time { Date }
import ./pages { Pages }
import ./records {
  Addition, Amendment, Change, Contract, Correction, Machine, Millionths, Move, Name, Prices,
  Reading, Records, Replacement, Resize, Retirement,
}
import ./samples { added, date, monthly_contract, moved, reading, replaced, resized, retired }

// Valid fleets.

fn any_name(edit rng: Rng, prefix: Str, choices: Int) -> Name { "{prefix}{rng.below(choices)}" }

fn any_pages(edit rng: Rng, limit: Int) -> Pages {
  Pages { black: rng.below(limit), color: rng.below(limit) }
}

fn any_millionths(edit rng: Rng) -> Millionths { Millionths.units(rng.below(1_000_001)) }
fn day_of_2026(number: Int) -> Date { date("01-01").plus_days(number) else panic("it's in 2026") }

fn any_prices(edit rng: Rng) -> Prices {
  Prices { black: any_millionths(edit rng), color: any_millionths(edit rng) }
}

// About half are a whole number of months after the start, where a period may begin.
fn any_amendments(edit rng: Rng, start: Date) -> List<Amendment> {
  var amendments = List<Amendment>()
  for day in start.through(date("07-31")) {
    if rng.below(if day.day == start.day { 5 } else { 120 }) > 0 { continue }
    terms = rng.below(3)
    amendments.push(Amendment {
      date: day,
      overage_price: if terms == 0 { none } else { any_prices(edit rng) },
      monthly_allowance: if terms == 1 { none } else { any_pages(edit rng, 100) },
    })
  }

  rng.shuffle(edit amendments)
  amendments
}

fn any_contract(edit rng: Rng, group: Name) -> Contract {
  start = day_of_2026(rng.below(35))
  Contract {
    group,
    customer: any_name(edit rng, "customer", 2),
    start,
    periods: 1 + rng.below(5),
    months_per_period: 1 + rng.below(2),
    monthly_allowance: any_pages(edit rng, 20),
    overage_price: any_prices(edit rng),
    amendments: any_amendments(edit rng, start),
    carry_periods: if rng.below(4) == 0 { none } else { rng.below(4) },
  }
}

// It may be on the day of the replacement, a few days later, or after every period.
fn any_collection(edit rng: Rng, replaced_on: Date) -> Date? {
  if rng.below(3) == 0 { return none }
  replaced_on.plus_days(rng.below([3, 20, 20, 500][rng.below(4)]))
}

fn awaits_collection(supplied: Records, serial: Text, today: Date) -> Bool {
  supplied.history.any(
    change => change is :replaced(swapped)
      and swapped.serial == serial
      and today < (swapped.collected else today)
  )
}

// Adds a change that's possible, given which machines are in service.
fn add_change(edit rng: Rng, edit supplied: Records, edit serving: Set<Text>, today: Date) {
  serial = any_name(edit rng, "serial", supplied.machines.size)
  spare = any_name(edit rng, "serial", supplied.machines.size)
  group = any_name(edit rng, "group", supplied.contracts.size)
  department = any_name(edit rng, "department", 3)
  if awaits_collection(supplied, serial, today) { return }

  if not serving.has(serial) {
    serving.add(serial)
    monthly_allowance = any_pages(edit rng, 300)
    supplied.history.push(:added(Addition {
      date: today,
      serial,
      group,
      department,
      monthly_allowance,
    }))
  } else if rng.below(4) == 0 {
    monthly_allowance = any_pages(edit rng, 300)
    supplied.history.push(:resized(Resize { date: today, serial, monthly_allowance }))
  } else if not serving.has(spare) and not awaits_collection(supplied, spare, today) {
    _ = serving.swap_remove(serial)
    serving.add(spare)
    collected = any_collection(edit rng, today)
    supplied.history.push(:replaced(Replacement { date: today, serial, by: spare, collected }))
  } else if rng.below(3) == 0 {
    _ = serving.swap_remove(serial)
    supplied.history.push(:retired(Retirement { date: today, serial }))
  } else {
    supplied.history.push(:moved(Move { date: today, serial, group, department }))
  }
}

// Five machines print for half a year, and are read and changed on random days.
pub fn any_records(seed: u32) -> Records {
  var rng = random.new(seed)
  fix = day_of_2026(rng.below(150))
  var supplied = Records {
    contracts: List.filled_by(3, number => any_contract(edit rng, "group{number}")),
    machines: List.filled_by(5, number => Machine {
      serial: "serial{number}",
      model: "model{number % 3}",
      readings: [],
    }),
    history: [],
    corrections: [
      Correction { model: "model0", factor: any_millionths(edit rng), from: fix },
      Correction { model: "model0", factor: any_millionths(edit rng), until: fix },
      Correction { model: "model1", factor: any_millionths(edit rng), until: fix },
    ],
  }

  var serving = Set<Text>(), counters = List.filled_by(5, _ => any_pages(edit rng, 1000))
  for number in 0..180 {
    today = day_of_2026(number)
    while rng.below(6) == 0 { add_change(edit rng, edit supplied, edit serving, today) }
    uncollected =
      supplied.machines.map(machine => awaits_collection(supplied, machine.serial, today))
    for at, edit machine in supplied.machines {
      Pages { black, color } = counters[at]
      if number == 0 or rng.below(20) == 0 {
        machine.readings.push(Reading { date: today, black, color })
      }

      if serving.has(machine.serial) or uncollected[at] {
        counters[at] = Pages { black: black + rng.below(15), color: color + rng.below(15) }
      }
    }
  }

  supplied
}

// Revisions of a valid fleet.

pub type Revision =
  | other_history
  | other_factors
  | other_customers
  | other_terms
  | lost_last_readings
  | lost_middle_reading
  | lost_moves
  | exchanged_kinds

// The groups and their periods stay the same. The first five revisions follow another fleet. The
// last three alter one machine, and keep its total unless they take pages into or out of a term.
pub fn revised(edit rng: Rng, take supplied: Records, revision: Revision) -> Records {
  other = any_records(u32(rng.below(1 << 32)))
  chosen = rng.below(supplied.machines.size)
  match revision {
    :other_history => (supplied.history, supplied.machines) = (other.history, other.machines)
    :other_factors => supplied.corrections = other.corrections
    :other_customers => for at, edit terms in supplied.contracts {
      terms.customer = other.contracts[at].customer
    }
    :other_terms => for at, edit terms in supplied.contracts {
      terms.monthly_allowance = other.contracts[at].monthly_allowance
      terms.overage_price = other.contracts[at].overage_price
      terms.carry_periods = other.contracts[at].carry_periods
      terms.amendments = other.contracts[at].amendments.filter(listed => terms.start <= listed.date)
    }
    :lost_last_readings => for at, edit machine in supplied.machines {
      machine.readings.truncate(other.machines[at].readings.size)
    }
    :lost_middle_reading => {
      edit readings = supplied.machines[chosen].readings
      if readings.size > 2 { _ = readings.remove(1 + rng.below(readings.size - 2)) }
    }
    :lost_moves => {
      serial = supplied.machines[chosen].serial
      supplied.history.retain(change => change is not :moved(move) or move.serial != serial)
    }
    :exchanged_kinds => for edit counters in supplied.machines[chosen].readings {
      swap(edit counters.black, edit counters.color)
    }
  }

  supplied
}

pub fn with_more_periods(edit rng: Rng, take supplied: Records) -> Records {
  for edit terms in supplied.contracts { terms.periods += rng.below(3) }
  supplied
}

// Five sets of records. Each revises an older set in up to three ways, or goes back to it, which
// makes ties. About half of the contracts are running, and gain periods along the way.
pub fn any_revisions(seed: u32) -> List<Records> {
  var files: List<Records> = [any_records(seed)], rng = random.new(seed)
  for _ in 1..5 {
    var next = copy files[rng.below(files.size)]
    match rng.below(6) {
      0 => {}
      1 => next.corrections = []
      else => for _ in 0..=rng.below(3) {
        revision = Revision.all[rng.below(Revision.all.size)]
        next = revised(edit rng, next, revision)
      }
    }

    files.push(next)
  }

  for group in 0..files[0].contracts.size {
    if rng.below(2) == 0 { continue }
    periods = List.filled_by(files.size, _ => 1 + rng.below(5)).sorted()
    for at, edit file in files { file.contracts[group].periods = periods[at] }
  }

  files
}

// Tangled records, which nobody has kept consistent. Two machines and a few days make ties common.

const tangled_days: List<Text> = ["01-30", "01-31", "02-01", "02-02"]

fn tangled_day(edit rng: Rng) -> Text { tangled_days[rng.below(tangled_days.size)] }

fn tangled_serial(edit rng: Rng) -> Name {
  if rng.below(3) > 0 { "A" } else { "B" }
}

fn tangled_change(edit rng: Rng) -> Change {
  on = tangled_day(edit rng)
  serial = tangled_serial(edit rng)
  match rng.below(5) {
    0 => added(on, serial, "north", "Sales")
    1 => moved(on, serial, "north", "Legal")
    2 => retired(on, serial)
    3 => resized(on, serial)
    else => {
      collected = if rng.below(3) == 0 { none } else { tangled_day(edit rng) }
      replaced(on, serial, tangled_serial(edit rng), collected)
    }
  }
}

fn tangled_machine(edit rng: Rng, serial: Name) -> Machine {
  var readings =
    List.filled_by(rng.below(3), _ => reading(tangled_day(edit rng), rng.below(2), rng.below(2)))
  if rng.below(4) > 0 { readings.push(reading(tangled_days[0], 0, 0)) }
  Machine { serial, model: "CX", readings }
}

fn tangled_bound(edit rng: Rng) -> Date? {
  if rng.below(2) == 0 { none } else { date(tangled_day(edit rng)) }
}

pub fn tangled_records(edit rng: Rng) -> Records {
  var history = List.filled_by(rng.below(4), _ => tangled_change(edit rng))
  history.insert(0, added(tangled_days[rng.below(2)], "A", "north", "Sales"))
  Records {
    contracts: [monthly_contract("north", "Acme", 1)],
    machines: [tangled_machine(edit rng, "A"), tangled_machine(edit rng, "B")],
    history,
    corrections: List.filled_by(rng.below(3), _ => Correction {
      model: "CX",
      factor: 0.5,
      from: tangled_bound(edit rng),
      until: tangled_bound(edit rng),
    }),
  }
}
