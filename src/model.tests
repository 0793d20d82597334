// A slow model of the rules, which lives through 2026 a day at a time. It shares only the types of
// the records with the library. All but `are_consistent` take the records to be valid.
import time { Date }
import ./pages { Kind, Pages }
import ./records { Change, Contract, Correction, Machine, Records }
import ./samples { date }

data Place { group: Text, department: Text, allowance: Pages }
data Diary { day: Date, places: Map<Text, Place> }
data Printed { day: Date, place: Place, black: Int, color: Int }

// One period of one group's pool.
pub data Line {
  group: Text,
  customer: Text,
  kind: Kind,
  first_day: Date,
  allowance: Int,
  by_department: Map<Text, Int>,
  expired: Int,
  left: Int,
  cents: Int,
  cents_by_department: Map<Text, Int>,
}

// A customer's figures or a department's, in cents.
pub data Cents { name: Text, billed: Int, rebuilt: Int, credit: Int }
pub data Owed { customer: Cents, shortfall: Int, departments: List<Cents>, paid_under: Int = 0 }

fn pick<T: Copy>(kind: Kind, black: T, color: T) -> T {
  if kind == :black { black } else { color }
}

fn diaries_of(supplied: Records) -> List<Diary> {
  var diaries = List<Diary>(), places = Map<Text, Place>()
  for day in date("01-01").through(date("12-31")) {
    for change in supplied.history {
      if change is :replaced(swapped) and swapped.date < day and swapped.collected == day {
        _ = places.swap_remove(swapped.serial)
      }
    }

    for change in supplied.history {
      match change {
        :added(new) if new.date == day => places[new.serial] = Place {
          group: new.group,
          department: new.department,
          allowance: new.monthly_allowance,
        }
        :moved(move) if move.date == day => places[move.serial] = Place {
          ..places[move.serial],
          group: move.group,
          department: move.department,
        }
        :retired(gone) if gone.date == day => _ = places.swap_remove(gone.serial)
        :replaced(swapped) if swapped.date == day => {
          places[swapped.by] = places[swapped.serial]
          places[swapped.serial].allowance = Pages { black: 0, color: 0 }
          if (swapped.collected else day) == day { _ = places.swap_remove(swapped.serial) }
        }
        :resized(resize) if resize.date == day =>
          places[resize.serial].allowance = resize.monthly_allowance
        else => {}
      }
    }

    diaries.push(Diary { day, places })
  }

  diaries
}

fn millionths_miscounted(supplied: Records, machine: Machine, day: Date) -> Int {
  supplied.corrections.sum(correction => {
    has_begun = correction.from is not some(from) or from <= day
    is_fixed = correction.until is some(until) and until <= day
    if correction.model == machine.model and has_begun and not is_fixed {
      correction.factor.units
    } else {
      0
    }
  })
}

fn printed_by(supplied: Records, machine: Machine, diaries: [Diary]) -> List<Printed> {
  readings = machine.readings.sorted_by(reading => reading.date)
  var printed = List<Printed>(), miscounted = 0, moved = 0
  for at in 1..readings.size {
    (before, after) = (readings[at - 1], readings[at])
    served = diaries.filter(
      diary => before.date <= diary.day < after.date and diary.places.has(machine.serial)
    )
    for done, diary in served {
      black = days_share(after.black - before.black, done, served.size)
      color = days_share(after.color - before.color, done, served.size)
      miscounted += color * millionths_miscounted(supplied, machine, diary.day)
      today = (miscounted + 500_000) / 1_000_000 - moved
      moved += today
      printed.push(Printed {
        day: diary.day,
        place: diary.places[machine.serial],
        black: black + today,
        color: color - today,
      })
    }
  }

  printed
}

fn days_share(count: Int, days_done: Int, days: Int) -> Int {
  count * (days_done + 1) / days - count * days_done / days
}

// Each share is rounded down. The cents that are left go one at a time to whoever is furthest below
// their exact share, or to the first by name.
fn shares_of(cents: Int, by_department: Map<Text, Int>) -> Map<Text, Int> {
  names = by_department.keys().sorted()
  used = by_department.values().sum()
  var shares: Map<Text, Int> =
    Map.of(names, name => (name, if used == 0 { 0 } else { cents * by_department[name] / used }))
  while shares.values().sum() < cents {
    next = names.min_by(name => (shares[name] * used - cents * by_department[name], name[..]))
      else panic("someone printed")
    shares[next] += 1
  }

  shares
}

// The contract as it reads on that day.
fn as_amended(signed: Contract, day: Date) -> Contract {
  var terms = Contract { ..signed, amendments: [] }
  for amendment in signed.amendments.sorted_by(listed => listed.date) {
    if day < amendment.date { break }
    if amendment.overage_price is some(price) { terms.overage_price = price }
    if amendment.monthly_allowance is some(allowance) { terms.monthly_allowance = allowance }
  }

  terms
}

fn lines_of(terms: Contract, kind: Kind, diaries: [Diary], printed: [Printed]) -> List<Line> {
  // `unused` has what's left of each period's allowance, oldest first.
  var lines = List<Line>(), unused = List<Int>()
  months = terms.months_per_period
  for number in 0..terms.periods {
    first_day = terms.start.plus_months(number * months) else panic("it's in 2026")
    end = terms.start.plus_months((number + 1) * months) else panic("it's in 2026")
    days = diaries.filter(diary => first_day <= diary.day < end)
    var page_days = 0, by_department = Map<Text, Int>()
    for diary in days {
      members = diary.places.values().filter(place => place.group == terms.group)
      for place in members { by_department[place.department] = 0 }
      own = as_amended(terms, diary.day).monthly_allowance
      for monthly in members.map(place => place.allowance) + [own] {
        page_days += pick(kind, monthly.black, monthly.color)
      }
    }

    for entry in printed {
      if entry.place.group == terms.group and first_day <= entry.day < end {
        by_department.get_or_insert(entry.place.department, 0) += pick(
          kind, entry.black, entry.color,
        )
      }
    }

    allowance = page_days * months / days.size
    unused.push(allowance)
    var extra = by_department.values().sum(), expired = 0
    for granted_in, edit left in unused {
      drawn = min(left, extra)
      left -= drawn
      extra -= drawn
      if terms.carry_periods == number - granted_in { expired += replace(edit left, 0) }
    }

    prices = as_amended(terms, first_day).overage_price
    price = pick(kind, prices.black, prices.color)
    cents = (extra * price.units + 5000) / 10_000
    lines.push(Line {
      group: terms.group,
      customer: terms.customer,
      kind,
      first_day,
      allowance,
      by_department,
      expired,
      left: unused.sum(),
      cents,
      cents_by_department: shares_of(cents, by_department),
    })
  }

  lines
}

// The lines are in order of contract, kind and period.
pub fn settle(supplied: Records) -> List<Line> {
  diaries = diaries_of(supplied)
  printed = supplied.machines.flat_map(machine => printed_by(supplied, machine, diaries))
  supplied.contracts.flat_map(
    terms => Kind.all.flat_map(kind => lines_of(terms, kind, diaries, printed))
  )
}

fn owed_to(customer: Text, all_billed: [Line], all_rebuilt: [Line]) -> Owed {
  before = all_billed.filter(line => line.customer == customer)
  after = all_rebuilt.filter(line => line.customer == customer)
  (paid, due) = (before.sum(line => line.cents), after.sum(line => line.cents))
  names = Set.of((before + after).flat_map(line => line.by_department.keys())).keys().sorted()
  Owed {
    customer: Cents { name: customer, billed: paid, rebuilt: due, credit: max(paid - due, 0) },
    shortfall: max(due - paid, 0),
    departments: names.map(name => {
      billed = before.sum(line => line.cents_by_department.get(name) else 0)
      rebuilt = after.sum(line => line.cents_by_department.get(name) else 0)
      Cents { name, billed, rebuilt, credit: if due > paid { 0 } else { billed - rebuilt } }
    }),
  }
}

// Customers and their departments are in order of name.
pub fn compare(billed: [Line], rebuilt: [Line]) -> List<Owed> {
  customers = Set.of((billed + rebuilt).map(line => line.customer)).keys().sorted()
  customers.map(customer => owed_to(customer, billed, rebuilt))
}

// Takes each period that `lines` lacks from `others`.
pub fn filled_from(lines: [Line], others: [Line]) -> List<Line> {
  lines + others.filter(
    other => not lines.any(line => line.group == other.group and line.first_day == other.first_day)
  )
}

// `earlier` has the original invoices, and then each later settlement.
pub fn compare_after(earlier: [List<Line>], rebuilt: [Line]) -> List<Owed> {
  all_lines = earlier.flat_map(lines => lines) + rebuilt
  Set.of(all_lines.map(line => line.customer)).keys().sorted().map(customer => {
    totals = earlier.map(lines => owed_to(customer, lines, []).customer.billed)
    paid_under = totals.find_last_where(total => total == totals.min()) else panic("there's one")
    Owed { ..owed_to(customer, earlier[paid_under], rebuilt), paid_under }
  })
}

fn is_in_term(terms: Contract, day: Date) -> Bool {
  end = terms.start.plus_months(terms.periods * terms.months_per_period) else panic("it's in 2026")
  terms.start <= day < end
}

// Each machine's pages on the days that its group's periods cover.
pub fn settled_pages(supplied: Records) -> Map<Text, Int> {
  diaries = diaries_of(supplied)
  Map.of(supplied.machines, machine => {
    settled = printed_by(supplied, machine, diaries).filter(
      entry => supplied.contracts.any(
        terms => terms.group == entry.place.group and is_in_term(terms, entry.day)
      )
    )
    (machine.serial, settled.sum(entry => entry.black + entry.color))
  })
}

pub fn recounted(billed: Map<Text, Int>, rebuilt: Map<Text, Int>) -> List<(Text, Int, Int)> {
  Set.of(billed.keys() + rebuilt.keys())
    .keys()
    .sorted()
    .map(serial => (serial, billed.get(serial) else 0, rebuilt.get(serial) else 0))
    .filter(line => line.1 != line.2)
}

// Counts by serial, group, period and kind.
pub type Counted = Map<(Text, Text, Int, Kind), Int>

// The settled pages, before any correction.
pub fn counted_pages(supplied: Records) -> Counted {
  diaries = diaries_of(supplied)
  var counted: Counted = Map()
  for machine in supplied.machines {
    for entry in printed_by(Records { ..supplied, corrections: [] }, machine, diaries) {
      for terms in supplied.contracts {
        if terms.group != entry.place.group or not is_in_term(terms, entry.day) { continue }
        var periods = 1
        while not is_in_term(Contract { ..terms, periods }, entry.day) { periods += 1 }
        counted.get_or_insert((machine.serial, terms.group, periods, :black), 0) += entry.black
        counted.get_or_insert((machine.serial, terms.group, periods, :color), 0) += entry.color
      }
    }
  }

  counted
}

pub fn shifted(billed: Counted, rebuilt: Counted) -> List<(Text, Int)> {
  var falls = Map<Text, List<Int>>()
  for key in Set.of(billed.keys() + rebuilt.keys()) {
    falls.get_or_insert(key.0, []).push((billed.get(key) else 0) - (rebuilt.get(key) else 0))
  }

  falls.retain((_, own) => own.sum() == 0 and own.any(fall => fall != 0))
  falls.map((serial, own) => (serial, own.sum(fall => max(fall, 0)))).sorted()
}

// The machine isn't read on that day, and the nearest readings on each side of it differ.
fn is_estimated_on(day: Date, machine: Machine) -> Bool {
  readings = machine.readings.sorted_by(reading => reading.date)
  before = readings.last_where(reading => reading.date <= day) else return false
  after = readings.first_where(reading => day <= reading.date) else return false
  (before.black, before.color) != (after.black, after.color)
}

pub fn unread(supplied: Records) -> List<(Text, Date)> {
  diaries = diaries_of(supplied)
  var found = List<(Text, Date)>()
  for machine in supplied.machines {
    last_settled = diaries.find_last_where(
      diary => diary.places.get(machine.serial) is some(place)
        and supplied.contracts.any(
          terms => terms.group == place.group and is_in_term(terms, diary.day)
        )
    )
    for at, diary in diaries {
      stops_early =
        last_settled == at - 1 and machine.readings.all(reading => reading.date < diary.day)
      was_serving = at > 0 and diaries[at - 1].places.has(machine.serial)
      enters_or_leaves = was_serving != diary.places.has(machine.serial)
      if stops_early or (enters_or_leaves and is_estimated_on(diary.day, machine)) {
        found.push((machine.serial, diary.day))
      }
    }
  }

  found.sorted()
}

// Which tangled records are valid. They all fall in one week.

fn week() -> List<Date> { date("01-28").through(date("02-03")) }

// Which machine served on which day, or none if a change is impossible.
fn service_in(history: [Change]) -> List<(Text, Date)>? {
  var served = List<(Text, Date)>(), serving = Set<Text>(), left_behind = Map<Text, Date>()
  for day in week() {
    left_behind.retain((_, collected) => day < collected)
    for change in history.filter(listed => listed.date() == day) {
      match change {
        :added(new) if not serving.has(new.serial) and not left_behind.has(new.serial) =>
          serving.add(new.serial)
        :moved(move) if serving.has(move.serial) => {}
        :resized(resize) if serving.has(resize.serial) => {}
        :retired(gone) if serving.has(gone.serial) => _ = serving.swap_remove(gone.serial)
        :replaced(swapped) if serving.has(swapped.serial) and not serving.has(swapped.by) => {
          collected = swapped.collected else day
          if collected < day or left_behind.has(swapped.by) { return none }
          if day < collected { left_behind[swapped.serial] = collected }
          _ = serving.swap_remove(swapped.serial)
          serving.add(swapped.by)
        }
        else => return none
      }
    }

    for serial in serving.keys() + left_behind.keys() { served.push((serial, day)) }
  }

  served
}

fn has_possible_readings(machine: Machine, service: [(Text, Date)]) -> Bool {
  served = week().filter(day => service.has((machine.serial, day)))
  served.all(day => machine.readings.any(opening => opening.date <= day))
    and machine.readings.all(earlier => machine.readings.all(later => {
      if later.date < earlier.date { return true }
      if served.any(day => earlier.date <= day < later.date) {
        earlier.black <= later.black and earlier.color <= later.color
      } else {
        earlier.black == later.black and earlier.color == later.color
      }
    }))
}

fn covers(correction: Correction, day: Date) -> Bool {
  (correction.from else date("01-01")) <= day < (correction.until else date("12-31"))
}

pub fn are_consistent(supplied: Records) -> Bool {
  service = service_in(supplied.history) else return false
  supplied.machines.all(machine => has_possible_readings(machine, service))
    and supplied.corrections.all(correction => week().any(day => covers(correction, day)))
    and week().all(day => supplied.corrections.count(correction => covers(correction, day)) <= 1)
}
