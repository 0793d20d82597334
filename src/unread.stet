// Finds the days on which a machine should have been read, and wasn't. The rule comes first, in
// terms of the records, and then the code.
part proofs/unread

import time { Date }
import ./basis { Basis, has_periods_of }
import ./calendar { are_in_order, Day, end_of_time, Span, start_of_time }
import ./contract { is_in_period }
import ./history { changes_in, posting_on, Stint }
import ./meter
import ./records { Change, Contract, Machine, Reading, Records }
import ./usage

pub data Unread { serial: Text, date: Date }

spec fn is_in_service(day: Int, serial: Text, changes: [Change]) -> Bool {
  start_of_time <= day < end_of_time and posting_on(changes, serial, day) is not none
}

spec fn is_in_term(day: Day, group: Text, contracts: [Contract]) -> Bool {
  any terms in contracts {
    terms.group == group and any number in 0..terms.periods { is_in_period(terms, number, day) }
  }
}

spec fn is_settled_day(day: Int, serial: Text, contracts: [Contract], changes: [Change]) -> Bool {
  start_of_time <= day < end_of_time
    and posting_on(changes, serial, day) is some(posting)
    and is_in_term(day, posting.group, contracts)
}

spec fn follows_last_settled_day(
  day: Day,
  serial: Text,
  contracts: [Contract],
  changes: [Change],
) -> Bool {
  is_settled_day(day - 1, serial, contracts, changes) and every later: Day {
    later < day or not is_settled_day(later, serial, contracts, changes)
  }
}

spec fn stop_before(day: Day, readings: [Reading]) -> Bool {
  every reading in readings { reading.date.day_number() < day }
}

// There's no reading on that day, and the nearest ones on each side differ. They're in order.
spec fn is_between_unequal(day: Day, readings: [Reading]) -> Bool {
  any next in 1..readings.size {
    (before, after) = (readings[next - 1], readings[next])
    before.date.day_number() < day < after.date.day_number()
      and (before.black, before.color) != (after.black, after.color)
  }
}

// The rule. Either the machine's readings stop before its settled days do, or it enters or leaves
// service between two readings that differ.
spec fn is_unread_on(day: Day, machine: Machine, contracts: [Contract], changes: [Change]) -> Bool {
  opaque

  stops_early = follows_last_settled_day(day, machine.serial, contracts, changes)
    and stop_before(day, machine.readings)
  is_estimated = is_in_service(day - 1, machine.serial, changes)
      != is_in_service(day, machine.serial, changes)
    and is_between_unequal(day, usage.in_date_order(machine.readings))
  stops_early or is_estimated
}

spec fn lists(all: [Unread], serial: Text, day: Day) -> Bool {
  any listed in all { listed.serial == serial and listed.date.day_number() == day }
}

pub spec fn are_unread(listed: [Unread], supplied: Records) -> Bool {
  are_unread_among(supplied.machines, listed, supplied)
}

// A machine is listed with a day exactly if it's unread on that day.
spec fn are_unread_among(machines: [Machine], listed: [Unread], supplied: Records) -> Bool {
  every serial: Text, day: Day {
    lists(listed, serial, day) == any machine in machines {
      machine.serial == serial
        and is_unread_on(day, machine, supplied.contracts, changes_in(supplied))
    }
  }
}

spec fn covers(spans: [Span], day: Int) -> Bool {
  any span in spans { span.from <= day < span.until }
}

spec fn enters_or_leaves(day: Day, served: [Span]) -> Bool {
  covers(served, day - 1) != covers(served, day)
}

// The days on which a machine enters service or leaves it. `served` is its days in service, in
// order.
fn entries_and_exits(served: [Span]) -> List<Day> {
  proved require are_in_order(served) and every span in served { span.length() > 0 }
  claim every day: Day { result.has(day) == enters_or_leaves(day, served) }

  var days = List<Day>()
  for at, span in served {
    invariant if at == 0 { days.size == 0 } else { days.last() == served[at - 1].until }
    invariant every done in 0..days.size - 1 { days[done] < days[days.size - 1] }

    // So far the machine leaves when the last span ends. The next one may take that back.
    invariant every day: Day { days.has(day) == enters_or_leaves(day, served[..at]) }

    if days.last() == span.from { _ = days.pop() } else { days.push(span.from) }
    days.push(span.until)
  }

  days
}

fn is_estimated_on(day: Day, readings: [Reading]) -> Bool {
  claim if meter.is_in_date_order(readings) { result == is_between_unequal(day, readings) }

  next = readings.partition_point(reading => reading.date.day_number() < day)
  before = readings.get(next - 1) else return false
  after = readings.get(next) else return false
  day < after.date.day_number() and (before.black != after.black or before.color != after.color)
}

// Returns the day after the last of these days that's in one of the periods, if any is.
fn end_within(days: Span, periods: [Span]) -> Day? {
  proved require are_in_order(periods)
  claim if result is some(end) { days.from < end <= days.until and covers(periods, end - 1) }
  claim every day: Day {
    if days.has(day) and covers(periods, day) { result is some(end) and day < end }
  }

  for period in reverse periods {
    if days.overlap(period) is some(both) { return both.until }
  }

  none
}

spec fn settles(stint: Stint, day: Int, periods: Map<Text, List<Span>>) -> Bool {
  stint.days.from <= day < stint.days.until
    and covers(periods.get(stint.posting.group) else [], day)
}

// Returns the day after a machine's last settled day, if it has one.
fn end_of_settled_days(stints: [Stint], periods: Map<Text, List<Span>>) -> Day? {
  proved require usage.follow_each_other(stints)
  proved require every stint in stints { are_in_order(periods.get(stint.posting.group) else []) }
  claim if result is some(end) {
    any stint in stints { settles(stint, end - 1, periods) }
  }

  claim every stint in stints {
    every day: Day {
      if settles(stint, day, periods) { result is some(end) and day < end }
    }
  }

  for stint in reverse stints {
    if end_within(stint.days, periods[stint.posting.group]) is some(end) { return end }
  }

  none
}

fn unread_days(machine: Machine, basis: Basis) -> List<Day> {
  claim every day: Day {
    result.has(day)
      == is_unread_on(day, machine, basis.records.contracts, changes_in(basis.records))
  }

  stints = basis.stints_of(machine)
  readings = usage.in_date_order(machine.readings)
  served = stints.map(stint => stint.days).filter(span => span.length() > 0)
  proof stints_give_days_in_service(stints, machine.serial, basis)
  prove meter.is_in_date_order(readings)
  var days = entries_and_exits(served).filter(day => is_estimated_on(day, readings))

  settled_until = end_of_settled_days(stints, basis.periods)
  proof stints_give_settled_days(stints, machine.serial, basis)
  prove every day: Day {
    (settled_until == day) == follows_last_settled_day(
      day,
      machine.serial,
      basis.records.contracts,
      changes_in(basis.records),
    )
  }

  if settled_until is some(day)
      and (readings.last() is not some(last) or last.date.day_number() < day) {
    days.push(day)
  }

  days
}

fn entries_for(serial: Text, days: [Day]) -> List<Unread> {
  claim every other: Text, day: Day {
    lists(result, other, day) == (other == serial and days.has(day))
  }

  days.map(day => Unread { serial, date: Date.from_day_number(day) })
}

// They're in order of serial number, and then date.
pub fn machines_in(basis: Basis) -> List<Unread> {
  claim are_unread(result, basis.records)

  var listed = List<Unread>()
  for at, machine in basis.records.machines {
    invariant are_unread_among(basis.records.machines[..at], listed, basis.records)

    listed += entries_for(machine.serial, unread_days(machine, basis))
  }

  listed.sort_by(entry => (entry.serial[..], entry.date))
  listed
}
