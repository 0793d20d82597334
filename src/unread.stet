// Finds the days on which a machine should have been read, and wasn't. The rule comes first, in
// terms of the records, and then the code.
import time { Date }
import ./basis { Basis }
import ./calendar { are_in_order, Day, end_of_time, Span, start_of_time }
import ./contract { is_in_period }
import ./history { changes_in, posting_on, Stint }
import ./meter
import ./records { Change, Contract, Machine, Reading, Records }
import ./usage

pub data Unread { serial: Text, date: Date }

spec fn is_in_service(day: Int, serial: Text, changes: [Change]) -> Bool {
  start_of_time <= day < end_of_time and posting_on(changes, serial, day) is not none
}

spec fn is_in_term(day: Day, group: Text, contracts: [Contract]) -> Bool {
  any terms in contracts {
    terms.group == group and any number in 0..terms.periods { is_in_period(terms, number, day) }
  }
}

spec fn is_settled_day(day: Int, serial: Text, contracts: [Contract], changes: [Change]) -> Bool {
  start_of_time <= day < end_of_time
    and posting_on(changes, serial, day) is some(posting)
    and is_in_term(day, posting.group, contracts)
}

spec fn follows_last_settled_day(
  day: Day,
  serial: Text,
  contracts: [Contract],
  changes: [Change],
) -> Bool {
  is_settled_day(day - 1, serial, contracts, changes) and every later: Day {
    later < day or not is_settled_day(later, serial, contracts, changes)
  }
}

spec fn stop_before(day: Day, readings: [Reading]) -> Bool {
  every reading in readings { reading.date.day_number() < day }
}

// There's no reading on that day, and the nearest ones on each side differ. They're in order.
spec fn is_between_unequal(day: Day, readings: [Reading]) -> Bool {
  any next in 1..readings.size {
    (before, after) = (readings[next - 1], readings[next])
    before.date.day_number() < day < after.date.day_number()
      and (before.black, before.color) != (after.black, after.color)
  }
}

// The rule. Either the machine's readings stop before its settled days do, or it enters or leaves
// service between two readings that differ.
spec fn is_unread_on(day: Day, machine: Machine, contracts: [Contract], changes: [Change]) -> Bool {
  opaque

  stops_early = follows_last_settled_day(day, machine.serial, contracts, changes)
    and stop_before(day, machine.readings)
  is_estimated = is_in_service(day - 1, machine.serial, changes)
      != is_in_service(day, machine.serial, changes)
    and is_between_unequal(day, usage.in_date_order(machine.readings))
  stops_early or is_estimated
}

spec fn lists(all: [Unread], serial: Text, day: Day) -> Bool {
  any listed in all { listed.serial == serial and listed.date.day_number() == day }
}

// A machine is listed with a day exactly if it's unread on that day.
pub spec fn are_unread(listed: [Unread], supplied: Records) -> Bool {
  every serial: Text, day: Day {
    lists(listed, serial, day) == any machine in supplied.machines {
      machine.serial == serial
        and is_unread_on(day, machine, supplied.contracts, changes_in(supplied))
    }
  }
}

spec fn serves_on(day: Int, served: [Span]) -> Bool {
  any span in served { span.from <= day < span.until }
}

spec fn enters_or_leaves(day: Day, served: [Span]) -> Bool {
  serves_on(day - 1, served) != serves_on(day, served)
}

// The days on which a machine enters service or leaves it. `served` is its days in service, in
// order.
fn entries_and_exits(served: [Span]) -> List<Day> {
  proved require are_in_order(served) and every span in served { span.length() > 0 }
  claim every day: Day { result.has(day) == enters_or_leaves(day, served) }

  var days = List<Day>()
  for at, span in served {
    invariant if at == 0 { days.size == 0 } else { days.last() == served[at - 1].until }
    invariant every done in 0..days.size - 1 { days[done] < days[days.size - 1] }

    // So far the machine leaves when the last span ends. The next one may take that back.
    invariant every day: Day { days.has(day) == enters_or_leaves(day, served[..at]) }

    if days.last() == span.from { _ = days.pop() } else { days.push(span.from) }
    days.push(span.until)
  }

  days
}

fn is_estimated_on(day: Day, readings: [Reading]) -> Bool {
  claim if meter.is_in_date_order(readings) { result == is_between_unequal(day, readings) }

  next = readings.partition_point(reading => reading.date.day_number() < day)
  before = readings.get(next - 1) else return false
  after = readings.get(next) else return false
  day < after.date.day_number() and (before.black != after.black or before.color != after.color)
}

// The day after the last on which one of a machine's stints is in one of its group's periods.
fn end_of_settled_days(stints: [Stint], periods: Map<Text, List<Span>>) -> Day? {
  for stint in reverse stints {
    for period in reverse periods[stint.posting.group] {
      if stint.days.overlap(period) is some(settled) { return settled.until }
    }
  }

  none
}

fn unread_days(machine: Machine, basis: Basis) -> List<Day> {
  claim every day: Day {
    result.has(day)
      == is_unread_on(day, machine, basis.records.contracts, changes_in(basis.records))
  }

  stints = basis.stints_of(machine)
  readings = usage.in_date_order(machine.readings)
  served = stints.map(stint => stint.days).filter(span => span.length() > 0)
  var days = entries_and_exits(served).filter(day => is_estimated_on(day, readings))

  if end_of_settled_days(stints, basis.periods) is some(day)
      and (readings.last() is not some(last) or last.date.day_number() < day) {
    days.push(day)
  }

  days
}

// They're in order of serial number, and then date.
pub fn machines_in(basis: Basis) -> List<Unread> {
  claim are_unread(result, basis.records)

  var listed = List<Unread>()
  for machine in basis.records.machines {
    days = unread_days(machine, basis)
    listed += days.map(day => Unread { serial: machine.serial, date: Date.from_day_number(day) })
  }

  listed.sort_by(entry => (entry.serial[..], entry.date))
  listed
}
