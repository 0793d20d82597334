// Finds the days on which a machine should have been read, and wasn't.
import time { Date }
import ./calendar { are_in_order, Day, Span }
import ./meter
import ./records { Machine, Reading }
import ./usage

pub data Unread { serial: Text, date: Date }

pub spec fn serves_on(day: Int, served: [Span]) -> Bool {
  any span in served { span.from <= day < span.until }
}

spec fn enters_or_leaves(day: Day, served: [Span]) -> Bool {
  serves_on(day - 1, served) != serves_on(day, served)
}

// The days on which a machine enters service or leaves it. `served` is its days in service, in
// order.
fn entries_and_exits(served: [Span]) -> List<Day> {
  proved require are_in_order(served) and every span in served { span.length() > 0 }
  claim every day: Day { result.has(day) == enters_or_leaves(day, served) }

  var days = List<Day>()
  for at, span in served {
    invariant if at == 0 { days.size == 0 } else { days.last() == served[at - 1].until }
    invariant every done in 0..days.size - 1 { days[done] < days[days.size - 1] }

    // So far the machine leaves when the last span ends. The next one may take that back.
    invariant every day: Day { days.has(day) == enters_or_leaves(day, served[..at]) }

    if days.last() == span.from { _ = days.pop() } else { days.push(span.from) }
    days.push(span.until)
  }

  days
}

// There's no reading on that day, and the nearest ones on each side differ. They're in order.
pub spec fn is_between_unequal(day: Day, readings: [Reading]) -> Bool {
  any next in 1..readings.size {
    (before, after) = (readings[next - 1], readings[next])
    before.date.day_number() < day < after.date.day_number()
      and (before.black, before.color) != (after.black, after.color)
  }
}

fn is_estimated_on(day: Day, readings: [Reading]) -> Bool {
  claim if meter.is_in_date_order(readings) { result == is_between_unequal(day, readings) }

  next = readings.partition_point(reading => reading.date.day_number() < day)
  before = readings.get(next - 1) else return false
  after = readings.get(next) else return false
  day < after.date.day_number() and (before.black != after.black or before.color != after.color)
}

pub spec fn lists(all: [Unread], serial: Text, day: Day) -> Bool {
  any listed in all { listed.serial == serial and listed.date.day_number() == day }
}

pub spec fn stop_before(day: Day, readings: [Reading]) -> Bool {
  every reading in readings { reading.date.day_number() < day }
}

pub spec fn is_missed(day: Day, machine: Machine, served: [Span], settled_until: Day?) -> Bool {
  (settled_until == day and stop_before(day, machine.readings))
    or (enters_or_leaves(day, served)
      and is_between_unequal(day, usage.in_date_order(machine.readings)))
}

// `settled_until` is the day after the machine's last settled day, if it has one.
pub fn missed_readings(machine: Machine, served: [Span], settled_until: Day?) -> List<Unread> {
  proved require are_in_order(served) and every span in served { span.length() > 0 }
  claim every serial: Text, day: Day {
    lists(result, serial, day)
      == (serial == machine.serial and is_missed(day, machine, served, settled_until))
  }

  readings = usage.in_date_order(machine.readings)
  prove meter.is_in_date_order(readings)
  var days = entries_and_exits(served).filter(day => is_estimated_on(day, readings))

  if settled_until is some(day)
      and (readings.last() is not some(last) or last.date.day_number() < day) {
    days.push(day)
  }

  prove every day: Day {
    days.has(day) == is_missed(day, machine, served, settled_until)
  }

  missed = days.map(day => Unread { serial: machine.serial, date: Date.from_day_number(day) })
  prove every at, day in days { missed[at].date.day_number() == day }
  missed
}
