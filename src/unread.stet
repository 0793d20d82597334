// Finds the days on which a machine should have been read, and wasn't.
import time { Date }
import ./calendar { Day, Span }
import ./records { Machine, Reading }
import ./usage

pub data Unread { serial: Text, date: Date }

// The days on which a machine enters service or leaves it. `served` is its days in service, in
// order.
fn entries_and_exits(served: [Span]) -> List<Day> {
  var days = List<Day>()
  for span in served {
    if days.last() == span.from { _ = days.pop() } else { days.push(span.from) }
    days.push(span.until)
  }

  days
}

// There's no reading on that day, and the nearest ones on each side differ. They're in order.
fn is_estimated_on(day: Day, readings: [Reading]) -> Bool {
  next = readings.partition_point(reading => reading.date.day_number() < day)
  before = readings.get(next - 1) else return false
  after = readings.get(next) else return false
  day < after.date.day_number() and (before.black != after.black or before.color != after.color)
}

// `settled_until` is the day after the machine's last settled day, if it has one.
pub fn missed_readings(machine: Machine, served: [Span], settled_until: Day?) -> List<Unread> {
  readings = usage.in_date_order(machine.readings)
  var days = entries_and_exits(served).filter(day => is_estimated_on(day, readings))
  if settled_until is some(day)
      and (readings.last() is not some(last) or last.date.day_number() < day) {
    days.push(day)
  }

  days.map(day => Unread { serial: machine.serial, date: Date.from_day_number(day) })
}
