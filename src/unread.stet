// Finds the days on which a machine should have been read, and wasn't.
import time { Date }
import ./calendar { Day }
import ./records { Machine }

pub data Unread { serial: Text, date: Date }

// `settled_until` is the day after the machine's last settled day, if it has one.
pub fn unread_days(machine: Machine, settled_until: Day?) -> List<Day> {
  var days = List<Day>()
  if settled_until is some(day)
      and machine.readings.all(reading => reading.date.day_number() < day) {
    days.push(day)
  }

  days
}

// Takes each machine's unread days by serial number.
pub fn in_order(by_serial: Map<Text, List<Day>>) -> List<Unread> {
  var all = List<Unread>()
  for serial, days in by_serial {
    for day in days { all.push(Unread { serial, date: Date.from_day_number(day) }) }
  }

  all.sorted_by(listed => (listed.serial[..], listed.date))
}
