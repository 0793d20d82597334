// Finds the machines that have the same total in two sets of records, but whose pages have another
// group, period or kind.
part proofs/shift

import ./counts {
  FleetCounts, machine_pages_at, machine_total, Place, PlaceTally, sum_of_tally, tallied_at,
}
import ./pages { Kind, no_pages, Pages }

// `pages` is the sum of the falls in the machine's counts, over each group, period and kind.
pub data Shift { serial: Text, pages: u64 }

spec fn is_shifted(serial: Text, billed: FleetCounts, rebuilt: FleetCounts) -> Bool {
  machine_total(serial, billed) == machine_total(serial, rebuilt) and any place: Place, kind: Kind {
    machine_pages_at(serial, billed, place, kind) != machine_pages_at(serial, rebuilt, place, kind)
  }
}

// A machine is listed, once, exactly if it's shifted.
pub spec fn are_shifts(listed: [Shift], billed: FleetCounts, rebuilt: FleetCounts) -> Bool {
  listed.all_distinct(machine => machine.serial) and every serial: Text {
    is_shifted(serial, billed, rebuilt) == any machine in listed { machine.serial == serial }
  }
}

fn fall(was: Pages, now: Pages) -> u64 {
  u64(max(was.black - now.black, 0)) + u64(max(was.color - now.color, 0))
}

spec fn never_fall(before: PlaceTally, after: PlaceTally) -> Bool {
  every place: Place, kind: Kind {
    tallied_at(before, place, kind) <= tallied_at(after, place, kind)
  }
}

fn add_up_falls(before: PlaceTally, after: PlaceTally) -> u64 {
  claim (result == 0) == never_fall(before, after)

  var fallen: u64 = 0
  for place, was in before {
    invariant fallen == 0 or not never_fall(before, after)
    invariant fallen > 0 or every done: Place, kind: Kind {
      _rest.has(done) or tallied_at(before, done, kind) <= tallied_at(after, done, kind)
    }

    fallen += fall(was, after.get(place) else no_pages)
  }

  fallen
}

// A machine that one side lacks is either recounted or has no pages to shift.
fn pages_shifted(serial: Text, billed: FleetCounts, rebuilt: FleetCounts) -> u64 {
  claim if succeeds { (result > 0) == is_shifted(serial, billed, rebuilt) }

  was = billed.get(serial) else return 0
  now = rebuilt.get(serial) else return 0
  if was.all_pages() != now.all_pages() { return 0 }

  // Nearly every machine is unchanged.
  if was == now { return 0 }

  (before, after) = (was.by_place(), now.by_place())
  prove if never_fall(before, after) { never_fall(after, before) } by {
    no_rise_without_a_fall(before, after)
  }

  add_up_falls(before, after)
}

pub fn shifted(billed: FleetCounts, rebuilt: FleetCounts) -> List<Shift> {
  claim if succeeds { are_shifts(result, billed, rebuilt) }

  var listed = List<Shift>()
  for serial, _ in billed {
    invariant listed.all_distinct(machine => machine.serial)
    invariant every machine in listed {
      not _rest.has(machine.serial) and is_shifted(machine.serial, billed, rebuilt)
    }

    invariant every done: Text {
      _rest.has(done)
        or not is_shifted(done, billed, rebuilt)
        or any machine in listed { machine.serial == done }
    }

    fallen = pages_shifted(serial, billed, rebuilt)
    if fallen > 0 { listed.push(Shift { serial, pages: fallen }) }
  }

  listed.sorted_by(machine => machine.serial[..])
}
