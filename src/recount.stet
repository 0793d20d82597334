// Finds the machines whose settled pages differ between two sets of records.
part proofs/recount

import ./names { in_either }
import ./pages { Kind, no_pages, Pages }

// A machine's settled pages are those in its groups' periods, black and color together. Each kind
// fits in an Int, so their sum needs a u64.
pub data Recount { serial: Text, billed: u64, rebuilt: u64 }

// The machine has the same total, but this many of its pages have another group, period or kind.
pub data Shift { serial: Text, pages: u64 }

// One period of one group, counting from 0.
pub data Place { group: Text, period: Size }

// A machine's pages in successive periods of one group.
data Stay { group: Text, first_period: Size, by_period: List<Pages> }

spec fn Stay.count_at(self, place: Place, kind: Kind) -> Int {
  at = place.period - @first_period
  if place.group == @group and 0 <= at < @by_period.size { @by_period[at].of_kind(kind) } else { 0 }
}

// One machine's settled pages, before any correction. A Map by place would be simpler, but for a
// whole fleet it takes half as much memory again as all the rest.
pub type Counts { pub readonly total: Pages, stays: List<Stay> }
  claim every kind: Kind { @total.of_kind(kind) == total_of(@stays, kind) }
  claim every place: Place, kind: Kind {
    0 <= @stays.sum(stay => stay.count_at(place, kind)) <= @total.of_kind(kind)
  }

spec fn total_of(stays: [Stay], kind: Kind) -> Int {
  stays.sum(stay => pages.total(stay.by_period, kind))
}

pub fn Counts.new() -> Counts { Counts { total: no_pages, stays: [] } }

pub spec fn Counts.count_at(self, place: Place, kind: Kind) -> Int {
  @stays.sum(stay => stay.count_at(place, kind))
}

pub fn Counts.add(edit self, group: Text, period: Size, counted: Pages) {
  claim if succeeds {
    every kind: Kind {
      @total.of_kind(kind) == (old @total).of_kind(kind) + counted.of_kind(kind)
    }
  }

  claim if succeeds {
    every place: Place, kind: Kind {
      @count_at(place, kind) - (old self).count_at(place, kind)
        == if place == Place { group, period } { counted.of_kind(kind) } else { 0 }
    }
  }

  total = @total.plus(counted)
  if edit @stays.last() is some(stay)
      and stay.group == group
      and 0 <= period - stay.first_period <= stay.by_period.size {
    if edit stay.by_period.get(period - stay.first_period) is some(so_far) {
      so_far = so_far.plus(counted)
    } else {
      stay.by_period.push(counted)
    }
  } else {
    @stays.push(Stay { group, first_period: period, by_period: [counted] })
  }

  @total = total
}

spec fn count_in(by_place: Map<Place, Pages>, place: Place, kind: Kind) -> Int {
  by_place.get(place)?.of_kind(kind) else 0
}

spec fn total_in(by_place: Map<Place, Pages>, kind: Kind) -> Int {
  by_place.entry_list().sum(entry => entry.value.of_kind(kind))
}

fn Counts.by_place(self) -> Map<Place, Pages> {
  claim if succeeds {
    every place: Place, kind: Kind { count_in(result, place, kind) == @count_at(place, kind) }
  }

  claim if succeeds {
    every kind: Kind { total_in(result, kind) == @total.of_kind(kind) }
  }

  var by_place = Map<Place, Pages>()
  for done, stay in @stays {
    invariant every kind: Kind { total_in(by_place, kind) == total_of(@stays[..done], kind) }
    invariant every other: Place, kind: Kind {
      count_in(by_place, other, kind)
        == @stays[..done].sum(earlier => earlier.count_at(other, kind))
    }

    spec before = by_place
    for at, counted in stay.by_period {
      invariant every kind: Kind {
        total_in(by_place, kind) == total_in(before, kind) + pages.total(stay.by_period[..at], kind)
      }

      invariant every other: Place, kind: Kind {
        count_in(by_place, other, kind) - count_in(before, other, kind)
          == if other.period < stay.first_period + at { stay.count_at(other, kind) } else { 0 }
      }

      place = Place { group: stay.group, period: stay.first_period + at }
      by_place[place] = (by_place.get(place) else no_pages).plus(counted)
    }
  }

  by_place
}

fn fall(was: Pages, now: Pages) -> u64 {
  u64(max(was.black - now.black, 0)) + u64(max(was.color - now.color, 0))
}

spec fn never_fall(before: Map<Place, Pages>, after: Map<Place, Pages>) -> Bool {
  every place: Place, kind: Kind {
    count_in(before, place, kind) <= count_in(after, place, kind)
  }
}

fn add_up_falls(before: Map<Place, Pages>, after: Map<Place, Pages>) -> u64 {
  claim (result == 0) == never_fall(before, after)

  var fallen: u64 = 0
  for place, was in before {
    invariant fallen == 0 or not never_fall(before, after)
    invariant fallen > 0 or every done: Place, kind: Kind {
      _rest.has(done) or count_in(before, done, kind) <= count_in(after, done, kind)
    }

    fallen += fall(was, after.get(place) else no_pages)
  }

  fallen
}

spec fn count_of(serial: Text, settled: Map<Text, Counts>) -> Int {
  if settled.get(serial) is some(own) { own.total.black + own.total.color } else { 0 }
}

// A machine is listed, once and with both of its counts, exactly if they differ.
pub spec fn are_recounts(
  listed: [Recount],
  billed: Map<Text, Counts>,
  rebuilt: Map<Text, Counts>,
) -> Bool {
  listed.all_distinct(machine => machine.serial)
    and (every machine in listed {
      machine.billed == count_of(machine.serial, billed)
        and machine.rebuilt == count_of(machine.serial, rebuilt)
        and machine.billed != machine.rebuilt
    })
    and every serial: Text {
      if count_of(serial, billed) != count_of(serial, rebuilt) {
        any machine in listed { machine.serial == serial }
      }
    }
}

fn pages_of(serial: Text, settled: Map<Text, Counts>) -> u64 {
  own = settled.get(serial)?.total else no_pages
  u64(own.black) + u64(own.color)
}

// Takes each side's settled pages by serial number.
pub fn recounted(billed: Map<Text, Counts>, rebuilt: Map<Text, Counts>) -> List<Recount> {
  claim are_recounts(result, billed, rebuilt)

  machines = in_either(billed.keys(), rebuilt.keys()).map(serial => Recount {
    serial,
    billed: pages_of(serial, billed),
    rebuilt: pages_of(serial, rebuilt),
  })

  machines.filter(machine => machine.billed != machine.rebuilt)
}

spec fn count_at(serial: Text, settled: Map<Text, Counts>, place: Place, kind: Kind) -> Int {
  if settled.get(serial) is some(own) { own.count_at(place, kind) } else { 0 }
}

spec fn is_shifted(serial: Text, billed: Map<Text, Counts>, rebuilt: Map<Text, Counts>) -> Bool {
  count_of(serial, billed) == count_of(serial, rebuilt) and any place: Place, kind: Kind {
    count_at(serial, billed, place, kind) != count_at(serial, rebuilt, place, kind)
  }
}

// A machine that one side lacks is either recounted or has no pages to shift.
fn pages_shifted(serial: Text, billed: Map<Text, Counts>, rebuilt: Map<Text, Counts>) -> u64 {
  claim if succeeds { (result > 0) == is_shifted(serial, billed, rebuilt) }

  if pages_of(serial, billed) != pages_of(serial, rebuilt) { return 0 }
  was = billed.get(serial) else return 0
  now = rebuilt.get(serial) else return 0

  // Nearly every machine is unchanged.
  if was.stays == now.stays { return 0 }

  (before, after) = (was.by_place(), now.by_place())
  prove if never_fall(before, after) { never_fall(after, before) } by {
    no_rise_without_a_fall(before, after)
  }

  add_up_falls(before, after)
}

// A machine is listed, once, exactly if it's shifted.
pub spec fn are_shifts(
  listed: [Shift],
  billed: Map<Text, Counts>,
  rebuilt: Map<Text, Counts>,
) -> Bool {
  listed.all_distinct(machine => machine.serial) and every serial: Text {
    is_shifted(serial, billed, rebuilt) == any machine in listed { machine.serial == serial }
  }
}

pub fn shifted(billed: Map<Text, Counts>, rebuilt: Map<Text, Counts>) -> List<Shift> {
  claim if succeeds { are_shifts(result, billed, rebuilt) }

  var listed = List<Shift>()
  for serial, _ in billed {
    invariant listed.all_distinct(machine => machine.serial)
    invariant every machine in listed {
      not _rest.has(machine.serial) and is_shifted(machine.serial, billed, rebuilt)
    }

    invariant every done: Text {
      _rest.has(done)
        or not is_shifted(done, billed, rebuilt)
        or any machine in listed { machine.serial == done }
    }

    fallen = pages_shifted(serial, billed, rebuilt)
    if fallen > 0 { listed.push(Shift { serial, pages: fallen }) }
  }

  listed.sorted_by(machine => machine.serial[..])
}
