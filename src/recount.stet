// Finds the machines whose settled pages differ between two sets of records.
import ./names { in_either }
import ./pages { Kind, no_pages, Pages }

// A machine's settled pages are those in its groups' periods, black and color together. Each kind
// fits in an Int, so their sum needs a u64.
pub data Recount { serial: Text, billed: u64, rebuilt: u64 }

// The machine has the same total, but this many of its pages have another group, period or kind.
pub data Shift { serial: Text, pages: u64 }

// One period of one group, counting from 0.
pub data Place { group: Text, period: Size }

// A machine's pages in successive periods of one group.
data Stay { group: Text, first_period: Size, by_period: List<Pages> }

spec fn Stay.count_at(self, place: Place, kind: Kind) -> Int {
  at = place.period - @first_period
  if place.group == @group and 0 <= at < @by_period.size { @by_period[at].of_kind(kind) } else { 0 }
}

// One machine's settled pages, before any correction. A Map by place would be simpler, but for a
// whole fleet it takes half as much memory again as all the rest.
pub type Counts { pub readonly total: Pages, stays: List<Stay> }

pub fn Counts.new() -> Counts { Counts { total: no_pages, stays: [] } }

pub spec fn Counts.count_at(self, place: Place, kind: Kind) -> Int {
  @stays.sum(stay => stay.count_at(place, kind))
}

pub fn Counts.add(edit self, group: Text, period: Size, counted: Pages) {
  claim if succeeds {
    every kind: Kind {
      @total.of_kind(kind) == (old @total).of_kind(kind) + counted.of_kind(kind)
    }
  }

  claim if succeeds {
    every place: Place, kind: Kind {
      @count_at(place, kind) - (old self).count_at(place, kind)
        == if place == Place { group, period } { counted.of_kind(kind) } else { 0 }
    }
  }

  @total = @total.plus(counted)
  if edit @stays.last() is some(stay) and stay.group == group {
    at = period - stay.first_period
    if at == stay.by_period.size { stay.by_period.push(no_pages) }
    if 0 <= at < stay.by_period.size {
      stay.by_period[at] = stay.by_period[at].plus(counted)
      return
    }
  }

  @stays.push(Stay { group, first_period: period, by_period: [counted] })
}

fn Counts.by_place(self) -> Map<Place, Pages> {
  var by_place = Map<Place, Pages>()
  for stay in @stays {
    for at, counted in stay.by_period {
      place = Place { group: stay.group, period: stay.first_period + at }
      by_place[place] = (by_place.get(place) else no_pages).plus(counted)
    }
  }

  by_place
}

fn fall(was: Pages, now: Pages) -> u64 {
  u64(max(was.black - now.black, 0)) + u64(max(was.color - now.color, 0))
}

fn Counts.falls_to(self, rebuilt: Counts) -> u64 {
  // Nearly every machine is unchanged.
  if @stays == rebuilt.stays { return 0 }

  now = rebuilt.by_place()
  var fallen: u64 = 0
  for place, was in @by_place() { fallen += fall(was, now.get(place) else no_pages) }
  fallen
}

spec fn count_of(serial: Text, settled: Map<Text, Counts>) -> Int {
  if settled.get(serial) is some(own) { own.total.black + own.total.color } else { 0 }
}

// A machine is listed, once and with both of its counts, exactly if they differ.
pub spec fn are_recounts(
  listed: [Recount],
  billed: Map<Text, Counts>,
  rebuilt: Map<Text, Counts>,
) -> Bool {
  listed.all_distinct(machine => machine.serial)
    and (every machine in listed {
      machine.billed == count_of(machine.serial, billed)
        and machine.rebuilt == count_of(machine.serial, rebuilt)
        and machine.billed != machine.rebuilt
    })
    and every serial: Text {
      if count_of(serial, billed) != count_of(serial, rebuilt) {
        any machine in listed { machine.serial == serial }
      }
    }
}

fn pages_of(serial: Text, settled: Map<Text, Counts>) -> u64 {
  own = settled.get(serial)?.total else no_pages
  u64(own.black) + u64(own.color)
}

// Takes each side's settled pages by serial number.
pub fn recounted(billed: Map<Text, Counts>, rebuilt: Map<Text, Counts>) -> List<Recount> {
  claim are_recounts(result, billed, rebuilt)

  machines = in_either(billed.keys(), rebuilt.keys()).map(serial => Recount {
    serial,
    billed: pages_of(serial, billed),
    rebuilt: pages_of(serial, rebuilt),
  })

  machines.filter(machine => machine.billed != machine.rebuilt)
}

// A machine that one side lacks is either recounted or has no pages to shift.
fn pages_shifted(serial: Text, billed: Map<Text, Counts>, rebuilt: Map<Text, Counts>) -> u64 {
  if pages_of(serial, billed) != pages_of(serial, rebuilt) { return 0 }
  was = billed.get(serial) else return 0
  now = rebuilt.get(serial) else return 0
  was.falls_to(now)
}

pub fn shifted(billed: Map<Text, Counts>, rebuilt: Map<Text, Counts>) -> List<Shift> {
  machines =
    billed.keys().map(serial => Shift { serial, pages: pages_shifted(serial, billed, rebuilt) })
  machines.filter(machine => machine.pages > 0).sorted_by(machine => machine.serial[..])
}
