// A compact store of one machine's pages, by group and period.
import ./pages { Kind, no_pages, Pages }

// One period of one group, counting from 0.
pub data Place { group: Text, period: Size }

// A machine's pages in successive periods of one group.
data Stay { group: Text, first_period: Size, by_period: List<Pages> }

spec fn Stay.share_of(self, place: Place, kind: Kind) -> Int {
  at = place.period - @first_period
  if place.group == @group and 0 <= at < @by_period.size { @by_period[at].of_kind(kind) } else { 0 }
}

// A stay has no gaps, so it can take only a period that it has, or the one after its last.
fn Stay.can_take(self, group: Text, period: Size) -> Bool {
  @group == group and 0 <= period - @first_period <= @by_period.size
}

fn Stay.add(edit self, period: Size, counted: Pages) {
  if edit @by_period.get(period - @first_period) is some(so_far) {
    so_far = so_far.plus(counted)
  } else {
    @by_period.push(counted)
  }
}

// A PlaceTally would be simpler, but for a whole fleet it takes half as much memory again as all
// the rest.
pub type Counts { pub readonly total: Pages, stays: List<Stay> }
  claim every kind: Kind { @total.of_kind(kind) == sum_of_stays(@stays, kind) }
  claim every place: Place, kind: Kind {
    0 <= @stays.sum(stay => stay.share_of(place, kind)) <= @total.of_kind(kind)
  }

spec fn sum_of_stays(stays: [Stay], kind: Kind) -> Int {
  stays.sum(stay => pages.total(stay.by_period, kind))
}

pub fn Counts.new() -> Counts { Counts { total: no_pages, stays: [] } }

// Black and color together. Each fits in an Int, so their sum needs a u64.
pub fn Counts.all_pages(self) -> u64 { u64(@total.black) + u64(@total.color) }

pub spec fn Counts.pages_at(self, place: Place, kind: Kind) -> Int {
  @stays.sum(stay => stay.share_of(place, kind))
}

// Pages come in order of date, so only the last stay is worth trying. A machine that returns to a
// group starts another, and one period's pages can then be in both.
pub fn Counts.add(edit self, group: Text, period: Size, counted: Pages) {
  claim if succeeds {
    every kind: Kind {
      @total.of_kind(kind) == (old @total).of_kind(kind) + counted.of_kind(kind)
    }
  }

  claim if succeeds {
    every place: Place, kind: Kind {
      @pages_at(place, kind) - (old self).pages_at(place, kind)
        == if place == Place { group, period } { counted.of_kind(kind) } else { 0 }
    }
  }

  total = @total.plus(counted)
  if edit @stays.last() is some(stay) and stay.can_take(group, period) {
    stay.add(period, counted)
  } else {
    @stays.push(Stay { group, first_period: period, by_period: [counted] })
  }

  @total = total
}

// The same counts in their plain form, which is easier to compare.
pub type PlaceTally = Map<Place, Pages>

pub spec fn tallied_at(by_place: PlaceTally, place: Place, kind: Kind) -> Int {
  by_place.get(place)?.of_kind(kind) else 0
}

pub spec fn sum_of_tally(by_place: PlaceTally, kind: Kind) -> Int {
  by_place.entry_list().sum(entry => entry.value.of_kind(kind))
}

pub fn Counts.by_place(self) -> PlaceTally {
  claim if succeeds {
    every place: Place, kind: Kind { tallied_at(result, place, kind) == @pages_at(place, kind) }
  }

  claim if succeeds {
    every kind: Kind { sum_of_tally(result, kind) == @total.of_kind(kind) }
  }

  var by_place = PlaceTally()
  for done, stay in @stays {
    invariant every kind: Kind {
      sum_of_tally(by_place, kind) == sum_of_stays(@stays[..done], kind)
    }

    invariant every other: Place, kind: Kind {
      tallied_at(by_place, other, kind)
        == @stays[..done].sum(earlier => earlier.share_of(other, kind))
    }

    spec before = by_place
    for at, counted in stay.by_period {
      invariant every kind: Kind {
        sum_of_tally(by_place, kind)
          == sum_of_tally(before, kind) + pages.total(stay.by_period[..at], kind)
      }

      invariant every other: Place, kind: Kind {
        tallied_at(by_place, other, kind) - tallied_at(before, other, kind)
          == if other.period < stay.first_period + at { stay.share_of(other, kind) } else { 0 }
      }

      place = Place { group: stay.group, period: stay.first_period + at }
      by_place[place] = (by_place.get(place) else no_pages).plus(counted)
    }
  }

  by_place
}

// Each machine's counts, by serial number. A machine that isn't listed has no pages.
pub type FleetCounts = Map<Text, Counts>

pub spec fn machine_total(serial: Text, fleet: FleetCounts) -> Int {
  if fleet.get(serial) is some(own) { own.total.black + own.total.color } else { 0 }
}

pub spec fn machine_pages_at(serial: Text, fleet: FleetCounts, place: Place, kind: Kind) -> Int {
  if fleet.get(serial) is some(own) { own.pages_at(place, kind) } else { 0 }
}
