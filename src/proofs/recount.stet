// Shows that looking only for falls misses no machine whose counts differ.
part of recount

// If the total is the same, a rise in one place needs a fall in another.
proof fn no_rise_without_a_fall(before: Map<Place, Pages>, after: Map<Place, Pages>) {
  require never_fall(before, after)
  require total_in(before, :black) + total_in(before, :color)
    == total_in(after, :black) + total_in(after, :color)
  claim never_fall(after, before)

  prove every place: Place, kind: Kind {
    count_in(after, place, kind) <= count_in(before, place, kind)
  } by {
    total_has_each_rise(before, after, place, :black)
    total_has_each_rise(before, after, place, :color)  // The total is of both kinds.
  }
}

proof fn total_has_each_rise(
  before: Map<Place, Pages>,
  after: Map<Place, Pages>,
  place: Place,
  kind: Kind,
) {
  require never_fall(before, after)
  claim count_in(after, place, kind) - count_in(before, place, kind)
    <= total_in(after, kind) - total_in(before, kind)

  places = after.keys()
  prove total_in(before, kind) == before.keys().sum(key => count_in(before, key, kind))
  prove total_in(after, kind) == places.sum(key => count_in(after, key, kind))
  sum_is_covered(before, before.keys(), places, kind)
}

proof fn sum_is_covered(by_place: Map<Place, Pages>, places: [Place], others: [Place], kind: Kind) {
  require places.all_distinct(place => place)
  require every place in places { count_in(by_place, place, kind) == 0 or others.has(place) }
  claim places.sum(key => count_in(by_place, key, kind))
    <= others.sum(key => count_in(by_place, key, kind))

  last = places.last() else return
  earlier = places[..places.size - 1]
  if others.find(last) is some(at) {
    sum_is_covered(by_place, earlier, others.without(at), kind)
  } else {
    sum_is_covered(by_place, earlier, others, kind)
  }
}
