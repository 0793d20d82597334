// Shows that looking only for falls misses no machine whose counts differ.
part of shift

// If the total is the same, a rise in one place needs a fall in another.
proof fn no_rise_without_a_fall(before: PlaceTally, after: PlaceTally) {
  require never_fall(before, after)
  require sum_of_tally(before, :black) + sum_of_tally(before, :color)
    == sum_of_tally(after, :black) + sum_of_tally(after, :color)
  claim never_fall(after, before)

  prove every place: Place, kind: Kind {
    tallied_at(after, place, kind) <= tallied_at(before, place, kind)
  } by {
    total_has_each_rise(before, after, place, :black)
    total_has_each_rise(before, after, place, :color)  // The total is of both kinds.
  }
}

proof fn total_has_each_rise(before: PlaceTally, after: PlaceTally, place: Place, kind: Kind) {
  require never_fall(before, after)
  claim tallied_at(after, place, kind) - tallied_at(before, place, kind)
    <= sum_of_tally(after, kind) - sum_of_tally(before, kind)

  places = after.keys()
  prove sum_of_tally(before, kind) == before.keys().sum(key => tallied_at(before, key, kind))
  sum_is_covered(before, before.keys(), places, kind)
}

proof fn sum_is_covered(by_place: PlaceTally, places: [Place], others: [Place], kind: Kind) {
  require places.all_distinct(place => place)
  require every place in places { tallied_at(by_place, place, kind) == 0 or others.has(place) }
  claim places.sum(key => tallied_at(by_place, key, kind))
    <= others.sum(key => tallied_at(by_place, key, kind))

  last = places.last() else return
  earlier = places[..places.size - 1]
  if others.find(last) is some(at) {
    sum_is_covered(by_place, earlier, others.without(at), kind)
  } else {
    sum_is_covered(by_place, earlier, others, kind)
  }
}
