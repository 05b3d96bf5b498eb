// Why every pair can be given its whole guarantee.
part of sharing

proof fn keeps_demands(before: [Pair], after: [Pair]) {
  require has_same_routes(before, after)
  claim identical(demands_of(after), demands_of(before))
}

// While no pair has more than its guarantee, there's room for the rest of any pair's.
proof fn has_room_for_guarantee(
  map: CableMap,
  pairs: [Pair],
  guarantees: [Size],
  own: Int,
  segment: Size,
) {
  require are_guarantees(map, demands_of(pairs), guarantees)
  require every i, pair in pairs { pair.rate <= guarantees[i] }
  require 0 <= own < pairs.size, segment < map.segments.size, pairs[own].route.has(segment)
  claim load(pairs, segment) - pairs[own].rate + guarantees[own] <= map.segments[segment].capacity

  demands = demands_of(pairs)
  raised = pairs.with_item_at(own, Pair { ..pairs[own], rate: guarantees[own] })
  keeps_demands(pairs, raised)
  prove every pair in raised {
    not pair.route.has(segment) or pair.rate <= part_of(map, demands, demand_of(pair), segment)
  }

  fairness.parts_fit(map, demands, segment)
}
