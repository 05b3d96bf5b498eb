// Why a route is the shortest. The search gives each station that it reaches a cost. No cable is a
// shortcut between two of those costs, so no way is shorter than the cost of its end, and the
// route's length is exactly that cost.
//
// It's the widest for a like reason. A way of that length is made of hops, and no hop gives its far
// station more width than that station's approach does.
part of routing

// The cables are the segments that the member may use, of the map's first `count`, in order.
spec fn are_usable_cables(map: CableMap, member: Str, cables: [Cable], count: Int) -> Bool {
  (every cable in cables {
    cable.segment < count and stands_for_segment(map, member, cable)
  })
    and (every j in 0..cables.size {
      every i in 0..j { cables[i].segment < cables[j].segment }
    })
    and every segment in 0..count {
      if may_use(map, member, segment) {
        any cable in cables { cable.segment == segment }
      }
    }
}

spec fn stands_for_segment(map: CableMap, member: Str, cable: Cable) -> Bool {
  may_use(map, member, cable.segment)
    and cable.length == map.segments[cable.segment].length
    and cable.capacity == map.segments[cable.segment].capacity
    and map.stations.position(map.segments[cable.segment].ends.0) == cable.ends.0
    and map.stations.position(map.segments[cable.segment].ends.1) == cable.ends.1
}

// If the search reached `near`, it reached `far` too, for at most `length` more.
spec fn is_within(paths: graph.ShortestPaths, near: Int, far: Int, length: Int) -> Bool {
  not paths.has_path(near)
    or (paths.has_path(far) and paths.cost_spec(far) <= paths.cost_spec(near) + length)
}

spec fn has_no_shortcut(cables: [Cable], paths: graph.ShortestPaths) -> Bool {
  every cable in cables {
    is_within(paths, cable.ends.0, cable.ends.1, cable.length)
      and is_within(paths, cable.ends.1, cable.ends.0, cable.length)
  }
}

spec fn joins(cable: Cable, one: Int, other: Int) -> Bool {
  (cable.ends.0 == one and cable.ends.1 == other) or (cable.ends.0 == other and cable.ends.1 == one)
}

spec fn joins_stations(node_count: Size, cables: [Cable]) -> Bool {
  every cable in cables {
    0 <= cable.ends.0 < node_count and 0 <= cable.ends.1 < node_count
  }
}

spec fn has_no_negative_cost(node_count: Size, paths: graph.ShortestPaths) -> Bool {
  every at in 0..node_count { not paths.has_path(at) or paths.cost_spec(at) >= 0 }
}

// Each station's cost is that of the one before it, and of the cable between them.
spec fn leads_back(
  node_count: Size,
  cables: [Cable],
  paths: graph.ShortestPaths,
  start: Int,
) -> Bool {
  every at in 0..node_count {
    if at != start and paths.has_path(at) {
      paths.last_step(at) is some((previous, step))
        and step < cables.size
        and previous < node_count
        and joins(cables[step], previous, at)
        and paths.has_path(previous)
        and paths.cost_spec(at) == paths.cost_spec(previous) + cables[step].length
    }
  }
}

spec fn is_beyond(paths: graph.ShortestPaths, cable: Cable, at: Int) -> Bool {
  paths.cost_spec(cable.ends.0) >= paths.cost_spec(at)
    and paths.cost_spec(cable.ends.1) >= paths.cost_spec(at)
}

spec fn is_walk(cables: [Cable], steps: [Size], from: Int, to: Int) -> Bool {
  first = steps.first() else return from == to
  if first >= cables.size { return false }
  (one, other) = cables[first].ends
  (from == one and is_walk(cables, steps[1..], other, to))
    or (from == other and is_walk(cables, steps[1..], one, to))
}

spec fn walk_length(cables: [Cable], steps: [Size]) -> Int {
  steps.sum(step => Int(cables.get(step)?.length else 0))
}

spec fn count_nearer(node_count: Size, paths: graph.ShortestPaths, at: Int) -> Int {
  range_list(0, node_count).count(other => paths.cost_spec(other) < paths.cost_spec(at))
}

// A path meets each nearer station at most once, so its cost is far below the number that the
// search uses for "not reached".
proof fn cost_is_bounded(
  node_count: Size,
  cables: [Cable],
  paths: graph.ShortestPaths,
  start: Int,
  at: Int,
) {
  require leads_back(node_count, cables, paths, start), paths.cost_spec(start) == 0
  require 0 <= at < node_count, paths.has_path(at)
  claim 0 <= paths.cost_spec(at) <= count_nearer(node_count, paths, at) * (1 << 32)
  decreases count_nearer(node_count, paths, at)

  if at != start and paths.last_step(at) is some((previous, _)) {
    has_fewer_nearer(node_count, paths, previous, at)
    cost_is_bounded(node_count, cables, paths, start, previous)
  }
}

proof fn has_fewer_nearer(node_count: Size, paths: graph.ShortestPaths, near: Int, far: Int) {
  require paths.cost_spec(near) < paths.cost_spec(far)
  claim count_nearer(node_count, paths, near) + Int(0 <= near < node_count)
    <= count_nearer(node_count, paths, far)
  decreases node_count

  if node_count > 0 { has_fewer_nearer(node_count - 1, paths, near, far) }
}

proof fn no_way_is_shorter(
  map: CableMap,
  member: Str,
  cables: [Cable],
  paths: graph.ShortestPaths,
  from: Str,
  to: Str,
) {
  require are_usable_cables(map, member, cables, map.segments.size), has_no_shortcut(cables, paths)
  claim every way: List<Size> {
    if is_way(map, member, way, from, to) {
      is_within(paths, number(map, from), number(map, to), kilometers(map, way))
    }
  } by {
    way_is_no_shortcut(map, member, cables, paths, way, from, to)
  }
}

spec fn number(map: CableMap, station: Str) -> Int { map.stations.position(station) else -1 }

proof fn way_is_no_shortcut(
  map: CableMap,
  member: Str,
  cables: [Cable],
  paths: graph.ShortestPaths,
  way: [Size],
  from: Str,
  to: Str,
) {
  require are_usable_cables(map, member, cables, map.segments.size), has_no_shortcut(cables, paths)
  require is_way(map, member, way, from, to)
  claim is_within(paths, number(map, from), number(map, to), kilometers(map, way))
  decreases way.size

  if way.first() is some(first) {
    (one, other) = map.segments[first].ends
    next = if from == one and is_way(map, member, way[1..], other, to) { other } else { one }
    way_is_no_shortcut(map, member, cables, paths, way[1..], next, to)
  }
}

// A shortest way to `near`, and then this cable, make a shortest way to `far`.
spec fn is_tight(paths: graph.ShortestPaths, cable: Cable, near: Int, far: Int) -> Bool {
  joins(cable, near, far)
    and paths.has_path(near)
    and paths.has_path(far)
    and paths.cost_spec(far) == paths.cost_spec(near) + cable.length
}

spec fn is_hop(node_count: Int, cables: [Cable], paths: graph.ShortestPaths, hop: Hop) -> Bool {
  hop.step < cables.size
    and hop.near < node_count
    and hop.far < node_count
    and hop.distance == paths.cost_spec(hop.near)
    and is_tight(paths, cables[hop.step], hop.near, hop.far)
}

// They're all the hops over the first `count` cables.
spec fn are_hops(
  node_count: Size,
  cables: [Cable],
  paths: graph.ShortestPaths,
  hops: [Hop],
  count: Int,
) -> Bool {
  (every hop in hops { is_hop(node_count, cables, paths, hop) })
    and every step in 0..min(count, cables.size) {
      (one, other) = cables[step].ends
      if is_tight(paths, cables[step], one, other) or is_tight(paths, cables[step], other, one) {
        any hop in hops { hop.step == step }
      }
    }
}

spec fn width_at(approaches: [Approach?], at: Int) -> Int {
  if 0 <= at < approaches.size and approaches[at] is some(approach) {
    approach.width
  } else {
    max_capacity
  }
}

// Each approach ends in a hop to its own station, and is no wider than what it's made of.
spec fn are_real(cables: [Cable], paths: graph.ShortestPaths, approaches: [Approach?]) -> Bool {
  every at in 0..approaches.size {
    if approaches[at] is some(approach) {
      is_hop(approaches.size, cables, paths, approach.hop)
        and approach.hop.far == at
        and approach.width <= cables[approach.hop.step].capacity
        and approach.width <= width_at(approaches, approach.hop.near)
    }
  }
}

spec fn reaches_all(paths: graph.ShortestPaths, approaches: [Approach?], start: Int) -> Bool {
  every at in 0..approaches.size {
    if at != start and paths.has_path(at) { approaches[at] is not none }
  }
}

spec fn is_no_wider(cables: [Cable], approaches: [Approach?], hop: Hop) -> Bool {
  hop.step < cables.size
    and hop.far < approaches.size
    and approaches[hop.far] is some(approach)
    and approach.width >= min(width_at(approaches, hop.near), cables[hop.step].capacity)
}

spec fn keeps_width(
  paths: graph.ShortestPaths,
  approaches: [Approach?],
  cable: Cable,
  near: Int,
  far: Int,
) -> Bool {
  not is_tight(paths, cable, near, far)
    or width_at(approaches, far) >= min(width_at(approaches, near), cable.capacity)
}

spec fn has_no_wider_hop(
  cables: [Cable],
  paths: graph.ShortestPaths,
  approaches: [Approach?],
) -> Bool {
  every cable in cables {
    keeps_width(paths, approaches, cable, cable.ends.0, cable.ends.1)
      and keeps_width(paths, approaches, cable, cable.ends.1, cable.ends.0)
  }
}

// The way is just as long as the difference between its stations' costs.
spec fn is_tight_way(
  map: CableMap,
  member: Str,
  paths: graph.ShortestPaths,
  way: [Size],
  from: Str,
  to: Str,
) -> Bool {
  is_way(map, member, way, from, to)
    and paths.has_path(number(map, from))
    and paths.cost_spec(number(map, to))
      == paths.cost_spec(number(map, from)) + kilometers(map, way)
}

proof fn no_way_is_wider(
  map: CableMap,
  member: Str,
  cables: [Cable],
  paths: graph.ShortestPaths,
  approaches: [Approach?],
  from: Str,
  to: Str,
) {
  require are_usable_cables(map, member, cables, map.segments.size), has_no_shortcut(cables, paths)
  require has_no_wider_hop(cables, paths, approaches)
  require width_at(approaches, number(map, from)) == max_capacity
  claim every way: List<Size>, width: Capacity {
    if is_tight_way(map, member, paths, way, from, to) and has_width(map, way, width) {
      width_at(approaches, number(map, to)) >= width
    }
  } by {
    way_is_no_wider(map, member, cables, paths, approaches, way, width, from, to)
  }
}

proof fn way_is_no_wider(
  map: CableMap,
  member: Str,
  cables: [Cable],
  paths: graph.ShortestPaths,
  approaches: [Approach?],
  way: [Size],
  width: Int,
  from: Str,
  to: Str,
) {
  require are_usable_cables(map, member, cables, map.segments.size), has_no_shortcut(cables, paths)
  require has_no_wider_hop(cables, paths, approaches)
  require is_tight_way(map, member, paths, way, from, to), has_width(map, way, width)
  require width_at(approaches, number(map, from)) >= width
  claim width_at(approaches, number(map, to)) >= width
  decreases way.size

  if way.first() is some(first) {
    (one, other) = map.segments[first].ends
    next = if from == one and is_way(map, member, way[1..], other, to) { other } else { one }
    way_is_no_shortcut(map, member, cables, paths, way[1..], next, to)
    way_is_no_wider(map, member, cables, paths, approaches, way[1..], width, next, to)
  }
}

// Every way has a way back of the same length and width, so the best way's is the best of those.
proof fn reversed_is_best(map: CableMap, member: Str, route: [Size], from: Str, to: Str) {
  require is_shortest(map, member, route, from, to), is_widest(map, member, route, from, to)
  claim is_shortest(map, member, route.reversed(), to, from)
  claim is_widest(map, member, route.reversed(), to, from)

  way_reverses(map, member, route, from, to)
  prove every way: List<Size> {
    if is_way(map, member, way, to, from) {
      is_way(map, member, route.reversed(), to, from)
        and kilometers(map, route) <= kilometers(map, way)
    }
  } by {
    way_reverses(map, member, way, to, from)
  }

  prove every way: List<Size>, width: Capacity {
    if is_way(map, member, way, to, from)
        and kilometers(map, way) == kilometers(map, route)
        and has_width(map, way, width) {
      has_width(map, route, width)
    }
  } by {
    way_reverses(map, member, way, to, from)  // A wider way back would give a wider way there.
  }
}

proof fn way_reverses(map: CableMap, member: Str, way: [Size], from: Str, to: Str) {
  claim if is_way(map, member, way, from, to) { is_way(map, member, way.reversed(), to, from) }
  claim kilometers(map, way.reversed()) == kilometers(map, way)
  decreases way.size

  if way.first() is some(first) and is_way(map, member, way, from, to) {
    (one, other) = map.segments[first].ends
    next = if from == one and is_way(map, member, way[1..], other, to) { other } else { one }
    way_reverses(map, member, way[1..], next, to)
    ways_join(map, member, way[1..].reversed(), [first], to, next, from)
  }
}

proof fn ways_join(
  map: CableMap,
  member: Str,
  way: [Size],
  rest: [Size],
  from: Str,
  via: Str,
  to: Str,
) {
  require is_way(map, member, way, from, via), is_way(map, member, rest, via, to)
  claim is_way(map, member, way + rest, from, to)
  decreases way.size

  if way.first() is some(first) {
    (one, other) = map.segments[first].ends
    next = if from == one and is_way(map, member, way[1..], other, via) { other } else { one }
    ways_join(map, member, way[1..], rest, next, via, to)
  }
}

spec fn segments_of(cables: [Cable], steps: [Size]) -> [Size] {
  steps.map(step => cables.get(step)?.segment else 0)
}

proof fn walk_is_way(
  map: CableMap,
  member: Str,
  cables: [Cable],
  steps: [Size],
  from: Str,
  to: Str,
) {
  require every cable in cables { stands_for_segment(map, member, cable) }
  require map.stations.has(from), map.stations.has(to)
  require is_walk(cables, steps, number(map, from), number(map, to))
  claim every step in steps { step < cables.size }
  claim is_way(map, member, segments_of(cables, steps), from, to)
  claim kilometers(map, segments_of(cables, steps)) == walk_length(cables, steps)
  decreases steps.size

  if steps.first() is some(first) {
    cable = cables[first]
    (one, other) = map.segments[cable.segment].ends
    is_forward = number(map, from) == cable.ends.0
      and is_walk(cables, steps[1..], cable.ends.1, number(map, to))
    walk_is_way(map, member, cables, steps[1..], if is_forward { other } else { one }, to)
  }
}

proof fn set_keeps_order(segments: List<Size>) {
  require segments.all_distinct(segment => segment)
  claim if Set.of(segments) returns set { set.keys() == segments }
}
