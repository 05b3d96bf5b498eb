// Finds the shortest surviving route that a member may use, and the widest of those.
import graph
import ./cable_map { CableMap, Capacity, max_capacity }

part proofs/routing

const delay_per_kilometer = 5us  // Light in glass covers about 200,000 km in a second.

// The positions of a route's segments in the map, in the order of travel. It's empty if there's no
// way through.
pub type Route = Set<Size>

pub spec fn may_use(map: CableMap, member: Str, segment: Int) -> Bool {
  0 <= segment < map.segments.size
    and map.segments[segment].shares.has(member)
    and not map.segments[segment].is_cut
}

// Whether these segments, in this order, take the member's traffic from one station to the other.
pub spec fn is_way(map: CableMap, member: Str, segments: [Size], from: Str, to: Str) -> Bool {
  first = segments.first() else return from == to
  if not may_use(map, member, first) { return false }
  (one, other) = map.segments[first].ends
  (from == one and is_way(map, member, segments[1..], other, to))
    or (from == other and is_way(map, member, segments[1..], one, to))
}

pub spec fn kilometers(map: CableMap, segments: [Size]) -> Int {
  segments.sum(segment => map.segments.get(segment)?.length else 0)
}

// If there's any way through, the route is one, and none is shorter. Otherwise it's empty.
pub spec fn is_shortest(map: CableMap, member: Str, route: [Size], from: Str, to: Str) -> Bool {
  (route.is_empty() or is_way(map, member, route, from, to)) and every way: List<Size> {
    if is_way(map, member, way, from, to) {
      is_way(map, member, route, from, to) and kilometers(map, route) <= kilometers(map, way)
    }
  }
}

// None of these segments has less capacity than this.
pub spec fn has_width(map: CableMap, segments: [Size], width: Int) -> Bool {
  every segment in segments { (map.segments.get(segment)?.capacity else 0) >= width }
}

// The route is as wide as any way through that has the same length.
pub spec fn is_widest(map: CableMap, member: Str, route: [Size], from: Str, to: Str) -> Bool {
  every way: List<Size>, width: Capacity {
    if is_way(map, member, way, from, to)
        and kilometers(map, way) == kilometers(map, route)
        and has_width(map, way, width) {
      has_width(map, route, width)
    }
  }
}

// Each kilometer adds 5 µs.
pub spec fn is_delay_of(map: CableMap, route: Route, time: Duration) -> Bool {
  time.micros() == 5 * kilometers(map, route.keys())
}

pub fn shortest_route(map: CableMap, member: Str, from: Str, to: Str) -> Route {
  require map.stations.has(from) and map.stations.has(to)
  claim every segment in result { may_use(map, member, segment) }
  claim is_shortest(map, member, result.keys(), from, to)
  claim is_widest(map, member, result.keys(), from, to)

  // The search begins at the same end whichever way the traffic goes, so it breaks a tie alike.
  route = if node(map, from) <= node(map, to) {
    best_way(map, member, from, to)
  } else {
    way_back = best_way(map, member, to, from)
    proof reversed_is_best(map, member, way_back, to, from)
    way_back.reversed()
  }

  proof set_keeps_order(route)
  Set.of(route)
}

// The way back is over the same segments.
pub proof fn is_same_both_ways(map: CableMap, member: Str, from: Str, to: Str) {
  require map.stations.has(from) and map.stations.has(to)
  claim if shortest_route(map, member, from, to) returns there {
    if shortest_route(map, member, to, from) returns back { back.keys() == there.keys().reversed() }
  }
}

fn best_way(map: CableMap, member: Str, from: Str, to: Str) -> List<Size> {
  require map.stations.has(from) and map.stations.has(to)
  claim every segment in result { may_use(map, member, segment) }
  claim is_shortest(map, member, result, from, to), is_widest(map, member, result, from, to)
  claim result.all_distinct(segment => segment), from != to or result.is_empty()

  cables = usable_cables(map, member)
  (start, end) = (node(map, from), node(map, to))
  paths = search(map.stations.size, cables, start)
  proof no_way_is_shorter(map, member, cables, paths, from, to)
  if paths.cost(end) is none { return [] }

  approaches = widest_approaches(map.stations.size, cables, paths, start)
  proof no_way_is_wider(map, member, cables, paths, approaches, from, to)
  steps = walk_back(cables, paths, approaches, start, end)
  proof walk_is_way(map, member, cables, steps, from, to)
  steps.map(step => cables[step].segment)
}

// A segment as the search sees it, with numbers for stations.
data Cable { segment: Size, ends: (Int, Int), length: u32, capacity: Capacity } where length > 0

fn usable_cables(map: CableMap, member: Str) -> List<Cable> {
  claim are_usable_cables(map, member, result, map.segments.size)

  var cables = List<Cable>()
  for position, segment in map.segments {
    invariant are_usable_cables(map, member, cables, position)

    if segment.is_cut or not segment.shares.has(member) { continue }
    ends = (Int(node(map, segment.ends.0)), Int(node(map, segment.ends.1)))
    cables.push(Cable {
      segment: position,
      ends,
      length: u32(segment.length),
      capacity: segment.capacity,
    })
  }

  cables
}

fn search(node_count: Size, cables: [Cable], start: Size) -> graph.ShortestPaths {
  require start < node_count
  claim result.cost(start) == 0
  claim has_no_shortcut(cables, result), has_no_negative_cost(node_count, result)
  claim leads_back(node_count, cables, result, start)

  edges = cables.map(cable => cable.ends)
  lengths = cables.map(cable => cable.length)
  network = graph.Network.undirected(node_count, edges) else panic("an end isn't a station")
  paths = network.shortest_paths([start], lengths)
  prove leads_back(node_count, cables, paths, start)
  prove every at in 0..node_count {
    if paths.has_path(at) { 0 <= paths.cost_spec(at) <= 1 << 62 }
  } by {
    if paths.has_path(at) { cost_is_bounded(node_count, cables, paths, start, at) }
  }

  paths
}

// A cable, taken in the direction in which a shortest way from the start crosses it. `step` is its
// position among the cables, and `distance` is from the start to `near`.
data Hop { step: Size, near: Size, far: Size, distance: Int }

// Returns all of them, with those nearest the start first.
fn shortest_hops(node_count: Size, cables: [Cable], paths: graph.ShortestPaths) -> List<Hop> {
  proved require joins_stations(node_count, cables)
  claim are_hops(node_count, cables, paths, result, cables.size)
  claim every j in 0..result.size {
    every i in 0..j { result[i].distance <= result[j].distance }
  }

  var hops = List<Hop>()
  for step, cable in cables {
    invariant are_hops(node_count, cables, paths, hops, step)

    (one, other) = (Size(cable.ends.0), Size(cable.ends.1))
    one_cost = paths.cost(one) else continue
    other_cost = paths.cost(other) else continue
    if other_cost == one_cost + cable.length {
      hops.push(Hop { step, near: one, far: other, distance: one_cost })
    } else if one_cost == other_cost + cable.length {
      hops.push(Hop { step, near: other, far: one, distance: other_cost })
    }
  }

  hops.sort_by_int(hop => hop.distance)
  hops
}

// The last hop of the widest of the shortest ways to a station, and that way's width.
data Approach { hop: Hop, width: Capacity }

// Returns one for each station that the search reached, apart from the start.
fn widest_approaches(
  node_count: Size,
  cables: [Cable],
  paths: graph.ShortestPaths,
  start: Size,
) -> List<Approach?> {
  proved require leads_back(node_count, cables, paths, start), paths.cost(start) == 0
  proved require start < node_count, joins_stations(node_count, cables)
  proved require has_no_negative_cost(node_count, paths)
  claim result.size == node_count and result[start] is none
  claim reaches_all(paths, result, start), are_real(cables, paths, result)
  claim has_no_wider_hop(cables, paths, result)

  hops = shortest_hops(node_count, cables, paths)
  var approaches = List<Approach?>.filled(node_count, none)

  // Every hop into a station comes before any hop out of it, so its width is settled by then.
  for done, hop in hops {
    invariant approaches.size == node_count and are_real(cables, paths, approaches)
    invariant every i in 0..done { is_no_wider(cables, approaches, hops[i]) }
    invariant every at in 0..node_count {
      if approaches[at] is some(approach) and done < hops.size {
        approach.hop.distance <= hops[done].distance
      }
    }

    width = min(approaches[hop.near]?.width else max_capacity, cables[hop.step].capacity)
    if approaches[hop.far] is some(best) and best.width >= width { continue }
    approaches[hop.far] = Approach { hop, width }
  }

  approaches
}

// Returns the positions of the cables by which `end` is approached, in the order of travel.
fn walk_back(
  cables: [Cable],
  paths: graph.ShortestPaths,
  approaches: [Approach?],
  start: Size,
  end: Size,
) -> List<Size> {
  proved require reaches_all(paths, approaches, start), are_real(cables, paths, approaches)
  proved require paths.cost(start) == 0, end < approaches.size and paths.cost(end) is not none
  claim is_walk(cables, result, start, end), result.all_distinct(step => step)
  claim paths.cost(end) == walk_length(cables, result), start != end or result.is_empty()
  claim every step in result {
    step < cables.size and cables[step].capacity >= width_at(approaches, end)
  }

  var steps = List<Size>(), at = end
  while at != start {
    invariant at < approaches.size and is_walk(cables, steps.reversed(), at, end)
    invariant paths.cost(at) is some(near) and paths.cost(end) == near + walk_length(cables, steps)
    invariant every step in steps { step < cables.size and is_beyond(paths, cables[step], at) }
    invariant width_at(approaches, at) >= width_at(approaches, end)

    approach = approaches[at] else panic("the search reached this station")
    steps.push(approach.hop.step)
    at = approach.hop.near
  }

  steps.reversed()
}

fn node(map: CableMap, station: Str) -> Size {
  map.stations.position(station) else panic("the station isn't on the map")
}

// How long a byte takes to cross, one way.
pub fn delay(map: CableMap, route: Route) -> Duration {
  claim is_delay_of(map, route, result)

  delay_per_kilometer * route.keys().sum(segment => map.segments[segment].length)
}
