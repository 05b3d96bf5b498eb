// Finds the shortest surviving route that a member may use.
import graph
import ./cable_map { CableMap }

part proofs/routing

const delay_per_kilometer = 5us  // Light in glass covers about 200,000 km in a second.

// The positions of a route's segments in the map, in the order of travel. It's empty if there's no
// way through.
pub type Route = Set<Size>

pub spec fn may_use(map: CableMap, member: Str, segment: Int) -> Bool {
  0 <= segment < map.segments.size
    and map.segments[segment].shares.has(member)
    and not map.segments[segment].is_cut
}

// Whether these segments, in this order, take the member's traffic from one station to the other.
pub spec fn is_way(map: CableMap, member: Str, segments: [Size], from: Str, to: Str) -> Bool {
  first = segments.first() else return from == to
  if not may_use(map, member, first) { return false }
  (one, other) = map.segments[first].ends
  (from == one and is_way(map, member, segments[1..], other, to))
    or (from == other and is_way(map, member, segments[1..], one, to))
}

pub spec fn kilometers(map: CableMap, segments: [Size]) -> Int {
  segments.sum(segment => map.segments.get(segment)?.length else 0)
}

// If there's any way through, the route is one, and none is shorter. Otherwise it's empty.
pub spec fn is_shortest(map: CableMap, member: Str, route: [Size], from: Str, to: Str) -> Bool {
  (route.is_empty() or is_way(map, member, route, from, to)) and every way: List<Size> {
    if is_way(map, member, way, from, to) {
      is_way(map, member, route, from, to) and kilometers(map, route) <= kilometers(map, way)
    }
  }
}

// None of these segments has less capacity than this.
pub spec fn has_width(map: CableMap, segments: [Size], width: Int) -> Bool {
  every segment in segments { (map.segments.get(segment)?.capacity else 0) >= width }
}

// The route is as wide as any way through that has the same length.
pub spec fn is_widest(map: CableMap, member: Str, route: [Size], from: Str, to: Str) -> Bool {
  every way: List<Size>, width: Int {
    if is_way(map, member, way, from, to)
        and kilometers(map, way) == kilometers(map, route)
        and has_width(map, way, width) {
      has_width(map, route, width)
    }
  }
}

// Each kilometer adds 5 µs.
pub spec fn is_delay_of(map: CableMap, route: Route, time: Duration) -> Bool {
  time.micros() == 5 * kilometers(map, route.keys())
}

pub fn shortest_route(map: CableMap, member: Str, from: Str, to: Str) -> Route {
  require map.stations.has(from) and map.stations.has(to)
  claim every segment in result { may_use(map, member, segment) }
  claim is_shortest(map, member, result.keys(), from, to)
  claim is_widest(map, member, result.keys(), from, to)

  cables = usable_cables(map, member)
  paths = search(map.stations.size, cables, node(map, from))
  proof no_way_is_shorter(map, member, cables, paths, from, to)
  if paths.cost(node(map, to)) is none { return Set() }

  steps = walk_back(map.stations.size, cables, paths, node(map, from), node(map, to))
  proof walk_is_way(map, member, cables, steps, from, to)
  route = steps.map(step => cables[step].segment)
  prove route.all_distinct(segment => segment)
  proof set_keeps_order(route)
  Set.of(route)
}

// The way back is over the same segments.
pub proof fn is_same_both_ways(map: CableMap, member: Str, from: Str, to: Str) {
  require map.stations.has(from) and map.stations.has(to)
  claim shortest_route(map, member, to, from).keys()
    == shortest_route(map, member, from, to).keys().reversed()
}

// A segment as the search sees it, with numbers for stations.
data Cable { segment: Size, ends: (Int, Int), length: u32 } where length > 0

fn usable_cables(map: CableMap, member: Str) -> List<Cable> {
  claim are_usable_cables(map, member, result, map.segments.size)

  var cables = List<Cable>()
  for position, segment in map.segments {
    invariant are_usable_cables(map, member, cables, position)

    if segment.is_cut or not segment.shares.has(member) { continue }
    ends = (Int(node(map, segment.ends.0)), Int(node(map, segment.ends.1)))
    cables.push(Cable { segment: position, ends, length: u32(segment.length) })
  }

  cables
}

fn search(node_count: Size, cables: [Cable], start: Size) -> graph.ShortestPaths {
  require start < node_count
  claim result.cost(start) == 0
  claim has_no_shortcut(cables, result)
  claim leads_back(node_count, cables, result, start)

  edges = cables.map(cable => cable.ends)
  lengths = cables.map(cable => cable.length)
  network = graph.Network.undirected(node_count, edges) else panic("an end isn't a station")
  paths = network.shortest_paths([start], lengths)
  prove leads_back(node_count, cables, paths, start)
  prove every at in 0..node_count {
    if paths.has_path(at) { paths.cost_spec(at) <= 1 << 62 }
  } by {
    if paths.has_path(at) { cost_is_bounded(node_count, cables, paths, start, at) }
  }

  paths
}

// Returns the positions of the cables that the search took to `end`, in the order of travel.
fn walk_back(
  node_count: Size,
  cables: [Cable],
  paths: graph.ShortestPaths,
  start: Size,
  end: Size,
) -> List<Size> {
  proved require leads_back(node_count, cables, paths, start), paths.cost(start) == 0
  proved require end < node_count and paths.cost(end) is not none
  claim is_walk(cables, result, start, end), result.all_distinct(step => step)
  claim paths.cost(end) == walk_length(cables, result)

  var steps = List<Size>(), at = end
  while at != start {
    invariant at < node_count and is_walk(cables, steps.reversed(), at, end)
    invariant paths.cost(at) is some(near) and paths.cost(end) == near + walk_length(cables, steps)
    invariant every step in steps { step < cables.size and is_beyond(paths, cables[step], at) }

    (previous, step) = paths.last_step(at) else panic("the search reached this station")
    steps.push(step)
    at = previous
  }

  steps.reversed()
}

fn node(map: CableMap, station: Str) -> Size {
  map.stations.position(station) else panic("the station isn't on the map")
}

// How long a byte takes to cross, one way.
pub fn delay(map: CableMap, route: Route) -> Duration {
  claim is_delay_of(map, route, result)

  delay_per_kilometer * route.keys().sum(segment => map.segments[segment].length)
}
