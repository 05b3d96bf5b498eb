// Finds the shortest surviving route that a member may use.
import graph
import ./cable_map { CableMap }

const delay_per_kilometer = 5us  // Light in glass covers about 200,000 km in a second.

// The positions of a route's segments in the map, in the order of travel. It's empty if there's no
// way through.
pub type Route = Set<Size>

pub spec fn may_use(map: CableMap, member: Str, segment: Int) -> Bool {
  0 <= segment < map.segments.size
    and map.segments[segment].shares.has(member)
    and not map.segments[segment].is_cut
}

pub fn shortest_route(map: CableMap, member: Str, from: Str, to: Str) -> Route {
  require map.stations.has(from) and map.stations.has(to)
  claim every segment in result { may_use(map, member, segment) }

  var usable = List<Size>(), edges = List<(Int, Int)>(), lengths = List<u32>()
  for position, segment in map.segments {
    if segment.is_cut or not segment.shares.has(member) { continue }
    usable.push(position)
    edges.push((node(map, segment.ends.0), node(map, segment.ends.1)))
    lengths.push(u32(segment.length))
  }

  network = graph.Network.undirected(map.stations.size, edges) else panic("an end isn't a station")
  path = network.shortest_path(node(map, from), node(map, to), lengths) else return Set()
  Set.of(path.edges.map(edge => usable[edge]))
}

fn node(map: CableMap, station: Str) -> Size {
  map.stations.position(station) else panic("the station isn't on the map")
}

// How long a byte takes to cross, one way.
pub fn delay(map: CableMap, route: Route) -> Duration {
  delay_per_kilometer * route.keys().sum(segment => map.segments[segment].length)
}
