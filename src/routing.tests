import ./samples { Member, SampleSegment, Station, sample_map, written_map }

test "a cut moves a route to the next shortest, and a repair moves it back" {
  var map = written_map([
    "long a c 900km 1Mbps red=1",
    "second b c 300km 1Mbps red=1",
    "first b a 200km 1Mbps red=1",
    "foreign a c 1km 1Mbps blue=1",
  ])
  expect shortest_route(map, "red", "a", "c").keys() == [2, 1]
  expect delay(map, shortest_route(map, "red", "a", "c")) == 2500us

  map.set_cut("first", true)
  expect shortest_route(map, "red", "a", "c").keys() == [0]
  map.set_cut("long", true)
  expect shortest_route(map, "red", "a", "c").is_empty()
  map.set_cut("first", false)
  expect shortest_route(map, "red", "a", "c").keys() == [2, 1]
}

// Tries every way through that doesn't visit a station twice, and returns the least length.
fn least_length(map: CableMap, member: Str, at: Str, to: Str, visited: List<Text>) -> Int? {
  if at == to { return 0 }
  if visited.has(at) { return none }
  lengths = map.segments.filter_map(segment => {
    if segment.is_cut or not segment.shares.has(member) { return none }
    rest = least_length(map, member, try far_end(segment, at), to, visited + [Text(at)])
    segment.length + try rest
  })

  lengths.min()
}

fn far_end(segment: cable_map.Segment, near: Str) -> Text? {
  (one, other) = segment.ends
  if near == one { other } else if near == other { one } else { none }
}

test "a route joins its stations, and no other is shorter" (
  segments: [SampleSegment; 12],
  cuts: [Bool; 4],
  member: Member,
  from: Station,
  to: Station,
) {
  var map = sample_map(segments)
  for position in 0..min(cuts.size, map.segments.size) { map.set_cut("{position}", cuts[position]) }

  route = shortest_route(map, member.name, from.name, to.name)
  least = least_length(map, member.name, from.name, to.name, []) else {
    expect route.is_empty()
    return
  }

  var at: Text = from.name
  for segment in route {
    at = far_end(map.segments[segment], at) else panic("a gap in the route")
  }

  expect at == to.name
  expect delay(map, route) == 5us * least
}

// Tries every way through that doesn't visit a station twice, and returns each length and width.
fn all_ways(map: CableMap, at: Str, to: Str, visited: List<Text>) -> List<(Int, Int)> {
  if at == to { return [(0, cable_map.max_capacity)] }
  if visited.has(at) { return [] }
  map.segments.flat_map(segment => {
    next = far_end(segment, at) else return []
    all_ways(map, next, to, visited + [Text(at)])
      .map(((length, width)) => { (length + segment.length, min(width, Int(segment.capacity))) })
  })
}

type Few = Int where 1 <= it <= 3

// With so few lengths and capacities, most of these maps have ties.
test "a route is the widest of the shortest, and has the same segments both ways" (
  segments: [(Station, Station, Few, Few); 9],
) {
  map = sample_map(segments.map(((from, to, length, kbps)) => {
    SampleSegment { from, to, length, capacity: 1000 * kbps, shares: [(:red, 1)] }
  }))

  for from in map.stations {
    for to in map.stations {
      route = shortest_route(map, "red", from, to).keys()
      expect shortest_route(map, "red", to, from).keys() == route.reversed()
      if route.is_empty() { continue }

      length = route.sum(segment => Int(map.segments[segment].length))
      width = route.map(segment => Int(map.segments[segment].capacity)).min()
      best = all_ways(map, from, to, []).min_by(way => (way.0, -way.1)) else panic("no way through")
      expect length == best.0 and width == best.1
    }
  }
}
