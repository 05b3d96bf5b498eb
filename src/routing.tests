import ./samples { Member, SampleSegment, Station, sample_map, written_map }

test "a cut moves a route to the next shortest, and a repair moves it back" {
  var map = written_map([
    "long a c 900km 1Mbps red=1",
    "second b c 300km 1Mbps red=1",
    "first b a 200km 1Mbps red=1",
    "foreign a c 1km 1Mbps blue=1",
  ])
  expect shortest_route(map, "red", "a", "c").keys() == [2, 1]
  expect delay(map, shortest_route(map, "red", "a", "c")) == 2500us

  map.set_cut("first", true)
  expect shortest_route(map, "red", "a", "c").keys() == [0]
  map.set_cut("long", true)
  expect shortest_route(map, "red", "a", "c").is_empty()
  map.set_cut("first", false)
  expect shortest_route(map, "red", "a", "c").keys() == [2, 1]
}

// Tries every way through that doesn't visit a station twice, and returns the least length.
fn least_length(map: CableMap, member: Str, at: Str, to: Str, visited: List<Text>) -> Int? {
  if at == to { return 0 }
  if visited.has(at) { return none }
  lengths = map.segments.filter_map(segment => {
    if segment.is_cut or not segment.shares.has(member) { return none }
    rest = least_length(map, member, try far_end(segment, at), to, visited + [Text(at)])
    segment.length + try rest
  })

  lengths.min()
}

fn far_end(segment: cable_map.Segment, near: Str) -> Text? {
  (one, other) = segment.ends
  if near == one { other } else if near == other { one } else { none }
}

test "a route joins its stations, and no other is shorter" (
  segments: [SampleSegment; 12],
  cuts: [Bool; 4],
  member: Member,
  from: Station,
  to: Station,
) {
  var map = sample_map(segments)
  for position in 0..min(cuts.size, map.segments.size) { map.set_cut("{position}", cuts[position]) }

  route = shortest_route(map, member.name, from.name, to.name)
  least = least_length(map, member.name, from.name, to.name, []) else {
    expect route.is_empty()
    return
  }

  var at: Text = from.name
  for segment in route {
    at = far_end(map.segments[segment], at) else panic("a gap in the route")
  }

  expect at == to.name
  expect delay(map, route) == 5us * least
}
