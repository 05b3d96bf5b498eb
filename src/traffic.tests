import ./samples { Member, SampleSegment, Station, sample_map, written_map }

fn summary(traffic: Traffic) -> List<(List<Size>, Size, Size?)> {
  traffic.pairs.map(pair => (pair.route.keys(), pair.rate, pair.limit))
}

test "a cut crowds the pairs that weren't on the segment, too" {
  var traffic = Traffic.new()
  traffic.load(written_map([
    "ac a c 5km 100kbps red=1",
    "ab a b 5km 80kbps red=1 blue=3",
    "bc b c 5km 80kbps red=1",
  ]))
  traffic.add_pair(Pair { id: 1, member: "red", call: "x", from: "a", to: "c" })
  traffic.add_pair(Pair { id: 2, member: "blue", call: "x", from: "a", to: "b" })
  expect summary(traffic) == [([0], 100_000, 0), ([1], 80_000, 1)]

  traffic.set_cut("ac", true)
  expect summary(traffic) == [([1, 2], 20_000, 1), ([1], 60_000, 1)]
  traffic.remove_pair(2)
  expect summary(traffic) == [([1, 2], 80_000, 1)]
  traffic.set_cut("bc", true)
  expect summary(traffic) == [([], 0, none)]
}

type Position = Int where 0 <= it <= 7
type Step = add(Member, Station, Station) | remove(Position) | cut(Position) | repair(Position)

test "routes and rates depend on how things stand, and not on how they came to" (
  segments: [SampleSegment; 8],
  steps: [Step; 16],
) {
  var traffic = Traffic.new(), map = sample_map(segments), pairs = List<Pair>()
  traffic.load(map)
  for id, step in steps {
    match step {
      :add(member, from, to) => {
        pairs.push(Pair { id, member: member.name, call: "x", from: from.name, to: to.name })
        traffic.add_pair(pairs[pairs.size - 1])
      }
      :remove(at) => if at < pairs.size { traffic.remove_pair(pairs.remove(at).id) }
      :cut(at) | :repair(at) => if at < map.segments.size {
        map.set_cut("{at}", step is :cut(_))
        traffic.set_cut("{at}", step is :cut(_))
      }
    }

    var fresh = Traffic.new()
    fresh.load(map)
    for pair in pairs { fresh.add_pair(pair) }
    expect summary(traffic) == summary(fresh)
  }
}
