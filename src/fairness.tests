import ./exact_rule { promised }
import ./samples { SampleSegment, Wish, sample_map, sample_pairs, written_map }

fn demand(member: Name, route: [Size]) -> Demand {
  Demand { member, route: Frozen.of(Set.of(route)) }
}

fn rates_of(map: CableMap, demands: [Demand]) -> List<Size> {
  fair_rates(map, demands).map(fair => fair.rate)
}

test "members split a segment by their shares, however many pairs they open" {
  map = written_map(["ab a b 1km 120kbps red=3 blue=1"])
  (red, blue) = (demand("red", [0]), demand("blue", [0]))
  expect rates_of(map, [red, blue]) == [90_000, 30_000]
  expect rates_of(map, [blue, red, blue, blue]) == [10_000, 90_000, 10_000, 10_000]
}

test "an absent owner's part goes to the others, by their shares" {
  map = written_map(["ab a b 1km 100kbps red=60 blue=20 green=20"])
  expect rates_of(map, [demand("blue", [0])]) == [100_000]
  expect rates_of(map, [demand("red", [0]), demand("blue", [0])]) == [75_000, 25_000]
}

test "what a pair can't use, because it's limited elsewhere, goes to the others" {
  map = written_map(["ab a b 1km 100kbps red=9 blue=1", "bc b c 1km 10kbps red=1"])
  expect fair_rates(map, [demand("red", [0, 1]), demand("blue", [0]), demand("red", [])]) == [
    FairRate { rate: 10_000, bottleneck: 1 },
    FairRate { rate: 90_000, bottleneck: 0 },
    FairRate { rate: 0, bottleneck: none },
  ]
}

test "a small share of a segment that nobody else uses doesn't weaken a pair elsewhere" {
  map = written_map(["ab a b 1km 100kbps red=9 blue=1", "bc b c 1km 200kbps red=1 green=99"])
  expect rates_of(map, [demand("red", [0, 1]), demand("blue", [0])]) == [90_000, 10_000]
}

test "the largest and the smallest capacities and shares work" {
  map = written_map([
    "huge a b 1km 1000Tbps red=1000000 blue=1000000",
    "tiny a b 1km 1kbps red=1 blue=1000000",
  ])
  expect rates_of(map, [demand("red", [0]), demand("blue", [0])])
    == [500_000_000_000_000, 500_000_000_000_000]
  expect rates_of(map, [demand("red", [1])]) == [1000]
  expect rates_of(map, [demand("red", [1]), demand("blue", [1])]) == [0, 999]
}

// This is the textbook test of max-min fairness: a pair could only gain at the cost of one that has
// grown no more than it has. Each rate may be rounded down by less than 1.
test "a pair gets its guarantee, and nobody at its bottleneck has grown more" (
  segments: [SampleSegment; 6],
  wishes: [Wish; 8],
) {
  map = sample_map(segments)
  pairs = sample_pairs(map, wishes)
  demands = pairs.map(pair => Demand { member: pair.member, route: pair.route })
  fair = fair_rates(map, demands)
  floors = pairs.map(own => promised(map, pairs, own))
  for i, own in demands {
    expect fair[i].rate >= floors[i]
    expect (fair[i].bottleneck is none) == own.route.is_empty()
    for segment in own.route {
      rivals = List.filled_by(demands.size, j => j).filter(j => demands[j].route.has(segment))
      spare = map.segments[segment].capacity - rivals.sum(j => fair[j].rate)
      expect spare >= 0
      if fair[i].bottleneck != segment { continue }
      expect spare < rivals.size
      for j in rivals {
        (own_growth, rival_growth) = (fair[i].rate - floors[i], fair[j].rate - floors[j])
        expect i128(rival_growth) * max(floors[i], 1) < i128(own_growth + 1) * max(floors[j], 1)
      }
    }
  }
}
