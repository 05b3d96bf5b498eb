import ./exact_rule { promised }
import ./pair { Pair }
import ./samples { SampleSegment, Wish, pair_over, sample_map, sample_pairs, written_map }
import ./sharing

fn shared_out(map: CableMap, take pairs: List<Pair>) -> List<Pair> {
  sharing.share(map, edit pairs)
  pairs
}

fn rates_of(map: CableMap, pairs: [Pair]) -> List<Size> {
  shared_out(map, pairs).map(pair => pair.rate)
}

test "members split a segment by their shares, however many pairs they open" {
  map = written_map(["ab a b 1km 120kbps red=3 blue=1"])
  (red, blue) = (pair_over("red", [0]), pair_over("blue", [0]))
  expect rates_of(map, [red, blue]) == [90_000, 30_000]
  expect rates_of(map, [blue, red, blue, blue]) == [10_000, 90_000, 10_000, 10_000]
}

test "an absent owner's part goes to the others, by their shares" {
  map = written_map(["ab a b 1km 100kbps red=60 blue=20 green=20"])
  expect rates_of(map, [pair_over("blue", [0])]) == [100_000]
  expect rates_of(map, [pair_over("red", [0]), pair_over("blue", [0])]) == [75_000, 25_000]
}

test "what a pair can't use, because it's limited elsewhere, goes to the others" {
  map = written_map(["ab a b 1km 100kbps red=9 blue=1", "bc b c 1km 10kbps red=1"])
  pairs = shared_out(map, [pair_over("red", [0, 1]), pair_over("blue", [0]), pair_over("red", [])])
  expect pairs.map(pair => (pair.rate, pair.limit)) == [(10_000, 1), (90_000, 0), (0, none)]
}

test "a small share of a segment that nobody else uses doesn't weaken a pair elsewhere" {
  map = written_map(["ab a b 1km 100kbps red=9 blue=1", "bc b c 1km 200kbps red=1 green=99"])
  expect rates_of(map, [pair_over("red", [0, 1]), pair_over("blue", [0])]) == [90_000, 10_000]
}

test "the largest and the smallest capacities and shares work" {
  map = written_map([
    "huge a b 1km 1000Tbps red=1000000 blue=1000000",
    "tiny a b 1km 1kbps red=1 blue=1000000",
  ])
  expect rates_of(map, [pair_over("red", [0]), pair_over("blue", [0])])
    == [500_000_000_000_000, 500_000_000_000_000]
  expect rates_of(map, [pair_over("red", [1])]) == [1000]
  expect rates_of(map, [pair_over("red", [1]), pair_over("blue", [1])]) == [1, 999]
}

test "a weight is the guarantee in whole bits a second, and at least 1" {
  map = written_map(["ab a b 1km 1Mbps red=1 blue=2 green=1000000", "bc b c 1km 1kbps green=1"])
  pairs = [pair_over("red", [0]), pair_over("blue", [0]), pair_over("green", [0, 1])]
  expect rates_of(map, pairs) == [499_500, 499_500, 1000]
}

test "what a pair doesn't want of its member's part goes to that member's other pairs" {
  map = written_map(["ab a b 1km 40Mbps red=25 blue=75"])
  blues = [100_000_000, 1_000_000, 12_000_000].map(want => pair_over("blue", [0], want))
  expect rates_of(map, blues + [pair_over("red", [0])])
    == [17_000_000, 1_000_000, 12_000_000, 10_000_000]
}

test "the others go on growing after a pair reaches its want" {
  map = written_map(["ab a b 1km 100kbps red=1 blue=1 green=2"])
  (want, red, blue): (Capacity, (Size, Size?), Size) = each(
    (30_000, (30_000, none), 60_000),
    (45_000, (45_000, none), 45_000),
    (46_000, (45_000, 0), 45_000),
  )
  pairs = [pair_over("green", [0], 10_000), pair_over("red", [0], want), pair_over("blue", [0])]
  expect shared_out(map, pairs).map(pair => (pair.rate, pair.limit))
    == [(10_000, none), red, (blue, 0)]
}

test "a pair that reaches its want can change which segment fills first" {
  map = written_map(["ab a b 1km 100kbps red=1 blue=1 green=2", "bc b c 1km 55kbps red=1"])
  pairs = [
    pair_over("green", [0], 10_000),
    pair_over("red", [0, 1]),
    pair_over("blue", [0], 30_000),
  ]
  expect shared_out(map, pairs).map(pair => (pair.rate, pair.limit))
    == [(10_000, none), (55_000, 1), (30_000, none)]
}

// This is the textbook test of max-min fairness: a pair could only gain at the cost of one that has
// grown no more than it has. Rounding may move a rate by a bit a second for each pair on a segment.
test "a pair gets its guarantee, and nobody at its limit has grown more" (
  segments: [SampleSegment; 6],
  wishes: [Wish; 8],
) {
  map = sample_map(segments)
  pairs = shared_out(map, sample_pairs(map, wishes))
  floors = pairs.map(own => promised(map, pairs, own))
  for i, own in pairs {
    expect own.rate >= floors[i]
    expect (own.limit is none) == own.route.is_empty()
    for segment in own.route {
      rivals = List.filled_by(pairs.size, j => j).filter(j => pairs[j].route.has(segment))
      spare = map.segments[segment].capacity - rivals.sum(j => pairs[j].rate)
      expect spare >= 0
      if own.limit != segment { continue }
      expect spare == 0
      for j in rivals {
        (own_growth, rival_growth) = (own.rate - floors[i], pairs[j].rate - floors[j])
        expect i128(rival_growth - rivals.size) * max(floors[i], 1)
          < i128(own_growth + rivals.size) * max(floors[j], 1)
      }
    }
  }
}
