import random
import ./cable_map { Capacity, Name }
import ./exact_rule { expect_rule_followed }
import ./samples { SampleSegment, Wish, pair_over, sample_map, sample_pairs, written_map }

fn shared_out(map: CableMap, routes: [(Name, List<Size>)]) -> List<(Size, Size?)> {
  var pairs = routes.map(((member, route)) => pair_over(member, route))
  share(map, edit pairs)
  pairs.map(pair => (pair.rate, pair.limit))
}

test "what rounding leaves over is spread evenly" {
  map = written_map(["ab a b 1km 2kbps red=1"])
  expect shared_out(map, [("red", [0]), ("red", [0]), ("red", [0])])
    == [(667, 0), (667, 0), (666, 0)]
}

test "the limit is where the pair was held back, and not a segment that others filled later" {
  map = written_map(["ab a b 1km 100kbps red=9 blue=1", "bc b c 1km 10kbps red=1"])
  expect shared_out(map, [("blue", [0]), ("red", [0, 1]), ("red", [])])
    == [(90_000, 0), (10_000, 1), (0, none)]
}

test "of segments that fill together, the one that's named is exactly full" {
  map = sample_map([2002, 1001, 1001, 1001].map(capacity => {
    SampleSegment { from: :a, to: :b, length: 1, capacity, shares: [(:red, 1)] }
  }))

  // Each exact rate is 500.5. Once the first is rounded up, nobody can use segment 0's last bit.
  expect shared_out(map, [("red", [0, 1, 2, 3]), ("red", [0, 1]), ("red", [0, 2]), ("red", [0, 3])])
    == [(501, 1), (500, 1), (500, 2), (500, 3)]
}

test "on any map, each pair's rate and limit are the rule's" (
  segments: [SampleSegment; 6],
  wishes: [Wish; 8],
) {
  map = sample_map(segments)
  var pairs = sample_pairs(map, wishes)
  share(map, edit pairs)
  expect_rule_followed(map, pairs)
}

test "a pair that gets just its want has no limit, even on a full segment" {
  map = written_map(["ab a b 1km 3001kbps red=1"])
  var pairs = [1_000_334, 1_000_334, 1_000_334].map(want => pair_over("red", [0], want))
  share(map, edit pairs)

  // It's the bit that rounding leaves over that takes the first to its want.
  expect pairs.map(pair => (pair.rate, pair.limit))
    == [(1_000_334, none), (1_000_333, 0), (1_000_333, 0)]
}

test "wanting the largest capacity isn't the same as giving no want" {
  map = written_map(["ab a b 1km 1000Tbps red=1"])
  (want, limit): (Capacity?, Size?) = each((none, 0), (max_capacity, none))
  var pairs: List<Pair> = [pair_over("red", [0], want)]
  share(map, edit pairs)
  expect pairs[0].rate == max_capacity and pairs[0].limit == limit
}

// Drawn wants would seldom be near the rates. So each is up to twice what its pair gets with no
// wants, and often just that or a bit either side.
test "on any map and with any wants, each pair's rate and limit are the rule's" (
  segments: [SampleSegment; 6],
  wishes: [Wish; 8],
  seed: Int,
) {
  var rng = random.new(seed)
  map = sample_map(segments)
  var pairs = sample_pairs(map, wishes)
  share(map, edit pairs)
  for edit pair in pairs {
    pair.want = match rng.below(4) {
      0 => none
      1 => Capacity.of(pair.rate - 1 + rng.below(3))
      else => Capacity.of(rng.below(2 * pair.rate + 1))
    }
  }

  share(map, edit pairs)
  expect_rule_followed(map, pairs)
}
