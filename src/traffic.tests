import random
import ./exact_rule { expect_rule_followed }
import ./samples { Member, SampleSegment, Station, pacific_map, sample_map, written_map }

fn summary(traffic: Traffic) -> List<(List<Size>, Size, Size?)> {
  traffic.pairs.map(pair => (pair.route.keys(), pair.rate, pair.limit))
}

test "a cut crowds the pairs that weren't on the segment, too" {
  var traffic = Traffic.new()
  traffic.load(written_map([
    "ac a c 5km 100kbps red=1",
    "ab a b 5km 80kbps red=1 blue=3",
    "bc b c 5km 80kbps red=1",
  ]))
  traffic.add_pair(Pair { kind: :callers(1, "x"), member: "red", from: "a", to: "c" })
  traffic.add_pair(Pair { kind: :callers(2, "x"), member: "blue", from: "a", to: "b" })
  expect summary(traffic) == [([0], 100_000, 0), ([1], 80_000, 1)]

  traffic.set_cut("ac", true)
  expect summary(traffic) == [([1, 2], 20_000, 1), ([1], 60_000, 1)]
  traffic.remove_pair(:callers(2))
  expect summary(traffic) == [([1, 2], 80_000, 1)]
  traffic.set_cut("bc", true)
  expect summary(traffic) == [([], 0, none)]
}

test "a pair's link has its route's delay and its rate, and a stranded pair is kept without one" {
  var traffic = Traffic.new()
  traffic.load(written_map(["near a b 200km 8kbps red=1", "far a b 1000km 2kbps red=1"]))
  traffic.add_pair(Pair { kind: :callers(7, "x"), member: "red", from: "b", to: "a" })
  expect traffic.passage(7) == :open(Link { rate: 8000, delay: 1ms })
  traffic.set_cut("near", true)
  expect traffic.passage(7) == :open(Link { rate: 2000, delay: 5ms })
  traffic.set_cut("far", true)
  expect traffic.passage(7) is :no_route
  traffic.remove_pair(:callers(7))
  expect traffic.passage(7) is :ended
}

test "removing a call ends all of its pairs and nothing else, and shares out what they had" {
  var traffic = Traffic.new()
  traffic.load(written_map(["ab a b 5km 90kbps red=2 blue=1"]))
  traffic.set_flow(Flow { name: "x", member: "red", from: "a", to: "b", want: 10_000 })
  for id, (member, call) in [("red", "x"), ("blue", "x"), ("red", "X"), ("red", "x")] {
    traffic.add_pair(Pair { kind: :callers(id, call), member, from: "a", to: "b" })
  }

  traffic.remove_call("red", "x")
  expect traffic.pairs.map(pair => pair.id()) == [:flow("x"), :callers(1), :callers(2)]
  expect traffic.rates() == [10_000, 30_000, 50_000]
}

type Position = Int where 0 <= it <= 7

type Step =
  | add(Member, Station, Station)
  | remove(Position)
  | remove_call(Member)
  | cut(Position)
  | repair(Position)

test "routes and rates depend on how things stand, and not on how they came to" (
  segments: [SampleSegment; 8],
  steps: [Step; 16],
) {
  var traffic = Traffic.new(), map = sample_map(segments), pairs = List<Pair>()
  traffic.load(map)
  for id, step in steps {
    match step {
      :add(member, from, to) => {
        pairs.push(Pair {
          kind: :callers(id, "x"),
          member: member.name,
          from: from.name,
          to: to.name,
        })

        traffic.add_pair(pairs[pairs.size - 1])
      }
      :remove(at) => if at < pairs.size { traffic.remove_pair(pairs.remove(at).id()) }
      :remove_call(member) => {
        traffic.remove_call(member.name, "x")
        pairs.retain(pair => pair.member != member.name)
      }
      :cut(at) | :repair(at) => if at < map.segments.size {
        map.set_cut("{at}", step is :cut(_))
        traffic.set_cut("{at}", step is :cut(_))
      }
    }

    var fresh = Traffic.new()
    fresh.load(map)
    for pair in pairs { fresh.add_pair(pair) }
    expect summary(traffic) == summary(fresh)
  }
}

// ## Flows

type FlowName = x | y | z
type FlowStep = set(FlowName, Member, Station, Station, Capacity) | stop(FlowName) | cut(Position)

test "flows are routed and given rates just as pairs with those wants are" (
  segments: [SampleSegment; 8],
  steps: [FlowStep; 16],
) {
  var traffic = Traffic.new(), map = sample_map(segments), flows = List<Flow>()
  traffic.load(map)
  for step in steps {
    match step {
      :set(name, member, from, to, want) => {
        flow = Flow { name: name.name, member: member.name, from: from.name, to: to.name, want }
        if from == to {
          expect traffic.set_flow(flow) fails FlowError.same_ends
        } else {
          traffic.set_flow(flow)
          position = flows.find_where(each => each.name == flow.name)
          if position is some(at) { flows[at] = flow } else { flows.push(flow) }
        }
      }
      :stop(name) => if flows.any(flow => flow.name == name.name) {
        traffic.stop_flow(name.name)
        flows.retain(flow => flow.name != name.name)
      } else {
        expect traffic.stop_flow(name.name) fails :unknown_flow(_)
      }
      :cut(at) => if at < map.segments.size {
        map.set_cut("{at}", true)
        traffic.set_cut("{at}", true)
      }
    }

    var of_callers = Traffic.new()
    of_callers.load(map)
    for number, flow in flows {
      Flow { member, from, to, want, .. } = flow
      of_callers.add_pair(Pair { kind: :callers(number, "x"), member, from, to, want })
    }

    expect traffic.pairs.map(pair => pair.id()) == flows.map(flow => PairId.flow(flow.name))
    expect summary(traffic) == summary(of_callers)
  }
}

// ## Which segment is named as the limit

// Each call is a member and its two stations.
fn with_pairs(map: CableMap, calls: [(Str, Str, Str)]) -> Traffic {
  var traffic = Traffic.new()
  traffic.load(map)
  for id, (member, from, to) in calls {
    traffic.add_pair(Pair { kind: :callers(id, "x"), member, from, to })
  }

  traffic
}

fn Traffic.limits(self) -> List<Text> {
  @pairs.map(pair => Text(@map.segments[pair.limit else panic("stranded")].name))
}

fn Traffic.rates(self) -> List<Size> { @pairs.map(pair => pair.rate) }

fn is_about(rate: Size, expected: Int) -> Bool { (rate - expected).abs() <= 2 }

test "pairs that stop at southern don't blame aloha, whichever was made first" {
  var calls: List<(Str, Str, Str)> = [
    ("moana", "oregon", "tokyo"),
    ("moana", "oregon", "sydney"),
    ("redwood", "oregon", "tokyo"),
  ]
  is_reversed = each(false, true)
  if is_reversed { calls.reverse() }
  var traffic = with_pairs(pacific_map(), calls)
  traffic.set_cut("northern", true)

  var limits = traffic.limits(), rates = traffic.rates()
  if is_reversed {
    limits.reverse()
    rates.reverse()
  }

  expect limits == ["aloha", "southern", "southern"]
  expect rates[0] == 30_000_000 and rates[1] + rates[2] == 30_000_000
  expect is_about(rates[1], 20_869_565) and is_about(rates[2], 9_130_435)
}

test "pairs that stop at central don't blame mariana" {
  calls = [("redwood", "tokyo", "guam"), ("moana", "tokyo", "hawaii"), ("kaiyo", "tokyo", "hawaii")]
  var traffic = with_pairs(pacific_map(), calls)
  traffic.set_cut("northern", true)

  rates = traffic.rates()
  expect traffic.limits() == ["mariana", "central", "central"]
  expect rates[0] == 40_000_000 and rates[1] + rates[2] == 40_000_000
  expect is_about(rates[1], 28_235_294) and is_about(rates[2], 11_764_706)
}

// One pair crosses only the wide segment, and three cross both.
fn wide_and_narrow(wide: Str, narrow: Str) -> Traffic {
  map = written_map(["wide a b 100km {wide} kaiyo=1", "narrow b c 100km {narrow} kaiyo=1"])
  with_pairs(map, ["b", "c", "c", "c"].map(to => ("kaiyo", "a", to)))
}

test "a segment that doesn't divide evenly is still the limit, at any scale" {
  (wide, narrow, half) = each(
    ("20Mbps", "10Mbps", 10_000_000),
    ("2kbps", "1kbps", 1000),
    ("1000Tbps", "500Tbps", 500_000_000_000_000),
  )
  traffic = wide_and_narrow(wide, narrow)

  rates = traffic.rates()
  expect traffic.limits() == ["wide", "narrow", "narrow", "narrow"]
  expect rates[0] == half and rates[1..].sum() == half
  expect rates[1..].all(rate => is_about(rate, half / 3))
}

test "the wider segment is the limit when it fills first" {
  traffic = wide_and_narrow("12Mbps", "10Mbps")
  expect traffic.limits() == ["wide", "wide", "wide", "wide"]
  expect traffic.rates() == [3_000_000, 3_000_000, 3_000_000, 3_000_000]
}

test "on the Pacific map, each pair's rate and limit are the rule's after any cut" (seed: Int) {
  var rng = random.new(seed)
  map = pacific_map()
  stations = map.stations.keys()
  var calls = List<(Str, Str, Str)>()
  for _ in 0..3 + rng.below(10) {
    from = rng.below(stations.size)
    to = (from + 1 + rng.below(stations.size - 1)) % stations.size
    calls.push((["kaiyo", "redwood", "moana"][rng.below(3)], stations[from], stations[to]))
  }

  var traffic = with_pairs(map, calls)
  for segment in map.segments {
    traffic.set_cut(segment.name, true)
    expect_rule_followed(traffic.map, traffic.pairs)
    traffic.set_cut(segment.name, false)
  }

  expect_rule_followed(traffic.map, traffic.pairs)
}

// Round wants, on round capacities, often meet just as a segment fills.
test "on the Pacific map, flows get the rule's rates and limits after any cut" (seed: Int) {
  var rng = random.new(seed), traffic = with_pairs(pacific_map(), [("kaiyo", "tokyo", "oregon")])
  stations = traffic.map.stations.keys()
  for number in 0..3 + rng.below(10) {
    from = rng.below(stations.size)
    traffic.set_flow(Flow {
      name: "{number}",
      member: ["kaiyo", "redwood", "moana"][rng.below(3)],
      from: stations[from],
      to: stations[(from + 1 + rng.below(stations.size - 1)) % stations.size],
      want: 1_000_000 * (1 + rng.below(30)),
    })
  }

  for segment in pacific_map().segments {
    traffic.set_cut(segment.name, true)
    expect_rule_followed(traffic.map, traffic.pairs)
    traffic.set_cut(segment.name, false)
  }
}
