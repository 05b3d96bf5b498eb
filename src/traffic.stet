// The map and the pairs that cross it, including flows. Every change leaves each pair routed and
// its rate set.
import ./cable_map { CableMap, Capacity, MapError, Name, differs_by_cut }
import ./fairness
import ./lane { Link }
import ./pair { Pair, PairId }
import ./routing { is_delay_of, is_shortest, is_widest, may_use }
import ./sharing {
  fits_capacity, idles_stranded_pairs, meets_guarantees, respects_wants, wastes_nothing,
}

const max_flows = 500

pub type Traffic { pub readonly map: Frozen<CableMap>, pub readonly pairs: List<Pair> = [] }
  // The rates on a segment never add up to more than its capacity.
  claim fits_capacity(@map, @pairs)
  // Nothing gets more than it wants.
  claim respects_wants(@pairs)
  // Capacity is left spare only if nobody can use it.
  claim wastes_nothing(@map, @pairs)
  // Each pair gets at least its part, by its member's shares, of the segment where that's smallest.
  claim meets_guarantees(@map, @pairs)
  // Nothing crosses for a pair that has no route.
  claim idles_stranded_pairs(@pairs)
  // A member uses only segments where it holds a share, and that aren't cut.
  claim has_lawful_routes(@map, @pairs)
  // Each pair has the widest of the shortest routes between its stations, if there's any, and that
  // route's delay.
  claim every pair in @pairs { is_routed(@map, pair) }

spec fn has_lawful_routes(map: CableMap, pairs: [Pair]) -> Bool {
  every pair in pairs {
    every segment in pair.route { may_use(map, pair.member, segment) }
  }
}

spec fn is_routed(map: CableMap, pair: Pair) -> Bool {
  is_on_map(map, pair)
    and is_shortest(map, pair.member, pair.route.keys(), pair.from, pair.to)
    and is_widest(map, pair.member, pair.route.keys(), pair.from, pair.to)
    and is_delay_of(map, pair.route, pair.delay)
}

spec fn is_on_map(map: CableMap, pair: Pair) -> Bool {
  map.stations.has(pair.from) and map.stations.has(pair.to)
}

// They're the same pairs in the same order, whatever their routes and rates.
pub spec fn are_same_pairs(before: [Pair], after: [Pair]) -> Bool {
  before.size == after.size and every i in 0..before.size { is_same_pair(before[i], after[i]) }
}

pub spec fn has_pair(pairs: [Pair], id: PairId) -> Bool {
  any pair in pairs { pair.id() == id }
}

spec fn is_same_pair(one: Pair, other: Pair) -> Bool {
  one.kind == other.kind
    and one.member == other.member
    and one.from == other.from
    and one.to == other.to
    and one.want == other.want
}

// However many pairs other members open, a pair can't be crowded below what its member owns of some
// segment on its route, split among that member's own pairs there and rounded down, unless it wants
// no more than it has.
pub proof fn nobody_is_crowded_out(traffic: Traffic, own: Pair) {
  require any pair in traffic.pairs { identical(pair, own) }, not own.route.is_empty()
  claim own.want == own.rate
    or any position in own.route { has_what_it_owns(traffic, own, position) }

  demands = sharing.demands_of(traffic.pairs)
  prove own.want == own.rate or any position in own.route {
    own.rate >= fairness.level_of(traffic.map, demands, own.member, position)
  } by {
    prove every position in own.route {
      fairness.level_of(traffic.map, demands, own.member, position) <= cable_map.max_capacity
    } by {
      prove fairness.pair_count(demands, own.member, position)
        == traffic.pairs.count(pair => pair.member == own.member and pair.route.has(position))
      prove fairness.pair_count(demands, own.member, position) > 0
      fairness.level_is_within_capacity(traffic.map, demands, own.member, position)
    }
  }

  prove every position in own.route {
    if own.rate >= fairness.level_of(traffic.map, demands, own.member, position) {
      has_what_it_owns(traffic, own, position)
    }
  } by {
    prove fairness.pair_count(demands, own.member, position)
      == traffic.pairs.count(pair => pair.member == own.member and pair.route.has(position))
    prove fairness.pair_count(demands, own.member, position) > 0
    fairness.part_is_at_least_what_is_owned(traffic.map, demands, own.member, position, own.rate)
  }
}

pub spec fn has_what_it_owns(traffic: Traffic, own: Pair, position: Size) -> Bool {
  segment = traffic.map.segments.get(position) else return false
  share = segment.shares.get(own.member) else return false
  own_pairs = traffic.pairs.count(pair => pair.member == own.member and pair.route.has(position))
  (own.rate + 1) * own_pairs * segment.shares.values().sum() > segment.capacity * share
}

pub fn Traffic.new() -> Traffic { Traffic { map: Frozen.of(CableMap.new()) } }

// A pair ends if the new map lacks one of its stations.
pub fn Traffic.load(edit self, take map: CableMap) {
  claim identical(@map, old map)
  claim are_same_pairs((old @pairs).filter(pair => is_on_map(@map, pair)), @pairs)

  survivors = @pairs.filter(pair => map.stations.has(pair.from) and map.stations.has(pair.to))
  self = rerouted(Frozen.of(map), survivors)
}

pub fn Traffic.set_cut(edit self, segment: Name, is_cut: Bool) {
  claim fails == not (old @map).segments.any(each => each.name == segment)
  claim if succeeds { differs_by_cut(old @map, @map, segment, is_cut) }

  // A cut may strand a pair, but never ends one.
  claim are_same_pairs(old @pairs, @pairs)

  var map = @map.into_owned()
  map.set_cut(segment, is_cut)
  @load(map)
}

pub fn Traffic.add_pair(edit self, take pair: Pair) {
  claim are_same_pairs(old @pairs + [old pair], @pairs), identical(@map, old @map)

  reroute(@map, edit pair)
  @pairs.push(pair)
  sharing.share(@map, edit @pairs)
}

pub fn Traffic.remove_pair(edit self, id: PairId) {
  claim identical(@map, old @map)
  claim match (old @pairs).find_where(pair => pair.id() == id) {
    some(position) => are_same_pairs((old @pairs).without(position), @pairs)
    none => identical(@pairs, old @pairs)
  }

  _ = @pairs.remove(@pairs.find_where(pair => pair.id() == id) else return)
  sharing.share(@map, edit @pairs)
}

// Ends every pair of callers that the member has on this call, and shares out the rates just once.
pub fn Traffic.remove_call(edit self, member: Name, call: Name) {
  claim identical(@map, old @map)
  claim are_same_pairs((old @pairs).filter(pair => not is_on_call(pair, member, call)), @pairs)
  claim if (old @pairs).all_distinct(pair => pair.id()) { @pairs.all_distinct(pair => pair.id()) }

  @pairs.retain(pair => not is_on_call(pair, member, call))
  sharing.share(@map, edit @pairs)
}

pub fn is_on_call(pair: Pair, member: Name, call: Name) -> Bool {
  pair.kind is :callers(_, dialed) and pair.member == member and dialed == call
}

pub data Flow { name: Name, member: Name, from: Name, to: Name, want: Capacity }

pub type FlowError = unknown_flow(Name) | same_ends | too_many_flows

pub FlowError is Shown {
  fn text(self) -> Text {
    match self {
      :unknown_flow(name) => "there's no flow {name}"
      :same_ends => "a flow joins two different stations"
      :too_many_flows => "there are at most {max_flows} flows"
    }
  }
}

// Adds a flow, or puts it in the position of the one that has its name.
pub fn Traffic.set_flow(edit self, flow: Flow) {
  claim succeeds
    == (@map.stations.has(flow.from)
      and @map.stations.has(flow.to)
      and flow.from != flow.to
      and (has_pair(old @pairs, :flow(flow.name))
        or (old @pairs).count(pair => pair.kind is :flow(_)) < 500))
  claim identical(@map, old @map)
  claim if fails { identical(@pairs, old @pairs) } else { sets_flow(old @pairs, @pairs, flow) }

  Flow { name, member, from, to, want } = flow
  if not @map.stations.has(from) { fail MapError.unknown_station(from) }
  if not @map.stations.has(to) { fail MapError.unknown_station(to) }
  if from == to { fail FlowError.same_ends }

  var pair = Pair { kind: :flow(name), member, from, to, want }
  if @pairs.find_where(each => each.id() == pair.id()) is some(position) {
    reroute(@map, edit pair)
    @pairs[position] = pair
    sharing.share(@map, edit @pairs)
  } else if @flow_count() < max_flows {
    @add_pair(pair)
  } else {
    fail FlowError.too_many_flows
  }
}

spec fn sets_flow(before: [Pair], after: [Pair], flow: Flow) -> Bool {
  Flow { name, member, from, to, want } = flow
  own = Pair { kind: :flow(name), member, from, to, want }
  match before.find_where(pair => pair.id() == own.id()) {
    some(position) => are_same_pairs(before.with_item_at(position, own), after)
    none => are_same_pairs(before + [own], after)
  }
}

pub fn Traffic.stop_flow(edit self, name: Name) {
  claim succeeds == has_pair(old @pairs, :flow(name))
  claim identical(@map, old @map)
  claim match (old @pairs).find_where(pair => pair.id() == :flow(name)) {
    some(position) => are_same_pairs((old @pairs).without(position), @pairs)
    none => identical(@pairs, old @pairs)
  }

  if not @pairs.any(pair => pair.id() == :flow(name)) { fail FlowError.unknown_flow(name) }
  @remove_pair(:flow(name))
}

fn Traffic.flow_count(self) -> Size { @pairs.count(pair => pair.kind is :flow(_)) }

// Whether a pair's bytes can cross, and if not, why.
pub type Passage =
  | open(Link)
  | no_route
  | no_rate              // It has a route, but other pairs leave it no whole bit a second.
  | no_rate_among_flows  // The same, while there are flows, which may be the cause.
  | ended

// Every stream asks this after every change, so it compares just the numbers.
pub fn Traffic.passage(self, number: Int) -> Passage {
  claim (result is :ended) == not has_pair(@pairs, :callers(number))
  claim result is :ended or any pair in @pairs {
    pair.id() == :callers(number) and match result {
      :open(link) =>
        link.rate == pair.rate and link.delay == pair.delay and not pair.route.is_empty()
      else => pair.rate == 0 and (result is :no_route) == pair.route.is_empty()
    }
  }

  pair =
    @pairs.first_where(each => each.kind is :callers(own, _) and own == number) else return :ended
  if pair.route.is_empty() { return :no_route }
  if pair.rate > 0 { return :open(Link { rate: pair.rate, delay: pair.delay }) }
  if @flow_count() > 0 { :no_rate_among_flows } else { :no_rate }
}

fn rerouted(take map: Frozen<CableMap>, take pairs: List<Pair>) -> Traffic {
  claim identical(result.map, old map), are_same_pairs(old pairs, result.pairs)

  for edit pair in pairs { reroute(map, edit pair) }
  sharing.share(map, edit pairs)
  Traffic { map, pairs }
}

fn reroute(map: CableMap, edit pair: Pair) {
  claim is_routed(map, pair), is_same_pair(old pair, pair)
  claim every segment in pair.route { may_use(map, pair.member, segment) }

  pair.route = Frozen.of(routing.shortest_route(map, pair.member, pair.from, pair.to))
  pair.delay = routing.delay(map, pair.route)
}
