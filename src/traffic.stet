// The map and the pairs that cross it. Every change leaves each pair routed and its rate set.
import ./cable_map { CableMap, Name }
import ./lane { Link }
import ./routing { may_use }
import ./sharing { Pair, fits_capacity, wastes_nothing }

pub type Traffic { pub readonly map: Frozen<CableMap>, pub readonly pairs: List<Pair> = [] }
  // The rates on a segment never add up to more than its capacity.
  claim fits_capacity(@map, @pairs)
  // Capacity is left spare only if nobody can use it.
  claim wastes_nothing(@map, @pairs)
  // A member uses only segments where it holds a share, and that aren't cut.
  claim has_lawful_routes(@map, @pairs)

spec fn has_lawful_routes(map: CableMap, pairs: [Pair]) -> Bool {
  every pair in pairs {
    every segment in pair.route { may_use(map, pair.member, segment) }
  }
}

pub fn Traffic.new() -> Traffic { Traffic { map: Frozen.of(CableMap.new()) } }

// A pair ends if the new map lacks one of its stations.
pub fn Traffic.load(edit self, take map: CableMap) {
  survivors = @pairs.filter(pair => map.stations.has(pair.from) and map.stations.has(pair.to))
  self = rerouted(Frozen.of(map), survivors)
}

pub fn Traffic.set_cut(edit self, segment: Name, is_cut: Bool) {
  var map = @map.into_owned()
  map.set_cut(segment, is_cut)
  @load(map)
}

pub fn Traffic.add_pair(edit self, take pair: Pair) {
  reroute(@map, edit pair)
  @pairs.push(pair)
  sharing.share(@map, edit @pairs)
}

pub fn Traffic.remove_pair(edit self, id: Int) {
  _ = @pairs.remove(@pairs.find_where(pair => pair.id == id) else return)
  sharing.share(@map, edit @pairs)
}

pub data PairEnded {}

// Returns none while the pair can't send.
pub fn Traffic.link(self, id: Int) -> Link? {
  pair = @pairs.first_where(each => each.id == id) else fail PairEnded {}
  if pair.rate == 0 { none } else { Link { rate: pair.rate, delay: pair.delay } }
}

fn rerouted(take map: Frozen<CableMap>, take pairs: List<Pair>) -> Traffic {
  for edit pair in pairs { reroute(map, edit pair) }
  sharing.share(map, edit pairs)
  Traffic { map, pairs }
}

fn reroute(map: CableMap, edit pair: Pair) {
  pair.route = Frozen.of(routing.shortest_route(map, pair.member, pair.from, pair.to))
  pair.delay = routing.delay(map, pair.route)
}
