// Works out what rate is fair for each pair.
//
// A pair starts with its guarantee, which is what its member's shares entitle it to. Then all the
// pairs grow in proportion to their guarantees, and each stops when it has all that it wants or a
// segment on its route is full. That's weighted max-min fairness, with the guarantees as weights.
import ./cable_map { CableMap, Capacity, Name, Share }
import ./routing { Route }

part proofs/fairness, proofs/levels

pub data Demand { member: Name, route: Frozen<Route>, want: Capacity }

pub spec fn pair_count(demands: [Demand], member: Str, segment: Size) -> Int {
  demands.count(demand => demand.member == member and demand.route.has(segment))
}

// The total of the shares whose owners have a pair on the segment.
pub spec fn shares_in_use(map: CableMap, demands: [Demand], segment: Size) -> Int {
  owners_of(map, segment).sum(owner => {
    if pair_count(demands, owner.key, segment) > 0 { owner.value } else { 0 }
  })
}

// What a member gets of a segment that's split by those shares. It's rounded down.
pub spec fn member_part(map: CableMap, demands: [Demand], member: Str, segment: Size) -> Int {
  capacity = map.segments.get(segment)?.capacity else 0
  divisor = shares_in_use(map, demands, segment)
  if divisor > 0 { capacity * share_held(map, member, segment) / divisor } else { 0 }
}

// What a pair gets of its member's part. All that member's pairs there get the same level, except
// that one which wants less takes only its want.
pub spec fn part_of(map: CableMap, demands: [Demand], own: Demand, segment: Size) -> Int {
  min(own.want, level_of(map, demands, own.member, segment))
}

pub spec fn level_of(map: CableMap, demands: [Demand], member: Str, segment: Size) -> Int {
  amount = member_part(map, demands, member, segment)
  highest_level(wants_on(demands, member, segment), amount, amount)
}

pub spec fn wants_on(demands: [Demand], member: Str, segment: Size) -> [Capacity] {
  demands
    .filter(demand => demand.member == member and demand.route.has(segment))
    .map(demand => demand.want)
}

// The highest level, up to `most`, at which these pairs together take no more than `amount`.
pub spec fn highest_level(wants: [Capacity], amount: Int, most: Int) -> Int {
  claim 0 <= result <= max(most, 0)
  claim amount < 0 or taken(wants, result) <= amount
  claim result >= most or taken(wants, result + 1) > amount

  if most <= 0 { return 0 }
  if taken(wants, most) <= amount { most } else { highest_level(wants, amount, most - 1) }
}

pub spec fn taken(wants: [Capacity], level: Int) -> Int { wants.sum(want => min(want, level)) }

pub spec fn share_held(map: CableMap, member: Str, segment: Size) -> Int {
  map.segments.get(segment)?.shares.get(member) else 0
}

pub spec fn owners_of(map: CableMap, segment: Size) -> [MapEntry<Text, Share>] {
  if segment < map.segments.size { map.segments[segment].shares.entry_list() } else { [] }
}

// Each pair's amount is the least of its parts along its route.
pub spec fn are_guarantees(map: CableMap, demands: [Demand], amounts: [Size]) -> Bool {
  amounts.size == demands.size
    and every i, demand in demands { is_least_part(map, demands, demand, amounts[i]) }
}

pub spec fn is_least_part(map: CableMap, demands: [Demand], own: Demand, amount: Int) -> Bool {
  if own.route.is_empty() { return amount == 0 }
  (every segment in own.route { amount <= part_of(map, demands, own, segment) })
    and any segment in own.route { amount == part_of(map, demands, own, segment) }
}

// All the parts of a segment fit in it, so every pair can be given its guarantee.
pub proof fn parts_fit(map: CableMap, demands: [Demand], segment: Size) {
  require segment < map.segments.size
  claim demands.sum(demand => {
    if demand.route.has(segment) { part_of(map, demands, demand, segment) } else { 0 }
  }) <= map.segments[segment].capacity

  parts_by_owner(map, demands, segment, demands)
  owners_parts_fit(map, demands, segment, owners_of(map, segment))
}

pub proof fn level_is_within_capacity(
  map: CableMap,
  demands: [Demand],
  member: Str,
  segment: Size,
) {
  require routing.may_use(map, member, segment), pair_count(demands, member, segment) > 0
  claim level_of(map, demands, member, segment) <= map.segments[segment].capacity

  prove share_held(map, member, segment) <= shares_in_use(map, demands, segment)
}

// A part is smallest when all the segment's owners are using it.
pub proof fn part_is_at_least_what_is_owned(
  map: CableMap,
  demands: [Demand],
  member: Str,
  segment: Size,
  rate: Int,
) {
  require routing.may_use(map, member, segment), pair_count(demands, member, segment) > 0
  require rate >= level_of(map, demands, member, segment)
  claim (rate + 1) * pair_count(demands, member, segment)
      * map.segments[segment].shares.values().sum()
    > map.segments[segment].capacity * share_held(map, member, segment)

  wants = wants_on(demands, member, segment)
  amount = member_part(map, demands, member, segment)
  level = level_of(map, demands, member, segment)
  count = pair_count(demands, member, segment)
  in_use = shares_in_use(map, demands, segment)
  prove wants.size == count
  takes_at_most_the_level(wants, level + 1)
  prove (level + 1) * count > amount
  prove 0 < in_use <= map.segments[segment].shares.values().sum()
  prove (amount + 1) * in_use > map.segments[segment].capacity * share_held(map, member, segment)
}

// The pairs that are still growing. A pair is known by its position among the demands.
pub type Growth {
  pub readonly guarantees: List<Size>,
  weights: List<Size>,  // The total weight of those pairs on each segment.
}

pub fn Growth.new(map: CableMap, demands: [Demand]) -> Growth {
  claim are_guarantees(map, demands, result.guarantees)

  var growth = Growth {
    guarantees: guarantees(map, demands),
    weights: List.filled(map.segments.size, 0),
  }

  for pair, demand in demands {
    for segment in demand.route { growth.weights[segment] += growth.weight_of(pair) }
  }

  growth
}

// A guarantee that rounds down to 0 may still grow.
fn Growth.weight_of(self, pair: Size) -> Size { max(@guarantees[pair], 1) }

// Returns the segment with the least to spare for each unit of weight, of those with a growing
// pair. `spare` is what's left of each segment, with the growing pairs at just their guarantees.
pub fn Growth.next_to_fill(self, spare: [Size]) -> Size? {
  var tightest: Size? = none
  for segment, weight in @weights {
    if weight == 0 { continue }
    if tightest is some(other)
        and i128(spare[segment]) * @weights[other] >= i128(spare[other]) * weight {
      continue
    }

    tightest = segment
  }

  tightest
}

// A growing pair's part of what a segment on its route has to spare, rounded down.
pub fn Growth.part(self, pair: Size, segment: Size, spare: Size) -> Size {
  spare.mul_div(@weight_of(pair), @weights[segment], :floor) else panic("a part exceeds the whole")
}

// Whether a growing pair would gain `amount` by the time that a segment has used up `spare`.
pub fn Growth.gains_in_time(self, pair: Size, amount: Size, segment: Size, spare: Size) -> Bool {
  i128(amount) * @weights[segment] <= i128(spare) * @weight_of(pair)
}

pub fn Growth.stop(edit self, pair: Size, route: Route) {
  for segment in route { @weights[segment] -= @weight_of(pair) }
}

// A segment is split among the members who have pairs on it, by their shares, and each member's
// part is split evenly among those pairs, as far as they want it. A pair is guaranteed the least of
// these amounts on its route.
fn guarantees(map: CableMap, demands: [Demand]) -> List<Size> {
  claim are_guarantees(map, demands, result)

  var usage = Usage { pair_counts: Map(), shares: List.filled(map.segments.size, 0) }
  for i, demand in demands {
    invariant is_usage_of(map, usage), identical(usage.counted, demands[..i])

    usage.add(map, demand)
    prove demands[..i + 1] == demands[..i] + [demand]
  }

  levels = Map.of(usage.pair_counts.keys(), member => (member, usage.levels(map, demands, member)))
  var amounts = List<Size>()
  for i, demand in demands {
    // Saying this pair by pair keeps the proof quick.
    invariant amounts.size == i
      and every j in 0..i { is_least_part(map, demands, demands[j], amounts[j]) }

    own_levels = levels.get(demand.member) else panic("every member was counted")
    amounts.push(least_part(map, demands, demand, own_levels))
  }

  amounts
}

data Usage {
  pair_counts: Map<Text, List<Size>>,  // By member, and then by segment.
  shares: List<Size>,                  // The shares in use, by segment.
  counted: ProofOnly<List<Demand>> = proof_only([]),
}

fn Usage.add(edit self, map: CableMap, demand: Demand) {
  proved require is_usage_of(map, self)
  claim is_usage_of(map, self), identical(@counted, old @counted + [demand])

  edit counts =
    @pair_counts.get_or_insert_by(demand.member, () => List.filled(map.segments.size, 0))
  count_route(map, demand, edit counts, edit @shares)
  proof shares_after_adding(map, @counted, demand)
  @counted = proof_only(@counted + [demand])
}

fn count_route(map: CableMap, demand: Demand, edit counts: List<Size>, edit shares: List<Size>) {
  proved require counts.size == map.segments.size, shares.size == map.segments.size
  claim is_counted(map, demand, old counts, old shares, counts, shares)

  for segment in demand.route {
    invariant every other in 0..counts.size {
      if demand.route.has(other) and not _rest.has(other) {
        counts[other] == (old counts)[other] + 1
          and shares[other]
            == (old shares)[other]
              + if (old counts)[other] == 0 { share_held(map, demand.member, other) } else { 0 }
      } else {
        counts[other] == (old counts)[other] and shares[other] == (old shares)[other]
      }
    }

    if counts[segment] == 0 { shares[segment] += share_of(map, demand.member, segment) }
    counts[segment] += 1
  }
}

// Returns the member's level on each segment where it has a pair.
fn Usage.levels(self, map: CableMap, demands: [Demand], member: Str) -> List<Size> {
  proved require is_usage_of(map, self), identical(@counted, demands)
  claim are_levels(map, demands, member, result)

  counts = @pair_counts.get(member) else panic("every member was counted")
  parts = List.filled_by(counts.size, segment => {
    if counts[segment] == 0 { return 0 }
    Size(i128(map.segments[segment].capacity) * share_of(map, member, segment) / @shares[segment])
  })

  prove every segment in 0..parts.size {
    counts[segment] == 0 or parts[segment] == member_part(map, demands, member, segment)
  }

  even_levels(demands, member, parts)
}

// Each round splits what's left of the member's part of a segment evenly among the pairs that want
// more. That at least halves what's left or the number of those pairs, so there are few rounds.
fn even_levels(demands: [Demand], member: Str, parts: [Size]) -> List<Size> {
  claim result.size == parts.size
  claim every segment in 0..parts.size {
    result[segment]
      == highest_level(wants_on(demands, member, segment), parts[segment], parts[segment])
  }

  var levels = List.filled(parts.size, Size(0))
  loop {
    invariant levels.size == parts.size and every segment in 0..parts.size {
      fits_level(wants_on(demands, member, segment), levels[segment], parts[segment])
    }

    tallies = tally(demands, member, levels)
    raised = List.filled_by(parts.size, segment => {
      next_level(levels[segment], tallies[segment], parts[segment])
    })

    prove every segment in 0..parts.size {
      is_progress(
        wants_on(demands, member, segment),
        levels[segment],
        raised[segment],
        parts[segment],
      )
    } by {
      round_makes_progress(
        wants_on(demands, member, segment),
        levels[segment],
        raised[segment],
        parts[segment],
      )
    }

    if raised == levels { return levels }
    levels = raised
  }
}

// What a member's pairs on a segment take at some level, and how many of them want more.
data Tally { amount: Size = 0, wanting_more: Size = 0 }

fn tally(demands: [Demand], member: Str, levels: [Size]) -> List<Tally> {
  claim are_tallies(demands, member, levels, result)

  var tallies = List.filled(levels.size, Tally {})
  for i, demand in demands {
    invariant are_tallies(demands[..i], member, levels, tallies)

    if demand.member == member { tally_route(demand, levels, edit tallies) }
    proof wants_after_adding(demands[..i], demand, member, levels.size)
  }

  tallies
}

fn tally_route(demand: Demand, levels: [Size], edit tallies: List<Tally>) {
  proved require tallies.size == levels.size
  claim tallies.size == levels.size and every segment in 0..levels.size {
    if demand.route.has(segment) {
      is_tallied(demand.want, levels[segment], (old tallies)[segment], tallies[segment])
    } else {
      tallies[segment] == (old tallies)[segment]
    }
  }

  for segment in demand.route {
    invariant tallies.size == levels.size and every other in 0..levels.size {
      if demand.route.has(other) and not _rest.has(other) {
        is_tallied(demand.want, levels[other], (old tallies)[other], tallies[other])
      } else {
        tallies[other] == (old tallies)[other]
      }
    }

    tallies[segment].amount += min(demand.want, levels[segment])
    if demand.want > levels[segment] { tallies[segment].wanting_more += 1 }
  }
}

fn next_level(level: Size, at_level: Tally, whole: Size) -> Size {
  if at_level.wanting_more == 0 { return whole }
  level + (whole - at_level.amount) / at_level.wanting_more
}

fn least_part(map: CableMap, demands: [Demand], own: Demand, levels: [Size]) -> Size {
  proved require are_levels(map, demands, own.member, levels)
  proved require every segment in own.route { pair_count(demands, own.member, segment) > 0 }
  claim is_least_part(map, demands, own, result)

  amounts = own.route.keys().map(segment => min(levels[segment], Size(own.want)))
  amounts.min() else 0
}

fn share_of(map: CableMap, member: Str, segment: Size) -> Share {
  map.segments[segment].shares.get(member) else panic("a route is on its member's segments")
}
