// Hands out the segments' capacity. Each pair first gets its guarantee. The fairness module
// proposes how the rates grow from there, but whatever it says, this one never gives out more than
// a segment has or a pair wants, and leaves nothing that a pair could use.
import ./cable_map { CableMap, max_capacity }
import ./fairness { Demand, Growth, are_guarantees, part_of }
import ./pair { Pair }
import ./routing { Route }

part proofs/sharing

pub spec fn load(pairs: [Pair], segment: Size) -> Int {
  pairs.sum(pair => if pair.route.has(segment) { pair.rate } else { 0 })
}

pub spec fn fits_capacity(map: CableMap, pairs: [Pair]) -> Bool {
  every segment in 0..map.segments.size { load(pairs, segment) <= map.segments[segment].capacity }
}

// Nothing gets more than it wants, and a pair that gets just that has no limit.
pub spec fn respects_wants(pairs: [Pair]) -> Bool {
  every pair in pairs { respects_want(pair) }
}

spec fn respects_want(pair: Pair) -> Bool {
  want = pair.want else return true
  pair.rate < want or (pair.rate == want and pair.limit is none)
}

// Each pair with a route has all that it wants, or names a segment on that route that is full. So
// no rate can be raised by itself.
pub spec fn wastes_nothing(map: CableMap, pairs: [Pair]) -> Bool {
  every pair in pairs {
    match pair.limit {
      none => pair.route.is_empty() or pair.want == pair.rate
      some(segment) => pair.route.has(segment)
        and segment < map.segments.size
        and load(pairs, segment) == map.segments[segment].capacity
    }
  }
}

// Each pair with a route gets at least its part of the segment where that part is smallest.
pub spec fn meets_guarantees(map: CableMap, pairs: [Pair]) -> Bool {
  every pair in pairs {
    pair.route.is_empty() or any segment in pair.route {
      pair.rate >= part_of(map, demands_of(pairs), demand_of(pair), segment)
    }
  }
}

pub spec fn idles_stranded_pairs(pairs: [Pair]) -> Bool {
  every pair in pairs { not pair.route.is_empty() or pair.rate == 0 }
}

pub spec fn demands_of(pairs: [Pair]) -> [Demand] { pairs.map(pair => demand_of(pair)) }

pub spec fn demand_of(pair: Pair) -> Demand {
  Demand { member: pair.member, route: pair.route, want: pair.want else max_capacity }
}

// Nothing has changed but the rates and the limits.
pub spec fn has_same_routes(before: [Pair], after: [Pair]) -> Bool {
  before.size == after.size and every i in 0..before.size { has_same_route(before[i], after[i]) }
}

spec fn has_same_route(before: Pair, after: Pair) -> Bool {
  identical(after, Pair { ..before, rate: after.rate, limit: after.limit })
}

spec fn is_balanced(map: CableMap, pairs: [Pair], spare: [Size]) -> Bool {
  spare.size == map.segments.size and every segment in 0..spare.size {
    load(pairs, segment) + spare[segment] == map.segments[segment].capacity
  }
}

// Sets every pair's rate and limit.
pub fn share(map: CableMap, edit pairs: List<Pair>) {
  claim fits_capacity(map, pairs)
  claim respects_wants(pairs)
  claim wastes_nothing(map, pairs)
  claim meets_guarantees(map, pairs)
  claim idles_stranded_pairs(pairs)
  claim has_same_routes(old pairs, pairs)

  var growth = Growth(map, pairs.map(pair => {
    Demand { member: pair.member, route: pair.route, want: pair.want else max_capacity }
  }))

  spec guarantees = growth.guarantees
  for edit pair in pairs {
    pair.rate = 0
    pair.limit = none
  }

  var spare = map.segments.map(segment => Size(segment.capacity))
  for i in 0..pairs.size {
    invariant is_balanced(map, pairs, spare), has_same_routes(old pairs, pairs)
    invariant every j, pair in pairs {
      pair.rate == if j < i { guarantees[j] } else { 0 }
    }

    proof keeps_demands(old pairs, pairs)
    prove every segment in pairs[i].route {
      segment >= spare.size or guarantees[i] <= spare[segment]
    } by {
      if segment < spare.size { has_room_for_guarantee(map, pairs, guarantees, i, segment) }
    }

    raise(edit pairs[i], edit spare, growth.guarantees[i])
    if pairs[i].is_satisfied() { growth.stop(i, pairs[i].route) }
  }

  while pairs.any(pair => is_growing(pair)) {
    invariant has_same_routes(old pairs, pairs), idles_stranded_pairs(pairs)
    invariant every j, pair in pairs { pair.rate >= guarantees[j] }

    bottleneck = growth.next_to_fill(spare) else panic("a growing pair is on some segment")

    // A pair that reaches its want first leaves more for the others, so another segment may then be
    // the next to fill.
    if stop_at_wants(map, edit pairs, edit spare, edit growth, bottleneck) { continue }
    stop_at(map, edit pairs, edit spare, edit growth, bottleneck)
  }
}

fn is_growing(pair: Pair) -> Bool {
  pair.limit is none and not pair.route.is_empty() and not pair.is_satisfied()
}

// Gives their wants to the pairs that reach them by the time the bottleneck fills, and stops them.
// Returns whether there were any.
fn stop_at_wants(
  map: CableMap,
  edit pairs: List<Pair>,
  edit spare: List<Size>,
  edit growth: Growth,
  bottleneck: Size,
) -> Bool {
  proved require is_balanced(map, pairs, spare), has_full_limits(pairs, spare)
  proved require respects_wants(pairs)
  claim is_balanced(map, pairs, spare), has_same_routes(old pairs, pairs), respects_wants(pairs)
  claim every i, pair in pairs { pair.rate >= (old pairs)[i].rate }
  claim every i, pair in pairs {
    not pair.route.is_empty() or pair.rate == (old pairs)[i].rate
  }

  claim has_full_limits(pairs, spare), keeps_stopped_pairs(old pairs, pairs)

  stopping = List.filled_by(pairs.size, i => Size(i)).filter(i => {
    want = pairs[i].want else return false
    is_growing(pairs[i])
      and growth.gains_in_time(i, want - pairs[i].rate, bottleneck, spare[bottleneck])
  })

  for i in stopping {
    fill(edit pairs[i], edit spare)
    growth.stop(i, pairs[i].route)
  }

  not stopping.is_empty()
}

// Shares out what's left of the bottleneck, and stops the pairs that were growing on it. What
// rounding leaves over has to be handed out here too, before any pair that stops later can take
// the room that it needs on other segments. Otherwise the bottleneck might never be full.
fn stop_at(
  map: CableMap,
  edit pairs: List<Pair>,
  edit spare: List<Size>,
  edit growth: Growth,
  bottleneck: Size,
) {
  proved require is_balanced(map, pairs, spare), has_full_limits(pairs, spare)
  proved require respects_wants(pairs)
  claim is_balanced(map, pairs, spare), has_same_routes(old pairs, pairs), respects_wants(pairs)
  claim every i, pair in pairs { pair.rate >= (old pairs)[i].rate }
  claim every i, pair in pairs {
    not pair.route.is_empty() or pair.rate == (old pairs)[i].rate
  }

  // A limit is already full when it's named, so it's never a segment that fills afterwards.
  claim has_full_limits(pairs, spare)
  claim keeps_stopped_pairs(old pairs, pairs)

  stopping = List
    .filled_by(pairs.size, i => Size(i))
    .filter(i => is_growing(pairs[i]) and pairs[i].route.has(bottleneck))
  room = spare[bottleneck]
  for i in stopping {
    raise(edit pairs[i], edit spare, growth.part(i, bottleneck, room))
  }

  // The parts were rounded down. This spreads what that left over, a bit a second to each.
  for i in stopping {
    if spare[bottleneck] > 0 { raise(edit pairs[i], edit spare, 1) }
  }

  // Another segment that fills at about the same moment may have left some pairs no room for that
  // bit. If none of them can use what remains, each keeps the full segment that it met as its
  // limit.
  for i in stopping {
    if spare[bottleneck] > 0 { fill(edit pairs[i], edit spare) }
  }

  for i in stopping {
    if spare[bottleneck] == 0 and not pairs[i].is_satisfied() { pairs[i].limit = bottleneck }
    growth.stop(i, pairs[i].route)
  }
}

spec fn has_full_limits(pairs: [Pair], spare: [Size]) -> Bool {
  every pair in pairs { pair.limit is none or is_held_back(pair, spare) }
}

spec fn keeps_stopped_pairs(before: [Pair], after: [Pair]) -> Bool {
  before.size == after.size
    and every i in 0..before.size { before[i].limit is none or identical(after[i], before[i]) }
}

spec fn is_held_back(pair: Pair, spare: [Size]) -> Bool {
  match pair.limit {
    none => pair.route.is_empty() or pair.want == pair.rate
    some(segment) => pair.route.has(segment) and segment < spare.size and spare[segment] == 0
  }
}

spec fn is_paid_for(before: Pair, after: Pair, spare_before: [Size], spare_after: [Size]) -> Bool {
  has_same_route(before, after)
    and after.rate >= before.rate
    and spare_after.size == spare_before.size
    and every segment in 0..spare_before.size {
      spare_before[segment] - spare_after[segment]
        == if before.route.has(segment) { after.rate - before.rate } else { 0 }
    }
}

// Adds `offer` to the pair's rate, or as much of it as the pair wants and the route has room for.
fn raise(edit pair: Pair, edit spare: List<Size>, offer: Size) {
  claim is_paid_for(old pair, pair, old spare, spare)
  claim if not pair.route.is_empty()
      and every segment in pair.route { segment >= spare.size or offer <= (old spare)[segment] } {
    pair.rate == min(old pair.rate + offer, pair.want else old pair.rate + offer)
  }

  if tightest(pair.route, spare) is some(segment) {
    grant(edit pair, edit spare, pair.wanted_of(min(offer, spare[segment])))
  }
}

// Gives the pair all the room on its route that it wants. If it wants more, a full segment is named
// as its limit.
fn fill(edit pair: Pair, edit spare: List<Size>) {
  claim is_paid_for(old pair, pair, old spare, spare)
  claim is_held_back(pair, spare)

  segment = tightest(pair.route, spare) else panic("a growing pair has a route")
  grant(edit pair, edit spare, pair.wanted_of(spare[segment]))
  pair.limit = if pair.is_satisfied() { none } else { segment }
}

fn tightest(route: Route, spare: [Size]) -> Size? {
  claim match result {
    none => route.is_empty()
    some(least) => route.has(least)
      and least < spare.size
      and every segment in route { segment < spare.size and spare[least] <= spare[segment] }
  }

  route.keys().min_by(segment => spare[segment])
}

fn grant(edit pair: Pair, edit spare: List<Size>, amount: Size) {
  claim is_paid_for(old pair, pair, old spare, spare)
  claim pair.rate == old pair.rate + amount and pair.limit == old pair.limit

  for segment in pair.route {
    invariant every other in 0..spare.size {
      (old spare)[other] - spare[other]
        == if pair.route.has(other) and not _rest.has(other) { amount } else { 0 }
    }

    spare[segment] -= amount
  }

  pair.rate += amount
}
