// Why the guarantees are counted right, and why they fit in each segment.
part of fairness

spec fn is_usage_of(map: CableMap, usage: Usage) -> Bool {
  demands = usage.counted
  usage.shares.size == map.segments.size
    and (every segment in 0..map.segments.size {
      usage.shares[segment] == shares_in_use(map, demands, segment)
    })
    and (every demand in demands { usage.pair_counts.has(demand.member) })
    and every member, counts in usage.pair_counts {
      counts.size == map.segments.size and every segment in 0..counts.size {
        counts[segment] == pair_count(demands, member, segment)
      }
    }
}

spec fn is_counted(
  map: CableMap,
  demand: Demand,
  counts: [Size],
  shares: [Size],
  new_counts: [Size],
  new_shares: [Size],
) -> Bool {
  counts.size == map.segments.size
    and shares.size == map.segments.size
    and new_counts.size == map.segments.size
    and new_shares.size == map.segments.size
    and every segment in 0..counts.size {
      new_counts[segment] == counts[segment] + Int(demand.route.has(segment))
        and new_shares[segment]
          == shares[segment]
            + if demand.route.has(segment) and counts[segment] == 0 {
              share_held(map, demand.member, segment)
            } else {
              0
            }
    }
}

proof fn shares_after_adding(map: CableMap, demands: [Demand], demand: Demand) {
  claim every segment in 0..map.segments.size {
    shares_in_use(map, demands + [demand], segment)
      == shares_in_use(map, demands, segment)
        + if demand.route.has(segment) and pair_count(demands, demand.member, segment) == 0 {
          share_held(map, demand.member, segment)
        } else {
          0
        }
  } by {
    share_after_adding(map, demands, demand, segment)
  }
}

proof fn share_after_adding(map: CableMap, demands: [Demand], demand: Demand, segment: Size) {
  require segment < map.segments.size
  claim shares_in_use(map, demands + [demand], segment)
    == shares_in_use(map, demands, segment)
      + if demand.route.has(segment) and pair_count(demands, demand.member, segment) == 0 {
        share_held(map, demand.member, segment)
      } else {
        0
      }

  owners = owners_of(map, segment)
  owners_after_adding(owners, demands, demand, segment)
  share_is_listed_once(map.segments[segment].shares, demand.member)
}

proof fn owners_after_adding(
  owners: [MapEntry<Text, Share>],
  demands: [Demand],
  demand: Demand,
  segment: Size,
) {
  claim owners.sum(owner => {
    if pair_count(demands + [demand], owner.key, segment) > 0 { owner.value } else { 0 }
  })
    == owners.sum(owner => {
      if pair_count(demands, owner.key, segment) > 0 { owner.value } else { 0 }
    })
      + if demand.route.has(segment) and pair_count(demands, demand.member, segment) == 0 {
        owners.sum(owner => if owner.key == demand.member { owner.value } else { 0 })
      } else {
        0
      }
}

proof fn share_is_listed_once(shares: Map<Text, Share>, member: Str) {
  claim shares.entry_list().sum(owner => if owner.key == member { owner.value } else { 0 })
    == (shares.get(member) else 0)
}

// Adding up the parts pair by pair gives the same as adding them up owner by owner.
proof fn parts_by_owner(map: CableMap, demands: [Demand], segment: Size, some_demands: [Demand]) {
  require segment < map.segments.size
  claim some_demands.sum(demand => {
    if demand.route.has(segment) { part_of(map, demands, demand, segment) } else { 0 }
  }) == owners_parts(map, demands, segment, some_demands, owners_of(map, segment))

  decreases some_demands.size

  if some_demands.last() is some(last) {
    earlier = some_demands[..some_demands.size - 1]
    parts_by_owner(map, demands, segment, earlier)
    owners_parts_after_adding(map, demands, segment, earlier, last, owners_of(map, segment))
    owner_is_listed_once(map.segments[segment].shares, last.member)
  }
}

spec fn owners_parts(
  map: CableMap,
  demands: [Demand],
  segment: Size,
  some_demands: [Demand],
  owners: [MapEntry<Text, Share>],
) -> Int {
  owners.sum(owner => {
    taken(wants_on(some_demands, owner.key, segment), level_of(map, demands, owner.key, segment))
  })
}

proof fn owners_parts_after_adding(
  map: CableMap,
  demands: [Demand],
  segment: Size,
  earlier: [Demand],
  last: Demand,
  owners: [MapEntry<Text, Share>],
) {
  claim owners_parts(map, demands, segment, earlier + [last], owners)
    == owners_parts(map, demands, segment, earlier, owners)
      + if last.route.has(segment) {
        owners.count(owner => owner.key == last.member) * part_of(map, demands, last, segment)
      } else {
        0
      }

  decreases owners.size

  if owners.size > 0 {
    owners_parts_after_adding(map, demands, segment, earlier, last, owners[..owners.size - 1])
  }
}

proof fn owner_is_listed_once(shares: Map<Text, Share>, member: Str) {
  claim shares.entry_list().count(owner => owner.key == member) == Int(shares.has(member))
}

proof fn owners_parts_fit(
  map: CableMap,
  demands: [Demand],
  segment: Size,
  owners: [MapEntry<Text, Share>],
) {
  require segment < map.segments.size
  require every owner in owners { share_held(map, owner.key, segment) == owner.value }
  claim owners_parts(map, demands, segment, demands, owners) * shares_in_use(map, demands, segment)
    <= map.segments[segment].capacity * owners.sum(owner => {
      if pair_count(demands, owner.key, segment) > 0 { owner.value } else { 0 }
    })

  decreases owners.size

  if owners.last() is some(last) {
    owners_parts_fit(map, demands, segment, owners[..owners.size - 1])
    count = pair_count(demands, last.key, segment)

    // Parts are rounded down, so an owner's pairs together take no more than its share.
    prove taken(wants_on(demands, last.key, segment), level_of(map, demands, last.key, segment))
        * shares_in_use(map, demands, segment)
      <= map.segments[segment].capacity * if count > 0 { last.value } else { 0 }
  }
}
