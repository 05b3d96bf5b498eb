// Why the guarantees are counted right.
part of fairness

spec fn is_usage_of(map: CableMap, usage: Usage) -> Bool {
  demands = usage.counted
  usage.shares.size == map.segments.size
    and (every segment in 0..map.segments.size {
      usage.shares[segment] == shares_in_use(map, demands, segment)
    })
    and (every demand in demands { usage.pair_counts.has(demand.member) })
    and every member, counts in usage.pair_counts {
      counts.size == map.segments.size and every segment in 0..counts.size {
        counts[segment] == pair_count(demands, member, segment)
      }
    }
}

spec fn is_counted(
  map: CableMap,
  demand: Demand,
  counts: [Size],
  shares: [Size],
  new_counts: [Size],
  new_shares: [Size],
) -> Bool {
  counts.size == map.segments.size
    and shares.size == map.segments.size
    and new_counts.size == map.segments.size
    and new_shares.size == map.segments.size
    and every segment in 0..counts.size {
      new_counts[segment] == counts[segment] + Int(demand.route.has(segment))
        and new_shares[segment]
          == shares[segment]
            + if demand.route.has(segment) and counts[segment] == 0 {
              share_held(map, demand.member, segment)
            } else {
              0
            }
    }
}

proof fn shares_after_adding(map: CableMap, demands: [Demand], demand: Demand) {
  claim every segment in 0..map.segments.size {
    shares_in_use(map, demands + [demand], segment)
      == shares_in_use(map, demands, segment)
        + if demand.route.has(segment) and pair_count(demands, demand.member, segment) == 0 {
          share_held(map, demand.member, segment)
        } else {
          0
        }
  } by {
    share_after_adding(map, demands, demand, segment)
  }
}

proof fn share_after_adding(map: CableMap, demands: [Demand], demand: Demand, segment: Size) {
  require segment < map.segments.size
  claim shares_in_use(map, demands + [demand], segment)
    == shares_in_use(map, demands, segment)
      + if demand.route.has(segment) and pair_count(demands, demand.member, segment) == 0 {
        share_held(map, demand.member, segment)
      } else {
        0
      }

  owners = owners_of(map, segment)
  owners_after_adding(owners, demands, demand, segment)
  share_is_listed_once(map.segments[segment].shares, demand.member)
}

proof fn owners_after_adding(
  owners: [MapEntry<Text, Share>],
  demands: [Demand],
  demand: Demand,
  segment: Size,
) {
  claim owners.sum(owner => {
    if pair_count(demands + [demand], owner.key, segment) > 0 { owner.value } else { 0 }
  })
    == owners.sum(owner => {
      if pair_count(demands, owner.key, segment) > 0 { owner.value } else { 0 }
    })
      + if demand.route.has(segment) and pair_count(demands, demand.member, segment) == 0 {
        owners.sum(owner => if owner.key == demand.member { owner.value } else { 0 })
      } else {
        0
      }
}

proof fn share_is_listed_once(shares: Map<Text, Share>, member: Str) {
  claim shares.entry_list().sum(owner => if owner.key == member { owner.value } else { 0 })
    == (shares.get(member) else 0)
}
