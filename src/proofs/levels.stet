// Why the rounds find the highest level that fits in a member's part.
part of fairness

spec fn are_levels(map: CableMap, demands: [Demand], member: Str, levels: [Size]) -> Bool {
  levels.size == map.segments.size and every segment in 0..levels.size {
    pair_count(demands, member, segment) == 0
      or levels[segment] == level_of(map, demands, member, segment)
  }
}

spec fn fits_level(wants: [Capacity], level: Int, whole: Int) -> Bool {
  0 <= level <= whole and taken(wants, level) <= whole
}

// The new level fits, and if it's no higher then none that is would fit.
spec fn is_progress(wants: [Capacity], level: Int, raised: Int, whole: Int) -> Bool {
  fits_level(wants, raised, whole)
    and (raised != level or level == highest_level(wants, whole, whole))
}

spec fn count_above(wants: [Capacity], level: Int) -> Int { wants.count(want => want > level) }

spec fn are_tallies(demands: [Demand], member: Str, levels: [Size], tallies: [Tally]) -> Bool {
  tallies.size == levels.size and every segment in 0..levels.size {
    tallies[segment].amount == taken(wants_on(demands, member, segment), levels[segment])
      and tallies[segment].wanting_more
        == count_above(wants_on(demands, member, segment), levels[segment])
  }
}

spec fn is_tallied(want: Int, level: Int, before: Tally, after: Tally) -> Bool {
  after.amount == before.amount + min(want, level)
    and after.wanting_more == before.wanting_more + Int(want > level)
}

proof fn wants_after_adding(demands: [Demand], demand: Demand, member: Str, segment_count: Size) {
  claim every segment in 0..segment_count {
    wants_on(demands + [demand], member, segment)
      == if demand.member == member and demand.route.has(segment) {
        wants_on(demands, member, segment) + [demand.want]
      } else {
        wants_on(demands, member, segment)
      }
  }
}

proof fn round_makes_progress(wants: [Capacity], level: Int, raised: Int, whole: Int) {
  require fits_level(wants, level, whole)
  require raised
    == if count_above(wants, level) == 0 {
      whole
    } else {
      level + (whole - taken(wants, level)) / count_above(wants, level)
    }

  claim is_progress(wants, level, raised, whole)

  raising_takes(wants, level, raised)
}

// Only the pairs that want more take more when the level is raised.
proof fn raising_takes(wants: [Capacity], level: Int, raised: Int) {
  require 0 <= level <= raised
  claim taken(wants, raised) <= taken(wants, level) + (raised - level) * count_above(wants, level)
  claim taken(wants, raised)
    >= taken(wants, level) + if raised > level { count_above(wants, level) } else { 0 }
  claim taken(wants, level) >= if count_above(wants, level) > 0 { level } else { 0 }

  decreases wants.size

  if wants.size > 0 { raising_takes(wants[..wants.size - 1], level, raised) }
}

proof fn takes_at_most_the_level(wants: [Capacity], level: Int) {
  claim taken(wants, level) <= level * wants.size
}
