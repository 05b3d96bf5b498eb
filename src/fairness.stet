// Works out what rate is fair for each pair.
//
// A pair starts with its guarantee, which is what its member's shares entitle it to. Then all the
// pairs grow in proportion to their guarantees, and each stops when a segment on its route is full.
// That's weighted max-min fairness, with the guarantees as weights.
import ./cable_map { CableMap, Name, Share }
import ./routing { Route }

pub data Demand { member: Name, route: Frozen<Route> }

// The rate is rounded down. The bottleneck is where it stopped growing, and is none with no route.
pub data FairRate { rate: Size, bottleneck: Size? = none }

// What is left of a segment, and the total weight of the pairs on it that are still growing.
data Pool { spare: Size, weight: Size = 0 }

pub fn fair_rates(map: CableMap, demands: [Demand]) -> List<FairRate> {
  claim result.size == demands.size

  floors = guarantees(map, demands)
  weights = floors.map(floor => max(floor, 1))  // A guarantee that rounds down to 0 may still grow.
  var pools = map.segments.map(segment => Pool { spare: segment.capacity })
  for i, demand in demands {
    for segment in demand.route {
      pools[segment].spare -= floors[i]
      pools[segment].weight += weights[i]
    }
  }

  var rates = List.filled_by(demands.size, i => FairRate { rate: floors[i] })
  while next_to_fill(pools) is some(bottleneck) {
    Pool { spare, weight } = pools[bottleneck]
    for i, demand in demands {
      if rates[i].bottleneck is not none or not demand.route.has(bottleneck) { continue }
      growth = spare.mul_div(weights[i], weight, :floor) else panic("a part exceeds the whole")
      rates[i] = FairRate { rate: floors[i] + growth, bottleneck }
      for segment in demand.route {
        pools[segment].spare -= growth
        pools[segment].weight -= weights[i]
      }
    }
  }

  rates
}

// Returns the segment with the least to spare for each unit of weight, of those with a growing
// pair.
fn next_to_fill(pools: [Pool]) -> Size? {
  var tightest: Size? = none
  for segment, pool in pools {
    if pool.weight == 0 { continue }
    if tightest is some(other) and not pool.is_tighter_than(pools[other]) { continue }
    tightest = segment
  }

  tightest
}

fn Pool.is_tighter_than(self, other: Pool) -> Bool {
  i128(@spare) * other.weight < i128(other.spare) * @weight
}

// A segment is split among the members who have pairs on it, by their shares, and each member's
// part is split evenly among those pairs. A pair is guaranteed the least of these amounts on its
// route.
fn guarantees(map: CableMap, demands: [Demand]) -> List<Size> {
  var pair_counts = Map<Text, List<Size>>()  // By member, and then by segment.
  var shares_in_use = List.filled(map.segments.size, 0)
  for demand in demands {
    edit counts =
      pair_counts.get_or_insert_by(demand.member, () => List.filled(map.segments.size, 0))
    for segment in demand.route {
      if counts[segment] == 0 {
        shares_in_use[segment] += share_of(map, demand.member, segment)
      }

      counts[segment] += 1
    }
  }

  demands.map(demand => {
    counts = pair_counts.get(demand.member) else panic("every member was counted")
    amounts = demand.route.map(segment => {
      owned = i128(map.segments[segment].capacity) * share_of(map, demand.member, segment)
      Size(owned / (shares_in_use[segment] * counts[segment]))
    })

    amounts.min() else 0
  })
}

fn share_of(map: CableMap, member: Str, segment: Size) -> Share {
  map.segments[segment].shares.get(member) else panic("a route is on its member's segments")
}
