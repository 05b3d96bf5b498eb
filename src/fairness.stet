// Works out what rate is fair for each pair.
//
// A pair starts with its guarantee, which is what its member's shares entitle it to. Then all the
// pairs grow in proportion to their guarantees, and each stops when a segment on its route is full.
// That's weighted max-min fairness, with the guarantees as weights.
import ./cable_map { CableMap, Name, Share }
import ./routing { Route }

pub data Demand { member: Name, route: Frozen<Route> }

// The pairs that are still growing. A pair is known by its position among the demands.
pub type Growth {
  pub readonly guarantees: List<Size>,
  weights: List<Size>,  // The total weight of those pairs on each segment.
}

pub fn Growth.new(map: CableMap, demands: [Demand]) -> Growth {
  var growth = Growth {
    guarantees: guarantees(map, demands),
    weights: List.filled(map.segments.size, 0),
  }

  for pair, demand in demands {
    for segment in demand.route { growth.weights[segment] += growth.weight_of(pair) }
  }

  growth
}

// A guarantee that rounds down to 0 may still grow.
fn Growth.weight_of(self, pair: Size) -> Size { max(@guarantees[pair], 1) }

// Returns the segment with the least to spare for each unit of weight, of those with a growing
// pair. `spare` is what's left of each segment, with the growing pairs at just their guarantees.
pub fn Growth.next_to_fill(self, spare: [Size]) -> Size? {
  var tightest: Size? = none
  for segment, weight in @weights {
    if weight == 0 { continue }
    if tightest is some(other)
        and i128(spare[segment]) * @weights[other] >= i128(spare[other]) * weight {
      continue
    }

    tightest = segment
  }

  tightest
}

// A growing pair's part of what a segment on its route has to spare, rounded down.
pub fn Growth.part(self, pair: Size, segment: Size, spare: Size) -> Size {
  spare.mul_div(@weight_of(pair), @weights[segment], :floor) else panic("a part exceeds the whole")
}

pub fn Growth.stop(edit self, pair: Size, route: Route) {
  for segment in route { @weights[segment] -= @weight_of(pair) }
}

// A segment is split among the members who have pairs on it, by their shares, and each member's
// part is split evenly among those pairs. A pair is guaranteed the least of these amounts on its
// route.
fn guarantees(map: CableMap, demands: [Demand]) -> List<Size> {
  var pair_counts = Map<Text, List<Size>>()  // By member, and then by segment.
  var shares_in_use = List.filled(map.segments.size, 0)
  for demand in demands {
    edit counts =
      pair_counts.get_or_insert_by(demand.member, () => List.filled(map.segments.size, 0))
    for segment in demand.route {
      if counts[segment] == 0 {
        shares_in_use[segment] += share_of(map, demand.member, segment)
      }

      counts[segment] += 1
    }
  }

  demands.map(demand => {
    counts = pair_counts.get(demand.member) else panic("every member was counted")
    amounts = demand.route.map(segment => {
      owned = i128(map.segments[segment].capacity) * share_of(map, demand.member, segment)
      Size(owned / (shares_in_use[segment] * counts[segment]))
    })

    amounts.min() else 0
  })
}

fn share_of(map: CableMap, member: Str, segment: Size) -> Share {
  map.segments[segment].shares.get(member) else panic("a route is on its member's segments")
}
