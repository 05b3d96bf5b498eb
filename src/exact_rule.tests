// The README's rule for rates, followed step by step in exact fractions. It shares no code with
// the relay's.
import big { Integer }
import ./cable_map { CableMap, Segment }
import ./pair { Pair }

// The least that the README promises a pair.
pub fn promised(map: CableMap, pairs: [Pair], own: Pair) -> Int {
  amounts = own.route.map(position => {
    Segment { capacity, shares, .. } = map.segments[position]
    shares_in_use = shares.filter((member, _) => {
      pairs.any(other => other.member == member and other.route.has(position))
    })

    share = shares.get(own.member) else panic("no share")
    sharers = pairs.filter(other => other.member == own.member and other.route.has(position))
    own_split(own, sharers, i128(capacity) * share, shares_in_use.values().sum())
  })

  amounts.min() else 0
}

// Splits amount / scale evenly among the pairs. If one wants less, it takes only its want, and what
// that leaves is split among the others in the same way.
fn own_split(own: Pair, pairs: [Pair], amount: i128, scale: Int) -> Int {
  for i, pair in pairs {
    if pair.want is some(want) and i128(want) * scale * pairs.size < amount {
      if want == own.want { return want }
      return own_split(own, pairs[..i] + pairs[i + 1..], amount - i128(want) * scale, scale)
    }
  }

  Int(amount / (scale * pairs.size))
}

// How things stand as a segment fills. Each amount is in units of 1/scale bits a second.
data Filling {
  scale: Integer,
  spare: List<Integer>,      // By segment.
  rates: List<Integer>,      // By pair.
  unchecked: List<Integer>,  // The rate that each pair would have by now if nothing had stopped it.
}

fn Filling.whole_bits(self, amount: Integer) -> Integer {
  amount.div_rounded(@scale, :floor) else panic("the scale is 0")
}

fn spare_beside(map: CableMap, pairs: [Pair], rates: [Integer], scale: Integer) -> List<Integer> {
  var spare = map.segments.map(segment => scale.mul_int(segment.capacity))
  for i, pair in pairs {
    for segment in pair.route { spare[segment] = spare[segment].sub(rates[i]) }
  }

  spare
}

// Grows all the pairs together, until a segment fills or a pair reaches its want, and then again
// until none can grow.
fn fillings(map: CableMap, pairs: [Pair]) -> List<Filling> {
  weights = pairs.map(own => max(promised(map, pairs, own), 1))
  var scale = Integer.from_int(1)
  var rates = pairs.map(own => Integer.from_int(promised(map, pairs, own)))
  var unchecked = rates, history = List<Filling>()
  loop {
    spare = spare_beside(map, pairs, rates, scale)
    history.push(Filling { scale, spare, rates, unchecked })
    growing = List
      .filled_by(pairs.size, i => i)
      .filter(i => { not pairs[i].route.any(segment => spare[segment].is_zero()) })
      .filter(i => not pairs[i].route.is_empty())
      .filter(i => pairs[i].want is not some(want) or rates[i].compare(scale.mul_int(want)) < 0)

    // Each unit of weight can gain room / weight before it meets a full segment or a want.
    var obstacles = growing.filter_map(i => {
      (scale.mul_int(try pairs[i].want).sub(rates[i]), Int(weights[i]))
    })

    for segment, room in spare {
      weight = growing.sum(i => if pairs[i].route.has(segment) { weights[i] } else { 0 })
      obstacles.push((room, weight))
    }

    var step: (Integer, Int)? = none
    for (room, weight) in obstacles {
      if weight == 0 { continue }
      if step is some((least, per)) and least.mul_int(weight).compare(room.mul_int(per)) <= 0 {
        continue
      }

      step = (room, weight)
    }

    (room, weight) = step else return history
    scale = scale.mul_int(weight)
    for i in 0..pairs.size {
      gain = room.mul_int(weights[i])
      unchecked[i] = unchecked[i].mul_int(weight).add(gain)
      rates[i] = rates[i].mul_int(weight)
      if growing.has(i) { rates[i] = rates[i].add(gain) }
    }
  }
}

// Checks each pair's rate and limit against the rule. Rounding may account for a bit a second for
// each pair, and no more.
pub fn expect_rule_followed(map: CableMap, pairs: [Pair]) {
  rounding = Integer.from_int(pairs.size)
  history = fillings(map, pairs)
  end = history[history.size - 1]
  for i, pair in pairs {
    exact_rate = end.whole_bits(end.rates[i])
    expect exact_rate.sub_int(pair.rate).abs().compare(rounding) <= 0
    expect pair.want is not some(want) or pair.rate <= want
    expect (pair.limit is none) == (pair.route.is_empty() or pair.want == pair.rate)
    limit = pair.limit else continue
    expect pair.route.has(limit)
    expect pairs.sum(other => if other.route.has(limit) { other.rate } else { 0 })
      == map.segments[limit].capacity

    // The limit filled as the pair stopped. If it had filled later, the pair could have gone on
    // growing until then, as far as that segment is concerned.
    filled = history.first_where(at => at.whole_bits(at.spare[limit]).compare(rounding) <= 0)
      else panic("the limit never fills")
    growth_that_limit_allowed = filled.whole_bits(filled.unchecked[i]).sub(exact_rate)
    expect growth_that_limit_allowed.compare(rounding) <= 0
  }
}
