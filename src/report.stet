// The lines that tell an operator how things stand.
import ./cable_map { CableMap, Capacity }
import ./exchange { Dial }
import ./lane
import ./map_text { capacity_units }
import ./pair { Pair }
import ./traffic { Traffic }

// The flows come after the other pairs.
pub fn pair_lines(traffic: Traffic) -> Text {
  pairs = traffic.pairs.sorted_by(pair => pair.kind is :flow(_))
  pairs.map(pair => pair_line(traffic.map, pair)).join("")
}

fn pair_line(map: CableMap, pair: Pair) -> Text {
  // If more than 4 MiB would have to be on its way, the line says so, and otherwise it doesn't.
  // A flow has no bytes to hold.
  claim if not pair.route.is_empty() {
    if pair.kind is :callers(_, _) and pair.rate * pair.delay.micros() > (4 << 20) * 8 * 1_000_000 {
      result.ends_with(" ceiling={rate_text(lane.ceiling(pair.delay))}\n")
    } else if pair.limit is some(segment) {
      result.ends_with(" limit={map.segments[segment].name}\n")
    } else {
      result.ends_with(" rate={rate_text(pair.rate)}\n")
    }
  }

  title = match pair.kind {
    :callers(number, call) => "pair {number} member={pair.member} call={call}"
    :flow(name) => "flow {name} member={pair.member}"
  }

  demand = "{title} from={pair.from} to={pair.to}{want_field(pair.want)}"
  if pair.route.is_empty() { return "{demand} stranded\n" }

  route = pair.route.map(segment => map.segments[segment].name).join(",")
  var line = "{demand} route={route} delay={pair.delay} rate={rate_text(pair.rate)}"
  if pair.limit is some(segment) { line.add(" limit={map.segments[segment].name}") }
  ceiling = lane.ceiling(pair.delay)
  if pair.kind is :callers(_, _) and pair.rate > ceiling {
    line.add(" ceiling={rate_text(ceiling)}")
  }

  line + "\n"
}

pub fn segment_lines(traffic: Traffic) -> Text {
  var loads = List.filled(traffic.map.segments.size, 0)
  for pair in traffic.pairs {
    for segment in pair.route { loads[segment] += pair.rate }
  }

  var lines = ""
  for position, segment in traffic.map.segments {
    state = if segment.is_cut { "cut" } else { "assigned={rate_text(loads[position])}" }
    lines.add("segment {segment.name} capacity={rate_text(segment.capacity)} {state}\n")
  }

  lines
}

pub fn waiter_lines(dials: [Dial]) -> Text {
  dials
    .map(dial => {
      "waiting member={dial.member} call={dial.call} at={dial.station}{want_field(dial.want)}\n"
    })
    .join("")
}

fn want_field(want: Capacity?) -> Text { " want={rate_text(want else return "")}" }

// Writes a rate exactly, in the largest unit that it reaches.
fn rate_text(rate: Size) -> Text {
  (unit, scale) = capacity_units.last_where(((_, least)) => least <= rate) else return "{rate}bps"
  var fraction = (rate % scale).zero_pad("{scale}".size - 1)
  while fraction.ends_with("0") { _ = fraction.pop() }
  if fraction.is_empty() { "{rate / scale}{unit}" } else { "{rate / scale}.{fraction}{unit}" }
}

expect rate_text(0) == "0bps"
expect rate_text(999) == "999bps"
expect rate_text(1000) == "1kbps"
expect rate_text(10_050_000) == "10.05Mbps"
expect rate_text(33_333_334) == "33.333334Mbps"
expect rate_text(cable_map.max_capacity) == "1000Tbps"
