// Small maps for tests. With few stations and members, generated segments often meet.
import ./cable_map { CableMap, Capacity, Name, Segment }
import ./map_text
import ./pair { Pair }

pub type Station = a | b | c | d | e
pub type Member = red | green | blue
pub type SmallNumber = Int where 1 <= it <= 9

pub data SampleSegment {
  from: Station,
  to: Station,
  length: SmallNumber,
  capacity: Capacity,
  shares: List<(Member, SmallNumber)>,
}

// The segments are named 0, 1, 2 and so on. Those that a map would refuse are left out.
pub fn sample_map(segments: [SampleSegment]) -> CableMap {
  var map = CableMap.new()
  for station in Station.all { map.add_station(station.name) }
  for sample in segments {
    if sample.from == sample.to or sample.shares.is_empty() { continue }
    map.add_segment(Segment {
      name: "{map.segments.size}",
      ends: (sample.from.name, sample.to.name),
      length: sample.length,
      capacity: sample.capacity,
      shares: Map.of(sample.shares, ((member, share)) => (Text(member.name), share)),
    })
  }

  map
}

pub fn pair_over(member: Name, route: [Size], want: Capacity? = none) -> Pair {
  Pair {
    kind: :callers(1, "call"),
    member,
    from: "a",
    to: "b",
    want,
    route: Frozen.of(Set.of(route)),
  }
}

// A pair's member, and the segments that it would cross. They needn't join up.
pub type Wish = (Member, [Bool; 6])

// Each pair crosses those of its segments in which its member holds a share.
pub fn sample_pairs(map: CableMap, wishes: [Wish]) -> List<Pair> {
  positions = List.filled_by(map.segments.size, position => Size(position))
  wishes.map(((member, crosses)) => {
    route = positions.filter(at => crosses[at] and map.segments[at].shares.has(member.name))
    pair_over(member.name, route)
  })
}

// Returns the stations a to e, joined by these segments, each written as in `ab a b 1km 1kbps x=1`.
pub fn written_map(segments: [Str]) -> CableMap {
  var map = sample_map([])
  for line in segments {
    map_text.add_line(edit map, map_text.words_of("segment {line}"))
  }

  map
}

pub const pacific_file: [u8] = embed "../maps/pacific.map"

pub fn pacific_map() -> CableMap {
  var map = CableMap.new()
  for line in pacific_file.split('\n') { map_text.add_line(edit map, map_text.words_of(line)) }
  map
}
