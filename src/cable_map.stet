// The landing stations, the segments between them, and who owns each.

pub const max_stations = 1000
pub const max_segments = 2000
pub const max_capacity = 1_000_000_000_000_000

// The name of a station, a segment, a member or a call. It's safe to print as one word of a reply.
pub type Name = Text where is_name(it)
pub type Kilometers = Int where 1 <= it <= 40_000
pub type Capacity = Int where 1000 <= it <= max_capacity  // Bits a second, in each direction.

// A member owns the fraction of a segment that its share is of all the segment's shares.
pub type Share = Int where 1 <= it <= 1_000_000

fn is_name(word: Str) -> Bool {
  1 <= word.size <= 64
    and word.bytes.all(byte => byte is 'a'..='z' | 'A'..='Z' | '0'..='9' | '-' | '_' | '.')
}

pub data Segment {
  name: Name,
  ends: (Name, Name),
  length: Kilometers,
  capacity: Capacity,
  shares: Map<Text, Share>,
  is_cut: Bool = false,
}

// Other modules refer to a segment by its position in `segments`.
pub type CableMap {
  pub readonly stations: Set<Text> = Set(),
  pub readonly segments: List<Segment> = [],
}

pub type MapError =
  | repeated_station(Name)
  | repeated_segment(Name)
  | unknown_station(Name)
  | unknown_segment(Name)
  | same_ends
  | too_many_stations
  | too_many_segments

pub MapError is Shown {
  fn text(self) -> Text {
    match self {
      :repeated_station(name) => "there's already a station {name}"
      :repeated_segment(name) => "there's already a segment {name}"
      :unknown_station(name) => "there's no station {name}"
      :unknown_segment(name) => "there's no segment {name}"
      :same_ends => "a segment joins two different stations"
      :too_many_stations => "a map has at most {max_stations} stations"
      :too_many_segments => "a map has at most {max_segments} segments"
    }
  }
}

pub fn CableMap.new() -> CableMap { CableMap {} }

pub fn CableMap.add_station(edit self, name: Name) {
  if @stations.has(name) { fail MapError.repeated_station(name) }
  if @stations.size >= max_stations { fail MapError.too_many_stations }
  @stations.add(name)
}

pub fn CableMap.add_segment(edit self, take segment: Segment) {
  (from, to) = segment.ends
  if @find_segment(segment.name) is not none { fail MapError.repeated_segment(segment.name) }
  if not @stations.has(from) { fail MapError.unknown_station(from) }
  if not @stations.has(to) { fail MapError.unknown_station(to) }
  if from == to { fail MapError.same_ends }
  if @segments.size >= max_segments { fail MapError.too_many_segments }
  @segments.push(segment)
}

pub fn CableMap.set_cut(edit self, name: Name, is_cut: Bool) {
  claim fails == not (old @segments).any(segment => segment.name == name)
  claim if succeeds { differs_by_cut(old self, self, name, is_cut) }

  position = @find_segment(name) else fail MapError.unknown_segment(name)
  @segments[position].is_cut = is_cut
}

// A segment of this name is now cut, or repaired, and nothing else has changed.
pub spec fn differs_by_cut(before: CableMap, after: CableMap, name: Str, is_cut: Bool) -> Bool {
  identical(after.stations, before.stations) and any position, segment in before.segments {
    segment.name == name
      and identical(after.segments, before.segments.with_item_at(position, Segment {
        ..segment,
        is_cut,
      }))
  }
}

fn CableMap.find_segment(self, name: Str) -> Size? {
  @segments.find_where(segment => segment.name == name)
}
