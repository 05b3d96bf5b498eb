// Reads the lines of a map, as an operator writes them:
//
//     station tokyo
//     segment unity tokyo los-angeles 9620km 80Mbps kaiyo=60 redwood=40  # a comment
import ./cable_map { CableMap, Capacity, Kilometers, Name, Segment, Share }

const max_owners = 64

pub const capacity_units: List<(Text, Int)> = [
  ("kbps", 1000),
  ("Mbps", 1_000_000),
  ("Gbps", 1_000_000_000),
  ("Tbps", 1_000_000_000_000),
]

pub table SyntaxError | advice: Str {
  bad_line            | "expected station NAME, or segment NAME FROM TO LENGTH CAPACITY MEMBER=SHARE..."
  bad_name            | "a name is 1 to 64 letters, digits, hyphens, underscores or dots"
  bad_length          | "a length is a whole number from 1km to 40000km"
  bad_capacity        | "a capacity is a whole number of kbps, Mbps, Gbps or Tbps, from 1kbps to 1000Tbps"
  bad_want            | "a want is a whole number of kbps, Mbps, Gbps or Tbps, from 1kbps to 1000Tbps"
  bad_share           | "a share is MEMBER=N, with N from 1 to 1000000"
  repeated_owner      | "a member is listed twice"
  bad_owners          | "a segment has 1 to 64 owners"
}

pub SyntaxError is Shown {
  fn text(self) -> Text { @advice }
}

// Returns the words that come before any comment.
pub fn words_of(line: [u8]) -> List<Text> { line.cut('#').0.words().map(word => word.utf8_lossy()) }

pub fn add_line(edit map: CableMap, words: [Text]) {
  match words {
    [] => {}
    ["station", name] => map.add_station(parse_name(name))
    ["segment", name, from, to, length, capacity, ..] => map.add_segment(Segment {
      name: parse_name(name),
      ends: (parse_name(from), parse_name(to)),
      length: parse_length(length) else fail SyntaxError.bad_length,
      capacity: parse_capacity(capacity) else fail SyntaxError.bad_capacity,
      shares: parse_shares(words[6..]),
    })
    else => fail SyntaxError.bad_line
  }
}

pub fn parse_name(word: Str) -> Name { Name.of(word) else fail SyntaxError.bad_name }

pub fn parse_want(word: Str) -> Capacity { parse_capacity(word) else fail SyntaxError.bad_want }

fn parse_length(word: Str) -> Kilometers? { Kilometers.of(try number_before("km", word)) }

fn parse_capacity(word: Str) -> Capacity? {
  (unit, scale) = try capacity_units.first_where(((suffix, _)) => word.ends_with(suffix))
  count = try number_before(unit, word)
  Capacity.of(try count.checked_mul(scale))
}

fn number_before(unit: Str, word: Str) -> Int? {
  digits = try word.strip_suffix(unit)
  Int.of(try digits.parse_digits(10))
}

fn parse_shares(words: [Text]) -> Map<Text, Share> {
  if not (1 <= words.size <= max_owners) { fail SyntaxError.bad_owners }
  var shares = Map<Text, Share>()
  for word in words {
    (member, digits) = word.cut('=')
    number = digits?.parse_digits(10) else fail SyntaxError.bad_share
    if shares.has(member) { fail SyntaxError.repeated_owner }
    shares[parse_name(member)] = Share.of(number) else fail SyntaxError.bad_share
  }

  shares
}
