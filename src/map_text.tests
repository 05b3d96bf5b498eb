fn map_with(line: Str) -> CableMap {
  var map = CableMap.new()
  for each_line in ["station a", "station b", "segment old a b 1km 1kbps x=1", line] {
    add_line(edit map, words_of(each_line))
  }

  map
}

test "a segment's line is read in full" {
  segment = map_with("segment new b a 40000km 1000Tbps x=60 y=1000000 # z=1").segments[1]
  expect segment == Segment {
    name: "new",
    ends: ("b", "a"),
    length: 40_000,
    capacity: 1_000_000_000_000_000,
    shares: Map.of_pairs([("x", 60), ("y", 1_000_000)]),
  }
}

expect parse_capacity("64kbps") == 64_000
expect parse_capacity("3Mbps") == 3_000_000
expect parse_capacity("3Gbps") == 3_000_000_000

test "a number that's out of range or badly written is refused" {
  length = each("0km", "40001km", "-1km", "1.5km", "km", "5")
  capacity = each("0kbps", "1001Tbps", "99999999999999Tbps", "5mbps", "Mbps", "5")
  share = each("x=0", "x=1000001", "x=", "x", "x=-1")
  expect map_with("segment s a b {length} 1kbps x=1") fails :bad_length
  expect map_with("segment s a b 1km {capacity} x=1") fails :bad_capacity
  expect map_with("segment s a b 1km 1kbps {share}") fails :bad_share
}

expect map_with("station a") fails :repeated_station("a")
expect map_with("station a>b") fails :bad_name
expect map_with("cable c") fails :bad_line
expect map_with("segment old a b 1km 1kbps x=1") fails :repeated_segment("old")
expect map_with("segment s a c 1km 1kbps x=1") fails :unknown_station("c")
expect map_with("segment s c a 1km 1kbps x=1") fails :unknown_station("c")
expect map_with("segment s a a 1km 1kbps x=1") fails :same_ends
expect map_with("segment s a b 1km 1kbps") fails :bad_owners
expect map_with("segment s a b 1km 1kbps x=1 x=2") fails :repeated_owner

test "a map has a largest size" {
  var map = CableMap.new()
  for n in 0..1000 { add_line(edit map, words_of("station {n}")) }
  for n in 0..2000 {
    add_line(edit map, words_of("segment {n} 0 1 1km 1kbps x=1"))
  }

  expect add_line(edit map, words_of("station more")) fails :too_many_stations
  expect add_line(edit map, words_of("segment more 0 1 1km 1kbps x=1")) fails :too_many_segments
}
