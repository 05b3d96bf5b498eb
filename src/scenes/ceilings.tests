// When a report says that the relay, and not the cable, holds a pair back.
import server/scenarios
import ../main { command, dial, lines_in, load, pacific, pair_up, tails_in, with_relay }

with scenarios

// Checks that the reply has this many pairs, whose lines end alike, and that `status` agrees.
fn expect_endings(reply: Str, ending: Str, count: Int = 1) {
  lines = lines_in(reply, "pair")
  expect lines.size == count
  for line in lines { expect line.ends_with(ending) }
  expect lines_in(command("status"), "pair") == lines
}

test "every kind of report says when a pair's rate is above its ceiling" {
  with_relay(() => {
    fast = pacific.replace("Mbps", "Gbps")
    _ = load(fast)
    pair_up("kaiyo", "video")
    northern = " delay=40ms rate=100Gbps limit=northern ceiling=838.8608Mbps"
    central = " delay=65.5ms rate=40Gbps limit=central ceiling=512.281404Mbps"

    expect_endings(command("status"), northern)
    expect_endings(command("cut northern"), central)
    expect_endings(command("cut central"), " stranded")
    expect_endings(command("repair central"), central)
    expect_endings(load(pacific), " rate=100Mbps limit=northern")
    expect_endings(load(fast), northern)
  })
}

fn one_segment(length: Str, capacity: Str) -> Text {
  "station a\nstation b\nsegment x a b {length} {capacity} kaiyo=1"
}

test "a rate that just meets its ceiling isn't above it" {
  with_relay(() => {
    _ = load(one_segment("32768km", "204800kbps"))
    pair_up("kaiyo", "video", from: "a", to: "b")
    expect_endings(command("status"), " rate=204.8Mbps limit=x")
    expect_endings(
      load(one_segment("32768km", "204801kbps")),
      " rate=204.801Mbps limit=x ceiling=204.8Mbps",
    )
    expect_endings(
      load(one_segment("1km", "1000Tbps")),
      " rate=1000Tbps limit=x ceiling=6.7108864Tbps",
    )
  })
}

test "a ceiling changes no rate, and is only shown while a pair's own rate is above it" {
  with_relay(() => {
    _ = load(one_segment("40000km", "1Gbps"))
    for number in 0..5 { pair_up("kaiyo", "call{number}", from: "a", to: "b") }
    status = command("status")
    expect_endings(status, " rate=200Mbps limit=x ceiling=167.77216Mbps", count: 5)
    expect status.starts_with("segment x capacity=1Gbps assigned=1Gbps\n")

    pair_up("kaiyo", "sixth", from: "a", to: "b")
    expect_endings(command("status"), " limit=x", count: 6)
  })
}

test "a pair with a want may show its ceiling, but a flow never does" {
  with_relay(() => {
    _ = load(pacific.replace("Mbps", "Gbps"))
    _ = dial("tokyo", "kaiyo", "tokyo", "video 1Gbps")
    _ = dial("oregon", "kaiyo", "oregon", "video")
    expect tails_in(command("flow r redwood tokyo oregon 200Gbps"), "rate")
      == ["1Gbps ceiling=838.8608Mbps", "99Gbps limit=northern"]
  })
}
