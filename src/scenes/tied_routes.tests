// Which of several equally short routes is taken.
import server/scenarios
import ../main { command, load, pair_up, tails_in, values_in, with_relay, with_triangle }

with scenarios

const thin_cable = "segment old a b 1000km 1Mbps kaiyo=1"

// Loads the thin cable and this one, in either order, and returns the reply to a second flow.
fn add_flows_beside(cable: Str) -> Text {
  segments = each("{thin_cable}\n{cable}", "{cable}\n{thin_cable}")
  _ = load("station a\nstation b\n{segments}")
  _ = command("flow f kaiyo a b 10Mbps")
  command("flow g kaiyo a b 10Mbps")
}

const on_old: Text = "old delay=5ms rate=500kbps limit=old"
const on_new: Text = "new delay=5ms rate=10Mbps"

test "of two equally short cables, traffic takes the wide one while it's whole" {
  with_triangle(() => {
    expect tails_in(add_flows_beside("segment new a b 1000km 100Mbps kaiyo=1"), "route")
      == [on_new, on_new]
    expect tails_in(command("cut new"), "route") == [on_old, on_old]
    expect tails_in(command("repair new"), "route") == [on_new, on_new]
  })
}

test "a wide cable isn't taken if it's longer, or another member's" {
  with_triangle(() => {
    cable = each("segment new a b 1001km 100Mbps kaiyo=1", "segment new a b 1000km 100Mbps moana=1")
    expect tails_in(add_flows_beside(cable), "route") == [on_old, on_old]
  })
}

fn diamond(an: Str, nb: Str) -> Text {
  """
    station a
    station b
    station n
    station s
    segment an a n 1000km {an} kaiyo=1
    segment nb n b 2000km {nb} kaiyo=1
    segment as a s 2000km 100Mbps kaiyo=1
    segment sb s b 1000km 100Mbps kaiyo=1
    """
}

test "a route is as wide as its thinnest segment, whichever way round a flow is written" {
  with_relay(() => {
    _ = load(diamond("1Mbps", "500Mbps"))
    _ = command("flow f kaiyo a b 10Mbps")
    expect command("flow g kaiyo b a 10Mbps").lines() == [
      "flow f member=kaiyo from=a to=b want=10Mbps route=as,sb delay=15ms rate=10Mbps",
      "flow g member=kaiyo from=b to=a want=10Mbps route=sb,as delay=15ms rate=10Mbps",
      "ok",
    ]
  })
}

test "of routes that are still tied, the same one is taken whichever caller dialed first" {
  with_relay(() => {
    _ = load(diamond("100Mbps", "100Mbps"))
    _ = command("flow f kaiyo a b 10Mbps\nflow g kaiyo b a 10Mbps")
    pair_up("kaiyo", "there", from: "a", to: "b")
    pair_up("kaiyo", "back", from: "b", to: "a")

    status = command("status")
    routes = values_in(status, "route")
    expect routes is ["an,nb", "nb,an", "an,nb", "nb,an"] | ["as,sb", "sb,as", "as,sb", "sb,as"]
    expect values_in(status, "rate") == ["40Mbps", "40Mbps", "10Mbps", "10Mbps"]
  })
}
