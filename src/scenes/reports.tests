// What the replies to an operator say of segments, pairs and limits.
import server/scenarios { close, wait }
import ../main {
  command, dial, load, pacific, pair_up, values_in, video, with_pacific, with_triangle,
}

with scenarios

test "each cut and repair reports every pair's route, rate and limit" {
  with_triangle(() => {
    pair_up("kaiyo", "video")
    pair_up("redwood", "backup")
    pair_up("moana", "voice", to: "hawaii")
    backup = "pair 2 member=redwood call=backup from=tokyo to=oregon"
    voice = "pair 3 member=moana call=voice from=tokyo to=hawaii"

    expect command("cut direct").lines() == [
      "{video} route=west,east delay=100ms rate=80kbps limit=east",
      "{backup} stranded",
      "{voice} route=west delay=60ms rate=320kbps limit=west",
      "ok",
    ]
    expect command("repair direct").lines() == [
      "{video} route=direct delay=40ms rate=600kbps limit=direct",
      "{backup} route=direct delay=40ms rate=200kbps limit=direct",
      "{voice} route=west delay=60ms rate=400kbps limit=west",
      "ok",
    ]
  })
}

test "every kind of report names the segment that stopped each pair" {
  with_pacific(() => {
    pair_up("moana", "one", from: "oregon", to: "tokyo")
    pair_up("moana", "two", from: "oregon", to: "sydney")
    pair_up("redwood", "three", from: "oregon", to: "tokyo")

    limits: List<Text> = ["aloha", "southern", "southern"]
    expect values_in(command("cut northern"), "limit") == limits
    status = command("status")
    expect values_in(status, "limit") == limits
    expect status.contains("segment southern capacity=30Mbps assigned=30Mbps\n")

    _ = command("cut coral")
    expect values_in(command("repair coral"), "limit") == limits
    without_northern = pacific.replace("segment northern", "# segment northern")
    expect values_in(load(without_northern), "limit") == limits
  })
}

test "status shows segments, pairs and waiting callers, and not a pair that has ended" {
  with_triangle(() => {
    pair_up("kaiyo", "video")
    pair_up("redwood", "backup")
    _ = dial("waiter", "moana", "hawaii")
    _ = command("cut east")
    close("video tokyo")
    close("video oregon")
    wait(1s)

    expect command("status").lines() == [
      "segment direct capacity=800kbps assigned=800kbps",
      "segment west capacity=400kbps assigned=0bps",
      "segment east capacity=80kbps cut",
      "pair 2 member=redwood call=backup from=tokyo to=oregon"
        + " route=direct delay=40ms rate=800kbps limit=direct",
      "waiting member=moana call=chat at=hawaii",
      "ok",
    ]
  })
}

test "flows come after the pairs and before the waiting callers, and use up no pair's number" {
  with_triangle(() => {
    _ = command("flow video nobody tokyo oregon 1500kbps")
    pair_up("kaiyo", "video")
    _ = dial("waiter", "moana", "hawaii")
    expect command("status").lines()[3..] == [
      "{video} route=direct delay=40ms rate=800kbps limit=direct",
      "flow video member=nobody from=tokyo to=oregon want=1.5Mbps stranded",
      "waiting member=moana call=chat at=hawaii",
      "ok",
    ]
  })
}

test "a pair is reported from the station that dialed first, and a new map has nothing cut" {
  with_pacific(() => {
    pair_up("kaiyo", "video", from: "oregon", to: "tokyo")
    expect command("cut northern  # a trawler").lines() == [
      "pair 1 member=kaiyo call=video from=oregon to=tokyo"
        + " route=aloha,central,mariana delay=65.5ms rate=40Mbps limit=central",
      "ok",
    ]

    _ = command("drop kaiyo video")
    close("video tokyo")
    close("video oregon")
    pair_up("kaiyo", "video", from: "tokyo", to: "oregon")
    expect load(pacific).lines() == [
      "pair 2 member=kaiyo call=video from=tokyo to=oregon"
        + " route=northern delay=40ms rate=100Mbps limit=northern",
      "ok stations=5 segments=6",
    ]
  })
}
