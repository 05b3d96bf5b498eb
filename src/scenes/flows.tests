// Background traffic that an operator adds.
import sim
import tasks
import server/scenarios { wait, write_bytes_until }
import ../main {
  bad_name, bad_want, command, crossing_time, letter_streams, lines_in, load, pacific, pair_up,
  post, receive_bytes, sign_in, tails_in, video, with_pacific, with_relay, with_triangle,
}

with scenarios

test "a flow crowds a pair until it's replaced or stopped" {
  with_pacific(() => {
    pair_up("kaiyo", "video")
    expect command("flow bulk moana guam hawaii 50Mbps").lines() == [
      "{video} route=northern delay=40ms rate=100Mbps limit=northern",
      "flow bulk member=moana from=guam to=hawaii want=50Mbps"
        + " route=central delay=31ms rate=40Mbps limit=central",
      "ok",
    ]
    expect tails_in(command("cut northern"), "rate")
      == ["10Mbps limit=central", "30Mbps limit=central"]
    expect tails_in(command("flow bulk moana guam hawaii 12Mbps"), "rate")
      == ["28Mbps limit=central", "12Mbps"]
    expect command("status").contains("segment central capacity=40Mbps assigned=40Mbps\n")
    expect command("stop bulk")
      == "{video} route=mariana,central,aloha delay=65.5ms rate=40Mbps limit=central\nok\n"
  })
}

test "a member's flows split its part as far as they want it, and keep their order" {
  with_pacific(() => {
    pair_up("kaiyo", "video")
    _ = command("cut northern")
    _ = command("flow big moana guam hawaii 100Mbps")
    _ = command("flow small moana guam hawaii 1Mbps")
    expect tails_in(command("flow mid moana guam hawaii 12Mbps"), "rate")
      == ["10Mbps limit=central", "17Mbps limit=central", "1Mbps", "12Mbps"]

    _ = command("flow big moana guam hawaii 20Mbps")
    reply = command("flow mid moana guam hawaii 20Mbps")
    expect tails_in(reply, "rate")
      == ["10Mbps limit=central", "14.5Mbps limit=central", "1Mbps", "14.5Mbps limit=central"]
    expect lines_in(reply, "flow").filter_map(line => Text(try line.words().get(1)))
      == ["big", "small", "mid"]
  })
}

test "flows grow until they reach their wants or fill the segment" {
  with_relay(() => {
    _ = load("station a\nstation b\nsegment x a b 1000km 100Mbps kaiyo=1 redwood=1 tui=2")
    _ = command("flow t tui a b 10Mbps")
    _ = command("flow k kaiyo a b 30Mbps")
    expect tails_in(command("flow r redwood a b 100Mbps"), "rate")
      == ["10Mbps", "30Mbps", "60Mbps limit=x"]
    expect tails_in(command("flow k kaiyo a b 45Mbps"), "rate")
      == ["10Mbps", "45Mbps", "45Mbps limit=x"]
    expect tails_in(command("flow k kaiyo a b 46Mbps"), "rate")
      == ["10Mbps", "45Mbps limit=x", "45Mbps limit=x"]
    expect tails_in(command("stop r"), "rate") == ["10Mbps", "46Mbps"]
    expect command("status").starts_with("segment x capacity=100Mbps assigned=56Mbps\n")
  })
}

test "a flow is rerouted and stranded, and only a map without its station drops it" {
  with_pacific(() => {
    flow = "flow r member=redwood from=tokyo to=oregon want=50Mbps"
    at_first = "{flow} route=northern delay=40ms rate=50Mbps\n"
    expect command("flow r redwood tokyo oregon 50Mbps") == "{at_first}ok\n"
    expect command("cut northern")
      == "{flow} route=mariana,coral,southern,aloha delay=109.5ms rate=20Mbps limit=coral\nok\n"
    expect command("cut coral") == "{flow} stranded\nok\n"
    wait(1h, jumps: 10)
    expect load(pacific) == "{at_first}ok stations=5 segments=6\n"
    expect load("station tokyo") == "ok stations=1 segments=0\n"
    expect command("stop r") == "error there's no flow r\n"
  })
}

test "a refused flow or stop changes nothing" {
  with_pacific(() => {
    _ = command("flow f moana guam hawaii 1Mbps")
    before = command("status")
    expect command("flow f moana guam mars 1Mbps") == "error there's no station mars\n"
    expect command("flow f moana mars guam 1Mbps") == "error there's no station mars\n"
    expect command("flow f moana guam guam 1Mbps") == "error a flow joins two different stations\n"
    for want in ["0kbps", "5", "2.5Mbps", "1001Tbps"] {
      expect command("flow f moana guam hawaii {want}") == bad_want
    }

    for line in ["flow f= moana guam hawaii 1Mbps", "flow f m= guam hawaii 1Mbps", "stop f="] {
      expect command(line) == bad_name
    }

    expect command("flow f moana guam hawaii").starts_with("error expected load")
    expect command("status") == before
  })
}

test "a live stream follows the rate that a flow leaves it" {
  with_triangle(() => {
    pair_up("kaiyo", "chat")
    _ = command("flow bulk redwood tokyo oregon 1Mbps")
    expect 440 <= crossing_time("chat", 30_000) <= 445
    _ = command("stop bulk")
    expect 340 <= crossing_time("chat", 30_000) <= 345
  })
}

test "a stream stays whole while operators add, replace and stop flows at once" {
  with_triangle(() => {
    pair_up("kaiyo", "chat")
    _ = command("cut direct")
    sign_in("second operator")

    simulate(only: [], () => tasks.each_index(3, i => {
      if i == 2 {
        post("chat tokyo", letter_streams[0])
        expect receive_bytes("chat oregon", letter_streams[0].size) == letter_streams[0]
        return
      }

      for line in [
        "flow both moana hawaii oregon 30kbps",
        "flow own{i} moana hawaii oregon 1Mbps",
        "stop own{i}",
      ] {
        post(["operator", "second operator"][i], "{line}\n")
        wait(1ms * Sim.below(150))
      }
    }))

    _ = write_bytes_until("operator", "", 2s, _ => false)
    expect tails_in(command("status"), "rate") == ["50kbps limit=east", "30kbps"]
  })
}

test "of several mistakes in a flow, a bad name is reported, then a bad want, then a station" {
  with_pacific(() => {
    expect command("flow f! moana mars mars 5") == bad_name
    expect command("flow f moana mars mars 5") == bad_want
    expect command("flow f moana mars mars 1Mbps") == "error there's no station mars\n"
    expect command("flow f moana mars venus 1Mbps") == "error there's no station mars\n"
  })
}

test "a flow that's replaced keeps its position, and one that's stopped and added comes last" {
  with_pacific(() => {
    _ = command("flow a kaiyo guam hawaii 100Mbps")
    _ = command("flow b moana guam hawaii 100Mbps")
    on_central = "from=guam to=hawaii want=100Mbps route=central delay=31ms"
    expect command("flow a redwood sydney guam 5Mbps").lines() == [
      "flow a member=redwood from=sydney to=guam want=5Mbps route=coral delay=32.5ms rate=5Mbps",
      "flow b member=moana {on_central} rate=40Mbps limit=central",
      "ok",
    ]

    _ = command("stop a")
    expect command("flow a kaiyo guam hawaii 100Mbps").lines() == [
      "flow b member=moana {on_central} rate=30Mbps limit=central",
      "flow a member=kaiyo {on_central} rate=10Mbps limit=central",
      "ok",
    ]
  })
}
