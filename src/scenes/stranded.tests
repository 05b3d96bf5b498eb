// The 15 minutes that a pair may wait with bytes that can't cross.
import server/scenarios { wait }
import ../main {
  build_backlog, command, crossing_time, fill_socket_exactly, is_closed, load, pair_up, post,
  receive, receive_bytes, tails_in, values_in, with_relay, with_triangle,
}

with scenarios

test "a pair is dropped once its bytes have been stranded for 15 minutes, but not for being idle" {
  with_triangle(() => {
    pair_up("redwood", "idle")
    pair_up("redwood", "busy")
    _ = command("cut direct")
    post("busy tokyo", "hello")
    wait(14m, jumps: 10)
    expect not is_closed("busy oregon")
    wait(2m, jumps: 10)
    expect is_closed("busy tokyo") and is_closed("busy oregon")

    _ = command("repair direct")
    expect crossing_time("idle", 1) <= 45
  })
}

test "the 15 minutes run while a caller isn't reading, but only for bytes that have yet to cross" {
  with_triangle(() => {
    pair_up("redwood", "chat")
    has_more = each(false, true)
    fill_socket_exactly("chat")
    post("chat tokyo", "crossed")
    wait(1h, jumps: 10)
    _ = command("cut direct")
    wait(each(0s, 5m))
    if has_more { post("chat tokyo", "stranded") }

    wait(14m + 55s, jumps: 10)
    expect command("status").contains("call=chat")
    wait(10s)
    expect command("status").contains("call=chat") != has_more
    expect is_closed("chat tokyo") == has_more
  })
}

test "the 15 minutes neither start again nor end sooner when a caller catches up" {
  with_triangle(() => {
    pair_up("redwood", "chat")
    _ = build_backlog("chat")
    _ = command("cut direct")
    wait(9m)
    _ = receive("chat oregon")
    wait(5m + 55s)
    expect command("status").contains("call=chat")
    wait(10s)
    expect is_closed("chat tokyo") and is_closed("chat oregon")
  })
}

// The segment is so lopsided that a flow of moana's leaves kaiyo's pair no whole bit a second.
test "a pair that a flow crowds down to nothing isn't dropped for that" {
  with_relay(() => {
    _ = load("station a\nstation b\nsegment x a b 1km 1kbps kaiyo=1 moana=1000000")
    _ = command("flow bulk moana a b 1Mbps")
    pair_up("kaiyo", "chat", from: "a", to: "b")
    expect tails_in(command("status"), "rate") == ["0bps limit=x", "1kbps limit=x"]
    post("chat a", "hello")
    wait(20m, jumps: 10)

    // Only the time that it has no route counts, flows or not.
    _ = command("cut x")
    wait(14m, jumps: 10)
    expect not is_closed("chat b")
    if each(false, true) {
      wait(2m, jumps: 10)
      expect is_closed("chat b")
    } else {
      _ = command("repair x\nstop bulk")
      expect receive_bytes("chat b", 5) == "hello"
    }
  })
}

test "with no rate, the 15 minutes run only while the relay has no flow" {
  with_relay(() => {
    _ = load("station a\nstation b\nsegment x a b 1km 1kbps kaiyo=1 moana=1000000")
    pair_up("moana", "bulk", from: "a", to: "b")
    pair_up("kaiyo", "chat", from: "a", to: "b")
    expect values_in(command("status"), "rate") == ["1kbps", "0bps"]
    post("chat a", "hello")
    if each(false, true) {
      wait(14m, jumps: 10)
      _ = command("flow elsewhere nobody a b 1kbps")
      wait(20m, jumps: 10)
      _ = command("stop elsewhere")
    }

    wait(14m + 55s, jumps: 10)
    expect not is_closed("chat b")
    wait(10s)
    expect is_closed("chat a") and is_closed("chat b")
  })
}
