// How bytes cross: whole, in order, and at the route's delay and the pair's rate.
import sim
import tasks
import server/scenarios { close, wait, write_bytes, write_bytes_until }
import ../main {
  command, crossing_time, dial, is_closed, letter_streams, numbered_bytes, pair_up, post, receive,
  receive_bytes, send, token, with_triangle,
}

with scenarios

test "any bytes cross in both directions, even those sent before the partner came" {
  with_triangle(() => {
    request = "GET / HTTP/1.1\r\nHost: oregon\r\n\r\n"
    expect send("west", "dial {token("kaiyo")} tokyo web\n{request}") == ""
    expect dial("east", "kaiyo", "oregon", "web") == "paired tokyo\n{request}"
    post("east", [0, 255, 10])
    expect receive_bytes("west", 17) == concat(["paired oregon\n", [0, 255, 10]])
  })
}

test "a stream arrives in order when a repair shortens its route" {
  with_triangle(() => {
    pair_up("kaiyo", "chat")
    _ = command("cut direct")
    bytes = numbered_bytes(20_000)
    post("chat tokyo", bytes)
    wait(250ms)
    post("operator", "repair direct\n")
    expect receive_bytes("chat oregon", bytes.size) == bytes
  })
}

test "bytes wait out an outage, and the close comes after them" {
  with_triangle(() => {
    pair_up("redwood", "chat")
    _ = command("cut direct")
    post("chat tokyo", "still there?")
    close("chat tokyo")
    wait(2m)
    expect receive("chat oregon") == "" and not is_closed("chat oregon")

    _ = command("repair direct")
    reply = write_bytes("chat oregon", "", 1s)
    expect reply.bytes() == "still there?" and reply.is_closed()
  })
}

test "bytes suffer the delay and the crowding of the current route" {
  with_triangle(() => {
    pair_up("kaiyo", "chat")
    expect 40 <= crossing_time("chat", 1) <= 45
    expect 340 <= crossing_time("chat", 30_000) <= 345

    pair_up("redwood", "rival")
    expect 440 <= crossing_time("chat", 30_000) <= 445

    _ = command("cut direct")
    expect 100 <= crossing_time("chat", 1) <= 105
    expect 3100 <= crossing_time("chat", 30_000) <= 3105
  })
}

test "streams stay whole while an operator cuts and repairs under them" {
  with_triangle(() => {
    calls = ["one", "two", "three"]
    for i, member in ["kaiyo", "kaiyo", "redwood"] { pair_up(member, calls[i]) }

    simulate(only: [], () => tasks.each_index(4, i => {
      if i < calls.size {
        bytes = letter_streams[i]
        post("{calls[i]} tokyo", bytes)
        expect receive_bytes("{calls[i]} oregon", bytes.size) == bytes
        return
      }

      for line in ["cut direct", "cut east", "repair east", "repair direct"] {
        post("operator", "{line}\n")
        wait(1ms * Sim.below(150))
      }
    }))
  })
}

test "a caller's last words arrive, though its partner writes to it after it has gone" {
  with_triangle(() => {
    pair_up("kaiyo", "chat")
    _ = command("cut direct")
    post("chat oregon", numbered_bytes(5000))
    wait(50ms)  // So the first of those bytes reach Tokyo while its goodbye is half way across.
    post("chat tokyo", "goodbye")
    close("chat tokyo")

    reply = write_bytes_until("chat oregon", "", 2s, _ => false)
    expect reply.bytes() == "goodbye" and reply.is_closed()
    wait(1s)
    expect not command("status").contains("pair")
  })
}
