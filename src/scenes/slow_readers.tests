// Callers who read late or not at all.
import server/scenarios { checkpoint, close, wait, write_bytes_until }
import ../main {
  build_backlog, command, crossing_time, fill_socket_exactly, last_words, pair_up, post, receive,
  receive_bytes, with_pacific, with_triangle,
}

with scenarios

test "a caller who stops reading holds up nobody else, and its partner's bytes wait for it" {
  with_triangle(() => {
    pair_up("kaiyo", "deaf")
    pair_up("kaiyo", "chat")
    bytes = build_backlog("deaf")
    close("deaf tokyo")

    expect crossing_time("chat", 1) <= 45
    wait(each(200s, 24h), jumps: 10)
    expect command("status").contains("call=deaf")
    expect last_words("deaf oregon").bytes == bytes
  })
}

// A blocking server doesn't read while its replies are held up.
test "a pair outlasts a cut or a flow that keeps a caller from reading" {
  with_pacific(() => {
    (start, time, end) = each(
      ("cut northern\ncut central", 90s, "repair northern"),
      ("cut northern\ncut central", 10m, "repair northern"),
      ("flow bulk redwood tokyo oregon 100Mbps", 90s, "stop bulk"),
    )
    pair_up("kaiyo", "job")
    requests = build_backlog("job")
    _ = command(start)
    wait(time, jumps: 10)

    _ = command(end)
    expect receive_bytes("job oregon", requests.size) == requests
    post("job oregon", "reply")
    expect receive("job tokyo") == "reply"
  })
}

type Hours = Int where 1 <= it <= 1000
type ShortBreak = Int where 1 <= it <= 14  // In minutes.
type Hitch = catch_up | pause(Hours) | crowding(Hours) | outage(ShortBreak)

// Oregon is behind through every hitch, and only reads when it catches up.
test "however long a caller goes without reading, its pair stays and it gets every byte" (
  hitches: [Hitch; 4],
) {
  with_triangle(() => {
    pair_up("kaiyo", "chat")
    _ = command("cut east")
    bytes = build_backlog("chat")
    for hitch in hitches {
      match hitch {
        :catch_up => {
          expect receive_bytes("chat oregon", bytes.size) == bytes
          _ = build_backlog("chat")
        }
        :pause(hours) => wait(1h * hours, jumps: 10)
        :crowding(hours) => {
          _ = command("flow bulk redwood tokyo oregon 1Mbps")
          wait(1h * hours, jumps: 10)
          _ = command("stop bulk")
        }
        :outage(minutes) => {
          _ = command("cut direct")
          wait(1m * minutes, jumps: 10)
          _ = command("repair direct")
        }
      }

      expect command("status").contains("call=chat")
    }

    close("chat tokyo")
    expect last_words("chat oregon").bytes == bytes
  })
}

// At 2 kbps a byte takes 4 ms to send, and at 1 kbps 8 ms.
const slow_cables = """
  load
  station tokyo
  station oregon
  segment near tokyo oregon 1km 2kbps kaiyo=1
  segment far tokyo oregon 2km 1kbps kaiyo=1
  end
  """

fn letters_received(connection: Str) -> Int {
  write_bytes_until(connection, "", 2s, _ => false).bytes().count(byte => byte.is_letter())
}

test "nothing crosses a cut segment while the partner isn't reading" {
  with_triangle(() => {
    pair_up("kaiyo", "chat")
    fill_socket_exactly("chat")
    _ = command("{slow_cables}\ncut near")

    // These take 8 s to send, and the segment is cut after 2 s.
    post("chat tokyo", "b".repeat(1000))
    wait(2s)
    _ = command("cut far")
    wait(20s)
    expect 250 <= letters_received("chat oregon") <= 300
  })
}

type SlowCable = near | far

// Each step cuts a cable if it's whole, and repairs it if it's cut.
test "just as much crosses as each moment's rate allows, whether or not the partner keeps up" (
  is_behind: Bool,
  steps: [SlowCable; 4],
) {
  with_triangle(() => {
    pair_up("kaiyo", "chat")
    if is_behind { fill_socket_exactly("chat") }
    _ = command("{slow_cables}\ncut near\ncut far")
    post("chat tokyo", "b".repeat(1400))

    var whole = Set<SlowCable>(), bits = 0
    for cable in steps {
      start = checkpoint().at
      is_repair = whole.add(cable)
      if not is_repair { whole.swap_remove(cable) }
      _ = command("{if is_repair { "repair" } else { "cut" }} {cable}")
      wait(1s)
      kbps = if whole.has(:near) { 2 } else if whole.has(:far) { 1 } else { 0 }
      bits += kbps * (checkpoint().at - start)
    }

    _ = command("cut near\ncut far")
    wait(20s)

    // In a scene, each of the five changes may reach the stream a millisecond off, which is 2 bits.
    expect (bits - 10) / 8 <= letters_received("chat oregon") <= (bits + 10) / 8
  })
}
