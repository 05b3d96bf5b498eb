// Callers who say how much they want.
import server/scenarios
import ../main {
  bad_want, command, crossing_time, dial, lines_in, pair_up, receive, video, with_pacific,
  with_triangle,
}

with scenarios

test "a pair gets the lesser of its callers' wants, and leaves the rest to others" {
  with_pacific(() => {
    (first, second) = each(("5Mbps", "2Mbps"), ("2Mbps", "5Mbps"), ("2Mbps", ""), ("", "2Mbps"))
    pair_up("kaiyo", "video")
    _ = command("cut northern")
    expect dial("guam", "moana", "guam", "feed {first}") == ""
    shown = if first.is_empty() { "" } else { " want={first}" }
    expect command("status").ends_with("\nwaiting member=moana call=feed at=guam{shown}\nok\n")

    expect dial("hawaii", "moana", "hawaii", "feed {second}") == "paired guam\n"
    feed = "pair 2 member=moana call=feed from=guam to=hawaii want=2Mbps"
    expect lines_in(command("status"), "pair") == [
      "{video} route=mariana,central,aloha delay=65.5ms rate=38Mbps limit=central",
      "{feed} route=central delay=31ms rate=2Mbps",
    ]
    expect lines_in(command("cut central\ncut coral"), "pair").last() == "{feed} stranded"
  })
}

test "a pair's bytes cross no faster than it wants" {
  with_triangle(() => {
    _ = dial("chat tokyo", "kaiyo", "tokyo", "chat")
    expect dial("chat oregon", "kaiyo", "oregon", "chat 80kbps") == "paired tokyo\n"
    expect receive("chat tokyo") == "paired oregon\n"
    expect 3040 <= crossing_time("chat", 30_000) <= 3045
  })
}

test "a dial with a bad want is refused, and neither waits nor takes a partner" {
  with_pacific(() => {
    _ = dial("waiter", "kaiyo", "tokyo")
    before = command("status")
    want = each("0kbps", "5", "2.5Mbps", "1001Tbps")
    expect dial("caller", "kaiyo", "oregon", "chat {want}") == bad_want
    expect command("status") == before
  })
}
