// An operator's drop of a call.
import tasks
import server/scenarios { close, connect_to, wait }
import ../main {
  bad_name, command, control_port, dial, dropped_line, is_closed, last_words, letter_streams,
  lines_in, numbered_bytes, pair_up, post, receive, receive_bytes, send, sign_in, tails_in, token,
  unknown_command, video, with_pacific, with_triangle,
}

with scenarios

test "a drop tells the call's waiting callers, and leaves other members and calls waiting" {
  with_pacific(() => {
    _ = dial("first", "moana", "guam", "feed")
    _ = dial("other member", "kaiyo", "guam", "feed")
    _ = dial("other call", "moana", "guam", "Feed")
    _ = dial("last", "moana", "guam", "feed 2Mbps")

    expect command("drop moana feed") == "ok pairs=0 waiting=2\n"
    expect last_words("first") == dropped_line and last_words("last") == dropped_line
    expect lines_in(command("status"), "waiting")
      == ["waiting member=kaiyo call=feed at=guam", "waiting member=moana call=Feed at=guam"]
  })
}

test "a drop gives a pair's rate to the others, and puts no words in its streams" {
  with_pacific(() => {
    pair_up("kaiyo", "video")
    pair_up("moana", "feed", from: "guam", to: "hawaii")
    expect tails_in(command("cut northern"), "rate")
      == ["10Mbps limit=central", "30Mbps limit=central"]

    expect command("drop moana feed").lines() == [
      "{video} route=mariana,central,aloha delay=65.5ms rate=40Mbps limit=central",
      "ok pairs=1 waiting=0",
    ]
    expect last_words("feed guam") == "" and last_words("feed hawaii") == ""
  })
}

test "a drop clears a pair whose callers both closed while it was stranded" {
  with_pacific(() => {
    pair_up("redwood", "old")
    _ = command("cut northern\ncut coral")
    close("old tokyo")
    close("old oregon")
    wait(1s)
    expect lines_in(command("status"), "pair")
      == ["pair 1 member=redwood call=old from=tokyo to=oregon stranded"]

    expect command("drop redwood old") == "ok pairs=1 waiting=0\n"
    expect command("repair northern") == "ok\n"
  })
}

test "a drop leaves a flow and another member's stream that have the call's name" {
  with_pacific(() => {
    pair_up("kaiyo", "feed")
    _ = command("flow feed moana guam hawaii 2Mbps")
    _ = dial("waiter", "moana", "sydney", "feed")
    flow =
      "flow feed member=moana from=guam to=hawaii want=2Mbps route=central delay=31ms rate=2Mbps"
    bytes = numbered_bytes(3000)

    post("feed tokyo", bytes[..1000])
    expect command("drop moana feed").lines() == [
      "pair 1 member=kaiyo call=feed from=tokyo to=oregon"
        + " route=northern delay=40ms rate=100Mbps limit=northern",
      flow,
      "ok pairs=0 waiting=1",
    ]
    post("feed tokyo", bytes[1000..2000])
    expect command("drop moana feed") == "error there's no call feed for moana\n"
    post("feed tokyo", bytes[2000..])

    expect lines_in(command("status"), "flow") == [flow]
    expect receive_bytes("feed oregon", bytes.size) == bytes
  })
}

test "a dropped call can be dialed again at once, and finds none of its old callers" {
  with_pacific(() => {
    _ = dial("dropped", "moana", "guam", "feed")
    expect command("drop moana feed") == "ok pairs=0 waiting=1\n"
    expect dial("second", "moana", "hawaii", "feed") == ""
    expect lines_in(command("status"), "waiting") == ["waiting member=moana call=feed at=hawaii"]
    expect dial("third", "moana", "sydney", "feed") == "paired hawaii\n"
  })
}

test "a refused drop changes nothing" {
  with_pacific(() => {
    _ = dial("waiter", "moana", "guam", "feed")
    expect command("drop tui feed") == "error there's no call feed for tui\n"
    for line in ["drop moana fe!d", "drop mo!na feed"] { expect command(line) == bad_name }

    expect command("drop moana") == unknown_command
    connect_to("stranger", control_port)
    expect send("stranger", "drop moana feed\n") == "error expected login TOKEN\n"

    expect lines_in(command("status"), "waiting") == ["waiting member=moana call=feed at=guam"]
    expect receive("waiter") == "" and not is_closed("waiter")
  })
}

test "a caller whose partner dials just as it's dropped is either told so or paired, never both" {
  with_triangle(() => {
    _ = dial("waiter", "kaiyo", "tokyo")
    _ = send("partner", "dial {token("kaiyo")} oregon chat")
    (heard, reply, _) = simulate(only: [], () => {
      tasks.all(
        () => last_words("waiter"),
        () => command("drop kaiyo chat"),
        () => post("partner", "\n"),
      )
    })

    if heard == dropped_line {
      expect reply == "ok pairs=0 waiting=1\n"
      expect receive("partner") == ""
      expect lines_in(command("status"), "waiting") == ["waiting member=kaiyo call=chat at=oregon"]
    } else {
      // A reset discards what hasn't been taken, which may be the greeting.
      expect reply == "ok pairs=1 waiting=0\n"
      expect heard is "paired oregon\n" | ""
      expect last_words("partner") is "paired tokyo\n" | ""
    }
  })
}

test "of operators who drop a call at once, one drops it all, and another stream stays whole" {
  with_triangle(() => {
    pair_up("kaiyo", "old")
    pair_up("kaiyo", "chat")
    _ = dial("waiter", "kaiyo", "hawaii", "old")
    _ = command("cut direct")
    sign_in("second operator")
    post("old tokyo", letter_streams[1])
    post("chat tokyo", letter_streams[0])

    replies = simulate(only: [], () => {
      tasks.map_index(2, i => send(["operator", "second operator"][i], "drop kaiyo old\n"))
    })

    expect replies.filter_map(reply => Text(try reply.lines().last())).sorted()
      == ["error there's no call old for kaiyo", "ok pairs=1 waiting=1"]
    expect last_words("waiter") == dropped_line
    expect letter_streams[1].starts_with(last_words("old oregon"))
    expect receive_bytes("chat oregon", letter_streams[0].size) == letter_streams[0]
  })
}

test "a waiting caller is told of whichever came first, a drop or a map without its station" {
  with_triangle(() => {
    _ = dial("waiter", "kaiyo", "tokyo")
    (commands, line) = each(
      ("drop kaiyo chat\nload\nend", dropped_line),
      ("load\nend\ndrop kaiyo chat", "error the map no longer has tokyo\n"),
    )
    _ = command(commands)
    expect last_words("waiter") == line
  })
}
