// Which callers are paired, and which are refused or sent away.
import tasks
import server/scenarios { close, wait, write_bytes, write_bytes_until }
import ../main {
  bad_name, bad_want, command, dial, dropped_line, is_closed, last_words, lines_in, load, pacific,
  pair_up, post, receive, receive_bytes, send, token, with_pacific, with_relay, with_triangle,
}

with scenarios

test "a caller is paired with its own member's longest waiting caller at another station" {
  with_triangle(() => {
    expect dial("other member", "redwood", "oregon") == ""
    expect dial("other call", "kaiyo", "oregon", "mail") == ""
    expect dial("first", "kaiyo", "tokyo") == ""
    expect dial("second", "kaiyo", "tokyo") == ""

    expect dial("third", "kaiyo", "oregon") == "paired tokyo\n"
    expect receive("first") == "paired oregon\n"
    expect dial("fourth", "kaiyo", "hawaii") == "paired tokyo\n"
    expect receive("second") == "paired hawaii\n"
    expect receive("other member") == "" and receive("other call") == ""
  })
}

test "of callers who dial at once, only one gets the waiting partner" {
  with_triangle(() => {
    _ = dial("waiter", "kaiyo", "tokyo")
    replies =
      simulate(only: [], () => tasks.map_index(3, i => dial("rival {i}", "kaiyo", "oregon")))
    expect replies.sorted() == ["", "", "paired tokyo\n"]
    expect receive("waiter") == "paired oregon\n"
  })
}

test "members who dial the same call at once each hear only their own caller" {
  with_triangle(() => {
    members = ["kaiyo", "redwood", "moana"]
    stations = ["tokyo", "oregon"]
    simulate(only: [], () => tasks.each_index(6, i => {
      (member, station, far_station) = (members[i / 2], stations[i % 2], stations[1 - i % 2])
      post("{member} {station}", "dial {token(member)} {station} chat\n{member} in {station}")
      expected = "paired {far_station}\n{member} in {far_station}"
      expect receive_bytes("{member} {station}", expected.size) == expected.bytes
    }))
  })
}

type Member = kaiyo | redwood | moana
type Station = tokyo | oregon
type Call = chat | mail
type Position = Int where 0 <= it <= 3
type CallerStep = dial(Member, Station, Call) | give_up(Position) | drop(Member, Call)

// Each caller says who it is as it dials, so a stream that went to the wrong caller would show.
test "callers are paired as a plain list of those waiting says" (steps: [CallerStep; 18]) {
  with_triangle(() => {
    var waiting = List<(Text, Member, Station, Call)>(), pairs = List<(Text, Member, Text, Call)>()
    for number, step in steps {
      match step {
        :dial(member, station, call) => {
          name = "caller {number}"
          reply = send(name, "dial {token(member.name)} {station} {call}\n{name}")
          position = waiting.find_where(((_, its_member, its_station, its_call)) => {
            its_member == member and its_call == call and its_station != station
          })

          if position is some(found) {
            (partner, _, far_station, _) = waiting.remove(found)
            expect reply + receive(name) == "paired {far_station}\n{partner}"
            expect receive(partner) == "paired {station}\n{name}"
            pairs.push((partner, member, name, call))
          } else {
            expect reply == ""
            waiting.push((name, member, station, call))
          }
        }
        :give_up(position) => if position < waiting.size {
          (name, _, _, _) = waiting.remove(position)
          expect receive(name) == ""
          close(name)
          wait(1s)
        }
        :drop(member, call) => {
          waiters = waiting.filter(each => each.1 == member and each.3 == call)
          ended = pairs.filter(each => each.1 == member and each.3 == call)
          waiting.retain(each => not waiters.has(each))
          pairs.retain(each => not ended.has(each))

          reply = command("drop {member} {call}")
          if waiters.is_empty() and ended.is_empty() {
            expect reply == "error there's no call {call} for {member}\n"
          } else {
            expect reply.lines()[pairs.size..] == ["ok pairs={ended.size} waiting={waiters.size}"]
          }

          for (name, _, _, _) in waiters { expect last_words(name) == dropped_line }
          for (one, _, other, _) in ended { expect last_words(one) + last_words(other) == "" }
        }
      }
    }

    for (one, _, other, _) in pairs {
      post(one, "still here")
      expect receive(other) == "still here"
    }

    for (name, _, _, _) in waiting { expect receive(name) == "" }
    expect lines_in(command("status"), "waiting")
      == waiting.map(((_, member, at, call)) => "waiting member={member} call={call} at={at}")
  })
}

test "a caller who hung up isn't paired" {
  with_triangle(() => {
    _ = dial("gone", "kaiyo", "tokyo")
    close("gone")
    wait(1s)
    expect dial("late", "kaiyo", "oregon") == ""
  })
}

test "a bad dial is refused" {
  expected_dial = "error expected dial TOKEN STATION CALL [WANT]\n"
  with_triangle(() => {
    (greeting, error) = each(
      ("dial guess tokyo chat", "error wrong token\n"),
      ("dial {token("operator")} tokyo chat", "error wrong token\n"),
      ("dial {token("kaiyo")} atlantis chat", "error there's no station atlantis\n"),
      ("dial {token("kaiyo")} tokyo a=b", bad_name),
      ("dial guess tokyo chat 5", "error wrong token\n"),
      ("dial {token("kaiyo")} tokyo chat 1Mbps 1Mbps", expected_dial),
      ("cut direct", expected_dial),
    )
    reply = write_bytes("caller", "{greeting}\n", 1s)
    expect reply.bytes() == error.bytes
    expect reply.is_closed()
  })
}

test "a new map drops only the callers whose stations it lacks, and their partners" {
  with_triangle(() => {
    pair_up("kaiyo", "stays")
    pair_up("kaiyo", "goes", to: "hawaii")
    _ = dial("waiter", "kaiyo", "hawaii")
    _ = command("load\nstation oregon\nstation tokyo\nend")

    expect receive("waiter") == "error the map no longer has hawaii\n"
    expect is_closed("goes tokyo") and is_closed("goes hawaii")
    expect not is_closed("stays tokyo") and not is_closed("stays oregon")
  })
}

test "a caller who is paired just as its station is dropped gets no error in its stream" {
  with_triangle(() => {
    _ = dial("waiter", "kaiyo", "tokyo")
    _ = send("partner", "dial {token("kaiyo")} oregon chat")
    simulate(only: [], () => {
      _ = tasks.all(() => post("partner", "\n"), () => post("operator", "load\nend\n"))
    })

    // Which it is depends on whether the load or the dial came first.
    heard = write_bytes_until("waiter", "", 2s, _ => false).bytes().utf8_lossy()
    expect heard is "error the map no longer has tokyo\n" | "paired oregon\n" | ""
  })
}

test "of several mistakes in a dial, a bad name is reported, then a bad want, then the station" {
  with_pacific(() => {
    (ending, error) = each(
      ("mars a! 5", bad_name),
      ("mars a 5", bad_want),
      ("mars a 1Mbps", "error there's no station mars\n"),
    )
    post("caller", "dial {token("kaiyo")} {ending}\n")
    expect last_words("caller") == error
  })
}

test "callers with different tokens of one member are paired" {
  with_relay(members: "kaiyo:{token("first")},kaiyo:{token("second")}", scenario: () => {
    _ = load(pacific)
    expect send("tokyo", "dial {token("first")} tokyo c\n") == ""
    expect send("oregon", "dial {token("second")} oregon c\n") == "paired tokyo\n"
    expect receive("tokyo") == "paired oregon\n"
    expect lines_in(command("status"), "pair") == [
      "pair 1 member=kaiyo call=c from=tokyo to=oregon"
        + " route=northern delay=40ms rate=100Mbps limit=northern",
    ]
  })
}
