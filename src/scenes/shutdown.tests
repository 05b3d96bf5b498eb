// What callers and operators are told when the relay stops.
import tasks
import server/scenarios { checkpoint, send_sigterm, wait }
import ../main { dial, last_words, pair_up, post, send, token, with_triangle }

with scenarios

test "a shutdown doesn't wait for operators or callers" {
  with_triangle(() => {
    pair_up("kaiyo", "chat")
    _ = dial("waiter", "kaiyo", "hawaii")
    since = checkpoint()
    send_sigterm()
    expect since.exit_codes() == [0]
    expect checkpoint().at - since.at < 1000
  })
}

test "a shutdown is explained to a waiting caller, and to nobody else" {
  with_triangle(() => {
    pair_up("kaiyo", "chat")
    _ = dial("waiter", "kaiyo", "hawaii")
    post("waiter", each("", "request"))
    send_sigterm()
    expect last_words("waiter") == "error the relay is shutting down\n"
    for connection in ["chat tokyo", "chat oregon", "operator"] {
      expect last_words(connection) == ""
    }
  })
}

test "a caller whose partner dials just as the relay shuts down gets one line" {
  with_triangle(() => {
    _ = dial("waiter", "kaiyo", "tokyo")
    _ = send("partner", "dial {token("kaiyo")} oregon chat")

    // The waiter reads meanwhile, since a reset discards what it hasn't taken.
    (heard, _, _) = simulate(only: [], () => {
      tasks.all(() => last_words("waiter"), () => post("partner", "\n"), send_sigterm)
    })

    // Which it is depends on whether the signal or the dial came first.
    expect heard is "error the relay is shutting down\n" | "paired oregon\n"
  })
}

fn time_of_end(connection: Str) -> Int {
  _ = last_words(connection)
  checkpoint().at
}

// Work takes no time in a scene, so this looks at the order.
test "a shutdown tells the waiting callers before it spends its time on ending pairs" {
  with_triangle(() => {
    pair_up("kaiyo", "chat")
    _ = dial("waiter", "kaiyo", "hawaii")
    wait(each(0ms, 150ms, 300ms))
    (told_at, reset_at, _) =
      tasks.all(() => time_of_end("waiter"), () => time_of_end("chat tokyo"), send_sigterm)
    expect told_at < reset_at
  })
}
