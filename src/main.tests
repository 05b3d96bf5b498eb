// These tests run the real main on a simulated network and clock.
import server/scenarios { checkpoint, connect_to, send_sigterm, write_bytes }

with scenarios

const control_port = 8090

// The direct route takes 40 ms, and the one by Hawaii 100 ms. Only kaiyo may use both.
const pacific = """
  load
  station tokyo
  station hawaii
  station oregon
  segment direct tokyo oregon 8000km 800kbps kaiyo=75 redwood=25
  segment west tokyo hawaii 12000km 400kbps kaiyo=50 moana=50
  segment east hawaii oregon 8000km 80kbps kaiyo=50 moana=50
  end
  """

// Starts the relay, and has the connection "operator" sign in and load the map.
fn with_relay(scenario: fn()) {
  settings = ["--control", "127.0.0.1:{control_port}", "OPERATORS=olga:operator-token-0123456789"]
  scenarios.run(main, settings: settings, () => {
    connect_to("operator", control_port)
    expect command("login operator-token-0123456789") == "ok\n"
    expect command(pacific) == "ok stations=3 segments=3\n"
    scenario()
  })
}

// Sends text on the named connection, which stays open, and returns what arrives within a second.
fn send(connection: Str, text: Str) -> Text {
  write_bytes(connection, text, 1s).bytes().utf8_lossy()
}

fn command(line: Str) -> Text { send("operator", "{line}\n") }

test "only an operator's token opens the control port" {
  with_relay(() => {
    connect_to("stranger", control_port)
    (greeting, error) = each(
      ("login guess", "error wrong token\n"),
      ("load", "error expected login TOKEN\n"),
      ("x".repeat(600), "error that line is too long\n"),
    )
    reply = write_bytes("stranger", "{greeting}\nload\nend\n", 1s)
    expect reply.bytes() == error.bytes
    expect reply.is_closed()
  })
}

test "a bad map gets one error, which names its first bad line" {
  with_relay(() => {
    expect command("load\nstation a\n\nstation a\nnonsense\nend")
      == "error line 3: there's already a station a\n"
    expect command("load\nend") == "ok stations=0 segments=0\n"
  })
}

test "a shutdown doesn't wait for an idle operator" {
  with_relay(() => {
    since = checkpoint()
    send_sigterm()
    expect since.exit_codes() == [0]
    expect checkpoint().at - since.at < 1000
  })
}
