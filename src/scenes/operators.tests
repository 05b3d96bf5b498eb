// Operators: who may sign in, and what becomes of a mistaken command.
import server/scenarios { connect_to, write_bytes }
import ../main {
  command, control_port, dial, lines_in, send, token, unknown_command, with_triangle,
}

with scenarios

test "only an operator's token opens the control port" {
  with_triangle(() => {
    connect_to("stranger", control_port)
    (greeting, error) = each(
      ("login guess", "error wrong token\n"),
      ("login {token("kaiyo")}", "error wrong token\n"),
      ("load", "error expected login TOKEN\n"),
      ("x".repeat(600), "error that line is too long\n"),
    )
    reply = write_bytes("stranger", "{greeting}\nload\nend\n", 1s)
    expect reply.bytes() == error.bytes
    expect reply.is_closed()
  })
}

// What someone might send who has a member's token, and has guessed most of an operator's.
table Attempt  | line: Text {
  no_token     | "login"
  member_login | "login {token("kaiyo")}"
  short_token  | "login {token("operator").trim_suffix("9")}"
  long_token   | "login {token("operator")}0"
  blank        | ""
  dial_tokyo   | "dial {token("kaiyo")} tokyo chat"
  dial_oregon  | "dial {token("kaiyo")} oregon chat"
  cut          | "cut direct"
  repair       | "repair east"
  load         | "load\nend"
  flow         | "flow new kaiyo tokyo oregon 1kbps"
  stop         | "stop old"
  drop         | "drop moana old"
  status       | "status"
}

type Visit = (Bool, [Attempt; 3])

test "nothing that's sent without an operator's token changes the map or shows it" (
  visits: [Visit; 6],
) {
  with_triangle(() => {
    _ = command("cut east")
    flows = lines_in(command("flow old moana tokyo hawaii 1kbps"), "flow")
    _ = dial("waiter", "moana", "hawaii", "old")
    for number, (is_on_control_port, attempts) in visits {
      name = "stranger {number}"
      if is_on_control_port { connect_to(name, control_port) }
      reply = send(name, attempts.map(attempt => "{attempt.line}\n").join(""))
      if is_on_control_port {
        expect reply.starts_with("error") and reply.lines().size == 1
      }

      expect not reply.contains("capacity=")
    }

    segments = lines_in(command("status"), "segment")
    expect segments.map(line => line.ends_with(" cut")) == [false, false, true]
    expect lines_in(command("status"), "flow") == flows
    expect lines_in(command("status"), "waiting").has("waiting member=moana call=old at=hawaii")
  })
}

test "a bad map gets one error, which names its first bad line" {
  with_triangle(() => {
    expect command("load\nstation a\n\nstation a\nnonsense\nend")
      == "error line 3: there's already a station a\n"
    expect command("load\nend") == "ok stations=0 segments=0\n"
  })
}

test "a mistaken or repeated command changes nothing" {
  with_triangle(() => {
    _ = command("cut east")
    before = command("status")
    expect command("cut atlantic") == "error there's no segment atlantic\n"
    expect command("cut") == unknown_command
    expect command("load\nstation\nend").starts_with("error line 1: expected station NAME")
    expect command("cut east\nrepair west") == "ok\nok\n"
    expect command("status") == before
  })
}
