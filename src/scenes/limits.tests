// The most that the relay takes of lines, operators, owners and names, and just one more.
import server/scenarios { close, connect_to, wait }
import ../main {
  bad_name, command, control_port, last_words, lines_in, load, pair_up, post, sign_in, with_pacific,
  with_relay,
}

with scenarios

const too_long = "error that line is too long\n"

fn padded_cut(size: Int) -> Text { "cut northern #".pad_end(size, 'x') }

test "a command may have 8,192 bytes" {
  with_pacific(() => {
    expect command(padded_cut(8192)) == "ok\n"
    expect lines_in(command("status"), "segment")[0] == "segment northern capacity=100Mbps cut"
  })
}

test "a longer line ends the operator's connection and changes nothing, even in a map" {
  with_pacific(() => {
    before = command("status")
    lines = each(padded_cut(8193), "load\n{"x".repeat(9000)}\nend")
    post("operator", "{lines}\n")
    expect last_words("operator") == too_long

    close("operator")
    sign_in("operator")
    expect command("status") == before
  })
}

test "a 33rd operator is refused until one leaves, and callers are paired meanwhile" {
  with_pacific(() => {
    for number in 2..=32 { sign_in("operator {number}") }
    connect_to("one too many", control_port)
    expect last_words("one too many") == "error the relay is full\n"
    pair_up("kaiyo", "video")

    close("operator 2")
    wait(1s)
    sign_in("newcomer")
  })
}

fn map_with_owners(count: Int) -> Text {
  owners = List.filled_by(count, number => "member{number}=1").join(" ")
  "station a\nstation b\nsegment x a b 1km 1Mbps {owners}"
}

test "a segment may have 64 owners, and a name 64 letters" {
  with_relay(() => {
    expect load(map_with_owners(64)) == "ok stations=2 segments=1\n"
    expect load(map_with_owners(65)) == "error line 3: a segment has 1 to 64 owners\n"
    expect load("station {"a".repeat(64)}") == "ok stations=1 segments=0\n"
    expect load("station {"a".repeat(65)}") == bad_name.replace("error", "error line 1:")
  })
}
