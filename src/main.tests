// These tests run the real main on a simulated network and clock.
import random
import sim
import tasks
import server/scenarios {
  checkpoint, close, connect_to, send_sigterm, wait, write_bytes, write_bytes_until,
}
import ./samples { pacific_file }

with scenarios

// ## Starting the relay

pub const control_port = 9001

// The direct route takes 40 ms, and the one by Hawaii 100 ms. Only kaiyo may use both.
const triangle = """
  station tokyo
  station hawaii
  station oregon
  segment direct tokyo oregon 8000km 800kbps kaiyo=75 redwood=25
  segment west tokyo hawaii 12000km 400kbps kaiyo=50 moana=50
  segment east hawaii oregon 8000km 80kbps kaiyo=50 moana=50
  """

pub const pacific: Text = pacific_file.utf8_lossy()

pub fn token(owner: Str) -> Text { "{owner}-token-0123456789" }

// Starts the relay with no map, and signs in the connection "operator".
pub fn with_relay(scenario: fn()) {
  settings = [
    "--listen=127.0.0.1:8090",
    "--control=127.0.0.1:{control_port}",
    "MEMBERS=kaiyo:{token("kaiyo")},redwood:{token("redwood")},moana:{token("moana")}",
    "OPERATORS=olga:{token("operator")}",
  ]
  scenarios.run(main, settings: settings, () => {
    sign_in("operator")
    scenario()
  })
}

pub fn with_triangle(scenario: fn()) {
  with_relay(() => {
    expect load(triangle) == "ok stations=3 segments=3\n"
    scenario()
  })
}

pub fn with_pacific(scenario: fn()) {
  with_relay(() => {
    expect load(pacific) == "ok stations=5 segments=6\n"
    scenario()
  })
}

// ## Sending and receiving

// Sends text on the named connection, which stays open, and returns what arrives within a second.
pub fn send(connection: Str, text: Str) -> Text {
  write_bytes(connection, text, 1s).bytes().utf8_lossy()
}

// Sends without reading, or waiting for a reply.
pub fn post(connection: Str, bytes: [u8]) {
  _ = write_bytes_until(connection, bytes, 0s, _ => true)
}

pub fn receive(connection: Str) -> Text { send(connection, "") }

pub fn receive_bytes(connection: Str, count: Int, limit: Duration = 30s) -> List<u8> {
  write_bytes_until(connection, "", limit, reply => reply.bytes().size >= count).bytes()
}

// Returns all that arrives, and expects the connection to end after it.
pub fn last_words(connection: Str) -> Text {
  reply = write_bytes_until(connection, "", 2s, _ => false)
  expect reply.is_closed()
  reply.bytes().utf8_lossy()
}

pub fn is_closed(connection: Str) -> Bool { write_bytes(connection, "", 1s).is_closed() }

// ## Operators

pub fn sign_in(connection: Str) {
  connect_to(connection, control_port)
  expect send(connection, "login {token("operator")}\n") == "ok\n"
}

pub fn command(line: Str) -> Text { send("operator", "{line}\n") }

pub fn load(map: Str) -> Text { command("load\n{map}\nend") }

// Returns the lines that start with this word, such as `pair` or `waiting`.
pub fn lines_in(reply: Str, kind: Str) -> List<Text> {
  reply.lines().filter(line => line.starts_with("{kind} ")).map(line => Text(line))
}

// Returns the value of each field that has this name.
pub fn values_in(reply: Str, field: Str) -> List<Text> {
  reply.words().filter_map(word => Text(try word.strip_prefix("{field}=")))
}

// Returns the rest of each line that has this field, from the field's value on.
pub fn tails_in(reply: Str, field: Str) -> List<Text> {
  reply.lines().filter_map(line => Text(try line.cut_text(" {field}=").1))
}

// ## Callers

pub fn dial(connection: Str, member: Str, station: Str, call: Str = "chat") -> Text {
  send(connection, "dial {token(member)} {station} {call}\n")
}

// Pairs the connections "CALL FROM" and "CALL TO".
pub fn pair_up(member: Str, call: Str, from: Str = "tokyo", to: Str = "oregon") {
  expect dial("{call} {from}", member, from, call) == ""
  expect dial("{call} {to}", member, to, call) == "paired {from}\n"
  expect receive("{call} {from}") == "paired {to}\n"
}

// No stretch of these looks like another, so any that's moved shows.
pub fn numbered_bytes(count: Int, seed: Int = 0) -> List<u8> {
  var rng = random.new(seed)
  List.filled_by(count, _ => u8(rng.below(256)))
}

// A simulation's runs share a budget of steps, and a scene spends many on bytes that aren't text.
// These take 600 ms by way of Hawaii, so they still outlast a test's cuts and repairs.
pub const letter_streams: List<List<u8>> =
  List.filled_by(3, seed => numbered_bytes(3000, seed).map(byte => 'a' + byte % 26))

// Returns how many milliseconds it takes for this many bytes to get from Tokyo to Oregon.
pub fn crossing_time(call: Str, size: Int) -> Int {
  start = checkpoint().at
  (_, end) = tasks.all(
    () => post("{call} tokyo", numbered_bytes(size)),
    () => {
      expect receive_bytes("{call} oregon", size).size == size
      checkpoint().at
    },
  )

  end - start - 150  // A scene adds this much even to a reply that the relay sends at once.
}

// ## A caller who isn't reading

// Sends Oregon just what its socket holds. Nothing waits in the relay yet, but the next byte will.
// These bytes aren't letters, so a test can count the letters that it sends after them.
pub fn fill_socket_exactly(call: Str) {
  post("{call} tokyo", List.filled(64 << 10, u8('.')))
  wait(1s)
}

const backlog: List<u8> = numbered_bytes(120_000).map(byte => 'a' + byte % 26)

// Sends Oregon more than its socket holds, so that the rest waits in the relay. Returns the bytes.
pub fn build_backlog(call: Str) -> List<u8> {
  for chunk in backlog.chunks(40_000) {
    post("{call} tokyo", chunk)
    wait(1s)
  }

  backlog
}

// ## Lines that several tests expect

pub const video = "pair 1 member=kaiyo call=video from=tokyo to=oregon"

pub const bad_name = "error a name is 1 to 64 letters, digits, hyphens, underscores or dots\n"

pub const bad_want =
  "error a want is a whole number of kbps, Mbps, Gbps or Tbps, from 1kbps to 1000Tbps\n"

pub const dropped_line = "error an operator dropped this call\n"

pub const unknown_command = "error expected load, cut SEGMENT, repair SEGMENT,"
  + " flow NAME MEMBER FROM TO WANT, stop NAME, drop MEMBER CALL or status\n"

// ## Dropping a call

test "a drop tells the call's waiting callers, and leaves other members and calls waiting" {
  with_pacific(() => {
    _ = dial("first", "moana", "guam", "feed")
    _ = dial("other member", "kaiyo", "guam", "feed")
    _ = dial("other call", "moana", "guam", "Feed")
    _ = dial("last", "moana", "guam", "feed 2Mbps")

    expect command("drop moana feed") == "ok pairs=0 waiting=2\n"
    expect last_words("first") == dropped_line and last_words("last") == dropped_line
    expect lines_in(command("status"), "waiting")
      == ["waiting member=kaiyo call=feed at=guam", "waiting member=moana call=Feed at=guam"]
  })
}

test "a drop gives a pair's rate to the others, and puts no words in its streams" {
  with_pacific(() => {
    pair_up("kaiyo", "video")
    pair_up("moana", "feed", from: "guam", to: "hawaii")
    expect tails_in(command("cut northern"), "rate")
      == ["10Mbps limit=central", "30Mbps limit=central"]

    expect command("drop moana feed").lines() == [
      "{video} route=mariana,central,aloha delay=65.5ms rate=40Mbps limit=central",
      "ok pairs=1 waiting=0",
    ]
    expect last_words("feed guam") == "" and last_words("feed hawaii") == ""
  })
}

test "a drop clears a pair whose callers both closed while it was stranded" {
  with_pacific(() => {
    pair_up("redwood", "old")
    _ = command("cut northern\ncut coral")
    close("old tokyo")
    close("old oregon")
    wait(1s)
    expect lines_in(command("status"), "pair")
      == ["pair 1 member=redwood call=old from=tokyo to=oregon stranded"]

    expect command("drop redwood old") == "ok pairs=1 waiting=0\n"
    expect command("repair northern") == "ok\n"
  })
}

test "a drop leaves a flow and another member's stream that have the call's name" {
  with_pacific(() => {
    pair_up("kaiyo", "feed")
    _ = command("flow feed moana guam hawaii 2Mbps")
    _ = dial("waiter", "moana", "sydney", "feed")
    flow =
      "flow feed member=moana from=guam to=hawaii want=2Mbps route=central delay=31ms rate=2Mbps"
    bytes = numbered_bytes(3000)

    post("feed tokyo", bytes[..1000])
    expect command("drop moana feed").lines() == [
      "pair 1 member=kaiyo call=feed from=tokyo to=oregon"
        + " route=northern delay=40ms rate=100Mbps limit=northern",
      flow,
      "ok pairs=0 waiting=1",
    ]
    post("feed tokyo", bytes[1000..2000])
    expect command("drop moana feed") == "error there's no call feed for moana\n"
    post("feed tokyo", bytes[2000..])

    expect lines_in(command("status"), "flow") == [flow]
    expect receive_bytes("feed oregon", bytes.size) == bytes
  })
}

test "a dropped call can be dialed again at once, and finds none of its old callers" {
  with_pacific(() => {
    _ = dial("dropped", "moana", "guam", "feed")
    expect command("drop moana feed") == "ok pairs=0 waiting=1\n"
    expect dial("second", "moana", "hawaii", "feed") == ""
    expect lines_in(command("status"), "waiting") == ["waiting member=moana call=feed at=hawaii"]
    expect dial("third", "moana", "sydney", "feed") == "paired hawaii\n"
  })
}

test "a refused drop changes nothing" {
  with_pacific(() => {
    _ = dial("waiter", "moana", "guam", "feed")
    expect command("drop tui feed") == "error there's no call feed for tui\n"
    for line in ["drop moana fe!d", "drop mo!na feed"] { expect command(line) == bad_name }

    expect command("drop moana") == unknown_command
    connect_to("stranger", control_port)
    expect send("stranger", "drop moana feed\n") == "error expected login TOKEN\n"

    expect lines_in(command("status"), "waiting") == ["waiting member=moana call=feed at=guam"]
    expect receive("waiter") == "" and not is_closed("waiter")
  })
}

test "a caller whose partner dials just as it's dropped is either told so or paired, never both" {
  with_triangle(() => {
    _ = dial("waiter", "kaiyo", "tokyo")
    _ = send("partner", "dial {token("kaiyo")} oregon chat")
    (heard, reply, _) = simulate(only: [], () => {
      tasks.all(
        () => last_words("waiter"),
        () => command("drop kaiyo chat"),
        () => post("partner", "\n"),
      )
    })

    if heard == dropped_line {
      expect reply == "ok pairs=0 waiting=1\n"
      expect receive("partner") == ""
      expect lines_in(command("status"), "waiting") == ["waiting member=kaiyo call=chat at=oregon"]
    } else {
      // A reset discards what hasn't been taken, which may be the greeting.
      expect reply == "ok pairs=1 waiting=0\n"
      expect heard is "paired oregon\n" | ""
      expect last_words("partner") is "paired tokyo\n" | ""
    }
  })
}

test "of operators who drop a call at once, one drops it all, and another stream stays whole" {
  with_triangle(() => {
    pair_up("kaiyo", "old")
    pair_up("kaiyo", "chat")
    _ = dial("waiter", "kaiyo", "hawaii", "old")
    _ = command("cut direct")
    sign_in("second operator")
    post("old tokyo", letter_streams[1])
    post("chat tokyo", letter_streams[0])

    replies = simulate(only: [], () => {
      tasks.map_index(2, i => send(["operator", "second operator"][i], "drop kaiyo old\n"))
    })

    expect replies.filter_map(reply => Text(try reply.lines().last())).sorted()
      == ["error there's no call old for kaiyo", "ok pairs=1 waiting=1"]
    expect last_words("waiter") == dropped_line
    expect letter_streams[1].starts_with(last_words("old oregon"))
    expect receive_bytes("chat oregon", letter_streams[0].size) == letter_streams[0]
  })
}

test "a waiting caller is told of whichever came first, a drop or a map without its station" {
  with_triangle(() => {
    _ = dial("waiter", "kaiyo", "tokyo")
    (commands, line) = each(
      ("drop kaiyo chat\nload\nend", dropped_line),
      ("load\nend\ndrop kaiyo chat", "error the map no longer has tokyo\n"),
    )
    _ = command(commands)
    expect last_words("waiter") == line
  })
}

// ## Starting and stopping

test "the relay doesn't start with tokens that can't work" {
  members = each("kaiyo:{token("operator")}", "two words:{token("kaiyo")}")
  settings = ["MEMBERS={members}", "OPERATORS=olga:{token("operator")}"]
  scenarios.run(main, autostart: false, settings: settings, () => {
    result = scenarios.run_command("--listen=127.0.0.1:8090 --control=127.0.0.1:9001")
    expect result.exit_code == 2 and result.stderr.contains("MEMBERS")
  })
}

test "a shutdown doesn't wait for operators or callers" {
  with_triangle(() => {
    pair_up("kaiyo", "chat")
    _ = dial("waiter", "kaiyo", "hawaii")
    since = checkpoint()
    send_sigterm()
    expect since.exit_codes() == [0]
    expect checkpoint().at - since.at < 1000
  })
}

test "a shutdown is explained to a waiting caller, and to nobody else" {
  with_triangle(() => {
    pair_up("kaiyo", "chat")
    _ = dial("waiter", "kaiyo", "hawaii")
    post("waiter", each("", "request"))
    send_sigterm()
    expect last_words("waiter") == "error the relay is shutting down\n"
    for connection in ["chat tokyo", "chat oregon", "operator"] {
      expect last_words(connection) == ""
    }
  })
}

test "a caller whose partner dials just as the relay shuts down gets one line" {
  with_triangle(() => {
    _ = dial("waiter", "kaiyo", "tokyo")
    _ = send("partner", "dial {token("kaiyo")} oregon chat")

    // The waiter reads meanwhile, since a reset discards what it hasn't taken.
    (heard, _, _) = simulate(only: [], () => {
      tasks.all(() => last_words("waiter"), () => post("partner", "\n"), send_sigterm)
    })

    // Which it is depends on whether the signal or the dial came first.
    expect heard is "error the relay is shutting down\n" | "paired oregon\n"
  })
}

// Work takes no time in a scene, so this looks at the order.
test "a shutdown tells the waiting callers before it spends its time on ending pairs" {
  with_triangle(() => {
    pair_up("kaiyo", "chat")
    _ = dial("waiter", "kaiyo", "hawaii")
    wait(each(0ms, 150ms, 300ms))
    (told_at, reset_at, _) =
      tasks.all(() => time_of_end("waiter"), () => time_of_end("chat tokyo"), send_sigterm)
    expect told_at < reset_at
  })
}

fn time_of_end(connection: Str) -> Int {
  _ = last_words(connection)
  checkpoint().at
}
