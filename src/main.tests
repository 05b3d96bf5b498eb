// A scene runs the real main on a simulated network and clock. The scenes are in scenes/, by
// subject, and the helpers that they share are here, where main can be called.
import random
import tasks
import server/scenarios { checkpoint, connect_to, wait, write_bytes, write_bytes_until }
import ./samples { pacific_file }

with scenarios

// ## Starting the relay

pub const control_port = 9001

// The direct route takes 40 ms, and the one by Hawaii 100 ms. Only kaiyo may use both.
const triangle = """
  station tokyo
  station hawaii
  station oregon
  segment direct tokyo oregon 8000km 800kbps kaiyo=75 redwood=25
  segment west tokyo hawaii 12000km 400kbps kaiyo=50 moana=50
  segment east hawaii oregon 8000km 80kbps kaiyo=50 moana=50
  """

pub const pacific: Text = pacific_file.utf8_lossy()

pub fn token(owner: Str) -> Text { "{owner}-token-0123456789" }

const three_members: Text =
  "kaiyo:{token("kaiyo")},redwood:{token("redwood")},moana:{token("moana")}"

// Starts the relay with no map, and signs in the connection "operator".
pub fn with_relay(scenario: fn(), members: Str = three_members) {
  settings = [
    "--listen=127.0.0.1:8090",
    "--control=127.0.0.1:{control_port}",
    "MEMBERS={members}",
    "OPERATORS=olga:{token("operator")}",
  ]
  scenarios.run(main, settings: settings, () => {
    sign_in("operator")
    scenario()
  })
}

pub fn with_triangle(scenario: fn()) {
  with_relay(() => {
    expect load(triangle) == "ok stations=3 segments=3\n"
    scenario()
  })
}

pub fn with_pacific(scenario: fn()) {
  with_relay(() => {
    expect load(pacific) == "ok stations=5 segments=6\n"
    scenario()
  })
}

// ## Sending and receiving

// Sends text on the named connection, which stays open, and returns what arrives within a second.
pub fn send(connection: Str, text: Str) -> Text {
  write_bytes(connection, text, 1s).bytes().utf8_lossy()
}

// Sends without reading, or waiting for a reply.
pub fn post(connection: Str, bytes: [u8]) {
  _ = write_bytes_until(connection, bytes, 0s, _ => true)
}

pub fn receive(connection: Str) -> Text { send(connection, "") }

pub fn receive_bytes(connection: Str, count: Int, limit: Duration = 30s) -> List<u8> {
  write_bytes_until(connection, "", limit, reply => reply.bytes().size >= count).bytes()
}

// Returns all that arrives, and expects the connection to end after it.
pub fn last_words(connection: Str) -> Text {
  reply = write_bytes_until(connection, "", 2s, _ => false)
  expect reply.is_closed()
  reply.bytes().utf8_lossy()
}

pub fn is_closed(connection: Str) -> Bool { write_bytes(connection, "", 1s).is_closed() }

// ## Operators

pub fn sign_in(connection: Str) {
  connect_to(connection, control_port)
  expect send(connection, "login {token("operator")}\n") == "ok\n"
}

pub fn command(line: Str) -> Text { send("operator", "{line}\n") }

pub fn load(map: Str) -> Text { command("load\n{map}\nend") }

// Returns the lines that start with this word, such as `pair` or `waiting`.
pub fn lines_in(reply: Str, kind: Str) -> List<Text> {
  reply.lines().filter(line => line.starts_with("{kind} ")).map(line => Text(line))
}

// Returns the value of each field that has this name.
pub fn values_in(reply: Str, field: Str) -> List<Text> {
  reply.words().filter_map(word => Text(try word.strip_prefix("{field}=")))
}

// Returns the rest of each line that has this field, from the field's value on.
pub fn tails_in(reply: Str, field: Str) -> List<Text> {
  reply.lines().filter_map(line => Text(try line.cut_text(" {field}=").1))
}

// ## Callers

pub fn dial(connection: Str, member: Str, station: Str, call: Str = "chat") -> Text {
  send(connection, "dial {token(member)} {station} {call}\n")
}

// Pairs the connections "CALL FROM" and "CALL TO".
pub fn pair_up(member: Str, call: Str, from: Str = "tokyo", to: Str = "oregon") {
  expect dial("{call} {from}", member, from, call) == ""
  expect dial("{call} {to}", member, to, call) == "paired {from}\n"
  expect receive("{call} {from}") == "paired {to}\n"
}

// No stretch of these looks like another, so any that's moved shows.
pub fn numbered_bytes(count: Int, seed: Int = 0) -> List<u8> {
  var rng = random.new(seed)
  List.filled_by(count, _ => u8(rng.below(256)))
}

// A simulation's runs share a budget of steps, and a scene spends many on bytes that aren't text.
// These take 600 ms by way of Hawaii, so they still outlast a test's cuts and repairs.
pub const letter_streams: List<List<u8>> =
  List.filled_by(3, seed => numbered_bytes(3000, seed).map(byte => 'a' + byte % 26))

// Returns how many milliseconds it takes for this many bytes to get from Tokyo to Oregon.
pub fn crossing_time(call: Str, size: Int) -> Int {
  start = checkpoint().at
  (_, end) = tasks.all(
    () => post("{call} tokyo", numbered_bytes(size)),
    () => {
      expect receive_bytes("{call} oregon", size).size == size
      checkpoint().at
    },
  )

  end - start - 150  // A scene adds this much even to a reply that the relay sends at once.
}

// ## A caller who isn't reading

// Sends Oregon just what its socket holds. Nothing waits in the relay yet, but the next byte will.
// These bytes aren't letters, so a test can count the letters that it sends after them.
pub fn fill_socket_exactly(call: Str) {
  post("{call} tokyo", List.filled(64 << 10, u8('.')))
  wait(1s)
}

const backlog: List<u8> = numbered_bytes(120_000).map(byte => 'a' + byte % 26)

// Sends Oregon more than its socket holds, so that the rest waits in the relay. Returns the bytes.
pub fn build_backlog(call: Str) -> List<u8> {
  for chunk in backlog.chunks(40_000) {
    post("{call} tokyo", chunk)
    wait(1s)
  }

  backlog
}

// ## Lines that several tests expect

pub const video = "pair 1 member=kaiyo call=video from=tokyo to=oregon"

pub const bad_name = "error a name is 1 to 64 letters, digits, hyphens, underscores or dots\n"

pub const bad_want =
  "error a want is a whole number of kbps, Mbps, Gbps or Tbps, from 1kbps to 1000Tbps\n"

pub const dropped_line = "error an operator dropped this call\n"

pub const unknown_command = "error expected load, cut SEGMENT, repair SEGMENT,"
  + " flow NAME MEMBER FROM TO WANT, stop NAME, drop MEMBER CALL or status\n"

// ## Settings

test "the relay doesn't start with tokens that can't work" {
  members = each("kaiyo:{token("operator")}", "two words:{token("kaiyo")}")
  settings = ["MEMBERS={members}", "OPERATORS=olga:{token("operator")}"]
  scenarios.run(main, autostart: false, settings: settings, () => {
    result = scenarios.run_command("--listen=127.0.0.1:8090 --control=127.0.0.1:9001")
    expect result.exit_code == 2 and result.stderr.contains("MEMBERS")
  })
}
