// A caller's connection: it dials in, waits for a partner, and then carries a raw stream.
import net
import shared_state
import tasks
import server/config
import server/listener
import ./carry
import ./exchange { CallerId, Dial, Exchange, Partner, Shared, Stream, WaitResult, changed }
import ./lane
import ./map_text { parse_name, parse_want }
import ./operator
import ./session

const max_places = 1000

// There are more connections than places, so that those who haven't dialed yet, or were refused,
// don't keep a member from its own. `place_count` allows for the memory of the lanes.
pub const options: listener.Options = listener.Options {
  max_connections: 2 * max_places,
  files_per_connection: 0,
  memory_per_connection: 256 << 10,
  shutdown_timeout: 4s,
}

// How many callers this machine has room for. Each needs a lane and a connection, or the listener
// would turn a member away from its kept places.
pub fn place_count() -> Size {
  with_lanes = listener.Options { ..options, memory_per_connection: lane.max_memory }
  connections = options.effective_max_connections()

  // The operators' port gets its connections first, up to half of those that fit.
  for_callers = max(connections - operator.max_operators, connections / 2)
  min(max_places, min(with_lanes.effective_max_connections(), for_callers))
}

const max_reset_wait = 60s  // For a caller who takes none of what was written to it.
const backlog_poll_time = 50ms
const discard_size = 1 << 20
const waiters_head_start = 50ms
const closed_line = "error you closed before a partner came\n"
const shutdown_line = "error the relay is shutting down\n"

// However the connection ends, even in a panic, its place and its pair's rate are given up.
unique type Place { id: CallerId } cleanup leave(id)

fn join(dial: Dial, socket: net.ConnId) -> CallerId {
  shared_state.change(Shared, (state, tx) => state.join(edit tx, dial, socket))
}

fn stop_waiting(id: CallerId) -> WaitResult {
  shared_state.change(Shared, (state, _) => state.stop_waiting(id))
}

fn leave(id: CallerId) {
  shared_state.change(Shared, (state, tx) => state.leave(edit tx, id))
}

pub fn handle_connection(edit connection: listener.Connection, tokens: config.Tokens) {
  // A caller joins with its own socket, as the member whose token it sent.
  claim before Exchange.join(_, _, dial, socket) {
    socket == (old connection).socket and any session.sign_in(_, _, list) returned some(member) {
      identical(list, tokens) and dial.member == member
    }
  }

  // Its bytes are carried only to the partner that the exchange gave it.
  claim before carry.carry(_, _, partner) {
    any Exchange.join returned id {
      any Exchange.stop_waiting(_, asked) returned :paired(found) {
        asked == id and found == partner
      }
    }
  }

  // A caller who has joined is only sent an error if it was never paired, and no longer can be.
  // Otherwise the error would pass for its partner's bytes.
  claim before listener.Connection.send(_, _) {
    join never returned _ or (Exchange.leave never called and is_left_unpaired())
  }

  // Nor does a caller who has been paired fail with a reason that `send_goodbye` would put in
  // words.
  claim succeeds
    or fails :aborted
    or join never returned _
    or last is_waiting returned true
    or is_left_unpaired()

  dial = read_dial(edit connection, tokens) else return
  id = join(dial, connection.socket) catch e { return connection.send("error {e}\n") }
  place = Place { id }
  partner = wait_for_partner(edit connection, place.id, dial.station) else return

  // The connection is now a raw stream. A reset is the only error that can't pass for its bytes.
  if converse(edit connection, place.id, dial.station, partner) { return }
  if session.is_ending() { let_waiters_go_first() }
  shared_state.change(Shared, (state, tx) => state.end_pair(edit tx, place.id))
  wait_until_received(place.id, connection.socket)
  fail listener.EndReason.aborted
}

spec fn is_left_unpaired() -> Bool {
  last Exchange.stop_waiting returned ending and ending is not :paired(_)
}

// ## Before a caller is paired

// Returns none if the dial is refused, and tells the caller why.
fn read_dial(edit connection: listener.Connection, tokens: config.Tokens) -> Dial? {
  connection.mark_idle()
  greeting = connection.read_line(session.max_greeting_size).utf8_lossy()
  (token, station, call, want): (Str, Str, Str, Str?) = match greeting.words().list() {
    ["dial", token, station, call] => (token, station, call, none)
    ["dial", token, station, call, want] => (token, station, call, want)
    else => {
      connection.send("error expected dial TOKEN STATION CALL [WANT]\n")
      return none
    }
  }

  member = try session.sign_in(edit connection, token, tokens)

  // Those who are waiting may not have noticed yet, and a pairing now would cost them their line.
  if session.is_ending() {
    connection.send(shutdown_line)
    return none
  }

  parse_dial(member, station, call, want) catch e {
    connection.send("error {e}\n")
    none
  }
}

fn parse_dial(member: Str, station: Str, call: Str, want: Str?) -> Dial {
  Dial {
    member: parse_name(member),
    station: parse_name(station),
    call: parse_name(call),
    want: want.map(word => parse_want(word)),
  }
}

// Returns none if no partner comes, and tells the caller why.
fn wait_for_partner(edit connection: listener.Connection, id: CallerId, station: Str) -> Partner? {
  claim if fails {
    fails :aborted or last is_waiting returned true or is_left_unpaired()
  }

  // There's no telling whether a caller who has closed would still listen, and nobody wants a dead
  // caller as a partner.
  var has_closed = false
  while is_waiting(id) and not has_closed and not session.is_ending() {
    event = connection.wait_for(changed, session.longest_wait, () => {
      not is_waiting(id) or session.is_ending()
    }) catch why {
      fail if is_waiting(id) { why } else { listener.EndReason.aborted }
    }

    has_closed = event is :peer_closed
  }

  connection.send(match stop_waiting(id) {
    :paired(partner) => return partner
    :dropped => "error an operator dropped this call\n"
    :station_gone => if has_closed {
      closed_line
    } else {
      "error the map no longer has {station}\n"
    }
    :withdrawn => if has_closed { closed_line } else { shutdown_line }
  })

  none
}

// ## Once it's paired

// On a large map, ending the pairs can use up all of a shutdown's time.
fn let_waiters_go_first() {
  changed.wake_all()
  _ = tasks.sleep(waiters_head_start)
}

// A reset discards what the caller's system hasn't taken yet, though those bytes have crossed. An
// operator's drop doesn't wait for them.
fn wait_until_received(id: CallerId, socket: net.ConnId) {
  var backlog = Net.unacked_bytes(socket), last_progress = Clock.monotonic()
  while is_behind(socket) and not session.is_ending() {
    if is_dropped(id) or Clock.monotonic() - last_progress >= max_reset_wait { return }
    _ = tasks.sleep(backlog_poll_time)
    left = Net.unacked_bytes(socket)
    if left < backlog { last_progress = Clock.monotonic() }
    backlog = left
  }
}

// Returns whether the streams in both directions were delivered in full. The connection has to stay
// open until both have ended, since the partner's task writes to it.
fn converse(
  edit connection: listener.Connection,
  id: CallerId,
  station: Str,
  partner: Partner,
) -> Bool {
  // The partner is sent a close if the stream was delivered, and never otherwise.
  claim before Net.shutdown(socket) { socket == partner.socket and carry.carry returned :delivered }

  claim after carry.carry returned :delivered { Net.shutdown called }

  outcome = carry.carry(edit connection, station, partner)
  if outcome is :abandoned { return false }

  outgoing: Stream = if outcome is :delivered { :whole } else { :broken }
  if outgoing is :whole { Net.shutdown(partner.socket) }
  shared_state.change(Shared, (state, tx) => state.end_stream(edit tx, partner.id, outgoing))
  while incoming(id) is :open and not session.is_ending() {
    timeout = if outgoing is :broken { backlog_poll_time } else { session.longest_wait }
    if outgoing is :broken { discard_if_behind(connection.socket) }
    _ = changed.wait_until(timeout, () => incoming(id) is not :open)
  }

  // Once a socket is closed, the system soon gives up on a slow reader. So the pair lasts until
  // each whole stream has been taken.
  while not session.is_ending()
      and ((outgoing is :whole and is_behind(partner.socket))
        or (incoming(id) is :whole and is_behind(connection.socket))) {
    if carry.current_passage(partner) is :ended { return false }
    if outgoing is :broken { discard_if_behind(connection.socket) }
    _ = tasks.sleep(backlog_poll_time)
  }

  outgoing is :whole and incoming(id) is :whole
}

// Whether bytes have been written to the caller that its system hasn't taken, and still could.
fn is_behind(socket: net.ConnId) -> Bool {
  Net.unacked_bytes(socket) > 0 and Net.peek(socket) is not :broken
}

// A caller may not read until its own bytes are taken, though they have nobody left to go to.
fn discard_if_behind(socket: net.ConnId) {
  if not is_behind(socket) { return }
  var input = List<u8>()
  input.reserve(discard_size)
  _ = Net.read_some(socket, edit input, discard_size)
}

fn is_waiting(id: CallerId) -> Bool { shared_state.read(Shared, state => state.is_waiting(id)) }

fn is_dropped(id: CallerId) -> Bool { shared_state.read(Shared, state => state.is_dropped(id)) }

fn incoming(id: CallerId) -> Stream { shared_state.read(Shared, state => state.incoming(id)) }
