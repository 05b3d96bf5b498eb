// A caller's connection. `handle_connection` has its stages, and they follow it in the same order.
import net
import shared_state
import tasks
import server/config
import server/listener
import ./carry
import ./exchange { CallerId, Dial, Ending, Exchange, Partner, Shared, WaitResult, changed }
import ./lane
import ./map_text { parse_name, parse_want }
import ./operator
import ./session

const max_places = 1000

// There are more connections than places, so that those who haven't dialed yet, or were refused,
// don't keep a member from its own. `place_count` allows for the memory of the lanes.
pub const options: listener.Options = listener.Options {
  max_connections: 2 * max_places,
  files_per_connection: 0,
  memory_per_connection: 256 << 10,
  shutdown_timeout: 4s,
}

// How many callers this machine has room for. Each needs a lane and a connection, or the listener
// would turn a member away from its kept places.
pub fn place_count() -> Size {
  with_lanes = listener.Options { ..options, memory_per_connection: lane.max_memory }
  connections = options.effective_max_connections()

  // The operators' port gets its connections first, up to half of those that fit.
  for_callers = max(connections - operator.max_operators, connections / 2)
  min(max_places, min(with_lanes.effective_max_connections(), for_callers))
}

const max_reset_wait = 60s  // For a caller who takes none of what was written to it.
const backlog_poll_time = 50ms
const discard_size = 1 << 20
const waiters_head_start = 50ms
const closed_line = "error you closed before a partner came\n"
const shutdown_line = "error the relay is shutting down\n"

// However the connection ends, even in a panic, its place and its pair's rate are given up.
unique type Place { id: CallerId } cleanup leave(id)

pub fn handle_connection(edit connection: listener.Connection, tokens: config.Tokens) {
  // A caller joins with its own socket, as the member whose token it sent.
  claim before Exchange.join(_, _, dial, socket) {
    socket == (old connection).socket and any session.sign_in(_, _, list) returned some(member) {
      identical(list, tokens) and dial.member == member
    }
  }

  // Its bytes are carried only to the partner that the exchange gave it.
  claim before carry.carry(_, _, partner) {
    any Exchange.join returned id {
      any Exchange.stop_waiting(_, asked) returned :paired(found) {
        asked == id and found == partner
      }
    }
  }

  // A caller who has joined is only sent an error if it was never paired, and no longer can be.
  // Otherwise the error would pass for its partner's bytes.
  claim before listener.Connection.send(_, _) {
    join never returned _ or (Exchange.leave never called and is_left_unpaired())
  }

  // Nor does a caller who has been paired fail with a reason that `send_goodbye` would put in
  // words.
  claim succeeds
    or fails :aborted
    or join never returned _
    or last is_waiting returned true
    or is_left_unpaired()

  dial = read_dial(edit connection, tokens) else return
  id = join(dial, connection.socket) catch e { return connection.send("error {e}\n") }
  place = Place { id }
  partner = wait_for_partner(edit connection, place.id, dial.station) else return

  // The connection is now a raw stream. It has to stay open until both directions have ended, since
  // the partner's task writes to it.
  match send_stream(edit connection, dial.station, partner) {
    :whole => {
      incoming = wait_for_partners_stream(place.id)
      if wait_until_taken(connection.socket, partner, incoming) is :whole { return }
    }
    :receiver_gone => hear_out_partner(place.id, connection.socket, partner)
    :abandoned => {}
  }

  // A reset is the only error that can't pass for the partner's bytes.
  end_pair(place.id)
  wait_before_reset(place.id, connection.socket)
  fail listener.EndReason.aborted
}

spec fn is_left_unpaired() -> Bool {
  last Exchange.stop_waiting returned ending and ending is not :paired(_)
}

// ## Before a caller is paired

// Returns none if the dial is refused, and tells the caller why.
fn read_dial(edit connection: listener.Connection, tokens: config.Tokens) -> Dial? {
  connection.mark_idle()
  greeting = connection.read_line(session.max_greeting_size).utf8_lossy()
  (token, station, call, want): (Str, Str, Str, Str?) = match greeting.words().list() {
    ["dial", token, station, call] => (token, station, call, none)
    ["dial", token, station, call, want] => (token, station, call, want)
    else => {
      connection.send("error expected dial TOKEN STATION CALL [WANT]\n")
      return none
    }
  }

  member = try session.sign_in(edit connection, token, tokens)

  // Those who are waiting may not have noticed yet, and a pairing now would cost them their line.
  if session.is_ending() {
    connection.send(shutdown_line)
    return none
  }

  parse_dial(member, station, call, want) catch e {
    connection.send("error {e}\n")
    none
  }
}

fn parse_dial(member: Str, station: Str, call: Str, want: Str?) -> Dial {
  Dial {
    member: parse_name(member),
    station: parse_name(station),
    call: parse_name(call),
    want: want.map(word => parse_want(word)),
  }
}

// Returns none if no partner comes, and tells the caller why.
fn wait_for_partner(edit connection: listener.Connection, id: CallerId, station: Str) -> Partner? {
  claim if fails {
    fails :aborted or last is_waiting returned true or is_left_unpaired()
  }

  // There's no telling whether a caller who has closed would still listen, and nobody wants a dead
  // caller as a partner.
  var has_closed = false
  while is_waiting(id) and not has_closed and not session.is_ending() {
    event = connection.wait_for(changed, session.longest_wait, () => {
      not is_waiting(id) or session.is_ending()
    }) catch why {
      fail if is_waiting(id) { why } else { listener.EndReason.aborted }
    }

    has_closed = event is :peer_closed
  }

  connection.send(match stop_waiting(id) {
    :paired(partner) => return partner
    :dropped => "error an operator dropped this call\n"
    :station_gone => if has_closed {
      closed_line
    } else {
      "error the map no longer has {station}\n"
    }
    :withdrawn => if has_closed { closed_line } else { shutdown_line }
  })

  none
}

// ## While it's paired

// Carries the caller's stream to its end, and tells the partner's task how it ended.
fn send_stream(edit connection: listener.Connection, station: Str, partner: Partner) -> Ending {
  // The partner is sent a close if the stream is whole, and never otherwise.
  claim before Net.shutdown(socket) { socket == partner.socket and carry.carry returned :whole }
  claim after carry.carry returned :whole { Net.shutdown called }

  ending = carry.carry(edit connection, station, partner)

  // The partner's task hears of this one from `end_pair`, which may have to wait its turn.
  if ending is :abandoned { return ending }
  if ending is :whole { Net.shutdown(partner.socket) }
  shared_state.change(Shared, (state, tx) => state.end_stream(edit tx, partner.id, ending))
  ending
}

fn wait_for_partners_stream(id: CallerId) -> Ending {
  while incoming_ending(id) is none and not session.is_ending() {
    _ = changed.wait_until(session.longest_wait, () => incoming_ending(id) is not none)
  }

  incoming_ending(id) else :abandoned
}

// Once a socket is closed, the system soon gives up on a slow reader. So the pair lasts until the
// partner has taken this caller's whole stream, and this caller the incoming one if that's whole
// too. Returns how the incoming one ended after all, since the pair may be dropped meanwhile.
fn wait_until_taken(socket: net.ConnId, partner: Partner, incoming: Ending) -> Ending {
  while not session.is_ending()
      and (is_behind(partner.socket) or (incoming is :whole and is_behind(socket))) {
    if has_pair_ended(partner) { return :abandoned }
    _ = tasks.sleep(backlog_poll_time)
  }

  incoming
}

// The partner has gone, but its last bytes may still be crossing, or waiting to be taken. This wait
// has no time limit, and a caller may not read until its own bytes are taken. So those are
// discarded, or the two would wait for each other for ever.
fn hear_out_partner(id: CallerId, socket: net.ConnId, partner: Partner) {
  while not session.is_ending() {
    incoming = incoming_ending(id)
    has_more = match incoming {
      none => true
      some(:whole) => is_behind(socket) and not has_pair_ended(partner)
      some(:receiver_gone | :abandoned) => false
    }

    if not has_more { return }
    if is_behind(socket) { discard_input(socket) }
    _ = changed.wait_until(backlog_poll_time, () => incoming_ending(id) != incoming)
  }
}

// ## Before a reset

// Gives up the pair's rate. On a large map that can use up all of a shutdown's time, so then the
// waiting callers get their line first.
fn end_pair(id: CallerId) {
  if session.is_ending() {
    changed.wake_all()
    _ = tasks.sleep(waiters_head_start)
  }

  shared_state.change(Shared, (state, tx) => state.end_pair(edit tx, id))
}

// A reset discards what the caller's system hasn't taken yet, though those bytes have crossed. An
// operator's drop doesn't wait for them. This wait needn't discard the caller's input as
// `hear_out_partner` does, since it has a time limit, and the reset frees a caller who is blocked.
fn wait_before_reset(id: CallerId, socket: net.ConnId) {
  var backlog = Net.unacked_bytes(socket), last_progress = Clock.monotonic()
  while is_behind(socket) and not session.is_ending() {
    if is_dropped(id) or Clock.monotonic() - last_progress >= max_reset_wait { return }
    _ = tasks.sleep(backlog_poll_time)
    left = Net.unacked_bytes(socket)
    if left < backlog { last_progress = Clock.monotonic() }
    backlog = left
  }
}

// ## The socket and the shared state

// Whether bytes have been written to the caller that its system hasn't taken, and still could.
fn is_behind(socket: net.ConnId) -> Bool {
  Net.unacked_bytes(socket) > 0 and Net.peek(socket) is not :broken
}

fn discard_input(socket: net.ConnId) {
  var input = List<u8>()
  input.reserve(discard_size)
  _ = Net.read_some(socket, edit input, discard_size)
}

fn join(dial: Dial, socket: net.ConnId) -> CallerId {
  shared_state.change(Shared, (state, tx) => state.join(edit tx, dial, socket))
}

fn stop_waiting(id: CallerId) -> WaitResult {
  shared_state.change(Shared, (state, _) => state.stop_waiting(id))
}

fn leave(id: CallerId) {
  shared_state.change(Shared, (state, tx) => state.leave(edit tx, id))
}

fn is_waiting(id: CallerId) -> Bool { shared_state.read(Shared, state => state.is_waiting(id)) }

fn is_dropped(id: CallerId) -> Bool { shared_state.read(Shared, state => state.is_dropped(id)) }

fn has_pair_ended(partner: Partner) -> Bool { carry.current_passage(partner) is :ended }

fn incoming_ending(id: CallerId) -> Ending? {
  shared_state.read(Shared, state => state.incoming(id))
}
