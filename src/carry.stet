// Carries what one caller sends to its partner.
//
// Once two callers are paired, each one's task reads its own socket and is the only one to write to
// the other's. So the bytes never pass through the shared state, and a caller who stops reading
// holds up only the bytes that are meant for it.
import shared_state
import tasks
import server/listener
import ./exchange { Ending, Partner, Shared, changed }
import ./lane { Lane, Link }
import ./session
import ./traffic { Passage, Traffic }

// TCP on Linux gives up after about this long too. Without it, callers who hung up while they had
// no route would keep their places for ever.
const max_time_stuck = 15m

// A stream's lane, and what it last heard of its pair.
type Crossing { lane: Lane, passage: Passage, stuck_since: MonotonicTime? = none }

pub fn carry(edit connection: listener.Connection, station: Str, partner: Partner) -> Ending {
  // Each time that bytes are taken from the lane, it has been given the link last looked up.
  claim before Lane.set_link(_, link, _) {
    last current_passage(partner) returned found and match found {
      :open(open_link) => link == open_link
      :no_route | :no_rate | :no_rate_among_flows => link is none
      :ended => false
    }
  }

  claim before Lane.take_arrived(_, now) {
    last Lane.set_link(_, _, time) returned _ and time == now
  }

  // The lane is only told the real time.
  claim before Lane.set_link(_, _, now) { last Clock.monotonic returned time and time == now }
  claim before Lane.accept(_, _, now) { last Clock.monotonic returned time and time == now }
  claim before Lane.close(_, now) { last Clock.monotonic returned time and time == now }

  // After the greeting, only bytes that have crossed are delivered, and only to the partner.
  claim before deliver(partner: to, bytes: bytes) {
    to == partner
      and (deliver.calls.size == 0
        or (last Lane.take_arrived returned arrived and arrived == bytes))
  }

  // Each batch is delivered once, before the next is taken.
  claim before deliver(_, _, _) { deliver.calls.size == Lane.take_arrived.calls.size }
  claim before Lane.take_arrived(_, _) { deliver.calls.size == Lane.take_arrived.calls.size + 1 }

  // A stream never goes on past a failed write, and is only whole once its last batch is written.
  claim before Lane.take_arrived(_, _) { last deliver returned _ }
  claim if result is :whole {
    last Lane.has_ended returned true
      and last deliver returned _
      and deliver.calls.size == Lane.take_arrived.calls.size + 1
  }

  // A broken connection is never taken for a close.
  claim if result is :whole { wait_and_read failed :closed }

  // There's no other way into the lane, or out to a socket. The listener's reads and waits only
  // flush replies on the caller's own connection.
  claim never uses Lane.accept except [wait_and_read]
  claim never uses Net.write except [
    deliver,
    listener.Connection.read_some,
    listener.Connection.wait_for,
    listener.Connection.wait_for_input_or,
  ]

  // Nor is there another way to take bytes from the caller's stream, and so lose them.
  claim never uses listener.Connection.read_some except [wait_and_read]
  claim never uses listener.Connection.skip except [listener.Connection.read_some]
  claim never uses Net.read except [
    listener.Connection.read_some,
    listener.Connection.wait_for,
    listener.Connection.wait_for_input_or,
  ]

  // A stream that's cut short mustn't look complete.
  Net.reset_on_close(partner.socket)
  var crossing = Crossing { lane: Lane.new(Clock.monotonic()), passage: current_passage(partner) }
  var once_empty: Ending? = none  // How the stream will end, once the caller has stopped sending.
  greeting = "paired {station}\n"
  deliver(partner, greeting, () => crossing.keep_up(connection, partner)) catch ending {
    return ending
  }

  while not session.is_ending() {
    invariant once_empty is not some(:whole) or wait_and_read failed :closed
    invariant deliver.calls.size == Lane.take_arrived.calls.size + 1

    now = crossing.update(connection, partner) catch ending { return ending }
    arrived = crossing.lane.take_arrived(now)
    deliver(partner, arrived, () => crossing.keep_up(connection, partner)) catch ending {
      return ending
    }

    if once_empty is some(ending) and crossing.lane.has_ended(now) { return ending }

    passage = crossing.passage
    timeout = (crossing.lane.next_event() - Clock.monotonic()).clamp(0s, session.longest_wait)
    if once_empty is not none {
      _ = changed.wait_until(timeout, () => current_passage(partner) != passage)
      continue
    }

    wait_and_read(
      edit connection,
      edit crossing.lane,
      timeout,
      () => current_passage(partner) != passage,
    ) catch why {
      once_empty = if why is :closed { :whole } else { :abandoned }
      crossing.lane.close(Clock.monotonic())
    }
  }

  :abandoned
}

// Gives the lane its pair's present link, and returns the time of that. Fails if the pair has
// ended, or the stream has been stuck for too long without a break.
fn Crossing.update(edit self, connection: listener.Connection, partner: Partner) -> MonotonicTime {
  now = Clock.monotonic()
  @passage = current_passage(partner)
  (link, is_timed): (Link?, Bool) = match @passage {
    :open(link) => (link, false)
    :no_route | :no_rate => (none, true)
    :no_rate_among_flows => (none, false)  // No flow may end a pair.
    :ended => fail Ending.abandoned
  }

  @lane.set_link(link, now)
  is_stuck = is_timed and has_something_to_send(connection, @lane)
  @stuck_since = if is_stuck { @stuck_since else now } else { none }
  if @stuck_since is some(since) and now - since >= max_time_stuck { fail Ending.abandoned }
  now
}

// A lane goes on sending while a write waits for the partner to read, so it still has to hear of
// each cut and each new rate. Returns when the task is canceled, or the pair can't go on.
fn Crossing.keep_up(edit self, connection: listener.Connection, partner: Partner) {
  while not session.is_ending() {
    _ = changed.wait_until(session.longest_wait, () => current_passage(partner) != @passage)
    _ = @update(connection, partner) catch _ { return }
  }
}

// While the partner isn't reading, what the caller has sent may not have got as far as the lane.
fn has_something_to_send(connection: listener.Connection, lane: Lane) -> Bool {
  lane.has_unsent() or (lane.is_open() and has_unread_input(connection))
}

fn has_unread_input(connection: listener.Connection) -> Bool {
  connection.buffered_size() > 0 or Net.peek(connection.socket) is not :quiet
}

fn wait_and_read(
  edit connection: listener.Connection,
  edit lane: Lane,
  timeout: Duration,
  should_wake: concurrent nonblocking fn() -> Bool,
) {
  // What's read goes into the lane as it is, and once.
  claim before Lane.accept(_, bytes, _) {
    last listener.Connection.read_some returned input and input == bytes
  }

  claim if succeeds {
    Lane.accept.calls.size == listener.Connection.read_some.calls.size <= 1
  }

  connection.mark_idle()  // A stream has no requests for the listener to time.
  room = lane.room()
  if room == 0 {
    // A close is read later, after the bytes before it.
    _ = connection.wait_for(changed, timeout, should_wake)
  } else if connection.wait_for_input_or(changed, timeout, should_wake) is :input {
    bytes = connection.read_some(room)
    lane.accept(bytes, Clock.monotonic())
  }
}

// Writes the bytes, however long the partner takes to read them. If it has to wait, it runs
// `meanwhile`, and gives up when that returns.
fn deliver(partner: Partner, bytes: [u8], meanwhile: fn()) {
  claim before Net.write_some(socket, written) { socket == partner.socket and written == bytes }
  claim before Net.write(socket, rest) {
    socket == partner.socket
      and last Net.write_some returned :sent(count)
      and rest == bytes[count..]
  }

  claim Net.write_some.calls.size <= 1, Net.write.calls.size <= 1
  claim never fails :whole
  claim if succeeds {
    bytes.is_empty()
      or (any Net.write_some returned :sent(count) { count == bytes.size })
      or Net.write returned :sent
  }

  if bytes.is_empty() { return }
  count = match Net.write_some(partner.socket, bytes) {
    :sent(count) => count
    :closed => fail Ending.receiver_gone
    :secured => panic("callers don't use TLS")
  }

  if count == bytes.size { return }
  (_, written) = tasks.race(
    meanwhile,
    () => tasks.idle_write_timeout(forever, () => Net.write(partner.socket, bytes[count..])),
  )

  match written {
    :sent => {}
    :closed | :malformed => fail Ending.receiver_gone
    :canceled | :timed_out => fail Ending.abandoned
  }
}

pub fn current_passage(partner: Partner) -> Passage {
  claim any Traffic.passage(_, number) returned passage {
    number == partner.pair_id and passage == result
  }

  shared_state.read(Shared, state => state.traffic.passage(partner.pair_id))
}
