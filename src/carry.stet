// Carries what one caller sends to its partner.
//
// Once two callers are paired, each one's task reads its own socket and is the only one to write to
// the other's. So the bytes never pass through the shared state, and a caller who stops reading
// holds up only the bytes that are meant for it.
import shared_state
import tasks
import server/listener
import ./exchange { Partner, Shared, changed }
import ./lane { Lane, Link }
import ./session
import ./traffic { Traffic }

// TCP on Linux gives up after about this long too. Without it, callers who hung up while they had
// no route would keep their places for ever.
const max_time_stuck = 15m

pub type Outcome =
  | delivered     // The caller closed its side, and the partner has been sent all that came before.
  | partner_gone  // The partner's connection broke. What it sent may still be on its way.
  | abandoned     // The pair can't go on.

type Input = open | closed | broken

// Times how long a stream has been stuck without a break.
type StuckTimer { since: MonotonicTime? = none }

fn StuckTimer.has_run_out(edit self, is_stuck: Bool) -> Bool {
  @since = if is_stuck { @since else Clock.monotonic() } else { none }
  @since is some(since) and Clock.monotonic() - since >= max_time_stuck
}

pub fn carry(edit connection: listener.Connection, station: Str, partner: Partner) -> Outcome {
  // Each time that bytes are taken from the lane, it has been given the link last looked up.
  claim before Lane.set_link(_, link, _) {
    last current_link(partner) returned found and found == link
  }

  claim before Lane.take_arrived(_, now) {
    last Lane.set_link(_, _, time) returned _ and time == now
  }

  // The lane is only told the real time.
  claim before Lane.set_link(_, _, now) { last Clock.monotonic returned time and time == now }
  claim before Lane.accept(_, _, now) { last Clock.monotonic returned time and time == now }
  claim before Lane.close(_, now) { last Clock.monotonic returned time and time == now }

  // After the greeting, only bytes that have crossed are delivered, and only to the partner.
  claim before deliver(partner: to, bytes: bytes) {
    to == partner
      and (deliver.calls.size == 0
        or (last Lane.take_arrived returned arrived and arrived == bytes))
  }

  // Each batch is delivered once, before the next is taken.
  claim before deliver(_, _, _, _, _) { deliver.calls.size == Lane.take_arrived.calls.size }
  claim before Lane.take_arrived(_, _) { deliver.calls.size == Lane.take_arrived.calls.size + 1 }

  // A stream never goes on past a failed write, and is only whole once its last batch is written.
  claim before Lane.take_arrived(_, _) { last deliver returned none }
  claim if result is :delivered {
    last Lane.has_ended returned true
      and last deliver returned none
      and deliver.calls.size == Lane.take_arrived.calls.size + 1
  }

  // A broken connection is never taken for a close.
  claim if result is :delivered { wait_and_read failed :closed }

  // There's no other way into the lane, or out to a socket. The listener's reads and waits only
  // flush replies on the caller's own connection.
  claim never uses Lane.accept except [wait_and_read]
  claim never uses Net.write except [
    deliver,
    listener.Connection.read_some,
    listener.Connection.wait_for,
    listener.Connection.wait_for_input_or,
  ]

  // Nor is there another way to take bytes from the caller's stream, and so lose them.
  claim never uses listener.Connection.read_some except [wait_and_read]
  claim never uses listener.Connection.skip except [listener.Connection.read_some]
  claim never uses Net.read except [
    listener.Connection.read_some,
    listener.Connection.wait_for,
    listener.Connection.wait_for_input_or,
  ]

  // A stream that's cut short mustn't look complete.
  Net.reset_on_close(partner.socket)
  var lane = Lane.new(Clock.monotonic()), input = Input.open
  var timer = StuckTimer {}
  greeting = "paired {station}\n"
  if deliver(partner, greeting, connection, edit lane, edit timer) is some(failure) {
    return failure
  }

  while not session.is_ending() {
    invariant input is not :closed or wait_and_read failed :closed

    now = update_link(edit lane, partner) catch _ { return :abandoned }
    arrived = lane.take_arrived(now)
    if deliver(partner, arrived, connection, edit lane, edit timer) is some(failure) {
      return failure
    }

    if lane.has_ended(now) {
      return if input is :closed { :delivered } else { :abandoned }
    }

    if timer.has_run_out(is_stuck(connection, lane, partner)) { return :abandoned }

    link = lane.link
    timeout = (lane.next_event() - Clock.monotonic()).clamp(0s, session.longest_wait)
    if input is not :open {
      _ = changed.wait_until(timeout, () => has_changed(partner, link))
      continue
    }

    wait_and_read(edit connection, edit lane, timeout, () => has_changed(partner, link)) catch why {
      input = if why is :closed { :closed } else { :broken }
      lane.close(Clock.monotonic())
    }
  }

  :abandoned
}

// Returns the time of the update.
fn update_link(edit lane: Lane, partner: Partner) -> MonotonicTime {
  now = Clock.monotonic()
  lane.set_link(current_link(partner), now)
  now
}

// Keeps the lane's link up to date, until the task is canceled or the pair can't go on.
fn follow_link(
  connection: listener.Connection,
  edit lane: Lane,
  edit timer: StuckTimer,
  partner: Partner,
) {
  while not session.is_ending() and not timer.has_run_out(is_stuck(connection, lane, partner)) {
    _ = changed.wait_until(session.longest_wait, () => has_changed(partner, lane.link))
    _ = update_link(edit lane, partner) catch _ { return }
  }
}

fn wait_and_read(
  edit connection: listener.Connection,
  edit lane: Lane,
  timeout: Duration,
  should_wake: concurrent nonblocking fn() -> Bool,
) {
  // What's read goes into the lane as it is, and once.
  claim before Lane.accept(_, bytes, _) {
    last listener.Connection.read_some returned input and input == bytes
  }

  claim if succeeds {
    Lane.accept.calls.size == listener.Connection.read_some.calls.size <= 1
  }

  connection.mark_idle()  // A stream has no requests for the listener to time.
  room = lane.room()
  if room == 0 {
    // A close is read later, after the bytes before it.
    _ = connection.wait_for(changed, timeout, should_wake)
  } else if connection.wait_for_input_or(changed, timeout, should_wake) is :input {
    bytes = connection.read_some(room)
    lane.accept(bytes, Clock.monotonic())
  }
}

// Returns none if the bytes were sent.
fn deliver(
  partner: Partner,
  bytes: [u8],
  connection: listener.Connection,
  edit lane: Lane,
  edit timer: StuckTimer,
) -> Outcome? {
  claim before Net.write_some(socket, written) { socket == partner.socket and written == bytes }
  claim before Net.write(socket, rest) {
    socket == partner.socket
      and last Net.write_some returned :sent(count)
      and rest == bytes[count..]
  }

  claim Net.write_some.calls.size <= 1, Net.write.calls.size <= 1
  claim if result is none {
    bytes.is_empty()
      or (any Net.write_some returned :sent(count) { count == bytes.size })
      or Net.write returned :sent
  }

  if bytes.is_empty() { return none }
  count = match Net.write_some(partner.socket, bytes) {
    :sent(count) => count
    :closed => return :partner_gone
    :secured => panic("callers don't use TLS")
  }

  if count == bytes.size { return none }

  // The rest waits for the partner to read, however long that takes. The lane goes on sending
  // meanwhile, so it still has to hear of each cut and each new rate.
  (_, written) = tasks.race(
    () => follow_link(connection, edit lane, edit timer, partner),
    () => tasks.idle_write_timeout(forever, () => Net.write(partner.socket, bytes[count..])),
  )

  match written {
    :sent => none
    :closed | :malformed => :partner_gone
    :canceled | :timed_out => :abandoned
  }
}

fn current_link(partner: Partner) -> Link? {
  claim if succeeds {
    any Traffic.link(_, id) returned link { id == :callers(partner.pair_id) and link == result }
  }

  shared_state.read(Shared, state => state.traffic.link(:callers(partner.pair_id)))
}

// Whether the caller has sent something that has no way to cross. While its partner isn't reading,
// that may not have got as far as the lane.
fn is_stuck(connection: listener.Connection, lane: Lane, partner: Partner) -> Bool {
  lane.link is none
    and (lane.has_unsent() or (lane.is_open() and has_unread_input(connection)))
    and not is_excused(partner)
}

fn has_unread_input(connection: listener.Connection) -> Bool {
  connection.buffered_size() > 0 or Net.peek(connection.socket) is not :quiet
}

// A flow can crowd a pair's rate down to 0, and no flow may end a pair. So while there are flows,
// only the time without a route counts against it.
fn is_excused(partner: Partner) -> Bool {
  shared_state.read(Shared, state => {
    state.traffic.has_route(:callers(partner.pair_id)) and state.traffic.flow_count() > 0
  })
}

fn has_changed(partner: Partner, link: Link?) -> Bool {
  (current_link(partner) != link) catch _ { true }
}
