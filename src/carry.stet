// Carries what one caller sends to its partner.
//
// Once two callers are paired, each one's task reads its own socket and is the only one to write to
// the other's. So the bytes never pass through the shared state, and a caller who stops reading
// holds up only the bytes that are meant for it.
import net
import shared_state
import tasks
import server/listener
import ./exchange { Partner, Shared, changed }
import ./lane { Lane, Link }
import ./session

const write_timeout = 60s  // How long a caller may go without reading what has arrived for it.

// TCP on Linux gives up after about this long too. Without it, callers who hung up while they had
// no route would keep their places for ever.
const max_time_stuck = 15m

pub type Outcome =
  | delivered     // The caller closed its side, and the partner has been sent all that came before.
  | partner_gone  // The partner's connection broke. What it sent may still be on its way.
  | abandoned     // The pair can't go on.

type Input = open | closed | broken

pub fn carry(edit connection: listener.Connection, station: Str, partner: Partner) -> Outcome {
  // A stream that's cut short mustn't look complete.
  Net.reset_on_close(partner.socket)
  if deliver(partner, "paired {station}\n") is some(failure) { return failure }

  var lane = Lane.new(Clock.monotonic()), input = Input.open
  while not session.is_ending() {
    now = Clock.monotonic()
    link = current_link(partner) catch _ { return :abandoned }
    lane.set_link(link, now)
    if deliver(partner, lane.take_arrived(now)) is some(failure) { return failure }
    if lane.has_ended(now) {
      return if input is :closed { :delivered } else { :abandoned }
    }

    if lane.stuck_since() is some(since) and now - since >= max_time_stuck { return :abandoned }

    timeout = (lane.next_event() - Clock.monotonic()).clamp(0s, session.longest_wait)
    if input is not :open {
      _ = changed.wait_until(timeout, () => has_changed(partner, link))
      continue
    }

    wait_and_read(edit connection, edit lane, timeout, () => has_changed(partner, link)) catch why {
      input = if why is :closed { :closed } else { :broken }
      lane.close(Clock.monotonic())
    }
  }

  :abandoned
}

fn wait_and_read(
  edit connection: listener.Connection,
  edit lane: Lane,
  timeout: Duration,
  should_wake: concurrent nonblocking fn() -> Bool,
) {
  connection.mark_idle()  // A stream has no requests for the listener to time.
  room = lane.room()
  if room == 0 {
    // A close is read later, after the bytes before it.
    _ = connection.wait_for(changed, timeout, should_wake)
  } else if connection.wait_for_input_or(changed, timeout, should_wake) is :input {
    bytes = connection.read_some(room)
    lane.accept(bytes, Clock.monotonic())
  }
}

// Returns none if the bytes were sent.
fn deliver(partner: Partner, bytes: [u8]) -> Outcome? {
  if bytes.is_empty() { return none }
  match tasks.idle_write_timeout(write_timeout, () => Net.write(partner.socket, bytes)) {
    :sent => none
    :closed | :malformed => :partner_gone
    :timed_out | :canceled => :abandoned
  }
}

fn current_link(partner: Partner) -> Link? {
  shared_state.read(Shared, state => state.traffic.link(partner.pair_id))
}

fn has_changed(partner: Partner, link: Link?) -> Bool {
  (current_link(partner) != link) catch _ { true }
}
