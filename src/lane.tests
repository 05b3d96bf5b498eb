fn at(time: Duration) -> MonotonicTime { MonotonicTime.distant_past() + time }

// At 8 kbps, a byte takes a millisecond to send.
fn slow_link(delay: Duration) -> Link { Link { rate: 8000, delay } }

fn lane_on(link: Link?) -> Lane {
  var lane = Lane.new(at(0s))
  lane.set_link(link, at(0s))
  lane
}

test "bytes take their time to send, and then the route's delay, however long the lane was idle" {
  var lane = lane_on(slow_link(40ms))
  lane.accept("hello", at(10s))
  expect lane.next_event() == at(10s + 5ms)
  expect lane.take_arrived(at(10s + 45ms - 1us)) == ""
  expect lane.next_event() == at(10s + 45ms)
  expect lane.take_arrived(at(10s + 45ms)) == "hello"
  expect lane.next_event() == MonotonicTime.distant_future()
}

test "bytes and an end that took a shorter route wait for those that took the longer one" {
  var lane = lane_on(slow_link(100ms))
  lane.accept("first", at(0s))
  lane.set_link(slow_link(1ms), at(10ms))
  lane.accept("second", at(10ms))
  lane.close(at(20ms))
  expect lane.take_arrived(at(104ms)) == "" and not lane.has_ended(at(104ms))
  expect lane.take_arrived(at(105ms)) == "firstsecond" and lane.has_ended(at(105ms))
}

test "an end with no bytes before it waits for a route, and then takes that route's delay" {
  var lane = lane_on(none)
  lane.close(at(1s))
  lane.set_link(slow_link(40ms), at(2s))
  expect lane.take_arrived(at(2s + 40ms - 1us)) == "" and not lane.has_ended(at(2s + 40ms - 1us))
  expect lane.next_event() == at(2s + 40ms)
  expect lane.has_ended(at(2s + 40ms))
}

test "bytes that were sent at one route's rate don't cross with the next route's delay" {
  var lane = lane_on(Link { rate: 8_000_000, delay: 100ms })
  lane.accept(List.filled(9000, u8(0)), at(0s))
  lane.set_link(slow_link(1ms), at(7ms))
  expect lane.take_arrived(at(100ms)).is_empty()
  expect lane.take_arrived(at(107ms)).size == 7000 + 90
}

test "the part of a packet that was sent before a cut still arrives" {
  var lane = lane_on(slow_link(40ms))
  lane.accept("hello", at(0s))
  lane.set_link(none, at(3500us))
  expect lane.take_arrived(at(43500us)) == "hel"

  // Half of the next byte was sent too.
  lane.set_link(slow_link(10ms), at(1s))
  expect lane.take_arrived(at(1s + 11499us)) == ""
  expect lane.take_arrived(at(1s + 11500us)) == "lo"
}

test "with no link, bytes wait, and then start from the repair" {
  var lane = lane_on(none)
  expect not lane.has_unsent()
  lane.accept("held", at(1s))
  lane.close(at(2s))
  lane.set_link(none, at(3s))
  expect lane.take_arrived(at(60s)) == "" and lane.has_unsent()

  lane.set_link(slow_link(10ms), at(60s))
  expect lane.take_arrived(at(60s + 13ms)) == "" and not lane.has_unsent()
  expect lane.take_arrived(at(60s + 14ms)) == "held" and lane.has_ended(at(60s + 14ms))
}

test "a busy lane delivers at its rate" {
  rate = each(1000, 77_777, 8_000_000)
  var lane = lane_on(Link { rate, delay: 50ms }), now = at(0s), received = 0
  while now < at(2050ms) {
    lane.accept(List.filled(lane.room(), u8(0)), now)
    now = min(lane.next_event() + 3ms, at(2050ms))  // Every timer is late.
    received += lane.take_arrived(now).size
  }

  most = 2 * rate / 8
  expect most * 99 / 100 <= received <= most
}

test "the fastest link fills the window and no more" {
  var lane = lane_on(Link { rate: max_capacity, delay: 1s })
  expect lane.room() == 4 << 20
  lane.accept(List.filled(lane.room(), u8(7)), at(0s))
  expect lane.take_arrived(at(1s)).is_empty() and lane.room() == 0
  expect lane.take_arrived(at(1s + 1us)).size == 4 << 20
}

type Millis = Int where 0 <= it <= 60
type BytesPerMilli = Int where 1 <= it <= 4
type Step = write(u8) | wait(Millis) | reroute(BytesPerMilli, delay: Millis) | strand

// The model sends a byte at a time, with no packets. Each takes the delay of the link that it left
// on, and may then wait for the rest of its packet, and for the bytes before it.
test "a stream comes out whole, in order, and at the times that its links allow" (
  steps: [Step; 24],
) {
  var lane = lane_on(none), now = 0, written = List<u8>(), received = List<u8>()
  var speed = 0, delay = 0, arrivals = List<Int>()
  for step in steps[..] + [Step.reroute(4, 60), :wait(60)] {
    match step {
      :write(count) => {
        bytes = List.filled_by(count, i => u8((written.size + i) % 251))
        lane.accept(bytes, at(1ms * now))
        written.extend(bytes)
      }
      :reroute(new_speed, new_delay) => {
        (speed, delay) = (new_speed, new_delay)
        lane.set_link(Link { rate: 8000 * speed, delay: 1ms * delay }, at(1ms * now))
      }
      :strand => {
        speed = 0
        lane.set_link(none, at(1ms * now))
      }
      :wait(millis) => for _ in 0..millis {
        now += 1
        arrival = max(now + delay, arrivals.last() else 0)
        arrivals.grow_to(min(arrivals.size + speed, written.size), arrival)
        received.extend(lane.take_arrived(at(1ms * now)))
        expect received.size <= arrivals.partition_point(time => time <= now)
        expect received.size >= arrivals.partition_point(time => time + 10 <= now)
      }
    }
  }

  // The last link sends 4 bytes in a millisecond, and takes 60 ms to cross.
  lane.close(at(1ms * now))
  done = at(1ms * (now + (written.size - arrivals.size).ceil_div(4) + 60))
  received.extend(lane.take_arrived(done))
  expect received == written and lane.has_ended(done)
}
