// One direction of a pair. Bytes queue to be sent at the pair's rate, cross in packets that take
// the route's delay, and come out in the order that they went in.
//
// Packets leave at the times that the rate gives, however late the lane is told the time. So a late
// timer delays a delivery, but doesn't lower the rate.
import ./cable_map { max_capacity }
import ./ideal_line { IdealLine, byte_amount, micros }

part proofs/lane

// A packet holds what can be sent in this time, from one byte up to the largest size.
const packet_time = 10ms
const max_packet_size = 64 << 10

// The queue holds enough to outlast a late timer, and leaves the rest to TCP's flow control.
const queue_time = 50ms
const min_queue_size = 1500

// The most that a lane holds, queued and in flight. Like TCP's window, it limits a long fast route.
const window = 4 << 20
pub const max_memory = window * 5 / 4  // The buffer also has some bytes that were delivered.
const packet_overhead = 32  // Counting this keeps a stream of tiny packets from using more memory.

// Work is a rate in bits a second, times a time in microseconds.
const work_per_byte = 8 * 1_000_000

pub data Link { rate: Int, delay: Duration } where 1 <= rate <= max_capacity, delay >= 0s

// A packet only says how many of the lane's next bytes arrive when. So one that took a shorter
// route can't pass those ahead of it.
data Packet { size: Size, arrival: MonotonicTime }

// The end of the stream crosses the cable too, after the last byte.
type End = open | queued | sent(arrival: MonotonicTime)

pub type Lane {
  buffer: List<u8> = [],
  start: Size = 0,   // The bytes of the buffer before this have been delivered.
  queued: Size = 0,  // This many bytes at the end of the buffer haven't been sent.
  packets: Deque<Packet> = Deque(),
  end: End = :open,
  pub readonly link: Link? = none,
  // Sending has been worked out up to here. It stops while the lane is stuck.
  clock: MonotonicTime,
  work_done: Size = 0,  // How much of the next packet has been sent.
  pub readonly accepted: ProofOnly<List<u8>> = proof_only([]),
  pub readonly delivered: ProofOnly<List<u8>> = proof_only([]),
  pub readonly ideal: ProofOnly<IdealLine>,  // Has had the same bytes and links at the same times.
}
  // No byte is lost, repeated or moved: what went in is what came out, and then what's still held.
  claim @start <= @buffer.size and @accepted == @delivered + @buffer[@start..]
  // The lane has sent just what the ideal line has, and its packets keep to that line's times.
  claim @ideal.link == @link and @ideal.given == @accepted.size * byte_amount
  claim keeps_pace(@ideal, @accepted.size - @queued, @work_done, @clock)
  claim @delivered.size <= @accepted.size - @queued <= @ideal.arrivals.size
    and are_on_time(@packets.items(), @ideal.arrivals[@delivered.size..@accepted.size - @queued])

// The rate, in bits a second, at which the bytes in flight would fill the whole window.
pub fn ceiling(delay: Duration) -> Size {
  require delay > 0s
  claim result * delay.micros() <= (4 << 20) * 8 * 1_000_000 < (result + 1) * delay.micros()

  window * work_per_byte / delay.micros()
}

pub fn Lane.new(now: MonotonicTime) -> Lane {
  claim result.accepted.is_empty() and result.delivered.is_empty()
  claim result.ideal == ideal_line.unused(now)

  Lane { clock: now, ideal: proof_only(ideal_line.unused(now)) }
}

// Changes the link for what hasn't been sent yet. With none, nothing more is sent.
pub fn Lane.set_link(edit self, link: Link?, now: MonotonicTime) {
  claim @accepted == old @accepted and @delivered == old @delivered
  claim @ideal == (old @ideal).at(now).with_link(link)

  @send_until(now)
  if link == @link { return }

  // The packet that's being sent ends here, since its bytes so far left on the old link.
  size = @work_done / work_per_byte
  if size > 0 and @link is some(old_link) {
    packet = Packet { size, arrival: now + old_link.delay }
    proof sends_on_time(
      @ideal,
      @ideal,
      old_link,
      @packets.items(),
      @delivered.size,
      @accepted.size - @queued,
      packet,
      now,
    )
    @work_done -= size * work_per_byte
    @queued -= size
    @packets.push_back(packet)
  }

  @link = link
  @clock = now
  @ideal = proof_only(@ideal.with_link(link))
}

// How many more bytes the lane wants for now.
pub fn Lane.room(self) -> Size {
  queue_size = max(@link?.bytes_in(queue_time) else 0, min_queue_size)
  used = @buffer.size - @start + packet_overhead * @packets.size
  max(min(queue_size - @queued, window - used), 0)
}

pub fn Lane.accept(edit self, bytes: [u8], now: MonotonicTime) {
  require @end is :open
  claim @accepted == old @accepted + bytes and @delivered == old @delivered
  claim @ideal == (old @ideal).at(now).with_bytes(bytes.size)

  @send_until(now)
  @buffer.extend(bytes)
  @queued += bytes.size
  @accepted = proof_only(@accepted + bytes)
  @ideal = proof_only(@ideal.with_bytes(bytes.size))
}

pub fn Lane.close(edit self, now: MonotonicTime) {
  require @end is :open
  claim @accepted == old @accepted and @delivered == old @delivered
  claim @ideal == (old @ideal).at(now)

  @send_until(now)
  @end = :queued
}

pub fn Lane.take_arrived(edit self, now: MonotonicTime) -> List<u8> {
  claim @delivered == old @delivered + result and @accepted == old @accepted
  claim @delivered.is_prefix_of(@accepted)
  claim @ideal == (old @ideal).at(now)

  // No byte comes out sooner than its rate and its delay allow.
  claim every byte in old @delivered.size..@delivered.size {
    @ideal.arrivals.get(byte) is some(arrival) and arrival <= micros(now)
  }

  // The next byte is never kept back once it's 10 ms late.
  claim if @ideal.arrivals.get(@delivered.size) is some(arrival) { micros(now) < arrival + 10_000 }

  @send_until(now)
  spec sent = @accepted.size - @queued
  var size: Size = 0
  while @packets.first() is some(packet) and packet.arrival <= now {
    invariant @delivered.size + size <= sent
    invariant are_on_time(@packets.items(), @ideal.arrivals[@delivered.size + size..sent])
    invariant every byte in @delivered.size..@delivered.size + size {
      @ideal.arrivals[byte] <= micros(now)
    }

    size += packet.size
    @packets.pop_front()
  }

  proof unfinished_packet_is_recent(@ideal, sent, @work_done, @clock)
  arrived = copy @buffer[@start..@start + size]
  @start += size
  @delivered = proof_only(@delivered + arrived)

  // Waiting until a fifth of the buffer is spent means that each byte is moved only a few times.
  if @start > @buffer.size / 5 {
    @buffer.remove_range(0, @start)
    @start = 0
  }

  arrived
}

pub fn Lane.has_ended(self, now: MonotonicTime) -> Bool {
  // The end of a stream never overtakes its bytes.
  claim if result { @delivered == @accepted }

  @start == @buffer.size and @end is :sent(arrival) and arrival <= now
}

// When something will next be sent or arrive, if the link stays as it is.
pub fn Lane.next_event(self) -> MonotonicTime {
  arrival = if @packets.first() is some(packet) {
    packet.arrival
  } else if @end is :sent(end_arrival) {
    end_arrival
  } else {
    MonotonicTime.distant_future()
  }

  if @link is some(link) and has_unsent(@queued, @end) {
    min(arrival, link.next_packet(@queued, @work_done, @clock).1)
  } else {
    arrival
  }
}

pub fn Lane.is_open(self) -> Bool { @end is :open }

// Whether any bytes, or the stream's end, have yet to leave.
pub fn Lane.has_unsent(self) -> Bool { has_unsent(@queued, @end) }

fn has_unsent(queued: Size, end: End) -> Bool { queued > 0 or end is :queued }

fn Lane.send_until(edit self, now: MonotonicTime) {
  require @clock <= now < MonotonicTime.distant_future()
  claim @accepted == old @accepted and @delivered == old @delivered
  claim @ideal == (old @ideal).at(now)

  spec before = @ideal
  proof passing_time(before, @accepted.size - @queued, @work_done, @clock, now)
  @ideal = proof_only(before.at(now))
  while has_unsent(@queued, @end) {
    invariant @clock <= now, old @queued >= @queued
    invariant match @link {
      none => @queued == old @queued and @work_done == old @work_done
      some(link) => (@accepted.size - @queued) * byte_amount + @work_done
          == sent_by(before, link, micros(@clock))
        and @work_done - link.rate < link.packet_size() * byte_amount
    }

    invariant @accepted.size - @queued <= @ideal.arrivals.size
    invariant are_on_time(
      @packets.items(),
      @ideal.arrivals[@delivered.size..@accepted.size - @queued],
    )

    link = @link else return
    (size, departure) = link.next_packet(@queued, @work_done, @clock)
    @work_done += link.rate * (min(departure, now) - @clock).micros()
    @clock = min(departure, now)
    if departure > now { return }

    packet = Packet { size, arrival: departure + link.delay }
    prove sent_by(before, link, micros(departure)) <= sent_by(before, link, micros(now))
    proof sends_on_time(
      before,
      @ideal,
      link,
      @packets.items(),
      @delivered.size,
      @accepted.size - @queued,
      packet,
      departure,
    )
    @work_done -= size * work_per_byte
    @queued -= size
    if size > 0 { @packets.push_back(packet) } else { @end = :sent(packet.arrival) }
  }

  // An idle lane saves nothing up for a burst.
  @work_done = 0
  @clock = now
}

// Returns the next packet's size, and when its last byte will have left.
fn Link.next_packet(
  self,
  queued: Size,
  work_done: Size,
  now: MonotonicTime,
) -> (Size, MonotonicTime) {
  size = min(queued, @packet_size())
  work_left = max(size * work_per_byte - work_done, 0)
  (size, now + 1us * work_left.ceil_div(@rate))
}

fn Link.packet_size(self) -> Size { @bytes_in(packet_time).clamp(1, max_packet_size) }

fn Link.bytes_in(self, time: Duration) -> Size { @rate * time.ms() / 8000 }
