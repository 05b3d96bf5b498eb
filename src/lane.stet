// One direction of a pair. Bytes queue to be sent at the pair's rate, cross in packets that take
// the route's delay, and come out in the order that they went in.
//
// Packets leave at the times that the rate gives, however late the lane is told the time. So a late
// timer delays a delivery, but doesn't lower the rate.
import ./cable_map { max_capacity }

// A packet holds what can be sent in this time, from one byte up to the largest size.
const packet_time = 10ms
const max_packet_size = 64 << 10

// The queue holds enough to outlast a late timer, and leaves the rest to TCP's flow control.
const queue_time = 50ms
const min_queue_size = 1500

// The most that a lane holds, queued and in flight. Like TCP's window, it limits a long fast route.
const window = 4 << 20
pub const max_memory = window * 5 / 4  // The buffer also has some bytes that were delivered.
const packet_overhead = 32  // Counting this keeps a stream of tiny packets from using more memory.

// Work is a rate in bits a second, times a time in microseconds.
const work_per_byte = 8 * 1_000_000

pub data Link { rate: Int, delay: Duration } where 1 <= rate <= max_capacity

// A packet only says how many of the lane's next bytes arrive when. So one that took a shorter
// route can't pass those ahead of it.
data Packet { size: Size, arrival: MonotonicTime }

// The end of the stream crosses the cable too, after the last byte.
type End = open | queued | sent(arrival: MonotonicTime)

pub type Lane {
  buffer: List<u8> = [],
  start: Size = 0,   // The bytes of the buffer before this have been delivered.
  queued: Size = 0,  // This many bytes at the end of the buffer haven't been sent.
  packets: Deque<Packet> = Deque(),
  end: End = :open,
  link: Link? = none,
  // Sending has been worked out up to here. It stops while the lane is stuck.
  clock: MonotonicTime,
  work_done: Size = 0,  // How much of the next packet has been sent.
  pub readonly accepted: ProofOnly<List<u8>> = proof_only([]),
  pub readonly delivered: ProofOnly<List<u8>> = proof_only([]),
}
  // No byte is lost, repeated or moved: what went in is what came out, and then what's still held.
  claim @start <= @buffer.size and @accepted == @delivered + @buffer[@start..]

pub fn Lane.new(now: MonotonicTime) -> Lane {
  claim result.accepted.is_empty() and result.delivered.is_empty()

  Lane { clock: now }
}

// Changes the link for what hasn't been sent yet. With none, nothing more is sent.
pub fn Lane.set_link(edit self, link: Link?, now: MonotonicTime) {
  claim @accepted == old @accepted and @delivered == old @delivered

  @send_until(now)
  if link == @link { return }

  // The packet that's being sent ends here, since its bytes so far left on the old link.
  size = @work_done / work_per_byte
  if size > 0 and @link is some(old_link) {
    @work_done -= size * work_per_byte
    @queued -= size
    @packets.push_back(Packet { size, arrival: now + old_link.delay })
  }

  @link = link
  @clock = now
}

// How many more bytes the lane wants for now.
pub fn Lane.room(self) -> Size {
  queue_size = max(@link?.bytes_in(queue_time) else 0, min_queue_size)
  used = @buffer.size - @start + packet_overhead * @packets.size
  max(min(queue_size - @queued, window - used), 0)
}

pub fn Lane.accept(edit self, bytes: [u8], now: MonotonicTime) {
  require @end is :open
  claim @accepted == old @accepted + bytes and @delivered == old @delivered

  @send_until(now)
  @buffer.extend(bytes)
  @queued += bytes.size
  @accepted = proof_only(@accepted + bytes)
}

pub fn Lane.close(edit self, now: MonotonicTime) {
  require @end is :open
  claim @accepted == old @accepted and @delivered == old @delivered

  @send_until(now)
  @end = :queued
}

pub fn Lane.take_arrived(edit self, now: MonotonicTime) -> List<u8> {
  claim @delivered == old @delivered + result and @accepted == old @accepted
  claim @delivered.is_prefix_of(@accepted)

  @send_until(now)
  var size: Size = 0
  while @packets.first() is some(packet) and packet.arrival <= now {
    size += packet.size
    @packets.pop_front()
  }

  arrived = copy @buffer[@start..@start + size]
  @start += size
  @delivered = proof_only(@delivered + arrived)

  // Waiting until a fifth of the buffer is spent means that each byte is moved only a few times.
  if @start > @buffer.size / 5 {
    @buffer.remove_range(0, @start)
    @start = 0
  }

  arrived
}

pub fn Lane.has_ended(self, now: MonotonicTime) -> Bool {
  // The end of a stream never overtakes its bytes.
  claim if result { @delivered == @accepted }

  @start == @buffer.size and @end is :sent(arrival) and arrival <= now
}

// When something will next be sent or arrive, if the link stays as it is.
pub fn Lane.next_event(self) -> MonotonicTime {
  arrival = if @packets.first() is some(packet) {
    packet.arrival
  } else if @end is :sent(end_arrival) {
    end_arrival
  } else {
    MonotonicTime.distant_future()
  }

  if @link is some(link) and @has_unsent() { min(arrival, @next_packet(link).1) } else { arrival }
}

// Since when the lane has had something to send, and no link to send it on.
pub fn Lane.stuck_since(self) -> MonotonicTime? {
  if @link is none and @has_unsent() { @clock } else { none }
}

fn Lane.has_unsent(self) -> Bool { @queued > 0 or @end is :queued }

fn Lane.send_until(edit self, now: MonotonicTime) {
  require @clock <= now
  claim @accepted == old @accepted and @delivered == old @delivered

  while @has_unsent() {
    link = @link else return
    (size, departure) = @next_packet(link)
    @work_done += link.rate * (min(departure, now) - @clock).micros()
    @clock = min(departure, now)
    if departure > now { return }

    @work_done -= size * work_per_byte
    @queued -= size
    arrival = departure + link.delay
    if size > 0 { @packets.push_back(Packet { size, arrival }) } else { @end = :sent(arrival) }
  }

  // An idle lane saves nothing up for a burst.
  @work_done = 0
  @clock = now
}

// Returns the next packet's size, and when its last byte will have left.
fn Lane.next_packet(self, link: Link) -> (Size, MonotonicTime) {
  size = min(@queued, link.bytes_in(packet_time).clamp(1, max_packet_size))
  work_left = max(size * work_per_byte - @work_done, 0)
  (size, @clock + 1us * work_left.ceil_div(link.rate))
}

fn Link.bytes_in(self, time: Duration) -> Size { @rate * time.ms() / 8000 }
