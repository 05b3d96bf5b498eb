// Why a lane's packets arrive when the ideal line's bytes do.
part of lane

// What the line would have sent by `time`, if it stayed busy on this link.
spec fn sent_by(line: IdealLine, link: Link, time: Int) -> Int {
  line.sent + link.rate * (time - line.now)
}

// The byte's last bit leaves this busy line just a delay before `arrival`.
spec fn leaves_for(line: IdealLine, link: Link, byte: Int, arrival: Int) -> Bool {
  departure = arrival - link.delay.micros()
  sent_by(line, link, departure - 1) < (byte + 1) * byte_amount <= sent_by(line, link, departure)
}

// The line has sent `packed` bytes that are in packets, and `work_done` of an unfinished one, all
// of which left on the current link.
spec fn keeps_pace(line: IdealLine, packed: Int, work_done: Int, clock: MonotonicTime) -> Bool {
  0 <= packed
    and 0 <= work_done
    and line.sent == packed * byte_amount + work_done
    and line.sent <= line.given
    and line.arrivals.size == line.sent / byte_amount
    and match line.link {
      none => work_done < byte_amount
      some(link) => line.now == micros(clock)
        and work_done < link.packet_size() * byte_amount
        and every byte in packed..line.arrivals.size {
          leaves_for(line, link, byte, line.arrivals[byte])
        }
    }
}

// A packet arrives after all its bytes are due, and within 10 ms of when its first is.
spec fn is_on_time(packet: Packet, arrivals: [Int]) -> Bool {
  0 < packet.size == arrivals.size
    and micros(packet.arrival) <= arrivals[0] + 10_000
    and (packet.arrival == MonotonicTime.distant_future()
      or every arrival in arrivals { arrival <= micros(packet.arrival) })
}

spec fn are_on_time(packets: [Packet], arrivals: [Int]) -> Bool {
  first = packets.first() else return arrivals.is_empty()
  first.size <= arrivals.size
    and is_on_time(first, arrivals[..first.size])
    and are_on_time(packets[1..], arrivals[first.size..])
}

proof fn one_more_on_time(packets: [Packet], arrivals: [Int], packet: Packet, more: [Int]) {
  require are_on_time(packets, arrivals), is_on_time(packet, more)
  claim are_on_time(packets + [packet], arrivals + more)
  decreases packets.size

  if packets.first() is some(first) {
    one_more_on_time(packets[1..], arrivals[first.size..], packet, more)
  }
}

proof fn passing_time(
  line: IdealLine,
  packed: Int,
  work_done: Int,
  clock: MonotonicTime,
  now: MonotonicTime,
) {
  require keeps_pace(line, packed, work_done, clock), clock <= now
  claim line.arrivals.is_prefix_of(line.at(now).arrivals)
  claim line.at(now).arrivals.size == line.at(now).sent / byte_amount
  claim if line.link is some(link) {
    every byte in packed..line.at(now).arrivals.size {
      leaves_for(line, link, byte, line.at(now).arrivals[byte])
    }
  }
}

proof fn sends_on_time(
  before: IdealLine,
  line: IdealLine,
  link: Link,
  packets: [Packet],
  delivered: Int,
  packed: Int,
  packet: Packet,
  departure: MonotonicTime,
) {
  require 0 <= delivered <= packed, packed + packet.size <= line.arrivals.size
  require are_on_time(packets, line.arrivals[delivered..packed])
  require every byte in packed..line.arrivals.size {
    leaves_for(before, link, byte, line.arrivals[byte])
  }

  require (packed + packet.size) * byte_amount <= sent_by(before, link, micros(departure))
  require sent_by(before, link, micros(departure) - 1) < (packed + link.packet_size()) * byte_amount
  require packet.arrival == departure + link.delay
  claim if packet.size > 0 {
    are_on_time(packets + [packet], line.arrivals[delivered..packed + packet.size])
  }

  if packet.size > 0 {
    more = line.arrivals[packed..packed + packet.size]
    prove micros(departure) <= line.arrivals[packed] - link.delay.micros() + 10_000
    one_more_on_time(packets, line.arrivals[delivered..packed], packet, more)
  }
}

proof fn unfinished_packet_is_recent(
  line: IdealLine,
  packed: Int,
  work_done: Int,
  clock: MonotonicTime,
) {
  require keeps_pace(line, packed, work_done, clock)
  claim if line.arrivals.get(packed) is some(arrival) { line.now < arrival + 10_000 }

  if line.link is some(link) {
    // After its first byte, the rest of a packet leaves within 10 ms.
    prove (link.packet_size() - 1) * byte_amount <= link.rate * 10_000
  }
}
