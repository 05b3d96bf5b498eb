// When each byte of a stream should arrive. Only claims use this.
//
// An ideal line has no packets. It sends bits one after another at its link's rate, and saves
// nothing up while it's idle or has no link. A byte arrives when its last bit has left, and the
// delay of that moment's link has passed.
import ./lane { Link }

// Times are in microseconds, and so amounts are in millionths of a bit.
pub const byte_amount = 8_000_000

pub spec data IdealLine {
  now: Int,
  link: Link?,
  given: Int,           // The amount that has been put in.
  sent: Int,            // How much of that has left.
  arrivals: List<Int>,  // When each byte that has left will arrive.
}

pub spec fn micros(time: MonotonicTime) -> Int { (time - MonotonicTime.distant_past()).micros() }

pub spec fn unused(now: MonotonicTime) -> IdealLine {
  IdealLine { now: micros(now), link: none, given: 0, sent: 0, arrivals: [] }
}

pub spec fn IdealLine.with_link(self, link: Link?) -> IdealLine { IdealLine { ..self, link } }

pub spec fn IdealLine.with_bytes(self, count: Int) -> IdealLine {
  IdealLine { ..self, given: @given + count * byte_amount }
}

// Lets time pass.
pub spec fn IdealLine.at(self, time: MonotonicTime) -> IdealLine {
  now = micros(time)
  link = @link else return IdealLine { ..self, now }
  sent = min(@sent + link.rate * (now - @now), @given)
  arrivals = range_list(@arrivals.size, sent / byte_amount).map(byte => {
    @now + ((byte + 1) * byte_amount - @sent).ceil_div(link.rate) + link.delay.micros()
  })

  IdealLine { ..self, now, sent, arrivals: @arrivals + arrivals }
}
