// A sensor may fire again just after a tick. That's a bounce, which the user can ask to drop.
import ./times { Nanos }

// The plain way to drop bounces. A tick is kept unless it's less than `wait` after the last kept.
pub spec fn kept(ticks: [Nanos], wait: Duration) -> List<Nanos> {
  decreases ticks.size

  next = ticks.last() else return []
  before = kept(ticks[..ticks.size - 1], wait)
  if before.last() is some(last) and next - last < 1000 * wait.micros() { return before }
  before + [next]
}

// The gap is the nanoseconds since the last tick kept. A long wait has too many for an Int.
pub fn is_bounce(gap: Int, wait: Duration) -> Bool { gap < 1000 * i128(wait.micros()) }
