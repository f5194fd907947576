// A sensor may fire again just after a tick. That's a bounce, which the user can ask to drop.
part proofs/bounces

import ./spans { Spans }
import ./times { Nanos }

// The plain way to drop bounces. A tick is kept unless it's less than `wait` after the last kept.
pub spec fn kept(ticks: [Nanos], wait: Duration) -> List<Nanos> {
  decreases ticks.size
  claim every tick in result { ticks.has(tick) }  // None is made up.
  claim if times.is_rising(ticks) { times.is_rising(result) }

  next = ticks.last() else return []
  before = kept(ticks[..ticks.size - 1], wait)
  if before.last() is some(last) and next - last < 1000 * wait.micros() { return before }
  before + [next]
}

// The rest of the ticks.
pub spec fn dropped(ticks: [Nanos], wait: Duration) -> List<Nanos> {
  decreases ticks.size
  claim result.size == ticks.size - kept(ticks, wait).size
  claim every tick in result { ticks.has(tick) }
  claim if times.is_rising(ticks) { times.is_rising(result) }

  next = ticks.last() else return []
  before = ticks[..ticks.size - 1]
  is_dropped = kept(before, wait).last() is some(last) and next - last < 1000 * wait.micros()
  if is_dropped { dropped(before, wait) + [next] } else { dropped(before, wait) }
}

pub spec fn are_apart(ticks: [Nanos], wait: Duration) -> Bool {
  every late in 0..ticks.size {
    every early in 0..late { ticks[late] - ticks[early] >= 1000 * wait.micros() }
  }
}

// No two ticks that are kept are less than the wait apart.
pub proof fn kept_are_apart(ticks: [Nanos], wait: Duration) {
  require wait >= 0s
  decreases ticks.size
  claim are_apart(kept(ticks, wait), wait)

  if ticks.size > 0 { kept_are_apart(ticks[..ticks.size - 1], wait) }
}

// A real tick isn't lost: one is kept if nothing was logged in the wait before it.
pub proof fn tick_after_quiet_is_kept(ticks: [Nanos], wait: Duration, at: Size) {
  require at < ticks.size
  require every earlier in ticks[..at] { ticks[at] - earlier >= 1000 * wait.micros() }
  decreases ticks.size
  claim kept(ticks, wait).has(ticks[at])

  if at < ticks.size - 1 { tick_after_quiet_is_kept(ticks[..ticks.size - 1], wait, at) }
}

pub proof fn no_wait_keeps_all(ticks: [Nanos]) {
  require times.is_rising(ticks)
  decreases ticks.size
  claim kept(ticks, 0s) == ticks

  if ticks.size > 0 { no_wait_keeps_all(ticks[..ticks.size - 1]) }
}

// The gap is the nanoseconds since the last tick kept. A long wait has too many for an Int.
pub fn is_bounce(gap: Int, wait: Duration) -> Bool { gap < 1000 * i128(wait.micros()) }

// The bounces that were dropped from a log, and the wait that they came within.
pub data Dropped { times: List<Nanos>, wait: Duration }

pub spec fn is_last_of(last: Nanos, tick: Nanos, too_soon: [Nanos], wait: Duration) -> Bool {
  (last == tick or (too_soon.has(last) and 0 < last - tick < 1000 * wait.micros()))
    and every time in too_soon { time <= last or time - tick >= 1000 * wait.micros() }
}

// Returns the last of a kept tick's bounces, or the tick if it had none.
pub fn last_of(tick: Nanos, too_soon: [Nanos], wait: Duration) -> Nanos {
  proved require times.is_rising(too_soon)
  claim is_last_of(result, tick, too_soon, wait)

  end = too_soon.partition_point(time => is_bounce(time - tick, wait))
  if too_soon[..end].last() is some(last) and last > tick { last } else { tick }
}
