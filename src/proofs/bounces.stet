part of bounces

// If a kept tick is in a span, then so is all that's logged in the wait after it.
pub spec fn go_with_their_ticks(ticks: [Nanos], wait: Duration, left_out: Spans) -> Bool {
  every tick in kept(ticks, wait) {
    every time in ticks {
      if left_out.meet(tick, tick) and 0 < time - tick < 1000 * wait.micros() {
        left_out.meet(time, time)
      }
    }
  }
}

// Then it makes no difference whether the spans or the bounces go first.
pub proof fn either_may_go_first(ticks: [Nanos], wait: Duration, left_out: Spans) {
  require times.is_rising(ticks), go_with_their_ticks(ticks, wait, left_out)
  decreases ticks.size
  claim kept(left_out.outside(ticks), wait) == left_out.outside(kept(ticks, wait))

  if ticks.size > 0 { either_may_go_first(ticks[..ticks.size - 1], wait, left_out) }
}

proof fn each_is_kept_or_dropped(ticks: [Nanos], wait: Duration) {
  decreases ticks.size
  claim every time in ticks {
    kept(ticks, wait).has(time) or dropped(ticks, wait).has(time)
  }

  if ticks.size > 0 { each_is_kept_or_dropped(ticks[..ticks.size - 1], wait) }
}

// No tick that's kept by this time bounces after it.
pub spec fn are_over_by(end: Nanos, ticks: [Nanos], wait: Duration) -> Bool {
  every tick in kept(ticks, wait) {
    every time in ticks {
      if tick <= end and 0 < time - tick < 1000 * wait.micros() { time <= end }
    }
  }
}

pub proof fn end_has_bounces(ticks: [Nanos], wait: Duration, last_tick: Nanos, end: Nanos) {
  require times.is_rising(ticks), wait >= 0s, kept(ticks, wait).has(last_tick)
  require is_last_of(end, last_tick, dropped(ticks, wait), wait)
  claim are_over_by(end, ticks, wait)

  kept_are_apart(ticks, wait)
  each_is_kept_or_dropped(ticks, wait)
}
