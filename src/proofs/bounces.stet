part of bounces

// If a kept tick is in a span, then so is all that's logged in the wait after it.
pub spec fn go_with_their_ticks(ticks: [Nanos], wait: Duration, left_out: Spans) -> Bool {
  every tick in kept(ticks, wait) {
    every time in ticks {
      if left_out.meet(tick, tick) and 0 < time - tick < 1000 * wait.micros() {
        left_out.meet(time, time)
      }
    }
  }
}

// Then it makes no difference whether the spans or the bounces go first.
pub proof fn either_may_go_first(ticks: [Nanos], wait: Duration, left_out: Spans) {
  require times.is_rising(ticks), go_with_their_ticks(ticks, wait, left_out)
  decreases ticks.size
  claim kept(left_out.outside(ticks), wait) == left_out.outside(kept(ticks, wait))

  if ticks.last() is some(next) {
    before = ticks[..ticks.size - 1]
    prove go_with_their_ticks(before, wait, left_out)
    either_may_go_first(before, wait, left_out)

    // If it's a bounce and is outside the spans, then so is its tick.
    if kept(before, wait).last() is some(last) { prove kept(ticks, wait).has(last) and last < next }

    next_is_sifted(before, next, wait, left_out)
  }
}

proof fn next_is_sifted(before: [Nanos], next: Nanos, wait: Duration, left_out: Spans) {
  spec so_far = kept(before, wait)

  require times.is_rising(so_far), kept(left_out.outside(before), wait) == left_out.outside(so_far)
  require if so_far.last() is some(last) and next - last < 1000 * wait.micros() {
    left_out.meet(next, next) or not left_out.meet(last, last)
  }

  claim kept(left_out.outside(before + [next]), wait)
    == left_out.outside(kept(before + [next], wait))

  if so_far.last() is some(last) {
    prove every tick in left_out.outside(so_far) { tick <= last }
    prove left_out.meet(last, last) or left_out.outside(so_far).last() == last
  }
}

proof fn each_is_kept_or_dropped(ticks: [Nanos], wait: Duration) {
  decreases ticks.size
  claim every time in ticks {
    kept(ticks, wait).has(time) or dropped(ticks, wait).has(time)
  }

  if ticks.size > 0 { each_is_kept_or_dropped(ticks[..ticks.size - 1], wait) }
}

// No tick that's kept by this time bounces after it.
pub spec fn are_over_by(end: Nanos, ticks: [Nanos], wait: Duration) -> Bool {
  every tick in kept(ticks, wait) {
    every time in ticks {
      if tick <= end and 0 < time - tick < 1000 * wait.micros() { time <= end }
    }
  }
}

pub proof fn end_has_bounces(ticks: [Nanos], wait: Duration, last_tick: Nanos, end: Nanos) {
  require times.is_rising(ticks), wait >= 0s, kept(ticks, wait).has(last_tick)
  require is_last_of(end, last_tick, dropped(ticks, wait), wait)
  claim are_over_by(end, ticks, wait)

  kept_are_apart(ticks, wait)
  each_is_kept_or_dropped(ticks, wait)
}
