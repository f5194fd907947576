// A stray tick comes so soon after the one before it that one of them can't be real.
part proofs/strays

import parallel
import ./beat { Beat }
import ./counting { is_counted }
import ./run { Run, all_ticks }
import ./times { Nanos, gaps_in }

// No tick comes less than three quarters of a beat after the one before it.
pub spec fn has_no_stray(ticks: [Nanos], usual: Beat) -> Bool {
  every i in 1..ticks.size { 4 * (ticks[i] - ticks[i - 1]) >= 3 * usual }
}

pub spec fn is_first_stray(ticks: [Nanos], usual: Beat, at: Nanos, gap: Int) -> Bool {
  4 * gap < 3 * usual and any i in 1..ticks.size {
    ticks[i] == at and ticks[i] - ticks[i - 1] == gap and has_no_stray(ticks[..i], usual)
  }
}

// Returns the first stray tick's time, and the gap before it.
pub fn first(runs: [Run], usual: Beat) -> (Nanos, Int)? {
  claim if result is some((at, gap)) {
    is_first_stray(all_ticks(runs), usual, at, gap)
  } else {
    has_no_stray(all_ticks(runs), usual)
  }

  within = parallel.map(runs, each => first_within(each, usual))
  for i, next in runs {
    invariant has_no_stray(all_ticks(runs[..i]), usual)

    proof run.next_run(runs, i)
    proof run.ends_of_runs(runs[..i])
    if i > 0 and is_too_short(next.first - runs[i - 1].last, usual) {
      return (next.first, next.first - runs[i - 1].last)
    }

    if within[i] is some((at, gap)) {
      proof stray_is_first(runs, i, usual, at, gap)
      return (at, gap)
    }
  }

  none
}

fn first_within(part: Run, usual: Beat) -> (Nanos, Int)? {
  claim if result is some((at, gap)) {
    is_first_stray(part.ticks(), usual, at, gap)
  } else {
    has_no_stray(part.ticks(), usual)
  }

  if part.holds_for(usual) {
    proof counted_has_no_stray(part, usual, run.max_empty_slots)
    return none
  }

  ticks = part.slots.ticks()
  for i in 1..ticks.size {
    gap = ticks[i] - ticks[i - 1]
    if is_too_short(gap, usual) { return (ticks[i], gap) }
  }

  none
}

fn is_too_short(gap: Int, usual: Beat) -> Bool { gap < usual - usual / 4 }
