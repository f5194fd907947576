// A stray tick comes so soon after the one before it that one of them can't be real.
part proofs/strays

import parallel
import ./beat { Beat }
import ./counting { is_counted }
import ./run { Run, all_ticks }
import ./times { Nanos, gaps_in }

// No tick comes less than three quarters of a beat after the one before it.
pub spec fn has_no_stray(ticks: [Nanos], beat: Beat) -> Bool {
  every i in 1..ticks.size { 4 * (ticks[i] - ticks[i - 1]) >= 3 * beat }
}

pub spec fn is_first_stray(ticks: [Nanos], beat: Beat, at: Nanos, gap: Int) -> Bool {
  4 * gap < 3 * beat and any i in 1..ticks.size {
    ticks[i] == at and ticks[i] - ticks[i - 1] == gap and has_no_stray(ticks[..i], beat)
  }
}

// Returns the first stray tick's time, and the gap before it.
pub fn first(runs: [Run], beat: Beat) -> (Nanos, Int)? {
  claim if result is some((at, gap)) {
    is_first_stray(all_ticks(runs), beat, at, gap)
  } else {
    has_no_stray(all_ticks(runs), beat)
  }

  within = parallel.map(runs, each => first_within(each, beat))
  for i, next in runs {
    invariant has_no_stray(all_ticks(runs[..i]), beat)

    proof run.next_run(runs, i)
    proof run.ends_of_runs(runs[..i])
    if i > 0 and is_too_short(next.first - runs[i - 1].last, beat) {
      return (next.first, next.first - runs[i - 1].last)
    }

    if within[i] is some((at, gap)) {
      proof stray_is_first(runs, i, beat, at, gap)
      return (at, gap)
    }
  }

  none
}

fn first_within(part: Run, beat: Beat) -> (Nanos, Int)? {
  claim if result is some((at, gap)) {
    is_first_stray(part.ticks(), beat, at, gap)
  } else {
    has_no_stray(part.ticks(), beat)
  }

  if part.holds_for(beat) {
    proof counted_has_no_stray(part, beat, run.max_empty_slots)
    return none
  }

  ticks = part.slots.ticks()
  for i in 1..ticks.size {
    gap = ticks[i] - ticks[i - 1]
    if is_too_short(gap, beat) { return (ticks[i], gap) }
  }

  none
}

fn is_too_short(gap: Int, beat: Beat) -> Bool { gap < beat - beat / 4 }
