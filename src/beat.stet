// Finds a clock's beat, which is the time from one tick to the next.
part proofs/beat

import parallel
import random
import ./run { Run }
import ./tally { Lengths, Tally, swings_in }
import ./times { Nanos, gaps_in, is_rising }

pub type Beat = Nanos where it >= 1

// A gap is single if it's near the log's typical one. The lower limit is well above a half, so that
// single beats are never mixed with double ones.
spec fn is_single(gap: Int, typical: Int) -> Bool {
  5 * gap > 3 * typical and 2 * gap < 3 * typical
}

// The middle gap is the median, unless gaps that short never come twice in a row. Then they're a
// tick without its tock, or a sensor's echo, and it's the shortest length that does.
spec fn is_middle(gaps: [Int], middle: Int) -> Bool {
  is_long_enough(gaps, middle) and not is_long_enough(gaps, middle - 1)
}

spec fn is_long_enough(gaps: [Int], limit: Int) -> Bool {
  2 * gaps.count(gap => gap <= limit) >= gaps.size and (gaps.size < 2 or has_pair(gaps, limit))
}

spec fn has_pair(gaps: [Int], limit: Int) -> Bool {
  any i in 1..gaps.size { gaps[i - 1] <= limit and gaps[i] <= limit }
}

spec fn is_mean(beat: Int, gaps: [Int]) -> Bool {
  gaps.size > 0 and 2 * (beat * gaps.size - gaps.sum()).abs() <= gaps.size
}

// It's half of the mean swing, or if there's none, the mean of the single gaps.
spec fn is_beat_by(beat: Int, gaps: [Int], is_taken: fn(Int) -> Bool) -> Bool {
  swings = swings_in(gaps, is_taken)
  if swings.is_empty() { return is_mean(beat, gaps.filter(is_taken)) }
  (2 * beat * swings.size - swings.sum()).abs() <= swings.size
}

// However long the log is, its single gaps are those near the middle one.
pub spec fn is_beat_of(gaps: [Int], beat: Beat) -> Bool {
  any typical in gaps {
    is_middle(gaps, typical) and is_beat_by(beat, gaps, gap => is_single(gap, typical))
  }
}

// Claims about harm go by the beat that the clock really has, and not by the log's typical gap.
pub spec fn is_one_real_beat(gap: Int, real: Beat) -> Bool { 8 * (gap - real).abs() <= real }

// Each gap is one beat, or at least two, give or take an eighth of a beat.
pub spec fn are_gaps_of(gaps: [Int], real: Beat) -> Bool {
  every gap in gaps { is_one_real_beat(gap, real) or 8 * gap >= 15 * real }
}

// Two of them are in a row, so they can't be the shorter half of a longer beat.
pub spec fn are_mostly_one_real_beat(gaps: [Int], real: Beat) -> Bool {
  2 * gaps.count(gap => is_one_real_beat(gap, real)) > gaps.size and any i in 1..gaps.size {
    is_one_real_beat(gaps[i - 1], real) and is_one_real_beat(gaps[i], real)
  }
}

pub spec fn is_beat_by_real_beats(beat: Int, gaps: [Int], real: Beat) -> Bool {
  is_beat_by(beat, gaps, gap => is_one_real_beat(gap, real))
}

// Goes by the gaps that have no missed tick in them. A typical one tells which those are, but
// wouldn't do by itself: a clock that's out of beat has a long gap and a short one by turns.
pub fn find_beat(runs: [Run]) -> Beat {
  spec gaps = gaps_in(run.all_ticks(runs))
  proved require is_rising(run.all_ticks(runs)) and gaps.size > 0
  claim is_beat_of(gaps, result)

  gap_count = runs.sum(each => each.tick_count) - 1
  var low: Nanos = 1, high: Nanos = runs[runs.size - 1].last - runs[0].first
  var likely = likely_bounds(runs)
  proof {
    run.counts_add_up(runs)
    run.ends_of_runs(runs)
    gaps_fit_log(run.all_ticks(runs))
  }

  // Narrows down where the middle gap is, until that leaves no doubt about which gaps are single.
  // Finding it exactly would take many passes over the log.
  loop {
    invariant has_middle(gaps, low, high)

    // It takes a limit on each side to close in on the middle gap, and the likely ones come in such
    // pairs. So the test below, which costs two passes itself, waits until two have been tried.
    for _ in 0..2 {
      invariant has_middle(gaps, low, high)

      limit = likely.pop() else (low + (high - low) / 2)
      if not low <= limit < high { continue }
      if reaches_middle(runs, gap_count, limit) { high = limit } else { low = limit + 1 }
    }

    // Some lengths are single wherever the middle gap is, and others only may be. No doubt is left
    // if no gap has one of those.
    (lowest, highest) = (single_lengths(low), single_lengths(high))
    surely = Lengths { shortest: highest.shortest, longest: lowest.longest }
    perhaps = Lengths { shortest: lowest.shortest, longest: highest.longest }
    singles = Tally.of(runs, surely)
    if singles.count == Tally.of(runs, perhaps).count {
      found = of_singles(singles)
      proof no_doubt_is_left(gaps, low, high, surely, perhaps, singles, found)
      return found
    }
  }
}

// Tells whether the middle gap is no longer than the limit.
fn reaches_middle(runs: [Run], gap_count: Size, limit: Nanos) -> Bool {
  spec gaps = gaps_in(run.all_ticks(runs))
  proved require is_rising(run.all_ticks(runs)) and gap_count == gaps.size
  claim result == is_long_enough(gaps, limit)

  lengths = Lengths { shortest: 0, longest: limit }
  within = Tally.of(runs, lengths)
  proof tally.same_swings(gaps, gap => lengths.include(gap), gap => gap <= limit)
  proof tally.swings_are_pairs(gaps, gap => gap <= limit)
  prove within.count == gaps.count(gap => gap <= limit)
  2 * within.count >= gap_count and (gap_count < 2 or within.swings > 0)
}

// Returns the lengths that are single, in a log with this typical gap.
pub fn single_lengths(typical: Nanos) -> Lengths {
  longest = (3 * i128(typical) - 1) / 2
  Lengths { shortest: Int(3 * i128(typical) / 5 + 1), longest: Int(min(longest, Int.max_value())) }
}

// A swing has a tick and a tock, so missed ticks can't leave more of one than of the other.
pub fn of_singles(singles: Tally) -> Beat {
  claim gives_beat(singles, result)

  (total, beats) = if singles.swings > 0 {
    (i128(singles.swings_total), 2 * singles.swings)
  } else {
    (i128(singles.total), singles.count)
  }

  Int(total.div_round(beats, :half_even) else panic("the typical gap is one of the gaps"))
}

const sample_size = 1001

// Returns two pairs of lengths that the middle gap is likely to be between. They only save time.
// The last two, which are tried first, are wide enough that most runs need no pass over their gaps.
fn likely_bounds(runs: [Run]) -> List<Int> {
  sample = sampled_gaps(runs).sorted()

  // If two gaps take turns, the one above the median is the longer.
  (below, above) = (sample[sample_size * 9 / 20], sample[sample_size * 11 / 20])
  [below - 1, above, above - above / 16, above.saturating_add(above / 16)]
}

// The sample is random, since even steps could fall in time with a sensor that misses every nth
// tick. That would give the same beat, but after more passes.
fn sampled_gaps(runs: [Run]) -> List<Int> {
  var ends = List<Size>()
  for next in runs { ends.push((ends.last() else 0) + next.tick_count) }

  gap_count = ends[ends.size - 1] - 1
  var rng = random.new(0)
  sample = List.filled_by(sample_size, _ => rng.below(gap_count))
  parallel.map(sample, at => gap_after(runs, ends, at))
}

// Each of `ends` is the number of ticks up to the end of a run.
fn gap_after(runs: [Run], ends: [Size], tick: Size) -> Int {
  i = ends.partition_point(end => end <= tick)
  if tick + 1 == ends[i] { return runs[i + 1].first - runs[i].last }
  number = tick - (ends[i] - runs[i].tick_count)
  runs[i].slots.tick(number + 1) - runs[i].slots.tick(number)
}
