// Finds a clock's beat, which is the time from one tick to the next, and counts the beats in a gap.
import random
import ./tick_log
import ./times { Nanos }

pub type Beat = Nanos where it >= 1

// The most ticks in a row that may be missed without losing count. Past a million, an error of one
// part in a million in the beat would be enough to miscount them.
pub type MaxMissed = Int where 0 <= it <= 1_000_000

// Returns the mean of the gaps that have no missed tick in them. The median tells which those are,
// but wouldn't do by itself: a clock that's out of beat has a long gap and a short one by turns.
pub fn find(ticks: [Nanos]) -> Beat {
  require ticks.size >= 2
  proved require tick_log.is_rising(ticks)

  typical = median_gap(ticks)
  var total = 0, count = 0
  for i in 1..ticks.size {
    gap = ticks[i] - ticks[i - 1]
    if (gap - typical).abs() < typical.ceil_div(2) {
      total += gap
      count += 1
    }
  }

  total.mul_div(1, count, :half_even) else panic("the median is one of the gaps")
}

const sample_size = 1001

// A long log is sampled. Even steps could fall in time with a sensor that misses every nth tick.
fn median_gap(ticks: [Nanos]) -> Int {
  require ticks.size >= 2

  gap_count = ticks.size - 1
  var rng = random.new(0)
  var gaps = List.filled_by(min(gap_count, sample_size), i => {
    at = if gap_count <= sample_size { i } else { rng.below(gap_count) }
    ticks[at + 1] - ticks[at]
  })

  gaps.sort()
  gaps[(gaps.size - 1) / 2]
}

pub type Gap =
  | counted(beats: Int, late_by: Int)  // so many beats, and some nanoseconds more or less
  | uncountable                        // The clock or the logger stopped.
  | too_short                          // One of the two ticks can't be real.

spec fn is_near(gap: Int, beats: Int, beat: Int) -> Bool {
  -beat <= 4 * (gap - beats * beat) <= beat
}

// A gap is counted if it's within a quarter of a beat of a whole number of them.
pub fn measure(gap: Nanos, beat: Beat, max_missed: MaxMissed) -> Gap {
  claim match result {
    :counted(beats, late_by) =>
      1 <= beats <= max_missed + 1 and is_near(gap, beats, beat) and gap == beats * beat + late_by
    :uncountable => 4 * gap >= 3 * beat
      and every beats in 1..=max_missed + 1 { not is_near(gap, beats, beat) }
    :too_short => 4 * gap < 3 * beat
  }

  slack = beat / 4
  if gap - beat < -slack { return :too_short }
  if gap - beat <= slack { return :counted(1, gap - beat) }  // Most gaps need no division.

  whole = gap / beat
  rest = gap % beat
  (beats, late_by) = if rest <= slack { (whole, rest) } else { (whole + 1, rest - beat) }
  if late_by < -slack or beats > max_missed + 1 { :uncountable } else { :counted(beats, late_by) }
}
