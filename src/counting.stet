// Counts the beats in a gap, by a beat that has been found or guessed.
part proofs/counting

import ./beat { Beat }
import ./times { Nanos }

// The most ticks in a row that may be missed without losing count. Past a million, an error of one
// part in a million in the beat would be enough to miscount them.
pub type MaxMissed = Int where 0 <= it <= 1_000_000

pub type Gap =
  | counted(beats: Int, late_by: Int)  // so many beats, and some nanoseconds more or less
  | uncountable                        // The clock or the logger stopped.
  | too_short                          // One of the two ticks can't be real.

pub spec fn is_near(gap: Int, beats: Int, beat: Int) -> Bool {
  -beat <= 4 * (gap - beats * beat) <= beat
}

pub spec fn nearest_beats(gap: Int, beat: Beat) -> Int {
  opaque

  (2 * gap + beat) / (2 * beat)
}

pub spec fn is_counted(gap: Int, beat: Beat, max_missed: Int) -> Bool {
  opaque

  beats = nearest_beats(gap, beat)
  1 <= beats <= max_missed + 1 and is_near(gap, beats, beat)
}

// A gap that really had so many beats gets that count or none, unless it's three quarters of a beat
// or more from that many of the log's. A long one can be, so Timing checks those again.
pub proof fn gap_is_not_miscounted(gap: Nanos, beat: Beat, max_missed: MaxMissed, real_beats: Int) {
  require 4 * (gap - real_beats * beat).abs() < 3 * beat
  claim if measure(gap, beat, max_missed) is :counted(beats, _) { beats == real_beats }
}

// A gap is counted if it's within a quarter of a beat of a whole number of them.
pub fn measure(gap: Nanos, beat: Beat, max_missed: MaxMissed) -> Gap {
  claim match result {
    :counted(beats, late_by) =>
      1 <= beats <= max_missed + 1 and is_near(gap, beats, beat) and gap == beats * beat + late_by
    :uncountable => 4 * gap >= 3 * beat
      and every beats in 1..=max_missed + 1 { not is_near(gap, beats, beat) }
    :too_short => 4 * gap < 3 * beat
  }

  claim (result is :counted(_, _)) == is_counted(gap, beat, max_missed)
  claim if result is :counted(beats, _) { beats == nearest_beats(gap, beat) }

  slack = beat / 4
  if gap - beat < -slack { return :too_short }
  if gap - beat <= slack { return :counted(1, gap - beat) }  // Most gaps need no division.

  whole = gap / beat
  rest = gap % beat
  (beats, late_by) = if rest <= slack { (whole, rest) } else { (whole + 1, rest - beat) }
  if late_by < -slack or beats > max_missed + 1 { :uncountable } else { :counted(beats, late_by) }
}
