// Finds a clock's beat, which is the time from one tick to the next, and counts the beats in a gap.
part proofs/beat

import parallel
import random
import ./run { Run }
import ./times { Nanos }

pub type Beat = Nanos where it >= 1

// The most ticks in a row that may be missed without losing count. Past a million, an error of one
// part in a million in the beat would be enough to miscount them.
pub type MaxMissed = Int where 0 <= it <= 1_000_000

// Returns the mean of the gaps that have no missed tick in them. The median tells which those are,
// but wouldn't do by itself: a clock that's out of beat has a long gap and a short one by turns.
// The runs are a log's, and have at least two ticks in all.
pub fn find(runs: [Run]) -> Beat {
  var usual = Usual { typical: median_gap(runs) }
  for i, run in runs {
    if i > 0 { usual.add_gap(run.first - runs[i - 1].last) }
    if usual.are_the_singles(run.gaps.beat) {
      usual.total += run.gaps.singles_total
      usual.count += run.gaps.singles
    } else {
      usual.add_gaps(run.slots.ticks())
    }
  }

  usual.mean()
}

// Guesses the beat from the first few of some rising ticks. So few gaps might have missed ticks in
// half of them, so it goes by a shorter one than the median.
pub fn guess(ticks: [Nanos]) -> Beat {
  few = ticks.first_items(65)
  if few.size < 2 { return times.second }
  gaps = List.filled_by(few.size - 1, i => few[i + 1] - few[i]).sorted()
  var usual = Usual { typical: gaps[gaps.size / 4] }
  usual.add_gaps(few)
  usual.mean()
}

// Adds up the gaps that are within half of a typical one.
type Usual { typical: Int, total: Int = 0, count: Int = 0 }

fn Usual.has(self, gap: Int) -> Bool { (gap - @typical).abs() < @typical.ceil_div(2) }

fn Usual.add_gap(edit self, gap: Int) {
  if @has(gap) {
    @total += gap
    @count += 1
  }
}

fn Usual.add_gaps(edit self, ticks: [Nanos]) {
  for i in 1..ticks.size { @add_gap(ticks[i] - ticks[i - 1]) }
}

// Returns true only if every gap of one such beat is usual, and none of two or more beats is.
fn Usual.are_the_singles(self, beat: Beat) -> Bool {
  longer_by = beat - @typical
  reach = @typical.ceil_div(2)
  longer_by.abs() < reach - beat / 4 and longer_by >= reach - (beat - beat / 4)
}

fn Usual.mean(self) -> Beat {
  @total.mul_div(1, @count, :half_even) else panic("the typical gap is one of the gaps")
}

const sample_size = 1001

// A long log is sampled. Even steps could fall in time with a sensor that misses every nth tick.
fn median_gap(runs: [Run]) -> Int {
  var ends = List<Size>()
  for run in runs { ends.push((ends.last() else 0) + run.tick_count) }

  gap_count = ends[ends.size - 1] - 1
  var rng = random.new(0)
  var gaps = if gap_count <= sample_size {
    List.filled_by(gap_count, at => gap_after(runs, ends, at))
  } else {
    sample = List.filled_by(sample_size, _ => rng.below(gap_count))
    parallel.map(sample, at => gap_after(runs, ends, at))
  }

  gaps.sort()
  gaps[(gaps.size - 1) / 2]
}

// `ends` has the number of ticks up to the end of each run.
fn gap_after(runs: [Run], ends: [Size], tick: Size) -> Int {
  i = ends.partition_point(end => end <= tick)
  if tick + 1 == ends[i] { return runs[i + 1].first - runs[i].last }
  number = tick - (ends[i] - runs[i].tick_count)
  runs[i].slots.tick(number + 1) - runs[i].slots.tick(number)
}

pub type Gap =
  | counted(beats: Int, late_by: Int)  // so many beats, and some nanoseconds more or less
  | uncountable                        // The clock or the logger stopped.
  | too_short                          // One of the two ticks can't be real.

pub spec fn is_near(gap: Int, beats: Int, beat: Int) -> Bool {
  -beat <= 4 * (gap - beats * beat) <= beat
}

pub spec fn nearest_beats(gap: Int, beat: Beat) -> Int {
  opaque

  (2 * gap + beat) / (2 * beat)
}

pub spec fn is_counted(gap: Int, beat: Beat, max_missed: Int) -> Bool {
  opaque

  beats = nearest_beats(gap, beat)
  1 <= beats <= max_missed + 1 and is_near(gap, beats, beat)
}

// A gap is counted if it's within a quarter of a beat of a whole number of them.
pub fn measure(gap: Nanos, beat: Beat, max_missed: MaxMissed) -> Gap {
  claim match result {
    :counted(beats, late_by) =>
      1 <= beats <= max_missed + 1 and is_near(gap, beats, beat) and gap == beats * beat + late_by
    :uncountable => 4 * gap >= 3 * beat
      and every beats in 1..=max_missed + 1 { not is_near(gap, beats, beat) }
    :too_short => 4 * gap < 3 * beat
  }

  claim (result is :counted(_, _)) == is_counted(gap, beat, max_missed)
  claim if result is :counted(beats, _) { beats == nearest_beats(gap, beat) }

  slack = beat / 4
  if gap - beat < -slack { return :too_short }
  if gap - beat <= slack { return :counted(1, gap - beat) }  // Most gaps need no division.

  whole = gap / beat
  rest = gap % beat
  (beats, late_by) = if rest <= slack { (whole, rest) } else { (whole + 1, rest - beat) }
  if late_by < -slack or beats > max_missed + 1 { :uncountable } else { :counted(beats, late_by) }
}
