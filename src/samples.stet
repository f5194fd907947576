// What the sums are claimed to be: a plain running sum, in exact integers. None of this is
// compiled.
part proofs/samples

import ./bits
import ./times { Nanos }

// A sample needs all three of its ticks.
pub spec fn second_difference(early: Nanos?, middle: Nanos?, late: Nanos?) -> Int? {
  if early is some(a) and middle is some(b) and late is some(c) { c - 2 * b + a } else { none }
}

// The samples of three rows of beats that are laid side by side.
pub spec fn across(early: [Nanos?], middle: [Nanos?], late: [Nanos?]) -> List<Int?> {
  opaque

  claim result.size == min(early.size, min(middle.size, late.size))
  claim every i, sample in result { sample == second_difference(early[i], middle[i], late[i]) }

  size = min(early.size, min(middle.size, late.size))
  range_list(0, size).map(i => second_difference(early[i], middle[i], late[i]))
}

pub spec fn fit_ints(samples: [Int?]) -> Bool {
  every sample in samples {
    if sample is some(difference) { difference.abs() <= times.max_seconds * times.second }
  }
}

// So many of a row's beats, from a slot on.
pub spec fn part_of(row: [Nanos?], slot: Int, count: Int) -> List<Nanos?> {
  if 0 <= slot <= slot + count <= row.size { row[slot..slot + count] } else { [] }
}

pub spec data ExactSum { squares: Int = 0, samples: Int = 0 }

pub spec fn ExactSum.plus(self, other: ExactSum) -> ExactSum {
  ExactSum { squares: @squares + other.squares, samples: @samples + other.samples }
}

// Adds up the samples before `end`.
pub spec fn exact_sum(samples: [Int?], end: Int) -> ExactSum {
  decreases end
  claim result.squares >= 0 and result.samples >= 0

  if end <= 0 { return ExactSum {} }
  before = exact_sum(samples, end - 1)
  some(some(sample)) = samples.get(end - 1) else return before
  before.plus(ExactSum { squares: sample * sample, samples: 1 })
}

// The sample around each beat of a row, for an interval of so many ticks.
pub spec fn at_lag(row: [Nanos?], lag: Int) -> List<Int?> {
  opaque

  claim result.size == row.size
  claim every i, sample in result {
    sample == second_difference(row.get(i - lag) else none, row[i], row.get(i + lag) else none)
  }

  range_list(0, row.size)
    .map(i => second_difference(row.get(i - lag) else none, row[i], row.get(i + lag) else none))
}

// Pools every sample in each of the rows. None has ticks from two of them.
pub spec fn plain_sum(rows: [List<Nanos?>], lag: Int) -> ExactSum {
  claim result.squares >= 0 and result.samples >= 0

  last = rows.last() else return ExactSum {}
  plain_sum(rows[..rows.size - 1], lag).plus(exact_sum(at_lag(last, lag), last.size))
}

// A bit is set for each sample, and for nothing else before `end`.
pub spec fn are_marked(samples: [Int?], known: [u32], end: Int) -> Bool {
  samples.size <= end <= 32 * known.size
    and every i in 0..end { bits.has(known, i) == (samples.get(i) is some(some(_))) }
}
