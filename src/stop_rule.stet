// The rule for which of a log's gaps are stops, said in the plain way, one tick at a time. Only its
// limits are compiled. `Timing.of` is proved to give the same rows.
part proofs/stop_rule

import ./beat { Beat }
import ./counting { MaxMissed, is_counted, nearest_beats }
import ./slip { max_briefly_missed }
import ./slots
import ./spans { Spans }
import ./times { Nanos }

pub const default_max_missed = 1000
pub const default_max_slip = 10ms

// What's taken for a stop.
pub data Limits {
  max_missed: MaxMissed = default_max_missed,
  max_slip: Duration = default_max_slip,
  left_out: Spans = Spans.empty(),  // After each, a tick and a tock are checked for slip.
}

// The plain way to divide a log, which gives each stretch's row of beats. A tick goes on the last
// row if the gap before it can be counted, and otherwise begins a new one.
pub spec fn plain_rows(ticks: [Nanos], beat: Beat, limits: Limits) -> List<List<Nanos?>> {
  decreases ticks.size
  claim result.is_empty() == ticks.is_empty()

  last = ticks.last() else return []
  before = ticks[..ticks.size - 1]
  previous = before.last() else return [[last]]
  after_gap(plain_rows(before, beat, limits), previous, last, beat, limits, [last])
}

// Adds `more`, which begins with the tick `next`.
pub spec fn after_gap(
  rows: [List<Nanos?>],
  previous: Nanos,
  next: Nanos,
  beat: Beat,
  limits: Limits,
  more: [Nanos?],
) -> List<List<Nanos?>> {
  opaque

  claim not result.is_empty()

  if rows.last() is some(row) and goes_on(row, previous, next, beat, limits) {
    rows[..rows.size - 1] + [row + slots.missed(nearest_beats(next - previous, beat) - 1) + more]
  } else {
    rows + [more]
  }
}

// A stop may happen to end near the log's beat, and the rate may have wandered far from that. So a
// long gap is only counted if it also ends on time by the row before it. The same goes for the
// gaps before a tick and a tock that follow a span, where the clock may have been knocked.
pub spec fn goes_on(
  row: [Nanos?],
  previous: Nanos,
  next: Nanos,
  beat: Beat,
  limits: Limits,
) -> Bool {
  missed = nearest_beats(next - previous, beat) - 1
  end = row.size + missed
  is_checked = missed > max_briefly_missed or slip.follows_span(row, end, next, limits.left_out)
  is_counted(next - previous, beat, limits.max_missed)
    and (not is_checked or slip.is_on_time(row, end, next, limits.max_slip))
}

// No tick is lost, repeated or made up.
pub proof fn rows_have_the_ticks(ticks: [Nanos], beat: Beat, limits: Limits) {
  decreases ticks.size
  claim ticks_in_all(plain_rows(ticks, beat, limits)) == ticks

  if ticks.size == 1 {} else if ticks.size > 1 {
    before = ticks[..ticks.size - 1]
    rows_have_the_ticks(before, beat, limits)
    tick_is_added(
      plain_rows(before, beat, limits),
      ticks[ticks.size - 1],
      ticks[ticks.size - 2],
      beat,
      limits,
    )
  }
}

pub spec fn ticks_in_all(rows: [List<Nanos?>]) -> List<Nanos> {
  rows.flat_map(row => slots.ticks_in(row))
}
