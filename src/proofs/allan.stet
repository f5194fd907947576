part of allan

proof fn sizes_of_rows(counted: Timing) {
  require counted.is_valid()
  claim every i, extent in counted.stretches { extent.size == counted.rows()[i].size }
}

// Each counted beat takes at least three quarters of one.
proof fn rows_fit_log(ticks: [Nanos], beat: Beat, limits: Limits) {
  require times.is_rising(ticks), ticks.size > 0
  decreases ticks.size
  claim ticks[0] <= ticks[ticks.size - 1]
  claim every row in plain_rows(ticks, beat, limits) {
    3 * (row.size - 1) * beat <= 4 * (ticks[ticks.size - 1] - ticks[0])
  }

  if ticks.size > 1 {
    (before, last) = (ticks[..ticks.size - 1], ticks[ticks.size - 1])
    rows_fit_log(before, beat, limits)
  }
}

proof fn samples_need_ticks(row: [Nanos?], lag: Int, end: Int) {
  require 0 <= end <= row.size
  decreases end
  claim samples.exact_sum(samples.at_lag(row, lag), end).samples <= slots.ticks_in(row[..end]).size

  if end > 0 { samples_need_ticks(row, lag, end - 1) }
}

proof fn all_samples_need_ticks(rows: [List<Nanos?>], lag: Int) {
  decreases rows.size
  claim plain_sum(rows, lag).samples <= stop_rule.ticks_in_all(rows).size

  if rows.last() is some(last) {
    all_samples_need_ticks(rows[..rows.size - 1], lag)
    samples_need_ticks(last, lag, last.size)
  }
}

proof fn supported_lag_fits(ticks: [Nanos], beat: Beat, limits: Limits, lag: Lag) {
  spec rows = plain_rows(ticks, beat, limits)

  require times.is_rising(ticks), supports(rows, lag)

  claim (2 * lag - 1) * beat < (ticks.last() else 0) - (ticks.first() else 0)
  claim plain_sum(rows, lag).samples <= ticks.size

  rows_fit_log(ticks, beat, limits)
  all_samples_need_ticks(rows, lag)
  stop_rule.rows_have_the_ticks(ticks, beat, limits)
}

proof fn rows_are_even(ticks: [Nanos], beat: Beat, limits: Limits) {
  require keeps_beat(ticks, beat, limits.max_missed)
  decreases ticks.size

  spec rows = plain_rows(ticks, beat, limits)
  claim every row in rows { slots.is_even(row, beat) }
  claim if ticks.last() is some(last) { rows[rows.size - 1].last() == some(some(last)) }

  if ticks.last() is some(last) {
    before = ticks[..ticks.size - 1]
    if before.last() is some(previous) {
      (gap, earlier) = (last - previous, plain_rows(before, beat, limits))
      rows_are_even(before, beat, limits)
      if counting.is_counted(gap, beat, limits.max_missed) {
        counting.near_is_nearest(gap, gap / beat, beat)
      }
    }
  }
}

proof fn even_row_sums_to_zero(row: [Nanos?], beat: Beat, lag: Int, end: Int) {
  require slots.is_even(row, beat), end <= row.size
  decreases end
  claim samples.exact_sum(samples.at_lag(row, lag), end).squares == 0

  if end > 0 { even_row_sums_to_zero(row, beat, lag, end - 1) }
}

proof fn even_rows_sum_to_zero(rows: [List<Nanos?>], beat: Beat, lag: Int) {
  require every row in rows { slots.is_even(row, beat) }
  decreases rows.size
  claim plain_sum(rows, lag).squares == 0

  if rows.last() is some(last) {
    even_rows_sum_to_zero(rows[..rows.size - 1], beat, lag)
    even_row_sums_to_zero(last, beat, lag, last.size)
  }
}
