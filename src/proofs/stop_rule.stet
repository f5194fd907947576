part of stop_rule

proof fn row_is_added(rows: [List<Nanos?>], row: [Nanos?]) {
  claim ticks_in_all(rows + [row]) == ticks_in_all(rows) + slots.ticks_in(row)
}

proof fn tick_is_added(
  rows: [List<Nanos?>],
  tick: Nanos,
  previous: Nanos,
  beat: Beat,
  limits: Limits,
) {
  claim ticks_in_all(after_gap(rows, previous, tick, beat, limits, [tick]))
    == ticks_in_all(rows) + [tick]

  if rows.last() is some(row) {
    (most, missed) = (rows[..rows.size - 1], nearest_beats(tick - previous, beat) - 1)
    slots.none_is_made_up(missed)
    slots.ticks_join(row, slots.missed(missed))
    row_is_added(most, row)
  }
}

pub proof fn rows_rise(ticks: [Nanos], beat: Beat, limits: Limits) {
  require times.is_rising(ticks)
  claim every row in plain_rows(ticks, beat, limits) { times.is_rising(slots.ticks_in(row)) }

  rows_have_the_ticks(ticks, beat, limits)
}

pub proof fn rows_pass_long_gap_check(ticks: [Nanos], beat: Beat, limits: Limits) {
  decreases ticks.size
  claim every row in plain_rows(ticks, beat, limits) {
    row.last() is some(some(_)) and slip.passes_long_gap_check(row, 0, limits.max_slip)
  }

  if ticks.size > 1 {
    (before, previous, last) =
      (ticks[..ticks.size - 1], ticks[ticks.size - 2], ticks[ticks.size - 1])
    rows = plain_rows(before, beat, limits)
    rows_pass_long_gap_check(before, beat, limits)
    if goes_on(rows[rows.size - 1], previous, last, beat, limits) {
      slip.long_gap_check_of_next_tick(
        rows[rows.size - 1],
        nearest_beats(last - previous, beat) - 1,
        last,
        0,
        limits.max_slip,
      )
    }
  }
}

pub proof fn rows_pass_span_check(ticks: [Nanos], beat: Beat, limits: Limits) {
  decreases ticks.size
  claim every row in plain_rows(ticks, beat, limits) {
    row.size > 0 and slip.passes_span_check(row, 1, limits.left_out, limits.max_slip)
  }

  if ticks.size > 1 {
    (before, previous, last) =
      (ticks[..ticks.size - 1], ticks[ticks.size - 2], ticks[ticks.size - 1])
    rows = plain_rows(before, beat, limits)
    rows_pass_span_check(before, beat, limits)
    if goes_on(rows[rows.size - 1], previous, last, beat, limits) {
      missed = nearest_beats(last - previous, beat) - 1
      slip.span_check_of_next_tick(
        rows[rows.size - 1],
        missed,
        last,
        1,
        limits.left_out,
        limits.max_slip,
      )
    }
  }
}
