part of join

proof fn counted_by_more(part: Run, beat: Beat, fewer: Int, more: Int) {
  require part.is_counted_by(beat, fewer), fewer <= more
  claim part.is_counted_by(beat, more) and part.slots.row == run.placed(part.ticks(), beat)
  claim are_within(part.ticks(), beat, fewer)

  prove every i in 1..part.ticks().size {
    is_counted(part.ticks()[i] - part.ticks()[i - 1], beat, fewer)
  }
}

spec fn are_within(ticks: [Nanos], beat: Beat, max_missed: Int) -> Bool {
  every i in 1..ticks.size { is_counted(ticks[i] - ticks[i - 1], beat, max_missed) }
}

// No long gap slips within the last so many slots of the last row.
spec fn end_passes_long_gap_check(rows: [List<Nanos?>], count: Int, limits: Limits) -> Bool {
  rows.last() is some(row)
    and slip.passes_long_gap_check(row, row.size - count + max_briefly_missed + 1, limits.max_slip)
}

// Nor does a tick that follows a span, but for the first of those slots.
spec fn end_passes_span_check(rows: [List<Nanos?>], count: Int, limits: Limits) -> Bool {
  rows.last() is some(row)
    and slip.passes_span_check(row, row.size - count + 1, limits.left_out, limits.max_slip)
}

// Ticks whose gaps are all counted, and don't slip, stay together on the row that the first of them
// goes on.
proof fn counted_ticks_stay_together(before: [Nanos], ticks: [Nanos], beat: Beat, limits: Limits) {
  require ticks.size > 0, are_within(ticks, beat, limits.max_missed)

  spec placed = run.placed(ticks, beat)
  spec rows = plain_rows(before, beat, limits)
  spec joined = after_gap(rows, before.last() else 0, ticks[0], beat, limits, placed)

  require are_within(ticks, beat, max_briefly_missed)
    or end_passes_long_gap_check(joined, placed.size, limits)
  require end_passes_span_check(joined, placed.size, limits)
  decreases ticks.size

  claim plain_rows(before + ticks, beat, limits) == joined

  (most, last) = (ticks[..ticks.size - 1], ticks[ticks.size - 1])
  if most.last() is some(previous) {
    (fewer, missed) = (run.placed(most, beat), nearest_beats(last - previous, beat) - 1)
    shorter = after_gap(rows, before.last() else 0, ticks[0], beat, limits, fewer)
    row = shorter[shorter.size - 1]
    last_row_grows(rows, before.last() else 0, ticks[0], beat, limits, fewer, missed, last)
    if not are_within(ticks, beat, max_briefly_missed) {
      slip.long_gap_check_of_next_tick(
        row,
        missed,
        last,
        row.size - fewer.size + max_briefly_missed + 1,
        limits.max_slip,
      )
    }

    slip.span_check_of_next_tick(
      row,
      missed,
      last,
      row.size - fewer.size + 1,
      limits.left_out,
      limits.max_slip,
    )
    counted_ticks_stay_together(before, most, beat, limits)
    unfold after_gap(shorter, previous, last, beat, limits, [last])
  }
}

proof fn last_row_grows(
  rows: [List<Nanos?>],
  previous: Nanos,
  next: Nanos,
  beat: Beat,
  limits: Limits,
  more: [Nanos?],
  missed: Int,
  last: Nanos,
) {
  require more.last() is some(some(_))

  spec shorter = after_gap(rows, previous, next, beat, limits, more)
  spec row = shorter[shorter.size - 1]
  claim row.last() is some(some(_))
  claim after_gap(rows, previous, next, beat, limits, more + slots.missed(missed) + [some(last)])
    == shorter[..shorter.size - 1] + [row + slots.missed(missed) + [some(last)]]
}

spec fn rows_with_run(runs: [Run], next: Run, beat: Beat, limits: Limits) -> List<List<Nanos?>> {
  before = all_ticks(runs)
  after_gap(
    plain_rows(before, beat, limits),
    before.last() else 0,
    next.first,
    beat,
    limits,
    next.slots.row,
  )
}

proof fn rows_of_next_run(runs: [Run], next: Run, beat: Beat, limits: Limits) {
  spec rows = rows_with_run(runs, next, beat, limits)

  require next.is_counted_by(beat, limits.max_missed),
    end_passes_span_check(rows, next.slots.size, limits)
  require next.is_counted_by(beat, max_briefly_missed)
    or end_passes_long_gap_check(rows, next.slots.size, limits)

  claim all_ticks(runs + [next]) == all_ticks(runs) + next.ticks()
  claim plain_rows(all_ticks(runs) + next.ticks(), beat, limits) == rows

  counted_by_more(next, beat, limits.max_missed, limits.max_missed)

  counted_ticks_stay_together(all_ticks(runs), next.ticks(), beat, limits)
}

proof fn last_run_ends_row(joined: Joined, rows: [List<Nanos?>]) {
  require joined.has_rows(rows), rows.size > 0

  spec (open, row) = (joined.stretches[rows.size - 1], rows[rows.size - 1])
  spec (runs, starts) = (joined.runs[open.first_run..], joined.starts[open.first_run..])
  claim stretches.are_in_order(runs, starts) and stretches.row_of(runs, starts) == row
  claim open.size == row.size == starts[runs.size - 1] + runs[runs.size - 1].slots.size

  stretches.size_of_row(runs, starts)
}
