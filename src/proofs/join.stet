part of join

proof fn counted_by_more(part: Run, usual: Beat, fewer: Int, more: Int) {
  require part.is_counted_by(usual, fewer), fewer <= more
  claim part.is_counted_by(usual, more) and part.slots.row == run.placed(part.ticks(), usual)
  claim are_within(part.ticks(), usual, fewer)

  prove every i in 1..part.ticks().size {
    is_counted(part.ticks()[i] - part.ticks()[i - 1], usual, fewer)
  }
}

spec fn are_within(ticks: [Nanos], usual: Beat, max_missed: Int) -> Bool {
  every i in 1..ticks.size { is_counted(ticks[i] - ticks[i - 1], usual, max_missed) }
}

// No long gap slips within the last so many slots of the last row.
spec fn end_passes_long_gap_check(rows: [List<Nanos?>], count: Int, limits: Limits) -> Bool {
  rows.last() is some(row)
    and slip.passes_long_gap_check(row, row.size - count + max_briefly_missed + 1, limits.max_slip)
}

// Nor does a tick that follows a span, but for the first of those slots.
spec fn end_passes_span_check(rows: [List<Nanos?>], count: Int, limits: Limits) -> Bool {
  rows.last() is some(row)
    and slip.passes_span_check(row, row.size - count + 1, limits.left_out, limits.max_slip)
}

// Ticks whose gaps are all counted, and don't slip, stay together on the row that the first of them
// goes on.
proof fn counted_ticks_stay_together(before: [Nanos], ticks: [Nanos], usual: Beat, limits: Limits) {
  require ticks.size > 0, are_within(ticks, usual, limits.max_missed)

  spec placed = run.placed(ticks, usual)
  spec rows = plain_rows(before, usual, limits)
  spec joined = after_gap(rows, before.last() else 0, ticks[0], usual, limits, placed)

  require are_within(ticks, usual, max_briefly_missed)
    or end_passes_long_gap_check(joined, placed.size, limits)
  require end_passes_span_check(joined, placed.size, limits)
  decreases ticks.size

  claim plain_rows(before + ticks, usual, limits) == joined

  (most, last) = (ticks[..ticks.size - 1], ticks[ticks.size - 1])
  if most.last() is some(previous) {
    (fewer, missed) = (run.placed(most, usual), nearest_beats(last - previous, usual) - 1)
    shorter = after_gap(rows, before.last() else 0, ticks[0], usual, limits, fewer)
    row = shorter[shorter.size - 1]
    last_row_grows(rows, before.last() else 0, ticks[0], usual, limits, fewer, missed, last)
    if not are_within(ticks, usual, max_briefly_missed) {
      slip.long_gap_check_of_next_tick(
        row,
        missed,
        last,
        row.size - fewer.size + max_briefly_missed + 1,
        limits.max_slip,
      )
    }

    slip.span_check_of_next_tick(
      row,
      missed,
      last,
      row.size - fewer.size + 1,
      limits.left_out,
      limits.max_slip,
    )
    counted_ticks_stay_together(before, most, usual, limits)
    unfold after_gap(shorter, previous, last, usual, limits, [last])
  }
}

proof fn last_row_grows(
  rows: [List<Nanos?>],
  previous: Nanos,
  next: Nanos,
  usual: Beat,
  limits: Limits,
  more: [Nanos?],
  missed: Int,
  last: Nanos,
) {
  require more.last() is some(some(_))

  spec shorter = after_gap(rows, previous, next, usual, limits, more)
  spec row = shorter[shorter.size - 1]
  claim row.last() is some(some(_))
  claim after_gap(rows, previous, next, usual, limits, more + slots.missed(missed) + [some(last)])
    == shorter[..shorter.size - 1] + [row + slots.missed(missed) + [some(last)]]
}

spec fn rows_with_run(runs: [Run], next: Run, usual: Beat, limits: Limits) -> List<List<Nanos?>> {
  before = all_ticks(runs)
  after_gap(
    plain_rows(before, usual, limits),
    before.last() else 0,
    next.first,
    usual,
    limits,
    next.slots.row,
  )
}

proof fn rows_of_next_run(runs: [Run], next: Run, usual: Beat, limits: Limits) {
  spec rows = rows_with_run(runs, next, usual, limits)

  require next.is_counted_by(usual, limits.max_missed),
    end_passes_span_check(rows, next.slots.size, limits)
  require next.is_counted_by(usual, max_briefly_missed)
    or end_passes_long_gap_check(rows, next.slots.size, limits)

  claim all_ticks(runs + [next]) == all_ticks(runs) + next.ticks()
  claim plain_rows(all_ticks(runs) + next.ticks(), usual, limits) == rows

  counted_by_more(next, usual, limits.max_missed, limits.max_missed)

  counted_ticks_stay_together(all_ticks(runs), next.ticks(), usual, limits)
}

proof fn last_run_ends_row(joined: Joined, rows: [List<Nanos?>]) {
  require joined.has_rows(rows), rows.size > 0

  spec (open, row) = (joined.stretches[rows.size - 1], rows[rows.size - 1])
  spec (runs, starts) = (joined.runs[open.first_run..], joined.starts[open.first_run..])
  claim stretches.are_in_order(runs, starts) and stretches.row_of(runs, starts) == row
  claim open.size == row.size == starts[runs.size - 1] + runs[runs.size - 1].slots.size

  stretches.size_of_row(runs, starts)
}
