part of timing

spec fn is_recount(group: [Run], given: Run, usual: Beat, max_missed: Int) -> Bool {
  all_ticks(group) == given.ticks() and are_counted(group, usual, max_missed)
}

proof fn rows_are_known(timing: Timing, rows: [List<Nanos?>]) {
  require have_rows(timing.stretches, timing.runs, timing.starts, rows)
  claim timing.rows() == rows
    and timing.stretches.sum(extent => extent.size) == rows.sum(row => row.size)
}

proof fn stray_is_first(runs: [Run], i: Int, usual: Beat, at: Nanos, gap: Int) {
  require 0 <= i < runs.size, has_no_stray(all_ticks(runs[..i]), usual)
  require i == 0 or 4 * (runs[i].first - runs[i - 1].last) >= 3 * usual
  require is_first_stray(runs[i].ticks(), usual, at, gap)
  claim is_first_stray(all_ticks(runs), usual, at, gap)

  (before, ticks, all) = (all_ticks(runs[..i]), runs[i].ticks(), all_ticks(runs))
  run.next_run(runs, i)
  run.ends_of_runs(runs[..i])
  prove every k in 1..ticks.size {
    if has_no_stray(ticks[..k], usual) {
      has_no_stray(all[..before.size + k], usual)
        and all[before.size + k] == ticks[k]
        and all[before.size + k - 1] == ticks[k - 1]
    }
  }
}

proof fn counted_has_no_stray(part: Run, usual: Beat, max_missed: Int) {
  require part.is_counted_by(usual, max_missed)

  spec ticks = part.ticks()
  claim has_no_stray(ticks, usual)

  prove every k in 1..ticks.size { 4 * (ticks[k] - ticks[k - 1]) >= 3 * usual } by {
    counted_is_not_short(gaps_in(ticks)[k - 1], usual, min(max_missed, max_briefly_missed))
  }
}

proof fn counted_is_not_short(gap: Int, usual: Beat, max_missed: Int) {
  require is_counted(gap, usual, max_missed)
  claim 4 * gap >= 3 * usual
}

proof fn brief_gap_is_counted(gap: Int, usual: Beat, max_missed: Int) {
  require is_counted(gap, usual, min(max_missed, max_briefly_missed))
  claim is_counted(gap, usual, max_missed) and nearest_beats(gap, usual) - 1 <= max_briefly_missed
}

// Ticks whose gaps are all brief and counted stay together, on the row that the first of them goes
// on.
proof fn counted_ticks_stay_together(before: [Nanos], ticks: [Nanos], usual: Beat, limits: Limits) {
  require ticks.size > 0,
    every i in 1..ticks.size {
      is_counted(ticks[i] - ticks[i - 1], usual, min(limits.max_missed, max_briefly_missed))
    }

  decreases ticks.size

  spec rows = plain_rows(before, usual, limits)
  claim plain_rows(before + ticks, usual, limits)
    == after_gap(rows, before.last() else 0, ticks[0], usual, limits, run.placed(ticks, usual))

  (most, last) = (ticks[..ticks.size - 1], ticks[ticks.size - 1])
  if most.is_empty() {} else {
    counted_ticks_stay_together(before, most, usual, limits)
    brief_gap_is_counted(last - most[most.size - 1], usual, limits.max_missed)
    unfold after_gap(
      plain_rows(before + most, usual, limits),
      most[most.size - 1],
      last,
      usual,
      limits,
      [last],
    )
  }
}

proof fn rows_of_next_run(runs: [Run], i: Int, usual: Beat, limits: Limits) {
  require 0 <= i < runs.size, runs[i].is_counted_by(usual, limits.max_missed)

  spec rows = plain_rows(all_ticks(runs[..i]), usual, limits)
  spec next = plain_rows(all_ticks(runs[..i + 1]), usual, limits)
  claim (i > 0) == (rows.size > 0)
  claim if i > 0 and goes_on(rows[rows.size - 1], runs[i - 1].last, runs[i].first, usual, limits) {
    next
      == rows[..rows.size - 1] + [
        rows[rows.size - 1]
          + slots.missed(nearest_beats(runs[i].first - runs[i - 1].last, usual) - 1)
          + runs[i].slots.row,
      ]
  } else {
    next == rows + [runs[i].slots.row]
  }

  (before, ticks) = (all_ticks(runs[..i]), runs[i].ticks())
  run.ends_of_runs(runs[..i])
  counted_ticks_stay_together(before, ticks, usual, limits)
}

proof fn open_stretch_has_row(
  runs: [Run],
  starts: [Size],
  done: [Extent],
  open: Extent,
  rows: [List<Nanos?>],
) {
  require have_rows(done + [open], runs, starts, rows), open.run_count > 0

  spec (first, end) = (open.first_run, open.first_run + open.run_count)
  claim end <= min(runs.size, starts.size) and are_in_order(runs[first..end], starts[first..end])
  claim row_of(runs[first..end], starts[first..end]) == rows[done.size]
  claim open.size == rows[done.size].size and open.size > 0
}

proof fn more_starts(
  runs: [Run],
  starts: [Size],
  start: Size,
  extents: [Extent],
  rows: [List<Nanos?>],
) {
  require have_rows(extents, runs, starts, rows)
  claim have_rows(extents, runs, starts + [start], rows)
}

proof fn begins_stretch(
  runs: [Run],
  starts: [Size],
  done: [Extent],
  rows: [List<Nanos?>],
  next: Extent,
) {
  require starts.size < runs.size, have_rows(done, runs, starts, rows)

  spec added = runs[starts.size].slots

  require next.first_run == starts.size, next.run_count == 1, next.size == added.size

  claim have_rows(done + [next], runs, starts + [0], rows + [added.row])

  prove row_of(runs[starts.size..starts.size + 1], [0]) == added.row
}

pub proof fn size_of_row(runs: [Run], starts: [Size]) {
  require are_in_order(runs, starts)
  decreases runs.size
  claim row_of(runs, starts).size
    == if runs.is_empty() { 0 } else { starts[runs.size - 1] + runs[runs.size - 1].slots.size }

  if runs.size > 0 { size_of_row(runs[..runs.size - 1], starts[..runs.size - 1]) }
}

proof fn continues_stretch(
  runs: [Run],
  starts: [Size],
  done: [Extent],
  rows: [List<Nanos?>],
  open: Extent,
  start: Size,
  next: Extent,
) {
  require starts.size < runs.size, have_rows(done + [open], runs, starts, rows)
  require open.first_run + open.run_count == starts.size, open.run_count > 0, start >= open.size

  spec added = runs[starts.size].slots

  require next.first_run == open.first_run,
    next.run_count == open.run_count + 1,
    next.size == start + added.size

  spec row = rows[done.size] + slots.missed(start - open.size) + added.row
  claim have_rows(done + [next], runs, starts + [start], rows[..done.size] + [row])

  (first, end) = (open.first_run, starts.size)
  more_starts(runs, starts, start, done, rows[..done.size])
  prove open.has_row(runs, starts, rows[done.size]) by { prove (done + [open])[done.size] == open }
  size_of_row(runs[first..end], starts[first..end])
  longer = (starts + [start])[first..end + 1]
  prove row_of(runs[first..end + 1], longer) == row
}

proof fn row_is_added(rows: [List<Nanos?>], row: [Nanos?]) {
  claim ticks_in_all(rows + [row]) == ticks_in_all(rows) + slots.ticks_in(row)
}

proof fn tick_is_added(
  rows: [List<Nanos?>],
  tick: Nanos,
  previous: Nanos,
  usual: Beat,
  limits: Limits,
) {
  claim ticks_in_all(after_gap(rows, previous, tick, usual, limits, [tick]))
    == ticks_in_all(rows) + [tick]

  if rows.last() is some(row) {
    (most, missed) = (rows[..rows.size - 1], nearest_beats(tick - previous, usual) - 1)
    slots.none_is_made_up(missed)
    slots.ticks_join(row, slots.missed(missed))
    row_is_added(most, row)
  }
}

proof fn rows_rise(ticks: [Nanos], usual: Beat, limits: Limits) {
  require times.is_rising(ticks)
  claim every row in plain_rows(ticks, usual, limits) { times.is_rising(slots.ticks_in(row)) }

  rows_have_the_ticks(ticks, usual, limits)
}

// A run's beats are in the stretch's row from its start on, and those just before it were missed.
pub proof fn run_in_row(runs: [Run], starts: [Size], i: Int) {
  require are_in_order(runs, starts), 0 <= i < runs.size
  decreases runs.size

  spec (row, start) = (row_of(runs, starts), starts[i])
  spec previous_end = if i == 0 { 0 } else { starts[i - 1] + runs[i - 1].slots.size }
  claim start + runs[i].slots.size <= row.size
    and row[start..start + runs[i].slots.size] == runs[i].slots.row
  claim every slot in previous_end..start { row[slot] is none }

  size_of_row(runs[..runs.size - 1], starts[..runs.size - 1])
  if i < runs.size - 1 {
    run_in_row(runs[..runs.size - 1], starts[..runs.size - 1], i)
  }
}
