part of stretches

pub proof fn size_of_row(runs: [Run], starts: [Size]) {
  require are_in_order(runs, starts)
  decreases runs.size
  claim row_of(runs, starts).size
    == if runs.is_empty() { 0 } else { starts[runs.size - 1] + runs[runs.size - 1].slots.size }

  if runs.size > 0 { size_of_row(runs[..runs.size - 1], starts[..runs.size - 1]) }
}

// A run's beats are in the stretch's row from its start on, and those just before it were missed.
pub proof fn run_in_row(runs: [Run], starts: [Size], i: Int) {
  require are_in_order(runs, starts), 0 <= i < runs.size
  decreases runs.size

  spec (row, start) = (row_of(runs, starts), starts[i])
  spec previous_end = if i == 0 { 0 } else { starts[i - 1] + runs[i - 1].slots.size }
  claim start + runs[i].slots.size <= row.size
    and row[start..start + runs[i].slots.size] == runs[i].slots.row
  claim every slot in previous_end..start { row[slot] is none }

  size_of_row(runs[..runs.size - 1], starts[..runs.size - 1])
  if i < runs.size - 1 {
    run_in_row(runs[..runs.size - 1], starts[..runs.size - 1], i)
  }
}

pub proof fn first_runs_begin_row(runs: [Run], starts: [Size], count: Int) {
  require are_in_order(runs, starts), 0 <= count <= runs.size
  decreases runs.size

  spec (row, first) = (row_of(runs, starts), row_of(runs[..count], starts[..count]))
  claim first.size <= row.size and first == row[..first.size]

  if count < runs.size {
    first_runs_begin_row(runs[..runs.size - 1], starts[..runs.size - 1], count)
  }
}

pub proof fn more_runs(
  runs: [Run],
  next: Run,
  starts: [Size],
  extents: [Extent],
  rows: [List<Nanos?>],
) {
  require have_rows(extents, runs, starts, rows)
  claim have_rows(extents, runs + [next], starts, rows)
}

pub proof fn begins_stretch(
  runs: [Run],
  starts: [Size],
  done: [Extent],
  rows: [List<Nanos?>],
  next: Extent,
) {
  require starts.size < runs.size, have_rows(done, runs, starts, rows)

  spec added = runs[starts.size].slots

  require next.first_run == starts.size, next.run_count == 1, next.size == added.size

  claim have_rows(done + [next], runs, starts + [0], rows + [added.row])
}

pub proof fn continues_stretch(
  runs: [Run],
  starts: [Size],
  done: [Extent],
  rows: [List<Nanos?>],
  open: Extent,
  start: Size,
  next: Extent,
) {
  require starts.size < runs.size, have_rows(done + [open], runs, starts, rows)
  require open.first_run + open.run_count == starts.size, open.run_count > 0, start >= open.size

  spec added = runs[starts.size].slots

  require next.first_run == open.first_run,
    next.run_count == open.run_count + 1,
    next.size == start + added.size

  spec row = rows[done.size] + slots.missed(start - open.size) + added.row
  claim have_rows(done + [next], runs, starts + [start], rows[..done.size] + [row])
}
