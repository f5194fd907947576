// A stretch is the part of a log from one stop to the next. It's made of runs, and claims see it as
// one row of beats.
part proofs/stretches

import ./run { Run }
import ./slots
import ./times { Nanos }

// So many beats in a row that were all counted. Those between two of its runs were missed.
pub data Stretch {
  runs: [Run],
  starts: [Size],  // the number of each run's first beat
  size: Size,
}

pub spec fn row_of(runs: [Run], starts: [Size]) -> List<Nanos?> {
  decreases runs.size

  last = runs.last() else return []
  start = starts.last() else return []
  before = row_of(runs[..runs.size - 1], starts[..starts.size - 1])
  before + slots.missed(start - before.size) + last.slots.row
}

pub spec fn are_in_order(runs: [Run], starts: [Size]) -> Bool {
  runs.size == starts.size and every i, start in starts {
    if i == 0 { start == 0 } else { starts[i - 1] + runs[i - 1].slots.size <= start }
  }
}

pub spec fn Stretch.row(self) -> List<Nanos?> { row_of(@runs, @starts) }

pub spec fn Stretch.is_valid(self) -> Bool {
  are_in_order(@runs, @starts) and @size == @row().size and times.is_rising(slots.ticks_in(@row()))
}

// A Stretch, by where its runs are among the log's.
pub data Extent { first_run: Size, run_count: Size, size: Size }

pub spec fn Extent.row(self, runs: [Run], starts: [Size]) -> List<Nanos?> {
  end = @first_run + @run_count
  if end > min(runs.size, starts.size) { return [] }
  row_of(runs[@first_run..end], starts[@first_run..end])
}

pub spec fn Extent.has_row(self, runs: [Run], starts: [Size], row: [Nanos?]) -> Bool {
  opaque

  end = @first_run + @run_count
  end <= min(runs.size, starts.size)
    and are_in_order(runs[@first_run..end], starts[@first_run..end])
    and row == row_of(runs[@first_run..end], starts[@first_run..end])
    and @size == row.size
}

pub spec fn have_rows(
  extents: [Extent],
  runs: [Run],
  starts: [Size],
  rows: [List<Nanos?>],
) -> Bool {
  extents.size == rows.size and every i, extent in extents { extent.has_row(runs, starts, rows[i]) }
}
