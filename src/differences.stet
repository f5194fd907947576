// Adds up the squared second differences of a clock's timing errors. An even beat has no second
// difference, so those of the errors are those of the tick times themselves.
part proofs/differences

import parallel
import ./samples { ExactSum, plain_sum }
import ./slots
import ./squares { Place, Sum }
import ./stretches { Stretch }
import ./times { Nanos }
import ./timing { Timing }

// An averaging interval, in ticks.
pub type Lag = Int where 1 <= it <= 1 << 56

type Count = Size where it >= 1

// The stretches are shared out in at most so many parts, on any number of cores.
const max_parts = 64

// Returns a Sum for each lag, over every second difference whose three ticks are in one stretch.
pub fn sums(timing: Timing, lags: [Lag]) -> List<Sum> {
  proved require timing.is_valid()
  claim result.size == lags.size
  claim every i, lag in lags { result[i].exact == plain_sum(timing.rows(), lag) }

  spec rows = timing.rows()
  count = timing.stretches.size
  part_size: Count = max(count.ceil_div(max_parts), 1)
  parts = parallel.filled_by(count.ceil_div(part_size), number => {
    sum_stretches(
      timing,
      min(number * part_size, count),
      min((number + 1) * part_size, count),
      lags,
    )
  })

  var totals = List.filled(lags.size, Sum.empty())
  for number, part in parts {
    invariant number * part_size >= 0
      and are_sums_between(totals, rows, 0, min(number * part_size, count), lags)

    add_all(edit totals, part)
  }

  totals
}

fn sum_stretches(timing: Timing, start: Size, end: Size, lags: [Lag]) -> List<Sum> {
  proved require timing.is_valid() and start <= end <= timing.stretches.size
  claim are_sums_between(result, timing.rows(), start, end, lags)

  var totals = List.filled(lags.size, Sum.empty())
  for at in start..end {
    add_stretch(edit totals, timing.stretch(timing.stretches[at]), lags)
  }

  totals
}

fn add_all(edit totals: [Sum], more: [Sum]) {
  proved require more.size == totals.size
  claim every i, sum in more { totals[i].exact == (old totals)[i].exact.plus(sum.exact) }

  for i, sum in more { totals[i].add(sum) }
}

fn add_stretch(edit totals: [Sum], stretch: Stretch, lags: [Lag]) {
  proved require stretch.is_valid() and totals.size == lags.size
  claim every i, lag in lags {
    totals[i].exact == (old totals)[i].exact.plus(exact_total(stretch.row(), lag))
  }

  if stretch.size > block_size {
    period = period_of(lags.filter(lag => 2 * lag < stretch.size))
    add_all(edit totals, sums_by_period(stretch, lags, period))
    return
  }

  for i, lag in lags {
    invariant every j, total in totals {
      total.exact
        == if j < i {
          (old totals)[j].exact.plus(exact_total(stretch.row(), lags[j]))
        } else {
          (old totals)[j].exact
        }
    }

    proof long_lag_has_no_samples(stretch.row(), lag)
    if 2 * lag < stretch.size { totals[i].add(sum_between(stretch, 0, stretch.size, lag)) }
  }
}

// Every short lag is summed over one block of middle ticks before the next block begins, so that it
// finds its ticks in the cache.
const block_size = 16_384

// A long lag's ticks are too far apart for that. But the long lags are round numbers of days, say,
// so they're summed over the same hours of each day in turn, which only needs those hours' ticks.
// Such a part of every period is a column.
const columns = 16

// The period changes only the order of the work. Its parts are added up in a fixed order, which
// keeps the rounding the same on any number of cores.
fn sums_by_period(stretch: Stretch, lags: [Lag], period: Lag) -> List<Sum> {
  proved require stretch.is_valid()
  claim result.size == lags.size
    and every i, lag in lags { result[i].exact == exact_total(stretch.row(), lag) }

  spec row = stretch.row()
  column_count = if 2 * period < stretch.size { columns } else { 0 }
  parts = parallel.filled_by(column_count + stretch.size.ceil_div(block_size), number => {
    if number < column_count {
      sum_column(stretch, lags, period, number)
    } else {
      sum_block(stretch, lags, period, number - column_count)
    }
  })

  var totals = List.filled(lags.size, Sum.empty())
  for number, part in parts {
    invariant totals.size == lags.size and every i, lag in lags {
      progress(row, lag, period, column_count, 0).plus(totals[i].exact)
        == progress(row, lag, period, column_count, number)
    }

    proof part_makes_progress(part, row, lags, period, column_count, number)
    add_all(edit totals, part)
  }

  prove every i, lag in lags { totals[i].exact == exact_total(row, lag) } by {
    parts_cover_row(row, lag, period, column_count)
  }

  totals
}

fn sum_block(stretch: Stretch, lags: [Lag], period: Lag, block: Size) -> List<Sum> {
  proved require stretch.is_valid()
  claim are_block_sums(result, stretch.row(), lags, period, block)

  start = block * block_size
  lags.map(lag => {
    if lag < period { sum_between(stretch, start, start + block_size, lag) } else { Sum.empty() }
  })
}

fn sum_column(stretch: Stretch, lags: [Lag], period: Lag, column: Size) -> List<Sum> {
  proved require stretch.is_valid()
  spec row = stretch.row()
  claim are_column_sums(result, row, lags, period, column, row.size.ceil_div(period))

  (left, right) = (period * column / columns, period * (column + 1) / columns)
  var totals = List.filled(lags.size, Sum.empty())
  for number in 0..stretch.size.ceil_div(period) {
    // Each long lag has the samples between the column's edges, in each period so far.
    invariant are_column_sums(totals, row, lags, period, column, number)

    start = number * period
    for i, lag in lags {
      invariant totals.size == lags.size and every j, total in totals {
        is_column_sum(total.exact, row, lags[j], period, column, number + Int(j < i))
      }

      spec before = totals[i].exact
      if lag >= period {
        totals[i].add(sum_between(stretch, start + left, start + right, lag))
      }

      proof column_goes_on(before, totals[i].exact, row, lag, period, column, number)
    }
  }

  totals
}

const min_period = 1 << 16

// Returns the shortest long lag that all longer ones are nearly multiples of.
fn period_of(lags: [Lag]) -> Lag {
  long = lags.filter(lag => lag >= min_period)
  long.filter(period => long.all(lag => lag < period or is_near_multiple(lag, period))).min()
    else min_period
}

fn is_near_multiple(lag: Lag, period: Lag) -> Bool {
  min(lag % period, period - lag % period) <= period / 128
}

// Sums the differences whose middle beat is from `start` up to `end`.
fn sum_between(stretch: Stretch, start: Size, end: Size, lag: Lag) -> Sum {
  proved require stretch.is_valid() and start <= end
  spec row = stretch.row()
  claim exact_before(row, lag, start).plus(result.exact) == exact_before(row, lag, end)

  var total = Sum.empty(), at: Size = max(start, lag)
  stop = min(end, stretch.size - lag)
  proof samples.none_between(samples.at_lag(row, lag), start, min(at, end))
  while at < stop {
    invariant at >= lag
      and exact_before(row, lag, start).plus(total.exact) == exact_before(row, lag, min(at, end))

    early = place_of(stretch, at - lag)
    middle = place_of(stretch, at)
    late = place_of(stretch, at + lag)

    // Each pass goes as far as it can without any of the three entering or leaving a run.
    before_runs = -min(early.slot, min(middle.slot, late.slot))
    if before_runs > 0 {
      proof missed_ticks_give_no_samples(
        row,
        lag,
        early,
        middle,
        late,
        at,
        min(at + before_runs, end),
      )
      at += before_runs
    } else {
      room = min(early.slots_left(), min(middle.slots_left(), late.slots_left()))
      count: Count = min(stop - at, room)
      proof places_give_samples(row, lag, early, middle, late, at, count)
      total.add(squares.sum(early, middle, late, count))
      at += count
    }
  }

  proof samples.none_between(samples.at_lag(row, lag), min(at, end), end)
  total
}

// A beat that's between two runs gets a negative slot in the later one.
inline fn place_of(stretch: Stretch, beat: Size) -> Place {
  proved require stretch.is_valid() and beat < stretch.size
  claim is_place_of(result, stretch.row(), beat)

  var i = stretch.starts.partition_point(start => start <= beat) - 1
  if beat - stretch.starts[i] >= stretch.runs[i].size() { i += 1 }
  proof {
    stretches.size_of_row(stretch.runs, stretch.starts)
    stretches.run_in_row(stretch.runs, stretch.starts, i)
  }

  Place { slots: stretch.runs[i].slots, slot: beat - stretch.starts[i] }
}
