// Adds up the squared second differences of a clock's timing errors. An even beat has no second
// difference, so those of the errors are those of the tick times themselves.
import parallel
import ./squares { Place, Sum }
import ./timing { Stretch, Timing }

// An averaging interval, in ticks.
pub type Lag = Int where 1 <= it <= 1 << 56

type Count = Size where it >= 1

// Returns a Sum for each lag, over every second difference whose three ticks are in one stretch.
pub fn sums(timing: Timing, lags: [Lag]) -> List<Sum> {
  parallel.fold(
    timing.stretches.size,
    min(timing.stretches.size, 64),
    List.filled(lags.size, Sum.empty()),
    (edit totals, i) => add_stretch(edit totals, timing.stretch(timing.stretches[i]), lags),
    (edit totals, take part) => add_all(edit totals, part),
  )
}

fn add_all(edit totals: [Sum], more: [Sum]) {
  for i, sum in more { totals[i].add(sum) }
}

fn add_stretch(edit totals: [Sum], stretch: Stretch, lags: [Lag]) {
  if stretch.size > block_size {
    period = period_of(lags.filter(lag => 2 * lag < stretch.size))
    add_all(edit totals, sums_by_period(stretch, lags, period))
    return
  }

  for i, lag in lags {
    if 2 * lag < stretch.size { totals[i].add(sum_between(stretch, 0, stretch.size, lag)) }
  }
}

// Every short lag is summed over one block of middle ticks before the next block begins, so that it
// finds its ticks in the cache.
const block_size = 16_384

// A long lag's ticks are too far apart for that. But the long lags are round numbers of days, say,
// so they're summed over the same hours of each day in turn, which only needs those hours' ticks.
// Such a part of every period is a column.
const columns = 16

// The period changes only the order of the work. Its parts are added up in a fixed order, which
// keeps the rounding the same on any number of cores.
fn sums_by_period(stretch: Stretch, lags: [Lag], period: Lag) -> List<Sum> {
  column_count = if 2 * period < stretch.size { columns } else { 0 }
  parts = parallel.filled_by(column_count + stretch.size.ceil_div(block_size), i => {
    if i < column_count { return sum_column(stretch, lags, period, i) }
    start = (i - column_count) * block_size
    lags.map(lag => {
      if lag < period { sum_between(stretch, start, start + block_size, lag) } else { Sum.empty() }
    })
  })

  var totals = List.filled(lags.size, Sum.empty())
  for part in parts { add_all(edit totals, part) }
  totals
}

fn sum_column(stretch: Stretch, lags: [Lag], period: Lag, column: Int) -> List<Sum> {
  (left, right) = (period * column / columns, period * (column + 1) / columns)
  var totals = List.filled(lags.size, Sum.empty())
  for start in 0..stretch.size by period {
    for i, lag in lags {
      if lag >= period {
        totals[i].add(sum_between(stretch, start + left, start + right, lag))
      }
    }
  }

  totals
}

const min_period = 1 << 16

// Returns the shortest long lag that all longer ones are nearly multiples of.
fn period_of(lags: [Lag]) -> Lag {
  long = lags.filter(lag => lag >= min_period)
  long.filter(period => long.all(lag => lag < period or is_near_multiple(lag, period))).min()
    else min_period
}

fn is_near_multiple(lag: Lag, period: Lag) -> Bool {
  min(lag % period, period - lag % period) <= period / 128
}

// Sums the differences whose middle beat is from `start` up to `end`.
fn sum_between(stretch: Stretch, start: Size, end: Size, lag: Lag) -> Sum {
  var total = Sum.empty(), at: Size = max(start, lag)
  stop = min(end, stretch.size - lag)
  while at < stop {
    early = place_of(stretch, at - lag)
    middle = place_of(stretch, at)
    late = place_of(stretch, at + lag)

    // Each pass goes as far as it can without any of the three entering or leaving a run.
    before_runs = -min(early.slot, min(middle.slot, late.slot))
    if before_runs > 0 {
      at += before_runs
    } else {
      room = min(early.slots_left(), min(middle.slots_left(), late.slots_left()))
      count: Count = min(stop - at, room)
      total.add(squares.sum(early, middle, late, count))
      at += count
    }
  }

  total
}

// A beat that's between two runs gets a negative slot in the later one.
inline fn place_of(stretch: Stretch, beat: Size) -> Place {
  var i = stretch.starts.partition_point(start => start <= beat) - 1
  if beat - stretch.starts[i] >= stretch.runs[i].size() { i += 1 }
  Place { slots: stretch.runs[i].slots, slot: beat - stretch.starts[i] }
}
