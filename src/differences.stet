// Adds up the squared second differences of a clock's timing errors. An even beat has no second
// difference, so those of the errors are those of the tick times themselves.
import parallel
import ./squares { Place, Sum }
import ./timing { Stretch }

// An averaging interval, in ticks.
pub type Lag = Int where 1 <= it <= 1 << 56

type Count = Size where it >= 1

// Every lag is summed over one block of middle ticks before the next block begins, so the short
// lags find all of their ticks in the cache. Blocks are added up in order, which keeps the rounding
// the same on any number of cores.
const block_size = 8192

// Returns a Sum for each lag, over every second difference whose three ticks are in the stretch.
pub fn sums(stretch: Stretch, lags: [Lag]) -> List<Sum> {
  blocks = parallel.filled_by(stretch.size.ceil_div(block_size), block => {
    lags.map(lag => sum_between(stretch, block * block_size, (block + 1) * block_size, lag))
  })

  var totals = List.filled(lags.size, Sum {})
  for block in blocks {
    for i, sum in block { totals[i].add(sum) }
  }

  totals
}

// Sums the differences whose middle beat is from `start` up to `end`.
fn sum_between(stretch: Stretch, start: Size, end: Size, lag: Lag) -> Sum {
  var total = Sum {}, at: Size = max(start, lag)
  stop = min(end, stretch.size - lag)
  while at < stop {
    early = place_of(stretch, at - lag)
    middle = place_of(stretch, at)
    late = place_of(stretch, at + lag)

    // Each pass goes as far as it can without any of the three entering or leaving a run.
    before_runs = -min(early.slot, min(middle.slot, late.slot))
    if before_runs > 0 {
      at += before_runs
    } else {
      room = min(early.slots_left(), min(middle.slots_left(), late.slots_left()))
      count: Count = min(stop - at, room)
      total.add(squares.sum(early, middle, late, count))
      at += count
    }
  }

  total
}

// A beat that's between two runs gets a negative slot in the later one.
inline fn place_of(stretch: Stretch, beat: Size) -> Place {
  var i = stretch.starts.partition_point(start => start <= beat) - 1
  if beat - stretch.starts[i] >= stretch.runs[i].size() { i += 1 }
  Place { slots: stretch.runs[i].slots, slot: beat - stretch.starts[i] }
}
