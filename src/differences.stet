// Adds up the squared second differences of a clock's timing errors, with vector instructions.
//
// A missed tick's error is NaN. That spreads to each difference that needs the tick, so one
// comparison in each lane leaves those differences out.
import parallel

// An averaging interval, in ticks.
pub type Lag = Int where 1 <= it <= 1 << 56

// The sum of some squared second differences, and how many there were.
pub data Sum { squares: F64 = 0.0, samples: Int = 0 }

pub fn Sum.add(edit self, other: Sum) {
  @squares += other.squares
  @samples += other.samples
}

// This is four AVX2 vectors, so that an addition needn't wait for the one before it.
const lanes = 16

// Every lag is summed over one block of starting ticks before the next block begins, so the short
// lags find all of their ticks in the cache. Blocks are added up in order, which keeps the rounding
// the same on any number of cores.
const block_size = 8192

// Returns a Sum for each lag, over every tick at which a second difference can start.
pub fn sums(errors: [F64], lags: [Lag]) -> List<Sum> {
  blocks = parallel.filled_by(errors.size.ceil_div(block_size), block => {
    lags.map(lag => sum_block(errors, block * block_size, lag))
  })

  var totals = List.filled(lags.size, Sum {})
  for block in blocks {
    for i, sum in block { totals[i].add(sum) }
  }

  totals
}

fn sum_block(errors: [F64], start: Size, lag: Lag) -> Sum {
  end = min(start + block_size, errors.size - 2 * lag)
  if end <= start { return Sum {} }
  sum_lanes(
    errors[start..end],
    errors[start + lag..end + lag],
    errors[start + 2 * lag..end + 2 * lag],
  )
}

simd fn sum_lanes(early: [F64], middle: [F64], late: [F64]) -> Sum {
  require middle.size == early.size, late.size == early.size

  var squares = [0.0; lanes], samples = [0; lanes], at: Size = 0
  while at + lanes <= early.size {
    for k in 0..lanes {
      difference = second_difference(early[at + k], middle[at + k], late[at + k])
      is_known = not difference.is_nan()
      squares[k] += if is_known { difference * difference } else { 0.0 }
      samples[k] +%= Int(is_known)  // It can't pass early.size, and a guard would slow the loop.
    }

    at += lanes
  }

  var total = Sum {}
  for k in 0..lanes { total.add(Sum { squares: squares[k], samples: samples[k] }) }
  for i in at..early.size {
    difference = second_difference(early[i], middle[i], late[i])
    if not difference.is_nan() {
      total.add(Sum { squares: difference * difference, samples: 1 })
    }
  }

  total
}

inline fn second_difference(early: F64, middle: F64, late: F64) -> F64 {
  (late - middle) - (middle - early)
}
