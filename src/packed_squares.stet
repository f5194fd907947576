// Sums squared second differences straight from packed times, 32 to a vector, in exact integers.
//
// The times' straight lines say roughly what each difference is. If that leaves it within the range
// of an i16, then its lowest 16 bits give it exactly, though the arithmetic on them wraps.
import ./packed { Packed, low_bits, row_size }

// Packed times, from one slot on.
pub data Part { times: read Packed, slot: Size }

// With so few differences, only the squares of their high parts can overflow a lane's 32 bits.
pub const max_count = 8192

// Sums the `samples` differences whose bits are set in `known`, which has none set in the rest of
// the last row. Returns none if the times aren't packed alike, or the differences vary too much.
pub fn sum(early: Part, middle: Part, late: Part, count: Size, known: [u32], samples: Int) -> F64? {
  require 1 <= count <= max_count

  format = middle.times.format
  if early.times.format != format or late.times.format != format { return none }
  range = try range_of(early, middle, late, count)
  sums = sum_rows(early, middle, late, range, known[..count.ceil_div(row_size) * 2])

  // Each difference is `offset + rest`, in units.
  offset = i128(range.offset) << (if format.has_low { low_bits } else { 0 })
  squares = i128(sums.squares) + offset * (2 * i128(sums.rests) + offset * samples)
  F64(squares) * F64(format.unit() * format.unit())
}

// The high part of each difference is within `reach` of `offset`.
data Range { offset: Int, reach: Int where 1 <= it <= max_reach }

const max_reach = 32_767

// An offset takes more instructions, so a small one is left in the differences.
const min_offset = 8192

// A larger one's squares could overflow an i128. It's a difference of hours.
const max_offset = 1 << 40

fn range_of(early: Part, middle: Part, late: Part, count: Size) -> Range? {
  (a, b, c) = (early.times, middle.times, late.times)
  half = count / 2
  center = (c.center(late.slot + half) - b.center(middle.slot + half))
    - (b.center(middle.slot + half) - a.center(early.slot + half))
  tilt = ((c.slope - b.slope) - (b.slope - a.slope)).abs() * half

  // The extra steps are for the rounding here, and for what the low parts carry.
  step = b.format.step()
  reach = ((a.spread + c.spread) / 2 + b.spread + tilt) / step + 8
  offset = center / step
  if reach > max_reach or offset.abs() > max_offset { return none }
  if offset.abs() < min(min_offset, max_reach - reach) {
    Range { offset: 0, reach: reach + offset.abs() }
  } else {
    Range { offset, reach }
  }
}

// The sums of the differences and their squares, in units, once the offset is taken off them.
// `rests` is zero if there's no offset.
data Sums { squares: Int, rests: Int }

// Each of these calls becomes a loop that has only the instructions it needs.
simd fn sum_rows(early: Part, middle: Part, late: Part, range: Range, known: [u32]) -> Sums {
  match (middle.times.format.has_low, range.offset != 0) {
    (false, false) => sum_rows_with(false, false, early, middle, late, range, known)
    (false, true) => sum_rows_with(false, true, early, middle, late, range, known)
    (true, false) => sum_rows_with(true, false, early, middle, late, range, known)
    (true, true) => sum_rows_with(true, true, early, middle, late, range, known)
  }
}

type Lanes = [i32; 16]

const zeros: [Lanes; 2] = [[0; 16]; 2]

inline fn sum_rows_with(
  has_low: Bool,
  has_offset: Bool,
  early: Part,
  middle: Part,
  late: Part,
  range: Range,
  known: [u32],
) -> Sums {
  rows = known.size / 2
  size = rows * row_size
  (a, b, c) = (early.highs(size), middle.highs(size), late.highs(size))
  low_size = if has_low { size } else { 0 }
  (p, q, r) = (early.lows(low_size), middle.lows(low_size), late.lows(low_size))
  offset = i16.wrap(range.offset)

  // There are two of each, so that an addition needn't wait for the one before it.
  var products = zeros, low_squares = zeros, high_rests = zeros, low_rests = zeros
  var high_squares = [0; 8], start: Size = 0

  // A lane gets two squares from each row, and is moved to a wider one before it passes 2^32.
  rows_at_once = Int((u32(1) << 31) / u32(range.reach * range.reach + 1))
  while start < rows {
    end = min(start + max(rows_at_once, 1), rows)
    var squares = zeros
    for row in start..end {
      for half in 0..2 {
        at = row_size * row + 32 * half
        bits = known[2 * row + half]
        var high = [i16(0); 32], low = [i16(0); 32]
        for k in 0..32 {
          twice = b[at + k] +% b[at + k]
          difference =
            (a[at + k] +% c[at + k]) -% (if has_offset { twice +% offset } else { twice })
          high[k] = if bits >> k & 1 != 0 { difference } else { 0 }
        }

        add_products(edit squares[half], high, high)
        if has_offset { add_products(edit high_rests[half], high, [1; 32]) }

        if has_low {
          var ends = [u8(0); 32]
          for k in 0..32 { ends[k] = u8((u16(p[at + k]) + u16(r[at + k]) + 1) >> 1) }
          for k in 0..32 {
            difference = i16(ends[k]) - i16(q[at + k])
            low[k] = if bits >> k & 1 != 0 { difference } else { 0 }
          }

          add_products(edit products[half], high, low)
          add_products(edit low_squares[half], low, low)
          if has_offset { add_products(edit low_rests[half], low, [1; 32]) }
        }
      }
    }

    for half in 0..2 {
      for k in 0..8 {
        high_squares[k] +%= Int(u32.wrap(squares[half][2 * k]))
          + Int(u32.wrap(squares[half][2 * k + 1]))
      }
    }

    start = end
  }

  var squares = 0
  for k in 0..8 { squares +%= high_squares[k] }
  rests = if has_offset { total(high_rests) } else { 0 }
  if not has_low { return Sums { squares, rests } }
  Sums {
    squares: (squares << (2 * low_bits)) + (total(products) << (low_bits + 1)) + total(low_squares),
    rests: if has_offset { (rests << low_bits) + total(low_rests) } else { 0 },
  }
}

inline fn Part.highs(self, size: Size) -> [i16] { @times.high[@slot..][..size] }

inline fn Part.lows(self, size: Size) -> [u8] {
  if size == 0 { [] } else { @times.low[@slot..][..size] }
}

// This is one instruction on most processors.
inline fn add_products(edit sums: Lanes, x: [i16; 32], y: [i16; 32]) {
  for k in 0..16 {
    sums[k] +%= i32(x[2 * k]) * i32(y[2 * k]) +% i32(x[2 * k + 1]) * i32(y[2 * k + 1])
  }
}

inline fn total(halves: [Lanes; 2]) -> Int {
  var wide = [0; 8], all = 0
  for k in 0..8 {
    wide[k] = Int(halves[0][k]) + Int(halves[0][k + 8]) + Int(halves[1][k]) + Int(halves[1][k + 8])
  }

  for k in 0..8 { all +%= wide[k] }
  all
}
