// Sums squared second differences straight from packed times, 32 to a vector, in exact integers.
//
// The times' straight lines say roughly what each difference is. If that leaves it within the range
// of an i16, then its lowest 16 bits give it exactly, though the arithmetic on them wraps.
part proofs/range, proofs/products

import ./bits
import ./packed { Packed, low_bits, row_size }
import ./samples
import ./times { Nanos }

// Packed times, from one slot on.
pub data Part { times: read Packed, slot: Size }

pub spec fn samples_of(early: Part, middle: Part, late: Part, count: Int) -> List<Int?> {
  samples.across(
    samples.part_of(early.times.row, early.slot, count),
    samples.part_of(middle.times.row, middle.slot, count),
    samples.part_of(late.times.row, late.slot, count),
  )
}

// With so few differences, only the squares of their high parts can overflow a lane's 32 bits.
pub const max_count = 8192

// Sums the squares of the differences whose bits are set in `known`, in square units. Returns none
// if the times aren't packed alike, or the differences vary too much.
pub fn sum(
  early: Part,
  middle: Part,
  late: Part,
  count: Size,
  known: [u32],
  known_count: Int,
) -> i128? {
  require 1 <= count <= max_count
  spec wanted = samples_of(early, middle, late, count)
  spec unit = middle.times.format.unit()
  proved require wanted.size == count and known_count == samples.exact_sum(wanted, count).samples
  proved require samples.are_marked(wanted, known, count.round_up(row_size))
  claim if result is some(squares) {
    squares * (unit * unit) == samples.exact_sum(wanted, count).squares
  }

  format = middle.times.format
  if early.times.format != format or late.times.format != format { return none }
  range = try range_of(early, middle, late, count)
  marks = known[..count.ceil_div(row_size) * 2]
  spec rests = Rests.of(early, middle, late, range.offset, marks)
  proof rests_give_samples(early, middle, late, count, range, known, marks)
  sums = sum_rows(early, middle, late, range, marks)

  // Each difference is `offset + rest`, in units.
  offset = i128(range.offset) << (if format.has_low { low_bits } else { 0 })
  proof {
    squares_expand(wanted, rests, format.has_low, offset, unit, 32 * marks.size)
    samples.none_between(wanted, count, 32 * marks.size)
  }

  i128(sums.squares) + offset * (2 * i128(sums.rests) + offset * known_count)
}

// The high part of each difference is within `reach` of `offset`.
data Range { offset: Int, reach: Int where 1 <= it <= max_reach }

const max_reach = 32_767

// An offset takes more instructions, so a small one is left in the differences.
const min_offset = 8192

// A larger one's squares could overflow an i128. It's a difference of hours.
const max_offset = 1 << 40

fn range_of(early: Part, middle: Part, late: Part, count: Size) -> Range? {
  proved require samples_of(early, middle, late, count).size == count
  claim if result is some(range) {
    range.covers(samples_of(early, middle, late, count), middle.times.format.step())
  }

  (a, b, c) = (early.times, middle.times, late.times)
  half = count / 2
  center = (c.center(late.slot + half) - b.center(middle.slot + half))
    - (b.center(middle.slot + half) - a.center(early.slot + half))
  tilt = ((c.slope - b.slope) - (b.slope - a.slope)).abs() * half

  // The extra steps are for the rounding here, and for what the low parts carry.
  step = b.format.step()
  reach = ((a.spread + c.spread) / 2 + b.spread + tilt) / step + 8
  offset = center / step
  prove every i, sample in samples_of(early, middle, late, count) {
    if sample is some(difference) { (difference - offset * step).abs() <= (reach - 2) * step }
  } by {
    sample_is_near_center(early, middle, late, count, i)
  }

  if reach > max_reach or offset.abs() > max_offset { return none }
  if offset.abs() < min(min_offset, max_reach - reach) {
    Range { offset: 0, reach: reach + offset.abs() }
  } else {
    Range { offset, reach }
  }
}

// The sums of the differences and their squares, in units, once the offset is taken off them.
// `rests` is zero if there's no offset.
data Sums { squares: Int, rests: Int }

// Each of these calls becomes a loop that has only the instructions it needs.
simd fn sum_rows(early: Part, middle: Part, late: Part, range: Range, known: [u32]) -> Sums {
  spec rests = Rests.of(early, middle, late, range.offset, known)
  proved require rests.fit(range.reach)
  claim rests.add_up_to(result, middle.times.format.has_low, range.offset != 0)

  match (middle.times.format.has_low, range.offset != 0) {
    (false, false) => sum_rows_with(false, false, early, middle, late, range, known)
    (false, true) => sum_rows_with(false, true, early, middle, late, range, known)
    (true, false) => sum_rows_with(true, false, early, middle, late, range, known)
    (true, true) => sum_rows_with(true, true, early, middle, late, range, known)
  }
}

type Lanes = [i32; 16]

const zeros: [Lanes; 2] = [[0; 16]; 2]

inline fn sum_rows_with(
  has_low: Bool,
  has_offset: Bool,
  early: Part,
  middle: Part,
  late: Part,
  range: Range,
  known: [u32],
) -> Sums {
  spec rests = Rests.of(early, middle, late, range.offset, known)
  proved require has_low == middle.times.format.has_low and has_offset == (range.offset != 0)
  proved require rests.fit(range.reach)
  claim rests.add_up_to(result, has_low, has_offset)

  rows = known.size / 2
  size = rows * row_size
  (a, b, c) = (early.highs(size), middle.highs(size), late.highs(size))
  low_size = if has_low { size } else { 0 }
  (p, q, r) = (early.lows(low_size), middle.lows(low_size), late.lows(low_size))
  offset = i16.wrap(range.offset)
  spec (highs, lows, ones) = (rests.high, rests.low, ones_for(size))

  // There are two of each, so that an addition needn't wait for the one before it.
  var products = zeros, low_squares = zeros, high_rests = zeros, low_rests = zeros
  var high_squares = [0; 8], start: Size = 0

  // A lane gets two squares from each row, and is moved to a wider one before it passes 2^32.
  rows_at_once = Int((u32(1) << 31) / u32(range.reach * range.reach + 1))
  while start < rows {
    // The wide lanes are exact. The narrow ones are only known to be right in their lowest 32 bits,
    // until a bound at the end shows that they have no others.
    invariant start <= rows and are_widened(high_squares, highs, start)
    invariant if has_offset { have_sums(high_rests, highs, ones, 0, start, 0) }

    invariant if has_low and has_offset { have_sums(low_rests, lows, ones, 0, start, 0) }

    end = min(start + max(rows_at_once, 1), rows)
    var squares = zeros
    for row in start..end {
      invariant if has_offset { have_sums(high_rests, highs, ones, 0, row, 0) }
      invariant if has_low {
        have_sums(products, highs, lows, 0, row, 0)
          and have_sums(low_squares, lows, lows, 0, row, 0)
      }

      invariant if has_low and has_offset { have_sums(low_rests, lows, ones, 0, row, 0) }

      for half in 0..2 {
        invariant have_sums(squares, highs, highs, start, row, half)
        invariant if has_offset { have_sums(high_rests, highs, ones, 0, row, half) }
        invariant if has_low {
          have_sums(products, highs, lows, 0, row, half)
            and have_sums(low_squares, lows, lows, 0, row, half)
        }

        invariant if has_low and has_offset { have_sums(low_rests, lows, ones, 0, row, half) }

        at = row_size * row + 32 * half
        marks = known[2 * row + half]
        high = high_differences(has_offset, a, b, c, at, offset, marks)
        proof highs_are_rests(early, middle, late, range.offset, known, 2 * row + half, high)
        add_products(edit squares[half], high, high)
        if has_offset { add_products(edit high_rests[half], high, [1; 32]) }

        if has_low {
          low = low_differences(p, q, r, at, marks)
          proof lows_are_rests(early, middle, late, range.offset, known, 2 * row + half, low)
          add_products(edit products[half], high, low)
          add_products(edit low_squares[half], low, low)
          if has_offset { add_products(edit low_rests[half], low, [1; 32]) }
        }
      }
    }

    spec before = high_squares
    widen(edit high_squares, squares)
    proof squares_are_widened(before, high_squares, squares, highs, range.reach, start, end)
    start = end
  }

  proof {
    widened_add_up(high_squares, highs, rows)
    if has_offset { halves_add_up(high_rests, highs, ones, max_reach, 1, rows) }
    if has_low {
      halves_add_up(products, highs, lows, max_reach, max_low, rows)
    }

    if has_low {
      halves_add_up(low_squares, lows, lows, max_low, max_low, rows)
    }

    if has_low and has_offset { halves_add_up(low_rests, lows, ones, max_low, 1, rows) }
  }

  squares = add_eight(high_squares)
  high_total = if has_offset { total(high_rests) } else { 0 }
  if not has_low { return Sums { squares, rests: high_total } }
  Sums {
    squares: (squares << (2 * low_bits)) + (total(products) << (low_bits + 1)) + total(low_squares),
    rests: if has_offset { (high_total << low_bits) + total(low_rests) } else { 0 },
  }
}

inline fn high_differences(
  has_offset: Bool,
  a: [i16],
  b: [i16],
  c: [i16],
  at: Size,
  offset: i16,
  marks: u32,
) -> [i16; 32] {
  proved require at + 32 <= min(a.size, min(b.size, c.size)) and (has_offset or offset == 0)
  claim every k in 0..32 {
    result[k]
      == if has_bit32(marks, k) {
        wrapped_difference(a[at + k], b[at + k], c[at + k], offset)
      } else {
        0
      }
  }

  var high = [i16(0); 32]
  for k in 0..32 {
    twice = b[at + k] +% b[at + k]
    difference = (a[at + k] +% c[at + k]) -% (if has_offset { twice +% offset } else { twice })
    high[k] = if marks >> k & 1 != 0 { difference } else { 0 }
  }

  high
}

inline fn low_differences(p: [u8], q: [u8], r: [u8], at: Size, marks: u32) -> [i16; 32] {
  proved require at + 32 <= min(p.size, min(q.size, r.size))
  claim every k in 0..32 {
    result[k]
      == if has_bit32(marks, k) { low_difference(p[at + k], q[at + k], r[at + k]) } else { 0 }
  }

  var ends = [u8(0); 32], low = [i16(0); 32]
  for k in 0..32 { ends[k] = u8((u16(p[at + k]) + u16(r[at + k]) + 1) >> 1) }
  for k in 0..32 {
    difference = i16(ends[k]) - i16(q[at + k])
    low[k] = if marks >> k & 1 != 0 { difference } else { 0 }
  }

  low
}

inline fn Part.highs(self, size: Size) -> [i16] { @times.high[@slot..][..size] }

inline fn Part.lows(self, size: Size) -> [u8] {
  if size == 0 { [] } else { @times.low[@slot..][..size] }
}

// This is one instruction on most processors.
inline fn add_products(edit sums: Lanes, x: [i16; 32], y: [i16; 32]) {
  claim adds_products(old sums, sums, x, y)

  for k in 0..16 {
    sums[k] +%= i32(x[2 * k]) * i32(y[2 * k]) +% i32(x[2 * k + 1]) * i32(y[2 * k + 1])
  }
}

// Adds lanes of squares, which have no sign, to wider ones.
inline fn widen(edit wide: [Int; 8], halves: [Lanes; 2]) {
  claim every k in 0..8 {
    wide[k] == (old wide)[k] +% unsigned_pair(halves[0], k) +% unsigned_pair(halves[1], k)
  }

  for half in 0..2 {
    for k in 0..8 {
      wide[k] +%= Int(u32.wrap(halves[half][2 * k])) + Int(u32.wrap(halves[half][2 * k + 1]))
    }
  }
}

inline fn total(halves: [Lanes; 2]) -> Int {
  claim result == sum_of_lanes(halves[0]) + sum_of_lanes(halves[1])

  var wide = [0; 8]
  for k in 0..8 {
    wide[k] = Int(halves[0][k]) + Int(halves[0][k + 8]) + Int(halves[1][k]) + Int(halves[1][k + 8])
  }

  add_eight(wide)
}

inline fn add_eight(wide: [Int; 8]) -> Int {
  proved require every k in 0..8 { wide[k].abs() <= 1 << 50 }
  claim result == sum_of_eight(wide)

  var all = 0
  for k in 0..8 { all +%= wide[k] }
  all
}
