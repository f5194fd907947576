// Why the lowest bits of three packed times give their second difference exactly.
part of packed_squares

// The two steps to spare are for what the low parts carry.
spec fn Range.covers(self, wanted: [Int?], step: Int) -> Bool {
  every sample in wanted {
    if sample is some(difference) { (difference - @offset * step).abs() <= (@reach - 2) * step }
  }
}

spec fn center_of(part: Part, later: Int) -> Int {
  part.times.floor + (part.slot + later) * part.times.slope + part.times.spread / 2
}

proof fn tick_is_near_center(part: Part, i: Int, half: Int, tick: Nanos) {
  require i >= 0, part.times.row.get(part.slot + i) == some(some(tick))
  claim 2 * (tick - center_of(part, half) - (i - half) * part.times.slope).abs()
    <= part.times.spread + 1
}

proof fn sample_is_near_center(early: Part, middle: Part, late: Part, count: Int, i: Int) {
  spec wanted = samples_of(early, middle, late, count)

  require wanted.size == count, 0 <= i < count

  spec (a, b, c, half) = (early.times, middle.times, late.times, count / 2)
  spec center = center_of(late, half) - 2 * center_of(middle, half) + center_of(early, half)
  spec width = (a.spread + c.spread) / 2 + b.spread + (c.slope - 2 * b.slope + a.slope).abs() * half
  spec step = b.format.step()
  claim if wanted[i] is some(difference) {
    (difference - center / step * step).abs() <= (width / step + 6) * step
  }

  if a.row[early.slot + i] is some(x)
      and b.row[middle.slot + i] is some(y)
      and c.row[late.slot + i] is some(z) {
    tick_is_near_center(early, i, half, x)
    tick_is_near_center(middle, i, half, y)
    tick_is_near_center(late, i, half, z)
    tilt = c.slope - 2 * b.slope + a.slope
    prove ((i - half) * tilt).abs() <= tilt.abs() * half
  }
}

const max_low = 254

spec fn wrapped_difference(a: i16, b: i16, c: i16, offset: i16) -> i16 {
  (a +% c) -% (b +% b +% offset)
}

spec fn low_difference(p: u8, q: u8, r: u8) -> Int { (Int(p) + r + 1) / 2 - q }

// What's left of each difference once the offset is taken off it, in a high and a low part.
spec data Rests { high: List<Int>, low: List<Int> }

spec fn high_rest(early: Part, middle: Part, late: Part, offset: i16, i: Int) -> Int {
  wrapped_difference(
    early.times.high.get(early.slot + i) else 0,
    middle.times.high.get(middle.slot + i) else 0,
    late.times.high.get(late.slot + i) else 0,
    offset,
  )
}

spec fn low_rest(early: Part, middle: Part, late: Part, i: Int) -> Int {
  if not middle.times.format.has_low { return 0 }
  low_difference(
    early.times.low.get(early.slot + i) else 0,
    middle.times.low.get(middle.slot + i) else 0,
    late.times.low.get(late.slot + i) else 0,
  )
}

spec fn Rests.of(early: Part, middle: Part, late: Part, offset: Int, known: [u32]) -> Rests {
  opaque

  claim result.high.size == 32 * known.size and result.low.size == 32 * known.size

  places = range_list(0, 32 * known.size)
  Rests {
    high: places.map(i => if bits.has(known, i) {
      high_rest(early, middle, late, i16.wrap(offset), i)
    } else {
      0
    }),
    low: places.map(i => if bits.has(known, i) { low_rest(early, middle, late, i) } else { 0 }),
  }
}

spec fn Rests.fit(self, reach: Int) -> Bool {
  @high.size % row_size == 0
    and @high.size <= max_count
    and are_within(@high, reach)
    and are_within(@high, max_reach)
    and are_within(@low, max_low)
}

spec fn scale_of(has_low: Bool) -> Int {
  if has_low { 128 } else { 1 }
}

// Each sample is so many units, and each of the other places has nothing.
spec fn Rests.give(self, wanted: [Int?], has_low: Bool, offset: Int, unit: Int) -> Bool {
  @low.size == @high.size and every i, high in @high {
    (has_low or @low[i] == 0)
      and if wanted.get(i) is some(some(difference)) {
        difference == (offset + high * scale_of(has_low) + @low[i]) * unit
      } else {
        high == 0 and @low[i] == 0
      }
  }
}

proof fn wrapping_is_exact(a: Int, b: Int, c: Int, offset: Int) {
  require (a - 2 * b + c - offset).abs() <= max_reach
  claim wrapped_difference(i16.wrap(a), i16.wrap(b), i16.wrap(c), i16.wrap(offset))
    == a - 2 * b + c - offset
}

proof fn rest_gives_sample(
  early: Part,
  middle: Part,
  late: Part,
  i: Int,
  offset: Int,
  reach: Int,
  x: Nanos,
  y: Nanos,
  z: Nanos,
) {
  spec format = middle.times.format

  require early.times.format == format, late.times.format == format, i >= 0, reach <= max_reach
  require early.times.row.get(early.slot + i) == some(some(x))
  require middle.times.row.get(middle.slot + i) == some(some(y))
  require late.times.row.get(late.slot + i) == some(some(z))
  require (z - 2 * y + x - offset * format.step()).abs() <= (reach - 2) * format.step()

  spec (high, low) =
    (high_rest(early, middle, late, i16.wrap(offset), i), low_rest(early, middle, late, i))
  claim high.abs() <= reach and low.abs() <= max_low
  claim z - 2 * y + x == ((offset + high) * scale_of(format.has_low) + low) * format.unit()

  (unit, scale) = (format.unit(), scale_of(format.has_low))
  (a, b, c) = (x / unit, y / unit, z / unit)
  packed.bits_of_tick(early.times, early.slot + i, x)
  packed.bits_of_tick(middle.times, middle.slot + i, y)
  packed.bits_of_tick(late.times, late.slot + i, z)
  rest = a - 2 * b + c - offset * scale
  prove z - 2 * y + x - offset * format.step() == rest * unit and format.step() == scale * unit
  if rest.abs() > (reach - 2) * scale { mul_monotonic((reach - 2) * scale + 1, rest.abs(), unit) }
  prove rest.abs() <= (reach - 2) * scale
  if format.has_low {
    wrapping_is_exact(a / 128, b / 128, c / 128, offset)
  } else {
    wrapping_is_exact(a, b, c, offset)
  }

  prove (offset + high) * scale + low == a - 2 * b + c
}

proof fn rests_give_samples(
  early: Part,
  middle: Part,
  late: Part,
  count: Int,
  range: Range,
  known: [u32],
  marks: [u32],
) {
  spec (format, wanted) = (middle.times.format, samples_of(early, middle, late, count))

  require early.times.format == format, late.times.format == format
  require wanted.size == count, count <= max_count, range.covers(wanted, format.step())
  require samples.are_marked(wanted, known, 32 * marks.size), marks.is_prefix_of(known)
  require marks.size == count.ceil_div(row_size) * 2

  spec rests = Rests.of(early, middle, late, range.offset, marks)
  claim rests.fit(range.reach)
  claim rests.give(wanted, format.has_low, range.offset * scale_of(format.has_low), format.unit())

  unfold Rests.of(early, middle, late, range.offset, marks)
  prove every i in 0..32 * marks.size { bits.has(marks, i) == bits.has(known, i) } by {
    unfold bits.has(marks, i)
    unfold bits.has(known, i)
  }

  prove every i, high in rests.high {
    if wanted.get(i) is some(some(difference)) {
      high.abs() <= range.reach
        and rests.low[i].abs() <= max_low
        and difference
          == ((range.offset + high) * scale_of(format.has_low) + rests.low[i]) * format.unit()
    } else {
      high == 0 and rests.low[i] == 0
    }
  } by {
    if i < count
        and early.times.row[early.slot + i] is some(x)
        and middle.times.row[middle.slot + i] is some(y)
        and late.times.row[late.slot + i] is some(z) {
      prove wanted[i] == z - 2 * y + x
      rest_gives_sample(early, middle, late, i, range.offset, range.reach, x, y, z)
    }
  }
}

proof fn highs_are_rests(
  early: Part,
  middle: Part,
  late: Part,
  offset: Int,
  known: [u32],
  word: Int,
  high: [i16; 32],
) {
  require 0 <= word < known.size
  require every k in 0..32 {
    high[k]
      == if has_bit32(known[word], k) {
        high_rest(early, middle, late, i16.wrap(offset), 32 * word + k)
      } else {
        0
      }
  }

  claim is_row_of(high, Rests.of(early, middle, late, offset, known).high, word)
}

proof fn lows_are_rests(
  early: Part,
  middle: Part,
  late: Part,
  offset: Int,
  known: [u32],
  word: Int,
  low: [i16; 32],
) {
  require 0 <= word < known.size
  require every k in 0..32 {
    low[k]
      == if has_bit32(known[word], k) { low_rest(early, middle, late, 32 * word + k) } else { 0 }
  }

  claim is_row_of(low, Rests.of(early, middle, late, offset, known).low, word)
}

// The sum of the rests' squares, as far as `end`.
spec fn Rests.squares(self, has_low: Bool, end: Int) -> Int {
  if not has_low { return dot(@high, @high, end) }
  16_384 * dot(@high, @high, end) + 256 * dot(@high, @low, end) + dot(@low, @low, end)
}

spec fn Rests.total(self, has_low: Bool, end: Int) -> Int {
  ones = ones_for(@high.size)
  if has_low { 128 * dot(@high, ones, end) + dot(@low, ones, end) } else { dot(@high, ones, end) }
}

spec fn Rests.add_up_to(self, sums: Sums, has_low: Bool, has_offset: Bool) -> Bool {
  sums.squares == @squares(has_low, @high.size)
    and (not has_offset or sums.rests == @total(has_low, @high.size))
}

proof fn squares_expand(
  wanted: [Int?],
  rests: Rests,
  has_low: Bool,
  offset: Int,
  unit: Int,
  end: Int,
) {
  require rests.give(wanted, has_low, offset, unit), 0 <= end <= rests.high.size
  decreases end

  spec exact = samples.exact_sum(wanted, end)
  claim exact.squares
    == (
      rests.squares(has_low, end)
        + offset * (2 * rests.total(has_low, end) + offset * exact.samples)
    ) * (unit * unit)

  if end > 0 {
    squares_expand(wanted, rests, has_low, offset, unit, end - 1)
    (high, low, ones) = (rests.high[end - 1], rests.low[end - 1], ones_for(rests.high.size))
    rest = high * scale_of(has_low) + low
    prove rests.squares(has_low, end) == rests.squares(has_low, end - 1) + rest * rest
    prove rests.total(has_low, end) == rests.total(has_low, end - 1) + rest
    if wanted.get(end - 1) is some(some(difference)) {
      prove difference * difference == (rest * rest + offset * (2 * rest + offset)) * (unit * unit)
    }
  }
}
