// Keeps a steady clock's times in two or three bytes each. They stay close to a straight line, so a
// time's lowest bits are enough to tell it from the others that it could be. Second differences can
// be taken from those bits too, since they're small.
//
// All arithmetic on those bits is meant to wrap.
import ./slots { Span }
import ./times { Nanos, Zeros }

// A time is counted in units of its last decimal place. Then its lowest 16 bits are kept, or if
// that's too few, its lowest 7 and the 16 above them.
pub data Format { zeros: Zeros, has_low: Bool }

pub const low_bits = 7

pub fn Format.unit(self) -> Int { times.unit(@zeros) }

// The nanoseconds that a 1 in the upper 16 bits stands for.
pub fn Format.step(self) -> Int {
  if @has_low { @unit() << low_bits } else { @unit() }
}

// A second difference can be twice this from what the lines give, and that has to fit in an i16.
// The rest is for the lines' slopes to differ.
const max_spread_in_steps = 12_000

// Vector code takes this many slots at a time, and may read that far past the last.
pub const row_size = 64

pub type Packed {
  pub readonly format: Format,

  // Each tick is from `line(slot)` to `spread` nanoseconds after that.
  floor: Int,
  pub readonly slope: Nanos,
  pub readonly spread: Int,

  pub readonly high: List<i16>,
  pub readonly low: List<u8>,  // These are doubled, so that the average of two is their sum.
}

fn Packed.line(self, slot: Size) -> Int { @floor + slot * @slope }

// A tick in this slot is within half of the spread of this, rounded up.
pub fn Packed.center(self, slot: Size) -> Int { @line(slot) + @spread / 2 }

// Returns none if the ticks are too few to be worth packing, or too far from a straight line.
pub fn Packed.of(spans: [Span], size: Size, zeros: Zeros) -> Packed? {
  if size < row_size { return none }

  // Few clocks are steady to a few thousand nanoseconds, so two bytes aren't tried for those.
  if zeros > 0 and pack(spans, size, Format { zeros, has_low: false }) is some(packed) {
    return packed
  }

  pack(spans, size, Format { zeros, has_low: true })
}

simd fn pack(spans: [Span], size: Size, format: Format) -> Packed? {
  require size >= row_size

  first = spans[0].ticks[0]
  last_ticks = spans[spans.size - 1].ticks
  slope: Nanos = (last_ticks[last_ticks.size - 1] - first) / (size - 1)
  var high = List.filled(size + row_size, i16(0))
  var low = List.filled(if format.has_low { size + row_size } else { 0 }, u8(0))
  var least = 0, most = 0
  for span in spans {
    (span_least, span_most) = distances(span.ticks, first + span.slot * slope, slope)
    (least, most) = (min(least, span_least), max(most, span_most))
    if most - least > max_spread_in_steps * format.step() { return none }
    if format.has_low {
      keep_23_bits(span.ticks, format.zeros, edit high[span.slot..], edit low[span.slot..])
    } else {
      keep_16_bits(span.ticks, format.zeros, edit high[span.slot..])
    }
  }

  Packed { format, floor: first + least, slope, spread: most - least, high, low }
}

// Returns how far the ticks are below and above a line, at most. The line is never past the run's
// last tick where it's used.
inline fn distances(ticks: [Nanos], start: Nanos, slope: Nanos) -> (Int, Int) {
  var line = [0; 16], lows = [0; 16], highs = [0; 16]
  for k in 0..16 { line[k] = start +% k *% slope }
  for row in 0..ticks.size / 16 {
    for k in 0..16 {
      distance = ticks[16 * row + k] -% line[k]
      (lows[k], highs[k]) = (min(lows[k], distance), max(highs[k], distance))
      line[k] +%= 16 *% slope
    }
  }

  var least = 0, most = 0
  for k in 0..16 { (least, most) = (min(least, lows[k]), max(most, highs[k])) }
  for i in ticks.size / 16 * 16..ticks.size {
    distance = ticks[i] - (start + i * slope)
    (least, most) = (min(least, distance), max(most, distance))
  }

  (least, most)
}

// Multiplying by one of these divides by a power of 5, in the lowest 32 bits, if nothing is left.
const inverses_of_fives: List<u32> = List.filled_by(10, power => {
  var inverse: u32 = 1
  for _ in 0..power { inverse *%= 0xcccc_cccd }
  inverse
})

// Returns the time in units. Only the lowest 23 bits are right.
inline fn in_units(time: Nanos, zeros: Zeros, inverse: u32) -> u32 {
  (u32.wrap(time) >> zeros) *% inverse
}

inline fn keep_16_bits(ticks: [Nanos], zeros: Zeros, edit high: [i16]) {
  require high.size >= ticks.size

  inverse = inverses_of_fives[zeros]
  each_row(ticks.size, i => { high[i] = i16.wrap(in_units(ticks[i], zeros, inverse)) })
}

inline fn keep_23_bits(ticks: [Nanos], zeros: Zeros, edit high: [i16], edit low: [u8]) {
  require high.size >= ticks.size, low.size >= ticks.size

  inverse = inverses_of_fives[zeros]
  each_row(ticks.size, i => {
    units = in_units(ticks[i], zeros, inverse)
    (high[i], low[i]) = (i16.wrap(units >> low_bits), u8.wrap(units) <<% 1)
  })
}

// Calls `f` for each number below `count`, 32 at a time. The last 32 may repeat some.
inline fn each_row(count: Size, f: fn(Size)) {
  if count < 32 {
    for i in 0..count { f(i) }
    return
  }

  for row in 0..count.ceil_div(32) {
    start = min(32 * row, count - 32)
    for k in 0..32 { f(start + k) }
  }
}

// The rounding of the slope adds up along a call of `unpack`, and has to stay within an i16 too.
pub const max_unpacked = 8192

// Sets `out` to the times from this slot on. An empty slot's means nothing.
pub simd fn Packed.unpack(self, slot: Size, edit out: [Int]) {
  require out.size <= max_unpacked

  unit = @format.unit()
  slope = @slope / unit
  var guess = @line(slot) / unit
  high = @high[slot..slot + out.size]
  if @format.has_low {
    low = @low[slot..slot + out.size]
    for i in 0..out.size {
      bits = i32(high[i]) << low_bits | i32(low[i] >> 1)
      off_by = ((bits -% i32.wrap(guess)) <<% (16 - low_bits)) >> (16 - low_bits)
      out[i] = (guess +% off_by) *% unit
      guess +%= slope
    }
  } else {
    for i in 0..out.size {
      out[i] = (guess +% Int(high[i] -% i16.wrap(guess))) *% unit
      guess +%= slope
    }
  }
}
