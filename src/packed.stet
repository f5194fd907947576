// Keeps a steady clock's times in two or three bytes each. They stay close to a straight line, so a
// time's lowest bits are enough to tell it from the others that it could be. Second differences can
// be taken from those bits too, since they're small.
//
// All arithmetic on those bits is meant to wrap.
part proofs/packed

import ./slots { Spell }
import ./times { Nanos, Zeros }

// A time is counted in units of its last decimal place. Then its lowest 16 bits are kept, or if
// that's too few, its lowest 7 and the 16 above them.
pub data Format { zeros: Zeros, has_low: Bool }

pub const low_bits = 7

pub fn Format.unit(self) -> Int { times.unit(@zeros) }

// The nanoseconds that a 1 in the upper 16 bits stands for.
pub fn Format.step(self) -> Int {
  if @has_low { @unit() << low_bits } else { @unit() }
}

// This slot has the bits of the tick that the format keeps.
pub spec fn Format.keeps(self, tick: Nanos, high: i16, low: u8) -> Bool {
  opaque

  units = tick / @unit()
  if @has_low {
    high == i16.wrap(units / 128) and low == 2 * (units % 128)
  } else {
    high == i16.wrap(units)
  }
}

// A second difference can be twice this from what the lines give, and that has to fit in an i16.
// The rest is for the lines' slopes to differ.
const max_spread_in_steps = 12_000

// Vector code takes this many slots at a time, and may read that far past the last.
pub const row_size = 64

pub type Packed {
  pub readonly format: Format,

  // Each tick is from `line(slot)` to `spread` nanoseconds after that.
  pub readonly floor: Int,
  pub readonly slope: Nanos,
  pub readonly spread: Int,

  pub readonly high: List<i16>,
  pub readonly low: List<u8>,  // These are doubled, so that the average of two is their sum.

  // What was packed.
  pub readonly row: ProofOnly<List<Nanos?>>,
}
  claim @high.size == @row.size + row_size and (@low.size == @high.size or not @format.has_low)
  claim 0 <= @spread <= max_spread_in_steps * @format.step()
  claim -@spread <= @floor and @floor + (@row.size - 1) * @slope <= times.max_seconds * times.second
  claim @format.keeps_row(@row, @high, @low)
  claim is_near_line(@row, @floor, @slope, @spread)

pub spec fn Format.keeps_row(self, row: [Nanos?], high: [i16], low: [u8]) -> Bool {
  row.size <= high.size and every slot, found in row {
    if found is some(tick) {
      times.ends_in_zeros(tick, @zeros) and @keeps(tick, high[slot], low.get(slot) else 0)
    }
  }
}

pub spec fn is_near_line(row: [Nanos?], floor: Int, slope: Int, spread: Int) -> Bool {
  every slot, found in row {
    if found is some(tick) { 0 <= above_line(tick, slot, slope) - floor <= spread }
  }
}

pub spec fn above_line(tick: Int, slot: Int, slope: Int) -> Int {
  opaque

  tick - slot * slope
}

fn Packed.line(self, slot: Size) -> Int { @floor + slot * @slope }

// A tick in this slot is within half of the spread of this, rounded up.
pub fn Packed.center(self, slot: Size) -> Int { @line(slot) + @spread / 2 }

// Returns none if the ticks are too few to be worth packing, or too far from a straight line.
pub fn Packed.of(spells: [Spell], size: Size, zeros: Zeros) -> Packed? {
  proved require slots.can_keep(spells, zeros) and size == slots.row_of(spells).size
  claim if result is some(packed) { packed.row == slots.row_of(spells) }

  if size < row_size { return none }

  // Few clocks are steady to a few thousand nanoseconds, so two bytes aren't tried for those.
  if zeros > 0 and pack(spells, size, Format { zeros, has_low: false }) is some(packed) {
    return packed
  }

  pack(spells, size, Format { zeros, has_low: true })
}

simd fn pack(spells: [Spell], size: Size, format: Format) -> Packed? {
  require size >= row_size
  proved require slots.can_keep(spells, format.zeros) and size == slots.row_of(spells).size
  claim if result is some(packed) { packed.row == slots.row_of(spells) }

  first = spells[0].ticks[0]
  last_ticks = spells[spells.size - 1].ticks
  slope: Nanos = (last_ticks[last_ticks.size - 1] - first) / (size - 1)
  var high = List.filled(size + row_size, i16(0))
  var low = List.filled(if format.has_low { size + row_size } else { 0 }, u8(0))
  var least = 0, most = 0
  for i, spell in spells {
    invariant format.keeps_row(slots.row_of(spells[..i]), high, low)

    proof slots.next_spell(spells, i)
    spec (high_before, low_before, least_before, most_before) = (high, low, least, most)
    (spell_least, spell_most) = distances(spell.ticks, first + spell.slot * slope, slope)
    (least, most) = (min(least, spell_least), max(most, spell_most))
    if most - least > max_spread_in_steps * format.step() { return none }
    if format.has_low {
      keep_23_bits(spell.ticks, format.zeros, edit high[spell.slot..], edit low[spell.slot..])
    } else {
      keep_16_bits(spell.ticks, format.zeros, edit high[spell.slot..])
    }

    proof {
      spell_is_near(
        slots.row_of(spells[..i]),
        spell,
        first,
        slope,
        least_before,
        most_before,
        least,
        most,
      )
    }
  }

  row: ProofOnly<List<Nanos?>> = proof_only(slots.row_of(spells))
  Packed { format, floor: first + least, slope, spread: most - least, high, low, row }
}

// Returns how far the ticks are below and above a line, at most.
inline fn distances(ticks: [Nanos], start: Nanos, slope: Nanos) -> (Int, Int) {
  proved require start + (ticks.size - 1) * slope <= times.max_seconds * times.second
  claim every i, tick in ticks { result.0 <= above_line(tick, i, slope) - start <= result.1 }

  var line = [0; 16], lows = [0; 16], highs = [0; 16]
  for k in 0..16 { line[k] = start +% k *% slope }

  for row in 0..ticks.size / 16 {
    // A lane's line can only have wrapped once it's past the last tick, where it isn't used.
    invariant every j in 0..16 { is_on_line(line[j], start, slope, 16 * row + j, ticks.size) }

    for k in 0..16 {
      invariant every i in 0..16 * row + k {
        lows[i % 16] <= above_line(ticks[i], i, slope) - start <= highs[i % 16]
      }

      proof line_goes_on(line[k], ticks[16 * row + k], start, slope, 16 * row + k, ticks.size)
      distance = ticks[16 * row + k] -% line[k]
      (lows[k], highs[k]) = (min(lows[k], distance), max(highs[k], distance))
      line[k] +%= 16 *% slope
    }
  }

  var least = 0, most = 0
  for k in 0..16 {
    invariant every j in 0..k { least <= lows[j] and highs[j] <= most }

    (least, most) = (min(least, lows[k]), max(most, highs[k]))
  }

  for i in ticks.size / 16 * 16..ticks.size {
    invariant every j in 0..i { least <= above_line(ticks[j], j, slope) - start <= most }

    distance = ticks[i] - (start + i * slope)
    (least, most) = (min(least, distance), max(most, distance))
  }

  (least, most)
}

// Multiplying by one of these divides by a power of 5, in the lowest 32 bits, if nothing is left.
const inverses_of_fives: List<u32> = List.filled_by(10, power => {
  var inverse: u32 = 1
  for _ in 0..power { inverse *%= 0xcccc_cccd }
  inverse
})

// Returns the time in units. Only the lowest 23 bits are right.
inline fn in_units(time: Nanos, zeros: Zeros, inverse: u32) -> u32 {
  proved require times.ends_in_zeros(time, zeros) and inverse == inverses_of_fives[zeros]
  claim result % (1 << 23) == time / times.unit(zeros) % (1 << 23)

  proof inverse_divides(time, zeros)
  (u32.wrap(time) >> zeros) *% inverse
}

inline fn keep_16_bits(ticks: [Nanos], zeros: Zeros, edit high: [i16]) {
  require high.size >= ticks.size
  proved require times.all_end_in_zeros(ticks, zeros)
  spec format = Format { zeros, has_low: false }
  claim every i, tick in ticks { format.keeps(tick, high[i], 0) }

  inverse = inverses_of_fives[zeros]
  each_row(ticks.size, i => {
    invariant every j in 0..i { format.keeps(ticks[j], high[j], 0) }

    high[i] = i16.wrap(in_units(ticks[i], zeros, inverse))
  })
}

inline fn keep_23_bits(ticks: [Nanos], zeros: Zeros, edit high: [i16], edit low: [u8]) {
  require high.size >= ticks.size, low.size >= ticks.size
  proved require times.all_end_in_zeros(ticks, zeros)
  spec format = Format { zeros, has_low: true }
  claim every i, tick in ticks { format.keeps(tick, high[i], low[i]) }

  inverse = inverses_of_fives[zeros]
  each_row(ticks.size, i => {
    invariant every j in 0..i { format.keeps(ticks[j], high[j], low[j]) }

    units = in_units(ticks[i], zeros, inverse)
    (high[i], low[i]) = (i16.wrap(units >> low_bits), u8.wrap(units) <<% 1)
    proof splits_23_bits(format, ticks[i], units)
  })
}

// Calls `f` for each number below `count`, 32 at a time. The last 32 may repeat some.
inline fn each_row(count: Size, f: fn(Int)) {
  if count < 32 {
    for i in 0..count { f(i) }
    return
  }

  for row in 0..count.ceil_div(32) {
    start = min(32 * row, count - 32)
    for k in 0..32 { f(start + k) }
  }
}

// The rounding of the slope adds up along a call of `unpack`, and has to stay within an i16 too.
pub const max_unpacked = 8192

// Sets `out` to the times from this slot on. An empty slot's means nothing.
pub simd fn Packed.unpack(self, slot: Size, edit out: [Int]) {
  require out.size <= max_unpacked
  claim slots.has_times(out, @row, slot)

  unit = @format.unit()
  slope = @slope / unit
  var guess = @line(slot) / unit
  high = @high[slot..slot + out.size]
  if @format.has_low {
    low = @low[slot..slot + out.size]
    for i in 0..out.size {
      // The guess stays so close to each tick that only one time near it has the bits that are
      // kept.
      invariant @is_guess(guess, slot, i) and slots.has_times(out[..i], @row, slot)

      bits = i32(high[i]) << low_bits | i32(low[i] >> 1)
      off_by = ((bits -% i32.wrap(guess)) <<% (16 - low_bits)) >> (16 - low_bits)
      proof guess_is_close(self, guess, slot, i)
      proof if @row.get(slot + i) is some(some(tick)) {
        unpacks_23_bits(@format, tick, high[i], low[i], guess)
      }

      out[i] = (guess +% off_by) *% unit
      guess +%= slope
    }
  } else {
    for i in 0..out.size {
      proof guess_is_close(self, guess, slot, i)
      proof if @row.get(slot + i) is some(some(tick)) {
        unpacks_16_bits(@format, tick, high[i], @low.get(slot + i) else 0, guess)
      }

      out[i] = (guess +% Int(high[i] -% i16.wrap(guess))) *% unit
      guess +%= slope
    }
  }
}
