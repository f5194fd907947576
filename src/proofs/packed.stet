part of packed

// A line's value at a slot. Past the last of so many, it may have wrapped.
spec fn is_on_line(value: Int, start: Int, slope: Int, slot: Int, count: Int) -> Bool {
  opaque

  slot >= count or value == start + slot * slope
}

proof fn line_goes_on(
  value: Int,
  tick: Nanos,
  start: Nanos,
  slope: Nanos,
  slot: Size,
  count: Size,
) {
  require start + (count - 1) * slope <= times.max_seconds * times.second
  require slot < count, is_on_line(value, start, slope, slot, count)
  claim tick -% value == above_line(tick, slot, slope) - start
  claim is_on_line(value +% 16 *% slope, start, slope, slot + 16, count)
}

proof fn inverse_divides(time: Nanos, zeros: Zeros) {
  require times.ends_in_zeros(time, zeros)
  claim ((u32.wrap(time) >> zeros) *% inverses_of_fives[zeros]) % (1 << 23)
    == time / times.unit(zeros) % (1 << 23)

  units = time / times.unit(zeros)
  (twos, fives, inverse) = (Int(2).power(zeros), Int(5).power(zeros), inverses_of_fives[zeros])
  power_of_product(2, 5, zeros)
  shifted = u32.wrap(time) >> zeros
  inverse_cancels(shifted, units, fives, inverse)
}

proof fn inverse_cancels(product: Int, n: Int, factor: Int, inverse: Int) {
  require product >= 0, n >= 0, factor >= 0, inverse >= 0
  require product % (1 << 23) == n * factor % (1 << 23), factor * inverse % (1 << 23) == 1
  claim product * inverse % (1 << 23) == n % (1 << 23)
}

proof fn splits_23_bits(format: Format, tick: Nanos, units: u32) {
  require format.has_low, units % (1 << 23) == tick / format.unit() % (1 << 23)
  claim format.keeps(tick, i16.wrap(units >> low_bits), u8.wrap(units) <<% 1)
}

proof fn spell_is_near(
  row: [Nanos?],
  spell: Spell,
  first: Int,
  slope: Int,
  least_before: Int,
  most_before: Int,
  least: Int,
  most: Int,
) {
  require row.size <= spell.slot, least <= least_before, most_before <= most
  require is_near_line(row, first + least_before, slope, most_before - least_before)
  require every i, tick in spell.ticks {
    least <= above_line(tick, i, slope) - (first + spell.slot * slope) <= most
  }

  claim is_near_line(slots.with_spell(row, spell), first + least, slope, most - least)
}

// The line in units, so many slots after another, when its slope is rounded to a unit too.
spec fn Packed.is_guess(self, guess: Int, slot: Int, later: Int) -> Bool {
  unit = @format.unit()
  is_on_line(guess, (@floor + slot * @slope) / unit, @slope / unit, later, @row.size - slot)
}

proof fn guess_is_close(packed: Packed, guess: Int, slot: Size, later: Size) {
  require packed.is_guess(guess, slot, later), later < max_unpacked

  spec unit = packed.format.unit()
  claim packed.is_guess(guess +% packed.slope / unit, slot, later + 1)
  claim if packed.row.get(slot + later) is some(some(tick)) {
    (tick / unit - guess).abs() < if packed.format.has_low { 1 << 22 } else { 1 << 15 }
  }

  line = packed.floor + slot * packed.slope

  if packed.row.get(slot + later) is some(some(tick)) {
    rounding_adds_up(
      tick,
      line,
      packed.slope,
      unit,
      later,
      if packed.format.has_low { 128 * max_spread_in_steps } else { max_spread_in_steps },
    )
  }
}

proof fn rounding_adds_up(tick: Int, line: Int, slope: Int, unit: Int, later: Int, spread: Int) {
  require tick >= 0,
    slope >= 0,
    unit >= 1,
    later >= 0,
    0 <= tick - line - later * slope <= spread * unit
  claim -2 <= tick / unit - (line / unit + later * (slope / unit)) <= spread + later + 1
}

proof fn unpacks_16_bits(format: Format, tick: Nanos, high: i16, low: u8, guess: Int) {
  require not format.has_low, format.keeps(tick, high, low), times.ends_in_zeros(tick, format.zeros)
  require (tick / format.unit() - guess).abs() < 1 << 15
  claim (guess +% Int(high -% i16.wrap(guess))) *% format.unit() == tick
}

proof fn unpacks_23_bits(format: Format, tick: Nanos, high: i16, low: u8, guess: Int) {
  require format.has_low, format.keeps(tick, high, low), times.ends_in_zeros(tick, format.zeros)
  require (tick / format.unit() - guess).abs() < 1 << 22

  spec bits = i32(i32(high) << low_bits) | i32(low >> 1)
  spec off_by = ((i32(bits) -% i32.wrap(guess)) <<% (16 - low_bits)) >> (16 - low_bits)
  claim (guess +% off_by) *% format.unit() == tick

  prove bits == 128 * high + low / 2
  prove guess +% off_by == tick / format.unit()
}

pub proof fn bits_of_tick(packed: Packed, slot: Int, tick: Nanos) {
  require packed.row.get(slot) == some(some(tick))

  spec units = tick / packed.format.unit()
  claim tick == units * packed.format.unit() and 0 <= units <= tick
  claim if packed.format.has_low {
    packed.high.get(slot) == i16.wrap(units / 128)
      and (packed.low.get(slot) else 0) == 2 * (units % 128)
  } else {
    packed.high.get(slot) == i16.wrap(units)
  }
}
