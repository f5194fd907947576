// Reads many lines at once, with vector instructions, as long as they're laid out like the line
// before them. Nearly every line of a real log is: it differs only in its last few digits.
part proofs/shape, proofs/lanes

import masks
import ./times { Nanos, Zeros }

// A line's size, with its ending.
type Width = Int where 2 <= it <= 64

// Only the digits in a window of this many bytes may differ from line to line.
const window = 16

// The lines that are converted at once.
pub const group_size = 8

pub type Layout {
  pub readonly width: Width,

  // The bytes that each place may hold, for 64 bytes from the start of a line.
  lowest: [u8; 64],
  spread: [u8; 64],

  // The window's digits are joined in pairs, fours, eights and then all together. Each step
  // multiplies the left part by ten for each digit in the right, which passes over the point.
  window_start: Int,
  digit_bits: [u8; 64],
  weights_of_ones: [i8; 64],
  weights_of_pairs: [i16; 32],
  weights_of_fours: [i16; 32],
  weight_of_eight: u32,

  pub readonly zeros: Zeros,  // the places that aren't written
  base: Nanos,                // the time if all of the window's digits were zero

  shape: ProofOnly<Shape>,
} where 0 <= window_start <= width
  claim @shape.is_valid() and is_line(@shape.sample) and @width == @shape.sample.size
  claim @window_start <= @shape.free.first and @shape.free.end <= @window_start + window
  claim @zeros == times.max_places - @shape.all.places() and @base == @shape.fixed_time()
  claim @shape.has_limits(@lowest, @spread, 64)
  claim every i in 0..64 {
    @digit_bits[i] == if @shape.free.has(@window_start + i % window) { 15 } else { 0 }
  }
  claim every k in 0..32 {
    @weights_of_ones[2 * k] == @shape.free.weight(@window_start, 1, 2 * (k % 8) + 1)
      and @weights_of_ones[2 * k + 1] == 1
  }
  claim @shape.free.has_weights(@window_start, 2, @weights_of_pairs)
  claim @shape.free.has_weights(@window_start, 4, @weights_of_fours)
  claim @weight_of_eight == @shape.free.weight(@window_start, 8, 1)

// One whole line, with its ending.
pub spec fn is_line(text: [u8]) -> Bool {
  text.size > 0 and every i, byte in text { (byte == '\n') == (i == text.size - 1) }
}

// Takes a line that holds `time`, with its ending. Returns none if the line is too long, or its
// time has to be rounded or is close to the latest one allowed.
pub fn Layout.of(line: [u8], time: Nanos) -> Layout? {
  proved require is_line(line) and times.spelled(line.trim()) == time
  claim if result is some(layout) { layout.width == line.size }

  width = try Width.of(line.size)
  start = line.size - line.trim_start().size
  end = line.trim_end().size
  point = line.find('.') else end
  places = max(end - point - 1, 0)
  if places > times.max_places or time >= times.max_seconds * times.second { return none }

  // The billions of seconds may not change, so no line that fits can be out of range.
  window_start = max(end - window, 0)
  first_free = max(max(start, window_start), point - 9)
  spec all = Digits { first: start, point, end }
  spec free = Digits { first: first_free, point, end }
  spec shape = Shape { sample: line, all, free }
  proof time_fills_line(all, line)
  proof like_line_has_time(shape, line)

  var lowest = [u8(0); 64], spread = [u8(0); 64], radix = [1; window], free_digits = 0
  lowest[..width].copy_from(line)
  for i in first_free..end {
    invariant free_digits == free.number(line, first_free, i)

    invariant every k in 0..window {
      radix[k] == if window_start + k < i { free.radix(window_start + k) } else { 1 }
    }

    if i == point { continue }
    (lowest[i], spread[i], radix[i - window_start]) = ('0', 9, 10)
    free_digits = 10 * free_digits + Int(line[i] - '0')
  }

  for i in width..64 {
    (lowest[i], spread[i]) = (lowest[i - width], spread[i - width])
  }

  pairs = joined<8>(radix)
  fours = joined<4>(pairs)
  zeros = times.max_places - places
  prove every k in 0..8 { pairs[k] == free.weight(window_start, 2, k) } by {
    parts_join(free, line, window_start, 1, k)
  }

  prove every k in 0..4 { fours[k] == free.weight(window_start, 4, k) } by {
    parts_join(free, line, window_start, 2, k)
  }

  proof parts_join(free, line, window_start, 4, 1)

  // A vector holds four windows.
  var digit_bits = [u8(0); 64], weights_of_ones = [i8(1); 64]
  for i in 0..64 {
    digit_bits[i] = if radix[i % window] == 10 { 15 } else { 0 }
  }

  for k in 0..32 { weights_of_ones[2 * k] = i8(radix[2 * (k % 8) + 1]) }
  Layout {
    width,
    lowest,
    spread,
    window_start,
    digit_bits,
    weights_of_ones,
    weights_of_pairs: weights(pairs),
    weights_of_fours: weights(fours),
    weight_of_eight: u32(fours[2] * fours[3]),
    zeros,
    base: time - free_digits * times.unit(zeros),
    shape: proof_only(shape),
  }
}

inline fn joined<n>(radix: [Int]) -> [Int; n] {
  require radix.size == 2 * n
  claim every i in 0..n { result[i] == radix[2 * i] * radix[2 * i + 1] }

  var products = [0; n]
  for i in 0..n { products[i] = radix[2 * i] * radix[2 * i + 1] }
  products
}

inline fn weights(radix: [Int]) -> [i16; 32] {
  require radix.size is 4 | 8
  claim every k in 0..16 {
    result[2 * k] == radix[(2 * k + 1) % radix.size] and result[2 * k + 1] == 1
  }

  var row = [i16(1); 32]
  for k in 0..16 { row[2 * k] = i16(radix[(2 * k + 1) % radix.size]) }
  row
}

// So few lines are still in the nearest cache when they're gone over a second time.
const pass_size = 512

// The text's bytes where it would have its line of that number, if all of them had this width.
pub spec fn line_at(text: [u8], width: Int, number: Int) -> [u8] {
  opaque

  start = number * width
  if 0 <= start <= start + width <= text.size { text[start..start + width] } else { [] }
}

pub spec fn holds(line: [u8], time: Nanos) -> Bool {
  opaque

  is_line(line) and times.spelled(line.trim()) == time
}

// These ticks are those before, and then so many from the text's lines.
pub spec fn Layout.adds(self, text: [u8], count: Int, before: [Nanos], ticks: [Nanos]) -> Bool {
  0 <= count
    and ticks.size == before.size + count
    and ticks[..before.size] == before
    and every i in before.size..ticks.size {
      holds(line_at(text, @width, i - before.size), ticks[i])
        and times.ends_in_zeros(ticks[i], @zeros)
        and i > 0
        and ticks[i - 1] < ticks[i]
    }
}

// Adds the times of lines at the start of the text, as long as each is later than the last tick,
// and returns how many there were. It may stop a few lines before the first that doesn't fit.
pub simd fn Layout.read(self, text: [u8], edit ticks: List<Nanos>) -> Size {
  require not ticks.is_empty()
  claim @adds(text, result, old ticks, ticks)

  var lines: Size = 0
  loop {
    rest = text[lines * @width..]
    near = rest.first_items(pass_size * @width + 64 + window)
    groups = @count_fitting(near) / group_size
    prove every i in 0..groups * group_size { @shape.fits(line_at(rest, @width, i)) } by {
      line_of_prefix(rest, near, @width, i)
    }

    spec before = ticks
    added = @convert(rest, groups, edit ticks)
    proof adds_join(self, text, lines, added * group_size, old ticks, before, ticks)
    lines += added * group_size
    if groups == 0 or added < groups { return lines }
  }
}

// Returns a number of lines that fit, and have at least a window of bytes after them.
inline fn Layout.count_fitting(self, text: [u8]) -> Size {
  claim every i in 0..result { @shape.fits(line_at(text, @width, i)) }

  lines_in_row = 64 / @width
  step = lines_in_row * @width
  lowest = @lowest
  spread = @spread
  var at: Size = 0, lines: Size = 0
  while at + 64 + window <= text.size {
    invariant at == lines * @width

    row = text[at..at + 64]

    // A byte that's too low wraps around, and so is too high.
    if masks.bitmask_x64(k => row[k] -% lowest[k] > spread[k]) != 0 { break }
    prove every i in lines..lines + lines_in_row { @shape.fits(line_at(text, @width, i)) } by {
      row_fits(@shape, lowest, spread, text, lines, i - lines)
    }

    at += step
    lines += lines_in_row
  }

  lines
}

// Adds the times of so many groups of lines that fit, and returns how many of the groups rose.
inline fn Layout.convert(self, text: [u8], groups: Size, edit ticks: List<Nanos>) -> Size {
  proved require every i in 0..groups * group_size { @shape.fits(line_at(text, @width, i)) }
  claim @adds(text, result * group_size, old ticks, ticks)

  layout = copy self  // The loop keeps this in registers.
  var rest = text[@window_start..], before = [u64(ticks[ticks.size - 1]); 8]
  for number in 0..groups {
    invariant ticks.size > 0 and before[7] == ticks[ticks.size - 1]
    invariant rest == text[@window_start + number * group_size * @width..]

    group = rest[..(group_size - 1) * layout.width + window]
    spec lines = range_list(0, group_size).map(k => line_at(text, @width, number * group_size + k))
    prove every k in 0..group_size { @has_window(group, k, lines[k]) } by {
      window_of_line(self, text, group, number * group_size, k)
    }

    row = layout.times_of(group, proof_only(lines))
    var faults: u8 = 0, found: [Nanos; 8] = [0; 8]
    for k in 0..8 {
      invariant if faults == 0 {
        every j in 0..k {
          found[j] == row[j] and row[j] > if j == 0 { before[7] } else { row[j - 1] }
        }
      }

      is_in_range = row[k] <= times.max_seconds * times.second
      previous = if k == 0 { before[7] } else { row[k - 1] }
      faults |= if is_in_range & (row[k] > previous) { 0 } else { u8(1) << k }
      found[k] = if is_in_range { Int(row[k]) } else { 0 }
    }

    if faults != 0 { return number }
    prove every k in 0..8 {
      holds(line_at(text, @width, number * group_size + k), found[k])
        and times.ends_in_zeros(found[k], @zeros)
    } by {
      fitting_line_holds(self, lines[k], found[k])
    }

    ticks.extend(found)
    before = row
    rest = rest[group_size * layout.width..]
  }

  groups
}

// Returns the time of each line in a group, which begins with the first line's window.
inline fn Layout.times_of(self, group: [u8], lines: ProofOnly<List<List<u8>>>) -> [u64; 8] {
  proved require lines.size == group_size
    and every k in 0..group_size { @has_window(group, k, lines[k]) }
  claim every k in 0..8 { result[k] == @base + @shape.free_time(lines[k]) }

  halves = [@fours_of(group, 0, lines), @fours_of(group, 1, lines)]
  var fours = [i16(0); 32], eights = [u32(0); 16]
  for k in 0..32 { fours[k] = to_i16(halves[k / 16][k % 16]) }
  prove every k in 0..32 { fours[k] == @part(lines, 4, k) }
  for k in 0..16 {
    invariant every j in 0..k { eights[j] == @part(lines, 8, j) }

    proof lanes_join(self, lines, 4, k)
    eights[k] = u32.wrap(weighted(fours, @weights_of_fours, k))
  }

  var row = [u64(0); 8]
  for k in 0..8 {
    digits = u64(eights[2 * k]) * u64(@weight_of_eight) + u64(eights[2 * k + 1])
    proof window_has_free_time(self, lines, k)
    row[k] = u64(@base) +% digits *% u64(times.unit(@zeros))
  }

  row
}

// Returns the numbers in each four bytes of the windows of half of a group.
inline fn Layout.fours_of(
  self,
  group: [u8],
  half: Int,
  lines: ProofOnly<List<List<u8>>>,
) -> [i32; 16] {
  require 0 <= half < 2
  proved require lines.size == group_size
    and every k in 0..group_size { @has_window(group, k, lines[k]) }
  claim every k in 0..16 {
    result[k] == @part(lines, 4, 16 * half + k) and result[k] < 10_000
  }

  var ones = [u8(0); 64], pairs = [i16(0); 32], fours = [i32(0); 16]
  for line in 0..4 {
    for k in 0..window {
      invariant every j in 0..window * line + k { ones[j] == @byte_at(group, 64 * half + j) }

      ones[window * line + k] = group[(4 * half + line) * @width + k]
    }
  }

  for k in 0..64 { ones[k] &= @digit_bits[k] }
  prove every k in 0..64 { ones[k] == @part(lines, 1, 64 * half + k) } by {
    masked_byte_is_digit(self, group, lines, 64 * half + k)
  }

  of_ones = @weights_of_ones
  for k in 0..32 {
    invariant every j in 0..k { pairs[j] == @part(lines, 2, 32 * half + j) }

    proof lanes_join(self, lines, 1, 32 * half + k)
    pairs[k] = to_i16(
      i32(ones[2 * k]) * i32(of_ones[2 * k]) + i32(ones[2 * k + 1]) * i32(of_ones[2 * k + 1])
    )
  }

  for k in 0..16 {
    proof lanes_join(self, lines, 2, 16 * half + k)
    fours[k] = weighted(pairs, @weights_of_pairs, k)
  }

  fours
}

// The vector instructions saturate, though no sum of four digits comes near that.
inline fn to_i16(n: i32) -> i16 { i16(n.clamp(-32_768, 32_767)) }

inline fn weighted(parts: [i16; 32], weights: [i16; 32], k: Int) -> i32 {
  require 0 <= k < 16

  i32(parts[2 * k]) * i32(weights[2 * k]) +% i32(parts[2 * k + 1]) * i32(weights[2 * k + 1])
}
