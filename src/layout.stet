// Reads many lines at once, with vector instructions, as long as they're laid out like the line
// before them. Nearly every line of a real log is: it differs only in its last few digits.
import masks
import ./times { Nanos, Zeros }

// A line's size, with its ending.
type Width = Int where 2 <= it <= 64

// Only the digits in a window of this many bytes may differ from line to line.
const window = 16

// The lines that are converted at once.
pub const group_size = 8

pub type Layout {
  width: Width,

  // The bytes that each place may hold, for 64 bytes from the start of a line.
  lowest: [u8; 64],
  spread: [u8; 64],

  // The window's digits are joined in pairs, fours, eights and then all together. Each step
  // multiplies the left part by ten for each digit in the right, which passes over the point.
  window_start: Int,
  digit_bits: [u8; 64],
  weights_of_ones: [i8; 64],
  weights_of_pairs: [i16; 32],
  weights_of_fours: [i16; 32],
  weight_of_eight: u32,

  pub readonly zeros: Zeros,  // the places that aren't written
  base: Nanos,                // the time if all of the window's digits were zero
} where 0 <= window_start <= width

// Takes a line that holds `time`, with its ending. Returns none if the line is too long, or its
// time has to be rounded or is close to the latest one allowed.
pub fn Layout.of(line: [u8], time: Nanos) -> Layout? {
  width = try Width.of(line.size)
  start = line.size - line.trim_start().size
  end = line.trim_end().size
  point = line.find('.') else end
  places = max(end - point - 1, 0)
  if places > times.max_places or time >= times.max_seconds * times.second { return none }

  // The billions of seconds may not change, so no line that fits can be out of range.
  window_start = max(end - window, 0)
  first_free = max(max(start, window_start), point - 9)
  var lowest = [u8(0); 64], spread = [u8(0); 64], radix = [1; window], free_digits = 0
  lowest[..width].copy_from(line)
  for i in first_free..end {
    if i == point { continue }
    (lowest[i], spread[i], radix[i - window_start]) = ('0', 9, 10)
    free_digits = 10 * free_digits + Int(line[i] - '0')
  }

  for i in width..64 {
    (lowest[i], spread[i]) = (lowest[i - width], spread[i - width])
  }

  pairs = joined<8>(radix)
  fours = joined<4>(pairs)
  zeros = times.max_places - places

  // A vector holds four windows.
  var digit_bits = [u8(0); 64], weights_of_ones = [i8(1); 64]
  for i in 0..64 {
    digit_bits[i] = if radix[i % window] == 10 { 15 } else { 0 }
  }

  for i in 0..64 by 2 { weights_of_ones[i] = i8(radix[(i + 1) % window]) }
  Layout {
    width,
    lowest,
    spread,
    window_start,
    digit_bits,
    weights_of_ones,
    weights_of_pairs: weights(pairs),
    weights_of_fours: weights(fours),
    weight_of_eight: u32(fours[2] * fours[3]),
    zeros,
    base: time - free_digits * times.unit(zeros),
  }
}

inline fn joined<n>(radix: [Int]) -> [Int; n] {
  var products = [0; n]
  for i in 0..n { products[i] = radix[2 * i] * radix[2 * i + 1] }
  products
}

inline fn weights(radix: [Int]) -> [i16; 32] {
  var row = [i16(1); 32]
  for i in 0..32 by 2 { row[i] = i16(radix[(i + 1) % radix.size]) }
  row
}

// So few lines are still in the nearest cache when they're gone over a second time.
const pass_size = 512

// Adds the times of lines at the start of the text, as long as each is later than the last tick,
// and returns how many there were. It may stop a few lines before the first that doesn't fit.
pub simd fn Layout.read(self, text: [u8], edit ticks: List<Nanos>) -> Size {
  require not ticks.is_empty()

  var lines: Size = 0
  loop {
    rest = text[lines * @width..]
    groups = @count_fitting(rest.first_items(pass_size * @width + 64 + window)) / group_size
    added = @convert(rest, groups, edit ticks)
    lines += added * group_size
    if groups == 0 or added < groups { return lines }
  }
}

// Returns a number of lines that fit, and have at least a window of bytes after them.
inline fn Layout.count_fitting(self, text: [u8]) -> Size {
  lines_in_row = 64 / @width
  step = lines_in_row * @width
  lowest = @lowest
  spread = @spread
  var at: Size = 0, lines: Size = 0
  while at + 64 + window <= text.size {
    row = text[at..at + 64]

    // A byte that's too low wraps around, and so is too high.
    if masks.bitmask_x64(k => row[k] -% lowest[k] > spread[k]) != 0 { break }
    at += step
    lines += lines_in_row
  }

  lines
}

// Adds the times of so many groups of lines that fit, and returns how many of the groups rose.
inline fn Layout.convert(self, text: [u8], groups: Size, edit ticks: List<Nanos>) -> Size {
  (width, base, unit, weight_of_eight) = (@width, @base, times.unit(@zeros), @weight_of_eight)
  digit_bits = @digit_bits
  of_ones = @weights_of_ones
  of_pairs = @weights_of_pairs
  of_fours = @weights_of_fours
  var rest = text[@window_start..], before = [u64(ticks[ticks.size - 1]); 8]
  for number in 0..groups {
    group = rest[..(group_size - 1) * width + window]
    var halves = [[i32(0); 16]; 2]
    for half in 0..2 {
      var ones = [u8(0); 64], pairs = [i16(0); 32]
      for line in 0..4 {
        for k in 0..window {
          ones[window * line + k] = group[(4 * half + line) * width + k]
        }
      }

      for k in 0..64 { ones[k] &= digit_bits[k] }
      for k in 0..32 {
        pairs[k] = to_i16(
          i32(ones[2 * k]) * i32(of_ones[2 * k]) + i32(ones[2 * k + 1]) * i32(of_ones[2 * k + 1])
        )
      }

      for k in 0..16 { halves[half][k] = weighted(pairs, of_pairs, k) }
    }

    var fours = [i16(0); 32], eights = [u32(0); 16]
    for k in 0..32 { fours[k] = to_i16(halves[k / 16][k % 16]) }
    for k in 0..16 { eights[k] = u32.wrap(weighted(fours, of_fours, k)) }

    // A line that fits has the first one's billions of seconds, so its time can't wrap.
    var row = [u64(0); 8]
    for k in 0..8 {
      digits = u64(eights[2 * k]) * u64(weight_of_eight) + u64(eights[2 * k + 1])
      row[k] = u64(base) +% digits *% u64(unit)
    }

    var faults: u8 = 0, found: [Nanos; 8] = [0; 8]
    for k in 0..8 {
      is_in_range = row[k] <= times.max_seconds * times.second
      previous = if k == 0 { before[7] } else { row[k - 1] }
      faults |= if is_in_range & (row[k] > previous) { 0 } else { u8(1) << k }
      found[k] = if is_in_range { Int(row[k]) } else { 0 }
    }

    if faults != 0 { return number }
    ticks.extend(found)
    before = row
    rest = rest[group_size * width..]
  }

  groups
}

// The vector instructions saturate, though no sum of four digits comes near that.
inline fn to_i16(n: i32) -> i16 { i16(n.clamp(-32_768, 32_767)) }

inline fn weighted(parts: [i16; 32], weights: [i16; 32], k: Int) -> i32 {
  require 0 <= k < 16

  i32(parts[2 * k]) * i32(weights[2 * k]) +% i32(parts[2 * k + 1]) * i32(weights[2 * k + 1])
}
