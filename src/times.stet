// A tick's time, and how it's written in a log: seconds, with or without a decimal fraction.
//
// Times are whole nanoseconds. A float that held a Unix time would be off by up to 119 ns, which
// would show up as jitter.
part proofs/times

import decimal

pub const second = 1_000_000_000
pub const day = 86_400 * second

// This is about 285 years, which leaves room in an Int to round.
pub const max_seconds = 9_000_000_000

pub type Nanos = Int where 0 <= it <= max_seconds * second

pub const max_places = 9

// How many of a time's nine places are zeros at the end.
pub type Zeros = Int where 0 <= it <= max_places

const units: List<u32> = List.filled_by(max_places + 1, zeros => u32(Int(10).pow(zeros)))

// The nanoseconds that the last of the other places stands for.
pub fn unit(zeros: Zeros) -> u32 {
  claim result == Int(10).power(zeros) and 1 <= result <= second

  units[zeros]
}

pub spec fn ends_in_zeros(time: Int, zeros: Zeros) -> Bool {
  opaque

  time % Int(10).power(zeros) == 0
}

pub spec fn is_rising(ticks: [Nanos]) -> Bool {
  every i in 1..ticks.size { ticks[i - 1] < ticks[i] }
}

pub spec fn gaps_in(ticks: [Nanos]) -> List<Int> {
  claim result.size == max(ticks.size - 1, 0)
  claim every i, gap in result { gap == ticks[i + 1] - ticks[i] }

  range_list(1, ticks.size).map(i => ticks[i] - ticks[i - 1])
}

pub spec fn all_end_in_zeros(ticks: [Nanos], zeros: Zeros) -> Bool {
  every tick in ticks { ends_in_zeros(tick, zeros) }
}

pub spec fn is_digits(text: [u8]) -> Bool {
  text.size > 0 and every byte in text { '0' <= byte <= '9' }
}

// The nanoseconds that are nearest to a decimal fraction of a second. A half is rounded up.
pub spec fn nearest_nanos(digits: [u8]) -> Int {
  scale = Int(10).power(digits.size)
  (2 * value_of_digits(digits, 10) * second + scale) / (2 * scale)
}

// A time is written as digits, or digits on both sides of a point, and has to be in range.
pub spec fn spelled(text: [u8]) -> Nanos? {
  opaque

  (whole, fraction) = text.cut('.')
  digits = fraction else ['0']
  if not (is_digits(whole) and is_digits(digits)) { return none }
  time = value_of_digits(whole, 10) * second + nearest_nanos(digits)
  if 0 <= time <= max_seconds * second { time } else { none }
}

pub fn parse(text: [u8]) -> Nanos? {
  claim result == spelled(text)

  (whole, fraction) = text.cut('.')
  seconds = try whole.parse_digits_max(10, max_seconds)
  nanos = if fraction is some(digits) { try parse_fraction(digits) } else { 0 }
  Nanos.of(seconds * second + nanos)
}

fn parse_fraction(digits: [u8]) -> Int? {
  claim (result is not none) == is_digits(digits)
  claim if result is some(nanos) { nanos == nearest_nanos(digits) and nanos >= 0 }

  proof if is_digits(digits) { rounding_needs_one_digit(digits) }
  kept = digits.first_items(max_places)
  extra = digits[kept.size..]
  if not extra.all(byte => byte.is_digit()) { return none }
  rounds_up = extra.first() is some(digit) and digit >= '5'
  (try kept.parse_digits(10)) * Int(10).pow(max_places - kept.size) + Int(rounds_up)
}

// Writes a time in seconds for a message, with no more places than it needs.
pub fn text(time: Nanos) -> Text { decimal.text(time, max_places).without_trailing_zeros() }

// Adds a line of a log, with all nine places.
pub fn write_line(edit out: List<u8>, time: Nanos) {
  out.extend_number(time / second, 10)

  // Adding a second keeps the fraction's leading zeros, and its 1 marks where the point goes.
  point = out.size
  out.extend_number(second + time % second, 10)
  out[point] = '.'
  out.push('\n')
}

// Ten digits, a point, nine places and the ending.
pub const max_line_bytes = 21

// Times in the same thousand seconds differ only in their last twelve digits.
const thousand_seconds = 1000 * second

// Adds a line for each time, as `write_line` would.
pub simd fn write_lines(edit out: List<u8>, times: [Nanos]) {
  var rest = times
  while rest.first() is some(first) {
    start = out.size
    write_line(edit out, first)
    rest = rest[1..]
    if first < thousand_seconds { continue }  // These lines differ in length.

    base = first - first % thousand_seconds
    count =
      rest.find_where(time => (time < base) | (time >= base + thousand_seconds)) else rest.size
    width = out.size - start
    leading_digits = out.load_le64(start)
    out.grow_by(count * width, 0)
    fill_lines(edit out[start + width..], width, leading_digits, base, rest[..count])
    rest = rest[count..]
  }
}

// Each number below 10,000 as four characters, with the first in the lowest byte.
const four_digits: List<u32> = List.filled_by(10_000, n => n.zero_pad(4).bytes.load_le32(0))

fn fill_lines(edit out: [u8], width: Size, leading_digits: u64, base: Nanos, times: [Nanos]) {
  require 15 <= width <= max_line_bytes, out.size == width * times.size

  for i, time in times {
    offset = time - base
    low = u32(offset % 100_000_000)
    around_point = four_digits[offset / 100_000_000]
    edit line = out.chunk(i, width)
    line.store_le64(0, leading_digits)
    line.store_le32(width - 14, around_point)
    line.store_le16(width - 11, u16(around_point >> 24) << 8 | '.')
    line.store_le32(width - 9, four_digits[low / 10_000])
    line.store_le32(width - 5, four_digits[low % 10_000])
    line[width - 1] = '\n'
  }
}
