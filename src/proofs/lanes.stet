// What each lane of the vectors holds, as a group of lines is turned into times.
part of layout

// The bytes that the group has for its kth line's window are that line's, wherever they're free.
spec fn Layout.has_window(self, group: [u8], k: Int, line: [u8]) -> Bool {
  opaque

  @shape.fits(line) and every i in 0..window {
    if @shape.free.has(@window_start + i) {
      group.get(k * @width + i) == line.get(@window_start + i)
    }
  }
}

// A byte of a group's windows, when they're put side by side.
spec fn Layout.byte_at(self, group: [u8], lane: Int) -> u8 {
  opaque

  group.get(lane / window * @width + lane % window) else 0
}

// The number in a lane, when the lines' windows are side by side and a lane has `size` bytes of
// one.
spec fn Layout.part(self, lines: [List<u8>], size: Int, lane: Int) -> Int {
  opaque

  require 1 <= size <= window
  claim result >= 0

  lanes = window / size
  @shape.free.part(lines.get(lane / lanes) else [], @window_start, size, lane % lanes)
}

proof fn masked_byte_is_digit(layout: Layout, group: [u8], lines: [List<u8>], lane: Int) {
  require lines.size == group_size, 0 <= lane < group_size * window
  require layout.has_window(group, lane / window, lines[lane / window])
  claim layout.byte_at(group, lane) & layout.digit_bits[lane % 64] == layout.part(lines, 1, lane)

  unfold layout.part(lines, 1, lane)
  place = layout.window_start + lane % window
  byte = layout.byte_at(group, lane)
  if layout.shape.free.has(place) {
    prove lines[lane / window].get(place) == byte and byte.is_digit()
  }
}

proof fn scale_is_bounded(digits: Digits, from: Int, to: Int) {
  decreases to - from
  claim digits.scale(from, to) <= Int(10).power(to - from)

  if from < to { scale_is_bounded(digits, from, to - 1) }
}

proof fn lanes_join(layout: Layout, lines: [List<u8>], size: Int, lane: Int) {
  require size is 1 | 2 | 4 | 8, lane >= 0

  spec weight =
    layout.shape.free.weight(layout.window_start, size, (2 * lane + 1) % (window / size))
  spec joined = layout.part(lines, 2 * size, lane)
  claim joined
    == layout.part(lines, size, 2 * lane) * weight + layout.part(lines, size, 2 * lane + 1)
  claim joined < Int(10).power(2 * size)

  (free, start, lanes) = (layout.shape.free, layout.window_start, window / (2 * size))
  k = lane % lanes
  prove 2 * lane / (window / size) == lane / lanes
    and (2 * lane + 1) / (window / size) == lane / lanes

  prove 2 * lane % (window / size) == 2 * k and (2 * lane + 1) % (window / size) == 2 * k + 1

  parts_join(free, lines.get(lane / lanes) else [], start, size, k)
  scale_is_bounded(free, start + 2 * size * k, start + 2 * size * k + 2 * size)
}

proof fn window_has_free_time(layout: Layout, lines: [List<u8>], k: Int) {
  require 0 <= k < lines.size

  spec digits =
    layout.part(lines, 8, 2 * k) * layout.weight_of_eight + layout.part(lines, 8, 2 * k + 1)
  claim digits * Int(10).power(layout.zeros) == layout.shape.free_time(lines[k])
  claim 0 <= layout.shape.free_time(lines[k]) <= times.second * times.second

  (free, start, line) = (layout.shape.free, layout.window_start, lines[k])
  lanes_join(layout, lines, 8, k)
  unfold layout.part(lines, 16, k)
  unfold free.part(line, start, 16, 0)
  numbers_join(free, line, start, free.first, start + window)
  numbers_join(free, line, free.first, free.end, start + window)
  no_digits(free, line, start, free.first)
  no_digits(free, line, free.end, start + window)
  free_time_is_bounded(layout.shape, line)
}

proof fn window_of_line(layout: Layout, text: [u8], group: [u8], first: Int, k: Int) {
  spec at = layout.window_start + first * layout.width
  spec line = line_at(text, layout.width, first + k)

  require first >= 0, 0 <= k < group_size, layout.shape.fits(line)
  require group.size == (group_size - 1) * layout.width + window
  require 0 <= at, at + group.size <= text.size, group == text[at..at + group.size]

  claim layout.has_window(group, k, line)
}

proof fn fitting_line_holds(layout: Layout, line: [u8], time: Nanos) {
  require layout.shape.fits(line), time == layout.base + layout.shape.free_time(line)
  claim holds(line, time) and times.ends_in_zeros(time, layout.zeros)

  shape = layout.shape
  like_line_has_time(shape, line)
  prove is_line(line)
}

proof fn limits_repeat(shape: Shape, lowest: [u8; 64], spread: [u8; 64], line: Int, i: Int) {
  spec width = shape.sample.size

  require shape.has_limits(lowest, spread, 64),
    0 <= line,
    0 <= i < width,
    0 <= line * width,
    line * width + i < 64
  decreases line

  claim lowest[line * width + i] == lowest[i] and spread[line * width + i] == spread[i]

  if line > 0 { limits_repeat(shape, lowest, spread, line - 1, i) }
}

proof fn row_fits(
  shape: Shape,
  lowest: [u8; 64],
  spread: [u8; 64],
  text: [u8],
  first: Int,
  line: Int,
) {
  spec width = shape.sample.size

  require shape.has_limits(lowest, spread, 64), 0 <= line < 64 / width, first >= 0
  require 0 <= first * width, first * width + 64 <= text.size
  require every k in 0..64 { text[first * width + k] -% lowest[k] <= spread[k] }

  claim shape.fits(line_at(text, width, first + line))

  at = first * width + line * width
  prove every i in 0..width { text[at + i] -% lowest[i] <= spread[i] } by {
    limits_repeat(shape, lowest, spread, line, i)
  }
}

proof fn line_of_prefix(text: [u8], prefix: [u8], width: Int, number: Int) {
  require prefix.is_prefix_of(text), line_at(prefix, width, number).size > 0
  claim line_at(text, width, number) == line_at(prefix, width, number)
}

proof fn adds_join(
  layout: Layout,
  text: [u8],
  count: Int,
  more: Int,
  a: [Nanos],
  b: [Nanos],
  c: [Nanos],
) {
  require 0 <= count * layout.width <= text.size
  require layout.adds(text, count, a, b), layout.adds(text[count * layout.width..], more, b, c)
  claim layout.adds(text, count + more, a, c)
}
