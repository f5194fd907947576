// Why a line that differs from another only in some of its digits has a time that those digits
// give.
part of layout

// The places in a line that count as digits: those from `first` up to `end`, apart from the point.
spec data Digits { first: Int, point: Int, end: Int }

spec fn Digits.has(self, place: Int) -> Bool { @first <= place < @end and place != @point }

spec fn Digits.radix(self, place: Int) -> Int {
  if @has(place) { 10 } else { 1 }
}

spec fn Digits.digit(self, line: [u8], place: Int) -> Int {
  claim 0 <= result < @radix(place)

  if @has(place) and line.get(place) is some(byte) and byte.is_digit() { byte - '0' } else { 0 }
}

// Ten to the power of the number of digits in some places.
spec fn Digits.scale(self, from: Int, to: Int) -> Int {
  decreases to - from
  claim result >= 1

  if to <= from { 1 } else { @scale(from, to - 1) * @radix(to - 1) }
}

// The number that those digits spell.
spec fn Digits.number(self, line: [u8], from: Int, to: Int) -> Int {
  decreases to - from
  claim 0 <= result < @scale(from, to)

  if to <= from {
    0
  } else {
    @number(line, from, to - 1) * @radix(to - 1) + @digit(line, to - 1)
  }
}

proof fn numbers_join(digits: Digits, line: [u8], from: Int, middle: Int, to: Int) {
  require from <= middle <= to
  decreases to - middle
  claim digits.scale(from, to) == digits.scale(from, middle) * digits.scale(middle, to)
  claim digits.number(line, from, to)
    == digits.number(line, from, middle) * digits.scale(middle, to)
      + digits.number(line, middle, to)

  if middle < to { numbers_join(digits, line, from, middle, to - 1) }
}

proof fn no_digits(digits: Digits, line: [u8], from: Int, to: Int) {
  require every place in from..to { not digits.has(place) }
  decreases to - from
  claim digits.scale(from, to) == 1 and digits.number(line, from, to) == 0

  if from < to { no_digits(digits, line, from, to - 1) }
}

proof fn only_digits(digits: Digits, line: [u8], from: Int, to: Int) {
  require 0 <= from <= to <= line.size
  require every place in from..to { digits.has(place) and line[place].is_digit() }
  decreases to - from
  claim digits.scale(from, to) == Int(10).power(to - from)
  claim digits.number(line, from, to) == value_of_digits(line[from..to], 10)

  if from < to { only_digits(digits, line, from, to - 1) }
}

// The digits of a time that's written to so many places.
spec fn Digits.places(self) -> Int { max(@end - @point - 1, 0) }

spec fn Digits.unit(self) -> Int { Int(10).power(times.max_places - @places()) }

// The line has these digits and their point, with nothing but space around them.
spec fn Digits.fill(self, line: [u8]) -> Bool {
  0 <= @first < @point <= @end <= line.size
    and (@point == @end or (@point + 1 < @end and line[@point] == '.'))
    and (every i in @first..@end { i == @point or line[i].is_digit() })
    and every i in 0..line.size { @first <= i < @end or line[i].is_space() }
}

proof fn trims_to(line: [u8], first: Int, end: Int) {
  require 0 <= first < end <= line.size, not line[first].is_space(), not line[end - 1].is_space()
  require every i in 0..line.size { first <= i < end or line[i].is_space() }
  claim line.trim() == line[first..end]
}

// The digits on the two sides of a point make one number, which counts units of the last place.
proof fn number_in_units(digits: Digits, line: [u8]) {
  require digits.fill(line), digits.places() <= times.max_places

  spec (first, point, end) = (digits.first, digits.point, digits.end)
  claim digits.number(line, first, end) * digits.unit()
    == value_of_digits(line[first..point], 10) * times.second
      + if point < end { times.nearest_nanos(line[point + 1..end]) } else { 0 }
  claim digits.scale(point, end) * digits.unit() == times.second

  only_digits(digits, line, first, point)
  prove Int(10).power(times.max_places) == times.second
  if point < end {
    only_digits(digits, line, point + 1, end)
    no_digits(digits, line, point, point + 1)
    numbers_join(digits, line, point, point + 1, end)
    numbers_join(digits, line, first, point, end)
    times.short_fraction_is_exact(line[point + 1..end])
    power_of_sum(10, digits.places(), times.max_places - digits.places())
  }
}

proof fn digits_give_time(digits: Digits, line: [u8]) {
  require digits.fill(line), digits.places() <= times.max_places

  spec time = digits.number(line, digits.first, digits.end) * digits.unit()
  claim (times.spelled(line.trim()) is not none) == (time <= times.max_seconds * times.second)
  claim if times.spelled(line.trim()) is some(found) { found == time }

  (first, point, end) = (digits.first, digits.point, digits.end)
  text = line[first..end]
  trims_to(line, first, end)
  number_in_units(digits, line)
  prove time >= 0
  prove times.is_digits(line[first..point])
  unfold times.spelled(text)
  if point < end {} else { prove times.nearest_nanos(['0']) == 0 }
}

// A line that holds a time has its digits where Layout.of looks for them.
proof fn time_fills_line(digits: Digits, line: [u8]) {
  require times.spelled(line.trim()) is not none
  require 0 <= digits.first <= digits.end <= line.size,
    line.trim() == line[digits.first..digits.end]
  require every i in 0..line.size { digits.first <= i < digits.end or line[i].is_space() }
  require digits.point == (line.find('.') else digits.end)
  claim digits.fill(line)
}

// A line that holds a time, and which of its digits may differ in the lines that are like it.
spec data Shape { sample: List<u8>, all: Digits, free: Digits }

spec fn Shape.is_valid(self) -> Bool {
  @all.fill(@sample)
    and @all.places() <= times.max_places
    and @free.point == @all.point
    and @free.end == @all.end
    and max(@all.first, @all.point - 9) <= @free.first < @free.point
}

spec fn Shape.fits(self, line: [u8]) -> Bool {
  line.size == @sample.size and every i in 0..line.size {
    if @free.has(i) { line[i].is_digit() } else { line[i] == @sample[i] }
  }
}

// The nanoseconds that a line's free digits stand for.
spec fn Shape.free_time(self, line: [u8]) -> Int {
  @free.number(line, @free.first, @free.end) * @all.unit()
}

// The nanoseconds that the other digits stand for.
spec fn Shape.fixed_time(self) -> Int {
  claim result >= 0

  @all.number(@sample, @all.first, @free.first) * @all.scale(@free.first, @all.end) * @all.unit()
}

proof fn same_digits(a: Digits, b: Digits, line: [u8], other: [u8], from: Int, to: Int) {
  require every i in from..to { a.has(i) == b.has(i) and line.get(i) == other.get(i) }
  decreases to - from
  claim a.number(line, from, to) == b.number(other, from, to)
  claim a.scale(from, to) == b.scale(from, to)

  if from < to { same_digits(a, b, line, other, from, to - 1) }
}

proof fn like_line_has_time(shape: Shape, line: [u8]) {
  require shape.is_valid(), shape.fits(line)

  spec time = shape.fixed_time() + shape.free_time(line)
  claim (times.spelled(line.trim()) is not none) == (time <= times.max_seconds * times.second)
  claim if times.spelled(line.trim()) is some(found) { found == time }

  (all, free) = (shape.all, shape.free)
  digits_give_time(all, line)
  numbers_join(all, line, all.first, free.first, all.end)
  same_digits(all, all, line, shape.sample, all.first, free.first)
  same_digits(all, free, line, line, free.first, all.end)
}

// The billions of seconds aren't free.
proof fn free_time_is_bounded(shape: Shape, line: [u8]) {
  require shape.is_valid()
  claim 0 <= shape.free_time(line) <= times.second * times.second

  (all, free) = (shape.all, shape.free)
  number_in_units(all, shape.sample)
  same_digits(all, free, line, line, free.point, free.end)
  only_digits(free, shape.sample, free.first, free.point)
  numbers_join(free, line, free.first, free.point, free.end)
  power_grows_with_exponent(10, free.point - free.first, 9)
  multiply_both_sides(
    free.scale(free.point, free.end) * all.unit(),
    times.second,
    free.scale(free.first, free.point),
  )
}

// The first `count` of these are the bytes that the shape allows, for one line after another.
spec fn Shape.has_limits(self, lowest: [u8; 64], spread: [u8; 64], count: Int) -> Bool {
  width = @sample.size
  0 < width <= count <= 64
    and (every i in 0..width {
      if @free.has(i) {
        lowest[i] == '0' and spread[i] == 9
      } else {
        lowest[i] == @sample[i] and spread[i] == 0
      }
    })
    and every i in width..count {
      lowest[i] == lowest[i - width] and spread[i] == spread[i - width]
    }
}

// A window that begins at `start` is divided into parts of so many bytes. This is the kth's scale.
spec fn Digits.weight(self, start: Int, size: Int, k: Int) -> Int {
  opaque

  claim result >= 1
  claim if size == 1 { result == @radix(start + k) }

  @scale(start + size * k, start + size * k + size)
}

// The number in that part.
spec fn Digits.part(self, line: [u8], start: Int, size: Int, k: Int) -> Int {
  opaque

  claim 0 <= result < @weight(start, size, k)
  claim if size == 1 { result == @digit(line, start + k) }

  @number(line, start + size * k, start + size * k + size)
}

// Multiplying by this row and adding neighbors joins the parts of each window, two by two.
spec fn Digits.has_weights(self, start: Int, size: Int, row: [i16; 32]) -> Bool {
  require 1 <= size <= window

  every k in 0..16 {
    row[2 * k] == @weight(start, size, (2 * k + 1) % (window / size)) and row[2 * k + 1] == 1
  }
}

proof fn parts_join(digits: Digits, line: [u8], start: Int, size: Int, k: Int) {
  require size >= 1

  spec right = digits.weight(start, size, 2 * k + 1)
  claim digits.weight(start, 2 * size, k) == digits.weight(start, size, 2 * k) * right
  claim digits.part(line, start, 2 * size, k)
    == digits.part(line, start, size, 2 * k) * right + digits.part(line, start, size, 2 * k + 1)

  from = start + 2 * size * k
  numbers_join(digits, line, from, from + size, from + 2 * size)
}
