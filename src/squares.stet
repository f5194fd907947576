// Squares second differences and adds them up, with vector instructions. A bit for each difference
// says whether all three of its ticks are there, and the others count as zero.
import ./packed
import ./packed_squares { Part }
import ./slots { Slots }

// The sum of some squared second differences, in square nanoseconds, and how many there were.
pub data Sum { squares: F64 = 0.0, samples: Int = 0 }

pub fn Sum.add(edit self, other: Sum) {
  @squares += other.squares
  @samples += other.samples
}

pub data Place { slots: read Slots, slot: Int }

pub fn Place.slots_left(self) -> Int { @slots.size - @slot }

fn Place.plus(self, count: Size) -> Place { Place { slots: @slots, slot: @slot + count } }

// The differences are taken this many at a time, at most.
const max_batch = packed_squares.max_count

// Sums `count` differences, whose ticks begin at these places.
pub fn sum(early: Place, middle: Place, late: Place, count: Size) -> Sum {
  var total = Sum {}, known = [u32(0); max_batch / 32], at: Size = 0
  while at < count {
    (a, b, c) = (early.plus(at), middle.plus(at), late.plus(at))
    size = min(count - at, max_batch)
    samples = find_known(a, b, c, size, edit known)
    total.add(Sum { squares: sum_batch(a, b, c, size, known, samples), samples })
    at += size
  }

  total
}

fn sum_batch(
  early: Place,
  middle: Place,
  late: Place,
  count: Size,
  known: [u32],
  samples: Int,
) -> F64 {
  if early.part() is some(a)
      and middle.part() is some(b)
      and late.part() is some(c)
      and packed_squares.sum(a, b, c, count, known, samples) is some(squares) {
    unit = b.times.format.unit()
    return F64(squares) * F64(unit * unit)
  }

  if early.whole(count) is some(a)
      and middle.whole(count) is some(b)
      and late.whole(count) is some(c) {
    return sum_times(a, b, c, known)
  }

  if count <= max_copied { return sum_copies(early, middle, late, count, known) }

  // Fewer differences vary less, so it may yet be possible to sum them as they're packed.
  half = (count / 2).round_up(packed.row_size)
  first_samples = known[..half / 32].sum(bits => bits.count_ones())
  (a, b, c) = (early.plus(half), middle.plus(half), late.plus(half))
  sum_batch(early, middle, late, half, known, first_samples)
    + sum_batch(a, b, c, count - half, known[half / 32..], samples - first_samples)
}

fn Place.part(self) -> Part? {
  if @slots.times is :packed(times) { Part { times, slot: @slot } } else { none }
}

fn Place.whole(self, count: Size) -> [Int]? {
  if @slots.times is :whole(times) { times[@slot..@slot + count] } else { none }
}

const max_copied = 512

// This is the slowest way, but it works however the times are kept.
fn sum_copies(early: Place, middle: Place, late: Place, count: Size, known: [u32]) -> F64 {
  var a = [0; max_copied], b = [0; max_copied], c = [0; max_copied]
  early.slots.copy_times(early.slot, edit a[..count])
  middle.slots.copy_times(middle.slot, edit b[..count])
  late.slots.copy_times(late.slot, edit c[..count])
  sum_times(a[..count], b[..count], c[..count], known)
}

// Sets the bit of each difference whose ticks are all there, and returns how many of those there
// are. The bits from `count` to the next multiple of 512 are cleared.
simd fn find_known(
  early: Place,
  middle: Place,
  late: Place,
  count: Size,
  edit known: [u32; max_batch / 32],
) -> Int {
  require count <= max_batch

  rows = count.ceil_div(512)
  a = early.slots.filled[early.slot / 32..][..16 * rows + 1]
  b = middle.slots.filled[middle.slot / 32..][..16 * rows + 1]
  c = late.slots.filled[late.slot / 32..][..16 * rows + 1]
  for row in 0..rows {
    for k in 0..16 {
      i = 16 * row + k
      known[i] =
        bits_from(a, i, early.slot) & bits_from(b, i, middle.slot) & bits_from(c, i, late.slot)
    }
  }

  if count % 512 != 0 {
    left = i32(count % 512)
    edit last_row = known[16 * (rows - 1)..][..16]
    for k in 0..16 {
      wanted = left - 32 * i32(k)
      last_row[k] &= if wanted <= 0 { 0 } else { u32.max_value() >> (32 - wanted.clamp(1, 32)) }
    }
  }

  var counts = [u32(0); 16], total: u32 = 0
  for row in 0..rows {
    for k in 0..16 { counts[k] +%= u32(known[16 * row + k].count_ones()) }
  }

  for k in 0..16 { total +%= counts[k] }  // Neither sum can pass `count`.
  total
}

// Returns 32 bits that begin as far into `words[i]` as the slot's bit is in its own word.
inline fn bits_from(words: [u32], i: Size, slot: Int) -> u32 {
  require i + 1 < words.size

  shift = slot & 31
  words[i] >> shift | (words[i + 1] <<% 1) <<% (31 - shift)
}

simd fn sum_times(early: [Int], middle: [Int], late: [Int], known: [u32]) -> F64 {
  require middle.size == early.size, late.size == early.size, early.size <= 32 * known.size

  var squares = [0.0; 32]
  for row in 0..early.size / 32 {
    bits = known[row]
    for k in 0..32 {
      i = 32 * row + k
      difference = F64(second_difference(early[i], middle[i], late[i]))
      squares[k] += if bits >> k & 1 != 0 { difference * difference } else { 0.0 }
    }
  }

  var total = 0.0
  for k in 0..8 {
    total += (squares[k] + squares[k + 8]) + (squares[k + 16] + squares[k + 24])
  }

  for i in early.size / 32 * 32..early.size {
    if known[i / 32] >> (i % 32) & 1 != 0 {
      total += F64(second_difference(early[i], middle[i], late[i])).powi(2)
    }
  }

  total
}

// Three times in order can't make this wrap. An empty slot's can, but the result isn't used.
inline fn second_difference(early: Int, middle: Int, late: Int) -> Int {
  (late -% middle) -% (middle -% early)
}
