// Squares second differences and adds them up, with vector instructions. A bit for each difference
// says whether all three of its ticks are there, and the others count as zero.
part proofs/squares

import ./bits
import ./packed
import ./packed_squares { Part }
import ./samples { ExactSum, are_marked, exact_sum }
import ./slots { Slots }

// The sum of some squared second differences, in square nanoseconds, and how many there were.
pub type Sum {
  pub readonly squares: F64 = 0.0,
  pub readonly samples: Int = 0,

  // The same sum, with nothing rounded. How close `squares` is to it is only tested.
  pub readonly exact: ProofOnly<ExactSum> = proof_only(ExactSum {}),
}
  claim @samples == @exact.samples and @exact.squares >= 0
  claim if @exact.squares == 0 { @squares == 0.0 }

pub fn Sum.empty() -> Sum {
  claim result.exact == ExactSum {}

  Sum {}
}

pub fn Sum.add(edit self, other: Sum) {
  claim @exact == (old @exact).plus(other.exact)

  @squares += other.squares
  @samples += other.samples
  @exact = proof_only(@exact.plus(other.exact))
}

pub data Place { slots: read Slots, slot: Int }

pub fn Place.slots_left(self) -> Int { @slots.size - @slot }

fn Place.plus(self, count: Size) -> Place { Place { slots: @slots, slot: @slot + count } }

// The samples whose ticks begin at these places. There are none if a place lacks so many slots.
pub spec fn samples_at(early: Place, middle: Place, late: Place, count: Int) -> List<Int?> {
  samples.across(
    samples.part_of(early.slots.row, early.slot, count),
    samples.part_of(middle.slots.row, middle.slot, count),
    samples.part_of(late.slots.row, late.slot, count),
  )
}

pub spec fn can_sum(early: Place, middle: Place, late: Place, count: Int) -> Bool {
  wanted = samples_at(early, middle, late, count)
  count > 0 and wanted.size == count and samples.fit_ints(wanted)
}

// The differences are taken this many at a time, at most.
const max_batch = packed_squares.max_count

// Sums `count` differences, whose ticks begin at these places.
pub fn sum(early: Place, middle: Place, late: Place, count: Size) -> Sum {
  proved require can_sum(early, middle, late, count)
  spec wanted = samples_at(early, middle, late, count)
  claim result.exact == exact_sum(wanted, count)

  var total = Sum {}, known = [u32(0); max_batch / 32], at: Size = 0
  while at < count {
    (a, b, c) = (early.plus(at), middle.plus(at), late.plus(at))
    size = min(count - at, max_batch)
    proof part_of_samples(early, middle, late, count, a, b, c, at, size)
    known_count = find_known(a, b, c, size, edit known)
    total.add(sum_batch(a, b, c, size, known, known_count))
    at += size
  }

  total
}

fn sum_batch(
  early: Place,
  middle: Place,
  late: Place,
  count: Size,
  known: [u32],
  known_count: Int,
) -> Sum {
  spec wanted = samples_at(early, middle, late, count)
  proved require can_sum(early, middle, late, count)
  proved require are_marked(wanted, known, count.round_up(packed.row_size))
  proved require known_count == exact_sum(wanted, count).samples
  claim result.exact == exact_sum(wanted, count)

  if early.part() is some(a)
      and middle.part() is some(b)
      and late.part() is some(c)
      and packed_squares.sum(a, b, c, count, known, known_count) is some(squares) {
    unit = b.times.format.unit()
    return Sum {
      squares: F64(squares) * F64(unit * unit),
      samples: known_count,
      exact: proof_only(ExactSum { squares: squares * (unit * unit), samples: known_count }),
    }
  }

  if early.whole(count) is some(a)
      and middle.whole(count) is some(b)
      and late.whole(count) is some(c) {
    return sum_times(a, b, c, known, known_count, proof_only(wanted))
  }

  if count <= max_copied {
    return sum_copies(early, middle, late, count, known, known_count)
  }

  // Fewer differences vary less, so it may yet be possible to sum them as they're packed.
  half = (count / 2).round_up(packed.row_size)
  first_count = known[..half / 32].sum(word => word.count_ones())
  (a, b, c) = (early.plus(half), middle.plus(half), late.plus(half))
  proof {
    part_of_samples(early, middle, late, count, early, middle, late, 0, half)
    part_of_samples(early, middle, late, count, a, b, c, half, count - half)
    marks_split(wanted, known, half)
  }

  var total = sum_batch(early, middle, late, half, known, first_count)
  total.add(sum_batch(a, b, c, count - half, known[half / 32..], known_count - first_count))
  total
}

fn Place.part(self) -> Part? {
  if @slots.times is :packed(times) { Part { times, slot: @slot } } else { none }
}

fn Place.whole(self, count: Size) -> [Int]? {
  if @slots.times is :whole(times) { times[@slot..@slot + count] } else { none }
}

const max_copied = 512

// This is the slowest way, but it works however the times are kept.
fn sum_copies(
  early: Place,
  middle: Place,
  late: Place,
  count: Size,
  known: [u32],
  known_count: Int,
) -> Sum {
  spec wanted = samples_at(early, middle, late, count)
  proved require can_sum(early, middle, late, count) and are_marked(wanted, known, count)
  proved require known_count == exact_sum(wanted, count).samples
  claim result.exact == exact_sum(wanted, count)

  var a = [0; max_copied], b = [0; max_copied], c = [0; max_copied]
  early.slots.copy_times(early.slot, edit a[..count])
  middle.slots.copy_times(middle.slot, edit b[..count])
  late.slots.copy_times(late.slot, edit c[..count])
  sum_times(a[..count], b[..count], c[..count], known, known_count, proof_only(wanted))
}

// Sets the bit of each difference whose ticks are all there, and returns how many of those there
// are. The bits from `count` to the next multiple of 512 are cleared.
simd fn find_known(
  early: Place,
  middle: Place,
  late: Place,
  count: Size,
  edit known: [u32; max_batch / 32],
) -> Int {
  require count <= max_batch
  proved require can_sum(early, middle, late, count)
  spec wanted = samples_at(early, middle, late, count)
  claim are_marked(wanted, known, count.round_up(512))
    and result == exact_sum(wanted, count).samples

  rows = count.ceil_div(512)
  a = early.slots.filled[early.slot / 32..][..16 * rows + 1]
  b = middle.slots.filled[middle.slot / 32..][..16 * rows + 1]
  c = late.slots.filled[late.slot / 32..][..16 * rows + 1]
  for row in 0..rows {
    invariant every j in 0..16 * row { marks_all_three(known[j], early, middle, late, j, 32) }

    for k in 0..16 {
      invariant every j in 0..16 * row + k { marks_all_three(known[j], early, middle, late, j, 32) }

      i = 16 * row + k
      (x, y, z) =
        (bits_from(a, i, early.slot), bits_from(b, i, middle.slot), bits_from(c, i, late.slot))
      proof three_words_meet(early, middle, late, a, b, c, i, x, y, z)
      known[i] = x & y & z
    }
  }

  if count % 512 != 0 {
    keep_first_bits(edit known[16 * (rows - 1)..][..16], i32(count % 512))
  }

  prove every j in 0..16 * rows {
    marks_all_three(known[j], early, middle, late, j, count - 32 * j)
  }

  proof {
    words_mark_samples(early, middle, late, count, known, 16 * rows)
    samples.marks_count_samples(wanted, known, 512 * rows, 512 * rows)
    samples.none_between(wanted, count, 512 * rows)
  }

  count_rows(known, rows)
}

inline fn keep_first_bits(edit words: [u32], count: i32) {
  require words.size == 16, 0 <= count < 512
  claim every k in 0..16 { words[k] == (old words)[k] & first_bits(count - 32 * k) }

  for k in 0..16 {
    wanted = count - 32 * i32(k)
    words[k] &= if wanted <= 0 { 0 } else { u32.max_value() >> (32 - wanted.clamp(1, 32)) }
  }
}

// Counts the bits in so many rows of 16 words.
inline fn count_rows(known: [u32; max_batch / 32], rows: Size) -> Int {
  require rows <= max_batch / 512
  claim result == bits.count(known, 512 * rows)

  var counts = [u32(0); 16], total: u32 = 0
  for row in 0..rows {
    invariant sum_before(counts, 16) == bits.count(known, 512 * row)

    for k in 0..16 {
      invariant sum_before(counts, 16) == bits.count(known, 32 * (16 * row + k))

      spec before = counts
      proof bits.count_of_word(known, 16 * row + k, 32)
      counts[k] +%= u32(known[16 * row + k].count_ones())
      proof lane_changes_sum(before, counts, k, 16)
    }
  }

  for k in 0..16 {
    invariant total == sum_before(counts, k)

    total +%= counts[k]
  }

  total
}

// Returns 32 bits that begin as far into `words[i]` as the slot's bit is in its own word.
inline fn bits_from(words: [u32], i: Size, slot: Int) -> u32 {
  require i + 1 < words.size
  claim if slot >= 0 { are_bits_from(result, words, 32 * i + slot % 32) }

  shift = slot & 31
  words[i] >> shift | (words[i + 1] <<% 1) <<% (31 - shift)
}

simd fn sum_times(
  early: [Int],
  middle: [Int],
  late: [Int],
  known: [u32],
  known_count: Int,
  wanted: ProofOnly<List<Int?>>,
) -> Sum {
  require middle.size == early.size, late.size == early.size, early.size <= 32 * known.size
  proved require give_samples(early, middle, late, wanted) and are_marked(wanted, known, early.size)
  proved require known_count == exact_sum(wanted, early.size).samples
  claim result.exact == exact_sum(wanted, early.size)

  var squares = [0.0; 32]
  spec var exact = 0
  for row in 0..early.size / 32 {
    invariant exact == exact_sum(wanted, 32 * row).squares
    invariant if exact == 0 {
      every square in squares { square == 0.0 }
    }

    marks = known[row]
    for k in 0..32 {
      invariant exact == exact_sum(wanted, 32 * row + k).squares
      invariant if exact == 0 {
        every square in squares { square == 0.0 }
      }

      i = 32 * row + k
      is_known = marks >> k & 1 != 0
      difference = second_difference(early[i], middle[i], late[i])
      proof next_square(early, middle, late, wanted, known, i)
      squares[k] += if is_known { F64(difference) * F64(difference) } else { 0.0 }
      spec exact += if is_known { difference * difference } else { 0 }
    }
  }

  var total = 0.0
  for k in 0..8 {
    total += (squares[k] + squares[k + 8]) + (squares[k + 16] + squares[k + 24])
  }

  for i in early.size / 32 * 32..early.size {
    invariant exact == exact_sum(wanted, i).squares and (exact != 0 or total == 0.0)

    if known[i / 32] >> (i % 32) & 1 != 0 {
      difference = second_difference(early[i], middle[i], late[i])
      total += F64(difference) * F64(difference)
      spec exact += difference * difference
    }
  }

  Sum {
    squares: total,
    samples: known_count,
    exact: proof_only(ExactSum { squares: exact, samples: known_count }),
  }
}

// An empty slot's time can make this wrap, but then the result isn't used.
inline fn second_difference(early: Int, middle: Int, late: Int) -> Int {
  (late -% middle) -% (middle -% early)
}
