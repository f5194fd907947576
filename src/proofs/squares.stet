part of squares

spec fn Place.is_after(self, place: Place, count: Int) -> Bool {
  @slots.row == place.slots.row and @slot == place.slot + count
}

proof fn part_of_samples(
  early: Place,
  middle: Place,
  late: Place,
  count: Int,
  a: Place,
  b: Place,
  c: Place,
  at: Int,
  size: Int,
) {
  require can_sum(early, middle, late, count), 0 <= at < at + size <= count
  require a.is_after(early, at), b.is_after(middle, at), c.is_after(late, at)

  spec (all, part) = (samples_at(early, middle, late, count), samples_at(a, b, c, size))
  claim part == all[at..at + size] and can_sum(a, b, c, size)
  claim exact_sum(all, at + size) == exact_sum(all, at).plus(exact_sum(part, size))

  samples.exact_sum_of_part(all, part, at, size)
}

proof fn marks_split(wanted: [Int?], known: [u32], half: Int) {
  require are_marked(wanted, known, wanted.size.round_up(64)),
    0 < half < wanted.size,
    half % 64 == 0
  claim are_marked(wanted[..half], known, half)
  claim are_marked(wanted[half..], known[half / 32..], (wanted.size - half).round_up(64))
  claim known[..half / 32].sum(word => word.count_ones()) == exact_sum(wanted, half).samples

  bits.count_of_words(known, half / 32)
  samples.marks_count_samples(wanted, known, wanted.size.round_up(64), half)
}

spec fn give_samples(early: [Int], middle: [Int], late: [Int], wanted: [Int?]) -> Bool {
  early.size == wanted.size
    and middle.size == wanted.size
    and late.size == wanted.size
    and samples.fit_ints(wanted)
    and every i, sample in wanted {
      if sample is some(difference) { difference == late[i] - 2 * middle[i] + early[i] }
    }
}

proof fn next_square(
  early: [Int],
  middle: [Int],
  late: [Int],
  wanted: [Int?],
  known: [u32],
  i: Int,
) {
  require give_samples(early, middle, late, wanted),
    are_marked(wanted, known, wanted.size),
    0 <= i < wanted.size

  spec difference = second_difference(early[i], middle[i], late[i])
  claim exact_sum(wanted, i + 1).squares
    == exact_sum(wanted, i).squares
      + if has_bit32(known[i / 32], i % 32) { difference * difference } else { 0 }
  claim difference * difference >= difference.abs()
}

spec fn are_bits_from(word: u32, words: [u32], start: Int) -> Bool {
  opaque

  every k in 0..32 { has_bit32(word, k) == bits.has(words, start + k) }
}

spec fn Place.has_tick(self, later: Int) -> Bool { bits.has(@slots.filled, @slot + later) }

// The first `count` bits of the ith word say whether all three places have a tick, and the rest are
// clear.
spec fn marks_all_three(
  word: u32,
  early: Place,
  middle: Place,
  late: Place,
  i: Int,
  count: Int,
) -> Bool {
  opaque

  every k in 0..32 {
    at = 32 * i + k
    has_bit32(word, k)
      == (k < count and early.has_tick(at) and middle.has_tick(at) and late.has_tick(at))
  }
}

// The words are the place's bits, from the word that has its slot.
spec fn Place.has_words(self, words: [u32]) -> Bool {
  @slot >= 0 and every i, word in words { @slots.filled.get(@slot / 32 + i) == word }
}

proof fn three_words_meet(
  early: Place,
  middle: Place,
  late: Place,
  a: [u32],
  b: [u32],
  c: [u32],
  i: Int,
  x: u32,
  y: u32,
  z: u32,
) {
  require early.has_words(a), middle.has_words(b), late.has_words(c)
  require 0 <= i, i + 1 < min(a.size, min(b.size, c.size))
  require are_bits_from(x, a, 32 * i + early.slot % 32),
    are_bits_from(y, b, 32 * i + middle.slot % 32),
    are_bits_from(z, c, 32 * i + late.slot % 32)
  claim marks_all_three(x & y & z, early, middle, late, i, 32)
}

spec fn first_bits(count: Int) -> u32 {
  if count <= 0 { 0 } else { u32.max_value() >> (32 - min(count, 32)) }
}

proof fn words_mark_samples(
  early: Place,
  middle: Place,
  late: Place,
  count: Int,
  known: [u32],
  size: Int,
) {
  require can_sum(early, middle, late, count), count <= 32 * size, size <= known.size
  require every i in 0..size {
    marks_all_three(known[i], early, middle, late, i, count - 32 * i)
  }

  spec wanted = samples_at(early, middle, late, count)
  claim are_marked(wanted, known, 32 * size)
}

spec fn sum_before(lanes: [u32], end: Int) -> Int {
  claim result >= 0

  if end <= 0 { 0 } else { sum_before(lanes, end - 1) + (lanes.get(end - 1) else 0) }
}

proof fn lane_changes_sum(before: [u32], after: [u32], k: Int, end: Int) {
  require after.size == before.size, 0 <= k < before.size, 0 <= end <= before.size
  require every j in 0..before.size { j == k or after[j] == before[j] }
  decreases end
  claim sum_before(after, end)
    == sum_before(before, end) + if k < end { Int(after[k]) - before[k] } else { 0 }

  if end > 0 { lane_changes_sum(before, after, k, end - 1) }
}
