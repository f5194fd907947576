// A long row of bits, kept in words of 32 with the first bit lowest.
part proofs/bits

pub spec fn has(words: [u32], at: Int) -> Bool {
  opaque

  at >= 0 and words.get(at / 32) is some(word) and has_bit32(word, at % 32)
}

// How many of the bits before `end` are set.
pub spec fn count(words: [u32], end: Int) -> Int {
  claim 0 <= result <= max(end, 0)

  if end <= 0 { 0 } else { count(words, end - 1) + Int(has(words, end - 1)) }
}

pub spec fn are_clear_from(words: [u32], start: Int) -> Bool {
  every at in start..32 * words.size { not has(words, at) }
}

pub fn set_range(edit words: [u32], start: Size, end: Size) {
  proved require start <= end and are_clear_from(words, start)
  claim every at in 0..32 * words.size {
    has(words, at) == if at < start { has(old words, at) } else { at < end }
  }

  claim end < 32 * words.size

  words[start / 32] |= u32.max_value() <<% (start % 32)
  words[start / 32 + 1..end / 32 + 1].fill(u32.max_value())
  words[end / 32] &= ~(u32.max_value() <<% (end % 32))
  prove every at in 0..32 * words.size {
    has(words, at) == if at < start { has(old words, at) } else { at < end }
  } by {
    unfold has(words, at)
    masked_bit(u32.max_value(), start % 32, end % 32, at % 32)
  }
}

// Returns where the set bit is that has so many before it.
pub fn find(words: [u32], number: Size) -> Size {
  claim has(words, result) and count(words, result) == number

  var at: Size = 0, left = number
  while words[at].count_ones() <= left {
    invariant left >= 0 and count(words, 32 * at) + left == number

    proof count_of_word(words, at, 32)
    left -= words[at].count_ones()
    at += 1
  }

  var word = words[at]
  prove lowest_bits(word, word.trailing_zeros()) == 0
  for cleared in 0..left {
    invariant is_without_lowest(word, words[at], cleared)

    proof clears_lowest(word, words[at], cleared)
    word &= word - 1
  }

  proof lowest_is_found(words, at, word, left)
  32 * at + word.trailing_zeros()
}
