part of bits

proof fn masked_bit(word: u32, start: Int, end: Int, k: Int) {
  require 0 <= start < 32, 0 <= end < 32, 0 <= k < 32
  claim has_bit32(u32.max_value(), k)
  claim has_bit32(word | u32.max_value() <<% start, k) == (has_bit32(word, k) or k >= start)
  claim has_bit32(word & ~(u32.max_value() <<% end), k) == (has_bit32(word, k) and k < end)
}

spec fn lowest_bits(word: u32, count: Int) -> u32 {
  if count <= 0 { 0 } else if count >= 32 { word } else { word & ~(u32.max_value() <<% count) }
}

proof fn one_more_bit(word: u32, k: Int) {
  require 0 <= k < 32
  claim lowest_bits(word, k + 1).count_ones()
    == lowest_bits(word, k).count_ones() + Int(has_bit32(word, k))

  cases k
}

pub proof fn count_of_word(words: [u32], at: Int, size: Int) {
  require 0 <= at < words.size, 0 <= size <= 32
  decreases size
  claim count(words, 32 * at + size)
    == count(words, 32 * at) + lowest_bits(words[at], size).count_ones()

  if size > 0 {
    count_of_word(words, at, size - 1)
    one_more_bit(words[at], size - 1)
  }
}

// The rest is what's left of the word when so many of its lowest set bits are cleared.
spec fn is_without_lowest(rest: u32, word: u32, cleared: Int) -> Bool {
  lowest = lowest_bits(word, rest.trailing_zeros())
  rest | lowest == word and lowest.count_ones() == cleared
}

proof fn clears_lowest(rest: u32, word: u32, cleared: Int) {
  require is_without_lowest(rest, word, cleared), cleared < word.count_ones()
  claim rest > 0 and is_without_lowest(rest & u32(rest - 1), word, cleared + 1)

  (k, next) = (rest.trailing_zeros(), rest & u32(rest - 1))
  prove lowest_bits(word, next.trailing_zeros()) == lowest_bits(word, k + 1) by bits
  prove next | lowest_bits(word, k + 1) == word by bits
  one_more_bit(word, k)
}

proof fn lowest_is_found(words: [u32], at: Int, rest: u32, cleared: Int) {
  require 0 <= at < words.size,
    is_without_lowest(rest, words[at], cleared),
    cleared < words[at].count_ones()
  claim has(words, 32 * at + rest.trailing_zeros())
  claim count(words, 32 * at + rest.trailing_zeros()) == count(words, 32 * at) + cleared

  k = rest.trailing_zeros()
  prove k < 32 and has_bit32(words[at], k)
  count_of_word(words, at, k)
}

pub proof fn count_of_words(words: [u32], end: Int) {
  require 0 <= end <= words.size
  decreases end
  claim count(words, 32 * end) == words[..end].sum(word => word.count_ones())

  if end > 0 {
    count_of_words(words, end - 1)
    count_of_word(words, end - 1, 32)
  }
}
