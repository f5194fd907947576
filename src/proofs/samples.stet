part of samples

pub proof fn marks_count_samples(samples: [Int?], known: [u32], size: Int, end: Int) {
  require are_marked(samples, known, size), end <= size
  decreases end
  claim bits.count(known, end) == tally(samples, end).samples

  if end > 0 { marks_count_samples(samples, known, size, end - 1) }
}

// Nothing is added where there are no samples.
pub proof fn none_between(samples: [Int?], start: Int, end: Int) {
  require start <= end, every i in start..end { samples.get(i) is not some(some(_)) }
  decreases end - start
  claim tally(samples, end) == tally(samples, start)

  if start < end { none_between(samples, start, end - 1) }
}

pub proof fn tally_of_part(all: [Int?], part: [Int?], start: Int, count: Int) {
  require start >= 0, count >= 0, every i in 0..count { part.get(i) == all.get(start + i) }
  decreases count
  claim tally(all, start + count) == tally(all, start).plus(tally(part, count))

  if count > 0 { tally_of_part(all, part, start, count - 1) }
}
