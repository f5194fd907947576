part of samples

pub proof fn marks_count_samples(samples: [Int?], known: [u32], size: Int, end: Int) {
  require are_marked(samples, known, size), end <= size
  decreases end
  claim bits.count(known, end) == exact_sum(samples, end).samples

  if end > 0 { marks_count_samples(samples, known, size, end - 1) }
}

// Nothing is added where there are no samples.
pub proof fn none_between(samples: [Int?], start: Int, end: Int) {
  require start <= end, every i in start..end { samples.get(i) is not some(some(_)) }
  decreases end - start
  claim exact_sum(samples, end) == exact_sum(samples, start)

  if start < end { none_between(samples, start, end - 1) }
}

pub proof fn exact_sum_of_part(all: [Int?], part: [Int?], start: Int, count: Int) {
  require start >= 0, count >= 0, every i in 0..count { part.get(i) == all.get(start + i) }
  decreases count
  claim exact_sum(all, start + count) == exact_sum(all, start).plus(exact_sum(part, count))

  if count > 0 { exact_sum_of_part(all, part, start, count - 1) }
}
