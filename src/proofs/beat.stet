part of beat

// The middle gap is from `low` to `high`.
spec fn has_middle(gaps: [Int], low: Int, high: Int) -> Bool {
  low <= high and is_long_enough(gaps, high) and not is_long_enough(gaps, low - 1)
}

proof fn gaps_fit_log(ticks: [Nanos]) {
  require is_rising(ticks), ticks.size > 1

  spec elapsed = ticks[ticks.size - 1] - ticks[0]
  claim has_middle(gaps_in(ticks), 1, elapsed)

  prove every gap in gaps_in(ticks) { 1 <= gap <= elapsed }
}

proof fn middle_is_a_gap(gaps: [Int], low: Int, high: Int) {
  require has_middle(gaps, low, high)
  decreases high - low
  claim any middle in gaps { low <= middle <= high and is_middle(gaps, middle) }

  if is_long_enough(gaps, high - 1) { middle_is_a_gap(gaps, low, high - 1) }
}

spec fn gives_beat(singles: Tally, beat: Int) -> Bool {
  if singles.swings > 0 {
    (2 * beat * singles.swings - singles.swings_total).abs() <= singles.swings
  } else {
    singles.count > 0 and 2 * (beat * singles.count - singles.total).abs() <= singles.count
  }
}

proof fn same_beat(beat: Int, gaps: [Int], one: fn(Int) -> Bool, other: fn(Int) -> Bool) {
  require every gap in gaps { one(gap) == other(gap) }
  claim is_beat_by(beat, gaps, one) == is_beat_by(beat, gaps, other)

  tally.same_swings(gaps, one, other)
}

proof fn same_count_means_same_gaps(gaps: [Int], inner: Lengths, outer: Lengths) {
  require outer.shortest <= inner.shortest, inner.longest <= outer.longest
  decreases gaps.size

  spec fewer = gaps.filter(gap => inner.include(gap))
  spec more = gaps.filter(gap => outer.include(gap))
  claim fewer.size <= more.size
  claim if fewer.size == more.size {
    every gap in gaps { inner.include(gap) == outer.include(gap) }
  }

  if gaps.size > 0 {
    same_count_means_same_gaps(gaps[..gaps.size - 1], inner, outer)
  }
}

proof fn no_doubt_is_left(
  gaps: [Int],
  low: Int,
  high: Int,
  surely: Lengths,
  perhaps: Lengths,
  singles: Tally,
  found: Beat,
) {
  require has_middle(gaps, low, high)
  require perhaps.shortest <= surely.shortest, surely.longest <= perhaps.longest
  require every gap in gaps {
    surely.include(gap) == (is_single(gap, low) and is_single(gap, high))
      and perhaps.include(gap) == (5 * gap > 3 * low and 2 * gap < 3 * high)
  }

  require singles.adds_up(gaps, gap => surely.include(gap)), gives_beat(singles, found)
  require singles.count == gaps.filter(gap => perhaps.include(gap)).size
  claim is_beat_of(gaps, found)

  middle_is_a_gap(gaps, low, high)
  same_count_means_same_gaps(gaps, surely, perhaps)
  prove every middle in gaps {
    if low <= middle <= high { is_beat_by(found, gaps, gap => is_single(gap, middle)) }
  } by {
    same_beat(found, gaps, gap => surely.include(gap), gap => is_single(gap, middle))
  }
}

proof fn beat_is_bounded(beat: Int, gaps: [Int], is_taken: fn(Int) -> Bool, least: Int, most: Int) {
  require is_beat_by(beat, gaps, is_taken)
  require every gap in gaps {
    if is_taken(gap) { least <= gap <= most }
  }

  claim least <= beat <= most

  kept = gaps.filter(is_taken)
  prove least * kept.size <= kept.sum() <= most * kept.size
  tally.swings_are_bounded(gaps, is_taken, 2 * least, 2 * most)
}

pub proof fn no_stray_means_real(gaps: [Int], found: Beat, real: Beat) {
  require are_gaps_of(gaps, real), any gap in gaps { is_one_real_beat(gap, real) }
  require is_beat_of(gaps, found), every gap in gaps { 4 * gap >= 3 * found }
  claim is_beat_by_real_beats(found, gaps, real)

  prove every typical in gaps {
    if is_beat_by(found, gaps, gap => is_single(gap, typical)) {
      is_beat_by_real_beats(found, gaps, real)
    }
  } by {
    if is_one_real_beat(typical, real) {
      same_beat(found, gaps, gap => is_single(gap, typical), gap => is_one_real_beat(gap, real))
    } else {
      // Then no single gap is one real beat, so those that are end in strays.
      beat_is_bounded(found, gaps, gap => is_single(gap, typical), (15 * real + 7) / 8, 2 * typical)
    }
  }
}

// Two majorities have a gap in common.
proof fn middle_is_one_real_beat(gaps: [Int], middle: Int, real: Beat) {
  require are_gaps_of(gaps, real),
    are_mostly_one_real_beat(gaps, real),
    gaps.has(middle),
    is_middle(gaps, middle)
  claim is_one_real_beat(middle, real)

  counts_overlap(gaps, gap => is_one_real_beat(gap, real), gap => not gap <= middle - 1)
}

pub proof fn mostly_one_beat_means_no_stray(gaps: [Int], found: Beat, real: Beat) {
  require are_gaps_of(gaps, real), are_mostly_one_real_beat(gaps, real), is_beat_of(gaps, found)
  claim every gap in gaps { 4 * gap >= 3 * found }

  prove every middle in gaps {
    if is_middle(gaps, middle) and is_beat_by(found, gaps, gap => is_single(gap, middle)) {
      8 * found <= 9 * real
    }
  } by {
    middle_is_one_real_beat(gaps, middle, real)
    beat_is_bounded(found, gaps, gap => is_single(gap, middle), 0, 9 * real / 8)
  }
}

// Each gap is a short or a long single beat, or else at least both. The single ones take turns.
pub spec fn take_turns(gaps: [Int], short: Int, long: Int) -> Bool {
  (every gap in gaps { gap == short or gap == long or gap >= short + long })
    and every i in 1..gaps.size {
      if gaps[i - 1] <= long and gaps[i] <= long { gaps[i - 1] + gaps[i] == short + long }
    }
}

pub proof fn swing_is_real(gaps: [Int], short: Int, long: Int, found: Beat) {
  require 0 < short <= long, 3 * long < 5 * short, take_turns(gaps, short, long)
  require 2 * gaps.count(gap => gap <= long) >= gaps.size,
    has_pair(gaps, long),
    is_beat_of(gaps, found)
  claim (2 * found - (short + long)).abs() <= 1

  // The middle gap is the long one, and the short one is near enough to it.
  prove every middle in gaps {
    if is_middle(gaps, middle) { middle == long }
  }

  prove is_beat_by(found, gaps, gap => is_single(gap, long))

  tally.swings_are_pairs(gaps, gap => is_single(gap, long))
  tally.swings_are_bounded(gaps, gap => is_single(gap, long), short + long, short + long)
}
