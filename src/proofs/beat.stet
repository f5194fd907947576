part of beat

pub proof fn near_is_nearest(gap: Int, beats: Int, beat: Beat) {
  require beats >= 1, is_near(gap, beats, beat)

  about is_near(gap, beats, beat)
  claim nearest_beats(gap, beat) == beats and gap > 0
}

pub proof fn even_gaps_are_the_beat(gaps: [Int], usual: Beat, found: Beat) {
  require is_beat_of(gaps, found), every gap in gaps { gap == usual }
  claim found == usual

  kept = gaps.filter(gap => is_usual(gap, usual))
  prove kept.sum() == usual * kept.size
}

proof fn single_is_real(gaps: [Int], typical: Int, real: Beat) {
  require are_gaps_of(gaps, real), is_single(typical, real)
  claim gaps.filter(gap => is_usual(gap, typical)) == gaps.filter(gap => is_single(gap, real))
}

// If the typical gap isn't a single beat, then nor is any usual one, so the single ones are strays.
proof fn longer_makes_strays(gaps: [Int], typical: Int, found: Beat, real: Beat) {
  require are_gaps_of(gaps, real), 8 * typical >= 15 * real
  require is_beat_by(found, gaps, gap => is_usual(gap, typical))
  claim 8 * found >= 15 * real

  kept = gaps.filter(gap => is_usual(gap, typical))
  least = (15 * real + 7) / 8
  prove every gap in kept { gap >= least }
  prove kept.sum() >= least * kept.size
}

pub proof fn no_stray_means_real(gaps: [Int], found: Beat, real: Beat) {
  require are_gaps_of(gaps, real), any gap in gaps { is_single(gap, real) }
  require is_beat_of(gaps, found), every gap in gaps { 4 * gap >= 3 * found }
  claim is_beat_of_singles(found, gaps, real)

  prove every typical in gaps {
    if is_beat_by(found, gaps, gap => is_usual(gap, typical)) {
      is_beat_of_singles(found, gaps, real)
    }
  } by {
    if is_single(typical, real) {
      single_is_real(gaps, typical, real)
    } else if is_beat_by(found, gaps, gap => is_usual(gap, typical)) {
      longer_makes_strays(gaps, typical, found, real)
    }
  }
}

// Two majorities have a gap in common.
proof fn typical_is_single(gaps: [Int], typical: Int, real: Beat) {
  require are_gaps_of(gaps, real),
    are_mostly_single(gaps, real),
    gaps.has(typical) and is_middle(gaps, typical)
  claim is_single(typical, real)

  counts_overlap(gaps, gap => is_single(gap, real), gap => not gap <= typical - 1)
}

proof fn beat_of_singles_is_single(gaps: [Int], found: Beat, real: Beat) {
  require is_beat_of_singles(found, gaps, real)
  claim 8 * found <= 9 * real

  kept = gaps.filter(gap => is_single(gap, real))
  most = 9 * real / 8
  prove kept.sum() <= most * kept.size
}

pub proof fn mostly_single_means_no_stray(gaps: [Int], found: Beat, real: Beat) {
  require are_gaps_of(gaps, real), are_mostly_single(gaps, real), is_beat_of(gaps, found)
  claim every gap in gaps { 4 * gap >= 3 * found }

  prove every typical in gaps {
    if gaps.has(typical)
        and is_middle(gaps, typical)
        and is_beat_by(found, gaps, gap => is_usual(gap, typical)) {
      is_beat_of_singles(found, gaps, real)
    }
  } by {
    typical_is_single(gaps, typical, real)
    single_is_real(gaps, typical, real)
  }

  beat_of_singles_is_single(gaps, found, real)
}
