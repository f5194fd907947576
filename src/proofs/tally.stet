part of tally

// The swing, if any, that's made of the last of some gaps and the first of those after them.
spec fn swing_across(before: [Int], after: [Int], is_taken: fn(Int) -> Bool) -> List<Int> {
  if before.last() is some(a) and after.first() is some(b) and is_taken(a) and is_taken(b) {
    [a + b]
  } else {
    []
  }
}

pub proof fn swings_join(before: [Int], after: [Int], is_taken: fn(Int) -> Bool) {
  decreases after.size
  claim swings_in(before + after, is_taken)
    == swings_in(before, is_taken)
      + swing_across(before, after, is_taken)
      + swings_in(after, is_taken)

  if after.size > 0 { swings_join(before, after[..after.size - 1], is_taken) }
}

pub proof fn same_swings(gaps: [Int], one: fn(Int) -> Bool, other: fn(Int) -> Bool) {
  require every gap in gaps { one(gap) == other(gap) }
  decreases gaps.size
  claim swings_in(gaps, one) == swings_in(gaps, other) and gaps.filter(one) == gaps.filter(other)

  if gaps.size > 0 { same_swings(gaps[..gaps.size - 1], one, other) }
}

pub proof fn swings_are_pairs(gaps: [Int], is_taken: fn(Int) -> Bool) {
  decreases gaps.size
  claim (swings_in(gaps, is_taken).size > 0)
    == any i in 1..gaps.size { is_taken(gaps[i - 1]) and is_taken(gaps[i]) }

  if gaps.size > 0 { swings_are_pairs(gaps[..gaps.size - 1], is_taken) }
}

pub proof fn swings_are_bounded(gaps: [Int], is_taken: fn(Int) -> Bool, least: Int, most: Int) {
  require every i in 1..gaps.size {
    if is_taken(gaps[i - 1]) and is_taken(gaps[i]) { least <= gaps[i - 1] + gaps[i] <= most }
  }

  spec swings = swings_in(gaps, is_taken)

  decreases gaps.size

  claim least * swings.size <= swings.sum() <= most * swings.size

  if gaps.size > 0 {
    swings_are_bounded(gaps[..gaps.size - 1], is_taken, least, most)
  }
}

// What `Tally.add_all` does.
pub spec fn Tally.adds_all(self, before: Tally, ticks: [Nanos]) -> Bool {
  last = ticks.size - 1
  if last < 1 { return self == before }
  @count == before.count + last
    and @total == before.total + ticks[last] - ticks[0]
    and @swings == before.swings + last - 1
    and @swings_total == before.swings_total + ticks[last - 1] - ticks[0] + ticks[last] - ticks[1]
}

proof fn all_are_taken(ticks: [Nanos], is_taken: fn(Int) -> Bool) {
  require ticks.size >= 2, every i in 1..ticks.size { is_taken(ticks[i] - ticks[i - 1]) }

  spec (gaps, last) = (gaps_in(ticks), ticks.size - 1)

  decreases ticks.size

  claim gaps.filter(is_taken).size == last and gaps.filter(is_taken).sum() == ticks[last] - ticks[0]
  claim swings_in(gaps, is_taken).size == last - 1
  claim swings_in(gaps, is_taken).sum() == ticks[last - 1] - ticks[0] + ticks[last] - ticks[1]

  times.next_gap(ticks, last)
  if last > 1 { all_are_taken(ticks[..last], is_taken) }
}

// The gaps from tick `start` on are all taken, and the one before it isn't.
pub proof fn adds_spell(
  before: Tally,
  after: Tally,
  ticks: [Nanos],
  start: Int,
  is_taken: fn(Int) -> Bool,
) {
  require 0 <= start < ticks.size, before.adds_up(gaps_in(ticks[..start + 1]), is_taken)
  require start == 0 or not is_taken(ticks[start] - ticks[start - 1])
  require every i in start + 1..ticks.size { is_taken(ticks[i] - ticks[i - 1]) }
  require after.adds_all(before, ticks[start..])
  claim after.adds_up(gaps_in(ticks), is_taken)

  prove gaps_in(ticks) == gaps_in(ticks[..start + 1]) + gaps_in(ticks[start..])

  swings_join(gaps_in(ticks[..start + 1]), gaps_in(ticks[start..]), is_taken)
  if start + 1 < ticks.size { all_are_taken(ticks[start..], is_taken) }
}

// What `Tally.between` gives.
spec fn Tally.bridges(self, before: [Int], gap: Int, after: [Int], lengths: Lengths) -> Bool {
  swings = swing_across(before, [gap], each => lengths.include(each))
    + swing_across([gap], after, each => lengths.include(each))
  @count == Int(lengths.include(gap))
    and @total == (if lengths.include(gap) { gap } else { 0 })
    and @swings == swings.size
    and @swings_total == swings.sum()
}

proof fn adds_run(
  runs: [Run],
  i: Int,
  lengths: Lengths,
  done: Tally,
  bridge: Tally,
  next: Tally,
  sum: Tally,
) {
  require 0 < i < runs.size

  spec (before, after) = (gaps_in(all_ticks(runs[..i])), gaps_in(runs[i].ticks()))
  spec gap = runs[i].first - runs[i - 1].last

  require done.adds_up(before, each => lengths.include(each))
  require bridge.bridges(before, gap, after, lengths)
  require next.adds_up(after, each => lengths.include(each))
  require sum.count == done.count + bridge.count + next.count
    and sum.total == done.total + bridge.total + next.total
    and sum.swings == done.swings + bridge.swings + next.swings
    and sum.swings_total == done.swings_total + bridge.swings_total + next.swings_total

  claim sum.adds_up(gaps_in(all_ticks(runs[..i + 1])), each => lengths.include(each))

  run.ends_of_runs(runs[..i])
  times.gaps_join(all_ticks(runs[..i]), runs[i].ticks())
  prove gaps_in(all_ticks(runs[..i + 1])) == before + [gap] + after
  swings_join(before, [gap], each => lengths.include(each))
  swings_join(before + [gap], after, each => lengths.include(each))
}

// Each of a run's gaps is within `max_off` of one beat, or else is at least two beats less that.
proof fn known_gaps(part: Run, known: run.Gaps, lengths: Lengths) {
  require part.gaps == known

  spec (gaps, beat, off) = (gaps_in(part.ticks()), known.beat, known.max_off)
  claim if lengths.longest < beat - off { Tally {}.adds_up(gaps, gap => lengths.include(gap)) }
  claim if lengths.shortest <= beat - off and beat + off <= lengths.longest < 2 * beat - off {
    known.one_beat.adds_up(gaps, gap => lengths.include(gap))
  }

  prove every gap in gaps {
    if counting.nearest_beats(gap, beat) == 1 {
      (gap - beat).abs() <= off
    } else {
      gap >= 2 * beat - off
    }
  }

  if lengths.longest < beat - off {
    swings_are_pairs(gaps, gap => lengths.include(gap))
  } else if lengths.shortest <= beat - off and beat + off <= lengths.longest < 2 * beat - off {
    same_swings(gaps, gap => lengths.include(gap), gap => counting.nearest_beats(gap, beat) == 1)
  }
}
