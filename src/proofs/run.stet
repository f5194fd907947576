part of run

// Placing ticks neither loses one nor makes one up.
proof fn placing_keeps_ticks(ticks: [Nanos], beat: Beat) {
  decreases ticks.size
  claim slots.ticks_in(placed(ticks, beat)) == ticks

  if ticks.size > 1 {
    (before, last) = (ticks[..ticks.size - 1], ticks[ticks.size - 1])
    count = nearest_beats(last - ticks[ticks.size - 2], beat) - 1
    placing_keeps_ticks(before, beat)
    slots.none_is_made_up(count)
    slots.ticks_join(placed(before, beat), slots.missed(count))
  }
}

// The ticks before `start` are in these spells, and the rest are in one more that begins at `slot`.
spec fn are_spells_of(ticks: [Nanos], beat: Beat, spells: [Spell], slot: Int, start: Int) -> Bool {
  opaque

  row = slots.row_of(spells)
  0 <= start < ticks.size
    and slots.are_in_order(spells)
    and (if spells.is_empty() { slot == 0 } else { row.size <= slot })
    and placed(ticks, beat) == row + slots.missed(slot - row.size) + slots.heard(ticks[start..])
}

spec fn are_bounded(ticks: [Nanos], end: Int, beat: Beat, max_beats: Int, max_off: Int) -> Bool {
  opaque

  end <= ticks.size and every i in 1..end {
    is_bounded(ticks[i] - ticks[i - 1], beat, max_beats, max_off)
  }
}

// The tally has the gaps of one beat before tick `start`. Those after it are all one beat too.
spec fn has_one_beat_gaps(one_beat: Tally, ticks: [Nanos], beat: Beat, start: Int) -> Bool {
  opaque

  0 <= start < ticks.size
    and one_beat.adds_up(gaps_in(ticks[..start + 1]), gap => nearest_beats(gap, beat) == 1)
    and (start == 0 or nearest_beats(ticks[start] - ticks[start - 1], beat) != 1)
    and every i in start + 1..ticks.size { nearest_beats(ticks[i] - ticks[i - 1], beat) == 1 }
}

proof fn tallies_regular(
  one_beat: Tally,
  ticks: [Nanos],
  beat: Beat,
  start: Int,
  from: Int,
  to: Int,
) {
  require 1 <= from <= to <= ticks.size, has_one_beat_gaps(one_beat, ticks[..from], beat, start)
  require every i in from..to { is_near(ticks[i] - ticks[i - 1], 1, beat) }
  claim has_one_beat_gaps(one_beat, ticks[..to], beat, start)
}

proof fn tallies_spell(
  before: Tally,
  after: Tally,
  ticks: [Nanos],
  beat: Beat,
  start: Int,
  end: Int,
) {
  require 0 <= start < end <= ticks.size, has_one_beat_gaps(before, ticks[..end], beat, start)
  require after.adds_all(before, ticks[start..end])
  claim after.adds_up(gaps_in(ticks[..end]), gap => nearest_beats(gap, beat) == 1)
  claim if end < ticks.size and nearest_beats(ticks[end] - ticks[end - 1], beat) != 1 {
    has_one_beat_gaps(after, ticks[..end + 1], beat, end)
  }

  tally.adds_spell(before, after, ticks[..end], start, gap => nearest_beats(gap, beat) == 1)
  if end < ticks.size { times.next_gap(ticks, end) }
}

proof fn gap_extends_spell(
  ticks: [Nanos],
  beat: Beat,
  spells: [Spell],
  slot: Int,
  start: Int,
  end: Int,
) {
  require 1 <= end < ticks.size, are_spells_of(ticks[..end], beat, spells, slot, start)
  require nearest_beats(ticks[end] - ticks[end - 1], beat) == 1
  claim are_spells_of(ticks[..end + 1], beat, spells, slot, start)
}

proof fn closes_spell(
  ticks: [Nanos],
  beat: Beat,
  spells: [Spell],
  spell: Spell,
  start: Int,
  end: Int,
) {
  require 0 <= start < end <= ticks.size, spell.ticks == ticks[start..end]
  require are_spells_of(ticks[..end], beat, spells, spell.slot, start)
  claim slots.are_in_order(spells + [spell])
    and slots.row_of(spells + [spell]) == placed(ticks[..end], beat)
}

proof fn gap_ends_spell(
  ticks: [Nanos],
  beat: Beat,
  spells: [Spell],
  spell: Spell,
  start: Int,
  end: Int,
) {
  require 0 <= start < end < ticks.size, spell.ticks == ticks[start..end]
  require are_spells_of(ticks[..end], beat, spells, spell.slot, start)

  spec beats = nearest_beats(ticks[end] - ticks[end - 1], beat)

  require beats > 1

  claim are_spells_of(ticks[..end + 1], beat, spells + [spell], spell.end() + beats - 1, end)
}

proof fn regular_gaps(
  ticks: [Nanos],
  beat: Beat,
  spells: [Spell],
  slot: Int,
  start: Int,
  from: Int,
  to: Int,
  max_beats: Int,
  max_off: Int,
) {
  require 1 <= from <= to <= ticks.size, max_beats >= 1, max_off <= beat / 4
  require are_spells_of(ticks[..from], beat, spells, slot, start),
    are_bounded(ticks, from, beat, max_beats, max_off)
  require every i in from..to { (ticks[i] - ticks[i - 1] - beat).abs() <= max_off }
  decreases to
  claim are_spells_of(ticks[..to], beat, spells, slot, start)
    and are_bounded(ticks, to, beat, max_beats, max_off)

  if from < to {
    regular_gaps(ticks, beat, spells, slot, start, from, to - 1, max_beats, max_off)
  }
}

proof fn counted_by_own_beat(run: Run, beat: Beat, max_missed: Int) {
  require run.gaps is some(gaps)
    and gaps.beat == beat
    and gaps.max_beats <= min(max_missed, max_empty_slots) + 1
  claim run.is_counted_by(beat, max_missed)
}

proof fn same_places(ticks: [Nanos], a: Beat, b: Beat) {
  require every i in 1..ticks.size {
    nearest_beats(ticks[i] - ticks[i - 1], a) == nearest_beats(ticks[i] - ticks[i - 1], b)
  }

  decreases ticks.size
  claim placed(ticks, a) == placed(ticks, b)

  if ticks.size > 1 { same_places(ticks[..ticks.size - 1], a, b) }
}

spec fn Gaps.allow(self, beat: Beat, max_missed: Int) -> Bool {
  error = (beat - @beat).abs()
  @max_beats <= min(max_missed, max_empty_slots) + 1 and error * @max_beats <= beat / 4 - @max_off
}

proof fn gap_keeps_count(gaps: Gaps, gap: Int, beat: Beat, max_missed: Int) {
  require gaps.allow(beat, max_missed), is_bounded(gap, gaps.beat, gaps.max_beats, gaps.max_off)
  claim nearest_beats(gap, beat) == nearest_beats(gap, gaps.beat)
    and is_counted(gap, beat, min(max_missed, max_empty_slots))

  beats = nearest_beats(gap, gaps.beat)
  mul_monotonic(beats, gaps.max_beats, (beat - gaps.beat).abs())
}

proof fn counted_by_close_beat(run: Run, known: Gaps, beat: Beat, max_missed: Int) {
  require run.gaps == known
  claim if known.allow(beat, max_missed) { run.is_counted_by(beat, max_missed) }

  if known.allow(beat, max_missed) {
    gaps = gaps_in(run.ticks())
    prove every gap in gaps {
      nearest_beats(gap, beat) == nearest_beats(gap, known.beat)
        and is_counted(gap, beat, min(max_missed, max_empty_slots))
    } by {
      gap_keeps_count(known, gap, beat, max_missed)
    }

    same_places(run.ticks(), beat, known.beat)
  }
}

pub proof fn runs_join(first: [Run], second: [Run]) {
  claim all_ticks(first + second) == all_ticks(first) + all_ticks(second)
}

pub proof fn next_run(runs: [Run], i: Int) {
  require 0 <= i < runs.size
  claim all_ticks(runs[..i + 1]) == all_ticks(runs[..i]) + runs[i].ticks()
  claim all_ticks(runs) == all_ticks(runs[..i + 1]) + all_ticks(runs[i + 1..])

  runs_join(runs[..i + 1], runs[i + 1..])
}

pub proof fn ends_of_runs(runs: [Run]) {
  claim all_ticks(runs).first() == runs.first()?.first
    and all_ticks(runs).last() == runs.last()?.last

  if runs.size > 0 {
    next_run(runs, 0)
    next_run(runs, runs.size - 1)
  }
}

pub proof fn counts_add_up(runs: [Run]) {
  decreases runs.size
  claim runs.sum(each => each.tick_count) == all_ticks(runs).size

  if runs.size > 0 { counts_add_up(runs[..runs.size - 1]) }
}
