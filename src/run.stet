// A run is some ticks in a row, each in the slot of its own beat, with an empty slot for a missed
// tick. The clock's beat isn't known until the whole log has been read, so each piece of the log
// counts its beats by a guess, and `holds_for` later tells whether that made any difference.
// If the guess fits so badly that the runs take too much memory, the ticks are left uncounted.
part proofs/run

import masks
import ./beat { Beat }
import ./beat_guess
import ./counting { MaxMissed, is_counted, is_near, nearest_beats }
import ./slots { Slots, Spell }
import ./spans { Spans }
import ./tally { Tally }
import ./times { Nanos, Zeros, gaps_in, is_rising }

// A longer gap ends the run, so that a few ticks can't take much memory.
pub const max_empty_slots = 31

pub type Run {
  pub readonly first: Nanos,
  pub readonly last: Nanos,
  pub readonly tick_count: Size where it >= 1,
  pub readonly gaps: Gaps?,  // An uncounted run has none, and its slots say nothing of beats.
  pub readonly slots: Slots,
}
  claim @tick_count == @ticks().size and is_rising(@ticks())
  claim @ticks().first() == @first and @ticks().last() == @last
  claim @slots.row.first() == some(some(@first)) and @slots.row.last() == some(some(@last))
  claim if @gaps is some(known) {
    @slots.row == placed(@ticks(), known.beat) and known.describe(gaps_in(@ticks()))
  }

pub spec fn Run.ticks(self) -> List<Nanos> { slots.ticks_in(@slots.row) }

// Puts each tick the nearest whole number of beats after the one before it.
pub spec fn placed(ticks: [Nanos], beat: Beat) -> List<Nanos?> {
  decreases ticks.size
  claim if ticks.size > 0 {
    result.first() == some(ticks.first()) and result.last() == some(ticks.last())
  }

  last = ticks.last() else return []
  before = ticks[..ticks.size - 1]
  previous = before.last() else return [last]
  placed(before, beat) + slots.missed(nearest_beats(last - previous, beat) - 1) + [last]
}

// Each gap is one that a run can hold, and the rule for a gap counts it and gives it the slots that
// it has.
pub spec fn Run.is_counted_by(self, beat: Beat, max_missed: Int) -> Bool {
  opaque

  @slots.row == placed(@ticks(), beat)
    and every gap in gaps_in(@ticks()) { is_counted(gap, beat, min(max_missed, max_empty_slots)) }
}

// What's known of the gaps in a run, without going over them again.
pub data Gaps {
  beat: Beat,                  // what they were counted by
  one_beat: Tally = Tally {},  // the gaps that are one beat long

  // No gap has more beats than this, or is more nanoseconds early or late.
  max_beats: Int = 1,
  max_off: Nanos = 0,
}

pub spec fn Gaps.describe(self, gaps: [Int]) -> Bool {
  @one_beat.adds_up(gaps, gap => nearest_beats(gap, @beat) == 1)
    and @max_beats >= 1
    and every gap in gaps { is_bounded(gap, @beat, @max_beats, @max_off) }
}

pub spec fn is_bounded(gap: Int, beat: Beat, max_beats: Int, max_off: Int) -> Bool {
  beats = nearest_beats(gap, beat)
  off = (gap - beats * beat).abs()
  1 <= beats <= max_beats and is_near(gap, beats, beat) and off <= max_off
}

pub spec fn all_ticks(runs: [Run]) -> List<Nanos> { runs.flat_map(run => run.ticks()) }

// Divides rising ticks, which all end in so many zeros, into runs. A gap that can't be counted, or
// that a left-out span touches, is left between two of them.
pub fn split(
  ticks: [Nanos],
  zeros: Zeros,
  beat: Beat,
  max_missed: MaxMissed = max_empty_slots,
  left_out: Spans = Spans.empty(),
) -> List<Run> {
  proved require is_rising(ticks) and times.all_end_in_zeros(ticks, zeros)
  claim all_ticks(result) == ticks
  claim every run in result { run.is_counted_by(beat, max_missed) }
  claim every run in result { left_out.meet_no_gap(run.ticks()) }

  var runs = List<Run>(), rest = ticks
  while not rest.is_empty() {
    invariant all_ticks(runs) + rest == ticks

    untouched = rest[..left_out.count_untouched(rest)]
    run = first_run(untouched, zeros, beat, min(max_missed, max_empty_slots))
    proof counted_by_own_beat(run, beat, max_missed)
    rest = rest[run.tick_count..]
    runs.push(run)
  }

  runs
}

// A log that may yet be refused gets twice the memory that a plain list of its times would take,
// and each piece gets enough for a few dozen short runs besides.
const max_bytes_per_tick = 16
const spare_bytes = 1 << 14

// Splits a piece's ticks by a guess at the beat, for as long as that takes little memory. The rest
// go in one uncounted run.
pub fn split_by_guess(ticks: [Nanos], zeros: Zeros) -> List<Run> {
  proved require is_rising(ticks) and times.all_end_in_zeros(ticks, zeros)
  claim all_ticks(result) == ticks

  guess = beat_guess.of(ticks)
  var runs = List<Run>(), rest = ticks, room = spare_bytes
  while not rest.is_empty() {
    invariant all_ticks(runs) + rest == ticks

    var run = first_run(rest, zeros, guess, max_empty_slots)
    room += max_bytes_per_tick * run.tick_count - run.bytes()
    if room < 0 { run = uncounted(rest, zeros) }
    rest = rest[run.tick_count..]
    runs.push(run)
  }

  runs
}

pub fn uncounted(ticks: [Nanos], zeros: Zeros) -> Run {
  require not ticks.is_empty()
  proved require is_rising(ticks) and times.all_end_in_zeros(ticks, zeros)
  claim result.ticks() == ticks

  spells = [Spell { slot: 0, ticks }]
  proof slots.all_are_heard(ticks)
  Run {
    first: ticks[0],
    last: ticks[ticks.size - 1],
    tick_count: ticks.size,
    gaps: none,
    slots: Slots.of(spells, zeros),
  }
}

// Takes ticks up to the first gap that can't be counted, a spell at a time.
fn first_run(ticks: [Nanos], zeros: Zeros, beat: Beat, max_missed: MaxMissed) -> Run {
  require not ticks.is_empty()
  proved require is_rising(ticks) and times.all_end_in_zeros(ticks, zeros)
  claim result.tick_count <= ticks.size and result.ticks() == ticks[..result.tick_count]
  claim result.gaps is some(known) and known.beat == beat and known.max_beats <= max_missed + 1

  // If max_off began at 0, a smooth drift could make every gap irregular, which is slower.
  var gaps = Gaps { beat, max_off: beat / 1024 }, spells = List<Spell>()

  // The open spell is `ticks[start..end]`, and its first tick goes in `slot`.
  var start: Size = 0, slot: Size = 0, end: Size = 1
  loop {
    // The ticks before `end` are all placed, and `gaps` has all but the open spell's tally.
    invariant start < end <= ticks.size
      and gaps.beat == beat
      and 1 <= gaps.max_beats <= max_missed + 1
      and gaps.max_off <= beat / 4
    invariant are_spells_of(ticks[..end], beat, spells, slot, start)
    invariant are_bounded(ticks, end, beat, gaps.max_beats, gaps.max_off)
    invariant has_one_beat_gaps(gaps.one_beat, ticks[..end], beat, start)
    invariant every spell in spells { times.all_end_in_zeros(spell.ticks, zeros) }

    regular = count_regular(ticks[end - 1..], beat, gaps.max_off)
    proof regular_gaps(
      ticks,
      beat,
      spells,
      slot,
      start,
      end,
      end + regular,
      gaps.max_beats,
      gaps.max_off,
    )
    proof tallies_regular(gaps.one_beat, ticks, beat, start, end, end + regular)
    end += regular

    // The next gap has so many beats, or the run ends here.
    var beats: Int? = none
    if end < ticks.size
        and counting.measure(ticks[end] - ticks[end - 1], beat, max_missed)
          is :counted(count, late_by) {
      gaps.max_beats = max(gaps.max_beats, count)
      gaps.max_off = max(gaps.max_off, late_by.abs())
      beats = count
    }

    if beats == 1 {
      proof gap_extends_spell(ticks, beat, spells, slot, start, end)
      end += 1
      continue
    }

    spell = Spell { slot, ticks: ticks[start..end] }
    proof closes_spell(ticks, beat, spells, spell, start, end)
    proof if beats is not none { gap_ends_spell(ticks, beat, spells, spell, start, end) }
    spec before = gaps.one_beat
    gaps.one_beat.add_all(spell.ticks)
    proof tallies_spell(before, gaps.one_beat, ticks, beat, start, end)
    spells.push(spell)

    missed = (beats else break) - 1
    slot += spell.ticks.size + missed
    start = end
    end += 1
  }

  proof placing_keeps_ticks(ticks[..end], beat)
  prove gaps.describe(gaps_in(ticks[..end])) by {
    unfold are_bounded(ticks, end, beat, gaps.max_beats, gaps.max_off)
  }

  Run {
    first: ticks[0],
    last: ticks[end - 1],
    tick_count: end,
    gaps,
    slots: Slots.of(spells, zeros),
  }
}

// Returns how many gaps in a row are regular, which is within `slack` of one beat.
simd fn count_regular(ticks: [Nanos], beat: Beat, slack: Nanos) -> Size {
  require slack <= beat / 4
  proved require is_rising(ticks)
  claim result < max(ticks.size, 1)
  claim every i in 0..result { (ticks[i + 1] - ticks[i] - beat).abs() <= slack }

  var at: Size = 0
  while at + 17 <= ticks.size {
    row = ticks[at..at + 17]
    irregular = masks.bitmask_x16(k => not is_within(row[k + 1] - row[k], beat, slack))
    if irregular != 0 { return at + irregular.trailing_zeros() }
    at += 16
  }

  while at + 1 < ticks.size and is_within(ticks[at + 1] - ticks[at], beat, slack) { at += 1 }

  at
}

// A gap that's too short wraps around, so one comparison tests both ends.
inline fn is_within(gap: Int, beat: Beat, slack: Nanos) -> Bool {
  claim if gap >= 0 and slack <= beat / 4 { result == ((gap - beat).abs() <= slack) }

  u64.wrap(gap) -% u64(beat - slack) <= 2 * u64(slack)
}

// It may return false of a run that does hold, which is then counted again for nothing.
pub fn Run.holds_for(self, beat: Beat, max_missed: MaxMissed = max_empty_slots) -> Bool {
  claim if result { @is_counted_by(beat, max_missed) }

  gaps = @gaps else return false
  error = (beat - gaps.beat).abs()
  proof counted_by_close_beat(self, gaps, beat, max_missed)
  gaps.max_beats <= min(max_missed, max_empty_slots) + 1
    and i128(error) * gaps.max_beats <= beat / 4 - gaps.max_off
}

pub fn Run.size(self) -> Size { @slots.size }

// About how much memory it takes.
fn Run.bytes(self) -> Int {
  if @slots.times is :packed(_) { 800 + 3 * @size() } else { 400 + 8 * @size() }
}
