// Holds a tick's time for each of a row of beats, apart from those whose ticks were missed.
part proofs/slots

import ./beat { Beat }
import ./bits
import ./packed { Packed }
import ./times { Nanos, Zeros }

// Ticks in a row with none missed among them, and the slot of the first.
pub data Spell { slot: Size, ticks: [Nanos] }

pub spec fn Spell.end(self) -> Int { @slot + @ticks.size }

// The first begins at slot 0, and none is empty.
pub spec fn are_in_order(spells: [Spell]) -> Bool {
  every i, spell in spells {
    spell.ticks.size > 0
      and if i == 0 { spell.slot == 0 } else { spells[i - 1].end() <= spell.slot }
  }
}

// For claims, a row of beats has each one's tick, or none if that was missed.
pub spec fn missed(count: Int) -> List<Nanos?> {
  claim result.size == max(count, 0) and every found in result { found is none }

  if count <= 0 { [] } else { missed(count - 1) + [none] }
}

pub spec fn heard(ticks: [Nanos]) -> List<Nanos?> {
  claim result.size == ticks.size and every i, tick in ticks { result[i] == tick }

  ticks.map(tick => some(tick))
}

pub spec fn row_of(spells: [Spell]) -> List<Nanos?> {
  claim if are_in_order(spells) {
    result.size == if spells.last() is some(last) { last.end() } else { 0 }
  }

  last = spells.last() else return []
  before = row_of(spells[..spells.size - 1])
  before + missed(last.slot - before.size) + heard(last.ticks)
}

// These are the times of the row's ticks from a slot on, with anything at all for a missed one.
pub spec fn has_times(found: [Int], row: [Nanos?], slot: Int) -> Bool {
  every i, time in found {
    if 0 <= slot + i < row.size and row[slot + i] is some(tick) { time == tick }
  }
}

pub spec fn can_keep(spells: [Spell], zeros: Zeros) -> Bool {
  spells.size > 0
    and are_in_order(spells)
    and every spell in spells { times.all_end_in_zeros(spell.ticks, zeros) }
}

pub spec fn ticks_in(row: [Nanos?]) -> List<Nanos> {
  claim result.size <= row.size

  last = row.last() else return []
  before = ticks_in(row[..row.size - 1])
  if last is some(tick) { before + [tick] } else { before }
}

// Each of the row's ticks is a whole number of beats before its last one, as its slot says.
pub spec fn is_even(row: [Nanos?], beat: Beat) -> Bool {
  opaque

  row.last() is some(some(last)) and every slot, found in row {
    if found is some(tick) { last - tick == (row.size - 1 - slot) * beat }
  }
}

// Vector code may read this many words past the last slot's.
const spare_words = 17

pub type Slots {
  pub readonly size: Size,
  pub readonly zeros: Zeros,       // Every tick ends in at least so many.
  pub readonly filled: List<u32>,  // a bit for each slot, which is set if it has a tick
  pub readonly times: Times,

  // What those stand for.
  pub readonly row: ProofOnly<List<Nanos?>>,
}
  claim @size == @row.size and bits_match(@filled, @row)
  claim times.all_end_in_zeros(ticks_in(@row), @zeros)
  claim match @times {
    :packed(small) => small.row == @row
    :whole(all) => all.size == @size and has_times(all, @row, 0)
  }

pub spec fn bits_match(words: [u32], row: [Nanos?]) -> Bool {
  every slot, found in row { bits.has(words, slot) == (found is not none) }
}

// An empty slot's time means nothing. The Box keeps a log of many short runs smaller.
pub type Times = packed(Box<Packed>) | whole(List<Int>)

pub fn Slots.of(spells: [Spell], zeros: Zeros) -> Slots {
  proved require can_keep(spells, zeros)
  claim result.row == row_of(spells)

  last = spells[spells.size - 1]
  size = last.slot + last.ticks.size
  row: ProofOnly<List<Nanos?>> = proof_only(row_of(spells))
  proof row_keeps_zeros(spells, zeros)

  var filled = List.filled(size / 32 + spare_words, u32(0))
  for i, spell in spells {
    invariant bits_match(filled, row_of(spells[..i]))
    invariant bits.are_clear_from(filled, row_of(spells[..i]).size)

    bits.set_range(edit filled, spell.slot, spell.slot + spell.ticks.size)
  }

  if Packed.of(spells, size, zeros) is some(small) {
    return Slots { size, zeros, filled, times: :packed(Box.of(small)), row }
  }

  Slots { size, zeros, filled, times: :whole(whole_times(spells, size)), row }
}

fn whole_times(spells: [Spell], size: Size) -> List<Int> {
  proved require are_in_order(spells)
  claim result.size == row_of(spells).size and has_times(result, row_of(spells), 0)

  var whole = List<Int>()
  whole.reserve_exact(size)
  for i, spell in spells {
    invariant whole.size == row_of(spells[..i]).size and has_times(whole, row_of(spells[..i]), 0)

    whole.grow_to(spell.slot, 0)
    for k, tick in spell.ticks {
      invariant whole.size == spell.slot + k and has_times(whole, row_of(spells[..i + 1]), 0)

      whole.push(tick)
    }
  }

  whole
}

pub fn Slots.is_filled(self, slot: Size) -> Bool {
  claim if slot < @size { result == (@row[slot] is not none) }

  @filled[slot / 32] >> (slot % 32) & 1 != 0
}

pub fn Slots.copy_times(self, slot: Size, edit out: [Int]) {
  claim has_times(out, @row, slot)

  match @times {
    :whole(all) => out.copy_from(all[slot..slot + out.size])
    :packed(small) => small.unpack(slot, edit out)
  }
}

pub fn Slots.ticks(self) -> List<Nanos> {
  claim result == ticks_in(@row)

  var ticks = List<Nanos>()
  ticks.reserve_exact(@size)
  var room = [0; 256], start: Size = 0
  while start < @size {
    edit part = room.first_items(@size - start)
    @copy_times(start, edit part)
    for i, time in part {
      invariant ticks == ticks_in(@row[..start + i])

      if @is_filled(start + i) { ticks.push(time) }
    }

    start += part.size
  }

  ticks
}

// Returns the time of the tick that has so many before it.
pub fn Slots.tick(self, number: Size) -> Nanos {
  proved require number < ticks_in(@row).size
  claim result == ticks_in(@row)[number]

  slot = bits.find(@filled, number)
  proof tick_by_number(@filled, @row, slot, number)
  @time(slot)
}

// An empty slot's time means nothing.
pub fn Slots.time(self, slot: Size) -> Int {
  claim if @row.get(slot) is some(some(tick)) { result == tick }

  var found = [0]
  @copy_times(slot, edit found)
  found[0]
}
