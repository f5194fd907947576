part of slots

pub spec fn with_spell(row: [Nanos?], spell: Spell) -> List<Nanos?> {
  opaque

  claim if row.size <= spell.slot {
    result.size == spell.end() and every i, found in result {
      if i < row.size {
        found == row[i]
      } else if i < spell.slot {
        found is none
      } else {
        found == spell.ticks[i - spell.slot]
      }
    }
  }

  row + missed(spell.slot - row.size) + heard(spell.ticks)
}

pub proof fn next_spell(spells: [Spell], i: Int) {
  require are_in_order(spells), 0 <= i < spells.size
  claim row_of(spells[..i]).size <= spells[i].slot and spells[i].end() <= row_of(spells).size
  claim row_of(spells[..i + 1]) == with_spell(row_of(spells[..i]), spells[i])
}

pub proof fn ticks_join(first: [Nanos?], second: [Nanos?]) {
  decreases second.size
  claim ticks_in(first + second) == ticks_in(first) + ticks_in(second)

  if second.size > 0 { ticks_join(first, second[..second.size - 1]) }
}

pub proof fn none_is_made_up(count: Int) {
  decreases count
  claim ticks_in(missed(count)).is_empty()

  if count > 0 { none_is_made_up(count - 1) }
}

pub proof fn all_are_heard(ticks: [Nanos]) {
  decreases ticks.size
  claim ticks_in(heard(ticks)) == ticks

  if ticks.size > 0 { all_are_heard(ticks[..ticks.size - 1]) }
}

proof fn row_keeps_zeros(spells: [Spell], zeros: Zeros) {
  require every spell in spells { times.all_end_in_zeros(spell.ticks, zeros) }
  decreases spells.size
  claim times.all_end_in_zeros(ticks_in(row_of(spells)), zeros)

  if spells.last() is some(last) {
    before = row_of(spells[..spells.size - 1])
    row_keeps_zeros(spells[..spells.size - 1], zeros)
    ticks_join(before + missed(last.slot - before.size), heard(last.ticks))
    none_is_made_up(last.slot - before.size)
    all_are_heard(last.ticks)
  }
}

proof fn bits_count_ticks(words: [u32], row: [Nanos?], end: Int) {
  require bits_match(words, row), 0 <= end <= row.size
  decreases end
  claim bits.count(words, end) == ticks_in(row[..end]).size

  if end > 0 { bits_count_ticks(words, row, end - 1) }
}

proof fn tick_by_number(words: [u32], row: [Nanos?], slot: Int, number: Int) {
  require bits_match(words, row), number < ticks_in(row).size
  require slot >= 0, bits.has(words, slot), bits.count(words, slot) == number
  claim slot < row.size and row[slot] == ticks_in(row)[number]

  bits_count_ticks(words, row, row.size)
  if slot >= row.size {} else { ticks_join(row[..slot + 1], row[slot + 1..]) }
}

pub proof fn row_rises(row: [Nanos?], early: Int, late: Int) {
  require times.is_rising(ticks_in(row)), 0 <= early < late < row.size
  claim if row[early] is some(a) and row[late] is some(b) { a < b }

  if row[early] is some(a) and row[late] is some(b) { tick_in_row(row, late) }
}

proof fn tick_in_row(row: [Nanos?], slot: Int) {
  require 0 <= slot < row.size
  claim if row[slot] is some(tick) { ticks_in(row).get(ticks_in(row[..slot]).size) == tick }
}
