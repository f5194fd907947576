// Holds a tick's time for each of a row of beats, apart from those whose ticks were missed.
part proofs/slots

import ./packed { Packed }
import ./times { Nanos, Zeros }

// Ticks with none missed among them, and the slot of the first.
pub data Span { slot: Size, ticks: [Nanos] }

pub spec fn Span.end(self) -> Int { @slot + @ticks.size }

// The first begins at slot 0, and none is empty.
pub spec fn are_in_order(spans: [Span]) -> Bool {
  every i, span in spans {
    span.ticks.size > 0 and if i == 0 { span.slot == 0 } else { spans[i - 1].end() <= span.slot }
  }
}

// For claims, a row of beats has each one's tick, or none if that was missed.
pub spec fn missed(count: Int) -> List<Nanos?> {
  claim result.size == max(count, 0) and every beat in result { beat is none }

  if count <= 0 { [] } else { missed(count - 1) + [none] }
}

pub spec fn heard(ticks: [Nanos]) -> List<Nanos?> {
  claim result.size == ticks.size and every i, tick in ticks { result[i] == tick }

  ticks.map(tick => some(tick))
}

pub spec fn row_of(spans: [Span]) -> List<Nanos?> {
  claim if are_in_order(spans) {
    result.size == if spans.last() is some(last) { last.end() } else { 0 }
  }

  last = spans.last() else return []
  before = row_of(spans[..spans.size - 1])
  before + missed(last.slot - before.size) + heard(last.ticks)
}

// These are the times of the row's ticks from a slot on, with anything at all for a missed one.
pub spec fn has_times(found: [Int], row: [Nanos?], slot: Int) -> Bool {
  every i, time in found {
    if 0 <= slot + i < row.size and row[slot + i] is some(tick) { time == tick }
  }
}

pub spec fn can_keep(spans: [Span], zeros: Zeros) -> Bool {
  spans.size > 0
    and are_in_order(spans)
    and every span in spans { times.all_end_in_zeros(span.ticks, zeros) }
}

// Vector code may read this many words past the last slot's.
const spare_words = 17

pub type Slots {
  pub readonly size: Size,
  pub readonly zeros: Zeros,       // Every tick ends in at least so many.
  pub readonly filled: List<u32>,  // a bit for each slot, which is set if it has a tick
  pub readonly times: Times,
}

// An empty slot's time means nothing. The Box keeps a log of many short runs smaller.
pub type Times = packed(Box<Packed>) | whole(List<Int>)

pub fn Slots.of(spans: [Span], zeros: Zeros) -> Slots {
  proved require can_keep(spans, zeros)

  last = spans[spans.size - 1]
  size = last.slot + last.ticks.size
  var filled = List.filled(size / 32 + spare_words, u32(0))
  for span in spans {
    set_bits(edit filled, span.slot, span.slot + span.ticks.size)
  }

  if Packed.of(spans, size, zeros) is some(small) {
    return Slots { size, zeros, filled, times: :packed(Box.of(small)) }
  }

  var whole = List<Int>()
  whole.reserve_exact(size)
  for span in spans {
    whole.grow_to(span.slot, 0)
    for tick in span.ticks { whole.push(tick) }
  }

  Slots { size, zeros, filled, times: :whole(whole) }
}

// No bit after `start` is set yet.
fn set_bits(edit words: [u32], start: Size, end: Size) {
  words[start / 32] |= u32.max_value() <<% (start % 32)
  words[start / 32 + 1..end / 32 + 1].fill(u32.max_value())
  words[end / 32] &= ~(u32.max_value() <<% (end % 32))
}

pub fn Slots.is_filled(self, slot: Size) -> Bool { @filled[slot / 32] >> (slot % 32) & 1 != 0 }

pub fn Slots.copy_times(self, slot: Size, edit out: [Int]) {
  match @times {
    :whole(all) => out.copy_from(all[slot..slot + out.size])
    :packed(small) => small.unpack(slot, edit out)
  }
}

pub fn Slots.ticks(self) -> List<Nanos> {
  var ticks = List<Nanos>()
  ticks.reserve_exact(@size)
  var room = [0; 256]
  for start in 0..@size by room.size {
    edit part = room.first_items(@size - start)
    @copy_times(start, edit part)
    for i, time in part {
      if @is_filled(start + i) { ticks.push(time) }
    }
  }

  ticks
}

// Returns the time of the tick that has so many before it.
pub fn Slots.tick(self, number: Size) -> Nanos {
  var word: Size = 0, left = number
  while @filled[word].count_ones() <= left {
    left -= @filled[word].count_ones()
    word += 1
  }

  var bits = @filled[word]
  for _ in 0..left { bits &= bits - 1 }
  var found = [0]
  @copy_times(32 * word + bits.trailing_zeros(), edit found)
  found[0]
}
