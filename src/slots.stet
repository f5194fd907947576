// Holds a tick's time for each of a row of beats, apart from those whose ticks were missed.
import ./packed { Packed }
import ./times { Nanos, Zeros }

// Ticks with none missed among them, and the slot of the first.
pub data Span { slot: Size, ticks: [Nanos] }

// Vector code may read this many words past the last slot's.
const spare_words = 17

pub type Slots {
  pub readonly size: Size,
  pub readonly zeros: Zeros,       // Every tick ends in at least so many.
  pub readonly filled: List<u32>,  // a bit for each slot, which is set if it has a tick
  pub readonly times: Times,
}

// An empty slot's time means nothing. The Box keeps a log of many short runs smaller.
pub type Times = packed(Box<Packed>) | whole(List<Int>)

// The spans are in order, and the first begins at slot 0.
pub fn Slots.of(spans: [Span], zeros: Zeros) -> Slots {
  last = spans[spans.size - 1]
  size = last.slot + last.ticks.size
  var filled = List.filled(size / 32 + spare_words, u32(0))
  for span in spans {
    set_bits(edit filled, span.slot, span.slot + span.ticks.size)
  }

  if Packed.of(spans, size, zeros) is some(small) {
    return Slots { size, zeros, filled, times: :packed(Box.of(small)) }
  }

  var whole = List<Int>()
  whole.reserve_exact(size)
  for span in spans {
    whole.grow_to(span.slot, 0)
    for tick in span.ticks { whole.push(tick) }
  }

  Slots { size, zeros, filled, times: :whole(whole) }
}

// No bit after `start` is set yet.
fn set_bits(edit words: [u32], start: Size, end: Size) {
  words[start / 32] |= u32.max_value() <<% (start % 32)
  words[start / 32 + 1..end / 32 + 1].fill(u32.max_value())
  words[end / 32] &= ~(u32.max_value() <<% (end % 32))
}

pub fn Slots.is_filled(self, slot: Size) -> Bool { @filled[slot / 32] >> (slot % 32) & 1 != 0 }

pub fn Slots.copy_times(self, slot: Size, edit out: [Int]) {
  match @times {
    :whole(all) => out.copy_from(all[slot..slot + out.size])
    :packed(small) => small.unpack(slot, edit out)
  }
}

pub fn Slots.ticks(self) -> List<Nanos> {
  var ticks = List<Nanos>()
  ticks.reserve_exact(@size)
  var room = [0; 256]
  for start in 0..@size by room.size {
    edit part = room.first_items(@size - start)
    @copy_times(start, edit part)
    for i, time in part {
      if @is_filled(start + i) { ticks.push(time) }
    }
  }

  ticks
}

// Returns the time of the tick that has so many before it.
pub fn Slots.tick(self, number: Size) -> Nanos {
  var word: Size = 0, left = number
  while @filled[word].count_ones() <= left {
    left -= @filled[word].count_ones()
    word += 1
  }

  var bits = @filled[word]
  for _ in 0..left { bits &= bits - 1 }
  var found = [0]
  @copy_times(32 * word + bits.trailing_zeros(), edit found)
  found[0]
}
