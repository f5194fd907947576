// Holds a tick's time for each of a row of beats, apart from those whose ticks were missed.
import ./times { Nanos }

// Ticks with none missed among them, and the slot of the first.
pub data Span { slot: Size, ticks: [Nanos] }

// Vector code may read this many words past the last slot's.
const spare_words = 17

pub type Slots {
  pub readonly size: Size,
  pub readonly filled: List<u32>,   // a bit for each slot, which is set if it has a tick
  pub readonly times: List<Nanos>,  // An empty slot's time means nothing.
}

// The spans are in order, and the first begins at slot 0.
pub fn Slots.of(spans: [Span]) -> Slots {
  last = spans[spans.size - 1]
  size = last.slot + last.ticks.size
  var filled = List.filled(size / 32 + spare_words, u32(0)), times = List<Nanos>()
  times.reserve_exact(size)
  for span in spans {
    set_bits(edit filled, span.slot, span.slot + span.ticks.size)
    times.grow_to(span.slot, 0)
    times.extend(span.ticks)
  }

  Slots { size, filled, times }
}

// No bit after `start` is set yet.
fn set_bits(edit words: [u32], start: Size, end: Size) {
  words[start / 32] |= u32.max_value() <<% (start % 32)
  words[start / 32 + 1..end / 32 + 1].fill(u32.max_value())
  words[end / 32] &= ~(u32.max_value() <<% (end % 32))
}

pub fn Slots.is_filled(self, slot: Size) -> Bool { @filled[slot / 32] >> (slot % 32) & 1 != 0 }

pub fn Slots.ticks(self) -> List<Nanos> {
  var ticks = List<Nanos>()
  ticks.reserve_exact(@size)
  for slot, time in @times {
    if @is_filled(slot) { ticks.push(time) }
  }

  ticks
}

// Returns the time of the tick that has so many before it.
pub fn Slots.tick(self, number: Size) -> Nanos {
  var word: Size = 0, left = number
  while @filled[word].count_ones() <= left {
    left -= @filled[word].count_ones()
    word += 1
  }

  var bits = @filled[word]
  for _ in 0..left { bits &= bits - 1 }
  @times[32 * word + bits.trailing_zeros()]
}
