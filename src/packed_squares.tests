import ./slots { Spell }
import ./times { Nanos }

// A clock that starts so late and has such a beat, with 40 us between its tick and its tock.
fn packed_clock(start: Int, beat: Int, zeros: times.Zeros) -> Packed {
  ticks: List<Nanos> = List.filled_by(129, i => start + i * beat + i % 2 * 40_000)
  Packed.of([Spell { slot: 0, ticks }], ticks.size, zeros) else panic("they weren't packed")
}

fn sum_of(early: Packed, middle: Packed, late: Packed) -> i128? {
  (a, b, c) =
    (Part { times: early, slot: 0 }, Part { times: middle, slot: 1 }, Part { times: late, slot: 0 })
  (try sum(a, b, c, 100, [u32.max_value(), 0, 0, 0b1001], 34)) * middle.format.unit().pow(2)
}

const second = 1_000_000_000

test "small and large differences are both summed as they're packed" {
  zeros_at_end = each(0, 3)
  offset = each(0, 50_000, -3 * second)
  early = packed_clock(0, second, zeros_at_end)
  middle = packed_clock(999 * second, second, zeros_at_end)
  late = packed_clock(2000 * second + offset, second, zeros_at_end)
  (more, less) = (i128(offset + 80_000), i128(offset - 80_000))
  expect sum_of(early, middle, late) == 17 * (more * more + less * less)
}

test "times that are packed differently, or whose rates are far apart, are left to other code" {
  early = packed_clock(0, second, 0)
  middle = packed_clock(999 * second, second, 0)
  expect sum_of(early, middle, packed_clock(2000 * second, second, 3)) is none
  expect sum_of(early, middle, packed_clock(2000 * second, second + 100_000, 0)) is none
}
