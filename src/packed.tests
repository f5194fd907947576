import random

// The ticks of a clock that's late by up to `jitter` units.
fn ticks_with(zeros: Zeros, jitter: Int, start: u32, seed: Int) -> List<Nanos> {
  var rng = random.new(seed)
  unit = Int(times.unit(zeros))
  List.filled_by(200, i => {
    due = Int(start) * times.second + i * 3_000_000_017 * max(unit / 100, 1) / 7
    (due / unit + rng.below(jitter)) * unit
  })
}

fn packed_of(ticks: [Nanos], zeros: Zeros) -> Packed? {
  Packed.of(
    [Spell { slot: 0, ticks: ticks[..70] }, Spell { slot: 75, ticks: ticks[75..] }],
    200,
    zeros,
  )
}

test "a steady clock's times take two or three bytes, and come back whole" (
  zeros: Zeros,
  start: u32,
  seed: Int,
) {
  (jitter, has_low) = each((50, zeros == 0), (500_000, true))
  ticks = ticks_with(zeros, jitter, start, seed)
  packed = packed_of(ticks, zeros) else panic("they weren't packed")
  expect packed.format == Format { zeros, has_low }

  var found = [0; 200]
  packed.unpack(0, edit found[..99])
  packed.unpack(99, edit found[99..])
  for i, tick in ticks {
    if 70 <= i < 75 { continue }
    expect found[i] == tick
    expect 0 <= tick - packed.line(i) <= packed.spread
  }
}

test "a rough clock's times aren't packed" {
  expect packed_of(ticks_with(0, 5_000_000, 0, 1), 0) is none
}
