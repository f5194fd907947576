import ./logs
import ./spans { Span, Spans }

// The ticks are in milliseconds.
fn listed(ticks: [Int], limits: Limits = Limits {}) -> Text {
  text(find(Timing.of(logs.of(ticks.map(tick => tick * 1_000_000)), limits), limits))
}

fn each_second(first: Int, count: Size) -> List<Int> {
  List.filled_by(count, i => first + 1000 * i)
}

test "a steady clock has no upsets, though ticks were missed" {
  expect listed(each_second(0, 21) + each_second(50_000, 9)) == "# no stops or jolts\n"
}

test "a stop gets the first reason that applies" {
  (count, next, line) = each(
    (2, 22_500, "1 to 22.5, too long"),
    (2, 22_499, "1 to 22.499, off the beat"),
    (2, 22_251, "1 to 22.251, off the beat"),
    (2, 22_250, "1 to 22.25, no rate"),
    (3, 21_100, "2 to 21.1, no rate"),
    (3, 22_100, "2 to 22.1, slipped"),
  )
  expect listed(each_second(0, count) + each_second(next, 9), Limits { max_missed: 20 })
    == "# stop from {line}\n"
}

test "so does a stop before the second tick after a span" {
  limits = Limits { left_out: Spans.of([Span { from: 3_000_000_000, to: 3_000_000_000 }]) }
  expect listed(each_second(0, 3) + each_second(4000, 9), limits) == "# stop from 4 to 5, no rate\n"
}

test "a stop may last as long as a log can" {
  expect listed([0, 1, 2, 3, 9_000_000_000_000]) == "# stop from 0.003 to 9000000000, too long\n"
}

// A misread tick jolts itself, and the ticks two and four beats later.
test "a jolted tick joins a jolt that's at most 10 beats before it" {
  (second, expected) = each(
    (24, "6 28 jolt, 0.05 s late\n"),
    (25, "6 14 jolt, 0.05 s late\n21 29 jolt, 0.02 s early\n"),
  )
  var ticks = each_second(0, 40)
  ticks[10] += 50
  ticks[second] -= 20
  if each(false, true) { ticks.remove_range(16, 19) }  // Missed ticks are beats too.
  expect listed(ticks) == expected
}

test "but not across a stop" {
  expect listed([0, 1000, 2000, 3000, 4020, 5500, 6500, 7500, 8500, 9480]) == """
    0 4.02 jolt, 0.02 s late
    # stop from 4.02 to 5.5, off the beat
    5.5 9.48 jolt, 0.02 s early

    """
}

// The last tick's A is 6, and its B is 0, so its slip has a third of a millisecond in it.
test "a slip is compared exactly, and its size is rounded up" {
  ticks = [0, 1000, 3000, 5000, 6001, 7000, each(8011, 7992)]
  (micros, side) = if ticks[6] > 8000 { (9667, "late") } else { (9334, "early") }
  log = ticks + each_second(20_500, 9)
  expect not listed(log, Limits { max_slip: 1us * micros }).contains("jolt")
  expect listed(log, Limits { max_slip: 1us * (micros - 1) }).contains("0.00{micros} s {side}\n")
}
