import ./logs

// The ticks are in milliseconds.
fn listed(ticks: [Int], limits: Limits = Limits {}) -> Text {
  text(find(Timing.of(logs.of(ticks.map(tick => tick * 1_000_000)), limits), limits))
}

fn each_second(first: Int, count: Size) -> List<Int> {
  List.filled_by(count, i => first + 1000 * i)
}

test "a steady clock has no upsets, though ticks were missed" {
  expect listed(each_second(0, 21) + each_second(50_000, 9)) == "# no stops or jolts\n"
}

test "a stop gets the first reason that applies" {
  (count, next, line) = each(
    (2, 22_500, "1 to 22.5, too long"),
    (2, 22_499, "1 to 22.499, off the beat"),
    (2, 22_251, "1 to 22.251, off the beat"),
    (2, 22_250, "1 to 22.25, no rate"),
    (3, 21_100, "2 to 21.1, no rate"),
    (3, 22_100, "2 to 22.1, slipped"),
  )
  expect listed(each_second(0, count) + each_second(next, 9), Limits { max_missed: 20 })
    == "# stop from {line}\n"
}

test "a stop may last as long as a log can" {
  expect listed([0, 1, 2, 3, 9_000_000_000_000]) == "# stop from 0.003 to 9000000000, too long\n"
}
