import ./logs

fn errors_of(ticks: [Int], max_missed: MaxMissed = 2) -> Text {
  "{Timing.of(logs.of(ticks), max_missed).stretches}"
}

test "an error is how late a tick is" {
  expect errors_of([500, 603, 698, 800]) == "[[0, 3, -2, 0]]"
}

test "a missed tick keeps its place, and isn't made up" {
  ticks = [0, 100, 200, 505, 605]
  expect errors_of(ticks) == "[[0, 0, 0, NaN, NaN, 5, 5]]"
  expect Timing.of(logs.of(ticks), 2).missed == 2
}

test "a gap that's too long to count starts a new stretch" {
  expect errors_of([0, 101, 200, 605, 705]) == "[[0, 1, 0], [0, 0]]"
}

test "so does a clock that's restarted off the beat" {
  expect errors_of([0, 100, 200, 450, 550]) == "[[0, 0, 0], [0, 0]]"
}

test "a stray tick is refused" {
  expect errors_of([0, 100, 200, 300, 302, 402]) fails :stray_tick(302, 2, 100)
}

test "a log needs three ticks" {
  expect errors_of([0, 100][..each(0..3)]) fails :too_few_ticks
}
