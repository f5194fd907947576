// Logs and expected answers, for the tests in this folder and in main.tests.
import server/scenarios { CommandResult }

pub const small_log = "0\n1.001\n2\n3.001\n4\n5.001\n6\n"

// So many ticks a second apart, which all have the same fraction.
pub fn ticks_from(first: Int, count: Size, fraction: Str = "") -> Text {
  List.filled_by(count, i => "{first + i}{fraction}\n").join("")
}

// One tick is misread, and later the clock is knocked forward.
pub fn upset_log() -> Text {
  ticks_from(0, 10) + "10.2\n" + ticks_from(11, 19) + ticks_from(29, 16, ".9")
}

const first_intervals_in_seconds = [1, 2, 4, 6, 10, 14, 20, 30, 60, 120, 180, 300, 600]

fn interval_of(row: Size) -> Text {
  seconds = first_intervals_in_seconds[row]
  if seconds < 60 { "{seconds} s" } else { "{seconds / 60} min" }
}

// The report on a perfect clock that ticks every second. It has a row for each count of samples.
pub fn steady_report(summary: [Str], samples: [Int]) -> CommandResult {
  var stdout = "{summary.join("\n")}\n\ninterval  ticks  samples  deviation     s/day\n"
  for row, count in samples {
    stdout.add(interval_of(row).pad_start(8))
    stdout.add("{first_intervals_in_seconds[row]}".pad_start(7))
    stdout.add("{count}".pad_start(9))
    stdout.add("  0.000e+00  0.000000\n")
  }

  stdout.add("\nThe log has too few ticks for intervals of {interval_of(samples.size)} or more.\n")
  CommandResult { stdout }
}

pub const one_stop = "Lost count of the ticks at 1 gap, which no sample crosses."

pub fn refusal(exit_code: u8, message: Str) -> CommandResult {
  CommandResult { exit_code, stderr: "pendulum: {message}\n" }
}

pub fn not_a_time(line: Int) -> CommandResult {
  refusal(1, "line {line}: expected a time in seconds, such as 12.345, from 0 to 9000000000")
}

pub fn not_later(line: Int) -> CommandResult {
  refusal(1, "line {line}: this tick isn't later than the one before it")
}

pub fn too_few_ticks() -> CommandResult {
  refusal(1, "a log needs at least three ticks, each on a line with an ending")
}

pub fn stray_tick(at: Str, gap: Str, beat: Str) -> CommandResult {
  refusal(
    1,
    "the tick at {at} comes only {gap} s after the one before it, where the usual gap is {beat} s",
  )
}

pub fn missing_file(name: Str) -> CommandResult { refusal(2, "\"{name}\": no such file or folder") }
