// These tests run the real main on a simulated machine.
import random
import server/scenarios { CommandResult, run_command, start_command }

const small_log = "0\n1.001\n2\n3.001\n4\n5.001\n6\n"

fn with_tool(scene: fn()) {
  scenarios.run(main, autostart: false, files: [("small.log", small_log)], scene)
}

fn refusal(exit_code: u8, message: Str) -> CommandResult {
  CommandResult { exit_code, stderr: "pendulum: {message}\n" }
}

fn not_a_time(line: Int) -> CommandResult {
  refusal(1, "line {line}: expected a time in seconds, such as 12.345, from 0 to 9000000000")
}

fn not_later(line: Int) -> CommandResult {
  refusal(1, "line {line}: this tick isn't later than the one before it")
}

fn too_few_ticks() -> CommandResult {
  refusal(1, "a log needs at least three ticks, each on a line with an ending")
}

fn stray_tick(at: Str, gap: Str, beat: Str) -> CommandResult {
  refusal(
    1,
    "the tick at {at} comes only {gap} s after the one before it, where the usual gap is {beat} s",
  )
}

fn missing_file(name: Str) -> CommandResult { refusal(2, "\"{name}\": no such file or folder") }

test "a log is read from a file or from standard input" with scenarios {
  // Each second difference at one tick is 2 ms, and 0.002 / sqrt(2) is 1.414e-03.
  stdout = """
    7 ticks over 6 s, one every 1 s.

    interval  ticks  samples  deviation       s/day  1e-03 log scale  1e-02
         1 s      1        5  1.414e-03  122.188052  ███▎
         2 s      2        3  0.000e+00    0.000000

    The log has too few ticks for intervals of 4 s or more.

    """
  with_tool(() => {
    expect run_command("report small.log") == CommandResult { stdout }
    expect run_command(each("report", "report -"), input: small_log) == CommandResult { stdout }
  })
}

test "the report says what it left out" with scenarios {
  stdout = """
    13 ticks over 1.68 min, one every 1 s.
    Skipped 6 missed ticks.
    Lost count of the ticks at 1 gap, which no sample crosses.
    Left out the last line, which has no line ending.

    interval  ticks  samples  deviation     s/day
         1 s      1        3  0.000e+00  0.000000
         2 s      2  too few          -         -
         4 s      4        4  0.000e+00  0.000000

    The log has too few ticks for intervals of 6 s or more.

    """
  input = "0\n1\n4\n5\n8\n9\n12\n13\n97\n98\n99\n100\n101\n10"
  with_tool(() => {
    expect run_command("report --max-missed 5", input: input) == CommandResult { stdout }
  })
}

// So many ticks a second apart, which all have the same fraction.
fn ticks_from(first: Int, count: Size, fraction: Str = "") -> Text {
  List.filled_by(count, i => "{first + i}{fraction}\n").join("")
}

const first_intervals_in_seconds = [1, 2, 4, 6, 10, 14, 20, 30, 60, 120, 180, 300, 600]

fn interval_of(row: Size) -> Text {
  seconds = first_intervals_in_seconds[row]
  if seconds < 60 { "{seconds} s" } else { "{seconds / 60} min" }
}

// The report on a perfect clock that ticks every second. It has a row for each count of samples.
fn steady_report(summary: [Str], samples: [Int]) -> CommandResult {
  var stdout = "{summary.join("\n")}\n\ninterval  ticks  samples  deviation     s/day\n"
  for row, count in samples {
    stdout.add(interval_of(row).pad_start(8))
    stdout.add("{first_intervals_in_seconds[row]}".pad_start(7))
    stdout.add("{count}".pad_start(9))
    stdout.add("  0.000e+00  0.000000\n")
  }

  stdout.add("\nThe log has too few ticks for intervals of {interval_of(samples.size)} or more.\n")
  CommandResult { stdout }
}

const one_stop = "Lost count of the ticks at 1 gap, which no sample crosses."

test "a short stop that ends near the beat isn't taken for missed ticks" with scenarios {
  input = ticks_from(0, 12) + ticks_from(42, 12, ".1")
  with_tool(() => {
    expect run_command(
      each("report", "report --max-slip 99999us", "report --max-slip 0"),
      input: input,
    ) == steady_report(["24 ticks over 53.1 s, one every 1 s.", one_stop], [20, 16, 8])
  })
}

test "a short stop that slips no more than --max-slip is taken for missed ticks" with scenarios {
  input = ticks_from(0, 12) + ticks_from(42, 12, ".1")
  with_tool(() => {
    expect run_command("report --max-slip {each("100ms", "300000000h")}", input: input)
      == steady_report(
        ["24 ticks over 53.1 s, one every 1 s.", "Skipped 30 missed ticks."],
        [20, 16, 8],
      )
  })
}

test "a gap of 11 missed ticks may slip 10 ms by default" with scenarios {
  with_tool(() => {
    expect run_command("report", input: ticks_from(0, 14) + ticks_from(25, 6, ".01"))
      == steady_report(
        ["20 ticks over 30.01 s, one every 1 s.", "Skipped 11 missed ticks."],
        [16, 12, 6],
      )
  })
}

test "a gap of 11 missed ticks may not slip more than 10 ms, though a gap of 10 may"
    with scenarios {
  input = ticks_from(0, 14) + ticks_from(24, 6, ".989999999") + ticks_from(41, 6, ".089999999")
  with_tool(() => {
    expect run_command("report", input: input) == steady_report(
      ["26 ticks over 46.09 s, one every 1 s.", "Skipped 10 missed ticks.", one_stop],
      [20, 14, 6],
    )
  })
}

test "being out of beat isn't a slip" with scenarios {
  stdout = """
    24 ticks over 35.05 s, one every 1 s.
    Skipped 12 missed ticks.

    interval  ticks  samples  deviation        s/day  1e-02 log scale  1e-01
         1 s      1       20  7.071e-02  6109.402589  ██████████████████▊
         2 s      2       16  0.000e+00     0.000000
         4 s      4        9  0.000e+00     0.000000

    The log has too few ticks for intervals of 6 s or more.

    """
  numbers = List.filled_by(36, i => i).filter(i => not 17 <= i < 29)
  input = numbers.map(i => "{i}.0{i % 2 * 5}\n").join("")
  with_tool(() => {
    expect run_command("report", input: input) == CommandResult { stdout }
  })
}

test "--max-slip and --debounce each have to be a time, from zero up" with scenarios {
  command = "{each("report", "upsets")}{each(" small.log", "")}"
  (option, value) = (each("--max-slip", "--debounce"), each(" soon", "=-1us", " 5", "=", ""))
  with_tool(() => {
    result = run_command("{command} {option}{value}", input: small_log)
    expect result.exit_code == 2 and result.stdout.is_empty() and result.stderr.contains(option)
  })
}

test "a log that can't be used gets no report" with scenarios {
  with_tool(() => {
    expect run_command("report", input: "1\n2\ntick\n4\n") == not_a_time(3)
    expect run_command("report", input: "1\n3\n2\n4\n") == not_later(3)
    expect run_command("report", input: "1\n2\n3\n4\n4.02\n5.02\n")
      == stray_tick(at: "4.02", gap: "0.02", beat: "1")
    expect run_command("report", input: each("", "1\n2\n", "1\n2\n3")) == too_few_ticks()
  })
}

test "a log may begin with a byte-order mark" with scenarios {
  expected = steady_report(["6 ticks over 5 s, one every 1 s."], [4, 2])
  with_tool(() => {
    scenarios.write_file("ticks.log", "\u{feff}# hall clock\r\n0\r\n1\r\n2\r\n3\r\n4\r\n5\r\n")
    expect run_command("report ticks.log") == expected
    expect run_command("report", input: "\u{feff}0\n1\n\u{feff}2\n3\n") == not_a_time(3)
  })
}

test "an invented log can be reported on" with scenarios {
  with_tool(() => {
    log = run_command("invent --ticks 100 --beat 750ms --jitter 0s --gain 0 --drift 0").stdout
    expect log.starts_with("0.750000000\n1.500000000\n")
    expect run_command("report", input: log).stdout
      .starts_with("100 ticks over 1.24 min, one every 0.75 s.\n")
  })
}

test "a clock that's out of beat shows it only at one tick" with scenarios {
  input = List.filled_by(1000, i => "{(0.7 * F64(i) + 0.01 * F64(i % 2)).to_fixed(2)}\n").join("")
  with_tool(() => {
    report = run_command("report", input: input).stdout
    expect report.count("2.020e-02") == 1 and report.count("0.000e+00") == 10
  })
}

test "a clock that's out of beat gets its real beat, though its logger pauses regularly"
    with scenarios {
  stdout = """
    40 ticks over 1.65 min, one every 1 s.
    Skipped 60 missed ticks.

    interval  ticks  samples  deviation        s/day  1e-02 log scale  1e-01
         1 s      1       32  2.828e-02  2443.761036  █████████▉
         2 s      2       24  0.000e+00     0.000000
         4 s      4        8  0.000e+00     0.000000

    The log has too few ticks for intervals of 6 s or more.

    """
  numbers = List.filled_by(100, i => i).filter(i => i % 30 < 10)
  input = numbers.map(i => "{i}.0{i % 2 * 2}\n").join("")
  with_tool(() => {
    expect run_command("report", input: input) == CommandResult { stdout }
  })
}

test "a long pause isn't a stop, even in a short log that's far out of beat" with scenarios {
  numbers = List.filled_by(50, i => i).filter(i => i % 40 < 10)
  input = numbers.map(i => "{i}.{i % 2 * 2}\n").join("")
  with_tool(() => {
    expect run_command("upsets", input: input) == CommandResult { stdout: "# no stops or jolts\n" }
  })
}

test "one brief stop doesn't change the beat, though 40% of the ticks were missed" with scenarios {
  expected = steady_report(
    ["2,108 ticks over 1 h, one every 1 s.", "Skipped 1,491 missed ticks.", one_stop],
    [735, 712, 729, 685, 690, 741, 712, 703, 679, 672, 588, 474],
  )
  with_tool(() => {
    log = run_command("invent --ticks 3600 --miss 0.4 --seed 98 --jitter 0s --gain 0 --drift 0")
    (before, after) = (log.stdout.lines()[..1000], log.stdout.lines()[1000..])
    input = "{before.join("\n")}\n{after.join("\n").replace(".0", ".5")}\n"
    expect run_command("report", input: input) == expected
  })
}

test "an impossible clock gets no log" with scenarios {
  with_tool(() => {
    result = run_command("invent --jitter 1s")
    expect result.exit_code == 2 and result.stdout.is_empty()
    expect result.stderr.contains("--jitter has to be")
  })
}

test "a wrong command line or a missing log exits with 2, and --help shows the usage"
    with scenarios {
  with_tool(() => {
    expect run_command("report x") == missing_file("x")
    expect run_command(each("", "report a b", "report --max-missed -1")).exit_code == 2
    expect run_command("--help").stdout.contains("usage")
  })
}

test "a damaged log gets a report or a reason, and never both" (position: u8, byte: u8)
    with scenarios {
  var input = copy small_log.bytes
  input[Int(position) % input.size] = byte
  with_tool(() => {
    result = run_command("report", input: input)
    expect result.exit_code == Int(result.stdout.is_empty())
    expect result.stdout.is_empty() != result.stderr.is_empty()
  })
}

test "a reader that goes away ends the tool with 141" with scenarios {
  with_tool(() => {
    process = start_command(each("report small.log", "upsets small.log", "invent --ticks 100"))
    process.close_output()
    expect process.wait_for_exit(1m) == 141
  })
}

// One tick is misread, and later the clock is knocked forward.
fn upset_log() -> Text {
  ticks_from(0, 10) + "10.2\n" + ticks_from(11, 19) + ticks_from(29, 16, ".9")
}

test "a bad reading that's left out costs a few samples, and a knock is a stop" with scenarios {
  expected = steady_report(
    [
      "37 ticks over 44.9 s, one every 1 s.",
      "Left out 9 ticks on request, as if missed.",
      "Skipped 1 missed tick.",
      one_stop,
    ],
    [31, 27, 19, 12],
  )
  file = "# my notes\n26 32.9 jolt, 0.1 s early\n\n10.2\t10.2 a moth\n27 28\n900 901"
  with_tool(() => {
    scenarios.write_file("ticks.log", upset_log())
    scenarios.write_file("spans.txt", file)
    expect run_command("report --leave-out spans.txt ticks.log") == expected
  })
}

test "a bounce can be left out, and a span with no tick can be a stop" with scenarios {
  stdout = """
    20 ticks over 19.05 s, one every 1.002777778 s.
    Left out 1 tick on request, as if missed.
    Lost count of the ticks at 1 gap, which no sample crosses.

    interval  ticks  samples  deviation     s/day
         1 s      1       16  0.000e+00  0.000000
      2.01 s      2       12  0.000e+00  0.000000
      4.01 s      4        4  0.000e+00  0.000000

    The log has too few ticks for intervals of 6.02 s or more.

    """
  input = ticks_from(0, 7) + "6.02\n" + ticks_from(7, 5) + ticks_from(12, 8, ".05")
  with_tool(() => {
    scenarios.write_file("diary.txt", "11.5 11.5 wound it\n6.01 6.03 bounce\n")
    expect run_command("report --leave-out diary.txt", input: input) == CommandResult { stdout }
  })
}

test "the report counts the ticks that were left out, even if there are none" with scenarios {
  (file, count) = each(("", "0 ticks"), ("5000 6000", "0 ticks"), ("0 1199", "1,200 ticks"))
  with_tool(() => {
    scenarios.write_file("spans.txt", file)
    result = run_command("report --leave-out spans.txt", input: ticks_from(0, 1203))
    expect result.stdout.lines()[1] == "Left out {count} on request, as if missed."
  })
}

test "a bad or missing file of spans is named, whichever it is, and outranks a damaged log"
    with scenarios {
  count = each(1..=3)
  bad = each(0..count)
  (text, line) = each(("9 8\n", 1), ("1 2\n5 4\n", 2), ("# my notes\n1 2\n9 8 backwards\n", 3))
  command = "{each("report", "upsets")} {leave_out_files(count)}"
  input = each(upset_log(), "oops\n0\n1\n2\n")
  with_tool(() => {
    for i in 0..count {
      if i != bad { scenarios.write_file("{i}.txt", "1 2\n3 4\n") }
    }

    expect run_command(command, input: input) == missing_file("{bad}.txt")
    scenarios.write_file("{bad}.txt", text)
    expect run_command(command, input: input)
      == refusal(2, "\"{bad}.txt\": line {line}: the first time is later than the second")
  })
}

test "the spans of two files are both left out, and a tick in both counts once" with scenarios {
  expected = steady_report(
    [
      "36 ticks over 44.1 s, one every 1 s.",
      "Left out 9 ticks on request, as if missed.",
      "Skipped 1 missed tick.",
      one_stop,
    ],
    [30, 26, 18, 12],
  )
  log = ticks_from(0, 10) + "10.2\n" + ticks_from(11, 19) + ticks_from(30, 15, ".1")
  with_tool(() => {
    scenarios.write_file("ticks.log", log)
    scenarios.write_file("upsets.txt", "26 33.1 jolt, 0.1 s late\n")
    scenarios.write_file("diary.txt", "# diary\n9.5 10.5 a moth\n32 33.5 wound it\n")
    expect run_command("report --leave-out upsets.txt --leave-out diary.txt ticks.log") == expected
  })
}

// The options for 0.txt, 1.txt and so on.
fn leave_out_files(count: Size) -> Text {
  List.filled_by(count, i => "--leave-out {i}.txt").join(" ")
}

// Each file begins with a byte-order mark, and its last line has no ending.
test "spans work as if they were in one file, however they're shared out" (
  given: List<(u8, u8, u8)>,
) with scenarios {
  var files: List<Text> = List.filled(3, "\u{feff}# notes")
  for (file, start, length) in given.first_items(6) {
    files[file % 3].add("\n{start % 45} {start % 45 + length % 4}.5")
  }

  command = each("report", "upsets")
  with_tool(() => {
    for i, file in files { scenarios.write_file("{i}.txt", file) }
    scenarios.write_file("all.txt", files.join("\n").replace("\u{feff}", ""))
    expect run_command("{command} {leave_out_files(3)}", input: upset_log())
      == run_command("{command} --leave-out all.txt", input: upset_log())
  })
}

test "a span excuses no bad line, and three ticks have to be left" with scenarios {
  command = "{each("report", "upsets")} --leave-out spans.txt"
  with_tool(() => {
    scenarios.write_file("spans.txt", "2.5 4.5\n")
    expect run_command(command, input: "0\n1\n2\n3\n3\n4\n5\n6\n7\n") == not_later(5)
    expect run_command(command, input: "0\n1\n2\n3\nmoth\n4\n5\n") == not_a_time(5)
    expect run_command(command, input: each("2\n3\n4\n5\n", "3\n3.5\n4\n")) == too_few_ticks()
  })
}

test "with its jolts left out, a log has a stop only where the clock was moved" with scenarios {
  with_tool(() => {
    scenarios.write_file("upsets.txt", "6 14 jolt, 0.2 s late\n26 32.9 jolt, 0.1 s early\n")
    expect run_command("upsets --leave-out upsets.txt", input: upset_log())
      == CommandResult { stdout: "# stop from 25 to 33.9, slipped\n" }
  })
}

// The clock goes 40 ms out of beat at its 12th tick.
fn log_with_late_tocks() -> Text {
  List.filled_by(61, i => if i >= 12 and i % 2 == 0 { "{i}.04\n" } else { "{i}\n" }).join("")
}

test "a knock that moves only the tocks is a stop, once it's left out" with scenarios {
  stdout = """
    54 ticks over 1 min, one every 1 s.
    Left out 7 ticks on request, as if missed.
    Skipped 7 missed ticks.
    Lost count of the ticks at 1 gap, which no sample crosses.

    interval  ticks  samples  deviation        s/day  1e-02 log scale  1e-01
         1 s      1       49  5.299e-02  4578.517931  ███████████████▉
         2 s      2       45  0.000e+00     0.000000
         4 s      4       37  0.000e+00     0.000000
         6 s      6       33  0.000e+00     0.000000
        10 s     10       25  0.000e+00     0.000000
        14 s     14       17  0.000e+00     0.000000

    The log has too few ticks for intervals of 20 s or more.

    """
  with_tool(() => {
    scenarios.write_file("upsets.txt", "8 14.04 jolt, 0.04 s late\n")
    expect run_command("report --leave-out upsets.txt", input: log_with_late_tocks())
      == CommandResult { stdout }
  })
}

test "the stop for a knock that moved the tocks comes just before the first one logged"
    with scenarios {
  input = log_with_late_tocks().replace("\n16.04\n", "\n")
  with_tool(() => {
    scenarios.write_file("upsets.txt", "8 14.04 jolt, 0.04 s late\n")
    expect run_command("upsets --leave-out upsets.txt", input: input)
      == CommandResult { stdout: "# stop from 17 to 18.04, slipped\n" }
  })
}

test "upsets refuses just what report does" (position: u8, byte: u8) with scenarios {
  var input = copy small_log.bytes
  input[Int(position) % input.size] = byte
  with_tool(() => {
    (listed, reported) = (run_command("upsets", input: input), run_command("report", input: input))
    expect listed.exit_code == reported.exit_code and listed.stderr == reported.stderr
    expect listed.stdout.is_empty() == reported.stdout.is_empty()
  })
}

test "a bad reading and a knock are each one jolt" with scenarios {
  with_tool(() => {
    scenarios.write_file("ticks.log", upset_log())
    expect run_command("upsets ticks.log")
      == CommandResult { stdout: "6 14 jolt, 0.2 s late\n26 32.9 jolt, 0.1 s early\n" }
  })
}

test "stops and jolts are listed in the log's order" with scenarios {
  stdout = """
    # stop from 7 to 10.5, off the beat
    # stop from 11.5 to 25.5, no rate
    # stop from 32.5 to 46.6, slipped
    # stop from 53.6 to 80.6, too long
    81.6 85.6010001 jolt, 0.001001 s late
    # stop from 85.6010001 to 90.1, off the beat

    """
  input = ticks_from(0, 8)
    + "10.5\n11.5\n"
    + ticks_from(25, 8, ".5")
    + ticks_from(46, 8, ".6")
    + ticks_from(80, 5, ".6")
    + "85.6010001\n"
    + ticks_from(90, 5, ".1")
    + "95.101\n"
  with_tool(() => {
    expect run_command("upsets --max-missed 20 --max-slip 1ms", input: input)
      == CommandResult { stdout }
  })
}

test "an exact clock has no upsets, though it's out of beat and ticks were missed" with scenarios {
  numbers = List.filled_by(50, i => i).filter(i => i is not 3 | 9 | 10 | 25..=36)
  input = numbers.map(i => "{times.text(i * 999_900_000 + i % 2 * 50_000_000)}\n").join("")
  with_tool(() => {
    expect run_command("upsets --max-slip 0s", input: input)
      == CommandResult { stdout: "# no stops or jolts\n" }
  })
}

test "bounces are dropped, and their gap isn't checked for slip" with scenarios {
  stdout = """
    13 ticks over 12.05 s, one every 1.004545455 s.
    Dropped 3 bounces.

    interval  ticks  samples  deviation        s/day  1e-03 log scale  1e-01
         1 s      1       11  1.501e-02  1296.635212  █████████████
      2.01 s      2        9  1.173e-02  1013.626372  ███████████▊
      4.02 s      4        5  8.799e-03   760.219779  ██████████▍

    The log has too few ticks for intervals of 6.03 s or more.

    """
  input = "0\n0.004\n" + ticks_from(1, 7) + "7.002\n7.019\n" + ticks_from(8, 5, ".05")
  with_tool(() => {
    scenarios.write_file("ticks.log", input)
    expect run_command("report --debounce 20ms ticks.log") == CommandResult { stdout }
  })
}

test "a log of both edges of each tick goes by the first ones" with scenarios {
  stdout = """
    13 ticks over 13 s, one every 0.999998889 s.
    Dropped 13 bounces.
    Skipped 1 missed tick.

    interval  ticks  samples  deviation     s/day  1e-05 log scale  1e-04
         1 s      1        9  3.902e-05  3.370957  █████████████
         2 s      2        7  1.982e-05  1.712504  ██████▌
         4 s      4        5  1.289e-05  1.114025  ██▍

    The log has too few ticks for intervals of 6 s or more.

    """
  edges = """
    00.000100 00.080100 01.000130 01.080137 02.000090 02.080104 03.000110 03.080131
    04.000120 04.080148 05.000080 05.080115 07.000140 07.080189 08.000070 08.080126
    09.000100 09.080163 10.000110 10.080180 11.000090 11.080167 12.000120 12.080204
    13.000100 13.080191
    """
  input = edges.words().map(edge => "17991936{edge}\n").join("")
  with_tool(() => {
    expect run_command("report --debounce 100ms", input: input) == CommandResult { stdout }
  })
}

test "a tick that comes exactly --debounce after the last isn't a bounce" with scenarios {
  stdout = """
    8 ticks over 3.5 s, one every 0.5 s.
    Dropped 1 bounce.

    interval  ticks  samples  deviation     s/day
         1 s      2        4  0.000e+00  0.000000

    The log has too few ticks for intervals of 2 s or more.

    """
  input = "0\n0.5\n1\n1.5\n1.999999999\n2\n2.5\n3\n3.5\n"
  with_tool(() => {
    expect run_command("report --debounce 500ms", input: input) == CommandResult { stdout }
  })
}

test "a bounce doesn't extend the wait" with scenarios {
  input = ticks_from(0, 6) + "5.03\n5.06\n" + ticks_from(6, 4)
  with_tool(() => {
    expect run_command("{each("report", "upsets")} --debounce 50ms", input: input)
      == stray_tick(at: "5.06", gap: "0.06", beat: "0.995714286")
  })
}

test "upsets goes by the ticks kept, and doesn't mention bounces" with scenarios {
  input = "0\n1\n2\n2.003\n"
    + ticks_from(3, 7)
    + "10.2\n10.204\n"
    + ticks_from(11, 8)
    + "18.01\n21.5\n21.51\n22.5\n23.5\n24.5\n"
  with_tool(() => {
    expect run_command("upsets --debounce 20ms", input: input)
      == CommandResult { stdout: "6 14 jolt, 0.2 s late\n# stop from 18 to 21.5, off the beat\n" }
  })
}

test "the bounces are counted after the ticks that were left out" with scenarios {
  expected = steady_report(
    [
      "13 ticks over 13 s, one every 1 s.",
      "Left out 1 tick on request, as if missed.",
      "Dropped 0 bounces.",
      "Skipped 1 missed tick.",
    ],
    [9, 7, 4],
  )
  input = ticks_from(0, 8) + "8.2\n" + ticks_from(9, 5)
  with_tool(() => {
    scenarios.write_file("spans.txt", "7.5 8.5 a moth\n")
    expect run_command("report --debounce 0s --leave-out spans.txt", input: input) == expected
  })
}

// So many ticks a second apart, which each bounce after 4 ms.
fn bouncing_log(count: Size) -> Text { List.filled_by(count, i => "{i}\n{i}.004\n").join("") }

test "a bounce in a span is left out, and a tick in a span starts no wait" with scenarios {
  (span, kept, beat, left_out, dropped) = each(
    ("7 7.02", "1,200", "1", "2 ticks", "1,200"),
    ("7.004 7.004", "1,201", "1", "1 tick", "1,200"),
    ("6 7", "1,200", "0.999998328", "3 ticks", "1,199"),  // This keeps 7.004.
  )
  with_tool(() => {
    scenarios.write_file("spans.txt", span)
    result = run_command("report --debounce 20ms --leave-out spans.txt", input: bouncing_log(1201))
    expect result.stdout.lines()[..3] == [
      "{kept} ticks over 20 min, one every {beat} s.",
      "Left out {left_out} on request, as if missed.",
      "Dropped {dropped} bounces.",
    ]
  })
}

test "a jolt ends at its last tick's last bounce" with scenarios {
  input = List
    .filled_by(25, i => "{i}\n{i}.005\n")
    .join("")
    .replace("10\n10.005\n", "10.2\n10.205\n")
    .replace("14.005\n", "14.005\n14.012\n")
  with_tool(() => {
    expect run_command("upsets --debounce 20ms", input: input)
      == CommandResult { stdout: "6 14.012 jolt, 0.2 s late\n" }
  })
}

test "leaving out the list unedited never turns a bounce into a tick" (seed: Int) with scenarios {
  var rng = random.new(seed), clean = "", bouncing = ""
  for i in 0..80 {
    is_misread = i == 40 or (i > 70 and rng.chance(0.2)) or rng.chance(0.02)
    var time = i * times.second + (if is_misread { 100_000_000 } else { 0 })
    last_bounce = time + 49_999_999
    clean.add("{times.text(time)}\n")
    bouncing.add("{times.text(time)}\n")
    while time < last_bounce and rng.chance(0.6) {
      time = min(time + rng.between(1, 40_000_000), last_bounce)
      bouncing.add("{times.text(time)}\n")
    }
  }

  // Only the counts of ticks left out and dropped may differ.
  with_tool(() => {
    reports = [clean, bouncing].map(input => {
      scenarios.write_file("upsets.txt", run_command("upsets --debounce 50ms", input: input).stdout)
      report = run_command("report --debounce 50ms --leave-out upsets.txt", input: input).stdout
      "{report.lines()[0]}\n{report.lines()[3..].join("\n")}"
    })

    expect reports[1] == reports[0]
  })
}

test "a --debounce longer than the beat drops real ticks" with scenarios {
  with_tool(() => {
    expect run_command("report --debounce 1.5s", input: ticks_from(0, 9)).stdout
      .starts_with("5 ticks over 8 s, one every 2 s.\nDropped 4 bounces.\n\n")
  })
}

test "--debounce excuses no bad line, and three ticks have to be kept" with scenarios {
  command = "{each("report", "upsets")} --debounce"
  with_tool(() => {
    expect run_command("{command} 20ms", input: "0\n1\n{each("2", "2.01")}\n2\n3\n4\n")
      == not_later(4)
    expect run_command("{command} 20ms", input: each("", "0\n0.01\n1\n1.01\n")) == too_few_ticks()
    expect run_command("{command} 300000000h", input: "0\n4500000000\n9000000000\n")
      == too_few_ticks()
  })
}
