// What --leave-out does to both commands.
import server/scenarios { CommandResult, run_command }
import ../main { with_tool }
import ./helpers {
  missing_file, not_a_time, not_later, one_stop, refusal, steady_report, ticks_from, too_few_ticks,
  upset_log,
}

test "a bad reading that's left out costs a few samples, and a knock is a stop" with scenarios {
  expected = steady_report(
    [
      "37 ticks over 44.9 s, one every 1 s.",
      "Left out 9 ticks on request, as if missed.",
      "Skipped 1 missed tick.",
      one_stop,
    ],
    [31, 27, 19, 12],
  )
  file = "# my notes\n26 32.9 jolt, 0.1 s early\n\n10.2\t10.2 a moth\n27 28\n900 901"
  with_tool(() => {
    scenarios.write_file("ticks.log", upset_log())
    scenarios.write_file("spans.txt", file)
    expect run_command("report --leave-out spans.txt ticks.log") == expected
  })
}

test "a bounce can be left out, and a span with no tick can be a stop" with scenarios {
  stdout = """
    20 ticks over 19.05 s, one every 1.002777778 s.
    Left out 1 tick on request, as if missed.
    Lost count of the ticks at 1 gap, which no sample crosses.

    interval  ticks  samples  deviation     s/day
         1 s      1       16  0.000e+00  0.000000
      2.01 s      2       12  0.000e+00  0.000000
      4.01 s      4        4  0.000e+00  0.000000

    The log has too few ticks for intervals of 6.02 s or more.

    """
  input = ticks_from(0, 7) + "6.02\n" + ticks_from(7, 5) + ticks_from(12, 8, ".05")
  with_tool(() => {
    scenarios.write_file("diary.txt", "11.5 11.5 wound it\n6.01 6.03 bounce\n")
    expect run_command("report --leave-out diary.txt", input: input) == CommandResult { stdout }
  })
}

test "the report counts the ticks that were left out, even if there are none" with scenarios {
  (file, count) = each(("", "0 ticks"), ("5000 6000", "0 ticks"), ("0 1199", "1,200 ticks"))
  with_tool(() => {
    scenarios.write_file("spans.txt", file)
    result = run_command("report --leave-out spans.txt", input: ticks_from(0, 1203))
    expect result.stdout.lines()[1] == "Left out {count} on request, as if missed."
  })
}

test "with its jolts left out, a log has a stop only where the clock was moved" with scenarios {
  with_tool(() => {
    scenarios.write_file("upsets.txt", "6 14 jolt, 0.2 s late\n26 32.9 jolt, 0.1 s early\n")
    expect run_command("upsets --leave-out upsets.txt", input: upset_log())
      == CommandResult { stdout: "# stop from 25 to 33.9, slipped\n" }
  })
}

// The clock goes 40 ms out of beat at its 12th tick.
fn log_with_late_tocks() -> Text {
  List.filled_by(61, i => if i >= 12 and i % 2 == 0 { "{i}.04\n" } else { "{i}\n" }).join("")
}

test "a knock that moves only the tocks is a stop, once it's left out" with scenarios {
  stdout = """
    54 ticks over 1 min, one every 1 s.
    Left out 7 ticks on request, as if missed.
    Skipped 7 missed ticks.
    Lost count of the ticks at 1 gap, which no sample crosses.

    interval  ticks  samples  deviation        s/day  1e-02 log scale  1e-01
         1 s      1       49  5.299e-02  4578.517931  ███████████████▉
         2 s      2       45  0.000e+00     0.000000
         4 s      4       37  0.000e+00     0.000000
         6 s      6       33  0.000e+00     0.000000
        10 s     10       25  0.000e+00     0.000000
        14 s     14       17  0.000e+00     0.000000

    The log has too few ticks for intervals of 20 s or more.

    """
  with_tool(() => {
    scenarios.write_file("upsets.txt", "8 14.04 jolt, 0.04 s late\n")
    expect run_command("report --leave-out upsets.txt", input: log_with_late_tocks())
      == CommandResult { stdout }
  })
}

test "the stop for a knock that moved the tocks comes just before the first one logged"
    with scenarios {
  input = log_with_late_tocks().replace("\n16.04\n", "\n")
  with_tool(() => {
    scenarios.write_file("upsets.txt", "8 14.04 jolt, 0.04 s late\n")
    expect run_command("upsets --leave-out upsets.txt", input: input)
      == CommandResult { stdout: "# stop from 17 to 18.04, slipped\n" }
  })
}

test "a span excuses no bad line, and three ticks have to be left" with scenarios {
  command = "{each("report", "upsets")} --leave-out spans.txt"
  with_tool(() => {
    scenarios.write_file("spans.txt", "2.5 4.5\n")
    expect run_command(command, input: "0\n1\n2\n3\n3\n4\n5\n6\n7\n") == not_later(5)
    expect run_command(command, input: "0\n1\n2\n3\nmoth\n4\n5\n") == not_a_time(5)
    expect run_command(command, input: each("2\n3\n4\n5\n", "3\n3.5\n4\n")) == too_few_ticks()
  })
}

test "the spans of two files are both left out, and a tick in both counts once" with scenarios {
  expected = steady_report(
    [
      "36 ticks over 44.1 s, one every 1 s.",
      "Left out 9 ticks on request, as if missed.",
      "Skipped 1 missed tick.",
      one_stop,
    ],
    [30, 26, 18, 12],
  )
  log = ticks_from(0, 10) + "10.2\n" + ticks_from(11, 19) + ticks_from(30, 15, ".1")
  with_tool(() => {
    scenarios.write_file("ticks.log", log)
    scenarios.write_file("upsets.txt", "26 33.1 jolt, 0.1 s late\n")
    scenarios.write_file("diary.txt", "# diary\n9.5 10.5 a moth\n32 33.5 wound it\n")
    expect run_command("report --leave-out upsets.txt --leave-out diary.txt ticks.log") == expected
  })
}

// The options for 0.txt, 1.txt and so on.
fn leave_out_files(count: Size) -> Text {
  List.filled_by(count, i => "--leave-out {i}.txt").join(" ")
}

// Each file begins with a byte-order mark, and its last line has no ending.
test "spans work as if they were in one file, however they're shared out" (
  given: List<(u8, u8, u8)>,
) with scenarios {
  var files: List<Text> = List.filled(3, "\u{feff}# notes")
  for (file, start, length) in given.first_items(6) {
    files[file % 3].add("\n{start % 45} {start % 45 + length % 4}.5")
  }

  command = each("report", "upsets")
  with_tool(() => {
    for i, file in files { scenarios.write_file("{i}.txt", file) }
    scenarios.write_file("all.txt", files.join("\n").replace("\u{feff}", ""))
    expect run_command("{command} {leave_out_files(3)}", input: upset_log())
      == run_command("{command} --leave-out all.txt", input: upset_log())
  })
}

test "a bad or missing file of spans is named, whichever it is, and outranks a damaged log"
    with scenarios {
  count = each(1..=3)
  bad = each(0..count)
  (text, line) = each(("9 8\n", 1), ("1 2\n5 4\n", 2), ("# my notes\n1 2\n9 8 backwards\n", 3))
  command = "{each("report", "upsets")} {leave_out_files(count)}"
  input = each(upset_log(), "oops\n0\n1\n2\n")
  with_tool(() => {
    for i in 0..count {
      if i != bad { scenarios.write_file("{i}.txt", "1 2\n3 4\n") }
    }

    expect run_command(command, input: input) == missing_file("{bad}.txt")
    scenarios.write_file("{bad}.txt", text)
    expect run_command(command, input: input)
      == refusal(2, "\"{bad}.txt\": line {line}: the first time is later than the second")
  })
}

test "a span before the log or within a stop gets no check, but one just after a stop does"
    with scenarios {
  stdout = """
    # stop from 19 to 23.5, off the beat
    # stop from 32.5 to 40, off the beat
    # stop from 41 to 42, no rate

    """
  input = ticks_from(10, 10) + ticks_from(23, 10, ".5") + ticks_from(40, 12)
  diary = "0 5 before the log\n21 22 while it was stopped\n41.6 41.7 just after a stop\n"
  with_tool(() => {
    scenarios.write_file("diary.txt", diary)
    expect run_command("upsets --leave-out diary.txt", input: input) == CommandResult { stdout }
  })
}
