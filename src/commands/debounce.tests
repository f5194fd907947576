// What --debounce does to both commands, by itself and then with --leave-out.
import random
import server/scenarios { CommandResult, run_command }
import ../main { with_tool }
import ../times
import ./helpers { not_later, steady_report, stray_tick, ticks_from, too_few_ticks }

test "bounces are dropped, and their gap isn't checked for slip" with scenarios {
  stdout = """
    13 ticks over 12.05 s, one every 1.004545455 s.
    Dropped 3 bounces.

    interval  ticks  samples  deviation        s/day  1e-03 log scale  1e-01
         1 s      1       11  1.501e-02  1296.635212  █████████████
      2.01 s      2        9  1.173e-02  1013.626372  ███████████▊
      4.02 s      4        5  8.799e-03   760.219779  ██████████▍

    The log has too few ticks for intervals of 6.03 s or more.

    """
  input = "0\n0.004\n" + ticks_from(1, 7) + "7.002\n7.019\n" + ticks_from(8, 5, ".05")
  with_tool(() => {
    scenarios.write_file("ticks.log", input)
    expect run_command("report --debounce 20ms ticks.log") == CommandResult { stdout }
  })
}

test "a log of both edges of each tick goes by the first ones" with scenarios {
  stdout = """
    13 ticks over 13 s, one every 0.999998889 s.
    Dropped 13 bounces.
    Skipped 1 missed tick.

    interval  ticks  samples  deviation     s/day  1e-05 log scale  1e-04
         1 s      1        9  3.902e-05  3.370957  █████████████
         2 s      2        7  1.982e-05  1.712504  ██████▌
         4 s      4        5  1.289e-05  1.114025  ██▍

    The log has too few ticks for intervals of 6 s or more.

    """
  edges = """
    00.000100 00.080100 01.000130 01.080137 02.000090 02.080104 03.000110 03.080131
    04.000120 04.080148 05.000080 05.080115 07.000140 07.080189 08.000070 08.080126
    09.000100 09.080163 10.000110 10.080180 11.000090 11.080167 12.000120 12.080204
    13.000100 13.080191
    """
  input = edges.words().map(edge => "17991936{edge}\n").join("")
  with_tool(() => {
    expect run_command("report --debounce 100ms", input: input) == CommandResult { stdout }
  })
}

test "a tick that comes exactly --debounce after the last isn't a bounce" with scenarios {
  stdout = """
    8 ticks over 3.5 s, one every 0.5 s.
    Dropped 1 bounce.

    interval  ticks  samples  deviation     s/day
         1 s      2        4  0.000e+00  0.000000

    The log has too few ticks for intervals of 2 s or more.

    """
  input = "0\n0.5\n1\n1.5\n1.999999999\n2\n2.5\n3\n3.5\n"
  with_tool(() => {
    expect run_command("report --debounce 500ms", input: input) == CommandResult { stdout }
  })
}

test "a bounce doesn't extend the wait" with scenarios {
  input = ticks_from(0, 6) + "5.03\n5.06\n" + ticks_from(6, 4)
  with_tool(() => {
    expect run_command("{each("report", "upsets")} --debounce 50ms", input: input)
      == stray_tick(at: "5.06", gap: "0.06", beat: "0.995714286")
  })
}

test "a --debounce longer than the beat drops real ticks" with scenarios {
  with_tool(() => {
    expect run_command("report --debounce 1.5s", input: ticks_from(0, 9)).stdout
      .starts_with("5 ticks over 8 s, one every 2 s.\nDropped 4 bounces.\n\n")
  })
}

test "--debounce excuses no bad line, and three ticks have to be kept" with scenarios {
  command = "{each("report", "upsets")} --debounce"
  with_tool(() => {
    expect run_command("{command} 20ms", input: "0\n1\n{each("2", "2.01")}\n2\n3\n4\n")
      == not_later(4)
    expect run_command("{command} 20ms", input: each("", "0\n0.01\n1\n1.01\n")) == too_few_ticks()
    expect run_command("{command} 300000000h", input: "0\n4500000000\n9000000000\n")
      == too_few_ticks()
  })
}

test "upsets goes by the ticks kept, and doesn't mention bounces" with scenarios {
  input = "0\n1\n2\n2.003\n"
    + ticks_from(3, 7)
    + "10.2\n10.204\n"
    + ticks_from(11, 8)
    + "18.01\n21.5\n21.51\n22.5\n23.5\n24.5\n"
  with_tool(() => {
    expect run_command("upsets --debounce 20ms", input: input)
      == CommandResult { stdout: "6 14 jolt, 0.2 s late\n# stop from 18 to 21.5, off the beat\n" }
  })
}

test "a jolt ends at its last tick's last bounce" with scenarios {
  input = List
    .filled_by(25, i => "{i}\n{i}.005\n")
    .join("")
    .replace("10\n10.005\n", "10.2\n10.205\n")
    .replace("14.005\n", "14.005\n14.012\n")
  with_tool(() => {
    expect run_command("upsets --debounce 20ms", input: input)
      == CommandResult { stdout: "6 14.012 jolt, 0.2 s late\n" }
  })
}

test "the bounces are counted after the ticks that were left out" with scenarios {
  expected = steady_report(
    [
      "13 ticks over 13 s, one every 1 s.",
      "Left out 1 tick on request, as if missed.",
      "Dropped 0 bounces.",
      "Skipped 1 missed tick.",
    ],
    [9, 7, 4],
  )
  input = ticks_from(0, 8) + "8.2\n" + ticks_from(9, 5)
  with_tool(() => {
    scenarios.write_file("spans.txt", "7.5 8.5 a moth\n")
    expect run_command("report --debounce 0s --leave-out spans.txt", input: input) == expected
  })
}

// So many ticks a second apart, which each bounce after 4 ms.
fn bouncing_log(count: Size) -> Text { List.filled_by(count, i => "{i}\n{i}.004\n").join("") }

test "a bounce in a span is left out, and a tick in a span starts no wait" with scenarios {
  (span, kept, beat, left_out, dropped) = each(
    ("7 7.02", "1,200", "1", "2 ticks", "1,200"),
    ("7.004 7.004", "1,201", "1", "1 tick", "1,200"),
    ("6 7", "1,200", "0.999998328", "3 ticks", "1,199"),  // This keeps 7.004.
  )
  with_tool(() => {
    scenarios.write_file("spans.txt", span)
    result = run_command("report --debounce 20ms --leave-out spans.txt", input: bouncing_log(1201))
    expect result.stdout.lines()[..3] == [
      "{kept} ticks over 20 min, one every {beat} s.",
      "Left out {left_out} on request, as if missed.",
      "Dropped {dropped} bounces.",
    ]
  })
}

test "leaving out the list unedited never turns a bounce into a tick" (seed: Int) with scenarios {
  var rng = random.new(seed), clean = "", bouncing = ""
  for i in 0..80 {
    is_misread = i == 40 or (i > 70 and rng.chance(0.2)) or rng.chance(0.02)
    var time = i * times.second + (if is_misread { 100_000_000 } else { 0 })
    last_bounce = time + 49_999_999
    clean.add("{times.text(time)}\n")
    bouncing.add("{times.text(time)}\n")
    while time < last_bounce and rng.chance(0.6) {
      time = min(time + rng.between(1, 40_000_000), last_bounce)
      bouncing.add("{times.text(time)}\n")
    }
  }

  // Only the counts of ticks left out and dropped may differ.
  with_tool(() => {
    reports = [clean, bouncing].map(input => {
      scenarios.write_file("upsets.txt", run_command("upsets --debounce 50ms", input: input).stdout)
      report = run_command("report --debounce 50ms --leave-out upsets.txt", input: input).stdout
      "{report.lines()[0]}\n{report.lines()[3..].join("\n")}"
    })

    expect reports[1] == reports[0]
  })
}
