// What `upsets` lists.
import server/scenarios { CommandResult, run_command }
import ../main { with_tool }
import ../times
import ./helpers { ticks_from, upset_log }

test "a bad reading and a knock are each one jolt" with scenarios {
  with_tool(() => {
    scenarios.write_file("ticks.log", upset_log())
    expect run_command("upsets ticks.log")
      == CommandResult { stdout: "6 14 jolt, 0.2 s late\n26 32.9 jolt, 0.1 s early\n" }
  })
}

test "stops and jolts are listed in the log's order" with scenarios {
  stdout = """
    # stop from 7 to 10.5, off the beat
    # stop from 11.5 to 25.5, no rate
    # stop from 32.5 to 46.6, slipped
    # stop from 53.6 to 80.6, too long
    81.6 85.6010001 jolt, 0.001001 s late
    # stop from 85.6010001 to 90.1, off the beat

    """
  input = ticks_from(0, 8)
    + "10.5\n11.5\n"
    + ticks_from(25, 8, ".5")
    + ticks_from(46, 8, ".6")
    + ticks_from(80, 5, ".6")
    + "85.6010001\n"
    + ticks_from(90, 5, ".1")
    + "95.101\n"
  with_tool(() => {
    expect run_command("upsets --max-missed 20 --max-slip 1ms", input: input)
      == CommandResult { stdout }
  })
}

test "an exact clock has no upsets, though it's out of beat and ticks were missed" with scenarios {
  numbers = List.filled_by(50, i => i).filter(i => i is not 3 | 9 | 10 | 25..=36)
  input = numbers.map(i => "{times.text(i * 999_900_000 + i % 2 * 50_000_000)}\n").join("")
  with_tool(() => {
    expect run_command("upsets --max-slip 0s", input: input)
      == CommandResult { stdout: "# no stops or jolts\n" }
  })
}

test "a jolt may begin before the one above it, and an unfinished last line is left out"
    with scenarios {
  input = ticks_from(0, 10) + "10.2\n" + ticks_from(11, 5) + ticks_from(26, 34, ".05") + "60.2"
  with_tool(() => {
    expect run_command("upsets", input: input)
      == CommandResult { stdout: "6 14 jolt, 0.2 s late\n2 27.05 jolt, 0.05 s late\n" }
  })
}
