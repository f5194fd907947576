// What `invent` prints.
import server/scenarios { CommandResult, run_command }
import ../main { with_tool }

test "an invented log can be reported on" with scenarios {
  with_tool(() => {
    log = run_command("invent --ticks 100 --beat 750ms --jitter 0s --gain 0 --drift 0").stdout
    expect log.starts_with("0.750000000\n1.500000000\n")
    expect run_command("report", input: log).stdout
      .starts_with("100 ticks over 1.24 min, one every 0.75 s.\n")
  })
}

test "an impossible clock gets no log" with scenarios {
  with_tool(() => {
    result = run_command("invent --jitter 1s")
    expect result.exit_code == 2 and result.stdout.is_empty()
    expect result.stderr.contains("--jitter has to be")
  })
}

test "an invented clock's gain shortens each beat" with scenarios {
  with_tool(() => {
    expect run_command("invent --ticks 4 --beat 750ms --jitter 0s --gain 86.4 --drift 0")
      == CommandResult { stdout: "0.749250000\n1.498500000\n2.247750000\n2.997000000\n" }
  })
}
