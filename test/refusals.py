#!/usr/bin/env python3
# Checks that the built program, $PROGRAM, refuses damaged logs of ten million lines with the right
# message and in under 300 MB, from a file and from a pipe.
import os
import subprocess

PROGRAM = os.environ["PROGRAM"]
LINES = 10_000_000
MAX_BYTES = 300_000_000
SECOND = 10**9
STRAY = "the tick at {} comes only {} s after the one before it, where the usual gap is {} s"


def write_log(ticks, places):
    """Repeats the ticks of the first 1,000 seconds until there are enough lines."""
    lines = (f"@{tick // SECOND:03}.{tick % SECOND:09}" for tick in ticks)
    block = "".join(line[: 5 + places] + "\n" for line in lines)
    with open("ticks.log", "w") as log:
        for thousands in range(LINES // len(ticks)):
            log.write(block.replace("@", str(thousands)))


def refusal_of(args, stdin):
    pipes = {"stdout": subprocess.PIPE, "stderr": subprocess.PIPE}
    report = subprocess.Popen([PROGRAM, "report", *args], stdin=stdin, text=True, **pipes)
    output, message = report.stdout.read(), report.stderr.read()
    _, status, usage = os.wait4(report.pid, 0)
    assert os.waitstatus_to_exitcode(status) == 1 and not output, (status, output, message)
    assert usage.ru_maxrss * 1024 < MAX_BYTES, f"{usage.ru_maxrss:,} KB for {message}"
    return message.removeprefix("pendulum: ").removesuffix("\n")


def refusal():
    message = refusal_of(["ticks.log"], None)
    with subprocess.Popen(["cat", "ticks.log"], stdout=subprocess.PIPE) as cat:
        assert refusal_of([], cat.stdout) == message

    return message


def expect_refusal(expected):
    message = refusal()
    assert message == expected, message


write_log([i // 2 * SECOND + i % 2 * 20_000_000 for i in range(2000)], places=2)
expect_refusal(STRAY.format("0.02", "0.02", "0.98"))

write_log([i // 2 * 2 * SECOND + i % 2 * 700_000_000 for i in range(1000)], places=1)
expect_refusal(STRAY.format("0.7", "0.7", "1.3"))

with open("ticks.log", "wb") as log:
    subprocess.run([PROGRAM, "invent", "--miss", "0.6"], stdout=log, check=True)

expect_refusal(STRAY.format("6.99997017", "0.999988246", "2.183704785"))
