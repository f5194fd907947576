#!/usr/bin/env python3
# Runs the built program, $PROGRAM, on four months of ticks, and checks its figures against theory
# and against a running sum in exact integers.
import math
import os
import subprocess
from array import array

PROGRAM = os.environ["PROGRAM"]
TICKS = 10_000_000
DAY = 86_400


def report_on(*options):
    """Invents ticks.log, and returns its report as {ticks: (samples, deviation)}."""
    with open("ticks.log", "wb") as log:
        subprocess.run([PROGRAM, "invent", "--ticks", str(TICKS), *options], stdout=log, check=True)

    return report()


def report():
    text = subprocess.check_output([PROGRAM, "report", "ticks.log"], encoding="utf-8")
    _, table, footer = text.split("\n\n")
    assert footer == "The log has too few ticks for intervals of 6 weeks or more.\n", footer
    assert all(len(line) <= 80 for line in table.splitlines()), table

    rows = [line.replace(",", "").split() for line in table.splitlines()[1:]]
    assert len(rows) == 33, table
    return {int(row[2]): (int(row[3]), float(row[4])) for row in rows}


def check_theory(rows, jitter, drift):
    for lag, (_, deviation) in rows.items():
        expected = math.hypot(math.sqrt(3) * jitter / lag, drift / DAY * lag / DAY / math.sqrt(2))
        assert abs(deviation / expected - 1) < 0.005, (lag, deviation, expected)


def check_running_sum(rows, lags):
    # The clock has to keep within half a second of the true time. Then a tick's nearest second is
    # its number, and 0 can stand for one that was missed.
    times = array("q", bytes(8 * TICKS))
    with open("ticks.log", "rb") as log:
        for line in log:
            time = int(line.replace(b".", b""))
            times[(time + 500_000_000) // 1_000_000_000 - 1] = time

    for lag in lags:
        squares = samples = 0
        for early, middle, late in zip(times, times[lag:], times[2 * lag :]):
            if early and middle and late:
                squares += (late - 2 * middle + early) ** 2
                samples += 1

        expected = math.sqrt(squares / samples / 2) / (lag * 1e9)
        assert rows[lag][0] == samples, (lag, rows[lag], samples)
        assert f"{rows[lag][1]:.3e}" == f"{expected:.3e}", (lag, rows[lag], expected)


def check_microseconds(rows):
    """Rewrites ticks.log in Unix time to the microsecond, which is packed in another way."""
    os.rename("ticks.log", "nanoseconds.log")
    with open("nanoseconds.log", "rb") as source, open("ticks.log", "wb") as log:
        for line in source:
            seconds, fraction = line.split(b".")
            log.write(b"%d.%s\n" % (int(seconds) + 1_799_193_600, fraction[:6]))

    # Rounding adds a jitter of 0.3 us, which changes no figure by more than its last digit.
    for lag, (samples, deviation) in report().items():
        assert samples == rows[lag][0], (lag, samples, rows[lag])
        assert abs(deviation / rows[lag][1] - 1) < 0.001, (lag, deviation, rows[lag])


def check_short_stop():
    """Stops a clock for 30.1 s in the middle of a week."""
    lines = subprocess.check_output([PROGRAM, "invent", "--ticks", "604800"]).splitlines(True)
    for i in range(300_000, len(lines)):
        lines[i] = b"%d.%09d\n" % divmod(int(lines[i].replace(b".", b"")) + 30_100_000_000, 10**9)

    text = subprocess.check_output([PROGRAM, "report"], input=b"".join(lines)).decode()
    assert "Lost count of the ticks at 1 gap" in text and "Skipped" not in text, text
    assert any(" 4 h " in row and "3.640e-09" in row for row in text.splitlines()), text


check_short_stop()

rows = report_on("--jitter", "50us", "--gain=-0.005", "--drift", "0.0001", "--miss", "0.01")
check_theory(rows, jitter=50e-6, drift=0.0001)
check_running_sum(rows, [1, DAY, max(rows)])
check_microseconds(rows)

# This clock is too rough for its times to be packed.
check_theory(report_on("--jitter", "5ms", "--drift", "0", "--miss", "0.01"), jitter=5e-3, drift=0)

# A second difference of rounded times is off by 2 ns at most.
for lag, (_, deviation) in report_on("--jitter", "0s", "--gain", "7", "--drift", "0").items():
    assert deviation < 1.5e-9 / lag, (lag, deviation)

# This one's beat is a whole number of nanoseconds, so nothing is rounded.
for lag, row in report_on("--jitter", "0s", "--gain", "8.64", "--drift", "0").items():
    assert row == (TICKS - 2 * lag, 0.0), (lag, row)
