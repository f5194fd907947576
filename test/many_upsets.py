#!/usr/bin/env python3
# Has the built program, $PROGRAM, list 10,000 upsets in ten million ticks, and then leave them out.
# Then it drops five million bounces, and does both at once. Each command has three seconds and
# 300 MB.
import os
import subprocess
import time

PROGRAM = os.environ["PROGRAM"]
UPSETS = 10_000


def run(*args):
    start = time.perf_counter()
    process = subprocess.Popen([PROGRAM, *args, "ticks.log"], stdout=subprocess.PIPE)
    output = process.stdout.read()
    _, status, usage = os.wait4(process.pid, 0)

    # Other scripts may be running too, and time that's spent waiting for a core isn't counted.
    seconds = min(time.perf_counter() - start, usage.ru_utime + usage.ru_stime)
    assert status == 0 and seconds < 3, (args, status, seconds)
    assert usage.ru_maxrss * 1024 < 300_000_000, (args, usage.ru_maxrss)
    return output.decode().splitlines()


# One tick in each thousand is misread, and at one of those the clock is also knocked back.
KNOCK = 7_000_500
misread = range(500, 1000 * UPSETS, 1000)
with open("ticks.log", "w") as log:
    for n in misread:
        before, after = (".1" if n > KNOCK else ""), (".1" if n >= KNOCK else "")
        log.write("".join(f"{i}{before}\n" for i in range(n - 500, n)) + f"{n}.2\n")
        log.write("".join(f"{i}{after}\n" for i in range(n + 1, n + 500)))

listed = run("upsets")
assert listed == [
    *(f"{n - 4} {n + 4} jolt, 0.2 s late" for n in misread if n < KNOCK),
    f"{KNOCK - 4} {KNOCK + 4}.1 jolt, 0.2 s late",
    *(f"{n - 4}.1 {n + 4}.1 jolt, 0.1 s late" for n in misread if n > KNOCK),
]

with open("upsets.txt", "w") as file:
    file.write("\n".join(reversed(listed)))

stop = f"# stop from {KNOCK - 5} to {KNOCK + 5}.1, slipped"
assert run("upsets", "--leave-out", "upsets.txt") == [stop]

report = run("report", "--leave-out", "upsets.txt")
assert report[:4] == [
    "9,910,000 ticks over 16.53 weeks, one every 1 s.",
    "Left out 90,000 ticks on request, as if missed.",
    "Skipped 89,991 missed ticks.",
    "Lost count of the ticks at 1 gap, which no sample crosses.",
], report
assert [row.split()[4] for row in report[6:-2]] == ["0.000e+00"] * 31, report

# Each of five million ticks has some jitter, and bounces once, after 1 to 19 ms.
block = "".join(
    f"@{i:03}.{i % 3 * 12_347:09}\n@{i:03}.{1_050_000 + i**3 % 17_900_000:09}\n"
    for i in range(1000)
)
with open("ticks.log", "w") as log:
    log.writelines(block.replace("@", str(thousands)) for thousands in range(5000))

assert run("upsets", "--debounce", "20ms") == ["# no stops or jolts"]
report = run("report", "--debounce", "20ms")
assert report[:3] == [
    "5,000,000 ticks over 8.27 weeks, one every 1 s.",
    "Dropped 5,000,000 bounces.",
    "",
], report

# Each span has four ticks and their bounces.
with open("upsets.txt", "w") as file:
    file.writelines(f"{n} {n + 3}.02\n" for n in range(250, 500 * UPSETS, 500))

report = run("report", "--debounce", "20ms", "--leave-out", "upsets.txt")
assert report[:5] == [
    "4,960,000 ticks over 8.27 weeks, one every 1 s.",
    "Left out 80,000 ticks on request, as if missed.",
    "Dropped 4,960,000 bounces.",
    "Skipped 40,000 missed ticks.",
    "",
], report

# The clock is knocked out of beat and back every 1,000 ticks, and both edges of each are logged.
late = [40 * (i % 2 == 1 and 250 < i < 750) for i in range(1000)]
block = "".join(f"@{i:03}.{late[i] + edge:03}\n" for i in range(1000) for edge in (0, 30))
with open("ticks.log", "w") as log:
    log.writelines(block.replace("@", str(thousands)) for thousands in range(5000))

listed = run("upsets", "--debounce", "50ms")
starts = range(0, 500 * UPSETS, 1000)
assert listed[::2] == [f"{n + 247} {n + 253}.07 jolt, 0.04 s late" for n in starts]
assert listed[1::2] == [f"{n + 747}.04 {n + 753}.03 jolt, 0.04 s early" for n in starts]

for name, lines in [("late.txt", listed[::2]), ("early.txt", listed[1::2])]:
    with open(name, "w") as file:
        file.write("\n".join(lines))

report = run("report", "--debounce", "50ms", "--leave-out", "late.txt", "--leave-out", "early.txt")
assert report[:5] == [
    "4,930,000 ticks over 8.27 weeks, one every 1 s.",
    "Left out 140,000 ticks on request, as if missed.",
    "Dropped 4,930,000 bounces.",
    "Skipped 70,000 missed ticks.",
    "Lost count of the ticks at 10,000 gaps, which no sample crosses.",
], report
assert [row.split()[4] for row in report[8:-2]] == ["0.000e+00"] * 9, report
