#!/usr/bin/env python3
# Has the built program list 10,000 upsets in ten million ticks, and then leave them out.
from harness import lines_within_limits, write_spans

# One tick in each thousand is misread, and at one of those the clock is also knocked back.
KNOCK = 7_000_500
misread = range(500, 10_000_000, 1000)
with open("ticks.log", "w") as log:
    for n in misread:
        before, after = (".1" if n > KNOCK else ""), (".1" if n >= KNOCK else "")
        log.write("".join(f"{i}{before}\n" for i in range(n - 500, n)) + f"{n}.2\n")
        log.write("".join(f"{i}{after}\n" for i in range(n + 1, n + 500)))

listed = lines_within_limits("upsets")
assert listed == [
    *(f"{n - 4} {n + 4} jolt, 0.2 s late" for n in misread if n < KNOCK),
    f"{KNOCK - 4} {KNOCK + 4}.1 jolt, 0.2 s late",
    *(f"{n - 4}.1 {n + 4}.1 jolt, 0.1 s late" for n in misread if n > KNOCK),
]

write_spans("upsets.txt", reversed(listed))
stop = f"# stop from {KNOCK - 5} to {KNOCK + 5}.1, slipped"
assert lines_within_limits("upsets", "--leave-out", "upsets.txt") == [stop]

report = lines_within_limits("report", "--leave-out", "upsets.txt")
assert report[:4] == [
    "9,910,000 ticks over 16.53 weeks, one every 1 s.",
    "Left out 90,000 ticks on request, as if missed.",
    "Skipped 89,991 missed ticks.",
    "Lost count of the ticks at 1 gap, which no sample crosses.",
], report
assert [row.split()[4] for row in report[6:-2]] == ["0.000e+00"] * 31, report
