#!/usr/bin/env python3
# Has the built program list 10,000 knocks in five million ticks that all bounce, and then leave out
# that list unedited, from two files.
from harness import lines_within_limits, write_repeated_log, write_spans

# The clock is knocked out of beat and back every 1,000 ticks, and both edges of each are logged.
late = [40 * (i % 2 == 1 and 250 < i < 750) for i in range(1000)]
block = "".join(f"@{i:03}.{late[i] + edge:03}\n" for i in range(1000) for edge in (0, 30))
write_repeated_log(block, 5000)

listed = lines_within_limits("upsets", "--debounce", "50ms")
starts = range(0, 5_000_000, 1000)
assert listed[::2] == [f"{n + 247} {n + 253}.07 jolt, 0.04 s late" for n in starts]
assert listed[1::2] == [f"{n + 747}.04 {n + 753}.03 jolt, 0.04 s early" for n in starts]

write_spans("late.txt", listed[::2])
write_spans("early.txt", listed[1::2])
both_files = ["--leave-out", "late.txt", "--leave-out", "early.txt"]
report = lines_within_limits("report", "--debounce", "50ms", *both_files)
assert report[:5] == [
    "4,930,000 ticks over 8.27 weeks, one every 1 s.",
    "Left out 140,000 ticks on request, as if missed.",
    "Dropped 4,930,000 bounces.",
    "Skipped 70,000 missed ticks.",
    "Lost count of the ticks at 10,000 gaps, which no sample crosses.",
], report
assert [row.split()[4] for row in report[8:-2]] == ["0.000e+00"] * 9, report
