#!/usr/bin/env python3
# Has the built program drop five million bounces, and then leave out 10,000 spans as well.
from harness import lines_within_limits, write_repeated_log, write_spans

# Each of five million ticks has some jitter, and bounces once, after 1 to 19 ms.
block = "".join(
    f"@{i:03}.{i % 3 * 12_347:09}\n@{i:03}.{1_050_000 + i**3 % 17_900_000:09}\n"
    for i in range(1000)
)
write_repeated_log(block, 5000)

assert lines_within_limits("upsets", "--debounce", "20ms") == ["# no stops or jolts"]
report = lines_within_limits("report", "--debounce", "20ms")
assert report[:3] == [
    "5,000,000 ticks over 8.27 weeks, one every 1 s.",
    "Dropped 5,000,000 bounces.",
    "",
], report

# Each of 10,000 spans has four ticks and their bounces.
write_spans("upsets.txt", (f"{n} {n + 3}.02" for n in range(250, 5_000_000, 500)))
report = lines_within_limits("report", "--debounce", "20ms", "--leave-out", "upsets.txt")
assert report[:5] == [
    "4,960,000 ticks over 8.27 weeks, one every 1 s.",
    "Left out 80,000 ticks on request, as if missed.",
    "Dropped 4,960,000 bounces.",
    "Skipped 40,000 missed ticks.",
    "",
], report
