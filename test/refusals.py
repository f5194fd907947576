#!/usr/bin/env python3
# Checks that the built program, $PROGRAM, refuses damaged logs of ten million lines with the right
# message and in under 300 MB, from a file and from a pipe, and with 10,000 spans left out.
#
# To draw more logs than the usual 8, give their number.
import random
import subprocess
import sys
from decimal import Decimal

from harness import MAX_BYTES, PROGRAM, measure, write_repeated_log

LINES = 10_000_000
SECOND = 10**9
STRAY = "the tick at {} comes only {} s after the one before it, where the usual gap is {} s"


def write_log(ticks, places):
    """Repeats the ticks of the first 1,000 seconds until there are enough lines."""
    lines = (f"@{tick // SECOND:03}.{tick % SECOND:09}" for tick in ticks)
    block = "".join(line[: 5 + places] + "\n" for line in lines)
    write_repeated_log(block, LINES // len(ticks))


def refusal_of(*args, stdin=None):
    run = measure(*args, stdin=stdin)
    assert run.exit_code == 1 and not run.stdout, run
    assert run.peak_bytes < MAX_BYTES, run
    return run.stderr.removeprefix("pendulum: ").removesuffix("\n")


def refusal():
    message = refusal_of("report", "ticks.log")
    assert refusal_of("upsets", "ticks.log", "--leave-out", "spans.txt") == message
    with subprocess.Popen(["cat", "ticks.log"], stdout=subprocess.PIPE) as cat:
        assert refusal_of("report", stdin=cat.stdout) == message

    return message


def expect_refusal(expected):
    message = refusal()
    assert message == expected, message


def seconds(nanos):
    return f"{Decimal(nanos) / SECOND:f}"


def stray_ticks(rng, kind):
    """Returns 1,000 seconds of ticks, with stray ones among them whatever the beat is taken for."""
    short = SECOND // rng.randrange(3, 1 << rng.randrange(2, 7))
    jitter = rng.choice([1, 50_000, short // 8])
    gap_after = {
        "two edges": lambda i: [short, SECOND - short][i % 2],
        "bounces": lambda i: [short // 2, short // 2, SECOND - short, SECOND, SECOND][i % 5],
        "mostly missed": lambda i: rng.randint(1, SECOND // short + 2) * short,
        "no beat": lambda i: rng.randrange(1, SECOND),
    }[kind]

    # They end early, since two short gaps in a row where they repeat could make those the beat.
    ticks = [0]
    while ticks[-1] < 998 * SECOND:
        ticks.append(ticks[-1] + gap_after(len(ticks)) + rng.randrange(jitter))

    return ticks[:-1]


# No tick falls in these, so they change no message.
with open("spans.txt", "w") as spans:
    spans.writelines(f"{250 * i}.123456789 {250 * i}.123456789\n" for i in range(10_000))

write_log([i // 2 * SECOND + i % 2 * 20_000_000 for i in range(2000)], places=2)
expect_refusal(STRAY.format("0.02", "0.02", "0.98"))

write_log([i // 2 * 2 * SECOND + i % 2 * 700_000_000 for i in range(1000)], places=1)
expect_refusal(STRAY.format("0.7", "0.7", "1.3"))

with open("ticks.log", "wb") as log:
    subprocess.run([PROGRAM, "invent", "--miss", "0.6"], stdout=log, check=True)

expect_refusal(STRAY.format("6.99997017", "0.999988246", "2.170260355"))

for seed in range(int(sys.argv[1]) if sys.argv[1:] else 8):
    kind = ["two edges", "bounces", "mostly missed", "no beat"][seed % 4]
    ticks = stray_ticks(random.Random(seed), kind)
    write_log(ticks, places=9)
    message = refusal()
    beat = int(Decimal(message.split()[-2]) * SECOND)
    early, late = next((a, b) for a, b in zip(ticks, ticks[1:]) if 4 * (b - a) < 3 * beat)
    assert message == STRAY.format(seconds(late), seconds(late - early), seconds(beat)), seed

# These stop again and again, which is costly but sound. Only the last line is damaged.
for spell in [4, 50]:
    ticks = [(2 * i + i // spell) * SECOND // 8 for i in range(3200)]
    write_log(ticks, places=3)
    with open("ticks.log", "a") as log:
        log.write("9999999\n9999999.1\n")

    expect_refusal(STRAY.format("9999999.1", "0.1", "0.25"))
    with open("ticks.log", "a") as log:
        log.write("1\n")

    expect_refusal(f"line {LINES + 3}: this tick isn't later than the one before it")
