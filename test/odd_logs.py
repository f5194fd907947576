#!/usr/bin/env python3
# Runs the built program, $PROGRAM, on logs of many odd kinds, and checks each whole report and
# list of upsets against one that's worked out here from README.md and NOTES.md, in exact numbers,
# with and without some spans left out and bounces dropped. This covers what the proofs leave out:
# the rounding, the printing, the order of a file's pieces, and any panic.
#
# To try more logs than the usual 250, give their number.
import math
import random
import re
import subprocess
import sys
from bisect import bisect
from dataclasses import dataclass, replace
from fractions import Fraction
from statistics import mean

from harness import PROGRAM

SECOND = 10**9
LATEST = 9_000_000_000 * SECOND
ROUND_SECONDS = [
    unit * count
    for unit, counts in [
        (1, [1, 2, 4, 6, 10, 14, 20, 30]),
        (60, [1, 2, 3, 5, 10, 15, 20, 30]),
        (3600, [1, 2, 3, 4, 6, 8, 12, 18]),
        (86_400, [1, 2, 3, 5]),
        (604_800, [1, 2, 3, 4, 5, 6, 8, 13, 26, 52]),
    ]
    for count in counts
]


@dataclass(frozen=True)
class Options:
    """What both commands are run with. The times are in nanoseconds."""

    max_missed: int
    max_slip: int
    spans: tuple = ()
    wait: int | None = None


def odd_ticks(rng, count, unit):
    """Returns times that are all multiples of the unit. Most gaps are one beat."""
    beat = max(rng.choice([SECOND, SECOND, 750_000_000, 2 * SECOND, 10**6, 10**14]), 20 * unit)
    beat = min(beat + rng.randrange(beat // 1000), LATEST // (100 * count))
    jitter = rng.choice([0, 1, beat >> rng.randrange(6, 24)])
    out_of_beat = rng.choice([0, 0, beat // 100])
    drift = rng.choice([0, beat >> rng.randrange(6, 30)])
    miss, stop = rng.choice([0, 0.001, 0.1]), rng.choice([0, 0, 2 / count, 0.05])

    ticks, due, number = [], beat, 0
    for i in range(count):
        error = rng.randint(0, jitter) + number % 2 * out_of_beat + drift * i * i // count
        ticks.append((due + error) // unit * unit)
        beats = rng.choice([2, 2, 3, 11, 12, 13, 32, 33, 70]) if rng.random() < miss else 1
        due += beats * beat + (3 * beat // 2 if rng.random() < stop else 0)
        number += beats

    room = LATEST - ticks[-1]
    start = rng.choice([-ticks[0], 0, room, min(1_799_193_600 * SECOND, room)])
    return [start + tick for tick in ticks]


def write_log(rng, ticks, places):
    ending = rng.choice(["\n", "\n", "\r\n"])
    is_trimmed = rng.random() < 0.2
    with open("odd.log", "w", newline="") as log:
        for tick in ticks:
            fraction = f"{tick % SECOND:09}"[:places]
            fraction = fraction.rstrip("0") if is_trimmed else fraction
            log.write(f"{tick // SECOND}{'.' * bool(fraction)}{fraction}{ending}")
            if rng.random() < 0.001:
                log.write(f"# wound{ending}")


def slip_of(stretch, end, tick):
    """Returns how late a tick at the beat `end` is, the beat from B to A, and B. Or else None."""
    in_step = (n for n in reversed(stretch) if (end - n) % 2 == 0)
    a, b = next(in_step, None), None
    for b in in_step:
        if a - b >= end - a:
            break

    if b is None:
        return None

    beat = Fraction(stretch[a] - stretch[b], a - b)
    return tick - stretch[a] - (end - a) * beat, beat, stretch[b]


def plain_stretches(ticks, options):
    """Returns the beat, each stretch as {the number of a beat: its tick}, and each stop's line."""
    gaps = [late - early for early, late in zip(ticks, ticks[1:])]
    middle = max(sorted(gaps)[(len(gaps) - 1) // 2], min(map(max, gaps, gaps[1:])))
    singles = [gap if 3 * middle < 5 * gap and 2 * gap < 3 * middle else None for gap in gaps]
    halves = [Fraction(a + b, 2) for a, b in zip(singles, singles[1:]) if a and b]
    beat = round(mean(halves or [Fraction(gap) for gap in singles if gap]))

    def reason_to_stop(gap, beats, tick, is_after_span):
        if beats > options.max_missed + 1:
            return "too long"
        if 4 * abs(gap - beats * beat) > beat:
            return "off the beat"
        if beats <= 11 and not is_after_span:
            return None
        if not (found := slip_of(stretches[-1], number + beats, tick)):
            return "no rate"

        slip, own_beat, _ = found
        return None if abs(slip) <= options.max_slip and abs(slip) < own_beat / 4 else "slipped"

    stretches, stops, number = [{0: ticks[0]}], [], 0
    firsts = []  # the beat of the first tick after each span, until its second is checked too
    for gap, tick in zip(gaps, ticks[1:]):
        beats = (gap + beat // 2) // beat
        is_first = any(tick - gap < start and end < tick for start, end in options.spans)
        is_second = any((number + beats - first) % 2 for first in firsts)
        firsts = ([] if is_second else firsts) + [number + beats] * is_first
        if reason := reason_to_stop(gap, beats, tick, is_first or is_second):
            stops.append(f"# stop from {in_seconds(tick - gap)} to {in_seconds(tick)}, {reason}\n")
            stretches.append({})
            number, firsts = 0, []
        else:
            number += beats

        stretches[-1][number] = tick

    return beat, stretches, stops


def in_seconds(nanos):
    return f"{nanos // SECOND}.{nanos % SECOND:09}".rstrip("0").rstrip(".")


def plain_jolts(stretch, max_slip):
    """Returns the lines for a stretch's jolts."""
    earlier, jolts, last_jolted = {}, [], -math.inf
    for number, tick in stretch.items():
        slip, _, b = slip_of(earlier, number, tick) or (0, None, None)
        earlier[number] = tick
        if abs(slip) > max_slip:
            if number - last_jolted > 10:
                size = in_seconds(1000 * math.ceil(abs(slip) / 1000))
                jolts.append([b, tick, f"{size} s {'late' if slip > 0 else 'early'}"])

            jolts[-1][1], last_jolted = tick, number

    return "".join(f"{in_seconds(b)} {in_seconds(end)} jolt, {size}\n" for b, end, size in jolts)


def plain_figure(stretches, beat, lag):
    """Returns the samples and the deviation, or None if the interval is too long."""
    if all(max(ticks) + 1 < 3 * lag for ticks in stretches):
        return None

    squares = [
        (ticks[n + 2 * lag] - 2 * ticks[n + lag] + ticks[n]) ** 2
        for ticks in stretches
        for n in ticks
        if n + lag in ticks and n + 2 * lag in ticks
    ]
    if len(squares) < lag:
        return None

    return len(squares), math.sqrt(sum(squares) / len(squares) / 2) / (lag * beat)


def nearest_lag(seconds, beat):
    ticks = Fraction(seconds * SECOND, beat)
    return 1 if ticks <= 1.5 else 2 * math.floor(ticks / 2 + Fraction(1, 2))


def number_in(text, pattern):
    found = re.search(pattern, text)
    return Fraction(found[1].replace(",", "")) if found else 0


def check_report(text, ticks, beat, stretches):
    assert number_in(text, r"^([\d,]+) ticks") == len(ticks)
    assert number_in(text, r"one every ([\d.]+) s") * SECOND == beat
    assert number_in(text, r"Skipped ([\d,]+)") == sum(max(s) + 1 - len(s) for s in stretches)
    assert number_in(text, r"at ([\d,]+) gap") == len(stretches) - 1

    lags = sorted({nearest_lag(seconds, beat) for seconds in ROUND_SECONDS})
    figures = [plain_figure(stretches, beat, lag) for lag in lags]
    while figures and figures[-1] is None:
        figures.pop()

    rows = [line.replace(",", "").split() for line in re.findall(r"(?m)^ *\d.*  .*", text)]
    assert [int(row[2]) for row in rows] == lags[: len(figures)]
    assert ("too few ticks for intervals" in text) == (len(figures) < len(lags))
    for row, figure in zip(rows, figures):
        if figure is None:
            assert row[3:] == ["too", "few", "-", "-"], row
            continue

        # The sums may differ in their last bits, and so fall on either side of a rounding.
        samples, deviation = figure
        edges = [deviation * (1 - 1e-12), deviation * (1 + 1e-12)]
        assert int(row[3]) == samples, (row, figure)
        assert row[4] in [f"{edge:.3e}" for edge in edges], (row, figure)
        assert row[5] in [f"{edge * 86_400:.6f}" for edge in edges], (row, figure)


def odd_spans(rng, ticks):
    """Returns a few spans that end on or beside ticks, and leave most of the log."""
    spans = []
    for _ in range(rng.randint(1, min(len(ticks) // 30, 12))):
        at = rng.choice([0, len(ticks) - 1, *rng.sample(range(len(ticks)), 8)])
        last = min(at + rng.choice([0, 0, 1, 3, len(ticks) // 50]), len(ticks) - 1)
        ends = [min(max(ticks[i] + rng.randint(-1, 1), 0), LATEST) for i in (at, last)]
        spans.append(sorted(ends))

    return tuple(spans)


def odd_bounces(rng, ticks):
    """Returns a wait that keeps all of these ticks, and some more times that it drops."""
    shortest = min(late - early for early, late in zip(ticks, ticks[1:])) // 1000
    wait = 1000 * rng.choice([1, shortest, rng.randint(1, shortest)])
    delays = [1, wait - 1, rng.randrange(1, wait)]
    bouncing = rng.choices(ticks, k=rng.choice([1, 30, len(ticks)]))
    return wait, {min(tick + rng.choice(delays), LATEST) for tick in bouncing}


def with_bounces(listed, kept, dropped):
    """Moves each jolt's end to the last time that's dropped before the next tick kept."""
    ends = {in_seconds(kept[bisect(kept, time) - 1]): in_seconds(time) for time in sorted(dropped)}
    return re.sub(r"\S+(?= jolt,)", lambda end: ends.get(end[0], end[0]), listed)


def run(command, options):
    args = ["--max-missed", str(options.max_missed), "--max-slip", f"{options.max_slip // 1000}us"]
    if options.wait is not None:
        args += ["--debounce", f"{options.wait // 1000}us"]
    if options.spans:
        args += ["--leave-out", "spans.txt"]
        with open("spans.txt", "w") as file:
            file.writelines(f"{in_seconds(a)} {in_seconds(b)}\n" for a, b in options.spans)

    return subprocess.check_output([PROGRAM, command, "odd.log", *args], encoding="utf-8")


def check_against_model(kept, options):
    """Checks both commands on odd.log, which has these ticks outside the spans."""
    beat, stretches, stops = plain_stretches(kept, options)
    jolts = [plain_jolts(stretch, options.max_slip) for stretch in stretches]
    lines = [stop + each for stop, each in zip(["", *stops], jolts)]
    listed = run("upsets", options)
    assert listed == ("".join(lines) or "# no stops or jolts\n"), listed[:1000]

    report = run("report", options)
    try:
        check_report(report, kept, beat, stretches)
    except AssertionError:
        print(report)
        raise

    return report


def check_spans(ticks, kept, options):
    """Returns the report's lines, but for the one that counts the ticks left out."""
    report = check_against_model(kept, options).splitlines()
    assert number_in(report.pop(1), r"Left out ([\d,]+) tick") == len(ticks) - len(kept)
    return report


def check_other_ticks_in_spans(rng, kept, others, options, report):
    """They change nothing but that line."""
    write_log(rng, sorted(others.union(kept)), places=9)
    first, _, *rest = run("report", options).splitlines()
    assert [first, *rest] == report


def check_bounces(rng, kept, others, options, report):
    """They change nothing but the jolts' ends, and the counts, which have each tick once."""
    listed = run("upsets", options)
    wait, bounces = odd_bounces(rng, kept)
    logged = sorted(bounces.union(others, kept))
    in_spans = {
        time for a, b in options.spans for time in logged[bisect(logged, a - 1) : bisect(logged, b)]
    }
    write_log(rng, logged, places=9)

    debounced = replace(options, wait=wait)
    dropped = bounces.difference(kept, in_spans)
    assert run("upsets", debounced) == with_bounces(listed, kept, dropped)
    first, second, third, *rest = run("report", debounced).splitlines()
    assert [first, *rest] == report
    assert number_in(second, r"Left out ([\d,]+) tick") == len(in_spans)
    assert number_in(third, r"Dropped ([\d,]+)") == len(logged) - len(kept) - len(in_spans)


def check_seed(seed):
    """Makes four checks. Each starts from the odd.log that the one before it left."""
    rng = random.Random(seed)
    places = rng.choice([9, 9, 9, 6, 6, 3, 0, rng.randrange(10)])
    count = 70_000 if seed % 25 == 0 else rng.randrange(30, 1 << rng.randrange(6, 14))
    ticks = odd_ticks(rng, count, unit=10 ** (9 - places))
    write_log(rng, ticks, places)
    options = Options(
        max_missed=rng.choice([0, 2, 31, 32, 1000, 1000]),
        max_slip=rng.choice([0, 1000, SECOND // 100, SECOND // 100, 86_400 * SECOND]),
    )
    check_against_model(ticks, options)

    spans = odd_spans(rng, ticks)
    options = replace(options, spans=spans)
    kept = [tick for tick in ticks if not any(start <= tick <= end for start, end in spans)]
    report = check_spans(ticks, kept, options)

    others = {rng.randint(start, end) for start, end in spans for _ in range(rng.randrange(99))}
    check_other_ticks_in_spans(rng, kept, others, options, report)
    check_bounces(rng, kept, others, options, report)


for seed in range(int(sys.argv[1]) if sys.argv[1:] else 250):
    try:
        check_seed(seed)
    except (AssertionError, subprocess.CalledProcessError):
        print(f"That was the log of seed {seed}.")
        raise
