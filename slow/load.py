#!/usr/bin/env python3
# Times builds of the program in turns, on four months of ticks, and checks that they print the
# same. It needs 540 MB in the temporary folder.
#
#     slow/load.py tmp/old tmp/pendulum
import hashlib
import os
import statistics
import subprocess
import sys
import tempfile
import time

PROGRAMS = [os.path.abspath(path) for path in sys.argv[1:] or [os.environ["PROGRAM"]]]
INVENT = ["invent", "--miss", "0.001"]
ROUNDS = 11


def run(program, args, output):
    """Returns the milliseconds that a command took, and its peak memory in megabytes."""
    if os.path.exists(output):
        os.remove(output)

    with open(output, "wb") as file:
        start = time.perf_counter()
        _, status, usage = os.wait4(subprocess.Popen([program, *args], stdout=file).pid, 0)
        elapsed = time.perf_counter() - start

    assert status == 0, (program, args)
    return elapsed * 1000, usage.ru_maxrss / 1000


def digest(path):
    with open(path, "rb") as file:
        return hashlib.file_digest(file, "sha1").digest()


def write_in_unix_time(source, target):
    """Copies a log in Unix time to the microsecond, with three stops of an hour."""
    offset = 1_799_193_600_000_000
    with open(source, "rb") as lines, open(target, "w") as out:
        for number, line in enumerate(lines):
            if number in (2_300_000, 5_100_000, 8_200_000):
                offset += 3_600_370_000
            out.write("%d.%06d\n" % divmod(int(line.replace(b".", b"")) // 1000 + offset, 10**6))


with tempfile.TemporaryDirectory() as folder:
    os.chdir(folder)
    run(PROGRAMS[0], INVENT, "invented.log")
    write_in_unix_time("invented.log", "unix.log")
    os.sync()

    totals = dict.fromkeys(PROGRAMS, 0)
    jobs = [(10, ["report", "invented.log"]), (10, ["report", "unix.log"]), (2, INVENT)]
    for times, args in jobs:
        results, outputs = {program: [] for program in PROGRAMS}, set()
        for _ in range(ROUNDS):
            for program in PROGRAMS:
                results[program].append(run(program, args, "out"))
                outputs.add(digest("out"))

        assert len(outputs) == 1, f"the outputs of {args} differ"
        for program, runs in results.items():
            elapsed, memory = map(statistics.median, zip(*runs))
            totals[program] += times * elapsed
            print(f"{' '.join(args):20} {elapsed:6.1f} ms {memory:4.0f} MB  {program}")

    for program, total in totals.items():
        print(f"{'20 reports, 2 logs':20} {total:6.0f} ms          {program}")
