# Writes large logs and measures the built program, $PROGRAM, for the scripts in this folder.
import os
import subprocess
import time
from dataclasses import dataclass

PROGRAM = os.environ["PROGRAM"]
MAX_BYTES = 300_000_000
MAX_SECONDS = 3


@dataclass
class Run:
    exit_code: int
    stdout: str
    stderr: str
    seconds: float
    peak_bytes: int


def measure(*args, stdin=None):
    start = time.perf_counter()
    pipes = {"stdout": subprocess.PIPE, "stderr": subprocess.PIPE}
    process = subprocess.Popen([PROGRAM, *args], stdin=stdin, **pipes)
    stdout, stderr = process.stdout.read(), process.stderr.read()
    _, status, usage = os.wait4(process.pid, 0)

    # Other scripts may be running too, and time that's spent waiting for a core isn't counted.
    seconds = min(time.perf_counter() - start, usage.ru_utime + usage.ru_stime)
    exit_code = os.waitstatus_to_exitcode(status)
    return Run(exit_code, stdout.decode(), stderr.decode(), seconds, usage.ru_maxrss * 1024)


def lines_within_limits(*args):
    """Returns what a command prints for ticks.log. It has three seconds and 300 MB."""
    run = measure(*args, "ticks.log")
    assert run.exit_code == 0, (args, run.exit_code, run.stderr)
    assert run.seconds < MAX_SECONDS, (args, run.seconds)
    assert run.peak_bytes < MAX_BYTES, (args, run.peak_bytes)
    return run.stdout.splitlines()


def write_repeated_log(block, count):
    """Fills ticks.log with copies of 1,000 seconds of lines, whose @ stands for the thousands."""
    with open("ticks.log", "w") as log:
        log.writelines(block.replace("@", str(thousands)) for thousands in range(count))


def write_spans(name, lines):
    with open(name, "w") as file:
        file.write("\n".join(lines))
