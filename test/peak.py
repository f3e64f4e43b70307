"""Measures the built program's peak memory against --memory."""
import os
import subprocess
import sys

from tool import check

KIB, MIB = 1 << 10, 1 << 20
TOO_COMPLEX = 3
QUESTIONS = ["count", "partners s0", "draw", "best", "draw", "teams all"]

# The kernel starts a child's peak at its parent's size, so Python is too large to be the parent.
TIME = "/usr/bin/time"
if sys.platform != "linux" or not os.path.exists(TIME):
    with open(os.environ["SKIP_FILE"], "w") as file:
        file.write("measuring memory needs Linux and GNU time")
    sys.exit(0)


def write(name, text):
    with open(name, "w") as file:
        file.write(text)


def peak_of(run):
    return int(run.stderr.split()[-1]) * KIB


def run_within(name, limit, questions=(), script=b""):
    """Runs the program with the script as its input, and checks that it stays in the limit."""
    command = [os.environ["PROGRAM"], name, *questions, "--memory", f"{limit // KIB}K"]
    run = subprocess.run([TIME, "--format=%M", *command], input=script, capture_output=True)
    peak = peak_of(run)
    assert peak <= limit, f"{name}: {peak / MIB:.1f} MiB at a limit of {limit / MIB:.1f} MiB"
    return run


def fits(name, limit, questions=QUESTIONS):
    """Returns whether the class is accepted. Either way, the program has to stay in the limit."""
    run = run_within(name, limit, questions)
    if run.returncode != 0:
        check((run.returncode, run.stdout), (TOO_COMPLEX, b""), name)
    return run.returncode == 0


def lowest_limit(name, low, high, questions, gap, percent=0):
    """Closes in on the lowest limit that the class fits in, which is above `low` and at most `high`.
    The result may be too high by `gap` bytes or by that percentage, whichever is more."""
    while high - low > max(gap, high * percent // 100):
        middle = (low + high) // 2
        low, high = (low, middle) if fits(name, middle, questions) else (middle, high)
    return high


def measure(name, text, most, should_fit, questions=QUESTIONS):
    """Doubles the limit until the class fits, and then closes in on the lowest that it fits in."""
    write(name, text)
    high = 4 * MIB  # A development build takes over 2 MiB just to start.
    while high <= most and not fits(name, high, questions):
        high *= 2
    check(high <= most, should_fit, name)
    if should_fit:
        lowest_limit(name, high // 2, high, questions, gap=high // 32)
