#!/usr/bin/env python3
"""Measures the built program's peak memory against --memory, on classes that each fill another of
its tables. It also tries the lowest limit that each class fits in, where the least is to spare."""
import os
import subprocess
import sys

from tool import check, class_file

KIB, MIB = 1 << 10, 1 << 20
TOO_COMPLEX = 3

# The kernel starts a child's peak at its parent's size, so Python is too large to be the parent.
TIME = "/usr/bin/time"
if sys.platform != "linux" or not os.path.exists(TIME):
    with open(os.environ["SKIP_FILE"], "w") as file:
        file.write("measuring memory needs Linux and GNU time")
    sys.exit(0)


def fits(name, limit):
    """Returns whether the class is accepted. Either way, the program has to stay in the limit."""
    questions = ["count", "partners s0", "draw", "teams all"]
    command = [os.environ["PROGRAM"], name, *questions, "--memory", f"{limit // KIB}K"]
    run = subprocess.run([TIME, "--format=%M", *command], capture_output=True)
    peak = int(run.stderr.split()[-1]) * KIB
    assert peak <= limit, f"{name}: {peak / MIB:.1f} MiB at a limit of {limit / MIB:.1f} MiB"
    if run.returncode != 0:
        check((run.returncode, run.stdout), (TOO_COMPLEX, b""), name)
    return run.returncode == 0


def measure(name, text, most, should_fit):
    """Doubles the limit until the class fits, and then closes in on the lowest that it fits in."""
    with open(name, "w") as file:
        file.write(text)

    high = 4 * MIB  # A development build takes over 2 MiB just to start.
    while high <= most and not fits(name, high):
        high *= 2
    check(high <= most, should_fit, name)

    low = high // 2
    for _ in range(4 if should_fit else 0):
        middle = (low + high) // 2
        low, high = (low, middle) if fits(name, middle) else (middle, high)


# These never fit, so the table that they're named for grows until it's refused.
measure("teams", class_file(["size 10"], [[0]] * 60), 1024 * MIB, False)
measure("edges", class_file(["size 4"], [[0]] * 32), 1024 * MIB, False)
measure("states", class_file(["size 1 teams 0-150", "size 1"], [[0, 1]] * 300), 512 * MIB, False)
measure("headcounts", class_file(["size 1"], [[0]] * 50_000), 512 * MIB, False)

measure("nodes", class_file(["size 3"], [[0]] * 24), 512 * MIB, True)
limbs = class_file(["size 1", "size 1", "size 3"], [[0, 1]] * 1100 + [[2]] * 21)
measure("limbs", limbs, 512 * MIB, True)
measure("choices", class_file(["size 10 teams 1"] * 2, [[0, 1]] * 20), 128 * MIB, True)
measure("wishes", class_file(["size 1"] * 500, [range(500)] * 200), 128 * MIB, True)
measure("blank-lines", class_file(["size 1"], [[0]]) + "\n" * 1_100_000, 64 * MIB, True)

# These have thousands of small layers, whose spare room the allocator can't use for anything else.
measure("stages", class_file(["size 1 teams 0-2"] * 3000, [range(3000)] * 5), 128 * MIB, True)
measure("layers", class_file(["size 1 teams 0-4"] * 2000, [range(2000)] * 8), 1024 * MIB, True)
measure("groups", class_file(["size 3"] * 40, [[s // 15] for s in range(600)]), 1024 * MIB, True)
