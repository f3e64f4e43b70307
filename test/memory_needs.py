#!/usr/bin/env python3
"""Checks that ordinary classes need no more memory than was recorded for them, give or take."""
from classes import THIRTY, TWENTY_EIGHT, TWENTY_SEVEN, random_class
from peak import MIB, fits, peak_of, run_within, write
from tool import ask, check, class_file

check(ask(THIRTY, "count"), (0, ["13847263966550 divisions"]))
check(ask(TWENTY_EIGHT, "count", "--memory", "336M"), (0, ["477525117060 divisions"]))
check(ask(TWENTY_SEVEN, "count", "--memory", "208M"), (0, ["113386780330 divisions"]))

# Each class has the lowest limit that it fitted in before there was best, and its peak, in MiB.
NEEDS = [
    ("thirty", THIRTY, 727, 678),
    ("twenty-eight", TWENTY_EIGHT, 269, 209),
    ("twenty-seven", TWENTY_SEVEN, 187, 99),
    ("five-projects-0", random_class(0, 27, 5, "size 3-4 teams 1-2", 2), 83, 57),
    ("five-projects-1", random_class(1, 27, 5, "size 3-4 teams 1-2", 2), 99, 63),
    ("five-projects-2", random_class(2, 27, 5, "size 3-4 teams 1-2", 2), 275, 210),
    ("six-projects-0", random_class(0, 30, 6, "size 3-4 teams 1-2", 2), 100, 69),
    ("six-projects-1", random_class(1, 30, 6, "size 3-4 teams 1-2", 2), 196, 123),
    ("six-projects-2", random_class(2, 30, 6, "size 3-4 teams 1-2", 2), 250, 170),
    ("three-sizes", random_class(2, 26, 6, "size 2-4 teams 0-2", 2), 89, 50),
    ("one-team-each", random_class(2, 30, 8, "size 3-4 teams 1", 3), 238, 148),
    ("no-quota", random_class(1, 28, 5, "size 3-4", 2), 252, 147),
    ("mostly-nodes", class_file(["size 3"], [[0]] * 24), 413, 301),
]

# A limit may rise by a twentieth, best and all. Nor may it fall by a tenth, since a gain that wasn't
# recorded could hide a later loss. A peak has more leeway, since the freed blocks that the allocator
# holds on to differ by some 20 MiB from one kind of build to another.
faults = []
for name, text, limit, peak in NEEDS:
    write(name, text)
    run = run_within(name, limit * MIB * 21 // 20, ["count", "best", "teams"])
    if run.returncode != 0:
        faults.append(f"{name} needs a limit over a twentieth above {limit}M")
    elif peak_of(run) > (peak + max(peak // 5, 24)) * MIB:
        faults.append(f"{name} peaks at {peak_of(run) // MIB} MiB, well above {peak}")
    elif fits(name, limit * MIB * 9 // 10, ["count"]):
        faults.append(f"{name} needs a limit well below {limit}M, so record that")

check(faults, [])
