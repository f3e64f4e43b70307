#!/usr/bin/env python3
"""Runs the built program, $PROGRAM, on classes that are too large for the model in the tests."""
import os
import subprocess
from collections import Counter
from math import comb, factorial


def ask(projects, wishes, *arguments):
    with open("class", "w") as file:
        for project, limits in enumerate(projects):
            print(f"project P{project} {limits}", file=file)
        for pupil, wanted in enumerate(wishes):
            print(f"pupil s{pupil} wants", *(f"P{project}" for project in wanted), file=file)

    command = [os.environ["PROGRAM"], "class", *arguments]
    run = subprocess.run(command, capture_output=True, text=True)
    return run.returncode, run.stdout.splitlines()


def check(actual, expected):
    assert actual == expected, f"expected {expected}, but got {actual}"


def counts(*numbers):
    return 0, [f"{number} divisions" for number in numbers]


def equal_teams(pupils, size):
    teams = pupils // size
    return factorial(pupils) // (factorial(size) ** teams * factorial(teams))


def one_team_each(project_count, wishes, least, most):
    """Counts divisions a pupil at a time, by how full each project is, and lists no teams."""
    ways = Counter({(0,) * project_count: 1})
    for wanted in wishes:
        earlier, ways = ways, Counter()
        for sizes, count in earlier.items():
            for p in wanted:
                if sizes[p] < most:
                    ways[sizes[:p] + (sizes[p] + 1,) + sizes[p + 1 :]] += count
    return sum(count for sizes, count in ways.items() if min(sizes) >= least)


# Any three of 24 pupils may be a team.
code, lines = ask(["size 3"], [[0]] * 24, "count", "fix P0 s5 s9 s23", "partners s9", "draw")
check((code, lines[:2]), counts(equal_teams(24, 3), equal_teams(21, 3)))
check(lines[2], "s9: s5 s23")
check((len(lines[4:]), "  P0: s5 s9 s23" in lines), (8, True))

# Each pupil has three wishes among eight projects. The first 25 fit within the default limit, but
# all 30 need about 4 GiB.
projects = ["size 3-4 teams 1"] * 8
wishes = [[s % 8, (s + 1 + s // 10) % 8, (s + 4 + s % 3) % 8] for s in range(30)]
check(ask(projects, wishes[:25], "count"), counts(one_team_each(8, wishes[:25], 3, 4)))
check(ask(projects, wishes, "count"), (3, []))

# A class that's split in two has millions of teams, and each state fits just one of them.
check(ask(["size 12 teams 1"] * 2, [[0, 1]] * 24, "count"), counts(comb(24, 12)))

# A whole school, whose count has 478 digits.
check(ask(["size 1"] * 3, [[0, 1, 2]] * 1000, "count"), counts(3**1000))

# The first has too many teams for the default limit, and the second too many states.
check(ask(["size 10"], [[0]] * 60, "count"), (3, []))
check(ask(["size 4"], [[0]] * 32, "count"), (3, []))
