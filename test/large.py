#!/usr/bin/env python3
"""Runs the built program, $PROGRAM, on classes that are too large for the model in the tests."""
from collections import Counter
from math import comb, factorial

from classes import EVEN_WISHES, TWENTY_EIGHT
from tool import ask, check, class_file


def counts(*numbers):
    return 0, [f"{number} divisions" for number in numbers]


def equal_teams(pupils, size):
    teams = pupils // size
    return factorial(pupils) // (factorial(size) ** teams * factorial(teams))


def equal_teams_apart(pupils, size, pairs):
    """Keeps some separate pairs apart, by inclusion and exclusion of those who are together."""

    def ways(pairs, singles):
        if pairs == 0:
            return equal_teams(singles, size)
        return sum(
            comb(pairs - 1, more) * comb(singles, rest) * ways(pairs - 1 - more, singles - rest)
            for more in range(min(pairs, size // 2))
            if (rest := size - 2 - 2 * more) <= singles
        )

    return sum((-1) ** n * comb(pairs, n) * ways(n, pupils - 2 * n) for n in range(pairs + 1))


def one_team_each(project_count, wishes, least, most):
    """Counts divisions a pupil at a time, by how full each project is, and lists no teams."""
    ways = Counter({(0,) * project_count: 1})
    for wanted in wishes:
        earlier, ways = ways, Counter()
        for sizes, count in earlier.items():
            for p in wanted:
                if sizes[p] < most:
                    ways[sizes[:p] + (sizes[p] + 1,) + sizes[p + 1 :]] += count
    return sum(count for sizes, count in ways.items() if min(sizes) >= least)


# Any three of 24 pupils may be a team.
threes = class_file(["size 3"], [[0]] * 24)
code, lines = ask(threes, "count", "fix P0 s5 s9 s23", "partners s9", "draw")
check((code, lines[:2]), counts(equal_teams(24, 3), equal_teams(21, 3)))
check(lines[2], "s9: s5 s23")
check((len(lines[4:]), "  P0: s5 s9 s23" in lines), (8, True))

# Half of the pupils, or all of them, have somebody to be kept apart from.
for pupils, size, pairs in [(24, 3, 6), (20, 4, 10), (18, 6, 9)]:
    apart = [(s, pupils - 1 - s) for s in range(pairs)]
    text = class_file([f"size {size}"], [[0]] * pupils, apart)
    check(ask(text, "count"), counts(equal_teams_apart(pupils, size, pairs)))

# Seventy pupils work alone, so their tally reaches 70, far higher than in the model's classes.
for teams, expected in [("0-69", "0 divisions"), ("65-70", "1 division"), ("71", "0 divisions")]:
    check(ask(class_file([f"size 1 teams {teams}"], [[0]] * 70), "count"), (0, [expected]))

# Here the limit on teams says how many pupils take the first project.
for least, most in [(0, 7), (9, 9), (3, 16), (15, 18)]:
    text = class_file([f"size 1 teams {least}-{most}", "size 1"], [[0, 1]] * 18)
    check(ask(text, "count"), counts(sum(comb(18, n) for n in range(least, most + 1))))

# Each pupil has three wishes among eight projects. The first 25 fit within the default limit, but
# all 30 need about 4 GiB.
projects = ["size 3-4 teams 1"] * 8
expected = one_team_each(8, EVEN_WISHES[:25], 3, 4)
check(ask(class_file(projects, EVEN_WISHES[:25]), "count"), counts(expected))
check(ask(class_file(projects, EVEN_WISHES), "count"), (3, []))

# A class that's split in two has millions of teams, and each state fits just one of them.
halves = class_file(["size 12 teams 1"] * 2, [[0, 1]] * 24)
check(ask(halves, "count"), counts(comb(24, 12)))

# Its last division is the longest walk through the diagram that a swap can have.
code, lines = ask(halves, f"show {comb(24, 12)}", f"swap {comb(24, 12)} s0 s23", seconds=60)
before, after = ([set(line.split()) for line in lines[at : at + 2]] for at in [1, 4])
check((code, after), (0, [team ^ {"s0", "s23"} for team in before]))

# With one of its teams fixed, it's the only division, and an unfix finds it again.
team = sorted(before[0] - {"P0:"})
code, lines = ask(halves, f"fix P0 {' '.join(team)}", f"unfix {team[0]} 1", seconds=60)
check((code, lines[-1]), (0, f"Division 1 is now Division {comb(24, 12)}"))

# A whole school, whose count has 478 digits.
school = class_file(["size 1"] * 3, [[0, 1, 2]] * 1000)
check(ask(school, "count"), counts(3**1000))

# Each pupil's project is a digit of the index in base 3, so a swap moves the first pupil's 2.
code, lines = ask(school, *(f"swap {2 * 3**999 + 1} s0 s{s}" for s in range(1, 1000)), seconds=60)
numbers = [int(line.split()[1]) for line in lines if line.startswith("Division")]
check((code, numbers), (0, [2 * 3 ** (999 - s) + 1 for s in range(1, 1000)]))

# The first has too many teams for the default limit, and the second too many states.
check(ask(class_file(["size 10"], [[0]] * 60), "count"), (3, []))
check(ask(class_file(["size 4"], [[0]] * 32), "count"), (3, []))

# This class is too complex with its third wishes, but has no need of them.
wishes = "542 124 123 521 431 651 453 203 625 142 041 530 251 150 "
wishes += "316 420 126 024 256 321 310 032 045 652 145 536 326 640"
text = class_file(["size 3-5 teams 1"] * 7, wishes.split(), [(16, 18), (2, 9), (11, 19), (15, 16)])
check(ask(text, "count", "--memory", "64M"), (3, []))
check(
    ask(text, "count", "best", "--wishes", "2", "--memory", "64M"),
    (0, ["2221654 divisions", "2 divisions", "  wish 1: 27 pupils", "  wish 2: 1 pupil"]),
)

check(
    ask(TWENTY_EIGHT, "best", "best off", "--memory", "336M"),
    (0, ["7000 divisions", "  wish 1: 28 pupils", "477525117060 divisions"]),
)

# Sixty pupils need every wish number up to 60, which no one machine word could rank.
wishes = [[*range(61, 61 + s), s, s + 1] for s in range(60)]
text = class_file(["size 1 teams 0-1"] * 61 + ["size 61"] * 60, wishes)
check(ask(text, "best"), (0, ["1 division"] + [f"  wish {n + 1}: 1 pupil" for n in range(60)]))

# Millions of nodes and 2,000 wishes each are quick, since only the first two wishes are needed.
text = class_file(["size 1 teams 0-4"] * 2000, [range(2000)] * 8)
check(
    ask(text, "best", seconds=30),
    (0, [f"{comb(8, 4)} divisions", "  wish 1: 4 pupils", "  wish 2: 4 pupils"]),
)
