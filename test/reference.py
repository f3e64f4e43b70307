#!/usr/bin/env python3
"""Compares the built program with a plain recursive count, on random classes of 8 to 120 pupils
that have pairs to keep apart and limits on their numbers of teams. A division that the search
missed, or counted twice, would show here. So would one that best wrongly kept or left out, and a
swap that was wrongly answered or refused."""
import random
from collections import Counter, namedtuple
from functools import cache
from itertools import combinations, zip_longest

from tool import ask, check, class_file

# Both are ranges, and team_counts is None if there's no limit.
Project = namedtuple("Project", "sizes team_counts")
Class = namedtuple("Class", "projects wishes apart")

# How many divisions remain, the teams that are in any of them, and what each division costs.
Remaining = namedtuple("Remaining", "count teams cost")

# The questions that fix some teams and may turn best on, those teams, and what then remains.
Scene = namedtuple("Scene", "setup fixed remaining")

BASE = 1000  # This is more than any class has pupils.


def allowed_teams(group):
    """Returns each team as its project and a set of pupils."""
    return [
        (p, frozenset(members))
        for p, project in enumerate(group.projects)
        if project.team_counts != range(1)
        for size in project.sizes
        for members in combinations([s for s, ps in enumerate(group.wishes) if p in ps], size)
        if not any(one in members and other in members for one, other in group.apart)
    ]


def wish_number(group, pupil, project):
    ranked = [p for p in group.wishes[pupil] if group.projects[p].team_counts != range(1)]
    return ranked.index(project) + 1


def team_cost(group, team):
    """A cost has a digit for each wish number, which says how many pupils get it."""
    project, members = team
    return sum(BASE ** wish_number(group, s, project) for s in members)


def solve(group, fixed):
    """Returns what remains with best off, and with it on. The first pupil who is left tries each of
    their teams."""
    led_by = [[] for _ in group.wishes]
    for team in allowed_teams(group):
        led_by[min(team[1])].append(team)

    # Each state has its ways to go on, which are a team and an earlier state. State 0 is the end.
    ways = [[]]

    @cache
    def wanted_by(pupils):
        return {p for s in pupils for p in group.wishes[s]}

    def state(left, tallies):
        """Returns None if the pupils who are left can't be placed."""
        # Once nobody who is left wants a project, its tally is checked and forgotten.
        wanted = wanted_by(left)
        for p, tally in tallies:
            if p not in wanted and tally not in group.projects[p].team_counts:
                return None
        return place(left, tuple((p, n) for p, n in tallies if p in wanted)) if left else 0

    @cache
    def place(left, tallies):
        found = []
        for team in led_by[min(left)]:
            if team[1] <= left:
                rest = state(left - team[1], [(p, n + (p == team[0])) for p, n in tallies])
                if rest is not None:
                    found.append((team, rest))
        ways.append(found)
        return len(ways) - 1 if found else None

    left = frozenset(range(len(group.wishes))).difference(*(members for _, members in fixed))
    limited = [p for p, project in enumerate(group.projects) if project.team_counts is not None]
    start = state(left, [(p, sum(team[0] == p for team in fixed)) for p in limited])
    if start is None:
        return [Remaining(0, set(), 0)] * 2

    # The best divisions are the cheapest. With best off, they all cost 0.
    costs = {team: team_cost(group, team) for team in allowed_teams(group)}
    return [cheapest(ways, start, fixed, table) for table in [dict.fromkeys(costs, 0), costs]]


def cheapest(ways, start, fixed, costs):
    counts, least, kept = [1], [0], [[]]
    for found in ways[1:]:
        totals = [costs[team] + least[rest] for team, rest in found]
        least.append(min(totals, default=0))
        kept.append([way for way, total in zip(found, totals) if total == least[-1]])
        counts.append(sum(counts[rest] for _, rest in kept[-1]))

    teams, reached = set(fixed), {start}
    for state in range(start, 0, -1):
        for team, rest in kept[state] if state in reached else []:
            teams.add(team)
            reached.add(rest)
    return Remaining(counts[start], teams, least[start] + sum(costs[team] for team in fixed))


def random_project(rng):
    least_size, least_teams = rng.choice([1, 1, 2, 2, 3]), rng.choice([0, 0, 1, 1, 2])
    team_counts = range(least_teams, least_teams + rng.randint(1, 4))
    sizes = range(least_size, least_size + rng.randint(1, 3))
    return Project(sizes, team_counts if rng.random() < 0.7 else None)


def dense_class(rng):
    """Anybody may want any project."""
    projects = [random_project(rng) for _ in range(rng.randint(2, 5))]
    pupils = range(rng.randint(8, 13))
    wishes = [rng.sample(range(len(projects)), rng.randint(1, len(projects))) for _ in pupils]
    density = rng.choice([0.05, 0.15, 0.4])
    apart = [pair for pair in combinations(pupils, 2) if rng.random() < density]
    return Class(projects, wishes, apart)


def long_class(rng):
    """Each project shares its pupils with its neighbors, so even a large class can be counted."""
    pupils = range(rng.randint(30, 120))
    projects = [random_project(rng) for _ in range(len(pupils) // 4 + 2)]
    # Larger teams would too often leave some corner of the class with no division.
    projects = [project._replace(sizes=range(1, project.sizes.stop)) for project in projects]
    wishes = [[s // 4, s // 4 + 1] for s in pupils]
    apart = [(s, s + rng.randint(1, 4)) for s in pupils[:-4] if rng.random() < 0.3]
    return Class(projects, wishes, apart)


def limits(project):
    sizes, counts = project
    return f"size {sizes[0]}-{sizes[-1]}" + (f" teams {counts[0]}-{counts[-1]}" if counts else "")


def plural(number, noun):
    return f"{number} {noun}{'' if number == 1 else 's'}"


class Listing:
    """A class as the program sees it. The file has the pupils in another order, so that the program
    has to find a good one itself."""

    def __init__(self, group, rng):
        self.group = group
        self.listed = rng.sample(range(len(group.wishes)), len(group.wishes))
        self.text = class_file(
            map(limits, group.projects),
            [group.wishes[s] for s in self.listed],
            [self.places_in_file(pair) for pair in group.apart],
        )

    def places_in_file(self, pupils):
        return [self.listed.index(s) for s in pupils]

    def names(self, pupils):
        return " ".join(f"s{place}" for place in sorted(self.places_in_file(pupils)))

    def team_lines(self, teams):
        ordered = sorted(teams, key=lambda team: (team[0], sorted(self.places_in_file(team[1]))))
        lines = [f"P{p}: {self.names(members)}" for p, members in ordered]
        return lines + [plural(len(teams), "team")]

    def answers(self, remaining):
        """Returns what a count prints, and then teams and partners."""
        total, teams, cost = remaining
        lines = [plural(total, "division")]
        for wish in range(1, len(self.group.projects) + 1):
            if count := cost // BASE**wish % BASE:
                lines.append(f"  wish {wish}: {plural(count, 'pupil')}")
        lines += self.team_lines(teams)
        for s in self.listed:
            partners = set().union(*(members for _, members in teams if s in members)) - {s}
            lines.append(f"{self.names([s])}: {self.names(partners) or '(nobody)'}")
        return lines

    def shown_teams(self, lines):
        """Reads the teams of the last division that was printed."""
        teams = set()
        for line in "\n".join(lines).split("Division")[-1].splitlines()[1:]:
            project, *words = line.split()
            members = frozenset(self.listed[int(word[1:])] for word in words if word[0] == "s")
            teams.add((int(project[1:-1]), members))
        return teams


def check_answers(listing, rng):
    """Asks everything with best on and off, fixes a team and asks again, a few times. Returns the
    class's count, and the scenes after the last fix, with best off and on."""
    # Best is on at each fix, which mostly overrules it.
    questions, expected = ["teams all", "best"], listing.team_lines(allowed_teams(listing.group))
    fixed, fixes, totals, lists = [], [], [], ["teams", "partners"]
    for _ in range(3):
        every, best = solve(listing.group, fixed)
        totals.append(every.count)
        questions += [*lists, "best off", *lists, "best", *lists]
        expected += listing.answers(best) + listing.answers(every) + listing.answers(best)

        choices = sorted(every.teams.difference(fixed), key=lambda team: (team[0], sorted(team[1])))
        if not choices or len(totals) == 3:
            break
        fixed.append(rng.choice(choices))
        fixes.append(f"fix P{fixed[-1][0]} {listing.names(fixed[-1][1])}")
        questions.append(fixes[-1])

    code, lines = ask(listing.text, *questions)
    for line, expected_line in zip_longest([code, *lines], [0, *expected]):
        check(line, expected_line, f"{listing.text}{questions}")

    return totals[0], [Scene(fixes, fixed, every), Scene(fixes + ["best"], fixed, best)]


def check_numbering(listing, scene):
    """Each division is checked as it's shown, so if these all differ, they're all that remain."""
    count = scene.remaining.count
    code, lines = ask(listing.text, *scene.setup, *(f"show {n + 1}" for n in range(count)))
    parts = "\n".join(lines).split("Division")[1:]
    shown = {part.partition("\n")[2].strip() for part in parts}
    check((code, len(shown)), (0, count), f"{listing.text}{scene.setup}")


def swap_remains(group, scene, swapped):
    """A swap keeps the numbers of teams. So its result remains if it has the fixed teams and only
    allowed ones, and while best is on, if it costs the same."""
    if not set(scene.fixed) <= swapped <= set(allowed_teams(group)):
        return False
    cost = sum(team_cost(group, team) for team in swapped)
    return "best" not in scene.setup or cost == scene.remaining.cost


def check_swaps(listing, scene, rng):
    """Tries a few swaps in one division. Returns how many were answered, and how many refused."""
    group, text, setup = listing.group, listing.text, scene.setup
    number = rng.randrange(scene.remaining.count) + 1
    start = ask(text, *setup, f"show {number}")[1]
    teams = listing.shown_teams(start)
    project_of = {s: p for p, members in teams for s in members}
    pupils = range(len(group.wishes))
    pairs = [(a, b) for a, b in combinations(pupils, 2) if project_of[b] in group.wishes[a]]
    outcomes = Counter()
    for pair in map(set, rng.sample(pairs, min(len(pairs), 6))):
        swapped = {(p, members ^ pair if members & pair else members) for p, members in teams}
        are_teammates = any(pair <= members for _, members in teams)
        is_answered = not are_teammates and swap_remains(group, scene, swapped)
        outcomes["answered" if is_answered else "refused"] += 1

        names = listing.names(pair)
        context = f"{text}{setup} swap {number} {names}"
        code, lines = ask(text, *setup, f"swap {number} {names}")
        check(code, 0 if is_answered else 1, context)
        if is_answered:
            check(listing.shown_teams(lines), swapped, context)
            found = lines[-len(teams) - 1].split()[1]
            check(ask(text, *setup, f"swap {found} {names}"), (0, start), context)

    return outcomes


def compare(make_class, count):
    """Checks this many random classes. Returns their counts, and how their swaps turned out."""
    totals, swaps = [], Counter()
    for rng in map(random.Random, range(count)):
        listing = Listing(make_class(rng), rng)
        total, scenes = check_answers(listing, rng)
        totals.append(total)
        for scene in scenes:
            if 0 < scene.remaining.count <= 1000:
                check_numbering(listing, scene)
            if scene.remaining.count > 0:
                swaps += check_swaps(listing, scene, rng)

    return totals, swaps


# The comparison would show little if most classes had no divisions, or only a few.
dense_totals, dense_swaps = compare(dense_class, 120)
assert sum(total == 0 for total in dense_totals) >= 10, dense_totals
assert sum(total > 1000 for total in dense_totals) >= 30, dense_totals
long_totals, long_swaps = compare(long_class, 24)
assert sum(total >= 2**64 for total in long_totals) >= 8, long_totals
all_swaps = dense_swaps + long_swaps
assert all_swaps["answered"] >= 100 and all_swaps["refused"] >= 100, all_swaps
