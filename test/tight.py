#!/usr/bin/env python3
"""Lists the teams of random classes whose pairs to keep apart only just allow a team of the size
that's asked for, or only just don't. There are few such teams among a great many near misses, and
the program has to find them all in seconds."""
import random
from functools import cache
from itertools import combinations, zip_longest

from tool import ask, check, class_file


def teams_by_size(pupil_count, apart):
    """Returns how many groups of each size have no pair that must be kept apart."""
    rivals = [set() for _ in range(pupil_count)]
    for one, other in apart:
        rivals[one].add(other)
        rivals[other].add(one)

    @cache
    def count(pupils):
        if not pupils:
            return [1]

        # Pupils with no chain of pairs between them are counted separately.
        linked = [min(pupils)]
        for pupil in linked:
            linked += (rivals[pupil] & pupils).difference(linked)
        if len(linked) < len(pupils):
            some, rest = count(frozenset(linked)), count(pupils.difference(linked))
            product = [0] * (len(some) + len(rest) - 1)
            for i, a in enumerate(some):
                for j, b in enumerate(rest):
                    product[i + j] += a * b
            return product

        pupil = max(pupils, key=lambda pupil: len(rivals[pupil] & pupils))
        without, beside = count(pupils - {pupil}), count(pupils - {pupil} - rivals[pupil])
        return [a + b for a, b in zip_longest(without, [0, *beside], fillvalue=0)]

    return count(frozenset(range(pupil_count)))


listed = 0
for rng in map(random.Random, range(40)):
    pupils = rng.randint(40, 80)
    apart = rng.sample(list(combinations(range(pupils), 2)), rng.randint(pupils, 2 * pupils))
    counts = teams_by_size(pupils, apart) + [0]
    for size in [len(counts) - 2, len(counts) - 1]:
        if counts[size] <= 20_000:
            text = class_file([f"size {size} teams 1"], [[0]] * pupils, apart)
            code, lines = ask(text, "teams all", seconds=20)
            teams = lines[:-1]
            check((code, len(teams), len(set(teams))), (0, counts[size], counts[size]), text)
            listed += counts[size] > 0

assert listed >= 30, listed
