#!/usr/bin/env python3
"""Measures peak memory against --memory, on random classes at random limits. What the allocator
wastes depends on the sizes of the lists, so a few chosen classes can't show it. This takes some
minutes, so run it by hand, with PROGRAM set to the built program's full path."""
import os
import random
import sys
import tempfile

sys.path.append(os.path.join(os.path.dirname(os.path.abspath(__file__)), "..", "test"))
from peak import MIB, fits, lowest_limit, write
from tool import class_file

# Some of these classes have no division to draw.
QUESTIONS = ["count", "partners s0", "best", "teams all"]


def separate_groups(rng):
    size, count = rng.randint(12, 20), rng.randint(10, 100)
    limits = f"size {rng.choice(['2', '3', '4', '2-3', '3-4'])}"
    return class_file([limits] * count, [[s // size] for s in range(size * count)])


def many_projects(rng):
    count = rng.randint(20, 600)
    limits = f"size {rng.choice(['1', '2', '1-2', '3'])} teams 0-{rng.randint(1, 3)}"
    return class_file([limits] * count, [range(count)] * rng.randint(8, 20))


def chain_of_projects(rng):
    step, count, wishes = rng.randint(3, 8), rng.randint(20, 100), rng.randint(2, 4)
    limits = f"size {rng.choice(['2', '3', '1-2', '2-3'])} {rng.choice(['', 'teams 1-3'])}"
    wanted = [range(s // step, s // step + wishes) for s in range(step * count)]
    return class_file([limits] * (count + wishes), wanted)


def long_tally(rng):
    pupils = rng.randint(400, 1400)
    return class_file([f"size 1 teams {pupils}"], [[0]] * pupils)


def ordinary(rng):
    count = rng.randint(6, 14)
    limits = f"size {rng.choice(['2-3', '3-4', '2-4', '4-5'])} teams 0-{rng.randint(1, 2)}"
    wishes = [rng.sample(range(count), rng.randint(2, 3)) for _ in range(rng.randint(24, 44))]
    return class_file([limits] * count, wishes)


with tempfile.TemporaryDirectory() as folder:
    os.chdir(folder)
    for seed in range(12):
        for shape in [separate_groups, many_projects, chain_of_projects, long_tally, ordinary]:
            rng, name = random.Random(seed), f"{shape.__name__}-{seed}"
            write(name, shape(rng))

            # A class that fits has the least to spare at the lowest limit that it fits in.
            high = rng.randint(192, 1024) * MIB
            if fits(name, high, QUESTIONS):
                lowest_limit(name, 0, high, QUESTIONS, gap=high // 64)
