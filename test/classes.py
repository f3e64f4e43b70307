"""Makes ordinary classes, whose need for memory is tested or is given in README.md."""
import os
import random

from tool import class_file

with open(os.path.join(os.path.dirname(__file__), "..", "examples", "thirty.txt")) as file:
    THIRTY = file.read()


def first_of_thirty(pupils, apart):
    """Has the same projects and the first of the same pupils, with other pairs to keep apart."""
    lines = THIRTY.splitlines()
    kept = [line for line in lines if line.startswith("project")]
    kept += [line for line in lines if line.startswith("pupil")][:pupils]
    return "\n".join(kept + [f"apart s{one} s{other}" for one, other in apart]) + "\n"


TWENTY_EIGHT = first_of_thirty(28, [(11, 15), (6, 18), (6, 15), (21, 26)])
TWENTY_SEVEN = first_of_thirty(27, [(18, 19), (5, 23), (11, 26), (6, 24)])


def random_class(seed, pupils, projects, limits, wish_count):
    """Each pupil's wishes are drawn at random, and so are four pairs to keep apart."""
    rng = random.Random(seed)
    wishes = [rng.sample(range(projects), wish_count) for _ in range(pupils)]
    apart = [rng.sample(range(pupils), 2) for _ in range(4)]
    return class_file([limits] * projects, wishes, apart)


# Thirty pupils have three wishes each, spread evenly among eight projects.
EVEN_WISHES = [[s % 8, (s + 1 + s // 10) % 8, (s + 4 + s % 3) % 8] for s in range(30)]
