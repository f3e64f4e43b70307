#!/usr/bin/env python3
"""Prints README.md's table of sizes. This takes some minutes and 4 GiB, so run it by hand, with
PROGRAM set to the built program's full path."""
import os
import sys
import tempfile
import time

sys.path.append(os.path.join(os.path.dirname(os.path.abspath(__file__)), "..", "test"))
from classes import EVEN_WISHES, THIRTY, random_class
from peak import MIB, lowest_limit, peak_of, run_within, write
from tool import class_file

CLASSES = {
    "30 pupils with 2 wishes among 8 projects, in teams of 3-4":
        random_class(0, 30, 8, "size 3-4", 2),
    "The same with 3 wishes, and one team to a project":
        random_class(0, 30, 8, "size 3-4 teams 1", 3),
    "The same with the wishes spread evenly, and nobody kept apart":
        class_file(["size 3-4 teams 1"] * 8, EVEN_WISHES),
    "examples/thirty.txt: 2 wishes among 5 projects, of 1-2 teams each": THIRTY,
    "24 pupils in any teams of 3": class_file(["size 3"], [[0]] * 24),
    "24 pupils in any teams of 4": class_file(["size 4"], [[0]] * 24),
}
SUPERSCRIPTS = str.maketrans("0123456789", "⁰¹²³⁴⁵⁶⁷⁸⁹")

with tempfile.TemporaryDirectory() as folder:
    os.chdir(folder)
    print("| Class | Divisions | Time | Peak memory | Needs `--memory` |\n|-|-:|-:|-:|-:|")
    for title, text in CLASSES.items():
        write("class", text)
        limit = lowest_limit("class", 0, 8192 * MIB, ["count"], gap=MIB, percent=1) // MIB
        start = time.monotonic()
        run = run_within("class", limit * MIB, ["count"])
        seconds = time.monotonic() - start
        digit, power = f"{int(run.stdout.split()[0]):.0e}".split("e")
        count = f"{digit} × 10{str(int(power)).translate(SUPERSCRIPTS)}"
        print(f"| {title} | {count} | {seconds:.1f} s | {peak_of(run) // MIB} MiB | {limit}M |")
