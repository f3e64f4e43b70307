#!/usr/bin/env python3
"""Runs the built program on a class that only fits with its projects in another order."""
from tool import ask, check, run_on

WISHES = "HEC GD AGD AHG HF AGC GBH FDB FH FEC DBF CH FE EA "
WISHES += "DFC HF GE EG EC ADC GCF DEA DHG CD CE BAC HGD AE"


def with_order(projects):
    lines = [f"project {name} size 3-4 teams 0-2" for name in projects]
    lines += [f"pupil s{s} wants {' '.join(wanted)}" for s, wanted in enumerate(WISHES.split(), 1)]
    return "\n".join(lines) + "\n"


for option in [["--memory", "128M"], []]:
    run = run_on(with_order("ABCDEFGH"), "count", *option)
    check((run.returncode, run.stdout, "another order" in run.stderr), (3, "", True), run.stderr)

check(ask(with_order("HGFEDCBA"), "count", "--memory", "284M"), (0, ["132131192073 divisions"]))
