#!/usr/bin/env python3
"""Measures peak memory as memory.py does, on classes that have a great many stages."""
from peak import MIB, measure
from tool import class_file

# These have thousands of small layers.
measure("stages", class_file(["size 1 teams 0-2"] * 3000, [range(3000)] * 5), 128 * MIB, True)
measure("layers", class_file(["size 1 teams 0-4"] * 2000, [range(2000)] * 8), 1024 * MIB, True)
measure("groups", class_file(["size 3"] * 40, [[s // 15] for s in range(600)]), 1024 * MIB, True)
