#!/usr/bin/env python3
"""Measures peak memory as memory.py does, on classes that have a great many stages."""
from peak import MIB, fits, measure, write
from tool import check, class_file

# These have thousands of small layers.
measure("stages", class_file(["size 1 teams 0-2"] * 3000, [range(3000)] * 5), 128 * MIB, True)
measure("layers", class_file(["size 1 teams 0-4"] * 2000, [range(2000)] * 8), 1024 * MIB, True)
measure("groups", class_file(["size 3"] * 40, [[s // 15] for s in range(600)]), 1024 * MIB, True)

# These have thousands of layers, or rows of headcounts, of a size that the allocator rounds up.
write("rounded-layers", class_file(["size 3-4"] * 100, [[s // 16] for s in range(1600)]))
check(fits("rounded-layers", 512 * MIB), False)
write("rounded-rows", class_file(["size 1 teams 0-1029"], [[0]] * 1030))
check(fits("rounded-rows", 600 * MIB), False)
