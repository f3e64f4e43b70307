#!/usr/bin/env python3
"""Measures the built program's peak memory against --memory, on classes that each fill another of
its tables. It also tries the lowest limit that each class fits in, where the least is to spare."""
from peak import KIB, MIB, measure, run_within, write
from tool import check, class_file

# These never fit, so the table that they're named for grows until it's refused.
measure("teams", class_file(["size 10"], [[0]] * 60), 1024 * MIB, False)
measure("edges", class_file(["size 4"], [[0]] * 32), 1024 * MIB, False)
measure("states", class_file(["size 1 teams 0-150", "size 1"], [[0, 1]] * 300), 512 * MIB, False)
measure("headcounts", class_file(["size 1"], [[0]] * 50_000), 512 * MIB, False)

measure("nodes", class_file(["size 3"], [[0]] * 24), 512 * MIB, True)
limbs = class_file(["size 1", "size 1", "size 3"], [[0, 1]] * 1100 + [[2]] * 21)
measure("limbs", limbs, 512 * MIB, True)
measure("choices", class_file(["size 10 teams 1"] * 2, [[0, 1]] * 20), 128 * MIB, True)
measure("wishes", class_file(["size 1"] * 500, [range(500)] * 200), 128 * MIB, True)
measure("blank-lines", class_file(["size 1"], [[0]]) + "\n" * 1_100_000, 64 * MIB, True)

# These hold several copies of a division, which is largest when everyone works alone.
alone = class_file(["size 1"] * 2, [[0, 1]] * 3000)
measure("swap", alone, 128 * MIB, True, ["swap 2 s0 s2999"])
measure("follow", alone, 128 * MIB, True, ["fix P1 s0", "best", "unfix s0 1", "best off 1"])

# The advice on a refused swap has a pupil's name in full, and so does the reason.
name = "n" * MIB
write("long-name", class_file(["size 1"] * 2, [[0, 1]] * 2).replace("s0", name))
script = f"fix P0 {name}\nswap 2 {name} s1\n".encode()
run = run_within("long-name", 35 * MIB, script=script)
check((run.returncode, f"`unfix {name} 2`".encode() in run.stderr), (1, True))

# A file that's given in place of the questions may be one long line.
write("pair", class_file(["size 2"], [[0]] * 2))
check(run_within("pair", 8 * MIB, script=b"x" * (16 * MIB)).returncode, 2)

# Whatever a line has, and however long it is, it's answered or refused within the limit.
for limit, padding in [(4 * MIB, 0), (4 * MIB, 60 * KIB), (40 * MIB, MIB)]:
    write("padded", class_file(["size 2"], [[0]] * 2) + "\n" * padding)
    for start, filler, exit_code in [
        (b"count #", b" a", 0),
        (b"count", b"\r", 0),
        (b"partners", b" a", 1),
        (b"partners ", b"\xff", 1),
        (b"partners ", b"\x01", 1),
        (b"partners ", "\u0390".encode(), 1),
        (b"partners s0", "\u00ad".encode(), 0),
        (b"show ", b"9", 1),
        (b"swap 1 s0 ", b"\xff", 1),
    ]:
        # A question may be 16 KiB longer than the class file.
        longest = padding + 16 * KIB
        for size in [100, longest // 2, longest - 100, longest + 100, 8 * longest, 8 * MIB]:
            script = start + filler * (size // len(filler)) + b"\n"
            run = run_within("padded", limit, script=script)
            check(run.returncode, exit_code if size < longest else 2, f"{start} {filler} {size}")
