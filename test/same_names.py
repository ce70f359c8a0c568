#!/usr/bin/env python3
"""Runs --same-names on large grids, whose buses are so alike that only names tell them apart."""
from timed import run

missing = """
1. Missing connection: load D7 at B7, disconnected
   The switchyard's load D7, at bay7, is cut off from B7.
   To remove it: close cb7
"""


def tree(bus_count, branch_count):
    """Each bus has a load, and lines to `branch_count` further buses until they run out."""
    yard, plan = [], []
    for bus in range(bus_count):
        lines = [f"line L{bus} B{(bus - 1) // branch_count} B{bus}"] if bus else []
        yard += [f"terminal B{bus} 230", f"terminal bay{bus} 230", *lines]
        yard += [f"switch cb{bus} B{bus} bay{bus} closed", f"load D{bus} bay{bus}"]
        plan += [f"junction B{bus} 230", f"load D{bus} B{bus}", *lines]

    return {"yard": yard, "plan": plan[::-1], "matches": ["terminal B0 B0"]}


# The second is a star, whose time goes by the square of its size, as README.md says.
for bus_count, branch_count, counts in [
    (30_000, 4, "30,000 of 30,000. Matched by name: 89,998"),
    (2_000, 2_000, "2,000 of 2,000. Matched by name: 5,998"),
]:
    paired = f"Planned junctions paired: {counts}.\n"
    for options, expected in [
        ([], (0, f"No differences. {paired}")),
        (["--open=cb7"], (1, f"1 difference. {paired}{missing}")),
    ]:
        files = tree(bus_count, branch_count)
        code, report, seconds = run(files, options=["--same-names", *options])
        assert (code, report) == expected, report
        print(f"{seconds:.2f} s: {report.splitlines()[0]}", flush=True)
