#!/usr/bin/env python3
"""Checks the reports, and their times, where a switchyard has three feeders for a planned load."""
from pathlib import Path

from timed import run


def ladder(bus_count, fed_count, coupled=None):
    """The first `fed_count` buses have three feeders. The plan has bus `coupled` as two."""
    buses = range(1, bus_count + 1)
    terminals, switches, devices = [f"s{bus}" for bus in buses], [], []
    junctions, planned = [f"S{bus}" for bus in buses], []

    def bay(bar, name):
        terminals.append(name)
        switches.append(f"switch cb{name} {bar} {name} closed")
        return name

    for bus in buses:
        for far in [bus + 1, bus + 3] if bus % 2 else [bus + 1]:
            if far <= bus_count:
                bar = f"s{bus}x" if bus == coupled and far == bus + 1 else f"s{bus}"
                ends = [bay(bar, f"{bus}-{far}"), bay(f"s{far}", f"{far}-{bus}")]
                devices.append(f"line l{bus}-{far} {' '.join(ends)}")
                planned.append(f"line L{bus}-{far} {bar.upper()} S{far}")
        for feeder in "abc" if bus <= fed_count else "a":
            devices.append(f"load d{bus}{feeder} " + bay(f"s{bus}", f"{bus}{feeder}"))
        planned.append(f"load D{bus} S{bus}")

    if coupled:
        terminals.append(f"s{coupled}x")
        devices.append(f"shunt c{coupled} " + bay(f"s{coupled}x", f"{coupled}cap"))
        switches.append(f"switch coupler{coupled} s{coupled} s{coupled}x closed")
        junctions.append(f"S{coupled}X")
        planned.append(f"shunt C{coupled} S{coupled}X")

    return {
        "yard": [f"terminal {name} 230" for name in terminals] + switches + devices,
        "plan": [f"junction {name} 230" for name in junctions] + planned,
        "matches": [f"load d{bus}a D{bus}" for bus in buses],
    }


def extra_feeders(fed_count):
    return [
        [
            f"Extra connection: load d{bus}{feeder} isn't in the plan",
            f"It's at S{bus}.",
            f"To remove it: open cb{bus}{feeder}",
        ]
        for bus in range(1, fed_count + 1)
        for feeder in "bc"
    ]


def merge(bus):
    lines = f"line l{bus - 1}-{bus}, line l{bus}-{bus + 1}, line l{bus}-{bus + 3}"
    return [
        f"Merged junctions: S{bus}, S{bus}X are one in the switchyard",
        f"s{bus} (230 kV) has {lines}, load d{bus}a, shunt c{bus}.",
        f"To remove it: open coupler{bus}",
    ]


def report(junction_count, entries):
    count = "1 difference" if len(entries) == 1 else f"{len(entries)} differences"
    text = f"{count}. Planned junctions paired: {junction_count} of {junction_count}.\n"
    for number, lines in enumerate(entries, 1):
        label = f"{number}. "
        text += "\n" + label + ("\n" + " " * len(label)).join(lines) + "\n"
    return text


def stored(name):
    folder = Path(__file__).parent / "cases" / name
    files = {name: (folder / name).read_text().splitlines() for name in ["yard", "plan", "matches"]}
    return files, (folder / "report").read_text()


cases = {
    "100 junctions": (ladder(100, 100), report(100, extra_feeders(100))),
    "30 substations": stored("30-substations"),
    "100 substations": stored("100-substations"),
    "just a closed coupler": (
        {**ladder(99, 0, coupled=51), "matches": ["terminal s1 S1"]},
        report(100, [merge(51)]),
    ),
    "feeders, and a closed coupler elsewhere": (
        ladder(90, 60, coupled=81),
        report(91, [merge(81)] + extra_feeders(60)),
    ),
}

for title, (files, expected) in cases.items():
    print(title, flush=True)
    code, output, seconds = run(files)
    assert (code, output) == (1, expected), output
    print(f"  {seconds:.2f} s")
