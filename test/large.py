#!/usr/bin/env python3
"""Runs the built program, $PROGRAM, on a made-up grid of a real one's size.

The two descriptions share no names and no order, and three matches are known. By hand, it takes
the number of substations, the number of switches to flip, and some seeds. The pairing is a
heuristic, so a few other seeds fail. In 62 and 68 a change has a side effect.
"""
import random
import re
import sys

from timed import entries_of, run

# All but the first of these seeds have failed before. In 2, 20, 24, 28 and 40, a line's loose end
# misled the pairing. In 11, a merged junction was parted in the wrong place. In 41 and 49, a
# closed coupler was taken for other differences. The last grid has 125,000 switches.
sizes = [[2500, 60, 1, 2, 11, 20, 24, 28, 34, 40, 41, 49], [8700, 44, 1]]
if sys.argv[1:]:
    sizes = [[int(word) for word in sys.argv[1:]]]

# Where two flips act on each other, mending one alone has a side effect. In 11, only the parting
# shows whose line is out. In 34, the merge is all that feeds an area whose own line is out.
side_effect_counts = {(2500, 60, 11): 1, (2500, 60, 34): 1}

rng = random.Random()


class Grid:
    """The plan comes first. Each yard is then built around what its planned buses have."""

    def __init__(self):
        self.plan, self.lines, self.switches = [], [], []
        self.yards = []  # Each is a voltage and some planned buses.
        self.attached = {}  # For each planned bus, its terminals, and whether each is switched in.
        self.count = 0

    def name(self, prefix):
        self.count += 1
        return f"{prefix}{self.count}"

    def yard(self, voltage, bus_count=1):
        buses = [self.name("P") for _ in range(bus_count)]
        for bus in buses:
            self.plan.append(f"junction {bus} {voltage}")
            self.attached[bus] = []
        self.yards.append((voltage, buses))
        return buses

    def device(self, kind, buses, is_planned=True, is_in=True):
        terminals = [self.name("t") for _ in buses]
        for bus, terminal in zip(buses, terminals):
            self.attached[bus].append((terminal, is_in))
        self.lines.append(f"{kind} {self.name('d')} {' '.join(terminals)}")
        if is_planned:
            self.plan.append(f"{kind} {self.name('D')} {' '.join(buses)}")

    def terminal(self, voltage, name=None):
        name = name or self.name("t")
        self.lines.append(f"terminal {name} {voltage}")
        return name

    def switch(self, a, b, is_closed=True):
        self.switches.append([self.name("s"), a, b, is_closed])

    def double_busbar(self, voltage, buses):
        bars = [self.terminal(voltage), self.terminal(voltage)]
        self.switch(*bars, is_closed=len(buses) == 1)
        for index, bus in enumerate(buses):
            for terminal, is_in in self.attached[bus]:
                side = index if len(buses) == 2 else rng.randrange(2)
                bay = self.terminal(voltage)
                self.switch(bars[side], bay)
                self.switch(bars[1 - side], bay, is_closed=False)
                self.switch(bay, self.terminal(voltage, terminal), is_in)

    def single_busbar(self, voltage, buses):
        bars = [self.terminal(voltage) for _ in buses]
        if len(bars) == 2:
            self.switch(*bars, is_closed=False)
        for bar, bus in zip(bars, buses):
            for terminal, is_in in self.attached[bus]:
                self.switch(bar, self.terminal(voltage, terminal), is_in)

    def ring(self, voltage, buses):
        corners = [self.terminal(voltage) for _ in self.attached[buses[0]]]
        for index, (terminal, is_in) in enumerate(self.attached[buses[0]]):
            self.switch(corners[index - 1], corners[index])
            self.switch(corners[index], self.terminal(voltage, terminal), is_in)

    def build_yards(self):
        for voltage, buses in self.yards:
            layouts = [self.single_busbar, self.double_busbar]
            if len(buses) == 1 and len(self.attached[buses[0]]) > 2:
                layouts.append(self.ring)
            rng.choice(layouts)(voltage, buses)


def add_station(grid):
    buses = grid.yard(230, 2 if rng.random() < 0.1 else 1)
    for bus in buses:
        for kind in rng.choices(["load", "shunt", "generator"], [6, 1, 1], k=rng.randrange(3)):
            grid.device(kind, [bus])
        if rng.random() < 0.1:
            grid.device("shunt", [bus], is_planned=False, is_in=False)
        if rng.random() < 0.4:
            [low] = grid.yard(69)
            grid.device("transformer", [bus, low])
            grid.device("load", [low])
        for _ in range(rng.choice([0] * 12 + [1, 3])):
            [unit] = grid.yard(13.8)
            grid.device("transformer", [bus, unit])
            grid.device("generator", [unit])
    return buses


def make_grid():
    grid = Grid()
    width = int(station_count**0.5) + 1
    stations = []
    for number in range(station_count):
        earlier = [other for other in (number - 1, number - width) if other >= 0]
        stations.append(add_station(grid))
        for bus in stations[-1]:
            for other in rng.sample(earlier, min(len(earlier), rng.choice([1, 1, 2]))):
                ends = [bus, rng.choice(stations[other])]
                grid.device("line", ends)
                if rng.random() < 0.15:
                    grid.device("line", ends, is_planned=rng.random() < 0.5)
    for bus in stations[0]:
        grid.device("load", [bus])
    grid.build_yards()
    return grid


def shuffled(lines):
    return rng.sample(lines, len(lines))


def differences(files, options=()):
    _, report, seconds = run(files, max_seconds=None, options=options)
    print(f"{seconds:.2f} s: {report.splitlines()[0]}")
    return entries_of(report)


def options_for(entry):
    change = re.search(r"To remove it: (.*)", entry).group(1)
    for part in change.split(", and "):
        verb, names = part.split(" ", 1)
        for name in names.split(", "):
            yield f"--{verb}={name}"


def with_changes(flips, entries):
    changes = [option for entry in entries for option in options_for(entry)]
    return {option.split("=")[1]: option for option in flips + changes}.values()


def headline(entry):
    return entry.splitlines()[0].split(". ", 1)[1]


def check(seed):
    rng.seed(seed)
    grid = make_grid()
    position = {True: "closed", False: "open"}
    switches = [f"switch {s} {a} {b} {position[c]}" for s, a, b, c in grid.switches]
    files = {"plan": shuffled(grid.plan), "yard": shuffled(grid.lines + switches)}
    live = [(end, bus) for bus, ends in grid.attached.items() for end, is_in in ends if is_in]
    files["matches"] = shuffled([f"terminal {end} {bus}" for end, bus in rng.sample(live, 3)])
    print(f"Seed {seed}: {len(grid.attached)} planned junctions, {len(grid.switches)} switches")

    assert differences(files) == [], "a true plan has differences"

    flipped = rng.sample(grid.switches, flip_count)
    flips = [f"--{'open' if c else 'close'}={s}" for s, _, _, c in flipped]
    entries = differences(files, flips)
    assert len(entries) > flip_count // 2, "flipped switches went unnoticed"
    for entry in entries:
        assert "To remove it" in entry, entry

    # A change with side effects has just those, and removes its own difference.
    mixed = [entry for entry in entries if "That would add" in entry]
    assert len(mixed) == side_effect_counts.get((station_count, flip_count, seed), 0), mixed
    for entry in mixed:
        after = {headline(each) for each in differences(files, with_changes(flips, [entry]))}
        added = after - {headline(each) for each in entries}
        assert headline(entry) not in after, entry
        assert added == set(re.findall(r"That would add: (.*)", entry)), (entry, added)

    # Each explanation is tried alone by the program. Made all at once, they restore the plan.
    left = differences(files, with_changes(flips, entries))
    assert left == [], "the explanations left some differences"


for station_count, flip_count, *seeds in sizes:
    for each_seed in seeds:
        check(each_seed)
