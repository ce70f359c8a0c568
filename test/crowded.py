#!/usr/bin/env python3
"""Draws grids with many differences of each kind, and limits the time that a report takes.

Checking an explanation takes one comparison of the grid. The search for switches that are out of
position is part of every check, so it mustn't cost more than a few comparisons itself. The measure
of one is a run on the same grid with a true plan.
"""
import random

from timed import base_seconds, run

runs_per_difference = 4


class Grid:
    """A mesh of substations. Each of `built` and `planned` is a device's kind and its buses."""

    def __init__(self, rng, station_count, are_alike):
        self.rng, self.voltages, self.built = rng, {}, []
        width = int(station_count**0.5) + 1
        for bus in range(station_count):
            self.voltages[bus] = 230
            earlier = [other for other in (bus - 1, bus - 2, bus - width) if other >= 0]
            for other in rng.sample(earlier, min(len(earlier), rng.choice([1, 2]))):
                self.built.append(("line", bus, other))
            if are_alike or rng.random() < 0.6:
                self.built.append(("load", bus))
            if not are_alike and rng.random() < 0.4:
                low = f"{bus}L"
                self.voltages[low] = 69
                self.built += [("transformer", bus, low), (rng.choice(["load", "generator"]), low)]
        self.planned, self.planned_voltages = list(self.built), dict(self.voltages)
        self.built += self.some("line", 0.3)  # The plan has these parallel circuits as one.
        self.open_fraction = 0

    def some(self, kind, fraction):
        devices = [device for device in self.planned if device[0] == kind]
        return self.rng.sample(devices, round(len(devices) * fraction))

    def files(self):
        """Each end of a device has a breaker between two disconnectors."""
        yard = [f"terminal b{bus} {voltage}" for bus, voltage in self.voltages.items()]
        for number, (kind, *buses) in enumerate(self.built):
            ends = []
            for bus in buses:
                end = f"b{bus}"
                for part in ["ds", "cb", "out"]:
                    name = f"{part}{number}.{bus}"
                    is_open = part == "cb" and self.rng.random() < self.open_fraction
                    yard.append(f"terminal {name} {self.voltages[bus]}")
                    yard.append(f"switch {name} {end} {name} {'open' if is_open else 'closed'}")
                    end = name
                ends.append(end)
            yard.append(f"{kind} d{number} {' '.join(ends)}")

        plan = [f"junction P{bus} {voltage}" for bus, voltage in self.planned_voltages.items()]
        for number, (kind, *buses) in enumerate(self.planned):
            plan.append(f"{kind} D{number} {' '.join(f'P{bus}' for bus in buses)}")
        known = self.rng.sample(list(self.planned_voltages), 3)
        self.rng.shuffle(yard)
        self.rng.shuffle(plan)
        return {"yard": yard, "plan": plan, "matches": [f"terminal b{bus} P{bus}" for bus in known]}


def three_feeders(grid):
    grid.built += 2 * grid.some("load", 1)


def three_feeders_here_and_there(grid):
    grid.built += 2 * grid.some("load", 0.2)


def many_feeders_at_one_bus(grid):
    grid.built += 300 * grid.some("load", 1)[:1]


def lines_in_two_segments(grid):
    for number, (_, a, b) in enumerate(grid.some("line", 0.2)):
        middle = f"{number}M"
        grid.voltages[middle] = 230
        grid.built.remove(("line", a, b))
        grid.built += [("line", a, middle), ("line", middle, b)]


def lines_not_built_and_breakers_open(grid):
    for line in grid.some("line", 0.15):
        grid.built.remove(line)
    grid.open_fraction = 0.05


def lines_not_planned(grid):
    for line in grid.some("line", 0.15):
        grid.planned.remove(line)


def circuits_not_built_or_out(grid):
    grid.planned += grid.some("line", 1)
    grid.built = list(grid.planned)
    grid.planned += grid.some("line", 0.1)
    grid.open_fraction = 0.05


def lines_crossed(grid):
    """Every bus keeps its number of lines, so counting those doesn't show this."""
    lines = grid.some("line", 0.1)
    for (_, a, b), (_, c, d) in zip(lines[::2], lines[1::2]):
        joined = [set(buses) for _, *buses in grid.planned]
        if len({a, b, c, d}) == 4 and {a, d} not in joined and {c, b} not in joined:
            grid.planned.remove(("line", a, b))
            grid.planned.remove(("line", c, d))
            grid.planned += [("line", a, d), ("line", c, b)]


upsets = [
    three_feeders,
    three_feeders_here_and_there,
    many_feeders_at_one_bus,
    lines_in_two_segments,
    lines_not_built_and_breakers_open,
    lines_not_planned,
    circuits_not_built_or_out,
    lines_crossed,
]


def check(upset, station_count, are_alike):
    grid = Grid(random.Random(station_count), station_count, are_alike)
    _, _, true_seconds = run(grid.files())
    upset(grid)
    files = grid.files()

    # No grid here has more differences than devices, so this only stops a run that would fail.
    device_count = len(grid.built) + len(grid.planned)
    each_seconds = runs_per_difference * true_seconds
    code, report, seconds = run(files, base_seconds + each_seconds * device_count)
    assert code == 1, "the differences went unnoticed"
    count = int(report.split()[0].replace(",", ""))
    outcome = f"{seconds:.2f} s for {count} differences"
    assert seconds <= max(base_seconds, each_seconds * count), outcome
    return outcome


failures = []
for upset in upsets:
    for station_count, are_alike in [(60, False), (100, True), (200, False)]:
        title = f"{upset.__name__}, {station_count} substations"
        try:
            print(f"{title}: {check(upset, station_count, are_alike)}", flush=True)
        except AssertionError as failure:
            failures.append(f"{title}: {failure}")
assert not failures, "\n" + "\n".join(failures)
