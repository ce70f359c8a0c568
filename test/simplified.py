#!/usr/bin/env python3
"""Runs --lump and --segments on made-up grids, whose plans leave out feeders and joints."""
import random
import re

from timed import entries_of, run

options = ["--lump", "load", "--segments"]


class Grid:
    """A mesh of substations. Some have only lines, and some have a spare line that's out."""

    def __init__(self, seed, station_count, known_count=3):
        self.rng = rng = random.Random(seed)
        self.yard, self.plan, self.breakers = [], [], []
        width = int(station_count**0.5) + 1
        for number in range(station_count):
            bus = self.bus(number, 230)
            if rng.random() < 0.5:
                self.load(bus, 230)
            if rng.random() < 0.15:
                self.device(rng.choice(["generator", "shunt"]), [(bus, 230)])
            if rng.random() < 0.35:
                low = self.bus(f"{number}L", 69)
                self.device("transformer", [(bus, 230), (low, 69)])
                self.load(low, 69)

            earlier = [other for other in (number - 1, number - 2, number - width) if other >= 0]
            for other in rng.sample(earlier, min(len(earlier), rng.choice([1, 1, 2]))):
                ends = [(bus, 230), (f"b{other}", 230)]
                self.device("line", ends)
                if rng.random() < 0.15:
                    self.device("line", ends, is_planned=rng.random() < 0.5)
            if earlier and rng.random() < 0.05:
                self.device("line", [(bus, 230), (f"b{rng.choice(earlier)}", 230)], False, False)

        known = [f"b{number}" for number in rng.sample(range(station_count), known_count)]
        self.files = {
            "yard": rng.sample(self.yard, len(self.yard)),
            "plan": rng.sample(self.plan, len(self.plan)),
            "matches": [f"terminal {bus} {bus.upper()}" for bus in known],
        }

    def bus(self, name, voltage):
        self.yard.append(f"terminal b{name} {voltage}")
        self.plan.append(f"junction B{name} {voltage}")
        return f"b{name}"

    def terminal(self, voltage):
        self.yard.append(f"terminal t{len(self.yard)} {voltage}")
        return f"t{len(self.yard) - 1}"

    def behind_switch(self, near, voltage, is_closed=True):
        far = self.terminal(voltage)
        self.yard.append(f"switch s{far} {near} {far} {'closed' if is_closed else 'open'}")
        return far

    def load(self, bus, voltage):
        for feeder in range(3):
            self.device("load", [(bus, voltage)], is_planned=feeder == 0)

    def device(self, kind, buses, is_planned=True, is_in=True):
        """Each end has a breaker between two disconnectors."""
        ends = []
        for bus, voltage in buses:
            breaker = self.behind_switch(self.behind_switch(bus, voltage), voltage, is_in)
            ends.append(self.behind_switch(breaker, voltage))
            if is_planned and kind != "load":
                self.breakers.append(f"s{breaker}")

        for _ in range(self.rng.randrange(3) if kind == "line" else 0):
            joint = self.terminal(230)
            self.yard.append(f"line d{len(self.yard)} {ends[0]} {joint}")
            ends[0] = joint
            if self.rng.random() < 0.3:
                ends[0] = self.behind_switch(joint, 230)
                self.breakers.append(f"s{ends[0]}")

        self.yard.append(f"{kind} d{len(self.yard)} {' '.join(ends)}")
        if is_planned:
            planned_ends = " ".join(bus.upper() for bus, _ in buses)
            self.plan.append(f"{kind} D{len(self.plan)} {planned_ends}")


def check_true_plan(seed, known_count):
    code, report, seconds = run(Grid(seed, 5000, known_count).files, options=options)
    assert code == 0, report
    print(f"5,000 substations, {known_count} known matches: {seconds:.2f} s", flush=True)


def check_open_breakers(seed):
    grid = Grid(seed, 60)
    opened = grid.rng.sample(grid.breakers, 14)
    code, report, seconds = run(grid.files, options=options + [f"--open={s}" for s in opened])
    entries = entries_of(report)
    assert code == 1 and len(entries) >= 8, report

    # Each difference is put down to breakers that were opened, and closing those ends them all.
    closed = set()
    for entry in entries:
        change = re.search(r"To remove it: close (.*)", entry)
        assert change and set(change.group(1).split(", ")) <= set(opened), entry
        closed.update(change.group(1).split(", "))

    still_open = [f"--open={switch}" for switch in opened if switch not in closed]
    assert run(grid.files, options=options + still_open)[0] == 0, "some differences are left"
    print(f"60 substations: {seconds:.2f} s for {len(entries)} differences", flush=True)


for each_seed, each_count in [(1, 3), (2, 3), (3, 1), (4, 0)]:
    check_true_plan(each_seed, each_count)

for each_seed in range(6):
    check_open_breakers(each_seed)
