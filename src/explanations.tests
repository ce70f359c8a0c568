import ./samples { inputs_of, surveyed }
import ./wording

// Lists each difference's explanation, or "-" for none. One with side effects ends with a "!".
fn explained(switchyard: Str, plan: Str, known: Str = "terminal z Z") -> List<Text> {
  survey = surveyed(inputs_of(terminals + switchyard, plan, known))
  explain_all(diagnose(survey)).map(finding => {
    explanation = finding.explanation else return "-"
    wording.change_text(survey, explanation.change)
      + if explanation.side_effects.is_empty() { "" } else { "!" }
  })
}

const terminals: Str =
  "terminal z 230; terminal a 230; terminal b 230; terminal t 230; terminal u 230;"

const one_bus: Str = "junction Z 230; junction A 230; line L Z A; load D A; shunt K A"
const two_buses: Str = one_bus + "; junction B 230; line M Z B; generator G B"
const bus_a: Str = "line l z a; load d a; shunt k a;"
const bus_b: Str = "line m z b; generator g b;"

test "a split is explained by every open switch on the shortest way across it" {
  coupler = "switch s1 a t open; switch s2 t u closed; switch s3 u b open"
  expect explained(bus_a + bus_b + coupler, one_bus + "; generator G A") == ["close s1, s3"]
}

test "a split with no switch across it has no explanation" {
  known = "terminal z Z; terminal a A; terminal b A"
  expect explained(bus_a + bus_b, one_bus + "; generator G A", known) == ["-"]
}

test "a line that's open at both ends needs both closed" {
  switchyard = bus_a + "line m t u; switch s1 z t open; switch s2 a u open"
  expect explained(switchyard, one_bus + "; line M Z A") == ["close s1, s2"]
}

test "a device on the wrong bus is moved by its selectors, and its breaker stays closed" {
  bay = "shunt h u; switch cb t u closed; switch to_a a t open; switch to_b b t closed"
  expect explained(bus_a + bus_b + bay, two_buses + "; shunt H A") == ["open to_b, and close to_a"]
}

test "a device isn't reconnected by way of another bus" {
  bay = "shunt h t; switch to_b b t open; switch coupler a b open"
  expect explained(bus_a + bus_b + bay, two_buses + "; shunt H A") == ["-"]
}

test "of two like devices on the wrong bus, the one that can be moved is" {
  bay = "load e b; load f t; switch to_a a t open; switch to_b b t closed"
  bay_first = "load f t; load e b; switch to_a a t open; switch to_b b t closed"
  expect explained(bus_a + bus_b + each(bay, bay_first), two_buses + "; load E A; load F B")
    == ["open to_b, and close to_a"]
}

test "an extra device is switched out, with all the breakers that feed it" {
  bay = "generator g t; switch s1 a t closed; switch s2 t b closed; switch s3 a b closed"
  expect explained(bus_a + bay, one_bus) == ["open s1, s2"]
}

test "a change that would cut off an area says so" {
  switchyard = bus_a + "line m a t; switch s t b closed; generator g b; load e b"
  plan = two_buses + "; load E B"
  expect explained(switchyard, plan, "terminal z Z; terminal b B") == ["-", "open s!"]
}

test "a proposal that doesn't work isn't offered" {
  switchyard = terminals + bus_a + bus_b + "switch spare a t open; switch coupler a b open"
  survey = surveyed(inputs_of(switchyard, one_bus + "; generator G A", "terminal z Z"))
  before = diagnose(survey).comparison
  split = before.differences[0]
  baseline = Baseline.new(before)
  expect best_of(before, baseline, split, [[0]]) is none
  expect best_of(before, baseline, split, [[0], [1]])
    == Explanation { change: [1], side_effects: [] }
}

test "a merge is explained by every switch across it" {
  expect explained(bus_a + bus_b + "switch s1 a b closed", two_buses) == ["open s1"]
  ring = "switch s1 a b closed; switch s2 a t closed; switch s3 t b closed"
  expect explained(bus_a + bus_b + ring, two_buses) == ["open s1, s2"]
}

test "each side of a merge keeps the like devices that are nearest to it" {
  loads = each("load e t; load f u;", "load f u; load e t;")
  bays = "switch cb1 a t closed; switch cb2 b u closed; switch coupler a b closed"
  expect explained(bus_a + bus_b + loads + bays, two_buses + "; load E A; load F B")
    == ["open coupler"]
}

test "a merge is parted at its coupler when one of two like lines is out" {
  (live, dead) = each(("a", "b"), ("b", "a"))
  switchyard = "load d a; shunt k a; generator g b; switch coupler a b closed;"
    + "line l z t; switch s1 {live} t closed; line m z u; switch s2 {dead} u open"
  known = "terminal z Z; terminal a A; terminal b B"
  expect explained(switchyard, two_buses, known) == ["open coupler!", "close s2"]
}

test "three merged junctions are all parted" {
  third = "line n z t; load e t; switch s1 a b closed; switch s2 b t closed"
  plan = two_buses + "; junction C 230; line N Z C; load E C"
  expect explained(bus_a + bus_b + third, plan) == ["open s1, s2"]
}

test "a merge at one terminal has no explanation" {
  expect explained(bus_a + "line m z a; generator g a", two_buses) == ["-"]
}

test "a bypass that shorts out a planned line is opened" {
  switchyard = bus_a + "line reactor a b; generator g b; switch bypass a b closed"
  plan = one_bus + "; junction B 230; line R A B; generator G B"
  expect explained(switchyard, plan) == ["open bypass"]
}

test "an isolated area is reconnected by its planned line, and not by a nearer switch" {
  switchyard = bus_a
    + "generator g b; load e b; line m t u; switch s1 z t open; switch s2 u b open;"
    + "terminal v 230; line spare a v; switch s3 v b open"
  expect explained(switchyard, two_buses + "; load E B") == ["close s1, s2", "close s1, s2"]
}

test "an area beyond another isolated area needs both feeders" {
  switchyard = bus_a
    + "generator g b; load e b; line m z t; switch s1 t b open;"
    + "terminal c 230; load f c; line n u c; switch s2 b u open"
  plan = two_buses + "; load E B; junction C 230; load F C; line N B C"
  expect explained(switchyard, plan) == ["close s1", "close s2", "close s1", "close s1, s2"]
}

test "an area whose feeder starts at a cut-off piece needs that piece rejoined too" {
  switchyard =
    bus_a + "load e u; switch s1 a u open; line m u t; switch s2 t b open; generator g b; load f b"
  plan = one_bus + "; load E A; junction B 230; line M A B; generator G B; load F B"
  found = explained(switchyard, plan, "terminal z Z; terminal a A; terminal b B")
  expect found.sorted() == ["close s1", "close s1", "close s1, s2", "close s2"]
}

test "an area that only the plan isolates is explained by all that feeds it" {
  switchyard = bus_a
    + "generator g b; load e b; line m z t; switch s1 t b closed;"
    + "line n a u; switch s2 u b closed"
  plan = one_bus + "; junction B 230; generator G B; load E B"
  expect explained(switchyard, plan, "terminal z Z; terminal b B")
    == ["open s1", "open s2", "open s1, s2"]
}

test "each of two like units that are out has its own explanation" {
  units =
    "line l z a; generator g t; switch s1 a t open; line m z b; generator h u; switch s2 b u open"
  plan = "junction Z 230; junction A 230; junction B 230; line L Z A; line M Z B; generator G A; generator H B"
  loads = "; load d a; load e b"
  expect explained(units + loads, plan + "; load D A; load E B") == ["close s1", "close s2"]
}

test "a bay that's on both buses doesn't hide which side the others are on" {
  switchyard =
    "line l z b; line m z a; load d a; load e t; switch to_a a t closed; switch to_b b t closed"
  plan =
    "junction Z 230; junction A 230; junction B 230; line L Z A; line M Z B; load D A; load E A"
  expect explained(switchyard, plan) == ["open to_b"]
}

test "two lines from one bus that are open at their far ends each keep their own yard" {
  lines = each("line l z t; line m z u;", "line m z u; line l z t;")
  switchyard = lines + "switch s1 a t open; switch s2 b u open; load d a; generator g b"
  plan = "junction Z 230; junction A 230; junction B 230; line L Z A; line M Z B; load D A; generator G B"
  found = explained(switchyard, plan, "terminal z Z; terminal a A; terminal b B")
  expect found.sorted() == ["close s1", "close s1", "close s2", "close s2"]
}

test "an extra load at a lone bus is switched out by its own breaker" {
  switchyard = "line l z b; generator g a; load d a; load f t; load e a; switch s a t closed"
  plan = "junction Z 230; junction B 230; line L Z B; junction A 230; generator G A; load D A"
  expect explained(switchyard, plan) == ["open s", "-"]
}

test "a change isn't offered for an extra generator that a line would still connect" {
  switchyard = bus_a + "generator g t; switch s a t closed; line reactor a t"
  expect explained(switchyard, one_bus, "terminal z Z; terminal a A") == ["-"]
}

// Once s2 is open, s1 accounts for all that's left, so the next run takes d as the extra load.
test "switching out one of three feeders doesn't add another of them as extra" {
  feeders = "line l z a; shunt k a; load d t; load e a; load f u;"
    + "switch s1 a t closed; switch s2 a u closed"
  expect explained(feeders, one_bus) == ["-", "open s2"]
}

test "a change that takes a second load off a junction says so" {
  bay = "shunt h t; load e t; switch to_a a t open; switch to_b b t closed;"
  switchyard = bus_a + bus_b + bay + "load f u; switch cb b u open"
  plan = two_buses + "; shunt H A; load E B; load F B"
  expect explained(switchyard, plan) == ["open to_b, and close to_a!", "close cb"]
}
