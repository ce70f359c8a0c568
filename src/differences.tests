import ./samples { inputs_of, surveyed }

// Terminals z, a, b and t are 0 to 3, and planned junctions Z, A and B are 0 to 2.
const terminals: Str = "terminal z 230; terminal a 230; terminal b 230; terminal t 230; "
const one_bus: Str = "junction Z 230; junction A 230; line L Z A; load D A"
const two_buses: Str = one_bus + "; junction B 230; line M Z B; generator G B"

fn differences_of(switchyard: Str, plan: Str, known: Str = "") -> List<Difference> {
  survey = surveyed(inputs_of(terminals + switchyard, plan, "terminal z Z;" + known))
  compare(survey).differences
}

test "a coupler's position makes a split or a merge" {
  buses = "line l z a; load d a; line m z b; generator g b; switch s a b "
  expect differences_of(buses + "closed", one_bus + "; generator G A") == []
  expect differences_of(buses + "open", one_bus + "; generator G A") == [:split(1, [1, 2])]
  expect differences_of(buses + "open", two_buses) == []
  expect differences_of(buses + "closed", two_buses) == [:merged(1, [1, 2])]
}

test "equipment behind an open switch is a difference only if it's planned" {
  spare = "line l z a; load d a; shunt h t; switch s a t "
  expect differences_of(spare + "open", one_bus) == []
  expect differences_of(spare + "open", one_bus + "; shunt H A") == [:disconnected(2, [2])]
  expect differences_of(spare + "closed", one_bus) == [:unplanned(2, [])]
}

test "two lines may be planned as one, but not one as two" {
  expect differences_of("line l z a; line m a z; load d a", one_bus) == []
  expect differences_of("line l z a; load d a", one_bus + "; line M A Z") == [:absent(0, 1)]
}

test "a device on the wrong bus is disconnected from the right one" {
  switchyard = "line l z a; load d a; line m z b; generator g b; shunt h t;"
    + "switch s a t open; switch r b t closed"
  expect differences_of(switchyard, two_buses + "; shunt H A; load E B").has(:disconnected(4, [4]))
}

test "a junction that only one side has is unpaired, and so is its line" {
  expect differences_of("line l z a; load d a", two_buses) == [:absent(2, 1), :unpaired_planned(2)]
  expect differences_of("line l z a; load d a; line m z b", one_bus)
    == [:unplanned(2, []), :unpaired(2)]
}

test "a bypassed line that isn't planned is no difference" {
  expect differences_of("line l z a; load d a; line m a b; switch s a b closed", one_bus) == []
}

test "an area is isolated if only one description connects it" {
  feeder = "line l z a; load d a; generator g b; line m z t; switch s t b "
  unfed = one_bus + "; junction B 230; generator G B; shunt H B"
  area = IsolatedArea { planned: [2], junctions: [2], rest: 0 }
  expect differences_of("shunt h b; " + feeder + "open", unfed + "; line M Z B")
    == [:disconnected(4, [4]), :isolated(area)]
  expect differences_of("shunt h b; " + feeder + "closed", unfed, "terminal b B")
    == [:unplanned(4, []), :isolated_in_plan(area)]
  expect differences_of("shunt h b; " + feeder + "open", unfed, "terminal b B") == []
}

test "a piece of a split junction can be isolated" {
  switchyard = "line l z a; load d a; load e a; shunt h b; generator g b; switch s a b open"
  expect differences_of(switchyard, one_bus + "; load E A; shunt H A; generator G A") == [
    :split(1, [1, 2]),
    :isolated(IsolatedArea { planned: [1], junctions: [2], rest: 0, pieces: [(2, 1)] }),
  ]
}

test "a dead area only stands in for a planned line if no other circuit would do" {
  spare = "load d a; terminal u 230; line m t u; shunt r t; switch s1 z t open; switch s2 a u open;"
  own = "terminal v 230; line l b v; switch s3 z b open; switch s4 a v open"
  expect differences_of(spare + own, one_bus, "terminal a A")
    is [:disconnected(0, [3]), :isolated(_)]
  expect differences_of(spare, one_bus, "terminal a A").has(:disconnected(0, [1]))
}

test "an area is dead only if switches could tie it in, and no known match names anything in it" {
  area = "line l z a; load d a; line m b t; load e t; generator g b;"
  tie = "terminal u 230; switch s a u open; switch r u b open"
  expect differences_of(area + tie, one_bus) == []
  expect differences_of(area + "switch s b t open", one_bus) == [:unpaired(2), :unpaired(3)]
  expect differences_of(area + tie, one_bus, each("load e D", "terminal b A")) != []
}
