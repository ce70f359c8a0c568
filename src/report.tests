import ./samples { inputs_of, report_of }

test "extra equipment and unpaired junctions" {
  switchyard = "terminal a 230; load d a; load e a; terminal 'b 1' 13.8; transformer t a 'b 1'"
  plan = "junction A 230; load D A; junction B 11; transformer T A B"
  expect report_of(inputs_of(switchyard, plan, "terminal a A"), is_brief: true) == """
    5 differences. Planned junctions paired: 1 of 2.

    1. Missing connection: transformer T between A and B, not found
       The switchyard has no such transformer.
       No switch change was found that removes it.

    2. Extra connection: load e isn't in the plan
       It's at A.
       The extra one could instead be: load d.
       No switch change was found that removes it.

    3. Extra connection: transformer t isn't in the plan
       It's between A and unpaired 'b 1'.
       No switch change was found that removes it.

    4. Unpaired junction: B is only in the plan
       B (11 kV) has transformer T.
       No switch change was found that removes it.

    5. Unpaired junction: 'b 1' is only in the switchyard
       'b 1' (13.8 kV) has transformer t.
       No switch change was found that removes it.

    """
}

test "guesses, and areas that both descriptions isolate, are noted" {
  switchyard = "terminal a 230; terminal b 230; line l a b; terminal c 69; load d c"
  plan = "junction A 230; junction B 230; line L A B; junction C 69; load D C"
  expect report_of(inputs_of(switchyard, plan), is_brief: true) == """
    No differences. Planned junctions paired: 3 of 3.

    Paired by a guess among equal choices, which a known match would settle:
      A
      B

    Areas that are apart from the main grid in both descriptions:
      C

    """
}

test "an area that the switchyard connects to the main grid isn't noted as apart from it" {
  terminals = each("terminal a 230; terminal b 230;", "terminal b 230; terminal a 230;")
  switchyard = terminals + "load d a; generator g b; line l a b"
  plan = "junction A 230; junction B 230; load D A; generator G B"
  text = report_of(inputs_of(switchyard, plan, "terminal a A; terminal b B"), is_brief: true)
  expect text.contains("Only the switchyard connects it") and not text.contains("in both")
}

test "a line that runs from a piece of a split junction isn't missing" {
  switchyard = "terminal a 230; terminal b 230; terminal z 230; switch s a b open;"
    + "switch r b z open; line reactor a b; line l b z; line m b z; load d b; shunt k z"
  plan = "junction A 230; junction Z 230; line L A Z; load D A; shunt K Z; generator G A"
  text = report_of(inputs_of(switchyard, plan, "terminal a A; terminal z Z"), is_brief: true)
  expect text.contains("Split junction: A is in 2 pieces\n")
  expect text.contains("Extra connection: line reactor ") and not text.contains("line L between")
}

test "a guess between two buses of one yard is noted" {
  switchyard = "terminal z 230; terminal a 230; terminal b 230; switch coupler a b open;"
    + "line k z a; line l z a; line m z b; line n z b; load d a; load e b"
  plan = "junction Z 230; junction A 230; junction B 230;"
    + "line K Z A; line L Z A; line M Z B; load D A; load E B"
  expect report_of(inputs_of(switchyard, plan, "terminal z Z"), is_brief: true)
    .contains("would settle:\n  A\n")
}

test "an isolated area's pieces of one junction are named in the switchyard's order" {
  switchyard = "terminal a 230; terminal z 230; terminal a3 230; terminal a2 230; line l a z;"
    + "line tie a2 a3"
  plan = "junction A 230; junction Z 230; line L A Z"
  text = report_of(
    inputs_of(switchyard, plan, "terminal a A; terminal a2 A; terminal a3 A; terminal z Z"),
    is_brief: true,
  )
  expect text.contains("at A (pieces a3, a2)\n   Only the plan connects it to A (piece a).\n")
}
