// Each kind of difference, as the command reports it.
import server/scenarios { CommandResult, run_command }
import ../main { expect_report, with_grid }

test "an open coupler is reported as one split" with scenarios {
  switchyard = "terminal a 230; terminal b 230; terminal n 230; terminal s 230; terminal e 230;"
    + "terminal w 230; switch coupler a b open; line en e n; line be b e; line aw a w;"
    + "line es e s; line an a n; load la a; load lb b; load ls s; load le e; load lw w;"
    + "generator hydro n"
  plan = "junction A 230; junction N 230; junction S 230; junction E 230; junction W 230;"
    + "line EN E N; line BE A E; line AW A W; line ES E S; line AN A N; load LA A;"
    + "load LB A; load LS S; load LE E; load LW W; generator HYDRO N"
  expected = """
    1 difference. Planned junctions paired: 5 of 5.

    1. Split junction: A is in 2 pieces
       a (230 kV) has line aw, line an, load la.
       b (230 kV) has line be, load lb.
       To remove it: close coupler

    In the plan  Voltage  Terminals
    A             230 kV  a
    A             230 kV  b
    N             230 kV  n
    S             230 kV  s
    E             230 kV  e
    W             230 kV  w

    """
  expect_report("", switchyard, plan, "terminal n N", expected)
}

test "a closed coupler is reported as one merge" with scenarios {
  switchyard = "terminal a 230; terminal b 230; terminal n 230; terminal s 230;"
    + "switch coupler a b closed; line ns n s; line as a s; line bs b s; line an a n;"
    + "load town b; generator hydro n"
  plan = "junction A 230; junction B 230; junction N 230; junction S 230; line NS N S;"
    + "line AS A S; line BS B S; line AN A N; load TOWN B; generator HYDRO N"
  expected = """
    1 difference. Planned junctions paired: 4 of 4.

    1. Merged junctions: A, B are one in the switchyard
       a (230 kV) has line as, line bs, line an, load town.
       To remove it: open coupler

    In the plan  Voltage  Terminals
    A B           230 kV  a b
    N             230 kV  n
    S             230 kV  s

    """
  expect_report("", switchyard, plan, "terminal n N", expected)
}

test "a closed coupler doesn't upset the junctions beyond it" with scenarios {
  switchyard = "terminal a 230; terminal b 230; terminal n 230; terminal s 230; terminal e 230;"
    + "terminal k 230; terminal low 69; terminal far 69; switch coupler a b closed;"
    + "line an a n; shunt cap a; line bs b s; load mill b; transformer tx b low;"
    + "load town low; line ns n s; line kn k n; generator hydro k; line se1 s e;"
    + "line se2 s e; load le e; transformer tf e far; load farm far"
  plan = "junction A 230; junction B 230; junction N 230; junction S 230; junction E 230;"
    + "junction K 230; junction LOW 69; junction FAR 69; line AN A N; shunt CAP A;"
    + "line BS B S; load MILL B; transformer TX B LOW; load TOWN LOW; line NS N S;"
    + "line KN K N; generator HYDRO K; line SE1 S E; line SE2 S E; load LE E;"
    + "transformer TF E FAR; load FARM FAR"
  expected = """
    1 difference. Planned junctions paired: 8 of 8.

    1. Merged junctions: A, B are one in the switchyard
       a (230 kV) has line an, shunt cap, line bs, load mill, transformer tx.
       To remove it: open coupler

    """
  expect_report("--brief", switchyard, plan, "terminal k K", expected)
}

test "a line with both ends in a merged junction is listed once" with scenarios {
  switchyard =
    "terminal a 230; terminal b 230; switch cp a b closed; line s1 a b; generator g a;" + "load l b"
  plan = "junction A 230; junction B 230; line AB A B; generator G A; load L B"
  expected = """
    1 difference. Planned junctions paired: 2 of 2.

    1. Merged junctions: A, B are one in the switchyard
       a (230 kV) has line s1, generator g, load l.
       To remove it: open cp

    """
  expect_report("--brief", switchyard, plan, "", expected)
}

test "a bay on the wrong bus is moved by its selectors, with whatever else is in it"
    with scenarios {
  (unit, planned_unit, side_effect) = each(
    ("", "", ""),
    (
      "generator unit t",
      "generator UNIT B",
      "   That would add: Missing connection: generator UNIT at B, disconnected\n",
    ),
  )
  switchyard = "terminal z 230; terminal a 230; terminal b 230; terminal bay 230; terminal t 230;"
    + "switch to_a a bay open; switch to_b b bay closed; switch cb bay t closed; line za z a;"
    + "line zb z b; generator g z; load x a; load y b; shunt cap t; {unit}"
  plan = "junction Z 230; junction A 230; junction B 230; line ZA Z A; line ZB Z B; generator G Z;"
    + "load X A; load Y B; shunt CAP A; {planned_unit}"
  expected = """
    1 difference. Planned junctions paired: 3 of 3.

    1. Missing connection: shunt CAP at A, disconnected
       The switchyard's shunt cap, at t, is on B instead of A.
       To remove it: open to_b, and close to_a

    """
  expect_report("--brief", switchyard, plan, "terminal a A; terminal b B", expected + side_effect)
}

test "a line that the plan ends at the wrong bus is the one difference" with scenarios {
  switchyard = "terminal a 230; terminal b 230; terminal c 230; line L1 a b; line L2 b c;"
    + "generator g a; load x b; shunt s c"
  plan = "junction A 230; junction B 230; junction C 230; line L1 A C; line L2 B C; generator g A;"
    + "load x B; shunt s C"
  expected = """
    1 difference. Planned junctions paired: 3 of 3. Matched by name: 5.

    1. Missing connection: line L1 between A and C, disconnected
       The switchyard's line L1, at b, is on B instead of C.
       No switch change was found that removes it.

    In the plan  Voltage  Terminals
    A             230 kV  a
    B             230 kV  b
    C             230 kV  c

    """
  expect_report("--same-names", switchyard, plan, "", expected)
}

test "a circuit and a substation that were never built are not found" with scenarios {
  switchyard = "terminal a 230; terminal b 230; line ab a b; generator g a; load x b"
  plan = "junction A 230; junction B 230; junction NEW 69; line AB1 A B; line AB2 A B;"
    + "transformer T B NEW; generator G A; load X B; load Y NEW"
  expected = """
    3 differences. Planned junctions paired: 2 of 3.

    1. Missing connection: lines AB1, AB2 between A and B, not found
       The switchyard has only 1 of these 2.
       No switch change was found that removes it.

    2. Missing connection: transformer T between B and NEW, not found
       The switchyard has no such transformer.
       No switch change was found that removes it.

    3. Unpaired junction: NEW is only in the plan
       NEW (69 kV) has transformer T, load Y.
       No switch change was found that removes it.

    """
  expect_report("--brief", switchyard, plan, "terminal a A", expected)
}

test "a spare line that's switched in is reported as one extra connection" with scenarios {
  switchyard = "terminal a 230; terminal b 230; terminal n 230; terminal s 230; terminal bay 230;"
    + "switch coupler a b open; switch cb b bay closed; line bn b n; line as a s;"
    + "line ns n s; load la a; load lb b; load ls s; generator hydro n;"
    + "line spare bay s"
  plan = "junction A 230; junction B 230; junction N 230; junction S 230; line BN B N;"
    + "line AS A S; line NS N S; load LA A; load LB B; load LS S; generator HYDRO N"
  expected = """
    1 difference. Planned junctions paired: 4 of 4.

    1. Extra connection: line spare isn't in the plan
       It's between B and S.
       To remove it: open cb

    """
  expect_report("--brief", switchyard, plan, "terminal n N", expected)
}

test "an isolated area says which piece of a split junction it means" with scenarios {
  switchyard = "terminal a 230; terminal a2 230; terminal b 230; switch tie a a2 open; line l a b;"
    + "generator g a; load x b; load y a2; shunt c a2"
  plan = "junction A 230; junction B 230; line L A B; generator G A; load X B; load Y A; shunt C A"
  expected = """
    2 differences. Planned junctions paired: 2 of 2.

    1. Split junction: A is in 2 pieces
       a (230 kV) has line l, generator g.
       a2 (230 kV) has load y, shunt c.
       To remove it: close tie

    2. Isolated area: cut off in the switchyard, at A (piece a2)
       Only the plan connects it to A (piece a).
       To remove it: close tie

    """
  expect_report("--brief", switchyard, plan, "terminal a A", expected)
}

test "a tie line that only the switchyard has joins two areas, until it's opened" with scenarios {
  switchyard = "terminal a 230; terminal b 230; terminal c 230; terminal bay 230;"
    + "switch cb b bay closed; line ab a b; line tie bay c; generator g a; load x b;"
    + "generator h c; load y c"
  plan = "junction A 230; junction B 230; junction C 230; line AB A B; generator G A; load X B;"
    + "generator H C; load Y C"
  known = "terminal a A; terminal b B; terminal c C"
  joined = """
    2 differences. Planned junctions paired: 3 of 3.

    1. Extra connection: line tie isn't in the plan
       It's between B and C.
       To remove it: open cb

    2. Isolated area: cut off in the plan, at C
       Only the switchyard connects it to A.
       To remove it: open cb

    """
  apart = """
    No differences. Planned junctions paired: 3 of 3.

    Out of service, and not needed by the plan:
      line tie

    Areas that are apart from the main grid in both descriptions:
      C

    In the plan  Voltage  Terminals
    A             230 kV  a
    B             230 kV  b
    C             230 kV  c
    -             230 kV  bay

    """
  with_grid(switchyard, plan, known, () => {
    expect run_command("--brief yard plan matches")
      == CommandResult { exit_code: 1, stdout: joined }
    expect run_command("--open cb yard plan matches") == CommandResult { stdout: apart }
  })
}
