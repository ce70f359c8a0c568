// The command with --lump, then with --segments, and then with both.
import server/scenarios { run_command }
import ../main { expect_report, with_example, with_grid }
import ../printouts { entries_of, note_of, rows_by_terminal }
import ./mesh_runs { upset_mesh, write_mesh }

test "only a lumped kind may have further devices, and only where the plan has that kind"
    with scenarios {
  switchyard = "terminal a 230; terminal b 230; terminal c 230; terminal a2 230; terminal b3 230;"
    + "terminal c2 230; line ab a b; line bc b c; line ca c a; generator g1 a;"
    + "generator g2 a2; switch gcb a a2 closed; load f1 b; load f2 b; load f3 b3;"
    + "switch cb3 b b3 open; shunt sc c; load works c2; switch wcb c c2 closed"
  plan = "junction A 230; junction B 230; junction C 230; line AB A B; line BC B C;"
    + "line CA C A; generator G A; load LB B; shunt SC C"
  expected = """
    3 differences. Planned junctions paired: 3 of 3.

    1. Missing connection: load LB at B, disconnected
       The switchyard's load f3, at b3, is cut off from B.
       To remove it: close cb3

    2. Extra connection: generator g2 isn't in the plan
       It's at A.
       The extra one could instead be: generator g1.
       To remove it: open gcb

    3. Extra connection: load works isn't in the plan
       It's at C.
       To remove it: open wcb

    """
  known = "terminal a A; terminal b B; terminal c C; load f3 LB"
  expect_report("--brief --lump load", switchyard, plan, known, expected)
}

test "feeders and parallel circuits that are taken as one are noted" with scenarios {
  switchyard = "terminal a 230; terminal b 230; terminal c 230; terminal b1 230; terminal b2 230;"
    + "terminal b3 230; line ab a b; line bc b c; line ca c a; line bc2 c b;"
    + "generator g a; shunt sc c; load f1 b1; load f2 b2; load f3 b3;"
    + "switch cb1 b b1 closed; switch cb2 b b2 open; switch cb3 b b3 closed; load h1 c;"
    + "load h2 c; load h3 c"
  plan = "junction A 230; junction B 230; junction C 230; line AB A B; line BC B C;"
    + "line CA C A; generator G A; load LB B; shunt SC C; load C1 C; load C2 C"
  expected = """
    No differences. Planned junctions paired: 3 of 3.

    Out of service, and not needed by the plan:
      load f2

    Taken as one:
      line BC between B and C: bc, bc2
      load LB at B: f1, f3
      loads C1, C2 at C: h1, h2, h3

    In the plan  Voltage  Terminals
    A             230 kV  a
    B             230 kV  b b1 b3
    C             230 kV  c
    -             230 kV  b2

    """
  known = "terminal a A"
  expect_report("--lump load", switchyard, plan, known, expected, exit_code: 0)
}

test "each side of a merged junction is noted with its own feeders" with scenarios {
  switchyard = "terminal a 230; terminal b 230; terminal z 230; switch coupler a b closed;"
    + "line l z a; line m z b; shunt k a; load f1 a; load f2 b; load f3 a; load f4 b"
  plan = "junction A 230; junction B 230; junction Z 230; line L Z A; line M Z B; shunt K A;"
    + "load LA A; load LB B"
  with_grid(switchyard, plan, "terminal z Z", () => {
    report = run_command("yard plan matches --lump load").stdout
    expect report.contains("Taken as one:\n  load LA at A: f1, f3\n  load LB at B: f2, f4\n\n")
  })
}

test "parallel circuits are only noted as one with an option" with scenarios {
  switchyard = "terminal a 230; terminal b 230; line l a b; line m b a"
  with_grid(switchyard, "junction A 230; junction B 230; line L A B", "terminal a A", () => {
    expect not run_command("yard plan matches").stdout.contains("Taken as one")
    expect run_command("yard plan matches --lump shunt").stdout
      .contains("Taken as one:\n  line L between A and B: l, m\n")
  })
}

test "a row of lumped feeders behind one open switch is a piece of a split junction"
    with scenarios {
  switchyard = "terminal a 230; terminal b 230; terminal row 230; switch cb b row open;"
    + "line ab a b; generator g a; shunt k b; load f1 row; load f2 row"
  plan = "junction A 230; junction B 230; line AB A B; generator G A; shunt K B; load L B"
  with_grid(switchyard, plan, "terminal b B", () => {
    entry = entries_of(run_command("yard plan matches --lump load").stdout)[0]
    expect entry.lines() == [
      "1. Split junction: B is in 2 pieces",
      "   b (230 kV) has line ab, shunt k.",
      "   row (230 kV) has load f1, load f2.",
      "   To remove it: close cb",
    ]
  })
}

test "a line in segments is reported once, whether it's extra or out of service" with scenarios {
  switchyard = "terminal a 230; terminal b 230; terminal c 230; terminal d 230; terminal bt 230;"
    + "terminal at 230; terminal x 230; terminal y 230; line ab a b; line bc b c;"
    + "line cd c d; line da d a; generator g a; load f1 b; shunt sc c; load fd d;"
    + "shunt sd d; switch cb b bt closed; switch ocb a at open; line t1 bt x; line t2 x d;"
    + "line old1 at y; line old2 y c"
  plan = "junction A 230; junction B 230; junction C 230; junction D 230; line AB A B;"
    + "line BC B C; line CD C D; line DA D A; generator G A; load LB B; shunt SC C;"
    + "load LD D; shunt SD D"
  expected = """
    1 difference. Planned junctions paired: 4 of 4.

    1. Extra connection: line t1 + t2 isn't in the plan
       It's between B and D.
       To remove it: open cb

    Out of service, and not needed by the plan:
      line old1 + old2

    """
  known = "terminal a A"
  expect_report("--brief --segments", switchyard, plan, known, expected)
}

test "an open switch between two segments is one missing connection" with scenarios {
  switchyard = "terminal a 230; terminal b 230; terminal c 230; terminal x 230; terminal y 230;"
    + "line s1 a x; line s2 y b; switch mid y x open; line bc b c; line ca c a;"
    + "generator g a; load f1 b; shunt sc c"
  plan = "junction A 230; junction B 230; junction C 230; line AB A B; line BC B C;"
    + "line CA C A; generator G A; load LB B; shunt SC C"
  expected = """
    1 difference. Planned junctions paired: 3 of 3.

    1. Missing connection: line AB between A and B, disconnected
       The switchyard's line s1 + s2 is open between x and y.
       To remove it: close mid

    """
  known = "terminal a A"
  expect_report("--brief --segments", switchyard, plan, known, expected)
}

test "a line in segments whose ends are merged has no joints" with scenarios {
  switchyard = "terminal a 230; terminal b 230; terminal n 230; terminal x 230; terminal y 230;"
    + "switch coupler a b closed; line s1 a x; line s2 x y; line s3 y b; line an a n;"
    + "line bn b n; load d a; shunt k b; generator g n"
  plan = "junction A 230; junction B 230; junction N 230; line AB A B; line AN A N;"
    + "line BN B N; load D A; shunt K B; generator G N"
  with_grid(switchyard, plan, "", () => {
    entries = entries_of(run_command("yard plan --segments").stdout)
    expect entries.map(entry => Text(entry.lines()[0])) == [
      "1. Merged junctions: A, B are one in the switchyard",
      "2. Missing connection: line AB between A and B, not found",
      "3. Extra connection: line s1 isn't in the plan",
      "4. Extra connection: line s3 isn't in the plan",
      "5. Unpaired junction: x is only in the switchyard",
      "6. Unpaired junction: y is only in the switchyard",
    ]
    expect entries.all(entry => entry.ends_with("To remove it: open coupler"))
  })
}

test "a sound line in segments runs to a piece of a split junction" with scenarios {
  switchyard = "terminal A 230; terminal B 230; terminal C 230; terminal j 230; terminal b2 230;"
    + "switch tie B b2 open; load x B; generator g A; load y C; line BC b2 C; line seg j b2;"
    + "line AB A j"
  plan = "junction A 230; junction B 230; junction C 230; line AB A B; line BC B C; load x B;"
    + "generator g A; load y C; shunt cap C"
  expected = """
    3 differences. Planned junctions paired: 3 of 3. Matched by name: 8.

    1. Split junction: B is in 2 pieces
       B (230 kV) has load x.
       b2 (230 kV) has line BC, line seg + AB.
       To remove it: close tie

    2. Missing connection: shunt cap at C, not found
       The switchyard has no such shunt.
       No switch change was found that removes it.

    3. Isolated area: cut off in the switchyard, at B (piece B)
       Only the plan connects it to A.
       To remove it: close tie

    Taken as one:
      line AB between A and B: seg + AB

    In the plan  Voltage  Terminals
    A             230 kV  A
    B             230 kV  B
    C             230 kV  C
    -             230 kV  j
    B             230 kV  b2

    """
  expect_report("--segments --same-names", switchyard, plan, "", expected)
}

test "true matches don't move a junction from where its named lines meet" with scenarios {
  switchyard = "terminal a 230; terminal b 230; terminal c 230; terminal d 230; terminal c2 230;"
    + "terminal d2 230; switch cc c c2 open; switch cd d d2 open; line AB a b; line BC b c;"
    + "line CD1 c d; line CD2 c2 d2; generator g a; load x d"
  plan = "junction A 230; junction B 230; junction C 230; junction D 230; line AB A B; line BC B C;"
    + "line CD1 C D; line CD2 C D; generator g A; load x D"
  expected = """
    1 difference. Planned junctions paired: 4 of 4. Matched by name: 6.

    1. Missing connection: lines CD1, CD2 between C and D, disconnected
       The switchyard's line CD2, at c2, is cut off from C.
       The switchyard's line CD2, at d2, is cut off from D.
       To remove it: close cc, cd

    In the plan  Voltage  Terminals
    A             230 kV  a
    B             230 kV  b
    C             230 kV  c
    D             230 kV  d
    -             230 kV  c2
    -             230 kV  d2

    """
  expect_report("--segments --same-names", switchyard, plan, "terminal a A; terminal d D", expected)
}

test "a junction with a load tapped off is no joint" with scenarios {
  switchyard = "terminal a 230; terminal b 230; terminal c 230; terminal x 230; line s1 a x;"
    + "line s2 x b; load farm x; line bc b c; line ca c a; generator g a; load f1 b;"
    + "shunt sc c"
  plan = "junction A 230; junction B 230; junction C 230; line AB A B; line BC B C;"
    + "line CA C A; generator G A; load LB B; shunt SC C"
  expected = """
    4 differences. Planned junctions paired: 3 of 3.

    1. Missing connection: line AB between A and B, not found
       The switchyard has no such line.
       No switch change was found that removes it.

    2. Extra connection: line s1 isn't in the plan
       It's between A and unpaired x.
       No switch change was found that removes it.

    3. Extra connection: line s2 isn't in the plan
       It's between unpaired x and B.
       No switch change was found that removes it.

    4. Unpaired junction: x is only in the switchyard
       x (230 kV) has line s1, line s2, load farm.
       No switch change was found that removes it.

    """
  known = "terminal a A; terminal b B; terminal c C"
  expect_report("--brief --segments --lump load", switchyard, plan, known, expected)
}

test "a junction that the plan has is paired, though it has only two lines" with scenarios {
  switchyard = "terminal a 230; terminal b 230; terminal c 230; terminal m 230; terminal x 230;"
    + "terminal y1 230; terminal y2 230; terminal z 230; line s2 x y1; line s3 b y2;"
    + "line s1 a x; switch link y1 y2 closed; line bm b m; line mc m c; line ca c a;"
    + "line t1 c z; line t2 z a; generator g1 a; generator g2 a; load f1 b; load f2 b;"
    + "shunt sc c"
  plan = "junction A 230; junction B 230; junction C 230; junction M 230; line AB A B;"
    + "line BM B M; line MC M C; line CA C A; generator G A; load LB B; shunt SC C"
  expected = """
    No differences. Planned junctions paired: 4 of 4.

    Taken as one:
      line AB between A and B: s3 + s2 + s1
      line CA between C and A: ca, t1 + t2
      generator G at A: g1, g2
      load LB at B: f1, f2

    In the plan  Voltage  Terminals
    A             230 kV  a
    B             230 kV  b
    C             230 kV  c
    M             230 kV  m
    -             230 kV  x
    -             230 kV  y1 y2
    -             230 kV  z

    """
  known = "terminal a A; line s2 AB"
  expect_report(
    "--segments --lump load --lump generator",
    switchyard,
    plan,
    known,
    expected,
    exit_code: 0,
  )
}

test "a closed coupler is one merge, with both options" with scenarios {
  switchyard = "terminal a 230; terminal b 230; terminal n 230; terminal s 230; terminal x 230;"
    + "line an a n; line bs1 b x; line bs2 x s; load f1 a; load f2 a; load f3 b;"
    + "load f4 b; line ns n s; generator g n; shunt sc s; switch coupler a b closed"
  plan = "junction A 230; junction B 230; junction N 230; junction S 230; line AN A N;"
    + "line BS B S; line NS N S; load LA A; load LB B; generator G N; shunt SC S"
  expected = """
    1 difference. Planned junctions paired: 4 of 4.

    1. Merged junctions: A, B are one in the switchyard
       a (230 kV) has line an, line bs1 + bs2, load f1, load f2, load f3, load f4.
       To remove it: open coupler

    """
  known = "terminal n N"
  expect_report("--brief --segments --lump load", switchyard, plan, known, expected)
}

// Rule 9. This reads the report's note and its table, and takes the devices from the drawn lines.
test "what's taken as one is listed once, and is unbroken between its junctions" (seed: u32)
    with scenarios {
  (mesh, command) = upset_mesh(seed, Int(seed) % 5)
  var ends_of = Map<Text, List<Text>>()
  for line in mesh.wiring {
    words = line.words().map(word => Text(word))
    if words[0] != "terminal" { ends_of[words[1]] = copy words[2..] }
  }

  with_example(() => {
    write_mesh(mesh)
    report = run_command(command).stdout
    note = note_of(report, "Taken as one:") else return
    junction_of = rows_by_terminal(report)
    var listed = Set<Text>()
    for row in note.lines() {
      (connection, some(devices)) = row.cut_text(": ") else panic("a row has a colon")
      homes = connection.words().filter(word => word.starts_with("P")).map(word => Text(word))
      for device in devices.split_text(", ") {
        segments = device.split_text(" + ").map(name => Text(name))
        for name in segments { expect listed.add(name) }

        // Take away the two ends at each joint, and those of the whole device are left.
        var ends = segments.flat_map(name => ends_of[name])
        for index in 1..segments.size {
          ours = ends_of[segments[index]].map(end => junction_of[end])
          joint = ends_of[segments[index - 1]].first_where(end => ours.has(junction_of[end]))
            else panic("{device} is broken")
          all_ends = ends_of.values().flat_map(each => each)
          expect all_ends.count(end => junction_of[end] == junction_of[joint]) == 2
          expect junction_of[joint].owners.is_empty()
          ends.retain(end => junction_of[end] != junction_of[joint])
        }

        expect ends.size == homes.size
        expect [ends, ends.reversed()].any(order => {
          junction_of[order[0]].owners.has(homes[0])
            and junction_of[order[order.size - 1]].owners.has(homes[homes.size - 1])
        })
      }
    }
  })
}
