// These tests run the real main on a simulated machine.
import random
import shlex
import server/scenarios { CommandResult, run_command, start_command, write_file }
import ./grid { Allowances }
import ./meshes { Mesh, Tie, drawn_mesh, some_allowances }
import ./printouts { change_of, entries_of, headline_of, note_of, rows_by_terminal }

const example_switchyard: Str = embed "../example/switchyard.txt"
const example_plan: Str = embed "../example/plan.txt"
const example_matches: Str = embed "../example/matches.txt"
const example_report: Str = embed "../example/report.txt"

fn with_example(scene: fn()) {
  files = [("yard", example_switchyard), ("plan", example_plan), ("matches", example_matches)]
  scenarios.run(main, autostart: false, files: files.map(x => (x.0, x.1.bytes)), scene)
}

test "the example's report" with scenarios {
  with_example(() => {
    expect run_command("yard plan matches")
      == CommandResult { exit_code: 1, stdout: example_report }
  })
}

test "the example's explanations work, and a switch can be opened too" with scenarios {
  with_example(() => {
    mended = "--brief yard plan matches --close N.coupler --close S.cb2"
    expect run_command(mended).stdout.starts_with("1 difference. ")
    expect run_command(mended + " --open N.cb1").stdout.contains("To remove it: close N.cb1\n")
  })
}

test "a known match decides the pairing, even if that makes a difference" with scenarios {
  with_example(() => {
    write_file("yard", "terminal a 230\nterminal b 230\nline l a b\nload d a")
    write_file("plan", "junction A 230\njunction B 230\nline L A B\nload D A")
    write_file("matches", "terminal b A\nterminal a B")
    expect run_command("yard plan").exit_code == 0

    result = run_command("yard plan matches")
    expect result.exit_code == 1
    expect result.stdout.ends_with("B             230 kV  a\nA             230 kV  b\n")
  })
}

test "a change isn't offered for a line that it would leave missing" with scenarios {
  with_example(() => {
    switchyard = "terminal a 230; terminal b 230; terminal c 230; terminal d 230; terminal e 230;"
      + "switch s1 d e open; switch s2 e c open; line l1 b c; line l2 a d; generator g e"
    plan = "junction A 230; junction B 230; junction C 230;"
      + "line BC B C; line AC A C; line AB A B; generator G C"
    write_file("yard", switchyard.replace(";", "\n"))
    write_file("plan", plan.replace(";", "\n"))
    write_file("matches", "terminal a A")
    before = run_command("yard plan matches").stdout
    after = run_command("yard plan matches --close s1 --close s2").stdout
    expect after.contains("1. Missing connection: line AB between A and B, not found\n")

    entry =
      before.split_text("\n\n").first_where(each => each.contains(". Missing connection: line AB "))
    expect entry is some(text) and text.ends_with("No switch change was found that removes it.")
  })
}

test "descriptions that agree end with 0" with scenarios {
  with_example(() => {
    write_file("empty", "")
    expect run_command("--brief empty empty")
      == CommandResult { stdout: "No differences. Planned junctions paired: 0 of 0.\n" }
  })
}

test "input that can't be used ends with 2, and says where" with scenarios {
  with_example(() => {
    write_file("bad", "\nload L X")
    (arguments, message) = each(
      ("bad plan", "bad:2: there's no terminal called X"),
      ("yard bad", "bad:2: there's no junction called X"),
      ("yard plan bad", "bad:2: the switchyard has no load called L"),
      ("yard plan --open X", "there's no switch called X"),
      ("yard plan --open N.cb1 --close N.cb1", "switch N.cb1 can't be both open and closed"),
      (
        "yard plan --lump transformer",
        "--lump takes load, generator or shunt, and not transformer",
      ),
      (
        "yard plan --lump load --lump loads",
        "--lump takes load, generator or shunt, and not loads",
      ),
      ("yard x", "x: no such file or folder"),
    )
    expect run_command(arguments)
      == CommandResult { exit_code: 2, stderr: "gridmatch: {message}\n" }
  })
}

test "a comment doesn't hide the lines after it in a file that ends them with CR" with scenarios {
  with_example(() => {
    write_file("yard", "# Switchyard\rterminal a 230\rload d a\r")
    write_file("plan", "# Plan\rjunction A 115\r")
    message = "gridmatch: yard:1: lines have to end with LF or CR LF\n"
    expect run_command("yard plan") == CommandResult { exit_code: 2, stderr: message }
  })
}

test "a reader that goes away ends the tool with 141" with scenarios {
  with_example(() => {
    process = start_command("yard plan")
    process.close_output()
    expect process.wait_for_exit(1m) == 141
  })
}

// Writes the three files. In these texts, a semicolon ends a line.
fn with_grid(switchyard: Str, plan: Str, known: Str, scene: fn()) {
  with_example(() => {
    write_file("yard", switchyard.replace(";", "\n"))
    write_file("plan", plan.replace(";", "\n"))
    write_file("matches", known.replace(";", "\n"))
    scene()
  })
}

fn expect_report(
  options: Str,
  switchyard: Str,
  plan: Str,
  known: Str,
  expected: Str,
  exit_code: u8 = 1,
) {
  with_grid(switchyard, plan, known, () => {
    expect run_command("yard plan matches {options}")
      == CommandResult { exit_code, stdout: expected }
  })
}

test "a switch with a prime in its name is offered as it has to be typed" with scenarios {
  switchyard = `terminal a 230; terminal b 230; load d a; shunt k b; switch "Q1'" a b open`
  with_grid(switchyard, "junction A 230; load D A; shunt K A", "", () => {
    change = change_of(run_command("yard plan").stdout) else panic("a change is offered")
    expect shlex.split(change) == some(["close", "Q1'"])
  })
}

test "a closed coupler is reported as one merge" with scenarios {
  switchyard = "terminal a 230; terminal b 230; terminal n 230; terminal s 230;"
    + "switch coupler a b closed; line ns n s; line as a s; line bs b s; line an a n;"
    + "load town b; generator hydro n"
  plan = "junction A 230; junction B 230; junction N 230; junction S 230; line NS N S;"
    + "line AS A S; line BS B S; line AN A N; load TOWN B; generator HYDRO N"
  expected = """
    1 difference. Planned junctions paired: 4 of 4.

    1. Merged junctions: A, B are one in the switchyard
       a (230 kV) has line as, line bs, line an, load town.
       To remove it: open coupler

    In the plan  Voltage  Terminals
    A B           230 kV  a b
    N             230 kV  n
    S             230 kV  s

    """
  expect_report("", switchyard, plan, "terminal n N", expected)
}

test "an open coupler is reported as one split" with scenarios {
  switchyard = "terminal a 230; terminal b 230; terminal n 230; terminal s 230; terminal e 230;"
    + "terminal w 230; switch coupler a b open; line en e n; line be b e; line aw a w;"
    + "line es e s; line an a n; load la a; load lb b; load ls s; load le e; load lw w;"
    + "generator hydro n"
  plan = "junction A 230; junction N 230; junction S 230; junction E 230; junction W 230;"
    + "line EN E N; line BE A E; line AW A W; line ES E S; line AN A N; load LA A;"
    + "load LB A; load LS S; load LE E; load LW W; generator HYDRO N"
  expected = """
    1 difference. Planned junctions paired: 5 of 5.

    1. Split junction: A is in 2 pieces
       a (230 kV) has line aw, line an, load la.
       b (230 kV) has line be, load lb.
       To remove it: close coupler

    In the plan  Voltage  Terminals
    A             230 kV  a
    A             230 kV  b
    N             230 kV  n
    S             230 kV  s
    E             230 kV  e
    W             230 kV  w

    """
  expect_report("", switchyard, plan, "terminal n N", expected)
}

test "a spare line that's switched in is reported as one extra connection" with scenarios {
  switchyard = "terminal a 230; terminal b 230; terminal n 230; terminal s 230; terminal bay 230;"
    + "switch coupler a b open; switch cb b bay closed; line bn b n; line as a s;"
    + "line ns n s; load la a; load lb b; load ls s; generator hydro n;"
    + "line spare bay s"
  plan = "junction A 230; junction B 230; junction N 230; junction S 230; line BN B N;"
    + "line AS A S; line NS N S; load LA A; load LB B; load LS S; generator HYDRO N"
  expected = """
    1 difference. Planned junctions paired: 4 of 4.

    1. Extra connection: line spare isn't in the plan
       It's between B and S.
       To remove it: open cb

    """
  expect_report("--brief", switchyard, plan, "terminal n N", expected)
}

test "a closed coupler doesn't upset the junctions beyond it" with scenarios {
  switchyard = "terminal a 230; terminal b 230; terminal n 230; terminal s 230; terminal e 230;"
    + "terminal k 230; terminal low 69; terminal far 69; switch coupler a b closed;"
    + "line an a n; shunt cap a; line bs b s; load mill b; transformer tx b low;"
    + "load town low; line ns n s; line kn k n; generator hydro k; line se1 s e;"
    + "line se2 s e; load le e; transformer tf e far; load farm far"
  plan = "junction A 230; junction B 230; junction N 230; junction S 230; junction E 230;"
    + "junction K 230; junction LOW 69; junction FAR 69; line AN A N; shunt CAP A;"
    + "line BS B S; load MILL B; transformer TX B LOW; load TOWN LOW; line NS N S;"
    + "line KN K N; generator HYDRO K; line SE1 S E; line SE2 S E; load LE E;"
    + "transformer TF E FAR; load FARM FAR"
  expected = """
    1 difference. Planned junctions paired: 8 of 8.

    1. Merged junctions: A, B are one in the switchyard
       a (230 kV) has line an, shunt cap, line bs, load mill, transformer tx.
       To remove it: open coupler

    """
  expect_report("--brief", switchyard, plan, "terminal k K", expected)
}

test "each of two switches in separate parts is reported as its own difference" with scenarios {
  switchyard = "terminal a 230; terminal b 230; terminal n 230; terminal s 230;"
    + "switch coupler a b closed; line ns n s; line as a s; line bs b s; line an a n;"
    + "load town b; generator hydro n; terminal c 115; terminal d 115; terminal m 115;"
    + "terminal t 115; terminal bay 115; switch tie c d open; switch cb d bay closed;"
    + "line dm d m; line ct c t; line mt m t; load lc c; load ld d; load lt t;"
    + "line spare bay t; transformer tx n m"
  plan = "junction A 230; junction B 230; junction N 230; junction S 230; line NS N S;"
    + "line AS A S; line BS B S; line AN A N; load TOWN B; generator HYDRO N;"
    + "junction C 115; junction D 115; junction M 115; junction T 115; line DM D M;"
    + "line CT C T; line MT M T; load LC C; load LD D; load LT T; transformer TX N M"
  expected = """
    2 differences. Planned junctions paired: 8 of 8.

    1. Merged junctions: A, B are one in the switchyard
       a (230 kV) has line as, line bs, line an, load town.
       To remove it: open coupler

    2. Extra connection: line spare isn't in the plan
       It's between D and T.
       To remove it: open cb

    """
  expect_report("--brief", switchyard, plan, "terminal n N", expected)
}

test "a difference that no switch accounts for is offered none" with scenarios {
  switchyard = "terminal a 230; terminal b 230; terminal n 230; terminal s 230;"
    + "switch coupler a b open; line ns n s; line as a s; line bs b s; line an a n;"
    + "load town b; generator hydro n"
  plan = "junction A 230; junction B 230; junction N 230; junction S 230; line NS N S;"
    + "line AS A S; line BS B S; line AN A N; load TOWN B; generator HYDRO N;"
    + "shunt CAP S"
  expected = """
    1 difference. Planned junctions paired: 4 of 4.

    1. Missing connection: shunt CAP at S, not found
       The switchyard has no such shunt.
       No switch change was found that removes it.

    """
  expect_report("--brief", switchyard, plan, "terminal n N", expected)
}

fn write_mesh(mesh: Mesh) {
  write_file("yard", mesh.switchyard().join("\n"))
  write_file("plan", mesh.plan.join("\n"))
  write_file("matches", mesh.known.join("\n"))
}

// Such as "open s1".
fn flip_text(tie: Tie) -> Text { "{if tie.is_closed { "open" } else { "close" }} {tie.name}" }

// This tries every switch, as a user who had to guess would, and reads only the reports' words.
test "if one switch would leave no differences, the report is about just that one" (seed: u32)
    with scenarios {
  var rng = random.new(Int(seed))
  var mesh = drawn_mesh(edit rng, 4 + rng.below(5))
  if mesh.ties.is_empty() { return }

  // After two flips, it's only by chance that one switch does it.
  for _ in 0..1 + rng.below(5) / 4 { mesh.flip(rng.below(mesh.ties.size)) }
  with_example(() => {
    write_mesh(mesh)
    report = run_command("yard plan matches").stdout
    entries = entries_of(report)
    if entries.is_empty() { return }
    cures =
      mesh.ties.filter(tie => run_command("yard plan matches --{flip_text(tie)}").exit_code == 0)
    if cures.is_empty() { return }

    offered = cures.filter(tie => {
      entries.all(entry => entry.ends_with("To remove it: {flip_text(tie)}"))
    })

    expect offered.size == 1

    // Every terminal is paired as it is once the switch is changed, apart from those at the switch.
    tie = offered[0]
    before = rows_by_terminal(report)
    after = rows_by_terminal(run_command("yard plan matches --{flip_text(tie)}").stdout)
    at_switch = after[tie.from].owners + after[tie.to].owners
    for terminal, row in after {
      expect before[terminal].owners == row.owners
        or (before[terminal].owners + row.owners).all(owner => at_switch.has(owner))
    }

    expect Set.of(before.values().flat_map(row => row.owners))
      == Set.of(after.values().flat_map(row => row.owners))
    expect not report.contains(", not found")
  })
}

// The search for several switches is a heuristic, so this tries the same grids every time. The
// largest have over 100 planned junctions.
test "a switch in each of several areas is offered alone" with scenarios {
  set_time_limit(120s)
  (area_count, bar_count) = each((2, 6), (3, 8), (4, 35))
  with_example(() => {
    for seed in 0..25 {
      var rng = random.new(seed), mesh = Mesh {}
      for area in 0..area_count {
        first_tie = mesh.ties.size
        mesh.add_area(edit rng, "a{area}.", bar_count)
        if area > 0 { mesh.link_areas("a{area - 1}.", "a{area}.") }
        if mesh.ties.size > first_tie {
          mesh.flip(first_tie + rng.below(mesh.ties.size - first_tie))
        }
      }

      // With one known match, a larger grid may be misread beyond the limit in README.md.
      if area_count * bar_count <= 100 { mesh.known = ["terminal a0.0 Pa0.0"] }
      mesh.shuffle(edit rng)
      write_mesh(mesh)
      var offered = Set<Text>()
      for entry in entries_of(run_command("yard plan matches").stdout) {
        tie = mesh.ties.first_where(each => entry.ends_with("To remove it: {flip_text(each)}"))
          else panic("this isn't offered one switch alone: {entry}")
        offered.add("--{flip_text(tie)}")
      }

      expect offered.size <= area_count
      expect run_command("yard plan matches {offered.keys().join(" ")}").exit_code == 0
    }
  })
}

test "only a lumped kind may have further devices, and only where the plan has that kind"
    with scenarios {
  switchyard = "terminal a 230; terminal b 230; terminal c 230; terminal a2 230; terminal b3 230;"
    + "terminal c2 230; line ab a b; line bc b c; line ca c a; generator g1 a;"
    + "generator g2 a2; switch gcb a a2 closed; load f1 b; load f2 b; load f3 b3;"
    + "switch cb3 b b3 open; shunt sc c; load works c2; switch wcb c c2 closed"
  plan = "junction A 230; junction B 230; junction C 230; line AB A B; line BC B C;"
    + "line CA C A; generator G A; load LB B; shunt SC C"
  expected = """
    3 differences. Planned junctions paired: 3 of 3.

    1. Missing connection: load LB at B, disconnected
       The switchyard's load f3, at b3, is cut off from B.
       To remove it: close cb3

    2. Extra connection: generator g2 isn't in the plan
       It's at A.
       The extra one could instead be: generator g1.
       To remove it: open gcb

    3. Extra connection: load works isn't in the plan
       It's at C.
       To remove it: open wcb

    """
  known = "terminal a A; terminal b B; terminal c C; load f3 LB"
  expect_report("--brief --lump load", switchyard, plan, known, expected)
}

test "feeders and parallel circuits that are taken as one are noted" with scenarios {
  switchyard = "terminal a 230; terminal b 230; terminal c 230; terminal b1 230; terminal b2 230;"
    + "terminal b3 230; line ab a b; line bc b c; line ca c a; line bc2 c b;"
    + "generator g a; shunt sc c; load f1 b1; load f2 b2; load f3 b3;"
    + "switch cb1 b b1 closed; switch cb2 b b2 open; switch cb3 b b3 closed; load h1 c;"
    + "load h2 c; load h3 c"
  plan = "junction A 230; junction B 230; junction C 230; line AB A B; line BC B C;"
    + "line CA C A; generator G A; load LB B; shunt SC C; load C1 C; load C2 C"
  expected = """
    No differences. Planned junctions paired: 3 of 3.

    Out of service, and not needed by the plan:
      load f2

    Taken as one:
      line BC between B and C: bc, bc2
      load LB at B: f1, f3
      loads C1, C2 at C: h1, h2, h3

    In the plan  Voltage  Terminals
    A             230 kV  a
    B             230 kV  b b1 b3
    C             230 kV  c
    -             230 kV  b2

    """
  known = "terminal a A"
  expect_report("--lump load", switchyard, plan, known, expected, exit_code: 0)
}

test "each side of a merged junction is noted with its own feeders" with scenarios {
  switchyard = "terminal a 230; terminal b 230; terminal z 230; switch coupler a b closed;"
    + "line l z a; line m z b; shunt k a; load f1 a; load f2 b; load f3 a; load f4 b"
  plan = "junction A 230; junction B 230; junction Z 230; line L Z A; line M Z B; shunt K A;"
    + "load LA A; load LB B"
  with_grid(switchyard, plan, "terminal z Z", () => {
    report = run_command("yard plan matches --lump load").stdout
    expect report.contains("Taken as one:\n  load LA at A: f1, f3\n  load LB at B: f2, f4\n\n")
  })
}

test "parallel circuits are only noted as one with an option" with scenarios {
  switchyard = "terminal a 230; terminal b 230; line l a b; line m b a"
  with_grid(switchyard, "junction A 230; junction B 230; line L A B", "terminal a A", () => {
    expect not run_command("yard plan matches").stdout.contains("Taken as one")
    expect run_command("yard plan matches --lump shunt").stdout
      .contains("Taken as one:\n  line L between A and B: l, m\n")
  })
}

test "a line in segments is reported once, whether it's extra or out of service" with scenarios {
  switchyard = "terminal a 230; terminal b 230; terminal c 230; terminal d 230; terminal bt 230;"
    + "terminal at 230; terminal x 230; terminal y 230; line ab a b; line bc b c;"
    + "line cd c d; line da d a; generator g a; load f1 b; shunt sc c; load fd d;"
    + "shunt sd d; switch cb b bt closed; switch ocb a at open; line t1 bt x; line t2 x d;"
    + "line old1 at y; line old2 y c"
  plan = "junction A 230; junction B 230; junction C 230; junction D 230; line AB A B;"
    + "line BC B C; line CD C D; line DA D A; generator G A; load LB B; shunt SC C;"
    + "load LD D; shunt SD D"
  expected = """
    1 difference. Planned junctions paired: 4 of 4.

    1. Extra connection: line t1 + t2 isn't in the plan
       It's between B and D.
       To remove it: open cb

    Out of service, and not needed by the plan:
      line old1 + old2

    """
  known = "terminal a A"
  expect_report("--brief --segments", switchyard, plan, known, expected)
}

test "a junction with a load tapped off is no joint" with scenarios {
  switchyard = "terminal a 230; terminal b 230; terminal c 230; terminal x 230; line s1 a x;"
    + "line s2 x b; load farm x; line bc b c; line ca c a; generator g a; load f1 b;"
    + "shunt sc c"
  plan = "junction A 230; junction B 230; junction C 230; line AB A B; line BC B C;"
    + "line CA C A; generator G A; load LB B; shunt SC C"
  expected = """
    4 differences. Planned junctions paired: 3 of 3.

    1. Missing connection: line AB between A and B, not found
       The switchyard has no such line.
       No switch change was found that removes it.

    2. Extra connection: line s1 isn't in the plan
       It's between A and unpaired x.
       No switch change was found that removes it.

    3. Extra connection: line s2 isn't in the plan
       It's between unpaired x and B.
       No switch change was found that removes it.

    4. Unpaired junction: x is only in the switchyard
       x (230 kV) has line s1, line s2, load farm.
       No switch change was found that removes it.

    """
  known = "terminal a A; terminal b B; terminal c C"
  expect_report("--brief --segments --lump load", switchyard, plan, known, expected)
}

test "a junction that the plan has is paired, though it has only two lines" with scenarios {
  switchyard = "terminal a 230; terminal b 230; terminal c 230; terminal m 230; terminal x 230;"
    + "terminal y1 230; terminal y2 230; terminal z 230; line s2 x y1; line s3 b y2;"
    + "line s1 a x; switch link y1 y2 closed; line bm b m; line mc m c; line ca c a;"
    + "line t1 c z; line t2 z a; generator g1 a; generator g2 a; load f1 b; load f2 b;"
    + "shunt sc c"
  plan = "junction A 230; junction B 230; junction C 230; junction M 230; line AB A B;"
    + "line BM B M; line MC M C; line CA C A; generator G A; load LB B; shunt SC C"
  expected = """
    No differences. Planned junctions paired: 4 of 4.

    Taken as one:
      line AB between A and B: s3 + s2 + s1
      line CA between C and A: ca, t1 + t2
      generator G at A: g1, g2
      load LB at B: f1, f2

    In the plan  Voltage  Terminals
    A             230 kV  a
    B             230 kV  b
    C             230 kV  c
    M             230 kV  m
    -             230 kV  x
    -             230 kV  y1 y2
    -             230 kV  z

    """
  known = "terminal a A; line s2 AB"
  expect_report(
    "--segments --lump load --lump generator",
    switchyard,
    plan,
    known,
    expected,
    exit_code: 0,
  )
}

test "a closed coupler is one merge, with both options" with scenarios {
  switchyard = "terminal a 230; terminal b 230; terminal n 230; terminal s 230; terminal x 230;"
    + "line an a n; line bs1 b x; line bs2 x s; load f1 a; load f2 a; load f3 b;"
    + "load f4 b; line ns n s; generator g n; shunt sc s; switch coupler a b closed"
  plan = "junction A 230; junction B 230; junction N 230; junction S 230; line AN A N;"
    + "line BS B S; line NS N S; load LA A; load LB B; generator G N; shunt SC S"
  expected = """
    1 difference. Planned junctions paired: 4 of 4.

    1. Merged junctions: A, B are one in the switchyard
       a (230 kV) has line an, line bs1 + bs2, load f1, load f2, load f3, load f4.
       To remove it: open coupler

    """
  known = "terminal n N"
  expect_report("--brief --segments --lump load", switchyard, plan, known, expected)
}

test "an open switch between two segments is one missing connection" with scenarios {
  switchyard = "terminal a 230; terminal b 230; terminal c 230; terminal x 230; terminal y 230;"
    + "line s1 a x; line s2 y b; switch mid y x open; line bc b c; line ca c a;"
    + "generator g a; load f1 b; shunt sc c"
  plan = "junction A 230; junction B 230; junction C 230; line AB A B; line BC B C;"
    + "line CA C A; generator G A; load LB B; shunt SC C"
  expected = """
    1 difference. Planned junctions paired: 3 of 3.

    1. Missing connection: line AB between A and B, disconnected
       The switchyard's line s1 + s2 is open between x and y.
       To remove it: close mid

    """
  known = "terminal a A"
  expect_report("--brief --segments", switchyard, plan, known, expected)
}

test "a row of lumped feeders behind one open switch is a piece of a split junction"
    with scenarios {
  switchyard = "terminal a 230; terminal b 230; terminal row 230; switch cb b row open;"
    + "line ab a b; generator g a; shunt k b; load f1 row; load f2 row"
  plan = "junction A 230; junction B 230; line AB A B; generator G A; shunt K B; load L B"
  with_grid(switchyard, plan, "terminal b B", () => {
    entry = entries_of(run_command("yard plan matches --lump load").stdout)[0]
    expect entry.lines() == [
      "1. Split junction: B is in 2 pieces",
      "   b (230 kV) has line ab, shunt k.",
      "   row (230 kV) has load f1, load f2.",
      "   To remove it: close cb",
    ]
  })
}

test "a line in segments whose ends are merged has no joints" with scenarios {
  switchyard = "terminal a 230; terminal b 230; terminal n 230; terminal x 230; terminal y 230;"
    + "switch coupler a b closed; line s1 a x; line s2 x y; line s3 y b; line an a n;"
    + "line bn b n; load d a; shunt k b; generator g n"
  plan = "junction A 230; junction B 230; junction N 230; line AB A B; line AN A N;"
    + "line BN B N; load D A; shunt K B; generator G N"
  with_grid(switchyard, plan, "", () => {
    entries = entries_of(run_command("yard plan --segments").stdout)
    expect entries.map(entry => Text(entry.lines()[0])) == [
      "1. Merged junctions: A, B are one in the switchyard",
      "2. Missing connection: line AB between A and B, not found",
      "3. Extra connection: line s1 isn't in the plan",
      "4. Extra connection: line s3 isn't in the plan",
      "5. Unpaired junction: x is only in the switchyard",
      "6. Unpaired junction: y is only in the switchyard",
    ]
    expect entries.all(entry => entry.ends_with("To remove it: open coupler"))
  })
}

// A drawn grid with some switches flipped, and the command that compares it with its options.
fn upset_mesh(seed: u32, flip_count: Int) -> (Mesh, Text) {
  var rng = random.new(Int(seed))
  allowances = some_allowances[rng.below(some_allowances.size)]
  var mesh = drawn_mesh(edit rng, 4 + rng.below(4), allowances)
  for _ in 0..min(flip_count, mesh.ties.size) { mesh.flip(rng.below(mesh.ties.size)) }
  (mesh, command_for(allowances))
}

fn command_for(allowances: Allowances) -> Text {
  options = allowances.lumped.map(kind => " --lump {kind.name}").join("")
  "yard plan matches" + options + if allowances.has_segments { " --segments" } else { "" }
}

// Rule 7, for a grid whose files have been written.
fn expect_one_cure_offered(mesh: Mesh, command: Str) {
  entries = entries_of(run_command(command).stdout)
  if entries.is_empty() { return }
  cures = mesh.ties.filter(tie => run_command("{command} --{flip_text(tie)}").exit_code == 0)
  expect cures.is_empty()
    or cures.any(tie => entries.all(entry => entry.ends_with("To remove it: {flip_text(tie)}")))
}

test "with the options, one switch that would leave no differences is offered for all" (seed: u32)
    with scenarios {
  (mesh, command) = upset_mesh(seed, 1 + Int(seed) % 5 / 4)
  with_example(() => {
    write_mesh(mesh)
    expect_one_cure_offered(mesh, command)
  })
}

test "with the options, a change that's offered removes its difference" (seed: u32) with scenarios {
  (mesh, command) = upset_mesh(seed, 4)
  with_example(() => {
    write_mesh(mesh)
    for entry in entries_of(run_command(command).stdout) {
      change = change_of(entry) else continue
      words = change.replace(",", "").words().map(word => Text(word))
      flips = mesh.ties.filter(tie => words.has(tie.name)).map(tie => "--{flip_text(tie)}")
      after = entries_of(run_command("{command} {flips.join(" ")}").stdout)
      headlines = after.map(each => headline_of(each))
      expect headlines.all(headline => not entry.lines()[0].ends_with(". {headline}"))

      // No segment of an extra line is left in another that's extra.
      (_, some(extra)) = entry.lines()[0].cut_text("Extra connection: line ") else continue
      segments = extra.trim_suffix(" isn't in the plan").split_text(" + ").list()
      for headline in headlines.filter(each => each.starts_with("Extra connection: line ")) {
        expect not segments.any(segment => headline.contains(" {segment} "))
      }
    }
  })
}

// Rule 9. This reads the report's note and its table, and takes the devices from the drawn lines.
test "what's taken as one is listed once, and is unbroken between its junctions" (seed: u32)
    with scenarios {
  (mesh, command) = upset_mesh(seed, Int(seed) % 5)
  var ends_of = Map<Text, List<Text>>()
  for line in mesh.wiring {
    words = line.words().map(word => Text(word))
    if words[0] != "terminal" { ends_of[words[1]] = copy words[2..] }
  }

  with_example(() => {
    write_mesh(mesh)
    report = run_command(command).stdout
    note = note_of(report, "Taken as one:") else return
    junction_of = rows_by_terminal(report)
    var listed = Set<Text>()
    for row in note.lines() {
      (connection, some(devices)) = row.cut_text(": ") else panic("a row has a colon")
      homes = connection.words().filter(word => word.starts_with("P")).map(word => Text(word))
      for device in devices.split_text(", ") {
        segments = device.split_text(" + ").map(name => Text(name))
        for name in segments { expect listed.add(name) }

        // Take away the two ends at each joint, and those of the whole device are left.
        var ends = segments.flat_map(name => ends_of[name])
        for index in 1..segments.size {
          ours = ends_of[segments[index]].map(end => junction_of[end])
          joint = ends_of[segments[index - 1]].first_where(end => ours.has(junction_of[end]))
            else panic("{device} is broken")
          all_ends = ends_of.values().flat_map(each => each)
          expect all_ends.count(end => junction_of[end] == junction_of[joint]) == 2
          expect junction_of[joint].owners.is_empty()
          ends.retain(end => junction_of[end] != junction_of[joint])
        }

        expect ends.size == homes.size
        expect [ends, ends.reversed()].any(order => {
          junction_of[order[0]].owners.has(homes[0])
            and junction_of[order[order.size - 1]].owners.has(homes[homes.size - 1])
        })
      }
    }
  })
}

const twins_plan: Str = "junction HUB 230; junction EAST 230; junction WEST 230; generator G HUB;"
  + "line HE HUB EAST; line HW HUB WEST; load LE EAST; load LW WEST"

test "the same names settle a guess between twins, but only with the option" with scenarios {
  switchyard = "terminal HUB 230; terminal WEST 230; terminal EAST 230; generator g HUB;"
    + "line l1 HUB WEST; line l2 HUB EAST; load d1 WEST; load d2 EAST"
  by_name = """
    No differences. Planned junctions paired: 3 of 3. Matched by name: 3.

    In the plan  Voltage  Terminals
    HUB           230 kV  HUB
    WEST          230 kV  WEST
    EAST          230 kV  EAST

    """
  guessed = """
    No differences. Planned junctions paired: 3 of 3.

    Paired by a guess among equal choices, which a known match would settle:
      EAST
      WEST

    In the plan  Voltage  Terminals
    HUB           230 kV  HUB
    EAST          230 kV  WEST
    WEST          230 kV  EAST

    """
  with_grid(switchyard, twins_plan, "", () => {
    expect run_command("--same-names yard plan") == CommandResult { stdout: by_name }
    expect run_command("yard plan") == CommandResult { stdout: guessed }
  })
}

test "a match by name that the file gives too isn't counted" with scenarios {
  switchyard = "terminal h 230; terminal x 230; terminal y 230; generator G h; line l1 h x;"
    + "line l2 h y; load LW x; load LE y"
  expected = """
    No differences. Planned junctions paired: 3 of 3. Matched by name: 2.

    In the plan  Voltage  Terminals
    HUB           230 kV  h
    WEST          230 kV  x
    EAST          230 kV  y

    """
  known = "terminal h HUB; generator G G"
  expect_report("--same-names", switchyard, twins_plan, known, expected, exit_code: 0)
}

test "the matches file outranks the names" with scenarios {
  switchyard = "terminal HUB 230; terminal WEST 230; terminal EAST 230; generator G HUB;"
    + "line l1 HUB WEST; line l2 HUB EAST; load LW WEST; load d EAST"
  expected = """
    No differences. Planned junctions paired: 3 of 3. Matched by name: 2.

    In the plan  Voltage  Terminals
    HUB           230 kV  HUB
    EAST          230 kV  WEST
    WEST          230 kV  EAST

    """
  known = "terminal WEST EAST; terminal EAST WEST; load LW LE"
  expect_report("--same-names", switchyard, twins_plan, known, expected, exit_code: 0)
}

const two_bus_plan: Str = "junction A 230; junction B 230; generator G A; load L B; line AB A B"

test "a circuit with the plan's name that's switched out is missing" with scenarios {
  switchyard = "terminal a 230; terminal b 230; terminal b1 230; switch cb b b1 open;"
    + "generator g a; load town b; line AB a b1; line AB2 a b"
  expected = """
    1 difference. Planned junctions paired: 2 of 2. Matched by name: 1.

    1. Missing connection: line AB between A and B, disconnected
       The switchyard's line AB, at b1, is cut off from B.
       To remove it: close cb

    """
  expect_report("--same-names --brief", switchyard, two_bus_plan, "", expected)
}

test "names are compared without quotes, by case and by keyword, and never for switches"
    with scenarios {
  switchyard = "terminal 'Old Mill' 230; terminal b 230; terminal c 115; terminal c1 115;"
    + "switch C c c1 closed; generator L 'Old Mill'; load G c1; line ab 'Old Mill' b;"
    + `transformer "T1" b c; shunt CAP c`
  plan = `junction "Old Mill" 230; junction B 230; junction C 115; generator G "Old Mill";`
    + `load L C; line AB "Old Mill" B; transformer T1 B C; shunt CAP C`
  expected = """
    No differences. Planned junctions paired: 3 of 3. Matched by name: 3.

    In the plan  Voltage  Terminals
    'Old Mill'    230 kV  'Old Mill'
    B             230 kV  b
    C             115 kV  c c1

    """
  expect_report("--same-names", switchyard, plan, "", expected, exit_code: 0)
}

test "a segment's name holds for its line, and a named feeder that's out is missing"
    with scenarios {
  switchyard = "terminal A 230; terminal b 230; terminal x 230; terminal b1 230;"
    + "switch cb b b1 closed; generator g A; line s1 A x; line AB x b; load f1 b; load L b1"
  expected = """
    1 difference. Planned junctions paired: 2 of 2. Matched by name: 3.

    1. Missing connection: load L at B, disconnected
       The switchyard's load L, at b1, is cut off from B.
       To remove it: close cb

    Taken as one:
      line AB between A and B: s1 + AB

    In the plan  Voltage  Terminals
    A             230 kV  A
    B             230 kV  b
    -             230 kV  x
    -             230 kV  b1

    """
  options = "--same-names --segments --lump load --open cb"
  expect_report(options, switchyard, two_bus_plan, "", expected)
}

test "the count of matches by name is given even if it's 0" with scenarios {
  switchyard = "terminal a 230; terminal b 230; generator g a; load l b; line ab a b"
  expected = "No differences. Planned junctions paired: 2 of 2. Matched by name: 0.\n"
  options = "--same-names --brief"
  expect_report(options, switchyard, two_bus_plan, "terminal a A", expected, exit_code: 0)
}

test "things of the same name and different voltages aren't matched" with scenarios {
  switchyard = "terminal A 230; terminal B 115; transformer T A B; load L B"
  plan = "junction B 230; junction A 115; transformer T A B; load L A"
  expected = """
    No differences. Planned junctions paired: 2 of 2. Matched by name: 2.

    In the plan  Voltage  Terminals
    B             230 kV  A
    A             115 kV  B

    """
  expect_report("--same-names", switchyard, plan, "", expected, exit_code: 0)
}

// The lines that a user would copy into the matches file. All of a drawn grid is at one voltage.
fn copied_matches(mesh: Mesh) -> List<Text> {
  var copied = List<Text>()
  for line in mesh.wiring {
    [keyword, name, ..] = line.words().list() else panic("a line has a keyword and a name")
    plan_keyword = if keyword == "terminal" { "junction" } else { keyword }
    if mesh.plan.any(each => each.starts_with("{plan_keyword} {name} "))
        and not mesh.known.any(each => each.starts_with("{keyword} {name} ")) {
      copied.push("{keyword} {name} {name}")
    }
  }

  copied
}

// Rule 10. A drawn device has its planned name already, and here some junctions get a bar's name,
// which may be the wrong bar's.
test "matching by name gives the report that copying the matches would" (seed: u32) with scenarios {
  var rng = random.new(Int(seed))
  (drawn, with_options) = upset_mesh(seed, rng.below(4))
  command = each("yard plan matches", with_options)
  var mesh = copy drawn, bars = List.filled_by(4, number => "a{number}")
  if rng.below(3) == 0 { rng.shuffle(edit bars) }
  for number, bar in bars {
    if rng.below(4) == 0 { continue }
    mesh.plan = mesh.plan.map(line => line.replace("Pa{number}", bar))
    mesh.known = mesh.known.map(line => line.replace("Pa{number}", bar))
  }

  copied = copied_matches(mesh)
  with_example(() => {
    write_mesh(mesh)
    by_name = run_command("{command} --same-names")
    write_file("matches", (mesh.known + copied).join("\n"))
    by_hand = run_command(command)
    (summary, some(rest)) = by_hand.stdout.cut('\n') else panic("the matches are accepted")
    stdout = "{summary} Matched by name: {copied.size}.\n{rest}"
    expect by_name == CommandResult { exit_code: by_hand.exit_code, stdout }
  })
}

test "a spare circuit with a reactor, open at both ends, is out of service" with scenarios {
  switchyard = "terminal a 230; terminal b 230; terminal a2 230; terminal b2 230;"
    + "switch ca a a2 open; switch cb b b2 open; line L1 a b; line L2 a2 b2; shunt r a2;"
    + "generator g a; load x b"
  plan = "junction A 230; junction B 230; line L A B; generator g A; load x B"
  expected = """
    No differences. Planned junctions paired: 2 of 2.

    Out of service, and not needed by the plan:
      line L2
      shunt r

    In the plan  Voltage  Terminals
    A             230 kV  a
    B             230 kV  b
    -             230 kV  a2
    -             230 kV  b2

    """
  expect_report("", switchyard, plan, "", expected, exit_code: 0)
}

test "a unit that's off at the grid side of its transformer is out of service" with scenarios {
  switchyard = "terminal a 230; terminal b 230; terminal hv 230; terminal lv 20;"
    + "switch cb a hv open; transformer gsu hv lv; generator unit lv; line L1 a b; generator g a;"
    + "load x b"
  plan = "junction A 230; junction B 230; line L A B; generator g A; load x B"
  expected = """
    No differences. Planned junctions paired: 2 of 2.

    Out of service, and not needed by the plan:
      transformer gsu
      generator unit

    In the plan  Voltage  Terminals
    A             230 kV  a
    B             230 kV  b
    -             230 kV  hv
    -              20 kV  lv

    """
  expect_report("", switchyard, plan, "", expected, exit_code: 0)
}

test "a unit that's off is a difference if the plan has it" with scenarios {
  switchyard = "terminal a 230; terminal b 230; terminal hv 230; terminal lv 20;"
    + "switch cb a hv open; transformer gsu hv lv; generator unit lv; line L1 a b; generator g a;"
    + "load x b"
  plan = "junction A 230; junction B 230; junction U 20; line L A B; transformer T A U;"
    + "generator g A; generator GU U; load x B"
  expected = """
    2 differences. Planned junctions paired: 3 of 3.

    1. Missing connection: transformer T between A and U, disconnected
       The switchyard's transformer gsu, at hv, is cut off from A.
       To remove it: close cb

    2. Isolated area: cut off in the switchyard, at U
       Only the plan connects it to A.
       To remove it: close cb

    """
  expect_report("--brief", switchyard, plan, "terminal a A", expected)
}

// A drawn grid with a true plan and some dead areas, and the command that compares it.
fn mesh_with_dead_areas(seed: Int) -> (Mesh, Text) {
  var rng = random.new(seed)
  allowances = if rng.below(2) == 0 { Allowances {} } else { some_allowances[rng.below(3)] }
  var mesh = drawn_mesh(edit rng, 3 + rng.below(6), allowances)
  for _ in 0..1 + rng.below(3) { mesh.add_dead_area(edit rng) }
  mesh.shuffle(edit rng)
  (mesh, command_for(allowances))
}

// The pairing is a heuristic, so this tries the same grids every time.
test "dead areas that the plan leaves out are only noted, whatever is in them" with scenarios {
  with_example(() => {
    for seed in 0..300 {
      (mesh, command) = mesh_with_dead_areas(seed)
      write_mesh(mesh)
      result = run_command(command)
      expect result.exit_code == 0

      note = note_of(result.stdout, "not needed by the plan:") else panic("it's noted")
      noted = note.words().list()
      rows = rows_by_terminal(result.stdout)
      for line in mesh.wiring.filter(each => each.contains(" dead")) {
        [keyword, name, ..] = line.words().list() else panic("a line has a keyword and a name")
        expect if keyword == "terminal" { rows[name].owners.is_empty() } else { noted.has(name) }
      }
    }
  })
}

test "if one switch has made a dead area live, it's offered for every difference" (seed: u32)
    with scenarios {
  (drawn, command) = mesh_with_dead_areas(Int(seed))
  var mesh = copy drawn
  mesh.flip(mesh.ties.find_where(tie => tie.to.starts_with("dead")) else panic("it has a switch"))
  with_example(() => {
    write_mesh(mesh)
    expect_one_cure_offered(mesh, command)
  })
}

test "a line with both ends in a merged junction is listed once" with scenarios {
  switchyard =
    "terminal a 230; terminal b 230; switch cp a b closed; line s1 a b; generator g a;" + "load l b"
  plan = "junction A 230; junction B 230; line AB A B; generator G A; load L B"
  expected = """
    1 difference. Planned junctions paired: 2 of 2.

    1. Merged junctions: A, B are one in the switchyard
       a (230 kV) has line s1, generator g, load l.
       To remove it: open cp

    """
  expect_report("--brief", switchyard, plan, "", expected)
}

test "an isolated area says which piece of a split junction it means" with scenarios {
  switchyard = "terminal a 230; terminal a2 230; terminal b 230; switch tie a a2 open; line l a b;"
    + "generator g a; load x b; load y a2; shunt c a2"
  plan = "junction A 230; junction B 230; line L A B; generator G A; load X B; load Y A; shunt C A"
  expected = """
    2 differences. Planned junctions paired: 2 of 2.

    1. Split junction: A is in 2 pieces
       a (230 kV) has line l, generator g.
       a2 (230 kV) has load y, shunt c.
       To remove it: close tie

    2. Isolated area: cut off in the switchyard, at A (piece a2)
       Only the plan connects it to A (piece a).
       To remove it: close tie

    """
  expect_report("--brief", switchyard, plan, "terminal a A", expected)
}

test "a sound line in segments runs to a piece of a split junction" with scenarios {
  switchyard = "terminal A 230; terminal B 230; terminal C 230; terminal j 230; terminal b2 230;"
    + "switch tie B b2 open; load x B; generator g A; load y C; line BC b2 C; line seg j b2;"
    + "line AB A j"
  plan = "junction A 230; junction B 230; junction C 230; line AB A B; line BC B C; load x B;"
    + "generator g A; load y C; shunt cap C"
  expected = """
    3 differences. Planned junctions paired: 3 of 3. Matched by name: 8.

    1. Split junction: B is in 2 pieces
       B (230 kV) has load x.
       b2 (230 kV) has line BC, line seg + AB.
       To remove it: close tie

    2. Missing connection: shunt cap at C, not found
       The switchyard has no such shunt.
       No switch change was found that removes it.

    3. Isolated area: cut off in the switchyard, at B (piece B)
       Only the plan connects it to A.
       To remove it: close tie

    Taken as one:
      line AB between A and B: seg + AB

    In the plan  Voltage  Terminals
    A             230 kV  A
    B             230 kV  B
    C             230 kV  C
    -             230 kV  j
    B             230 kV  b2

    """
  expect_report("--segments --same-names", switchyard, plan, "", expected)
}

test "true matches don't move a junction from where its named lines meet" with scenarios {
  switchyard = "terminal a 230; terminal b 230; terminal c 230; terminal d 230; terminal c2 230;"
    + "terminal d2 230; switch cc c c2 open; switch cd d d2 open; line AB a b; line BC b c;"
    + "line CD1 c d; line CD2 c2 d2; generator g a; load x d"
  plan = "junction A 230; junction B 230; junction C 230; junction D 230; line AB A B; line BC B C;"
    + "line CD1 C D; line CD2 C D; generator g A; load x D"
  expected = """
    1 difference. Planned junctions paired: 4 of 4. Matched by name: 6.

    1. Missing connection: lines CD1, CD2 between C and D, disconnected
       The switchyard's line CD2, at c2, is cut off from C.
       The switchyard's line CD2, at d2, is cut off from D.
       To remove it: close cc, cd

    In the plan  Voltage  Terminals
    A             230 kV  a
    B             230 kV  b
    C             230 kV  c
    D             230 kV  d
    -             230 kV  c2
    -             230 kV  d2

    """
  expect_report("--segments --same-names", switchyard, plan, "terminal a A; terminal d D", expected)
}

test "a line that the plan ends at the wrong bus is the one difference" with scenarios {
  switchyard = "terminal a 230; terminal b 230; terminal c 230; line L1 a b; line L2 b c;"
    + "generator g a; load x b; shunt s c"
  plan = "junction A 230; junction B 230; junction C 230; line L1 A C; line L2 B C; generator g A;"
    + "load x B; shunt s C"
  expected = """
    1 difference. Planned junctions paired: 3 of 3. Matched by name: 5.

    1. Missing connection: line L1 between A and C, disconnected
       The switchyard's line L1, at b, is on B instead of C.
       No switch change was found that removes it.

    In the plan  Voltage  Terminals
    A             230 kV  a
    B             230 kV  b
    C             230 kV  c

    """
  expect_report("--same-names", switchyard, plan, "", expected)
}

test "a tie line that only the switchyard has joins two areas, until it's opened" with scenarios {
  switchyard = "terminal a 230; terminal b 230; terminal c 230; terminal bay 230;"
    + "switch cb b bay closed; line ab a b; line tie bay c; generator g a; load x b;"
    + "generator h c; load y c"
  plan = "junction A 230; junction B 230; junction C 230; line AB A B; generator G A; load X B;"
    + "generator H C; load Y C"
  known = "terminal a A; terminal b B; terminal c C"
  joined = """
    2 differences. Planned junctions paired: 3 of 3.

    1. Extra connection: line tie isn't in the plan
       It's between B and C.
       To remove it: open cb

    2. Isolated area: cut off in the plan, at C
       Only the switchyard connects it to A.
       To remove it: open cb

    """
  apart = """
    No differences. Planned junctions paired: 3 of 3.

    Out of service, and not needed by the plan:
      line tie

    Areas that are apart from the main grid in both descriptions:
      C

    In the plan  Voltage  Terminals
    A             230 kV  a
    B             230 kV  b
    C             230 kV  c
    -             230 kV  bay

    """
  with_grid(switchyard, plan, known, () => {
    expect run_command("--brief yard plan matches")
      == CommandResult { exit_code: 1, stdout: joined }
    expect run_command("--open cb yard plan matches") == CommandResult { stdout: apart }
  })
}

test "a bay on the wrong bus is moved by its selectors, with whatever else is in it"
    with scenarios {
  (unit, planned_unit, side_effect) = each(
    ("", "", ""),
    (
      "generator unit t",
      "generator UNIT B",
      "   That would add: Missing connection: generator UNIT at B, disconnected\n",
    ),
  )
  switchyard = "terminal z 230; terminal a 230; terminal b 230; terminal bay 230; terminal t 230;"
    + "switch to_a a bay open; switch to_b b bay closed; switch cb bay t closed; line za z a;"
    + "line zb z b; generator g z; load x a; load y b; shunt cap t; {unit}"
  plan = "junction Z 230; junction A 230; junction B 230; line ZA Z A; line ZB Z B; generator G Z;"
    + "load X A; load Y B; shunt CAP A; {planned_unit}"
  expected = """
    1 difference. Planned junctions paired: 3 of 3.

    1. Missing connection: shunt CAP at A, disconnected
       The switchyard's shunt cap, at t, is on B instead of A.
       To remove it: open to_b, and close to_a

    """
  expect_report("--brief", switchyard, plan, "terminal a A; terminal b B", expected + side_effect)
}

test "a circuit and a substation that were never built are not found" with scenarios {
  switchyard = "terminal a 230; terminal b 230; line ab a b; generator g a; load x b"
  plan = "junction A 230; junction B 230; junction NEW 69; line AB1 A B; line AB2 A B;"
    + "transformer T B NEW; generator G A; load X B; load Y NEW"
  expected = """
    3 differences. Planned junctions paired: 2 of 3.

    1. Missing connection: lines AB1, AB2 between A and B, not found
       The switchyard has only 1 of these 2.
       No switch change was found that removes it.

    2. Missing connection: transformer T between B and NEW, not found
       The switchyard has no such transformer.
       No switch change was found that removes it.

    3. Unpaired junction: NEW is only in the plan
       NEW (69 kV) has transformer T, load Y.
       No switch change was found that removes it.

    """
  expect_report("--brief", switchyard, plan, "terminal a A", expected)
}

test "a unit beyond an idle busbar is dead, and an island that no switch ties in isn't"
    with scenarios {
  switchyard = "terminal a 230; terminal b 230; terminal idle 230; terminal hv 230; terminal lv 20;"
    + "terminal far 69; switch coupler a idle open; switch cb idle hv open; line ab a b;"
    + "generator g a; load x b; transformer gsu hv lv; generator unit lv; load farm far"
  plan = "junction A 230; junction B 230; line AB A B; generator G A; load X B"
  expected = """
    1 difference. Planned junctions paired: 2 of 2.

    1. Unpaired junction: far is only in the switchyard
       far (69 kV) has load farm.
       No switch change was found that removes it.

    Out of service, and not needed by the plan:
      transformer gsu
      generator unit

    In the plan  Voltage  Terminals
    A             230 kV  a
    B             230 kV  b
    -             230 kV  idle
    -             230 kV  hv
    -              20 kV  lv
    -              69 kV  far

    """
  expect_report("", switchyard, plan, "terminal a A", expected)
}

test "a unit that the plan leaves out is a difference once it's switched in" with scenarios {
  switchyard = "terminal a 230; terminal b 230; terminal hv 230; terminal lv 20;"
    + "switch cb a hv open; transformer gsu hv lv; generator unit lv; line ab a b; generator g a;"
    + "load x b"
  plan = "junction A 230; junction B 230; line AB A B; generator G A; load X B"
  expected = """
    2 differences. Planned junctions paired: 2 of 2.

    1. Extra connection: transformer gsu isn't in the plan
       It's between A and unpaired lv.
       To remove it: open cb

    2. Unpaired junction: lv is only in the switchyard
       lv (20 kV) has transformer gsu, generator unit.
       To remove it: open cb

    """
  expect_report("--brief --close cb", switchyard, plan, "terminal a A", expected)
}

test "a known match between two voltages ends with 2" with scenarios {
  switchyard = "terminal a 230; terminal b 115; transformer t a b; load x b"
  plan = "junction A 230; junction B 115; transformer T A B; load X B"
  with_grid(switchyard, plan, "terminal a A; terminal b A", () => {
    message = "gridmatch: matches:2: 115 kV in the switchyard can't match 230 kV in the plan\n"
    expect run_command("yard plan matches") == CommandResult { exit_code: 2, stderr: message }
  })
}
