// The command with --same-names.
import random
import server/scenarios { CommandResult, run_command, write_file }
import ../main { expect_report, with_example, with_grid }
import ../meshes { Mesh }
import ./mesh_runs { upset_mesh, write_mesh }

const twins_plan: Str = "junction HUB 230; junction EAST 230; junction WEST 230; generator G HUB;"
  + "line HE HUB EAST; line HW HUB WEST; load LE EAST; load LW WEST"

const two_bus_plan: Str = "junction A 230; junction B 230; generator G A; load L B; line AB A B"

// The lines that a user would copy into the matches file. All of a drawn grid is at one voltage.
fn copied_matches(mesh: Mesh) -> List<Text> {
  var copied = List<Text>()
  for line in mesh.wiring {
    [keyword, name, ..] = line.words().list() else panic("a line has a keyword and a name")
    plan_keyword = if keyword == "terminal" { "junction" } else { keyword }
    if mesh.plan.any(each => each.starts_with("{plan_keyword} {name} "))
        and not mesh.known.any(each => each.starts_with("{keyword} {name} ")) {
      copied.push("{keyword} {name} {name}")
    }
  }

  copied
}

test "the same names settle a guess between twins, but only with the option" with scenarios {
  switchyard = "terminal HUB 230; terminal WEST 230; terminal EAST 230; generator g HUB;"
    + "line l1 HUB WEST; line l2 HUB EAST; load d1 WEST; load d2 EAST"
  by_name = """
    No differences. Planned junctions paired: 3 of 3. Matched by name: 3.

    In the plan  Voltage  Terminals
    HUB           230 kV  HUB
    WEST          230 kV  WEST
    EAST          230 kV  EAST

    """
  guessed = """
    No differences. Planned junctions paired: 3 of 3.

    Paired by a guess among equal choices, which a known match would settle:
      EAST
      WEST

    In the plan  Voltage  Terminals
    HUB           230 kV  HUB
    EAST          230 kV  WEST
    WEST          230 kV  EAST

    """
  with_grid(switchyard, twins_plan, "", () => {
    expect run_command("--same-names yard plan") == CommandResult { stdout: by_name }
    expect run_command("yard plan") == CommandResult { stdout: guessed }
  })
}

test "names are compared without quotes, by case and by keyword, and never for switches"
    with scenarios {
  switchyard = "terminal 'Old Mill' 230; terminal b 230; terminal c 115; terminal c1 115;"
    + "switch C c c1 closed; generator L 'Old Mill'; load G c1; line ab 'Old Mill' b;"
    + `transformer "T1" b c; shunt CAP c`
  plan = `junction "Old Mill" 230; junction B 230; junction C 115; generator G "Old Mill";`
    + `load L C; line AB "Old Mill" B; transformer T1 B C; shunt CAP C`
  expected = """
    No differences. Planned junctions paired: 3 of 3. Matched by name: 3.

    In the plan  Voltage  Terminals
    'Old Mill'    230 kV  'Old Mill'
    B             230 kV  b
    C             115 kV  c c1

    """
  expect_report("--same-names", switchyard, plan, "", expected, exit_code: 0)
}

test "things of the same name and different voltages aren't matched" with scenarios {
  switchyard = "terminal A 230; terminal B 115; transformer T A B; load L B"
  plan = "junction B 230; junction A 115; transformer T A B; load L A"
  expected = """
    No differences. Planned junctions paired: 2 of 2. Matched by name: 2.

    In the plan  Voltage  Terminals
    B             230 kV  A
    A             115 kV  B

    """
  expect_report("--same-names", switchyard, plan, "", expected, exit_code: 0)
}

test "the count of matches by name is given even if it's 0" with scenarios {
  switchyard = "terminal a 230; terminal b 230; generator g a; load l b; line ab a b"
  expected = "No differences. Planned junctions paired: 2 of 2. Matched by name: 0.\n"
  options = "--same-names --brief"
  expect_report(options, switchyard, two_bus_plan, "terminal a A", expected, exit_code: 0)
}

test "a match by name that the file gives too isn't counted" with scenarios {
  switchyard = "terminal h 230; terminal x 230; terminal y 230; generator G h; line l1 h x;"
    + "line l2 h y; load LW x; load LE y"
  expected = """
    No differences. Planned junctions paired: 3 of 3. Matched by name: 2.

    In the plan  Voltage  Terminals
    HUB           230 kV  h
    WEST          230 kV  x
    EAST          230 kV  y

    """
  known = "terminal h HUB; generator G G"
  expect_report("--same-names", switchyard, twins_plan, known, expected, exit_code: 0)
}

test "the matches file outranks the names" with scenarios {
  switchyard = "terminal HUB 230; terminal WEST 230; terminal EAST 230; generator G HUB;"
    + "line l1 HUB WEST; line l2 HUB EAST; load LW WEST; load d EAST"
  expected = """
    No differences. Planned junctions paired: 3 of 3. Matched by name: 2.

    In the plan  Voltage  Terminals
    HUB           230 kV  HUB
    EAST          230 kV  WEST
    WEST          230 kV  EAST

    """
  known = "terminal WEST EAST; terminal EAST WEST; load LW LE"
  expect_report("--same-names", switchyard, twins_plan, known, expected, exit_code: 0)
}

test "a circuit with the plan's name that's switched out is missing" with scenarios {
  switchyard = "terminal a 230; terminal b 230; terminal b1 230; switch cb b b1 open;"
    + "generator g a; load town b; line AB a b1; line AB2 a b"
  expected = """
    1 difference. Planned junctions paired: 2 of 2. Matched by name: 1.

    1. Missing connection: line AB between A and B, disconnected
       The switchyard's line AB, at b1, is cut off from B.
       To remove it: close cb

    """
  expect_report("--same-names --brief", switchyard, two_bus_plan, "", expected)
}

test "a segment's name holds for its line, and a named feeder that's out is missing"
    with scenarios {
  switchyard = "terminal A 230; terminal b 230; terminal x 230; terminal b1 230;"
    + "switch cb b b1 closed; generator g A; line s1 A x; line AB x b; load f1 b; load L b1"
  expected = """
    1 difference. Planned junctions paired: 2 of 2. Matched by name: 3.

    1. Missing connection: load L at B, disconnected
       The switchyard's load L, at b1, is cut off from B.
       To remove it: close cb

    Taken as one:
      line AB between A and B: s1 + AB

    In the plan  Voltage  Terminals
    A             230 kV  A
    B             230 kV  b
    -             230 kV  x
    -             230 kV  b1

    """
  options = "--same-names --segments --lump load --open cb"
  expect_report(options, switchyard, two_bus_plan, "", expected)
}

// Rule 10. A drawn device has its planned name already, and here some junctions get a bar's name,
// which may be the wrong bar's.
test "matching by name gives the report that copying the matches would" (seed: u32) with scenarios {
  var rng = random.new(Int(seed))
  (drawn, with_options) = upset_mesh(seed, rng.below(4))
  command = each("yard plan matches", with_options)
  var mesh = copy drawn, bars = List.filled_by(4, number => "a{number}")
  if rng.below(3) == 0 { rng.shuffle(edit bars) }
  for number, bar in bars {
    if rng.below(4) == 0 { continue }
    mesh.plan = mesh.plan.map(line => line.replace("Pa{number}", bar))
    mesh.known = mesh.known.map(line => line.replace("Pa{number}", bar))
  }

  copied = copied_matches(mesh)
  with_example(() => {
    write_mesh(mesh)
    by_name = run_command("{command} --same-names")
    write_file("matches", (mesh.known + copied).join("\n"))
    by_hand = run_command(command)
    (summary, some(rest)) = by_hand.stdout.cut('\n') else panic("the matches are accepted")
    stdout = "{summary} Matched by name: {copied.size}.\n{rest}"
    expect by_name == CommandResult { exit_code: by_hand.exit_code, stdout }
  })
}
