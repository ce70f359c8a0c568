// What the command takes to be out of service, and what it doesn't.
import random
import server/scenarios { run_command }
import ../grid { Allowances }
import ../main { expect_report, with_example }
import ../meshes { Mesh, drawn_mesh, some_allowances }
import ../printouts { note_of, rows_by_terminal }
import ./mesh_runs { command_for, expect_one_cure_offered, write_mesh }

// A drawn grid with a true plan and some dead areas, and the command that compares it.
fn mesh_with_dead_areas(seed: Int) -> (Mesh, Text) {
  var rng = random.new(seed)
  allowances = if rng.below(2) == 0 { Allowances {} } else { some_allowances[rng.below(3)] }
  var mesh = drawn_mesh(edit rng, 3 + rng.below(6), allowances)
  for _ in 0..1 + rng.below(3) { mesh.add_dead_area(edit rng) }
  mesh.shuffle(edit rng)
  (mesh, command_for(allowances))
}

test "a spare circuit with a reactor, open at both ends, is out of service" with scenarios {
  switchyard = "terminal a 230; terminal b 230; terminal a2 230; terminal b2 230;"
    + "switch ca a a2 open; switch cb b b2 open; line L1 a b; line L2 a2 b2; shunt r a2;"
    + "generator g a; load x b"
  plan = "junction A 230; junction B 230; line L A B; generator g A; load x B"
  expected = """
    No differences. Planned junctions paired: 2 of 2.

    Out of service, and not needed by the plan:
      line L2
      shunt r

    In the plan  Voltage  Terminals
    A             230 kV  a
    B             230 kV  b
    -             230 kV  a2
    -             230 kV  b2

    """
  expect_report("", switchyard, plan, "", expected, exit_code: 0)
}

test "a unit that's off at the grid side of its transformer is out of service" with scenarios {
  switchyard = "terminal a 230; terminal b 230; terminal hv 230; terminal lv 20;"
    + "switch cb a hv open; transformer gsu hv lv; generator unit lv; line L1 a b; generator g a;"
    + "load x b"
  plan = "junction A 230; junction B 230; line L A B; generator g A; load x B"
  expected = """
    No differences. Planned junctions paired: 2 of 2.

    Out of service, and not needed by the plan:
      transformer gsu
      generator unit

    In the plan  Voltage  Terminals
    A             230 kV  a
    B             230 kV  b
    -             230 kV  hv
    -              20 kV  lv

    """
  expect_report("", switchyard, plan, "", expected, exit_code: 0)
}

test "a unit beyond an idle busbar is dead, and an island that no switch ties in isn't"
    with scenarios {
  switchyard = "terminal a 230; terminal b 230; terminal idle 230; terminal hv 230; terminal lv 20;"
    + "terminal far 69; switch coupler a idle open; switch cb idle hv open; line ab a b;"
    + "generator g a; load x b; transformer gsu hv lv; generator unit lv; load farm far"
  plan = "junction A 230; junction B 230; line AB A B; generator G A; load X B"
  expected = """
    1 difference. Planned junctions paired: 2 of 2.

    1. Unpaired junction: far is only in the switchyard
       far (69 kV) has load farm.
       No switch change was found that removes it.

    Out of service, and not needed by the plan:
      transformer gsu
      generator unit

    In the plan  Voltage  Terminals
    A             230 kV  a
    B             230 kV  b
    -             230 kV  idle
    -             230 kV  hv
    -              20 kV  lv
    -              69 kV  far

    """
  expect_report("", switchyard, plan, "terminal a A", expected)
}

test "a unit that's off is a difference if the plan has it" with scenarios {
  switchyard = "terminal a 230; terminal b 230; terminal hv 230; terminal lv 20;"
    + "switch cb a hv open; transformer gsu hv lv; generator unit lv; line L1 a b; generator g a;"
    + "load x b"
  plan = "junction A 230; junction B 230; junction U 20; line L A B; transformer T A U;"
    + "generator g A; generator GU U; load x B"
  expected = """
    2 differences. Planned junctions paired: 3 of 3.

    1. Missing connection: transformer T between A and U, disconnected
       The switchyard's transformer gsu, at hv, is cut off from A.
       To remove it: close cb

    2. Isolated area: cut off in the switchyard, at U
       Only the plan connects it to A.
       To remove it: close cb

    """
  expect_report("--brief", switchyard, plan, "terminal a A", expected)
}

test "a unit that the plan leaves out is a difference once it's switched in" with scenarios {
  switchyard = "terminal a 230; terminal b 230; terminal hv 230; terminal lv 20;"
    + "switch cb a hv open; transformer gsu hv lv; generator unit lv; line ab a b; generator g a;"
    + "load x b"
  plan = "junction A 230; junction B 230; line AB A B; generator G A; load X B"
  expected = """
    2 differences. Planned junctions paired: 2 of 2.

    1. Extra connection: transformer gsu isn't in the plan
       It's between A and unpaired lv.
       To remove it: open cb

    2. Unpaired junction: lv is only in the switchyard
       lv (20 kV) has transformer gsu, generator unit.
       To remove it: open cb

    """
  expect_report("--brief --close cb", switchyard, plan, "terminal a A", expected)
}

// The pairing is a heuristic, so this tries the same grids every time.
test "dead areas that the plan leaves out are only noted, whatever is in them" with scenarios {
  with_example(() => {
    for seed in 0..300 {
      (mesh, command) = mesh_with_dead_areas(seed)
      write_mesh(mesh)
      result = run_command(command)
      expect result.exit_code == 0

      note = note_of(result.stdout, "not needed by the plan:") else panic("it's noted")
      noted = note.words().list()
      rows = rows_by_terminal(result.stdout)
      for line in mesh.wiring.filter(each => each.contains(" dead")) {
        [keyword, name, ..] = line.words().list() else panic("a line has a keyword and a name")
        expect if keyword == "terminal" { rows[name].owners.is_empty() } else { noted.has(name) }
      }
    }
  })
}

test "if one switch has made a dead area live, it's offered for every difference" (seed: u32)
    with scenarios {
  (drawn, command) = mesh_with_dead_areas(Int(seed))
  var mesh = copy drawn
  mesh.flip(mesh.ties.find_where(tie => tie.to.starts_with("dead")) else panic("it has a switch"))
  with_example(() => {
    write_mesh(mesh)
    expect_one_cure_offered(mesh, command)
  })
}
