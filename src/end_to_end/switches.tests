// The switch changes that the command offers.
import random
import server/scenarios { run_command, write_file }
import ../main { expect_report, with_example }
import ../meshes { Mesh, drawn_mesh }
import ../printouts { change_of, entries_of, headline_of, rows_by_terminal }
import ./mesh_runs { expect_one_cure_offered, flip_text, upset_mesh, write_mesh }

test "a difference that no switch accounts for is offered none" with scenarios {
  switchyard = "terminal a 230; terminal b 230; terminal n 230; terminal s 230;"
    + "switch coupler a b open; line ns n s; line as a s; line bs b s; line an a n;"
    + "load town b; generator hydro n"
  plan = "junction A 230; junction B 230; junction N 230; junction S 230; line NS N S;"
    + "line AS A S; line BS B S; line AN A N; load TOWN B; generator HYDRO N;"
    + "shunt CAP S"
  expected = """
    1 difference. Planned junctions paired: 4 of 4.

    1. Missing connection: shunt CAP at S, not found
       The switchyard has no such shunt.
       No switch change was found that removes it.

    """
  expect_report("--brief", switchyard, plan, "terminal n N", expected)
}

test "a change isn't offered for a line that it would leave missing" with scenarios {
  with_example(() => {
    switchyard = "terminal a 230; terminal b 230; terminal c 230; terminal d 230; terminal e 230;"
      + "switch s1 d e open; switch s2 e c open; line l1 b c; line l2 a d; generator g e"
    plan = "junction A 230; junction B 230; junction C 230;"
      + "line BC B C; line AC A C; line AB A B; generator G C"
    write_file("yard", switchyard.replace(";", "\n"))
    write_file("plan", plan.replace(";", "\n"))
    write_file("matches", "terminal a A")
    before = run_command("yard plan matches").stdout
    after = run_command("yard plan matches --close s1 --close s2").stdout
    expect after.contains("1. Missing connection: line AB between A and B, not found\n")

    entry =
      before.split_text("\n\n").first_where(each => each.contains(". Missing connection: line AB "))
    expect entry is some(text) and text.ends_with("No switch change was found that removes it.")
  })
}

test "with the options, a change that's offered removes its difference" (seed: u32) with scenarios {
  (mesh, command) = upset_mesh(seed, 4)
  with_example(() => {
    write_mesh(mesh)
    for entry in entries_of(run_command(command).stdout) {
      change = change_of(entry) else continue
      words = change.replace(",", "").words().map(word => Text(word))
      flips = mesh.ties.filter(tie => words.has(tie.name)).map(tie => "--{flip_text(tie)}")
      after = entries_of(run_command("{command} {flips.join(" ")}").stdout)
      headlines = after.map(each => headline_of(each))
      expect headlines.all(headline => not entry.lines()[0].ends_with(". {headline}"))

      // No segment of an extra line is left in another that's extra.
      (_, some(extra)) = entry.lines()[0].cut_text("Extra connection: line ") else continue
      segments = extra.trim_suffix(" isn't in the plan").split_text(" + ").list()
      for headline in headlines.filter(each => each.starts_with("Extra connection: line ")) {
        expect not segments.any(segment => headline.contains(" {segment} "))
      }
    }
  })
}

test "each of two switches in separate parts is reported as its own difference" with scenarios {
  switchyard = "terminal a 230; terminal b 230; terminal n 230; terminal s 230;"
    + "switch coupler a b closed; line ns n s; line as a s; line bs b s; line an a n;"
    + "load town b; generator hydro n; terminal c 115; terminal d 115; terminal m 115;"
    + "terminal t 115; terminal bay 115; switch tie c d open; switch cb d bay closed;"
    + "line dm d m; line ct c t; line mt m t; load lc c; load ld d; load lt t;"
    + "line spare bay t; transformer tx n m"
  plan = "junction A 230; junction B 230; junction N 230; junction S 230; line NS N S;"
    + "line AS A S; line BS B S; line AN A N; load TOWN B; generator HYDRO N;"
    + "junction C 115; junction D 115; junction M 115; junction T 115; line DM D M;"
    + "line CT C T; line MT M T; load LC C; load LD D; load LT T; transformer TX N M"
  expected = """
    2 differences. Planned junctions paired: 8 of 8.

    1. Merged junctions: A, B are one in the switchyard
       a (230 kV) has line as, line bs, line an, load town.
       To remove it: open coupler

    2. Extra connection: line spare isn't in the plan
       It's between D and T.
       To remove it: open cb

    """
  expect_report("--brief", switchyard, plan, "terminal n N", expected)
}

// This tries every switch, as a user who had to guess would, and reads only the reports' words.
test "if one switch would leave no differences, the report is about just that one" (seed: u32)
    with scenarios {
  var rng = random.new(Int(seed))
  var mesh = drawn_mesh(edit rng, 4 + rng.below(5))
  if mesh.ties.is_empty() { return }

  // After two flips, it's only by chance that one switch does it.
  for _ in 0..1 + rng.below(5) / 4 { mesh.flip(rng.below(mesh.ties.size)) }
  with_example(() => {
    write_mesh(mesh)
    report = run_command("yard plan matches").stdout
    entries = entries_of(report)
    if entries.is_empty() { return }
    cures =
      mesh.ties.filter(tie => run_command("yard plan matches --{flip_text(tie)}").exit_code == 0)
    if cures.is_empty() { return }

    offered = cures.filter(tie => {
      entries.all(entry => entry.ends_with("To remove it: {flip_text(tie)}"))
    })

    expect offered.size == 1

    // Every terminal is paired as it is once the switch is changed, apart from those at the switch.
    tie = offered[0]
    before = rows_by_terminal(report)
    after = rows_by_terminal(run_command("yard plan matches --{flip_text(tie)}").stdout)
    at_switch = after[tie.from].owners + after[tie.to].owners
    for terminal, row in after {
      expect before[terminal].owners == row.owners
        or (before[terminal].owners + row.owners).all(owner => at_switch.has(owner))
    }

    expect Set.of(before.values().flat_map(row => row.owners))
      == Set.of(after.values().flat_map(row => row.owners))
    expect not report.contains(", not found")
  })
}

test "with the options, one switch that would leave no differences is offered for all" (seed: u32)
    with scenarios {
  (mesh, command) = upset_mesh(seed, 1 + Int(seed) % 5 / 4)
  with_example(() => {
    write_mesh(mesh)
    expect_one_cure_offered(mesh, command)
  })
}

// The search for several switches is a heuristic, so this tries the same grids every time. The
// largest have over 100 planned junctions.
test "a switch in each of several areas is offered alone" with scenarios {
  set_time_limit(120s)
  (area_count, bar_count) = each((2, 6), (3, 8), (4, 35))
  with_example(() => {
    for seed in 0..25 {
      var rng = random.new(seed), mesh = Mesh {}
      for area in 0..area_count {
        first_tie = mesh.ties.size
        mesh.add_area(edit rng, "a{area}.", bar_count)
        if area > 0 { mesh.link_areas("a{area - 1}.", "a{area}.") }
        if mesh.ties.size > first_tie {
          mesh.flip(first_tie + rng.below(mesh.ties.size - first_tie))
        }
      }

      // With one known match, a larger grid may be misread beyond the limit in README.md.
      if area_count * bar_count <= 100 { mesh.known = ["terminal a0.0 Pa0.0"] }
      mesh.shuffle(edit rng)
      write_mesh(mesh)
      var offered = Set<Text>()
      for entry in entries_of(run_command("yard plan matches").stdout) {
        tie = mesh.ties.first_where(each => entry.ends_with("To remove it: {flip_text(each)}"))
          else panic("this isn't offered one switch alone: {entry}")
        offered.add("--{flip_text(tie)}")
      }

      expect offered.size <= area_count
      expect run_command("yard plan matches {offered.keys().join(" ")}").exit_code == 0
    }
  })
}
