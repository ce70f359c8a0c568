// The rules in NOTES.md, tried on the whole program with small grids that are wired at random:
// first the pairing, then islands, then the changes that are offered, and last the printed words.
import ../diagnosis { diagnose }
import ../differences { Comparison, Difference }
import ../explanations { explain_all }
import ../printouts { change_of, entries_of, headline_of, note_of, rows_of }
import ../samples { report_of, surveyed }
import ../wording
import ../worlds {
  branches_of, merged, random_world, terminal_count, voltage_of, world_with_feeders,
  world_with_outages,
}

// Each test tries this many grids in each of its runs.
const grids_per_run = 10

// How many of a connection's devices the report calls missing, for either reason.
fn missing_count(comparison: Comparison, connection: Size) -> Int {
  comparison.differences.sum(difference => match difference {
    :disconnected(other, devices) if other == connection => devices.size
    :absent(other, count) if other == connection => count
    else => 0
  })
}

// The devices that are missing, and the junctions that there are too many or too few of.
fn damage(differences: [Difference]) -> List<Int> {
  [
    differences.sum(each => if each is :disconnected(_, devices) { devices.size } else { 0 }),
    differences.sum(each => if each is :absent(_, count) { count } else { 0 }),
    differences.sum(each => if each is :split(_, pieces) { pieces.size - 1 } else { 0 }),
    differences.sum(each => if each is :merged(_, planned) { planned.size - 1 } else { 0 }),
  ]
}

test "junctions follow the switches, and pairs follow voltages and known matches" (seed: u32) {
  for run in 0..grids_per_run {
    world = random_world(Int(seed) * grids_per_run + run, run % 5)
    survey = surveyed(world.inputs())
    comparison = diagnose(survey).comparison
    for terminal, junction in merged(world.ties) {
      expect comparison.matching.junctions.of_terminal[terminal] == junction
      expect world.owners(comparison, terminal)
        .all(owner => voltage_of(owner) == voltage_of(terminal))
    }

    for terminal, junction in world.known_terminals {
      expect world.owners(comparison, terminal).has(junction)
    }

    for wire, planned in world.known_wires {
      expect comparison.matching.roles[wire]?.connection == survey.connections.of_planned[planned]
    }
  }
}

test "a true plan has no differences" (seed: u32) {
  for run in 0..grids_per_run {
    survey = surveyed(random_world(Int(seed) * grids_per_run + run, 0).inputs())
    expect diagnose(survey).comparison.differences == []
  }
}

test "with no differences, every planned device is really there" (seed: u32) {
  for run in 0..grids_per_run {
    world = random_world(Int(seed) * grids_per_run + run, run % 3)
    survey = surveyed(world.inputs())
    comparison = diagnose(survey).comparison
    if not comparison.differences.is_empty() { continue }
    for planned in world.planned_wires {
      twins = world.planned_wires.count(
        other => other.kind == planned.kind and other.ends.sorted() == planned.ends.sorted()
      )
      expect world.wires.count(wire => world.is_wired_as(comparison, wire, planned)) >= twins
    }

    for wire, planned in world.known_wires {
      expect world.is_wired_as(comparison, world.wires[wire], world.planned_wires[planned])
    }

    junction_of = merged(world.ties)
    for junction in world.planned {
      pieces = junction_of.filter(each => world.owners(comparison, each).has(junction))
      expect Set.of(pieces).size == 1
    }
  }
}

// It takes a split junction with several lines to get this wrong, so these grids have many upsets.
test "nothing is reported missing that's there, as the junctions are paired" (seed: u32) {
  for run in 0..3 * grids_per_run {
    world = random_world(Int(seed) * 3 * grids_per_run + run, 3 * run)
    survey = surveyed(world.inputs())
    comparison = diagnose(survey).comparison
    for number, connection in survey.connections.all {
      planned = world.planned_wires[connection.devices[0]]
      var unnamed_count = 0, has_all_named = true
      for device, wire in world.wires {
        is_there = wire.ends.all(end => world.owners(comparison, end).size == 1)
          and world.is_wired_as(comparison, wire, planned)
        match world.known_wires.get(device) {
          some(name) => if connection.devices.has(name) and not is_there { has_all_named = false }
          none => unnamed_count += Int(is_there)
        }
      }

      if has_all_named and unnamed_count >= connection.unnamed_count {
        expect missing_count(comparison, number) == 0
      }
    }
  }
}

test "a dead area is in no difference, and any other junction that's left over is listed" (
  seed: u32,
) {
  for run in 0..3 * grids_per_run {
    world = random_world(Int(seed) * 3 * grids_per_run + run, run % 10)
    survey = surveyed(world.inputs())
    comparison = diagnose(survey).comparison
    junctions = comparison.matching.junctions
    for terminal, is_dead in world.dead_terminals(comparison) {
      is_paired = not world.owners(comparison, terminal).is_empty()
      is_listed = comparison.differences.has(:unpaired(terminal))
      is_in_use = not junctions.attachments[terminal].is_empty()
      expect not (is_dead and (is_paired or is_listed))
      expect is_dead or is_paired or is_listed or not is_in_use or junctions.is_open_bay(terminal)
    }
  }
}

test "what's noted as apart from the main grid is so in both descriptions" (seed: u32) {
  for run in 0..grids_per_run {
    world = random_world(Int(seed) * grids_per_run + run, 1 + run % 4)
    note = note_of(report_of(world.inputs()), "in both descriptions:") else continue
    noted = note.replace(",", "").words().filter_map(word => word[1..].to_int())

    survey = surveyed(world.inputs())
    comparison = diagnose(survey).comparison
    terminals = List.filled_by(terminal_count, terminal => Int(terminal))
    paired = Set.of(terminals.flat_map(terminal => world.owners(comparison, terminal))).keys()
    planned_island = merged(branches_of(world.planned_wires))
    actual_island = merged(world.ties + branches_of(world.wires))
    noted_islands = terminals
      .filter(terminal => world.owners(comparison, terminal).any(owner => noted.has(owner)))
      .map(terminal => actual_island[terminal])

    // Any of the plan's largest islands may be the main grid.
    sizes = planned_island.map(island => paired.count(each => planned_island[each] == island))
    expect paired.any(main => {
      sizes[main] == sizes.max() and terminals.all(terminal => {
        world.owners(comparison, terminal)
            .all(owner => planned_island[owner] != planned_island[main])
          or not noted_islands.has(actual_island[terminal])
      })
    })
  }
}

test "the census never rules out a switch that would leave no differences" (seed: u32) {
  for run in 0..grids_per_run {
    survey = surveyed(random_world(Int(seed) * grids_per_run + run, 1 + run % 2).inputs())
    diagnosed = diagnose(survey)
    if diagnosed.comparison.differences.is_empty() { continue }
    var cures = List<Size>()
    for switch in 0..survey.positions.size {
      changed = survey.changed([switch])
      if diagnose(changed).comparison.differences.is_empty() { cures.push(switch) }
    }

    expect if diagnosed.culprit is some(switch) { cures.has(switch) } else { cures.is_empty() }
  }
}

test "with a culprit, every difference is at a junction that it joins, parts or cuts off" (
  seed: u32,
) {
  for run in 0..grids_per_run {
    world = random_world(Int(seed) * grids_per_run + run, 1)
    survey = surveyed(world.inputs())
    diagnosed = diagnose(survey)
    culprit = diagnosed.culprit else continue
    tie = world.ties[culprit]
    changed = survey.changed([culprit])
    is_dead_after = diagnose(changed).comparison.is_dead
    junction_of = merged(world.ties)
    at_switch = [junction_of[tie.from], junction_of[tie.to]]
    for difference in diagnosed.comparison.differences {
      expect match difference {
        :split(_, pieces) => pieces.all(piece => at_switch.has(piece))
        :merged(junction, _) => at_switch.has(junction)
        :unpaired(junction) => at_switch.has(junction) or is_dead_after[junction]
        :disconnected(_, devices) =>
          devices.all(each => world.wires[each].ends.any(end => at_switch.has(junction_of[end])))
        :unplanned(device, _) =>
          world.wires[device].ends.any(end => at_switch.has(junction_of[end]))
        :isolated(_) => not tie.is_closed
        :isolated_in_plan(_) => tie.is_closed
        :absent(_, _) | :unpaired_planned(_) => false
      }
    }
  }
}

// This starts again from the files, as a user would.
test "a change that's offered removes its difference, and adds only what it says" (seed: u32) {
  for run in 0..grids_per_run {
    world = random_world(Int(seed) * grids_per_run + run, 1 + run % 4)
    survey = surveyed(world.inputs())
    diagnosed = diagnose(survey)
    comparison = diagnosed.comparison
    before = comparison.differences.flat_map(difference => difference.subjects())
    for finding in explain_all(diagnosed) {
      _ = wording.details(comparison.matching, finding.difference)
      explanation = finding.explanation else continue
      var changed = copy world
      for switch in explanation.change {
        changed.ties[switch].is_closed = not world.ties[switch].is_closed
      }

      new_inputs = changed.inputs()
      new_survey = surveyed(new_inputs)
      for other in diagnose(new_survey).comparison.differences {
        expect wording.headline(new_survey, other) != wording.headline(survey, finding.difference)
        expect explanation.side_effects.has(other)
          or other.subjects().all(subject => before.has(subject))
          or (other is :unplanned(device, _) and comparison.differences.any(each => {
            each is :unplanned(twin, _) and world.are_twins(comparison, device, twin)
          }))
      }

      if finding.difference is :disconnected(connection, devices) {
        expect missing_count(diagnose(new_survey).comparison, connection)
          <= missing_count(comparison, connection) - devices.size
      }

      // One switch that accounts for everything may leave a piece switched out instead.
      junction_of = merged(changed.ties)
      if finding.difference is :split(_, pieces) {
        expect pieces.all(piece => junction_of[piece] == junction_of[pieces[0]])
          or (diagnosed.culprit is not none and diagnose(new_survey).comparison.differences == [])
      }
    }
  }
}

test "a change is said to add as many extra devices of each sort as it does" (seed: u32) {
  for run in 0..grids_per_run {
    world = world_with_feeders(Int(seed) * grids_per_run + run)
    survey = surveyed(world.inputs())
    diagnosed = diagnose(survey)
    before = diagnosed.comparison
    for finding in explain_all(diagnosed) {
      explanation = finding.explanation else continue
      changed = survey.changed(explanation.change)
      after = diagnose(changed).comparison.differences
      kept = before.differences.filter(difference => difference != finding.difference)
      for device in 0..world.wires.size {
        counts = [kept, after, explanation.side_effects].map(differences => {
          differences.count(
            each => each is :unplanned(other, _) and world.are_twins(before, device, other)
          )
        })

        expect counts[2] == max(counts[1] - counts[0], 0)
      }
    }
  }
}

test "a change does no more damage than it says" (seed: u32) {
  for run in 0..grids_per_run {
    survey = surveyed(world_with_outages(Int(seed) * grids_per_run + run).inputs())
    diagnosed = diagnose(survey)
    for finding in explain_all(diagnosed) {
      explanation = finding.explanation else continue
      changed = survey.changed(explanation.change)
      kept = diagnosed.comparison.differences.filter(each => each != finding.difference)
      expected = damage(kept + explanation.side_effects)
      for index, amount in damage(diagnose(changed).comparison.differences) {
        expect amount <= expected[index]
      }
    }
  }
}

// The proofs stop where the report is put into words, so this reads only the words.
test "the printed report has the real junctions, and changes that work" (seed: u32) {
  for run in 0..5 {
    world = random_world(Int(seed) * 5 + run, run)
    report = report_of(world.inputs())
    entries = entries_of(report)
    expect report.starts_with("No differences.") == entries.is_empty()

    junction_of = merged(world.ties)
    rows = rows_of(report)
    expect rows.size == Set.of(junction_of).size
    for row in rows {
      numbers = row.terminals.filter_map(word => word.trim_prefix("t").to_int())
      expect numbers.size == junction_of.count(each => each == numbers[0])
      expect numbers.all(number => junction_of[number] == numbers[0])
      for planned in row.owners.filter_map(word => word.strip_prefix("P")?.to_int()) {
        expect voltage_of(planned) == voltage_of(numbers[0])
      }
    }

    for entry in entries {
      change = change_of(entry) else continue
      headline = headline_of(entry)
      after = report_of(world.following(change).inputs())
      expect not after.contains(". {headline}\n")
      not_found = ". " + headline.replace(", disconnected", ", not found") + "\n"
      expect not after.contains(not_found) or entries.any(other => other.contains(not_found))
    }
  }
}

test "a junction's contents are just the devices that have an end there, once each" (seed: u32) {
  for run in 0..grids_per_run {
    world = random_world(Int(seed) * grids_per_run + run, 1 + run)
    junction_of = merged(world.ties)
    for line in entries_of(report_of(world.inputs()))
        .flat_map(entry => entry.lines().map(each => Text(each))) {
      (label, some(contents)) = line.trim().cut_text(" kV) has ") else continue
      junction = label.cut(' ').0.strip_prefix("t")?.to_int() else continue
      var names = List<Text>()
      for number, wire in world.wires {
        if wire.ends.any(end => junction_of[end] == junction) {
          names.push("{wire.kind.name} w{number}")
        }
      }

      expect contents == if names.is_empty() { "nothing." } else { names.join(", ") + "." }
    }
  }
}

test "an isolated area names just its own pieces, even if a change would add it" (seed: u32) {
  for run in 0..grids_per_run {
    world = world_with_outages(Int(seed) * grids_per_run + run)
    survey = surveyed(world.inputs())
    comparison = diagnose(survey).comparison
    for index, entry in entries_of(report_of(world.inputs())) {
      lines = entry.lines()
      for line in lines {
        (_, some(added)) = line.cut_text("That would add: ") else continue
        change = change_of(entry) else panic("a change adds it")
        expect report_of(world.following(change).inputs()).contains(". {added}\n")
      }

      (:isolated(area) | :isolated_in_plan(area)) = comparison.differences[index] else continue
      names = area.planned.map(each => {
        world.name_in_island(comparison, world.planned[each], area.junctions[0])
      })

      expect lines[0].ends_with(", at {names.join(", ")}")

      pieces = Set.of(merged(world.ties)).keys()
      rest = world.owners(comparison, area.rest).map(owner => {
        is_split = pieces.count(each => world.owners(comparison, each).has(owner)) > 1
        if is_split { "P{owner} (piece t{area.rest})" } else { "P{owner}" }
      })

      expect lines[1].ends_with(" connects it to {rest.join("+")}.")
    }
  }
}
