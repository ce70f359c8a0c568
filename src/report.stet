// Writes the report: the differences, some notes, and then every junction.
import unicode
import ./differences { Comparison }
import ./explanations { Finding }
import ./grid { voltage_text }
import ./matching { Matching }
import ./rules
import ./wording { point_name }

pub fn write(comparison: Comparison, findings: [Finding], lists_junctions: Bool) -> Text {
  // No report is written that breaks one of rules 2 to 6, or rule 9.
  proved require comparison.matching.pairs_equal_voltages()
  proved require comparison.matching.wiring.is_faithful(comparison.matching.survey)
  proved require explanations.explains(findings, comparison)
  proved require rules.follows_matches(comparison) and rules.allows_parallel_circuits(comparison)
  proved require not comparison.differences.is_empty()
    or rules.has_every_connection(comparison.matching)
  proved require not comparison.differences.is_empty()
    or rules.has_nothing_extra(comparison.matching)

  var sections: List<Text> = [summary(comparison)]
  for index, finding in findings { sections.push(entry(comparison.matching, index, finding)) }

  sections += notes(comparison)
  if lists_junctions {
    sections += note("Taken as one:", taken_as_one(comparison.matching))
    sections.push(junction_table(comparison.matching))
  }

  sections.join("\n")
}

fn summary(comparison: Comparison) -> Text {
  main = comparison.matching.pairing.main
  count = comparison.differences.size
  verdict = if count == 0 { "No differences" } else { count.with_noun("difference", "differences") }
  paired_count = main.count(junction => junction is not none)
  paired = "Planned junctions paired: {paired_count.with_commas()} of {main.size.with_commas()}"
  match comparison.matching.survey.inputs.same_name_count {
    some(named_count) => "{verdict}. {paired}. Matched by name: {named_count.with_commas()}.\n"
    none => "{verdict}. {paired}.\n"
  }
}

fn entry(matching: Matching, index: Size, finding: Finding) -> Text {
  survey = matching.survey
  var lines = wording.details(matching, finding.difference)
  if finding.explanation is some(explanation) {
    lines.push("To remove it: {wording.change_text(survey, explanation.change)}")
    for other in explanation.side_effects {
      lines.push("That would add: {wording.headline(survey, other)}")
    }
  } else {
    lines.push("No switch change was found that removes it.")
  }

  number = "{index + 1}. "
  var text = number + wording.headline(survey, finding.difference) + "\n"
  for line in lines { text.add(" ".repeat(number.size) + line + "\n") }
  text
}

// What isn't a difference, but might be taken for one, or hide one.
fn notes(comparison: Comparison) -> List<Text> {
  matching = comparison.matching
  actual = matching.survey.actual()
  var guesses = List<Text>(), idle = List<Text>()
  for planned, main in matching.pairing.main {
    if main is not none and matching.pairing.is_guess[planned] {
      guesses.push(point_name(matching.survey.plan(), planned))
    }
  }

  for device in 0..actual.devices.size {
    if comparison.is_out_of_service(device) { idle.push(wording.actual_name(matching, device)) }
  }

  note("Paired by a guess among equal choices, which a known match would settle:", guesses)
    + note("Out of service, and not needed by the plan:", idle)
    + note(
      "Areas that are apart from the main grid in both descriptions:",
      planned_islands(comparison),
    )
}

fn note(title: Str, items: [Text]) -> List<Text> {
  if items.is_empty() { [] } else { ["{title}\n" + items.map(item => "  {item}\n").join("")] }
}

// The plan's islands, apart from the largest, that the switchyard doesn't connect to it, and that
// aren't listed as a difference.
fn planned_islands(comparison: Comparison) -> List<Text> {
  var members = Map<Size, List<Text>>()
  for planned, island in comparison.islands.planned {
    if comparison.matching.pairing.main[planned] is none { continue }
    members.get_or_insert(island, []).push(point_name(comparison.matching.survey.plan(), planned))
  }

  largest = members.keys().max_by(island => members[island].size) else return []
  island_of = comparison.islands.planned
  var connected = Set.of([largest])
  for difference in comparison.differences {
    :isolated_in_plan(area) = difference else continue
    connected.add(island_of[area.planned[0]])
    if island_of[area.planned[0]] == largest {
      connected.extend(comparison.matching.owners[area.rest].map(planned => island_of[planned]))
    }
  }

  members.retain((island, _) => not connected.has(island))
  members.map((_, names) => names.join(", "))
}

// A row for each planned connection that's made by a line in segments, or by more devices than the
// plan has.
fn taken_as_one(matching: Matching) -> List<Text> {
  survey = matching.survey
  var rows = List<Text>()
  if survey.inputs.allowances.is_empty() { return rows }
  for number, devices in matching.in_place() {
    has_segments = devices.any(device => matching.wiring.lines.has(device))
    if not has_segments and devices.size <= survey.connections.all[number].devices.size { continue }
    names = devices.map(device => {
      wording.joined_names(survey.actual(), device, matching.wiring.later_segments(device))
    })

    rows.push("{wording.connection_text(survey, number)}: {names.join(", ")}")
  }

  rows
}

fn junction_table(matching: Matching) -> Text {
  actual = matching.survey.actual()
  var terminals = Map<Size, List<Text>>()
  for terminal, junction in matching.junctions.of_terminal {
    terminals.get_or_insert(junction, []).push(point_name(actual, terminal))
  }

  var rows: List<List<Text>> = [["In the plan", "Voltage", "Terminals"]]
  for junction, names in terminals {
    owners = matching.owners[junction].map(planned => point_name(matching.survey.plan(), planned))
    planned_text = if owners.is_empty() { "-" } else { owners.join(" ") }
    rows.push([planned_text, voltage_text(actual.points[junction].voltage), names.join(" ")])
  }

  unicode.format_table(rows, [:left, :right, :left])
}
