// Lists the ways in which the switchyard differs from the plan.
import ./dead_areas { are_cut_off, dead_terminals }
import ./islands { IsolatedArea, Islands, are_islands }
import ./matching { Matching }
import ./pairing { Pairing }
import ./refitting
import ./strays
import ./survey { Survey }

part proofs/differences

// A junction is given by its first terminal, so a difference can be described without its Matching.
pub type Difference =
  | split(planned: Size, pieces: List<Size>)  // The main junction is the first piece.
  | merged(junction: Size, planned: List<Size>)
  | disconnected(connection: Size, devices: List<Size>)  // They exist, but are out of place.
  | absent(connection: Size, count: Size)
  | unplanned(device: Size, later_segments: List<Size>)
  | isolated(IsolatedArea)
  | isolated_in_plan(IsolatedArea)
  | unpaired_planned(planned: Size)
  | unpaired(junction: Size)

// What a difference is about. Junctions come and go as switches move, so two differences from
// different comparisons count as the same one if they share a subject.
pub type Subject =
  | split(Size)
  | merged(Size)
  | disconnected(Size)
  | absent(Size)
  | unplanned(Size)
  | isolated(Size)
  | isolated_in_plan(Size)
  | unpaired_planned(Size)
  | unpaired(Size)

pub fn Difference.subjects(self) -> List<Subject> {
  match self {
    :split(planned, _) => [:split(planned)]
    :merged(_, planned) => planned.map(each => Subject.merged(each))
    :disconnected(connection, _) => [:disconnected(connection)]
    :absent(connection, _) => [:absent(connection)]
    :unplanned(device, later) => ([device] + later).map(each => Subject.unplanned(each))
    :isolated(area) => area.planned.map(each => Subject.isolated(each))
    :isolated_in_plan(area) => area.planned.map(each => Subject.isolated_in_plan(each))
    :unpaired_planned(planned) => [:unpaired_planned(planned)]
    :unpaired(junction) => [:unpaired(junction)]
  }
}

pub type Comparison {
  pub readonly matching: Matching,
  pub readonly islands: Islands,
  pub readonly is_dead: List<Bool>,  // For each terminal, whether its island is out of service.
  pub readonly differences: List<Difference>,
}
  claim @matching.pairs_equal_voltages()
  claim are_islands(@islands.actual, @matching.survey.positions, @matching.survey.actual())
  claim are_islands(@islands.planned, [], @matching.survey.plan())

  // Nothing that's connected to the planned grid is passed over as a dead area.
  claim are_cut_off(@is_dead, @matching)

  // Nothing that the matching found wrong is left out.
  claim lists_splits(@matching, @differences)
  claim lists_merges(@matching, @differences)
  claim lists_disconnected(@matching, @differences)
  claim lists_absent(@matching, @differences)
  claim lists_unplanned(@matching, @differences)
  claim lists_unpaired(@matching, @differences)

  // A circuit that runs alongside a planned branch is never an extra connection, and nor is
  // equipment that's lumped with planned equipment.
  claim every difference in @differences {
    if difference is :unplanned(device, _) { not @matching.is_parallel(device) }
  }

pub fn compare(survey: Survey) -> Comparison {
  claim identical(result.matching.survey, survey)

  compare_with(survey, refitting.refit(survey, pairing.pair(survey)))
}

pub fn compare_with(survey: Survey, take paired: Pairing) -> Comparison {
  claim identical(result.matching.survey, survey)

  // A stray device only shows once there are roles and pieces. Moving its planned junction back
  // changes the pairing that those came from, so they then have to be worked out again.
  var matching = Matching.new(survey, paired)
  if strays.unmerged(matching, pieces_of(matching)) is some(better) {
    matching = Matching.new(survey, better)
  }

  islands = Islands.new(survey)
  is_dead = dead_terminals(matching)
  differences = list_all(matching, islands, is_dead)
  Comparison { matching, islands, is_dead, differences }
}

// The differences, in the report's order.
fn list_all(matching: Matching, islands: Islands, is_dead: [Bool]) -> List<Difference> {
  claim lists_splits(matching, result) and lists_merges(matching, result)
  claim lists_disconnected(matching, result) and lists_absent(matching, result)
  claim lists_unplanned(matching, result) and lists_unpaired(matching, result)
  claim every difference in result {
    if difference is :unplanned(device, _) { matching.roles.get(device) is some(none) }
  }

  splits(matching)
    + merges(matching)
    + disconnected(matching)
    + absent(matching)
    + unplanned(matching)
    + isolated(matching, islands)
    + unpaired(matching, is_dead)
}

fn splits(matching: Matching) -> List<Difference> {
  claim lists_splits(matching, result)
  claim every difference in result { difference is :split(_, _) }

  pieces_of(matching).map((planned, junctions) => Difference.split(planned, junctions))
}

// The pieces of each planned junction that's split. Its main junction is the first.
fn pieces_of(matching: Matching) -> Map<Size, List<Size>> {
  claim every junction, owners in matching.owners {
    every planned in owners {
      (matching.pairing.main.get(planned) is some(main) and main == junction)
        or (result.get(planned) is some(pieces) and pieces.has(junction))
    }
  }

  var pieces = Map<Size, List<Size>>()
  for junction, owners in matching.owners {
    for planned in owners {
      main = matching.pairing.main[planned] else panic("an owner has a main junction")
      if junction != main { pieces.get_or_insert(planned, [main]).push(junction) }
    }
  }

  pieces
}

fn merges(matching: Matching) -> List<Difference> {
  claim lists_merges(matching, result)
  claim every difference in result { difference is :merged(_, _) }

  var found = List<Difference>()
  for junction, owners in matching.owners {
    if owners.size > 1 { found.push(:merged(junction, owners)) }
  }

  found
}

fn disconnected(matching: Matching) -> List<Difference> {
  claim lists_disconnected(matching, result)
  claim every difference in result { difference is :disconnected(_, _) }

  var displaced = Map<Size, List<Size>>()
  for device, part in matching.roles {
    invariant every earlier in 0..device {
      if matching.roles[earlier] is some(role) {
        connection = matching.survey.connections.all[role.connection]
        matching.makes(earlier, connection.kind, connection.ends)
          or (displaced.get(role.connection) is some(devices) and devices.has(earlier))
      }
    }

    if part is some(role) and not matching.is_in_place(device, role) {
      displaced.get_or_insert(role.connection, []).push(device)
    }
  }

  displaced.map((connection, devices) => Difference.disconnected(connection, devices))
}

fn absent(matching: Matching) -> List<Difference> {
  claim lists_absent(matching, result)
  claim every difference in result { difference is :absent(_, _) }

  var found = List<Difference>()
  for connection, count in matching.unfilled {
    if count == 0 { continue }

    // What's only attached to unpaired junctions is reported with them.
    ends = matching.survey.connections.all[connection].ends
    if ends.any(end => matching.pairing.main[end] is not none) {
      found.push(:absent(connection, count))
    }
  }

  found
}

// Planners leave out what's switched out, so an open bay that the plan does without is no
// difference.
fn is_unpaired_bay(matching: Matching, junction: Size) -> Bool {
  matching.owners[junction].is_empty() and matching.junctions.is_open_bay(junction)
}

pub fn Comparison.is_out_of_service(self, device: Size) -> Bool {
  is_open_or_bypassed(@matching, device) or @matching.wiring.ends[device].any(end => @is_dead[end])
}

// Whether a device has no role, and is open at an end or between segments, or is bypassed by closed
// switches.
fn is_open_or_bypassed(matching: Matching, device: Size) -> Bool {
  if matching.roles[device] is not none { return false }
  if matching.wiring.open_lines.has(device) { return true }
  ends = matching.wiring.ends[device].map(end => matching.junctions.of_terminal[end])
  (ends is [a, b] and a == b) or ends.any(junction => is_unpaired_bay(matching, junction))
}

fn unplanned(matching: Matching) -> List<Difference> {
  claim lists_unplanned(matching, result)
  claim every difference in result {
    difference is :unplanned(device, _)
      and device < matching.roles.size
      and matching.roles[device] is none
  }

  var found = List<Difference>()
  for number, ends in matching.wiring.ends {
    if matching.roles[number] is not none or is_open_or_bypassed(matching, number) { continue }
    if ends.any(end => not matching.owners_at(end).is_empty()) {
      found.push(:unplanned(number, matching.wiring.later_segments(number)))
    }
  }

  found
}

fn isolated(matching: Matching, islands: Islands) -> List<Difference> {
  claim every difference in result { difference is :isolated(_) | :isolated_in_plan(_) }

  areas = islands.isolated(matching)
  areas.in_switchyard.map(area => Difference.isolated(area))
    + areas.in_plan.map(area => Difference.isolated_in_plan(area))
}

fn unpaired(matching: Matching, is_dead: [Bool]) -> List<Difference> {
  claim lists_unpaired(matching, result)
  claim every difference in result { difference is :unpaired_planned(_) | :unpaired(_) }

  var found = List<Difference>()
  for planned, main in matching.pairing.main {
    if main is none { found.push(:unpaired_planned(planned)) }
  }

  for junction, attached in matching.junctions.attachments {
    if attached.is_empty() or not matching.owners[junction].is_empty() { continue }
    if is_dead[junction] or is_unpaired_bay(matching, junction) { continue }
    found.push(:unpaired(junction))
  }

  found
}
