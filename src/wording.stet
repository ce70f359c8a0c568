// Puts differences into words. A junction of the switchyard is called by its first terminal.
import shlex
import ./differences { Difference }
import ./grid { Model, voltage_text }
import ./islands { IsolatedArea }
import ./junctions { Attachment }
import ./matching { Matching }
import ./survey { Survey }

// A name is quoted if it has to be in the input, so that it can be copied, and a list of names
// reads one way.
pub fn name_text(name: Str) -> Text {
  is_plain = shlex.split(name, skip_comments: true) is some([word]) and word == name
  if is_plain { name } else { shlex.quote(name) }
}

pub fn point_name(model: Model, point: Size) -> Text { name_text(model.points[point].name) }

fn point_names(model: Model, points: [Size]) -> Text {
  points.map(point => point_name(model, point)).join(", ")
}

// A line in segments is called by all of them, as in "s1 + s2".
pub fn joined_names(model: Model, device: Size, later_segments: [Size]) -> Text {
  ([device] + later_segments).map(each => name_text(model.devices[each].name)).join(" + ")
}

fn device_name(model: Model, device: Size, later_segments: [Size] = []) -> Text {
  "{model.devices[device].kind.name} {joined_names(model, device, later_segments)}"
}

// Names a device of the switchyard.
pub fn actual_name(matching: Matching, device: Size) -> Text {
  device_name(matching.survey.actual(), device, matching.wiring.later_segments(device))
}

// A branch that has both its ends here is named once.
fn device_names(attachments: [Attachment], name_of: fn(Size) -> Text) -> Text {
  if attachments.is_empty() { return "nothing" }
  Set.of(attachments.map(attachment => attachment.device)).map(device => name_of(device)).join(", ")
}

fn place_text(ends: [Text]) -> Text {
  if ends is [a, b] { "between {a} and {b}" } else { "at {ends[0]}" }
}

// Such as "line L1, L2 between A and B".
pub fn connection_text(survey: Survey, number: Size) -> Text {
  connection = survey.connections.all[number]
  names = connection.devices.map(device => name_text(survey.plan().devices[device].name))
  noun = connection.kind.name + if names.size == 1 { "" } else { "s" }
  place = place_text(connection.ends.map(end => point_name(survey.plan(), end)))
  "{noun} {names.join(", ")} {place}"
}

pub fn headline(survey: Survey, difference: Difference) -> Text {
  actual = survey.actual()
  plan = survey.plan()
  match difference {
    :split(planned, pieces) =>
      "Split junction: {point_name(plan, planned)} is in {pieces.size} pieces"
    :merged(_, planned) =>
      "Merged junctions: {point_names(plan, planned)} are one in the switchyard"
    :disconnected(connection, _) =>
      "Missing connection: {connection_text(survey, connection)}, disconnected"
    :absent(connection, _) => "Missing connection: {connection_text(survey, connection)}, not found"
    :unplanned(device, later) =>
      "Extra connection: {device_name(actual, device, later)} isn't in the plan"
    :isolated(area) => "Isolated area: cut off in the switchyard, at {area_names(survey, area)}"
    :isolated_in_plan(area) => "Isolated area: cut off in the plan, at {area_names(survey, area)}"
    :unpaired_planned(planned) =>
      "Unpaired junction: {point_name(plan, planned)} is only in the plan"
    :unpaired(junction) =>
      "Unpaired junction: {point_name(actual, junction)} is only in the switchyard"
  }
}

// The lines that go below the headline.
pub fn details(matching: Matching, difference: Difference) -> List<Text> {
  survey = matching.survey
  match difference {
    :split(_, pieces) => pieces.map(piece => contents_text(matching, piece))
    :merged(junction, _) | :unpaired(junction) => [contents_text(matching, junction)]
    :disconnected(_, devices) => devices.flat_map(device => stray_ends(matching, device))
    :absent(connection, count) => [shortfall_text(survey, connection, count)]
    :unplanned(device, _) => unplanned_details(matching, device)
    :isolated(area) => ["Only the plan connects it to {rest_name(matching, area)}."]
    :isolated_in_plan(area) => ["Only the switchyard connects it to {rest_name(matching, area)}."]
    :unpaired_planned(planned) => {
      attached =
        device_names(survey.planned_attachments[planned], each => device_name(survey.plan(), each))
      ["{labeled(survey.plan(), planned)} has {attached}."]
    }
  }
}

fn labeled(model: Model, point: Size) -> Text {
  "{point_name(model, point)} ({voltage_text(model.points[point].voltage)})"
}

fn contents_text(matching: Matching, junction: Size) -> Text {
  attached =
    device_names(matching.junctions.attachments[junction], each => actual_name(matching, each))
  "{labeled(matching.survey.actual(), junction)} has {attached}."
}

// Calls a terminal's junction by its name in the plan, if it has one.
fn place_name(matching: Matching, terminal: Size) -> Text {
  owners = matching.owners_at(terminal)
  if owners.is_empty() {
    return "unpaired {point_name(matching.survey.actual(), matching.junctions.of_terminal[terminal])}"
  }

  owners.map(owner => point_name(matching.survey.plan(), owner)).join("+")
}

// Such as "A (piece a2)", or just "A" if there are no pieces to tell apart.
fn name_with_pieces(survey: Survey, planned: Size, pieces: [Size]) -> Text {
  name = point_name(survey.plan(), planned)
  if pieces.is_empty() { return name }
  "{name} ({if pieces.size == 1 { "piece" } else { "pieces" }} {point_names(survey.actual(), pieces)})"
}

fn area_names(survey: Survey, area: IsolatedArea) -> Text {
  names = area.planned.map(planned => {
    pieces = area.pieces.filter(piece => piece.1 == planned).map(piece => piece.0)
    name_with_pieces(survey, planned, pieces)
  })

  names.join(", ")
}

// Names the junction that only one description connects an area to.
fn rest_name(matching: Matching, area: IsolatedArea) -> Text {
  names = matching.owners[area.rest].map(planned => {
    is_split = matching.owners.count(owners => owners.has(planned)) > 1
    name_with_pieces(matching.survey, planned, if is_split { [area.rest] } else { List<Size>() })
  })

  names.join("+")
}

fn stray_ends(matching: Matching, device: Size) -> List<Text> {
  actual = matching.survey.actual()
  role = matching.roles[device] else panic("a disconnected device has a role")
  var lines = List<Text>()
  for end, terminal in matching.wiring.ends[device] {
    home = matching.home(role, end)
    if matching.owners_at(terminal).has(home) { continue }
    is_elsewhere = not matching.owners_at(terminal).is_empty()
    state = if is_elsewhere {
      "is on {place_name(matching, terminal)} instead of"
    } else {
      "is cut off from"
    }

    subject = "The switchyard's {actual_name(matching, device)}, at {point_name(actual, terminal)},"
    lines.push("{subject} {state} {point_name(matching.survey.plan(), home)}.")
  }

  for (a, b) in matching.gaps(device) {
    place = place_text([point_name(actual, a), point_name(actual, b)])
    lines.push("The switchyard's {actual_name(matching, device)} is open {place}.")
  }

  lines
}

fn shortfall_text(survey: Survey, number: Size, missing_count: Size) -> Text {
  connection = survey.connections.all[number]
  if missing_count == connection.devices.size {
    return "The switchyard has no such {connection.kind.name}."
  }

  "The switchyard has only {connection.devices.size - missing_count} of these {connection.devices.size}."
}

// One of several like devices is extra, and nothing says which, so the others are named too.
fn unplanned_details(matching: Matching, number: Size) -> List<Text> {
  actual = matching.survey.actual()
  ends = matching.wiring.ends[number]
  var lines: List<Text> = ["It's {place_text(ends.map(end => place_name(matching, end)))}."]
  [terminal] = ends else return lines
  alike = matching.junctions.attachments[matching.junctions.of_terminal[terminal]].filter(other => {
    other.kind == actual.devices[number].kind
      and matching.roles[other.device] is not none
      and not matching.wiring.known.has(other.device)
  })

  if not alike.is_empty() {
    lines.push(
      "The extra one could instead be: {device_names(alike, each => device_name(actual, each))}."
    )
  }

  lines
}

// Such as "open S1, and close S2, S3".
pub fn change_text(survey: Survey, change: [Size]) -> Text {
  var parts = List<Text>()
  for (verb, is_closed_now) in [("open", true), ("close", false)] {
    switches = change.filter(switch => survey.positions[switch].is_closed == is_closed_now)
    names = switches.map(switch => name_text(survey.inputs.switchyard.switches[switch].name))
    if not names.is_empty() { parts.push("{verb} {names.join(", ")}") }
  }

  parts.join(", and ")
}
