// Proposes switch changes that might remove a difference. Nothing here has to be right, since each
// proposal is tried before it's offered.
import ./differences { Difference }
import ./matching { Candidacy, Matching }
import ./parting
import ./switching { Change, Draft }

// The likeliest comes first.
pub fn propose(matching: Matching, difference: Difference) -> List<Change> {
  survey = matching.survey
  blank = Draft.new(survey.positions, survey.junctions.yard_of, survey.yard_switches)
  drafts: List<Draft?> = match difference {
    :split(planned, pieces) => [rejoined(matching, blank, planned, pieces)]
    :disconnected(connection, devices) => [reconnected(matching, blank, connection, devices)]
    :unplanned(device, _) => matching.wiring.ends[device].map(
      end => switched_out(matching, blank, end)
    ) + matching.wiring.joints(device).map(((a, b)) => opened(blank, a, b))
    :merged(junction, planned) => parting.partings(matching, blank, junction, planned)
    :isolated(_) | :isolated_in_plan(_) => []  // See borders.stet.
    :absent(_, _) | :unpaired_planned(_) | :unpaired(_) => []
  }

  changes = drafts.filter_map(draft => draft?.change()).filter(change => not change.is_empty())
  correction = corrected_by(matching, difference)
  others = changes.filter(change => change != correction).sorted_by(change => change.size)
  if correction.is_empty() { others } else { [correction] + others }
}

// The switchyard's terminals where a difference is: its junctions, or its devices' ends and the
// places between their segments.
pub fn terminals_of(matching: Matching, difference: Difference) -> List<Size> {
  match difference {
    :split(_, pieces) => pieces
    :merged(junction, _) | :unpaired(junction) => [junction]
    :disconnected(_, devices) =>
      devices.flat_map(device => matching.wiring.ends[device] + gap_terminals(matching, device))
    :unplanned(device, _) =>
      matching.wiring.ends[device] + matching.wiring.joints(device).map(joint => joint.0)
    :isolated(_) | :isolated_in_plan(_) | :absent(_, _) | :unpaired_planned(_) => []
  }
}

// A terminal at each place where a line is open between segments.
pub fn gap_terminals(matching: Matching, device: Size) -> List<Size> {
  matching.gaps(device).map(gap => gap.0)
}

// The switches that the pairing found to be out of position where this difference is.
fn corrected_by(matching: Matching, difference: Difference) -> Change {
  corrections = matching.pairing.corrections
  var terminals = terminals_of(matching, difference)

  // A missing device is brought in where it's loose.
  if difference is :disconnected(_, _) {
    terminals.retain(end => matching.owners_at(end).is_empty())
  }

  // An extra one is taken out where a correction would leave it loose, if any would.
  if difference is :unplanned(_, _) {
    spare = terminals.filter(end => corrections.get(end) is some(each) and each.planned is none)
    if not spare.is_empty() { terminals = spare }
  }

  Set.of(terminals.filter_map(terminal => corrections.get(terminal)?.switch)).keys().sorted()
}

// The terminals of a yard that shouldn't be joined to a planned junction. Those that are barred are
// part of another one, and those that are shunned have some device that it doesn't need.
type Strangers { barred: List<Size> = [], shunned: List<Size> = [] }

fn strangers(matching: Matching, planned: Size, start: Size) -> Strangers {
  survey = matching.survey
  var found = Strangers {}
  for junction in survey.junctions_in_yard(start) {
    owners = matching.owners[junction]
    if owners.has(planned) { continue }
    for attachment in matching.junctions.attachments[junction] {
      if attachment.point == start or matching.required_home(attachment) == planned { continue }
      if owners.is_empty() {
        found.shunned.push(attachment.point)
      } else {
        found.barred.push(attachment.point)
      }
    }

    for owner in owners { found.barred.extend(survey.known_terminals[owner]) }
  }

  found
}

fn rejoined(matching: Matching, take start: Draft, planned: Size, pieces: [Size]) -> Draft? {
  var draft = start
  others = strangers(matching, planned, pieces[0])
  for piece in pieces[1..] {
    if not draft.join(piece, pieces[0], others.barred, others.shunned) { return none }
  }

  draft
}

fn reconnected(matching: Matching, take start: Draft, connection: Size, devices: [Size]) -> Draft? {
  var draft = start, used = Set.of(devices)
  for device in devices {
    candidates =
      [device] + stand_ins(matching, connection, device).filter(other => not used.has(other))
    candidacies = candidates.map(each => matching.candidacy(each, connection))
    chosen = try candidacies.first_where(each => moved(matching, copy draft, each) is not none)
    used.add(chosen.device)
    draft = try moved(matching, take draft, chosen)
  }

  draft
}

// The devices that would do as well as this one: spares, and its twins at the same junctions.
fn stand_ins(matching: Matching, connection: Size, device: Size) -> List<Size> {
  if matching.wiring.known.has(device) { return [] }
  place = junctions_of(matching, device)
  corridor = matching.corridors.first_where(each => each.connections.has(connection)) else return []
  corridor.devices.filter(other => {
    role = matching.roles[other] else return true
    role.connection != connection
      and (not role.is_required or junctions_of(matching, other) == place)
  })
}

fn junctions_of(matching: Matching, device: Size) -> List<Size> {
  matching.wiring.ends[device].map(end => matching.junctions.of_terminal[end]).sorted()
}

// Takes each stray end of a device off any other bus, and joins it to its own. It also closes each
// gap between segments, without touching any other device.
fn moved(matching: Matching, take start: Draft, candidacy: Candidacy) -> Draft? {
  var draft = start
  for end, terminal in matching.wiring.ends[candidacy.device] {
    home = matching.home(candidacy.role, end)
    if matching.owners_at(terminal).has(home) { continue }
    main = try matching.pairing.main[home]
    others = strangers(matching, home, terminal)

    // The cut is beside the other bus, so that the device keeps its whole bay.
    if not draft.separate(others.barred, [terminal]) { return none }
    if not draft.join(terminal, main, others.barred, others.shunned) { return none }
  }

  junctions = matching.survey.junctions
  for (a, b) in matching.gaps(candidacy.device) {
    barred = matching.survey.junctions_in_yard(a).filter(junction => {
      junctions.attachments[junction].any(each => each.point != a and each.point != b)
    })

    if not draft.join(a, b, barred) { return none }
  }

  draft
}

// Cuts a terminal off from all that's planned at its junction.
fn switched_out(matching: Matching, take start: Draft, terminal: Size) -> Draft? {
  var draft = start
  attached = matching.junctions.attachments[matching.junctions.of_terminal[terminal]]
  planned =
    attached.filter(other => matching.roles[other.device] is not none).map(other => other.point)
  known = matching.owners_at(terminal).flat_map(owner => matching.survey.known_terminals[owner])
  if draft.separate([terminal], planned + known) { draft } else { none }
}

// Parts two segments where they meet.
fn opened(take start: Draft, a: Size, b: Size) -> Draft? {
  var draft = start
  if draft.separate([a], [b]) { draft } else { none }
}
