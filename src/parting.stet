// Proposes how to part a junction that holds several planned ones.
import ./grid { Kind }
import ./junctions { Attachment }
import ./matching { Matching }
import ./switching { Draft }

// If the planned junctions want more like devices than are switched in, nothing says whose those
// are. So a second proposal leaves them on whichever side the smallest cut does.
pub fn partings(matching: Matching, start: Draft, junction: Size, planned: [Size]) -> List<Draft?> {
  var drafts: List<Draft?> = [parted(matching, start, junction, planned, Set())]
  scarce = in_short_supply(matching, junction, planned)
  if not scarce.is_empty() {
    drafts.push(parted(matching, start, junction, planned, scarce))
  }

  drafts
}

fn in_short_supply(matching: Matching, junction: Size, planned: [Size]) -> Set<TwinKey> {
  survey = matching.survey
  var wanted_by = Map<TwinKey, List<Size>>(), counts = Map<TwinKey, Int>()
  for attachment in planned.flat_map(each => survey.planned_attachments[each]) {
    if survey.named.has(attachment.device) { continue }
    far = if attachment.far is some(other) { survey.sites.cluster_of_planned[other] } else { none }
    key = TwinKey { kind: attachment.kind, far, known: none }
    wanted_by.get_or_insert(key, []).push(attachment.point)
  }

  for attachment in matching.junctions.attachments[junction] {
    counts.increment(twin_key(matching, attachment))
  }

  wanted_by.retain((key, wanters) => {
    wanters.size > (counts.get(key) else 0) and wanters.any(each => each != wanters[0])
  })

  Set.of(wanted_by.keys())
}

// Cuts off one planned junction at a time. Devices that are like one of `ignored` may go either
// way.
fn parted(
  matching: Matching,
  take start: Draft,
  junction: Size,
  planned: [Size],
  ignored: Set<TwinKey>,
) -> Draft? {
  from start

  var draft = start
  var settled = matching.junctions.attachments[junction]
    .filter(attachment => ignored.has(twin_key(matching, attachment)))
    .map(attachment => attachment.point)
  for index in 0..planned.size - 1 {
    sides = sides_of(matching, draft, junction, planned[index], planned[index + 1..], settled)
    if not draft.separate(sides.ours, sides.theirs) { return none }
    settled.extend(sides.ours)
  }

  draft
}

// The terminals that belong on each side of a cut.
type Sides { ours: List<Size>, theirs: List<Size> }

// Attachments that could stand for one another, and how many of them each side needs.
type Twins { terminals: List<Size> = [], our_count: Size = 0, their_count: Size = 0 }

// What twins have in common: their kind, the cluster at their far end, and their known match.
type TwinKey { kind: Kind, far: Size?, known: Size? }

fn twin_key(matching: Matching, attachment: Attachment) -> TwinKey {
  far_junction = matching.junctions.far_junction(attachment)
  far = if far_junction is some(other) {
    matching.survey.sites.cluster_of_junction[other]
  } else {
    none
  }

  TwinKey { kind: attachment.kind, far, known: matching.wiring.known.get(attachment.device) }
}

// `settled` are the terminals that may go either way, or that earlier cuts have given to other
// planned junctions.
fn twins_at(
  matching: Matching,
  junction: Size,
  ours: Size,
  theirs: [Size],
  settled: [Size],
) -> List<Twins> {
  var groups = Map<TwinKey, Twins>()
  for attachment in matching.junctions.attachments[junction] {
    edit twins = groups.get_or_insert(twin_key(matching, attachment), Twins {})
    if not settled.has(attachment.point) { twins.terminals.push(attachment.point) }
    home = matching.required_home(attachment) else continue
    if home == ours { twins.our_count += 1 }
    if theirs.has(home) { twins.their_count += 1 }
  }

  groups.values()
}

// While the junction is whole, nothing says which of two loads is whose. So the terminals that
// plainly belong to one side are placed first, and each side then takes the twins nearest to them.
fn sides_of(
  matching: Matching,
  draft: Draft,
  junction: Size,
  ours: Size,
  theirs: [Size],
  settled: [Size],
) -> Sides {
  known = matching.survey.known_terminals
  junction_of = matching.junctions.of_terminal
  var sides = Sides {
    ours: known[ours].filter(terminal => junction_of[terminal] == junction),
    theirs: theirs.flat_map(
      planned => known[planned].filter(terminal => junction_of[terminal] == junction)
    ),
  }

  var shared = List<Twins>()
  for twins in twins_at(matching, junction, ours, theirs, settled) {
    match (twins.our_count > 0, twins.their_count > 0) {
      (true, true) => shared.push(twins)
      (true, false) => sides.ours.extend(twins.terminals)
      (false, true) => sides.theirs.extend(twins.terminals)
      (false, false) => {}
    }
  }

  for twins in shared {
    ranked = ours_first(draft, sides, twins.terminals)
    sides.ours.extend(ranked.first_items(twins.our_count))
    sides.theirs.extend(ranked.last_items(twins.their_count))
  }

  sides
}

fn ours_first(draft: Draft, sides: Sides, terminals: [Size]) -> List<Size> {
  is_unanchored = sides.ours.is_empty() and sides.theirs.is_empty()
  from_ours = draft.distances(if is_unanchored { terminals.first_items(1) } else { sides.ours })
  from_theirs = draft.distances(sides.theirs)

  // This compares mean distances. A side that has no terminals yet has no pull.
  terminals.sorted_by(terminal => {
    (from_ours.get(terminal) else 0) * max(sides.theirs.size, 1)
      - (from_theirs.get(terminal) else 0) * max(sides.ours.size, 1)
  })
}
