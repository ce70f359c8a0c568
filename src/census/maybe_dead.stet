// Which islands are dead depends on the pairing, so the census only knows which may be. One that is
// has an open switch and no known match, and the switchyard has enough devices without it.
part of census

fn Census.count_spare_ends(edit self, board: Switchboard, region: [Size], junctions: [Size]) {
  for junction in junctions {
    for each in board.junctions.attachments[junction] { @spare_ends[Int(each.kind)] += 1 }
  }

  for planned in region {
    for each in board.survey.planned_attachments[planned] { @spare_ends[Int(each.kind)] -= 1 }
  }
}

// What some junctions have in all. `ends` counts the ends of devices, and an anchor is a junction
// that's surely live.
type Contents { ends: KindCounts = zero_counts, anchor_count: Int = 0, weight: Int = 0 }

fn Contents.add(edit self, other: Contents, times: Int = 1) {
  for kind, count in other.ends { @ends[kind] += times * count }
  @anchor_count += times * other.anchor_count
  @weight += times * other.weight
}

fn Census.contents_of(self, board: Switchboard, junction: Size, weight: Int = 0) -> Contents {
  var contents = Contents { anchor_count: Int(board.is_named(junction)), weight }
  for each in board.junctions.attachments[junction] {
    contents.ends[Int(each.kind)] += 1
    if board.junctions.far_junction(each) is some(far) and @border.has(far) {
      contents.anchor_count += 1
    }
  }

  contents
}

fn Census.can_do_without(self, contents: Contents) -> Bool {
  contents.anchor_count == 0
    and Kind.all.all(kind => contents.ends[Int(kind)] <= max(@spare_ends[Int(kind)], 0))
}

// Marks those of these junctions' islands that may be dead, and returns their junctions.
fn Census.mark_dead_areas(edit self, board: Switchboard, starts: [Size]) -> List<Size> {
  var marked = List<Size>(), seen = Set<Size>()
  for start in starts {
    var contents = Contents {}
    island = board.walk_island(start, junction => {
      contents.add(@contents_of(board, junction))
      seen.add(junction) and @can_do_without(contents)
    }) else continue

    if island.any(junction => board.junctions.has_open_switch[junction]) { marked += island }
  }

  @maybe_dead.extend(marked)
  marked
}

// Unmarks these junctions' islands, and returns the junctions that were marked.
fn Census.unmark_dead_areas(edit self, board: Switchboard, starts: [Size]) -> List<Size> {
  var unmarked = List<Size>()
  for start in starts {
    island = board.walk_island(start, junction => @maybe_dead.has(junction)) else continue
    for junction in island { _ = @maybe_dead.swap_remove(junction) }
    unmarked += island
  }

  unmarked
}

// For each junction, the weight of the others that parting it might leave in dead areas.
fn Census.severable(self, board: Switchboard, weight_of: fn(Size) -> Int) -> Map<Size, Int> {
  forest = depth_first.search(@junctions(), (junction, add) => {
    for attachment in board.junctions.attachments[junction] {
      far = board.junctions.far_junction(attachment) else continue
      if not @border.has(far) { add(attachment.device, far) }
    }
  })

  visits = forest.visits
  var below = visits.map(visit => @contents_of(board, visit.node, weight_of(visit.node)))
  var hanging = copy below, found = Map.of(visits, visit => (visit.node, 0))
  for number, visit in reverse visits {
    if visit.parent == number { continue }
    side = below[number]
    below[visit.parent].add(side)
    if not forest.hangs_by_parent(number) { continue }
    hanging[visit.parent].add(side)
    if @can_do_without(side) { found[visits[visit.parent].node] += side.weight }
  }

  // The search may have begun on the side that's cut off.
  for number, visit in visits {
    var rest = copy below[visit.root]
    rest.add(hanging[number], times: -1)
    if @can_do_without(rest) { found[visit.node] += rest.weight }
  }

  found
}

// The weight that flipping a switch might leave in dead areas.
fn severed_by(board: Switchboard, switch: Size, severable: Map<Size, Int>) -> Int {
  if board.positions[switch].is_closed { severable[board.junctions_at(switch)[0]] } else { 0 }
}
