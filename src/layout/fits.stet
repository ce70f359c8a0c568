// Whether a planned junction fits its main one, and which junctions are left over.
part of layout

// What counts as a fit. They're tried in this order, so that the strictest has the last word.
pub type Standard =
  // Planned equipment may be lacking. This is only for --segments, where a bus that has lost its
  // equipment looks like a joint.
  | but_for_equipment
  // A planned device may be one open switch away from its place.
  | but_for_open_bays
  // Every planned device is in its place.
  | exact

pub fn Layout.misfits(self) -> Set<Size> { Set.of(@in_use().filter(planned => not @fits(planned))) }

// Whether a planned junction and its main one have no difference, as far as their neighbors have
// been paired.
pub fn Layout.fits(self, planned: Size) -> Bool {
  junction = @main[planned] else return false
  known = @survey.known_terminals[planned]
  @owners[junction].size == 1
    and @survey.actual().points[junction].voltage == @survey.plan().points[planned].voltage
    and @board.known_in(junction).size == known.size
    and known.all(terminal => @board.junctions.of_terminal[terminal] == junction)
    and @has_known_devices(planned, junction)
    and @has_planned_devices(planned, junction)
}

fn Layout.has_known_devices(self, planned: Size, junction: Size) -> Bool {
  var count = 0, is_settled = true
  for attachment in @board.junctions.attachments[junction] {
    if @may_end_sooner(planned, attachment) {
      is_settled = false
      continue
    }

    var matches = List<Size>()
    far_end = @follow(attachment, segment => {
      if @survey.inputs.known.devices.get(segment.device) is some(device) { matches.push(device) }
    })

    device = matches.first() else continue
    ends = @survey.plan().devices[device].ends
    end = ends.find(planned) else return false
    if matches.any(other => other != device) { return false }
    if far_end is some(far) {
      if far == junction or (@main[ends[1 - end]] is some(main) and main != far) { return false }
    }

    count += matches.size
  }

  not is_settled or count == @known_device_counts[planned]
}

// Where a junction's devices lead, as far as the pairing has got.
type Supply {
  counts: Map<Size, Int> = Map(),    // For each connection, its devices that no match names.
  unpaired_ends: Set<Size> = Set(),  // The far ends of branches that aren't paired.
  unsettled_count: Int = 0,          // The lines that may yet end sooner than they do.
}

fn Layout.has_planned_devices(self, planned: Size, junction: Size) -> Bool {
  supply = @supply_at(planned, junction) else return false
  var waiting = Set<Size>()
  for wanted in @survey.planned_attachments[planned] {
    if wanted.far is some(far) and @main[far] is none {
      waiting.add(far)
    } else if not @meets(supply, junction, wanted) {
      return false
    }
  }

  @can_pair_neighbors(supply, junction, waiting.size)
}

// This is none if the junction has a device that the plan has no connection for.
fn Layout.supply_at(self, planned: Size, junction: Size) -> Supply? {
  var supply = Supply {}
  for attachment in @board.junctions.attachments[junction] {
    if @may_end_sooner(planned, attachment) {
      supply.unsettled_count += 1
      continue
    }

    var far_owner = planned, is_named = false
    far_end = @follow(attachment, segment => {
      if @survey.inputs.known.devices.has(segment.device) { is_named = true }
    })

    if far_end is some(far) {
      if far == junction { continue }
      far_owner = @owners[far].first() else {
        supply.unpaired_ends.add(far)
        continue
      }
    }

    connection = try @survey.connections.at.get(Place.new(attachment.kind, planned, far_owner))
    if not is_named { supply.counts.increment(connection) }
  }

  supply
}

// Whether a planned device's connection has as many devices as it should, by the standard in use.
fn Layout.meets(self, supply: Supply, junction: Size, wanted: Attachment) -> Bool {
  number = @survey.connections.of_planned[wanted.device]
  lacking = @survey.connections.all[number].unnamed_count - (supply.counts.get(number) else 0)
  if lacking < 0 { return @survey.inputs.allowances.allows_further(wanted.kind) }
  if lacking == 0 or (wanted.kind is :line and supply.unsettled_count > 0) { return true }
  if wanted.far is none and @standard is :but_for_equipment { return true }
  far_main = if wanted.far is some(far) { @main[far] } else { none }
  lacking <= @switched_out_count(wanted.kind, junction, far_main)
}

// Whether the planned neighbors that are still to be paired could go one to one with the junctions
// that this one leads to.
fn Layout.can_pair_neighbors(self, supply: Supply, junction: Size, waiting_count: Size) -> Bool {
  // A far end that no neighbor takes is a difference, unless it's just a bay that's switched out.
  needy_count = supply.unpaired_ends.count(far => not @board.is_unmatched_bay_or_empty(far))
  if needy_count > waiting_count { return false }

  // Each neighbor needs a far end, a joint of an unsettled line, or an open bay to be reached by.
  waiting_count <= supply.unpaired_ends.size + supply.unsettled_count + @open_bays(junction).size
}

// The unpaired junctions whose devices may stand in for those that this junction lacks.
fn Layout.open_bays(self, junction: Size) -> List<Size> {
  if @standard is not :but_for_open_bays { return [] }
  beside = @beside.get(junction) else return []
  beside.filter(other => {
    @owners[other].is_empty()
      and @board.is_unmatched_bay_or_empty(other)
      and not @is_bay_of(junction, other)
  })
}

// A bus with no branches looks like an open bay too, so of two such junctions the smaller is the
// bay.
fn Layout.is_bay_of(self, junction: Size, bus: Size) -> Bool {
  attachments = @board.junctions.attachments
  @board.is_unmatched_bay_or_empty(junction) and attachments[junction].size < attachments[bus].size
}

// Counts the devices of a kind that only open bays keep from a junction, or from between two.
fn Layout.switched_out_count(self, kind: Kind, junction: Size, far_main: Size?) -> Int {
  far_ends = if far_main is some(main) { [main] + @open_bays(main) } else { List<Size>() }
  ([junction] + @open_bays(junction)).sum(near => {
    @board.junctions.attachments[near].count(attachment => {
      far = @far_end(attachment)
      attachment.kind == kind
        and not @survey.inputs.known.devices.has(attachment.device)
        and (far is not some(end) or far_ends.has(end) or @is_gap_before(end, far_ends))
        and (near != junction or far != far_main)
    })
  })
}

pub fn Layout.covers(self, junctions: [Size]) -> Bool {
  @left_over(junctions, enough: 1).is_empty()
}

// Those of these junctions that would be listed as only in the switchyard. It stops once it has
// `enough`.
pub fn Layout.left_over(self, junctions: [Size], enough: Size? = none) -> List<Size> {
  var found = List<Size>(), walker = IslandWalker.new(@board)
  for junction in junctions {
    if not @owners[junction].is_empty() { continue }
    if @board.is_unmatched_bay_or_empty(junction) or @is_joint(junction) { continue }
    is_tied = @paired_counts[@survey.network_of[junction]] > 0
    if walker.is_dead(junction, is_tied, each => @is_needed(each)) { continue }
    found.push(junction)
    if found.size == enough { break }
  }

  found
}

// Whether the plan needs a junction, as far as a pairing can tell. A fit that lacks equipment is
// too weak a sign that the plan can do without an island that it had.
fn Layout.is_needed(self, junction: Size) -> Bool {
  not @owners[junction].is_empty()
    or @board.is_named(junction)
    or (@standard is :but_for_equipment and @first_islands.has(@survey.island_of[junction]))
}
