// Corrects the pairing where it has made differences up. The pairing never takes a choice back, and
// hardly counts circuits. So around each junction that doesn't fit, this tries every other way to
// pair its neighborhood. It takes one only if that leaves no difference there, or else just devices
// that are one open switch away from their places.
import ./census { Census }
import ./connections { Place }
import ./corrections { Corrected }
import ./dead_areas { IslandWalker }
import ./effort { Effort, Exhausted }
import ./grid { Kind }
import ./islands
import ./junctions { Attachment }
import ./leads { Leads }
import ./pairing { Pairing }
import ./survey { Survey }
import ./switchboard { Switchboard }

part refitting/costs, refitting/runs, refitting/small_islands, refitting/switches

// A search takes exponential time at worst, so these limit the planned junctions in one, and the
// pairs that it tries.
const max_region_size = 100
const max_tries = 5_000

// Around a real difference, every search fails. This limits how many are spent there.
const max_widenings = 2

// With more planned junctions in a site than this, a region doesn't take them all in.
const max_lookalikes = 8

pub fn refit(survey: Survey, take pairing: Pairing) -> Pairing {
  var layout = Layout.new(survey, pairing)
  in_use = layout.in_use()
  var suspects = layout.misfits()
  for standard in Standard.all {
    if standard is :but_for_equipment and not survey.inputs.allowances.has_segments { continue }
    layout.standard = standard
    suspects.extend(layout.move_small_islands())
    is_mended = layout.mend_neighborhoods(edit suspects) and layout.covers(layout.spares)

    // One island may have been taken for another, which no neighborhood shows.
    if not is_mended and in_use.size <= max_region_size {
      if layout.pair_again(in_use, copy layout.spares) { suspects.extend(in_use) }
    }
  }

  layout.into_pairing()
}

// What counts as a fit. They're tried in this order, so that the strictest has the last word.
type Standard =
  // Planned equipment may be lacking. This is only for --segments, where a bus that has lost its
  // equipment looks like a joint.
  | but_for_equipment
  // A planned device may be one open switch away from its place.
  | but_for_open_bays
  // Every planned device is in its place.
  | exact

// `suspects` has every planned junction that may not fit exactly. This returns whether they all fit
// in the end.
fn Layout.mend_neighborhoods(edit self, edit suspects: Set<Size>) -> Bool {
  var misfits = Set.of(suspects.keys().filter(planned => not @fits(planned))), tried = Set<Size>()
  for start in misfits.keys() {
    if tried.has(start) or not misfits.has(start) { continue }
    var region = @with_misfits([start], misfits)
    tried.extend(region)
    for _ in 0..=max_widenings {
      if region.size > max_region_size { break }
      if @pair_again(region, []) {
        for planned in region { _ = misfits.swap_remove(planned) }
        suspects.extend(region + region.flat_map(planned => @neighbors(planned)))
        break
      }

      region = @with_stubs(@widened(region, misfits) else break)
    }
  }

  misfits.is_empty()
}

// A pairing that's being changed.
type Layout {
  survey: read Survey,
  board: Switchboard,
  standard: Standard = :exact,
  main: List<Size?>,
  is_guess: List<Bool>,
  owners: List<List<Size>>,  // For each junction, the planned ones that it's the main one of.
  paired_counts: List<Int>,  // For each network, how many planned junctions are paired in it.
  first_islands: Set<Size>,  // The islands that were paired to begin with.
  known_device_counts: List<Int>,  // For each planned junction, the devices matched to its own.
  spares: List<Size>,  // The junctions in use that have been left unpaired at some time.
  beside: Map<Size, List<Size>>,  // Which junctions with devices are one open switch apart.
  try_count: Size = 0,  // The pairs that have been tried so far.
}

fn Layout.new(survey: Survey, take pairing: Pairing) -> Layout {
  Pairing { main, is_guess, .. } = take pairing
  junctions = survey.junctions
  var owners = List.filled(junctions.of_terminal.size, List<Size>())
  var paired_counts = List.filled(owners.size, 0)
  for planned, found in main {
    junction = found else continue
    owners[junction].push(planned)
    paired_counts[survey.network_of[junction]] += 1
  }

  var known_device_counts = List.filled(main.size, 0), spares = List<Size>()
  for _, device in survey.inputs.known.devices {
    for end in survey.plan().devices[device].ends { known_device_counts[end] += 1 }
  }

  for junction, attached in junctions.attachments {
    if not attached.is_empty() and owners[junction].is_empty() { spares.push(junction) }
  }

  // A bay's devices are counted, so it's listed once however many switches lead to it.
  var beside = survey.one_switch_apart(junction => not junctions.attachments[junction].is_empty())
  for _, edit others in beside {
    if others.size > 1 { others = Set.of(others).keys() }
  }

  Layout {
    survey,
    board: Switchboard.new(survey),
    first_islands: Set.of(main.filter_map(found => survey.island_of[try found])),
    main,
    is_guess,
    owners,
    paired_counts,
    known_device_counts,
    spares,
    beside,
  }
}

fn Layout.into_pairing(take self) -> Pairing { Pairing { main: @main, is_guess: @is_guess } }

// The planned junctions that have something attached.
fn Layout.in_use(self) -> List<Size> {
  List
    .filled_by(@main.size, planned => Size(planned))
    .filter(planned => not @survey.planned_attachments[planned].is_empty())
}

fn Layout.misfits(self) -> Set<Size> { Set.of(@in_use().filter(planned => not @fits(planned))) }

fn Layout.set_main(edit self, planned: Size, junction: Size?) {
  if @main[planned] is some(former) {
    @owners[former].retain(owner => owner != planned)
    @paired_counts[@survey.network_of[former]] -= 1
  }

  if junction is some(chosen) {
    @owners[chosen].push(planned)
    @paired_counts[@survey.network_of[chosen]] += 1
  }

  @main[planned] = junction
}

fn Layout.neighbors(self, planned: Size) -> List<Size> {
  @survey.planned_attachments[planned].filter_map(attachment => attachment.far)
}

// The unpaired junctions whose devices may stand in for those that this junction lacks.
fn Layout.open_bays(self, junction: Size) -> List<Size> {
  if @standard is not :but_for_open_bays { return [] }
  beside = @beside.get(junction) else return []
  beside.filter(other => {
    @owners[other].is_empty()
      and @board.is_unmatched_bay_or_empty(other)
      and not @is_bay_of(junction, other)
  })
}

// A bus with no branches looks like an open bay too, so of two such junctions the smaller is the
// bay.
fn Layout.is_bay_of(self, junction: Size, bus: Size) -> Bool {
  attachments = @board.junctions.attachments
  @board.is_unmatched_bay_or_empty(junction) and attachments[junction].size < attachments[bus].size
}

// Counts the devices of a kind that only open bays keep from a junction, or from between two.
fn Layout.switched_out_count(self, kind: Kind, junction: Size, far_main: Size?) -> Int {
  far_ends = if far_main is some(main) { [main] + @open_bays(main) } else { List<Size>() }
  ([junction] + @open_bays(junction)).sum(near => {
    @board.junctions.attachments[near].count(attachment => {
      far = @far_end(attachment)
      attachment.kind == kind
        and not @survey.inputs.known.devices.has(attachment.device)
        and (far is not some(end) or far_ends.has(end) or @is_gap_before(end, far_ends))
        and (near != junction or far != far_main)
    })
  })
}

fn Layout.covers(self, junctions: [Size]) -> Bool { @left_over(junctions, enough: 1).is_empty() }

// Those of these junctions that would be listed as only in the switchyard. It stops once it has
// `enough`.
fn Layout.left_over(self, junctions: [Size], enough: Size? = none) -> List<Size> {
  var found = List<Size>(), walker = IslandWalker.new(@board)
  for junction in junctions {
    if not @owners[junction].is_empty() { continue }
    if @board.is_unmatched_bay_or_empty(junction) or @is_joint(junction) { continue }
    is_tied = @paired_counts[@survey.network_of[junction]] > 0
    if walker.is_dead(junction, is_tied, each => @is_needed(each)) { continue }
    found.push(junction)
    if found.size == enough { break }
  }

  found
}

// Whether the plan needs a junction, as far as a pairing can tell. A fit that lacks equipment is
// too weak a sign that the plan can do without an island that it had.
fn Layout.is_needed(self, junction: Size) -> Bool {
  not @owners[junction].is_empty()
    or @board.is_named(junction)
    or (@standard is :but_for_equipment and @first_islands.has(@survey.island_of[junction]))
}

// Whether a planned junction and its main one have no difference, as far as their neighbors have
// been paired.
fn Layout.fits(self, planned: Size) -> Bool {
  junction = @main[planned] else return false
  known = @survey.known_terminals[planned]
  @owners[junction].size == 1
    and @survey.actual().points[junction].voltage == @survey.plan().points[planned].voltage
    and @board.known_in(junction).size == known.size
    and known.all(terminal => @board.junctions.of_terminal[terminal] == junction)
    and @has_known_devices(planned, junction)
    and @has_planned_devices(planned, junction)
}

fn Layout.has_known_devices(self, planned: Size, junction: Size) -> Bool {
  var count = 0, is_settled = true
  for attachment in @board.junctions.attachments[junction] {
    if @may_end_sooner(planned, attachment) {
      is_settled = false
      continue
    }

    var matches = List<Size>()
    far_end = @follow(attachment, segment => {
      if @survey.inputs.known.devices.get(segment.device) is some(device) { matches.push(device) }
    })

    device = matches.first() else continue
    ends = @survey.plan().devices[device].ends
    end = ends.find(planned) else return false
    if matches.any(other => other != device) { return false }
    if far_end is some(far) {
      if far == junction or (@main[ends[1 - end]] is some(main) and main != far) { return false }
    }

    count += matches.size
  }

  not is_settled or count == @known_device_counts[planned]
}

// Where a junction's devices lead, as far as the pairing has got.
type Supply {
  counts: Map<Size, Int> = Map(),    // For each connection, its devices that no match names.
  unpaired_ends: Set<Size> = Set(),  // The far ends of branches that aren't paired.
  unsettled_count: Int = 0,          // The lines that may yet end sooner than they do.
}

fn Layout.has_planned_devices(self, planned: Size, junction: Size) -> Bool {
  supply = @supply_at(planned, junction) else return false
  var waiting = Set<Size>()
  for wanted in @survey.planned_attachments[planned] {
    if wanted.far is some(far) and @main[far] is none {
      waiting.add(far)
    } else if not @meets(supply, junction, wanted) {
      return false
    }
  }

  @can_pair_neighbors(supply, junction, waiting.size)
}

// This is none if the junction has a device that the plan has no connection for.
fn Layout.supply_at(self, planned: Size, junction: Size) -> Supply? {
  var supply = Supply {}
  for attachment in @board.junctions.attachments[junction] {
    if @may_end_sooner(planned, attachment) {
      supply.unsettled_count += 1
      continue
    }

    var far_owner = planned, is_named = false
    far_end = @follow(attachment, segment => {
      if @survey.inputs.known.devices.has(segment.device) { is_named = true }
    })

    if far_end is some(far) {
      if far == junction { continue }
      far_owner = @owners[far].first() else {
        supply.unpaired_ends.add(far)
        continue
      }
    }

    connection = try @survey.connections.at.get(Place.new(attachment.kind, planned, far_owner))
    if not is_named { supply.counts.increment(connection) }
  }

  supply
}

// Whether a planned device's connection has as many devices as it should, by the standard in use.
fn Layout.meets(self, supply: Supply, junction: Size, wanted: Attachment) -> Bool {
  number = @survey.connections.of_planned[wanted.device]
  lacking = @survey.connections.all[number].unnamed_count - (supply.counts.get(number) else 0)
  if lacking < 0 { return @survey.inputs.allowances.allows_further(wanted.kind) }
  if lacking == 0 or (wanted.kind is :line and supply.unsettled_count > 0) { return true }
  if wanted.far is none and @standard is :but_for_equipment { return true }
  far_main = if wanted.far is some(far) { @main[far] } else { none }
  lacking <= @switched_out_count(wanted.kind, junction, far_main)
}

// Whether the planned neighbors that are still to be paired could go one to one with the junctions
// that this one leads to.
fn Layout.can_pair_neighbors(self, supply: Supply, junction: Size, waiting_count: Size) -> Bool {
  // A far end that no neighbor takes is a difference, unless it's just a bay that's switched out.
  needy_count = supply.unpaired_ends.count(far => not @board.is_unmatched_bay_or_empty(far))
  if needy_count > waiting_count { return false }

  // Each neighbor needs a far end, a joint of an unsettled line, or an open bay to be reached by.
  waiting_count <= supply.unpaired_ends.size + supply.unsettled_count + @open_bays(junction).size
}

// The planned junctions beside this one in either description.
fn Layout.nearby(self, planned: Size) -> List<Size> {
  junction = @main[planned] else return @neighbors(planned)
  @neighbors(planned) + @owners[junction] + @reached(junction).flat_map(far => @owners[far])
}

// These planned junctions, and the misfits that they lead to through other misfits. It stops once
// it has more than `enough`.
fn Layout.with_misfits(
  self,
  starts: [Size],
  misfits: Set<Size>,
  enough: Size? = none,
) -> List<Size> {
  var seen = Set.of(starts), region = seen.keys(), next = 0
  while next < region.size and (enough is not some(most) or region.size <= most) {
    for other in @nearby(region[next]) {
      if misfits.has(other) and seen.add(other) { region.push(other) }
    }

    next += 1
  }

  region
}

// The options leave less to tell like junctions apart by, so those that share a site go together.
fn Layout.lookalikes(self, planned: Size) -> List<Size> {
  if @survey.inputs.allowances.is_empty() { return [] }
  mates = @survey.planned_in_site[@survey.sites.of_planned[planned]]
  if mates.size <= max_lookalikes { mates } else { [] }
}

// This is none if nothing can be added, or it would be too large to search.
fn Layout.widened(self, region: [Size], misfits: Set<Size>) -> List<Size>? {
  starts = region + region.flat_map(planned => @nearby(planned) + @lookalikes(planned))
  wider = @with_misfits(starts, misfits, enough: max_region_size)
  if region.size < wider.size <= max_region_size { wider } else { none }
}

// Adds the neighbors that are paired with a loose end. They fit, but may have taken a spare line
// for their own, and would then hold the region in the wrong place.
fn Layout.with_stubs(self, region: [Size]) -> List<Size> {
  stubs = region
    .flat_map(planned => @neighbors(planned))
    .filter(planned => @main[planned] is some(main) and @board.is_unmatched_bay_or_empty(main))
  Set.of(region + stubs).keys()
}

// `order` has the planned junctions of a region, and each list after it has an entry for each.
type Search {
  to_cover: List<Size>,
  order: List<Size>,
  former: List<Size?>,
  found: List<Size?>? = none,  // The first way that fits.
  is_ambiguous: List<Bool>,    // Whether another way pairs it differently.
  tries_left: Int = max_tries,
}

// Pairs a region so that all of it fits, or else leaves it as it was and returns false. No
// junction that it had, and none of `others`, may be left as a difference.
fn Layout.pair_again(edit self, region: [Size], others: [Size]) -> Bool {
  order = @outside_in(region)
  former = order.map(planned => @main[planned])
  to_cover = former.filter_map(main => main) + others
  var search = Search { to_cover, order, former, is_ambiguous: List.filled(order.size, false) }
  for planned in order { @set_main(planned, none) }
  @explore(edit search, 0)

  for index, main in search.found else former {
    planned = order[index]
    @set_main(planned, main)
    if main != former[index] { @is_guess[planned] = search.tries_left == 0 }
    if search.is_ambiguous[index] { @is_guess[planned] = true }
  }

  for junction in former.filter_map(main => main) {
    if @owners[junction].is_empty() { @spares.push(junction) }
  }

  search.found is not none
}

// Takes first the planned junction that has the most to go by, so that a wrong choice shows early.
fn Layout.outside_in(self, region: [Size]) -> List<Size> {
  var clues = Map.of(region, planned => (planned, 0)), order = List<Size>()
  for planned in region {
    clues[planned] = @survey.known_terminals[planned].size * max_region_size
      + @neighbors(planned).count(other => not clues.has(other))
  }

  while clues.entry_list().max_by(entry => entry.value)?.key is some(next) {
    order.push(next)
    _ = clues.swap_remove(next)
    for other in @neighbors(next) {
      if edit clues.get(other) is some(count) { count += 1 }
    }
  }

  order
}

// Tries each way to pair the rest of the region, once the first `done` of it are paired.
fn Layout.explore(edit self, edit search: Search, done: Size) {
  planned = search.order.get(done) else return @record(edit search)
  for junction in @candidates(search, done) {
    if search.tries_left == 0 { return }
    search.tries_left -= 1
    @try_count += 1
    @set_main(planned, junction)
    if @fits(planned) and @neighbors(planned).all(other => @main[other] is none or @fits(other)) {
      @explore(edit search, done + 1)
    }

    @set_main(planned, none)
  }
}

// The former main junction comes first, so that little changes without need.
fn Layout.candidates(self, search: Search, index: Size) -> List<Size> {
  planned = search.order[index]
  if @survey.known_terminals[planned].first() is some(terminal) {
    return [@board.junctions.of_terminal[terminal]]
  }

  reachable = match @neighbors(planned).filter_map(other => @main[other]).first() {
    some(neighbor) => @within_reach(neighbor)
    none => search.to_cover + @spares
  }

  free = Set.of(reachable.filter(junction => @owners[junction].is_empty())).keys()
  free.sorted_by(junction => search.former[index] != junction)
}

// The junctions that a branch from this one leads to, or would but for open bays.
fn Layout.within_reach(self, junction: Size) -> List<Size> {
  var found = ([junction] + @open_bays(junction)).flat_map(near => @reached(near))
  if @standard is not :but_for_open_bays { return found }
  for far in found.filter(each => @board.is_unmatched_bay_or_empty(each)) {
    if @beside.get(far) is some(buses) { found.extend(buses) }
    for other in @across_gap(far) { found.extend(@reached(other)) }
  }

  found
}

fn Layout.record(self, edit search: Search) {
  // A bay that an earlier fit relied on may have been paired since.
  around = search.order.flat_map(planned => [planned] + @neighbors(planned))
  if not @covers(search.to_cover) or not around.all(planned => @fits(planned)) { return }
  mains = search.order.map(planned => @main[planned])
  first = search.found else mains
  for index, main in mains {
    if main != first[index] { search.is_ambiguous[index] = true }
  }

  search.found = first
}
