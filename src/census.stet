// Counts the junctions and branches of each look in both descriptions. That takes no pairing, and
// the two can't agree unless the counts do. So it rules out nearly every switch as the one that's
// out of position, at little cost.
import ./depth_first
import ./grid { Kilovolts, Kind, KindCounts, zero_counts }
import ./junctions { Attachment }
import ./shapes { Vertex, Shape }
import ./survey { Survey }
import ./switchboard { Switchboard }

part census/maybe_dead

// What a junction has in common with any that it's paired with, if there are no differences.
type Look {
  voltage: Kilovolts,
  equipment: List<Kind> = [],  // What no known match names, and each lumped kind just once.
  known_junctions: List<Size>,
  known_devices: List<Size> = [],
}

// What the census counts. Each Look is given a number.
type Category =
  | junction(look: Size)
  | neighbors(look: Size, count: Int)
  | circuit(look: Size, kind: Kind, far_look: Size, nth: Int)
  | lumped(look: Size, kind: Kind, nth: Int)

// An open bay may be in the plan or not, and so may a dead area, a further circuit or
// a feeder. The categories that depend on one are uncertain.
type Sighting { category: Category, is_certain: Bool }

// The plan has to have at least as many as are certain, and at most as many as are possible.
type Count { planned: Int = 0, certain: Int = 0, possible: Int = 0 }

fn Count.surplus(self) -> Int { max(@certain - @planned, 0) }

fn Count.lack(self) -> Int { max(@planned - @possible, 0) }

fn Count.imbalance(self) -> Int { @surplus() + @lack() }

pub type Census {
  pub readonly imbalance: Int = 0,  // The descriptions can only agree if this is 0.
  counts: Map<Category, Count> = Map(),
  numbers: Map<Look, Size> = Map(),
  planned_looks: Map<Size, Size> = Map(),
  border: Set<Size> = Set(),
  spare_ends: KindCounts = zero_counts,          // The ends of devices beyond the plan's.
  maybe_dead: Set<Size> = Set(),                 // The junctions of the islands that may be dead.
  looks: Map<Size, Size> = Map(),                // For each junction.
  sightings: Map<Size, List<Sighting>> = Map(),  // For each junction.
}

pub fn Census.new(board: Switchboard) -> Census {
  all = List.filled_by(board.survey.plan().points.size, planned => Size(planned))
  Census.of_region(board, all, Set.of(board.junctions.of_terminal).keys(), _ => none)
}

// Counts a part of each description. Branches may lead out of it only to junctions that are paired,
// as `owner_of` says.
pub fn Census.of_region(
  board: Switchboard,
  region: [Size],
  junctions: [Size],
  owner_of: fn(Size) -> Size?,
) -> Census {
  var census = Census {}
  survey = board.survey
  census.count_planned(survey, region)
  inside = Set.of(junctions)
  for far in junctions.flat_map(junction => board.junctions.neighbors(junction)) {
    if inside.has(far) { continue }
    owner = owner_of(far) else panic("a junction on the border is paired")
    census.border.add(far)
    census.looks[far] = census.number_of(border_look(survey, owner))
  }

  census.count_spare_ends(board, region, junctions)
  _ = census.mark_dead_areas(board, junctions)
  census.enter(board, junctions, [])
  census
}

pub fn Census.junctions(self) -> List<Size> { @sightings.keys() }

fn Census.count_planned(edit self, survey: Survey, region: [Size]) {
  for planned in region {
    known: List<Size> = if survey.known_terminals[planned].is_empty() { [] } else { [planned] }
    voltage = survey.plan().points[planned].voltage
    attached = survey.planned_attachments[planned]
    look = look_of(survey, voltage, known, attached, device => {
      if survey.named.has(device) { device } else { none }
    })

    @planned_looks[planned] = @number_of(look)
  }

  for planned, look in copy @planned_looks {
    var branches = Map<(Kind, Size), Int>()
    for each in survey.planned_attachments[planned] {
      if each.far is some(far) { branches.increment((each.kind, far)) }
    }

    var categories: List<Category> = [:junction(look), :neighbors(look, branches.size)]
    for (kind, far), count in branches {
      far_look = @planned_looks.get(far) else @number_of(border_look(survey, far))
      for nth in 0..count { categories.push(:circuit(look, kind, far_look, nth)) }
    }

    unnamed = survey.planned_attachments[planned].filter(each => not survey.named.has(each.device))
    for category in categories + lumped_categories(survey, look, unnamed) {
      @adjust(category, Count { planned: 1 })
    }
  }
}

// A junction that's paired already goes by its name alone.
fn border_look(survey: Survey, planned: Size) -> Look {
  Look { voltage: survey.plan().points[planned].voltage, known_junctions: [planned] }
}

fn look_of(
  survey: Survey,
  voltage: Kilovolts,
  known: [Size],
  attached: [Attachment],
  match_of: fn(Size) -> Size?,
) -> Look {
  var equipment = List<Kind>(), known_devices = List<Size>()
  for attachment in attached {
    // The match may be on any segment of a line, and which junctions are joints isn't known here.
    if attachment.kind is :line and survey.inputs.allowances.has_segments { continue }
    known_device = match_of(attachment.device)
    if known_device is some(planned) { known_devices.push(planned) }
    if survey.is_lumped(attachment.kind) {
      equipment.push_unique(attachment.kind)
    } else if known_device is none and attachment.far is none {
      equipment.push(attachment.kind)
    }
  }

  equipment.sort_by(kind => Int(kind))
  Look {
    voltage,
    equipment,
    known_junctions: distinct(known),
    known_devices: distinct(known_devices),
  }
}

// Each planned device needs one of its own, even if its kind is lumped.
fn lumped_categories(survey: Survey, look: Size, unnamed: [Attachment]) -> List<Category> {
  var counts = Map<Kind, Int>(), categories = List<Category>()
  for attachment in unnamed {
    if not survey.is_lumped(attachment.kind) { continue }
    counts.increment(attachment.kind)
    categories.push(:lumped(look, attachment.kind, counts[attachment.kind]))
  }

  categories
}

fn distinct(numbers: [Size]) -> List<Size> {
  var sorted = numbers.sorted()
  sorted.dedup()
  sorted
}

fn Census.number_of(edit self, look: Look) -> Size { @numbers.get_or_insert(look, @numbers.size) }

fn Census.adjust(edit self, category: Category, change: Count) {
  edit count = @counts.get_or_insert(category, Count {})
  before = count.imbalance()
  count.planned += change.planned
  count.certain += change.certain
  count.possible += change.possible
  @imbalance += count.imbalance() - before
}

// Counts some new junctions, and their neighbors.
fn Census.enter(edit self, board: Switchboard, junctions: [Size], neighbors: [Size]) {
  survey = board.survey
  for junction in junctions {
    look = look_of(
      survey,
      survey.actual().points[junction].voltage,
      board.known_in(junction),
      board.junctions.attachments[junction],
      device => survey.inputs.known.devices.get(device),
    )
    @looks[junction] = @number_of(look)
  }

  for junction in junctions + neighbors {
    sightings = @sightings_at(board, junction)
    for each in sightings {
      @adjust(each.category, Count { certain: Int(each.is_certain), possible: 1 })
    }

    @sightings[junction] = sightings
  }
}

fn Census.withdraw(edit self, junction: Size) {
  sightings = @sightings.swap_remove(junction) else panic("a junction is counted once")
  for each in sightings {
    @adjust(each.category, Count { certain: -Int(each.is_certain), possible: -1 })
  }
}

// With --segments, a junction may be a joint, or the loose end of circuits that only come together
// again beyond their joints.
fn Census.is_surely_planned(self, board: Switchboard, junction: Size) -> Bool {
  if @maybe_dead.has(junction) { return false }
  points = board.survey.actual().points
  may_be_loose = board.survey.inputs.allowances.has_segments
    and board.junctions.has_open_switch[junction]
    and board.junctions.attachments[junction].all(each => {
      each.far is some(far) and points[far].voltage == points[junction].voltage
    })
    and board.known_in(junction).is_empty()
  not (may_be_loose or board.may_be_joint(junction) or board.is_unmatched_bay_or_empty(junction))
}

// A junction on the border of a region is paired already.
fn Census.may_be_joint(self, board: Switchboard, junction: Size) -> Bool {
  board.may_be_joint(junction) and not @border.has(junction)
}

// A junction's neighbors, and all that could be if some are joints.
fn Census.neighbors(self, board: Switchboard, junction: Size) -> List<Size> {
  board.junctions.reached(junction, other => @may_be_joint(board, other))
}

// The branches of one kind between two junctions. `is_direct` says that one is a single segment.
type Circuits { count: Int = 0, is_direct: Bool = false }

fn Census.sightings_at(self, board: Switchboard, junction: Size) -> List<Sighting> {
  look = @looks[junction]
  is_planned = @is_surely_planned(board, junction)
  var found: List<Sighting> = [Sighting { category: :junction(look), is_certain: is_planned }]
  junctions = board.junctions
  var branches = Map<(Kind, Size), Circuits>()
  var fewest = 0, most = 0
  for start in junctions.attachments[junction] {
    next = junctions.far_junction(start) else continue
    far = junctions.far_end(start, other => @may_be_joint(board, other))
      else panic("a line has two ends")
    if far != junction {
      edit circuits = branches.get_or_insert((start.kind, far), Circuits {})
      circuits.count += 1
      if next == far { circuits.is_direct = true }
    }

    // The plan may have any junction on the way, and those all look alike. A loop gets there twice.
    if next == far { continue }
    most += 1
    for nth in 0..(if far == junction { 2 } else { 1 }) {
      found.push(Sighting { category: :circuit(look, :line, @looks[next], nth), is_certain: false })
    }
  }

  for (kind, far), circuits in branches {
    is_far_planned = @is_surely_planned(board, far)
    fewest += Int(is_far_planned)
    most += Int(circuits.is_direct)
    for nth in 0..circuits.count {
      is_certain = is_planned and is_far_planned and circuits.is_direct and nth == 0
      found.push(Sighting { category: :circuit(look, kind, @looks[far], nth), is_certain })
    }
  }

  known = board.survey.inputs.known.devices
  unnamed = junctions.attachments[junction].filter(each => not known.has(each.device))
  for category in lumped_categories(board.survey, look, unnamed) {
    found.push(Sighting { category, is_certain: false })
  }

  for count in fewest..=most {
    is_certain = is_planned and fewest == most
    found.push(Sighting { category: :neighbors(look, count), is_certain })
  }

  found
}

// Flips a switch on the board, and counts again what that can change: the junctions at the switch,
// their neighbors, and any island of theirs that may be dead, before or after.
pub fn Census.flip(edit self, edit board: Switchboard, switch: Size) {
  before = board.junctions_at(switch)
  var others = before.flat_map(junction => @neighbors(board, junction))
  others += @unmark_dead_areas(board, before)
  board.flip(switch)
  after = board.junctions_at(switch)
  others += @mark_dead_areas(board, after)
  others =
    distinct(others).filter(junction => @sightings.has(junction) and not before.has(junction))
  for junction in before + others { @withdraw(junction) }
  @enter(board, after, others)
}

pub fn Census.imbalance_after(edit self, edit board: Switchboard, switch: Size) -> Int {
  @flip(edit board, switch)
  imbalance = @imbalance
  @flip(edit board, switch)
  imbalance
}

// Whether a flip would leave the junctions joined as the plan's are, as far as their looks can
// tell. This takes a census of the whole grid, and costs as much.
pub fn Census.has_planned_shape_after(edit self, edit board: Switchboard, switch: Size) -> Bool {
  @flip(edit board, switch)
  is_bare = @numbers.map((look, _) => look.equipment.is_empty() and look.known_junctions.is_empty())
  var planned_shape = Shape(), shape = Shape()
  for planned, look in @planned_looks {
    far_ends = board.survey.planned_attachments[planned].filter_map(attachment => attachment.far)
    planned_shape[planned] = Vertex { look, is_bare: is_bare[look], neighbors: distinct(far_ends) }
  }

  for junction, _ in @sightings {
    look = @looks[junction]
    far_ends = board.junctions.neighbors(junction).filter(far => far != junction)
    may_be_dead = @maybe_dead.has(junction)
    shape[junction] = Vertex {
      look,
      is_bare: is_bare[look],
      neighbors: distinct(far_ends),
      may_be_dead,
    }
  }

  @flip(edit board, switch)
  shapes.may_match(planned_shape, shape, board.survey.inputs.allowances.has_segments)
}

// Those of these switches that could leave no imbalance by themselves.
pub fn Census.near_all_surplus(self, board: Switchboard, switches: [Size]) -> List<Size> {
  var surplus = 0, lacking_circuits = 0
  for category, count in @counts {
    surplus += count.surplus()
    if category is :circuit(_, _, _, _) { lacking_circuits += count.lack() }
  }

  // Most can't change enough of the counts, if there are many differences. A flip only adds
  // circuits for the branches at its junctions, once from each end.
  few = switches.filter(switch => {
    ends = board.junctions_at(switch)
    lacking_circuits <= 2 * ends.sum(end => board.junctions.attachments[end].size)
  })

  // It only takes away what's counted there, at their neighbors, and in an area that it cuts off.
  if few.is_empty() { return few }
  var counted_around = Map<Size, Int>()
  for junction, sightings in @sightings {
    for near in [junction] + distinct(@neighbors(board, junction)) {
      counted_around.get_or_insert(near, 0) += sightings.size
    }
  }

  beyond = @severable(board, junction => @sightings[junction].count(each => @is_surplus(each)))
  areas = @surplus_areas(board)
  few.filter(switch => {
    severed = severed_by(board, switch, beyond)
    surplus <= severed + board.junctions_at(switch).sum(end => counted_around[end])
      and (severed > 0 or areas.all(area => touches(board, switch, area)))
  })
}

// Any of these switches that leave no imbalance between them include one that's returned, unless
// it takes several of them to cut off a dead area.
pub fn Census.near_rarest_surplus(self, board: Switchboard, switches: [Size]) -> List<Size> {
  areas = @surplus_areas(board)
  rarest = areas.min_by(area => area.size) else return copy switches
  beyond = @severable(board, junction => Int(rarest.has(junction)))
  switches.filter(switch => touches(board, switch, rarest) or severed_by(board, switch, beyond) > 0)
}

fn Census.is_surplus(self, sighting: Sighting) -> Bool {
  sighting.is_certain and @counts[sighting.category].surplus() > 0
}

// For each category that the switchyard has too many of, the junctions that have it, and their
// neighbors. Only a flip at one of those can take it away, or one that leaves it in a dead area.
fn Census.surplus_areas(self, board: Switchboard) -> List<Set<Size>> {
  var areas = Map<Category, Set<Size>>()
  for junction, sightings in @sightings {
    for each in sightings {
      if @is_surplus(each) {
        areas.get_or_insert(each.category, Set()).extend([junction] + @neighbors(board, junction))
      }
    }
  }

  areas.values()
}

fn touches(board: Switchboard, switch: Size, area: Set<Size>) -> Bool {
  board.junctions_at(switch).any(junction => area.has(junction))
}
