// Matches the switchyard with the plan, for one setting of the switches: which planned junctions
// each junction is part of, and which planned connection each device makes.
import ./connections { Place }
import ./corridors { Corridor }
import ./dead_areas { needed_islands }
import ./grid { Kind }
import ./joints
import ./junctions { Attachment, Junctions }
import ./pairing { Pairing }
import ./survey { Survey }
import ./wiring { Wiring }

// A device's part in the plan. One that isn't required is a further circuit of a planned branch, or
// further equipment of a kind that's lumped.
pub data Role { connection: Size, is_reversed: Bool, is_required: Bool }

pub type Matching {
  pub readonly survey: read Survey,
  pub readonly wiring: Wiring,
  pub readonly junctions: Junctions,
  pub readonly pairing: Pairing,
  pub readonly corridors: List<Corridor>,
  pub readonly owners: List<List<Size>>,  // For each junction, the planned ones it's paired with.
  pub readonly roles: List<Role?>,        // For each device.
  pub readonly unfilled: List<Size>,      // For each connection, how many devices it still lacks.
  is_needed: List<Bool> = [],             // For each island, whether the plan needs it so far.
}
  claim @junctions.of_terminal == @survey.junctions.of_terminal
  claim @junctions.has_open_switch == @survey.junctions.has_open_switch
  claim @wiring.describes(@survey)
  claim @owners.size == @junctions.of_terminal.size
  claim @roles.size == @survey.actual().devices.size
  claim @unfilled.size == @survey.connections.all.size
  claim every planned, main in @pairing.main {
    if main is some(junction) { junction < @owners.size and @owners[junction].has(planned) }
  }

  // Every known match is followed.
  claim every terminal, planned in @survey.inputs.known.terminals { @is_at(terminal, planned) }
  claim every device, planned in @wiring.known {
    @roles[device] is some(role) and role.connection == @survey.connections.of_planned[planned]
  }

  // A device only stands for one of its own kind.
  claim every device, found in @roles {
    if found is some(role) {
      role.connection < @unfilled.size
        and @survey.connections.all[role.connection].kind == @survey.actual().devices[device].kind
    }
  }

  // Each planned device that no match names has a device of its own, or is counted as lacking.
  claim every number, connection in @survey.connections.all {
    @unfilled[number] + appointed(@roles, @wiring.known, number) >= connection.unnamed_count
  }

// How many devices that no match names have a part in a connection.
pub spec fn appointed(roles: [Role?], known: Map<Size, Size>, connection: Int) -> Int {
  range_list(0, roles.size).count(device => {
    not known.has(device) and roles[device] is some(role) and role.connection == connection
  })
}

pub fn Matching.new(survey: Survey, take paired: Pairing) -> Matching {
  claim identical(result.survey, survey)
  claim result.pairs_equal_voltages()
  claim every device, role in result.roles { role is not none or not result.is_parallel(device) }

  wiring = Wiring.new(survey, joints.find_lines(survey, paired))
  found = corridors.find(survey, wiring, paired.main)
  var matching = Matching {
    survey,
    junctions: wiring.junctions(survey),
    owners: first_owners(survey, paired.main),
    pairing: paired,
    corridors: [],
    roles: known_roles(survey, wiring),
    wiring,
    unfilled: survey.connections.all.map(connection => connection.unnamed_count),
  }

  matching.is_needed = needed_islands(survey, matching.wiring, matching.owners, matching.roles)
  matching.orient_known_devices()

  // Branches go first, since their far ends say whose piece a junction is, and equipment can't.
  matching.fill_corridors(found, 2)
  likely = matching.likely_circuits(found)
  matching.adopt_pieces(likely)
  matching.fill_corridors(found, 1)
  matching.adopt_pieces(likely)

  // Only now is it known whose piece each junction is, and so which devices are in place.
  matching.orient_known_devices()
  for corridor in found { matching.replace_displaced(corridor) }
  matching.corridors = found
  matching.add_circuits()
  if not matching.has_matching_voltages() { panic("a site has only one voltage") }
  matching
}

// Whether this terminal is in a junction that's paired with this planned one.
pub spec fn Matching.is_at(self, terminal: Int, planned: Int) -> Bool {
  @junctions.of_terminal.get(terminal) is some(junction)
    and @owners.get(junction) is some(owners)
    and any owner in owners { owner == planned }
}

// Whether a device of the switchyard is of this kind, and runs unbroken between these planned
// junctions in either order.
pub spec fn Matching.makes(self, number: Int, kind: Kind, homes: [Size]) -> Bool {
  device = @survey.actual().devices.get(number) else return false
  ends = @wiring.ends.get(number) else return false
  a = ends.first() else return false
  b = ends[ends.size - 1]
  first = homes.first() else return false
  last = homes[homes.size - 1]
  device.kind == kind
    and not @wiring.open_lines.has(number)
    and ((@is_at(a, first) and @is_at(b, last)) or (@is_at(a, last) and @is_at(b, first)))
}

// Whether a device of the switchyard runs alongside some planned branch, or is beside planned
// equipment of a kind that's lumped.
pub spec fn Matching.is_parallel(self, device: Int) -> Bool {
  any planned in @survey.plan().devices {
    (planned.ends.size == 2 or @survey.inputs.allowances.lumped.has(planned.kind))
      and @makes(device, planned.kind, planned.ends)
  }
}

// Whether a device of the switchyard has an end at some paired junction.
pub spec fn Matching.is_on_plan(self, device: Int) -> Bool {
  @wiring.ends.get(device) is some(ends) and any end in ends {
    @junctions.of_terminal.get(end) is some(junction)
      and @owners.get(junction) is some(owners)
      and owners.size > 0
  }
}

// Whether a device is open between two segments, or both its ends are in one junction, or one is at
// an unpaired junction with an open switch. The code also asks that nothing passes through that
// junction, which isn't claimed.
pub spec fn Matching.may_be_out_of_service(self, device: Int) -> Bool {
  ends = @wiring.ends.get(device) else return false
  @wiring.open_lines.has(device)
    or (ends is [a, b] and @junctions.of_terminal.get(a) == @junctions.of_terminal.get(b))
    or any end in ends {
      @junctions.of_terminal.get(end) is some(junction)
        and @owners.get(junction) is some(owners)
        and owners.size == 0
        and @junctions.has_open_switch.get(junction) == true
    }
}

// Junctions at different voltages are never paired.
pub spec fn Matching.pairs_equal_voltages(self) -> Bool {
  every terminal, actual in @survey.actual().points {
    every planned, point in @survey.plan().points {
      if @is_at(terminal, planned) { actual.voltage == point.voltage }
    }
  }
}

fn Matching.has_matching_voltages(self) -> Bool {
  claim if result { @pairs_equal_voltages() }

  for terminal, point in @survey.actual().points {
    for planned in @owners[@junctions.of_terminal[terminal]] {
      if @survey.plan().points[planned].voltage != point.voltage { return false }
    }
  }

  true
}

// The planned junction that this end of a device belongs at.
pub fn Matching.home(self, role: Role, end: Size) -> Size {
  @survey.connections.all[role.connection].ends[if role.is_reversed { 1 - end } else { end }]
}

pub fn Matching.required_home(self, attachment: Attachment) -> Size? {
  role = try @roles[attachment.device]
  if role.is_required { @home(role, attachment.end) } else { none }
}

pub fn Matching.owners_at(self, terminal: Size) -> [Size] {
  @owners[@junctions.of_terminal[terminal]]
}

pub fn Matching.gaps(self, device: Size) -> List<(Size, Size)> { @wiring.gaps(@junctions, device) }

pub fn Matching.is_in_place(self, device: Size, role: Role) -> Bool {
  claim if result and @roles[device] == role {
    connection = @survey.connections.all[role.connection]
    @makes(device, connection.kind, connection.ends)
  }

  ends = @wiring.ends[device]
  if ends.is_empty() or @wiring.open_lines.has(device) { return false }
  last = ends.size - 1
  @is_home(ends[0], @home(role, 0)) and @is_home(ends[last], @home(role, last))
}

fn Matching.is_home(self, terminal: Size, planned: Size) -> Bool {
  claim if result { @is_at(terminal, planned) }

  @owners_at(terminal).has(planned)
}

// For each connection, the devices that are in place for it, in the switchyard's order.
pub fn Matching.in_place(self) -> List<List<Size>> {
  claim result.size == @survey.connections.all.size

  // Rule 9: each is where the plan says, and is listed once, under its own connection.
  claim every number, devices in result {
    connection = @survey.connections.all[number]
    every at, device in devices {
      @makes(device, connection.kind, connection.ends)
        and @roles.get(device) is some(some(role))
        and role.connection == number
        and (at == 0 or devices[at - 1] < device)
    }
  }

  var lists = List.filled(@survey.connections.all.size, List<Size>())
  for device, part in @roles {
    if part is some(role) and @is_in_place(device, role) { lists[role.connection].push(device) }
  }

  lists
}

// A junction is paired with the planned ones that it's the main one of, or has a known terminal of.
fn first_owners(survey: Survey, main: [Size?]) -> List<List<Size>> {
  claim result.size == survey.junctions.of_terminal.size
  claim every planned, found in main {
    if found is some(junction) { junction < result.size and result[junction].has(planned) }
  }

  claim every terminal, planned in survey.inputs.known.terminals {
    survey.junctions.of_terminal.get(terminal) is some(junction)
      and junction < result.size
      and result[junction].has(planned)
  }

  var owners = List.filled(survey.junctions.of_terminal.size, List<Size>())
  for planned, found in main {
    if found is some(junction) { owners[junction].push(planned) }
  }

  for terminal, planned in survey.inputs.known.terminals {
    owners[survey.junctions.of_terminal[terminal]].push_unique(planned)
  }

  owners
}

fn known_roles(survey: Survey, wiring: Wiring) -> List<Role?> {
  proved require wiring.describes(survey)
  claim result.size == survey.actual().devices.size
  claim every device, found in result {
    match wiring.known.get(device) {
      some(planned) =>
        found is some(role) and role.connection == survey.connections.of_planned[planned]
      none => found is none
    }
  }

  var roles = List<Role?>.filled(survey.actual().devices.size, none)
  for device, planned in wiring.known {
    connection = survey.connections.of_planned[planned]
    roles[device] = Role { connection, is_reversed: false, is_required: true }
  }

  roles
}

fn Matching.orient_known_devices(edit self) {
  for device, planned in @wiring.known {
    @roles[device] = @candidacy(device, @survey.connections.of_planned[planned]).role
  }
}

// Where a terminal is, seen from the planned junction that it should be at. Each distance is over
// twice the one before, so a branch is judged by its worse end.
table Whereabouts | distance: Int {
  main_junction   | 0
  behind_switch   | 1
  piece           | 3
  loose_end       | 7
  other_bus       | 15
  dead_area       | 40
  other_yard      | 100
  other_site      | 250
  other_voltage   | 1000
}

fn Matching.site_of(self, planned: Size) -> Size {
  main = @pairing.main[planned] else return @survey.sites.of_planned[planned]
  @survey.sites.of_terminal[main]
}

fn Matching.whereabouts(self, terminal: Size, home: Size) -> Whereabouts {
  junction = @junctions.of_terminal[terminal]
  correction = @pairing.corrections.get(terminal)
  if correction is not some(each) or each.planned == home {
    if @pairing.main[home] == junction { return :main_junction }
    if correction is not none { return :behind_switch }
    if @owners[junction].has(home) { return :piece }
  }

  if @survey.actual().points[terminal].voltage != @survey.plan().points[home].voltage {
    return :other_voltage
  }

  if @survey.sites.of_terminal[terminal] != @site_of(home) { return :other_site }
  if @pairing.main[home] is not some(main) or not @junctions.is_same_yard(main, terminal) {
    return :other_yard
  }

  if correction is not none or not @owners[junction].is_empty() { return :other_bus }
  if @junctions.is_loose_end(junction) { return :loose_end }
  is_live = @is_needed[@survey.island_of[junction]]
  if is_live or @junctions.is_open_bay(junction) { :piece } else { :dead_area }
}

pub data Candidacy { device: Size, role: Role, distance: Int }

// How far a device is from making a connection, whichever way round is nearer.
pub fn Matching.candidacy(self, device: Size, connection: Size) -> Candidacy {
  claim result.device == device and result.role.connection == connection

  ends = @wiring.ends[device]
  homes = @survey.connections.all[connection].ends
  var forward = 0, backward = 0
  for end, terminal in ends {
    forward += @whereabouts(terminal, homes[end]).distance
    backward += @whereabouts(terminal, homes[ends.size - 1 - end]).distance
  }

  role = Role { connection, is_reversed: backward < forward, is_required: true }
  gap = if @wiring.open_lines.has(device) { Whereabouts.loose_end.distance } else { 0 }
  Candidacy { device, role, distance: min(forward, backward) + gap }
}

fn Matching.fill_corridors(edit self, found: [Corridor], end_count: Int) {
  proved require every corridor in found { corridor.is_of_one_kind(@survey) }

  for corridor in found {
    if corridor.kind.end_count == end_count { @fill(corridor) }
  }
}

// Gives each connection the nearest devices, until it has as many as the plan does.
fn Matching.fill(edit self, corridor: Corridor) {
  proved require corridor.is_of_one_kind(@survey)

  var displaced = List<Candidacy>()
  for connection in corridor.connections {
    invariant every each in displaced { each.is_same_kind(@survey) }

    for device in corridor.devices {
      if @unfilled[connection] == 0 { break }
      if @roles[device] is not none { continue }
      candidacy = @candidacy(device, connection)
      if candidacy.distance == 0 { @appoint(candidacy) } else { displaced.push(candidacy) }
    }
  }

  displaced.retain(candidacy => @is_open(candidacy))
  displaced.sort_by(candidacy => candidacy.distance)
  for candidacy in displaced {
    if @is_open(candidacy) { @appoint(candidacy) }
  }
}

fn Matching.is_open(self, candidacy: Candidacy) -> Bool {
  @roles[candidacy.device] is none and @unfilled[candidacy.role.connection] > 0
}

spec fn Candidacy.is_same_kind(self, survey: Survey) -> Bool {
  survey.actual().devices.get(@device) is some(device)
    and survey.connections.all.get(@role.connection)?.kind == device.kind
}

fn Matching.appoint(edit self, candidacy: Candidacy) {
  proved require candidacy.is_same_kind(@survey) and @roles[candidacy.device] is none

  @roles[candidacy.device] = candidacy.role
  @unfilled[candidacy.role.connection] -= 1
}

fn Matching.dismiss(edit self, device: Size) {
  proved require not @wiring.known.has(device)

  role = @roles[device] else return
  @roles[device] = none
  @unfilled[role.connection] += 1
}

fn Matching.is_displaced(self, device: Size) -> Bool {
  @roles[device] is some(role) and not @is_in_place(device, role)
}

// Returns whether a connection lacks a device, once one that's displaced has gone if need be.
fn Matching.make_room(edit self, connection: Size, devices: [Size]) -> Bool {
  proved require every device in devices { not @wiring.known.has(device) }

  if @unfilled[connection] > 0 { return true }
  other =
    devices.first_where(each => @roles[each]?.connection == connection and @is_displaced(each))
  @dismiss(other else return false)
  true
}

fn Matching.reappoint(edit self, candidacy: Candidacy) {
  proved require candidacy.is_same_kind(@survey)
  proved require not @wiring.known.has(candidacy.device)

  @dismiss(candidacy.device)
  @appoint(candidacy)
}

// Gives a connection each device that's in place for it, if it has one that isn't, or has too few.
fn Matching.replace_displaced(edit self, corridor: Corridor) {
  proved require corridor.is_of_one_kind(@survey) and corridor.has_no_known_device(@wiring)

  displaced = corridor.devices.filter(device => @is_displaced(device))
  if displaced.is_empty() { return }
  for device in corridor.devices {
    for connection in corridor.connections {
      if @roles[device] is not none and not @is_displaced(device) { break }
      candidacy = @candidacy(device, connection)
      if @is_in_place(device, candidacy.role) and @make_room(connection, displaced) {
        @reappoint(candidacy)
      }
    }
  }

  @fill(corridor)
}

// For each branch that's left over, the planned one that it's nearest to being a further circuit
// of. One that's just as near to two says nothing about the junctions at its ends.
fn Matching.likely_circuits(self, found: [Corridor]) -> Map<Size, Role> {
  var likely = Map<Size, Role>()
  for corridor in found {
    for device in corridor.devices {
      if @roles[device] is not none or @wiring.ends[device].size == 1 { continue }
      candidacies = corridor.connections.map(connection => @candidacy(device, connection))
      nearest = candidacies.min_by(candidacy => candidacy.distance) else continue
      if candidacies.count(other => other.distance == nearest.distance) == 1 {
        likely[device] = Role { ..nearest.role, is_required: false }
      }
    }
  }

  likely
}

// Makes each device that's left over a further one of any planned one that it's parallel to.
fn Matching.add_circuits(edit self) {
  claim every device, role in @roles { role is not none or not @is_parallel(device) }

  for device in 0..@roles.size {
    if @roles[device] is none { @roles[device] = @parallel_role(device) }
  }
}

fn Matching.parallel_role(self, number: Size) -> Role? {
  claim if result is none { not @is_parallel(number) }

  device = @survey.actual().devices[number]
  if not @survey.inputs.allowances.allows_further(device.kind) { return none }
  if @wiring.open_lines.has(number) { return none }
  if @wiring.ends[number] is [terminal] { return @lumped_role(device.kind, terminal) }
  [first, last] = @wiring.ends[number] else return none
  for from in @owners_at(first) {
    for to in @owners_at(last) {
      connection = @survey.connections.at.get(Place.new(device.kind, from, to)) else continue
      is_reversed = @survey.connections.all[connection].ends[0] != from
      return Role { connection, is_reversed, is_required: false }
    }
  }

  none
}

// At a merged junction, a feeder goes with the planned one on its own side, if that's known.
fn Matching.lumped_role(self, kind: Kind, terminal: Size) -> Role? {
  homes =
    @owners_at(terminal).filter(home => @survey.connections.at.has(Place.new(kind, home, home)))
  home = try homes.min_by(each => @whereabouts(terminal, each).distance)
  connection = @survey.connections.at[Place.new(kind, home, home)]
  Role { connection, is_reversed: false, is_required: false }
}

// Makes each unpaired junction a piece of the planned junction that most of its devices belong at.
// A further circuit is no reason to, in an island where the plan needs nothing.
fn Matching.adopt_pieces(edit self, likely: Map<Size, Role>) {
  @is_needed = needed_islands(@survey, @wiring, @owners, @roles)
  for junction in 0..@owners.size {
    if not @is_needed[@survey.island_of[junction]] { continue }
    if not @owners[junction].is_empty() or @junctions.is_loose_end(junction) { continue }
    homes = @junctions.attachments[junction].filter_map(attachment => @vote(attachment, likely))
    winner = homes.max_by(home => homes.count(other => other == home)) else continue
    @owners[junction].push(winner)
  }
}

// A further circuit only counts in the same yard. Elsewhere, it may lead to another substation.
fn Matching.vote(self, attachment: Attachment, likely: Map<Size, Role>) -> Size? {
  role = try (@roles[attachment.device] else likely.get(attachment.device))
  home = @home(role, attachment.end)
  main = try @pairing.main[home]
  if @pairing.corrections.get(attachment.point) is some(correction) { return correction.planned }
  is_same_site = @survey.sites.of_terminal[attachment.point] == @site_of(home)
  is_near = if role.is_required {
    is_same_site
  } else {
    @junctions.is_same_yard(main, attachment.point)
  }

  if is_near { home } else { none }
}
