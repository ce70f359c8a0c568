// Gives each device its role. Where a device belongs also says whose piece its junction is.
part of matching

// Branches go first, since their far ends say whose piece a junction is, and equipment can't.
type Round = branches | equipment

fn round_of(kind: Kind) -> Round {
  if kind.end_count == 2 { :branches } else { :equipment }
}

// Finds a device for each planned one, as far as there are any.
fn Matching.give_roles(edit self, found: [Corridor]) {
  proved require every corridor in found {
    corridor.is_of_one_kind(@survey) and corridor.has_no_known_device(@wiring)
  }

  @orient_known_devices()
  var likely = Map<Size, Role>()
  for round in Round.all {
    for corridor in found {
      if round_of(corridor.kind) == round { @fill(corridor) }
    }

    if round is :branches { likely = @likely_circuits(found) }
    @needed_before_round = needed_islands(@survey, @wiring, @owners, @roles)
    @adopt_pieces(likely)
  }

  // Only now is it known whose piece each junction is, and so which devices are in place.
  @orient_known_devices()
  for corridor in found { @replace_displaced(corridor) }
}

fn known_roles(survey: Survey, wiring: Wiring) -> List<Role?> {
  proved require wiring.describes(survey)
  claim result.size == survey.actual().devices.size
  claim every device, found in result {
    match wiring.known.get(device) {
      some(planned) =>
        found is some(role) and role.connection == survey.connections.of_planned[planned]
      none => found is none
    }
  }

  var roles = List<Role?>.filled(survey.actual().devices.size, none)
  for device, planned in wiring.known {
    connection = survey.connections.of_planned[planned]
    roles[device] = Role { connection, is_reversed: false, is_required: true }
  }

  roles
}

fn Matching.orient_known_devices(edit self) {
  for device, planned in @wiring.known {
    @roles[device] = @candidacy(device, @survey.connections.of_planned[planned]).role
  }
}

// Gives each connection the nearest devices, until it has as many as the plan does.
fn Matching.fill(edit self, corridor: Corridor) {
  proved require corridor.is_of_one_kind(@survey)

  var displaced = List<Candidacy>()
  for connection in corridor.connections {
    invariant every each in displaced { each.is_same_kind(@survey) }

    for device in corridor.devices {
      if @unfilled[connection] == 0 { break }
      if @roles[device] is not none { continue }
      candidacy = @candidacy(device, connection)
      if candidacy.distance == 0 { @appoint(candidacy) } else { displaced.push(candidacy) }
    }
  }

  displaced.retain(candidacy => @is_open(candidacy))
  displaced.sort_by(candidacy => candidacy.distance)
  for candidacy in displaced {
    if @is_open(candidacy) { @appoint(candidacy) }
  }
}

fn Matching.is_open(self, candidacy: Candidacy) -> Bool {
  @roles[candidacy.device] is none and @unfilled[candidacy.role.connection] > 0
}

spec fn Candidacy.is_same_kind(self, survey: Survey) -> Bool {
  survey.actual().devices.get(@device) is some(device)
    and survey.connections.all.get(@role.connection)?.kind == device.kind
}

fn Matching.appoint(edit self, candidacy: Candidacy) {
  proved require candidacy.is_same_kind(@survey) and @roles[candidacy.device] is none

  @roles[candidacy.device] = candidacy.role
  @unfilled[candidacy.role.connection] -= 1
}

fn Matching.dismiss(edit self, device: Size) {
  proved require not @wiring.known.has(device)

  role = @roles[device] else return
  @roles[device] = none
  @unfilled[role.connection] += 1
}

fn Matching.is_displaced(self, device: Size) -> Bool {
  @roles[device] is some(role) and not @is_in_place(device, role)
}

// Returns whether a connection lacks a device, once one that's displaced has gone if need be.
fn Matching.make_room(edit self, connection: Size, devices: [Size]) -> Bool {
  proved require every device in devices { not @wiring.known.has(device) }

  if @unfilled[connection] > 0 { return true }
  other =
    devices.first_where(each => @roles[each]?.connection == connection and @is_displaced(each))
  @dismiss(other else return false)
  true
}

fn Matching.reappoint(edit self, candidacy: Candidacy) {
  proved require candidacy.is_same_kind(@survey)
  proved require not @wiring.known.has(candidacy.device)

  @dismiss(candidacy.device)
  @appoint(candidacy)
}

// Gives a connection each device that's in place for it, if it has one that isn't, or has too few.
fn Matching.replace_displaced(edit self, corridor: Corridor) {
  proved require corridor.is_of_one_kind(@survey) and corridor.has_no_known_device(@wiring)

  displaced = corridor.devices.filter(device => @is_displaced(device))
  if displaced.is_empty() { return }
  for device in corridor.devices {
    for connection in corridor.connections {
      if @roles[device] is not none and not @is_displaced(device) { break }
      candidacy = @candidacy(device, connection)
      if @is_in_place(device, candidacy.role) and @make_room(connection, displaced) {
        @reappoint(candidacy)
      }
    }
  }

  @fill(corridor)
}

// For each branch that's left over, the planned one that it's nearest to being a further circuit
// of. One that's just as near to two says nothing about the junctions at its ends.
fn Matching.likely_circuits(self, found: [Corridor]) -> Map<Size, Role> {
  var likely = Map<Size, Role>()
  for corridor in found {
    for device in corridor.devices {
      if @roles[device] is not none or @wiring.ends[device].size == 1 { continue }
      candidacies = corridor.connections.map(connection => @candidacy(device, connection))
      nearest = candidacies.min_by(candidacy => candidacy.distance) else continue
      if candidacies.count(other => other.distance == nearest.distance) == 1 {
        likely[device] = Role { ..nearest.role, is_required: false }
      }
    }
  }

  likely
}

// Makes each device that's left over a further one of any planned one that it's parallel to.
fn Matching.add_circuits(edit self) {
  claim every device, role in @roles { role is not none or not @is_parallel(device) }

  for device in 0..@roles.size {
    if @roles[device] is none { @roles[device] = @parallel_role(device) }
  }
}

fn Matching.parallel_role(self, number: Size) -> Role? {
  claim if result is none { not @is_parallel(number) }

  device = @survey.actual().devices[number]
  if not @survey.inputs.allowances.allows_further(device.kind) { return none }
  if @wiring.open_lines.has(number) { return none }
  if @wiring.ends[number] is [terminal] { return @lumped_role(device.kind, terminal) }
  [first, last] = @wiring.ends[number] else return none
  for from in @owners_at(first) {
    for to in @owners_at(last) {
      connection = @survey.connections.at.get(Place.new(device.kind, from, to)) else continue
      is_reversed = @survey.connections.all[connection].ends[0] != from
      return Role { connection, is_reversed, is_required: false }
    }
  }

  none
}

// At a merged junction, a feeder goes with the planned one on its own side, if that's known.
fn Matching.lumped_role(self, kind: Kind, terminal: Size) -> Role? {
  homes =
    @owners_at(terminal).filter(home => @survey.connections.at.has(Place.new(kind, home, home)))
  home = try homes.min_by(each => @whereabouts(terminal, each).distance)
  connection = @survey.connections.at[Place.new(kind, home, home)]
  Role { connection, is_reversed: false, is_required: false }
}

// Makes each unpaired junction a piece of the planned junction that most of its devices belong at.
// A further circuit is no reason to, in an island where the plan needs nothing.
fn Matching.adopt_pieces(edit self, likely: Map<Size, Role>) {
  for junction in 0..@owners.size {
    if not @needed_before_round[@survey.island_of[junction]] { continue }
    if not @owners[junction].is_empty() or @junctions.is_loose_end(junction) { continue }
    homes = @junctions.attachments[junction].filter_map(attachment => @vote(attachment, likely))
    winner = homes.max_by(home => homes.count(other => other == home)) else continue
    @owners[junction].push(winner)
  }
}

// A further circuit only counts in the same yard. Elsewhere, it may lead to another substation.
fn Matching.vote(self, attachment: Attachment, likely: Map<Size, Role>) -> Size? {
  role = try (@roles[attachment.device] else likely.get(attachment.device))
  home = @home(role, attachment.end)
  main = try @pairing.main[home]
  if @pairing.corrections.get(attachment.point) is some(correction) { return correction.planned }
  is_same_site = @survey.sites.of_terminal[attachment.point] == @site_of(home)
  is_near = if role.is_required {
    is_same_site
  } else {
    @junctions.is_same_yard(main, attachment.point)
  }

  if is_near { home } else { none }
}
