// How far a device is from making a planned connection. The nearest ones get the roles.
part of matching

// Where a terminal is, seen from the planned junction that it should be at. Each distance is over
// twice the one before, so a branch is judged by its worse end.
table Whereabouts | distance: Int {
  main_junction   | 0
  behind_switch   | 1
  piece           | 3
  loose_end       | 7
  other_bus       | 15
  dead_area       | 40
  other_yard      | 100
  other_site      | 250
  other_voltage   | 1000
}

fn Matching.site_of(self, planned: Size) -> Size {
  main = @pairing.main[planned] else return @survey.sites.of_planned[planned]
  @survey.sites.of_terminal[main]
}

fn Matching.whereabouts(self, terminal: Size, home: Size) -> Whereabouts {
  junction = @junctions.of_terminal[terminal]
  correction = @pairing.corrections.get(terminal)
  if correction is not some(each) or each.planned == home {
    if @pairing.main[home] == junction { return :main_junction }
    if correction is not none { return :behind_switch }
    if @owners[junction].has(home) { return :piece }
  }

  if @survey.actual().points[terminal].voltage != @survey.plan().points[home].voltage {
    return :other_voltage
  }

  if @survey.sites.of_terminal[terminal] != @site_of(home) { return :other_site }
  if @pairing.main[home] is not some(main) or not @junctions.is_same_yard(main, terminal) {
    return :other_yard
  }

  if correction is not none or not @owners[junction].is_empty() { return :other_bus }
  if @junctions.is_loose_end(junction) { return :loose_end }
  is_needed = @needed_before_round[@survey.island_of[junction]]
  if is_needed or @junctions.is_open_bay(junction) { :piece } else { :dead_area }
}

pub data Candidacy { device: Size, role: Role, distance: Int }

// How far a device is from making a connection, whichever way round is nearer.
pub fn Matching.candidacy(self, device: Size, connection: Size) -> Candidacy {
  claim result.device == device and result.role.connection == connection

  ends = @wiring.ends[device]
  homes = @survey.connections.all[connection].ends
  var forward = 0, backward = 0
  for end, terminal in ends {
    forward += @whereabouts(terminal, homes[end]).distance
    backward += @whereabouts(terminal, homes[ends.size - 1 - end]).distance
  }

  role = Role { connection, is_reversed: backward < forward, is_required: true }
  gap = if @wiring.open_lines.has(device) { Whereabouts.loose_end.distance } else { 0 }
  Candidacy { device, role, distance: min(forward, backward) + gap }
}
