// Matches the switchyard with the plan, for one setting of the switches: which planned junctions
// each junction is part of, and which planned connection each device makes.
import ./connections { Place }
import ./corridors { Corridor }
import ./dead_areas { needed_islands }
import ./grid { Kind }
import ./joints
import ./junctions { Attachment, Junctions }
import ./pairing { Pairing }
import ./survey { Survey }
import ./wiring { Wiring }

part matching/distances, matching/roles, matching/specs

// A device's part in the plan. One that isn't required is a further circuit of a planned branch, or
// further equipment of a kind that's lumped.
pub data Role { connection: Size, is_reversed: Bool, is_required: Bool }

pub type Matching {
  pub readonly survey: read Survey,
  pub readonly wiring: Wiring,
  pub readonly junctions: Junctions,
  pub readonly pairing: Pairing,
  pub readonly corridors: List<Corridor>,
  pub readonly owners: List<List<Size>>,  // For each junction, the planned ones it's paired with.
  pub readonly roles: List<Role?>,        // For each device.
  pub readonly unfilled: List<Size>,      // For each connection, how many devices it still lacks.

  // For each island, whether the plan needed it when the last round of roles ended. It's held still
  // during a round, so that no distance depends on the order of the corridors.
  needed_before_round: List<Bool>,
}
  claim @junctions.of_terminal == @survey.junctions.of_terminal
  claim @junctions.has_open_switch == @survey.junctions.has_open_switch
  claim @wiring.describes(@survey)
  claim @owners.size == @junctions.of_terminal.size
  claim @roles.size == @survey.actual().devices.size
  claim @unfilled.size == @survey.connections.all.size
  claim every planned, main in @pairing.main {
    if main is some(junction) { junction < @owners.size and @owners[junction].has(planned) }
  }

  // Every known match is followed.
  claim every terminal, planned in @survey.inputs.known.terminals { @is_at(terminal, planned) }
  claim every device, planned in @wiring.known {
    @roles[device] is some(role) and role.connection == @survey.connections.of_planned[planned]
  }

  // A device only stands for one of its own kind.
  claim every device, found in @roles {
    if found is some(role) {
      role.connection < @unfilled.size
        and @survey.connections.all[role.connection].kind == @survey.actual().devices[device].kind
    }
  }

  // Each planned device that no match names has a device of its own, or is counted as lacking.
  claim every number, connection in @survey.connections.all {
    @unfilled[number] + appointed(@roles, @wiring.known, number) >= connection.unnamed_count
  }

pub fn Matching.new(survey: Survey, take paired: Pairing) -> Matching {
  claim identical(result.survey, survey)
  claim result.pairs_equal_voltages()
  claim every device, role in result.roles { role is not none or not result.is_parallel(device) }

  wiring = Wiring.new(survey, joints.find_lines(survey, paired))
  found = corridors.find(survey, wiring, paired.main)
  owners = first_owners(survey, paired.main)
  roles = known_roles(survey, wiring)
  var matching = Matching {
    survey,
    junctions: wiring.junctions(survey),
    needed_before_round: needed_islands(survey, wiring, owners, roles),
    owners,
    pairing: paired,
    corridors: [],
    roles,
    wiring,
    unfilled: survey.connections.all.map(connection => connection.unnamed_count),
  }

  matching.give_roles(found)
  matching.corridors = found
  matching.add_circuits()
  if not matching.has_matching_voltages() { panic("a site has only one voltage") }
  matching
}

fn Matching.has_matching_voltages(self) -> Bool {
  claim if result { @pairs_equal_voltages() }

  for terminal, point in @survey.actual().points {
    for planned in @owners[@junctions.of_terminal[terminal]] {
      if @survey.plan().points[planned].voltage != point.voltage { return false }
    }
  }

  true
}

// The planned junction that this end of a device belongs at.
pub fn Matching.home(self, role: Role, end: Size) -> Size {
  @survey.connections.all[role.connection].ends[if role.is_reversed { 1 - end } else { end }]
}

pub fn Matching.required_home(self, attachment: Attachment) -> Size? {
  role = try @roles[attachment.device]
  if role.is_required { @home(role, attachment.end) } else { none }
}

pub fn Matching.owners_at(self, terminal: Size) -> [Size] {
  @owners[@junctions.of_terminal[terminal]]
}

pub fn Matching.gaps(self, device: Size) -> List<(Size, Size)> { @wiring.gaps(@junctions, device) }

pub fn Matching.is_in_place(self, device: Size, role: Role) -> Bool {
  claim if result and @roles[device] == role {
    connection = @survey.connections.all[role.connection]
    @makes(device, connection.kind, connection.ends)
  }

  ends = @wiring.ends[device]
  if ends.is_empty() or @wiring.open_lines.has(device) { return false }
  last = ends.size - 1
  @is_home(ends[0], @home(role, 0)) and @is_home(ends[last], @home(role, last))
}

fn Matching.is_home(self, terminal: Size, planned: Size) -> Bool {
  claim if result { @is_at(terminal, planned) }

  @owners_at(terminal).has(planned)
}

// For each connection, the devices that are in place for it, in the switchyard's order.
pub fn Matching.in_place(self) -> List<List<Size>> {
  claim result.size == @survey.connections.all.size

  // Rule 9: each is where the plan says, and is listed once, under its own connection.
  claim every number, devices in result {
    connection = @survey.connections.all[number]
    every at, device in devices {
      @makes(device, connection.kind, connection.ends)
        and @roles.get(device) is some(some(role))
        and role.connection == number
        and (at == 0 or devices[at - 1] < device)
    }
  }

  var lists = List.filled(@survey.connections.all.size, List<Size>())
  for device, part in @roles {
    if part is some(role) and @is_in_place(device, role) { lists[role.connection].push(device) }
  }

  lists
}

// A junction is paired with the planned ones that it's the main one of, or has a known terminal of.
fn first_owners(survey: Survey, main: [Size?]) -> List<List<Size>> {
  claim result.size == survey.junctions.of_terminal.size
  claim every planned, found in main {
    if found is some(junction) { junction < result.size and result[junction].has(planned) }
  }

  claim every terminal, planned in survey.inputs.known.terminals {
    survey.junctions.of_terminal.get(terminal) is some(junction)
      and junction < result.size
      and result[junction].has(planned)
  }

  var owners = List.filled(survey.junctions.of_terminal.size, List<Size>())
  for planned, found in main {
    if found is some(junction) { owners[junction].push(planned) }
  }

  for terminal, planned in survey.inputs.known.terminals {
    owners[survey.junctions.of_terminal[terminal]].push_unique(planned)
  }

  owners
}
