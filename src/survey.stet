// What's known of the two descriptions, for one setting of the switches, before junctions are
// paired.
import ./connections { Connections }
import ./grid { Inputs, Kind, Model }
import ./groups { Link }
import ./islands { are_islands }
import ./junctions { Attachment, Junctions }
import ./sites { Sites }
import ./switching { applied }

pub type Survey {
  pub readonly inputs: read Inputs,
  pub readonly positions: List<Link>,
  pub readonly junctions: Junctions,
  pub readonly sites: Sites,
  pub readonly connections: Connections,
  pub readonly planned_in_site: List<List<Size>>,
  pub readonly yard_switches: List<List<Size>>,

  // For each terminal. A network is the islands that switches could tie together.
  pub readonly island_of: List<Size>,
  pub readonly network_of: List<Size>,

  // For each planned junction.
  pub readonly planned_attachments: List<List<Attachment>>,
  pub readonly known_terminals: List<List<Size>>,

  // The planned devices that known matches name.
  pub readonly named: Set<Size>,
}
  claim @junctions.of_terminal.size == @inputs.switchyard.model.points.size

  claim are_islands(@island_of, @positions, @inputs.switchyard.model)

  claim @connections.describes(@inputs.plan, @named)
  claim every number in 0..@inputs.plan.devices.size {
    @named.has(number) == any _, planned in @inputs.known.devices { planned == number }
  }

  // Two terminals share a junction exactly when closed switches connect them.
  claim every a, ours in @junctions.of_terminal {
    every b, theirs in @junctions.of_terminal {
      (ours == theirs) == groups.is_connected(@positions, a, b)
    }
  }

pub fn Survey.new(inputs: Inputs, take positions: List<Link>) -> Survey {
  claim identical(result.inputs, inputs) and result.positions == old positions

  merged = Junctions.new(inputs.switchyard.model, positions, inputs.allowances.has_segments)
  located = sites.locate(inputs, merged)
  var planned_in_site = List.filled(located.count, List<Size>())
  for planned, site in located.of_planned { planned_in_site[site].push(planned) }

  var yard_switches = List.filled(merged.yard_of.size, List<Size>())
  for switch, link in positions { yard_switches[merged.yard_of[link.from]].push(switch) }

  var known_terminals = List.filled(inputs.plan.points.size, List<Size>())
  for terminal, planned in inputs.known.terminals { known_terminals[planned].push(terminal) }

  planned_attachments = junctions.attachments_by(inputs.plan, planned => planned)
  named = Set.of(inputs.known.devices.values())
  grouped = Connections.new(inputs.plan, named)
  island_of = islands.islands_of(positions, inputs.switchyard.model)
  network_of = islands.networks_of(positions, island_of)
  Survey {
    inputs,
    positions,
    junctions: merged,
    sites: located,
    connections: grouped,
    planned_in_site,
    yard_switches,
    island_of,
    network_of,
    planned_attachments,
    known_terminals,
    named,
  }
}

// The same inputs, with some switches flipped.
pub fn Survey.changed(self, change: [Size]) -> Survey {
  claim identical(result.inputs, @inputs)
  claim result.positions == applied(@positions, change)

  Survey.new(@inputs, applied(@positions, change))
}

// The junctions that switches could join to a terminal, in ascending order.
pub fn Survey.junctions_in_yard(self, terminal: Size) -> List<Size> {
  var found = Set.of([@junctions.of_terminal[terminal]])
  for switch in @yard_switches[@junctions.yard_of[terminal]] {
    link = @positions[switch]
    for end in [link.from, link.to] { found.add(@junctions.of_terminal[end]) }
  }

  found.keys().sorted()
}

// Of the junctions that `is_kept` allows, the ones that are one open switch away from each. A
// junction is listed again for each further switch to it.
pub fn Survey.one_switch_apart(self, is_kept: fn(Size) -> Bool) -> Map<Size, List<Size>> {
  var beside = Map<Size, List<Size>>()
  for link in @positions {
    (a, b) = (@junctions.of_terminal[link.from], @junctions.of_terminal[link.to])
    if a == b or not is_kept(a) or not is_kept(b) { continue }
    beside.get_or_insert(a, []).push(b)
    beside.get_or_insert(b, []).push(a)
  }

  beside
}

pub fn Survey.actual(self) -> read Model { @inputs.switchyard.model }

pub fn Survey.is_lumped(self, kind: Kind) -> Bool { @inputs.allowances.lumped.has(kind) }

pub fn Survey.plan(self) -> read Model { @inputs.plan }
