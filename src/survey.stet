// What's known of the two descriptions, for one setting of the switches, before junctions are
// paired.
import ./connections { Connections }
import ./grid { Inputs, Model }
import ./groups { Link }
import ./junctions { Attachment, Junctions }
import ./sites { Sites }

pub data Survey {
  inputs: read Inputs,
  positions: List<Link>,
  junctions: Junctions,
  sites: Sites,
  connections: Connections,
  planned_in_site: List<List<Size>>,

  // For each planned junction.
  planned_attachments: List<List<Attachment>>,
  known_terminals: List<List<Size>>,

  // The planned devices that known matches name.
  named: Set<Size>,
}

pub fn Survey.new(inputs: Inputs, take positions: List<Link>) -> Survey {
  merged = Junctions.new(inputs.switchyard.model, positions)
  located = sites.locate(inputs, merged)
  var planned_in_site = List.filled(located.count, List<Size>())
  for planned, site in located.of_planned { planned_in_site[site].push(planned) }

  var known_terminals = List.filled(inputs.plan.points.size, List<Size>())
  for terminal, planned in inputs.known.terminals { known_terminals[planned].push(terminal) }

  planned_attachments = junctions.attachments_by(inputs.plan, planned => planned)
  named = Set.of(inputs.known.devices.values())
  grouped = Connections.new(inputs.plan, named)
  Survey {
    inputs,
    positions,
    junctions: merged,
    sites: located,
    connections: grouped,
    planned_in_site,
    planned_attachments,
    known_terminals,
    named,
  }
}

pub fn Survey.actual(self) -> read Model { @inputs.switchyard.model }

pub fn Survey.plan(self) -> read Model { @inputs.plan }
