// All that can be worked out before the switches' positions are looked at.
import ./connections { Connections }
import ./grid { Inputs, Model }
import ./junctions { Attachment }
import ./sites { Sites }

pub data Survey {
  inputs: Inputs,
  sites: Sites,
  connections: Connections,
  planned_in_site: List<List<Size>>,

  // For each planned junction.
  planned_attachments: List<List<Attachment>>,
  known_terminals: List<List<Size>>,

  // The planned devices that known matches name.
  named: Set<Size>,
}

pub fn Survey.new(take inputs: Inputs) -> Survey {
  located = sites.locate(inputs)
  var planned_in_site = List.filled(located.count, List<Size>())
  for planned, site in located.of_planned { planned_in_site[site].push(planned) }

  var known_terminals = List.filled(inputs.plan.points.size, List<Size>())
  for terminal, planned in inputs.known.terminals { known_terminals[planned].push(terminal) }

  planned_attachments = junctions.attachments_by(inputs.plan, planned => planned)
  named = Set.of(inputs.known.devices.values())
  grouped = Connections.new(inputs, located, named)
  Survey {
    inputs,
    sites: located,
    connections: grouped,
    planned_in_site,
    planned_attachments,
    known_terminals,
    named,
  }
}

pub fn Survey.actual(self) -> read Model { @inputs.switchyard.model }

pub fn Survey.plan(self) -> read Model { @inputs.plan }

pub fn Survey.is_same_yard(self, a: Size, b: Size) -> Bool {
  @sites.yard_of[a] == @sites.yard_of[b]
}
