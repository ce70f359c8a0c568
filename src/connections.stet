// Groups the devices that could stand for one another.
import ./grid { Device, Inputs, Kind }
import ./sites { Sites }

// All the planned devices of one kind between the same junctions, or at the same junction. Unless
// a known match names one, there's no telling them apart, so they're compared as a group.
pub data Connection {
  kind: Kind,
  ends: List<Size>,
  devices: List<Size> = [],
  unnamed_count: Size = 0,
}

// The connections of one kind between the same sites, and the switchyard's devices there that no
// known match names.
pub data Corridor { connections: List<Size> = [], devices: List<Size> = [] }

pub data Connections {
  all: List<Connection>,
  of_planned: List<Size>,  // For each planned device.
  corridors: List<Corridor>,
  corridor_of: List<Size>,  // For each connection.
}

// A device's kind, and where its ends are, whichever way round they were written.
type Place { kind: Kind, low: Size, high: Size }

fn place_of(device: Device, area_of: fn(Size) -> Size) -> Place {
  (a, b) = (area_of(device.ends[0]), area_of(device.ends[device.ends.size - 1]))
  Place { kind: device.kind, low: min(a, b), high: max(a, b) }
}

pub fn Connections.new(inputs: Inputs, sites: Sites, named: Set<Size>) -> Connections {
  var found = Connections { all: [], of_planned: [], corridors: [], corridor_of: [] }
  var connection_at = Map<Place, Size>(), corridor_at = Map<Place, Size>()
  for number, device in inputs.plan.devices {
    connection = connection_at.get_or_insert(place_of(device, end => end), found.all.size)
    if connection == found.all.size {
      found.all.push(Connection { kind: device.kind, ends: device.ends })
      place = place_of(device, end => sites.of_planned[end])
      corridor = corridor_at.get_or_insert(place, found.corridors.size)
      if corridor == found.corridors.size { found.corridors.push(Corridor {}) }
      found.corridors[corridor].connections.push(connection)
      found.corridor_of.push(corridor)
    }

    found.of_planned.push(connection)
    found.all[connection].devices.push(number)
    if not named.has(number) { found.all[connection].unnamed_count += 1 }
  }

  for number, device in inputs.switchyard.model.devices {
    corridor = corridor_at.get(place_of(device, end => sites.of_terminal[end])) else continue
    if not inputs.known.devices.has(number) { found.corridors[corridor].devices.push(number) }
  }

  found
}
