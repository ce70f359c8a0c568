// Groups the planned devices that could stand for one another.
import ./grid { Kind, Model }

// All the planned devices of one kind between the same junctions, or at the same junction. Unless
// a known match names one, there's no telling them apart, so they're compared as a group.
pub data Connection {
  kind: Kind,
  ends: List<Size>,
  devices: List<Size> = [],
  unnamed_count: Size = 0,
}

// A device's kind, and where its ends are, whichever way round they were written.
pub data Place { kind: Kind, low: Size, high: Size }

// Equipment has one end, which is both its first and its last.
pub fn Place.new(kind: Kind, first: Size, last: Size) -> Place {
  Place { kind, low: min(first, last), high: max(first, last) }
}

pub fn place_of(kind: Kind, ends: [Size], area_of: fn(Size) -> Size) -> Place {
  Place.new(kind, area_of(ends[0]), area_of(ends[ends.size - 1]))
}

pub data Connections {
  all: List<Connection>,
  of_planned: List<Size>,  // For each planned device.
  at: Map<Place, Size>,
}

pub fn Connections.new(plan: Model, named: Set<Size>) -> Connections {
  var all = List<Connection>(), of_planned = List<Size>(), at = Map<Place, Size>()
  for number, device in plan.devices {
    connection = at.get_or_insert(place_of(device.kind, device.ends, end => end), all.size)
    if connection == all.size {
      all.push(Connection { kind: device.kind, ends: device.ends })
    }

    of_planned.push(connection)
    all[connection].devices.push(number)
    if not named.has(number) { all[connection].unnamed_count += 1 }
  }

  Connections { all, of_planned, at }
}
