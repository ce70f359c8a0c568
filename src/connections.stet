// Groups the planned devices that could stand for one another.
import ./grid { Device, Kind, Model }

// All the planned devices of one kind between the same junctions, or at the same junction. Unless
// a known match names one, there's no telling them apart, so they're compared as a group.
pub data Connection {
  kind: Kind,
  ends: List<Size>,
  devices: List<Size> = [],
  unnamed_count: Size = 0,
} where ends.size == kind.end_count

// A device's kind, and where its ends are, whichever way round they were written.
pub data Place { kind: Kind, low: Size, high: Size }

// Equipment has one end, which is both its first and its last.
pub fn Place.new(kind: Kind, first: Size, last: Size) -> Place {
  Place { kind, low: min(first, last), high: max(first, last) }
}

pub fn place_of(kind: Kind, ends: [Size], area_of: fn(Size) -> Size) -> Place {
  Place.new(kind, area_of(ends[0]), area_of(ends[ends.size - 1]))
}

pub data Connections {
  all: List<Connection>,
  of_planned: List<Size>,  // For each planned device.
  at: Map<Place, Size>,
}

// Whether a planned device is of this kind, and has these ends in either order.
pub spec fn is_like(device: Device, kind: Kind, first: Int, last: Int) -> Bool {
  (a, b) = (device.ends[0], device.ends[device.ends.size - 1])
  device.kind == kind and ((a == first and b == last) or (a == last and b == first))
}

pub spec fn Connection.includes(self, device: Device) -> Bool {
  is_like(device, @kind, @ends[0], @ends[@ends.size - 1])
}

// How many of the first `count` planned devices are in a connection, and in no known match.
pub spec fn unnamed_in(connection: Connection, plan: Model, named: Set<Size>, count: Int) -> Int {
  range_list(0, min(count, plan.devices.size))
    .count(number => connection.includes(plan.devices[number]) and not named.has(number))
}

pub spec fn Connections.describes(self, plan: Model, named: Set<Size>) -> Bool {
  @of_planned.size == plan.devices.size
    and every number, device in plan.devices {
      @of_planned[number] < @all.size
        and @all[@of_planned[number]].includes(device)
        and @at.has(place_of(device.kind, device.ends, end => end))
    }
    and every connection in @all {
      connection.unnamed_count == unnamed_in(connection, plan, named, plan.devices.size)
    }
    and every place, number in @at {
      number < @all.size and place == place_of(@all[number].kind, @all[number].ends, end => end)
    }
}

pub fn Connections.new(plan: Model, named: Set<Size>) -> Connections {
  claim result.describes(plan, named)

  var all = List<Connection>(), of_planned = List<Size>(), at = Map<Place, Size>()
  for number, device in plan.devices {
    invariant of_planned.size == number
    invariant every i in 0..number {
      of_planned[i] < all.size
        and all[of_planned[i]].includes(plan.devices[i])
        and at.has(place_of(plan.devices[i].kind, plan.devices[i].ends, end => end))
    }

    invariant every place, i in at {
      i < all.size and place == place_of(all[i].kind, all[i].ends, end => end)
    }

    invariant every i, each in all { at.get(place_of(each.kind, each.ends, end => end)) == i }
    invariant every each in all { each.unnamed_count == unnamed_in(each, plan, named, number) }

    connection = at.get_or_insert(place_of(device.kind, device.ends, end => end), all.size)
    if connection == all.size {
      all.push(Connection { kind: device.kind, ends: device.ends })
    }

    of_planned.push(connection)
    all[connection].devices.push(number)
    if not named.has(number) { all[connection].unnamed_count += 1 }
  }

  Connections { all, of_planned, at }
}
