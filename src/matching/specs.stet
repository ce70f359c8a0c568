// The terms in which claims speak of a matching.
part of matching

// How many devices that no match names have a part in a connection.
pub spec fn appointed(roles: [Role?], known: Map<Size, Size>, connection: Int) -> Int {
  range_list(0, roles.size).count(device => {
    not known.has(device) and roles[device] is some(role) and role.connection == connection
  })
}

// Whether this terminal is in a junction that's paired with this planned one.
pub spec fn Matching.is_at(self, terminal: Int, planned: Int) -> Bool {
  @junctions.of_terminal.get(terminal) is some(junction)
    and @owners.get(junction) is some(owners)
    and any owner in owners { owner == planned }
}

// Whether a device of the switchyard is of this kind, and runs unbroken between these planned
// junctions in either order.
pub spec fn Matching.makes(self, number: Int, kind: Kind, homes: [Size]) -> Bool {
  device = @survey.actual().devices.get(number) else return false
  ends = @wiring.ends.get(number) else return false
  a = ends.first() else return false
  b = ends[ends.size - 1]
  first = homes.first() else return false
  last = homes[homes.size - 1]
  device.kind == kind
    and not @wiring.open_lines.has(number)
    and ((@is_at(a, first) and @is_at(b, last)) or (@is_at(a, last) and @is_at(b, first)))
}

// Whether a device of the switchyard runs alongside some planned branch, or is beside planned
// equipment of a kind that's lumped.
pub spec fn Matching.is_parallel(self, device: Int) -> Bool {
  any planned in @survey.plan().devices {
    (planned.ends.size == 2 or @survey.inputs.allowances.lumped.has(planned.kind))
      and @makes(device, planned.kind, planned.ends)
  }
}

// Whether a device of the switchyard has an end at some paired junction.
pub spec fn Matching.is_on_plan(self, device: Int) -> Bool {
  @wiring.ends.get(device) is some(ends) and any end in ends {
    @junctions.of_terminal.get(end) is some(junction)
      and @owners.get(junction) is some(owners)
      and owners.size > 0
  }
}

// Whether a device is open between two segments, or both its ends are in one junction, or one is at
// an unpaired junction with an open switch. The code also asks that nothing passes through that
// junction, which isn't claimed.
pub spec fn Matching.may_be_out_of_service(self, device: Int) -> Bool {
  ends = @wiring.ends.get(device) else return false
  @wiring.open_lines.has(device)
    or (ends is [a, b] and @junctions.of_terminal.get(a) == @junctions.of_terminal.get(b))
    or any end in ends {
      @junctions.of_terminal.get(end) is some(junction)
        and @owners.get(junction) is some(owners)
        and owners.size == 0
        and @junctions.has_open_switch.get(junction) == true
    }
}

// Junctions at different voltages are never paired.
pub spec fn Matching.pairs_equal_voltages(self) -> Bool {
  every terminal, actual in @survey.actual().points {
    every planned, point in @survey.plan().points {
      if @is_at(terminal, planned) { actual.voltage == point.voltage }
    }
  }
}
