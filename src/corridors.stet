// Finds the switchyard's devices that could make each planned connection, once junctions are
// paired.
import ./connections { Place, place_of }
import ./grid { Kind }
import ./survey { Survey }
import ./wiring { Wiring }

// The connections of one kind between the same sites, and the switchyard's devices there that no
// known match names.
pub data Corridor { kind: Kind, connections: List<Size> = [], devices: List<Size> = [] }

pub spec fn Corridor.is_of_one_kind(self, survey: Survey) -> Bool {
  every number in @connections { survey.connections.all.get(number)?.kind == @kind }
    and every number in @devices { survey.actual().devices.get(number)?.kind == @kind }
}

pub spec fn Corridor.has_no_known_device(self, wiring: Wiring) -> Bool {
  every number in @devices { not wiring.known.has(number) }
}

// A planned junction is in the site of its main junction. So a connection is only in a corridor if
// all its ends are paired.
pub fn find(survey: Survey, wiring: Wiring, main: [Size?]) -> List<Corridor> {
  claim every corridor in result { corridor.is_of_one_kind(survey) }
  claim every corridor in result { corridor.has_no_known_device(wiring) }

  site_of = survey.sites.of_terminal
  var by_place = Map<Place, Corridor>()
  for number, connection in survey.connections.all {
    invariant every place, each in by_place {
      each.kind == place.kind and each.is_of_one_kind(survey) and each.has_no_known_device(wiring)
    }

    first = main[connection.ends[0]] else continue
    last = main[connection.ends[connection.ends.size - 1]] else continue
    place = Place.new(connection.kind, site_of[first], site_of[last])
    by_place.get_or_insert(place, Corridor { kind: place.kind }).connections.push(number)
  }

  for number, device in survey.actual().devices {
    invariant every place, each in by_place {
      each.kind == place.kind and each.is_of_one_kind(survey) and each.has_no_known_device(wiring)
    }

    if wiring.known.has(number) or wiring.ends[number].is_empty() { continue }
    place = place_of(device.kind, wiring.ends[number], end => site_of[end])
    if edit by_place.get(place) is some(corridor) { corridor.devices.push(number) }
  }

  by_place.values()
}
