// Finds the switchyard's devices that could make each planned connection, once junctions are
// paired.
import ./connections { Place, place_of }
import ./survey { Survey }

// The connections of one kind between the same sites, and the switchyard's devices there that no
// known match names.
pub data Corridor { connections: List<Size> = [], devices: List<Size> = [] }

// A planned junction is in the site of its main junction. So a connection is only in a corridor if
// all its ends are paired.
pub fn find(survey: Survey, main: [Size?]) -> List<Corridor> {
  site_of = survey.sites.of_terminal
  var by_place = Map<Place, Corridor>()
  for number, connection in survey.connections.all {
    first = main[connection.ends[0]] else continue
    last = main[connection.ends[connection.ends.size - 1]] else continue
    place = Place.new(connection.kind, site_of[first], site_of[last])
    by_place.get_or_insert(place, Corridor {}).connections.push(number)
  }

  for number, device in survey.actual().devices {
    if survey.inputs.known.devices.has(number) { continue }
    place = place_of(device.kind, device.ends, end => site_of[end])
    if edit by_place.get(place) is some(corridor) { corridor.devices.push(number) }
  }

  by_place.values()
}
