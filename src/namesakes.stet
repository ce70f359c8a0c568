// Makes known matches of the things that are called the same in both descriptions.
import ./grid { Kilovolts, Kind, Known, Model }

// Whether `known` has each of the given matches, and just `count` others.
pub spec fn adds_to(given: Known, count: Int, known: Known) -> Bool {
  every terminal, junction in given.terminals { known.terminals.get(terminal) == junction }
    and every device, planned in given.devices { known.devices.get(device) == planned }
    and known.terminals.size + known.devices.size
      == given.terminals.size + given.devices.size + count
}

// Whether only namesakes are added, and nothing that has a namesake is left without a match.
pub spec fn adds_namesakes(given: Known, known: Known, switchyard: Model, plan: Model) -> Bool {
  every terminal, junction in known.terminals {
    given.terminals.has(terminal) or is_same_point(switchyard, terminal, plan, junction)
  }
    and every device, planned in known.devices {
      given.devices.has(device) or is_same_device(switchyard, device, plan, planned)
    }
    and every terminal in 0..switchyard.points.size {
      every junction in 0..plan.points.size {
        if is_same_point(switchyard, terminal, plan, junction) { known.terminals.has(terminal) }
      }
    }
    and every device in 0..switchyard.devices.size {
      every planned in 0..plan.devices.size {
        if is_same_device(switchyard, device, plan, planned) { known.devices.has(device) }
      }
    }
}

spec fn is_same_point(switchyard: Model, terminal: Size, plan: Model, junction: Size) -> Bool {
  switchyard.points.get(terminal) is some(ours)
    and plan.points.get(junction) is some(theirs)
    and ours.name == theirs.name
    and ours.voltage == theirs.voltage
}

spec fn is_same_device(switchyard: Model, device: Size, plan: Model, planned: Size) -> Bool {
  switchyard.devices.get(device) is some(ours)
    and plan.devices.get(planned) is some(theirs)
    and ours.kind == theirs.kind
    and ours.name == theirs.name
    and switchyard.voltages_of(device) == plan.voltages_of(planned)
}

// Adds them after the matches that were given, and returns how many it added. Things of different
// voltages are left unmatched, since they can never be paired.
pub fn add_matches(edit known: Known, switchyard: Model, plan: Model) -> Int {
  claim adds_to(old known, result, known)
  claim adds_namesakes(old known, known, switchyard, plan)

  // A point is just its name and its voltage.
  add_equals(edit known.terminals, switchyard.points, plan.points)
    + add_equals(edit known.devices, labels_of(switchyard), labels_of(plan))
}

// What a device has to share with its namesake.
type Label { kind: Kind, name: Text, voltages: List<Kilovolts> }

fn labels_of(model: Model) -> List<Label> {
  claim result.size == model.devices.size
  claim every number, device in model.devices {
    result[number].kind == device.kind
      and result[number].name == device.name
      and result[number].voltages == model.voltages_of(number)
  }

  List.filled_by(model.devices.size, number => {
    device = model.devices[number]
    Label { kind: device.kind, name: device.name, voltages: model.voltages_of(number) }
  })
}

// Matches each actual thing that has no match yet to the planned one that's equal to it, if any is.
fn add_equals<T: Key + Copy>(edit matches: Map<Size, Size>, actual: [T], planned: [T]) -> Int {
  claim every number, equal in old matches { matches.get(number) == equal }
  claim matches.size == (old matches).size + result
  claim every number, equal in matches {
    (old matches).has(number)
      or (number < actual.size and equal < planned.size and actual[number] == planned[equal])
  }

  claim every number, ours in actual {
    every theirs in planned { ours != theirs or matches.has(number) }
  }

  var numbers = Map<T, Size>()
  for number, thing in planned {
    invariant every key, at in numbers { at < planned.size and planned[at] == key }
    invariant every earlier in planned[..number] { numbers.has(earlier) }

    numbers[thing] = number
  }

  given_count = matches.size
  for number, thing in actual {
    invariant every at in 0..number { matches.has(at) or not numbers.has(actual[at]) }

    if matches.has(number) { continue }
    if numbers.get(thing) is some(equal) { matches[number] = equal }
  }

  matches.size - given_count
}
