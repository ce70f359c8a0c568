// What a comparison guarantees, in the terms of the rules in NOTES.md. Rules 1 and 2 are claims of
// Survey and Matching, and rule 3 is in removal.stet.
import ./connections { is_like }
import ./differences { Comparison }
import ./grid { Device }
import ./groups
import ./matching { Matching, appointed }

part proofs/rules

// Rule 4: a known terminal is paired as its match says. A known device is between the junctions of
// its match, or else the report has it as that one's missing connection.
pub spec fn follows_matches(comparison: Comparison) -> Bool {
  matching = comparison.matching
  inputs = matching.survey.inputs
  every terminal, planned in inputs.known.terminals { matching.is_at(terminal, planned) }
    and every segment, number in inputs.known.devices {
      planned = inputs.plan.devices[number]
      matching.wiring.first_of.get(segment) is some(device)
        and (matching.makes(device, planned.kind, planned.ends)
          or any difference in comparison.differences {
            difference is :disconnected(connection, devices)
              and devices.has(device)
              and matching.survey.connections.all.get(connection) is some(group)
              and group.includes(planned)
          })
    }
}

// Rule 5: a circuit that runs alongside a planned branch isn't reported as an extra connection.
// Nor is equipment of a lumped kind, where the plan has that kind.
pub spec fn allows_parallel_circuits(comparison: Comparison) -> Bool {
  every difference in comparison.differences {
    if difference is :unplanned(device, _) { not comparison.matching.is_parallel(device) }
  }
}

// Each planned junction is at most one junction of the switchyard, and no two are the same one.
pub spec fn pairs_one_to_one(matching: Matching) -> Bool {
  terminal_count = matching.survey.actual().points.size
  planned_count = matching.survey.plan().points.size
  every a in 0..terminal_count {
    every b in 0..terminal_count {
      every p in 0..planned_count {
        every q in 0..planned_count {
          if matching.is_at(a, p) and matching.is_at(b, q) {
            (p == q) == groups.is_connected(matching.survey.positions, a, b)
          }
        }
      }
    }
  }
}

// How many of the switchyard's devices that no match names could be this planned one.
pub spec fn supply(matching: Matching, planned: Device) -> Int {
  range_list(0, matching.survey.actual().devices.size).count(device => {
    not matching.wiring.known.has(device) and matching.makes(device, planned.kind, planned.ends)
  })
}

// How many of the plan's devices that no match names are like this one.
pub spec fn demand(matching: Matching, planned: Device) -> Int {
  devices = matching.survey.plan().devices
  range_list(0, devices.size).count(other => {
    is_like(devices[other], planned.kind, planned.ends[0], planned.ends[planned.ends.size - 1])
      and not matching.survey.named.has(other)
  })
}

// Rule 6: every planned device is in the switchyard, between the right junctions. One that a match
// names is that very device, and each of the others has a device of its own.
pub spec fn has_every_connection(matching: Matching) -> Bool {
  inputs = matching.survey.inputs
  pairs_one_to_one(matching)
    and every planned in inputs.plan.devices {
      any device in 0..inputs.switchyard.model.devices.size {
        matching.makes(device, planned.kind, planned.ends)
      }
    }
    and every segment, number in inputs.known.devices {
      matching.wiring.first_of.get(segment) is some(device)
        and matching.makes(
          device,
          inputs.plan.devices[number].kind,
          inputs.plan.devices[number].ends,
        )
    }
    and every planned in inputs.plan.devices {
      supply(matching, planned) >= demand(matching, planned)
    }
}

// Each device at a paired junction makes one of the plan's connections, or may be out of service.
pub spec fn has_nothing_extra(matching: Matching) -> Bool {
  every number in 0..matching.survey.actual().devices.size {
    not matching.is_on_plan(number)
      or matching.may_be_out_of_service(number)
      or any connection in matching.survey.connections.all {
        matching.makes(number, connection.kind, connection.ends)
      }
  }
}

pub proof fn hold_for(comparison: Comparison) {
  claim follows_matches(comparison)
  claim allows_parallel_circuits(comparison)
  claim if comparison.differences.is_empty() { has_every_connection(comparison.matching) }
  claim if comparison.differences.is_empty() { has_nothing_extra(comparison.matching) }

  if comparison.differences.is_empty() {
    prove every number, planned in comparison.matching.survey.plan().devices {
      supply(comparison.matching, planned) >= demand(comparison.matching, planned)
    } by {
      has_enough(comparison, number)
    }

    prove every number, planned in comparison.matching.survey.plan().devices {
      any device in 0..comparison.matching.survey.actual().devices.size {
        comparison.matching.makes(device, planned.kind, planned.ends)
      }
    } by {
      is_there(comparison, number)
    }
  }
}
