part of differences

// Each junction that's paired with a planned one is its main junction, or a piece of a split.
pub spec fn lists_splits(matching: Matching, found: [Difference]) -> Bool {
  every junction, owners in matching.owners {
    every planned in owners {
      (matching.pairing.main.get(planned) is some(main) and main == junction)
        or any difference in found {
          difference is :split(other, pieces) and other == planned and pieces.has(junction)
        }
    }
  }
}

pub spec fn lists_merges(matching: Matching, found: [Difference]) -> Bool {
  every owners in matching.owners {
    owners.size <= 1
      or any difference in found { difference is :merged(_, planned) and planned == owners }
  }
}

// Each device that has a part in a connection makes it, or is listed.
pub spec fn lists_disconnected(matching: Matching, found: [Difference]) -> Bool {
  every device, part in matching.roles {
    if part is some(role) {
      connection = matching.survey.connections.all[role.connection]
      matching.makes(device, connection.kind, connection.ends) or any difference in found {
        difference is :disconnected(other, devices)
          and other == role.connection
          and devices.has(device)
      }
    }
  }
}

// Each connection that lacks devices is listed, unless none of its junctions is paired.
pub spec fn lists_absent(matching: Matching, found: [Difference]) -> Bool {
  every number, count in matching.unfilled {
    count == 0
      or every end in matching.survey.connections.all[number].ends {
        end < matching.pairing.main.size and matching.pairing.main[end] is none
      }
      or any difference in found {
        difference is :absent(other, lacking) and other == number and lacking == count
      }
  }
}

// Each device at a paired junction has a part in a connection, may be out of service, or is listed.
pub spec fn lists_unplanned(matching: Matching, found: [Difference]) -> Bool {
  every number, role in matching.roles {
    role is not none
      or not matching.is_on_plan(number)
      or matching.may_be_out_of_service(number)
      or any difference in found { difference is :unplanned(other, _) and other == number }
  }
}

pub spec fn lists_unpaired(matching: Matching, found: [Difference]) -> Bool {
  every planned, main in matching.pairing.main {
    main is not none
      or any difference in found { difference is :unpaired_planned(other) and other == planned }
  }
}
