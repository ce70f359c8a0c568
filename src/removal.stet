// Decides whether a switch change has removed a difference, from the comparisons before and after.
import ./differences { Comparison, Difference }
import ./grid { Kind }
import ./groups { is_connected }
import ./islands { IsolatedArea, conductors }
import ./matching { Matching, appointed }
import ./rules { demand, supply }

part proofs/removal

// Rule 3: the second report doesn't have the difference, and the switchyard really is as the plan
// has it there. This is worded apart from the code below, which has to satisfy it.
pub spec fn is_removed(before: Comparison, difference: Difference, after: Comparison) -> Bool {
  opaque

  matching = after.matching
  positions = matching.survey.positions
  every other in after.differences { not is_repeat(difference, other) } and match difference {
    :split(_, pieces) => every piece in pieces { is_connected(positions, piece, pieces[0]) }
    :merged(_, planned) => every each in planned { has_junction_to_itself(matching, each) }
    :disconnected(connection, _) => before.matching.unfilled.get(connection) is some(not_found)
      and is_made(matching, connection, not_found)
    :unplanned(device, _) => stays_paired(before.matching, device, matching)
      and not is_handed_on(before, device, after)
      and not is_still_fed(before.matching, device, after)
    :isolated(area) => every each in area.junctions { is_one_island(matching, each, area.rest) }
    :isolated_in_plan(area) => is_apart(before, area, matching)
    :unpaired(junction) => is_placed(before.matching, junction, after)
    :absent(_, _) | :unpaired_planned(_) => false
  }
}

// Whether two differences are of one kind, and have a planned junction or a device in common.
pub spec fn is_repeat(first: Difference, second: Difference) -> Bool {
  match first {
    :split(planned, _) => second is :split(other, _) and other == planned
    :merged(_, planned) => second is :merged(_, others) and any each in planned { others.has(each) }
    :disconnected(connection, _) => second is :disconnected(other, _) and other == connection
    :isolated(area) => second is :isolated(other)
      and any each in area.planned { other.planned.has(each) }
    :isolated_in_plan(area) => second is :isolated_in_plan(other)
      and any each in area.planned { other.planned.has(each) }
    :unplanned(device, later) => second is :unplanned(other, others)
      and any each in [device] + later { each == other or others.has(each) }
    :absent(_, _) | :unpaired_planned(_) | :unpaired(_) => second == first
  }
}

pub spec fn has_junction_to_itself(matching: Matching, planned: Size) -> Bool {
  matching.pairing.main.get(planned) is some(main)
    and main is not none
    and every owners in matching.owners { owners.size == 1 or not owners.has(planned) }
}

// Whether the planned junctions that a device was attached to are still paired.
pub spec fn stays_paired(before: Matching, number: Size, after: Matching) -> Bool {
  before.wiring.ends.get(number) is some(ends) and every end in ends {
    every planned, main in after.pairing.main { main is not none or not before.is_at(end, planned) }
  }
}

// How many devices of a kind are listed as extra at a planned junction.
pub spec fn extra_count(comparison: Comparison, kind: Kind, planned: Int) -> Int {
  comparison.differences.count(difference => {
    difference is :unplanned(number, _)
      and comparison.matching.survey.actual().devices.get(number) is some(device)
      and device.kind == kind
      and comparison.matching.is_at(device.ends[0], planned)
  })
}

// Whether extra equipment has only traded places with a like device that was taken as planned.
pub spec fn is_handed_on(before: Comparison, number: Size, after: Comparison) -> Bool {
  before.matching.survey.actual().devices.get(number) is some(device)
    and device.ends.size == 1
    and after.matching.roles.get(number) is some(some(_))
    and any planned in 0..before.matching.survey.plan().points.size {
      before.matching.is_at(device.ends[0], planned)
        and extra_count(after, device.kind, planned) >= extra_count(before, device.kind, planned)
    }
}

// Whether an extra device is now listed with junctions that are only in the switchyard, and is
// still connected to any piece of a planned junction that it was on.
pub spec fn is_still_fed(before: Matching, number: Size, after: Comparison) -> Bool {
  before.wiring.ends.get(number) is some(ends)
    and every end in ends {
      after.matching.junctions.of_terminal.get(end) is some(now)
        and after.differences.has(:unpaired(now))
    }
    and any end in ends {
      any piece, owners in after.matching.owners {
        is_one_island(after.matching, end, piece)
          and any planned in owners { before.is_at(end, planned) }
      }
    }
}

// Whether each planned device of a connection is made, apart from so many that weren't found.
pub spec fn is_made(matching: Matching, connection: Size, not_found: Int) -> Bool {
  inputs = matching.survey.inputs
  every number, planned in inputs.plan.devices {
    if matching.survey.connections.of_planned[number] == connection {
      supply(matching, planned) + not_found >= demand(matching, planned)
        and every segment, known in inputs.known.devices {
          known != number
            or (matching.wiring.first_of.get(segment) is some(device)
              and matching.makes(device, planned.kind, planned.ends))
        }
    }
  }
}

pub spec fn is_one_island(matching: Matching, a: Int, b: Int) -> Bool {
  is_connected(conductors(matching.survey.positions, matching.survey.actual()), a, b)
}

// Whether an area's main junctions are apart from those that only the switchyard connected it to.
pub spec fn is_apart(before: Comparison, area: IsolatedArea, after: Matching) -> Bool {
  plan_links = conductors([], before.matching.survey.plan())
  main = after.pairing.main
  every inside in area.planned {
    before.matching.owners.get(area.rest) is some(owners) and every outside in owners {
      is_connected(plan_links, outside, inside)
        or (main.get(inside) is some(some(a))
          and main.get(outside) is some(some(b))
          and not is_one_island(after, a, b))
    }
  }
}

// Whether none of a junction's devices is left at one that's only in the switchyard.
pub spec fn is_placed(before: Matching, junction: Size, after: Comparison) -> Bool {
  before.junctions.attachments.get(junction) is some(attached) and every each in attached {
    after.matching.junctions.of_terminal.get(each.point) is some(now)
      and not after.differences.has(:unpaired(now))
  }
}

pub fn has_removed(before: Comparison, difference: Difference, after: Comparison) -> Bool {
  claim if result { is_removed(before, difference, after) }

  if is_listed(difference, after.differences) or not is_mended(before, difference, after) {
    return false
  }

  proof if difference is :disconnected(connection, _) { is_made_unless_listed(after, connection) }
  true
}

fn is_listed(difference: Difference, others: [Difference]) -> Bool {
  claim result or every other in others { not is_repeat(difference, other) }

  subjects = Set.of(difference.subjects())
  others.any(other => other.subjects().any(subject => subjects.has(subject)))
}

// A difference can also drop out of the list without being mended. A change may upset the pairing,
// hand a planned line's device to another line, or make an isolated area the larger part.
fn is_mended(before: Comparison, difference: Difference, after: Comparison) -> Bool {
  junction_of = after.matching.junctions.of_terminal
  match difference {
    :split(planned, pieces) => are_paired(after, [planned])
      and pieces.all(piece => junction_of[piece] == junction_of[pieces[0]])
    :merged(_, planned) => are_paired(after, planned)
    :disconnected(connection, _) => are_paired(
      after,
      after.matching.survey.connections.all[connection].ends,
    ) and after.matching.unfilled[connection] <= before.matching.unfilled[connection]
    :unplanned(device, _) => before.matching.wiring.ends[device].all(
      end => are_paired(after, before.matching.owners_at(end))
    )
      and has_left_fewer(before, device, after)
      and is_placed_or_apart(before.matching, device, after)
    :isolated(area) =>
      area.junctions.all(each => after.islands.actual[each] == after.islands.actual[area.rest])
    :isolated_in_plan(area) => has_come_apart(before, area, after)
    :unpaired(junction) => before.matching.junctions.attachments[junction].all(
      each => not after.differences.has(:unpaired(junction_of[each.point]))
    )

    // No change is proposed for these, so there's no rule yet for what would mend one.
    :absent(_, _) | :unpaired_planned(_) => false
  }
}

fn are_paired(comparison: Comparison, planned: [Size]) -> Bool {
  planned.all(each => comparison.matching.pairing.main[each] is not none)
}

// Equipment that's now taken as planned has to leave fewer of its kind extra where it was.
fn has_left_fewer(before: Comparison, number: Size, after: Comparison) -> Bool {
  claim if result { not is_handed_on(before, number, after) }

  device = before.matching.survey.actual().devices[number]
  [terminal] = device.ends else return true
  after.matching.roles[number] is none or before.matching.owners_at(terminal).all(planned => {
    extras_at(after, device.kind, planned) < extras_at(before, device.kind, planned)
  })
}

fn extras_at(comparison: Comparison, kind: Kind, planned: Size) -> Int {
  claim result == extra_count(comparison, kind, planned)

  comparison.differences.count(difference => {
    :unplanned(number, _) = difference else return false
    device = comparison.matching.survey.actual().devices[number]
    device.kind == kind and comparison.matching.owners_at(device.ends[0]).has(planned)
  })
}

// A device that's left among unpaired junctions has to be cut off from the planned ones it was on.
fn is_placed_or_apart(before: Matching, number: Size, after: Comparison) -> Bool {
  claim if result { not is_still_fed(before, number, after) }

  ends = before.wiring.ends[number]
  junction_of = after.matching.junctions.of_terminal
  island_of = after.islands.actual
  if ends.any(end => not after.differences.has(:unpaired(junction_of[end]))) { return true }
  for piece, owners in after.matching.owners {
    is_fed = ends.any(end => {
      island_of[end] == island_of[piece]
        and owners.any(planned => before.owners_at(end).has(planned))
    })

    if is_fed { return false }
  }

  true
}

// Whether an area is now apart from the planned junctions that only the switchyard connected it to.
fn has_come_apart(before: Comparison, area: IsolatedArea, after: Comparison) -> Bool {
  claim if result { is_apart(before, area, after.matching) }

  main = after.matching.pairing.main
  island_of = after.islands.actual
  area.planned.all(inside => {
    before.matching.owners[area.rest].all(outside => {
      before.islands.planned[outside] == before.islands.planned[inside]
        or (main[inside] is some(a) and main[outside] is some(b) and island_of[a] != island_of[b])
    })
  })
}
