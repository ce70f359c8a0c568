// Decides whether a switch change has removed a difference, from the comparisons before and after.
import ./differences { Comparison, Difference }
import ./islands { Area }

pub fn has_removed(before: Comparison, difference: Difference, after: Comparison) -> Bool {
  subjects = Set.of(difference.subjects())
  after.differences.all(other => not other.subjects().any(subject => subjects.has(subject)))
    and is_mended(before, difference, after)
}

// A difference can also drop out of the list without being mended. A change may upset the pairing,
// hand a planned line's device to another line, or make an isolated area the larger part.
fn is_mended(before: Comparison, difference: Difference, after: Comparison) -> Bool {
  junction_of = after.matching.junctions.of_terminal
  match difference {
    :split(planned, pieces) => are_paired(after, [planned])
      and pieces.all(piece => junction_of[piece] == junction_of[pieces[0]])
    :merged(_, planned) => are_paired(after, planned)
    :disconnected(connection, _) => are_paired(
      after,
      after.matching.survey.connections.all[connection].ends,
    ) and after.matching.unfilled[connection] <= before.matching.unfilled[connection]
    :unplanned(device) => before.matching.survey.actual().devices[device].ends
      .all(end => are_paired(after, before.matching.owners_at(end)))
    :isolated(area) =>
      area.junctions.all(each => after.islands.actual[each] == after.islands.actual[area.rest])
    :isolated_in_plan(area) => is_cut_off(before, area, after)

    // No change is proposed for these, so there's no rule yet for what would mend one.
    :absent(_, _) | :unpaired_planned(_) | :unpaired(_) => false
  }
}

fn are_paired(comparison: Comparison, planned: [Size]) -> Bool {
  planned.all(each => comparison.matching.pairing.main[each] is not none)
}

// Whether an area is now apart from the planned junctions that only the switchyard connected it to.
fn is_cut_off(before: Comparison, area: Area, after: Comparison) -> Bool {
  main = after.matching.pairing.main
  island_of = after.islands.actual
  area.planned.all(inside => {
    before.matching.owners[area.rest].all(outside => {
      before.islands.planned[outside] == before.islands.planned[inside]
        or (main[inside] is some(a) and main[outside] is some(b) and island_of[a] != island_of[b])
    })
  })
}
