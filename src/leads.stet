// The switches that the remedies propose by themselves. A search tries these first, since the
// remedies choose with more care where several would do. They're only worked out for the places
// that are searched, because a crowded grid's proposals cost more than its comparison.
import ./differences { Comparison, Difference }
import ./effort { Effort }
import ./matching { Matching }
import ./remedies

// What a proposal takes for each switch of its yard.
const steps_per_switch = 2

pub type Leads {
  comparison: read Comparison,
  in_yard: Map<Size, List<Size>>,  // The differences that one of a yard's switches might remove.
}

pub fn Leads.new(comparison: Comparison) -> Leads {
  var in_yard = Map<Size, List<Size>>()
  for index, difference in comparison.differences {
    for terminal in where_remedied(comparison.matching, difference) {
      in_yard.get_or_insert(comparison.matching.junctions.yard_of[terminal], []).push(index)
    }
  }

  Leads { comparison, in_yard }
}

// A terminal in each yard where a difference's remedy may change a switch. That's where the
// difference is, but a missing device is brought to where the plan has it, and an unpaired junction
// has no remedy of its own.
fn where_remedied(matching: Matching, difference: Difference) -> List<Size> {
  if difference is :unpaired(_) { return [] }
  :disconnected(connection, devices) =
    difference else return remedies.terminals_of(matching, difference)
  matching.survey.connections.all[connection].ends.filter_map(end => matching.pairing.main[end])
    + devices.flat_map(device => remedies.gap_terminals(matching, device))
}

// These include all that are in the yards of these junctions.
pub fn Leads.around(self, junctions: [Size], edit effort: Effort) -> List<Size> {
  survey = @comparison.matching.survey
  var indexes = Set<Size>()
  for yard in Set.of(junctions.map(junction => survey.junctions.yard_of[junction])) {
    here = @in_yard.get(yard) else continue
    effort.spend(steps_per_switch * here.size * survey.yard_switches[yard].size)
    indexes.extend(here)
  }

  nearby = indexes.keys().sorted().map(index => @comparison.differences[index])
  proposed_alone(@comparison.matching, nearby)
}

pub fn proposed_alone(matching: Matching, differences: [Difference]) -> List<Size> {
  proposed = differences.flat_map(difference => remedies.propose(matching, difference))
  proposed.filter(change => change.size == 1).map(change => change[0])
}
