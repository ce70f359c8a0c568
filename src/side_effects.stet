// Works out which differences a switch change would add, by counting what's wrong before and after.
import ./differences { Comparison, Difference, Subject }
import ./grid { Kind }

// Of like equipment at a planned junction, each run may take a different device as the extra one.
// So that's counted by its kind and place, and all else by its subjects.
type Fault = surplus(kind: Kind, planned: Size) | other(Subject)

// What's wrong before any change.
pub type Baseline {
  comparison: read Comparison,
  listed: Set<Difference>,
  amounts: Map<Fault, Int> = Map(),
}

pub fn Baseline.new(comparison: Comparison) -> Baseline {
  var baseline = Baseline { comparison, listed: Set.of(comparison.differences) }
  for difference in comparison.differences {
    for fault in baseline.faults_of(difference) {
      baseline.amounts.get_or_insert(fault, 0) += extent_of(difference)
    }
  }

  baseline
}

fn Baseline.faults_of(self, difference: Difference) -> List<Fault> {
  matching = @comparison.matching
  if difference is :unplanned(number, _) {
    device = matching.survey.actual().devices[number]
    if device.ends is [terminal] and matching.owners_at(terminal).first() is some(planned) {
      return [:surplus(device.kind, planned)]
    }
  }

  difference.subjects().map(subject => Fault.other(subject))
}

// A difference that's listed already can still get worse.
fn extent_of(difference: Difference) -> Int {
  match difference {
    :split(_, pieces) => pieces.size
    :merged(_, planned) => planned.size
    :disconnected(_, devices) => devices.size
    :absent(_, count) => count
    :unplanned(_, _) | :isolated(_) | :isolated_in_plan(_) | :unpaired_planned(_) | :unpaired(_) =>
      1
  }
}

// Those of the differences after a change that the ones before it don't account for, once
// `removed` is gone.
pub fn Baseline.added(self, removed: Difference, after: [Difference]) -> List<Difference> {
  var left = copy @amounts, found = Set<Difference>()

  // Those that are listed already go first, so that it's the new names that are left over.
  for difference in [removed] + after.sorted_by(each => not @listed.has(each)) {
    for fault in @faults_of(difference) {
      edit amount = left.get_or_insert(fault, 0)
      amount -= extent_of(difference)
      if amount < 0 { found.add(difference) }
    }
  }

  after.filter(difference => found.has(difference))
}
