// Makes the comparison that's reported. A switch that's out of position can mislead the pairing, so
// this looks for one, and if it's found, pairs the junctions as they are with it put right.
import ./corrections { Corrected }
import ./differences { Comparison, compare, compare_with }
import ./remedies
import ./survey { Survey }

// With up to this many planned junctions, a switch that would leave no differences is always found.
const small_plan_size = 100

// The culprit is a switch that accounts for all the differences by itself.
pub type Diagnosis { pub readonly comparison: Comparison, pub readonly culprit: Size? }

pub fn diagnose(survey: Survey) -> Diagnosis {
  claim identical(result.comparison.matching.survey, survey)

  first = compare(survey)
  if first.differences.is_empty() or survey.plan().points.size > small_plan_size {
    return Diagnosis { comparison: first, culprit: none }
  }

  for switch in suspects(first) {
    changed = survey.changed([switch])
    after = compare(changed)
    if not after.differences.is_empty() { continue }
    corrected = Corrected {
      switches: [switch],
      junctions: changed.junctions,
      pairing: after.matching.pairing,
    }

    return Diagnosis { comparison: compared_again(first, corrected), culprit: switch }
  }

  Diagnosis { comparison: first, culprit: none }
}

// The switches that the first comparison points to come first, since where several would do, the
// remedies choose with more care.
fn suspects(first: Comparison) -> List<Size> {
  proposed = first.differences.flat_map(difference => remedies.propose(first.matching, difference))
  likely = proposed.filter(change => change.size == 1).map(change => change[0])
  Set.of(likely + List.filled_by(first.matching.survey.positions.size, switch => Size(switch)))
    .keys()
}

// Only the first comparison says whether the descriptions agree. If this one could too, a search
// for the switch that makes them agree would have to search again behind every switch that it
// tried.
fn compared_again(take first: Comparison, corrected: Corrected) -> Comparison {
  from first

  survey = first.matching.survey
  second = compare_with(survey, corrected.carried_back(survey, first.matching.pairing))
  if second.differences.is_empty() { first } else { second }
}
