// Makes the comparison that's reported. A switch that's out of position can mislead the pairing, so
// this looks for one, and if it's found, pairs the junctions as they are with it put right.
import ./census { Census }
import ./corrections { Corrected }
import ./differences { Comparison, compare, compare_with }
import ./remedies
import ./survey { Survey }
import ./switchboard { Switchboard }

// With up to this many planned junctions, a switch that would leave no differences is always found.
const small_plan_size = 100

// The culprit is a switch that accounts for all the differences by itself.
pub type Diagnosis { pub readonly comparison: Comparison, pub readonly culprit: Size? }

pub fn diagnose(survey: Survey) -> Diagnosis {
  claim identical(result.comparison.matching.survey, survey)

  first = compare(survey)
  if first.differences.is_empty() or survey.plan().points.size > small_plan_size {
    return Diagnosis { comparison: first, culprit: none }
  }

  for switch in suspects(first) {
    changed = survey.changed([switch])
    after = compare(changed)
    if not after.differences.is_empty() { continue }
    corrected = Corrected {
      switches: [switch],
      junctions: changed.junctions,
      pairing: after.matching.pairing,
    }

    return Diagnosis { comparison: compared_again(first, corrected), culprit: switch }
  }

  Diagnosis { comparison: first, culprit: none }
}

// Every switch that might leave no differences. Those that the remedies name come first, since they
// choose with more care where several would do.
fn suspects(first: Comparison) -> List<Size> {
  survey = first.matching.survey
  proposed = first.differences.flat_map(difference => remedies.propose(first.matching, difference))
  likely = proposed.filter(change => change.size == 1).map(change => change[0])
  all = Set.of(likely + List.filled_by(survey.positions.size, switch => Size(switch))).keys()
  var board = Switchboard.new(survey), census = Census.new(board), found = List<Size>()
  for switch in census.within_reach(board, all) {
    if census.imbalance_after(edit board, switch) == 0 { found.push(switch) }
  }

  found
}

// Only the first comparison says whether the descriptions agree. If this one could too, a search
// for the switch that makes them agree would have to search again behind every switch that it
// tried.
fn compared_again(take first: Comparison, corrected: Corrected) -> Comparison {
  from first

  survey = first.matching.survey
  second = compare_with(survey, corrected.carried_back(survey, first.matching.pairing))
  if second.differences.is_empty() { first } else { second }
}
