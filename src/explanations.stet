// Explains a difference by a switch change, once a whole new comparison shows that it works.
import parallel
import ./borders { Remedy }
import ./diagnosis { Diagnosis, diagnose }
import ./differences { Comparison, Difference }
import ./remedies
import ./removal { has_removed, is_removed }
import ./side_effects { Baseline }
import ./switching { Change }

// `side_effects` are the differences that the change would bring in, or make worse.
pub data Explanation { change: Change, side_effects: List<Difference> }

pub data Finding { difference: Difference, explanation: Explanation? }

// Whether these are all of a comparison's differences, in order, and each change that's offered
// removes its own, or is one switch that removes them all.
pub spec fn explains(findings: [Finding], comparison: Comparison) -> Bool {
  findings.size == comparison.differences.size and every index, finding in findings {
    finding.difference == comparison.differences[index]
      and (finding.explanation is not some(offered)
        or removes(comparison, offered.change, finding.difference)
        or (offered.change.size == 1 and leaves_none(comparison, offered.change)))
  }
}

pub fn explain_all(diagnosis: Diagnosis) -> List<Finding> {
  claim explains(result, diagnosis.comparison)

  // If there's a culprit, every difference is offered that switch, and nothing else.
  claim if diagnosis.culprit is some(switch) {
    leaves_none(diagnosis.comparison, [switch]) and every finding in result {
      finding.explanation is some(offered)
        and offered.change == [switch]
        and offered.side_effects.is_empty()
    }
  }

  comparison = diagnosis.comparison
  if diagnosis.culprit is some(switch) {
    explanation = Explanation { change: [switch], side_effects: [] }
    return comparison.differences.map(difference => Finding { difference, explanation })
  }

  baseline = Baseline.new(comparison)
  proposals = proposals_for(comparison)
  parallel.filled_by(comparison.differences.size, index => {
    difference = comparison.differences[index]
    changes = proposals[index]
    explanation = best_of(comparison, baseline, difference, changes)
    Finding { difference, explanation }
  })
}

// The changes to try for each difference.
fn proposals_for(comparison: Comparison) -> List<List<Change>> {
  var proposals = parallel.map(comparison.differences, difference => {
    remedies.propose(comparison.matching, difference)
  })

  var likeliest = List<Remedy>()
  for index, difference in comparison.differences {
    if proposals[index].first() is some(change) { likeliest.push(Remedy { difference, change }) }
  }

  for index, difference in comparison.differences {
    if difference is :isolated(area) {
      proposals[index] = borders.reconnect(comparison, area, likeliest)
    }

    if difference is :isolated_in_plan(area) {
      proposals[index] = borders.cut_off(comparison, area, likeliest)
    }
  }

  proposals
}

// Whether comparing the same inputs again, with a change made, shows a difference removed.
pub spec fn removes(before: Comparison, change: [Size], difference: Difference) -> Bool {
  if before.matching.survey.changed(change) returns survey {
    if diagnose(survey) returns after { is_removed(before, difference, after.comparison) }
  }
}

// Whether running the command again, with a change made, reports no differences.
pub spec fn leaves_none(before: Comparison, change: [Size]) -> Bool {
  if before.matching.survey.changed(change) returns survey {
    if diagnose(survey) returns after { after.comparison.differences.is_empty() }
  }
}

// Of the changes that work, this is the first with the fewest side effects.
fn best_of(
  before: Comparison,
  baseline: Baseline,
  difference: Difference,
  changes: [Change],
) -> Explanation? {
  claim if result is some(offered) { removes(before, offered.change, difference) }

  var best: Explanation? = none
  for change in changes {
    new_survey = before.matching.survey.changed(change)
    after = diagnose(new_survey).comparison
    if not has_removed(before, difference, after) { continue }
    added = baseline.added(difference, after.differences)
    if added.is_empty() { return Explanation { change, side_effects: added } }
    if best is not some(so_far) or added.size < so_far.side_effects.size {
      best = Explanation { change, side_effects: added }
    }
  }

  best
}
