// Makes the comparison that's reported. A switch that's out of position can mislead the pairing, so
// this looks for one, and if it's found, pairs the junctions as they are with it put right.
import parallel
import ./census { Census }
import ./corrections { Corrected }
import ./differences { Comparison, compare, compare_with }
import ./hunting
import ./leads { Leads }
import ./survey { Survey }
import ./switchboard { Switchboard }

// With up to this many planned junctions, a switch that would leave no differences is always found.
const small_plan_size = 100

// With up to this many, it's looked for in the same way, but only so many suspects are tried.
const medium_plan_size = 1_000
const max_suspects = 16

// This many suspects are compared at once, on as many cores.
const batch_size = 4

// The culprit is a switch that accounts for all the differences by itself.
pub type Diagnosis { pub readonly comparison: Comparison, pub readonly culprit: Size? }
  claim if @culprit is some(switch) { agrees(@comparison.matching.survey, [switch]) }

// Whether a first comparison finds no differences once a change is made.
pub spec fn agrees(survey: Survey, change: [Size]) -> Bool {
  if survey.changed(change) returns changed {
    if compare(changed) returns after { after.differences.is_empty() }
  }
}

pub fn diagnose(survey: Survey) -> Diagnosis {
  claim identical(result.comparison.matching.survey, survey)

  // The search changes what the differences are, and never whether there are any.
  claim result.comparison.differences.is_empty() == compare(survey).differences.is_empty()

  // Rule 7, as far as the suspects go: in a small plan, a culprit among them is never missed.
  claim if result.culprit is none
      and not result.comparison.differences.is_empty()
      and survey.plan().points.size <= 100 {
    every switch in suspects(compare(survey)) { not agrees(survey, [switch]) }
  }

  first = compare(survey)
  if first.differences.is_empty() { return Diagnosis { comparison: first, culprit: none } }

  if find_culprit(survey, first) is some((switch, corrected)) {
    return Diagnosis { comparison: compared_again(first, corrected), culprit: switch }
  }

  likely = Leads.new(first)
  var corrected = hunting.find_switches(
    survey, first.matching.pairing, likely, first.differences.size,
  ) else return Diagnosis { comparison: first, culprit: none }

  // That's the pairing that a run with one of these switches changed would come to.
  if is_small(survey) and agreeing(survey, corrected.switches) is some(whole) { corrected = whole }
  Diagnosis { comparison: compared_again(first, corrected), culprit: none }
}

fn is_small(survey: Survey) -> Bool { survey.plan().points.size <= small_plan_size }

fn find_culprit(survey: Survey, first: Comparison) -> (Size, Corrected)? {
  claim if result is some((switch, _)) { agrees(survey, [switch]) }
  claim if result is none and survey.plan().points.size <= 100 {
    every switch in suspects(first) { not agrees(survey, [switch]) }
  }

  if survey.plan().points.size > medium_plan_size { return none }
  var to_try = suspects(first)
  if not is_small(survey) { to_try.truncate(max_suspects) }
  var done = 0
  while done < to_try.size {
    invariant every index in 0..done { not agrees(survey, [to_try[index]]) }

    count = min(batch_size, to_try.size - done)
    outcomes = parallel.filled_by(count, index => agreeing(survey, [to_try[done + index]]))
    for index, outcome in outcomes {
      if outcome is some(corrected) { return (to_try[done + index], corrected) }
    }

    done += count
  }

  none
}

// Every switch that might leave no differences, or just the first ones if the plan isn't small.
fn suspects(first: Comparison) -> List<Size> {
  survey = first.matching.survey
  var board = Switchboard.new(survey), census = Census.new(board)
  all = List.filled_by(survey.positions.size, switch => Size(switch))
  var groups = board.group_by_effect(census.near_all_surplus(board, all))

  // Putting them in order is costly, and usually none would balance the counts.
  while groups.last() is some(alike) and census.imbalance_after(edit board, alike[0]) > 0 {
    _ = groups.pop()
  }

  if groups.is_empty() { return [] }
  var found = List<Size>(), balancing_count = 0
  for alike in likely_first(first, groups) {
    if census.imbalance_after(edit board, alike[0]) > 0 { continue }
    if census.has_planned_shape_after(edit board, alike[0]) { found.extend(alike) }
    balancing_count += alike.size
    if not is_small(survey) and balancing_count >= max_suspects { break }
  }

  found
}

// Puts the leads first in each group of switches, and their groups before the others.
fn likely_first(first: Comparison, groups: [List<Size>]) -> List<List<Size>> {
  var ranks = Map<Size, Size>()
  for switch in leads.proposed_alone(first.matching, first.differences) {
    _ = ranks.get_or_insert(switch, ranks.size)
  }

  groups
    .map(alike => alike.sorted_by(switch => ranks.get(switch) else ranks.size))
    .sorted_by(alike => ranks.get(alike[0]) else ranks.size)
}

// This is none unless changing these switches leaves no differences.
fn agreeing(survey: Survey, switches: [Size]) -> Corrected? {
  claim (result is not none) == agrees(survey, switches)

  changed = survey.changed(switches)
  after = compare(changed)
  if not after.differences.is_empty() { return none }
  Corrected { switches, junctions: changed.junctions, pairing: after.matching.pairing }
}

// Only the first comparison says whether the descriptions agree. If this one could too, a search
// for the switch that makes them agree would have to search again behind every switch that it
// tried.
fn compared_again(take first: Comparison, corrected: Corrected) -> Comparison {
  from first
  claim identical(result.matching.survey, old first.matching.survey)
  claim (old first.differences).is_empty() or not result.differences.is_empty()

  survey = first.matching.survey
  second = compare_with(survey, corrected.carried_back(survey, first.matching.pairing))
  if second.differences.is_empty() { first } else { second }
}
