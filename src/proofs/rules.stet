part of rules

proof fn has_enough(comparison: Comparison, number: Int) {
  require comparison.differences.is_empty(),
    0 <= number < comparison.matching.survey.plan().devices.size

  spec matching = comparison.matching
  spec planned = matching.survey.plan().devices[number]
  claim supply(matching, planned) >= demand(matching, planned)

  survey = matching.survey
  group = survey.connections.of_planned[number]
  prove matching.unfilled[group] == 0
  prove demand(matching, planned) <= survey.connections.all[group].unnamed_count
  prove appointed(matching.roles, matching.wiring.known, group) <= supply(matching, planned)
}

proof fn is_there(comparison: Comparison, number: Int) {
  require comparison.differences.is_empty(),
    0 <= number < comparison.matching.survey.plan().devices.size

  spec matching = comparison.matching
  spec planned = matching.survey.plan().devices[number]
  claim any device in 0..matching.survey.actual().devices.size {
    matching.makes(device, planned.kind, planned.ends)
  }

  has_enough(comparison, number)
}
