part of removal

proof fn is_made_unless_listed(comparison: Comparison, connection: Size) {
  require connection < comparison.matching.unfilled.size
  require every other in comparison.differences {
    other is not :disconnected(listed, _) or listed != connection
  }

  spec matching = comparison.matching
  claim is_made(matching, connection, matching.unfilled[connection])

  survey = matching.survey
  prove every number, planned in survey.plan().devices {
    if survey.connections.of_planned[number] == connection {
      supply(matching, planned) + matching.unfilled[connection] >= demand(matching, planned)
    }
  } by {
    prove demand(matching, planned) <= survey.connections.all[connection].unnamed_count
    prove appointed(matching.roles, matching.wiring.known, connection) <= supply(matching, planned)
  }
}
