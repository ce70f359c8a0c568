// A matched device on the wrong bus can draw its planned junction there, which then looks merged
// with that bus's own. The junction where it belongs is left over, and looks like a piece of a
// split. The device is the simpler account of both.
import ./junctions { Attachment }
import ./matching { Matching }
import ./pairing { Pairing }

// The pairing with each such junction moved back, or none if there are none.
// `pieces` has those of each split junction, with the main one first.
pub fn unmerged(matching: Matching, pieces: Map<Size, List<Size>>) -> Pairing? {
  var moves = Map<Size, Size>()
  for junction, owners in matching.owners {
    if owners.size < 2 or matching.pairing.corrections.has(junction) { continue }
    for planned in owners {
      if owners.count(each => not moves.has(each)) == 1 { break }
      stray = sole_hold(matching, planned, junction) else continue
      found = moves_for(matching, pieces, planned, stray)
      if found.any(move => moves.has(move.0)) { continue }
      for (moved, main) in found { moves[moved] = main }
    }
  }

  if moves.is_empty() { return none }
  var pairing = copy matching.pairing
  for planned, main in moves {
    pairing.main[planned] = main
    pairing.is_guess[planned] = false
  }

  pairing
}

// The ends at a junction that the plan needs at this planned one.
fn needed_at(matching: Matching, planned: Size, junction: Size) -> List<Attachment> {
  matching.junctions.attachments[junction].filter(each => matching.required_home(each) == planned)
}

// The end of a matched device, if that's all that holds a planned junction here.
fn sole_hold(matching: Matching, planned: Size, junction: Size) -> Attachment? {
  if not matching.survey.known_terminals[planned].is_empty() { return none }
  [only] = needed_at(matching, planned, junction) else return none
  if matching.wiring.known.has(only.device) { only } else { none }
}

// The planned junctions to move, each with its new main one. This one goes to a piece of its own.
// If it has none, its line may have been taken the wrong way round. Then it goes to the line's far
// end, if that's a piece of its neighbor that has only the lines between the two.
fn moves_for(
  matching: Matching,
  pieces: Map<Size, List<Size>>,
  planned: Size,
  stray: Attachment,
) -> List<(Size, Size)> {
  if pieces.get(planned) is some(own) { return [(planned, largest(matching, planned, own[1..]))] }
  far = matching.junctions.far_junction(stray) else return []
  [neighbor] = matching.owners[far] else return []
  theirs = pieces.get(neighbor) else return []
  survey = matching.survey
  connection = matching.roles[stray.device]?.connection
  is_free = stray.kind is :line
    and needed_at(matching, neighbor, far)
      .all(each => matching.roles[each.device]?.connection == connection)
    and survey.known_terminals[neighbor].all(each => matching.junctions.of_terminal[each] != far)
  if not is_free { return [] }
  rest = theirs.filter(piece => piece != far)
  [
    (planned, far),
    (neighbor, if far == theirs[0] { largest(matching, neighbor, rest) } else { theirs[0] }),
  ]
}

fn largest(matching: Matching, planned: Size, pieces: [Size]) -> Size {
  pieces.max_by(piece => needed_at(matching, planned, piece).size)
    else panic("a split has two pieces")
}
