// Decides which islands are dead areas. An island is dead if switches could tie it to a paired
// junction, and the plan needs nothing in it.
//
// What the plan needs isn't settled until every device has its role, so each stage goes by what it
// knows:
// - The report goes by `dead_terminals`, which has the last word.
// - While roles are given, `needed_islands` is taken between rounds.
// - While the pairing is mended there are no roles, and switches may be flipped, so the survey's
//   islands don't hold. `IslandWalker` finds them on the switchboard.
// - The census has no pairing either, so it only knows which islands may be dead.
import ./groups
import ./islands { conductors }
import ./matching { Matching, Role }
import ./survey { Survey }
import ./switchboard { Switchboard }
import ./wiring { Wiring }

// Whether no closed switches and branches connect one of these terminals to a paired junction.
pub spec fn are_cut_off(flags: [Bool], matching: Matching) -> Bool {
  links = conductors(matching.survey.positions, matching.survey.actual())
  flags.size == matching.owners.size and every terminal, is_flagged in flags {
    every junction, owners in matching.owners {
      not is_flagged or owners.size == 0 or not groups.is_connected(links, terminal, junction)
    }
  }
}

// For each terminal, whether its island is dead.
pub fn dead_terminals(matching: Matching) -> List<Bool> {
  claim are_cut_off(result, matching)

  survey = matching.survey
  needed = needed_islands(survey, matching.wiring, matching.owners, matching.roles)
  var tied = Set<Size>()
  for junction, owners in matching.owners {
    if not owners.is_empty() { tied.add(survey.network_of[junction]) }
  }

  List.filled_by(survey.island_of.size, terminal => {
    tied.has(survey.network_of[terminal]) and not needed[survey.island_of[terminal]]
  })
}

// For each island, whether it has a junction that's paired, or a device with a part in the plan.
pub fn needed_islands(
  survey: Survey,
  wiring: Wiring,
  owners: [List<Size>],
  roles: [Role?],
) -> List<Bool> {
  proved require owners.size == survey.island_of.size
  claim every junction, planned in owners {
    planned.size == 0 or result.get(survey.island_of[junction]) == true
  }

  var is_needed = List.filled(survey.island_of.size, false)
  for junction, planned in owners {
    if not planned.is_empty() { is_needed[survey.island_of[junction]] = true }
  }

  for device, role in roles {
    if role is none { continue }
    for end in wiring.ends[device] { is_needed[survey.island_of[end]] = true }
  }

  is_needed
}

// Walks each island at most once, so it only serves while what the plan needs stays the same.
pub type IslandWalker { board: read Switchboard, is_dead_at: Map<Size, Bool> = Map() }

pub fn IslandWalker.new(board: Switchboard) -> IslandWalker { IslandWalker { board } }

// Whether a junction's island is dead. `is_needed` is asked about each of its junctions.
pub fn IslandWalker.is_dead(
  edit self,
  junction: Size,
  is_tied: Bool,
  is_needed: fn(Size) -> Bool,
) -> Bool {
  if not is_tied { return false }
  if @is_dead_at.get(junction) is some(found) { return found }

  // A dead island is walked whole, so this can only meet an earlier walk in a live one.
  var visited = List<Size>()
  island = @board.walk_island(junction, each => {
    visited.push(each)
    not is_needed(each) and not @is_dead_at.has(each)
  })

  for each in visited { @is_dead_at[each] = island is not none }
  island is not none
}
