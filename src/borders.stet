// Proposes how to mend an isolated area, from the remedies for the differences on its border. That
// restores the plan's own connections, where the nearest open switch might make a new one.
import graph
import ./differences { Comparison, Difference }
import ./islands { IsolatedArea }
import ./matching { Matching }
import ./switching { Change }

pub data Remedy { difference: Difference, change: Change }

// The smallest chain of remedies that leads from an area to the rest, maybe through other islands.
pub fn reconnect(comparison: Comparison, area: IsolatedArea, remedies: [Remedy]) -> List<Change> {
  island_of = comparison.islands.actual
  var edges = List<(Int, Int)>(), changes = List<Change>()
  for remedy in remedies {
    joined = junctions_joined(comparison.matching, remedy.difference)
    for junction in joined {
      if island_of[junction] == island_of[joined[0]] { continue }
      edges.push((island_of[joined[0]], island_of[junction]))
      changes.push(remedy.change)
    }
  }

  network =
    graph.Network.undirected(island_of.size, edges) else panic("an island goes by a terminal")
  costs = changes.map(change => u32(change.size))
  path =
    network.shortest_path(island_of[area.junctions[0]], island_of[area.rest], costs) else return []
  [combined(path.edges.map(edge => changes[edge]))]
}

// The junctions that are in one island once a difference is mended.
fn junctions_joined(matching: Matching, difference: Difference) -> List<Size> {
  if difference is :split(_, pieces) { return pieces }
  :disconnected(_, devices) = difference else return []

  // An end that's in place stays where it is, which may be a piece of a split junction.
  var joined = List<Size>()
  role = matching.roles[devices[0]] else panic("a disconnected device has a role")
  for end, terminal in matching.wiring.ends[devices[0]] {
    home = matching.home(role, end)
    if matching.owners_at(terminal).has(home) {
      joined.push(matching.junctions.of_terminal[terminal])
    } else if matching.pairing.main[home] is some(main) {
      joined.push(main)
    }
  }

  joined
}

// All the remedies for what joins an area to junctions that the plan has in other islands.
pub fn cut_off(comparison: Comparison, area: IsolatedArea, remedies: [Remedy]) -> List<Change> {
  island_of = comparison.islands.planned
  crossing = remedies.filter(remedy => {
    joined = planned_joined(comparison.matching, remedy.difference)
    inside_count =
      joined.count(end => end is some(planned) and island_of[planned] == island_of[area.planned[0]])
    0 < inside_count < joined.size
  })

  if crossing.is_empty() { [] } else { [combined(crossing.map(remedy => remedy.change))] }
}

// The planned junctions that a difference joins. None stands for an unpaired junction.
fn planned_joined(matching: Matching, difference: Difference) -> List<Size?> {
  if difference is :merged(_, planned) { return planned.map(each => some(each)) }
  var devices = List<Size>()
  if difference is :unplanned(device, _) { devices.push(device) }
  if difference is :disconnected(_, displaced) { devices.extend(displaced) }
  ends = devices.flat_map(device => matching.wiring.ends[device])
  ends.map(end => matching.owners_at(end).first())
}

fn combined(changes: [Change]) -> Change {
  Set.of(changes.flat_map(change => change)).keys().sorted()
}
