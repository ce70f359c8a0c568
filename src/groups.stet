// Merges numbered points into the groups that closed links connect. With terminals as the points
// and switches as the links, the groups are the electrical junctions.
import graph

part proofs/groups

pub data Link { from: Size, to: Size, is_closed: Bool = true }

// Some points, in the order that they're visited.
pub spec data Walk { points: List<Int> }

// Whether one closed link joins these two points, in either direction.
pub spec fn is_step(links: [Link], a: Int, b: Int) -> Bool {
  any link in links {
    link.is_closed and ((link.from == a and link.to == b) or (link.from == b and link.to == a))
  }
}

// Whether this walk leads from a to b, and only crosses closed links.
pub spec fn leads(links: [Link], walk: Walk, a: Int, b: Int) -> Bool {
  walk.points.size > 0
    and walk.points[0] == a
    and walk.points[walk.points.size - 1] == b
    and every i in 1..walk.points.size { is_step(links, walk.points[i - 1], walk.points[i]) }
}

pub spec fn is_connected(links: [Link], a: Int, b: Int) -> Bool {
  any walk: Walk { leads(links, walk, a, b) }
}

// Returns each point's group. A group goes by the number of its first point.
pub fn label(count: Size, links: [Link]) -> List<Size> {
  require links.all(link => link.from < count and link.to < count)
  claim result.size == count

  // Two points share a group exactly when closed links connect them.
  claim every a in 0..count {
    every b in 0..count { (result[a] == result[b]) == is_connected(links, a, b) }
  }

  // A group's number is one of its own points.
  claim every a in 0..count { result[a] < count and is_connected(links, a, result[a]) }

  var sets = graph.UnionFind.new()
  prove every a in 0..count { is_connected(links, a, a) } by { to_itself(links, a) }
  for at, link in links {
    invariant is_sound(links, labels_of(sets, count))
    invariant is_complete(links[..at], labels_of(sets, count))

    if link.is_closed {
      spec before = labels_of(sets, count)
      _ = sets.union(link.from, link.to)
      proof merge_is_sound(links, link, before, labels_of(sets, count))
    }
  }

  labels = sets.labels(count)
  proof is_exact(links, labels_of(sets, count))
  labels
}
