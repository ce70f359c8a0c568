// A depth-first search that shows where a graph can be cut. Nodes and edges go by any numbers.

// A node, and how the search came to it. `parent` and `root` are numbers of visits, and the first
// visit in each connected part is its own parent and root.
pub data Visit { node: Size, edge: Size?, parent: Size, root: Size }

pub data Forest {
  visits: List<Visit> = [],          // Each comes after its parent.
  numbers: Map<Size, Size> = Map(),  // For each node, the number of its visit.

  // For each visit, the earliest one that any other edge leads back to, from there or below it.
  earliest: List<Size> = [],
}

// `edges_at` passes each of a node's edges to its second argument, with the node at the far end.
pub fn search(starts: [Size], edges_at: fn(Size, fn(Size, Size))) -> Forest {
  var forest = Forest {}, waiting = List<Visit>()
  for start in starts {
    if forest.numbers.has(start) { continue }
    root = forest.visits.size
    waiting.push(Visit { node: start, edge: none, parent: root, root })
    while waiting.pop() is some(visit) {
      if forest.numbers.get(visit.node) is some(seen) {
        forest.earliest[visit.parent] = min(forest.earliest[visit.parent], seen)
        continue
      }

      number = forest.visits.size
      edges_at(visit.node, (edge, node) => {
        if visit.edge != edge { waiting.push(Visit { node, edge, parent: number, root }) }
      })

      forest.numbers[visit.node] = number
      forest.earliest.push(number)
      forest.visits.push(visit)
    }
  }

  for number, visit in reverse forest.visits {
    forest.earliest[visit.parent] = min(forest.earliest[visit.parent], forest.earliest[number])
  }

  forest
}

// Whether the edge that led to a visit is all that connects it, and what's below it, to the rest.
pub fn Forest.hangs_by_edge(self, number: Size) -> Bool { @earliest[number] == number }

// Whether its parent's node is all that does.
pub fn Forest.hangs_by_parent(self, number: Size) -> Bool {
  @earliest[number] >= @visits[number].parent
}
