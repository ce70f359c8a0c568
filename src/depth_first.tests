import ./groups { Link }

type End = Int where 0 <= it < 6
type Edges = List<(End, End)> where it.size <= 9

// The model takes an edge or a node away, and looks at what's still connected.
test "a visit hangs by just what would cut it off" (edges: Edges) {
  links = edges.map(((from, to)) => Link { from, to })
  forest = search([0, 1, 2, 3, 4, 5], (node, add) => {
    for edge, link in links {
      if link.from == node { add(edge, link.to) }
      if link.to == node { add(edge, link.from) }
    }
  })

  expect forest.visits.size == 6
  for number, visit in forest.visits {
    edge = visit.edge else continue
    parent = forest.visits[visit.parent].node
    without_edge = groups.label(6, links[..edge] + links[edge + 1..])
    expect forest.hangs_by_edge(number) == (without_edge[visit.node] != without_edge[parent])

    without_parent =
      groups.label(6, links.filter(link => link.from != parent and link.to != parent))
    expect forest.hangs_by_parent(number) == forest.visits[..number].all(
      each => without_parent[each.node] != without_parent[visit.node]
    )
  }
}
