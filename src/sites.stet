// Works out roughly where each planned junction is in the switchyard. A cluster is some junctions
// of each description, all at one voltage, that look like the same place. Most have one of each. A
// site is the clusters that share yards, and junctions are only paired inside a site.
import ./clusters
import ./grid { Inputs, Model }
import ./groups { Link }
import ./junctions { Junctions }
import ./outline { Outline }

pub data Sites {
  count: Size,
  of_terminal: List<Size>,
  of_planned: List<Size>,
  cluster_of_junction: List<Size?>,
  cluster_of_planned: List<Size?>,
  may_be_joint: List<Bool>,  // For each junction, whether the clusters looked past it.
  guesses: List<Size>,  // The planned junctions that would have done as well elsewhere on a line.
}

pub fn locate(inputs: Inputs, junctions: Junctions) -> Sites {
  outline = Outline.new(inputs, junctions)
  var known = inputs.known.terminals.map((terminal, planned) => {
    node = outline.node_of[junctions.of_terminal[terminal]] else panic("a known terminal is in use")
    Link { from: node, to: planned }
  })

  known += meetings(outline, inputs.plan, known)
  planned_count = inputs.plan.points.size
  var latest = clusters.find(outline, known), guesses = copy latest.guesses
  cluster_of = copy latest.of_node
  var site_of = sites_of_nodes(outline, cluster_of)

  // A feeder on the wrong bus of a yard leads to the wrong cluster, but to the right site. So if
  // any planned junction is left over, the search is repeated with the sites as its known matches.
  if cluster_of[..planned_count].has(none) {
    var settled = List<Link>()
    for node, site in site_of {
      if cluster_of[site] is none or outline.may_be_joint(node, cluster_of) { continue }
      settled.push(Link { from: node, to: site })
    }

    latest = clusters.find(outline, settled)
    site_of = sites_of_nodes(outline, latest.of_node)
    guesses.extend(latest.guesses)
  }

  // Every yard has a node, so each yard's entry is set.
  var site_of_yard = List<Size>.filled(junctions.yard_of.size, 0)
  for junction, found in outline.node_of {
    if found is some(node) { site_of_yard[junctions.yard_of[junction]] = site_of[node] }
  }

  Sites {
    count: site_of.size,
    of_terminal: junctions.yard_of.map(yard => site_of_yard[yard]),
    of_planned: copy site_of[..planned_count],
    cluster_of_junction: outline.node_of.map(node => cluster_of[try node]),
    cluster_of_planned: copy cluster_of[..planned_count],
    may_be_joint: outline.node_of.map(
      found => found is some(node) and outline.may_be_joint(node, latest.of_node)
    ),
    guesses,
  }
}

// With --segments, the search looks past junctions that have just two lines, in both descriptions.
// But one where differently matched lines meet is no joint. So this links each such node to the
// planned junction where they meet, if the search would look past either, and no terminal is known.
fn meetings(outline: Outline, plan: Model, known: [Link]) -> List<Link> {
  var found = List<Link>()
  if not outline.has_segments { return found }
  placed = Set.of(known.map(link => link.from))
  for number, node in outline.nodes {
    if node.yard is none or node.has_gap or placed.has(number) { continue }
    first = node.known.first() else continue
    shared = plan.devices[first].ends.filter(end => {
      node.known.all(other => plan.devices[other].ends.has(end))
    })

    [planned] = shared else continue
    if node.known.size > 1 and (node.looks_like_joint or outline.nodes[planned].looks_like_joint) {
      found.push(Link { from: number, to: planned })
    }
  }

  found
}

// A site goes by the number of its first node, which is a planned one if it has any.
fn sites_of_nodes(outline: Outline, cluster_of: [Size?]) -> List<Size> {
  var links = List<Link>(), first_of = Map<Size, Size>()
  for node, found in cluster_of {
    if found is some(cluster) {
      links.push(Link { from: node, to: first_of.get_or_insert(cluster, node) })
    }

    if outline.nodes[node].yard is some(yard) {
      links.push(Link { from: node, to: outline.yards[yard][0] })
    }
  }

  groups.label(outline.nodes.size, links)
}
