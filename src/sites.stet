// Works out roughly where each planned junction is in the switchyard. A cluster is some junctions
// of each description, all at one voltage, that look like the same place. Most have one of each. A
// site is the clusters that share yards, and junctions are only paired inside a site.
import ./clusters
import ./grid { Inputs }
import ./groups { Link }
import ./junctions { Junctions }
import ./outline { Outline }

pub data Sites {
  count: Size,
  of_terminal: List<Size>,
  of_planned: List<Size>,
  cluster_of_junction: List<Size?>,
  cluster_of_planned: List<Size?>,
}

pub fn locate(inputs: Inputs, junctions: Junctions) -> Sites {
  outline = Outline.new(inputs, junctions)
  cluster_of = clusters.find(outline, inputs.known.terminals.map((terminal, planned) => {
    Link {
      from: outline.node_of[junctions.of_terminal[terminal]] else panic("it's in use"),
      to: planned,
    }
  }))

  var links = List<Link>(), first_of = Map<Size, Size>()
  for node, found in cluster_of {
    if found is some(cluster) {
      links.push(Link { from: node, to: first_of.get_or_insert(cluster, node) })
    }

    if outline.nodes[node].yard is some(yard) {
      links.push(Link { from: node, to: outline.yards[yard][0] })
    }
  }

  // A site goes by the number of its first node. Every yard has a node, so all of these are set.
  site_of = groups.label(outline.nodes.size, links)
  var site_of_yard = List<Size>.filled(junctions.yard_of.size, 0)
  for junction, found in outline.node_of {
    if found is some(node) { site_of_yard[junctions.yard_of[junction]] = site_of[node] }
  }

  planned_count = inputs.plan.points.size
  Sites {
    count: site_of.size,
    of_terminal: junctions.yard_of.map(yard => site_of_yard[yard]),
    of_planned: copy site_of[..planned_count],
    cluster_of_junction: outline.node_of.map(node => cluster_of[try node]),
    cluster_of_planned: copy cluster_of[..planned_count],
  }
}
