// Both descriptions as one graph, and how alike two of its nodes look.
//
// A yard is all the terminals that switches could join, whatever their positions. The graph has a
// node for each yard and each planned junction, so an open switch doesn't change how a node looks.
import ./grid { Device, Inputs, Kilovolts, Kind }
import ./groups { Link }

pub data Node {
  is_planned: Bool,
  voltage: Kilovolts,
  equipment: List<Kind> = [],
  branches: List<(Kind, Size)> = [],  // Each has the node at its far end.
  known: List<Size> = [],             // The planned devices here that known matches name.
}

// The planned junctions come first among the nodes, and keep their numbers.
pub data Outline { nodes: List<Node>, yard_of: List<Size> }

pub fn Outline.new(inputs: Inputs) -> Outline {
  var nodes = inputs.plan.points.map(point => Node { is_planned: true, voltage: point.voltage })
  terminals = inputs.switchyard.model.points
  all_closed = inputs.switchyard.positions().map(link => Link { ..link, is_closed: true })
  var yards = Map<Size, Size>(), yard_of = List<Size>()
  for terminal, first in groups.label(terminals.size, all_closed) {
    yard = yards.get_or_insert(first, nodes.size)
    if yard == nodes.size {
      nodes.push(Node { is_planned: false, voltage: terminals[terminal].voltage })
    }

    yard_of.push(yard)
  }

  named = Set.of(inputs.known.devices.values())
  for number, device in inputs.plan.devices {
    attach(edit nodes, device.kind, device.ends, if named.has(number) { number } else { none })
  }

  for number, device in inputs.switchyard.model.devices {
    attach(
      edit nodes,
      device.kind,
      device.ends.map(end => yard_of[end]),
      inputs.known.devices.get(number),
    )
  }

  Outline { nodes, yard_of }
}

fn attach(edit nodes: [Node], kind: Kind, ends: [Size], known: Size?) {
  for index, end in ends {
    if ends.size == 1 {
      nodes[end].equipment.push(kind)
    } else {
      nodes[end].branches.push((kind, ends[1 - index]))
    }

    if known is some(planned) { nodes[end].known.push(planned) }
  }
}

pub type Feature =
  | equipment(Kind)
  | known(Size)
  | branch_to_site(Kind, Size)
  | branch_to_unplaced(Kind, Kilovolts)

// What's attached to a node, and how many times.
pub type Profile = Map<Feature, Int>

// `site_of` has the site of each node that has been placed so far.
pub fn Outline.profile(self, node: Size, site_of: [Size?]) -> Profile {
  var profile = Profile(), seen = Set<(Kind, Size)>()
  for kind in @nodes[node].equipment { profile.increment(:equipment(kind)) }
  for planned in @nodes[node].known { profile.increment(:known(planned)) }
  for (kind, far) in @nodes[node].branches {
    if site_of[far] is some(site) {
      profile.increment(:branch_to_site(kind, site))
    } else if seen.add((kind, far)) {
      profile.increment(:branch_to_unplaced(kind, @nodes[far].voltage))
    }
  }

  profile
}

// A feature that names one place is better evidence than one that many nodes have.
fn Feature.weight(self) -> Int {
  match self {
    :equipment(_) | :branch_to_unplaced(_, _) => 1
    :branch_to_site(_, _) => 3
    :known(_) => 8
  }
}

// Parallel circuits count once, since the plan may have them as one.
fn Feature.counted(self, count: Int) -> Int {
  match self {
    :equipment(_) | :branch_to_unplaced(_, _) => count
    :branch_to_site(_, _) | :known(_) => min(count, 1)
  }
}

// How many of one profile's features another has too, their weight, and how many it lacks.
pub data Cover { shared: Int = 0, weight: Int = 0, lacking: Int = 0 }

pub fn cover(wanted: Profile, offered: Profile) -> Cover {
  var result = Cover {}
  for feature, count in wanted {
    shared = feature.counted(min(count, offered.get(feature) else 0))
    result.shared += shared
    result.weight += shared * feature.weight()
    result.lacking += feature.counted(count) - shared
  }

  result
}

pub data Likeness { score: Int, is_exact: Bool }

pub fn likeness(a: Profile, b: Profile) -> Likeness {
  forward = cover(a, b)
  mismatches = forward.lacking + cover(b, a).lacking
  Likeness { score: forward.weight - mismatches, is_exact: mismatches == 0 }
}
