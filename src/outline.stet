// Both descriptions as one graph, and how alike two of its nodes look.
import ./grid { Device, Inputs, Kilovolts, Kind }
import ./junctions { Junctions, are_two_lines }

// One end of a line or a transformer. `far` is the node at the other.
pub data Branch { device: Size, kind: Kind, far: Size, known: Size? }

// A junction of either description.
pub data Node {
  yard: Size?,  // This is none for a planned junction.
  voltage: Kilovolts,
  equipment: List<Kind> = [],
  branches: List<Branch> = [],
  known: List<Size> = [],  // The planned devices here that known matches name.
  looks_like_joint: Bool = false,
  is_open_bay: Bool = false,
  has_gap: Bool = false,  // Whether it's two loose ends that face each other, taken as one.
}

// The planned junctions come first among the nodes, and keep their numbers.
pub data Outline {
  nodes: List<Node>,
  node_of: List<Size?>,     // For each junction of the switchyard.
  yards: List<List<Size>>,  // The nodes in each yard.
  lumped: List<Kind>,
  has_segments: Bool,
}

pub fn Outline.new(inputs: Inputs, junctions: Junctions) -> Outline {
  var nodes = inputs.plan.points.map(point => Node { yard: none, voltage: point.voltage })
  terminals = inputs.switchyard.model.points
  var node_of = List<Size?>.filled(terminals.size, none), yards = List<List<Size>>()
  var yard_numbers = List<Size?>.filled(terminals.size, none)
  in_use = junctions_in_use(inputs, junctions)
  gap_yards = yards_with_just_a_gap(inputs, junctions, in_use)
  for junction in in_use {
    edit number = yard_numbers[junctions.yard_of[junction]]
    yard = number else yards.size
    if yard == yards.size { yards.push([]) }
    number = yard
    has_gap = gap_yards.has(junctions.yard_of[junction])
    if has_gap and yards[yard].first() is some(node) {
      node_of[junction] = node
      continue
    }

    yards[yard].push(nodes.size)
    node_of[junction] = nodes.size
    is_open_bay = junctions.is_open_bay(junction)
    nodes.push(Node { yard, voltage: terminals[junction].voltage, is_open_bay, has_gap })
  }

  named = Set.of(inputs.known.devices.values())
  for number, device in inputs.plan.devices {
    attach(
      edit nodes,
      number,
      device.kind,
      device.ends,
      if named.has(number) { number } else { none },
    )
  }

  for number, device in inputs.switchyard.model.devices {
    attach(
      edit nodes,
      number,
      device.kind,
      device.ends.map(end => node_of[junctions.of_terminal[end]] else panic("it's in use")),
      inputs.known.devices.get(number),
    )
  }

  var outline = Outline {
    nodes,
    node_of,
    yards,
    lumped: inputs.allowances.lumped,
    has_segments: inputs.allowances.has_segments,
  }

  if inputs.allowances.has_segments { outline.mark_joint_lookalikes() }
  outline
}

// This is `Junctions.looks_like_joint` for nodes. With nothing paired yet, like has to be compared
// with like, so planned junctions are marked too, and so is a gap. A ring with no other kind of
// node is left unmarked, since there'd be nothing left of it.
fn Outline.mark_joint_lookalikes(edit self) {
  for edit node in @nodes {
    node.looks_like_joint = node.equipment.is_empty()
      and node.branches is [a, b]
      and are_two_lines((a.device, a.kind), (b.device, b.kind))
  }

  unplaced = List<Size?>.filled(@nodes.size, none)
  var is_reached = List.filled(@nodes.size, false)
  for node in @nodes {
    if node.looks_like_joint { continue }
    for branch in node.branches {
      for each in @run(branch, unplaced) { is_reached[each.far] = true }
    }
  }

  for number, reached in is_reached {
    if not reached { @nodes[number].looks_like_joint = false }
  }
}

// A node that looks like a joint is looked past until it's placed.
pub fn Outline.may_be_joint(self, node: Size, cluster_of: [Size?]) -> Bool {
  @nodes[node].looks_like_joint and cluster_of[node] is none
}

// Visits a branch, and each that carries on from it past such nodes. It returns where they end.
pub fn Outline.follow(self, start: Branch, cluster_of: [Size?], visit: fn(Branch)) -> Size {
  var branch = start
  loop {
    visit(branch)
    if not @may_be_joint(branch.far, cluster_of) { return branch.far }
    lines = @nodes[branch.far].branches
    branch = if lines[0].device == branch.device { lines[1] } else { lines[0] }
  }
}

pub fn Outline.far_end(self, start: Branch, cluster_of: [Size?]) -> Size {
  @follow(start, cluster_of, _ => {})
}

pub fn Outline.run(self, start: Branch, cluster_of: [Size?]) -> List<Branch> {
  var run = List<Branch>()
  _ = @follow(start, cluster_of, branch => run.push(branch))
  run
}

pub fn Outline.has_gap(self, run: [Branch]) -> Bool {
  run.any(branch => @nodes[branch.far].has_gap)
}

// Idle busbars and the gaps between open switches are left out, unless a yard has nothing else.
fn junctions_in_use(inputs: Inputs, junctions: Junctions) -> List<Size> {
  var is_used = junctions.attachments.map(attached => not attached.is_empty())
  for terminal, _ in inputs.known.terminals { is_used[junctions.of_terminal[terminal]] = true }
  var is_bare = List.filled(is_used.size, true), found = List<Size>()
  for junction, yard in junctions.yard_of {
    if is_used[junction] { is_bare[yard] = false }
  }

  for junction, yard in junctions.yard_of {
    if is_used[junction] or (junction == yard and is_bare[yard]) { found.push(junction) }
  }

  found
}

// With --segments, the yards that have two loose ends of lines and nothing else.
fn yards_with_just_a_gap(inputs: Inputs, junctions: Junctions, in_use: [Size]) -> Set<Size> {
  if not inputs.allowances.has_segments { return Set() }
  known = Set.of(inputs.known.terminals.map((terminal, _) => junctions.of_terminal[terminal]))
  var by_yard = in_use.group_by(junction => junctions.yard_of[junction])
  by_yard.retain((_, members) => {
    members.size == 2
      and members.all(each => junctions.has_just_one_line(each) and not known.has(each))
  })

  Set.of(by_yard.keys())
}

fn attach(edit nodes: [Node], device: Size, kind: Kind, ends: [Size], known: Size?) {
  for index, end in ends {
    if ends.size == 1 {
      nodes[end].equipment.push(kind)
    } else {
      nodes[end].branches.push(Branch { device, kind, far: ends[1 - index], known })
    }

    if known is some(planned) { nodes[end].known.push(planned) }
  }
}

pub type Feature =
  | equipment(Kind)
  | lumped(Kind)
  | known(Size)
  | branch_to_cluster(Kind, Size)
  | branch_to_unplaced(Kind, Kilovolts)

// What's attached to a node, and how many times.
pub type Profile = Map<Feature, Int>

// A spare line to a loose end would make a bus with two lines look like some other bus along them.
// So with --segments, a line that leads to nothing else counts in neither description.
fn Outline.may_be_spare(self, kind: Kind, far: Size) -> Bool {
  @has_segments
    and kind is :line
    and @nodes[far].branches.size == 1
    and @nodes[far].equipment.is_empty()
}

// `cluster_of` has the cluster of each node that has been placed so far.
pub fn Outline.profile(
  self,
  node: Size,
  cluster_of: [Size?],
  crosses_gaps: Bool = true,
) -> Profile {
  var profile = Profile(), seen = Set<(Kind, Size)>()
  for kind in @nodes[node].equipment {
    if @lumped.has(kind) { profile[:lumped(kind)] = 1 } else { profile.increment(:equipment(kind)) }
  }

  for planned in @nodes[node].known { profile.increment(:known(planned)) }
  for branch in @nodes[node].branches {
    if not crosses_gaps and @has_gap(@run(branch, cluster_of)) { continue }
    kind = branch.kind
    far = @follow(branch, cluster_of, each => {
      if each.known is some(planned) and each.known != branch.known { profile[:known(planned)] = 1 }
    })

    if cluster_of[far] is some(cluster) {
      profile.increment(:branch_to_cluster(kind, cluster))
    } else if not @may_be_spare(kind, far) and seen.add((kind, far)) {
      profile.increment(:branch_to_unplaced(kind, @nodes[far].voltage))
    }
  }

  profile
}

// A feature that names one place is better evidence than one that many nodes have.
fn Feature.weight(self) -> Int {
  match self {
    :equipment(_) | :lumped(_) | :branch_to_unplaced(_, _) => 1
    :branch_to_cluster(_, _) => 3
    :known(_) => 8
  }
}

// Parallel circuits and lumped equipment count once, since the plan may have them as one.
fn Feature.counted(self, count: Int) -> Int {
  match self {
    :equipment(_) | :branch_to_unplaced(_, _) => count
    :lumped(_) | :branch_to_cluster(_, _) | :known(_) => min(count, 1)
  }
}

// How many of one profile's features another has too, their weight, and how many it lacks.
pub data Cover { shared: Int = 0, weight: Int = 0, lacking: Int = 0 }

pub fn cover(wanted: Profile, offered: Profile) -> Cover {
  var result = Cover {}
  for feature, count in wanted {
    shared = feature.counted(min(count, offered.get(feature) else 0))
    result.shared += shared
    result.weight += shared * feature.weight()
    result.lacking += feature.counted(count) - shared
  }

  result
}

pub data Likeness { score: Int, is_exact: Bool }

pub fn likeness(a: Profile, b: Profile) -> Likeness {
  forward = cover(a, b)
  var unshared = -forward.shared  // This is `cover(b, a).lacking`, without its lookups.
  for feature, count in b { unshared += feature.counted(count) }
  mismatches = forward.lacking + unshared
  Likeness { score: forward.weight - mismatches, is_exact: mismatches == 0 }
}
