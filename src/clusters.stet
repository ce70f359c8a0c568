// Gathers the junctions of the two descriptions into clusters that look like the same place. Nodes
// that can't be told apart here share a cluster, and the pairing sorts them out.
import ./grid { Kilovolts }
import ./groups { Link }
import ./outline { Branch, Feature, Outline, Profile, cover, likeness }

part clusters/chains

// `guesses` are the planned junctions that would have done as well elsewhere along a line.
pub data Clusters { of_node: List<Size?>, guesses: List<Size> }

// Clusters spread outward from the nodes that are known to match, and then from any that look
// alike.
pub fn find(outline: Outline, known: [Link]) -> Clusters {
  var search = Search.new(outline), matched = Map<Size, List<Size>>()
  first_of = groups.label(outline.nodes.size, known)
  for link in known {
    for node in [link.from, link.to] { matched.get_or_insert(first_of[node], []).push_unique(node) }
  }

  starts = matched.map((_, nodes) => search.assign(Move { nodes }))
  for cluster in starts { _ = search.settle(cluster) }
  search.spread(List.filled_by(outline.nodes.size, node => Size(node)))
  for lookalikes in search.lookalikes() { search.restart_from(lookalikes) }
  for resembling in search.resemblances() { search.restart_from(resembling) }
  search.place_unlaid()
  Clusters { of_node: take search.cluster_of, guesses: take search.guesses }
}

type Search {
  outline: read Outline,
  cluster_of: List<Size?>,
  members: List<List<Size>> = [],
  profiles: List<Profile>,         // Each node's profile, kept up to date as nodes are placed.
  holders: Map<Size, List<Size>>,  // The nodes that have each device of a known match.
  beside_gaps: Set<Size> = Set(),  // The nodes that have a line with a gap in it.
  is_laying_over: Bool = false,
  guesses: List<Size> = [],
}

// Puts some nodes in a cluster, or in a new one if that's none.
type Move { nodes: List<Size>, cluster: Size? = none }

// How sure a move is, least first. Sure moves are made first, since each is evidence for the rest.
type Certainty = outbid | tied | best | exact

type Proposal { move: Move, certainty: Certainty, score: Int }

fn Proposal.rank(self) -> (Int, Int) { (Int(@certainty), @score) }

// The places for a node that share the highest score.
type Choices { likeness: outline.Likeness, partners: List<Size> = [], clusters: List<Size> = [] }

fn Search.new(outline: Outline) -> Search {
  cluster_of = List<Size?>.filled(outline.nodes.size, none)
  profiles = List.filled_by(outline.nodes.size, node => outline.profile(node, cluster_of))
  var holders = Map<Size, List<Size>>()
  for node, profile in profiles {
    for feature, _ in profile {
      if feature is :known(device) { holders.get_or_insert(device, []).push(node) }
    }
  }

  var beside_gaps = Set<Size>()
  for node in outline.nodes {
    if not node.has_gap { continue }
    for branch in node.branches {
      beside_gaps.extend(outline.run(branch, cluster_of).map(each => each.far))
    }
  }

  Search { outline, cluster_of, profiles, holders, beside_gaps }
}

fn Search.is_planned(self, node: Size) -> Bool { @outline.nodes[node].yard is none }

fn Search.may_be_joint(self, node: Size) -> Bool { @outline.may_be_joint(node, @cluster_of) }

// Adds the nodes that a branch leads to, and past.
fn Search.add_reached(self, edit found: Set<Size>, start: Branch) {
  _ = @outline.follow(start, @cluster_of, branch => { found.add(branch.far) })
}

// The other description's nodes, at this node's voltage, that have the same known device or a
// branch to the same cluster. Two that both look like joints are left to `lay_chains`.
fn Search.candidates(self, node: Size) -> Set<Size> {
  var found = Set<Size>()
  for feature, _ in @profiles[node] {
    if feature is :known(device) {
      found.extend(@holders[device].filter(holder => @profiles[holder].has(feature)))
    }

    :branch_to_cluster(kind, cluster) = feature else continue
    for member in @members[cluster] {
      for branch in @outline.nodes[member].branches {
        if branch.kind == kind { @add_reached(edit found, branch) }
      }
    }
  }

  voltage = @outline.nodes[node].voltage
  found.retain(
    other => @is_planned(other) != @is_planned(node) and @outline.nodes[other].voltage == voltage
  )
  if @may_be_joint(node) and not @is_laying_over { found.retain(other => not @may_be_joint(other)) }
  found
}

// How alike two nodes of different descriptions are, if neither is placed. One that looks like a
// joint is a last resort, and a joint is no partner for a junction that lacks either of its lines.
fn Search.partnering(self, node: Size, other: Size) -> outline.Likeness? {
  plain = likeness(@profiles[node], @profiles[other])
  if not @outline.has_segments { return plain }
  (actual, planned) = if @is_planned(node) { (other, node) } else { (node, other) }
  var score = plain.score
  if @beside_gaps.has(actual) and not @may_be_joint(actual) {
    // A line that's open between segments may be a spare, so it's never part of a sure match.
    closed =
      likeness(@outline.profile(actual, @cluster_of, crosses_gaps: false), @profiles[planned])
    if closed.is_exact { return closed }
    score = max(closed.score, score - 1)
  } else if @may_be_joint(actual) and @may_be_joint(planned) {
    // Along one run, only the known matches of their own two lines tell junctions apart.
    known = @outline.nodes[planned].known
    score += @outline.nodes[actual].known.count(device => known.has(device))
  } else if plain.is_exact {
    return plain
  }

  if @yard_profile(actual) is some(whole) {
    score = max(score, likeness(whole, @profiles[planned]).score)
  } else if @may_be_joint(actual) {
    if cover(@profiles[actual], @profiles[planned]).lacking > 0 { return none }
    score -= 1
  }

  outline.Likeness { ..plain, score: score - Int(@may_be_joint(planned)) }
}

// An open breaker can make a bus look like a joint, or less like itself than a joint does. So this
// has all that's still to be placed in a node's yard. It's none if that's just the node, or two
// buses.
fn Search.yard_profile(self, node: Size) -> Profile? {
  mates = @yard_mates(node).filter(mate => @cluster_of[mate] is none)
  bus_count = mates.count(mate => not @outline.nodes[mate].is_open_bay)
  if mates.size <= 1 or bus_count > 1 { return none }
  var whole = Profile()
  for mate in mates {
    for feature, count in @profiles[mate] { whole.get_or_insert(feature, 0) += count }
  }

  whole
}

// A node may join a cluster that has most of its features to spare, as the second piece of a split
// junction does, or the second planned junction of a merged one.
fn Search.joining(self, node: Size, cluster: Size) -> outline.Likeness? {
  var spare = Profile()
  for member in @members[cluster] {
    sign = if @is_planned(member) == @is_planned(node) { -1 } else { 1 }
    for feature, count in @profiles[member] { spare.get_or_insert(feature, 0) += sign * count }
  }

  // Where both descriptions have a lumped kind already, its number says nothing. It only counts
  // against a node that has no better sign of belonging here than a further circuit.
  spare.retain((feature, count) => count > 0 and not @is_lumped_in(cluster, feature))
  var wanted = copy @profiles[node]
  if wanted.any((feature, _) => spare.has(feature) and not @is_in_both(cluster, feature)) {
    wanted.retain((feature, _) => not @is_lumped_in(cluster, feature))
  }

  covered = cover(wanted, spare)
  if covered.shared <= covered.lacking { return none }

  // Other things being equal, a partner of its own is best, and then a cluster in its own yard.
  yard = @outline.nodes[node].yard
  is_elsewhere =
    yard is not none and @members[cluster].all(member => @outline.nodes[member].yard != yard)
  if is_elsewhere and @may_be_joint(node) { return none }
  penalty = if is_elsewhere { 2 } else { 1 }
  outline.Likeness { score: covered.weight - covered.lacking - penalty, is_exact: false }
}

fn Search.is_lumped_in(self, cluster: Size, feature: Feature) -> Bool {
  feature is :lumped(_) and @is_in_both(cluster, feature)
}

fn Search.is_in_both(self, cluster: Size, feature: Feature) -> Bool {
  holders = @members[cluster].filter(member => @profiles[member].has(feature))
  holders.any(node => @is_planned(node)) and holders.any(node => not @is_planned(node))
}

const large_yard_size = 64

// The junctions that switches could join to this one. In a very large yard, that says little about
// where a junction belongs, and trying them all would take cubic time.
fn Search.yard_mates(self, node: Size) -> [Size] {
  yard = @outline.nodes[node].yard else return []
  if @outline.yards[yard].size <= large_yard_size { @outline.yards[yard] } else { [] }
}

fn Search.choices(self, node: Size) -> Choices? {
  var best: Choices? = none, tried_clusters = Set<Size>()
  placed_mates = @yard_mates(node).filter(mate => @cluster_of[mate] is not none)
  for other in @candidates(node).keys() + placed_mates {
    cluster = @cluster_of[other]
    fit = match cluster {
      some(placed) if tried_clusters.add(placed) => @joining(node, placed) else continue
      some(_) => continue
      none => @partnering(node, other) else continue
    }

    if best is not some(so_far) or fit.score > so_far.likeness.score {
      best = Choices { likeness: fit }
    }

    if edit best is some(top) and fit.score == top.likeness.score {
      if cluster is some(placed) { top.clusters.push(placed) } else { top.partners.push(other) }
    }
  }

  best
}

// If this node's best partner prefers some other place, this is that partner's proposal.
fn Search.propose(self, start: Size) -> Proposal? {
  if @may_be_joint(start) and not @may_be_bus(start) { return none }
  var node = start, ours = try @choices(start)
  loop {
    partner = ours.partners.first() else break
    theirs = @choices(partner) else panic("a node is a candidate of its own candidates")
    if theirs.likeness.score <= ours.likeness.score {
      option_count =
        ours.partners.size + ours.clusters.size + theirs.partners.size + theirs.clusters.size
      move = Move { nodes: ours.partners + theirs.partners }
      return ours.proposal(move, is_outbid: node != start, is_tied: option_count > 2)
    }

    node = partner
    ours = theirs
  }

  move = Move { nodes: [node], cluster: ours.clusters[0] }
  ours.proposal(move, is_outbid: node != start, is_tied: ours.clusters.size > 1)
}

// Most nodes that look like joints have no reason to be placed, unless another node chooses them.
fn Search.may_be_bus(self, node: Size) -> Bool {
  if not @is_planned(node) { return @yard_mates(node).size > 1 }
  @outline.nodes[node].branches.any(branch => @cluster_of[branch.far] is not none)
}

fn Choices.proposal(self, take move: Move, is_outbid: Bool, is_tied: Bool) -> Proposal {
  Proposal {
    move,
    certainty: certainty_of(is_outbid, is_tied, @likeness.is_exact),
    score: @likeness.score,
  }
}

table certainty_of(is_outbid: Bool, is_tied: Bool, is_exact: Bool) -> Certainty {
  true  | _     | _     => :outbid
  false | true  | _     => :tied
  false | false | false => :best
  false | false | true  => :exact
}

// Above this many branches, a node's neighbors aren't all ranked again whenever one is placed,
// which would take cubic time. They're still placed, but maybe later than they could have been.
const busy_branch_count = 32

// Makes a move, and returns the nodes whose proposals it may have changed.
fn Search.place(edit self, move: Move) -> List<Size> {
  if not move.nodes.any(node => @may_be_joint(node)) { return @settle(@assign(move)) }
  @settle(@assign(Move { ..move, nodes: @one_from_each_run(move.nodes) }))
}

// Of equal choices along one run of lines, only one can be right. This prefers one that isn't like
// a joint, and then one with more in its yard. The others are dropped.
fn Search.one_from_each_run(edit self, nodes: [Size]) -> List<Size> {
  var kept = nodes.filter(node => not @may_be_joint(node)), rivals = Set<Size>()
  for node in nodes.filter(each => @may_be_joint(each)).sorted_by(each => -@yard_mates(each).size) {
    if rivals.has(node) { continue }
    var along = Set<Size>()
    for branch in @outline.nodes[node].branches { @add_reached(edit along, branch) }
    rivals.add_all(along)
    if kept.any(other => along.has(other)) { continue }
    kept.push(node)
    if nodes.any(other => along.has(other) and @yard_mates(other).size == @yard_mates(node).size) {
      @guesses.extend(nodes.filter(each => @is_planned(each)))
    }
  }

  kept
}

// Returns the cluster that the nodes are now in.
fn Search.assign(edit self, move: Move) -> Size {
  cluster = move.cluster else @members.size
  if move.cluster is none { @members.push([]) }
  @members[cluster].extend(move.nodes)
  for node in move.nodes { @cluster_of[node] = cluster }
  cluster
}

// Follows up a change to a cluster, and returns the nodes whose proposals it may have changed.
fn Search.settle(edit self, cluster: Size) -> List<Size> {
  members = ([cluster] + @lay_chains(cluster)).flat_map(each => @members[each])
  var neighbors = Set<Size>()
  for member in members {
    for branch in @outline.nodes[member].branches { @add_reached(edit neighbors, branch) }
  }

  var affected = copy neighbors
  for neighbor in neighbors {
    @profiles[neighbor] = @outline.profile(neighbor, @cluster_of)
    branches = @outline.nodes[neighbor].branches
    if branches.size > busy_branch_count or @may_be_joint(neighbor) { continue }
    for branch in branches { @add_reached(edit affected, branch) }
  }

  for member in members { affected.extend(@yard_mates(member)) }
  affected.keys()
}

// Places every node that evidence leads to from these, the surest first.
fn Search.spread(edit self, take starts: List<Size>) {
  var changed = starts, waiting = Heap<((Int, Int), Size)>()
  var at_front = Set<Size>()  // These wait with an exact match, so ranking them again gains little.
  loop {
    for node in changed {
      if @cluster_of[node] is not none or at_front.has(node) { continue }
      proposal = @propose(node) else continue
      waiting.push((proposal.rank(), node), (a, b) => a > b)
      if proposal.certainty is :exact { at_front.add(node) }
    }

    changed.clear()
    (rank, node) = waiting.pop((a, b) => a > b) else return
    _ = at_front.swap_remove(node)
    if @cluster_of[node] is not none { continue }
    proposal = @propose(node) else continue

    // A proposal that has become weaker while it waited goes back in line.
    if proposal.rank() >= rank { changed = @place(proposal.move) }
    changed.push(node)
  }
}

// Whether nothing that's been placed so far leads to this node.
fn Search.is_remote(self, node: Size) -> Bool {
  @cluster_of[node] is none
    and not @may_be_joint(node)
    and @outline.nodes[node].branches.all(branch => {
      @cluster_of[@outline.far_end(branch, @cluster_of)] is none
    })
}

// Groups the remote nodes that look the same. The rarest and most detailed looks come first.
fn Search.lookalikes(self) -> List<List<Size>> {
  var by_look = Map<(Kilovolts, List<Text>), List<Size>>()
  for node, profile in @profiles {
    if not @is_remote(node) { continue }
    look = profile.map((feature, count) => "{feature} {count}").sorted()
    by_look.get_or_insert((@outline.nodes[node].voltage, look), []).push(node)
  }

  by_look.values().sorted_by(nodes => (nodes.size, -@profiles[nodes[0]].values().sum()))
}

// Groups each look of the plan's with the nearest of the switchyard's, if the two have more in
// common than not. The nearest come first.
fn Search.resemblances(self) -> List<List<Size>> {
  looks = @lookalikes()
  var found = List<(Int, List<Size>)>()
  for planned in looks.filter(nodes => @is_planned(nodes[0])) {
    voltage = @outline.nodes[planned[0]].voltage
    others = looks.filter(
      nodes => not @is_planned(nodes[0]) and @outline.nodes[nodes[0]].voltage == voltage
    )
    nearest = others.max_by(nodes => likeness(@profiles[planned[0]], @profiles[nodes[0]]).score)
      else continue
    score = likeness(@profiles[planned[0]], @profiles[nearest[0]]).score
    if score >= 0 { found.push((score, planned + nearest)) }
  }

  found.sorted_by(((score, _)) => -score).map(((_, nodes)) => nodes)
}

// Starts again in a part of the grid that's still remote.
fn Search.restart_from(edit self, lookalikes: [Size]) {
  nodes = lookalikes.filter(node => @is_remote(node))
  if nodes.any(node => @is_planned(node)) and nodes.any(node => not @is_planned(node)) {
    @spread(@place(Move { nodes }))
  }
}
