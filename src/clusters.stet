// Gathers the junctions of the two descriptions into clusters that look like the same place. Nodes
// that can't be told apart here share a cluster, and the pairing sorts them out.
import ./grid { Kilovolts }
import ./groups { Link }
import ./outline { Feature, Outline, Profile, cover, likeness }

// Returns each node's cluster. They spread outward from the nodes that are known to match, and then
// from any that look alike.
pub fn find(outline: Outline, known: [Link]) -> List<Size?> {
  var search = Search.new(outline), matched = Map<Size, List<Size>>()
  first_of = groups.label(outline.nodes.size, known)
  for link in known {
    for node in [link.from, link.to] { matched.get_or_insert(first_of[node], []).push_unique(node) }
  }

  for _, nodes in matched { _ = search.place(Move { nodes }) }
  search.spread(List.filled_by(outline.nodes.size, node => Size(node)))
  for lookalikes in search.lookalikes() { search.restart_from(lookalikes) }
  for resembling in search.resemblances() { search.restart_from(resembling) }
  take search.cluster_of
}

type Search {
  outline: read Outline,
  cluster_of: List<Size?>,
  members: List<List<Size>> = [],
  profiles: List<Profile>,         // Each node's profile, kept up to date as nodes are placed.
  holders: Map<Size, List<Size>>,  // The nodes that have each device of a known match.
}

// Puts some nodes in a cluster, or in a new one if that's none.
type Move { nodes: List<Size>, cluster: Size? = none }

// How sure a move is, least first. Sure moves are made first, since each is evidence for the rest.
type Certainty = outbid | tied | best | exact

type Proposal { move: Move, certainty: Certainty, score: Int }

fn Proposal.rank(self) -> (Int, Int) { (Int(@certainty), @score) }

// The places for a node that share the highest score.
type Choices { likeness: outline.Likeness, partners: List<Size> = [], clusters: List<Size> = [] }

fn Search.new(outline: Outline) -> Search {
  cluster_of = List<Size?>.filled(outline.nodes.size, none)
  profiles = List.filled_by(outline.nodes.size, node => outline.profile(node, cluster_of))
  var holders = Map<Size, List<Size>>()
  for number, node in outline.nodes {
    for device in node.known { holders.get_or_insert(device, []).push(number) }
  }

  Search { outline, cluster_of, profiles, holders }
}

fn Search.is_planned(self, node: Size) -> Bool { @outline.nodes[node].yard is none }

// The other description's nodes, at this node's voltage, that have the same known device or a
// branch to the same cluster.
fn Search.candidates(self, node: Size) -> Set<Size> {
  var found = Set<Size>()
  for feature, _ in @profiles[node] {
    if feature is :known(device) { found.extend(@holders[device]) }
    :branch_to_cluster(kind, cluster) = feature else continue
    for member in @members[cluster] {
      for (branch_kind, far) in @outline.nodes[member].branches {
        if branch_kind == kind { found.add(far) }
      }
    }
  }

  voltage = @outline.nodes[node].voltage
  found.retain(
    other => @is_planned(other) != @is_planned(node) and @outline.nodes[other].voltage == voltage
  )
  found
}

// A node may join a cluster that has most of its features to spare, as the second piece of a split
// junction does, or the second planned junction of a merged one.
fn Search.joining(self, node: Size, cluster: Size) -> outline.Likeness? {
  var spare = Profile()
  for member in @members[cluster] {
    sign = if @is_planned(member) == @is_planned(node) { -1 } else { 1 }
    for feature, count in @profiles[member] { spare.get_or_insert(feature, 0) += sign * count }
  }

  // Where both descriptions have a lumped kind already, more of it says nothing either way.
  var wanted = copy @profiles[node]
  wanted.retain((feature, _) => feature is not :lumped(_) or not @is_in_both(cluster, feature))
  spare.retain((_, count) => count > 0)
  covered = cover(wanted, spare)
  if covered.shared <= covered.lacking { return none }

  // Other things being equal, a partner of its own is best, and then a cluster in its own yard.
  yard = @outline.nodes[node].yard
  is_elsewhere =
    yard is not none and @members[cluster].all(member => @outline.nodes[member].yard != yard)
  penalty = if is_elsewhere { 2 } else { 1 }
  outline.Likeness { score: covered.weight - covered.lacking - penalty, is_exact: false }
}

fn Search.is_in_both(self, cluster: Size, feature: Feature) -> Bool {
  holders = @members[cluster].filter(member => @profiles[member].has(feature))
  holders.any(node => @is_planned(node)) and holders.any(node => not @is_planned(node))
}

const large_yard_size = 64

// The junctions that switches could join to this one. In a very large yard, that says little about
// where a junction belongs, and trying them all would take cubic time.
fn Search.yard_mates(self, node: Size) -> [Size] {
  yard = @outline.nodes[node].yard else return []
  if @outline.yards[yard].size <= large_yard_size { @outline.yards[yard] } else { [] }
}

fn Search.choices(self, node: Size) -> Choices? {
  var best: Choices? = none, tried_clusters = Set<Size>()
  placed_mates = @yard_mates(node).filter(mate => @cluster_of[mate] is not none)
  for other in @candidates(node).keys() + placed_mates {
    cluster = @cluster_of[other]
    fit = match cluster {
      some(placed) if tried_clusters.add(placed) => @joining(node, placed) else continue
      some(_) => continue
      none => likeness(@profiles[node], @profiles[other])
    }

    if best is not some(so_far) or fit.score > so_far.likeness.score {
      best = Choices { likeness: fit }
    }

    if edit best is some(top) and fit.score == top.likeness.score {
      if cluster is some(placed) { top.clusters.push(placed) } else { top.partners.push(other) }
    }
  }

  best
}

// If this node's best partner prefers some other place, this is that partner's proposal.
fn Search.propose(self, start: Size) -> Proposal? {
  var node = start, ours = try @choices(start)
  loop {
    partner = ours.partners.first() else break
    theirs = @choices(partner) else panic("a node is a candidate of its own candidates")
    if theirs.likeness.score <= ours.likeness.score {
      option_count =
        ours.partners.size + ours.clusters.size + theirs.partners.size + theirs.clusters.size
      move = Move { nodes: ours.partners + theirs.partners }
      return ours.proposal(move, is_outbid: node != start, is_tied: option_count > 2)
    }

    node = partner
    ours = theirs
  }

  move = Move { nodes: [node], cluster: ours.clusters[0] }
  ours.proposal(move, is_outbid: node != start, is_tied: ours.clusters.size > 1)
}

fn Choices.proposal(self, take move: Move, is_outbid: Bool, is_tied: Bool) -> Proposal {
  Proposal {
    move,
    certainty: certainty_of(is_outbid, is_tied, @likeness.is_exact),
    score: @likeness.score,
  }
}

table certainty_of(is_outbid: Bool, is_tied: Bool, is_exact: Bool) -> Certainty {
  true  | _     | _     => :outbid
  false | true  | _     => :tied
  false | false | false => :best
  false | false | true  => :exact
}

// Above this many branches, a node's neighbors aren't all ranked again whenever one is placed,
// which would take cubic time. They're still placed, but maybe later than they could have been.
const busy_branch_count = 32

// Makes a move, and returns the nodes whose proposals it may have changed.
fn Search.place(edit self, move: Move) -> List<Size> {
  cluster = move.cluster else @members.size
  if move.cluster is none { @members.push([]) }
  @members[cluster].extend(move.nodes)
  for node in move.nodes { @cluster_of[node] = cluster }

  var neighbors = Set<Size>()
  for member in @members[cluster] {
    for (_, far) in @outline.nodes[member].branches { neighbors.add(far) }
  }

  var affected = copy neighbors
  for neighbor in neighbors {
    @profiles[neighbor] = @outline.profile(neighbor, @cluster_of)
    branches = @outline.nodes[neighbor].branches
    if branches.size <= busy_branch_count { affected.extend(branches.map(((_, far)) => far)) }
  }

  for member in @members[cluster] { affected.extend(@yard_mates(member)) }
  affected.keys()
}

// Places every node that evidence leads to from these, the surest first.
fn Search.spread(edit self, take starts: List<Size>) {
  var changed = starts, waiting = Heap<((Int, Int), Size)>()
  var at_front = Set<Size>()  // These wait with an exact match, so ranking them again gains little.
  loop {
    for node in changed {
      if @cluster_of[node] is not none or at_front.has(node) { continue }
      proposal = @propose(node) else continue
      waiting.push((proposal.rank(), node), (a, b) => a > b)
      if proposal.certainty is :exact { at_front.add(node) }
    }

    changed.clear()
    (rank, node) = waiting.pop((a, b) => a > b) else return
    _ = at_front.swap_remove(node)
    if @cluster_of[node] is not none { continue }
    proposal = @propose(node) else continue

    // A proposal that has become weaker while it waited goes back in line.
    if proposal.rank() >= rank { changed = @place(proposal.move) }
    changed.push(node)
  }
}

// Whether nothing that's been placed so far leads to this node.
fn Search.is_remote(self, node: Size) -> Bool {
  @cluster_of[node] is none
    and @outline.nodes[node].branches.all(((_, far)) => @cluster_of[far] is none)
}

// Groups the remote nodes that look the same. The rarest and most detailed looks come first.
fn Search.lookalikes(self) -> List<List<Size>> {
  var by_look = Map<(Kilovolts, List<Text>), List<Size>>()
  for node, profile in @profiles {
    if not @is_remote(node) { continue }
    look = profile.map((feature, count) => "{feature} {count}").sorted()
    by_look.get_or_insert((@outline.nodes[node].voltage, look), []).push(node)
  }

  by_look.values().sorted_by(nodes => (nodes.size, -@profiles[nodes[0]].values().sum()))
}

// Groups each look of the plan's with the nearest of the switchyard's, if the two have more in
// common than not. The nearest come first.
fn Search.resemblances(self) -> List<List<Size>> {
  looks = @lookalikes()
  var found = List<(Int, List<Size>)>()
  for planned in looks.filter(nodes => @is_planned(nodes[0])) {
    voltage = @outline.nodes[planned[0]].voltage
    others = looks.filter(
      nodes => not @is_planned(nodes[0]) and @outline.nodes[nodes[0]].voltage == voltage
    )
    nearest = others.max_by(nodes => likeness(@profiles[planned[0]], @profiles[nodes[0]]).score)
      else continue
    score = likeness(@profiles[planned[0]], @profiles[nearest[0]]).score
    if score >= 0 { found.push((score, planned + nearest)) }
  }

  found.sorted_by(((score, _)) => -score).map(((_, nodes)) => nodes)
}

// Starts again in a part of the grid that's still remote.
fn Search.restart_from(edit self, lookalikes: [Size]) {
  nodes = lookalikes.filter(node => @is_remote(node))
  if nodes.any(node => @is_planned(node)) and nodes.any(node => not @is_planned(node)) {
    @spread(@place(Move { nodes }))
  }
}
