// Works out roughly where each planned junction is in the switchyard. A site is some yards and some
// planned junctions, all at one voltage, and junctions are only paired inside a site.
//
// Most sites have one of each. Nodes that can't be told apart here share a site, and are sorted out
// later by the junctions that the switches really form. Nothing here depends on a switch's
// position, so the same sites serve for every switch change that's tried.
import ./grid { Inputs, Kilovolts }
import ./groups { Link }
import ./outline { Outline, Profile, cover, likeness }

pub data Sites { count: Size, of_terminal: List<Size>, of_planned: List<Size>, yard_of: List<Size> }

// Sites spread outward from the known matches, and then from any nodes that look the same.
pub fn locate(inputs: Inputs) -> Sites {
  var search = Search.new(Outline.new(inputs))
  yard_of = copy search.outline.yard_of
  node_count = search.outline.nodes.size

  var links = List<Link>(), matched = Map<Size, List<Size>>()
  for terminal, planned in inputs.known.terminals {
    links.push(Link { from: yard_of[terminal], to: planned })
  }

  for node, first in groups.label(node_count, links) { matched.get_or_insert(first, []).push(node) }
  for _, nodes in matched {
    if nodes.size > 1 { _ = search.place(Move { nodes }) }
  }

  search.spread(List.filled_by(node_count, node => Size(node)))
  for lookalikes in search.lookalikes() { search.restart_from(lookalikes) }

  // A node that matches nothing has a site to itself.
  var site_of = List<Size>(), count = search.members.size
  for found in search.site_of {
    site_of.push(found else count)
    if found is none { count += 1 }
  }

  of_terminal = yard_of.map(yard => site_of[yard])
  Sites { count, of_terminal, of_planned: copy site_of[..inputs.plan.points.size], yard_of }
}

type Search {
  outline: Outline,
  site_of: List<Size?>,
  members: List<List<Size>> = [],
  profiles: List<Profile>,         // Each node's profile, kept up to date as nodes are placed.
  holders: Map<Size, List<Size>>,  // The nodes that have each device of a known match.
}

// Puts some nodes in a site, or in a new one if that's none.
type Move { nodes: List<Size>, site: Size? = none }

// How sure a move is, least first. Sure moves are made first, since each is evidence for the rest.
type Certainty = outbid | tied | best | exact

type Proposal { move: Move, certainty: Certainty, score: Int }

fn Proposal.rank(self) -> (Int, Int) { (Int(@certainty), @score) }

// The places for a node that share the highest score.
type Choices { likeness: outline.Likeness, partners: List<Size> = [], sites: List<Size> = [] }

fn Search.new(take outline: Outline) -> Search {
  site_of = List<Size?>.filled(outline.nodes.size, none)
  profiles = List.filled_by(outline.nodes.size, node => outline.profile(node, site_of))
  var holders = Map<Size, List<Size>>()
  for number, node in outline.nodes {
    for device in node.known { holders.get_or_insert(device, []).push(number) }
  }

  Search { outline, site_of, profiles, holders }
}

fn Search.is_planned(self, node: Size) -> Bool { @outline.nodes[node].is_planned }

// The other description's nodes, at this node's voltage, that have the same known device or a
// branch to the same site.
fn Search.candidates(self, node: Size) -> Set<Size> {
  var found = Set<Size>()
  for feature, _ in @profiles[node] {
    if feature is :known(device) { found.extend(@holders[device]) }
    :branch_to_site(kind, site) = feature else continue
    for member in @members[site] {
      for (branch_kind, far) in @outline.nodes[member].branches {
        if branch_kind == kind { found.add(far) }
      }
    }
  }

  voltage = @outline.nodes[node].voltage
  found.retain(
    other => @is_planned(other) != @is_planned(node) and @outline.nodes[other].voltage == voltage
  )
  found
}

// A node may join a site that has most of its features to spare, as a yard does when only one of
// its two planned buses has been found.
fn Search.joining(self, node: Size, site: Size) -> outline.Likeness? {
  var spare = Profile()
  for member in @members[site] {
    sign = if @is_planned(member) == @is_planned(node) { -1 } else { 1 }
    for feature, count in @profiles[member] { spare.get_or_insert(feature, 0) += sign * count }
  }

  spare.retain((_, count) => count > 0)
  covered = cover(@profiles[node], spare)
  if covered.shared <= covered.lacking { return none }

  // The extra point makes a partner of its own win a tie.
  outline.Likeness { score: covered.weight - covered.lacking - 1, is_exact: false }
}

fn Search.choices(self, node: Size) -> Choices? {
  var best: Choices? = none, tried_sites = Set<Size>()
  for other in @candidates(node) {
    site = @site_of[other]
    fit = match site {
      some(placed) if tried_sites.add(placed) => @joining(node, placed) else continue
      some(_) => continue
      none => likeness(@profiles[node], @profiles[other])
    }

    if best is not some(so_far) or fit.score > so_far.likeness.score {
      best = Choices { likeness: fit }
    }

    if edit best is some(top) and fit.score == top.likeness.score {
      if site is some(placed) { top.sites.push(placed) } else { top.partners.push(other) }
    }
  }

  best
}

// If this node's best partner prefers some other place, this is that partner's proposal.
fn Search.propose(self, start: Size) -> Proposal? {
  var node = start, ours = try @choices(start)
  loop {
    partner = ours.partners.first() else break
    theirs = @choices(partner) else panic("a node is a candidate of its own candidates")
    if theirs.likeness.score <= ours.likeness.score {
      option_count = ours.partners.size + ours.sites.size + theirs.partners.size + theirs.sites.size
      move = Move { nodes: ours.partners + theirs.partners }
      return ours.proposal(move, is_outbid: node != start, is_tied: option_count > 2)
    }

    node = partner
    ours = theirs
  }

  move = Move { nodes: [node], site: ours.sites[0] }
  ours.proposal(move, is_outbid: node != start, is_tied: ours.sites.size > 1)
}

fn Choices.proposal(self, take move: Move, is_outbid: Bool, is_tied: Bool) -> Proposal {
  Proposal {
    move,
    certainty: certainty_of(is_outbid, is_tied, @likeness.is_exact),
    score: @likeness.score,
  }
}

table certainty_of(is_outbid: Bool, is_tied: Bool, is_exact: Bool) -> Certainty {
  true  | _     | _     => :outbid
  false | true  | _     => :tied
  false | false | false => :best
  false | false | true  => :exact
}

// Above this many branches, a node's neighbors aren't all ranked again whenever one is placed,
// which would take cubic time. They're still placed, but maybe later than they could have been.
const busy_branch_count = 32

// Makes a move, and returns the nodes whose proposals it may have changed.
fn Search.place(edit self, move: Move) -> List<Size> {
  site = move.site else @members.size
  if move.site is none { @members.push([]) }
  @members[site].extend(move.nodes)
  for node in move.nodes { @site_of[node] = site }

  var neighbors = Set<Size>()
  for member in @members[site] {
    for (_, far) in @outline.nodes[member].branches { neighbors.add(far) }
  }

  var affected = copy neighbors
  for neighbor in neighbors {
    @profiles[neighbor] = @outline.profile(neighbor, @site_of)
    branches = @outline.nodes[neighbor].branches
    if branches.size <= busy_branch_count { affected.extend(branches.map(((_, far)) => far)) }
  }

  affected.keys()
}

// Places every node that evidence leads to from these, the surest first.
fn Search.spread(edit self, take starts: List<Size>) {
  var changed = starts, waiting = Heap<((Int, Int), Size)>()
  loop {
    for node in changed {
      if @site_of[node] is none and @propose(node) is some(proposal) {
        waiting.push((proposal.rank(), node), (a, b) => a > b)
      }
    }

    changed.clear()
    (rank, node) = waiting.pop((a, b) => a > b) else return
    if @site_of[node] is not none { continue }
    proposal = @propose(node) else continue

    // A proposal that has become weaker while it waited goes back in line.
    if proposal.rank() >= rank { changed = @place(proposal.move) }
    changed.push(node)
  }
}

// Groups the unplaced nodes that look the same. The rarest and most detailed looks come first.
fn Search.lookalikes(self) -> List<List<Size>> {
  var by_look = Map<(Kilovolts, List<Text>), List<Size>>()
  for node, profile in @profiles {
    if @site_of[node] is not none { continue }
    look = profile.map((feature, count) => "{feature} {count}").sorted()
    by_look.get_or_insert((@outline.nodes[node].voltage, look), []).push(node)
  }

  by_look.values().sorted_by(nodes => (nodes.size, -@profiles[nodes[0]].values().sum()))
}

// Starts again in a part of the grid that nothing placed so far leads to.
fn Search.restart_from(edit self, lookalikes: [Size]) {
  nodes = lookalikes.filter(node => {
    @site_of[node] is none
      and @outline.nodes[node].branches.all(((_, far)) => @site_of[far] is none)
  })

  if nodes.any(node => @is_planned(node)) and nodes.any(node => not @is_planned(node)) {
    @spread(@place(Move { nodes }))
  }
}
