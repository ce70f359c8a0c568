// The search looks past junctions with just two lines, in the plan as well as in the switchyard.
// Once both ends of a planned chain of them are placed, this lays it along a run of segments.
part of clusters

// The branches that lead from a placed node to another, past nodes that aren't placed.
type Stretch { start: Size, branches: List<Branch> }

fn Stretch.end(self) -> Size { @branches[@branches.size - 1].far }

fn Stretch.nodes(self) -> List<Size> { [@start] + @branches.map(branch => branch.far) }

// One way to lay a chain. `nodes` has a node of the run for each of the chain's, with both ends.
type Way { run: Stretch, nodes: List<Size> }

// Lays the chains that lead from a cluster, and returns the clusters that it makes.
fn Search.lay_chains(edit self, cluster: Size) -> List<Size> {
  var made = List<Size>(), taken = Map<Size, Size>()  // The size of the chain that took each node.
  if not @outline.has_segments { return made }
  chains = @stretches(cluster, is_planned: true)
  if chains.is_empty() { return made }
  runs = @stretches(cluster, is_planned: false).group_by(run => @cluster_of[run.end()])
  for chain in chains.sorted_by(each => -each.branches.size) {
    if not @may_be_joint(chain.branches[0].far) { continue }
    alongside = runs.get(@cluster_of[chain.end()]) else continue
    ways = alongside.flat_map(run => ways_along(chain, run))
    chosen = ways
        .filter(way => not taken.has(way.run.branches[0].far))
        .min_by(way => (@outline.has_gap(way.run.branches), way.run.branches.size))
      else continue

    // A run that's taken would still do, if its chain could have this one in exchange.
    others = ways.filter(way => {
      taken.get(way.run.branches[0].far) is not some(size) or size <= chosen.run.branches.size
    })

    for index, planned in chain.nodes() {
      if others.any(way => way.nodes[index] != chosen.nodes[index]) { @guesses.push(planned) }
      if @may_be_joint(planned) {
        made.push(@assign(Move { nodes: [planned, chosen.nodes[index]] }))
      }
    }

    for branch in chosen.run.branches[..chosen.run.branches.size - 1] {
      taken[branch.far] = chain.branches.size
    }
  }

  made
}

// A chain can't be laid if it has too many junctions for its run, or other known matches. Those
// that are left at the end take what joints there are, one at a time.
fn Search.place_unlaid(edit self) {
  if not @outline.has_segments { return }
  @is_laying_over = true
  all = List.filled_by(@outline.nodes.size, node => Size(node))
  @spread(all.filter(node => @is_planned(node) and @may_be_joint(node)))
}

fn Search.stretches(self, cluster: Size, is_planned: Bool) -> List<Stretch> {
  var found = List<Stretch>()
  for start in @members[cluster] {
    if @is_planned(start) != is_planned { continue }
    for branch in @outline.nodes[start].branches {
      if not @may_be_joint(branch.far) { continue }
      stretch = Stretch { start, branches: @outline.run(branch, @cluster_of) }
      if @cluster_of[stretch.end()] is not none { found.push(stretch) }
    }
  }

  found
}

// The ways with each junction as near to the start as it can be, and as near to the end. There are
// none if the run is too short, or has other known matches than the chain.
fn ways_along(chain: Stretch, run: Stretch) -> List<Way> {
  lines = chain.branches.map(branch => branch.known)
  segments = run.branches.map(branch => branch.known)
  early = line_ends(lines, segments) else return []
  late = line_ends(lines.reversed(), segments.reversed()) else return []
  nodes = run.nodes()
  ways = [early, late.reversed().map(end => Size(segments.size - end))].map(ends => Way {
    run,
    nodes: ends.map(end => nodes[end]),
  })

  // The first is the same from either end, so that a switch elsewhere doesn't move the junctions.
  if chain.start <= chain.end() { ways } else { ways.reversed() }
}

// Gives each line as few segments as it can, and the last one the rest. Both lists have their known
// matches. It returns how many segments come before the first line, and before the end of each.
fn line_ends(lines: [Size?], segments: [Size?]) -> List<Size>? {
  var ends: List<Size> = [0]
  for index, line in lines {
    start = ends[index]
    if start == segments.size { return none }
    last = if line is none { start } else { try segments.find_last_where(each => each == line) }
    end = if index == lines.size - 1 { segments.size } else { last + 1 }
    if last < start or segments[start..end].any(each => each is not none and each != line) {
      return none
    }

    ends.push(end)
  }

  ends
}
