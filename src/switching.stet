// Works out which switches would join some terminals, or part them.
import graph
import ./groups { Link }

// The switches to flip, in ascending order.
pub type Change = List<Size>

// Opens each of a change's switches that's closed, and closes each that's open.
pub fn applied(positions: [Link], change: [Size]) -> List<Link> {
  require change.all(switch => switch < positions.size)
  claim result.size == positions.size
  claim every switch in 0..positions.size {
    result[switch].from == positions[switch].from
      and result[switch].to == positions[switch].to
      and (result[switch].is_closed != positions[switch].is_closed) == change.has(switch)
  }

  var links = copy positions
  for switch in change { links[switch].is_closed = not positions[switch].is_closed }
  links
}

// A change that's being built up, a step at a time.
pub type Draft {
  positions: [Link],
  yard_of: [Size],
  yard_switches: [List<Size>],
  flipped: Set<Size> = Set(),
}

pub fn Draft.new(positions: [Link], yard_of: [Size], yard_switches: [List<Size>]) -> Draft {
  Draft { positions, yard_of, yard_switches }
}

pub fn Draft.change(self) -> Change { @flipped.keys().sorted() }

fn Draft.flip(edit self, switch: Size) {
  if not @flipped.add(switch) { @flipped.retain(other => other != switch) }
}

// One yard as the draft leaves it, with its terminals numbered from 0.
type Yard { numbers: Map<Size, Size> = Map(), switches: List<Size> = [], links: List<Link> = [] }

fn Draft.yard_around(self, terminal: Size) -> Yard {
  var yard = Yard {}
  yard.numbers[terminal] = 0
  for switch in @yard_switches[@yard_of[terminal]] {
    link = @positions[switch]
    from = copy yard.numbers.get_or_insert(link.from, yard.numbers.size)
    to = copy yard.numbers.get_or_insert(link.to, yard.numbers.size)
    yard.switches.push(switch)
    yard.links.push(Link { from, to, is_closed: link.is_closed != @flipped.has(switch) })
  }

  yard
}

// Terminals of other yards are left out, since no switch here can affect them.
fn Yard.numbers_of(self, terminals: [Size]) -> List<Int> {
  terminals.filter_map(terminal => @numbers.get(terminal).map(number => Int(number)))
}

fn edges_of(links: [Link]) -> List<(Int, Int)> { links.map(link => (Int(link.from), Int(link.to))) }

fn network_of(node_count: Size, edges: [(Int, Int)]) -> graph.Network {
  graph.Network.undirected(node_count, edges) else panic("the edges join the yard's own terminals")
}

// How many more switches are worth closing to get around a junction that's shunned.
const detour_length = 4

// Closes the fewest switches that join two terminals, and returns false if none do. The way never
// touches the junction of a barred terminal, and seldom that of a shunned one.
pub fn Draft.join(
  edit self,
  from: Size,
  to: Size,
  barred: [Size] = [],
  shunned: [Size] = [],
) -> Bool {
  yard = @yard_around(from)
  goal = yard.numbers.get(to) else return false
  junction_of = groups.label(yard.numbers.size, yard.links)
  barred_junctions = Set.of(yard.numbers_of(barred).map(number => junction_of[number]))
  shunned_junctions = Set.of(yard.numbers_of(shunned).map(number => junction_of[number]))

  var switches = List<Size>(), links = List<Link>(), costs = List<u32>()
  for index, link in yard.links {
    ends = [junction_of[link.from], junction_of[link.to]]
    if ends.any(end => barred_junctions.has(end)) { continue }
    detours = ends.count(end => shunned_junctions.has(end)) * detour_length / 2
    switches.push(yard.switches[index])
    links.push(link)
    costs.push(if link.is_closed { 0 } else { u32(1 + detours) })
  }

  path =
    network_of(yard.numbers.size, edges_of(links)).shortest_path(0, goal, costs) else return false
  for edge in path.edges {
    if not links[edge].is_closed { @flip(switches[edge]) }
  }

  true
}

// Opens the fewest switches that part some terminals of one yard from others, as near to the first
// as it can. It returns false if a terminal is on both sides.
pub fn Draft.separate(edit self, ours: [Size], theirs: [Size]) -> Bool {
  if ours.any(terminal => theirs.has(terminal)) { return false }
  yard = @yard_around(ours.first() else return true)

  // This is a minimum cut. The edges to the source and the sink are too wide to be part of it.
  (source, sink) = (yard.numbers.size, yard.numbers.size + 1)
  edges = edges_of(yard.links)
    + yard.numbers_of(ours).map(number => (Int(source), number))
    + yard.numbers_of(theirs).map(number => (number, Int(sink)))
  var capacities = yard.links.map(link => u32(Int(link.is_closed)))
  capacities.grow_to(edges.size, u32(yard.links.size + 1))
  is_ours = network_of(sink + 1, edges).max_flow(source, sink, capacities).is_source_side
  for index, link in yard.links {
    if link.is_closed and is_ours[link.from] != is_ours[link.to] { @flip(yard.switches[index]) }
  }

  true
}

// For each terminal that's joined to some of these, the closed switches between it and each, in
// all.
pub fn Draft.distances(self, starts: [Size]) -> Map<Size, Int> {
  var distances = Map<Size, Int>()
  yard = @yard_around(starts.first() else return distances)
  edges = edges_of(yard.links.filter(link => link.is_closed))
  network = network_of(yard.numbers.size, edges)
  costs = List.filled(edges.size, u32(1))
  for start in yard.numbers_of(starts) {
    // allow(slow-guard): the list that it checks has one item.
    paths = network.shortest_paths([start], costs)
    for terminal, number in yard.numbers {
      if paths.cost(number) is some(cost) { distances.get_or_insert(terminal, 0) += cost }
    }
  }

  distances
}
