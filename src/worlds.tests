// Draws small grids that are wired at random, and works out what's true of them from the drawn
// lists, and not from the program's own idea of them.
import random { Rng }
import ./differences { Comparison }
import ./grid { Inputs, Kind }
import ./samples { inputs_of }

pub const terminal_count = 9

pub data Wire { kind: Kind, ends: List<Int> }
pub data Tie { from: Int, to: Int, is_closed: Bool }

pub data World {
  ties: List<Tie>,
  wires: List<Wire>,
  planned_wires: List<Wire>,
  planned: List<Int>,  // Each planned junction has the number and the voltage of some terminal.
  known_terminals: Map<Int, Int>,
  known_wires: Map<Int, Int>,
}

pub fn voltage_of(terminal: Int) -> Int {
  if terminal < 7 { 230 } else { 115 }
}

fn peer_of(edit rng: Rng, terminal: Int) -> Int {
  if terminal < 7 { (terminal + 1 + rng.below(6)) % 7 } else { 15 - terminal }
}

fn random_wire(edit rng: Rng) -> Wire {
  from = rng.below(terminal_count)
  match rng.below(7) {
    0 | 1 => Wire { kind: :load, ends: [from] }
    2 => Wire { kind: :generator, ends: [from] }
    3 => Wire { kind: :transformer, ends: [rng.below(7), 7 + rng.below(2)] }
    else => Wire { kind: :line, ends: [from, peer_of(edit rng, from)] }
  }
}

// The plan is a true picture of the switchyard, with some parallel circuits as one, until some
// switches move and some devices change.
pub fn random_world(seed: Int, upsets: Int) -> World {
  var rng = random.new(seed)
  var ties = List.filled_by(rng.below(9), _ => {
    from = rng.below(terminal_count)
    Tie { from, to: peer_of(edit rng, from), is_closed: rng.below(3) > 0 }
  })

  junction_of = merged(ties)
  var wires = List.filled_by(rng.below(11), _ => random_wire(edit rng))
  wires.retain(wire => wire.ends is not [a, b] or junction_of[a] != junction_of[b])
  planned_wires = wires.map(wire => Wire { ..wire, ends: wire.ends.map(end => junction_of[end]) })
  planned = Set.of(planned_wires.flat_map(wire => wire.ends)).keys()

  // Some branches get a further circuit, between any terminals of the same two junctions.
  var planned_as = List.filled_by(wires.size, number => Int(number))
  for number, wire in planned_wires {
    if wire.ends.size == 1 or rng.below(3) > 0 { continue }
    ends = wire.ends.map(junction => {
      terminal = rng.below(terminal_count)
      if junction_of[terminal] == junction { terminal } else { junction }
    })

    wires.push(Wire { ..wire, ends })
    planned_as.push(number)
  }

  var known_terminals = Map<Int, Int>(), known_wires = Map<Int, Int>()
  for _ in 0..rng.below(4) {
    terminal = rng.below(terminal_count)
    if planned.has(junction_of[terminal]) { known_terminals[terminal] = junction_of[terminal] }
  }

  for _ in 0..upsets {
    match rng.below(8) {
      0 => wires.push(random_wire(edit rng))
      1 => _ = wires.pop()
      2 if planned.size > 0 => {
        (terminal, junction) = (rng.below(terminal_count), planned[rng.below(planned.size)])
        if voltage_of(terminal) == voltage_of(junction) { known_terminals[terminal] = junction }
      }
      else => if ties.size > 0 {
        edit tie = ties[rng.below(ties.size)]
        tie.is_closed = not tie.is_closed
      }
    }
  }

  for number, wire in wires {
    if planned_wires.is_empty() or rng.below(6) > 0 { continue }
    other = if upsets == 0 { planned_as[number] } else { rng.below(planned_wires.size) }
    if wire.kind == planned_wires[other].kind
        and voltage_of(wire.ends[0]) == voltage_of(planned_wires[other].ends[0]) {
      known_wires[number] = other
    }
  }

  World { ties, wires, planned_wires, planned, known_terminals, known_wires }
}

// A true plan, and then some more loads and generators, most of them behind a switch.
pub fn world_with_feeders(seed: Int) -> World {
  var rng = random.new(seed), world = random_world(seed, seed % 2)
  for _ in 0..2 + rng.below(3) {
    tie = rng.choice(world.ties) else break
    kind: Kind = if rng.below(4) == 0 { :generator } else { :load }
    world.wires.push(Wire { kind, ends: [tie.to] })
  }

  world
}

// A true plan with several loads at each junction, and then some switches out of position.
pub fn world_with_outages(seed: Int) -> World {
  var rng = random.new(seed), world = random_world(seed, 0)
  junction_of = merged(world.ties)
  for terminal, junction in junction_of {
    if not world.planned.has(junction) or rng.below(4) == 0 { continue }
    world.wires.push(Wire { kind: :load, ends: [terminal] })
    world.planned_wires.push(Wire { kind: :load, ends: [junction] })
  }

  for edit tie in world.ties {
    if rng.below(2) == 0 { tie.is_closed = not tie.is_closed }
  }

  world
}

// Sets the switches as a line such as "open s1, s2, and close s3" says.
pub fn World.following(self, instructions: Str) -> World {
  var changed = copy self, is_closed = false
  for word in instructions.replace(",", "").words() {
    if word == "open" or word == "close" { is_closed = word == "close" }
    if word.trim_prefix("s").to_int() is some(number) { changed.ties[number].is_closed = is_closed }
  }

  changed
}

fn wires_text(wires: [Wire], prefix: Str) -> Text {
  var text = ""
  for number, wire in wires {
    text.add("{wire.kind.name} w{number} {wire.ends.map(end => "{prefix}{end}").join(" ")};")
  }

  text
}

pub fn World.inputs(self) -> Inputs {
  var switchyard = wires_text(@wires, "t"), plan = wires_text(@planned_wires, "P"), known = ""
  for terminal in 0..terminal_count {
    switchyard.add("terminal t{terminal} {voltage_of(terminal)};")
  }

  for number, tie in @ties {
    switchyard.add(
      "switch s{number} t{tie.from} t{tie.to} {if tie.is_closed { "closed" } else { "open" }};"
    )
  }

  for junction in @planned { plan.add("junction P{junction} {voltage_of(junction)};") }
  for terminal, junction in @known_terminals { known.add("terminal t{terminal} P{junction};") }
  for wire, planned in @known_wires { known.add("{@wires[wire].kind.name} w{wire} w{planned};") }
  inputs_of(switchyard, plan, known)
}

// Each terminal's junction, by spreading the lower number across closed switches.
pub fn merged(ties: [Tie]) -> List<Int> {
  var lowest = List.filled_by(terminal_count, terminal => Int(terminal))
  for _ in 0..terminal_count {
    for tie in ties.filter(each => each.is_closed) {
      lower = min(lowest[tie.from], lowest[tie.to])
      lowest[tie.from] = lower
      lowest[tie.to] = lower
    }
  }

  lowest
}

pub fn branches_of(wires: [Wire]) -> List<Tie> {
  wires
    .filter(wire => wire.ends.size == 2)
    .map(wire => Tie { from: wire.ends[0], to: wire.ends[1], is_closed: true })
}

pub fn World.owners(self, comparison: Comparison, terminal: Int) -> List<Int> {
  comparison.matching.owners_at(terminal).map(owner => @planned[owner])
}

pub fn World.is_wired_as(self, comparison: Comparison, wire: Wire, planned: Wire) -> Bool {
  wire.kind == planned.kind
    and wire.ends.flat_map(end => @owners(comparison, end)).sorted() == planned.ends.sorted()
}

// Whether two devices are one, or are equipment of one kind that a report has at the same place.
pub fn World.are_twins(self, report: Comparison, first: Size, second: Size) -> Bool {
  if first == second { return true }
  ([a], [b]) = (@wires[first].ends[..], @wires[second].ends[..]) else return false
  @wires[first].kind == @wires[second].kind
    and @owners(report, a).first() is some(owner)
    and @owners(report, b).first() == owner
}

// For each terminal, whether it's in an area that's out of service, as README.md defines one.
pub fn World.dead_terminals(self, comparison: Comparison) -> List<Bool> {
  matching = comparison.matching
  area_of = merged(@ties + branches_of(@wires))
  grid_of = merged(@ties.map(tie => Tie { ..tie, is_closed: true }) + branches_of(@wires))
  var needed = matching.pairing.main.filter_map(main => main.map(junction => Int(junction)))
  needed.extend(@known_terminals.keys())
  terminals = List.filled_by(terminal_count, terminal => Int(terminal))
  paired = terminals.filter(terminal => not @owners(comparison, terminal).is_empty())
  for number, wire in @wires {
    if matching.roles[number]?.is_required == true { needed.push(wire.ends[0]) }
  }

  terminals.map(terminal => {
    needed.all(other => area_of[other] != area_of[terminal])
      and paired.any(other => grid_of[other] == grid_of[terminal])
  })
}

// What a report should call a planned junction, as far as it's in the island of this terminal.
pub fn World.name_in_island(self, comparison: Comparison, planned: Int, terminal: Int) -> Text {
  island_of = merged(@ties + branches_of(@wires))
  pieces = Set.of(merged(@ties)).keys().filter(each => @owners(comparison, each).has(planned))
  inside = pieces.filter(each => island_of[each] == island_of[terminal]).map(each => "t{each}")
  if pieces.size == 1 { return "P{planned}" }
  "P{planned} ({if inside.size == 1 { "piece" } else { "pieces" }} {inside.join(", ")})"
}
