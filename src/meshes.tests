// Draws meshed grids whose plans are true, as the lines of the three files.
import random { Rng }
import ./grid { Allowances, Inputs }
import ./samples { inputs_of }

pub data Tie { name: Text, from: Text, to: Text, is_closed: Bool }

pub data Mesh {
  wiring: List<Text> = [],  // All of the switchyard but its switches.
  ties: List<Tie> = [],
  plan: List<Text> = [],
  known: List<Text> = [],
  allowances: Allowances = Allowances {},  // The switchyard is drawn with what these allow.
}

pub fn Mesh.switchyard(self) -> List<Text> {
  @wiring + @ties.map(tie => {
    "switch {tie.name} {tie.from} {tie.to} {if tie.is_closed { "closed" } else { "open" }}"
  })
}

pub fn Mesh.inputs(self) -> Inputs {
  inputs_of(@switchyard().join(";"), @plan.join(";"), @known.join(";"), @allowances)
}

pub fn Mesh.flip(edit self, number: Int) { @ties[number].is_closed = not @ties[number].is_closed }

// Returns a new terminal, which a switch joins to this one.
fn Mesh.bay(edit self, terminal: Str, is_closed: Bool) -> Text {
  bay = "u{@ties.size}"
  @wiring.push("terminal {bay} 230")
  @ties.push(Tie { name: "s{@ties.size}", from: terminal, to: bay, is_closed })
  bay
}

// Some ends are behind a breaker. A spare's first end always is, and that one is open.
fn Mesh.add_device(edit self, edit rng: Rng, kind: Str, bars: [Bar], part: Part) {
  name = "d{@wiring.size}"
  var ends = List<Text>()
  for bar in bars {
    is_out = part is :spare and ends.is_empty()
    ends.push(if is_out or rng.below(4) == 0 { @bay(bar.name, not is_out) } else { bar.name })
  }

  if kind == "line" and @allowances.has_segments {
    ends[0] = @add_segments(edit rng, name, ends[0])
  }

  @wiring.push("{kind} {name} {ends.join(" ")}")
  if part is not :planned { return }
  @plan.push("{kind} {name} {bars.map(bar => bar.planned).join(" ")}")
  if rng.below(40) == 0 { @known.push("{kind} {name} {name}") }
}

// Adds up to two segments that lead on from a terminal, and returns the terminal where they end. A
// joint may have a closed switch in it, or a spare load behind an open one.
fn Mesh.add_segments(edit self, edit rng: Rng, name: Str, start: Str) -> Text {
  var end = Text(start)
  for number in 0..rng.below(3) {
    joint = "j{name}.{number}"
    @wiring += ["terminal {joint} 230", "line {name}.{number} {end} {joint}"]
    if rng.below(8) == 0 { @wiring.push("load {joint} {@bay(joint, false)}") }
    end = if rng.below(3) == 0 { @bay(joint, true) } else { joint }
  }

  end
}

fn Mesh.add_loads(edit self, edit rng: Rng, bar: Bar) {
  @add_device(edit rng, "load", [bar], :planned)
  if not @allowances.lumped.has(:load) { return }
  for _ in 0..rng.below(4) {
    @add_device(edit rng, "load", [bar], if rng.below(6) == 0 { :planned } else { :further })
  }
}

type Bar { name: Text, planned: Text }
type Part = planned | further | spare

// Adds this many bars, each with a line to an earlier one unless a coupler joins them. Their names
// begin with `prefix`, and the first is a known match.
pub fn Mesh.add_area(edit self, edit rng: Rng, prefix: Str, bar_count: Int) {
  var bars = List<Bar>()
  for number in 0..bar_count {
    name = "{prefix}{number}"
    has_coupler = number > 1 and rng.below(3) == 0
    is_closed = has_coupler and rng.below(2) == 0
    bar = Bar { name, planned: if is_closed { bars[number - 1].planned } else { "P{name}" } }
    @wiring.push("terminal {name} 230")
    if not is_closed { @plan.push("junction {bar.planned} 230") }
    if has_coupler {
      @ties.push(Tie { name: "s{@ties.size}", from: bars[number - 1].name, to: name, is_closed })
    }

    others = bars.filter(other => other.planned != bar.planned)
    for _ in 0..min(others.size, 1 + rng.below(2)) {
      ends = [bar, others[rng.below(others.size)]]
      @add_device(edit rng, "line", ends, :planned)
      if rng.below(8) == 0 { @add_device(edit rng, "line", ends, :further) }
    }

    if rng.below(3) > 0 { @add_loads(edit rng, bar) }
    if rng.below(6) == 0 { @add_device(edit rng, "generator", [bar], :planned) }
    if rng.below(8) == 0 { @add_device(edit rng, "load", [bar], :spare) }
    if rng.below(5) == 0 and rng.choice(others) is some(far) {
      @add_device(edit rng, "line", [bar, far], :spare)
    }

    bars.push(bar)
  }

  @known.push("terminal {prefix}0 P{prefix}0")
}

// Adds an area that the plan leaves out, with an open switch to a bar, or to an earlier such area.
// Its terminals and devices have names that begin with "dead".
pub fn Mesh.add_dead_area(edit self, edit rng: Rng) {
  var anchors = List<Text>(), inside = List<Text>()
  for line in @wiring {
    ["terminal", name, _] = line.words().list() else continue
    if name.starts_with("a") or name.starts_with("dead") { anchors.push(name) }
  }

  for _ in 0..2 + rng.below(3) {
    name = "dead{@wiring.size}"
    @wiring.push("terminal {name} 230")
    if inside.is_empty() or rng.below(2) == 0 {
      from = anchors[rng.below(anchors.size)]
      @ties.push(Tie { name: "s{@ties.size}", from, to: name, is_closed: false })
    }

    if rng.choice(inside) is some(far) {
      @wiring.push("{if rng.below(3) == 0 { "transformer" } else { "line" }} {name} {name} {far}")
    }

    if rng.below(2) == 0 {
      @wiring.push("{["load", "generator", "shunt"][rng.below(3)]} {name}.0 {name}")
    }

    inside.push(name)
  }
}

// Matches every planned device, and just some bars.
pub fn Mesh.match_devices(edit self, edit rng: Rng) {
  @known.clear()
  for line in @plan {
    [keyword, name, ..] = line.words().list() else panic("a line has a keyword and a name")
    if keyword != "junction" {
      @known.push("{keyword} {name} {name}")
    } else if rng.below(4) == 0 {
      @known.push("terminal {name.trim_prefix("P")} {name}")
    }
  }
}

// The name and the two junctions of each planned line.
pub fn Mesh.planned_lines(self) -> List<(Text, List<Text>)> {
  @plan.filter_map(line => {
    ["line", name, a, b] = line.words().list() else return none
    (Text(name), [a, b].map(end => Text(end)))
  })
}

// Puts both ends of a line behind open breakers.
pub fn Mesh.switch_out(edit self, name: Str) {
  at = @wiring.find_where(line => line.starts_with("line {name} ")) else panic("the line is there")
  ends = @wiring[at].words().map(word => Text(word))
  bays = ends[2..].map(end => @bay(end, false))
  @wiring[at] = "line {name} {bays.join(" ")}"
}

// Adds a planned line between the first bars of two areas.
pub fn Mesh.link_areas(edit self, a: Str, b: Str) {
  @wiring.push("line {a}{b} {a}0 {b}0")
  @plan.push("line {a}{b} P{a}0 P{b}0")
}

pub fn Mesh.shuffle(edit self, edit rng: Rng) {
  rng.shuffle(edit @wiring)
  rng.shuffle(edit @ties)
  rng.shuffle(edit @plan)
}

pub fn drawn_mesh(edit rng: Rng, bar_count: Int, allowances: Allowances = Allowances {}) -> Mesh {
  var mesh = Mesh { allowances }
  mesh.add_area(edit rng, "a", bar_count)
  mesh.shuffle(edit rng)
  mesh
}

// Each way to use the options, but for none at all.
pub const some_allowances: List<Allowances> = [
  Allowances { lumped: [:load] },
  Allowances { has_segments: true },
  Allowances { lumped: [:load], has_segments: true },
]
