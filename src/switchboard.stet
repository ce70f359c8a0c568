// The junctions, kept up to date as switches are tried. A flip costs only as much as the junctions
// at its switch, where a new Survey would cost the whole grid.
import ./depth_first
import ./grid { KindCounts, zero_counts }
import ./groups { Link }
import ./junctions { Attachment, Junctions }
import ./survey { Survey }

part switchboard/effects

pub type Switchboard {
  pub readonly survey: read Survey,
  pub readonly positions: List<Link>,
  pub readonly junctions: Junctions,
  switches_at: List<List<Size>>,  // For each terminal.
  known_at: List<List<Size>>,     // For each junction, what its known terminals are matched to.
  sizes: List<Size>,              // For each junction, how many terminals it has.
}

pub fn Switchboard.new(survey: Survey) -> Switchboard {
  junction_of = survey.junctions.of_terminal
  var switches_at = List.filled(junction_of.size, List<Size>())
  for switch, link in survey.positions {
    for end in [link.from, link.to] { switches_at[end].push(switch) }
  }

  var known_at = List.filled(junction_of.size, List<Size>())
  for terminal, planned in survey.inputs.known.terminals {
    known_at[junction_of[terminal]].push(planned)
  }

  var sizes = List<Size>.filled(junction_of.size, 0)
  for junction in junction_of { sizes[junction] += 1 }

  Switchboard {
    survey,
    positions: survey.positions,
    junctions: survey.junctions,
    switches_at,
    known_at,
    sizes,
  }
}

// The planned junction of each known terminal in this junction.
pub fn Switchboard.known_in(self, junction: Size) -> [Size] { @known_at[junction] }

pub fn Switchboard.terminal_count(self, junction: Size) -> Size { @sizes[junction] }

// Whether a known match names a terminal or a device of this junction.
pub fn Switchboard.is_named(self, junction: Size) -> Bool {
  not @known_at[junction].is_empty()
    or @junctions.attachments[junction].any(each => @survey.inputs.known.devices.has(each.device))
}

// Visits the junctions of an island, nearest first, and returns them. It stops and returns none as
// soon as `visit` refuses one.
pub fn Switchboard.walk_island(self, start: Size, visit: fn(Size) -> Bool) -> List<Size>? {
  if not visit(start) { return none }
  var seen = Set.of([start]), found: List<Size> = [start], next = 0
  while next < found.size {
    for far in @junctions.neighbors(found[next]) {
      if not seen.add(far) { continue }
      if not visit(far) { return none }
      found.push(far)
    }

    next += 1
  }

  found
}

// Whether this junction has no known terminal, and is an open bay or has nothing attached. It's
// then no difference if the plan does without it, even if its island is live.
pub fn Switchboard.is_unmatched_bay_or_empty(self, junction: Size) -> Bool {
  @known_at[junction].is_empty()
    and (@junctions.attachments[junction].is_empty() or @junctions.is_open_bay(junction))
}

// With no pairing to go by, only a known terminal shows that the plan has a junction.
pub fn Switchboard.may_be_joint(self, junction: Size) -> Bool {
  @junctions.looks_like_joint(junction) and @known_at[junction].is_empty()
}

// The one or two junctions that a switch's ends are in.
pub fn Switchboard.junctions_at(self, switch: Size) -> List<Size> {
  link = @positions[switch]
  (a, b) = (@junctions.of_terminal[link.from], @junctions.of_terminal[link.to])
  if a == b { [a] } else { [a, b] }
}

// The switches inside a junction, and those that lead out of it.
pub fn Switchboard.switches_of(self, junction: Size) -> List<Size> {
  Set.of(@joined_to(junction).keys().flat_map(terminal => @switches_at[terminal])).keys()
}

pub fn Switchboard.flip(edit self, switch: Size) {
  var attached = List<Attachment>()
  for junction in @junctions_at(switch) {
    attached.append(replace(edit @junctions.attachments[junction], []))
    @junctions.has_open_switch[junction] = false
    @known_at[junction].clear()
  }

  link = @positions[switch]
  @positions[switch].is_closed = not link.is_closed
  first = @joined_to(link.from)
  if not first.has(link.to) { @form_junction(@joined_to(link.to)) }
  @form_junction(first)

  for attachment in attached.sorted_by(each => (each.device, each.end)) {
    @junctions.attachments[@junctions.of_terminal[attachment.point]].push(attachment)
  }
}

// The terminal at a switch's other end, if it's closed.
fn Switchboard.across(self, switch: Size, terminal: Size) -> Size? {
  link = @positions[switch]
  if not link.is_closed { return none }
  if link.from == terminal { link.to } else { link.from }
}

fn Switchboard.joined_to(self, start: Size) -> Set<Size> {
  var seen = Set.of([start]), waiting: List<Size> = [start]
  while waiting.pop() is some(terminal) {
    for switch in @switches_at[terminal] {
      if @across(switch, terminal) is some(other) and seen.add(other) { waiting.push(other) }
    }
  }

  seen
}

fn Switchboard.form_junction(edit self, terminals: Set<Size>) {
  junction = terminals.keys().min() else panic("a junction has a terminal")
  @sizes[junction] = terminals.size
  for terminal in terminals {
    @junctions.of_terminal[terminal] = junction
    if @survey.inputs.known.terminals.get(terminal) is some(planned) {
      @known_at[junction].push(planned)
    }

    for switch in @switches_at[terminal] {
      link = @positions[switch]
      if not link.is_closed and terminals.has(link.from) != terminals.has(link.to) {
        @junctions.has_open_switch[junction] = true
      }
    }
  }
}
