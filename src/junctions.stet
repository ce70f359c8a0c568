// The electrical junctions that the switches form, and what's attached to each.
import ./grid { Kind, Model }
import ./groups { Link }

// One end of a device. `end` says which, and `far` is the point at a branch's other end.
pub data Attachment { device: Size, kind: Kind, end: Size, point: Size, far: Size? }

pub fn Attachment.new(device: Size, kind: Kind, ends: [Size], end: Size) -> Attachment {
  far = if ends.size == 2 { some(ends[1 - end]) } else { none }
  Attachment { device, kind, end, point: ends[end], far }
}

// Lists what's attached at each point, or at each group of points.
pub fn attachments_by(model: Model, group_of: fn(Size) -> Size) -> List<List<Attachment>> {
  var lists = List.filled(model.points.size, List<Attachment>())
  for number, device in model.devices {
    for end, point in device.ends {
      lists[group_of(point)].push(Attachment.new(number, device.kind, device.ends, end))
    }
  }

  lists
}

// A junction goes by the number of its first terminal, so each of these lists has an entry for
// every terminal.
pub data Junctions {
  of_terminal: List<Size>,
  yard_of: List<Size>,  // A yard is all that switches could join, and goes by its first terminal.
  attachments: List<List<Attachment>>,
  has_open_switch: List<Bool>,  // Whether one leads from the junction to another.
  has_segments: Bool,
}

pub fn Junctions.new(model: Model, positions: [Link], has_segments: Bool) -> Junctions {
  claim result.of_terminal.size == model.points.size

  // Two terminals share a junction exactly when closed switches connect them.
  claim every a in 0..model.points.size {
    every b in 0..model.points.size {
      (result.of_terminal[a] == result.of_terminal[b]) == groups.is_connected(positions, a, b)
    }
  }

  of_terminal = groups.label(model.points.size, positions)
  var has_open_switch = List.filled(model.points.size, false)
  for link in positions {
    (from, to) = (of_terminal[link.from], of_terminal[link.to])
    if from != to {
      has_open_switch[from] = true
      has_open_switch[to] = true
    }
  }

  attachments = attachments_by(model, terminal => of_terminal[terminal])
  yard_of = groups.label(model.points.size, positions.map(link => Link { ..link, is_closed: true }))
  Junctions { of_terminal, yard_of, attachments, has_open_switch, has_segments }
}

pub fn Junctions.is_same_yard(self, a: Size, b: Size) -> Bool { @yard_of[a] == @yard_of[b] }

pub fn Junctions.far_junction(self, attachment: Attachment) -> Size? {
  @of_terminal[try attachment.far]
}

// The junction at the far end of each of this one's branches.
pub fn Junctions.neighbors(self, junction: Size) -> List<Size> {
  @attachments[junction].filter_map(attachment => @far_junction(attachment))
}

pub fn Junctions.has_just_one_line(self, junction: Size) -> Bool {
  @attachments[junction] is [line] and line.kind is :line
}

// Whether two ends, each given by its device and its kind, are of two different lines.
pub fn are_two_lines(a: (Size, Kind), b: (Size, Kind)) -> Bool {
  a.1 is :line and b.1 is :line and a.0 != b.0
}

// With --segments, a junction looks like a joint if it has two lines and nothing else. It may be
// one unless the plan has it, which each stage judges by what it knows so far, in a `may_be_joint`
// of its own. joints.stet decides which really are, once the pairing is done.
pub fn Junctions.looks_like_joint(self, junction: Size) -> Bool {
  @has_segments
    and @attachments[junction] is [a, b]
    and are_two_lines((a.device, a.kind), (b.device, b.kind))
}

// Visits an attachment, and each line that carries on from it through a junction that looks like a
// joint and that `may_be_joint` allows. It stops if it comes back to where it began, and returns
// the last.
pub fn Junctions.follow(
  self,
  start: Attachment,
  may_be_joint: fn(Size) -> Bool,
  visit: fn(Attachment),
) -> Attachment {
  var last = start
  loop {
    visit(last)
    far = @far_junction(last) else return last
    if far == @of_terminal[start.point] or not @looks_like_joint(far) or not may_be_joint(far) {
      return last
    }

    lines = @attachments[far]
    last = if lines[0].device == last.device { lines[1] } else { lines[0] }
  }
}

// The junction where a branch ends, beyond any such joints. This is none for equipment.
pub fn Junctions.far_end(self, start: Attachment, may_be_joint: fn(Size) -> Bool) -> Size? {
  @far_junction(@follow(start, may_be_joint, _ => {}))
}

pub fn Junctions.run_from(
  self,
  start: Attachment,
  may_be_joint: fn(Size) -> Bool,
) -> List<Attachment> {
  var run = List<Attachment>()
  _ = @follow(start, may_be_joint, segment => run.push(segment))
  run
}

// A junction's neighbors, and those that its lines lead on to through joints.
pub fn Junctions.reached(self, junction: Size, may_be_joint: fn(Size) -> Bool) -> List<Size> {
  var found = List<Size>()
  for start in @attachments[junction] {
    _ = @follow(start, may_be_joint, segment => {
      if @far_junction(segment) is some(far) { found.push(far) }
    })
  }

  found
}

// Whether this is just the loose end of a device, or of parallel circuits, behind an open switch.
pub fn Junctions.is_loose_end(self, junction: Size) -> Bool {
  attached = @attachments[junction]
  first = attached.first() else return false
  far = @far_junction(first)
  is_alone =
    attached.size == 1 or (far is not none and attached.all(other => @far_junction(other) == far))
  is_alone and @has_open_switch[junction]
}

// Whether this has no more than a bay that's switched out would: a loose end, or just equipment
// behind an open switch. That goes by its looks alone, so the plan may still have it as a bus.
pub fn Junctions.is_open_bay(self, junction: Size) -> Bool {
  has_no_branch = @attachments[junction].all(attachment => attachment.far is none)
  @is_loose_end(junction) or (has_no_branch and @has_open_switch[junction])
}
