// With --segments, a line runs on through each junction that has just two lines and is unpaired. So
// where it ends changes with the pairing.
part of layout

// The pairing may still change, so this only holds until it does.
fn Layout.may_be_joint(self, junction: Size) -> Bool {
  @board.may_be_joint(junction) and @owners[junction].is_empty()
}

// The junction where a branch ends. A run that comes back to where it began has no joints, so its
// first segment is the whole line.
fn Layout.far_end(self, start: Attachment) -> Size? {
  junctions = @board.junctions
  far = junctions.far_end(start, junction => @may_be_joint(junction))
  if far == junctions.of_terminal[start.point] { junctions.far_junction(start) } else { far }
}

// Visits each segment of the line that begins here, or else just the one device. It returns the
// junction at the far end.
fn Layout.follow(self, start: Attachment, visit: fn(Attachment)) -> Size? {
  far = @far_end(start)
  _ = @board.junctions.follow(start, junction => far != junction, visit)
  far
}

// The junctions that this one's branches lead to, and through.
pub fn Layout.reached(self, junction: Size) -> List<Size> {
  @board.junctions.reached(junction, other => @may_be_joint(other))
}

fn Layout.is_joint(self, junction: Size) -> Bool {
  if not @may_be_joint(junction) { return false }
  ends = @board.junctions.attachments[junction].map(start => {
    @board.junctions.far_end(start, other => @may_be_joint(other))
  })

  ends[0] != ends[1]
}

// Whether a neighbor that's still to be paired could take a joint of this line, and end it there.
fn Layout.may_end_sooner(self, planned: Size, start: Attachment) -> Bool {
  if not @survey.inputs.allowances.has_segments { return false }
  if @board.junctions.far_junction(start) is not some(far) or not @may_be_joint(far) {
    return false
  }

  waiting = @neighbors(planned).filter(other => @main[other] is none)
  if waiting.is_empty() { return false }
  joints = @board.junctions
    .run_from(start, other => @may_be_joint(other))[1..]
    .map(segment => @board.junctions.of_terminal[segment.point])
  joints.any(joint => not @open_bays(joint).is_empty()) or waiting.any(other => {
    attached = @survey.planned_attachments[other].filter(
      each => each.far is not none or @standard is not :but_for_equipment
    )
    attached.size <= 2 and attached.all(each => each.kind is :line)
  })
}

// The loose ends of lines that one open switch keeps from this one.
fn Layout.across_gap(self, junction: Size) -> List<Size> {
  if not @survey.inputs.allowances.has_segments or not @is_loose_line(junction) { return [] }
  @open_bays(junction).filter(other => @is_loose_line(other))
}

fn Layout.is_loose_line(self, junction: Size) -> Bool {
  @owners[junction].is_empty() and @board.junctions.has_just_one_line(junction)
}

// Whether a line that ends here would run on to one of these junctions, but for an open switch.
fn Layout.is_gap_before(self, junction: Size, ends: [Size]) -> Bool {
  @across_gap(junction).any(other => @reached(other).last() is some(far) and ends.has(far))
}
