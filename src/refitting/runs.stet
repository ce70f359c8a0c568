// With --segments, a line runs on through each junction that has just two lines and is unpaired. So
// where it ends changes with the pairing.
part of refitting

fn Layout.is_free_joint(self, junction: Size) -> Bool {
  @board.may_be_joint(junction) and @owners[junction].is_empty()
}

// Visits each segment of the line that begins here, or else just the one device. It returns the
// junction at the far end.
fn Layout.follow(self, start: Attachment, visit: fn(Attachment)) -> Size? {
  junctions = @board.junctions
  last = junctions.follow(start, junction => @is_free_joint(junction), _ => {})
  is_loop = junctions.far_junction(last) == junctions.of_terminal[start.point]
  junctions.far_junction(
    junctions.follow(start, junction => not is_loop and @is_free_joint(junction), visit)
  )
}

fn Layout.far_junction(self, start: Attachment) -> Size? {
  @follow(start, _ => {})
}

// The junctions that this one's branches lead to, and through.
fn Layout.reached(self, junction: Size) -> List<Size> {
  @board.junctions.reached(junction, other => @is_free_joint(other))
}

fn Layout.is_joint(self, junction: Size) -> Bool {
  if not @is_free_joint(junction) { return false }
  junctions = @board.junctions
  ends = junctions.attachments[junction].map(start => {
    junctions.far_junction(junctions.follow(start, other => @is_free_joint(other), _ => {}))
  })

  ends[0] != ends[1]
}

// Whether a neighbor that's still to be paired could take a joint of this line, and end it there.
fn Layout.may_end_sooner(self, planned: Size, start: Attachment) -> Bool {
  if not @survey.inputs.allowances.has_segments { return false }
  if @board.junctions.far_junction(start) is not some(far) or not @is_free_joint(far) {
    return false
  }

  waiting = @neighbors(planned).filter(other => @main[other] is none)
  if waiting.is_empty() { return false }
  joints = @board.junctions
    .run_from(start, other => @is_free_joint(other))[1..]
    .map(segment => @board.junctions.of_terminal[segment.point])
  joints.any(joint => not @open_bays(joint).is_empty()) or waiting.any(other => {
    attached = @survey.planned_attachments[other].filter(
      each => each.far is not none or @standard is not :but_for_equipment
    )
    attached.size <= 2 and attached.all(each => each.kind is :line)
  })
}

// The loose ends of lines that one open switch keeps from this one.
fn Layout.across_gap(self, junction: Size) -> List<Size> {
  if not @survey.inputs.allowances.has_segments or not @is_loose_line(junction) { return [] }
  @open_bays(junction).filter(other => @is_loose_line(other))
}

fn Layout.is_loose_line(self, junction: Size) -> Bool {
  @owners[junction].is_empty() and @board.junctions.has_just_one_line(junction)
}

// Whether a line that ends here would run on to one of these junctions, but for an open switch.
fn Layout.is_gap_before(self, junction: Size, ends: [Size]) -> Bool {
  @across_gap(junction).any(other => @reached(other).last() is some(far) and ends.has(far))
}
