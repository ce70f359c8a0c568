// Decides which lines run end to end as one, once junctions are paired. A joint is a junction with
// two lines, nothing else, and no counterpart in the plan.
import ./junctions { Attachment }
import ./pairing { Pairing }
import ./survey { Survey }
import ./wiring { Segment }

// A line's segments in order, each as it's attached where the one before it ends.
type Run = List<Attachment>

// Each line that's in segments. It begins with whichever of its end segments is earlier.
pub fn find_lines(survey: Survey, pairing: Pairing) -> List<List<Segment>> {
  if not survey.inputs.allowances.has_segments { return [] }
  var joining = Joining.new(survey, pairing)
  for run in joining.runs() {
    for junction in joining.false_joints(run) { _ = joining.joints.swap_remove(junction) }
  }

  joining.runs().map(run => {
    run.map(each => Segment { device: each.device, from: each.point, to: far_terminal(each) })
  })
}

fn far_terminal(segment: Attachment) -> Size { segment.far else panic("a line has two ends") }

type Joining { survey: read Survey, joints: Set<Size> }

fn Joining.new(survey: Survey, pairing: Pairing) -> Joining {
  junctions = survey.junctions
  var paired = Set.of(pairing.main.filter_map(main => main)), joints = Set<Size>()
  for terminal, _ in survey.inputs.known.terminals { paired.add(junctions.of_terminal[terminal]) }
  for terminal, correction in pairing.corrections {
    if correction.planned is not none { paired.add(junctions.of_terminal[terminal]) }
  }

  for junction in 0..junctions.attachments.size {
    if junctions.has_just_two_lines(junction) and not paired.has(junction) { joints.add(junction) }
  }

  Joining { survey, joints }
}

fn Joining.start_of(self, segment: Attachment) -> Size {
  @survey.junctions.of_terminal[segment.point]
}

fn Joining.end_of(self, run: [Attachment]) -> Size {
  @survey.junctions.of_terminal[far_terminal(run[run.size - 1])]
}

// Those of two segments or more. A ring with nothing but joints has no end, and so isn't found.
fn Joining.runs(self) -> List<Run> {
  var found = List<Run>()
  for junction, attached in @survey.junctions.attachments {
    if @joints.has(junction) { continue }
    for attachment in attached {
      run = @survey.junctions.run_from(attachment, other => @joints.has(other))
      if run[0].device < run[run.size - 1].device { found.push(run) }
    }
  }

  found
}

// The junctions along a run that aren't joints after all.
fn Joining.false_joints(self, run: Run) -> List<Size> {
  if @start_of(run[0]) == @end_of(run) { return run[1..].map(each => @start_of(each)) }
  @between_matches(run)
}

// The junction before each segment that's matched to another planned line than the last one was.
fn Joining.between_matches(self, run: Run) -> List<Size> {
  var found = List<Size>(), last: Size? = none
  for segment in run {
    planned = @survey.inputs.known.devices.get(segment.device) else continue
    if last is some(other) and other != planned { found.push(@start_of(segment)) }
    last = planned
  }

  found
}
