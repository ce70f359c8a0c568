// Decides which lines run end to end as one, once junctions are paired. A joint is a junction with
// two lines, nothing else, and no counterpart in the plan.
import ./connections { Place }
import ./junctions { Attachment }
import ./pairing { Pairing }
import ./survey { Survey }
import ./wiring { Segment }

part joints/gaps

// A line's segments in order, each as it's attached where the one before it ends.
type Run = List<Attachment>

// Each line that's in segments. It begins with whichever of its end segments is earlier.
pub fn find_lines(survey: Survey, pairing: Pairing) -> List<List<Segment>> {
  if not survey.inputs.allowances.has_segments { return [] }
  var joining = Joining.new(survey, pairing)
  joining.count_lines(pairing)
  for run in joining.runs() {
    for junction in joining.false_joints(run, pairing) { _ = joining.joints.swap_remove(junction) }
  }

  joining.bridge_gaps(pairing)
  joining.runs().map(run => {
    run.map(each => Segment { device: each.device, from: each.point, to: far_terminal(each) })
  })
}

fn far_terminal(segment: Attachment) -> Size { segment.far else panic("a line has two ends") }

// How many lines each description has between two yards.
type Tally { planned: Int = 0, actual: Int = 0 }

type Joining {
  survey: read Survey,
  paired: Set<Size>,
  joints: Set<Size>,
  gaps: Map<Size, Size> = Map(),  // The loose end that each one faces.
  tallies: Map<Place, Tally> = Map(),
}

// This starts with all that may be joints. The pairing is done by now, so a junction is also ruled
// out if it would be part of a planned one once a switch is put right.
fn Joining.new(survey: Survey, pairing: Pairing) -> Joining {
  junctions = survey.junctions
  var paired = Set.of(pairing.main.filter_map(main => main)), joints = Set<Size>()
  for terminal, _ in survey.inputs.known.terminals { paired.add(junctions.of_terminal[terminal]) }
  for terminal, correction in pairing.corrections {
    if correction.planned is not none { paired.add(junctions.of_terminal[terminal]) }
  }

  for junction in 0..junctions.attachments.size {
    if junctions.looks_like_joint(junction) and not paired.has(junction) { joints.add(junction) }
  }

  Joining { survey, paired, joints }
}

fn Joining.start_of(self, segment: Attachment) -> Size {
  @survey.junctions.of_terminal[segment.point]
}

fn Joining.end_of(self, run: [Attachment]) -> Size {
  @survey.junctions.of_terminal[far_terminal(run[run.size - 1])]
}

fn Joining.place(self, a: Size, b: Size) -> Place {
  Place.new(:line, @survey.junctions.yard_of[a], @survey.junctions.yard_of[b])
}

fn Joining.count_lines(edit self, pairing: Pairing) {
  for device in @survey.plan().devices {
    if device.kind is not :line { continue }
    [some(a), some(b)] = device.ends.map(end => pairing.main[end]) else continue
    @tallies.get_or_insert(@place(a, b), Tally {}).planned += 1
  }

  for run in @all_runs() {
    @tallies.get_or_insert(@place(run[0].point, @end_of(run)), Tally {}).actual += 1
  }
}

fn Joining.tally(self, a: Size, b: Size) -> Tally { @tallies.get(@place(a, b)) else Tally {} }

fn Joining.lacks_line(self, a: Size, b: Size) -> Bool { @tally(a, b).actual < @tally(a, b).planned }

fn Joining.run_from(self, start: Attachment) -> Run {
  var run = Run(), next = start
  loop {
    run += @survey.junctions.run_from(next, junction => @joints.has(junction))
    next = @survey.junctions.attachments[@gaps.get(@end_of(run)) else return run][0]
  }
}

// Every line, once. A ring with nothing but joints has no end, and so isn't found.
fn Joining.all_runs(self) -> List<Run> {
  var found = List<Run>()
  for junction, attached in @survey.junctions.attachments {
    if @joints.has(junction) or @gaps.has(junction) { continue }
    for attachment in attached {
      if attachment.kind is not :line { continue }
      run = @run_from(attachment)
      last = run[run.size - 1]
      if (attachment.device, attachment.end) < (last.device, 1 - last.end) { found.push(run) }
    }
  }

  found
}

fn Joining.runs(self) -> List<Run> { @all_runs().filter(run => run.size > 1) }

// The junctions along a run that aren't joints after all.
fn Joining.false_joints(self, run: Run, pairing: Pairing) -> List<Size> {
  (start, end) = (@start_of(run[0]), @end_of(run))
  inner = run[1..].map(each => @start_of(each))
  var found = inner.filter(junction => @is_piece(junction, start, end))
  if start == end and found.is_empty() { return inner }
  for parting in @between_matches(run) {
    if parting.junctions.any(junction => found.has(junction)) { continue }
    yards =
      parting.shared.filter_map(planned => @survey.junctions.yard_of[try pairing.main[planned]])
    at_home = parting.junctions.last_where(each => yards.has(@survey.junctions.yard_of[each]))
    found.push(at_home else parting.junctions[parting.junctions.size - 1])
  }

  found
}

// A piece of a split junction may have just two lines too. Then its yard lacks them.
fn Joining.is_piece(self, junction: Size, start: Size, end: Size) -> Bool {
  lacking_count = [start, end].count(far => @lacks_line(junction, far))
  lacking_count == 2 or (lacking_count == 1 and @tally(start, end).planned == 0)
}

// The junctions between two segments that are matched to different lines, one of which has to part
// them, and the planned junctions where those lines meet.
type Parting { junctions: List<Size>, shared: List<Size> }

fn Joining.between_matches(self, run: Run) -> List<Parting> {
  var found = List<Parting>(), last: Size? = none, junctions = List<Size>()
  devices = @survey.plan().devices
  for segment in run {
    junctions.push(@start_of(segment))
    planned = @survey.inputs.known.devices.get(segment.device) else continue
    if last is some(other) and other != planned {
      shared = devices[planned].ends.filter(end => devices[other].ends.has(end))
      found.push(Parting { junctions, shared })
    }

    last = planned
    junctions.clear()
  }

  found
}
