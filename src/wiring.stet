// The switchyard's devices as they're compared with the plan. A line in segments is one device
// here, and goes by the number of its first segment.
import ./connections { is_like }
import ./junctions { Attachment, Junctions }
import ./survey { Survey }

part wiring/checks

// One of the switchyard's lines, with its terminals in the order of the whole line.
pub data Segment { device: Size, from: Size, to: Size }

pub type Wiring {
  pub readonly ends: List<List<Size>>,           // For each device. A later segment has none.
  pub readonly first_of: List<Size>,             // For each device, the one that it goes by.
  pub readonly lines: Map<Size, List<Segment>>,  // The lines that are in segments.
  pub readonly open_lines: Set<Size>,            // Those with an open switch between two segments.
  pub readonly known: Map<Size, Size>,           // A segment's match holds for its whole line.
}

pub fn Wiring.new(survey: Survey, runs: [List<Segment>]) -> Wiring {
  claim result.describes(survey)

  var ends = survey.actual().devices.map(device => device.ends)
  var first_of = List.filled_by(ends.size, device => Size(device))
  var open_lines = Set<Size>()
  for run in runs {
    if not gaps_in(survey.junctions, run).is_empty() { open_lines.add(run[0].device) }
    for segment in run {
      first_of[segment.device] = run[0].device
      ends[segment.device].clear()
    }

    ends[run[0].device] = [run[0].from, run[run.size - 1].to]
  }

  var known = Map<Size, Size>()
  for device, planned in survey.inputs.known.devices { known[first_of[device]] = planned }
  lines = Map.of(runs, run => (run[0].device, run))
  wiring = Wiring { ends, first_of, lines, open_lines, known }
  if not wiring.passes_check(survey) { panic("segments are only joined at joints") }
  wiring
}

// The segments after a line's first one, in order.
pub fn Wiring.later_segments(self, device: Size) -> List<Size> {
  segments = @lines.get(device) else return []
  segments[1..].map(segment => segment.device)
}

// The two terminals at each place where one of a line's segments meets the next.
pub fn Wiring.joints(self, device: Size) -> List<(Size, Size)> {
  meetings(@lines.get(device) else return [])
}

// Those of a line's joints that are open.
pub fn Wiring.gaps(self, junctions: Junctions, device: Size) -> List<(Size, Size)> {
  gaps_in(junctions, @lines.get(device) else return [])
}

fn meetings(segments: [Segment]) -> List<(Size, Size)> {
  List.filled_by(segments.size - 1, index => (segments[index].to, segments[index + 1].from))
}

fn gaps_in(junctions: Junctions, segments: [Segment]) -> List<(Size, Size)> {
  meetings(segments).filter(((a, b)) => junctions.of_terminal[a] != junctions.of_terminal[b])
}

// The same junctions, with each line attached only at its two ends.
pub fn Wiring.junctions(self, survey: Survey) -> Junctions {
  claim result.of_terminal == survey.junctions.of_terminal
  claim result.has_open_switch == survey.junctions.has_open_switch

  var junctions = copy survey.junctions
  if @lines.is_empty() { return junctions }
  for edit attached in junctions.attachments { attached.clear() }
  for device, ends in @ends {
    kind = survey.actual().devices[device].kind
    for end, point in ends {
      attachment = Attachment.new(device, kind, ends, end)
      junctions.attachments[junctions.of_terminal[point]].push(attachment)
    }
  }

  junctions
}
