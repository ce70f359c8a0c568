// How many steps the search for switches gets, how they're shared out, and what its work costs. The
// numbers come from timing the grids of test/crowded.py.
part of hunting

// The search runs again for each explanation that's checked, which is about once a difference. So
// it gets one difference's part of a report's steps, counting at least this many differences.
const steps_per_report = 16_000_000
const min_difference_count = 8

// If it's more, it gets about as many steps as one comparison of the grid takes.
const comparison_steps_per_weight = 6

// A terminal weighs 1, and an end of a device weighs this.
const attachment_weight = 4

// What it takes to count a region, to flip a switch and flip it back, and to try one pair.
const census_steps_per_weight = 3
const flip_steps_per_weight = 3
const steps_per_pair = 20

// A switch that has misled the pairing leaves several misfits together. So a neighborhood's share
// goes by the square of their number, up to this.
const max_parts = 64

fn effort_for(survey: Survey, difference_count: Size) -> Effort {
  actual = survey.actual()
  weight = actual.points.size + attachment_weight * actual.devices.sum(device => device.ends.size)
  part_of_report = steps_per_report / max(difference_count, min_difference_count)
  Effort.new(max(part_of_report, comparison_steps_per_weight * weight))
}

// `start` is its first misfit, and `parts` says how large a share of the effort it gets.
type Neighborhood { start: Size, parts: Size }

fn Hunt.neighborhoods(self) -> List<Neighborhood> {
  var found = List<Neighborhood>(), seen = Set<Size>()
  for start in @misfits {
    if seen.has(start) { continue }
    members = @layout.with_misfits([start], @misfits)
    found.push(Neighborhood { start, parts: min(members.size * members.size, max_parts) })
    seen.extend(members)
  }

  found
}

fn Hunt.device_weight(self, junction: Size) -> Size {
  attachment_weight * @layout.board.junctions.attachments[junction].size
}

fn Hunt.weight(self, junction: Size) -> Size {
  @layout.board.terminal_count(junction) + @device_weight(junction)
}

// A flip visits its own junctions, and counts their neighbors' devices again.
fn Hunt.flip_cost(self, switch: Size) -> Size {
  flip_steps_per_weight * @layout.board.junctions_at(switch).sum(junction => {
    @weight(junction)
      + @layout.board.junctions.neighbors(junction).sum(far => @device_weight(far)) / 2
  })
}
