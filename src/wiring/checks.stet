// What it means for lines to be joined rightly, and the check that every run makes of that.
part of wiring

pub spec fn Wiring.describes(self, survey: Survey) -> Bool {
  devices = survey.actual().devices
  @ends.size == devices.size
    and @first_of.size == devices.size
    and every number, device in devices {
      @ends[number].size == 0 or @ends[number].size == device.kind.end_count
    }
    and every segment, planned in survey.inputs.known.devices {
      @first_of.get(segment) is some(device) and @known.get(device) == planned
    }
    and every device, planned in @known {
      device < devices.size and survey.plan().devices.get(planned)?.kind == devices[device].kind
    }
    and @is_faithful(survey)
}

// Rule 9: each device is compared as it is, or else as a segment of just one line.
pub spec fn Wiring.is_faithful(self, survey: Survey) -> Bool {
  opaque

  every number, device in survey.actual().devices {
    @first_of.get(number) is some(first)
      and @ends.get(number) is some(ends)
      and match @lines.get(first) {
        none => first == number and ends == device.ends and not @open_lines.has(number)
        some(segments) => (first == number or ends.size == 0)
          and any each in segments { each.device == number }
      }
  } and every first, segments in @lines { @is_line(survey, first, segments) }
}

// Whether these segments run end to end with nothing tapped off, and unbroken unless it's open.
spec fn Wiring.is_line(self, survey: Survey, first: Size, segments: [Segment]) -> Bool {
  junction_of = survey.junctions.of_terminal
  segments.size > 1
    and segments[0].device == first
    and @ends.get(first) is some([from, to])
    and from == segments[0].from
    and to == segments[segments.size - 1].to
    and every segment in segments {
      @first_of.get(segment.device) == first
        and survey.actual().devices.get(segment.device) is some(device)
        and is_like(device, :line, segment.from, segment.to)
    }
    and every at in 1..segments.size {
      (before, after) = (segments[at - 1], segments[at])
      (@open_lines.has(first) or junction_of.get(before.to) == junction_of.get(after.from))
        and has_only(survey, before.to, before.device, after.device)
        and has_only(survey, after.from, before.device, after.device)
    }
}

// Whether no device but these two has an end in a terminal's junction.
spec fn has_only(survey: Survey, terminal: Size, a: Size, b: Size) -> Bool {
  junction_of = survey.junctions.of_terminal
  every number, device in survey.actual().devices {
    every end in device.ends {
      junction_of.get(end) != junction_of.get(terminal) or number == a or number == b
    }
  }
}

// Whether each junction's list has every one of the first `count` devices that has an end there.
spec fn lists_devices(lists: [List<Size>], survey: Survey, count: Int) -> Bool {
  every number, device in survey.actual().devices {
    every end in device.ends {
      number >= count
        or (survey.junctions.of_terminal.get(end) is some(junction)
          and lists.get(junction) is some(listed)
          and listed.has(number))
    }
  }
}

fn Wiring.passes_check(self, survey: Survey) -> Bool {
  claim if result { @describes(survey) }

  devices = survey.actual().devices
  if @ends.size != devices.size or @first_of.size != devices.size { return false }
  for number, device in devices {
    if @ends[number].size != 0 and @ends[number].size != device.kind.end_count { return false }
  }

  for segment, planned in survey.inputs.known.devices {
    if @known.get(@first_of[segment]) != planned { return false }
  }

  for device, planned in @known {
    if survey.plan().devices[planned].kind != devices[device].kind { return false }
  }

  @has_every_device_once(survey)
}

fn Wiring.has_every_device_once(self, survey: Survey) -> Bool {
  claim if result { @is_faithful(survey) }

  for number, device in survey.actual().devices {
    first = @first_of[number]
    ends = @ends[number]
    is_right = match @lines.get(first) {
      none => first == number and ends == device.ends and not @open_lines.has(number)
      some(segments) =>
        (first == number or ends.is_empty()) and segments.any(each => each.device == number)
    }

    if not is_right { return false }
  }

  if @lines.is_empty() { return true }
  lists = devices_by_junction(survey)
  for first, segments in @lines {
    if not @runs_end_to_end(survey, lists, first, segments) { return false }
  }

  true
}

fn devices_by_junction(survey: Survey) -> List<List<Size>> {
  claim lists_devices(result, survey, survey.actual().devices.size)

  junction_of = survey.junctions.of_terminal
  var lists = List.filled(junction_of.size, List<Size>())
  for number, device in survey.actual().devices {
    lists[junction_of[device.ends[0]]].push(number)
    lists[junction_of[device.ends[device.ends.size - 1]]].push(number)
  }

  lists
}

fn Wiring.runs_end_to_end(
  self,
  survey: Survey,
  lists: [List<Size>],
  first: Size,
  segments: [Segment],
) -> Bool {
  proved require lists_devices(lists, survey, survey.actual().devices.size)
  claim if result { @is_line(survey, first, segments) }

  if segments.size < 2 or segments[0].device != first { return false }
  [from, to] = @ends[first] else return false
  if from != segments[0].from or to != segments[segments.size - 1].to { return false }
  for segment in segments {
    device = survey.actual().devices[segment.device]
    [a, b] = device.ends else return false
    is_oriented = (a, b) == (segment.from, segment.to) or (b, a) == (segment.from, segment.to)
    if device.kind is not :line or not is_oriented or @first_of[segment.device] != first {
      return false
    }
  }

  junction_of = survey.junctions.of_terminal
  for at in 1..segments.size {
    (before, after) = (segments[at - 1], segments[at])
    if junction_of[before.to] != junction_of[after.from] and not @open_lines.has(first) {
      return false
    }

    if not is_untapped(survey, lists, before.to, before.device, after.device) { return false }
    if not is_untapped(survey, lists, after.from, before.device, after.device) { return false }
  }

  true
}

fn is_untapped(survey: Survey, lists: [List<Size>], terminal: Size, a: Size, b: Size) -> Bool {
  proved require lists_devices(lists, survey, survey.actual().devices.size)
  claim if result { has_only(survey, terminal, a, b) }

  lists[survey.junctions.of_terminal[terminal]].all(device => device == a or device == b)
}
