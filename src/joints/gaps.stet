// A gap is two loose ends of lines, with nothing but open switches between them. The segments on
// either side are then one line, which is switched out.
part of joints

// `is_direct` says that one switch is all that's between them.
type Gap { near: Size, far: Size, is_direct: Bool }

fn Joining.bridge_gaps(edit self, pairing: Pairing) {
  found = @possible_gaps()
  var counts = Map<Size, Int>()
  for gap in found { counts.increment(gap.near) }
  paired_yards = Set.of(@paired.map(junction => @survey.junctions.yard_of[junction]))

  // In a substation, two lines that are out may well face each other across an idle busbar.
  for gap in found {
    is_clear = counts[gap.near] == 1
      and counts[gap.far] == 1
      and (gap.is_direct or not paired_yards.has(@survey.junctions.yard_of[gap.near]))
    if is_clear and @halves(gap).all(half => half.planned == 0) { @bridge(gap) }
  }

  for gap in found {
    switch = pairing.corrections.get(gap.near)?.switch
    is_found_open = switch is not none and switch == pairing.corrections.get(gap.far)?.switch
    if is_found_open or @makes_lacking_line(gap) { @bridge(gap) }
  }
}

fn Joining.is_loose(self, junction: Size) -> Bool {
  @survey.junctions.has_just_one_line(junction) and not @paired.has(junction)
}

// Each is listed from both sides. A gap may have junctions with nothing attached in it.
fn Joining.possible_gaps(self) -> List<Gap> {
  junctions = @survey.junctions
  beside = @survey.one_switch_apart(_ => true)
  var found = List<Gap>()
  for near, next in beside {
    if not @is_loose(near) { continue }
    var seen = Set.of([near]), waiting = copy next
    while waiting.pop() is some(far) {
      if not seen.add(far) or @paired.has(far) { continue }
      if @is_loose(far) { found.push(Gap { near, far, is_direct: next.has(far) }) }
      if junctions.attachments[far].is_empty() { waiting.extend(beside[far]) }
    }
  }

  found
}

// The line that leads away from a loose end.
fn Joining.behind(self, loose_end: Size) -> Run {
  @run_from(@survey.junctions.attachments[loose_end][0])
}

fn Joining.halves(self, gap: Gap) -> List<Tally> {
  [gap.near, gap.far].map(end => @tally(end, @end_of(@behind(end))))
}

// Whether the plan lacks the whole line, and can do without each half where it is.
fn Joining.makes_lacking_line(self, gap: Gap) -> Bool {
  @lacks_line(@end_of(@behind(gap.near)), @end_of(@behind(gap.far)))
    and @halves(gap).all(half => half.planned == 0 or half.actual > half.planned)
}

// This leaves a gap alone if it would make a loop, or join segments with different known matches.
fn Joining.bridge(edit self, gap: Gap) {
  if @gaps.has(gap.near) or @gaps.has(gap.far) { return }
  (ours, theirs) = (@behind(gap.near), @behind(gap.far))
  if @end_of(ours) == gap.far or @end_of(ours) == @end_of(theirs) { return }
  if not @between_matches(ours + theirs).is_empty() { return }
  @gaps[gap.near] = gap.far
  @gaps[gap.far] = gap.near
}
