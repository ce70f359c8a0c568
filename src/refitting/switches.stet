// Looks for switches that are out of position in separate parts of a grid. Around each junction
// that doesn't fit, it flips the switches that the census points to, and pairs the neighborhood
// again. Flips are only kept if that leaves no difference there.
part of refitting

// Around a difference that no switch accounts for, every search fails. These limit what's spent on
// one neighborhood: the switches that are tried, and the settings that it's paired again with.
const max_flips_per_junction = 40
const max_settings = 16

// A flip costs as much as its junction, so larger junctions than this get fewer flips.
const usual_switches_per_junction = 32

// `likely` are the switches to try first. This is none if no switch was found.
pub fn correct(survey: Survey, pairing: Pairing, likely: [Size], max_switches: Int) -> Corrected? {
  var layout = Layout.new(survey, pairing.main), is_guess = copy pairing.is_guess
  var misfits = Set.of(layout.in_use().filter(planned => not layout.fits(planned)))
  var flipped = List<Size>(), tried = Set<Size>()
  for start in misfits.keys() {
    if tried.has(start) or not misfits.has(start) { continue }
    var region = layout.enclosed([start], misfits)
    tried.extend(region)
    for _ in 0..=max_widenings {
      if region.size > max_region_size { break }
      if layout.flip_around(region, likely, max_switches, edit flipped, edit is_guess) {
        for planned in region { _ = misfits.swap_remove(planned) }
        break
      }

      region = layout.enclosed(layout.widened(region, misfits) else break, misfits)
    }
  }

  if not misfits.is_empty() and layout.in_use().size <= max_region_size {
    _ = layout.flip_around(layout.in_use(), likely, max_switches, edit flipped, edit is_guess)
  }

  if flipped.is_empty() { return none }
  Corrected {
    switches: flipped,
    junctions: layout.board.junctions,
    pairing: Pairing { main: layout.main, is_guess },
  }
}

// These planned junctions, and all others with a claim on the junctions around them: the misfits,
// and those that had to make do with a loose end. Otherwise a flip could cut off a junction that
// belongs to one of those, just to be rid of it.
fn Layout.enclosed(self, starts: [Size], misfits: Set<Size>) -> List<Size> {
  region = @with_misfits(starts, misfits)
  if region.size > max_region_size { return region }
  junctions = @board.junctions
  var claimants = List<Size>()
  for far in @junctions_around(region).keys().flat_map(junction => junctions.neighbors(junction)) {
    for owner in @owners[far] {
      if not region.has(owner) and (misfits.has(owner) or junctions.is_loose_end(far)) {
        claimants.push(owner)
      }
    }
  }

  if claimants.is_empty() { region } else { @enclosed(region + claimants, misfits) }
}

// The search for flips in one region.
type Trial {
  region: List<Size>,
  census: Census,
  flips_left: Int,
  settings_left: Int = max_settings,
}

fn Layout.flip_around(
  edit self,
  region: [Size],
  likely: [Size],
  max_switches: Int,
  edit flipped: List<Size>,
  edit is_guess: [Bool],
) -> Bool {
  junctions = @junctions_around(region)
  inside = Set.of(
    junctions.keys()
      .flat_map(junction => @board.switches_of(junction))
      .filter(switch => @board.junctions_at(switch).all(end => junctions.has(end)))
  )
  census = Census.of_region(@board, region, junctions.keys(), junction => @owners[junction].first())
  proposed = likely.filter(switch => inside.has(switch))
  all = Set.of(proposed + inside.keys().sorted()).keys()
  flip_cost = 1 + inside.size / (usual_switches_per_junction * max(junctions.size, 1))
  var trial = Trial {
    region,
    census,
    flips_left: max_flips_per_junction * junctions.size / flip_cost,
  }

  if trial.census.imbalance == 0 and @pair_as_set(edit trial, edit is_guess) { return true }

  // One switch is the simplest account. Failing that, the likely ones are usually right.
  alone = trial.census.near_all_surplus(@board, all)
  room = max_switches - flipped.size
  for (switches, count) in [(alone, min(room, 1)), (proposed, room), (all, room)] {
    if @flip_more(edit trial, switches, count, edit flipped, edit is_guess) { return true }
  }

  false
}

// The junctions that a region could be paired with: its own, and the unpaired ones that branches or
// one open switch lead to.
fn Layout.junctions_around(self, region: [Size]) -> Set<Size> {
  var found = Set.of(region.filter_map(planned => @main[planned]))
  border = region.flat_map(planned => @neighbors(planned)).filter_map(planned => @main[planned])
  @add_unpaired(edit found, border.flat_map(junction => @board.junctions.neighbors(junction)))
  @add_unpaired(edit found, found.keys().flat_map(junction => @board.junctions.neighbors(junction)))
  switches = found.keys().flat_map(junction => @board.switches_of(junction))
  @add_unpaired(edit found, switches.flat_map(switch => @board.junctions_at(switch)))
  found
}

fn Layout.add_unpaired(self, edit found: Set<Size>, take starts: List<Size>) {
  var waiting = starts
  while waiting.pop() is some(junction) {
    if @owners[junction].is_empty() and found.add(junction) {
      waiting.extend(@board.junctions.neighbors(junction))
    }
  }
}

fn Layout.pair_as_set(edit self, edit trial: Trial, edit is_guess: [Bool]) -> Bool {
  if trial.settings_left == 0 { return false }
  trial.settings_left -= 1
  @pair_again(trial.region, trial.census.junctions(), edit is_guess)
}

// Flips up to `count` more of these switches. It tries each as the last one, and then goes on from
// those that brought the census nearest.
fn Layout.flip_more(
  edit self,
  edit trial: Trial,
  switches: [Size],
  count: Int,
  edit flipped: List<Size>,
  edit is_guess: [Bool],
) -> Bool {
  if count == 0 { return false }
  taken = flipped.flat_map(switch => @board.junctions_at(switch))
  var nearer = List<(Int, Size)>()
  for alike in @board.group_by_effect(trial.census.near_rarest_surplus(@board, switches)) {
    switch = alike[0]
    if trial.flips_left == 0 or trial.settings_left == 0 { return false }
    if @board.junctions_at(switch).any(junction => taken.has(junction)) { continue }
    trial.flips_left -= 1
    imbalance = trial.census.imbalance_after(edit @board, switch)
    if imbalance == 0 {
      trial.census.flip(edit @board, switch)
      if @pair_as_set(edit trial, edit is_guess) {
        flipped.push(switch)
        return true
      }

      trial.census.flip(edit @board, switch)
    } else if imbalance < trial.census.imbalance and count > 1 {
      nearer.push((imbalance, switch))
    }
  }

  for (_, switch) in nearer.sorted_by(each => each.0) {
    trial.census.flip(edit @board, switch)
    flipped.push(switch)
    if @flip_more(edit trial, switches, count - 1, edit flipped, edit is_guess) { return true }
    _ = flipped.pop()
    trial.census.flip(edit @board, switch)
  }

  false
}
