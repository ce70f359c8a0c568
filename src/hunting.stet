// Looks for switches that are out of position in separate parts of a grid. Around each junction
// that doesn't fit, it flips the switches that the census points to, and pairs the neighborhood
// again. Flips are only kept if that leaves no difference there.
import ./census { Census }
import ./corrections { Corrected }
import ./effort { Effort, Exhausted }
import ./layout { Layout, max_region_size, max_widenings }
import ./leads { Leads }
import ./pairing { Pairing }
import ./survey { Survey }

part hunting/costs

// Around a difference that no switch accounts for, every search fails. These limit what's spent on
// one neighborhood: the switches that are tried, and the settings that it's paired again with.
const max_flips_per_junction = 40
const max_settings = 16

// This is none if no switch was found.
pub fn find_switches(
  survey: Survey,
  pairing: Pairing,
  leads: Leads,
  difference_count: Size,
) -> Corrected? {
  var hunt = Hunt.new(survey, pairing, leads, max_switches: difference_count)

  // A crowded neighborhood mustn't use up a quiet one's steps, so each gets a share. Those that run
  // out begin again with what the others have left, and a share is kept for a small grid's whole.
  var effort = effort_for(survey, difference_count)
  var waiting = hunt.neighborhoods()
  in_use = hunt.layout.in_use()
  is_small = in_use.size <= max_region_size
  for _ in 0..2 {
    var all_parts = waiting.sum(each => each.parts) + if is_small { max_parts } else { 0 }
    hunt.tried.clear()
    for each in replace(edit waiting, []) {
      var share = effort.take_share(each.parts, all_parts)
      all_parts -= each.parts
      hunt.flip_outward(each.start, edit share) catch Exhausted(_) { waiting.push(each) }
      effort.put_back(share)
    }
  }

  if is_small and not hunt.misfits.is_empty() {
    _ = hunt.flip_around(in_use, edit effort) catch Exhausted(_) { false }
  }

  if hunt.flipped.is_empty() { return none }
  Corrected {
    switches: hunt.flipped,
    junctions: hunt.layout.board.junctions,
    pairing: hunt.layout.into_pairing(),
  }
}

// The search for flips in the whole grid.
type Hunt {
  layout: Layout,
  leads: read Leads,
  max_switches: Size,
  misfits: Set<Size>,
  tried: Set<Size> = Set(),
  flipped: List<Size> = [],
}

fn Hunt.new(survey: Survey, pairing: Pairing, leads: Leads, max_switches: Size) -> Hunt {
  layout = Layout.new(survey, pairing)
  Hunt { misfits: layout.misfits(), layout, leads, max_switches }
}

// Searches a misfit's neighborhood, and widens it until some flips leave no difference there.
fn Hunt.flip_outward(edit self, start: Size, edit effort: Effort) {
  if @tried.has(start) or not @misfits.has(start) { return }
  var region = @enclosed([start], edit effort)
  @tried.extend(region)
  for widenings in 0..=max_widenings {
    if widenings > 0 {
      region = @enclosed(@layout.widened(region, @misfits) else return, edit effort)
    }

    if region.size > max_region_size { return }
    if @flip_around(region, edit effort) {
      for planned in region { _ = @misfits.swap_remove(planned) }
      return
    }
  }
}

// These planned junctions, and all others with a claim on the junctions around them: the misfits,
// and those that had to make do with a loose end. Otherwise a flip could cut off a junction that
// belongs to one of those, just to be rid of it.
fn Hunt.enclosed(self, starts: [Size], edit effort: Effort) -> List<Size> {
  region = @layout.with_misfits(starts, @misfits)
  if region.size > max_region_size { return region }
  junctions = @layout.board.junctions
  var claimants = List<Size>()
  around = @junctions_around(region, edit effort)
  for far in around.keys().flat_map(junction => junctions.neighbors(junction)) {
    for owner in @layout.owners[far] {
      if not region.has(owner) and (@misfits.has(owner) or junctions.is_loose_end(far)) {
        claimants.push(owner)
      }
    }
  }

  if claimants.is_empty() { region } else { @enclosed(region + claimants, edit effort) }
}

// The search for flips in one region.
type Trial {
  region: List<Size>,
  weight: Size,
  census: Census,
  flips_left: Int,
  settings_left: Int = max_settings,
}

fn Trial.is_over(self) -> Bool { @flips_left == 0 or @settings_left == 0 }

// If the effort runs out, the switches are left as they were.
fn Hunt.flip_around(edit self, region: [Size], edit effort: Effort) -> Bool {
  junctions = @junctions_around(region, edit effort)
  weight = junctions.keys().sum(junction => @weight(junction))
  effort.spend(census_steps_per_weight * weight)
  inside = Set.of(
    junctions.keys()
      .flat_map(junction => @layout.board.switches_of(junction))
      .filter(switch => @layout.board.junctions_at(switch).all(end => junctions.has(end)))
  )
  census = Census.of_region(
    @layout.board,
    region,
    junctions.keys(),
    junction => @layout.owners[junction].first(),
  )
  proposed = @leads.around(junctions.keys(), edit effort).filter(switch => inside.has(switch))
  all = Set.of(proposed + inside.keys().sorted()).keys()
  var trial = Trial { region, weight, census, flips_left: max_flips_per_junction * junctions.size }
  if trial.census.imbalance == 0 and @pair_as_set(edit trial, edit effort) { return true }

  // One switch is the simplest account. Failing that, the likely ones are usually right.
  alone = trial.census.near_all_surplus(@layout.board, all)
  kept = @flipped.size
  room = @max_switches - kept
  for (switches, count) in [(alone, min(room, 1)), (proposed, room), (all, room)] {
    is_mended = @flip_more(edit trial, switches, count, edit effort) catch e {
      for switch in @flipped.split_off(kept) { @layout.board.flip(switch) }
      fail e
    }

    if is_mended { return true }
  }

  false
}

// The junctions that a region could be paired with: its own, and the unpaired ones that branches or
// one open switch lead to.
fn Hunt.junctions_around(self, region: [Size], edit effort: Effort) -> Set<Size> {
  var found = Set.of(region.filter_map(planned => @layout.main[planned]))
  effort.spend(found.keys().sum(junction => @weight(junction)))
  border = region
    .flat_map(planned => @layout.neighbors(planned))
    .filter_map(planned => @layout.main[planned])
  junctions = @layout.board.junctions
  @add_unpaired(edit found, border.flat_map(each => junctions.neighbors(each)), edit effort)
  @add_unpaired(edit found, found.keys().flat_map(each => junctions.neighbors(each)), edit effort)
  switches = found.keys().flat_map(junction => @layout.board.switches_of(junction))
  beside = switches.flat_map(switch => @layout.board.junctions_at(switch))
  @add_unpaired(edit found, beside, edit effort)
  found
}

fn Hunt.add_unpaired(self, edit found: Set<Size>, take starts: List<Size>, edit effort: Effort) {
  var waiting = starts
  while waiting.pop() is some(junction) {
    if @layout.owners[junction].is_empty() and found.add(junction) {
      effort.spend(@weight(junction))
      waiting.extend(@layout.board.junctions.neighbors(junction))
    }
  }
}

fn Hunt.pair_as_set(edit self, edit trial: Trial, edit effort: Effort) -> Bool {
  if trial.settings_left == 0 { return false }
  trial.settings_left -= 1
  earlier_tries = @layout.try_count
  if @layout.pair_again(trial.region, trial.census.junctions()) { return true }
  effort.spend(steps_per_pair * (trial.region.size + @layout.try_count - earlier_tries))
  false
}

// Flips up to `count` more of these switches. It tries each as the last one, and then goes on from
// those that brought the census nearest.
fn Hunt.flip_more(
  edit self,
  edit trial: Trial,
  switches: [Size],
  count: Int,
  edit effort: Effort,
) -> Bool {
  if count == 0 or switches.is_empty() or trial.is_over() { return false }
  effort.spend(trial.weight)
  taken = @flipped.flat_map(switch => @layout.board.junctions_at(switch))
  var nearer = List<(Int, Size)>()
  likely = trial.census.near_rarest_surplus(@layout.board, switches)
  for alike in @layout.board.group_by_effect(likely) {
    switch = alike[0]
    if trial.is_over() { return false }
    if @layout.board.junctions_at(switch).any(junction => taken.has(junction)) { continue }
    trial.flips_left -= 1
    effort.spend(@flip_cost(switch))
    imbalance = trial.census.imbalance_after(edit @layout.board, switch)
    if imbalance == 0 {
      trial.census.flip(edit @layout.board, switch)
      @flipped.push(switch)
      if @pair_as_set(edit trial, edit effort) { return true }
      _ = @flipped.pop()
      trial.census.flip(edit @layout.board, switch)
    } else if imbalance < trial.census.imbalance and count > 1 {
      nearer.push((imbalance, switch))
    }
  }

  for (_, switch) in nearer.sorted_by(each => each.0) {
    effort.spend(@flip_cost(switch))
    trial.census.flip(edit @layout.board, switch)
    @flipped.push(switch)
    if @flip_more(edit trial, switches, count - 1, edit effort) { return true }
    _ = @flipped.pop()
    trial.census.flip(edit @layout.board, switch)
  }

  false
}
