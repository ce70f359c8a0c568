// Corrects the pairing where it has made differences up. The pairing never takes a choice back, and
// hardly counts circuits. So around each junction that doesn't fit, this tries every other way to
// pair its neighborhood. It takes one only if that leaves no difference there, or else just devices
// that are one open switch away from their places.
import ./islands
import ./layout { Layout, Standard, max_region_size, max_tries, max_widenings }
import ./pairing { Pairing }
import ./survey { Survey }

pub fn refit(survey: Survey, take pairing: Pairing) -> Pairing {
  var layout = Layout.new(survey, pairing)
  in_use = layout.in_use()
  var suspects = layout.misfits()
  for standard in Standard.all {
    if standard is :but_for_equipment and not survey.inputs.allowances.has_segments { continue }
    layout.standard = standard
    suspects.extend(move_small_islands(edit layout))
    is_mended = mend_neighborhoods(edit layout, edit suspects) and layout.covers(layout.spares)

    // One island may have been taken for another, which no neighborhood shows.
    if not is_mended and in_use.size <= max_region_size {
      if layout.pair_again(in_use, copy layout.spares) { suspects.extend(in_use) }
    }
  }

  layout.into_pairing()
}

// `suspects` has every planned junction that may not fit exactly. This returns whether they all fit
// in the end.
fn mend_neighborhoods(edit layout: Layout, edit suspects: Set<Size>) -> Bool {
  var misfits = Set.of(suspects.keys().filter(planned => not layout.fits(planned)))
  var tried = Set<Size>()
  for start in misfits.keys() {
    if tried.has(start) or not misfits.has(start) { continue }
    var region = layout.with_misfits([start], misfits)
    tried.extend(region)
    for _ in 0..=max_widenings {
      if region.size > max_region_size { break }
      if layout.pair_again(region, []) {
        for planned in region { _ = misfits.swap_remove(planned) }
        suspects.extend(region + region.flat_map(planned => layout.neighbors(planned)))
        break
      }

      region = layout.with_stubs(layout.widened(region, misfits) else break)
    }
  }

  misfits.is_empty()
}

// A small island of the plan can look just like something that's switched out. If it's paired with
// that, it fits, and the only sign is that its own junctions are left over. This moves such islands
// onto those junctions, and returns the planned ones that it moved.
fn move_small_islands(edit layout: Layout) -> List<Size> {
  var moved = List<Size>()
  left_over = layout.left_over(layout.spares)
    .filter(junction => layout.reached(junction).all(far => layout.owners[far].is_empty()))
  if left_over.is_empty() { return moved }
  var movable = islands_on_spares(layout)
  last_try = layout.try_count + max_tries
  for junction in left_over {
    if movable.is_empty() { break }
    if layout.covers([junction]) { continue }
    for index in 0..movable.size {
      if layout.try_count >= last_try { return moved }
      if layout.pair_again(movable[index], [junction]) {
        moved.extend(movable.remove(index))
        break
      }
    }
  }

  moved
}

// The plan's islands whose main junctions could all be left unpaired, or left as a dead area.
fn islands_on_spares(layout: Layout) -> List<List<Size>> {
  island_of = islands.islands_of([], layout.survey.plan())
  var members = Map<Size, List<Size>>()
  for planned in layout.in_use() { members.get_or_insert(island_of[planned], []).push(planned) }
  members.values().filter(island => {
    island.size <= max_region_size and island.all(planned => {
      main = layout.main[planned] else return false
      is_tied = layout.paired_counts[layout.survey.network_of[main]] > island.size
      layout.board.is_unmatched_bay_or_empty(main) or (is_tied and not layout.board.is_named(main))
    })
  })
}
