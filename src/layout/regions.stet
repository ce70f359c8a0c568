// Gathers the planned junctions around a misfit, which are then paired again together.
part of layout

// Around a real difference, every search fails. This limits how many are spent there.
pub const max_widenings = 2

// With more planned junctions in a site than this, a region doesn't take them all in.
const max_lookalikes = 8

// The planned junctions beside this one in either description.
fn Layout.nearby(self, planned: Size) -> List<Size> {
  junction = @main[planned] else return @neighbors(planned)
  @neighbors(planned) + @owners[junction] + @reached(junction).flat_map(far => @owners[far])
}

// These planned junctions, and the misfits that they lead to through other misfits. It stops once
// it has more than `enough`.
pub fn Layout.with_misfits(
  self,
  starts: [Size],
  misfits: Set<Size>,
  enough: Size? = none,
) -> List<Size> {
  var seen = Set.of(starts), region = seen.keys(), next = 0
  while next < region.size and (enough is not some(most) or region.size <= most) {
    for other in @nearby(region[next]) {
      if misfits.has(other) and seen.add(other) { region.push(other) }
    }

    next += 1
  }

  region
}

// The options leave less to tell like junctions apart by, so those that share a site go together.
fn Layout.lookalikes(self, planned: Size) -> List<Size> {
  if @survey.inputs.allowances.is_empty() { return [] }
  mates = @survey.planned_in_site[@survey.sites.of_planned[planned]]
  if mates.size <= max_lookalikes { mates } else { [] }
}

// This is none if nothing can be added, or it would be too large to search.
pub fn Layout.widened(self, region: [Size], misfits: Set<Size>) -> List<Size>? {
  starts = region + region.flat_map(planned => @nearby(planned) + @lookalikes(planned))
  wider = @with_misfits(starts, misfits, enough: max_region_size)
  if region.size < wider.size <= max_region_size { wider } else { none }
}

// Adds the neighbors that are paired with a loose end. They fit, but may have taken a spare line
// for their own, and would then hold the region in the wrong place.
pub fn Layout.with_stubs(self, region: [Size]) -> List<Size> {
  stubs = region
    .flat_map(planned => @neighbors(planned))
    .filter(planned => @main[planned] is some(main) and @board.is_unmatched_bay_or_empty(main))
  Set.of(region + stubs).keys()
}
