// A small island of the plan can look just like something that's switched out. If it's paired with
// that, it fits, and the only sign is that its own junctions are left over.
part of refitting

// Moves such islands onto the junctions that are left over, and returns the planned ones it moved.
fn Layout.move_small_islands(edit self) -> List<Size> {
  var moved = List<Size>()
  left_over =
    @left_over(@spares).filter(junction => @reached(junction).all(far => @owners[far].is_empty()))
  if left_over.is_empty() { return moved }
  var movable = @islands_on_spares()
  last_try = @try_count + max_tries
  for junction in left_over {
    if movable.is_empty() { break }
    if @covers([junction]) { continue }
    for index in 0..movable.size {
      if @try_count >= last_try { return moved }
      if @pair_again(movable[index], [junction]) {
        moved.extend(movable.remove(index))
        break
      }
    }
  }

  moved
}

// The plan's islands whose main junctions could all be left unpaired, or left as a dead area.
fn Layout.islands_on_spares(self) -> List<List<Size>> {
  island_of = islands.islands_of([], @survey.plan())
  var members = Map<Size, List<Size>>()
  for planned in @in_use() { members.get_or_insert(island_of[planned], []).push(planned) }
  members.values().filter(island => {
    island.size <= max_region_size and island.all(planned => {
      main = @main[planned] else return false
      is_tied = @paired_counts[@survey.network_of[main]] > island.size
      @board.is_unmatched_bay_or_empty(main) or (is_tied and not @board.is_named(main))
    })
  })
}
