// Tries each way to pair a region.
part of layout

// A search takes exponential time at worst, so these limit the planned junctions in one, and the
// pairs that it tries.
pub const max_region_size = 100
pub const max_tries = 5_000

// `order` has the planned junctions of a region, and each list after it has an entry for each.
type Attempt {
  to_cover: List<Size>,
  order: List<Size>,
  former: List<Size?>,
  found: List<Size?>? = none,  // The first way that fits.
  is_ambiguous: List<Bool>,    // Whether another way pairs it differently.
  tries_left: Int = max_tries,
}

// Pairs a region so that all of it fits, or else leaves it as it was and returns false. No
// junction that it had, and none of `others`, may be left as a difference.
pub fn Layout.pair_again(edit self, region: [Size], others: [Size]) -> Bool {
  order = @outside_in(region)
  former = order.map(planned => @main[planned])
  to_cover = former.filter_map(main => main) + others
  var attempt = Attempt { to_cover, order, former, is_ambiguous: List.filled(order.size, false) }
  for planned in order { @set_main(planned, none) }
  @explore(edit attempt, 0)

  for index, main in attempt.found else former {
    planned = order[index]
    @set_main(planned, main)
    if main != former[index] { @is_guess[planned] = attempt.tries_left == 0 }
    if attempt.is_ambiguous[index] { @is_guess[planned] = true }
  }

  for junction in former.filter_map(main => main) {
    if @owners[junction].is_empty() { @spares.push(junction) }
  }

  attempt.found is not none
}

// Takes first the planned junction that has the most to go by, so that a wrong choice shows early.
fn Layout.outside_in(self, region: [Size]) -> List<Size> {
  var clues = Map.of(region, planned => (planned, 0)), order = List<Size>()
  for planned in region {
    clues[planned] = @survey.known_terminals[planned].size * max_region_size
      + @neighbors(planned).count(other => not clues.has(other))
  }

  while clues.entry_list().max_by(entry => entry.value)?.key is some(next) {
    order.push(next)
    _ = clues.swap_remove(next)
    for other in @neighbors(next) {
      if edit clues.get(other) is some(count) { count += 1 }
    }
  }

  order
}

// Tries each way to pair the rest of the region, once the first `done` of it are paired.
fn Layout.explore(edit self, edit attempt: Attempt, done: Size) {
  planned = attempt.order.get(done) else return @record(edit attempt)
  for junction in @candidates(attempt, done) {
    if attempt.tries_left == 0 { return }
    attempt.tries_left -= 1
    @try_count += 1
    @set_main(planned, junction)
    if @fits(planned) and @neighbors(planned).all(other => @main[other] is none or @fits(other)) {
      @explore(edit attempt, done + 1)
    }

    @set_main(planned, none)
  }
}

// The former main junction comes first, so that little changes without need.
fn Layout.candidates(self, attempt: Attempt, index: Size) -> List<Size> {
  planned = attempt.order[index]
  if @survey.known_terminals[planned].first() is some(terminal) {
    return [@board.junctions.of_terminal[terminal]]
  }

  reachable = match @neighbors(planned).filter_map(other => @main[other]).first() {
    some(neighbor) => @within_reach(neighbor)
    none => attempt.to_cover + @spares
  }

  free = Set.of(reachable.filter(junction => @owners[junction].is_empty())).keys()
  free.sorted_by(junction => attempt.former[index] != junction)
}

// The junctions that a branch from this one leads to, or would but for open bays.
fn Layout.within_reach(self, junction: Size) -> List<Size> {
  var found = ([junction] + @open_bays(junction)).flat_map(near => @reached(near))
  if @standard is not :but_for_open_bays { return found }
  for far in found.filter(each => @board.is_unmatched_bay_or_empty(each)) {
    if @beside.get(far) is some(buses) { found.extend(buses) }
    for other in @across_gap(far) { found.extend(@reached(other)) }
  }

  found
}

fn Layout.record(self, edit attempt: Attempt) {
  // A bay that an earlier fit relied on may have been paired since.
  around = attempt.order.flat_map(planned => [planned] + @neighbors(planned))
  if not @covers(attempt.to_cover) or not around.all(planned => @fits(planned)) { return }
  mains = attempt.order.map(planned => @main[planned])
  first = attempt.found else mains
  for index, main in mains {
    if main != first[index] { attempt.is_ambiguous[index] = true }
  }

  attempt.found = first
}
