import random
import ./grid { Allowances }
import ./meshes { drawn_mesh, some_allowances }
import ./samples { inputs_of, surveyed }
import ./survey { Survey }

test "a census that follows some flips is the same as one that's taken after them" (seed: u32) {
  expect_flips_followed(seed, Allowances {})
  for allowances in some_allowances { expect_flips_followed(seed, allowances) }
}

fn expect_flips_followed(seed: u32, allowances: Allowances) {
  var rng = random.new(Int(seed))
  var mesh = drawn_mesh(edit rng, 4 + rng.below(8), allowances)
  for _ in 0..rng.below(3) { mesh.add_dead_area(edit rng) }
  if mesh.ties.is_empty() { return }
  inputs = mesh.inputs()
  survey = surveyed(inputs)
  var board = Switchboard.new(survey), census = Census.new(board)
  expect census.imbalance == 0

  for _ in 0..6 {
    census.flip(edit board, rng.below(mesh.ties.size))
    fresh = Survey.new(inputs, board.positions)
    expect board.junctions == fresh.junctions
    expect census.imbalance == Census.new(Switchboard.new(fresh)).imbalance
  }
}

test "only the switch that's out of position is left to try" {
  inputs = inputs_of(
    "terminal a 230; terminal b 230; terminal t 230; terminal u 230; line l a b; load d t; load e u;"
      + "generator g a; switch s0 a t closed; switch s1 b u open; switch s2 a b open",
    "junction A 230; junction B 230; line L A B; load D A; load E B; generator G A",
  )
  survey = surveyed(inputs)
  var board = Switchboard.new(survey), census = Census.new(board)
  for switch in 0..3 {
    expect (census.imbalance_after(edit board, switch) == 0) == (switch == 1)
  }
}

test "no switch that would balance the counts is ruled out without a flip" (seed: u32) {
  var rng = random.new(Int(seed))
  var mesh = drawn_mesh(edit rng, 4 + rng.below(8))
  for _ in 0..rng.below(3) { mesh.add_dead_area(edit rng) }
  if mesh.ties.is_empty() { return }
  for _ in 0..1 + rng.below(2) { mesh.flip(rng.below(mesh.ties.size)) }
  survey = surveyed(mesh.inputs())
  var board = Switchboard.new(survey), census = Census.new(board)
  near = census.near_all_surplus(board, List.filled_by(mesh.ties.size, switch => Size(switch)))
  for switch in 0..mesh.ties.size {
    expect near.has(switch) or census.imbalance_after(edit board, switch) > 0
  }
}

test "a switch is ruled out if more circuits are lacking than it has branches" {
  circuit_count = each(2, 3, 4)
  inputs = inputs_of(
    "terminal a 230; terminal b 230; terminal t 230; line l a b; line m t b; switch s a t open",
    "junction A 230; junction B 230;"
      + List.filled_by(circuit_count, number => "line L{number} A B").join(";"),
    "terminal a A; terminal b B",
  )
  survey = surveyed(inputs)
  board = Switchboard.new(survey)
  expect Census.new(board).near_all_surplus(board, [0]).is_empty() == (circuit_count == 4)
}

test "a switch that would cut off an unplanned area is kept, however far that reaches" {
  area = "terminal t 230; terminal u 230; terminal v 230; terminal w 230; line x t u; line y u v;"
    + "line z v w; shunt k w;"
  grid = "terminal a 230; terminal b 230; line l a b; load d a; generator g b;"
  inputs = inputs_of(
    each(area + grid, grid + area) + "switch s b t closed",
    "junction A 230; junction B 230; line L A B; load D A; generator G B",
  )
  survey = surveyed(inputs)
  var board = Switchboard.new(survey), census = Census.new(board)
  expect census.near_all_surplus(board, [0]) == [0]
  expect census.near_rarest_surplus(board, [0]) == [0]
  expect census.imbalance > 0 and census.imbalance_after(edit board, 0) == 0
  expect census.has_planned_shape_after(edit board, 0)
}
