import random
import ./meshes { drawn_mesh }
import ./samples { inputs_of }
import ./survey { Survey }

test "a census that follows some flips is the same as one that's taken after them" (seed: u32) {
  var rng = random.new(Int(seed))
  mesh = drawn_mesh(edit rng, 4 + rng.below(8))
  if mesh.ties.is_empty() { return }
  inputs = mesh.inputs()
  survey = Survey.new(inputs, inputs.switchyard.positions())
  var board = Switchboard.new(survey), census = Census.new(board)
  expect census.imbalance == 0

  for _ in 0..6 {
    census.flip(edit board, rng.below(mesh.ties.size))
    fresh = Survey.new(inputs, board.positions)
    expect board.junctions == fresh.junctions
    expect census.imbalance == Census.new(Switchboard.new(fresh)).imbalance
  }
}

test "only the switch that's out of position is left to try" {
  inputs = inputs_of(
    "terminal a 230; terminal b 230; terminal t 230; terminal u 230; line l a b; load d t; load e u;"
      + "generator g a; switch s0 a t closed; switch s1 b u open; switch s2 a b open",
    "junction A 230; junction B 230; line L A B; load D A; load E B; generator G A",
  )
  survey = Survey.new(inputs, inputs.switchyard.positions())
  var board = Switchboard.new(survey), census = Census.new(board)
  for switch in 0..3 {
    expect (census.imbalance_after(edit board, switch) == 0) == (switch == 1)
  }
}
