import random
import ./differences { compare }
import ./meshes { Mesh }
import ./samples { surveyed }

test "a search that runs out leaves the switches as they were" (seed: u32) {
  var rng = random.new(Int(seed)), mesh = Mesh {}
  mesh.add_area(edit rng, "a", 12)
  if mesh.ties.is_empty() { return }
  for _ in 0..3 { mesh.flip(rng.below(mesh.ties.size)) }
  survey = surveyed(mesh.inputs())
  first = compare(survey)
  paired = first.matching.pairing
  leads = Leads.new(first)
  var hunt = Hunt.new(survey, paired, leads, max_switches: 3)
  var effort = Effort.new(rng.below(6_000))
  is_mended = hunt.flip_around(hunt.layout.in_use(), edit effort) catch Exhausted(_) { false }
  expect is_mended or (hunt.flipped.is_empty() and hunt.layout.main == paired.main)
  expect hunt.layout.board.junctions == survey.changed(hunt.flipped).junctions
}
