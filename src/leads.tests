import random
import ./differences { compare }
import ./meshes { drawn_mesh }
import ./samples { surveyed }

test "a yard's leads are those of the whole grid that are in it, in the same order" (seed: u32) {
  var rng = random.new(Int(seed))
  var mesh = drawn_mesh(edit rng, 4 + rng.below(12))
  if mesh.ties.is_empty() { return }
  for _ in 0..4 { mesh.flip(rng.below(mesh.ties.size)) }
  survey = surveyed(mesh.inputs())
  first = compare(survey)
  all = proposed_alone(first.matching, first.differences)
  yard_of = survey.positions.map(link => survey.junctions.yard_of[link.from])
  var effort = Effort.new(1_000_000)
  for yard in Set.of(yard_of) {
    nearby = Leads.new(first).around([yard], edit effort)
    expect nearby.filter(switch => yard_of[switch] == yard)
      == all.filter(switch => yard_of[switch] == yard)
  }
}
