import ./grid { Allowances }
import ./samples { inputs_of, surveyed }

fn two_stations() -> Outline {
  inputs = inputs_of(
    "terminal a 230; terminal a2 230; terminal b 230; terminal idle 230; switch s a a2 closed;"
      + "switch r a idle open; line l1 a b; line l2 a2 b; load d a2; generator g b",
    "junction A 230; junction B 230; line L A B; load D A",
  )
  Outline.new(inputs, surveyed(inputs).junctions)
}

test "each junction that's in use is a node" {
  expect two_stations().node_of == [some(2), none, some(3), none]
}

test "parallel lines look like one, whether or not the far end is placed" {
  outline = two_stations()
  far: Size? = each(none, some(0))
  cluster_of = [none, far, none, far]
  expect likeness(outline.profile(0, cluster_of), outline.profile(2, cluster_of))
    == Likeness { score: if far is none { 2 } else { 4 }, is_exact: true }
}

test "equipment that only one side has counts against a likeness" {
  outline = two_stations()
  cluster_of = List<Size?>.filled(4, none)
  (planned, actual) = (outline.profile(1, cluster_of), outline.profile(3, cluster_of))
  expect likeness(planned, actual) == Likeness { score: 0, is_exact: false }
  expect likeness(actual, planned) == likeness(planned, actual)
}

type Count = Int where 1 <= it <= 3
type Counts = List<(Kind, Bool, Count)>

fn profile_of(counts: Counts) -> Profile {
  Map.of(counts, ((kind, is_branch, count)) => {
    (
      if is_branch { Feature.branch_to_cluster(kind, 0) } else { Feature.equipment(kind) },
      Int(count),
    )
  })
}

test "a likeness counts what each side lacks" (ours: Counts, theirs: Counts) {
  (a, b) = (profile_of(ours), profile_of(theirs))
  mismatches = cover(a, b).lacking + cover(b, a).lacking
  expect likeness(a, b)
    == Likeness { score: cover(a, b).weight - mismatches, is_exact: mismatches == 0 }
}

test "a row of feeders has the profile of one load, if loads are lumped" {
  inputs = inputs_of(
    "terminal a 230; load d a; load e a; load f a",
    "junction A 230; load D A",
    allowances: Allowances { lumped: [:load] },
  )
  outline = Outline.new(inputs, surveyed(inputs).junctions)
  expect outline.profile(0, [none, none]) == outline.profile(1, [none, none])
}
