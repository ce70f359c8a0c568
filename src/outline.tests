import ./samples { inputs_of }

fn two_stations() -> Outline {
  Outline.new(
    inputs_of(
      "terminal a 230; terminal a2 230; terminal b 230; switch s a a2 open;"
        + "line l1 a b; line l2 a2 b; load d a2; generator g b",
      "junction A 230; junction B 230; line L A B; load D A",
    )
  )
}

test "a yard reaches across open switches" { expect two_stations().yard_of == [2, 2, 3] }

test "parallel lines look like one, whether or not the far end is placed" {
  outline = two_stations()
  far: Size? = each(none, some(0))
  site_of = [none, far, none, far]
  expect likeness(outline.profile(0, site_of), outline.profile(2, site_of))
    == Likeness { score: if far is none { 2 } else { 4 }, is_exact: true }
}

test "equipment that only one side has counts against a likeness" {
  outline = two_stations()
  site_of = List<Size?>.filled(4, none)
  (planned, actual) = (outline.profile(1, site_of), outline.profile(3, site_of))
  expect likeness(planned, actual) == Likeness { score: 0, is_exact: false }
  expect likeness(actual, planned) == likeness(planned, actual)
}
