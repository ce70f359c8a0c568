import random
import ./grid { Allowances }
import ./samples { inputs_of, report_of }

const buses: Str = "terminal a 230; terminal b 230; terminal x 230; terminal y 230; terminal z 230;"
  + "generator g a; load d b;"

const planned_buses: Str = "junction A 230; junction B 230; generator G A; load D B;"

// The report with --segments, up to its table.
fn segments_report(switchyard: Str, plan: Str, known: Str = "") -> Text {
  inputs = inputs_of(
    buses + switchyard,
    planned_buses + plan,
    "terminal a A; terminal b B;" + known,
    Allowances { has_segments: true },
  )
  report_of(inputs).cut_text("\nIn the plan").0
}

test "a line is called by its segments in order, from the earlier end" {
  (switchyard, name) = each(
    ("line s2 x y; line s1 a x; line s3 y b", "s1 + s2 + s3"),
    ("line s3 y b; line s1 x a; line s2 x y", "s3 + s2 + s1"),
    ("line 's 1' a x; line s2 b x", "'s 1' + s2"),
  )
  expect segments_report(switchyard, "line L A B")
    == "No differences. Planned junctions paired: 2 of 2.\n\n"
      + "Taken as one:\n  line L between A and B: {name}\n"
}

test "a match on any segment holds for the whole line" {
  known = each("line s1 L", "line s2 L", "line s1 L; line s2 L")
  text =
    segments_report("line s1 a x; line s2 x y; switch cb y b open; line m a b", "line L A B", known)
  expect text.starts_with("1 difference.") and text.ends_with("To remove it: close cb\n")
  expect text.count("The switchyard's line s1 + s2, at y, is cut off from B.") == 1
}

test "segments that are matched to different lines aren't joined" {
  switchyard = "line s1 a x; line s2 x y; line s3 y b"
  text = segments_report(switchyard, "line L A B; line M A B", "line s1 L; line s3 M")
  expect text.contains("y (230 kV) has line s1 + s2, line s3.") and not text.contains("+ s3")
}

test "a third line, a transformer or equipment makes a junction no joint" {
  tap = each("line t x y", "terminal low 69; transformer t x low", "shunt t x")
  text = segments_report("line s1 a x; line s2 x b;" + tap, "line L A B")
  expect text.contains("Unpaired junction: x is only") and not text.contains(" + ")
}

test "a run that ends where it began has no joints" {
  loop_lines =
    each("line s1 a x; line s2 x y; line s3 y a", "line s1 z x; line s2 x y; line s3 y z")
  text = segments_report("line l a b;" + loop_lines, "line L A B")
  expect text.contains("x is only in the switchyard")
    and text.contains("y is only in the switchyard")
  expect not text.contains(" + ")
}

test "a change isn't offered if it only makes an extra line a segment of a longer one" {
  switchyard = "line s1 a x; line s2 x b; shunt k y; switch tap x y closed"
  text = segments_report(switchyard, "")
  expect text.contains("line s1 isn't in the plan\n   It's between A and unpaired x.\n   No switch")
}

test "an extra line with no breakers is opened between its segments" {
  expect segments_report("line s1 a x; line s2 y b; switch mid x y closed", "").contains(
    "line s1 + s2 isn't in the plan\n   It's between A and B.\n   To remove it: open mid\n"
  )
}

const via_m: Str = "junction M 230; line AM A M; line MB M B;"

test "if several junctions along a line would do for a planned one, the guess is noted" {
  switchyard = "line s1 a x; line s2 x y; line s3 y b"
  (known, is_guess, row) = each(
    ("", true, "MB between M and B: s2 + s3"),
    ("line s1 AM", true, "MB between M and B: s2 + s3"),
    ("line s2 AM", false, "AM between A and M: s1 + s2"),
    ("line s2 MB", false, "MB between M and B: s2 + s3"),
    ("terminal y M", false, "AM between A and M: s1 + s2"),
  )
  text = segments_report(switchyard, via_m, known)
  expect text.starts_with("No differences") and text.contains("would settle:\n  M\n") == is_guess
  expect text.ends_with("Taken as one:\n  line {row}\n")
}

test "a planned junction on either of two lines is a guess, unless one is too short" {
  (other, is_guess) = each(("line t1 a y; line t2 y b", true), ("line t a b", false))
  text = segments_report("line s1 a x; line s2 x b;" + other, via_m + "line L A B")
  expect text.starts_with("No differences") and text.contains("would settle:\n  M\n") == is_guess
}

test "a planned junction with two lines is paired, though they're double circuits" {
  switchyard = "line s1 a x; line s2 x y; line t a y; line u y b; line v1 y z; line v2 z b"
  expect segments_report(switchyard, via_m)
    .ends_with("AM between A and M: s1 + s2, t\n  line MB between M and B: u, v1 + v2\n")
}

test "a planned junction whose load isn't there is still paired" {
  text = segments_report("line s1 a x; line s2 x b", via_m + "load E M")
  expect text.starts_with("1 difference. Planned junctions paired: 3 of 3.")
  expect text.contains("load E at M, not found")
}

// It takes two switches to mend this, so no search for one shows whose piece y is.
test "a piece of a split junction is no joint, though it has just two lines" {
  switchyard = "line l a b; line m a x; line n x b; shunt k x; load e x; line p a y; line q y b;"
    + "switch s1 x z open; switch s2 z y open"
  plan = "junction X 230; line L A B; line M A X; line N X B; shunt K X; load E X; line P A X;"
    + "line Q X B"
  text = segments_report(switchyard, plan)
  expect text.starts_with("1 difference.") and text.contains("Split junction: X is in 2 pieces")
  expect text.contains("To remove it: close s1, s2\n")
}

test "a line that passes through a substation is one line, if the plan does without it there" {
  switchyard = "line m a x; line n x b; shunt k x; line p a y; line q y b; switch s x y open"
  plan = "junction X 230; line L A B; line M A X; line N X B; shunt K X"
  expect segments_report(switchyard, plan)
    .ends_with("Taken as one:\n  line L between A and B: p + q\n")
}

test "a line that's open in several places is one difference, and one change closes them all" {
  switchyard = "terminal u 230; terminal v 230; line s3 b v; line s2 y u; line s1 a x; line m a b;"
    + "switch g1 x z open; switch g2 z y open; switch g3 u v open"
  expect segments_report(switchyard, "line L A B; line M A B") == """
    1 difference. Planned junctions paired: 2 of 2.

    1. Missing connection: lines L, M between A and B, disconnected
       The switchyard's line s3 + s2 + s1 is open between v and u.
       The switchyard's line s3 + s2 + s1 is open between y and x.
       To remove it: close g1, g2, g3

    """
}

test "a circuit that's open between segments is only noted, unless a known match names it" {
  switchyard = "line s1 a x; line s2 y b; switch mid x y open; line m a b"
  expect segments_report(switchyard, "line L A B")
    .ends_with("not needed by the plan:\n  line s1 + s2\n")
  expect segments_report(switchyard, "line L A B", "line s2 L")
    .contains("is open between x and y.\n")
}

test "of several loose ends that face each other, the plan says which are one line" {
  switchyard = "terminal c 230; shunt k c; line l a c; line m b c; line t c z; line s1 a x;"
    + "line s2 y b; switch tap x z open; switch mid x y open"
  plan = "junction C 230; shunt K C; line L A C; line M B C; line N A B"
  text = segments_report(switchyard, plan)
  expect text.contains("line s1 + s2 is open between x and y.\n   To remove it: close mid\n")
  expect text.starts_with("1 difference.") and text.ends_with("by the plan:\n  line t\n")
}

test "two lines that are out aren't one because an idle busbar is between them" {
  switchyard = "terminal c 230; shunt k c; line l a b; line m b c; line p a x; line q b y;"
    + "switch r1 x z open; switch r2 y z open; switch r3 x c open; switch r4 y c open"
  plan = "junction C 230; shunt K C; line L A B; line M B C"
  expect segments_report(switchyard, plan).ends_with("by the plan:\n  line p\n  line q\n")
}

test "an open switch that the plan has a junction on each side of is no gap" {
  plan = "junction X 230; junction Y 230; line L A X; line M Y B; line N A B"
  expect segments_report("line l a x; line m y b; switch mid x y open; line n a b", plan)
    == "No differences. Planned junctions paired: 4 of 4.\n"
}

test "a piece with two circuits to one junction doesn't make them a loop" {
  switchyard = "terminal c 230; terminal u 230; line l a b; line m b c; shunt k c; load e c;"
    + "line p a y; line q1 y x; line q2 x a; switch s1 c u open; switch s2 u y open"
  plan = "junction C 230; line L A B; line M B C; shunt K C; load E C; line P A C"
  text = segments_report(switchyard, plan, "terminal c C")
  expect text.starts_with("1 difference.") and text.ends_with("by the plan:\n  line q1 + q2\n")
}

test "of two planned junctions along a line with one joint, one is paired" {
  plan = "junction M 230; junction N 230; line AM A M; line MN M N; line NB N B"
  (known, unpaired) = each(("line s1 AM; line s2 MN", "N"), ("line s1 MN; line s2 NB", "M"))
  text = segments_report("line s1 a x; line s2 x b", plan, known)
  expect text.contains("paired: 3 of 4.") and text.contains("{unpaired} is only in the plan")

  guessed = segments_report("line s1 a x; line s2 x b", plan)
  expect guessed.contains("paired: 3 of 4.") and guessed.contains("Paired by a guess")
}

test "a planned junction is paired, though a known match for one of its lines is elsewhere" {
  text = segments_report("line s1 a x; line s2 x b; line l a b", via_m, "line l AM")
  expect text.contains("paired: 3 of 3.") and text.contains("line l, at b, is on B instead of M.")
}

// Two lines of up to three segments meet at a piece of X. Each has a match on any one segment, or
// none. It takes two switches to mend the split, so no search for one shows whose piece it is.
test "lines end at a piece of a split junction, wherever their matches are and in any order" (
  seed: u32,
) {
  var rng = random.new(Int(seed)), lines = List<Text>(), known = "terminal x X;"
  var has_every_match = true
  for (name, start) in [("P", "a"), ("Q", "b")] {
    count = 1 + rng.below(3)
    stops = [Text(start)] + List.filled_by(count - 1, at => "{name}{at}") + [Text("y")]
    for at in 0..count {
      var ends = [stops[at], stops[at + 1]]
      rng.shuffle(edit ends)
      lines.push("line {name}{at} {ends[0]} {ends[1]}")
      if at > 0 { lines.push("terminal {stops[at]} 230") }
    }

    if rng.below(4) == 0 {
      has_every_match = false
    } else {
      known.add("line {name}{rng.below(count)} {name};")
    }
  }

  // With further circuits, X's yard lacks neither line, and only the matches say where they end.
  if has_every_match and rng.below(2) == 0 { lines += ["line p a x", "line q x b"] }
  rng.shuffle(edit lines)
  switchyard = "shunt k x; switch s1 x z open; switch s2 z y open;" + lines.join(";")
  text = segments_report(switchyard, "junction X 230; shunt K X; line P A X; line Q X B", known)
  expect text.contains("1. Split junction: X is in 2 pieces\n")
    and text.contains("   y (230 kV) has ")
  expect not ["Missing", "Extra", "Unpaired"].any(word => text.contains(word))
}
