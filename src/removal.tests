import ./differences { compare }
import ./samples { inputs_of, surveyed }
import ./survey { Survey }
import ./switching { applied }
import ./wording

// The headlines of the differences that flipping these switches would remove.
fn removed_by(change: [Size], switchyard: Str, plan: Str, known: Str) -> List<Text> {
  inputs = inputs_of(terminals + switchyard, plan, known)
  survey = surveyed(inputs)
  new_survey = Survey.new(inputs, applied(survey.positions, change))
  (before, after) = (compare(survey), compare(new_survey))
  before.differences
    .filter(difference => has_removed(before, difference, after))
    .map(difference => wording.headline(survey, difference))
}

const terminals: Str =
  "terminal a 230; terminal b 230; terminal c 230; terminal d 230; terminal e 230;"

test "a connection that only turns from disconnected into not found is still missing" {
  switchyard = "switch s1 d e open; switch s2 e c open; line l1 b c; line l2 a d; generator g e"
  plan = "junction A 230; junction B 230; junction C 230;"
    + "line BC B C; line AC A C; line AB A B; generator G C"
  expect removed_by([0, 1], switchyard, plan, "terminal a A")
    == ["Isolated area: cut off in the switchyard, at A"]
}

test "a circuit can be reconnected while its twin is still not found" {
  switchyard = "switch s b c open; line l a c; load d b; line m a e; line n e b"
  plan = "junction A 230; junction B 230; junction E 230;"
    + "line L1 A B; line L2 A B; load D B; line M A E; line N E B"
  expect removed_by([0], switchyard, plan, "terminal a A; terminal b B")
    == ["Missing connection: lines L1, L2 between A and B, disconnected"]
}

test "an area isn't cut off by becoming the larger part" {
  switchyard = "switch s1 b d closed; switch s2 b e closed; line l d c; line x e a"
  plan = "junction A 230; junction B 230; junction C 230; line L B C"
  known = "terminal a A; terminal b B; terminal c C"
  headline = "Isolated area: cut off in the plan, at A"
  expect removed_by([1], switchyard, plan, known).has(headline)

  // This cuts off C instead, and leaves A connected to B, which is then the one that's listed.
  expect not removed_by([0], switchyard, plan, known).has(headline)
}

test "changing nothing removes nothing" {
  switchyard = "switch s1 a b open; switch s2 c d open; load d a; load e b; shunt h b;"
    + "generator g a; line l a d; line x a e; load f c"
  plan = "junction A 230; junction C 230; junction E 230; junction F 230;"
    + "load D A; load E A; shunt H A; line L A C; load F C"
  known = "terminal a A; terminal b A; terminal c C; terminal e E; terminal d C"
  expect removed_by([], switchyard, plan, known) == []
}

test "a junction that's only in the switchyard isn't gone while a part of it still is" {
  switchyard = "line x a b; load e c; line y a d; switch s1 b c closed; switch s2 c d closed"
  headline = "Unpaired junction: b is only in the switchyard"
  expect not removed_by([0], switchyard, "junction A 230", "terminal a A").has(headline)
  expect removed_by([0, 1], switchyard, "junction A 230", "terminal a A").has(headline)
}

test "an extra load isn't gone while a line feeds it from any piece of its junction" {
  switchyard = "load d a; generator g b; shunt k b; load e c; line x b c;"
    + "switch s1 b c closed; switch s2 a b open"
  plan = "junction A 230; load D A; generator G A; shunt K A"
  expect removed_by([0], switchyard, plan, "terminal a A") == []
}

test "an extra load isn't gone if its twin is the extra one instead" {
  switchyard = "line l b a; generator g a; load d a; load e c; switch s a c closed"
  plan = "junction A 230; junction B 230; line L A B; generator G A; load D A"
  expect removed_by([0], switchyard, plan, "terminal b B; terminal c A") == []
}
