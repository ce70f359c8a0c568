import ./samples { inputs_of, surveyed }

// Lists each site's terminals and planned junctions, as in "a b=A, c=".
fn sites_of(switchyard: Str, plan: Str, known: Str = "") -> Text {
  inputs = inputs_of(switchyard, plan, known)
  sites = locate(inputs, surveyed(inputs).junctions)
  var texts = List.filled(sites.count, (List<Text>(), List<Text>()))
  for number, point in inputs.switchyard.model.points {
    texts[sites.of_terminal[number]].0.push(point.name)
  }

  for number, point in inputs.plan.points { texts[sites.of_planned[number]].1.push(point.name) }
  texts.retain(((actual, planned)) => actual.size + planned.size > 0)
  texts.map(((actual, planned)) => actual.join(" ") + "=" + planned.join(" ")).sorted().join(", ")
}

const chain: Str = "terminal a 230; terminal b 230; terminal c 230; line x a b; line y b c"
const planned_chain: Str = "junction A 230; junction B 230; junction C 230; line X A B; line Y B C"

test "sites spread from a known terminal, or a known device" {
  expect sites_of(chain, planned_chain, each("terminal a C", "line x Y")) == "a=C, b=B, c=A"
}

test "with no known match, equipment tells nodes apart" {
  expect sites_of(chain + "; load d a", planned_chain + "; load D C") == "a=C, b=B, c=A"
}

test "nodes that can't be told apart share a site" {
  expect sites_of(chain, planned_chain) == "a c=A C, b=B"
}

test "a site has one voltage" {
  expect sites_of("terminal a 230; load d a", "junction A 220; load D A") == "=A, a="
}

test "a yard can hold two planned buses" {
  switchyard = chain + "; terminal c2 230; switch s c c2 open; line z b c2; load d c; shunt h c2"
  plan = planned_chain + "; junction C2 230; line Z B C2; load D C; shunt H C2"
  expect sites_of(switchyard, plan, "terminal a A") == "a=A, b=B, c c2=C C2"
}

test "a planned bus can be in two yards" {
  switchyard = chain + "; terminal b2 230; terminal e 230; line z b2 e; line w b2 a; load d e"
  plan = planned_chain + "; junction E 230; line Z B E; load D E"
  expect sites_of(switchyard, plan, "terminal a A; terminal c C; terminal e E")
    == "a=A, b b2=B, c=C, e=E"
}

test "a substation that's only planned joins nothing" {
  plan = planned_chain + "; junction N 230; line Z B N; generator G N"
  expect sites_of(chain, plan, "terminal a A") == "=N, a=A, b=B, c=C"
}

test "a feeder on the wrong bus still leads to its far end" {
  buses = "terminal a 230; terminal b 230; switch s a b open; terminal low 69; load d low;"
  planned_buses = "junction A 230; junction B 230; junction LOW 69; load D LOW;"
  expect sites_of(
    buses + "transformer t a low",
    planned_buses + "transformer T B LOW",
    "terminal a A; terminal b B",
  ) == "a b=A B, low=LOW"
}
