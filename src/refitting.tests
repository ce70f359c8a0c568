import random { Rng }
import ./differences { Difference, compare }
import ./grid { Allowances }
import ./meshes { Mesh }
import ./samples { inputs_of, surveyed }

fn differences_of(switchyard: Str, plan: Str, known: Str = "") -> List<Difference> {
  survey = surveyed(inputs_of(switchyard, plan, known))
  compare(survey).differences
}

const three_terminals: Str = "terminal b 230; terminal c 230; terminal d 230;"
const three_junctions: Str = "junction C 230; junction D 230; junction B 230;"

// Buses that look much alike, with up to 4 circuits between two. The plan has some of those, or
// all.
fn true_descriptions(edit rng: Rng) -> (List<Text>, List<Text>, List<Text>) {
  count = 2 + rng.below(9)
  var switchyard = List<Text>(), plan = List<Text>(), known = List<Text>()
  for bus in 0..count {
    switchyard.push("terminal t{bus} 230")
    plan.push("junction P{bus} 230")
    if rng.below(12) == 0 { known.push("terminal t{bus} P{bus}") }
    other = (bus + 1 + rng.below(count - 1)) % count
    for link, far in [other, rng.below(count)][..1 + rng.below(2)] {
      if far == bus { continue }
      for circuit in 0..1 + rng.below(4) {
        name = "{bus}.{link}.{circuit}"
        switchyard.push("line {name} t{bus} t{far}")
        is_planned = circuit == 0 or rng.below(2) == 0
        if is_planned { plan.push("line {name} P{far} P{bus}") }
        if rng.below(30) == 0 {
          known.push("line {name} {if is_planned { name } else { "{bus}.{link}.0" }}")
        }
      }
    }

    // The last two are spares, which are switched out and aren't planned.
    bay = "terminal u{bus} 230; switch s{bus} t{bus} u{bus} open"
    match rng.below(10) {
      0 | 1 => {
        switchyard.push("load d{bus} t{bus}")
        plan.push("load d{bus} P{bus}")
      }
      2 => switchyard.push("switch s{bus} t{bus} t{other} open")
      3 => switchyard += [bay, "load d{bus} u{bus}"]
      4 => switchyard += [bay, "line d{bus} u{bus} t{other}"]
      else => {}
    }
  }

  rng.shuffle(edit switchyard)
  rng.shuffle(edit plan)
  (switchyard, plan, known)
}

// Three loaded buses, with this many lines between the two that aren't bus 0, 1 or 2.
fn triangle(keyword: Str, counts: [Int]) -> Text {
  var text = ""
  for bus, count in counts {
    text.add("{keyword} {bus} 230; load {bus} {bus};")
    for circuit in 0..count {
      text.add("line {bus}.{circuit} {(bus + 1) % 3} {(bus + 2) % 3};")
    }
  }

  text
}

test "junctions that differ only in their numbers of circuits are told apart" {
  switchyard = three_terminals
    + "switch s d b open; line d0 c d; line d1 b c; line d3 c d; generator d5 b; line d6 c b;"
    + "line d7 d b; line d8 c d; load d10 d; line d11 c d; line d12 b c; generator d13 d;"
    + "generator d14 c; line d15 b c"
  plan = three_junctions
    + "line D0 C D; line D1 B C; generator D5 B; line D7 D B; line D8 C D; load D10 D;"
    + "line D12 B C; generator D13 D; generator D14 C; line D15 B C"
  expect differences_of(switchyard, plan, "line d15 D15") == []

  // A real difference elsewhere doesn't bring the false one back.
  feeder = "; terminal e 230; terminal f 230; terminal g 230; line x d e; line y e f; line z f g"
  planned_feeder = "; junction E 230; junction F 230; junction G 230;"
    + "line X D E; line Y E F; line Z F G; shunt H G"
  found = differences_of(switchyard + feeder, plan + planned_feeder, "line d15 D15")
  expect found is [:absent(_, 1)]
}

test "two triangles agree exactly when some pairing gives each planned line its circuits" {
  for code in 0..729 {
    digits = [1, 3, 9, 27, 81, 243].map(unit => code / unit % 3)
    (actual, planned) = (digits[..3], digits[3..])
    can_agree = [[0, 1, 2], [0, 2, 1], [1, 0, 2], [1, 2, 0], [2, 0, 1], [2, 1, 0]].any(order => {
      [0, 1, 2].all(side => {
        circuits = actual[order[side]]
        circuits >= planned[side] and (circuits == 0) == (planned[side] == 0)
      })
    })

    found = differences_of(triangle("terminal", actual), triangle("junction", planned))
    expect found.is_empty() == can_agree
  }
}

test "a true plan has no differences, however many circuits it has as one" (seed: u32) {
  var rng = random.new(Int(seed))
  for _ in 0..5 {
    (switchyard, plan, known) = true_descriptions(edit rng)
    expect differences_of(switchyard.join(";"), plan.join(";"), known.join(";")) == []
  }
}

test "a junction that's paired again is a guess only if another pairing fits too" {
  (equipment, planned_equipment, are_twins) = each(("", "", true), ("load e c", "load E C", false))
  inputs = inputs_of(
    three_terminals + "line x b c; line y b d;" + equipment,
    three_junctions + "line X B C; line Y B D;" + planned_equipment,
  )
  survey = surveyed(inputs)
  wrong = Pairing { main: [some(0), none, some(2)], is_guess: [false, false, false] }
  mended = refit(survey, wrong)
  expect mended.is_guess == [are_twins, are_twins, false]
  expect mended.main == [some(1), some(2), some(0)]
    or (are_twins and mended.main == [some(2), some(1), some(0)])
}

test "a spare line's loose end doesn't take a junction's place" {
  switchyard =
    three_terminals + "line x b c; line y d b; terminal u 230; line z u c;" + "switch s u d open"
  expect differences_of(switchyard, three_junctions + "line X C B; line Y D B") == []
}

// The next two grids are cut down from those of test/large.py that were paired wrongly.
const hub: Str = "terminal z 230; terminal a 230; terminal t 230; terminal b 230; load d a;"
const planned_hub: Str = "junction Z 230; junction A 230; junction B 230; load D A;"

test "a line's loose end isn't taken for another bus that has just one line" {
  lines = each("line l z t; line m z b;", "line m z b; line l z t;")
  switchyard =
    hub + lines + "switch s a t open; terminal c 230; switch r b c open; shunt h c;" + "line n z c"
  plan = planned_hub + "line L Z A; line M Z B; junction C 230; shunt H C; line N Z C"
  device = if lines.starts_with("line l") { 1 } else { 2 }
  found = differences_of(switchyard, plan, "terminal z Z; terminal a A")
  expect found is [:disconnected(1, devices), :isolated(_)] and devices == [device]
}

test "a bus whose one line is open at the far end isn't merged into another" {
  switchyard = hub + "line l z a; line m z a; line n b t; switch s z t open"
  plan = planned_hub + "line L Z A; line N Z B"
  found = differences_of(switchyard, plan, "terminal z Z")
  expect found is [:disconnected(2, [3]), :isolated(_)]
}

// Bars a63 and a112 have the same neighbors. One has a planned stub, and the other a spare line.
test "a stub that's paired with a loose end doesn't hold its neighbor in the wrong place" {
  var rng = random.new(762058878), mesh = Mesh {}
  mesh.add_area(edit rng, "a", 140)
  survey = surveyed(mesh.inputs())
  expect compare(survey).differences == []
}

test "a lone bus with an extra load isn't taken for the open bay of a spare" {
  switchyard = "terminal a 230; terminal t 230; switch s a t open;"
    + "generator g a; load d a; load e a; load spare t"
  expect differences_of(switchyard, "junction A 230; generator G A; load D A") is [:unplanned(_, _)]
}

test "a spare that's switched out changes nothing at a bus that has all its planned equipment" (
  seed: u32,
) {
  var rng = random.new(Int(seed)), switchyard = "terminal a 230;", plan = "junction A 230;"
  kinds: List<Text> = ["load", "generator", "shunt"]
  planned_count = 2 + rng.below(3)
  for number in 0..planned_count + 1 + rng.below(2) {
    kind = kinds[rng.below(3)]
    switchyard.add("{kind} d{number} a;")
    if number < planned_count { plan.add("{kind} D{number} A;") }
  }

  spare = "terminal t 230; switch s a t open; {kinds[rng.below(3)]} spare t"
  expect differences_of(switchyard + spare, plan) == differences_of(switchyard, plan)
}

// Otherwise some harmless switch would happen to set the pairing right, and be blamed.
test "a true plan of up to 100 junctions has no differences, even in unmatched islands" {
  var rng = random.new(each(0..5)), mesh = Mesh {}
  for island in 0..24 { mesh.add_area(edit rng, "a{island}.", 4) }
  mesh.known.clear()
  mesh.shuffle(edit rng)
  survey = surveyed(mesh.inputs())
  expect compare(survey).differences == []
}

test "a lone bus of a large plan isn't paired with a spare bay that's switched out" {
  var switchyard = "terminal bay 230; switch s b0 bay open; load x bay; shunt y bay;"
    + "terminal lone 230; load d lone; shunt k lone; terminal b0 230;"
  var plan = "junction LONE 230; load D LONE; shunt K LONE; junction B0 230;"
  for bus in 1..=100 {
    switchyard.add("terminal b{bus} 230; line l{bus} b{bus - 1} b{bus};")
    plan.add("junction B{bus} 230; line L{bus} B{bus - 1} B{bus};")
  }

  expect differences_of(switchyard, plan, "terminal b0 B0") == []
}

test "a true plan has no differences, though its small islands look like spares" (seed: u32) {
  var rng = random.new(Int(seed)), mesh = Mesh {}
  mesh.add_area(edit rng, "a", each(10, 140))
  for island in 0..1 + rng.below(8) {
    (lone, bay) = ("lone{island}", "bay{island}")
    mesh.wiring += ["terminal {lone} 230", "terminal {bay} 230", "switch {bay} a0 {bay} open"]
    mesh.plan.push("junction {lone} 230")
    for number in 0..1 + rng.below(3) {
      kind = ["load", "generator", "shunt"][rng.below(3)]
      mesh.wiring += ["{kind} {lone}.{number} {lone}", "{kind} {bay}.{number} {bay}"]
      mesh.plan.push("{kind} {lone}.{number} {lone}")
    }
  }

  mesh.shuffle(edit rng)
  survey = surveyed(mesh.inputs())
  expect compare(survey).differences == []
}

test "a bus isn't given up as dead for a line that lacks its equipment" {
  switchyard = "switch s21 b0 t20 open; switch s8 b1 t7 open; terminal t7 230; terminal t20 230;"
    + "load d3 t1; terminal t15 230; switch s13 b0 t12 closed; switch s2 b0 t1 open;"
    + "terminal b1 230; terminal t1 230; load d17 t15; terminal t12 230; line d22 t23 t20;"
    + "switch s19 b2 t18 open; terminal t23 230; generator d6 t4; terminal b2 230;"
    + "switch s11 b1 t10 open; line d22_0 t18 t23; terminal t18 230; line d14 t10 t12;"
    + "terminal t10 230; terminal b0 230; switch s16 b2 t15 closed; load d9 t7;"
    + "switch s5 b0 t4 closed; terminal t4 230"
  plan = "generator D6 B0; load D3 B0; line D14 B1 B0; junction B1 230; junction B0 230;"
    + "line D22 B2 B0; junction B2 230; load D9 B1; load D17 B2"
  survey = surveyed(inputs_of(switchyard, plan, allowances: Allowances { has_segments: true }))
  bus = survey.actual().points.find_where(point => point.name == "b0") else panic("it's there")
  expect compare(survey).matching.owners_at(bus).size == 1
}
