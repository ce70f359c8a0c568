import random
import ./grid { Allowances }
import ./meshes { Mesh, drawn_mesh, some_allowances }
import ./samples { inputs_of, surveyed }
import ./wording

// Each difference's headline and first detail, and then the culprit if there is one.
fn diagnosed(switchyard: Str, plan: Str, known: Str = "terminal z Z") -> List<Text> {
  survey = surveyed(inputs_of(terminals + switchyard, plan, known))
  diagnosis = diagnose(survey)
  var lines = diagnosis.comparison.differences.map(difference => {
    detail = wording.details(diagnosis.comparison.matching, difference)[0]
    "{wording.headline(survey, difference)}. {detail}"
  })

  if diagnosis.culprit is some(switch) { lines.push(wording.change_text(survey, [switch])) }
  lines
}

const terminals: Str = "terminal z 230; terminal a 230; terminal t 230; terminal u 230; line l z a;"
const one_bus: Str = "junction Z 230; junction A 230; line L Z A; load D A"

fn expect_every_cure_suspected(seed: u32, allowances: Allowances) {
  var rng = random.new(Int(seed))
  var mesh = drawn_mesh(edit rng, 2 + rng.below(10), allowances)
  if mesh.ties.is_empty() { return }
  if rng.below(2) == 0 { mesh.known.clear() }
  for _ in 0..rng.below(3) { mesh.flip(rng.below(mesh.ties.size)) }
  survey = surveyed(mesh.inputs())
  found = suspects(compare(survey))
  for switch in 0..mesh.ties.size {
    expect found.has(switch) or agreeing(survey, [switch]) is none
  }
}

test "of two like loads, the extra one is the one that a switch takes out" {
  loads = each("load d a; load e t;", "load e t; load d a;")
  expect diagnosed(loads + "switch s a t closed", one_bus)
    == ["Extra connection: load e isn't in the plan. It's at A.", "open s"]
}

test "of two like loads that are out, the missing one is the one that a switch brings in" {
  loads = each("load d t; load e u;", "load e u; load d t;")
  bays = "switch s a t open; terminal v 230; switch r a v open; switch q v u open"
  expect diagnosed(loads + bays, one_bus) == [
    "Missing connection: load D at A, disconnected. The switchyard's load d, at t, is cut off from A.",
    "close s",
  ]
}

test "two spare lines that a switch joins end to end are all its doing" {
  spares = "load d a; line x z t; line y a u; switch s t u closed"
  expect diagnosed(spares, one_bus, "terminal z Z; terminal a A") == [
    "Extra connection: line x isn't in the plan. It's between Z and unpaired t.",
    "Extra connection: line y isn't in the plan. It's between A and unpaired t.",
    "Unpaired junction: t is only in the switchyard. t (230 kV) has line x, line y.",
    "open s",
  ]
}

test "a known match isn't given up for a switch that would do without it" {
  switchyard = "load d t; switch s a t open"
  expect diagnosed(switchyard, one_bus).last() == "close s"
  expect diagnosed(switchyard, one_bus, "terminal z A").last() != "close s"
}

test "a switch is found that leaves a transformer beside a line in segments, and both out" {
  switchyard = "terminal a 230; terminal b 230; terminal x 230; switch s x b closed;"
    + "switch r a b open; line l a b; transformer t a b; line s1 a x; line s2 x b"
  survey = surveyed(inputs_of(switchyard, "", "", Allowances { has_segments: true }))
  expect diagnose(survey).culprit == 0
}

test "every switch that would leave no differences is a suspect" (seed: u32) {
  set_time_limit(120s)
  expect_every_cure_suspected(seed, Allowances {})
  for allowances in some_allowances { expect_every_cure_suspected(seed, allowances) }
}

// The first pairing of this grid has 97 differences, so no neighborhood is small enough to mend.
test "one switch is found when it has upset the pairing of over 100 junctions" {
  var rng = random.new(7), mesh = Mesh {}
  for area in 0..4 {
    first_tie = mesh.ties.size
    mesh.add_area(edit rng, "a{area}.", 35)
    if area > 0 { mesh.link_areas("a{area - 1}.", "a{area}.") }
    tie = first_tie + rng.below(mesh.ties.size - first_tie)
    if area == 1 { mesh.flip(tie) }
  }

  mesh.known = ["terminal a0.0 Pa0.0"]
  mesh.shuffle(edit rng)
  inputs = mesh.inputs()
  survey = surveyed(inputs)
  expect diagnose(survey).culprit.map(switch => inputs.switchyard.switches[switch].name) == "s71"
  expect diagnose(survey).comparison.differences.size == 1
}

test "a switch is found though a difference that none accounts for is elsewhere" {
  switchyard = "terminal b 230; terminal c 230; terminal d 230; switch coupler a b closed;"
    + "line m z t; line n a t; line o b t; load town b; line p z c; line q c d; generator g d"
  plan = "junction Z 230; junction A 230; junction B 230; junction T 230; junction C 230;"
    + "junction D 230; line L Z A; line M Z T; line N A T; line O B T; load TOWN B; line P Z C;"
    + "line Q C D; generator G D; shunt K D"
  expect diagnosed(switchyard, plan) == [
    "Merged junctions: A, B are one in the switchyard. a (230 kV) has line l, line n, line o, load town.",
    "Missing connection: shunt K at D, not found. The switchyard has no such shunt.",
  ]
}

// The coupler misleads the first pairing, and the search fails at every bus with three feeders.
test "a switch in a quiet area is found, however crowded the rest of the grid is" {
  (bus_count, spacing) = each((60, 1), (90, 3), (150, 1), (150, 3))
  var switchyard = "terminal b 230; switch coupler a b closed; line m z t; line n a t; line o b t;"
    + "load town b; terminal c0 230; line p0 z c0;"
  quiet = "junction Z 230; junction A 230; junction B 230; junction T 230; line L Z A; line M Z T;"
    + "line N A T; line O B T; load TOWN B;"
  var crowded = "junction C0 230; line P0 Z C0;", extra_count = 0
  for bus in 1..=bus_count {
    switchyard.add("terminal c{bus} 230; line p{bus} c{bus - 1} c{bus}; load d{bus} c{bus};")
    crowded.add("junction C{bus} 230; line P{bus} C{bus - 1} C{bus}; load D{bus} C{bus};")
    if bus < 4 or bus % spacing != 0 { continue }
    for name in ["e{bus}", "f{bus}"] {
      switchyard.add("terminal {name} 230; switch {name} c{bus} {name} closed; load {name} {name};")
      extra_count += 1
    }
  }

  plan = if each(true, false) { crowded + quiet } else { quiet + crowded }
  survey = surveyed(inputs_of(terminals + switchyard, plan, "terminal z Z"))
  expect compare(survey).differences.size > 1 + extra_count

  found = diagnosed(switchyard, plan)
  expect found[0].starts_with("Merged junctions: A, B ") and found.size == 1 + extra_count
}

test "like junctions are a guess as they are with the culprit changed, unless it merges them" {
  twins = "terminal b 230; line m z b; load d a; load e b;"
  plan = one_bus + "; junction B 230; line M Z B; load E B"
  (culprit, is_guess) =
    each(("switch s a b closed", false), ("shunt h t; switch s a t closed", true))
  survey = surveyed(inputs_of(terminals + twins + culprit, plan, "terminal z Z"))
  expect diagnose(survey).comparison.matching.pairing.is_guess == [false, is_guess, is_guess]
}

// Like buses, some with open couplers between them, and each fed from an earlier one.
test "junctions of a true plan only trade places if a guess is noted" (seed: u32) {
  var rng = random.new(Int(seed))
  var mesh = Mesh {
    wiring: ["terminal b0 230"],
    plan: ["junction b0 230"],
    known: ["terminal b0 b0"],
  }

  for bus in 1..3 + rng.below(4) {
    mesh.wiring += ["terminal b{bus} 230", "load d{bus} b{bus}"]
    mesh.plan += ["junction b{bus} 230", "load d{bus} b{bus}"]
    if rng.below(3) > 0 { mesh.wiring.push("switch s{bus} b{bus - 1} b{bus} open") }
    source = rng.below(min(bus, 2))
    for circuit in 0..1 + rng.below(3) {
      line = "line l{bus}.{circuit} b{source} b{bus}"
      mesh.wiring.push(line)
      if circuit == 0 or rng.below(2) == 0 { mesh.plan.push(line) }
    }
  }

  mesh.shuffle(edit rng)
  inputs = mesh.inputs()
  survey = surveyed(inputs)
  pairing = diagnose(survey).comparison.matching.pairing
  if pairing.is_guess.has(true) { return }
  for planned, main in pairing.main {
    expect main.map(junction => survey.actual().points[junction].name)
      == inputs.plan.points[planned].name
  }
}

test "the number of feeders doesn't say which of two buses is which, unless one has too few" {
  switchyard = "terminal b 230; line m z b; load d a; load e1 b; load e2 b; load e3 b"
  (second_load, mains, is_guess) = each(("", [0, 1, 4], true), ("load D2 A", [0, 4, 1], false))
  plan = one_bus + "; junction B 230; line M Z B; load E B;" + second_load
  survey = surveyed(inputs_of(terminals + switchyard, plan, "terminal z Z", Allowances {
    lumped: [:load],
  }))

  comparison = diagnose(survey).comparison
  expect comparison.differences == []
  expect comparison.matching.pairing.main == mains.map(main => some(Size(main)))
  expect comparison.matching.pairing.is_guess == [false, is_guess, is_guess]
}

test "a plan that's true but for what's allowed has no differences" (seed: u32) {
  var rng = random.new(Int(seed))
  for allowances in some_allowances {
    survey = surveyed(drawn_mesh(edit rng, 2 + rng.below(12), allowances).inputs())
    expect diagnose(survey).comparison.differences == []
  }
}

test "a row of feeders is the bus, when the breaker of the line to it is open" {
  switchyard = terminals + "switch cb a t open; load d t; load e t"
  survey = surveyed(inputs_of(switchyard, one_bus, "terminal z Z", Allowances { lumped: [:load] }))
  expect compare(survey).differences is [:disconnected(0, [0]), :isolated(_)]
}

// The pairing is a heuristic, so this tries the same grids every time.
test "with --segments, a bus that has lost its equipment isn't taken for a joint" {
  for seed in 0..200 {
    var rng = random.new(seed), mesh = drawn_mesh(edit rng, 12, Allowances { has_segments: true })
    planned = mesh.plan.first_where(line => line.starts_with("load ")) else continue
    lost = planned.cut_last(' ').0 + " "
    mesh.wiring.retain(line => not line.starts_with(lost))
    mesh.known.retain(line => not line.starts_with(lost))
    survey = surveyed(mesh.inputs())
    expect diagnose(survey).comparison.differences is [:absent(_, 1) | :disconnected(_, [_])]
  }
}

// The pairing is a heuristic, so this tries the same grids every time.
test "with --segments, a junction is where its matched lines meet, though a circuit is out" {
  set_time_limit(120s)
  for seed in 0..1_000 {
    var rng = random.new(seed), mesh = drawn_mesh(edit rng, 4 + rng.below(6))
    mesh.allowances.has_segments = true
    mesh.match_devices(edit rng)
    var lines = mesh.planned_lines()
    mesh.switch_out(lines.remove(rng.below(lines.size)).0)
    inputs = mesh.inputs()
    survey = surveyed(inputs)
    matching = diagnose(survey).comparison.matching
    for planned, point in inputs.plan.points {
      ends = lines.filter(line => line.1.has(point.name)).flat_map(line => line.1)
      bar = survey.actual().points.find_where(each => "P{each.name}" == point.name)
        else panic("a planned junction has a bar")
      expect Set.of(ends).size < 3 or matching.owners_at(bar).has(planned)
    }
  }
}

// In 44 the open breaker leaves a planned junction with nothing attached. In 82 a stub is paired
// with a spare's loose end, beside a split. In 58 the pairing goes wrong along a row of like buses.
test "with either option, open breakers seldom leave a junction unpaired or a device not found" {
  for seed in 0..100 {
    var rng = random.new(seed)
    var mesh = drawn_mesh(edit rng, 20, some_allowances[seed % some_allowances.size])
    for _ in 0..3 { mesh.ties[rng.below(mesh.ties.size)].is_closed = false }
    survey = surveyed(mesh.inputs())
    expect seed is 44 | 58 | 82 or diagnose(survey).comparison.differences.all(difference => {
      difference is :disconnected(_, _) | :split(_, _) | :isolated(_)
    })
  }
}

test "a stub whose line is planned to the wrong bus isn't merged with the right one" {
  switchyard = "terminal b 230; line m a b; load d a; switch s z a open"
  plan = one_bus + "; junction B 230; line M B Z"
  expect diagnosed(switchyard, plan, "terminal a A; line l L; line m M; load d D") == [
    "Missing connection: line M between B and Z, disconnected. The switchyard's line m, at a, is on A instead of Z.",
  ]
}

// The pairing is a heuristic, so this tries the same grids every time.
test "a matched line that's planned to the next bus is never taken for a split and a merge" {
  set_time_limit(120s)
  for seed in 0..2_000 {
    var rng = random.new(seed)
    allowances = if seed % 2 == 0 { Allowances {} } else { some_allowances[rng.below(3)] }
    var mesh = drawn_mesh(edit rng, 3 + rng.below(4), allowances)
    mesh.match_devices(edit rng)
    lines = mesh.planned_lines()
    (name, ends) = lines[rng.below(lines.size)]
    beyond = lines.filter(line => line.1.has(ends[1])).flat_map(line => line.1)
    choices = beyond.filter(end => not ends.has(end))
    wrong = rng.choice(choices) else continue
    mesh.plan.retain(line => not line.starts_with("line {name} "))
    mesh.plan.push("line {name} {ends[0]} {wrong}")
    survey = surveyed(mesh.inputs())
    found = diagnose(survey).comparison.differences
    merged =
      found.flat_map(each => if each is :merged(_, planned) { planned } else { List<Size>() })
    expect not found.any(each => each is :split(planned, _) and merged.has(planned))
  }
}
