import ./samples { inputs_of, surveyed }

// Lists each planned junction with its main junction, as in "A=a B=b? C=", where b is a guess.
fn pairs_of(switchyard: Str, plan: Str, known: Str = "") -> Text {
  survey = surveyed(inputs_of(switchyard, plan, known))
  pairing = pair(survey)
  var texts = List<Text>()
  for planned, point in survey.plan().points {
    name = if pairing.main[planned] is some(main) { survey.actual().points[main].name } else { "" }
    texts.push("{point.name}={name}" + if pairing.is_guess[planned] { "?" } else { "" })
  }

  texts.join(" ")
}

const two_buses: Str = "terminal z 230; terminal a 230; terminal b 230; line x z a; line y z b"
const two_planned: Str = "junction Z 230; junction A 230; junction B 230; line X Z A; line Y Z B"

test "equipment tells the buses of a yard apart, and a closed coupler merges them" {
  (position, pairs) = each(("open", "Z=z A=b B=a"), ("closed", "Z=z A=a B=a"))
  switchyard = two_buses + "; switch s a b {position}; load d a; generator g b"
  expect pairs_of(switchyard, two_planned + "; generator G A; load D B", "terminal z Z") == pairs
}

test "twins are paired by a guess, unless a match settles it" {
  expect pairs_of(two_buses, two_planned) == "Z=z A=a? B=b?"
  expect pairs_of(two_buses, two_planned, each("terminal b A", "line y X")) == "Z=z A=b B=a"
}

test "twins are told apart by what's switched in" {
  switchyard = two_buses + "; generator g a; terminal t 230; switch s b t open; generator h t"
  expect pairs_of(switchyard, two_planned + "; generator G B", "terminal z Z") == "Z=z A=b B=a"
}

test "twins are told apart by what lies beyond them" {
  switchyard = two_buses + "; terminal c 230; terminal e 230; line v a c; line w b e; load d c"
  plan = two_planned + "; junction C 230; junction E 230; line V A C; line W B E; load D E"
  expect pairs_of(switchyard, plan, "terminal z Z") == "Z=z A=b B=a C=e E=c"
}

test "what lies beyond a guess follows it" {
  switchyard = two_buses + "; terminal c 230; terminal e 230; line v a e; line w b c"
  plan = two_planned + "; junction C 230; junction E 230; line V A C; line W B E"
  expect pairs_of(switchyard, plan, "terminal z Z") == "Z=z A=a? B=b? C=e E=c"
}

test "a twin that was never built stays unpaired" {
  switchyard = "terminal z 230; terminal a 230; line x z a"
  expect pairs_of(switchyard, two_planned, "terminal z Z") == "Z=z A=a? B=?"
}

test "the main junction is the larger piece, unless a known terminal is in another" {
  switchyard = "terminal a 230; terminal b 230; switch s a b open; shunt h a; load d b; load e b"
  plan = "junction A 230; shunt H A; load D A; load E A"
  expect pairs_of(switchyard, plan) == "A=b"
  expect pairs_of(switchyard, plan, "terminal a A") == "A=a"
}

test "twins are told apart by what could be switched in" {
  switchyard = two_buses + "; terminal t 230; switch s a t open; generator g t"
  expect pairs_of(switchyard, two_planned + "; generator G B", "terminal z Z") == "Z=z A=b B=a"
}

test "the loose end of a spare line isn't taken for a junction" {
  switchyard = two_buses + "; terminal t 230; switch s a t open"
  expect pairs_of(switchyard, "junction Z 230; junction B 230; line Y Z B", "terminal z Z")
    == "Z=z B=b"
}
