import ./samples { inputs_of }

// The count, and then the matches in their order, as the lines of a matches file.
fn matched(switchyard_text: Str, plan_text: Str, known_text: Str = "") -> (Int, Text) {
  inputs = inputs_of(switchyard_text, plan_text, known_text)
  (switchyard, plan) = (inputs.switchyard.model, inputs.plan)
  var known = copy inputs.known
  count = add_matches(edit known, switchyard, plan)
  terminals = known.terminals.map((terminal, junction) => {
    "terminal {switchyard.points[terminal].name} {plan.points[junction].name}"
  })

  devices = known.devices.map((number, planned) => {
    device = switchyard.devices[number]
    "{device.kind.name} {device.name} {plan.devices[planned].name}"
  })

  (count, (terminals + devices).join("; "))
}

test "matches by name follow the given ones, in the switchyard's order" {
  switchyard = "terminal B 230; terminal A 230; terminal c 230; load E A; load D B; load f c"
  plan = "junction A 230; junction B 230; load D B; load E A"
  expect matched(switchyard, plan, "terminal c A; load f D")
    == (4, "terminal c A; terminal B B; terminal A A; load f D; load E E; load D D")
}

test "devices of one name are told apart by their keywords" {
  switchyard = "terminal a 230; terminal b 230; line X a b; load X a; shunt X b; load A a"
  plan = "junction A 230; junction B 230; transformer X A B; shunt X A; load X B"
  expect matched(switchyard, plan) == (2, "load X X; shunt X X")
}

test "a device isn't matched if the voltage at either end differs" {
  switchyard = "terminal a 230; terminal b 230; terminal c 115; line L a b; load D a;"
    + "transformer T a c; transformer U a c"
  plan = "junction A 230.0; junction B 69; junction C 115; junction E 115; line L C E; load D C;"
    + "transformer T A B; transformer U C A"
  expect matched(switchyard, plan) == (1, "transformer U U")
}
