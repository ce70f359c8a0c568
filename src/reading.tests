const two_terminals: Str = "terminal A 230\nterminal B 230\n"

fn switchyard_mistake(text: Str) -> Text {
  _ = read_switchyard(text) catch e { return "{e.line_number}: {e.message}" }
  "accepted"
}

test "lines come in any order, with comments and quoted names" {
  switchyard = read_switchyard(
    "\u{FEFF}switch CB#1 'Bus 1' B open # spare\r\n\n load L B\nterminal \"Bus 1\" 13.8\n"
      + "terminal B 13.80"
  )
  expect switchyard.model.points
    == [Point { name: "Bus 1", voltage: 13.8 }, Point { name: "B", voltage: 13.8 }]
  expect switchyard.model.devices == [Device { name: "L", kind: :load, ends: [1] }]
  expect switchyard.switches
    == [Switch { name: "CB#1", link: Link { from: 0, to: 1, is_closed: false } }]
}

test "a mistake in a switchyard is reported with its line" {
  (line, message) = each(
    ("terminal A 115", "terminal A was already declared on line 1"),
    ("terminal C", "expected: terminal NAME KILOVOLTS"),
    ("switch S A B shut", "expected: switch NAME TERMINAL TERMINAL open|closed"),
    ("switch S A C open", "there's no terminal called C"),
    ("line L A A", "both ends are at A"),
    ("line L A", "expected: line NAME TERMINAL TERMINAL"),
    ("load L A B", "expected: load NAME TERMINAL"),
    ("load 'L A", "a quote is left open, or the line ends in \\"),
    ("load '' A", "a word is blank, or has a control character"),
    ("load \u{1b}[2J A", "a word is blank, or has a control character"),
    ("bus C", "bus isn't one of: terminal, switch, line, transformer, generator, load, shunt"),
  )
  expect switchyard_mistake(two_terminals + line) == "3: {message}"
}

test "a voltage is a positive number of kilovolts" {
  number = each("0", "-230", "230kV", "0.0001", "99999999999999999999")
  expect switchyard_mistake("terminal A {number}").starts_with("1: {number} isn't a voltage")
}

test "only a transformer joins two voltages" {
  terminals = "terminal A 230\nterminal B 13.8\n"
  expect switchyard_mistake(terminals + "transformer T A B") == "accepted"
  expect switchyard_mistake(terminals + each("line L A B", "switch S A B open"))
    == "3: only a transformer can join 230 kV and 13.8 kV"
}
