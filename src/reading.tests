const two_terminals: Str = "terminal A 230\nterminal B 230\n"

fn switchyard_mistake(text: Str) -> Text {
  _ = read_switchyard(text) catch e { return "{e.line_number}: {e.message}" }
  "accepted"
}

test "lines come in any order, with comments and quoted names" {
  switchyard = read_switchyard(
    "\u{FEFF}switch CB#1 'Bus 1' B open # spare\r\n\n load L B\nterminal \"Bus 1\" 13.8\n"
      + "terminal B 13.80"
  )
  expect switchyard.model.points
    == [Point { name: "Bus 1", voltage: 13.8 }, Point { name: "B", voltage: 13.8 }]
  expect switchyard.model.devices == [Device { name: "L", kind: :load, ends: [1] }]
  expect switchyard.switches
    == [Switch { name: "CB#1", link: Link { from: 0, to: 1, is_closed: false } }]
}

test "a mistake in a switchyard is reported with its line" {
  (line, message) = each(
    ("terminal A 115", "terminal A was already given on line 1"),
    ("terminal C", "expected: terminal NAME KILOVOLTS"),
    ("switch S A B shut", "expected: switch NAME TERMINAL TERMINAL open|closed"),
    ("switch S A C open", "there's no terminal called C"),
    ("line L A A", "both ends are at A"),
    ("line L A", "expected: line NAME TERMINAL TERMINAL"),
    ("load L A B", "expected: load NAME TERMINAL"),
    ("load 'L A", "a quote is left open, or the line ends in \\"),
    ("load '' A", "a word is blank, or has a control character"),
    ("load \u{1b}[2J A", "a word is blank, or has a control character"),
    ("bus C", "bus isn't one of: terminal, switch, line, transformer, generator, load, shunt"),
  )
  expect switchyard_mistake(two_terminals + line) == "3: {message}"
}

test "a voltage is a positive number of kilovolts" {
  number = each("0", "-230", "230kV", "0.0001", "99999999999999999999")
  expect switchyard_mistake("terminal A {number}").starts_with("1: {number} isn't a voltage")
}

test "only a transformer joins two voltages" {
  terminals = "terminal A 230\nterminal B 13.8\n"
  expect switchyard_mistake(terminals + "transformer T A B") == "accepted"
  expect switchyard_mistake(terminals + each("line L A B", "switch S A B open"))
    == "3: only a transformer can join 230 kV and 13.8 kV"
}

const yard_text: Str = """
  terminal A 230
  terminal B 230
  terminal C 13.8
  switch S A B closed
  line L1 A B
  line L2 A B
  transformer T B C
  load D C
  """

const plan_text: Str = """
  junction Q 230
  junction P 230
  junction R 13.8
  transformer U R Q
  line M P Q
  load E P
  """

fn known_from(text: Str) -> Known {
  read_known(text, read_switchyard(yard_text).model, read_plan(plan_text))
}

test "a plan has junctions and devices, but no switches" {
  expect read_plan(plan_text).devices[0] == Device { name: "U", kind: :transformer, ends: [2, 0] }
  expect read_plan("switch S A B open") fails Mistake {
    line_number: 1,
    message: "switch isn't one of: junction, line, transformer, generator, load, shunt",
  }
}

test "several names of the switchyard may match one of the plan" {
  known = known_from("terminal A P\nterminal B P\nline L1 M\nline L2 M\ntransformer T U")
  expect known.terminals == Map.of_pairs([(0, 1), (1, 1)])
  expect known.devices == Map.of_pairs([(0, 1), (1, 1), (2, 0)])
}

test "a match that can't be followed is refused" {
  (line, message) = each(
    ("terminal A Q", "terminal A was already given on line 1"),
    ("terminal C P", "13.8 kV in the switchyard can't match 230 kV in the plan"),
    ("load D E", "13.8 kV in the switchyard can't match 230 kV in the plan"),
    ("terminal B X", "there's no junction called X"),
    ("line T M", "the switchyard has no line called T"),
    ("line L1 U", "the plan has no line called U"),
    ("line L1", "expected: line SWITCHYARD_NAME PLAN_NAME"),
  )
  expect known_from("terminal A P\n{line}") fails Mistake { line_number: 2, message }
}

// These are all that Unicode counts as line breaks, and what a second conversion makes of CR LF.
test "whatever ends its lines, a file is read whole or refused" (has_comment: [Bool; 8]) {
  ending = each("\n", "\r\n", "\r\r\n", "\r", "\u{b}", "\u{c}", "\u{85}", "\u{2028}", "\u{2029}")
  var text = ""
  for index, line in yard_text.lines() {
    comment = if has_comment[index] { " # checked" } else { "" }
    text.add("{line}{comment}{ending}")
  }

  switchyard = read_switchyard(text) catch _ {
    expect not ending.ends_with("\n")
    return
  }

  expect switchyard == read_switchyard(yard_text)
}

test "damaged input is read or refused" (position: u16, new_byte: u8?) {
  var bytes = copy each(yard_text, plan_text, "terminal A P\nline L1 M").bytes
  index = Int(position) % bytes.size
  if new_byte is some(byte) { bytes[index] = byte } else { bytes.truncate(index) }
  text = bytes.utf8_lossy()
  _ = read_switchyard(text) catch _ {}
  _ = read_plan(text) catch _ {}
  _ = known_from(text) catch _ {}
}
