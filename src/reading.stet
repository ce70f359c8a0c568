// Reads the input files. Each line is a keyword, a name and some values, in any order of lines.
import shlex
import ./grid { Device, Kilovolts, Kind, Known, Model, Point, Switch, Switchyard, voltage_text }
import ./groups { Link }

pub data Mistake { line_number: Int, message: Text }

type Record { line_number: Int, keyword: Text, values: List<Text> }

fn Record.mistake(self, message: Str) -> Mistake { Mistake { line_number: @line_number, message } }

fn Record.misshapen(self, form: Str) -> Mistake { @mistake("expected: {@keyword} {form}") }

fn is_line_break(c: Char) -> Bool { c is '\n'..='\r' | '\u{85}' | '\u{2028}' | '\u{2029}' }

fn records_of(text: Str) -> List<Record> {
  var records = List<Record>()
  for index, line in text.trim_prefix("\u{FEFF}").lines() {
    line_number = index + 1

    // Otherwise a comment would run on through what an editor shows as further lines.
    if line.trim_end().char_list().any(is_line_break) {
      fail Mistake { line_number, message: "lines have to end with LF or CR LF" }
    }

    words = shlex.split(line, skip_comments: true)
      else fail Mistake { line_number, message: "a quote is left open, or the line ends in \\" }
    keyword = words.first() else continue

    // Names are printed in the report, so they mustn't be able to garble it.
    if words.any(word => word.is_blank() or word.char_list().any(c => c.is_unsafe_to_print())) {
      fail Mistake { line_number, message: "a word is blank, or has a control character" }
    }

    records.push(Record { line_number, keyword, values: copy words[1..] })
  }

  records
}

spec fn are_distinct(records: [Record]) -> Bool {
  every later, record in records {
    every earlier in 0..later {
      record.keyword != records[earlier].keyword
        or record.values.is_empty()
        or record.values.first() != records[earlier].values.first()
    }
  }
}

// The records of a file, in which no two may have the same keyword and name.
fn declarations_of(text: Str) -> List<Record> {
  claim if succeeds { records_of(text) returns all and result == all }
  claim if succeeds { are_distinct(result) }

  records = records_of(text)
  var first_lines = Map<(Text, Text), Int>()
  for at, record in records {
    invariant every earlier in records[..at] {
      earlier.values.first() is not some(name) or first_lines.has((earlier.keyword, name))
    }

    name = record.values.first() else continue
    if first_lines.get((record.keyword, name)) is some(first_line) {
      fail record.mistake("{record.keyword} {name} was already given on line {first_line}")
    }

    first_lines[(record.keyword, name)] = record.line_number
  }

  records
}

// A description's points. `noun` is what they're called there.
type Points { noun: Text, list: List<Point>, by_name: Map<Text, Size> }
  claim every name, number in @by_name { number < @list.size and @list[number].name == name }

fn Points.new(noun: Str, take list: List<Point>) -> Points {
  claim result.list == old list

  var by_name = Map<Text, Size>()
  for number, point in list { by_name[point.name] = number }
  Points { noun, list, by_name }
}

fn Points.find(self, record: Record, name: Str) -> Size {
  @by_name.get(name) else fail record.mistake("there's no {@noun} called {name}")
}

// Finds the ends of a branch or a switch.
fn Points.find_two(self, record: Record, from: Str, to: Str) -> (Size, Size) {
  (a, b) = (@find(record, from), @find(record, to))
  if a == b { fail record.mistake("both ends are at {from}") }
  if @list[a].voltage != @list[b].voltage and record.keyword != Kind.transformer.name {
    voltages = "{voltage_text(@list[a].voltage)} and {voltage_text(@list[b].voltage)}"
    fail record.mistake("only a transformer can join {voltages}")
  }

  (a, b)
}

fn read_point(record: Record) -> Point {
  [name, number] = record.values else fail record.misshapen("NAME KILOVOLTS")
  if Kilovolts.read(number) is some(voltage) and voltage > 0 { return Point { name, voltage } }
  fail record.mistake("{number} isn't a voltage: expected kV above 0, with up to 3 decimal places")
}

fn read_points(records: [Record], noun: Str) -> Points {
  var list = List<Point>()
  for record in records {
    if record.keyword == noun { list.push(read_point(record)) }
  }

  Points.new(noun, list)
}

fn read_device(record: Record, kind: Kind, points: Points) -> Device {
  place = points.noun.upper_ascii()
  if kind.end_count == 1 {
    [name, at] = record.values else fail record.misshapen("NAME {place}")
    return Device { name, kind, ends: [points.find(record, at)] }
  }

  [name, from, to] = record.values else fail record.misshapen("NAME {place} {place}")
  (a, b) = points.find_two(record, from, to)
  Device { name, kind, ends: [a, b] }
}

fn read_switch(record: Record, terminals: Points) -> Switch {
  form = "NAME TERMINAL TERMINAL open|closed"
  [name, first, second, position] = record.values else fail record.misshapen(form)
  if position != "open" and position != "closed" { fail record.misshapen(form) }
  (from, to) = terminals.find_two(record, first, second)
  Switch { name, link: Link { from, to, is_closed: position == "closed" } }
}

// `others` lists the file's keywords that aren't kinds of device, for the message.
fn Record.kind(self, others: Str) -> Kind {
  if Kind.from_name(@keyword) is some(kind) { return kind }
  kinds = Kind.all.map(kind => kind.name).join(", ")
  fail @mistake("{@keyword} isn't one of: {others}, {kinds}")
}

pub fn read_switchyard(text: Str) -> Switchyard {
  records = declarations_of(text)
  terminals = read_points(records, "terminal")
  var devices = List<Device>(), switches = List<Switch>()
  for record in records {
    match record.keyword {
      "terminal" => {}
      "switch" => switches.push(read_switch(record, terminals))
      else => devices.push(read_device(record, record.kind("terminal, switch"), terminals))
    }
  }

  Switchyard { model: Model { points: terminals.list, devices }, switches }
}

pub fn read_plan(text: Str) -> Model {
  records = declarations_of(text)
  junctions = read_points(records, "junction")
  var devices = List<Device>()
  for record in records {
    if record.keyword == "junction" { continue }
    devices.push(read_device(record, record.kind("junction"), junctions))
  }

  Model { points: junctions.list, devices }
}

// A description's devices. `owner` is what the description is called in a message.
type Devices { owner: Text, by_name: Map<(Kind, Text), Size> }

fn Devices.new(owner: Str, devices: [Device]) -> Devices {
  claim every key, number in result.by_name {
    number < devices.size and devices[number].kind == key.0 and devices[number].name == key.1
  }

  var by_name = Map<(Kind, Text), Size>()
  for number, device in devices { by_name[(device.kind, device.name)] = number }
  Devices { owner, by_name }
}

fn Devices.find(self, record: Record, kind: Kind, name: Str) -> Size {
  @by_name.get((kind, name))
    else fail record.mistake("the {@owner} has no {kind.name} called {name}")
}

fn Record.require_same(self, actual: [Kilovolts], planned: [Kilovolts]) {
  if actual == planned { return }
  texts = [actual, planned].map(voltages => voltages.map(voltage_text).join(" to "))
  fail @mistake("{texts[0]} in the switchyard can't match {texts[1]} in the plan")
}

spec fn is_kept(record: Record, known: Known, switchyard: Model, plan: Model) -> Bool {
  [name, plan_name] = record.values else return false
  if record.keyword == "terminal" {
    any terminal, junction in known.terminals {
      switchyard.points.get(terminal) is some(a)
        and a.name == name
        and plan.points.get(junction) is some(b)
        and b.name == plan_name
    }
  } else {
    any device, planned in known.devices {
      switchyard.devices.get(device) is some(a)
        and a.name == name
        and a.kind.name == record.keyword
        and plan.devices.get(planned) is some(b)
        and b.name == plan_name
        and b.kind == a.kind
    }
  }
}

pub fn read_known(text: Str, switchyard: Model, plan: Model) -> Known {
  // Every match in the file is kept, or else the file is refused.
  claim if succeeds {
    declarations_of(text) returns records
      and every record in records { is_kept(record, result, switchyard, plan) }
  }

  terminals = Points.new("terminal", switchyard.points)
  junctions = Points.new("junction", plan.points)
  actual_devices = Devices.new("switchyard", switchyard.devices)
  planned_devices = Devices.new("plan", plan.devices)
  var known = Known {}
  records = declarations_of(text)
  for at, record in records {
    invariant every earlier in records[..at] { is_kept(earlier, known, switchyard, plan) }

    kind = if record.keyword == "terminal" { none } else { some(record.kind("terminal")) }
    [name, plan_name] = record.values else fail record.misshapen("SWITCHYARD_NAME PLAN_NAME")
    if kind is some(device_kind) {
      actual = actual_devices.find(record, device_kind, name)
      planned = planned_devices.find(record, device_kind, plan_name)
      record.require_same(switchyard.voltages_of(actual), plan.voltages_of(planned))
      known.devices[actual] = planned
    } else {
      (terminal, junction) = (terminals.find(record, name), junctions.find(record, plan_name))
      record.require_same([switchyard.points[terminal].voltage], [plan.points[junction].voltage])
      known.terminals[terminal] = junction
    }
  }

  known
}
