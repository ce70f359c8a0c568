// gridmatch [options] SWITCHYARD PLAN [MATCHES]
//
// Reads the files, and prints the report.
import cli
import io
import system
import ./diagnosis { diagnose }
import ./explanations
import ./grid { Allowances, Inputs, Kind, Known, Switchyard }
import ./namesakes
import ./reading
import ./report
import ./rules
import ./survey { Survey }

// Merges a switchyard's terminals into junctions, and compares them with a planning model. Exits
// with 0 if the two agree, and with 1 if they differ.
data Options {
  switchyard: cli.File,  // the operator's terminals, switches and equipment
  plan: cli.File,        // the planner's junctions and equipment
  matches: cli.File?,    // names in the two that are known to be the same thing
  same_names: Bool,      // also match the things that have the same name in both
  open: List<Text>,      // compare as if this switch were open
  close: List<Text>,     // compare as if this switch were closed
  lump: List<Text>,      // let one planned load, generator or shunt stand for several
  segments: Bool,        // let one planned line stand for several that run end to end
  brief: Bool,           // leave out the table of junctions
}

Options is cli.Cli {
  switchyard as "SWITCHYARD",
  plan as "PLAN",
  matches as "MATCHES",
  open as "--open SWITCH",
  close as "--close SWITCH",
  lump as "--lump KIND"
}

// The ways that a run can fail. Each one holds the message for the user.
type Failure = bad_input(Text) | write_failed(Text)

fn load<T: Owned>(file: cli.File, parse: fn(Str) -> T fails reading.Mistake) -> T {
  text = io.read_text(file.path()) catch e { fail Failure.bad_input(e.unquoted()) }
  parse(text) catch e {
    fail Failure.bad_input("{file.path()}:{e.line_number}: {e.message}")
  }
}

fn set_switches(edit switchyard: Switchyard, options: Options) {
  if options.open.first_where(name => options.close.has(name)) is some(name) {
    fail Failure.bad_input("switch {name} can't be both open and closed")
  }

  for name in options.open + options.close {
    edit switch = switchyard.switches.first_where(each => each.name == name)
      else fail Failure.bad_input("there's no switch called {name}")
    switch.link.is_closed = options.close.has(name)
  }
}

fn lumped_kind(name: Str) -> Kind {
  if Kind.from_name(name) is some(kind) and kind.end_count == 1 { return kind }
  fail Failure.bad_input("--lump takes load, generator or shunt, and not {name}")
}

spec fn has_namesakes(inputs: Inputs, given: Known) -> Bool {
  inputs.same_name_count is some(count)
    and namesakes.adds_to(given, count, inputs.known)
    and namesakes.adds_namesakes(given, inputs.known, inputs.switchyard.model, inputs.plan)
}

fn load_inputs(options: Options) -> Inputs {
  // The matches that were read are the ones that are used.
  claim if succeeds and options.matches is not none and not options.same_names {
    any reading.read_known(_, _, _) returned read_in { identical(result.known, read_in) }
  }

  // Matching by name adds the namesakes to them, and counts those.
  claim if succeeds and options.matches is not none and options.same_names {
    any reading.read_known(_, _, _) returned read_in { has_namesakes(result, read_in) }
  }

  claim if succeeds and options.matches is none and options.same_names {
    has_namesakes(result, Known {})
  }

  lumped = options.lump.map(name => lumped_kind(name))
  allowances = Allowances { lumped, has_segments: options.segments }
  var switchyard = load(options.switchyard, reading.read_switchyard)
  set_switches(edit switchyard, options)
  plan = load(options.plan, reading.read_plan)
  var known = match options.matches {
    some(file) => load(file, text => reading.read_known(text, switchyard.model, plan))
    none => Known {}
  }

  var same_name_count: Int? = none
  if options.same_names {
    same_name_count = namesakes.add_matches(edit known, switchyard.model, plan)
  }

  Inputs { switchyard, plan, known, allowances, same_name_count }
}

// Returns whether the two descriptions agree.
fn run(options: Options) -> Bool {
  // The report is about the inputs that were loaded, with the switches as they were loaded.
  claim before report.write(comparison, _, _) {
    any load_inputs(_) returned loaded {
      identical(comparison.matching.survey.inputs, loaded)
        and comparison.matching.survey.positions == loaded.switchyard.positions()
    }
  }

  // The exit code says what the report does.
  claim if succeeds {
    any report.write(comparison, _, _) returned _ { result == comparison.differences.is_empty() }
  }

  inputs = load_inputs(options)
  survey = Survey.new(inputs, inputs.switchyard.positions())
  diagnosed = diagnose(survey)
  comparison = diagnosed.comparison
  proof rules.hold_for(comparison)
  findings = explanations.explain_all(diagnosed)
  output = report.write(comparison, findings, lists_junctions: not options.brief)
  io.with_stdout(printer => printer(output)) catch e {
    fail Failure.write_failed("the output is incomplete: {e.text()}")
  }

  comparison.differences.is_empty()
}

// Prints the message on standard error, with any control characters escaped, and returns the code.
fn report_error(exit_code: u8, message: Str) -> u8 {
  io.report(exit_code, "gridmatch: {system.unquoted_line(message)}")
}

fn main() -> u8 {
  // Once a comparison is begun, it only ends with 0 if the two descriptions agree.
  claim if result == 0 and run called {
    any run(_) returned is_same { is_same }
  }

  options = cli.read<Options>("gridmatch") catch e { return cli.report(e) }
  is_agreed = run(options) catch failure {
    return match failure {
      :bad_input(message) => report_error(2, message)
      :write_failed(message) => report_error(3, message)
    }
  }

  if is_agreed { 0 } else { 1 }
}
