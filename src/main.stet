// gridmatch SWITCHYARD
//
// Reads the files, and prints the report.
import cli
import io
import system
import ./grid
import ./groups
import ./reading

// Merges a switchyard's terminals into junctions.
data Options {
  switchyard: cli.File,  // the operator's terminals, switches and equipment
}

Options is cli.Cli { switchyard as "SWITCHYARD" }

// The ways that a run can fail. Each one holds the message for the user.
type Failure = bad_input(Text) | write_failed(Text)

fn load<T: Owned>(file: cli.File, parse: fn(Str) -> T fails reading.Mistake) -> T {
  text = io.read_text(file.path()) catch e { fail Failure.bad_input(e.unquoted()) }
  parse(text) catch e {
    fail Failure.bad_input("{file.path()}:{e.line_number}: {e.message}")
  }
}

fn run(options: Options) {
  switchyard = load(options.switchyard, reading.read_switchyard)
  terminals = switchyard.model.points
  junctions = groups.label(terminals.size, switchyard.positions())
  var output = ""
  for number, terminal in terminals {
    voltage = grid.voltage_text(terminal.voltage)
    output.add("{terminal.name} is in junction {terminals[junctions[number]].name}, {voltage}\n")
  }

  io.with_stdout(printer => printer(output)) catch e {
    fail Failure.write_failed("the output is incomplete: {e.text()}")
  }
}

// Prints the message on standard error, with any control characters escaped, and returns the code.
fn report_error(exit_code: u8, message: Str) -> u8 {
  io.report(exit_code, "gridmatch: {system.unquoted_line(message)}")
}

fn main() -> u8 {
  options = cli.read<Options>("gridmatch") catch e { return cli.report(e) }
  run(options) catch failure {
    return match failure {
      :bad_input(message) => report_error(2, message)
      :write_failed(message) => report_error(3, message)
    }
  }

  0
}
