// These tests run the real main on a simulated machine. They try its arguments, files and exit
// codes, and those in end_to_end/ try what it reports.
import shlex
import server/scenarios { CommandResult, run_command, start_command, write_file }
import ./printouts { change_of }

const example_switchyard: Str = embed "../example/switchyard.txt"
const example_plan: Str = embed "../example/plan.txt"
const example_matches: Str = embed "../example/matches.txt"
const example_report: Str = embed "../example/report.txt"

pub fn with_example(scene: fn()) {
  files = [("yard", example_switchyard), ("plan", example_plan), ("matches", example_matches)]
  scenarios.run(main, autostart: false, files: files.map(x => (x.0, x.1.bytes)), scene)
}

// Writes the three files. In these texts, a semicolon ends a line.
pub fn with_grid(switchyard: Str, plan: Str, known: Str, scene: fn()) {
  with_example(() => {
    write_file("yard", switchyard.replace(";", "\n"))
    write_file("plan", plan.replace(";", "\n"))
    write_file("matches", known.replace(";", "\n"))
    scene()
  })
}

pub fn expect_report(
  options: Str,
  switchyard: Str,
  plan: Str,
  known: Str,
  expected: Str,
  exit_code: u8 = 1,
) {
  with_grid(switchyard, plan, known, () => {
    expect run_command("yard plan matches {options}")
      == CommandResult { exit_code, stdout: expected }
  })
}

test "the example's report" with scenarios {
  with_example(() => {
    expect run_command("yard plan matches")
      == CommandResult { exit_code: 1, stdout: example_report }
  })
}

test "the example's explanations work, and a switch can be opened too" with scenarios {
  with_example(() => {
    mended = "--brief yard plan matches --close N.coupler --close S.cb2"
    expect run_command(mended).stdout.starts_with("1 difference. ")
    expect run_command(mended + " --open N.cb1").stdout.contains("To remove it: close N.cb1\n")
  })
}

test "descriptions that agree end with 0" with scenarios {
  with_example(() => {
    write_file("empty", "")
    expect run_command("--brief empty empty")
      == CommandResult { stdout: "No differences. Planned junctions paired: 0 of 0.\n" }
  })
}

test "a known match decides the pairing, even if that makes a difference" with scenarios {
  with_example(() => {
    write_file("yard", "terminal a 230\nterminal b 230\nline l a b\nload d a")
    write_file("plan", "junction A 230\njunction B 230\nline L A B\nload D A")
    write_file("matches", "terminal b A\nterminal a B")
    expect run_command("yard plan").exit_code == 0

    result = run_command("yard plan matches")
    expect result.exit_code == 1
    expect result.stdout.ends_with("B             230 kV  a\nA             230 kV  b\n")
  })
}

test "a switch with a prime in its name is offered as it has to be typed" with scenarios {
  switchyard = `terminal a 230; terminal b 230; load d a; shunt k b; switch "Q1'" a b open`
  with_grid(switchyard, "junction A 230; load D A; shunt K A", "", () => {
    change = change_of(run_command("yard plan").stdout) else panic("a change is offered")
    expect shlex.split(change) == some(["close", "Q1'"])
  })
}

test "input that can't be used ends with 2, and says where" with scenarios {
  with_example(() => {
    write_file("bad", "\nload L X")
    (arguments, message) = each(
      ("bad plan", "bad:2: there's no terminal called X"),
      ("yard bad", "bad:2: there's no junction called X"),
      ("yard plan bad", "bad:2: the switchyard has no load called L"),
      ("yard plan --open X", "there's no switch called X"),
      ("yard plan --open N.cb1 --close N.cb1", "switch N.cb1 can't be both open and closed"),
      (
        "yard plan --lump transformer",
        "--lump takes load, generator or shunt, and not transformer",
      ),
      (
        "yard plan --lump load --lump loads",
        "--lump takes load, generator or shunt, and not loads",
      ),
      ("yard x", "x: no such file or folder"),
    )
    expect run_command(arguments)
      == CommandResult { exit_code: 2, stderr: "gridmatch: {message}\n" }
  })
}

test "a known match between two voltages ends with 2" with scenarios {
  switchyard = "terminal a 230; terminal b 115; transformer t a b; load x b"
  plan = "junction A 230; junction B 115; transformer T A B; load X B"
  with_grid(switchyard, plan, "terminal a A; terminal b A", () => {
    message = "gridmatch: matches:2: 115 kV in the switchyard can't match 230 kV in the plan\n"
    expect run_command("yard plan matches") == CommandResult { exit_code: 2, stderr: message }
  })
}

test "a comment doesn't hide the lines after it in a file that ends them with CR" with scenarios {
  with_example(() => {
    write_file("yard", "# Switchyard\rterminal a 230\rload d a\r")
    write_file("plan", "# Plan\rjunction A 115\r")
    message = "gridmatch: yard:1: lines have to end with LF or CR LF\n"
    expect run_command("yard plan") == CommandResult { exit_code: 2, stderr: message }
  })
}

test "a reader that goes away ends the tool with 141" with scenarios {
  with_example(() => {
    process = start_command("yard plan")
    process.close_output()
    expect process.wait_for_exit(1m) == 141
  })
}
