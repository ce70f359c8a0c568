// These tests run the real main on a simulated machine.
import server/scenarios { CommandResult, run_command, start_command, write_file }

const example_switchyard: Str = embed "../example/switchyard.txt"
const example_plan: Str = embed "../example/plan.txt"
const example_matches: Str = embed "../example/matches.txt"
const example_report: Str = embed "../example/report.txt"

fn with_example(scene: fn()) {
  files = [("yard", example_switchyard), ("plan", example_plan), ("matches", example_matches)]
  scenarios.run(main, autostart: false, files: files.map(x => (x.0, x.1.bytes)), scene)
}

test "the example's report" with scenarios {
  with_example(() => {
    expect run_command("yard plan matches")
      == CommandResult { exit_code: 1, stdout: example_report }
  })
}

test "the example's explanations work, and a switch can be opened too" with scenarios {
  with_example(() => {
    mended = "--brief yard plan matches --close N.coupler --close S.cb2"
    expect run_command(mended).stdout.starts_with("1 difference. ")
    expect run_command(mended + " --open N.cb1").stdout.contains("To remove it: close N.cb1\n")
  })
}

test "a known match decides the pairing, even if that makes a difference" with scenarios {
  with_example(() => {
    write_file("yard", "terminal a 230\nterminal b 230\nline l a b\nload d a")
    write_file("plan", "junction A 230\njunction B 230\nline L A B\nload D A")
    write_file("matches", "terminal b A\nterminal a B")
    expect run_command("yard plan").exit_code == 0

    result = run_command("yard plan matches")
    expect result.exit_code == 1
    expect result.stdout.ends_with("B             230 kV  a\nA             230 kV  b\n")
  })
}

test "a change isn't offered for a line that it would leave missing" with scenarios {
  with_example(() => {
    switchyard = "terminal a 230; terminal b 230; terminal c 230; terminal d 230; terminal e 230;"
      + "switch s1 d e open; switch s2 e c open; line l1 b c; line l2 a d; generator g e"
    plan = "junction A 230; junction B 230; junction C 230;"
      + "line BC B C; line AC A C; line AB A B; generator G C"
    write_file("yard", switchyard.replace(";", "\n"))
    write_file("plan", plan.replace(";", "\n"))
    write_file("matches", "terminal a A")
    before = run_command("yard plan matches").stdout
    after = run_command("yard plan matches --close s1 --close s2").stdout
    expect after.contains("1. Missing connection: line AB between A and B, not found\n")

    entry =
      before.split_text("\n\n").first_where(each => each.contains(". Missing connection: line AB "))
    expect entry is some(text) and text.ends_with("No switch change was found that removes it.")
  })
}

test "descriptions that agree end with 0" with scenarios {
  with_example(() => {
    write_file("empty", "")
    expect run_command("--brief empty empty")
      == CommandResult { stdout: "No differences. Planned junctions paired: 0 of 0.\n" }
  })
}

test "input that can't be used ends with 2, and says where" with scenarios {
  with_example(() => {
    write_file("bad", "\nload L X")
    (arguments, message) = each(
      ("bad plan", "bad:2: there's no terminal called X"),
      ("yard bad", "bad:2: there's no junction called X"),
      ("yard plan bad", "bad:2: the switchyard has no load called L"),
      ("yard plan --open X", "there's no switch called X"),
      ("yard plan --open N.cb1 --close N.cb1", "switch N.cb1 can't be both open and closed"),
      ("yard x", "x: no such file or folder"),
    )
    expect run_command(arguments)
      == CommandResult { exit_code: 2, stderr: "gridmatch: {message}\n" }
  })
}

test "a reader that goes away ends the tool with 141" with scenarios {
  with_example(() => {
    process = start_command("yard plan")
    process.close_output()
    expect process.wait_for_exit(1m) == 141
  })
}
