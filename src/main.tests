// These tests run the real main on a simulated machine.
import server/scenarios { CommandResult, run_command, start_command, write_file }

const switchyard_text: Str = """
  terminal A 230
  terminal B 230
  switch S A B closed
  """

fn with_tool(scene: fn()) {
  scenarios.run(main, autostart: false, files: [("yard", switchyard_text)], scene)
}

test "terminals are listed with their junctions" with scenarios {
  with_tool(() => {
    expect run_command("yard")
      == CommandResult { stdout: "A is in junction A, 230 kV\nB is in junction A, 230 kV\n" }
  })
}

test "input that can't be used ends with 2, and says where" with scenarios {
  with_tool(() => {
    write_file("bad", "\nload L X")
    expect run_command("bad")
      == CommandResult { exit_code: 2, stderr: "gridmatch: bad:2: there's no terminal called X\n" }
    expect run_command("x")
      == CommandResult { exit_code: 2, stderr: "gridmatch: x: no such file or folder\n" }
  })
}

test "a reader that goes away ends the tool with 141" with scenarios {
  with_tool(() => {
    process = start_command("yard")
    process.close_output()
    expect process.wait_for_exit(1m) == 141
  })
}
