// These tests run the real main on a simulated machine.
import server/scenarios { CommandResult, run_command }

const riverside: Str = embed "../examples/riverside.json"

fn with_tool(scene: fn()) {
  scenarios.run(main, autostart: false, files: [("riverside.json", riverside)], scene)
}

test "a study is read from a file or from standard input" with scenarios {
  with_tool(() => {
    expected = CommandResult { stdout: "The line is 1800 m long.\n" }
    expect run_command("riverside.json") == expected
    expect run_command("-", input: riverside) == expected
  })
}

test "a study that's wrong or missing prints no report" with scenarios {
  with_tool(() => {
    expect run_command("-", input: riverside.replace("River curve", "Hill stop")) == CommandResult {
      exit_code: 1,
      stderr: "braking: two restrictions are named \"Hill stop\"\n",
    }

    expect run_command("x")
      == CommandResult { exit_code: 2, stderr: "braking: \"x\": no such file or folder\n" }
  })
}
