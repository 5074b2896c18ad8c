// Runs the real main on a simulated machine. The tests here are of its input, output and exit
// codes. Those of each other subject are in command/, and share the helpers below.
import json
import server/scenarios { CommandResult, run_command }
import ./study { Study }

pub const riverside: Str = embed "../examples/riverside.json"
pub const three_stations: Str = embed "../examples/stations.json"

pub fn with_tool(scene: fn()) {
  scenarios.run(main, autostart: false, files: [("riverside.json", riverside)], scene)
}

// Returns what the command prints for a study that it accepts.
pub fn report_of(line: Study, options: Str = "") -> Text {
  var printed = ""
  with_tool(() => {
    outcome = run_command("- {options}", input: json.encode(line))
    expect outcome.exit_code == 0 and outcome.stderr == ""
    printed = outcome.stdout
  })

  printed
}

// Returns the cells of each row of a printed table, without its title or its heading.
pub fn rows_in(printed: Str) -> List<Text> {
  printed.lines().filter(row => row.trim()[0].is_digit()).map(row => row.words().list().join(" "))
}

test "a study is read from a file or from standard input" with scenarios {
  with_tool(() => {
    outcome = run_command("riverside.json")
    expect outcome.exit_code == 0 and outcome.stderr == ""
    expect outcome.stdout.contains("more at 226 positions, less at 967 and the same at 608.")
    expect outcome.stdout.lines().has(
      " 851   940  80.0 to 80.0  40.0 to 40.0  less       -40.0  top speed           clearing River curve"
    )
    expect run_command("-", input: riverside) == outcome
  })
}

test "a study that's wrong or missing prints no report" with scenarios {
  with_tool(() => {
    expect run_command("-", input: riverside.replace("River curve", "Hill stop")) == CommandResult {
      exit_code: 1,
      stderr: "braking: two restrictions are named \"Hill stop\"\n",
    }

    expect run_command("-", input: riverside.replace("-30", "-200")) == CommandResult {
      exit_code: 1,
      stderr: "braking: the brakes can't hold a standing train on the slope at 300 m\n",
    }

    expect run_command("riverside.json --step 0")
      == CommandResult { exit_code: 2, stderr: "braking: --step must be at least 1 (see --help)\n" }
    expect run_command("x")
      == CommandResult { exit_code: 2, stderr: "braking: \"x\": no such file or folder\n" }
  })
}

test "a study with a damaged byte gets a report or a complaint" (position: u16, byte: u8)
    with scenarios {
  var damaged = copy each(riverside, three_stations).bytes
  damaged[Int(position) % damaged.size] = byte
  with_tool(() => {
    scenarios.write_file("damaged.json", damaged)
    outcome = run_command("damaged.json")
    expect outcome.exit_code == if outcome.stdout.is_empty() { 1 } else { 0 }
  })
}

test "a report that can't be written is an error" with scenarios {
  with_tool(() => {
    process = scenarios.start_command("riverside.json")
    process.close_output()
    expect process.wait_for_exit(1m) == 3
  })
}
