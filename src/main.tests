// These tests run the real main on a simulated machine.
import json
import server/scenarios { CommandResult, run_command }
import ./samples { random_line }

const riverside: Str = embed "../examples/riverside.json"

fn with_tool(scene: fn()) {
  scenarios.run(main, autostart: false, files: [("riverside.json", riverside)], scene)
}

test "a study is read from a file or from standard input" with scenarios {
  with_tool(() => {
    outcome = run_command("riverside.json")
    expect outcome.exit_code == 0 and outcome.stderr == ""
    expect outcome.stdout.contains("more at 222 positions, less at 970 and the same at 609.")
    expect outcome.stdout.lines().has(
      " 851   940  80.0 to 80.0  40.0 to 40.0  less       -40.0  top speed           clearing River curve"
    )
    expect run_command("-", input: riverside) == outcome
  })
}

test "a study that's wrong or missing prints no report" with scenarios {
  with_tool(() => {
    expect run_command("-", input: riverside.replace("River curve", "Hill stop")) == CommandResult {
      exit_code: 1,
      stderr: "braking: two restrictions are named \"Hill stop\"\n",
    }

    expect run_command("-", input: riverside.replace("-30", "-200")) == CommandResult {
      exit_code: 1,
      stderr: "braking: the brakes can't hold a standing train on the slope at 300 m\n",
    }

    expect run_command("riverside.json --step 0")
      == CommandResult { exit_code: 2, stderr: "braking: --step must be at least 1 (see --help)\n" }
    expect run_command("x")
      == CommandResult { exit_code: 2, stderr: "braking: \"x\": no such file or folder\n" }
  })
}

// Returns the position, the old speed and the new speed from each row of a printed table.
fn speeds_in(printed: Str) -> List<Text> {
  printed.lines()
    .filter(row => row.trim()[0].is_digit())
    .map(row => row.words().list()[..3].join(" "))
}

test "both profiles are printed, and so is each position where the new is higher" (seed: u64)
    with scenarios {
  line = random_line(seed)
  older = Legacy.profile(line)
  var everywhere = List<Text>(), higher = List<Text>()
  for at, newer in profile.permitted_speeds(line, Legacy.braking_rates()) {
    row = "{at} {older[at].speed} {newer.speed}"
    everywhere.push(row)
    if newer.speed > older[at].speed { higher.push(row) }
  }

  with_tool(() => {
    printed = run_command("- --step 1", input: json.encode(line)).stdout
    [_, profiles, _, review] =
      printed.split_text("\n\n").list() else panic("a report has four parts")
    expect speeds_in(profiles) == everywhere
    expect speeds_in(review) == higher
  })
}

test "a study with a damaged byte gets a report or a complaint" (position: u16, byte: u8)
    with scenarios {
  var damaged = copy riverside.bytes
  damaged[Int(position) % damaged.size] = byte
  with_tool(() => {
    scenarios.write_file("damaged.json", damaged)
    outcome = run_command("damaged.json")
    expect outcome.exit_code == if outcome.stdout.is_empty() { 1 } else { 0 }
  })
}

test "a report that can't be written is an error" with scenarios {
  with_tool(() => {
    process = scenarios.start_command("riverside.json")
    process.close_output()
    expect process.wait_for_exit(1m) == 3
  })
}
