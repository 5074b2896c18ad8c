// Runs the real main on a simulated machine. The tests here are of its input, output and exit
// codes. Those of each other subject are in command/, and share the helpers below.
import json
import server/scenarios { CommandResult, run_command }
import ./samples { riverside, three_stations }
import ./study { Study }

pub fn with_tool(scene: fn()) {
  scenarios.run(main, autostart: false, files: [("riverside.json", riverside)], scene)
}

// Returns what the command prints for a study that it accepts.
pub fn report_of(line: Study, options: Str = "") -> Text {
  var printed = ""
  with_tool(() => {
    outcome = run_command("- {options}", input: json.encode(line))
    expect outcome.exit_code == 0 and outcome.stderr == ""
    printed = outcome.stdout
  })

  printed
}

// Returns the cells of each row of a printed table, without its title or its heading.
pub fn rows_in(printed: Str) -> List<Text> {
  printed.lines().filter(row => row.trim()[0].is_digit()).map(row => row.words().list().join(" "))
}

const readme: Str = embed "../README.md"
const first_study: Str = embed "../examples/first.json"

test "README.md shows its example's whole study and report" with scenarios {
  arguments = "examples/first.json --step 200"
  expect readme.contains("```json\n{first_study}```") and readme.contains("tmp/main {arguments}\n")
  with_tool(() => {
    scenarios.write_file("examples/first.json", first_study)
    expect readme.contains("```text\n{run_command(arguments).stdout}```")
  })
}

test "a study is read from a file or from standard input" with scenarios {
  with_tool(() => {
    outcome = run_command("riverside.json")
    expect outcome.exit_code == 0 and outcome.stderr == ""
    expect outcome.stdout.contains("more at 226 positions, less at 967 and the same at 608.")
    expect outcome.stdout.lines().has(
      " 851   940  80.0 to 80.0  40.0 to 40.0  less       -40.0  top speed           clearing River curve"
    )
    expect run_command("-", input: riverside) == outcome
  })
}

test "a study in a folder may have nulls, no stations, and equal restrictions that overlap"
    with scenarios {
  east = """
    \{
      "train": \{"length_m": 60, "top_speed_kmh": 60, "reaction_s": 1.5, "acceleration_ms2": null},
      "slopes": [\{"from_m": 0, "to_m": 300, "permille": 0}],
      "sections": [\{"from_m": 0, "to_m": 300, "permille": 0}],
      "restrictions": [
        \{"name": "Bridge", "from_m": 120, "to_m": 200, "speed_kmh": 40},
        \{"name": "Points", "from_m": 100, "to_m": 150, "speed_kmh": 40}
      ],
      "permille_behind_start": null,
      "stations": []
    }
    """
  expected = """
    Positions are of the train's front, in metres. Speeds are in km/h.
    The new calculation allows more at 0 positions, less at 160 and the same at 141.
    Warning: no slope is given behind 0 m, so new speeds before 60 m may be too high.
    Warning: the line doesn't end in a stop, and nothing beyond 300 m is allowed for.

    Speed profiles, every 100 m
     At   Old   New  Change
      0  60.0  58.7    -1.3
    100  40.0  40.0     0.0
    200  40.0  40.0     0.0
    300  60.0  60.0     0.0

    Stretches
    From   To           Old           New  Allows  By up to  Old set by     New set by
       0   18  60.0 to 60.0  58.7 to 55.3  less        -4.7  top speed      before Points
      19   99  59.8 to 40.3  55.1 to 40.0  less        -5.2  before Points  before Points
     100  119  40.0 to 40.0  40.0 to 40.0  same         0.0  at Points      at Points
     120  200  40.0 to 40.0  40.0 to 40.0  same         0.0  at Bridge      at Bridge
     201  260  60.0 to 60.0  40.0 to 40.0  less       -20.0  top speed      clearing Bridge
     261  300  60.0 to 60.0  60.0 to 60.0  same         0.0  top speed      top speed

    For review: nothing, since the new speed never exceeds the old

    """
  with_tool(() => {
    scenarios.write_file("studies/east.json", east)
    expect run_command("studies/east.json") == CommandResult { exit_code: 0, stdout: expected }
  })
}

test "a step of 0 is a wrong option" with scenarios {
  with_tool(() => {
    expect run_command(each("riverside.json --step 0", "- --step 0"), input: riverside)
      == CommandResult { exit_code: 2, stderr: "braking: --step must be at least 1 (see --help)\n" }
  })
}

test "a file that's missing is named, and gets no report" with scenarios {
  name = each("x", "missing.json")
  with_tool(() => {
    expect run_command(name)
      == CommandResult { exit_code: 2, stderr: "braking: \"{name}\": no such file or folder\n" }
  })
}

test "a study with a damaged byte gets a report or a complaint" (position: u16, byte: u8)
    with scenarios {
  var damaged = copy each(riverside, three_stations).bytes
  damaged[Int(position) % damaged.size] = byte
  with_tool(() => {
    scenarios.write_file("damaged.json", damaged)
    outcome = run_command("damaged.json")
    expect outcome.exit_code == if outcome.stdout.is_empty() { 1 } else { 0 }
  })
}

test "a report that can't be written is an error" with scenarios {
  with_tool(() => {
    process = scenarios.start_command("riverside.json")
    process.close_output()
    expect process.wait_for_exit(1m) == 3
  })
}
