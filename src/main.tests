// Runs the real main on a simulated machine. The tests here are of its input, output and exit
// codes. Those of each other subject are in command/, and share the helpers below.
import json
import server/scenarios { CommandResult, run_command }
import ./samples {
  buffers, crowded_line, even_line, gentle_line, limit, line_of, mill_and_quay, random_line,
  points_before_mill, run_to_quay, short_climb, with_accepted_sections,
}
import ./study {
  Acceleration, Kmh, Seconds, Metres, Permille, Permitted, Restriction, Slope, Station, Study,
  Train,
}

pub const riverside: Str = embed "../examples/riverside.json"
pub const three_stations: Str = embed "../examples/stations.json"

pub fn with_tool(scene: fn()) {
  scenarios.run(main, autostart: false, files: [("riverside.json", riverside)], scene)
}

// Returns what the command prints for a study that it accepts.
pub fn report_of(line: Study, options: Str = "") -> Text {
  var printed = ""
  with_tool(() => {
    outcome = run_command("- {options}", input: json.encode(line))
    expect outcome.exit_code == 0 and outcome.stderr == ""
    printed = outcome.stdout
  })

  printed
}

// Returns the cells of each row of a printed table, without its title or its heading.
pub fn rows_in(printed: Str) -> List<Text> {
  printed.lines().filter(row => row.trim()[0].is_digit()).map(row => row.words().list().join(" "))
}

test "a study is read from a file or from standard input" with scenarios {
  with_tool(() => {
    outcome = run_command("riverside.json")
    expect outcome.exit_code == 0 and outcome.stderr == ""
    expect outcome.stdout.contains("more at 226 positions, less at 967 and the same at 608.")
    expect outcome.stdout.lines().has(
      " 851   940  80.0 to 80.0  40.0 to 40.0  less       -40.0  top speed           clearing River curve"
    )
    expect run_command("-", input: riverside) == outcome
  })
}

test "a study that's wrong or missing prints no report" with scenarios {
  with_tool(() => {
    expect run_command("-", input: riverside.replace("River curve", "Hill stop")) == CommandResult {
      exit_code: 1,
      stderr: "braking: two restrictions are named \"Hill stop\"\n",
    }

    expect run_command("-", input: riverside.replace("-30", "-200")) == CommandResult {
      exit_code: 1,
      stderr: "braking: the brakes can't hold a standing train on the slope at 300 m\n",
    }

    expect run_command("riverside.json --step 0")
      == CommandResult { exit_code: 2, stderr: "braking: --step must be at least 1 (see --help)\n" }
    expect run_command("x")
      == CommandResult { exit_code: 2, stderr: "braking: \"x\": no such file or folder\n" }
  })
}

test "a tolerance changes no warning, profile, run time or position to review" (seed: u64)
    with scenarios {
  input = json.encode(samples.timed_line(with_accepted_sections(gentle_line(seed)), seed))
  tolerance = Kmh.units(1 + Int(seed % 50))
  with_tool(() => {
    without = run_command("- --step 1", input: input).stdout
    tolerant = run_command("- --step 1 --tolerance {tolerance}", input: input).stdout
    (before, after) = (without.split_text("\n\n").list(), tolerant.split_text("\n\n").list())
    expect after[0].lines()[3..] == before[0].lines()[2..]
    expect after[1..].filter(printed => not printed.starts_with("Stretches"))
      == before[1..].filter(printed => not printed.starts_with("Stretches"))
  })
}

test "there are no run times with fewer than two stations" with scenarios {
  var line = study.parse(three_stations)
  line.stations.truncate(each(0, 1))
  with_tool(() => {
    outcome = run_command("-", input: json.encode(line))
    expect outcome.exit_code == 0 and not outcome.stdout.contains("Run times")
  })
}

test "a study with a damaged byte gets a report or a complaint" (position: u16, byte: u8)
    with scenarios {
  var damaged = copy each(riverside, three_stations).bytes
  damaged[Int(position) % damaged.size] = byte
  with_tool(() => {
    scenarios.write_file("damaged.json", damaged)
    outcome = run_command("damaged.json")
    expect outcome.exit_code == if outcome.stdout.is_empty() { 1 } else { 0 }
  })
}

test "a report that can't be written is an error" with scenarios {
  with_tool(() => {
    process = scenarios.start_command("riverside.json")
    process.close_output()
    expect process.wait_for_exit(1m) == 3
  })
}

test "a train leaves a station at once, but not a restriction that its rear is in" with scenarios {
  expect report_of(points_before_mill(), "--step 100") == """
    Positions are of the train's front, in metres. Speeds are in km/h.
    The new calculation allows more at 0 positions, less at 715 and the same at 186.
    Warning: the line doesn't end in a stop, and nothing beyond 900 m is allowed for.

    Speed profiles, every 100 m
     At   Old   New  Change
      0  80.0  80.0     0.0
    100  75.1  70.8    -4.3
    200  58.3  53.5    -4.8
    300  30.0  30.0     0.0
    400   0.0   0.0     0.0
    500  80.0  30.0   -50.0
    600  77.6  73.3    -4.3
    700  61.9  57.1    -4.8
    800  37.1  32.1    -5.0
    900  80.0  80.0     0.0

    Stretches
    From   To           Old           New  Allows  By up to  Old set by     New set by
       0   29  80.0 to 80.0  80.0 to 80.0  same         0.0  top speed      top speed
      30   63  80.0 to 80.0  79.9 to 75.8  less        -4.2  top speed      before Points
      64  299  79.9 to 30.5  75.6 to 30.0  less        -5.2  before Points  before Points
     300  355  30.0 to 30.0  30.0 to 30.0  same         0.0  at Points      at Points
     356  368  30.0 to 30.0  29.9 to 24.8  less        -5.2  at Points      before Mill
     369  399  29.7 to  5.3  24.3 to  2.0  less        -5.4  before Mill    before Mill
     400  400   0.0 to  0.0   0.0 to  0.0  same         0.0  at Mill        at Mill
     401  500  80.0 to 80.0  30.0 to 30.0  less       -50.0  top speed      clearing Points
     501  548  80.0 to 80.0  80.0 to 80.0  same         0.0  top speed      top speed
     549  581  80.0 to 80.0  79.8 to 75.8  less        -4.2  top speed      before Quay
     582  849  80.0 to  5.3  75.7 to  2.0  less        -5.4  before Quay    before Quay
     850  850   0.0 to  0.0   0.0 to  0.0  same         0.0  at Quay        at Quay
     851  900  80.0 to 80.0  80.0 to 80.0  same         0.0  top speed      top speed

    For review: nothing, since the new speed never exceeds the old

    """
}

// The run times from here on were worked out separately, in floating point, from v² = u² + 2a.
test "each run is timed by both profiles, and the printed times are added up" with scenarios {
  expect report_of(study.parse(three_stations), "--step 100") == """
    Positions are of the train's front, in metres. Speeds are in km/h.
    The new calculation allows more at 0 positions, less at 1,125 and the same at 576.

    Speed profiles, every 100 m
      At   Old   New  Change
       0   0.0   0.0     0.0
     100  80.0  74.3    -5.7
     200  75.8  65.0   -10.8
     300  61.5  52.7    -8.8
     400  40.0  38.4    -1.6
     500  40.0  40.0     0.0
     600  79.9  79.7    -0.2
     700  67.2  65.9    -1.3
     800  49.3  46.5    -2.8
     900   0.0   0.0     0.0
    1000  80.0  80.0     0.0
    1100  80.0  80.0     0.0
    1200  80.0  80.0     0.0
    1300  80.0  80.0     0.0
    1400  80.0  79.7    -0.3
    1500  70.6  65.9    -4.7
    1600  51.6  46.5    -5.1
    1700   0.0   0.0     0.0

    Stretches
    From    To           Old           New  Allows  By up to  Old set by          New set by
       0     0   0.0 to  0.0   0.0 to  0.0  same         0.0  at Mill             at Mill
       1    56  80.0 to 80.0  80.0 to 80.0  same         0.0  top speed           top speed
      57   163  80.0 to 80.0  79.9 to 68.9  less       -11.1  top speed           before River curve
     164   399  80.0 to 40.3  68.8 to 38.4  less       -11.2  before River curve  before River curve
     400   489  40.0 to 40.0  38.4 to 39.9  less        -1.6  at River curve      at River curve
     490   500  40.0 to 40.0  40.0 to 40.0  same         0.0  at River curve      at River curve
     501   590  80.0 to 80.0  40.0 to 40.0  less       -40.0  top speed           clearing River curve
     591   598  80.0 to 80.0  80.0 to 80.0  same         0.0  top speed           top speed
     599   599  80.0 to 80.0  79.8 to 79.8  less        -0.2  top speed           before Quay
     600   899  79.9 to  5.1  79.7 to  2.0  less        -4.3  before Quay         before Quay
     900   900   0.0 to  0.0   0.0 to  0.0  same         0.0  at Quay             at Quay
     901  1398  80.0 to 80.0  80.0 to 80.0  same         0.0  top speed           top speed
    1399  1431  80.0 to 80.0  79.8 to 75.8  less        -4.2  top speed           before Park
    1432  1699  80.0 to  5.3  75.7 to  2.0  less        -5.4  before Park         before Park
    1700  1700   0.0 to  0.0   0.0 to  0.0  same         0.0  at Park             at Park

    Run times at the permitted speeds, in seconds
    From   To    Metres    Old    New  Change
    Mill   Quay     900   73.8   85.6   +11.8
    Quay   Park     800   57.9   65.0    +7.1
    Total          1700  131.7  150.6   +18.9

    For review: nothing, since the new speed never exceeds the old

    """
}

test "a stop between two stations blocks their run, and the total" with scenarios {
  train = Train { length: 60, top_speed: 60, reaction: 1, acceleration: 0.85 }
  gate = Restriction { name: "Floodgate", from: 700, to: 700, speed: 0 }
  stations = mill_and_quay(0, 500) + [Station { name: "Park", at: 1000 }]
  line = Study { ..line_of(train, [(1000, 0)], [gate]), rise_behind: 0, stations }
  expect report_of(line, "--step 100") == """
    Positions are of the train's front, in metres. Speeds are in km/h.
    The new calculation allows more at 0 positions, less at 531 and the same at 470.

    Speed profiles, every 100 m
      At   Old   New  Change
       0   0.0   0.0     0.0
     100  60.0  60.0     0.0
     200  60.0  60.0     0.0
     300  60.0  60.0     0.0
     400  51.6  48.2    -3.4
     500   0.0   0.0     0.0
     600  51.6  48.2    -3.4
     700   0.0   0.0     0.0
     800  60.0  60.0     0.0
     900  51.6  48.2    -3.4
    1000   0.0   0.0     0.0

    Stretches
    From    To           Old           New  Allows  By up to  Old set by        New set by
       0     0   0.0 to  0.0   0.0 to  0.0  same         0.0  at Mill           at Mill
       1   342  60.0 to 60.0  60.0 to 60.0  same         0.0  top speed         top speed
     343   359  60.0 to 60.0  59.9 to 56.9  less        -3.1  top speed         before Quay
     360   499  59.9 to  5.3  56.7 to  2.6  less        -3.8  before Quay       before Quay
     500   500   0.0 to  0.0   0.0 to  0.0  same         0.0  at Quay           at Quay
     501   542  60.0 to 60.0  60.0 to 60.0  same         0.0  top speed         top speed
     543   559  60.0 to 60.0  59.9 to 56.9  less        -3.1  top speed         before Floodgate
     560   699  59.9 to  5.3  56.7 to  2.6  less        -3.8  before Floodgate  before Floodgate
     700   700   0.0 to  0.0   0.0 to  0.0  same         0.0  at Floodgate      at Floodgate
     701   760  60.0 to 60.0   0.0 to  0.0  less       -60.0  top speed         clearing Floodgate
     761   842  60.0 to 60.0  60.0 to 60.0  same         0.0  top speed         top speed
     843   859  60.0 to 60.0  59.9 to 56.9  less        -3.1  top speed         before Park
     860   999  59.9 to  5.3  56.7 to  2.6  less        -3.8  before Park       before Park
    1000  1000   0.0 to  0.0   0.0 to  0.0  same         0.0  at Park           at Park

    Run times at the permitted speeds, in seconds
    From   To    Metres      Old      New  Change
    Mill   Quay     500     47.7     51.9    +4.2
    Quay   Park     500  blocked  blocked       -
    Total          1000  blocked  blocked       -

    For review: nothing, since the new speed never exceeds the old

    """
}

test "a train that has to stop just short of a station downhill has arrived" with scenarios {
  train = Train { length: 60, top_speed: 60, reaction: 4, acceleration: 1.15 }
  expect report_of(run_to_quay(-30, train, 500), "--step 99") == """
    Positions are of the train's front, in metres. Speeds are in km/h.
    The new calculation allows more at 0 positions, less at 499 and the same at 2.

    Speed profiles, every 99 m
     At   Old   New  Change
      0   0.0   0.0     0.0
     99  60.0  55.7    -4.3
    198  60.0  55.7    -4.3
    297  60.0  48.2   -11.8
    396  44.9  32.0   -12.9
    495  10.2   1.1    -9.1
    500   0.0   0.0     0.0

    Stretches
    From   To           Old           New  Allows  By up to  Old set by   New set by
       0    0   0.0 to  0.0   0.0 to  0.0  same         0.0  at Mill      at Mill
       1  235  60.0 to 60.0  55.7 to 55.7  less        -4.3  top speed    top speed
     236  299  60.0 to 60.0  55.6 to 48.0  less       -12.0  top speed    before Quay
     300  499  60.0 to  4.6  47.8 to  0.0  less       -13.1  before Quay  before Quay
     500  500   0.0 to  0.0   0.0 to  0.0  same         0.0  at Quay      at Quay

    Run times at the permitted speeds, in seconds
    From   To    Metres   Old   New  Change
    Mill   Quay     500  48.0  82.6   +34.6
    Total           500  48.0  82.6   +34.6

    For review: nothing, since the new speed never exceeds the old

    """
}

test "one that has to stop more than 10 m short is blocked" with scenarios {
  train = Train { length: 60, top_speed: 60, reaction: 8, acceleration: 1 }
  expect report_of(run_to_quay(-30, train, 500), "--step 100") == """
    Positions are of the train's front, in metres. Speeds are in km/h.
    The new calculation allows more at 0 positions, less at 499 and the same at 2.

    Speed profiles, every 100 m
     At   Old   New  Change
      0   0.0   0.0     0.0
    100  60.0  51.5    -8.5
    200  60.0  48.9   -11.1
    300  60.0  37.1   -22.9
    400  44.1  21.4   -22.7
    500   0.0   0.0     0.0

    Stretches
    From   To           Old           New  Allows  By up to  Old set by   New set by
       0    0   0.0 to  0.0   0.0 to  0.0  same         0.0  at Mill      at Mill
       1  175  60.0 to 60.0  51.5 to 51.5  less        -8.5  top speed    top speed
     176  299  60.0 to 60.0  51.4 to 37.3  less       -22.7  top speed    before Quay
     300  499  60.0 to  4.6  37.1 to  0.0  less       -23.4  before Quay  before Quay
     500  500   0.0 to  0.0   0.0 to  0.0  same         0.0  at Quay      at Quay

    Run times at the permitted speeds, in seconds
    From   To    Metres   Old      New  Change
    Mill   Quay     500  49.1  blocked       -
    Total           500  49.1  blocked       -

    For review: nothing, since the new speed never exceeds the old

    """
}

test "a last metre from 0.1 km/h takes no longer than a crawl" with scenarios {
  train = Train { length: 90, top_speed: 80, reaction: 3, acceleration: 1 }
  expect report_of(run_to_quay(-17, train, 1000), "--step 333") == """
    Positions are of the train's front, in metres. Speeds are in km/h.
    The new calculation allows more at 0 positions, less at 999 and the same at 2.

    Speed profiles, every 333 m
      At   Old   New  Change
       0   0.0   0.0     0.0
     333  80.0  78.1    -1.9
     666  80.0  72.2    -7.8
     999   4.9   0.1    -4.8
    1000   0.0   0.0     0.0

    Stretches
    From    To           Old           New  Allows  By up to  Old set by   New set by
       0     0   0.0 to  0.0   0.0 to  0.0  same         0.0  at Mill      at Mill
       1   606  80.0 to 80.0  78.1 to 78.1  less        -1.9  top speed    top speed
     607   671  80.0 to 80.0  78.0 to 71.7  less        -8.3  top speed    before Quay
     672   999  79.9 to  4.9  71.6 to  0.1  less       -10.0  before Quay  before Quay
    1000  1000   0.0 to  0.0   0.0 to  0.0  same         0.0  at Quay      at Quay

    Run times at the permitted speeds, in seconds
    From   To    Metres   Old   New  Change
    Mill   Quay    1000  68.9  88.1   +19.2
    Total          1000  68.9  88.1   +19.2

    For review: nothing, since the new speed never exceeds the old

    """
}

test "a steeper line, on which the train stops a metre short, takes longer" with scenarios {
  train = Train { length: 90, top_speed: 80, reaction: 3, acceleration: 1 }
  expect report_of(run_to_quay(-18, train, 1000), "--step 333") == """
    Positions are of the train's front, in metres. Speeds are in km/h.
    The new calculation allows more at 0 positions, less at 999 and the same at 2.

    Speed profiles, every 333 m
      At   Old   New  Change
       0   0.0   0.0     0.0
     333  80.0  78.0    -2.0
     666  80.0  71.7    -8.3
     999   4.9   0.0    -4.9
    1000   0.0   0.0     0.0

    Stretches
    From    To           Old           New  Allows  By up to  Old set by   New set by
       0     0   0.0 to  0.0   0.0 to  0.0  same         0.0  at Mill      at Mill
       1   601  80.0 to 80.0  78.0 to 78.0  less        -2.0  top speed    top speed
     602   666  80.0 to 80.0  77.9 to 71.7  less        -8.3  top speed    before Quay
     667   999  80.0 to  4.9  71.6 to  0.0  less       -10.0  before Quay  before Quay
    1000  1000   0.0 to  0.0   0.0 to  0.0  same         0.0  at Quay      at Quay

    Run times at the permitted speeds, in seconds
    From   To    Metres   Old   New  Change
    Mill   Quay    1000  69.1  88.5   +19.4
    Total          1000  69.1  88.5   +19.4

    For review: nothing, since the new speed never exceeds the old

    """
}

test "a restriction that's slower than a crawl counts in full until the last 20 m" with scenarios {
  train = Train { length: 10, top_speed: 40, reaction: 1.5, acceleration: 1 }
  washer = Restriction { name: "Washer", from: 165, to: 175, speed: 0.5 }
  line = Study { ..run_to_quay(0, train, 200), restrictions: [washer] }
  expect report_of(line, "--step 20") == """
    Positions are of the train's front, in metres. Speeds are in km/h.
    The new calculation allows more at 0 positions, less at 99 and the same at 102.

    Speed profiles, every 20 m
     At   Old   New  Change
      0   0.0   0.0     0.0
     20  40.0  40.0     0.0
     40  40.0  40.0     0.0
     60  40.0  40.0     0.0
     80  40.0  40.0     0.0
    100  40.0  36.9    -3.1
    120  35.3  30.3    -5.0
    140  26.7  21.4    -5.3
    160  11.9   7.4    -4.5
    180  23.9   0.5   -23.4
    200   0.0   0.0     0.0

    Stretches
    From   To           Old           New  Allows  By up to  Old set by     New set by
       0    0   0.0 to  0.0   0.0 to  0.0  same         0.0  at Mill        at Mill
       1   89  40.0 to 40.0  40.0 to 40.0  same         0.0  top speed      top speed
      90  106  40.0 to 40.0  39.9 to 35.1  less        -4.9  top speed      before Washer
     107  164  39.8 to  5.4  34.7 to  2.0  less        -5.4  before Washer  before Washer
     165  175   0.5 to  0.5   0.5 to  0.5  same         0.0  at Washer      at Washer
     176  185  26.2 to 20.7   0.5 to  0.5  less       -25.7  before Quay    clearing Washer
     186  199  20.0 to  5.3  14.9 to  2.0  less        -5.1  before Quay    before Quay
     200  200   0.0 to  0.0   0.0 to  0.0  same         0.0  at Quay        at Quay

    Run times at the permitted speeds, in seconds
    From   To    Metres    Old    New  Change
    Mill   Quay     200  107.0  168.7   +61.7
    Total           200  107.0  168.7   +61.7

    For review: nothing, since the new speed never exceeds the old

    """
}

test "a new run time may be the shorter, and comes before the review list" with scenarios {
  train = Train { length: 100, top_speed: 60, reaction: 0, acceleration: 1 }
  line = Study { ..run_to_quay(10, train, 12), sections: [Slope { from: 0, to: 12, rise: -10 }] }
  expect report_of(line, "--step 1") == """
    Positions are of the train's front, in metres. Speeds are in km/h.
    The new calculation allows more at 11 positions, less at 0 and the same at 2.

    Speed profiles, every 1 m
    At   Old   New  Change
     0   0.0   0.0     0.0
     1  16.9  18.4    +1.5
     2  16.1  17.6    +1.5
     3  15.3  16.7    +1.4
     4  14.4  15.7    +1.3
     5  13.5  14.7    +1.2
     6  12.5  13.6    +1.1
     7  11.4  12.4    +1.0
     8  10.2  11.1    +0.9
     9   8.8   9.6    +0.8
    10   7.2   7.8    +0.6
    11   5.1   5.5    +0.4
    12   0.0   0.0     0.0

    Stretches
    From  To           Old           New  Allows  By up to  Old set by   New set by
       0   0   0.0 to  0.0   0.0 to  0.0  same         0.0  at Mill      at Mill
       1  11  16.9 to  5.1  18.4 to  5.5  MORE        +1.5  before Quay  before Quay
      12  12   0.0 to  0.0   0.0 to  0.0  same         0.0  at Quay      at Quay

    Run times at the permitted speeds, in seconds
    From   To    Metres  Old  New  Change
    Mill   Quay      12  7.0  6.7    -0.3
    Total            12  7.0  6.7    -0.3

    For review: every position where the new speed exceeds the old
    At   Old   New  Change  New set by
     1  16.9  18.4    +1.5  before Quay
     2  16.1  17.6    +1.5  before Quay
     3  15.3  16.7    +1.4  before Quay
     4  14.4  15.7    +1.3  before Quay
     5  13.5  14.7    +1.2  before Quay
     6  12.5  13.6    +1.1  before Quay
     7  11.4  12.4    +1.0  before Quay
     8  10.2  11.1    +0.9  before Quay
     9   8.8   9.6    +0.8  before Quay
    10   7.2   7.8    +0.6  before Quay
    11   5.1   5.5    +0.4  before Quay

    """
}

test "every tolerance from 0.1 to 5 is printed with one decimal place" with scenarios {
  tenths = each(1..=50)
  printed = "{tenths / 10}.{tenths % 10}"
  input = json.encode(short_climb(0))
  with_tool(() => {
    outcome = run_command("- --tolerance {printed.trim_suffix(".0")}", input: input)
    expect outcome.exit_code == 0
    expect outcome.stdout.lines()[2] == "The tolerance is {printed} km/h."
  })
}

test "a tolerance goes by its value, however it's written" with scenarios {
  typed = each("0.50", ".5")
  with_tool(() => {
    expect run_command("riverside.json --tolerance {typed}")
      == run_command("riverside.json --tolerance 0.5")
  })
}

test "any other tolerance is a wrong option" with scenarios {
  typed = each("5.1", "0.25", "-0.1", "0,5", "nan", "99999999999999999999", "")
  with_tool(() => {
    outcome = run_command("riverside.json --tolerance {typed}")
    expect outcome.exit_code == 2 and outcome.stdout == ""
    expect outcome.stderr.starts_with("braking: --tolerance ")
  })
}

test "a stretch ends where the difference passes the tolerance" with scenarios {
  train = Train { length: 90, top_speed: 80, reaction: 1.5, acceleration: 1 }
  curve = Restriction { name: "River curve", from: 400, to: 500, speed: 40 }
  line = Study {
    ..line_of(train, [(100, 0), (600, -10), (1000, 0)], [curve]),
    rise_behind: 0,
    stations: mill_and_quay(0, 1000),
  }

  expect report_of(line, "--step 200 --tolerance 1") == """
    Positions are of the train's front, in metres. Speeds are in km/h.
    The new calculation allows more at 0 positions, less at 647 and the same at 354.
    The tolerance is 1.0 km/h.

    Speed profiles, every 200 m
      At   Old   New  Change
       0   0.0   0.0     0.0
     200  78.7  71.5    -7.2
     400  40.0  39.4    -0.6
     600  80.0  79.4    -0.6
     800  70.6  65.9    -4.7
    1000   0.0   0.0     0.0

    Stretches
    From    To           Old           New  Allows  By up to  Old set by          New set by
       0     0   0.0 to  0.0   0.0 to  0.0  same         0.0  at Mill             at Mill
       1   131  80.0 to 80.0  80.0 to 79.4  same        -0.6  top speed           top speed
     132   134  80.0 to 80.0  79.2 to 79.0  same        -1.0  top speed           before River curve
     135   190  80.0 to 80.0  78.9 to 72.7  less        -7.3  top speed           before River curve
     191   398  79.9 to 40.6  72.6 to 39.4  less        -7.4  before River curve  before River curve
     399   399  40.3 to 40.3  39.4 to 39.4  same        -0.9  before River curve  before River curve
     400   500  40.0 to 40.0  39.4 to 39.4  same        -0.6  at River curve      at River curve
     501   590  80.0 to 80.0  39.4 to 40.0  less       -40.6  top speed           clearing River curve
     591   698  80.0 to 80.0  79.4 to 80.0  same        -0.6  top speed           top speed
     699   706  80.0 to 80.0  79.8 to 79.0  same        -1.0  top speed           before Quay
     707   731  80.0 to 80.0  78.9 to 75.8  less        -4.2  top speed           before Quay
     732   999  80.0 to  5.3  75.7 to  2.0  less        -5.4  before Quay         before Quay
    1000  1000   0.0 to  0.0   0.0 to  0.0  same         0.0  at Quay             at Quay

    Run times at the permitted speeds, in seconds
    From   To    Metres   Old   New  Change
    Mill   Quay    1000  77.0  89.7   +12.7
    Total          1000  77.0  89.7   +12.7

    For review: nothing, since the new speed never exceeds the old

    """
}

test "a stretch within the tolerance reads the same, by its real difference" with scenarios {
  line = even_line(-5, [], Train { length: 60, top_speed: 80, reaction: 1.5 }, 300)
  expect report_of(line, "--step 100 --tolerance 0.3") == """
    Positions are of the train's front, in metres. Speeds are in km/h.
    The new calculation allows more at 0 positions, less at 0 and the same at 301.
    The tolerance is 0.3 km/h.
    Warning: no slope is given behind 0 m, so new speeds before 60 m may be too high.
    Warning: the line doesn't end in a stop, and nothing beyond 300 m is allowed for.

    Speed profiles, every 100 m
     At   Old   New  Change
      0  80.0  79.7    -0.3
    100  80.0  79.7    -0.3
    200  80.0  79.7    -0.3
    300  80.0  79.7    -0.3

    Stretches
    From   To           Old           New  Allows  By up to  Old set by  New set by
       0  300  80.0 to 80.0  79.7 to 79.7  same        -0.3  top speed   top speed

    For review: nothing, since the new speed never exceeds the old

    """
}

test "one just beyond the tolerance reads less, and a tolerance of 0 isn't printed" with scenarios {
  line = even_line(-5, [], Train { length: 60, top_speed: 80, reaction: 1.5 }, 300)
  expected = """
    Positions are of the train's front, in metres. Speeds are in km/h.
    The new calculation allows more at 0 positions, less at 301 and the same at 0.
    The tolerance is 0.2 km/h.
    Warning: no slope is given behind 0 m, so new speeds before 60 m may be too high.
    Warning: the line doesn't end in a stop, and nothing beyond 300 m is allowed for.

    Speed profiles, every 100 m
     At   Old   New  Change
      0  80.0  79.7    -0.3
    100  80.0  79.7    -0.3
    200  80.0  79.7    -0.3
    300  80.0  79.7    -0.3

    Stretches
    From   To           Old           New  Allows  By up to  Old set by  New set by
       0  300  80.0 to 80.0  79.7 to 79.7  less        -0.3  top speed   top speed

    For review: nothing, since the new speed never exceeds the old

    """
  expect report_of(line, "--step 100 --tolerance 0.2") == expected

  without = expected.replace("The tolerance is 0.2 km/h.\n", "")
  expect report_of(line, "--step 100 --tolerance 0") == without
}

test "stretches within the tolerance still end where what's named changes" with scenarios {
  train = Train { length: 20, top_speed: 60, reaction: 0 }
  points = Restriction { name: "Points", from: 0, to: 10, speed: 54.9 }
  bridge = Restriction { name: "Bridge", from: 0, to: 50, speed: 55 }
  line = Study { ..line_of(train, [(100, 0)], [points, bridge]), rise_behind: 0 }
  expect report_of(line, "--step 25 --tolerance 5") == """
    Positions are of the train's front, in metres. Speeds are in km/h.
    The new calculation allows more at 0 positions, less at 0 and the same at 101.
    The tolerance is 5.0 km/h.
    Warning: the line doesn't end in a stop, and nothing beyond 100 m is allowed for.

    Speed profiles, every 25 m
     At   Old   New  Change
      0  54.9  54.9     0.0
     25  55.0  54.9    -0.1
     50  55.0  55.0     0.0
     75  60.0  60.0     0.0
    100  60.0  60.0     0.0

    Stretches
    From   To           Old           New  Allows  By up to  Old set by  New set by
       0   10  54.9 to 54.9  54.9 to 54.9  same         0.0  at Points   at Points
      11   30  55.0 to 55.0  54.9 to 54.9  same        -0.1  at Bridge   clearing Points
      31   50  55.0 to 55.0  55.0 to 55.0  same         0.0  at Bridge   at Bridge
      51   70  60.0 to 60.0  55.0 to 55.0  same        -5.0  top speed   clearing Bridge
      71  100  60.0 to 60.0  60.0 to 60.0  same         0.0  top speed   top speed

    For review: nothing, since the new speed never exceeds the old

    """
}

test "an excess beyond the tolerance is marked and listed" with scenarios {
  line = Study {
    ..line_of(Train { length: 20, top_speed: 60, reaction: 0 }, [(5, 30)], [buffers(5)]),
    sections: [Slope { from: 0, to: 5, rise: -30 }],
    rise_behind: 30,
  }

  expect report_of(line, "--step 1 --tolerance 0.5") == """
    Positions are of the train's front, in metres. Speeds are in km/h.
    The new calculation allows more at 5 positions, less at 0 and the same at 1.
    The tolerance is 0.5 km/h.

    Speed profiles, every 1 m
    At   Old   New  Change
     0  10.2  13.4    +3.2
     1   9.1  12.0    +2.9
     2   7.9  10.4    +2.5
     3   6.5   8.5    +2.0
     4   4.6   6.0    +1.4
     5   0.0   0.0     0.0

    Stretches
    From  To           Old           New  Allows  By up to  Old set by      New set by
       0   4  10.2 to  4.6  13.4 to  6.0  MORE        +3.2  before Buffers  before Buffers
       5   5   0.0 to  0.0   0.0 to  0.0  same         0.0  at Buffers      at Buffers

    For review: every position where the new speed exceeds the old
    At   Old   New  Change  New set by
     0  10.2  13.4    +3.2  before Buffers
     1   9.1  12.0    +2.9  before Buffers
     2   7.9  10.4    +2.5  before Buffers
     3   6.5   8.5    +2.0  before Buffers
     4   4.6   6.0    +1.4  before Buffers

    """
}

test "a train that can't move reads less, whatever the tolerance" with scenarios {
  train = Train { length: 90, top_speed: 80, reaction: 4 }
  washer = Restriction { name: "Washer", from: 0, to: 60, speed: 5 }
  line = even_line(-40, [washer, buffers(60)], train, 60, behind: -40)
  expect report_of(line, "--step 30 --tolerance 5") == """
    Positions are of the train's front, in metres. Speeds are in km/h.
    The new calculation allows more at 0 positions, less at 60 and the same at 1.
    The tolerance is 5.0 km/h.

    Speed profiles, every 30 m
    At  Old  New  Change
     0  5.0  0.0    -5.0
    30  5.0  0.0    -5.0
    60  0.0  0.0     0.0

    Stretches
    From  To          Old          New  Allows  By up to  Old set by      New set by
       0  57  5.0 to  5.0  0.0 to  0.0  less        -5.0  at Washer       at Washer
      58  58  5.0 to  5.0  0.0 to  0.0  less        -5.0  at Washer       before Buffers
      59  59  4.3 to  4.3  0.0 to  0.0  less        -4.3  before Buffers  before Buffers
      60  60  0.0 to  0.0  0.0 to  0.0  same         0.0  at Buffers      at Buffers

    For review: nothing, since the new speed never exceeds the old

    """
}

test "one that only the new calculation lets move reads more" with scenarios {
  train = Train { length: 90, top_speed: 80, reaction: 1.5 }
  line = Study {
    ..even_line(0, [buffers(4)], train, 4, behind: 0),
    sections: [Slope { from: 0, to: 4, rise: -112.1 }],
  }

  expect report_of(line, "--step 1 --tolerance 5") == """
    Positions are of the train's front, in metres. Speeds are in km/h.
    The new calculation allows more at 4 positions, less at 0 and the same at 1.
    The tolerance is 5.0 km/h.

    Speed profiles, every 1 m
    At  Old  New  Change
     0  0.0  6.2    +6.2
     1  0.0  5.0    +5.0
     2  0.0  3.6    +3.6
     3  0.0  2.0    +2.0
     4  0.0  0.0     0.0

    Stretches
    From  To          Old          New  Allows  By up to  Old set by      New set by
       0   3  0.0 to  0.0  6.2 to  2.0  MORE        +6.2  before Buffers  before Buffers
       4   4  0.0 to  0.0  0.0 to  0.0  same         0.0  at Buffers      at Buffers

    For review: every position where the new speed exceeds the old
    At  Old  New  Change  New set by
     0  0.0  6.2    +6.2  before Buffers
     1  0.0  5.0    +5.0  before Buffers
     2  0.0  3.6    +3.6  before Buffers
     3  0.0  2.0    +2.0  before Buffers

    """
}
