// Which values --tolerance takes, and what it does to the marks and the counts.
import json
import server/scenarios { run_command }
import ../main { report_of, with_tool }
import ../samples {
  buffers, even_line, gentle_line, line_of, mill_and_quay, short_climb, with_accepted_sections,
}
import ../study { Kmh, Restriction, Slope, Study, Train }

test "every tolerance from 0.1 to 5 is printed with one decimal place" with scenarios {
  tenths = each(1..=50)
  printed = "{tenths / 10}.{tenths % 10}"
  input = json.encode(short_climb(0))
  with_tool(() => {
    outcome = run_command("- --tolerance {printed.trim_suffix(".0")}", input: input)
    expect outcome.exit_code == 0
    expect outcome.stdout.lines()[2] == "The tolerance is {printed} km/h."
  })
}

test "a tolerance goes by its value, however it's written" with scenarios {
  typed = each("0.50", ".5")
  with_tool(() => {
    expect run_command("riverside.json --tolerance {typed}")
      == run_command("riverside.json --tolerance 0.5")
  })
}

test "a tolerance that's out of range, too fine or not a number is a wrong option" with scenarios {
  typed = each("5.1", "0.25", "-0.1", "0,5", "nan", "99999999999999999999", "")
  with_tool(() => {
    outcome = run_command("riverside.json --tolerance {typed}")
    expect outcome.exit_code == 2 and outcome.stdout == ""
    expect outcome.stderr.starts_with("braking: --tolerance ")
  })
}

test "a stretch within the tolerance reads the same, by its real difference" with scenarios {
  line = even_line(-5, [], Train { length: 60, top_speed: 80, reaction: 1.5 }, 300)
  expect report_of(line, "--step 100 --tolerance 0.3") == """
    Positions are of the train's front, in metres. Speeds are in km/h.
    The new calculation allows more at 0 positions, less at 0 and the same at 301.
    The tolerance is 0.3 km/h.
    Warning: no slope is given behind 0 m, so new speeds before 60 m may be too high.
    Warning: the line doesn't end in a stop, and nothing beyond 300 m is allowed for.

    Speed profiles, every 100 m
     At   Old   New  Change
      0  80.0  79.7    -0.3
    100  80.0  79.7    -0.3
    200  80.0  79.7    -0.3
    300  80.0  79.7    -0.3

    Stretches
    From   To           Old           New  Allows  By up to  Old set by  New set by
       0  300  80.0 to 80.0  79.7 to 79.7  same        -0.3  top speed   top speed

    For review: nothing, since the new speed never exceeds the old

    """
}

test "a stretch just beyond the tolerance reads less, and a tolerance of 0 isn't printed"
    with scenarios {
  line = even_line(-5, [], Train { length: 60, top_speed: 80, reaction: 1.5 }, 300)
  expected = """
    Positions are of the train's front, in metres. Speeds are in km/h.
    The new calculation allows more at 0 positions, less at 301 and the same at 0.
    The tolerance is 0.2 km/h.
    Warning: no slope is given behind 0 m, so new speeds before 60 m may be too high.
    Warning: the line doesn't end in a stop, and nothing beyond 300 m is allowed for.

    Speed profiles, every 100 m
     At   Old   New  Change
      0  80.0  79.7    -0.3
    100  80.0  79.7    -0.3
    200  80.0  79.7    -0.3
    300  80.0  79.7    -0.3

    Stretches
    From   To           Old           New  Allows  By up to  Old set by  New set by
       0  300  80.0 to 80.0  79.7 to 79.7  less        -0.3  top speed   top speed

    For review: nothing, since the new speed never exceeds the old

    """
  expect report_of(line, "--step 100 --tolerance 0.2") == expected

  without = expected.replace("The tolerance is 0.2 km/h.\n", "")
  expect report_of(line, "--step 100 --tolerance 0") == without
}

test "a stretch ends where the difference passes the tolerance" with scenarios {
  train = Train { length: 90, top_speed: 80, reaction: 1.5, acceleration: 1 }
  curve = Restriction { name: "River curve", from: 400, to: 500, speed: 40 }
  line = Study {
    ..line_of(train, [(100, 0), (600, -10), (1000, 0)], [curve]),
    rise_behind: 0,
    stations: mill_and_quay(0, 1000),
  }

  expect report_of(line, "--step 200 --tolerance 1") == """
    Positions are of the train's front, in metres. Speeds are in km/h.
    The new calculation allows more at 0 positions, less at 647 and the same at 354.
    The tolerance is 1.0 km/h.

    Speed profiles, every 200 m
      At   Old   New  Change
       0   0.0   0.0     0.0
     200  78.7  71.5    -7.2
     400  40.0  39.4    -0.6
     600  80.0  79.4    -0.6
     800  70.6  65.9    -4.7
    1000   0.0   0.0     0.0

    Stretches
    From    To           Old           New  Allows  By up to  Old set by          New set by
       0     0   0.0 to  0.0   0.0 to  0.0  same         0.0  at Mill             at Mill
       1   131  80.0 to 80.0  80.0 to 79.4  same        -0.6  top speed           top speed
     132   134  80.0 to 80.0  79.2 to 79.0  same        -1.0  top speed           before River curve
     135   190  80.0 to 80.0  78.9 to 72.7  less        -7.3  top speed           before River curve
     191   398  79.9 to 40.6  72.6 to 39.4  less        -7.4  before River curve  before River curve
     399   399  40.3 to 40.3  39.4 to 39.4  same        -0.9  before River curve  before River curve
     400   500  40.0 to 40.0  39.4 to 39.4  same        -0.6  at River curve      at River curve
     501   590  80.0 to 80.0  39.4 to 40.0  less       -40.6  top speed           clearing River curve
     591   698  80.0 to 80.0  79.4 to 80.0  same        -0.6  top speed           top speed
     699   706  80.0 to 80.0  79.8 to 79.0  same        -1.0  top speed           before Quay
     707   731  80.0 to 80.0  78.9 to 75.8  less        -4.2  top speed           before Quay
     732   999  80.0 to  5.3  75.7 to  2.0  less        -5.4  before Quay         before Quay
    1000  1000   0.0 to  0.0   0.0 to  0.0  same         0.0  at Quay             at Quay

    Run times at the permitted speeds, in seconds
    From   To    Metres   Old   New  Change
    Mill   Quay    1000  77.0  89.7   +12.7
    Total          1000  77.0  89.7   +12.7

    For review: nothing, since the new speed never exceeds the old

    """
}

test "stretches within the tolerance still end where what's named changes" with scenarios {
  train = Train { length: 20, top_speed: 60, reaction: 0 }
  points = Restriction { name: "Points", from: 0, to: 10, speed: 54.9 }
  bridge = Restriction { name: "Bridge", from: 0, to: 50, speed: 55 }
  line = Study { ..line_of(train, [(100, 0)], [points, bridge]), rise_behind: 0 }
  expect report_of(line, "--step 25 --tolerance 5") == """
    Positions are of the train's front, in metres. Speeds are in km/h.
    The new calculation allows more at 0 positions, less at 0 and the same at 101.
    The tolerance is 5.0 km/h.
    Warning: the line doesn't end in a stop, and nothing beyond 100 m is allowed for.

    Speed profiles, every 25 m
     At   Old   New  Change
      0  54.9  54.9     0.0
     25  55.0  54.9    -0.1
     50  55.0  55.0     0.0
     75  60.0  60.0     0.0
    100  60.0  60.0     0.0

    Stretches
    From   To           Old           New  Allows  By up to  Old set by  New set by
       0   10  54.9 to 54.9  54.9 to 54.9  same         0.0  at Points   at Points
      11   30  55.0 to 55.0  54.9 to 54.9  same        -0.1  at Bridge   clearing Points
      31   50  55.0 to 55.0  55.0 to 55.0  same         0.0  at Bridge   at Bridge
      51   70  60.0 to 60.0  55.0 to 55.0  same        -5.0  top speed   clearing Bridge
      71  100  60.0 to 60.0  60.0 to 60.0  same         0.0  top speed   top speed

    For review: nothing, since the new speed never exceeds the old

    """
}

test "an excess beyond the tolerance is marked and listed" with scenarios {
  line = Study {
    ..line_of(Train { length: 20, top_speed: 60, reaction: 0 }, [(5, 30)], [buffers(5)]),
    sections: [Slope { from: 0, to: 5, rise: -30 }],
    rise_behind: 30,
  }

  expect report_of(line, "--step 1 --tolerance 0.5") == """
    Positions are of the train's front, in metres. Speeds are in km/h.
    The new calculation allows more at 5 positions, less at 0 and the same at 1.
    The tolerance is 0.5 km/h.

    Speed profiles, every 1 m
    At   Old   New  Change
     0  10.2  13.4    +3.2
     1   9.1  12.0    +2.9
     2   7.9  10.4    +2.5
     3   6.5   8.5    +2.0
     4   4.6   6.0    +1.4
     5   0.0   0.0     0.0

    Stretches
    From  To           Old           New  Allows  By up to  Old set by      New set by
       0   4  10.2 to  4.6  13.4 to  6.0  MORE        +3.2  before Buffers  before Buffers
       5   5   0.0 to  0.0   0.0 to  0.0  same         0.0  at Buffers      at Buffers

    For review: every position where the new speed exceeds the old
    At   Old   New  Change  New set by
     0  10.2  13.4    +3.2  before Buffers
     1   9.1  12.0    +2.9  before Buffers
     2   7.9  10.4    +2.5  before Buffers
     3   6.5   8.5    +2.0  before Buffers
     4   4.6   6.0    +1.4  before Buffers

    """
}

test "an excess is listed for review whether or not it's within the tolerance" with scenarios {
  train = Train { length: 20, top_speed: 60, reaction: 0 }
  line = Study {
    ..even_line(0, [buffers(6)], train, 6, behind: 0),
    sections: [Slope { from: 0, to: 6, rise: -10 }],
  }

  expect report_of(line, "--step 2 --tolerance 0.4") == """
    Positions are of the train's front, in metres. Speeds are in km/h.
    The new calculation allows more at 2 positions, less at 0 and the same at 5.
    The tolerance is 0.4 km/h.

    Speed profiles, every 2 m
    At   Old   New  Change
     0  12.5  13.0    +0.5
     2  10.2  10.6    +0.4
     4   7.2   7.5    +0.3
     6   0.0   0.0     0.0

    Stretches
    From  To           Old           New  Allows  By up to  Old set by      New set by
       0   1  12.5 to 11.4  13.0 to 11.9  MORE        +0.5  before Buffers  before Buffers
       2   5  10.2 to  5.1  10.6 to  5.3  same        +0.4  before Buffers  before Buffers
       6   6   0.0 to  0.0   0.0 to  0.0  same         0.0  at Buffers      at Buffers

    For review: every position where the new speed exceeds the old
    At   Old   New  Change  New set by
     0  12.5  13.0    +0.5  before Buffers
     1  11.4  11.9    +0.5  before Buffers
     2  10.2  10.6    +0.4  before Buffers
     3   8.8   9.2    +0.4  before Buffers
     4   7.2   7.5    +0.3  before Buffers
     5   5.1   5.3    +0.2  before Buffers

    """
}

test "a train that can't move reads less, whatever the tolerance" with scenarios {
  train = Train { length: 90, top_speed: 80, reaction: 4 }
  washer = Restriction { name: "Washer", from: 0, to: 60, speed: 5 }
  line = even_line(-40, [washer, buffers(60)], train, 60, behind: -40)
  expect report_of(line, "--step 30 --tolerance 5") == """
    Positions are of the train's front, in metres. Speeds are in km/h.
    The new calculation allows more at 0 positions, less at 60 and the same at 1.
    The tolerance is 5.0 km/h.

    Speed profiles, every 30 m
    At  Old  New  Change
     0  5.0  0.0    -5.0
    30  5.0  0.0    -5.0
    60  0.0  0.0     0.0

    Stretches
    From  To          Old          New  Allows  By up to  Old set by      New set by
       0  57  5.0 to  5.0  0.0 to  0.0  less        -5.0  at Washer       at Washer
      58  58  5.0 to  5.0  0.0 to  0.0  less        -5.0  at Washer       before Buffers
      59  59  4.3 to  4.3  0.0 to  0.0  less        -4.3  before Buffers  before Buffers
      60  60  0.0 to  0.0  0.0 to  0.0  same         0.0  at Buffers      at Buffers

    For review: nothing, since the new speed never exceeds the old

    """
}

test "a train that only the new calculation lets move reads more, whatever the tolerance"
    with scenarios {
  train = Train { length: 90, top_speed: 80, reaction: 1.5 }
  line = Study {
    ..even_line(0, [buffers(4)], train, 4, behind: 0),
    sections: [Slope { from: 0, to: 4, rise: -112.1 }],
  }

  expect report_of(line, "--step 1 --tolerance 5") == """
    Positions are of the train's front, in metres. Speeds are in km/h.
    The new calculation allows more at 4 positions, less at 0 and the same at 1.
    The tolerance is 5.0 km/h.

    Speed profiles, every 1 m
    At  Old  New  Change
     0  0.0  6.2    +6.2
     1  0.0  5.0    +5.0
     2  0.0  3.6    +3.6
     3  0.0  2.0    +2.0
     4  0.0  0.0     0.0

    Stretches
    From  To          Old          New  Allows  By up to  Old set by      New set by
       0   3  0.0 to  0.0  6.2 to  2.0  MORE        +6.2  before Buffers  before Buffers
       4   4  0.0 to  0.0  0.0 to  0.0  same         0.0  at Buffers      at Buffers

    For review: every position where the new speed exceeds the old
    At  Old  New  Change  New set by
     0  0.0  6.2    +6.2  before Buffers
     1  0.0  5.0    +5.0  before Buffers
     2  0.0  3.6    +3.6  before Buffers
     3  0.0  2.0    +2.0  before Buffers

    """
}

test "a tolerance changes no warning, profile, run time or position to review" (seed: u64)
    with scenarios {
  input = json.encode(samples.timed_line(with_accepted_sections(gentle_line(seed)), seed))
  tolerance = Kmh.units(1 + Int(seed % 50))
  with_tool(() => {
    without = run_command("- --step 1", input: input).stdout
    tolerant = run_command("- --step 1 --tolerance {tolerance}", input: input).stdout
    (before, after) = (without.split_text("\n\n").list(), tolerant.split_text("\n\n").list())
    expect after[0].lines()[3..] == before[0].lines()[2..]
    expect after[1..].filter(printed => not printed.starts_with("Stretches"))
      == before[1..].filter(printed => not printed.starts_with("Stretches"))
  })
}
