// What's assumed behind 0 m and beyond the last metre, and the warnings about each.
import json
import random
import server/scenarios { run_command }
import ../legacy
import ../main { report_of, with_tool }
import ../profile
import ../samples {
  buffers, even_line, gentle_line, limit, line_of, short_climb, with_accepted_sections,
}
import ../study { Kmh, Restriction, Study, Train }
import ./plain_report { plain_warnings }

test "a descent behind 0 m lowers the new speeds, and not the old" with scenarios {
  expect report_of(short_climb(-30), "--step 40") == """
    Positions are of the train's front, in metres. Speeds are in km/h.
    The new calculation allows more at 0 positions, less at 120 and the same at 1.

    Speed profiles, every 40 m
     At   Old   New  Change
      0  63.0  42.8   -20.2
     40  52.2  34.5   -17.7
     80  37.5  23.4   -14.1
    120   0.0   0.0     0.0

    Stretches
    From   To           Old           New  Allows  By up to  Old set by      New set by
       0  119  63.0 to  6.0  42.8 to  0.8  less       -20.2  before Buffers  before Buffers
     120  120   0.0 to  0.0   0.0 to  0.0  same         0.0  at Buffers      at Buffers

    For review: nothing, since the new speed never exceeds the old

    """
}

test "a study with no slope behind 0 m gets a warning" with scenarios {
  expect report_of(short_climb(none), "--step 40") == """
    Positions are of the train's front, in metres. Speeds are in km/h.
    The new calculation allows more at 0 positions, less at 120 and the same at 1.
    Warning: no slope is given behind 0 m, so new speeds before 120 m may be too high.

    Speed profiles, every 40 m
     At   Old   New  Change
      0  63.0  56.8    -6.2
     40  52.2  45.8    -6.4
     80  37.5  31.1    -6.4
    120   0.0   0.0     0.0

    Stretches
    From   To           Old           New  Allows  By up to  Old set by      New set by
       0  119  63.0 to  6.0  56.8 to  2.1  less        -6.7  before Buffers  before Buffers
     120  120   0.0 to  0.0   0.0 to  0.0  same         0.0  at Buffers      at Buffers

    For review: nothing, since the new speed never exceeds the old

    """
}

test "a train keeps the last metre's limit past the end, until more is surveyed" with scenarios {
  train = Train { length: 90, top_speed: 80, reaction: 1.5 }
  curve = Restriction { name: "Curve", from: 0, to: 100, speed: 40 }
  line = even_line(-30, [curve], train, 190, behind: -30)
  expect report_of(line, "--step 185") == """
    Positions are of the train's front, in metres. Speeds are in km/h.
    The new calculation allows more at 0 positions, less at 191 and the same at 0.
    Warning: the line doesn't end in a stop, and nothing beyond 190 m is allowed for.

    Speed profiles, every 185 m
     At   Old   New  Change
      0  40.0  38.4    -1.6
    185  80.0  38.4   -41.6
    190  80.0  38.4   -41.6

    Stretches
    From   To           Old           New  Allows  By up to  Old set by  New set by
       0  100  40.0 to 40.0  38.4 to 38.4  less        -1.6  at Curve    at Curve
     101  190  80.0 to 80.0  38.4 to 38.4  less       -41.6  top speed   clearing Curve

    For review: nothing, since the new speed never exceeds the old

    """

  longer = even_line(-30, [curve], train, 191, behind: -30)
  expect profile.permitted_speeds(longer, legacy.braking_rates())[185].speed == 39.5
}

test "a line that doesn't end in a stop gets a warning" with scenarios {
  train = Train { length: 60, top_speed: 80, reaction: 1.5 }
  points = Restriction { name: "Points", from: 150, to: 180, speed: 40 }
  line = Study { ..line_of(train, [(1200, 0)], [points]), rise_behind: -35.5 }
  expect report_of(line, "--step 60") == """
    Positions are of the train's front, in metres. Speeds are in km/h.
    The new calculation allows more at 0 positions, less at 210 and the same at 991.
    Warning: the line doesn't end in a stop, and nothing beyond 1200 m is allowed for.

    Speed profiles, every 60 m
      At   Old   New  Change
       0  71.8  63.4    -8.4
      60  61.6  56.8    -4.8
     120  48.8  43.6    -5.2
     180  40.0  40.0     0.0
     240  80.0  40.0   -40.0
     300  80.0  80.0     0.0
     360  80.0  80.0     0.0
     420  80.0  80.0     0.0
     480  80.0  80.0     0.0
     540  80.0  80.0     0.0
     600  80.0  80.0     0.0
     660  80.0  80.0     0.0
     720  80.0  80.0     0.0
     780  80.0  80.0     0.0
     840  80.0  80.0     0.0
     900  80.0  80.0     0.0
     960  80.0  80.0     0.0
    1020  80.0  80.0     0.0
    1080  80.0  80.0     0.0
    1140  80.0  80.0     0.0
    1200  80.0  80.0     0.0

    Stretches
    From    To           Old           New  Allows  By up to  Old set by     New set by
       0   149  71.8 to 40.3  63.4 to 40.0  less        -8.4  before Points  before Points
     150   180  40.0 to 40.0  40.0 to 40.0  same         0.0  at Points      at Points
     181   240  80.0 to 80.0  40.0 to 40.0  less       -40.0  top speed      clearing Points
     241  1200  80.0 to 80.0  80.0 to 80.0  same         0.0  top speed      top speed

    For review: nothing, since the new speed never exceeds the old

    """
}

test "a stop that the rear hasn't cleared at the last metre needs no warning" with scenarios {
  train = Train { length: 90, top_speed: 80, reaction: 1.5 }
  line = Study { ..line_of(train, [(200, 0)], [buffers(190)]), rise_behind: 25 }
  expect report_of(line, "--step 50") == """
    Positions are of the train's front, in metres. Speeds are in km/h.
    The new calculation allows more at 0 positions, less at 200 and the same at 1.

    Speed profiles, every 50 m
     At   Old   New  Change
      0  69.0  64.2    -4.8
     50  59.9  55.2    -4.7
    100  49.1  44.0    -5.1
    150  33.5  28.3    -5.2
    200  80.0   0.0   -80.0

    Stretches
    From   To           Old           New  Allows  By up to  Old set by      New set by
       0  189  69.0 to  5.3  64.2 to  2.0  less        -5.4  before Buffers  before Buffers
     190  190   0.0 to  0.0   0.0 to  0.0  same         0.0  at Buffers      at Buffers
     191  200  80.0 to 80.0   0.0 to  0.0  less       -80.0  top speed       clearing Buffers

    For review: nothing, since the new speed never exceeds the old

    """
}

test "the end's warning goes by what applies at the very last metre" with scenarios {
  train = Train { length: 90, top_speed: 80, reaction: 1.5 }
  (line, is_warned) = each(
    (line_of(train, [(200, 0)], [buffers(110)]), false),
    (line_of(train, [(200, 0)], [buffers(109)]), true),  // The rear has just cleared it.
    (line_of(train, [(200, 0)], [limit(200, 200, 0.1)]), true),
    (line_of(train, [(200, -30)], [limit(200, 200, 0.1)]), true),  // Its new speed is 0.
  )
  with_tool(() => {
    outcome = run_command("-", input: json.encode(line))
    expect outcome.exit_code == 0
    expect outcome.stdout.contains("the line doesn't end in a stop") == is_warned
  })
}

test "a line with no stop gets a warning even if its last new speed is 0" with scenarios {
  train = Train { length: 90, top_speed: 80, reaction: 4 }
  curve = Restriction { name: "Curve", from: 0, to: 100, speed: 5 }
  line = even_line(-40, [curve], train, 190, behind: -40)
  expect report_of(line, "--step 100") == """
    Positions are of the train's front, in metres. Speeds are in km/h.
    The new calculation allows more at 0 positions, less at 191 and the same at 0.
    Warning: the line doesn't end in a stop, and nothing beyond 190 m is allowed for.

    Speed profiles, every 100 m
     At   Old  New  Change
      0   5.0  0.0    -5.0
    100   5.0  0.0    -5.0
    190  80.0  0.0   -80.0

    Stretches
    From   To           Old          New  Allows  By up to  Old set by  New set by
       0  100   5.0 to  5.0  0.0 to  0.0  less        -5.0  at Curve    at Curve
     101  190  80.0 to 80.0  0.0 to  0.0  less       -80.0  top speed   clearing Curve

    For review: nothing, since the new speed never exceeds the old

    """
}

// Most of these lines end slowly, downhill, or within a metre of where a stop would count.
test "only a station or a 0 km/h restriction at the last metre silences its warning" (seed: u64)
    with scenarios {
  var rng = random.new(~seed), line = with_accepted_sections(gentle_line(seed))
  end = study.line_end(line.slopes)
  to = (end - [0, line.train.length][rng.below(2)] + rng.below(3) - 1).clamp(0, end)
  speed = Kmh.units([0, 1, rng.below(100)][rng.below(3)])
  line.restrictions.push(limit(max(to - rng.below(3), 0), to, speed))
  if rng.below(3) == 0 { line.stations = [samples.station(end - rng.below(2))] }
  if rng.below(4) == 0 { line.train.top_speed = Kmh.units(rng.below(2)) }
  with_tool(() => {
    printed = run_command("-", input: json.encode(line)).stdout
    expect printed.lines().filter(row => row.starts_with("Warning")).join("\n")
      == plain_warnings(line).join("\n")
  })
}
