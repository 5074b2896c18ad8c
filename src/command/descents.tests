// What a descent costs a train, which gains speed on it during the delay.
import server/scenarios { run_command }
import ../main { report_of, rows_in, with_tool }
import ../samples { line_of }
import ../study { Restriction, Train }

test "an even descent costs what a train gains in the whole delay" with scenarios {
  train = Train { length: 90, top_speed: 80, reaction: 1.5 }
  line = line_of(train, [(300, -30)], [])
  expect report_of(line, "--step 100") == """
    Positions are of the train's front, in metres. Speeds are in km/h.
    The new calculation allows more at 0 positions, less at 301 and the same at 0.
    Warning: no slope is given behind 0 m, so new speeds before 90 m may be too high.
    Warning: the line doesn't end in a stop, and nothing beyond 300 m is allowed for.

    Speed profiles, every 100 m
     At   Old   New  Change
      0  80.0  78.4    -1.6
    100  80.0  78.4    -1.6
    200  80.0  78.4    -1.6
    300  80.0  78.4    -1.6

    Stretches
    From   To           Old           New  Allows  By up to  Old set by  New set by
       0  300  80.0 to 80.0  78.4 to 78.4  less        -1.6  top speed   top speed

    For review: nothing, since the new speed never exceeds the old

    """
}

test "a descent ahead costs only what a train gains once it's on it" with scenarios {
  train = Train { length: 90, top_speed: 80, reaction: 1.5 }
  line = line_of(train, [(300, 0), (500, -30)], [])
  expect report_of(line, "--step 135") == """
    Positions are of the train's front, in metres. Speeds are in km/h.
    The new calculation allows more at 0 positions, less at 234 and the same at 267.
    Warning: no slope is given behind 0 m, so new speeds before 90 m may be too high.
    Warning: the line doesn't end in a stop, and nothing beyond 500 m is allowed for.

    Speed profiles, every 135 m
     At   Old   New  Change
      0  80.0  80.0     0.0
    135  80.0  80.0     0.0
    270  80.0  79.8    -0.2
    405  80.0  78.4    -1.6
    500  80.0  78.4    -1.6

    Stretches
    From   To           Old           New  Allows  By up to  Old set by  New set by
       0  266  80.0 to 80.0  80.0 to 80.0  same         0.0  top speed   top speed
     267  500  80.0 to 80.0  79.9 to 78.4  less        -1.6  top speed   top speed

    For review: nothing, since the new speed never exceeds the old

    """
}

test "a descent costs only what a train gains until its rear has left it" with scenarios {
  train = Train { length: 90, top_speed: 80, reaction: 1.5 }
  line = line_of(train, [(100, -30), (300, 0)], [])
  expect report_of(line, "--step 93") == """
    Positions are of the train's front, in metres. Speeds are in km/h.
    The new calculation allows more at 0 positions, less at 190 and the same at 111.
    Warning: no slope is given behind 0 m, so new speeds before 90 m may be too high.
    Warning: the line doesn't end in a stop, and nothing beyond 300 m is allowed for.

    Speed profiles, every 93 m
     At   Old   New  Change
      0  80.0  78.4    -1.6
     93  80.0  78.4    -1.6
    186  80.0  79.8    -0.2
    279  80.0  80.0     0.0
    300  80.0  80.0     0.0

    Stretches
    From   To           Old           New  Allows  By up to  Old set by  New set by
       0  189  80.0 to 80.0  78.4 to 79.9  less        -1.6  top speed   top speed
     190  300  80.0 to 80.0  80.0 to 80.0  same         0.0  top speed   top speed

    For review: nothing, since the new speed never exceeds the old

    """
}

test "a long delay costs no more once the rear has left a descent" with scenarios {
  train = Train { length: 61, top_speed: 120, reaction: 4.5 }
  line = line_of(train, [(100, -37), (400, 8)], [])
  expect report_of(line, "--step 156") == """
    Positions are of the train's front, in metres. Speeds are in km/h.
    The new calculation allows more at 0 positions, less at 161 and the same at 240.
    Warning: no slope is given behind 0 m, so new speeds before 61 m may be too high.
    Warning: the line doesn't end in a stop, and nothing beyond 400 m is allowed for.

    Speed profiles, every 156 m
     At    Old    New  Change
      0  120.0  114.1    -5.9
    156  120.0  119.8    -0.2
    312  120.0  120.0     0.0
    400  120.0  120.0     0.0

    Stretches
    From   To             Old             New  Allows  By up to  Old set by  New set by
       0  160  120.0 to 120.0  114.1 to 119.9  less        -5.9  top speed   top speed
     161  400  120.0 to 120.0  120.0 to 120.0  same         0.0  top speed   top speed

    For review: nothing, since the new speed never exceeds the old

    """
}

test "a descent that ends inside a restriction costs only what a train gains on it" with scenarios {
  train = Train { length: 90, top_speed: 80, reaction: 1.5 }
  viaduct = Restriction { name: "Viaduct", from: 0, to: 300, speed: 40 }
  line = line_of(train, [(100, -30), (300, 0)], [viaduct])
  expect report_of(line, "--step 188") == """
    Positions are of the train's front, in metres. Speeds are in km/h.
    The new calculation allows more at 0 positions, less at 190 and the same at 111.
    Warning: no slope is given behind 0 m, so new speeds before 90 m may be too high.
    Warning: the line doesn't end in a stop, and nothing beyond 300 m is allowed for.

    Speed profiles, every 188 m
     At   Old   New  Change
      0  40.0  38.4    -1.6
    188  40.0  39.8    -0.2
    300  40.0  40.0     0.0

    Stretches
    From   To           Old           New  Allows  By up to  Old set by  New set by
       0  189  40.0 to 40.0  38.4 to 39.9  less        -1.6  at Viaduct  at Viaduct
     190  300  40.0 to 40.0  40.0 to 40.0  same         0.0  at Viaduct  at Viaduct

    For review: nothing, since the new speed never exceeds the old

    """
}

test "a short descent costs only what a train gains while it's under the train" with scenarios {
  train = Train { length: 20, top_speed: 72, reaction: 4 }
  line = line_of(train, [(200, 0), (205, -40), (400, 0)], [])
  expect report_of(line, "--step 200") == """
    Positions are of the train's front, in metres. Speeds are in km/h.
    The new calculation allows more at 0 positions, less at 104 and the same at 297.
    Warning: no slope is given behind 0 m, so new speeds before 20 m may be too high.
    Warning: the line doesn't end in a stop, and nothing beyond 400 m is allowed for.

    Speed profiles, every 200 m
     At   Old   New  Change
      0  72.0  72.0     0.0
    200  72.0  70.2    -1.8
    400  72.0  72.0     0.0

    Stretches
    From   To           Old           New  Allows  By up to  Old set by  New set by
       0  120  72.0 to 72.0  72.0 to 72.0  same         0.0  top speed   top speed
     121  224  72.0 to 72.0  71.9 to 71.9  less        -1.8  top speed   top speed
     225  400  72.0 to 72.0  72.0 to 72.0  same         0.0  top speed   top speed

    For review: nothing, since the new speed never exceeds the old

    """
}

test "Riverside's speeds are the highest at both ends of its descent" with scenarios {
  with_tool(() => {
    rows = rows_in(run_command("riverside.json --step 1").stdout.replace("\n\n", "\n"))
    expect rows[268] == "268 80.0 79.9 -0.1"
    expect rows[789] == "789 40.0 39.9 -0.1"
  })
}
