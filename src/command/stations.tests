// Stations, and the times of the runs between them. The times were worked out separately, in
// floating point, from v² = u² + 2a.
import json
import server/scenarios { run_command }
import ../main { report_of, with_tool }
import ../samples { line_of, mill_and_quay, points_before_mill, run_to_quay, three_stations }
import ../study { Restriction, Slope, Station, Study, Train }

test "a train leaves a station at once, but not a restriction that its rear is in" with scenarios {
  expect report_of(points_before_mill(), "--step 100") == """
    Positions are of the train's front, in metres. Speeds are in km/h.
    The new calculation allows more at 0 positions, less at 715 and the same at 186.
    Warning: the line doesn't end in a stop, and nothing beyond 900 m is allowed for.

    Speed profiles, every 100 m
     At   Old   New  Change
      0  80.0  80.0     0.0
    100  75.1  70.8    -4.3
    200  58.3  53.5    -4.8
    300  30.0  30.0     0.0
    400   0.0   0.0     0.0
    500  80.0  30.0   -50.0
    600  77.6  73.3    -4.3
    700  61.9  57.1    -4.8
    800  37.1  32.1    -5.0
    900  80.0  80.0     0.0

    Stretches
    From   To           Old           New  Allows  By up to  Old set by     New set by
       0   29  80.0 to 80.0  80.0 to 80.0  same         0.0  top speed      top speed
      30   63  80.0 to 80.0  79.9 to 75.8  less        -4.2  top speed      before Points
      64  299  79.9 to 30.5  75.6 to 30.0  less        -5.2  before Points  before Points
     300  355  30.0 to 30.0  30.0 to 30.0  same         0.0  at Points      at Points
     356  368  30.0 to 30.0  29.9 to 24.8  less        -5.2  at Points      before Mill
     369  399  29.7 to  5.3  24.3 to  2.0  less        -5.4  before Mill    before Mill
     400  400   0.0 to  0.0   0.0 to  0.0  same         0.0  at Mill        at Mill
     401  500  80.0 to 80.0  30.0 to 30.0  less       -50.0  top speed      clearing Points
     501  548  80.0 to 80.0  80.0 to 80.0  same         0.0  top speed      top speed
     549  581  80.0 to 80.0  79.8 to 75.8  less        -4.2  top speed      before Quay
     582  849  80.0 to  5.3  75.7 to  2.0  less        -5.4  before Quay    before Quay
     850  850   0.0 to  0.0   0.0 to  0.0  same         0.0  at Quay        at Quay
     851  900  80.0 to 80.0  80.0 to 80.0  same         0.0  top speed      top speed

    For review: nothing, since the new speed never exceeds the old

    """
}

test "each run is timed by both profiles, and the printed times are added up" with scenarios {
  expect report_of(study.parse(three_stations), "--step 100") == """
    Positions are of the train's front, in metres. Speeds are in km/h.
    The new calculation allows more at 0 positions, less at 1,125 and the same at 576.

    Speed profiles, every 100 m
      At   Old   New  Change
       0   0.0   0.0     0.0
     100  80.0  74.3    -5.7
     200  75.8  65.0   -10.8
     300  61.5  52.7    -8.8
     400  40.0  38.4    -1.6
     500  40.0  40.0     0.0
     600  79.9  79.7    -0.2
     700  67.2  65.9    -1.3
     800  49.3  46.5    -2.8
     900   0.0   0.0     0.0
    1000  80.0  80.0     0.0
    1100  80.0  80.0     0.0
    1200  80.0  80.0     0.0
    1300  80.0  80.0     0.0
    1400  80.0  79.7    -0.3
    1500  70.6  65.9    -4.7
    1600  51.6  46.5    -5.1
    1700   0.0   0.0     0.0

    Stretches
    From    To           Old           New  Allows  By up to  Old set by          New set by
       0     0   0.0 to  0.0   0.0 to  0.0  same         0.0  at Mill             at Mill
       1    56  80.0 to 80.0  80.0 to 80.0  same         0.0  top speed           top speed
      57   163  80.0 to 80.0  79.9 to 68.9  less       -11.1  top speed           before River curve
     164   399  80.0 to 40.3  68.8 to 38.4  less       -11.2  before River curve  before River curve
     400   489  40.0 to 40.0  38.4 to 39.9  less        -1.6  at River curve      at River curve
     490   500  40.0 to 40.0  40.0 to 40.0  same         0.0  at River curve      at River curve
     501   590  80.0 to 80.0  40.0 to 40.0  less       -40.0  top speed           clearing River curve
     591   598  80.0 to 80.0  80.0 to 80.0  same         0.0  top speed           top speed
     599   599  80.0 to 80.0  79.8 to 79.8  less        -0.2  top speed           before Quay
     600   899  79.9 to  5.1  79.7 to  2.0  less        -4.3  before Quay         before Quay
     900   900   0.0 to  0.0   0.0 to  0.0  same         0.0  at Quay             at Quay
     901  1398  80.0 to 80.0  80.0 to 80.0  same         0.0  top speed           top speed
    1399  1431  80.0 to 80.0  79.8 to 75.8  less        -4.2  top speed           before Park
    1432  1699  80.0 to  5.3  75.7 to  2.0  less        -5.4  before Park         before Park
    1700  1700   0.0 to  0.0   0.0 to  0.0  same         0.0  at Park             at Park

    Run times at the permitted speeds, in seconds
    From   To    Metres    Old    New  Change
    Mill   Quay     900   73.8   85.6   +11.8
    Quay   Park     800   57.9   65.0    +7.1
    Total          1700  131.7  150.6   +18.9

    For review: nothing, since the new speed never exceeds the old

    """
}

test "there are no run times with fewer than two stations" with scenarios {
  var line = study.parse(three_stations)
  line.stations.truncate(each(0, 1))
  with_tool(() => {
    outcome = run_command("-", input: json.encode(line))
    expect outcome.exit_code == 0 and not outcome.stdout.contains("Run times")
  })
}

test "a new run time may be the shorter, and comes before the review list" with scenarios {
  train = Train { length: 100, top_speed: 60, reaction: 0, acceleration: 1 }
  line = Study { ..run_to_quay(10, train, 12), sections: [Slope { from: 0, to: 12, rise: -10 }] }
  expect report_of(line, "--step 1") == """
    Positions are of the train's front, in metres. Speeds are in km/h.
    The new calculation allows more at 11 positions, less at 0 and the same at 2.

    Speed profiles, every 1 m
    At   Old   New  Change
     0   0.0   0.0     0.0
     1  16.9  18.4    +1.5
     2  16.1  17.6    +1.5
     3  15.3  16.7    +1.4
     4  14.4  15.7    +1.3
     5  13.5  14.7    +1.2
     6  12.5  13.6    +1.1
     7  11.4  12.4    +1.0
     8  10.2  11.1    +0.9
     9   8.8   9.6    +0.8
    10   7.2   7.8    +0.6
    11   5.1   5.5    +0.4
    12   0.0   0.0     0.0

    Stretches
    From  To           Old           New  Allows  By up to  Old set by   New set by
       0   0   0.0 to  0.0   0.0 to  0.0  same         0.0  at Mill      at Mill
       1  11  16.9 to  5.1  18.4 to  5.5  MORE        +1.5  before Quay  before Quay
      12  12   0.0 to  0.0   0.0 to  0.0  same         0.0  at Quay      at Quay

    Run times at the permitted speeds, in seconds
    From   To    Metres  Old  New  Change
    Mill   Quay      12  7.0  6.7    -0.3
    Total            12  7.0  6.7    -0.3

    For review: every position where the new speed exceeds the old
    At   Old   New  Change  New set by
     1  16.9  18.4    +1.5  before Quay
     2  16.1  17.6    +1.5  before Quay
     3  15.3  16.7    +1.4  before Quay
     4  14.4  15.7    +1.3  before Quay
     5  13.5  14.7    +1.2  before Quay
     6  12.5  13.6    +1.1  before Quay
     7  11.4  12.4    +1.0  before Quay
     8  10.2  11.1    +0.9  before Quay
     9   8.8   9.6    +0.8  before Quay
    10   7.2   7.8    +0.6  before Quay
    11   5.1   5.5    +0.4  before Quay

    """
}

test "a stop between two stations blocks their run, and the total" with scenarios {
  train = Train { length: 60, top_speed: 60, reaction: 1, acceleration: 0.85 }
  gate = Restriction { name: "Floodgate", from: 700, to: 700, speed: 0 }
  stations = mill_and_quay(0, 500) + [Station { name: "Park", at: 1000 }]
  line = Study { ..line_of(train, [(1000, 0)], [gate]), rise_behind: 0, stations }
  expect report_of(line, "--step 100") == """
    Positions are of the train's front, in metres. Speeds are in km/h.
    The new calculation allows more at 0 positions, less at 531 and the same at 470.

    Speed profiles, every 100 m
      At   Old   New  Change
       0   0.0   0.0     0.0
     100  60.0  60.0     0.0
     200  60.0  60.0     0.0
     300  60.0  60.0     0.0
     400  51.6  48.2    -3.4
     500   0.0   0.0     0.0
     600  51.6  48.2    -3.4
     700   0.0   0.0     0.0
     800  60.0  60.0     0.0
     900  51.6  48.2    -3.4
    1000   0.0   0.0     0.0

    Stretches
    From    To           Old           New  Allows  By up to  Old set by        New set by
       0     0   0.0 to  0.0   0.0 to  0.0  same         0.0  at Mill           at Mill
       1   342  60.0 to 60.0  60.0 to 60.0  same         0.0  top speed         top speed
     343   359  60.0 to 60.0  59.9 to 56.9  less        -3.1  top speed         before Quay
     360   499  59.9 to  5.3  56.7 to  2.6  less        -3.8  before Quay       before Quay
     500   500   0.0 to  0.0   0.0 to  0.0  same         0.0  at Quay           at Quay
     501   542  60.0 to 60.0  60.0 to 60.0  same         0.0  top speed         top speed
     543   559  60.0 to 60.0  59.9 to 56.9  less        -3.1  top speed         before Floodgate
     560   699  59.9 to  5.3  56.7 to  2.6  less        -3.8  before Floodgate  before Floodgate
     700   700   0.0 to  0.0   0.0 to  0.0  same         0.0  at Floodgate      at Floodgate
     701   760  60.0 to 60.0   0.0 to  0.0  less       -60.0  top speed         clearing Floodgate
     761   842  60.0 to 60.0  60.0 to 60.0  same         0.0  top speed         top speed
     843   859  60.0 to 60.0  59.9 to 56.9  less        -3.1  top speed         before Park
     860   999  59.9 to  5.3  56.7 to  2.6  less        -3.8  before Park       before Park
    1000  1000   0.0 to  0.0   0.0 to  0.0  same         0.0  at Park           at Park

    Run times at the permitted speeds, in seconds
    From   To    Metres      Old      New  Change
    Mill   Quay     500     47.7     51.9    +4.2
    Quay   Park     500  blocked  blocked       -
    Total          1000  blocked  blocked       -

    For review: nothing, since the new speed never exceeds the old

    """
}

test "a run between stations that are 1 m apart is blocked, and the next is timed" with scenarios {
  train = Train { length: 60, top_speed: 30, reaction: 1.4, acceleration: 1 }
  var line = run_to_quay(0, train, 151)
  line.stations.insert(1, Station { name: "Mill East", at: 1 })
  expect report_of(line, "--step 50") == """
    Positions are of the train's front, in metres. Speeds are in km/h.
    The new calculation allows more at 0 positions, less at 43 and the same at 109.

    Speed profiles, every 50 m
     At   Old   New  Change
      0   0.0   0.0     0.0
     50  30.0  30.0     0.0
    100  30.0  30.0     0.0
    150   5.3   2.1    -3.2
    151   0.0   0.0     0.0

    Stretches
    From   To           Old           New  Allows  By up to  Old set by    New set by
       0    0   0.0 to  0.0   0.0 to  0.0  same         0.0  at Mill       at Mill
       1    1   0.0 to  0.0   0.0 to  0.0  same         0.0  at Mill East  at Mill East
       2  107  30.0 to 30.0  30.0 to 30.0  same         0.0  top speed     top speed
     108  119  30.0 to 30.0  29.9 to 25.1  less        -4.9  top speed     before Quay
     120  150  29.7 to  5.3  24.6 to  2.1  less        -5.1  before Quay   before Quay
     151  151   0.0 to  0.0   0.0 to  0.0  same         0.0  at Quay       at Quay

    Run times at the permitted speeds, in seconds
    From       To         Metres      Old      New  Change
    Mill       Mill East       1  blocked  blocked       -
    Mill East  Quay          150     26.0     31.2    +5.2
    Total                    151  blocked  blocked       -

    For review: nothing, since the new speed never exceeds the old

    """
}

test "a train that has to stop just short of a station downhill has arrived" with scenarios {
  train = Train { length: 60, top_speed: 60, reaction: 4, acceleration: 1.15 }
  expect report_of(run_to_quay(-30, train, 500), "--step 99") == """
    Positions are of the train's front, in metres. Speeds are in km/h.
    The new calculation allows more at 0 positions, less at 499 and the same at 2.

    Speed profiles, every 99 m
     At   Old   New  Change
      0   0.0   0.0     0.0
     99  60.0  55.7    -4.3
    198  60.0  55.7    -4.3
    297  60.0  48.2   -11.8
    396  44.9  32.0   -12.9
    495  10.2   1.1    -9.1
    500   0.0   0.0     0.0

    Stretches
    From   To           Old           New  Allows  By up to  Old set by   New set by
       0    0   0.0 to  0.0   0.0 to  0.0  same         0.0  at Mill      at Mill
       1  235  60.0 to 60.0  55.7 to 55.7  less        -4.3  top speed    top speed
     236  299  60.0 to 60.0  55.6 to 48.0  less       -12.0  top speed    before Quay
     300  499  60.0 to  4.6  47.8 to  0.0  less       -13.1  before Quay  before Quay
     500  500   0.0 to  0.0   0.0 to  0.0  same         0.0  at Quay      at Quay

    Run times at the permitted speeds, in seconds
    From   To    Metres   Old   New  Change
    Mill   Quay     500  48.0  82.6   +34.6
    Total           500  48.0  82.6   +34.6

    For review: nothing, since the new speed never exceeds the old

    """
}

test "a train that has to stop more than 10 m short of a station is blocked" with scenarios {
  train = Train { length: 60, top_speed: 60, reaction: 8, acceleration: 1 }
  expect report_of(run_to_quay(-30, train, 500), "--step 100") == """
    Positions are of the train's front, in metres. Speeds are in km/h.
    The new calculation allows more at 0 positions, less at 499 and the same at 2.

    Speed profiles, every 100 m
     At   Old   New  Change
      0   0.0   0.0     0.0
    100  60.0  51.5    -8.5
    200  60.0  48.9   -11.1
    300  60.0  37.1   -22.9
    400  44.1  21.4   -22.7
    500   0.0   0.0     0.0

    Stretches
    From   To           Old           New  Allows  By up to  Old set by   New set by
       0    0   0.0 to  0.0   0.0 to  0.0  same         0.0  at Mill      at Mill
       1  175  60.0 to 60.0  51.5 to 51.5  less        -8.5  top speed    top speed
     176  299  60.0 to 60.0  51.4 to 37.3  less       -22.7  top speed    before Quay
     300  499  60.0 to  4.6  37.1 to  0.0  less       -23.4  before Quay  before Quay
     500  500   0.0 to  0.0   0.0 to  0.0  same         0.0  at Quay      at Quay

    Run times at the permitted speeds, in seconds
    From   To    Metres   Old      New  Change
    Mill   Quay     500  49.1  blocked       -
    Total           500  49.1  blocked       -

    For review: nothing, since the new speed never exceeds the old

    """
}

test "a last metre from 0.1 km/h takes no longer than a crawl" with scenarios {
  train = Train { length: 90, top_speed: 80, reaction: 3, acceleration: 1 }
  expect report_of(run_to_quay(-17, train, 1000), "--step 333") == """
    Positions are of the train's front, in metres. Speeds are in km/h.
    The new calculation allows more at 0 positions, less at 999 and the same at 2.

    Speed profiles, every 333 m
      At   Old   New  Change
       0   0.0   0.0     0.0
     333  80.0  78.1    -1.9
     666  80.0  72.2    -7.8
     999   4.9   0.1    -4.8
    1000   0.0   0.0     0.0

    Stretches
    From    To           Old           New  Allows  By up to  Old set by   New set by
       0     0   0.0 to  0.0   0.0 to  0.0  same         0.0  at Mill      at Mill
       1   606  80.0 to 80.0  78.1 to 78.1  less        -1.9  top speed    top speed
     607   671  80.0 to 80.0  78.0 to 71.7  less        -8.3  top speed    before Quay
     672   999  79.9 to  4.9  71.6 to  0.1  less       -10.0  before Quay  before Quay
    1000  1000   0.0 to  0.0   0.0 to  0.0  same         0.0  at Quay      at Quay

    Run times at the permitted speeds, in seconds
    From   To    Metres   Old   New  Change
    Mill   Quay    1000  68.9  88.1   +19.2
    Total          1000  68.9  88.1   +19.2

    For review: nothing, since the new speed never exceeds the old

    """
}

test "a run takes longer on -18 per mille than on -17, though it ends a metre short"
    with scenarios {
  train = Train { length: 90, top_speed: 80, reaction: 3, acceleration: 1 }
  expect report_of(run_to_quay(-18, train, 1000), "--step 333") == """
    Positions are of the train's front, in metres. Speeds are in km/h.
    The new calculation allows more at 0 positions, less at 999 and the same at 2.

    Speed profiles, every 333 m
      At   Old   New  Change
       0   0.0   0.0     0.0
     333  80.0  78.0    -2.0
     666  80.0  71.7    -8.3
     999   4.9   0.0    -4.9
    1000   0.0   0.0     0.0

    Stretches
    From    To           Old           New  Allows  By up to  Old set by   New set by
       0     0   0.0 to  0.0   0.0 to  0.0  same         0.0  at Mill      at Mill
       1   601  80.0 to 80.0  78.0 to 78.0  less        -2.0  top speed    top speed
     602   666  80.0 to 80.0  77.9 to 71.7  less        -8.3  top speed    before Quay
     667   999  80.0 to  4.9  71.6 to  0.0  less       -10.0  before Quay  before Quay
    1000  1000   0.0 to  0.0   0.0 to  0.0  same         0.0  at Quay      at Quay

    Run times at the permitted speeds, in seconds
    From   To    Metres   Old   New  Change
    Mill   Quay    1000  69.1  88.5   +19.4
    Total          1000  69.1  88.5   +19.4

    For review: nothing, since the new speed never exceeds the old

    """
}

test "a restriction that's slower than a crawl counts in full until the last 20 m" with scenarios {
  train = Train { length: 10, top_speed: 40, reaction: 1.5, acceleration: 1 }
  washer = Restriction { name: "Washer", from: 165, to: 175, speed: 0.5 }
  line = Study { ..run_to_quay(0, train, 200), restrictions: [washer] }
  expect report_of(line, "--step 20") == """
    Positions are of the train's front, in metres. Speeds are in km/h.
    The new calculation allows more at 0 positions, less at 99 and the same at 102.

    Speed profiles, every 20 m
     At   Old   New  Change
      0   0.0   0.0     0.0
     20  40.0  40.0     0.0
     40  40.0  40.0     0.0
     60  40.0  40.0     0.0
     80  40.0  40.0     0.0
    100  40.0  36.9    -3.1
    120  35.3  30.3    -5.0
    140  26.7  21.4    -5.3
    160  11.9   7.4    -4.5
    180  23.9   0.5   -23.4
    200   0.0   0.0     0.0

    Stretches
    From   To           Old           New  Allows  By up to  Old set by     New set by
       0    0   0.0 to  0.0   0.0 to  0.0  same         0.0  at Mill        at Mill
       1   89  40.0 to 40.0  40.0 to 40.0  same         0.0  top speed      top speed
      90  106  40.0 to 40.0  39.9 to 35.1  less        -4.9  top speed      before Washer
     107  164  39.8 to  5.4  34.7 to  2.0  less        -5.4  before Washer  before Washer
     165  175   0.5 to  0.5   0.5 to  0.5  same         0.0  at Washer      at Washer
     176  185  26.2 to 20.7   0.5 to  0.5  less       -25.7  before Quay    clearing Washer
     186  199  20.0 to  5.3  14.9 to  2.0  less        -5.1  before Quay    before Quay
     200  200   0.0 to  0.0   0.0 to  0.0  same         0.0  at Quay        at Quay

    Run times at the permitted speeds, in seconds
    From   To    Metres    Old    New  Change
    Mill   Quay     200  107.0  168.7   +61.7
    Total           200  107.0  168.7   +61.7

    For review: nothing, since the new speed never exceeds the old

    """
}
