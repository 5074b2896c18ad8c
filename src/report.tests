import ./samples { line_of, point }
import ./study { Restriction, Train }

// A line of 4 m, whose one restriction has this name.
fn named(name: Str) -> Study {
  train = Train { length: 2, top_speed: 12, reaction: 0 }
  line_of(train, [(4, 0)], [Restriction { name, from: 3, to: 3, speed: 9 }])
}

test "a report has its counts, warnings, profiles, stretches and review list in that order" {
  points = [point(10, 10.1, 0), point(10, 12, 0), point(10, 11, 0), point(9, 9, 0), point(10, 9, 0)]
  expect render(points, named("Depot"), 3, 0) == """
    Positions are of the train's front, in metres. Speeds are in km/h.
    The new calculation allows more at 3 positions, less at 1 and the same at 1.
    Warning: no slope is given behind 0 m, so new speeds before 2 m may be too high.
    Warning: the line doesn't end in a stop, and nothing beyond 4 m is allowed for.

    Speed profiles, every 3 m
    At   Old   New  Change
     0  10.0  10.1    +0.1
     3   9.0   9.0     0.0
     4  10.0   9.0    -1.0

    Stretches
    From  To           Old           New  Allows  By up to  Old set by  New set by
       0   2  10.0 to 10.0  10.1 to 11.0  MORE        +2.0  top speed   before Depot
       3   3   9.0 to  9.0   9.0 to  9.0  same         0.0  top speed   at Depot
       4   4  10.0 to 10.0   9.0 to  9.0  less        -1.0  top speed   clearing Depot

    For review: every position where the new speed exceeds the old
    At   Old   New  Change  New set by
     0  10.0  10.1    +0.1  before Depot
     1  10.0  12.0    +2.0  before Depot
     2  10.0  11.0    +1.0  before Depot

    """
}

test "a report says so if there's nothing to review" {
  expect render([point(10, 9, 0)], named("Depot"), 1, 0)
    .ends_with("For review: nothing, since the new speed never exceeds the old\n")
}

test "a single position with a higher new speed is listed for review" {
  expect render([point(9, 9.1, 0)], named("Depot"), 1, 0)
    .ends_with(" 0  9.0  9.1    +0.1  before Depot\n")
}

test "a name can't add a row to a table" {
  expect not render([point(9, 10, 0)], named("a\nb"), 1, 0).contains("\nb")
}

test "an excess within the tolerance counts as the same, and is still listed for review" {
  points = [point(10, 10.1, 0), point(10, 9.8, 0), point(10, 10.3, 0)]
  expect render(points, named("Depot"), 2, 0.3) == """
    Positions are of the train's front, in metres. Speeds are in km/h.
    The new calculation allows more at 0 positions, less at 0 and the same at 3.
    The tolerance is 0.3 km/h.
    Warning: no slope is given behind 0 m, so new speeds before 2 m may be too high.
    Warning: the line doesn't end in a stop, and nothing beyond 4 m is allowed for.

    Speed profiles, every 2 m
    At   Old   New  Change
     0  10.0  10.1    +0.1
     2  10.0  10.3    +0.3

    Stretches
    From  To           Old           New  Allows  By up to  Old set by  New set by
       0   2  10.0 to 10.0  10.1 to 10.3  same        +0.3  top speed   before Depot

    For review: every position where the new speed exceeds the old
    At   Old   New  Change  New set by
     0  10.0  10.1    +0.1  before Depot
     2  10.0  10.3    +0.3  before Depot

    """
}

test "of equally wide differences in a stretch, the first is given" {
  points = [point(10, 9.7, 0), point(10, 10.1, 0), point(10, 10.3, 0)]
  expect render(points, named("Depot"), 1, 0.5).contains("same        -0.3")
  expect render(points.reversed(), named("Depot"), 1, 0.5).contains("same        +0.3")
}
