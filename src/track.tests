import ./samples { as_causes, limit }

const train = Train { length: 100, top_speed: 80, reaction: 0 }

test "a restriction applies from when the front reaches it until the rear has cleared it" {
  causes = as_causes([limit(200, 300, 40)])
  lowest = limits(causes, train, 1000, :at_position)
  expect lowest[each(199, 401)] == Permitted { speed: 80, cause: none }
  expect lowest[each(200, 400)] == Permitted { speed: 40, cause: 0 }
}

test "between two positions, a restriction applies only if it does at both" {
  causes = as_causes([limit(200, 300, 40), limit(401, 900, 20)])
  lowest = limits(causes, train, 1000, :until_next)
  expect [199, 200, 399, 400, 401, 1000].map(front => lowest[front].speed)
    == [80, 40, 40, 80, 20, 20]
}

test "the lowest restriction governs, and in a tie the first that's listed" {
  causes = as_causes([limit(500, 1000, 40), limit(0, 600, 40), limit(550, 550, 20)])
  lowest = limits(causes, train, 1000, :at_position)
  expect [499, 500, 550, 650, 651, 1000].map(front => lowest[front].cause) == [1, 0, 2, 2, 0, 0]
}

test "a restriction that the train can't exceed governs nothing" {
  causes = as_causes([limit(0, 9, each(80, 100))])
  expect limits(causes, train, 9, :at_position).all(lowest => lowest.cause is none)
}

test "gravity is rounded up both downhill and uphill" {
  expect pull_of(-30) == 294.1995
  expect rounded_up(pull_of(-30)) == 295
  expect rounded_up(pull_of(30)) == -294
  expect rounded_up(pull_of(0)) == 0
}

test "a descent counts until the rear leaves it, and a climb once the whole train is on it" {
  slopes: Slopes = [
    Slope { from: 0, to: 200, rise: 0 },
    Slope { from: 200, to: 210, rise: -30 },
    Slope { from: 210, to: 500, rise: 30 },
  ]
  strongest = pulls(slopes, none, train)
  expect [0, 199, 200, 309, 310, 500].map(front => strongest[front])
    == [0, 0, 294.1995, 294.1995, -294.1995, -294.1995]
}

test "the slope behind counts until the rear reaches 0 m, if it's the most downhill" {
  level: Slopes = [Slope { from: 0, to: 200, rise: 0 }]
  strongest = pulls(level, -30, train)
  expect [0, 99, 100].map(front => strongest[front]) == [294.1995, 294.1995, 0]
  expect pulls(level, 30, train) == pulls(level, none, train)
}

test "the slope behind counts to the end of a line that's shorter than the train" {
  expect pulls([Slope { from: 0, to: 1, rise: 0 }], -30, train) == [294.1995, 294.1995]
}
