import ./samples { as_causes, limit, point }

test "the smallest excess at a single position is marked and listed, even at an end" {
  points = [point(40, 40.1), point(40, 40), point(30, 30), point(40, 39.9), point(0, 0.1)]
  expect stretches(points, [], 0).map(each => (each.from, each.to, each.marking.mark))
    == [(0, 0, :more), (1, 2, :same), (3, 3, :less), (4, 4, :more)]
  expect positions_to_review(points) == [0, 4]
}

test "a stretch ends where what governs it changes" {
  points = List.filled(5, point(80, 40, 0)) + [point(80, 40, 1), point(80, 40)]
  found = stretches(points, as_causes([limit(2, 3, 40), limit(6, 6, 40)]), 0)
  expect found.map(each => (each.from, each.marking.newer))
    == [(0, :ahead(0)), (2, :here(0)), (4, :behind(0)), (5, :ahead(1)), (6, :top_speed)]
}

test "a difference of exactly the tolerance is the same in either direction, and no wider one is" {
  points = [point(40, 39.4), point(40, 39.5), point(40, 40), point(40, 40.5), point(40, 40.6)]
  expect stretches(points, [], 0.5).map(each => (each.from, each.to, each.marking.mark))
    == [(0, 0, :less), (1, 3, :same), (4, 4, :more)]
}

test "no tolerance covers a speed of 0 beside one above it, but two of 0 are the same" {
  points = [point(0.1, 0), point(0, 0), point(0.1, 0.2), point(0, 0.1)]
  expect stretches(points, [], 5).map(each => (each.from, each.to, each.marking.mark))
    == [(0, 0, :less), (1, 2, :same), (3, 3, :more)]
}
