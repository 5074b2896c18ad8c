const open = Permitted { speed: 72, cause: none }

// A curve that drops to 18 km/h for one position, this many metres ahead.
fn dip_at(distance: Size) -> List<Permitted> {
  List.filled(distance, open) + [Permitted { speed: 18, cause: 0 }] + List.filled(100, open)
}

test "with no delay, the braking curve is permitted" {
  expect permitted(dip_at(1), [500], 0) == open
}

test "a train can't run over a short restriction during the delay" {
  expect permitted(dip_at(41), [0], 2) == open  // 20 m/s runs 40 m.
  expect permitted(dip_at(40), [0], 2) == Permitted { speed: 70.2, cause: 0 }
  expect permitted(dip_at(21), [0], 2) == Permitted { speed: 36, cause: 0 }
  expect permitted(dip_at(each(0, 5, 11)), [0], 2) == Permitted { speed: 18, cause: 0 }
}

test "room is left for what a train gains downhill, and nothing is gained from a climb" {
  expect permitted([open], [250], 2).speed == 70.2
  expect permitted([open], [251], 2).speed == 70.1  // 70.193
  expect permitted([open], [-250], 2).speed == 72
}

test "a descent counts only if the train can reach it" {
  expect permitted([open], List.filled(20, Pull(0)) + [250], 2).speed == 70.2
  expect permitted([open], List.filled(40, Pull(0)) + [250], 2).speed == 72
}

test "a train has to stand if it would gain more than the limit" {
  expect permitted([Permitted { speed: 1, cause: 0 }], [500], 2) == Permitted { speed: 0, cause: 0 }
}
