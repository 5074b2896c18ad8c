import ./braking { ceiling_of }
import ./cause { Permitted }
import ./legacy { Band }

const bands: Bands = [Band { top: 100, rate: 1000 }]
const open = Permitted { speed: 72, cause: none }

// A curve that drops to 18 km/h for one position, this many metres ahead.
fn dip_at(distance: Size) -> List<Permitted> {
  List.filled(distance, open) + [Permitted { speed: 18, cause: 0 }] + List.filled(100, open)
}

// Each list goes on as it ends, and the curve is the limit too. Every guess gives the same speed.
fn permitted_on(curve: [Permitted], pulls: [Pull], delay: Seconds) -> Permitted {
  course = List.filled_by(max(curve.size, pulls.size), at => {
    limit = ceiling_of(curve[min(at, curve.size - 1)])
    Segment { curve: limit, is_on_limit: true, limit, pull: pulls[min(at, pulls.size - 1)] }
  })

  (speed, met) = permitted(course, bands, delay, 0)
  expect permitted(course, bands, delay, 1000) == (speed, met)
  Permitted { speed, cause: ceiling_at(course, met).cause }
}

test "with no delay, the braking curve is permitted" {
  expect permitted_on(dip_at(1), [500], 0) == open
}

test "a train can't run over a short restriction during the delay" {
  expect permitted_on(dip_at(41), [0], 2) == open  // 20 m/s runs 40 m.
  expect permitted_on(dip_at(40), [0], 2) == Permitted { speed: 70.2, cause: 0 }
  expect permitted_on(dip_at(21), [0], 2) == Permitted { speed: 36, cause: 0 }
  expect permitted_on(dip_at(each(0, 5, 10)), [0], 2) == Permitted { speed: 18, cause: 0 }
}

test "a train brakes for the rest of the metre in which its delay ends" {
  // 5.14 m/s runs 10.28 m, and slows to 5 m/s in the other 0.72 m.
  expect permitted_on(dip_at(11), [0], 2) == Permitted { speed: 18.5, cause: 0 }
}

test "room is left for what a train gains downhill, and nothing is gained from a climb" {
  expect permitted_on([open], [249.9], 2).speed == 70.2  // 70.2007
  expect permitted_on([open], [251], 2).speed == 70.1    // 70.193
  expect permitted_on([open], [-250], 2).speed == 72
}

test "a descent counts only from where the train reaches it" {
  expect permitted_on([open], List.filled(20, Pull(0)) + [250], 2).speed == 71.1  // 71.111
  expect permitted_on([open], List.filled(40, Pull(0)) + [250], 2).speed == 72
}

test "a descent that's reached exactly as the delay ends costs nothing" {
  limit = Permitted { speed: 70, cause: none }
  expect permitted_on([limit], List.filled(35, Pull(0)) + [250], 1.8) == limit
}

test "a train has to stand if it would gain more than the limit" {
  expect permitted_on([Permitted { speed: 1, cause: 0 }], [500], 2)
    == Permitted { speed: 0, cause: 0 }
}
