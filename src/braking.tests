// The speeds here were worked out by hand, from v² = u² + 2as.
const bands: Bands = [Band { top: 36, rate: 1000 }, Band { top: 100, rate: 500 }]

// The curve toward one restriction at the last position.
fn toward(target: Speed, pulls: [Pull]) -> List<Permitted> {
  var limits = List.filled(pulls.size - 1, Permitted { speed: 72, cause: none })
  limits.push(Permitted { speed: target, cause: 7 })
  curve(limits, pulls, bands)
    .map(top => Permitted { speed: speed_of(top.square), cause: top.cause })
}

test "each band has its own rate, and exact speeds stay exact" {
  speeds = toward(0, List.filled(401, Pull(0)))
  expect speeds[350] == Permitted { speed: 36, cause: 7 }  // 10 m/s stops in 50 m.
  expect speeds[225] == Permitted { speed: 54, cause: 7 }  // 15 m/s takes 125 m more.
  expect speeds[50] == Permitted { speed: 72, cause: none }
}

test "a speed on the curve that isn't exact is rounded down" {
  speeds = toward(0, List.filled(401, Pull(0)))
  expect speeds[399].speed == 5   // 5.091
  expect speeds[390].speed == 16  // 16.0997
}

test "each metre has its own slope" {
  speeds = toward(0, List.filled(25, Pull(-500)) + List.filled(26, Pull(500)))
  expect speeds[25].speed == 18
  expect speeds[1].speed == 35.4  // 35.456
}

test "a train that would gain speed while braking has to enter below the limit" {
  speeds = toward(54, List.filled(301, Pull(1000)))
  expect speeds[219].speed == 43.2  // 12 m/s becomes 15 m/s in 81 m.
  expect speeds[0].speed == 36      // The brakes hold this speed, and none above it.
}

test "braking for part of a metre takes off that part's share" {
  expect highest_entry(bands, 500, 250, 0) == square_of(1.8)  // 0.5 m/s stops in 25 cm.
  expect highest_entry(bands, 500, 0, square_of(18)) == square_of(18)
}

test "a train that passes into another band has each one's rate for its part of the metre" {
  // From 100.75 (m/s)², 750 mm take off 0.75 at the weaker rate, and the other 250 take off 0.5.
  per_second = square_of(3.6)
  expect highest_entry(bands, 0, mm_per_metre, per_second * 995 / 10) == per_second * 10_075 / 100
}
