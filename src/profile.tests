import ./legacy { Band }
import ./samples {
  crowded_line, each_line, each_rates, even_line, gentle_line, limit, line_of, random_line,
  rates_for, station, with_stations,
}
import ./study { Kmh, Permille, Position, Train }

fn speeds(line: Study) -> List<Permitted> { permitted_speeds(line, legacy.braking_rates()) }

// A model of a real train, which runs forward in time in floating point, in metres and seconds.
// It calls nothing of the calculation's.
fn per_second(speed: Kmh) -> F64 { F64(speed.units) / 36.0 }

fn gravity_at(line: Study, front: F64) -> F64 {
  var worst = -F64.infinity()
  if line.rise_behind is some(rise) and front < F64(line.train.length) {
    worst = -9.80665 * F64(rise.units) / 10_000.0
  }

  for slope in line.slopes {
    if F64(slope.from) <= front < F64(slope.to + line.train.length) {
      worst = max(worst, -9.80665 * F64(slope.rise.units) / 10_000.0)
    }
  }

  worst
}

// A train may meet a limit exactly, so this allows for the error in floating point.
fn is_speeding(line: Study, front: F64, square: F64) -> Bool {
  if line.stations.any(stop => F64(stop.at) == front and is_above(square, 0)) { return true }
  is_above(square, line.train.top_speed) or line.restrictions.any(given => {
    F64(given.from) <= front <= F64(given.to + line.train.length) and is_above(square, given.speed)
  })
}

fn is_above(square: F64, limit: Kmh) -> Bool { square > per_second(limit).powi(2) + 1e-9 }

// Whether a train that's told to brake at `start` keeps to every limit until it stops. Each step
// ends where the acceleration or a limit may change, so it's exact.
fn stops_safely(line: Study, bands: Bands, start: Int, start_speed: Kmh) -> Bool {
  end = F64(line_end(line.slopes))
  var front = F64(start), square = per_second(start_speed).powi(2)
  var delay = F64(line.train.reaction.units) / 100.0
  while square > 0.0 {
    if is_speeding(line, min(front, end), square) { return false }
    if delay == 0.0 and front >= end { break }

    pull = gravity_at(line, min(front, end))
    room = front.floor() + 1.0 - front
    if delay > 0.0 {
      speed = square.sqrt()
      acceleration = max(pull, 0.0)
      time = 2.0 * room / (speed + (square + 2.0 * acceleration * room).sqrt())
      run = if time <= delay { room } else { (speed + acceleration * delay / 2.0) * delay }
      front += run
      square += 2.0 * acceleration * run
      delay = max(delay - time, 0.0)
    } else {
      (acceleration, until) = braking_from(bands, pull, square) else return false
      run = min(room, (until - square) / (2.0 * acceleration))
      front += run
      square = if run < room { until } else { square + 2.0 * acceleration * run }
    }
  }

  true
}

// Returns a braking train's acceleration, and the squared speed at which it leaves its band. That's
// none if it's running away above the last band.
fn braking_from(bands: Bands, pull: F64, square: F64) -> (F64, F64)? {
  var bottom = 0.0
  for band in bands {
    top = per_second(band.top).powi(2)
    acceleration = pull - F64(band.rate) / 1000.0
    if acceleration < 0.0 and not is_above(square, band.top) { return (acceleration, bottom) }
    if square < top { return (acceleration, top) }
    bottom = top
  }

  none
}

test "a simulated train at the permitted speed keeps to every restriction" (seed: u64) {
  line = random_line(seed)
  bands = each_rates(line, seed)
  permitted = permitted_speeds(line, bands)
  for start in Int(seed % 67)..permitted.size by 67 {
    expect stops_safely(line, bands, start, permitted[start].speed)
  }
}

test "a delay may end exactly at a descent, at the highest speed that the brakes hold there" {
  line = line_of(Train { length: 39, top_speed: 10, reaction: 5.4 }, [(3, 0), (200, -27.6)], [])
  bands: Bands = [Band { top: 2, rate: 314 }, Band { top: 10, rate: 94 }]
  expect permitted_speeds(line, bands)[0].speed == 2  // That runs 3 m.
  expect stops_safely(line, bands, 0, 2) and not stops_safely(line, bands, 0, 2.1)
}

// Expects a speed to be safe, and at most 0.5 km/h below the lowest true highest speed within 2 m.
fn expect_accurate_speed(line: Study, bands: Bands, start: Int, speed: Kmh) {
  expect stops_safely(line, bands, start, speed)
  expect [0, -1, 1, -2, 2].any(offset => {
    0 <= start + offset <= line_end(line.slopes)
      and not stops_safely(line, bands, start + offset, speed + 0.5)
  })
}

test "on slopes up to 40 per mille, no more than 0.5 km/h is withheld" (seed: u64) {
  line = gentle_line(seed)
  bands = each_rates(line, seed)
  permitted = permitted_speeds(line, bands)
  stride = 1 + permitted.size / 50
  for start in Int(seed % u64(stride))..permitted.size by stride {
    expect_accurate_speed(line, bands, start, permitted[start].speed)
  }
}

// A small error in the pull or in where the delay ends is a large one in a speed this low.
test "at most 0.5 km/h is withheld from a train that creeps onto a descent" {
  train = Train { length: 1, top_speed: 80, reaction: each(0.5, 4, 60) }
  ends: List<(Position, Permille)> = [(20, 0), (each(21, 119), -5), (300, 0)]
  line = line_of(train, ends, [limit(0, each(22, 300), each(3, 11.5)), limit(300, 300, 0)])
  bands = legacy.braking_rates()
  permitted = speeds(line)
  for start in 0..30 {
    expect_accurate_speed(line, bands, start, permitted[start].speed)
  }
}

fn expect_accurate_everywhere(line: Study, bands: Bands) {
  for start, permitted in permitted_speeds(line, bands) {
    expect_accurate_speed(line, bands, start, permitted.speed)
  }
}

test "at most 0.5 km/h is withheld from a train whose brakes are barely stronger than the slope" {
  line = even_line(-40, [limit(1000, 1000, 0)])
  bands: Bands = [Band { top: 80, rate: 393 }]
  expect permitted_speeds(line, bands)[0].speed == 4.3  // 4.362, from the 0.734 mm/s² that's left.
  expect_accurate_everywhere(line, bands)
}

test "at most 0.5 km/h is withheld from a train whose delay ends past the end of the line" {
  line = line_of(Train { length: 2, top_speed: 5.4, reaction: 2.25 }, [(10, -40)], [])
  bands: Bands = [Band { top: 1.1, rate: 394 }, Band { top: 6, rate: 167 }]
  expect permitted_speeds(line, bands)[10].speed == 2.2  // It gains 3.177.
  expect_accurate_everywhere(line, bands)
}

test "at most 0.5 km/h is withheld from a train that slows into a much stronger band within a metre" {
  train = Train { length: 17, top_speed: 20, reaction: each(0, 5.64) }
  line = line_of(train, [(59, -40), (90, 0)], [limit(84, 89, 0)])
  expect_accurate_everywhere(line, [Band { top: 3.9, rate: 7868 }, Band { top: 20, rate: 412 }])
}

test "on an even slope, a simulated train that's 0.6 km/h above the permitted speed breaks a limit" {
  var line = even_line(each(-40, 0, 25), [limit(900, 950, 30)])
  line.train.reaction = each(0, 1.5)
  bands = legacy.braking_rates()
  permitted = speeds(line)
  for start in 0..=1000 by 13 {
    expect stops_safely(line, bands, start, permitted[start].speed)
    expect not stops_safely(line, bands, start, permitted[start].speed + 0.6)
  }
}

test "the cause that's named would give the same speed by itself" (seed: u64) {
  line = each_line(seed)
  unrestricted = speeds(Study { ..line, restrictions: [] })
  alone = line.restrictions.map(only => speeds(Study { ..line, restrictions: [only] }))
  for front, permitted in speeds(line) {
    expected = if permitted.cause is some(index) {
      alone[index][front]
    } else {
      unrestricted[front]
    }

    expect permitted.speed == expected.speed
  }
}

test "of two restrictions that give the same speed downhill, the nearer is named" {
  var line = even_line(-30, [limit(200, 400, 40), limit(0, 150, 40)])
  line.train.reaction = 1.5
  permitted = speeds(line)
  expect permitted[190] == Permitted { speed: 38.4, cause: 1 }
  expect permitted[200] == Permitted { speed: 38.4, cause: 0 }  // It's in both.
}

test "the nearer of two equal restrictions is named, even if a third hides it until the other begins" {
  train = Train { length: 5, top_speed: 40, reaction: 2 }
  line = line_of(train, [(80, -30)], [limit(45, 45, 20), limit(50, 60, 20), limit(40, 55, 20)])
  expect speeds(line)[45] == Permitted { speed: 17.8, cause: 2 }
}

test "a limit that's broken in the delay comes before a curve that a train starts above" {
  var line = even_line(-34, [limit(24, 24, 41.5), limit(52, 56, 37.5)])
  line.train = Train { length: 11, top_speed: 80, reaction: 0.01 }
  expect speeds(Study { ..line, restrictions: [line.restrictions[each(0, 1)]] })[34].speed == 41.4
  expect speeds(line)[34] == Permitted { speed: 41.4, cause: 0 }
}

test "a limit that the rear is just clearing comes before one that's broken in the delay" {
  var line = even_line(0, [limit(205, 300, 40), limit(0, 100, 40)])
  line.train.reaction = 1.5
  permitted = speeds(line)
  expect permitted[200] == Permitted { speed: 40, cause: 1 }
  expect permitted[201] == Permitted { speed: 40, cause: 0 }
}

test "of equal limits that give the same speed, the nearest is named, and then the first" (
  seed: u64,
) {
  line = crowded_line(seed)
  alone = line.restrictions.map(only => speeds(Study { ..line, restrictions: [only] }))
  for front, permitted in speeds(line) {
    cause = permitted.cause else continue
    named = line.restrictions[cause]
    expect named.speed < line.train.top_speed
    for index, other in line.restrictions {
      if other.speed == named.speed and alone[index][front].speed == permitted.speed {
        expect (max(named.from, front), cause) <= (max(other.from, front), index)
      }
    }
  }
}

test "a restriction downhill counts only until the rear has cleared it" {
  var line = even_line(-30, [limit(0, 100, 40)])
  line.train = Train { length: 90, top_speed: 80, reaction: 1.5 }
  expect speeds(line)[185] == Permitted { speed: 39.5, cause: 0 }
}

test "a station is a stop until the front has passed it, and then nothing" (seed: u64) {
  line = with_stations(each_line(seed), seed)
  bands = each_rates(line, seed)
  samples.expect_stations_as_stops(line, given => permitted_speeds(given, bands))
}

test "a simulated train stops at each station, and no more than 0.5 km/h is withheld" (seed: u64) {
  line = with_stations(gentle_line(seed), seed)
  bands = each_rates(line, seed)
  permitted = permitted_speeds(line, bands)
  for stop in line.stations {
    for offset in [-200, -50, -10, -2, -1, 0, 1, 2] {
      start = stop.at + offset
      if permitted.get(start) is some(here) {
        expect_accurate_speed(line, bands, start, here.speed)
      }
    }
  }
}

test "a station that's just behind isn't named in place of a stop that's just ahead" {
  var line = Study { ..even_line(0, [limit(505, 505, 0)]), stations: [station(500)] }
  line.train.reaction = 4
  permitted = speeds(line)
  expect [499, 500, 501, 505, 605].map(front => permitted[front].cause) == [0, 0, 1, 1, 1]
}

test "a restriction of 0 km/h holds across a station until the rear has cleared it" {
  permitted = speeds(Study { ..even_line(0, [limit(490, 490, 0)]), stations: [station(500)] })
  expect permitted[500] == Permitted { speed: 0, cause: 0 }
  expect permitted[each(499, 501, 590)] == Permitted { speed: 0, cause: 1 }
  expect permitted[591] == Permitted { speed: 80, cause: none }
}

test "the fastest train and the steepest slopes that the rates cover get their speeds" {
  fastest = Train { length: 100, top_speed: 120, reaction: 0 }
  expect speeds(even_line(0, [], fastest)).all(permitted => permitted.speed == 120)
  expect speeds(even_line(-112.1, [limit(1000, 1000, 20)]))[0].speed == 20.4  // 20.432
  expect speeds(even_line(0, [], behind: -112.1)).size == 1001
}

// The same line, renumbered so that its survey begins a train's length earlier, on this slope.
fn surveyed_earlier(line: Study, rise: Permille) -> Study {
  shift = line.train.length
  var ends: List<(Position, Permille)> = [(shift, rise)]
  for slope in line.slopes { ends.push((slope.to + shift, slope.rise)) }
  restrictions = line.restrictions.map(given => {
    Restriction { ..given, from: given.from + shift, to: given.to + shift }
  })

  line_of(line.train, ends, restrictions)
}

test "the slope behind gives an earlier survey's speeds and causes, and raises none" (seed: u64) {
  rise = Permille.units(Int(seed % 2001) - 1000)
  for drawn in [random_line(seed), gentle_line(seed)] {
    line = Study { ..drawn, rise_behind: rise }
    bands = rates_for(line, seed)
    given = permitted_speeds(line, bands)
    expect given == permitted_speeds(surveyed_earlier(line, rise), bands)[line.train.length..]
    for front, without in permitted_speeds(Study { ..line, rise_behind: none }, bands) {
      expect given[front].speed <= without.speed
      if front >= line.train.length { expect given[front] == without }
    }
  }
}

// The speed in km/h from which a train stops in this distance, with no rounding.
fn exact_speed(bands: Bands, pull: F64, distance: F64) -> F64 {
  var square = 0.0, left = distance
  for band in bands {
    deceleration = F64(band.rate) / 1000.0 - pull
    in_band = min(left, (per_second(band.top).powi(2) - square) / (2.0 * deceleration))
    square += 2.0 * deceleration * in_band
    left -= in_band
  }

  square.sqrt() * 3.6
}

// Rounding the speed costs up to 0.1 km/h. The older module rounds gravity too.
test "on one slope with no delay, both follow the exact curve, and the new is never above it" {
  var line = even_line(each(-30, 0, 30), [limit(1000, 1000, 0)])
  line.train.top_speed = 120
  bands = legacy.braking_rates()
  older = legacy.permitted_speeds(line)
  for front, newer in speeds(line) {
    exact = exact_speed(bands, gravity_at(line, 0.0), F64(1000 - front))
    expect exact - 0.101 < F64(newer.speed.units) / 10.0 <= exact + 1e-9
    expect exact - 0.2 < F64(older[front].speed.units) / 10.0 < exact + 0.2
  }
}
