import ./legacy { Legacy }
import ./samples { even_line, limit, random_line }
import ./study { Kmh, Train }

fn speeds(line: Study) -> List<Permitted> { permitted_speeds(line, Legacy.braking_rates()) }

// A model of a real train, which runs forward in time in floating point, in metres and seconds.
// It calls nothing of the calculation's.
fn per_second(speed: Kmh) -> F64 { F64(speed.units) / 36.0 }

fn gravity_at(line: Study, front: F64) -> F64 {
  var worst = -F64.infinity()
  for slope in line.slopes {
    if F64(slope.from) <= front < F64(slope.to + line.train.length) {
      worst = max(worst, -9.80665 * F64(slope.rise.units) / 10_000.0)
    }
  }

  worst
}

fn is_speeding(line: Study, front: F64, speed: F64) -> Bool {
  speed > per_second(line.train.top_speed) or line.restrictions.any(given => {
    F64(given.from) <= front <= F64(given.to + line.train.length)
      and speed > per_second(given.speed)
  })
}

// Whether a train that's told to brake at `start` keeps to every limit until it stops.
fn stops_safely(line: Study, bands: Bands, start: Int, start_speed: Kmh) -> Bool {
  var front = F64(start), speed = per_second(start_speed), millisecond = 0
  while speed > 0.0 and front <= F64(line_end(line.slopes)) {
    if is_speeding(line, front, speed) { return false }

    pull = gravity_at(line, front)
    band = bands.first_where(band => speed <= per_second(band.top))
      else panic("it's under its top speed")
    is_braking = millisecond >= line.train.reaction.units * 10
    acceleration = if is_braking { pull - F64(band.rate) / 1000.0 } else { max(pull, 0.0) }
    front += speed / 1000.0 + acceleration / 2_000_000.0
    speed += acceleration / 1000.0
    millisecond += 1
  }

  true
}

test "a simulated train at the permitted speed keeps to every restriction" (seed: u64) {
  line = random_line(seed)
  bands = Legacy.braking_rates()
  permitted = speeds(line)
  for start in Int(seed % 67)..permitted.size by 67 {
    expect stops_safely(line, bands, start, permitted[start].speed)
  }
}

test "on an even slope, a simulated train that's 0.6 km/h faster doesn't" {
  var line = even_line(each(-40, 0, 25), [limit(900, 950, 30)])
  line.train.reaction = each(0, 1.5)
  bands = Legacy.braking_rates()
  permitted = speeds(line)
  for start in 0..=1000 by 13 {
    expect stops_safely(line, bands, start, permitted[start].speed)
    expect not stops_safely(line, bands, start, permitted[start].speed + 0.6)
  }
}

test "the cause that's named would give the same speed by itself" (seed: u64) {
  line = random_line(seed)
  unrestricted = speeds(Study { ..line, restrictions: [] })
  alone = line.restrictions.map(only => speeds(Study { ..line, restrictions: [only] }))
  for front, permitted in speeds(line) {
    expected = if permitted.cause is some(index) {
      alone[index][front]
    } else {
      unrestricted[front]
    }

    expect permitted.speed == expected.speed
  }
}

test "a restriction downhill counts only until the rear has cleared it" {
  var line = even_line(-30, [limit(0, 100, 40)])
  line.train = Train { length: 90, top_speed: 80, reaction: 1.5 }
  expect speeds(line)[185] == Permitted { speed: 39.5, cause: 0 }
}

test "a train that's faster than the braking rates go is refused" {
  var line = even_line(0, [])
  line.train.top_speed = 120
  expect speeds(line).all(permitted => permitted.speed == 120)
  line.train.top_speed = 120.1
  expect speeds(line) fails InvalidStudy {
    message: "there's no braking rate for speeds above 120.0 km/h",
  }
}

test "a slope on which no speed is safe is refused" {
  expect speeds(even_line(-112.1, [limit(1000, 1000, 20)]))[0].speed == 20
  expect speeds(even_line(-112.2, [])) fails InvalidStudy {
    message: "the brakes can't hold a standing train on the slope at 0 m",
  }
}

// The speed in km/h from which a train stops in this distance, with no rounding.
fn exact_speed(bands: Bands, pull: F64, distance: F64) -> F64 {
  var square = 0.0, left = distance
  for band in bands {
    deceleration = F64(band.rate) / 1000.0 - pull
    in_band = min(left, (per_second(band.top).powi(2) - square) / (2.0 * deceleration))
    square += 2.0 * deceleration * in_band
    left -= in_band
  }

  square.sqrt() * 3.6
}

// Rounding the speed costs up to 0.1 km/h, and rounding gravity as much again over a kilometre.
test "on one slope with no delay, both follow the exact curve, and the new is never above it" {
  var line = even_line(each(-30, 0, 30), [limit(1000, 1000, 0)])
  line.train.top_speed = 120
  bands = Legacy.braking_rates()
  older = Legacy.profile(line)
  for front, newer in speeds(line) {
    exact = exact_speed(bands, gravity_at(line, 0.0), F64(1000 - front))
    expect exact - 0.2 < F64(newer.speed.units) / 10.0 <= exact + 1e-9
    expect exact - 0.2 < F64(older[front].speed.units) / 10.0 < exact + 0.2
  }
}
