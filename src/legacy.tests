// These tests call the real C code. Fixed speeds were worked out by hand, from v² = u² + 2as.
import ./samples { each_line, even_line, limit }
import ./study { Kmh, Slope }

test "the braking rates weaken with speed" {
  bands = braking_rates()
  expect bands.first() == Band { top: 30, rate: 1100 }
  expect bands.last() == Band { top: 120, rate: 700 }
}

test "the older module rounds to the nearest speed" {
  profile = permitted_speeds(even_line(0, [limit(1000, 1000, 0)]))
  expect profile.size == 1001
  expect profile[1000] == Permitted { speed: 0, cause: 0 }
  expect profile[990] == Permitted { speed: 16.9, cause: 0 }  // 16.885
  expect profile[999] == Permitted { speed: 5.3, cause: 0 }   // 5.340
  expect profile[0] == Permitted { speed: 80, cause: none }
}

test "the older module's rounding can raise a speed when a restriction is tightened" {
  expect permitted_speeds(even_line(0, [limit(500, 600, 7)]))[466].speed == 31.7
  expect permitted_speeds(even_line(0, [limit(500, 600, 6.9)]))[466].speed == 31.8
}

test "the older module lifts a restriction as soon as the front has passed" {
  profile = permitted_speeds(even_line(0, [limit(100, 200, 60), limit(500, 600, 40)]))
  expect profile[600] == Permitted { speed: 40, cause: 1 }
  expect profile[601] == Permitted { speed: 80, cause: none }
}

test "the older module uses each section's slope, and not the survey's" {
  var line = even_line(50, [limit(500, 500, 0), limit(1000, 1000, 0)])
  line.sections = [Slope { from: 0, to: 500, rise: -40 }, Slope { from: 500, to: 1000, rise: 20 }]
  profile = permitted_speeds(line)
  expect profile[490].speed == 13.5  // 13.543
  expect profile[990].speed == 18.3  // 18.330
}

test "an old curve that crosses into another section changes slope at its first metre" {
  var line = even_line(0, [limit(505, 505, 0)])
  line.sections = [Slope { from: 0, to: 500, rise: -40 }, Slope { from: 500, to: 1000, rise: 20 }]
  profile = permitted_speeds(line)
  expect profile[500] == Permitted { speed: 13, cause: 0 }    // 12.961
  expect profile[490] == Permitted { speed: 18.7, cause: 0 }  // 18.746
}

fn limit_at(line: Study, at: Int) -> Permitted {
  var limits: List<Permitted> = [Permitted { speed: line.train.top_speed, cause: none }]
  for index, given in line.restrictions {
    if given.from <= at <= given.to { limits.push(Permitted { speed: given.speed, cause: index }) }
  }

  limits.sorted_by(limit => limit.speed)[0]
}

// The baseline that every study is measured against, so it has to stay exactly this. In each metre,
// gravity, the fall in the squared speed and the speed are each rounded to the nearest.
fn plain_profile(line: Study, bands: Bands) -> List<Permitted> {
  end = study.line_end(line.sections)
  var profile = List.filled_by(end + 1, at => limit_at(line, at))
  var square = F64(profile[end].speed.units).powi(2)
  for at in reverse 0..end {
    ahead = profile[at + 1]
    section = line.sections.first_where(each => at < each.to) else panic("sections cover the line")
    band = bands.first_where(each => ahead.speed <= each.top) else panic("every speed has a rate")
    deceleration = F64(band.rate) + (F64(section.rise.units) * 9810.0 / 10_000.0).round()
    braked = max(square + (2.0 * deceleration * 36.0 * 36.0 / 1000.0).round(), 0.0)
    allowed = F64(profile[at].speed.units).powi(2)
    square = min(braked, allowed)
    if braked < allowed {
      tenths = braked.sqrt().round().to_int() else panic("a speed is finite")
      profile[at] = Permitted { speed: Kmh.units(tenths), cause: ahead.cause }
    }
  }

  profile
}

test "old speeds and causes are a plain version's, with the module's own rates" (seed: u64) {
  line = each_line(seed)
  expect permitted_speeds(line) == plain_profile(line, braking_rates())
}

test "the older module stops at a station, and ignores it once it's passed" (seed: u64) {
  line = samples.with_stations(each_line(seed), seed)
  samples.expect_stations_as_stops(line, given => permitted_speeds(given))
}

test "the older module names a restriction that ties exactly with the curve to a later one" {
  // As the module rounds, a train on this slope stops from 12 km/h in exactly 6 m.
  line = even_line(-17.7, [limit(506, 506, 0), limit(500, 500, 12)])
  expect permitted_speeds(line)[500] == Permitted { speed: 12, cause: 1 }
}
