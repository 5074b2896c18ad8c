// The older C module, which is in legacy/. legacy.c answers the port by calling it.
import ./cause { Cause, Permitted, causes_of }
import ./study { Kmh, Position, Slopes, Speed, Study }

// A deceleration on level track, in mm/s².
pub type Rate = Int where 1 <= it <= 10_000

// The braking rate for speeds up to `top`, and above the band before.
pub data Band { top: Speed, rate: Rate }

// The new calculation relies on the brakes being no stronger at a higher speed.
pub type Bands = List<Band>
  where it.size > 0
    and every i in 1..it.size { it[i - 1].top < it[i].top and it[i - 1].rate >= it[i].rate }

// A band as it's written in the C module, which nothing has checked yet.
pub data Row { top: Kmh, rate: Int }

// A cause as the older module takes it. Its train is a point, so a station is like any other stop.
pub data Limit { from: Position, to: Position, speed: Speed }

pub port Legacy {
  rate_table() readonly -> List<Row>

  // Each cause in the result is an index in `limits`.
  profile(top_speed: Speed, sections: Slopes, limits: [Limit]) readonly -> List<Permitted>
}

// Returns an item for each whole metre, including both ends of the line.
pub fn permitted_speeds(study: Study) -> List<Permitted> {
  // The older module gets this study, with each cause at its own id.
  spec causes = causes_of(study)
  claim before Legacy.profile(top_speed, sections, limits) {
    top_speed == study.train.top_speed
      and sections == study.sections
      and limits.size == causes.size
      and every id, limit in limits {
        limit.from == causes[id].from()
          and limit.to == causes[id].to()
          and limit.speed == causes[id].speed()
      }
  }

  claim Legacy.profile returned result

  Legacy.profile(study.train.top_speed, study.sections, causes_of(study).map(limit_of))
}

fn limit_of(cause: Cause) -> Limit {
  Limit { from: cause.from(), to: cause.to(), speed: cause.speed() }
}

pub data InvalidRates { message: Text }

pub fn braking_rates() -> Bands {
  claim before bands_of(rows) { Legacy.rate_table returned rows }
  claim if succeeds { bands_of returned result }

  bands_of(Legacy.rate_table())
}

fn bands_of(rows: [Row]) -> Bands {
  claim if succeeds {
    result.size == rows.size
      and every i, band in result { band.top == rows[i].top and band.rate == rows[i].rate }
  }

  if rows.is_empty() { fail InvalidRates { message: "there are no bands" } }
  var bands = List<Band>()
  for index, row in rows {
    top = Speed.of(row.top) else fail bad_band(index, "top speed must be 0 to 1000 km/h")
    rate = Rate.of(row.rate) else fail bad_band(index, "rate must be 1 to 10000 mm/s²")
    if bands.last() is some(slower) {
      if top <= slower.top {
        fail bad_band(index, "top speed must be above the one before")
      }

      if rate > slower.rate { fail bad_band(index, "rate can't be above the one before") }
    }

    bands.push(Band { top, rate })
  }

  bands
}

fn bad_band(index: Size, problem: Str) -> InvalidRates {
  InvalidRates { message: "band {index + 1}'s {problem}" }
}
