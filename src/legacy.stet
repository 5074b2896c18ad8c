// The older C module, which is in legacy/. legacy.c answers the port by calling it.
import ./cause { Permitted }
import ./study { Kmh, Speed, Study }

// A deceleration on level track, in mm/s².
pub type Rate = Int where 1 <= it <= 10_000

// The braking rate for speeds up to `top`, and above the band before.
pub data Band { top: Speed, rate: Rate }

// The new calculation relies on the brakes being no stronger at a higher speed.
pub type Bands = List<Band>
  where it.size > 0
    and every i in 1..it.size { it[i - 1].top < it[i].top and it[i - 1].rate >= it[i].rate }

// A band as it's written in the C module, which nothing has checked yet.
pub data Row { top: Kmh, rate: Int }

pub port Legacy {
  rate_table() readonly -> List<Row>

  // Returns an item for each whole metre, including both ends of the line.
  profile(study: Study) readonly -> List<Permitted>
}

pub data InvalidRates { message: Text }

pub fn braking_rates() -> Bands {
  claim before bands_of(rows) { Legacy.rate_table returned rows }
  claim if succeeds { bands_of returned result }

  bands_of(Legacy.rate_table())
}

fn bands_of(rows: [Row]) -> Bands {
  claim if succeeds {
    result.size == rows.size
      and every i, band in result { band.top == rows[i].top and band.rate == rows[i].rate }
  }

  if rows.is_empty() { fail InvalidRates { message: "there are no bands" } }
  var bands = List<Band>()
  for index, row in rows {
    top = Speed.of(row.top) else fail bad_band(index, "top speed must be 0 to 1000 km/h")
    rate = Rate.of(row.rate) else fail bad_band(index, "rate must be 1 to 10000 mm/s²")
    if bands.last() is some(slower) {
      if top <= slower.top {
        fail bad_band(index, "top speed must be above the one before")
      }

      if rate > slower.rate { fail bad_band(index, "rate can't be above the one before") }
    }

    bands.push(Band { top, rate })
  }

  bands
}

fn bad_band(index: Size, problem: Str) -> InvalidRates {
  InvalidRates { message: "band {index + 1}'s {problem}" }
}
