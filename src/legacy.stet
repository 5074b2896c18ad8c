// The older C module, which is in legacy/. legacy.c answers the port by calling it.
import ./study { Kmh, Speed, Study }

// A deceleration on level track, in mm/s².
pub type Rate = Int where 1 <= it <= 10_000

// The braking rate for speeds up to `top`, and above the band before.
pub data Band { top: Speed, rate: Rate }

// The new calculation relies on the brakes being no stronger at a higher speed.
pub type Bands = List<Band>
  where it.size > 0
    and every i in 1..it.size { it[i - 1].top < it[i].top and it[i - 1].rate >= it[i].rate }

// A band as it's written in the C module, which nothing has checked yet.
pub data Row { top: Kmh, rate: Int }

pub port Legacy {
  rate_table() readonly -> List<Row>

  // Returns an item for each whole metre, including both ends of the line.
  profile(study: Study) readonly -> List<study.Permitted>
}

pub fn braking_rates() -> Bands {
  Legacy.rate_table().map(row => Band { top: row.top, rate: row.rate })
}
