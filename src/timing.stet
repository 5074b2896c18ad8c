// How long a train takes from one station to the next. Rounding always has it go slower.
part rules/timing, proofs/timing

import ./cause { CauseId, Permitted, id_of_station }
import ./legacy { Bands }
import ./profile
import ./study { Acceleration, Speed, Study, line_end }

// In seconds.
pub type Time = Decimal(1)

// A speed squared, in (0.01 km/h)². Each permitted speed and each metre of acceleration is a whole
// number of these, so no rounding builds up in the speeds.
type CoarseSquare = Int where 0 <= it <= 10_000_000_000

// A speed in billionths of 0.01 km/h. Rounding to these and to nanoseconds adds under 2 ns to any
// metre, and so under 0.002 s to the longest run.
type FineSpeed = Int where 0 <= it <= fastest
const billion = 1_000_000_000
const fastest = 100_000 * billion  // That's 1,000 km/h.

// How many metres short of a station a train may stop, and still have arrived.
const max_shortfall = 10

// In this many metres before a station, a train is timed as no slower than a crawl at 1 km/h. They
// include any by which it stops short, so stopping sooner never saves time.
const approach_metres = 20
const crawl_nanos = 3_600_000_000  // For one metre.

// `nanos_of_metre` shares the next three functions with the code. So each one's claims give it
// exactly, and use none of the code's constants.
fn a_metre_on(square: CoarseSquare, acceleration: Acceleration, permitted: Speed) -> CoarseSquare {
  // By v² = u² + 2a. An Acceleration's units are hundredths, and 1 m/s is 360 hundredths of a km/h.
  spec reached = square * 100 + 2 * acceleration.units * 360 * 360
  claim result * 100 == min(reached, (permitted.units * 10) * (permitted.units * 10) * 100)

  min(square + acceleration.units * 2592, permitted.units * permitted.units * 100)
}

// Floating point only gives a first guess, and any guess would give the same answer.
fn speed_rounded_down(square: CoarseSquare) -> FineSpeed {
  claim result * result <= square * 1_000_000_000 * 1_000_000_000 < (result + 1) * (result + 1)

  exact = i128(square) * billion * billion
  var root: FineSpeed = (F64(square).sqrt() * F64(billion)).to_int_clamped(0, fastest)
  while i128(root) * root > exact { root -= 1 }
  while i128(root + 1) * (root + 1) <= exact {
    decreases fastest - root

    root += 1
  }

  root
}

// The nanoseconds that a metre takes, by t = 2/(u + v). It rounds up.
fn metre_time(entry: FineSpeed, exit: FineSpeed) -> Int {
  require entry + exit > 0
  claim (result - 1) * (entry + exit)
    < 2 * 360 * 1_000_000_000 * 1_000_000_000
    <= result * (entry + exit)

  Int((i128(2 * 360 * billion) * billion - 1) / (entry + exit)) + 1
}

// Whether `stop` is the first metre after the start where the permitted speed is 0.
spec fn is_first_stop(speeds: [Permitted], stop: Int) -> Bool {
  0 < stop < speeds.size
    and speeds[stop].speed == 0
    and every at in 1..stop { speeds[at].speed > 0 }
}

// The speed of a train that has run `at` metres from rest.
spec fn square_at(speeds: [Permitted], acceleration: Acceleration, at: Int) -> CoarseSquare {
  decreases at

  if not (0 < at < speeds.size) { return 0 }
  a_metre_on(square_at(speeds, acceleration, at - 1), acceleration, speeds[at].speed)
}

// The time of the metre that ends `at` metres into a run.
spec fn nanos_of_metre(speeds: [Permitted], acceleration: Acceleration, at: Int) -> Int {
  entry = speed_rounded_down(square_at(speeds, acceleration, at - 1))
  exit = speed_rounded_down(square_at(speeds, acceleration, at))
  taken = if entry + exit > 0 { metre_time(entry, exit) } else { 0 }
  if at > speeds.size - 1 - 20 { min(taken, 3_600_000_000) } else { taken }
}

spec fn nanos_until(speeds: [Permitted], acceleration: Acceleration, at: Int) -> Int {
  decreases at

  if at <= 0 { return 0 }
  nanos_until(speeds, acceleration, at - 1) + nanos_of_metre(speeds, acceleration, at)
}

// The time of a whole run, for a train that has arrived at `stop`.
spec fn nanos_of_run(speeds: [Permitted], acceleration: Acceleration, stop: Int) -> Int {
  nanos_until(speeds, acceleration, stop) + (speeds.size - 1 - stop) * 3_600_000_000
}

// `speeds` runs from one station to the next, including both, and `destination` is the second.
// Returns none if the train is blocked.
pub fn run_time(speeds: [Permitted], destination: CauseId, acceleration: Acceleration) -> Time? {
  claim any stop in 1..speeds.size { is_first_stop(speeds, stop) }
  claim every stop in 1..speeds.size {
    if is_first_stop(speeds, stop) {
      has_arrived = stop > 1 and stop >= speeds.size - 1 - 10 and speeds[stop].cause == destination
      (result is not none) == has_arrived
        and if result is some(time) {
          (time.units - 1) * 100_000_000
            < nanos_of_run(speeds, acceleration, stop)
            <= time.units * 100_000_000
        }
    }
  }

  ahead = speeds[1..].find_where(here => here.speed == 0) else panic("a station's speed is 0")
  stop = ahead + 1
  has_moved = stop > 1
  shortfall = speeds.size - 1 - stop
  if not (has_moved and shortfall <= max_shortfall and speeds[stop].cause == destination) {
    return none
  }

  var square: CoarseSquare = 0, entry: FineSpeed = 0, nanos = 0
  for at in 1..stop + 1 {
    invariant square == square_at(speeds, acceleration, at - 1)
      and entry == speed_rounded_down(square)
    invariant nanos == nanos_until(speeds, acceleration, at - 1)

    square = a_metre_on(square, acceleration, speeds[at].speed)
    exit = speed_rounded_down(square)
    taken = metre_time(entry, exit)
    nanos += if at >= speeds.size - approach_metres { min(taken, crawl_nanos) } else { taken }
    entry = exit
  }

  Time.units((nanos + shortfall * crawl_nanos).ceil_div(billion / 10))
}
