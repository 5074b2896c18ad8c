// How long a train takes from one station to the next. Rounding always has it go slower.
import ./study { Acceleration, Permitted, Speed }

// In seconds.
pub type Time = Decimal(1)

// A speed squared, in (0.01 km/h)². Each permitted speed and each metre of acceleration is a whole
// number of these, so no rounding builds up in the speeds.
type Square = Int where 0 <= it <= 10_000_000_000

// A speed in billionths of 0.01 km/h. Rounding to these and to nanoseconds adds under 2 ns to any
// metre, and so under 0.002 s to the longest run.
type FineSpeed = Int where 0 <= it <= 100_000_000_000_000
const billion = 1_000_000_000

// How many metres short of a station a train may stop, and still have arrived.
const max_shortfall = 10

// By v² = u² + 2a, where 1 m/s is 360 hundredths of a km/h.
fn a_metre_on(square: Square, acceleration: Acceleration, permitted: Speed) -> Square {
  min(square + acceleration.units * 2592, permitted.units * permitted.units * 100)
}

// Rounds down. Floating point only gives the first guess.
fn speed_at(square: Square) -> FineSpeed {
  exact = i128(square) * billion * billion
  var root = (F64(square).sqrt() * F64(billion)).to_int() else panic("a root is finite")
  while i128(root) * root > exact { root -= 1 }
  while i128(root + 1) * (root + 1) <= exact { root += 1 }
  root
}

// The nanoseconds that a metre takes, by t = 2/(u + v). It rounds up.
fn metre_time(entry: FineSpeed, exit: FineSpeed) -> Int {
  require entry + exit > 0

  Int((i128(2 * 360 * billion) * billion - 1) / (entry + exit)) + 1
}

// `profile` runs from one station to the next, including both, and `station` is the second one's
// index. Returns none if the train is blocked.
pub fn run_time(profile: [Permitted], station: Size, acceleration: Acceleration) -> Time? {
  ahead = profile[1..].find_where(here => here.speed == 0) else panic("a station's speed is 0")
  stop = ahead + 1
  has_moved = stop > 1
  is_near = profile.size - 1 - stop <= max_shortfall
  if not (has_moved and is_near and profile[stop].cause == station) { return none }

  var square: Square = 0, entry: FineSpeed = 0, nanos = 0
  for at in 1..stop + 1 {
    square = a_metre_on(square, acceleration, profile[at].speed)
    exit = speed_at(square)
    nanos += metre_time(entry, exit)
    entry = exit
  }

  Time.units(nanos.ceil_div(billion / 10))
}
