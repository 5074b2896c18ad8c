// The braking curve: how fast a train may be going at each metre if its brakes are already on.
import ./legacy { Band, Bands }
import ./study { Kmh, Permitted, Speed }
import ./track { Pull, rounded_up }

// A speed squared, in (mm/h)². Each limit and each millimetre of braking is a whole number of
// these, so no rounding builds up along a curve.
pub type Square = Int where 0 <= it <= 1_000_000_000_000_000_000

// A distance within one metre, in millimetres.
pub type Part = Int where 0 <= it <= metre
pub const metre = 1000

// The most that a braking train may be doing at one position, and the restriction that governs it.
pub data Ceiling { square: Square, cause: Size? }

pub fn square_of(speed: Speed) -> Square { speed.units * speed.units * 10_000_000_000 }

pub fn ceiling_of(limit: Permitted) -> Ceiling {
  Ceiling { square: square_of(limit.speed), cause: limit.cause }
}

// Rounds down.
pub fn speed_of(square: Square) -> Speed {
  claim every speed: Speed { (speed <= result) == (square_of(speed) <= square) }

  Kmh.units((square / 10_000_000_000).isqrt())
}

// What a millimetre of braking takes off a Square, by v² = u² − 2as. It's negative if the slope is
// stronger than the brakes. The pull isn't rounded first, since the two may all but cancel.
fn loss(band: Band, pull: Pull) -> Int {
  // It's rounded down. A Pull's units are nm/s², and an hour is 3,600 s.
  claim result * 1_000_000
    <= 2 * (band.rate * 1_000_000 - pull.units) * 3600 * 3600
    < (result + 1) * 1_000_000

  band.rate * 25_920_000 - (pull.units * 2592).ceil_div(100)
}

// Whether a train that begins `distance` at `entry` can end it at `exit` or less. It can count on a
// band's rate only if it's never above that band on the way.
pub spec fn slows(bands: Bands, pull: Pull, distance: Part, entry: Int, exit: Int) -> Bool {
  any band in bands {
    entry <= square_of(band.top)
      and entry - loss(band, pull) * distance <= min(exit, square_of(band.top))
  }
}

// Whether the brakes can keep a standing train still.
pub fn holds(bands: Bands, pull: Pull) -> Bool { rounded_up(pull) <= bands[0].rate }

pub fn highest_entry(bands: Bands, pull: Pull, distance: Part, exit: Square) -> Square {
  require holds(bands, pull)
  claim every entry: Int {
    slows(bands, pull, distance, entry, exit) == (entry <= result)
  }

  var highest = 0
  for band in bands {
    top = square_of(band.top)
    highest = max(highest, min(top, min(exit, top) + loss(band, pull) * distance))
  }

  highest
}

// Whether a train that's braking at `front` can keep to every limit from there to the end.
pub spec fn can_brake(
  limits: [Permitted],
  pulls: [Pull],
  bands: Bands,
  front: Int,
  square: Int,
) -> Bool {
  decreases limits.size - front

  limit = limits.get(front) else return false
  pull = pulls.get(front) else return false
  if square > square_of(limit.speed) { return false }
  front == limits.size - 1 or any exit: Square {
    slows(bands, pull, metre, square, exit) and can_brake(limits, pulls, bands, front + 1, exit)
  }
}

// Works backward from the end of the line. A limit that ties with one ahead is the cause.
pub fn curve(limits: [Permitted], pulls: [Pull], bands: Bands) -> List<Ceiling> {
  require limits.size == pulls.size, limits.size > 0
  require every pull in pulls { holds(bands, pull) }
  claim result.size == limits.size
  claim every front, highest in result {
    every square: Square {
      can_brake(limits, pulls, bands, front, square) == (square <= highest.square)
    }
  }

  claim every front, highest in result { highest.square <= square_of(limits[front].speed) }

  var ceilings = limits.map(ceiling_of)
  for front in reverse 0..limits.size - 1 {
    invariant every at in 0..front { ceilings[at].square == square_of(limits[at].speed) }
    invariant every at in front..limits.size {
      every square: Square {
        can_brake(limits, pulls, bands, at, square) == (square <= ceilings[at].square)
      }
    }

    next = ceilings[front + 1]
    entry = highest_entry(bands, pulls[front], metre, next.square)
    if entry < ceilings[front].square {
      ceilings[front] = Ceiling { square: entry, cause: next.cause }
    }
  }

  ceilings
}

pub spec fn is_no_higher(low: [Permitted], high: [Permitted]) -> Bool {
  low.size == high.size and every front in 0..low.size { low[front].speed <= high[front].speed }
}

proof fn higher_limits_are_kept_too(
  low: [Permitted],
  high: [Permitted],
  pulls: [Pull],
  bands: Bands,
  front: Size,
) {
  require is_no_higher(low, high)
  decreases low.size - front
  claim every square: Square {
    if can_brake(low, pulls, bands, front, square) { can_brake(high, pulls, bands, front, square) }
  }

  if front < low.size - 1 {
    higher_limits_are_kept_too(low, high, pulls, bands, front + 1)
  }
}

pub proof fn lower_limits_give_a_lower_curve(
  low: [Permitted],
  high: [Permitted],
  pulls: [Pull],
  bands: Bands,
) {
  require is_no_higher(low, high), low.size == pulls.size, low.size > 0
  require every pull in pulls { holds(bands, pull) }
  claim every front in 0..low.size {
    curve(low, pulls, bands)[front].square <= curve(high, pulls, bands)[front].square
  } by {
    higher_limits_are_kept_too(low, high, pulls, bands, front)
  }
}
