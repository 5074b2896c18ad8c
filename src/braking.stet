// The braking curve: how fast a train may be going at each metre if its brakes are already on.
part proofs/braking

import ./cause { CauseId, Permitted }
import ./legacy { Band, Bands }
import ./study { Kmh, Speed }
import ./track { Pull, rounded_up }

// A speed squared, in (mm/h)². Each limit and each millimetre of braking is a whole number of
// these, so no rounding builds up along a curve.
pub type Square = Int where 0 <= it <= 1_000_000_000_000_000_000

// A distance within one metre, in millimetres.
pub type Part = Int where 0 <= it <= mm_per_metre
pub const mm_per_metre = 1000

// The most that a braking train may be doing at one position, and what sets that.
pub data Ceiling { square: Square, cause: CauseId? }

pub fn square_of(speed: Speed) -> Square {
  // A Speed's units are tenths of a km/h, and a kilometre is 1,000,000 mm.
  claim result * 10 * 10 == (speed.units * 1_000_000) * (speed.units * 1_000_000)

  speed.units * speed.units * 10_000_000_000
}

pub fn ceiling_of(limit: Permitted) -> Ceiling {
  Ceiling { square: square_of(limit.speed), cause: limit.cause }
}

// Rounds down.
pub fn speed_of(square: Square) -> Speed {
  claim every speed: Speed { (speed <= result) == (square_of(speed) <= square) }

  Kmh.units((square / 10_000_000_000).isqrt())
}

// What a millimetre of braking takes off a Square, by v² = u² − 2as. It's negative if the slope is
// stronger than the brakes. The pull isn't rounded first, since the two may all but cancel.
fn loss(band: Band, pull: Pull) -> Int {
  // It's rounded down. A Pull's units are nm/s², and an hour is 3,600 s.
  claim result * 1_000_000
    <= 2 * (band.rate * 1_000_000 - pull.units) * 3600 * 3600
    < (result + 1) * 1_000_000

  band.rate * 25_920_000 - (pull.units * 2592).ceil_div(100)
}

// Whether a train that begins a millimetre at `entry` can end it at `exit` or less. It can count on
// a band's rate only if it's never above that band on the way.
spec fn slows_in_a_millimetre(bands: Bands, pull: Pull, entry: Int, exit: Int) -> Bool {
  any band in bands {
    entry <= square_of(band.top) and entry - loss(band, pull) <= min(exit, square_of(band.top))
  }
}

// The same, for a train that brakes over `distance`, and may pass from band to band.
pub spec fn slows(bands: Bands, pull: Pull, distance: Part, entry: Int, exit: Int) -> Bool {
  if distance == 0 { return entry <= exit }
  any square: Square {
    slows(bands, pull, distance - 1, entry, square)
      and slows_in_a_millimetre(bands, pull, square, exit)
  }
}

// Whether the brakes can keep a standing train still.
pub fn holds(bands: Bands, pull: Pull) -> Bool { rounded_up(pull) <= bands[0].rate }

fn a_millimetre_before(bands: Bands, pull: Pull, exit: Square) -> Square {
  require holds(bands, pull)
  claim every entry: Int {
    slows_in_a_millimetre(bands, pull, entry, exit) == (entry <= result)
  }

  var highest = 0
  for band in bands {
    top = square_of(band.top)
    highest = max(highest, min(top, min(exit, top) + loss(band, pull)))
  }

  highest
}

// Working back from `exit`, returns how many millimetres of `distance` each add `step`, as the
// first does. They do until the train reaches an end of its band.
fn steady_run(bands: Bands, distance: Part, exit: Square, step: Int) -> Part {
  require distance > 0, step != 0

  at = bands.find_where(band => exit <= square_of(band.top)) else return 1
  bottom = if at == 0 { 0 } else { square_of(bands[at - 1].top) }
  edge = if step > 0 { square_of(bands[at].top) } else { bottom }
  ((edge - exit) / step).clamp(1, distance)
}

pub fn highest_entry(bands: Bands, pull: Pull, distance: Part, exit: Square) -> Square {
  require holds(bands, pull)
  claim every entry: Int {
    slows(bands, pull, distance, entry, exit) == (entry <= result)
  }

  var square: Square = exit, left: Part = distance
  while left > 0 {
    invariant every entry: Int {
      slows(bands, pull, distance, entry, exit) == slows(bands, pull, left, entry, square)
    }

    step = a_millimetre_before(bands, pull, square) - square
    run = if step == 0 { left } else { steady_run(bands, left, square, step) }
    proof a_run_is_steady(bands, pull, left, square, step, run)
    proof a_steady_run_is_one_step(bands, pull, left, square, step, run)
    square += step * run
    left -= run
  }

  square
}

// Whether a train that's braking at `front` can keep to every limit from there to the end.
pub spec fn can_brake(
  limits: [Permitted],
  pulls: [Pull],
  bands: Bands,
  front: Int,
  square: Int,
) -> Bool {
  decreases limits.size - front

  limit = limits.get(front) else return false
  pull = pulls.get(front) else return false
  if square > square_of(limit.speed) { return false }
  front == limits.size - 1 or any exit: Square {
    slows(bands, pull, mm_per_metre, square, exit)
      and can_brake(limits, pulls, bands, front + 1, exit)
  }
}

// Works backward from the end of the line. A limit that ties with one ahead is the cause.
pub fn curve(limits: [Permitted], pulls: [Pull], bands: Bands) -> List<Ceiling> {
  require limits.size == pulls.size, limits.size > 0
  require every pull in pulls { holds(bands, pull) }
  claim result.size == limits.size
  claim every front, highest in result {
    every square: Square {
      can_brake(limits, pulls, bands, front, square) == (square <= highest.square)
    }
  }

  claim every front, highest in result { highest.square <= square_of(limits[front].speed) }

  claim every front, highest in result {
    if highest.square == square_of(limits[front].speed) {
      highest.cause == limits[front].cause
    } else {
      front + 1 < result.size and highest.cause == result[front + 1].cause
    }
  }

  var ceilings = limits.map(ceiling_of)
  for front in reverse 0..limits.size - 1 {
    invariant every at in 0..front { ceilings[at].square == square_of(limits[at].speed) }
    invariant every at in front..limits.size {
      every square: Square {
        can_brake(limits, pulls, bands, at, square) == (square <= ceilings[at].square)
      }
    }

    next = ceilings[front + 1]
    entry = highest_entry(bands, pulls[front], mm_per_metre, next.square)
    if entry < ceilings[front].square {
      ceilings[front] = Ceiling { square: entry, cause: next.cause }
    }
  }

  ceilings
}
