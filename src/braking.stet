// The braking curve: how fast a train may be going at each metre if its brakes are already on.
part proofs/braking

import ./legacy { Band, Bands }
import ./study { Kmh, Permitted, Speed }
import ./track { Pull, rounded_up }

// A speed squared, in (mm/h)². Each limit and each millimetre of braking is a whole number of
// these, so no rounding builds up along a curve.
pub type Square = Int where 0 <= it <= 1_000_000_000_000_000_000

// A distance within one metre, in millimetres.
pub type Part = Int where 0 <= it <= metre
pub const metre = 1000

// The most that a braking train may be doing at one position, and the restriction that governs it.
pub data Ceiling { square: Square, cause: Size? }

pub fn square_of(speed: Speed) -> Square {
  // A Speed's units are tenths of a km/h, and a kilometre is 1,000,000 mm.
  claim result * 10 * 10 == (speed.units * 1_000_000) * (speed.units * 1_000_000)

  speed.units * speed.units * 10_000_000_000
}

pub fn ceiling_of(limit: Permitted) -> Ceiling {
  Ceiling { square: square_of(limit.speed), cause: limit.cause }
}

// Rounds down.
pub fn speed_of(square: Square) -> Speed {
  claim every speed: Speed { (speed <= result) == (square_of(speed) <= square) }

  Kmh.units((square / 10_000_000_000).isqrt())
}

// What a millimetre of braking takes off a Square, by v² = u² − 2as. It's negative if the slope is
// stronger than the brakes. The pull isn't rounded first, since the two may all but cancel.
fn loss(band: Band, pull: Pull) -> Int {
  // It's rounded down. A Pull's units are nm/s², and an hour is 3,600 s.
  claim result * 1_000_000
    <= 2 * (band.rate * 1_000_000 - pull.units) * 3600 * 3600
    < (result + 1) * 1_000_000

  band.rate * 25_920_000 - (pull.units * 2592).ceil_div(100)
}

// Whether a train that begins a millimetre at `entry` can end it at `exit` or less. It can count on
// a band's rate only if it's never above that band on the way.
spec fn slows_in_a_millimetre(bands: Bands, pull: Pull, entry: Int, exit: Int) -> Bool {
  any band in bands {
    entry <= square_of(band.top) and entry - loss(band, pull) <= min(exit, square_of(band.top))
  }
}

// The same, for a train that brakes over `distance`, and may pass from band to band.
pub spec fn slows(bands: Bands, pull: Pull, distance: Part, entry: Int, exit: Int) -> Bool {
  if distance == 0 { return entry <= exit }
  any square: Square {
    slows(bands, pull, distance - 1, entry, square)
      and slows_in_a_millimetre(bands, pull, square, exit)
  }
}

// Whether the brakes can keep a standing train still.
pub fn holds(bands: Bands, pull: Pull) -> Bool { rounded_up(pull) <= bands[0].rate }

fn a_millimetre_before(bands: Bands, pull: Pull, exit: Square) -> Square {
  require holds(bands, pull)
  claim every entry: Int {
    slows_in_a_millimetre(bands, pull, entry, exit) == (entry <= result)
  }

  var highest = 0
  for band in bands {
    top = square_of(band.top)
    highest = max(highest, min(top, min(exit, top) + loss(band, pull)))
  }

  highest
}

// Working back from `exit`, returns how many millimetres of `distance` each add `step`, as the
// first does. They do until the train reaches an end of its band.
fn steady_run(bands: Bands, distance: Part, exit: Square, step: Int) -> Part {
  require distance > 0, step != 0

  at = bands.find_where(band => exit <= square_of(band.top)) else return 1
  bottom = if at == 0 { 0 } else { square_of(bands[at - 1].top) }
  edge = if step > 0 { square_of(bands[at].top) } else { bottom }
  ((edge - exit) / step).clamp(1, distance)
}

pub fn highest_entry(bands: Bands, pull: Pull, distance: Part, exit: Square) -> Square {
  require holds(bands, pull)
  claim every entry: Int {
    slows(bands, pull, distance, entry, exit) == (entry <= result)
  }

  var square: Square = exit, left: Part = distance
  while left > 0 {
    invariant every entry: Int {
      slows(bands, pull, distance, entry, exit) == slows(bands, pull, left, entry, square)
    }

    step = a_millimetre_before(bands, pull, square) - square
    run = if step == 0 { left } else { steady_run(bands, left, square, step) }
    proof a_run_is_steady(bands, pull, left, square, step, run)
    proof a_steady_run_is_one_step(bands, pull, left, square, step, run)
    square += step * run
    left -= run
  }

  square
}

// Whether a train that's braking at `front` can keep to every limit from there to the end.
pub spec fn can_brake(
  limits: [Permitted],
  pulls: [Pull],
  bands: Bands,
  front: Int,
  square: Int,
) -> Bool {
  decreases limits.size - front

  limit = limits.get(front) else return false
  pull = pulls.get(front) else return false
  if square > square_of(limit.speed) { return false }
  front == limits.size - 1 or any exit: Square {
    slows(bands, pull, metre, square, exit) and can_brake(limits, pulls, bands, front + 1, exit)
  }
}

// Works backward from the end of the line. A limit that ties with one ahead is the cause.
pub fn curve(limits: [Permitted], pulls: [Pull], bands: Bands) -> List<Ceiling> {
  require limits.size == pulls.size, limits.size > 0
  require every pull in pulls { holds(bands, pull) }
  claim result.size == limits.size
  claim every front, highest in result {
    every square: Square {
      can_brake(limits, pulls, bands, front, square) == (square <= highest.square)
    }
  }

  claim every front, highest in result { highest.square <= square_of(limits[front].speed) }

  claim every front, highest in result {
    if highest.square == square_of(limits[front].speed) {
      highest.cause == limits[front].cause
    } else {
      front + 1 < result.size and highest.cause == result[front + 1].cause
    }
  }

  var ceilings = limits.map(ceiling_of)
  for front in reverse 0..limits.size - 1 {
    invariant every at in 0..front { ceilings[at].square == square_of(limits[at].speed) }
    invariant every at in front..limits.size {
      every square: Square {
        can_brake(limits, pulls, bands, at, square) == (square <= ceilings[at].square)
      }
    }

    next = ceilings[front + 1]
    entry = highest_entry(bands, pulls[front], metre, next.square)
    if entry < ceilings[front].square {
      ceilings[front] = Ceiling { square: entry, cause: next.cause }
    }
  }

  ceilings
}

// Whether, from `first` to its end, one line has limits as low and pulls as strong as another has
// `shift` metres further on.
pub spec fn is_no_higher(
  low: [Permitted],
  high: [Permitted],
  strong: [Pull],
  weak: [Pull],
  first: Size,
  shift: Int,
) -> Bool {
  strong.size == low.size
    and weak.size == high.size
    and high.size == low.size + shift
    and first + shift >= 0
    and every at in first..low.size {
      low[at].speed <= high[at + shift].speed and strong[at] >= weak[at + shift]
    }
}

pub proof fn a_harder_line_has_a_lower_curve(
  low: [Permitted],
  high: [Permitted],
  strong: [Pull],
  weak: [Pull],
  bands: Bands,
  first: Size,
  shift: Int,
) {
  require is_no_higher(low, high, strong, weak, first, shift), first < low.size
  require every pull in strong { holds(bands, pull) }, every pull in weak { holds(bands, pull) }
  claim every front in first..low.size {
    curve(low, strong, bands)[front].square <= curve(high, weak, bands)[front + shift].square
  } by {
    higher_limits_are_kept_too(low, high, strong, weak, bands, front, shift)
  }
}

// Whether two lines have the same limits up to `stop`, and 0 km/h there.
pub spec fn agree_until(one: [Permitted], other: [Permitted], stop: Size) -> Bool {
  stop < one.size
    and other.size == one.size
    and one[stop].speed == 0
    and every at in 0..stop + 1 { one[at].speed == other[at].speed }
}

pub proof fn curves_agree_until_a_stop(
  one: [Permitted],
  other: [Permitted],
  pulls: [Pull],
  bands: Bands,
  stop: Size,
) {
  require agree_until(one, other, stop), pulls.size == one.size
  require every pull in pulls { holds(bands, pull) }
  claim every front in 0..stop + 1 {
    curve(one, pulls, bands)[front].square == curve(other, pulls, bands)[front].square
  } by {
    braking_ends_at_a_stop(one, other, pulls, bands, front, stop)
  }
}

pub proof fn a_curve_needs_only_its_cause(
  all: [Permitted],
  kept: [Permitted],
  pulls: [Pull],
  bands: Bands,
  front: Size,
) {
  require all.size == pulls.size, kept.size == pulls.size, front < pulls.size
  require every pull in pulls { holds(bands, pull) }

  spec ceiling = curve(all, pulls, bands)[front]

  require every at, limit in all {
    if limit.cause == ceiling.cause { kept[at].speed <= limit.speed }
  }

  decreases pulls.size - front

  claim curve(kept, pulls, bands)[front].square <= ceiling.square

  if ceiling.square < square_of(all[front].speed) {
    a_curve_needs_only_its_cause(all, kept, pulls, bands, front + 1)
    entry = curve(kept, pulls, bands)[front].square
    exit = curve(all, pulls, bands)[front + 1].square

    a_higher_exit_is_reached_too(bands, pulls[front], metre, entry, exit)
    highest = highest_entry(bands, pulls[front], metre, exit)
    allowed = min(highest, square_of(all[front].speed))

    // A train at that speed reaches the curve a metre on, and so keeps every limit.
    prove slows(bands, pulls[front], metre, allowed, exit)
    prove can_brake(all, pulls, bands, front, allowed)
  }
}

// Raising the other limits doesn't change a curve, or what's named for it.
pub proof fn a_curve_keeps_its_cause(
  low: [Permitted],
  high: [Permitted],
  pulls: [Pull],
  bands: Bands,
  front: Size,
) {
  require is_no_higher(low, high, pulls, pulls, 0, 0), front < pulls.size
  require every pull in pulls { holds(bands, pull) }

  spec ceiling = curve(low, pulls, bands)[front]

  require every at, limit in low {
    if limit.cause == ceiling.cause { high[at] == limit }
  }

  decreases pulls.size - front

  claim curve(high, pulls, bands)[front] == ceiling

  a_harder_line_has_a_lower_curve(low, high, pulls, pulls, bands, front, 0)
  a_curve_needs_only_its_cause(low, high, pulls, bands, front)
  if ceiling.square < square_of(low[front].speed) {
    a_curve_keeps_its_cause(low, high, pulls, bands, front + 1)
  }
}

pub proof fn a_slower_train_slows_too(
  bands: Bands,
  pull: Pull,
  short: Part,
  long: Part,
  slow: Square,
  fast: Int,
  exit: Square,
  gain: Int,
) {
  require short <= long, exit <= square_of(bands[bands.size - 1].top)

  // With no brakes, and so gaining this much in each millimetre, it wouldn't catch up.
  require gain >= 0, gain * 1_000_000 >= 2 * pull.units * 3600 * 3600
  require slow + gain * (long - short) <= fast
  decreases long
  claim if slows(bands, pull, short, fast, exit) { slows(bands, pull, long, slow, exit) }

  if not slows(bands, pull, short, fast, exit) { return }
  if short > 0 {
    prove every square: Square {
      if slows(bands, pull, short - 1, fast, square)
          and slows_in_a_millimetre(bands, pull, square, exit) {
        slows(bands, pull, long - 1, slow, square)
      }
    } by {
      a_slower_train_slows_too(bands, pull, short - 1, long - 1, slow, fast, square, gain)
    }
  } else if long > 0 {
    a_slower_train_slows_too(bands, pull, 0, long - 1, slow, exit - gain, exit - gain, gain)
  }
}

pub proof fn a_higher_exit_is_reached_too(
  bands: Bands,
  pull: Pull,
  distance: Part,
  entry: Int,
  high: Square,
) {
  claim every low: Square {
    if low <= high and slows(bands, pull, distance, entry, low) {
      slows(bands, pull, distance, entry, high)
    }
  }
}

pub proof fn it_slows_on_a_gentler_slope_too(
  bands: Bands,
  strong: Pull,
  weak: Pull,
  distance: Part,
) {
  require weak <= strong
  decreases distance
  claim every entry: Int {
    every exit: Square {
      if slows(bands, strong, distance, entry, exit) { slows(bands, weak, distance, entry, exit) }
    }
  }

  if distance > 0 {
    it_slows_on_a_gentler_slope_too(bands, strong, weak, distance - 1)
  }
}
