// Lemmas about the braking curve. In order, they show that:
// - many millimetres of braking can be taken at once
// - a train that can slow in time also can from a lower speed, or on a gentler slope
// - lower limits and steeper descents give a lower curve
// - nothing beyond a stop changes the curve before it
// - a curve depends only on the cause that's named for it
part of braking

// Whether each of `run` millimetres before `exit` adds `step` to the highest Square.
spec fn is_steady(bands: Bands, pull: Pull, exit: Square, step: Int, run: Part) -> Bool {
  last = exit + step * (run - 1)
  holds(bands, pull) and 0 <= last <= 1_000_000_000_000_000_000 and every square: Square {
    if min(exit, last) <= square <= max(exit, last) {
      a_millimetre_before(bands, pull, square) == square + step
    }
  }
}

proof fn a_trains_own_band_is_best(bands: Bands, pull: Pull, at: Size, exit: Square) {
  require holds(bands, pull), at < bands.size

  spec bottom = if at == 0 { 0 } else { square_of(bands[at - 1].top) }
  spec top = square_of(bands[at].top)
  spec own = exit + loss(bands[at], pull)

  require exit <= top

  claim min(own, top) <= a_millimetre_before(bands, pull, exit) <= max(own, bottom)

  // A lower band ends where this one begins, or before.
  prove every i in 0..at { square_of(bands[i].top) <= bottom }

  // A higher band's brakes are no stronger.
  prove every i in at..bands.size { loss(bands[i], pull) <= loss(bands[at], pull) }
}

proof fn a_run_is_steady(
  bands: Bands,
  pull: Pull,
  distance: Part,
  exit: Square,
  step: Int,
  run: Part,
) {
  require holds(bands, pull), distance > 0
  require step == a_millimetre_before(bands, pull, exit) - exit
  require run == if step == 0 { distance } else { steady_run(bands, distance, exit, step) }
  claim 0 < run <= distance and is_steady(bands, pull, exit, step, run)

  if step == 0 or run == 1 { return }
  at = bands.find_where(band => exit <= square_of(band.top)) else return
  bottom = if at == 0 { 0 } else { square_of(bands[at - 1].top) }
  top = square_of(bands[at].top)
  last = exit + step * (run - 1)
  prove bottom <= exit + step * run <= top
  a_trains_own_band_is_best(bands, pull, at, exit)
  prove every square: Square {
    if min(exit, last) <= square <= max(exit, last) {
      a_millimetre_before(bands, pull, square) == square + step
    }
  } by {
    a_trains_own_band_is_best(bands, pull, at, square)
  }
}

proof fn a_steady_run_is_one_step(
  bands: Bands,
  pull: Pull,
  distance: Part,
  exit: Square,
  step: Int,
  run: Part,
) {
  require 0 < run <= distance, is_steady(bands, pull, exit, step, run)
  decreases run
  claim every entry: Int {
    slows(bands, pull, distance, entry, exit)
      == slows(bands, pull, distance - run, entry, exit + step * run)
  }

  before = a_millimetre_before(bands, pull, exit)
  prove every entry: Int {
    slows(bands, pull, distance, entry, exit) == slows(bands, pull, distance - 1, entry, before)
  } by {
    a_higher_exit_is_reached_too(bands, pull, distance - 1, entry, before)
  }

  if run > 1 {
    a_steady_run_is_one_step(bands, pull, distance - 1, before, step, run - 1)
  }
}

pub proof fn a_slower_train_slows_too(
  bands: Bands,
  pull: Pull,
  short: Part,
  long: Part,
  slow: Square,
  fast: Int,
  exit: Square,
  gain: Int,
) {
  require short <= long, exit <= square_of(bands[bands.size - 1].top)

  // With no brakes, and so gaining this much in each millimetre, it wouldn't catch up.
  require gain >= 0, gain * 1_000_000 >= 2 * pull.units * 3600 * 3600
  require slow + gain * (long - short) <= fast
  decreases long
  claim if slows(bands, pull, short, fast, exit) { slows(bands, pull, long, slow, exit) }

  if not slows(bands, pull, short, fast, exit) { return }
  if short > 0 {
    prove every square: Square {
      if slows(bands, pull, short - 1, fast, square)
          and slows_in_a_millimetre(bands, pull, square, exit) {
        slows(bands, pull, long - 1, slow, square)
      }
    } by {
      a_slower_train_slows_too(bands, pull, short - 1, long - 1, slow, fast, square, gain)
    }
  } else if long > 0 {
    a_slower_train_slows_too(bands, pull, 0, long - 1, slow, exit - gain, exit - gain, gain)
  }
}

pub proof fn a_higher_exit_is_reached_too(
  bands: Bands,
  pull: Pull,
  distance: Part,
  entry: Int,
  high: Square,
) {
  claim every low: Square {
    if low <= high and slows(bands, pull, distance, entry, low) {
      slows(bands, pull, distance, entry, high)
    }
  }
}

pub proof fn it_slows_on_a_gentler_slope_too(
  bands: Bands,
  strong: Pull,
  weak: Pull,
  distance: Part,
) {
  require weak <= strong
  decreases distance
  claim every entry: Int {
    every exit: Square {
      if slows(bands, strong, distance, entry, exit) { slows(bands, weak, distance, entry, exit) }
    }
  }

  if distance > 0 {
    it_slows_on_a_gentler_slope_too(bands, strong, weak, distance - 1)
  }
}

// Whether, from `first` to its end, one line has limits as low and pulls as strong as another has
// `shift` metres further on.
pub spec fn is_no_higher(
  low: [Permitted],
  high: [Permitted],
  strong: [Pull],
  weak: [Pull],
  first: Size,
  shift: Int,
) -> Bool {
  strong.size == low.size
    and weak.size == high.size
    and high.size == low.size + shift
    and first + shift >= 0
    and every at in first..low.size {
      low[at].speed <= high[at + shift].speed and strong[at] >= weak[at + shift]
    }
}

pub proof fn a_harder_line_has_a_lower_curve(
  low: [Permitted],
  high: [Permitted],
  strong: [Pull],
  weak: [Pull],
  bands: Bands,
  first: Size,
  shift: Int,
) {
  require is_no_higher(low, high, strong, weak, first, shift), first < low.size
  require every pull in strong { holds(bands, pull) }, every pull in weak { holds(bands, pull) }
  claim every front in first..low.size {
    curve(low, strong, bands)[front].square <= curve(high, weak, bands)[front + shift].square
  } by {
    higher_limits_are_kept_too(low, high, strong, weak, bands, front, shift)
  }
}

proof fn higher_limits_are_kept_too(
  low: [Permitted],
  high: [Permitted],
  strong: [Pull],
  weak: [Pull],
  bands: Bands,
  front: Size,
  shift: Int,
) {
  require is_no_higher(low, high, strong, weak, front, shift)
  decreases low.size - front
  claim every square: Square {
    if can_brake(low, strong, bands, front, square) {
      can_brake(high, weak, bands, front + shift, square)
    }
  }

  if front < low.size - 1 {
    it_slows_on_a_gentler_slope_too(bands, strong[front], weak[front + shift], mm_per_metre)
    higher_limits_are_kept_too(low, high, strong, weak, bands, front + 1, shift)
  }
}

// Whether two lines have the same limits up to `stop`, and 0 km/h there.
pub spec fn agree_until(one: [Permitted], other: [Permitted], stop: Size) -> Bool {
  stop < one.size
    and other.size == one.size
    and one[stop].speed == 0
    and every at in 0..stop + 1 { one[at].speed == other[at].speed }
}

pub proof fn curves_agree_until_a_stop(
  one: [Permitted],
  other: [Permitted],
  pulls: [Pull],
  bands: Bands,
  stop: Size,
) {
  require agree_until(one, other, stop), pulls.size == one.size
  require every pull in pulls { holds(bands, pull) }
  claim every front in 0..stop + 1 {
    curve(one, pulls, bands)[front].square == curve(other, pulls, bands)[front].square
  } by {
    braking_ends_at_a_stop(one, other, pulls, bands, front, stop)
  }
}

proof fn braking_ends_at_a_stop(
  one: [Permitted],
  other: [Permitted],
  pulls: [Pull],
  bands: Bands,
  front: Size,
  stop: Size,
) {
  require agree_until(one, other, stop), pulls.size == one.size, front <= stop
  require every pull in pulls { holds(bands, pull) }
  decreases stop - front
  claim every square: Square {
    can_brake(one, pulls, bands, front, square) == can_brake(other, pulls, bands, front, square)
  }

  if front < stop {
    braking_ends_at_a_stop(one, other, pulls, bands, front + 1, stop)
  } else {
    prove curve(one, pulls, bands)[stop].square == 0
    prove curve(other, pulls, bands)[stop].square == 0
  }
}

pub proof fn a_curve_needs_only_its_cause(
  all: [Permitted],
  kept: [Permitted],
  pulls: [Pull],
  bands: Bands,
  front: Size,
) {
  require all.size == pulls.size, kept.size == pulls.size, front < pulls.size
  require every pull in pulls { holds(bands, pull) }

  spec ceiling = curve(all, pulls, bands)[front]

  require every at, limit in all {
    if limit.cause == ceiling.cause { kept[at].speed <= limit.speed }
  }

  decreases pulls.size - front

  claim curve(kept, pulls, bands)[front].square <= ceiling.square

  if ceiling.square < square_of(all[front].speed) {
    a_curve_needs_only_its_cause(all, kept, pulls, bands, front + 1)
    entry = curve(kept, pulls, bands)[front].square
    exit = curve(all, pulls, bands)[front + 1].square

    a_higher_exit_is_reached_too(bands, pulls[front], mm_per_metre, entry, exit)
    highest = highest_entry(bands, pulls[front], mm_per_metre, exit)
    allowed = min(highest, square_of(all[front].speed))

    // A train at that speed reaches the curve a metre on, and so keeps every limit.
    prove slows(bands, pulls[front], mm_per_metre, allowed, exit)
    prove can_brake(all, pulls, bands, front, allowed)
  }
}

// Raising the other limits doesn't change a curve, or what's named for it.
pub proof fn a_curve_keeps_its_cause(
  low: [Permitted],
  high: [Permitted],
  pulls: [Pull],
  bands: Bands,
  front: Size,
) {
  require is_no_higher(low, high, pulls, pulls, 0, 0), front < pulls.size
  require every pull in pulls { holds(bands, pull) }

  spec ceiling = curve(low, pulls, bands)[front]

  require every at, limit in low {
    if limit.cause == ceiling.cause { high[at] == limit }
  }

  decreases pulls.size - front

  claim curve(high, pulls, bands)[front] == ceiling

  a_harder_line_has_a_lower_curve(low, high, pulls, pulls, bands, front, 0)
  a_curve_needs_only_its_cause(low, high, pulls, bands, front)
  if ceiling.square < square_of(low[front].speed) {
    a_curve_keeps_its_cause(low, high, pulls, bands, front + 1)
  }
}
