// Why many millimetres of braking can be taken at once, and why higher limits are easier to keep.
part of braking

// Whether each of `run` millimetres before `exit` adds `step` to the highest Square.
spec fn is_steady(bands: Bands, pull: Pull, exit: Square, step: Int, run: Part) -> Bool {
  last = exit + step * (run - 1)
  holds(bands, pull) and 0 <= last <= 1_000_000_000_000_000_000 and every square: Square {
    if min(exit, last) <= square <= max(exit, last) {
      a_millimetre_before(bands, pull, square) == square + step
    }
  }
}

proof fn a_trains_own_band_is_best(bands: Bands, pull: Pull, at: Size, exit: Square) {
  require holds(bands, pull), at < bands.size

  spec bottom = if at == 0 { 0 } else { square_of(bands[at - 1].top) }
  spec top = square_of(bands[at].top)
  spec own = exit + loss(bands[at], pull)

  require exit <= top

  claim min(own, top) <= a_millimetre_before(bands, pull, exit) <= max(own, bottom)

  // A lower band ends where this one begins, or before.
  prove every i in 0..at { square_of(bands[i].top) <= bottom }

  // A higher band's brakes are no stronger.
  prove every i in at..bands.size { loss(bands[i], pull) <= loss(bands[at], pull) }
}

proof fn a_run_is_steady(
  bands: Bands,
  pull: Pull,
  distance: Part,
  exit: Square,
  step: Int,
  run: Part,
) {
  require holds(bands, pull), distance > 0
  require step == a_millimetre_before(bands, pull, exit) - exit
  require run == if step == 0 { distance } else { steady_run(bands, distance, exit, step) }
  claim 0 < run <= distance and is_steady(bands, pull, exit, step, run)

  if step == 0 or run == 1 { return }
  at = bands.find_where(band => exit <= square_of(band.top)) else return
  bottom = if at == 0 { 0 } else { square_of(bands[at - 1].top) }
  top = square_of(bands[at].top)
  last = exit + step * (run - 1)
  prove bottom <= exit + step * run <= top
  a_trains_own_band_is_best(bands, pull, at, exit)
  prove every square: Square {
    if min(exit, last) <= square <= max(exit, last) {
      a_millimetre_before(bands, pull, square) == square + step
    }
  } by {
    a_trains_own_band_is_best(bands, pull, at, square)
  }
}

proof fn a_steady_run_is_one_step(
  bands: Bands,
  pull: Pull,
  distance: Part,
  exit: Square,
  step: Int,
  run: Part,
) {
  require 0 < run <= distance, is_steady(bands, pull, exit, step, run)
  decreases run
  claim every entry: Int {
    slows(bands, pull, distance, entry, exit)
      == slows(bands, pull, distance - run, entry, exit + step * run)
  }

  before = a_millimetre_before(bands, pull, exit)
  prove every entry: Int {
    slows(bands, pull, distance, entry, exit) == slows(bands, pull, distance - 1, entry, before)
  } by {
    a_higher_exit_is_reached_too(bands, pull, distance - 1, entry, before)
  }

  if run > 1 {
    a_steady_run_is_one_step(bands, pull, distance - 1, before, step, run - 1)
  }
}

proof fn higher_limits_are_kept_too(
  low: [Permitted],
  high: [Permitted],
  strong: [Pull],
  weak: [Pull],
  bands: Bands,
  front: Size,
  shift: Int,
) {
  require is_no_higher(low, high, strong, weak, front, shift)
  decreases low.size - front
  claim every square: Square {
    if can_brake(low, strong, bands, front, square) {
      can_brake(high, weak, bands, front + shift, square)
    }
  }

  if front < low.size - 1 {
    it_slows_on_a_gentler_slope_too(bands, strong[front], weak[front + shift], metre)
    higher_limits_are_kept_too(low, high, strong, weak, bands, front + 1, shift)
  }
}

proof fn braking_ends_at_a_stop(
  one: [Permitted],
  other: [Permitted],
  pulls: [Pull],
  bands: Bands,
  front: Size,
  stop: Size,
) {
  require agree_until(one, other, stop), pulls.size == one.size, front <= stop
  require every pull in pulls { holds(bands, pull) }
  decreases stop - front
  claim every square: Square {
    can_brake(one, pulls, bands, front, square) == can_brake(other, pulls, bands, front, square)
  }

  if front < stop {
    braking_ends_at_a_stop(one, other, pulls, bands, front + 1, stop)
  } else {
    prove curve(one, pulls, bands)[stop].square == 0
    prove curve(other, pulls, bands)[stop].square == 0
  }
}
