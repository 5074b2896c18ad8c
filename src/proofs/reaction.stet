// Lemmas about the reaction delay. In order, they show that:
// - a train that can react in time also can from a lower speed, under higher limits or on gentler
//   slopes
// - nothing beyond a stop changes a speed before it
// - a speed depends only on its obstacle, which for a speed of 0 stays first if other limits rise
part of reaction

// Whether `low` has curves and limits as low as `high` has, and is as far downhill.
pub spec fn is_no_higher(low: [Segment], high: [Segment]) -> Bool {
  low.size == high.size and every at in 0..low.size {
    low[at].pull >= high[at].pull
      and low[at].curve.square <= high[at].curve.square
      and low[at].limit.square <= high[at].limit.square
  }
}

proof fn slower_runs_less(
  short: Micros,
  long: Micros,
  slow: MmPerHour,
  fast: MmPerHour,
  weak: Pull,
  strong: Pull,
) {
  require short <= long, slow <= fast, weak <= strong
  claim 0 <= run_in(short, slow, weak) <= run_in(long, fast, strong)

  // The slower train has a lower mean speed, for a shorter time.
  prove mean_gain(short, weak) <= mean_gain(long, strong)
  prove (slow + mean_gain(short, weak)) * short <= (fast + mean_gain(long, strong)) * long
}

proof fn slower_takes_longer(
  short: Micros,
  long: Micros,
  slow_entry: MmPerHour,
  slow_exit: MmPerHour,
  fast_entry: MmPerHour,
  fast_exit: MmPerHour,
) {
  require short <= long, 0 < slow_entry <= fast_entry, slow_exit <= fast_exit
  claim left_after(short, slow_entry, slow_exit) <= left_after(long, fast_entry, fast_exit)
}

// A slower train's delay may end in a metre that a faster one runs right through.
proof fn braking_sooner_is_safe_too(
  bands: Bands,
  weak: Pull,
  strong: Pull,
  slow: Square,
  fast: Square,
  sooner: Part,
  later: Part,
  exit: Square,
) {
  require weak <= strong, slow <= fast, sooner <= later
  require exit <= square_of(bands[bands.size - 1].top)
  require fast + gain(strong) * later <= square_of(1000)
  require if later < mm_per_metre {
    braking.slows(bands, strong, mm_per_metre - later, fast + gain(strong) * later, exit)
  } else {
    fast + gain(strong) * later <= exit
  }

  claim braking.slows(bands, weak, mm_per_metre - sooner, slow + gain(weak) * sooner, exit)

  braking.a_slower_train_slows_too(
    bands,
    strong,
    mm_per_metre - later,
    mm_per_metre - sooner,
    slow + gain(weak) * sooner,
    fast + gain(strong) * later,
    exit,
    gain(strong),
  )
  braking.it_slows_on_a_gentler_slope_too(bands, strong, weak, mm_per_metre - sooner)
}

proof fn a_slower_run_is_safe_too(
  low: [Segment],
  high: [Segment],
  bands: Bands,
  delay: Seconds,
  ahead: Int,
  short: Micros,
  long: Micros,
  slow: Square,
  fast: Square,
) {
  require is_no_higher(low, high), is_rated(low, bands), short <= long, slow <= fast
  require can_run_on(low, bands, delay, ahead, long, fast)
  decreases long
  claim can_run_on(high, bands, delay, ahead, short, slow)

  if is_over(delay, short, ahead, speed_rounded_up(slow)) { return }

  prove not is_over(delay, long, ahead, speed_rounded_up(fast))
  weak = segment_at(high, ahead).pull
  strong = segment_at(low, ahead).pull
  slower_runs_less(short, long, speed_rounded_up(slow), speed_rounded_up(fast), weak, strong)
  sooner = min(run_in(short, speed_rounded_up(slow), weak), mm_per_metre)
  later = min(run_in(long, speed_rounded_up(fast), strong), mm_per_metre)
  prove gain(weak) * sooner <= gain(strong) * later
  if low.get(ahead + 1) is some(next) {
    braking_sooner_is_safe_too(bands, weak, strong, slow, fast, sooner, later, next.curve.square)
  }

  if sooner == mm_per_metre {
    slow_exit = slow + gain(weak) * mm_per_metre
    fast_exit = fast + gain(strong) * mm_per_metre
    slower_takes_longer(
      short,
      long,
      speed_rounded_up(slow),
      speed_rounded_up(slow_exit),
      speed_rounded_up(fast),
      speed_rounded_up(fast_exit),
    )
    a_slower_run_is_safe_too(
      low,
      high,
      bands,
      delay,
      ahead + 1,
      left_after(short, speed_rounded_up(slow), speed_rounded_up(slow_exit)),
      left_after(long, speed_rounded_up(fast), speed_rounded_up(fast_exit)),
      slow_exit,
      fast_exit,
    )
  }
}

proof fn a_slower_start_is_safe_too(
  low: [Segment],
  high: [Segment],
  bands: Bands,
  delay: Seconds,
  slow: Speed,
  fast: Speed,
) {
  require is_no_higher(low, high), is_rated(low, bands)
  claim if slow <= fast and can_react(low, bands, delay, fast) {
    can_react(high, bands, delay, slow)
  }

  if slow <= fast and can_react(low, bands, delay, fast) {
    a_slower_run_is_safe_too(
      low,
      high,
      bands,
      delay,
      0,
      micros(delay),
      micros(delay),
      square_of(slow),
      square_of(fast),
    )
  }
}

pub proof fn a_higher_curve_is_safe_too(
  low: [Segment],
  high: [Segment],
  bands: Bands,
  delay: Seconds,
) {
  require is_no_higher(low, high), is_rated(low, bands)
  claim every speed: Speed {
    if can_react(low, bands, delay, speed) { can_react(high, bands, delay, speed) }
  } by {
    a_slower_start_is_safe_too(low, high, bands, delay, speed, speed)
  }
}

// Whether two courses are alike up to `stop`, and no train may move on from there.
pub spec fn agree_until(one: [Segment], other: [Segment], stop: Size) -> Bool {
  stop < one.size
    and other.size == one.size
    and one[stop].curve.square == 0
    and every at in 0..stop + 1 {
      one[at].pull == other[at].pull
        and one[at].curve.square == other[at].curve.square
        and one[at].limit.square == other[at].limit.square
    }
}

pub proof fn speeds_agree_until_a_stop(
  one: [Segment],
  other: [Segment],
  bands: Bands,
  delay: Seconds,
  stop: Size,
) {
  require agree_until(one, other, stop)
  claim every speed: Speed {
    can_react(one, bands, delay, speed) == can_react(other, bands, delay, speed)
  } by {
    a_run_ends_at_a_stop(one, other, bands, delay, 0, micros(delay), square_of(speed), stop)
  }
}

proof fn a_run_ends_at_a_stop(
  one: [Segment],
  other: [Segment],
  bands: Bands,
  delay: Seconds,
  ahead: Size,
  left: Micros,
  square: Square,
  stop: Size,
) {
  require agree_until(one, other, stop), ahead <= stop
  decreases stop - ahead
  claim can_run_on(one, bands, delay, ahead, left, square)
    == can_run_on(other, bands, delay, ahead, left, square)

  if ahead == stop or is_over(delay, left, ahead, speed_rounded_up(square)) { return }
  exit = square + gain(one[ahead].pull) * mm_per_metre
  if exit <= one[ahead].limit.square {
    still_left = left_after(left, speed_rounded_up(square), speed_rounded_up(exit))
    a_run_ends_at_a_stop(one, other, bands, delay, ahead + 1, still_left, exit, stop)
  }
}

// Whether `kept` has the same slopes as `all`, and `met` is as low there.
pub spec fn still_has(all: [Segment], kept: [Segment], met: Obstacle) -> Bool {
  kept.size == all.size
    and all.size > 0
    and ceiling_at(kept, met).square <= ceiling_at(all, met).square
    and every at in 0..all.size { kept[at].pull == all[at].pull }
}

pub proof fn a_speed_needs_only_its_obstacle(
  all: [Segment],
  kept: [Segment],
  bands: Bands,
  delay: Seconds,
  speed: Speed,
  met: Obstacle,
) {
  require is_held_by(all, bands, delay, speed, met), still_has(all, kept, met)
  claim speed == 1000 or not can_react(kept, bands, delay, speed + 0.1)

  if speed < 1000 {
    a_run_needs_only_its_obstacle(
      all,
      kept,
      bands,
      delay,
      0,
      micros(delay),
      square_of(speed + 0.1),
      met,
    )
  }
}

proof fn a_run_needs_only_its_obstacle(
  all: [Segment],
  kept: [Segment],
  bands: Bands,
  delay: Seconds,
  ahead: Int,
  left: Micros,
  square: Square,
  met: Obstacle,
) {
  require runs_into(all, bands, delay, ahead, left, square, met), still_has(all, kept, met)
  decreases left
  claim not can_run_on(kept, bands, delay, ahead, left, square)

  if met is :curve(at) and at == ahead { return }
  here = segment_at(all, ahead)
  prove segment_at(kept, ahead).pull == here.pull
  exit = square + gain(here.pull) * mm_per_metre
  if run_in(left, speed_rounded_up(square), here.pull) >= mm_per_metre
      and exit <= here.limit.square {
    still_left = left_after(left, speed_rounded_up(square), speed_rounded_up(exit))
    a_run_needs_only_its_obstacle(all, kept, bands, delay, ahead + 1, still_left, exit, met)
  }
}

// Whether a limit of 0 km/h applies at the start of this metre.
pub spec fn is_in_a_stop(here: Segment) -> Bool {
  here.is_on_limit and here.curve.square < square_of(0.1)
}

// For a speed of 0, raising the other limits and curves doesn't change what's named.
pub proof fn an_obstacle_stays_first(
  low: [Segment],
  high: [Segment],
  bands: Bands,
  delay: Seconds,
  met: Obstacle,
  other: Obstacle,
) {
  require is_no_higher(low, high), still_has(low, high, met)
  require is_held_by(low, bands, delay, 0, met), is_held_by(high, bands, delay, 0, other)
  require is_in_a_stop(low[0]) == is_in_a_stop(high[0])
  claim other == met

  a_run_meets_no_more_under_higher_limits(
    low,
    high,
    bands,
    delay,
    0,
    micros(delay),
    square_of(0.1),
    met,
    other,
  )
}

proof fn a_run_meets_no_more_under_higher_limits(
  low: [Segment],
  high: [Segment],
  bands: Bands,
  delay: Seconds,
  ahead: Size,
  left: Micros,
  square: Square,
  met: Obstacle,
  other: Obstacle,
) {
  require is_no_higher(low, high), still_has(low, high, met)
  decreases left

  spec meets = runs_into(low, bands, delay, ahead, left, square, met)
  spec meets_other = runs_into(high, bands, delay, ahead, left, square, other)

  claim if meets { runs_into(high, bands, delay, ahead, left, square, met) }
  claim if meets and met is :limit(_) {
    not keeps_limits(high, delay, ahead, left, square)
      and if meets_other and other is :limit(_) { other == met }
  }

  claim if meets_other and keeps_limits(low, delay, ahead, left, square) {
    other is :curve(_) and runs_into(low, bands, delay, ahead, left, square, other)
  }

  if is_over(delay, left, ahead, speed_rounded_up(square)) { return }
  here = segment_at(low, ahead)
  prove segment_at(high, ahead).pull == here.pull
  run = min(run_in(left, speed_rounded_up(square), here.pull), mm_per_metre)
  exit = square + gain(here.pull) * run
  if exit > here.limit.square { return }
  if run == mm_per_metre {
    still_left = left_after(left, speed_rounded_up(square), speed_rounded_up(exit))
    a_run_meets_no_more_under_higher_limits(
      low,
      high,
      bands,
      delay,
      ahead + 1,
      still_left,
      exit,
      met,
      other,
    )
  } else if high.get(ahead + 1) is some(next) {
    braking.a_higher_exit_is_reached_too(
      bands,
      here.pull,
      mm_per_metre - run,
      exit,
      next.curve.square,
    )
  }
}
