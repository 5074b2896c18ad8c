// Lemmas for the rules in rules/timing.stet. They show that a run under lower speeds takes no less
// time.
part of timing

// Whether `low` is no higher, and is a stop for `destination` only if `high` is too.
spec fn is_no_easier(low: Permitted, high: Permitted, destination: CauseId) -> Bool {
  low.speed <= high.speed and if low.speed == 0 and low.cause == destination { high == low }
}

proof fn a_harder_run_is_no_quicker(
  low: [Permitted],
  high: [Permitted],
  destination: CauseId,
  acceleration: Acceleration,
) {
  require low.size == high.size
  require every at in 0..low.size { is_no_easier(low[at], high[at], destination) }
  claim if run_time(low, destination, acceleration) returns some(longer) {
    if run_time(high, destination, acceleration) returns time {
      time is some(shorter) and shorter <= longer
    }
  }

  a_slower_run_is_no_quicker(low, high, destination, acceleration)
}

proof fn a_slower_run_is_no_quicker(
  low: [Permitted],
  high: [Permitted],
  destination: CauseId,
  acceleration: Acceleration,
) {
  require low.size == high.size
  require every at in 0..low.size { low[at].speed <= high[at].speed }
  claim if run_time(low, destination, acceleration) returns some(longer) {
    if run_time(high, destination, acceleration) returns some(shorter) { shorter <= longer }
  }

  prove every early in 2..low.size {
    every late in early..low.size {
      if is_first_stop(low, early) and early >= low.size - 1 - 10 {
        nanos_of_run(high, acceleration, late) <= nanos_of_run(low, acceleration, early)
      }
    }
  } by {
    if is_first_stop(low, early) and early >= low.size - 1 - 10 {
      a_slower_train_takes_longer(low, high, acceleration, early, early)

      // The faster train takes no more than a crawl over each metre that the slower falls short.
      stopping_sooner_saves_no_time(high, acceleration, early, late)
    }
  }
}

proof fn stopping_sooner_saves_no_time(
  speeds: [Permitted],
  acceleration: Acceleration,
  early: Size,
  late: Size,
) {
  require speeds.size - 1 - 10 <= early <= late
  decreases late
  claim nanos_of_run(speeds, acceleration, late) <= nanos_of_run(speeds, acceleration, early)

  if late > early {
    stopping_sooner_saves_no_time(speeds, acceleration, early, late - 1)
  }
}

proof fn a_slower_train_takes_longer(
  low: [Permitted],
  high: [Permitted],
  acceleration: Acceleration,
  stop: Size,
  at: Size,
) {
  require low.size == high.size, is_first_stop(low, stop), stop > 1, at <= stop
  require every i in 0..low.size { low[i].speed <= high[i].speed }
  decreases at
  claim square_at(low, acceleration, at) <= square_at(high, acceleration, at)
  claim if 0 < at < stop { square_at(low, acceleration, at) > 0 }
  claim nanos_until(high, acceleration, at) <= nanos_until(low, acceleration, at)

  if at == 0 { return }
  a_slower_train_takes_longer(low, high, acceleration, stop, at - 1)
  a_slower_metre_takes_longer(
    square_at(low, acceleration, at - 1),
    square_at(low, acceleration, at),
    square_at(high, acceleration, at - 1),
    square_at(high, acceleration, at),
  )

  // Without this step, the last claim needs a long search.
  prove nanos_of_metre(high, acceleration, at) <= nanos_of_metre(low, acceleration, at)
}

proof fn a_slower_metre_takes_longer(
  slow_entry: CoarseSquare,
  slow_exit: CoarseSquare,
  fast_entry: CoarseSquare,
  fast_exit: CoarseSquare,
) {
  require slow_entry <= fast_entry, slow_exit <= fast_exit, slow_entry + slow_exit > 0
  claim 0
    < speed_rounded_down(slow_entry) + speed_rounded_down(slow_exit)
    <= speed_rounded_down(fast_entry) + speed_rounded_down(fast_exit)
  claim metre_time(speed_rounded_down(fast_entry), speed_rounded_down(fast_exit))
    <= metre_time(speed_rounded_down(slow_entry), speed_rounded_down(slow_exit))

  prove speed_rounded_down(slow_entry) <= speed_rounded_down(fast_entry)
    and speed_rounded_down(slow_exit) <= speed_rounded_down(fast_exit)
}
