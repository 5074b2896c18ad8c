// Allows for the reaction delay, during which a train runs on with no brakes. It's followed a metre
// at a time, and for part of the last metre. Rounding always has it go faster and further.
part proofs/reaction

import ./braking { Ceiling, Part, Square, mm_per_metre, square_of }
import ./legacy { Bands }
import ./study { Seconds, Speed }
import ./track { Pull }

// What a train meets in the metre from one position to the next.
pub data Segment {
  curve: Ceiling,     // The braking curve, at the start of this metre.
  is_on_limit: Bool,  // Whether the curve is a limit that applies there.
  limit: Ceiling,     // The lowest limit that applies all through it.
  pull: Pull,
}

// Past its end, the line goes on as it was there.
fn segment_at(course: [Segment], ahead: Int) -> Segment {
  require course.size > 0, ahead >= 0
  claim result == (course.get(ahead) else course[course.size - 1])

  course[min(ahead, course.size - 1)]
}

type Micros = Int where 0 <= it <= 60_000_000
type MmPerHour = Int where 0 <= it <= 1_000_000_000
const micros_per_hour = 3_600_000_000

// `can_react` shares the functions from here to `is_over` with the code. So each one's claims bound
// it on both sides by the physics, and use none of the code's constants.
fn micros(delay: Seconds) -> Micros {
  // A delay's units are hundredths of a second.
  claim result * 100 == delay.units * 1_000_000

  delay.units * 10_000
}

fn speed_rounded_up(square: Square) -> MmPerHour {
  claim result * result >= square and (result == 0 or (result - 1) * (result - 1) < square)

  if square == 0 { 0 } else { (square - 1).isqrt() + 1 }
}

// What a millimetre adds to a Square, by v² = u² + 2as. Uphill, a train holds its speed.
fn gain(pull: Pull) -> Int {
  claim result >= 0 and result * 1_000_000 >= 2 * pull.units * 3600 * 3600
  claim result == 0 or (result - 1) * 1_000_000 < 2 * pull.units * 3600 * 3600
  claim (result == 0) == (pull <= 0)

  (max(pull.units, 0) * 2592).ceil_div(100)
}

// The millimetres that a train runs in `time`, by s = (u + at/2)t.
fn run_in(time: Micros, speed: MmPerHour, pull: Pull) -> Int {
  // That's in mm/h and microseconds, and a Pull's units are nm/s².
  spec fine = 2_000_000_000_000
  spec exact_mean = speed * fine + max(pull.units, 0) * 3600 * time
  claim result * 3600 * 1_000_000 * fine >= exact_mean * time

  // Rounding adds less than 1 mm/h to the mean speed, and then less than 1 mm to the distance.
  claim (result - 1) * 3600 * 1_000_000 * fine < (exact_mean + fine) * time

  mean_speed = speed + mean_gain(time, pull)
  (mean_speed * time).ceil_div(micros_per_hour)
}

// That's at/2 in mm/h. The claims on `run_in` cover it.
fn mean_gain(time: Micros, pull: Pull) -> Int {
  (max(pull.units, 0) * time * 9).ceil_div(5_000_000_000)
}

// What's left of `time` after a metre, which takes t = 2s/(u + v).
fn left_after(time: Micros, entry: MmPerHour, exit: MmPerHour) -> Micros {
  require entry > 0

  // The time that's taken off is rounded down to a microsecond.
  claim (time - result) * (entry + exit) <= 2 * 1000 * 3600 * 1_000_000
  claim result == 0 or (time - result + 1) * (entry + exit) > 2 * 1000 * 3600 * 1_000_000

  max(time - 2 * mm_per_metre * micros_per_hour / (entry + exit), 0)
}

// A train is never faster than it is now, so the second test is safe too. It's exact on the level,
// where rounding each metre's time would put a train on a descent that it only just reaches.
fn is_over(delay: Seconds, left: Micros, ahead: Int, speed: MmPerHour) -> Bool {
  // At this speed, the whole delay would take it no further than `ahead` metres.
  claim result == (left == 0 or speed * delay.units <= ahead * 1000 * 3600 * 100)

  left == 0 or run_in(micros(delay), speed, 0).ceil_div(mm_per_metre) <= ahead
}

// Whether a train that's run `ahead` metres, and has `left` of its delay to go, keeps to each limit
// as it passes it, and is then under the braking curve, unless it's past the end of the line.
spec fn can_run_on(
  course: [Segment],
  bands: Bands,
  delay: Seconds,
  ahead: Int,
  left: Micros,
  square: Square,
) -> Bool {
  decreases left

  if course.size == 0 or ahead < 0 { return false }
  here = segment_at(course, ahead)
  if square > here.curve.square { return false }
  if is_over(delay, left, ahead, speed_rounded_up(square)) { return true }

  run = min(run_in(left, speed_rounded_up(square), here.pull), mm_per_metre)
  exit = square + gain(here.pull) * run
  exit <= here.limit.square
    and if run < mm_per_metre {
      ahead + 1 >= course.size
        or braking.slows(bands, here.pull, mm_per_metre - run, exit, course[ahead + 1].curve.square)
    } else {
      can_run_on(
        course,
        bands,
        delay,
        ahead + 1,
        left_after(left, speed_rounded_up(square), speed_rounded_up(exit)),
        exit,
      )
    }
}

pub spec fn can_react(course: [Segment], bands: Bands, delay: Seconds, speed: Speed) -> Bool {
  can_run_on(course, bands, delay, 0, micros(delay), square_of(speed))
}

// Whether there's a braking rate for each speed on the curve.
pub spec fn is_rated(course: [Segment], bands: Bands) -> Bool {
  every here in course { here.curve.square <= square_of(bands[bands.size - 1].top) }
}

// What a train is too fast for: the limit in the metre this far ahead, or the curve at its start.
pub type Obstacle = limit(Size) | curve(Size)

pub fn ceiling_at(course: [Segment], met: Obstacle) -> Ceiling {
  require course.size > 0

  match met {
    :limit(ahead) => segment_at(course, ahead).limit
    :curve(ahead) => segment_at(course, ahead).curve
  }
}

// Whether the train of `can_run_on` is too fast for `met`, and breaks no limit on the way there.
spec fn runs_into(
  course: [Segment],
  bands: Bands,
  delay: Seconds,
  ahead: Int,
  left: Micros,
  square: Square,
  met: Obstacle,
) -> Bool {
  decreases left
  claim if result and met is :curve(at) { at >= ahead }

  if course.size == 0 or ahead < 0 { return false }
  here = segment_at(course, ahead)
  if met is :curve(at) and at == ahead { return square > here.curve.square }
  if is_over(delay, left, ahead, speed_rounded_up(square)) { return false }

  run = min(run_in(left, speed_rounded_up(square), here.pull), mm_per_metre)
  exit = square + gain(here.pull) * run
  if exit > here.limit.square { return met is :limit(at) and at == ahead }
  if run < mm_per_metre {
    met is :curve(at)
      and at == ahead + 1
      and at < course.size
      and not braking.slows(bands, here.pull, mm_per_metre - run, exit, course[at].curve.square)
  } else {
    still_left = left_after(left, speed_rounded_up(square), speed_rounded_up(exit))
    runs_into(course, bands, delay, ahead + 1, still_left, exit, met)
  }
}

// Whether the train of `can_run_on` keeps to each limit for the rest of its delay, whatever curves
// it crosses.
spec fn keeps_limits(
  course: [Segment],
  delay: Seconds,
  ahead: Int,
  left: Micros,
  square: Square,
) -> Bool {
  decreases left

  if course.size == 0 or ahead < 0 { return false }
  if is_over(delay, left, ahead, speed_rounded_up(square)) { return true }

  here = segment_at(course, ahead)
  run = min(run_in(left, speed_rounded_up(square), here.pull), mm_per_metre)
  exit = square + gain(here.pull) * run
  if exit > here.limit.square { return false }
  run < mm_per_metre
    or keeps_limits(
      course,
      delay,
      ahead + 1,
      left_after(left, speed_rounded_up(square), speed_rounded_up(exit)),
      exit,
    )
}

// Whether a train from `start` is too fast for `met`, and that's what to name. A limit that it's
// already above comes first, then one that it breaks during its delay, and only then the first
// curve that it crosses.
spec fn is_obstacle(
  course: [Segment],
  bands: Bands,
  delay: Seconds,
  start: Speed,
  met: Obstacle,
) -> Bool {
  runs_into(course, bands, delay, 0, micros(delay), square_of(start), met)
    and every at: Size {
      if met is :curve(first) and at < first {
        not runs_into(course, bands, delay, 0, micros(delay), square_of(start), :curve(at))
      }
    }
    and if course[0].is_on_limit and square_of(start) > course[0].curve.square {
      met == :curve(0)
    } else {
      met is :limit(_) or keeps_limits(course, delay, 0, micros(delay), square_of(start))
    }
}

// Whether `met` is the obstacle for a train that's 0.1 km/h above `speed`.
pub spec fn is_held_by(
  course: [Segment],
  bands: Bands,
  delay: Seconds,
  speed: Speed,
  met: Obstacle,
) -> Bool {
  speed == 1000 or is_obstacle(course, bands, delay, speed + 0.1, met)
}

// Returns the first limit that a train would break during its delay, or else the first braking
// curve that it would cross.
fn obstacle(course: [Segment], bands: Bands, delay: Seconds, start: Speed) -> Obstacle? {
  require course.size > 0
  claim (result is none) == can_react(course, bands, delay, start)
  claim if result is some(met) { is_obstacle(course, bands, delay, start, met) }

  var square = square_of(start), speed = speed_rounded_up(square), ahead = 0, left = micros(delay)
  var crossed: Obstacle? = none
  if square > course[0].curve.square {
    if course[0].is_on_limit { return :curve(0) }
    crossed = :curve(0)
  }

  while not is_over(delay, left, ahead, speed) {
    invariant ahead >= 0 and speed == speed_rounded_up(square)
    invariant if crossed is none { square <= segment_at(course, ahead).curve.square }
    invariant can_react(course, bands, delay, start)
      == (crossed is none and can_run_on(course, bands, delay, ahead, left, square))
    invariant keeps_limits(course, delay, 0, micros(delay), square_of(start))
      == keeps_limits(course, delay, ahead, left, square)
    invariant every met: Obstacle {
      if crossed == met or runs_into(course, bands, delay, ahead, left, square, met) {
        runs_into(course, bands, delay, 0, micros(delay), square_of(start), met)
      }
    }

    invariant crossed is none or (crossed is some(:curve(first)) and first <= ahead)
    invariant every at: Size {
      if runs_into(course, bands, delay, 0, micros(delay), square_of(start), :curve(at)) {
        (crossed is some(:curve(first)) and first <= at)
          or (at > ahead and runs_into(course, bands, delay, ahead, left, square, :curve(at)))
      }
    }

    here = segment_at(course, ahead)
    run = min(run_in(left, speed, here.pull), mm_per_metre)
    exit = square + gain(here.pull) * run
    if exit > here.limit.square { return :limit(ahead) }

    next = segment_at(course, ahead + 1).curve
    if run < mm_per_metre {
      if ahead + 1 >= course.size { return crossed }
      highest = braking.highest_entry(bands, here.pull, mm_per_metre - run, next.square)
      return if crossed is none and exit > highest { :curve(ahead + 1) } else { crossed }
    }

    if crossed is none and exit > next.square { crossed = :curve(ahead + 1) }
    exit_speed = speed_rounded_up(exit)
    left = left_after(left, speed, exit_speed)
    square = exit
    speed = exit_speed
    ahead += 1
  }

  crossed
}

// Returns the permitted speed for a train whose front is where `course` begins, and what one that's
// 0.1 km/h faster would meet. A close `guess` only makes it quicker.
pub fn permitted(
  course: [Segment],
  bands: Bands,
  delay: Seconds,
  guess: Speed,
) -> (Speed, Obstacle) {
  require course.size > 0
  proved require is_rated(course, bands)
  claim every speed: Speed {
    can_react(course, bands, delay, speed) == (speed <= result.0)
  }

  claim square_of(result.0) <= course[0].curve.square
  claim is_held_by(course, bands, delay, result.0, result.1)

  var speed = min(guess, braking.speed_of(course[0].curve.square)), cause = Obstacle.curve(0)
  while speed < 1000 {
    if obstacle(course, bands, delay, speed + 0.1) is some(met) {
      cause = met
      break
    }

    speed += 0.1
  }

  while obstacle(course, bands, delay, speed) is some(met) {
    // A train that's 0.1 km/h faster can't react in time.
    invariant speed == 1000 or not can_react(course, bands, delay, speed + 0.1)

    // And `cause` is why.
    invariant is_held_by(course, bands, delay, speed, cause)

    cause = met
    speed -= 0.1
  }

  prove every other: Speed { can_react(course, bands, delay, other) == (other <= speed) } by {
    a_slower_start_is_safe_too(course, course, bands, delay, other, speed)
    if speed < 1000 {
      a_slower_start_is_safe_too(course, course, bands, delay, speed + 0.1, other)
    }
  }

  (speed, cause)
}
