// Allows for the reaction delay, during which a train runs on with no brakes.
import ./braking { is_no_higher }
import ./study { Kmh, Permitted, Seconds, Speed }
import ./track { Pull }

// Speeds in this module are in mm/h, in which what a train gains is a whole number.
const tenth_of_kmh = 100_000

// A speed times a delay's units, which are hundredths of a second, is this for each metre run.
const metre = 360_000_000

fn mm_per_hour(speed: Speed) -> Int { speed.units * tenth_of_kmh }

// What a train gains if it's pulled like this for the whole delay.
fn gain(pull: Pull, delay: Seconds) -> Int { track.rounded_up(pull) * delay.units * 36 }

// Whether a train at `speed` stays under `peak` and within `reach` metres for the whole delay, and
// could begin to brake from that peak anywhere in those metres. Past its end, the line goes on as
// it was there.
pub spec fn is_safe_run(
  curve: [Permitted],
  pulls: [Pull],
  delay: Seconds,
  speed: Speed,
  reach: Int,
  peak: Int,
) -> Bool {
  curve.size > 0
    and pulls.size > 0
    and reach >= 0
    and mm_per_hour(speed) <= peak
    and peak * delay.units <= reach * metre
    and every ahead in 0..reach {
      mm_per_hour(speed) + gain(pulls[min(ahead, pulls.size - 1)], delay) <= peak
    }
    and every ahead in 0..=reach { peak <= mm_per_hour(curve[min(ahead, curve.size - 1)].speed) }
}

pub spec fn can_react(curve: [Permitted], pulls: [Pull], delay: Seconds, speed: Speed) -> Bool {
  any reach: Int {
    any peak: Int { is_safe_run(curve, pulls, delay, speed, reach, peak) }
  }
}

// Returns the permitted speed for a train whose front is where `curve` and `pulls` begin.
//
// How far a train runs depends on its speed, so this tries each reach in turn. Looking further
// allows more speed, until the train would meet the braking curve.
pub fn permitted(curve: [Permitted], pulls: [Pull], delay: Seconds) -> Permitted {
  require curve.size > 0, pulls.size > 0
  claim every speed: Speed {
    can_react(curve, pulls, delay, speed) == (speed <= result.speed)
  }

  claim result.speed <= curve[0].speed

  if delay == 0 {
    prove every speed: Speed {
      if speed <= curve[0].speed {
        is_safe_run(curve, pulls, delay, speed, 0, mm_per_hour(speed))
      }
    }

    return curve[0]
  }

  var lowest = curve[0], worst_gain = 0, reach = 0, highest = 0
  while mm_per_hour(lowest.speed) * delay.units > reach * metre {
    invariant worst_gain >= 0
      and every ahead in 0..reach { gain(pulls[min(ahead, pulls.size - 1)], delay) <= worst_gain }
    invariant worst_gain == 0
      or any ahead in 0..reach { gain(pulls[min(ahead, pulls.size - 1)], delay) == worst_gain }
    invariant every ahead in 0..=reach { lowest.speed <= curve[min(ahead, curve.size - 1)].speed }
    invariant any ahead in 0..=reach { lowest == curve[min(ahead, curve.size - 1)] }
    invariant highest >= min(mm_per_hour(lowest.speed), reach * metre / delay.units) - worst_gain
    invariant every speed: Speed, shorter: Int, peak: Int {
      if shorter <= reach and is_safe_run(curve, pulls, delay, speed, shorter, peak) {
        mm_per_hour(speed) <= highest
      }
    }

    invariant every speed: Speed {
      if mm_per_hour(speed) <= highest { can_react(curve, pulls, delay, speed) }
    }

    worst_gain = max(worst_gain, gain(pulls[min(reach, pulls.size - 1)], delay))
    reach += 1
    next = curve[min(reach, curve.size - 1)]
    if next.speed < lowest.speed { lowest = next }

    peak = min(mm_per_hour(lowest.speed), reach * metre / delay.units)
    prove every speed: Speed {
      if mm_per_hour(speed) <= peak - worst_gain {
        is_safe_run(curve, pulls, delay, speed, reach, peak)
      }
    }

    highest = max(highest, peak - worst_gain)
  }

  Permitted { speed: Kmh.units(highest / tenth_of_kmh), cause: lowest.cause }
}

pub proof fn a_higher_curve_is_safe_too(
  low: [Permitted],
  high: [Permitted],
  pulls: [Pull],
  delay: Seconds,
  speed: Speed,
) {
  require is_no_higher(low, high), can_react(low, pulls, delay, speed)
  claim can_react(high, pulls, delay, speed)
}
