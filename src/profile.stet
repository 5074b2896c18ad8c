// The new calculation, from a study to the permitted speed at each metre.
part rules/profile, proofs/profile

import ./braking
import ./cause { Cause, CauseId, Permitted, Span, causes_of }
import ./legacy { Bands }
import ./reaction { Obstacle, Segment }
import ./refusals { rates_cover }
import ./study { Position, Restriction, Speed, Station, Study, Train, line_end }
import ./track { Pull }

fn pulls_of(study: Study) -> List<Pull> {
  track.pulls(study.slopes, study.rise_behind, study.train)
}

// `pulls` has an item for each position, and so does the result.
fn course_of(causes: [Cause], train: Train, pulls: [Pull], bands: Bands) -> List<Segment> {
  require 0 < pulls.size <= 1_000_001  // The last index is a Position.
  require every pull in pulls { braking.holds(bands, pull) }
  claim result.size == pulls.size
  claim every front, here in result {
    limits = track.limits(causes, train, pulls.size - 1, :at_position)
    between = track.limits(causes, train, pulls.size - 1, :until_next)
    here.pull == pulls[front]
      and here.curve == braking.curve(limits, pulls, bands)[front]
      and here.is_on_limit == (here.curve.square == braking.square_of(limits[front].speed))
      and here.limit.cause == between[front].cause
      and here.limit.square == braking.square_of(between[front].speed)
      and every square: braking.Square {
        (square <= here.curve.square) == braking.can_brake(limits, pulls, bands, front, square)
      }
  }

  end = pulls.size - 1
  limits = track.limits(causes, train, end, :at_position)
  curve = braking.curve(limits, pulls, bands)
  between = track.limits(causes, train, end, :until_next)
  List.filled_by(end + 1, front => {
    Segment {
      curve: curve[front],
      is_on_limit: curve[front].square == braking.square_of(limits[front].speed),
      limit: braking.ceiling_of(between[front]),
      pull: pulls[front],
    }
  })
}

// Whether `cause` is what puts `met` in the way of a train at `front`.
spec fn is_cause(
  cause: CauseId?,
  met: Obstacle,
  front: Size,
  course: [Segment],
  causes: [Cause],
  train: Train,
) -> Bool {
  end = course.size - 1
  front <= end and match met {
    :curve(ahead) => cause == course[min(front + ahead, end)].curve.cause
    :limit(ahead) => {
      first = min(front + ahead, end)
      track.comes_first(cause, causes, train, front, first, min(first + 1, end))
    }
  }
}

fn cause_to_name(
  met: Obstacle,
  front: Size,
  course: [Segment],
  causes: [Cause],
  train: Train,
) -> CauseId? {
  proved require every at, here in course {
    is_cause(here.limit.cause, :limit(0), at, course, causes, train)
  }

  claim is_cause(result, met, front, course, causes, train)

  cause = try reaction.ceiling_at(course[front..], met).cause
  :limit(ahead) = met else return cause
  end = course.size - 1
  track.nearest_like(cause, causes, train, end, front, min(front + ahead, end))
}

spec fn is_explained(
  permitted: Permitted,
  front: Size,
  course: [Segment],
  study: Study,
  bands: Bands,
) -> Bool {
  any met: Obstacle {
    is_cause(permitted.cause, met, front, course, causes_of(study), study.train)
      and reaction.is_held_by(course[front..], bands, study.train.reaction, permitted.speed, met)
  }
}

// Returns an item for each whole metre, including both ends of the line. `refusals.check` has to
// have accepted the study.
pub fn permitted_speeds(study: Study, bands: Bands) -> List<Permitted> {
  proved require rates_cover(study, bands)

  spec whole_course = course_of(causes_of(study), study.train, pulls_of(study), bands)
  claim result.size == line_end(study.slopes) + 1

  // Each speed is the highest from which a train can react, and then brake for all that's ahead.
  claim every front, permitted in result {
    every speed: Speed {
      (speed <= permitted.speed)
        == reaction.can_react(whole_course[front..], bands, study.train.reaction, speed)
    }
  }

  // What's named for a speed is what a train that's 0.1 km/h faster would run into.
  claim every front, permitted in result {
    is_explained(permitted, front, whole_course, study, bands)
  }

  // No part of a train is ever permitted to go faster than a restriction that it's in.
  claim every front, permitted in result {
    permitted.speed <= study.train.top_speed and every restriction in study.restrictions {
      if restriction.from <= front <= restriction.to + study.train.length {
        permitted.speed <= restriction.speed
      }
    }
  }

  // A train has to stand at each station.
  claim every station in study.stations {
    if station.at < result.size { result[station.at].speed == 0 }
  }

  causes = causes_of(study)
  course = course_of(causes, study.train, pulls_of(study), bands)
  proof the_curve_keeps_to_each_limit(study, bands)

  var speeds = List<Permitted>()
  for front in 0..course.size {
    invariant speeds.size == front
    invariant every at, permitted in speeds { is_settled(permitted, at, course, study, bands) }

    guess = speeds.last()?.speed else study.train.top_speed
    (speed, met) = reaction.permitted(course[front..], bands, study.train.reaction, guess)
    speeds.push(Permitted { speed, cause: cause_to_name(met, front, course, causes, study.train) })
  }

  speeds
}
