// The new calculation, from a study to the permitted speed at each metre.
part rules/profile, proofs/profile

import ./braking
import ./legacy { Bands }
import ./reaction { Metre, Obstacle }
import ./study {
  InvalidStudy, Metres, Permitted, Restriction, Slope, Speed, Station, Study, line_end,
}
import ./track { Pull }

// Whether the brakes can hold a standing train on each of these.
pub spec fn all_hold(slopes: [Slope], bands: Bands) -> Bool {
  every slope in slopes { track.rounded_up(track.pull_of(slope.rise)) <= bands[0].rate }
}

// Whether there's a braking rate for the train's top speed, and the brakes hold on every slope.
spec fn rates_cover(study: Study, bands: Bands) -> Bool {
  study.train.top_speed <= bands[bands.size - 1].top
    and all_hold(study.slopes, bands)
    and if study.rise_behind is some(rise) {
      track.rounded_up(track.pull_of(rise)) <= bands[0].rate
    }
}

fn pulls_of(study: Study) -> List<Pull> {
  track.pulls(study.slopes, study.rise_behind, study.train)
}

fn course_of(study: Study, pulls: [Pull], bands: Bands) -> List<Metre> {
  require pulls.size == line_end(study.slopes) + 1
  require every pull in pulls { braking.holds(bands, pull) }
  claim result.size == pulls.size
  claim every front, here in result {
    limits = track.limits(study.all_restrictions(), study.train, pulls.size - 1)
    between = track.limits(study.all_restrictions(), study.train, pulls.size - 1, span: 1)
    here.pull == pulls[front]
      and here.curve == braking.curve(limits, pulls, bands)[front]
      and here.is_on_limit == (here.curve.square == braking.square_of(limits[front].speed))
      and here.limit.cause == between[front].cause
      and here.limit.square == braking.square_of(between[front].speed)
      and every square: braking.Square {
        (square <= here.curve.square) == braking.can_brake(limits, pulls, bands, front, square)
      }
  }

  end = line_end(study.slopes)
  restrictions = study.all_restrictions()
  limits = track.limits(restrictions, study.train, end)
  curve = braking.curve(limits, pulls, bands)
  between = track.limits(restrictions, study.train, end, span: 1)
  List.filled_by(end + 1, front => {
    Metre {
      curve: curve[front],
      is_on_limit: curve[front].square == braking.square_of(limits[front].speed),
      limit: braking.ceiling_of(between[front]),
      pull: pulls[front],
    }
  })
}

// Whether `cause` is what puts `met` in the way of a train at `front`.
spec fn is_cause(cause: Size?, met: Obstacle, front: Size, course: [Metre], study: Study) -> Bool {
  end = course.size - 1
  front <= end and match met {
    :curve(ahead) => cause == course[min(front + ahead, end)].curve.cause
    :limit(ahead) => {
      first = min(front + ahead, end)
      track.comes_first(
        cause,
        study.all_restrictions(),
        study.train,
        front,
        first,
        min(first + 1, end),
      )
    }
  }
}

// It's given the study's `restrictions`, so that they aren't listed again for each metre.
fn cause_of(
  met: Obstacle,
  front: Size,
  course: [Metre],
  study: Study,
  restrictions: [Restriction],
) -> Size? {
  proved require restrictions == study.all_restrictions()
  proved require course.size == line_end(study.slopes) + 1
  proved require every at, here in course {
    is_cause(here.limit.cause, :limit(0), at, course, study)
  }

  claim is_cause(result, met, front, course, study)

  cause = try reaction.ceiling_at(course[front..], met).cause
  :limit(ahead) = met else return cause
  last = min(front + ahead + 1, course.size - 1)
  track.nearest_like(cause, restrictions, study.train, front, last)
}

spec fn is_explained(
  permitted: Permitted,
  front: Size,
  course: [Metre],
  study: Study,
  bands: Bands,
) -> Bool {
  any met: Obstacle {
    is_cause(permitted.cause, met, front, course, study)
      and reaction.is_held_by(course[front..], bands, study.train.reaction, permitted.speed, met)
  }
}

// Returns an item for each whole metre, including both ends of the line.
pub fn permitted_speeds(study: Study, bands: Bands) -> List<Permitted> {
  claim succeeds == rates_cover(study, bands)
  claim if succeeds { result.size == line_end(study.slopes) + 1 }

  // Each speed is the highest from which a train can react, and then brake for all that's ahead.
  claim if succeeds {
    course = course_of(study, pulls_of(study), bands)
    every front, permitted in result {
      every speed: Speed {
        (speed <= permitted.speed)
          == reaction.can_react(course[front..], bands, study.train.reaction, speed)
      }
    }
  }

  // What's named for a speed is what a train that's 0.1 km/h faster would run into.
  claim if succeeds {
    course = course_of(study, pulls_of(study), bands)
    every front, permitted in result { is_explained(permitted, front, course, study, bands) }
  }

  // No part of a train is ever permitted to go faster than a restriction that it's in.
  claim if succeeds {
    every front, permitted in result {
      permitted.speed <= study.train.top_speed and every restriction in study.restrictions {
        if restriction.from <= front <= restriction.to + study.train.length {
          permitted.speed <= restriction.speed
        }
      }
    }
  }

  // A train has to stand at each station.
  claim if succeeds {
    every station in study.stations {
      if station.at < result.size { result[station.at].speed == 0 }
    }
  }

  last_rated = bands[bands.size - 1].top
  if study.train.top_speed > last_rated {
    fail InvalidStudy { message: "there's no braking rate for speeds above {last_rated} km/h" }
  }

  if study.rise_behind is some(rise) and not braking.holds(bands, track.pull_of(rise)) {
    fail InvalidStudy { message: "the brakes can't hold a standing train on the slope behind 0 m" }
  }

  pulls = pulls_of(study)
  prove every slope in study.slopes { pulls[slope.from] >= track.pull_of(slope.rise) }
  if pulls.find_where(pull => not braking.holds(bands, pull)) is some(front) {
    fail InvalidStudy {
      message: "the brakes can't hold a standing train on the slope at {front} m",
    }
  }

  course = course_of(study, pulls, bands)

  // This shows that there's a braking rate for every speed on the curve.
  prove every here in course {
    here.curve.square <= braking.square_of(study.train.top_speed)
  }

  // The curve keeps to each restriction, so a speed that's under the curve does too.
  prove every front, here in course {
    every index, restriction in study.restrictions {
      listed = study.all_restrictions()[study.stations.size + index]
      listed == restriction
        and if track.applies(listed, study.train, front, front) {
          here.curve.square <= braking.square_of(restriction.speed)
        }
    }
  }

  prove every index, station in study.stations {
    track.applies(study.all_restrictions()[index], study.train, station.at, station.at)
      and if station.at < course.size { course[station.at].curve.square == 0 }
  }

  restrictions = study.all_restrictions()
  var speeds = List<Permitted>()
  for front in 0..course.size {
    invariant speeds.size == front
    invariant every at, permitted in speeds { is_explained(permitted, at, course, study, bands) }
    invariant every at, permitted in speeds {
      braking.square_of(permitted.speed) <= course[at].curve.square and every speed: Speed {
        (speed <= permitted.speed)
          == reaction.can_react(course[at..], bands, study.train.reaction, speed)
      }
    }

    guess = speeds.last()?.speed else study.train.top_speed
    (speed, met) = reaction.permitted(course[front..], bands, study.train.reaction, guess)
    speeds.push(Permitted { speed, cause: cause_of(met, front, course, study, restrictions) })
  }

  // Without this step, the claim about restrictions needs a long search.
  prove every front, permitted in speeds {
    every restriction in study.restrictions {
      if braking.square_of(restriction.speed) >= course[front].curve.square {
        permitted.speed <= restriction.speed
      }
    }
  }

  speeds
}

// Only the older module uses the sections, but they have to pass the same test as the slopes.
pub fn check_sections(sections: [Slope], bands: Bands) {
  claim succeeds == all_hold(sections, bands)

  for section in sections {
    if not braking.holds(bands, track.pull_of(section.rise)) {
      fail InvalidStudy {
        message: "the brakes can't hold a standing train on the section at {section.from} m",
      }
    }
  }
}
