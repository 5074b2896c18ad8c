// The new calculation, from a study to the permitted speed at each metre.
part proofs/profile

import ./braking
import ./legacy { Bands }
import ./reaction { Metre, Obstacle }
import ./study {
  InvalidStudy, Metres, Permitted, Restriction, Slope, Speed, Station, Study, line_end,
}
import ./track { Pull }

// Whether the brakes can hold a standing train on each of these.
pub spec fn all_hold(slopes: [Slope], bands: Bands) -> Bool {
  every slope in slopes { track.rounded_up(track.pull_of(slope.rise)) <= bands[0].rate }
}

// Whether there's a braking rate for the train's top speed, and the brakes hold on every slope.
spec fn rates_cover(study: Study, bands: Bands) -> Bool {
  study.train.top_speed <= bands[bands.size - 1].top
    and all_hold(study.slopes, bands)
    and if study.rise_behind is some(rise) {
      track.rounded_up(track.pull_of(rise)) <= bands[0].rate
    }
}

fn pulls_of(study: Study) -> List<Pull> {
  track.pulls(study.slopes, study.rise_behind, study.train)
}

fn course_of(study: Study, pulls: [Pull], bands: Bands) -> List<Metre> {
  require pulls.size == line_end(study.slopes) + 1
  require every pull in pulls { braking.holds(bands, pull) }
  claim result.size == pulls.size
  claim every front, here in result {
    limits = track.limits(study.all_restrictions(), study.train, pulls.size - 1)
    between = track.limits(study.all_restrictions(), study.train, pulls.size - 1, span: 1)
    here.pull == pulls[front]
      and here.curve == braking.curve(limits, pulls, bands)[front]
      and here.is_on_limit == (here.curve.square == braking.square_of(limits[front].speed))
      and here.limit.cause == between[front].cause
      and here.limit.square == braking.square_of(between[front].speed)
      and every square: braking.Square {
        (square <= here.curve.square) == braking.can_brake(limits, pulls, bands, front, square)
      }
  }

  end = line_end(study.slopes)
  restrictions = study.all_restrictions()
  limits = track.limits(restrictions, study.train, end)
  curve = braking.curve(limits, pulls, bands)
  between = track.limits(restrictions, study.train, end, span: 1)
  List.filled_by(end + 1, front => {
    Metre {
      curve: curve[front],
      is_on_limit: curve[front].square == braking.square_of(limits[front].speed),
      limit: braking.ceiling_of(between[front]),
      pull: pulls[front],
    }
  })
}

// Whether `cause` is what puts `met` in the way of a train at `front`.
spec fn is_cause(cause: Size?, met: Obstacle, front: Size, course: [Metre], study: Study) -> Bool {
  end = course.size - 1
  front <= end and match met {
    :curve(ahead) => cause == course[min(front + ahead, end)].curve.cause
    :limit(ahead) => {
      first = min(front + ahead, end)
      track.comes_first(
        cause,
        study.all_restrictions(),
        study.train,
        front,
        first,
        min(first + 1, end),
      )
    }
  }
}

// It's given the study's `restrictions`, so that they aren't listed again for each metre.
fn cause_of(
  met: Obstacle,
  front: Size,
  course: [Metre],
  study: Study,
  restrictions: [Restriction],
) -> Size? {
  proved require restrictions == study.all_restrictions()
  proved require course.size == line_end(study.slopes) + 1
  proved require every at, here in course {
    is_cause(here.limit.cause, :limit(0), at, course, study)
  }

  claim is_cause(result, met, front, course, study)

  cause = try reaction.ceiling_at(course[front..], met).cause
  :limit(ahead) = met else return cause
  last = min(front + ahead + 1, course.size - 1)
  track.nearest_like(cause, restrictions, study.train, front, last)
}

spec fn is_explained(
  permitted: Permitted,
  front: Size,
  course: [Metre],
  study: Study,
  bands: Bands,
) -> Bool {
  any met: Obstacle {
    is_cause(permitted.cause, met, front, course, study)
      and reaction.is_held_by(course[front..], bands, study.train.reaction, permitted.speed, met)
  }
}

// Returns an item for each whole metre, including both ends of the line.
pub fn permitted_speeds(study: Study, bands: Bands) -> List<Permitted> {
  claim succeeds == rates_cover(study, bands)
  claim if succeeds { result.size == line_end(study.slopes) + 1 }

  // Each speed is the highest from which a train can react, and then brake for all that's ahead.
  claim if succeeds {
    course = course_of(study, pulls_of(study), bands)
    every front, permitted in result {
      every speed: Speed {
        (speed <= permitted.speed)
          == reaction.can_react(course[front..], bands, study.train.reaction, speed)
      }
    }
  }

  // What's named for a speed is what a train that's 0.1 km/h faster would run into.
  claim if succeeds {
    course = course_of(study, pulls_of(study), bands)
    every front, permitted in result { is_explained(permitted, front, course, study, bands) }
  }

  // No part of a train is ever permitted to go faster than a restriction that it's in.
  claim if succeeds {
    every front, permitted in result {
      permitted.speed <= study.train.top_speed and every restriction in study.restrictions {
        if restriction.from <= front <= restriction.to + study.train.length {
          permitted.speed <= restriction.speed
        }
      }
    }
  }

  // A train has to stand at each station.
  claim if succeeds {
    every station in study.stations {
      if station.at < result.size { result[station.at].speed == 0 }
    }
  }

  last_rated = bands[bands.size - 1].top
  if study.train.top_speed > last_rated {
    fail InvalidStudy { message: "there's no braking rate for speeds above {last_rated} km/h" }
  }

  if study.rise_behind is some(rise) and not braking.holds(bands, track.pull_of(rise)) {
    fail InvalidStudy { message: "the brakes can't hold a standing train on the slope behind 0 m" }
  }

  pulls = pulls_of(study)
  prove every slope in study.slopes { pulls[slope.from] >= track.pull_of(slope.rise) }
  if pulls.find_where(pull => not braking.holds(bands, pull)) is some(front) {
    fail InvalidStudy {
      message: "the brakes can't hold a standing train on the slope at {front} m",
    }
  }

  course = course_of(study, pulls, bands)

  // This shows that there's a braking rate for every speed on the curve.
  prove every here in course {
    here.curve.square <= braking.square_of(study.train.top_speed)
  }

  // The curve keeps to each restriction, so a speed that's under the curve does too.
  prove every front, here in course {
    every index, restriction in study.restrictions {
      listed = study.all_restrictions()[study.stations.size + index]
      listed == restriction
        and if track.applies(listed, study.train, front, front) {
          here.curve.square <= braking.square_of(restriction.speed)
        }
    }
  }

  prove every index, station in study.stations {
    track.applies(study.all_restrictions()[index], study.train, station.at, station.at)
      and if station.at < course.size { course[station.at].curve.square == 0 }
  }

  restrictions = study.all_restrictions()
  var speeds = List<Permitted>()
  for front in 0..course.size {
    invariant speeds.size == front
    invariant every at, permitted in speeds { is_explained(permitted, at, course, study, bands) }
    invariant every at, permitted in speeds {
      braking.square_of(permitted.speed) <= course[at].curve.square and every speed: Speed {
        (speed <= permitted.speed)
          == reaction.can_react(course[at..], bands, study.train.reaction, speed)
      }
    }

    guess = speeds.last()?.speed else study.train.top_speed
    (speed, met) = reaction.permitted(course[front..], bands, study.train.reaction, guess)
    speeds.push(Permitted { speed, cause: cause_of(met, front, course, study, restrictions) })
  }

  // Without this step, the claim about restrictions needs a long search.
  prove every front, permitted in speeds {
    every restriction in study.restrictions {
      if braking.square_of(restriction.speed) >= course[front].curve.square {
        permitted.speed <= restriction.speed
      }
    }
  }

  speeds
}

// Only the older module uses the sections, but they have to pass the same test as the slopes.
pub fn check_sections(sections: [Slope], bands: Bands) {
  claim succeeds == all_hold(sections, bands)

  for section in sections {
    if not braking.holds(bands, track.pull_of(section.rise)) {
      fail InvalidStudy {
        message: "the brakes can't hold a standing train on the section at {section.from} m",
      }
    }
  }
}

// Whether restrictions have only been lowered, lengthened or added, in any order. A station can't
// take a restriction's place, since it doesn't hold the rear.
spec fn is_tightened(before: [Restriction], after: [Restriction]) -> Bool {
  every loose in before {
    any tight in after {
      tight.speed <= loose.speed
        and tight.from <= loose.from
        and tight.to >= loose.to
        and (loose.is_station or not tight.is_station)
    }
  }
}

pub proof fn tightening_never_raises_a_speed(
  before: Study,
  after: Study,
  bands: Bands,
  front: Size,
) {
  require after.train == before.train, after.slopes == before.slopes
  require after.rise_behind == before.rise_behind
  require is_tightened(before.all_restrictions(), after.all_restrictions())
  require rates_cover(before, bands), front <= line_end(before.slopes)
  claim if permitted_speeds(after, bands) returns lower {
    if permitted_speeds(before, bands) returns higher { lower[front].speed <= higher[front].speed }
  }

  a_harder_line_allows_no_more(after, before, bands, front, 0)
}

// Whether `after` is `before` with tighter restrictions, and no other change that the new speeds
// depend on.
pub spec fn only_tightens(before: Study, after: Study, bands: Bands) -> Bool {
  after.train == before.train
    and after.slopes == before.slopes
    and after.rise_behind == before.rise_behind
    and after.stations == before.stations
    and is_tightened(before.restrictions, after.restrictions)
    and rates_cover(before, bands)
}

// If a station is named for a speed of 0, it was before the restrictions were tightened.
pub proof fn tightening_never_blames_a_station(
  before: Study,
  after: Study,
  bands: Bands,
  front: Size,
) {
  require only_tightens(before, after, bands), front <= line_end(before.slopes)
  claim if permitted_speeds(after, bands) returns lower {
    if permitted_speeds(before, bands) returns higher {
      lower[front].speed <= higher[front].speed
        and if lower[front].speed == 0
            and lower[front].cause is some(index)
            and index < after.stations.size {
              higher[front] == lower[front]
            }
    }
  }

  tightening_never_raises_a_speed(before, after, bands, front)
  if permitted_speeds(after, bands) returns lower
      and permitted_speeds(before, bands) returns higher {
    if lower[front].speed == 0
        and lower[front].cause is some(index)
        and index < after.stations.size {
      a_station_stays_named(before, after, bands, front, index, higher[front])
    }
  }
}

// Whether `after` is `before` with slopes that are at least as far downhill at every metre, however
// they're divided, and no other change that the new speeds depend on.
pub spec fn only_steepens(before: Study, after: Study, bands: Bands) -> Bool {
  after.train == before.train
    and after.restrictions == before.restrictions
    and after.stations == before.stations
    and line_end(after.slopes) == line_end(before.slopes)
    and rates_cover(before, bands)
    and rates_cover(after, bands)
    and every gentle in before.slopes {
      every steep in after.slopes {
        if steep.from < gentle.to and gentle.from < steep.to { steep.rise <= gentle.rise }
      }
    }
    and if before.rise_behind is some(gentle) {
      after.rise_behind is some(steep) and steep <= gentle
    }
}

pub proof fn a_steeper_descent_never_raises_a_speed(
  before: Study,
  after: Study,
  bands: Bands,
  front: Size,
) {
  require only_steepens(before, after, bands), front <= line_end(before.slopes)
  claim if permitted_speeds(after, bands) returns lower {
    if permitted_speeds(before, bands) returns higher { lower[front].speed <= higher[front].speed }
  }

  prove every at, pull in pulls_of(before) { pulls_of(after)[at] >= pull } by {
    a_steeper_descent_pulls_harder(before, after, bands, at)
  }

  a_harder_line_allows_no_more(after, before, bands, front, 0)
}

pub proof fn the_slope_behind_never_raises_a_speed(study: Study, bands: Bands, front: Size) {
  require rates_cover(study, bands), front <= line_end(study.slopes)

  spec without = Study { ..study, rise_behind: none }

  // Nor does it change one that the report's warning leaves out.
  claim if permitted_speeds(study, bands) returns lower {
    if permitted_speeds(without, bands) returns higher {
      lower[front].speed <= higher[front].speed
        and (front < study.train.length or lower[front].speed == higher[front].speed)
    }
  }

  a_harder_line_allows_no_more(study, without, bands, front, 0)
  if front >= study.train.length {
    a_harder_line_allows_no_more(without, study, bands, front, 0)
  }
}

// Whether `calling` has the train, slopes and stations of `study`, and a station `added` too.
spec fn adds_station(study: Study, calling: Study, added: Station) -> Bool {
  calling.train == study.train
    and calling.slopes == study.slopes
    and calling.rise_behind == study.rise_behind
    and calling.stations.has(added)
    and every station in study.stations { calling.stations.has(station) }
    and every station in calling.stations { station == added or study.stations.has(station) }
}

pub proof fn a_station_lowers_speeds_only_up_to_itself(
  study: Study,
  calling: Study,
  added: Station,
  bands: Bands,
  front: Size,
) {
  require adds_station(study, calling, added), calling.restrictions == study.restrictions
  require rates_cover(study, bands), front <= line_end(study.slopes)
  claim if permitted_speeds(calling, bands) returns lower {
    if permitted_speeds(study, bands) returns higher {
      lower[front].speed <= higher[front].speed
        and (front <= added.at or lower[front].speed == higher[front].speed)
    }
  }

  a_harder_line_allows_no_more(calling, study, bands, front, 0)
  if front > added.at {
    a_harder_line_allows_no_more(study, calling, bands, front, 0)
  }
}

// Up to a station, the speeds are those from which a train could stop for a 0 km/h restriction
// there.
pub proof fn a_station_ahead_is_a_stop(
  study: Study,
  calling: Study,
  added: Station,
  stop: Restriction,
  bands: Bands,
  front: Size,
) {
  require adds_station(study, calling, added), study.restrictions == [stop] + calling.restrictions
  require stop.from == added.at, stop.to == added.at, stop.speed == 0
  require rates_cover(study, bands), front <= added.at <= line_end(study.slopes)
  claim if permitted_speeds(calling, bands) returns given {
    if permitted_speeds(study, bands) returns stopped { given[front].speed == stopped[front].speed }
  }

  a_station_has_a_stops_limits(study, calling, added, stop, 0)
  a_station_has_a_stops_limits(study, calling, added, stop, 1)
  nothing_beyond_a_stop_matters(study, calling, bands, front, added.at)
}

// Whether `longer` is the same line, surveyed from a train's length earlier on the slope behind it.
spec fn is_surveyed_earlier(study: Study, longer: Study) -> Bool {
  shift = study.train.length
  longer.train == study.train
    and longer.rise_behind is none
    and longer.slopes.size == study.slopes.size + 1
    and study.rise_behind == longer.slopes[0].rise
    and longer.all_restrictions().size == study.all_restrictions().size
    and every i, slope in study.slopes {
      moved = longer.slopes[i + 1]
      moved.from == slope.from + shift and moved.to == slope.to + shift and moved.rise == slope.rise
    }
    and every i, given in study.all_restrictions() {
      moved = longer.all_restrictions()[i]
      moved.from == given.from + shift
        and moved.to == given.to + shift
        and moved.speed == given.speed
        and moved.is_station == given.is_station
    }
}

pub proof fn the_slope_behind_counts_as_if_surveyed(
  study: Study,
  longer: Study,
  bands: Bands,
  front: Size,
) {
  require is_surveyed_earlier(study, longer), front <= line_end(study.slopes)
  claim rates_cover(study, bands) == rates_cover(longer, bands)
  claim if permitted_speeds(study, bands) returns given {
    if permitted_speeds(longer, bands) returns surveyed {
      given[front].speed == surveyed[front + study.train.length].speed
    }
  }

  // The two have the same pulls and limits, so each is at least as hard as the other.
  an_earlier_survey_has_the_same_pulls(study, longer)
  if rates_cover(study, bands) {
    shift = study.train.length
    a_harder_line_allows_no_more(study, longer, bands, front, shift)
    a_harder_line_allows_no_more(longer, study, bands, front + shift, -shift)
  }
}

// Whether `alone` is `study` with no restriction or station but `cause`.
spec fn has_only(cause: Size?, study: Study, alone: Study) -> Bool {
  alone.train == study.train
    and alone.slopes == study.slopes
    and alone.rise_behind == study.rise_behind
    and if cause is some(index) {
      index < study.all_restrictions().size
        and alone.all_restrictions() == [study.all_restrictions()[index]]
    } else {
      alone.all_restrictions().size == 0
    }
}

pub proof fn the_cause_gives_the_speed_by_itself(
  study: Study,
  alone: Study,
  bands: Bands,
  front: Size,
) {
  require rates_cover(study, bands), front <= line_end(study.slopes)
  claim if permitted_speeds(study, bands) returns all {
    if has_only(all[front].cause, study, alone) and permitted_speeds(alone, bands) returns own {
      own[front].speed == all[front].speed
    }
  }

  if permitted_speeds(study, bands) returns all and has_only(all[front].cause, study, alone) {
    tightening_never_raises_a_speed(alone, study, bands, front)
    the_cause_allows_no_more(study, alone, bands, front, all[front])
  }
}
