// Lemmas for `permitted_speeds`, and for the rules in rules/profile.stet and rules/timing.stet. In
// order, they show that:
// - the braking curve keeps to the top speed, each restriction and each station
// - a line with tighter restrictions or steeper descents allows no more
// - the slope behind 0 m pulls as it would in an earlier survey
// - up to a station, the speeds are those that a 0 km/h restriction would give
// - what's named for a speed would hold a train to it with no others
// - tightening a restriction never makes a station the cause of a stop
part of profile

// What the loop in `permitted_speeds` knows about each speed that it has found.
spec fn is_settled(
  permitted: Permitted,
  front: Size,
  course: [Segment],
  study: Study,
  bands: Bands,
) -> Bool {
  front < course.size
    and is_explained(permitted, front, course, study, bands)
    and permitted.speed <= braking.speed_of(course[front].curve.square)
    and every speed: Speed {
      (speed <= permitted.speed)
        == reaction.can_react(course[front..], bands, study.train.reaction, speed)
    }
}

proof fn the_curve_keeps_to_each_limit(study: Study, bands: Bands) {
  require rates_cover(study, bands)

  spec course = course_of(causes_of(study), study.train, pulls_of(study), bands)

  claim every here in course {
    here.curve.square <= braking.square_of(study.train.top_speed)
  }

  claim every front, here in course {
    every restriction in study.restrictions {
      if restriction.from <= front <= restriction.to + study.train.length {
        braking.speed_of(here.curve.square) <= restriction.speed
      }
    }
  }

  claim every station in study.stations {
    if station.at < course.size { course[station.at].curve.square == 0 }
  }
}

// It compares each position of `hard` with the one that's `shift` metres further along `easy`.
proof fn a_harder_line_allows_no_more(
  hard: Study,
  easy: Study,
  bands: Bands,
  front: Size,
  shift: Int,
) {
  spec end = line_end(hard.slopes)
  spec strong = pulls_of(hard)
  spec weak = pulls_of(easy)

  require rates_cover(hard, bands), rates_cover(easy, bands), easy.train == hard.train
  require line_end(easy.slopes) == end + shift, front <= end, front + shift >= 0
  require every at in front..end + 1 { strong[at] >= weak[at + shift] }
  require every loose in causes_of(easy) {
    (loose is :station(passed) and passed.at < front + shift) or any tight in causes_of(hard) {
      tight.speed() <= loose.speed()
        and tight.from() + shift <= loose.from()
        and tight.to() + shift >= loose.to()
        and (loose is :station(_) or tight is :restriction(_))
    }
  }

  claim if permitted_speeds(hard, bands) returns lower {
    if permitted_speeds(easy, bands) returns higher {
      lower[front].speed <= higher[front + shift].speed
    }
  }

  low_limits = track.limits(causes_of(hard), hard.train, end, :at_position)
  high_limits = track.limits(causes_of(easy), easy.train, end + shift, :at_position)
  braking.a_harder_line_has_a_lower_curve(
    low_limits, high_limits, strong, weak, bands, front, shift,
  )
  reaction.a_higher_curve_is_safe_too(
    course_of(causes_of(hard), hard.train, strong, bands)[front..],
    course_of(causes_of(easy), easy.train, weak, bands)[front + shift..],
    bands,
    hard.train.reaction,
  )
}

proof fn a_steeper_descent_pulls_harder(before: Study, after: Study, bands: Bands, front: Size) {
  require only_steepens(before, after, bands), front <= line_end(before.slopes)
  claim pulls_of(after)[front] >= pulls_of(before)[front]

  // The first metre of a slope that's under the train is in one of the steeper slopes too.
  prove every gentle in before.slopes {
    if track.is_under(gentle, before.train, front) {
      first = max(gentle.from, front - before.train.length)
      any steep in after.slopes { steep.from <= first < steep.to }
    }
  }
}

proof fn an_earlier_survey_has_the_same_pulls(study: Study, longer: Study) {
  require is_surveyed_earlier(study, longer)
  claim every front, pull in pulls_of(study) {
    pull == pulls_of(longer)[front + study.train.length]
  }
}

proof fn the_causes_are_of_both_kinds(study: Study) {
  spec causes = causes_of(study)

  claim every given in study.restrictions { causes.has(:restriction(given)) }
  claim every station in study.stations { causes.has(:station(station)) }
  claim every cause in causes {
    match cause {
      :station(station) => study.stations.has(station)
      :restriction(given) => study.restrictions.has(given)
    }
  }
}

// Whether two studies have the same limits up to `stop`, and 0 km/h there.
spec fn agree_until(one: Study, other: Study, stop: Size, span: Span) -> Bool {
  end = line_end(one.slopes)
  braking.agree_until(
    track.limits(causes_of(one), one.train, end, span),
    track.limits(causes_of(other), other.train, end, span),
    stop,
  )
}

proof fn a_station_has_a_stops_limits(
  study: Study,
  calling: Study,
  added: Station,
  stop: Restriction,
  span: Span,
) {
  require adds_station(study, calling, added), study.restrictions == [stop] + calling.restrictions
  require stop.from == added.at, stop.to == added.at, stop.speed == 0
  require added.at <= line_end(study.slopes)
  claim agree_until(study, calling, added.at, span)

  the_causes_are_of_both_kinds(study)
  the_causes_are_of_both_kinds(calling)
}

proof fn nothing_beyond_a_stop_matters(
  one: Study,
  other: Study,
  bands: Bands,
  front: Size,
  stop: Size,
) {
  require other.train == one.train, other.slopes == one.slopes
  require other.rise_behind == one.rise_behind, rates_cover(one, bands)
  require agree_until(one, other, stop, :at_position), agree_until(one, other, stop, :until_next)
  require front <= stop
  claim if permitted_speeds(one, bands) returns first {
    if permitted_speeds(other, bands) returns second { first[front].speed == second[front].speed }
  }

  end = line_end(one.slopes)
  pulls = pulls_of(one)
  braking.curves_agree_until_a_stop(
    track.limits(causes_of(one), one.train, end, :at_position),
    track.limits(causes_of(other), other.train, end, :at_position),
    pulls,
    bands,
    stop,
  )
  reaction.speeds_agree_until_a_stop(
    course_of(causes_of(one), one.train, pulls, bands)[front..],
    course_of(causes_of(other), other.train, pulls, bands)[front..],
    bands,
    one.train.reaction,
    stop - front,
  )
}

proof fn the_cause_keeps_its_obstacle(
  study: Study,
  alone: Study,
  pulls: [Pull],
  bands: Bands,
  front: Size,
  cause: CauseId?,
  met: Obstacle,
) {
  require has_only(cause, study, alone), pulls.size == line_end(study.slopes) + 1
  require every pull in pulls { braking.holds(bands, pull) }

  spec all = course_of(causes_of(study), study.train, pulls, bands)
  spec kept = course_of(causes_of(alone), alone.train, pulls, bands)

  require is_cause(cause, met, front, all, causes_of(study), study.train)

  claim reaction.still_has(all[front..], kept[front..], met)

  end = pulls.size - 1
  if met is :curve(ahead) {
    at = min(front + ahead, end)
    limits = track.limits(causes_of(study), study.train, end, :at_position)
    own_limits = track.limits(causes_of(alone), alone.train, end, :at_position)
    braking.a_curve_needs_only_its_cause(limits, own_limits, pulls, bands, at)
  }
}

proof fn the_cause_allows_no_more(
  study: Study,
  alone: Study,
  bands: Bands,
  front: Size,
  permitted: Permitted,
) {
  require rates_cover(study, bands), has_only(permitted.cause, study, alone)

  spec pulls = pulls_of(study)
  spec all = course_of(causes_of(study), study.train, pulls, bands)
  spec kept = course_of(causes_of(alone), alone.train, pulls, bands)
  spec delay = study.train.reaction

  require is_explained(permitted, front, all, study, bands)

  spec is_highest = permitted.speed == 1000
    or not reaction.can_react(kept[front..], bands, delay, permitted.speed + 0.1)
  claim is_highest

  prove every met: Obstacle {
    if is_cause(permitted.cause, met, front, all, causes_of(study), study.train)
        and reaction.is_held_by(all[front..], bands, delay, permitted.speed, met) {
      is_highest
    }
  } by {
    the_cause_keeps_its_obstacle(study, alone, pulls, bands, front, permitted.cause, met)
    reaction.a_speed_needs_only_its_obstacle(
      all[front..],
      kept[front..],
      bands,
      delay,
      permitted.speed,
      met,
    )
  }
}

// If a station is named for a speed of 0, it was before the restrictions were tightened.
pub proof fn tightening_never_blames_a_station(
  before: Study,
  after: Study,
  bands: Bands,
  front: Size,
) {
  require only_tightens(before, after, bands), front <= line_end(before.slopes)
  claim if permitted_speeds(after, bands) returns lower {
    if permitted_speeds(before, bands) returns higher {
      lower[front].speed <= higher[front].speed
        and if lower[front].speed == 0
            and lower[front].cause is some(index)
            and index < after.stations.size {
              higher[front] == lower[front]
            }
    }
  }

  tightening_never_raises_a_speed(before, after, bands, front)
  if permitted_speeds(after, bands) returns lower
      and permitted_speeds(before, bands) returns higher {
    if lower[front].speed == 0
        and lower[front].cause is some(index)
        and index < after.stations.size {
      a_station_stays_named(before, after, bands, front, index, higher[front])
    }
  }
}

proof fn a_station_keeps_its_obstacle(
  before: Study,
  after: Study,
  bands: Bands,
  front: Size,
  index: Size,
  met: Obstacle,
) {
  require only_tightens(before, after, bands), index < after.stations.size

  spec pulls = pulls_of(before)
  spec low = course_of(causes_of(after), after.train, pulls, bands)
  spec high = course_of(causes_of(before), before.train, pulls, bands)

  require is_cause(index, met, front, low, causes_of(after), after.train)

  claim reaction.is_no_higher(low[front..], high[front..])
  claim reaction.still_has(low[front..], high[front..], met)
  claim if reaction.is_in_a_stop(high[front]) { reaction.is_in_a_stop(low[front]) }
  claim if reaction.is_in_a_stop(low[front]) and met == :curve(0) {
    reaction.is_in_a_stop(high[front])
  }

  claim every cause: CauseId? {
    if is_cause(cause, met, front, high, causes_of(before), before.train) { cause == index }
  }

  end = pulls.size - 1
  tight = track.limits(causes_of(after), after.train, end, :at_position)
  loose = track.limits(causes_of(before), before.train, end, :at_position)
  braking.a_harder_line_has_a_lower_curve(tight, loose, pulls, pulls, bands, front, 0)
  prove causes_of(before)[index] == causes_of(after)[index]
  if met is :curve(ahead) {
    braking.a_curve_keeps_its_cause(tight, loose, pulls, bands, min(front + ahead, end))
  }
}

proof fn a_station_stays_named(
  before: Study,
  after: Study,
  bands: Bands,
  front: Size,
  index: Size,
  permitted: Permitted,
) {
  require only_tightens(before, after, bands), index < after.stations.size

  spec pulls = pulls_of(before)
  spec low = course_of(causes_of(after), after.train, pulls, bands)
  spec high = course_of(causes_of(before), before.train, pulls, bands)
  spec delay = before.train.reaction

  require is_explained(Permitted { speed: 0, cause: index }, front, low, after, bands)
  require is_explained(permitted, front, high, before, bands)
  require reaction.can_react(high[front..], bands, delay, 0.1) == (permitted.speed > 0)

  spec is_named = permitted == Permitted { speed: 0, cause: index }
  claim is_named

  prove every met: Obstacle {
    if is_cause(index, met, front, low, causes_of(after), after.train)
        and reaction.is_held_by(low[front..], bands, delay, 0, met) {
      is_named
    }
  } by {
    a_station_keeps_its_obstacle(before, after, bands, front, index, met)
    reaction.a_speed_needs_only_its_obstacle(low[front..], high[front..], bands, delay, 0, met)
    prove permitted.speed == 0
    prove every other: Obstacle {
      if reaction.is_held_by(high[front..], bands, delay, 0, other) { other == met }
    } by {
      reaction.an_obstacle_stays_first(low[front..], high[front..], bands, delay, met, other)
    }
  }
}
