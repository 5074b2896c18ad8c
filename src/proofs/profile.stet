// Why the restriction that's named for a speed would hold a train to it with no others.
part of profile

proof fn the_cause_keeps_its_obstacle(
  study: Study,
  alone: Study,
  pulls: [Pull],
  bands: Bands,
  front: Size,
  cause: Size?,
  met: Obstacle,
) {
  require has_only(cause, study, alone), pulls.size == line_end(study.slopes) + 1
  require every pull in pulls { braking.holds(bands, pull) }

  spec all = course_of(study, pulls, bands)
  spec kept = course_of(alone, pulls, bands)

  require is_cause(cause, met, front, all, study)

  claim reaction.still_has(all[front..], kept[front..], met)

  end = pulls.size - 1
  if met is :curve(ahead) {
    at = min(front + ahead, end)
    limits = track.limits(study.restrictions, study.train, end)
    own_limits = track.limits(alone.restrictions, alone.train, end)
    braking.a_curve_needs_only_its_cause(limits, own_limits, pulls, bands, at)
  }
}

proof fn the_cause_allows_no_more(
  study: Study,
  alone: Study,
  bands: Bands,
  front: Size,
  permitted: Permitted,
) {
  require rates_cover(study, bands), has_only(permitted.cause, study, alone)

  spec pulls = pulls_of(study)
  spec all = course_of(study, pulls, bands)
  spec kept = course_of(alone, pulls, bands)
  spec delay = study.train.reaction

  require is_explained(permitted, front, all, study, bands)

  spec is_highest = permitted.speed == 1000
    or not reaction.can_react(kept[front..], bands, delay, permitted.speed + 0.1)
  claim is_highest

  prove every met: Obstacle {
    if is_cause(permitted.cause, met, front, all, study)
        and reaction.is_held_by(all[front..], bands, delay, permitted.speed, met) {
      is_highest
    }
  } by {
    the_cause_keeps_its_obstacle(study, alone, pulls, bands, front, permitted.cause, met)
    reaction.a_speed_needs_only_its_obstacle(
      all[front..],
      kept[front..],
      bands,
      delay,
      permitted.speed,
      met,
    )
  }
}
