// Why the restriction that's named for a speed would hold a train to it with no others, and why
// tighter restrictions and steeper descents never raise a speed.
part of profile

proof fn the_cause_keeps_its_obstacle(
  study: Study,
  alone: Study,
  pulls: [Pull],
  bands: Bands,
  front: Size,
  cause: Size?,
  met: Obstacle,
) {
  require has_only(cause, study, alone), pulls.size == line_end(study.slopes) + 1
  require every pull in pulls { braking.holds(bands, pull) }

  spec all = course_of(study, pulls, bands)
  spec kept = course_of(alone, pulls, bands)

  require is_cause(cause, met, front, all, study)

  claim reaction.still_has(all[front..], kept[front..], met)

  end = pulls.size - 1
  if met is :curve(ahead) {
    at = min(front + ahead, end)
    limits = track.limits(study.all_restrictions(), study.train, end)
    own_limits = track.limits(alone.all_restrictions(), alone.train, end)
    braking.a_curve_needs_only_its_cause(limits, own_limits, pulls, bands, at)
  }
}

proof fn the_cause_allows_no_more(
  study: Study,
  alone: Study,
  bands: Bands,
  front: Size,
  permitted: Permitted,
) {
  require rates_cover(study, bands), has_only(permitted.cause, study, alone)

  spec pulls = pulls_of(study)
  spec all = course_of(study, pulls, bands)
  spec kept = course_of(alone, pulls, bands)
  spec delay = study.train.reaction

  require is_explained(permitted, front, all, study, bands)

  spec is_highest = permitted.speed == 1000
    or not reaction.can_react(kept[front..], bands, delay, permitted.speed + 0.1)
  claim is_highest

  prove every met: Obstacle {
    if is_cause(permitted.cause, met, front, all, study)
        and reaction.is_held_by(all[front..], bands, delay, permitted.speed, met) {
      is_highest
    }
  } by {
    the_cause_keeps_its_obstacle(study, alone, pulls, bands, front, permitted.cause, met)
    reaction.a_speed_needs_only_its_obstacle(
      all[front..],
      kept[front..],
      bands,
      delay,
      permitted.speed,
      met,
    )
  }
}

// It compares each position of `hard` with the one that's `shift` metres further along `easy`.
proof fn a_harder_line_allows_no_more(
  hard: Study,
  easy: Study,
  bands: Bands,
  front: Size,
  shift: Int,
) {
  spec end = line_end(hard.slopes)
  spec strong = pulls_of(hard)
  spec weak = pulls_of(easy)

  require rates_cover(hard, bands), rates_cover(easy, bands), easy.train == hard.train
  require line_end(easy.slopes) == end + shift, front <= end, front + shift >= 0
  require every at in front..end + 1 { strong[at] >= weak[at + shift] }
  require every loose in easy.all_restrictions() {
    any tight in hard.all_restrictions() {
      tight.speed <= loose.speed
        and tight.from + shift <= loose.from
        and tight.to + shift >= loose.to
        and (loose.is_station or not tight.is_station)
    }
  }

  claim if permitted_speeds(hard, bands) returns lower {
    if permitted_speeds(easy, bands) returns higher {
      lower[front].speed <= higher[front + shift].speed
    }
  }

  low_limits = track.limits(hard.all_restrictions(), hard.train, end)
  high_limits = track.limits(easy.all_restrictions(), easy.train, end + shift)
  braking.a_harder_line_has_a_lower_curve(
    low_limits, high_limits, strong, weak, bands, front, shift,
  )
  reaction.a_higher_curve_is_safe_too(
    course_of(hard, strong, bands)[front..],
    course_of(easy, weak, bands)[front + shift..],
    bands,
    hard.train.reaction,
  )
}

proof fn an_earlier_survey_has_the_same_pulls(study: Study, longer: Study) {
  require is_surveyed_earlier(study, longer)
  claim every front, pull in pulls_of(study) {
    pull == pulls_of(longer)[front + study.train.length]
  }
}
