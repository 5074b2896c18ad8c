// The rules in README.md that compare the new speeds of two studies. Those about one study are the
// claims on `permitted_speeds`, and the lemmas that lead to these are in proofs/profile.stet.
part of profile

// Whether causes have only been lowered, lengthened or added, in any order. A station can't take a
// restriction's place, since it doesn't hold the rear.
spec fn is_tightened(before: [Cause], after: [Cause]) -> Bool {
  every loose in before {
    any tight in after {
      tight.speed() <= loose.speed()
        and tight.from() <= loose.from()
        and tight.to() >= loose.to()
        and (loose is :station(_) or tight is :restriction(_))
    }
  }
}

pub proof fn tightening_never_raises_a_speed(
  before: Study,
  after: Study,
  bands: Bands,
  front: Size,
) {
  require after.train == before.train, after.slopes == before.slopes
  require after.rise_behind == before.rise_behind
  require is_tightened(causes_of(before), causes_of(after))
  require rates_cover(before, bands), front <= line_end(before.slopes)
  claim if permitted_speeds(after, bands) returns lower {
    if permitted_speeds(before, bands) returns higher { lower[front].speed <= higher[front].speed }
  }

  a_harder_line_allows_no_more(after, before, bands, front, 0)
}

// Whether `after` is `before` with tighter restrictions, and no other change that the new speeds
// depend on.
pub spec fn only_tightens(before: Study, after: Study, bands: Bands) -> Bool {
  after.train == before.train
    and after.slopes == before.slopes
    and after.rise_behind == before.rise_behind
    and after.stations == before.stations
    and is_tightened(causes_of(before), causes_of(after))
    and rates_cover(before, bands)
}

// Whether `after` is `before` with slopes that are at least as far downhill at every metre, however
// they're divided, and no other change that the new speeds depend on.
pub spec fn only_steepens(before: Study, after: Study, bands: Bands) -> Bool {
  after.train == before.train
    and after.restrictions == before.restrictions
    and after.stations == before.stations
    and line_end(after.slopes) == line_end(before.slopes)
    and rates_cover(before, bands)
    and rates_cover(after, bands)
    and every gentle in before.slopes {
      every steep in after.slopes {
        if steep.from < gentle.to and gentle.from < steep.to { steep.rise <= gentle.rise }
      }
    }
    and if before.rise_behind is some(gentle) {
      after.rise_behind is some(steep) and steep <= gentle
    }
}

pub proof fn a_steeper_descent_never_raises_a_speed(
  before: Study,
  after: Study,
  bands: Bands,
  front: Size,
) {
  require only_steepens(before, after, bands), front <= line_end(before.slopes)
  claim if permitted_speeds(after, bands) returns lower {
    if permitted_speeds(before, bands) returns higher { lower[front].speed <= higher[front].speed }
  }

  prove every at, pull in pulls_of(before) { pulls_of(after)[at] >= pull } by {
    a_steeper_descent_pulls_harder(before, after, bands, at)
  }

  a_harder_line_allows_no_more(after, before, bands, front, 0)
}

// Whether `calling` has the train, slopes and stations of `study`, and a station `added` too.
spec fn adds_station(study: Study, calling: Study, added: Station) -> Bool {
  calling.train == study.train
    and calling.slopes == study.slopes
    and calling.rise_behind == study.rise_behind
    and calling.stations.has(added)
    and every station in study.stations { calling.stations.has(station) }
    and every station in calling.stations { station == added or study.stations.has(station) }
}

pub proof fn a_station_lowers_speeds_only_up_to_itself(
  study: Study,
  calling: Study,
  added: Station,
  bands: Bands,
  front: Size,
) {
  require adds_station(study, calling, added), calling.restrictions == study.restrictions
  require rates_cover(study, bands), front <= line_end(study.slopes)
  claim if permitted_speeds(calling, bands) returns lower {
    if permitted_speeds(study, bands) returns higher {
      lower[front].speed <= higher[front].speed
        and (front <= added.at or lower[front].speed == higher[front].speed)
    }
  }

  a_harder_line_allows_no_more(calling, study, bands, front, 0)
  if front > added.at {
    a_harder_line_allows_no_more(study, calling, bands, front, 0)
  }
}

// Up to a station, the speeds are those from which a train could stop for a 0 km/h restriction
// there.
pub proof fn a_station_ahead_is_a_stop(
  study: Study,
  calling: Study,
  added: Station,
  stop: Restriction,
  bands: Bands,
  front: Size,
) {
  require adds_station(study, calling, added), study.restrictions == [stop] + calling.restrictions
  require stop.from == added.at, stop.to == added.at, stop.speed == 0
  require rates_cover(study, bands), front <= added.at <= line_end(study.slopes)
  claim if permitted_speeds(calling, bands) returns given {
    if permitted_speeds(study, bands) returns stopped { given[front].speed == stopped[front].speed }
  }

  a_station_has_a_stops_limits(study, calling, added, stop, :at_position)
  a_station_has_a_stops_limits(study, calling, added, stop, :until_next)
  nothing_beyond_a_stop_matters(study, calling, bands, front, added.at)
}

pub proof fn the_slope_behind_never_raises_a_speed(study: Study, bands: Bands, front: Size) {
  require rates_cover(study, bands), front <= line_end(study.slopes)

  spec without = Study { ..study, rise_behind: none }

  // Nor does it change one that the report's warning leaves out.
  claim if permitted_speeds(study, bands) returns lower {
    if permitted_speeds(without, bands) returns higher {
      lower[front].speed <= higher[front].speed
        and (front < study.train.length or lower[front].speed == higher[front].speed)
    }
  }

  a_harder_line_allows_no_more(study, without, bands, front, 0)
  if front >= study.train.length {
    a_harder_line_allows_no_more(without, study, bands, front, 0)
  }
}

// Whether `longer` is the same line, surveyed from a train's length earlier on the slope behind it.
spec fn is_surveyed_earlier(study: Study, longer: Study) -> Bool {
  shift = study.train.length
  longer.train == study.train
    and longer.rise_behind is none
    and longer.slopes.size == study.slopes.size + 1
    and study.rise_behind == longer.slopes[0].rise
    and causes_of(longer).size == causes_of(study).size
    and every i, slope in study.slopes {
      moved = longer.slopes[i + 1]
      moved.from == slope.from + shift and moved.to == slope.to + shift and moved.rise == slope.rise
    }
    and every i, given in causes_of(study) {
      moved = causes_of(longer)[i]
      moved.from() == given.from() + shift
        and moved.to() == given.to() + shift
        and moved.speed() == given.speed()
        and (moved is :station(_)) == (given is :station(_))
    }
}

pub proof fn the_slope_behind_counts_as_if_surveyed(
  study: Study,
  longer: Study,
  bands: Bands,
  front: Size,
) {
  require is_surveyed_earlier(study, longer), front <= line_end(study.slopes)
  claim rates_cover(study, bands) == rates_cover(longer, bands)
  claim if rates_cover(study, bands) and permitted_speeds(study, bands) returns given {
    if permitted_speeds(longer, bands) returns surveyed {
      given[front].speed == surveyed[front + study.train.length].speed
    }
  }

  // The two have the same pulls and limits, so each is at least as hard as the other.
  an_earlier_survey_has_the_same_pulls(study, longer)
  if rates_cover(study, bands) {
    shift = study.train.length
    a_harder_line_allows_no_more(study, longer, bands, front, shift)
    a_harder_line_allows_no_more(longer, study, bands, front + shift, -shift)
  }
}

// Whether `alone` is `study` with no restriction or station but `cause`.
spec fn has_only(cause: CauseId?, study: Study, alone: Study) -> Bool {
  alone.train == study.train
    and alone.slopes == study.slopes
    and alone.rise_behind == study.rise_behind
    and if cause is some(id) {
      id < causes_of(study).size and causes_of(alone) == [causes_of(study)[id]]
    } else {
      causes_of(alone).size == 0
    }
}

pub proof fn the_cause_gives_the_speed_by_itself(
  study: Study,
  alone: Study,
  bands: Bands,
  front: Size,
) {
  require rates_cover(study, bands), front <= line_end(study.slopes)
  claim if permitted_speeds(study, bands) returns all {
    if has_only(all[front].cause, study, alone) and permitted_speeds(alone, bands) returns own {
      own[front].speed == all[front].speed
    }
  }

  if permitted_speeds(study, bands) returns all and has_only(all[front].cause, study, alone) {
    tightening_never_raises_a_speed(alone, study, bands, front)
    the_cause_allows_no_more(study, alone, bands, front, all[front])
  }
}
