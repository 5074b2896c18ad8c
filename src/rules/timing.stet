// The rules in README.md that compare the run times of two studies. Those about one run are the
// claims on `run_time`, and the lemmas that lead to these are in proofs/timing.stet.
part of timing

// This is about the run that ends at the station with this `index`.
pub proof fn tightening_never_shortens_or_unblocks_a_run(
  before: Study,
  after: Study,
  bands: Bands,
  index: Size,
  acceleration: Acceleration,
) {
  require profile.only_tightens(before, after, bands), 0 < index < before.stations.size

  spec from = before.stations[index - 1].at
  spec to = before.stations[index].at
  spec destination = id_of_station(index)

  require from < to <= line_end(before.slopes)

  claim if profile.permitted_speeds(after, bands) returns lower {
    if profile.permitted_speeds(before, bands) returns higher {
      if run_time(lower[from..to + 1], destination, acceleration) returns some(longer) {
        if run_time(higher[from..to + 1], destination, acceleration) returns time {
          time is some(shorter) and shorter <= longer
        }
      }
    }
  }

  if profile.permitted_speeds(after, bands) returns lower
      and profile.permitted_speeds(before, bands) returns higher {
    prove every at in from..to + 1 { is_no_easier(lower[at], higher[at], destination) } by {
      profile.tightening_never_blames_a_station(before, after, bands, at)
    }

    a_harder_run_is_no_quicker(lower[from..to + 1], higher[from..to + 1], destination, acceleration)
  }
}

// Either run may be blocked, and then there's nothing to compare.
pub proof fn a_steeper_descent_never_shortens_a_run(
  before: Study,
  after: Study,
  bands: Bands,
  index: Size,
  acceleration: Acceleration,
) {
  require profile.only_steepens(before, after, bands), 0 < index < before.stations.size

  spec from = before.stations[index - 1].at
  spec to = before.stations[index].at
  spec destination = id_of_station(index)

  require from < to <= line_end(before.slopes)

  claim if profile.permitted_speeds(after, bands) returns lower {
    if profile.permitted_speeds(before, bands) returns higher {
      if run_time(lower[from..to + 1], destination, acceleration) returns some(longer) {
        if run_time(higher[from..to + 1], destination, acceleration) returns some(shorter) {
          shorter <= longer
        }
      }
    }
  }

  if profile.permitted_speeds(after, bands) returns lower
      and profile.permitted_speeds(before, bands) returns higher {
    prove every at in from..to + 1 { lower[at].speed <= higher[at].speed } by {
      profile.a_steeper_descent_never_raises_a_speed(before, after, bands, at)
    }

    a_slower_run_is_no_quicker(lower[from..to + 1], higher[from..to + 1], destination, acceleration)
  }
}
