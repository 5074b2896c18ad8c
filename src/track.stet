// What holds under the whole train, for each whole metre that its front can be at.
import ./cause { Cause, CauseId, Permitted, Span, applies, last_of }
import ./study { Permille, Position, Slope, Slopes, Speed, Train, line_end }

// How hard gravity pulls a train forward, in mm/s². It's negative uphill.
pub type Pull = Decimal(6) where -9807 <= it <= 9807

// Whether a limit is the speed of what it names as its cause.
pub spec fn is_due(limit: Permitted, causes: [Cause], train: Train, first: Int, last: Int) -> Bool {
  id = limit.cause else return limit.speed == train.top_speed
  id < causes.size and applies(causes[id], train, first, last) and causes[id].speed() == limit.speed
}

// Whether `cause` is the one to name for a train at `front`, of the limits that apply from `first`
// to `last`. That's the lowest, then the top speed, then the nearest, and then the first listed.
pub spec fn comes_first(
  cause: CauseId?,
  causes: [Cause],
  train: Train,
  front: Int,
  first: Int,
  last: Int,
) -> Bool {
  id = cause else return every other in causes {
    if applies(other, train, first, last) { train.top_speed <= other.speed() }
  }

  named = causes.get(id) else return false
  applies(named, train, first, last)
    and named.speed() < train.top_speed
    and every other_id, other in causes {
      if applies(other, train, first, last) and other.speed() <= named.speed() {
        further = max(other.from(), front) - max(named.from(), front)
        other.speed() == named.speed() and (further > 0 or (further == 0 and id <= other_id))
      }
    }
}

// Returns the lowest limit on any part of the train, over the span that begins at each position.
pub fn limits(causes: [Cause], train: Train, end: Position, span: Span) -> List<Permitted> {
  claim result.size == end + 1
  claim every front, limit in result {
    limit.speed <= train.top_speed
      and is_due(limit, causes, train, front, last_of(span, front, end))
  }

  claim every front, limit in result {
    every cause in causes {
      if applies(cause, train, front, last_of(span, front, end)) { limit.speed <= cause.speed() }
    }
  }

  claim every front, limit in result {
    comes_first(limit.cause, causes, train, front, front, last_of(span, front, end))
  }

  var lowest = List.filled(end + 1, Permitted { speed: train.top_speed, cause: none })
  for id, cause in causes {
    speed = cause.speed()
    for front in cause.from()..cause.last_front(train, end, span) + 1 {
      if speed < lowest[front].speed { lowest[front] = Permitted { speed, cause: id } }
    }
  }

  lowest
}

// Of the causes that have the speed of `first_listed`, and apply from `first` until the next
// position, returns the nearest to `front`.
pub fn nearest_like(
  first_listed: CauseId,
  causes: [Cause],
  train: Train,
  end: Position,
  front: Int,
  first: Int,
) -> CauseId {
  spec last = last_of(:until_next, first, end)
  claim if front <= first <= end and comes_first(first_listed, causes, train, first, first, last) {
    comes_first(result, causes, train, front, first, last)
  }

  speed = causes[first_listed].speed()
  var nearest = first_listed, nearest_from = causes[first_listed].from()
  for id, other in causes {
    invariant nearest < causes.size and nearest_from == causes[nearest].from()

    if nearest_from <= front { break }

    // This loop can be most of a run, and is quickest with the position tested first.
    if other.from() < nearest_from
        and other.speed() == speed
        and first <= other.last_front(train, end, :until_next) {
      nearest = id
      nearest_from = other.from()
    }
  }

  nearest
}

pub fn pull_of(rise: Permille) -> Pull {
  // It's exact. Gravity is 9.80665 m/s², and a rise's units are ten-thousandths.
  claim result.units * 10_000 == -rise.units * 9_806_650_000

  Pull.units(-rise.units * 980_665)
}

// Returns whole mm/s², as the braking rates are. A stronger pull means a lower speed.
pub fn rounded_up(pull: Pull) -> Int {
  claim (result - 1) * 1_000_000 < pull.units <= result * 1_000_000

  pull.units.ceil_div(1_000_000)
}

// Whether any of the train is on the slope while its front moves on by a metre.
pub spec fn is_under(slope: Slope, train: Train, front: Int) -> Bool {
  slope.from < front + 1 and front - train.length < slope.to
}

// Returns the pull of the most downhill slope under the train, which is safe however it's loaded.
// The slope behind 0 m is under it until its rear reaches 0 m.
pub fn pulls(slopes: Slopes, rise_behind: Permille?, train: Train) -> List<Pull> {
  claim result.size == line_end(slopes) + 1
  claim every front, pull in result {
    every slope in slopes {
      if is_under(slope, train, front) { pull >= pull_of(slope.rise) }
    }
  }

  claim every front, pull in result {
    if rise_behind is some(rise) and front < train.length { pull >= pull_of(rise) }
  }

  claim every front, pull in result {
    (rise_behind is some(rise) and front < train.length and pull == pull_of(rise))
      or any slope in slopes {
        is_under(slope, train, front) and pull == pull_of(slope.rise)
      }
  }

  // The slopes have no gaps, so one of them reaches each item.
  var strongest = List.filled(line_end(slopes) + 1, pull_of(1000))
  for slope in slopes {
    pull = pull_of(slope.rise)
    for front in slope.from..min(slope.to + train.length, strongest.size) {
      strongest[front] = max(strongest[front], pull)
    }
  }

  prove every front, pull in strongest {
    pull == pull_of(1000) or any slope in slopes {
      is_under(slope, train, front) and pull == pull_of(slope.rise)
    }
  }

  // So an item that was never raised is a slope's pull too.
  prove every front in 0..strongest.size {
    any slope in slopes { is_under(slope, train, front) }
  }

  if rise_behind is some(rise) {
    for front in 0..min(train.length, strongest.size) {
      strongest[front] = max(strongest[front], pull_of(rise))
    }
  }

  strongest
}
