// What holds under the whole train, for each whole metre that its front can be at.
import ./cause { Permitted }
import ./study { Permille, Position, Restriction, Slope, Slopes, Speed, Train, line_end }

// How hard gravity pulls a train forward, in mm/s². It's negative uphill.
pub type Pull = Decimal(6) where -9807 <= it <= 9807

// Whether the front has reached the restriction at `first`, and the rear hasn't cleared it at
// `last`. A station applies if the front is at it at `first`, so no train can run on through it.
pub spec fn applies(restriction: Restriction, train: Train, first: Int, last: Int) -> Bool {
  restriction.from <= first
    and if restriction.is_station {
      first <= restriction.to
    } else {
      last - train.length <= restriction.to
    }
}

// Whether a limit is the speed of what it names as its cause.
pub spec fn is_due(
  limit: Permitted,
  restrictions: [Restriction],
  train: Train,
  first: Int,
  last: Int,
) -> Bool {
  index = limit.cause else return limit.speed == train.top_speed
  index < restrictions.size
    and applies(restrictions[index], train, first, last)
    and restrictions[index].speed == limit.speed
}

// Whether `cause` is the one to name for a train at `front`, of the limits that apply from `first`
// to `last`. That's the lowest, then the top speed, then the nearest, and then the first listed.
pub spec fn comes_first(
  cause: Size?,
  restrictions: [Restriction],
  train: Train,
  front: Int,
  first: Int,
  last: Int,
) -> Bool {
  index = cause else return every other in restrictions {
    if applies(other, train, first, last) { train.top_speed <= other.speed }
  }

  named = restrictions.get(index) else return false
  applies(named, train, first, last)
    and named.speed < train.top_speed
    and every at, other in restrictions {
      if applies(other, train, first, last) and other.speed <= named.speed {
        further = max(other.from, front) - max(named.from, front)
        other.speed == named.speed and (further > 0 or (further == 0 and index <= at))
      }
    }
}

// Whether a limit has to apply just with the front at a position, or all the way to the next one.
pub type Span = at_position | until_next

// Where the front is when a span that begins at `first` ends.
pub spec fn last_of(span: Span, first: Int, end: Position) -> Int {
  match span {
    :at_position => first
    :until_next => min(first + 1, end)
  }
}

// Returns the lowest limit on any part of the train, over the span that begins at each position.
pub fn limits(
  restrictions: [Restriction],
  train: Train,
  end: Position,
  span: Span,
) -> List<Permitted> {
  claim result.size == end + 1
  claim every front, limit in result {
    limit.speed <= train.top_speed
      and is_due(limit, restrictions, train, front, last_of(span, front, end))
  }

  claim every front, limit in result {
    every restriction in restrictions {
      if applies(restriction, train, front, last_of(span, front, end)) {
        limit.speed <= restriction.speed
      }
    }
  }

  claim every front, limit in result {
    comes_first(limit.cause, restrictions, train, front, front, last_of(span, front, end))
  }

  var lowest = List.filled(end + 1, Permitted { speed: train.top_speed, cause: none })
  for index, restriction in restrictions {
    cleared = restriction.to + train.length
    last = if restriction.is_station {
      min(restriction.to, end)
    } else if cleared < end {
      if span is :until_next { cleared - 1 } else { cleared }
    } else {
      end
    }

    for front in restriction.from..last + 1 {
      if restriction.speed < lowest[front].speed {
        lowest[front] = Permitted { speed: restriction.speed, cause: index }
      }
    }
  }

  lowest
}

// Of the restrictions that have the speed of `first_listed`, and aren't cleared by `last`, returns
// the nearest to `front`.
pub fn nearest_like(
  first_listed: Size,
  restrictions: [Restriction],
  train: Train,
  front: Int,
  last: Int,
) -> Size {
  claim every first: Position {
    if front <= first and comes_first(first_listed, restrictions, train, first, first, last) {
      comes_first(result, restrictions, train, front, first, last)
    }
  }

  var nearest = first_listed
  for index, other in restrictions {
    best = restrictions[nearest]
    if best.from <= front { break }
    if other.speed == best.speed and other.from < best.from and last <= other.to + train.length {
      // A nearer station is behind the train, or the train would have met it first.
      if not other.is_station { nearest = index }
    }
  }

  nearest
}

pub fn pull_of(rise: Permille) -> Pull {
  // It's exact. Gravity is 9.80665 m/s², and a rise's units are ten-thousandths.
  claim result.units * 10_000 == -rise.units * 9_806_650_000

  Pull.units(-rise.units * 980_665)
}

// Returns whole mm/s², as the braking rates are. A stronger pull means a lower speed.
pub fn rounded_up(pull: Pull) -> Int {
  claim (result - 1) * 1_000_000 < pull.units <= result * 1_000_000

  pull.units.ceil_div(1_000_000)
}

// Whether any of the train is on the slope while its front moves on by a metre.
pub spec fn is_under(slope: Slope, train: Train, front: Int) -> Bool {
  slope.from < front + 1 and front - train.length < slope.to
}

// Returns the pull of the most downhill slope under the train, which is safe however it's loaded.
// The slope behind 0 m is under it until its rear reaches 0 m.
pub fn pulls(slopes: Slopes, rise_behind: Permille?, train: Train) -> List<Pull> {
  claim result.size == line_end(slopes) + 1
  claim every front, pull in result {
    every slope in slopes {
      if is_under(slope, train, front) { pull >= pull_of(slope.rise) }
    }
  }

  claim every front, pull in result {
    if rise_behind is some(rise) and front < train.length { pull >= pull_of(rise) }
  }

  claim every front, pull in result {
    (rise_behind is some(rise) and front < train.length and pull == pull_of(rise))
      or any slope in slopes {
        is_under(slope, train, front) and pull == pull_of(slope.rise)
      }
  }

  // The slopes have no gaps, so one of them reaches each item.
  var strongest = List.filled(line_end(slopes) + 1, pull_of(1000))
  for slope in slopes {
    pull = pull_of(slope.rise)
    for front in slope.from..min(slope.to + train.length, strongest.size) {
      strongest[front] = max(strongest[front], pull)
    }
  }

  prove every front, pull in strongest {
    pull == pull_of(1000) or any slope in slopes {
      is_under(slope, train, front) and pull == pull_of(slope.rise)
    }
  }

  // So an item that was never raised is a slope's pull too.
  prove every front in 0..strongest.size {
    any slope in slopes { is_under(slope, train, front) }
  }

  if rise_behind is some(rise) {
    for front in 0..min(train.length, strongest.size) {
      strongest[front] = max(strongest[front], pull_of(rise))
    }
  }

  strongest
}
