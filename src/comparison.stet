// Sets the two speed profiles side by side.
import ./cause { Cause, CauseId, Permitted }
import ./study { Kmh, Speed }

// What each calculation permits at one position. A list of these has one for each metre from 0.
pub data Point { older: Permitted, newer: Permitted }

pub fn pair(older: [Permitted], newer: [Permitted]) -> List<Point> {
  require older.size == newer.size
  claim result.size == newer.size
  claim every at, point in result { point.older == older[at] and point.newer == newer[at] }

  List.filled_by(newer.size, at => Point { older: older[at], newer: newer[at] })
}

pub fn Point.difference(self) -> Kmh { @newer.speed - @older.speed }

pub fn widest_difference(points: [Point]) -> Kmh {
  claim any point in points { result == point.newer.speed - point.older.speed }
  claim every point in points {
    (point.newer.speed - point.older.speed).abs() <= result.abs()
  }

  // Of equally wide differences, it's the first.
  claim any at, point in points {
    result == point.newer.speed - point.older.speed and every earlier in points[..at] {
      (earlier.newer.speed - earlier.older.speed).abs() < result.abs()
    }
  }

  widest = points.max_by(point => point.difference().abs()) else panic("a stretch isn't empty")
  widest.difference()
}

// The widest difference, in either direction, that still counts as the same.
pub type Tolerance = Kmh where 0 <= it <= 5

// What the new calculation allows, beside the older module.
pub type Mark = more | less | same

// No tolerance covers the difference between standing and moving.
spec fn exceeds(speed: Speed, other: Speed, tolerance: Tolerance) -> Bool {
  speed > other + tolerance or (speed > 0 and other == 0)
}

fn Point.mark(self, tolerance: Tolerance) -> Mark {
  claim (result is :more) == exceeds(@newer.speed, @older.speed, tolerance)
  claim (result is :less) == exceeds(@older.speed, @newer.speed, tolerance)

  widest = if @older.speed == 0 or @newer.speed == 0 { 0 } else { tolerance }
  if @difference().abs() <= widest { :same } else if @difference() > 0 { :more } else { :less }
}

// What sets a speed. A cause is given with where it is from the train's front.
pub type Governor = top_speed | ahead(CauseId) | here(CauseId) | behind(CauseId)

// Whether `named` is the speed's cause, and is where it says that it is.
pub spec fn governs(named: Governor, permitted: Permitted, causes: [Cause], front: Int) -> Bool {
  id = permitted.cause else return named is :top_speed
  cause = causes.get(id) else return false
  match named {
    :top_speed => false
    :ahead(given) => given == id and front < cause.from()
    :here(given) => given == id and cause.from() <= front <= cause.to()
    :behind(given) => given == id and cause.to() < front
  }
}

pub fn governor(permitted: Permitted, causes: [Cause], front: Int) -> Governor {
  claim governs(result, permitted, causes, front)

  id = permitted.cause else return :top_speed
  if front < causes[id].from() { return :ahead(id) }
  if front <= causes[id].to() { :here(id) } else { :behind(id) }
}

pub data Marking { mark: Mark, older: Governor, newer: Governor }

pub spec fn is_true_of(
  marking: Marking,
  point: Point,
  causes: [Cause],
  front: Int,
  tolerance: Tolerance,
) -> Bool {
  (marking.mark is :more) == exceeds(point.newer.speed, point.older.speed, tolerance)
    and (marking.mark is :less) == exceeds(point.older.speed, point.newer.speed, tolerance)
    and governs(marking.older, point.older, causes, front)
    and governs(marking.newer, point.newer, causes, front)
}

fn marking_at(point: Point, causes: [Cause], front: Int, tolerance: Tolerance) -> Marking {
  claim is_true_of(result, point, causes, front, tolerance)

  Marking {
    mark: point.mark(tolerance),
    older: governor(point.older, causes, front),
    newer: governor(point.newer, causes, front),
  }
}

// A run of positions that have the same marking, including both ends.
pub data Stretch { from: Size, to: Size, marking: Marking }

pub fn stretches(points: [Point], causes: [Cause], tolerance: Tolerance) -> List<Stretch> {
  require points.size > 0

  // They cover the line with no gap or overlap, and each is as long as it can be.
  claim result.size > 0 and result[0].from == 0 and result[result.size - 1].to == points.size - 1
  claim every i in 1..result.size {
    result[i].from == result[i - 1].to + 1 and result[i].marking != result[i - 1].marking
  }

  // A stretch's marking is true of every position in it.
  claim every stretch in result {
    stretch.from <= stretch.to < points.size and every at in stretch.from..=stretch.to {
      is_true_of(stretch.marking, points[at], causes, at, tolerance)
    }
  }

  var found = List<Stretch>()
  for at, point in points {
    marking = marking_at(point, causes, at, tolerance)
    if found.last()?.marking == marking {
      found[found.size - 1].to = at
    } else {
      found.push(Stretch { from: at, to: at, marking })
    }
  }

  found
}

// This takes no tolerance, since even an excess that counts as the same has to be reviewed.
pub fn positions_to_review(points: [Point]) -> List<Size> {
  claim every at, point in points { result.has(at) == (point.newer.speed > point.older.speed) }
  claim every at in result { at < points.size }
  claim every i in 1..result.size { result[i - 1] < result[i] }

  var positions = List<Size>()
  for at, point in points {
    if point.difference() > 0 { positions.push(at) }
  }

  positions
}
