// Prints a comparison as plain-text tables.
part rules/report, proofs/report

import unicode
import ./cause { Cause, applies, causes_of, id_of_station }
import ./comparison { Governor, Mark, Point, Stretch, Tolerance }
import ./study { Acceleration, Speed, Station, Study, line_end }
import ./timing { Time }

// The metres between rows of the speed profiles.
pub type Step = Int where it >= 1

pub fn render(points: [Point], study: Study, step: Step, tolerance: Tolerance) -> Text {
  causes = causes_of(study)
  stretches = comparison.stretches(points, causes, tolerance)
  var parts: List<Text> = [
    summary(stretches) + tolerance_line(tolerance) + warnings(study).join(""),
    profile_table(points, step),
    stretch_table(stretches, points, causes),
  ]

  if study.train.acceleration is some(acceleration) and study.stations.size >= 2 {
    parts.push(run_table(points, study.stations, acceleration))
  }

  parts.push(review_table(points, causes))
  parts.join("\n")
}

fn count_positions(stretches: [Stretch], mark: Mark) -> Int {
  stretches.filter(each => each.marking.mark == mark).sum(each => each.to - each.from + 1)
}

fn summary(stretches: [Stretch]) -> Text {
  more = count_positions(stretches, :more).with_noun("position", "positions")
  less = count_positions(stretches, :less).with_commas()
  same = count_positions(stretches, :same).with_commas()
  "Positions are of the train's front, in metres. Speeds are in km/h.\n"
    + "The new calculation allows more at {more}, less at {less} and the same at {same}.\n"
}

fn tolerance_line(tolerance: Tolerance) -> Text {
  if tolerance > 0 { "The tolerance is {tolerance} km/h.\n" } else { "" }
}

// What the study doesn't say about the track beyond the line's two ends, with a line for each.
fn warnings(study: Study) -> List<Text> {
  // A line that doesn't end in a stop always gets its warning, and no other line does.
  spec last = line_end(study.slopes)
  spec warning =
    "Warning: the line doesn't end in a stop, and nothing beyond {last} m is allowed for.\n"
  claim result.has(warning) == not any cause in causes_of(study) {
    cause.speed() == 0 and applies(cause, study.train, last, last)
  }

  claim if result.has(warning) { result.last() == warning }

  var lines = List<Text>()
  if study.rise_behind is none {
    lines.push(
      "Warning: no slope is given behind 0 m, "
        + "so new speeds before {study.train.length} m may be too high.\n"
    )
  }

  end = line_end(study.slopes)
  ends_in_a_stop = study.stations.any(station => station.at == end)
    or study.restrictions.any(given => {
      given.speed == 0 and given.from <= end <= given.to + study.train.length
    })

  if not ends_in_a_stop {
    lines.push(
      "Warning: the line doesn't end in a stop, and nothing beyond {end} m is allowed for.\n"
    )
  }

  lines
}

fn signed<D: Decimal>(difference: D) -> Text {
  if difference.units > 0 { "+{difference}" } else { "{difference}" }
}

// Whether a row begins with a position, its old and new speeds, and the change between them.
spec fn shows_speeds(row: [Text], points: [Point], at: Int) -> Bool {
  Point { older, newer } = points.get(at) else return false
  row.size >= 4
    and row[0] == "{at}"
    and row[1] == "{older.speed}"
    and row[2] == "{newer.speed}"
    and row[3] == signed(newer.speed - older.speed)
}

fn speed_cells(at: Int, point: Point) -> List<Text> {
  ["{at}", "{point.older.speed}", "{point.newer.speed}", signed(point.difference())]
}

fn profile_table(points: [Point], step: Step) -> Text {
  var rows: List<List<Text>> = [["At", "Old", "New", "Change"]]
  for at, point in points {
    if at % step == 0 or at == points.size - 1 { rows.push(speed_cells(at, point)) }
  }

  "Speed profiles, every {step} m\n" + unicode.format_table(rows, [:right; 4])
}

table mark_text(mark: Mark) -> Str {
  :more => "MORE"
  :less => "less"
  :same => "same"
}

fn describe(governor: Governor, causes: [Cause]) -> Text {
  match governor {
    :top_speed => "top speed"
    :ahead(id) => "before {causes[id].name()}"
    :here(id) => "at {causes[id].name()}"
    :behind(id) => "clearing {causes[id].name()}"
  }
}

fn first_to_last(first: Speed, last: Speed) -> Text { "{first} to {last.text().pad_start(4)}" }

fn stretch_table(stretches: [Stretch], points: [Point], causes: [Cause]) -> Text {
  var rows: List<List<Text>> = [
    ["From", "To", "Old", "New", "Allows", "By up to", "Old set by", "New set by"],
  ]
  for Stretch { from, to, marking } in stretches {
    rows.push([
      "{from}",
      "{to}",
      first_to_last(points[from].older.speed, points[to].older.speed),
      first_to_last(points[from].newer.speed, points[to].newer.speed),
      mark_text(marking.mark),
      signed(comparison.widest_difference(points[from..to + 1])),
      describe(marking.older, causes),
      describe(marking.newer, causes),
    ])
  }

  "Stretches\n" + unicode.format_table(rows, [:right, :right, :right, :right, :left, :right])
}

fn time_cell(time: Time?) -> Text { time.map(seconds => "{seconds}") else "blocked" }

fn run_row(from: Str, to: Str, metres: Int, older: Time?, newer: Time?) -> List<Text> {
  change = if (older, newer) is (some(before), some(after)) { signed(after - before) } else { "-" }
  [from, to, "{metres}", time_cell(older), time_cell(newer), change]
}

fn add_times(total: Time?, time: Time?) -> Time? { (try total) + (try time) }

fn run_table(points: [Point], stations: [Station], acceleration: Acceleration) -> Text {
  var rows: List<List<Text>> = [["From", "To", "Metres", "Old", "New", "Change"]]
  var older_total: Time? = 0, newer_total: Time? = 0
  for index in 1..stations.size {
    from = stations[index - 1]
    to = stations[index]
    run = points[from.at..to.at + 1]
    destination = id_of_station(index)
    older = timing.run_time(run.map(point => point.older), destination, acceleration)
    newer = timing.run_time(run.map(point => point.newer), destination, acceleration)
    rows.push(run_row(from.name, to.name, to.at - from.at, older, newer))
    older_total = add_times(older_total, older)
    newer_total = add_times(newer_total, newer)
  }

  metres = stations[stations.size - 1].at - stations[0].at
  rows.push(run_row("Total", "", metres, older_total, newer_total))
  "Run times at the permitted speeds, in seconds\n"
    + unicode.format_table(rows, [:left, :left, :right, :right, :right, :right])
}

// The first row is the heading.
fn review_rows(points: [Point], causes: [Cause]) -> List<List<Text>> {
  spec positions = comparison.positions_to_review(points)
  claim result.size == positions.size + 1
  claim every i, at in positions { shows_speeds(result[i + 1], points, at) }

  var rows: List<List<Text>> = [["At", "Old", "New", "Change", "New set by"]]
  for at in comparison.positions_to_review(points) {
    governor = comparison.governor(points[at].newer, causes, at)
    rows.push(speed_cells(at, points[at]) + [describe(governor, causes)])
  }

  rows
}

fn review_table(points: [Point], causes: [Cause]) -> Text {
  rows = review_rows(points, causes)
  if rows.size == 1 {
    return "For review: nothing, since the new speed never exceeds the old\n"
  }

  "For review: every position where the new speed exceeds the old\n"
    + unicode.format_table(rows, [:right; 4])
}
