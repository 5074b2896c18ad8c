// A plain version of the report, which calls nothing of the real one's, and tests that the two
// agree on random lines.
import json
import server/scenarios { run_command }
import ../cause { Permitted }
import ../legacy
import ../main { rows_in, with_tool }
import ../profile
import ../samples { each_line, with_accepted_sections }
import ../study { Study, Train }

fn plain_change(tenths: Int) -> Text {
  sign = ["-", "", "+"][tenths.sign() + 1]
  "{sign}{tenths.abs() / 10}.{tenths.abs() % 10}"
}

fn plain_mark(older: Int, newer: Int, tolerance: Int) -> Text {
  if older == 0 and newer != 0 { return "MORE" }
  if older != 0 and newer == 0 { return "less" }
  tenths = newer - older
  if tenths > tolerance { "MORE" } else if tenths < -tolerance { "less" } else { "same" }
}

fn plain_cause(line: Study, speeds: [Permitted], at: Int) -> Text {
  index = speeds[at].cause else return "top speed"
  if line.stations.get(index) is some(stop) {
    expect at <= stop.at
    return if at < stop.at { "before {stop.name}" } else { "at {stop.name}" }
  }

  named = line.restrictions[index - line.stations.size]
  place = if at < named.from { "before" } else if at > named.to { "clearing" } else { "at" }
  "{place} {named.name}"
}

fn plain_stretches(
  line: Study,
  older: [Permitted],
  newer: [Permitted],
  changes: [Int],
  marks: [Text],
) -> List<Text> {
  causes = List.filled_by(
    changes.size,
    at => "{plain_cause(line, older, at)} {plain_cause(line, newer, at)}",
  )
  var rows = List<Text>(), from = 0, widest = 0
  for to, change in changes {
    if change.abs() > widest.abs() { widest = change }
    if to + 1 < changes.size and marks[to + 1] == marks[to] and causes[to + 1] == causes[to] {
      continue
    }

    ends = "{older[from].speed} to {older[to].speed} {newer[from].speed} to {newer[to].speed}"
    rows.push("{from} {to} {ends} {marks[to]} {plain_change(widest)} {causes[to]}")
    from = to + 1
    widest = 0
  }

  rows
}

pub fn plain_warnings(line: Study) -> List<Text> {
  var expected = List<Text>()
  length = line.train.length
  end = study.line_end(line.sections)
  if not json.encode(line).contains("permille_behind_start") {
    expected.push(
      "Warning: no slope is given behind 0 m, so new speeds before {length} m may be too high."
    )
  }

  var stops = line.stations.map(stop => stop.at)
  for given in line.restrictions.filter(each => each.speed == 0) {
    for front in given.from..=given.to + length { stops.push(front) }
  }

  if not stops.has(end) {
    expected.push(
      "Warning: the line doesn't end in a stop, and nothing beyond {end} m is allowed for."
    )
  }

  expected
}

test "both profiles are printed, with each warning, stretch and position to review" (seed: u64)
    with scenarios {
  drawn = with_accepted_sections(each_line(seed))
  line = if each(false, true) { samples.with_stations(drawn, seed) } else { drawn }
  step = each(1, 2 + Int(seed % 200))
  tolerance = each(0, 1 + Int(seed % 50))  // In tenths, like the changes.
  older = legacy.permitted_speeds(line)
  newer = profile.permitted_speeds(line, legacy.braking_rates())
  changes = List.filled_by(newer.size, at => newer[at].speed.units - older[at].speed.units)
  marks = List.filled_by(
    newer.size,
    at => plain_mark(older[at].speed.units, newer[at].speed.units, tolerance),
  )
  var sampled = List<Text>(), higher = List<Text>()
  for at, change in changes {
    row = "{at} {older[at].speed} {newer[at].speed} {plain_change(change)}"
    if at % step == 0 or at == changes.size - 1 { sampled.push(row) }
    if change > 0 { higher.push("{row} {plain_cause(line, newer, at)}") }
  }

  more = marks.count(mark => mark == "MORE").with_commas()
  less = marks.count(mark => mark == "less").with_commas()
  same = marks.count(mark => mark == "same").with_commas()
  typed = "{tolerance / 10}.{tolerance % 10}"
  var under_counts = plain_warnings(line)
  if tolerance > 0 { under_counts.insert(0, "The tolerance is {typed} km/h.") }
  with_tool(() => {
    printed = run_command("- --step {step} --tolerance {typed}", input: json.encode(line)).stdout
    [summary, profiles, stretches, review] =
      printed.split_text("\n\n").list() else panic("a report has four parts")
    expect summary.contains("more at {more} position")
    expect summary.lines()[1].ends_with("less at {less} and the same at {same}.")
    expect summary.lines()[2..].join("\n") == under_counts.join("\n")
    expect rows_in(profiles) == sampled
    expect rows_in(stretches) == plain_stretches(line, older, newer, changes, marks)
    expect rows_in(review) == higher
    expect review.starts_with("For review: nothing") == higher.is_empty()
  })
}

// The exact time of the run that ends at station `index`, or none if it's blocked.
fn plain_run(line: Study, speeds: [Permitted], index: Int) -> F64? {
  target = line.stations[index]
  acceleration = F64((try line.train.acceleration).units) / 100.0
  var at = line.stations[index - 1].at, speed = 0.0, seconds = 0.0
  loop {
    at += 1
    next = min(F64(speeds[at].speed.units) / 36.0, (speed * speed + 2.0 * acceleration).sqrt())
    if speed + next == 0.0 { return none }
    taken = 2.0 / (speed + next)
    seconds += if target.at - at < 20 { min(taken, 3.6) } else { taken }
    speed = next
    if speed == 0.0 { break }
  }

  named = plain_cause(line, speeds, at)
  if at < target.at - 10 or not named.ends_with(" {target.name}") { return none }
  seconds + 3.6 * F64(target.at - at)
}

// Returns the tenths of a second in a cell, which has to be the exact time rounded up.
fn checked_time(cell: Str, exact: F64?) -> Int? {
  expect (cell == "blocked") == (exact is none)
  seconds = try exact
  tenths = cell.replace(".", "").to_int() else panic("a time is a number")
  expect -1e-7 <= F64(tenths) / 10.0 - seconds < 0.102
  tenths
}

fn plain_times(older: Int?, newer: Int?) -> Text {
  cells =
    [older, newer].map(time => time.map(tenths => "{tenths / 10}.{tenths % 10}") else "blocked")
  change = older.map(before => newer.map(after => plain_change(after - before)) else "-") else "-"
  "{cells.join(" ")} {change}"
}

test "each run is printed with its times, and acceleration changes nothing else" (seed: u64)
    with scenarios {
  line = samples.timed_line(with_accepted_sections(each_line(seed)), seed)
  older = legacy.permitted_speeds(line)
  newer = profile.permitted_speeds(line, legacy.braking_rates())
  untimed = Study { ..line, train: Train { ..line.train, acceleration: none } }
  command = "- --step {1 + seed % 200}"
  with_tool(() => {
    printed = run_command(command, input: json.encode(line)).stdout
    runs = printed.split_text("\n\n").list()[3]
    expect printed.replace("{runs}\n\n", "")
      == run_command(command, input: json.encode(untimed)).stdout

    rows = runs.lines()[2..].map(row => row.words().map(word => Text(word)))
    expect rows.size == line.stations.size
    var metres = 0, old_total: Int? = 0, new_total: Int? = 0
    for index in 1..line.stations.size {
      (from, to) = (line.stations[index - 1], line.stations[index])
      row = rows[index - 1]
      before = checked_time(row[3], plain_run(line, older, index))
      after = checked_time(row[4], plain_run(line, newer, index))
      expect row.join(" ") == "{from.name} {to.name} {to.at - from.at} {plain_times(before, after)}"
      metres += to.at - from.at
      old_total = if (old_total, before) is (some(a), some(b)) { a + b } else { none }
      new_total = if (new_total, after) is (some(a), some(b)) { a + b } else { none }
    }

    expect rows[rows.size - 1].join(" ") == "Total {metres} {plain_times(old_total, new_total)}"
  })
}
