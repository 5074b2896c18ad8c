// Which studies and braking rates the command refuses, and what it says. study.tests has more on
// reading a study.
import json
import random
import server/scenarios { CommandResult, run_command }
import ../legacy { Legacy, Row }
import ../main { with_tool }
import ../samples {
  buffers, even_line, gentle_line, limit, line_of, points_before_mill, riverside, short_climb,
}
import ../study { Kmh, Permille, Restriction, Slope, Station, Study, Train }

fn expect_refusal(input: Str, message: Str) {
  with_tool(() => {
    expect run_command("-", input: input)
      == CommandResult { exit_code: 1, stderr: "braking: {message}\n" }
  })
}

test "two restrictions whose names print alike are refused" with scenarios {
  input = riverside.replace("River curve", "Hill stop")
  expect_refusal(input, `two restrictions are named "Hill stop"`)

  stops = [
    Restriction { name: "Hill stop", from: 100, to: 100, speed: 0 },
    Restriction { name: "Hill\u{a0} stop", from: 600, to: 600, speed: 0 },
  ]
  line = even_line(0, stops, Train { length: 90, top_speed: 80, reaction: 1.5 }, 600, behind: 0)
  expect_refusal(json.encode(line), `two restrictions are named "Hill stop"`)
}

test "a gap or an overlap is refused with where it is" with scenarios {
  train = Train { length: 60, top_speed: 80, reaction: 1.5 }
  sound = json.encode(Study {
    ..line_of(train, [(300, 0), (700, -30), (1200, 0)], [limit(150, 180, 40)]),
    sections: [Slope { from: 0, to: 650, rise: 0 }, Slope { from: 650, to: 1200, rise: 0 }],
    rise_behind: -35.5,
  })

  gap = sound.replace(`"from_m":700`, `"from_m":710`)
  overlap = sound.replace(`"from_m":650`, `"from_m":640`)
  expect_refusal(gap, "slopes[2] starts at 710 m, but should start at 700 m")
  expect_refusal(overlap, "sections[1] starts at 640 m, but should start at 650 m")
}

test "a station that shares a name or is out of order is refused by name" with scenarios {
  var same_name = points_before_mill(), same_place = points_before_mill()
  same_name.stations[1].name = "Points"
  same_place.stations.push(Station { name: "Park", at: 850 })
  expect_refusal(json.encode(same_name), `a station can't share the name "Points"`)
  expect_refusal(
    json.encode(same_place),
    `"Park" must be beyond the station that's listed before it`,
  )
}

test "a slope behind 0 m on which the brakes can't hold is refused by name" with scenarios {
  expect_refusal(
    json.encode(short_climb(-150)),
    "the brakes can't hold a standing train on the slope behind 0 m",
  )
}

test "a surveyed slope on which the brakes can't hold is refused with where it starts"
    with scenarios {
  expect_refusal(
    riverside.replace("-30", "-200"),
    "the brakes can't hold a standing train on the slope at 300 m",
  )
}

test "a slope that's too steep is refused after the top speed, and before a section"
    with scenarios {
  train = Train { length: 90, top_speed: 80, reaction: 1.5 }
  var line = Study {
    ..line_of(train, [(350, 0), (600, -112.2)], [buffers(600)]),
    sections: [Slope { from: 0, to: 600, rise: -150 }],
    rise_behind: 0,
  }

  expect_refusal(json.encode(line), "the brakes can't hold a standing train on the slope at 350 m")
  line.train.top_speed = 120.1
  expect_refusal(json.encode(line), "there's no braking rate for speeds above 120.0 km/h")
}

test "the first section that's too steep is refused, after any other refusal" with scenarios {
  train = Train { length: 90, top_speed: 80, reaction: 1.5 }
  mistyped = Study {
    ..even_line(-15, [], train, 1000, behind: -15),
    sections: [
      Slope { from: 0, to: 400, rise: -15 },
      Slope { from: 400, to: 700, rise: -112.2 },
      Slope { from: 700, to: 1000, rise: -150 },
    ],
  }

  cant_hold = "the brakes can't hold a standing train on the"
  (line, message) = each(
    (mistyped, "{cant_hold} section at 400 m"),
    (Study { ..mistyped, rise_behind: -150 }, "{cant_hold} slope behind 0 m"),
    (
      Study { ..mistyped, slopes: line_of(train, [(900, -15), (1000, -150)], []).slopes },
      "{cant_hold} slope at 900 m",
    ),
    (
      Study { ..mistyped, train: Train { ..train, top_speed: 130 } },
      "there's no braking rate for speeds above 120.0 km/h",
    ),
    (
      Study { ..mistyped, restrictions: [buffers(1001)] },
      "\"Buffers\" goes beyond the end of the line, at 1000 m",
    ),
  )
  expect_refusal(json.encode(line), message)
}

// One slope, in either list, is put at or just beyond the steepest that the drawn rates hold on.
test "a study is refused exactly when the brakes can't hold on a slope or a section" (seed: u64)
    with scenarios {
  var rng = random.new(seed +% 2), line = gentle_line(seed)
  bands = samples.rates_for(line, seed)
  steepest = -(bands[0].rate * 1_000_000 / 980_665)  // In tenths of a per mille.
  if rng.below(4) > 0 {
    for edit section in line.sections {
      section.rise = Permille.units(max(section.rise.units, steepest))
    }
  }

  edit slopes = if rng.below(4) == 0 { line.slopes } else { line.sections }
  slopes[rng.below(slopes.size)].rise = Permille.units(max(steepest - rng.below(2), -10_000))

  var faults = List<Text>()
  for (kind, list) in [("slope", line.slopes), ("section", line.sections)] {
    for slope in list {
      if slope.rise.units < steepest { faults.push("{kind} at {slope.from} m") }
    }
  }

  Legacy.rate_table.answer_next(bands.map(band => Row { top: band.top, rate: band.rate }))
  with_tool(() => {
    outcome = run_command("-", input: json.encode(line))
    if faults.first() is some(place) {
      expect outcome == CommandResult {
        exit_code: 1,
        stderr: "braking: the brakes can't hold a standing train on the {place}\n",
      }
    } else {
      expect outcome.exit_code == 0 and outcome.stderr == ""
    }
  })
}

test "braking rates that grow with speed are refused, with the reason" with scenarios {
  Legacy.rate_table.answer_next([Row { top: 10, rate: 900 }, Row { top: 120, rate: 1000 }])
  with_tool(() => {
    expect run_command("riverside.json") == CommandResult {
      exit_code: 2,
      stderr: "braking: legacy/speed_table.c: band 2's rate can't be above the one before\n",
    }
  })
}

// Each band of a sound table is left alone, or gets a value that's at or beyond what it may have.
test "any table of rates gets a report, or a complaint about its first bad band" (seed: u64)
    with scenarios {
  var rng = random.new(seed), rows = List<Row>(), bad = List<Int>()
  for number in 1..=rng.below(5) {
    (lowest_top, highest_rate) =
      rows.last().map(row => (row.top.units + 1, row.rate)) else (0, 10_000)
    var top = lowest_top + rng.below(500), rate = highest_rate - rng.below(500)
    match rng.below(6) {
      0 => top = [lowest_top - 1, lowest_top, 10_000, 10_001, 2_147_483_647][rng.below(5)]
      1 => rate = [-1, 0, 1, highest_rate, highest_rate + 1][rng.below(5)]
      else => {}
    }

    rows.push(Row { top: Kmh.units(top), rate })
    if not (lowest_top <= top <= 10_000 and 1 <= rate <= highest_rate) { bad.push(number) }
  }

  standing = line_of(Train { length: 1, top_speed: 0, reaction: 0 }, [(1, 0)], [])
  Legacy.rate_table.answer_next(rows)
  with_tool(() => {
    outcome = run_command("-", input: json.encode(standing))
    if rows.is_empty() or not bad.is_empty() {
      subject = if bad.first() is some(number) { "band {number}'s" } else { "there are no bands" }
      expect outcome.exit_code == 2 and outcome.stdout == ""
      expect outcome.stderr.starts_with("braking: legacy/speed_table.c: {subject}")
    } else {
      expect outcome.exit_code == 0 and outcome.stderr == ""
    }
  })
}
