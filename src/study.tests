import random
import ./samples { riverside }

fn complaint_about(text: Str) -> Text {
  _ = parse(text) catch e { return e.message }
  "accepted"
}

// Returns the complaint about the example after one edit to its text.
fn complaint(before: Str, after: Str) -> Text { complaint_about(riverside.replace(before, after)) }

test "a study is read exactly" {
  study = parse(riverside)
  expect study.train == Train { length: 90, top_speed: 80, reaction: 1.5 }
  expect study.slopes[3] == Slope { from: 1000, to: 1150, rise: -12.5 }
  expect study.restrictions[0] == Restriction { name: "River curve", from: 700, to: 850, speed: 40 }
  expect line_end(study.slopes) == 1800
}

test "a number that's out of range or too fine is refused, and never rounded" {
  expect complaint(`"speed_kmh": 40`, `"speed_kmh": 39.99`).contains("at most 1 digits")
  expect complaint(`"speed_kmh": 40`, `"speed_kmh": -1`).contains("restrictions[0].speed_kmh")
  expect complaint(`"to_m": 850`, `"to_m": 850.5`).contains("restrictions[0].to_m")
  expect complaint(`"length_m": 90`, `"length_m": 0`).contains("length_m must be above 0")
}

fn with_slope_behind(rise: Str) -> Text {
  riverside.replace(`"slopes"`, "\"permille_behind_start\": {rise}, \"slopes\"")
}

test "the slope behind 0 m is optional, and has the range and decimal places of any slope" {
  expect parse(riverside).rise_behind is none
  expect parse(with_slope_behind("null")).rise_behind is none
  rise: Permille = each(-1000, -35.5, 0, 1000)
  expect parse(with_slope_behind("{rise}")).rise_behind == rise
  expect complaint_about(with_slope_behind(each("-1000.1", "1000.1", "-35.55")))
    .contains("permille_behind_start")
}

test "every metre has exactly one slope and one section" {
  end = each(299, 301)
  expect complaint(`"to_m": 300`, "\"to_m\": {end}")
    == "slopes[1] starts at 300 m, but should start at {end} m"
  expect complaint(`"from_m": 0`, `"from_m": 1`)
    == "slopes[0] starts at 1 m, but should start at 0 m"
  expect complaint(`1150, "to_m": 1800`, `1150, "to_m": 1900`)
    == "the sections must end where the slopes do, at 1900 m"
}

// Some entries are moved a little, and some to behind 0 m or beyond their own end.
test "of any entries that start in the wrong place, the first is named" (seed: u64) {
  var rng = random.new(seed), sound = List<Slope>(), typed = List<Text>()
  var complaints = List<Text>(), end = 0
  (list, other) = each(("slopes", "sections"), ("sections", "slopes"))
  for index in 0..=rng.below(12) {
    to = end + 1 + rng.below(500)
    from = if rng.below(6) == 0 { end + [-1, 1][rng.below(2)] * 10.pow(rng.below(8)) } else { end }
    sound.push(Slope { from: end, to, rise: 0 })
    typed.push("\{\"from_m\": {from}, \"to_m\": {to}, \"permille\": 0}")
    if from != end {
      complaints.push("{list}[{index}] starts at {from} m, but should start at {end} m")
    }

    end = to
  }

  text = """
    \{
      "train": \{"length_m": 90, "top_speed_kmh": 80, "reaction_s": 1.5},
      "{other}": {json.encode(sound)},
      "{list}": [{typed.join(", ")}],
      "restrictions": []
    }
    """
  expect complaint_about(text) == (complaints.first() else "accepted")
}

test "a mistake that's found before a gap isn't reported as the gap" {
  expect complaint(`"to_m": 700`, `"to_m": 70`) == `"slopes[1]": to_m must be beyond from_m`
  gapped = riverside.replace(`"to_m": 300`, `"to_m": 299`)
  expect complaint_about(gapped.replace(`"length_m": 90`, `"length_m": 0`)).contains("length_m")
}

test "a restriction lies on the line, and has a name of its own" {
  expect complaint(`"to_m": 850`, `"to_m": 699`).contains("to_m can't be before from_m")
  expect complaint(`"to_m": 850`, `"to_m": 1801`)
    == `"River curve" goes beyond the end of the line, at 1800 m`
  expect complaint("River curve", "Hill stop") == `two restrictions are named "Hill stop"`
  expect complaint("River curve", each(" ", `\t`)).contains("can't be blank")
}

test "a field that isn't known is refused" {
  expect complaint(`"length_m"`, `"mass_t": 200, "length_m"`).contains("column 14 isn't allowed")
  expect complaint(`"speed_kmh": 0`, `"speed_kmh": 0, "is_station": true`).contains("isn't allowed")
}

test "names that print alike are one name" {
  expect complaint("River curve", each("Hill stop ", "Hill\u{a0}stop", "Hill\u{200b} stop"))
    .starts_with("two restrictions are named")
}

test "a name that prints as nothing is blank" {
  expect complaint("River curve", "\u{200e}").contains("can't be blank")
}

// Each list has several ways to type what a reader takes for one thing.
const letters: List<List<Text>> = [
  ["e"],
  ["E"],
  ["\u{e9}", "e\u{301}"],
  ["\u{d55c}", "\u{1112}\u{1161}\u{11ab}"],
  ["\u{fffd}", "\n", "\t", "\u{1b}", "\u{202e}"],  // A table prints each of these as the first.
]

const gaps: List<Text> = [" ", "  ", "\u{a0}", "\u{3000}", " \u{200b} "]
const unseen: List<Text> = ["", "", "\u{ad}", "\u{200b}", "\u{200e}", "\u{fe0f}", "\u{feff}"]

// Draws up to two short words. Returns them as they look, and as someone might have typed them.
fn drawn_name(edit rng: random.Rng) -> (List<List<Int>>, Text) {
  look = List.filled_by(rng.below(3), _ => List.filled_by(1 + rng.below(2), _ => rng.below(5)))
  var typed = unseen[rng.below(unseen.size)]
  for index, word in look {
    if index > 0 or rng.below(2) == 0 { typed.add(gaps[rng.below(gaps.size)]) }
    for letter in word {
      typed.add(letters[letter][rng.below(letters[letter].size)])
      typed.add(unseen[rng.below(unseen.size)])
    }
  }

  if rng.below(2) == 0 { typed.add(gaps[rng.below(gaps.size)]) }
  (look, typed)
}

test "two names are accepted exactly when a reader can see both and tell them apart" (seed: u64) {
  var rng = random.new(seed)
  for _ in 0..50 {
    (first_look, first) = drawn_name(edit rng)
    (second_look, second) = drawn_name(edit rng)
    answer = complaint_about(
      riverside
        .replace(`"River curve"`, json.encode(first))
        .replace(`"Hill stop"`, json.encode(second))
    )
    if first_look.is_empty() or second_look.is_empty() or first.is_blank() or second.is_blank() {
      expect answer.contains("can't be blank")
    } else if first_look == second_look {
      expect answer.starts_with("two restrictions are named")
    } else {
      expect answer == "accepted"
    }
  }
}

// Each station is a name and a position, as they're typed.
fn with_typed_stations(stations: [(Str, Str)]) -> Text {
  typed = stations.map(((name, at)) => "\{\"name\": {json.encode(Text(name))}, \"at_m\": {at}}")
  riverside.replace(`"slopes"`, "\"stations\": [{typed.join(", ")}], \"slopes\"")
}

test "stations are optional, and may be at either end of the line" {
  expect parse(riverside).stations == [] and parse(with_typed_stations([])).stations == []
  expect parse(with_typed_stations([("Mill", "0"), ("Quay", "1"), ("Park", "1800")])).stations == [
    Station { name: "Mill", at: 0 },
    Station { name: "Quay", at: 1 },
    Station { name: "Park", at: 1800 },
  ]
}

test "the list of stations can't be null" {
  expect complaint(`"slopes"`, `"stations": null, "slopes"`).contains("stations")
}

test "a station that's off the line is named, however far off it is" {
  at = each("-1", "1801", "1000001", "99999999999999999999", "-1e30")
  expect complaint_about(with_typed_stations([("Mill", "0"), ("Quay", at)]))
    == `"Quay" isn't on the line, which runs from 0 to 1800 m`
}

test "a station's position is a whole number" {
  expect complaint_about(with_typed_stations([("Mill", each("0.5", "null", `"5"`))]))
    .contains("stations[0].at_m")
}

test "of any stations that are off the line or out of order, the first is named" (seed: u64) {
  var rng = random.new(seed), places = List<Int>(), misplaced = List<Int>()
  for index in 0..rng.below(8) {
    before = places.last() else -1
    odd = [before, before - 1, -1, 1800, 1801, 2_000_000][rng.below(6)]
    at = if rng.below(4) == 0 { odd } else { before + 1 + rng.below(300) }
    if at <= before or at > 1800 { misplaced.push(index) }
    places.push(at)
  }

  typed = List.filled_by(places.size, index => ("S{index}", "{places[index]}"))
  answer = complaint_about(with_typed_stations(typed.map(pair => (pair.0[..], pair.1[..]))))
  if misplaced.first() is some(index) {
    expect answer.starts_with("\"S{index}\" ")
  } else {
    expect answer == "accepted"
  }
}

test "a station's name follows the rules for a restriction's, and no two may share one" {
  expect complaint_about(with_typed_stations([(each(" ", "\u{200e}"), "0")]))
    .contains("can't be blank")
  expect complaint_about(with_typed_stations([(each("Hill stop", " Hill\u{a0}stop"), "0")]))
    == `a station can't share the name "Hill stop"`
  expect complaint_about(with_typed_stations([
    ("Caf\u{e9}", "0"),
    ("Quay", "5"),
    ("Cafe\u{301}", "9"),
  ])) == "a station can't share the name \"Caf\u{e9}\""
  expect complaint_about(with_typed_stations([("Mill", "0"), ("mill", "5")])) == "accepted"
}

fn with_acceleration(typed: Str) -> Text {
  riverside.replace(`"length_m"`, "\"acceleration_ms2\": {typed}, \"length_m\"")
}

test "acceleration is optional, and is from 0.01 to 5 with up to two decimal places" {
  expect parse(riverside).train.acceleration is none
  expect parse(with_acceleration("null")).train.acceleration is none
  given: Acceleration = each(0.01, 0.85, 5)
  expect parse(with_acceleration("{given}")).train.acceleration == given
  expect complaint_about(with_acceleration(each("0", "-1", "5.01", "0.855")))
    .contains("train.acceleration_ms2")
}
