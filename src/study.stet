// What a study file holds.
import json { Json }
import unicode

// These ranges keep the older module's 32-bit arithmetic from overflowing.
pub type Position = Int where 0 <= it <= 1_000_000  // In metres, in the direction of travel.
pub type Length = Int where 0 <= it <= 1_000_000    // In metres.
pub type Kmh = Decimal(1)
pub type Speed = Kmh where 0 <= it <= 1000

// Metres of rise in 1,000 metres of track, so downhill is negative.
pub type Permille = Decimal(1) where -1000 <= it <= 1000
pub type Seconds = Decimal(2) where 0 <= it <= 60

// In m/s².
pub type Acceleration = Decimal(2) where 0.01 <= it <= 5
pub type Name = Text where not it.is_blank() and not as_seen(it).is_empty(), "can't be blank"

// What a reader can make out of a name in the report's tables. Unlike `unicode.name_key`, it keeps
// capitals, and drops what's invisible.
fn as_seen(name: Str) -> Text {
  printed = unicode.format_table([[Text(name)]], [])
  visible = unicode.split_where(printed, unicode.is_default_ignorable).join("")
  unicode.nfc(unicode.words(visible).join(" "))
}

pub data Train {
  length: Length,
  top_speed: Speed,
  reaction: Seconds,
  acceleration: Acceleration? = none,  // Only the run times use this.
} where length > 0, "length_m must be above 0"

pub data Slope { from: Position, to: Position, rise: Permille }
  where from < to, "to_m must be beyond from_m"

// It includes both ends, so a stop at one place has `from == to` and a speed of 0.
pub data Restriction { name: Name, from: Position, to: Position, speed: Speed }
  where from <= to, "to_m can't be before from_m"

// `at` is where the train's front stops.
pub data Station { name: Name, at: Position }

pub type Slopes = List<Slope>
  where it.size > 0 and it[0].from == 0 and every i in 1..it.size { it[i - 1].to == it[i].from },
    "must start at 0 m, and each must start where the last one ended"

pub data Study {
  train: Train,
  slopes: Slopes,    // As surveyed, for the new calculation.
  sections: Slopes,  // One slope for each track section, for the older module.
  restrictions: List<Restriction>,
  stations: List<Station> = [],

  // The most downhill slope within a train's length behind 0 m, for the new calculation.
  rise_behind: Permille? = none,
}
  // No file can break this. It tells the prover that the two lists fit in one.
  where stations.size + restrictions.size <= 1 << 48

Train is Json {
  length as "length_m"
  top_speed as "top_speed_kmh"
  reaction as "reaction_s"
  acceleration as "acceleration_ms2"
}

Slope is Json {
  from as "from_m"
  to as "to_m"
  rise as "permille"
}

Restriction is Json {
  from as "from_m"
  to as "to_m"
  speed as "speed_kmh"
}

Station is Json { at as "at_m" }

Study is Json { rise_behind as "permille_behind_start" }

pub data InvalidStudy { message: Text }

pub fn line_end(slopes: Slopes) -> Position {
  claim every slope in slopes { slope.to <= result }
  claim any slope in slopes { slope.to == result }

  slopes[slopes.size - 1].to
}

// If `error` is in a list whose first faulty entry starts in the wrong place, says where. The
// message of a type's own rule can't hold a position.
fn misplaced_start(bytes: [u8], error: json.Error) -> Text? {
  list = error.path.cut('[').0
  if list is not "slopes" | "sections" { return none }

  document = json.parse(bytes) catch _ { return none }
  entries = document.at(list).items() catch _ { return none }
  var expected = 0
  for index, entry in entries.list() {
    place = "{list}[{index}]"
    from = try entry.at("from_m").as_int()
    if from != expected {
      return "{place} starts at {from} m, but should start at {expected} m"
    }

    if error.path.starts_with(place) { break }
    expected = try entry.at("to_m").as_int()
  }

  none
}

// Where a file puts its stations, even if no line reaches that far.
data Layout is Json { slopes: Slopes, stations: List<Place> = [] }
data Place is Json { name: Name, at_m: F64 }

// Names the first station that's off the line or out of order. It reads the file for itself, since
// a Study can't hold one that's behind 0 m or beyond the longest line.
fn misplaced_station(bytes: [u8]) -> Text? {
  layout = json.decode<Layout>(bytes) catch _ { return none }
  end = line_end(layout.slopes)
  for index, Place { name, at_m } in layout.stations {
    if not (0.0 <= at_m <= F64(end)) {
      return "\"{name}\" isn't on the line, which runs from 0 to {end} m"
    }

    if index > 0 and at_m <= layout.stations[index - 1].at_m {
      return "\"{name}\" must be beyond the station that's listed before it"
    }
  }

  none
}

pub fn parse(bytes: [u8]) -> Study {
  if misplaced_station(bytes) is some(message) { fail InvalidStudy { message } }

  study = json.decode_strict<Study>(bytes) catch e {
    fail InvalidStudy { message: misplaced_start(bytes, e) else "{e}" }
  }

  end = line_end(study.slopes)
  if line_end(study.sections) != end {
    fail InvalidStudy { message: "the sections must end where the slopes do, at {end} m" }
  }

  var names = Set<Text>()
  for restriction in study.restrictions {
    name = restriction.name
    if restriction.to > end {
      fail InvalidStudy { message: "\"{name}\" goes beyond the end of the line, at {end} m" }
    }

    seen = as_seen(name)
    if names.has(seen) {
      fail InvalidStudy { message: "two restrictions are named \"{seen}\"" }
    }

    names.add(seen)
  }

  for station in study.stations {
    seen = as_seen(station.name)
    if names.has(seen) {
      fail InvalidStudy { message: "a station can't share the name \"{seen}\"" }
    }

    names.add(seen)
  }

  study
}
