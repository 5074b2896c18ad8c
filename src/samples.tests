// Studies and braking rates that several modules' tests share.
import random
import ./cause { Cause, CauseId, Permitted }
import ./comparison { Point }
import ./legacy { Band, Bands }
import ./study {
  Acceleration, Kmh, Permille, Position, Restriction, Seconds, Slope, Speed, Station, Study, Train,
}

pub const riverside: Str = embed "../examples/riverside.json"
pub const three_stations: Str = embed "../examples/stations.json"

pub fn limit(from: Position, to: Position, speed: Speed) -> Restriction {
  Restriction { name: "{speed} at {from}", from, to, speed }
}

pub fn as_causes(restrictions: [Restriction]) -> List<Cause> {
  restrictions.map(given => Cause.restriction(given))
}

pub fn station(at: Position) -> Station { Station { name: "S{at}", at } }

pub fn buffers(at: Position) -> Restriction {
  Restriction { name: "Buffers", from: at, to: at, speed: 0 }
}

pub fn mill_and_quay(mill: Position, quay: Position) -> List<Station> {
  [Station { name: "Mill", at: mill }, Station { name: "Quay", at: quay }]
}

// Two speeds at one position. The top speed is named for the old one, and `cause` for the new.
pub fn point(older: Speed, newer: Speed, cause: CauseId? = none) -> Point {
  Point { older: Permitted { speed: older, cause: none }, newer: Permitted { speed: newer, cause } }
}

// Each slope is given by where it ends. The older module takes the whole line to be level.
pub fn line_of(
  train: Train,
  ends: [(Position, Permille)],
  take restrictions: List<Restriction>,
) -> Study {
  var slopes = List<Slope>(), end = 0
  for (to, rise) in ends {
    slopes.push(Slope { from: end, to, rise })
    end = to
  }

  Study { train, slopes, sections: [Slope { from: 0, to: end, rise: 0 }], restrictions }
}

// A line on one slope, which both calculations are given. `behind` is the slope behind 0 m.
pub fn even_line(
  rise: Permille,
  take restrictions: List<Restriction>,
  train: Train = Train { length: 100, top_speed: 80, reaction: 0 },
  end: Position = 1000,
  behind: Permille? = none,
) -> Study {
  slope = Slope { from: 0, to: end, rise }
  Study { train, slopes: [slope], sections: [slope], restrictions, rise_behind: behind }
}

// A climb to a stop, which is just as long as its train.
pub fn short_climb(behind: Permille?) -> Study {
  even_line(30, [buffers(120)], Train { length: 120, top_speed: 80, reaction: 1.5 }, 120, behind)
}

// A level line, on which the rear is still in Points when the train stands at Mill.
pub fn points_before_mill() -> Study {
  train = Train { length: 120, top_speed: 80, reaction: 1.5 }
  points = Restriction { name: "Points", from: 300, to: 380, speed: 30 }
  Study {
    ..line_of(train, [(900, 0)], [points]),
    rise_behind: 0,
    stations: mill_and_quay(400, 850),
  }
}

// An even line from Mill to Quay, whose slope goes on behind 0 m.
pub fn run_to_quay(rise: Permille, train: Train, end: Position) -> Study {
  Study { ..even_line(rise, [], train, end, behind: rise), stations: mill_and_quay(0, end) }
}

// These have nothing to do with the survey, so either calculation may allow more. Some are a metre
// long, and some are too steep for any braking rate.
fn random_sections(edit rng: random.Rng, end: Position) -> List<Slope> {
  var sections = List<Slope>(), from = 0
  while from < end {
    to = min(from + 1 + rng.below(4) * rng.below(1 + end / 4), end)
    steepest = [400, 1500][rng.below(2)]
    sections.push(Slope { from, to, rise: Permille.units(rng.below(2 * steepest + 1) - steepest) })
    from = to
  }

  sections
}

// Half of the studies don't give one. `steepest` is in tenths of a per mille.
fn random_rise_behind(edit rng: random.Rng, steepest: Int) -> Permille? {
  if rng.below(2) == 0 { none } else { Permille.units(rng.below(2 * steepest + 1) - steepest) }
}

// A study of a kilometre or so, with everything drawn evenly, so that long curves are common. Its
// steepest descents are stronger than the brakes are at speed.
pub fn random_line(seed: u64) -> Study {
  var rng = random.new(seed), slopes = List<Slope>(), end = 0
  for _ in 0..=rng.below(8) {
    length = 1 + rng.below(400)
    slopes.push(Slope { from: end, to: end + length, rise: Permille.units(rng.below(2001) - 1000) })
    end += length
  }

  var restrictions = List<Restriction>()
  for index in 0..rng.below(6) {
    from = rng.below(end + 1)
    to = min(from + rng.below(3) * rng.below(100), end)
    speed = Kmh.units(if rng.below(5) == 0 { 0 } else { rng.below(1000) })
    restrictions.push(Restriction { name: "R{index}", from, to, speed })
  }

  train = Train {
    length: 1 + rng.below(150),
    top_speed: Kmh.units(400 + rng.below(801)),
    reaction: Seconds.units(rng.below(4) * rng.below(200)),
  }

  sections = random_sections(edit rng, end)
  Study { train, slopes, sections, restrictions, rise_behind: random_rise_behind(edit rng, 1000) }
}

// A study whose slopes are at most 40 per mille. Its distances, speeds and delay are each drawn at
// several scales, since whole metres and rounding cost most where things are short or slow.
pub fn gentle_line(seed: u64) -> Study {
  var rng = random.new(seed), ends = List<(Position, Permille)>(), end = 0
  longest = [4, 30, 300][rng.below(3)]
  for _ in 0..=rng.below(8) {
    end += 1 + rng.below(longest)
    ends.push((end, Permille.units([-400, 0, rng.below(801) - 400][rng.below(3)])))
  }

  var restrictions = List<Restriction>()
  fastest = [60, 300, 1200][rng.below(3)]
  for index in 0..rng.below(6) {
    from = rng.below(end + 1)
    to = min(from + rng.below(longest), end)
    speed = Kmh.units(if rng.below(8) == 0 { 0 } else { rng.below(fastest) })
    restrictions.push(Restriction { name: "R{index}", from, to, speed })
  }

  train = Train {
    length: 1 + rng.below(longest),
    top_speed: Kmh.units(1200 - rng.below(1200)),
    reaction: Seconds.units(rng.below([101, 601, 601, 6001][rng.below(4)])),
  }

  Study {
    ..line_of(train, ends, restrictions),
    sections: random_sections(edit rng, end),
    rise_behind: random_rise_behind(edit rng, 400),
  }
}

// A short study with few places and speeds to draw from, so that limits often overlap and tie.
pub fn crowded_line(seed: u64) -> Study {
  var rng = random.new(seed), restrictions = List<Restriction>()
  for index in 0..2 + rng.below(24) {
    from = 5 * rng.below(28)
    speed = Kmh.units([190, 200, 200, 200, 400][rng.below(5)])
    restrictions.push(Restriction { name: "R{index}", from, to: from + 5 * rng.below(5), speed })
  }

  ends: List<(Position, Permille)> = [(30, Permille.units(-300 * rng.below(2))), (160, -30)]
  train = Train { length: 5, top_speed: 40, reaction: Seconds.units(200 * rng.below(3)) }
  Study { ..line_of(train, ends, restrictions), sections: random_sections(edit rng, 160) }
}

// Has the test run three times, with a random, a gentle and a crowded line.
pub fn each_line(seed: u64) -> Study {
  [random_line(seed), gentle_line(seed), crowded_line(seed)][each(0..3)]
}

// Rates with which `line` isn't refused. They range from barely holding a train on its steepest
// descent to the strongest there can be, and from all alike to falling sharply at a walking pace.
pub fn rates_for(line: Study, seed: u64) -> Bands {
  var steepest = line.slopes.map(slope => -slope.rise.units).max() else panic("a line has a slope")
  if line.rise_behind is some(rise) { steepest = max(steepest, -rise.units) }
  weakest = max((steepest * 980_665).ceil_div(1_000_000), 1)
  var rng = random.new(~seed), bands = List<Band>(), top = 0
  var rate = min(weakest + rng.below([10, 1000, 10_000][rng.below(3)]), 10_000)
  widest = [20, 150, 600][rng.below(3)]
  for _ in 0..rng.below(8) {
    top += 1 + rng.below(widest)
    bands.push(Band { top: Kmh.units(top), rate })
    rate -= rng.below([1, 1 + rate / 10, rate][rng.below(3)])
  }

  bands + [Band { top: max(Kmh.units(top + 1), line.train.top_speed), rate }]
}

// Has the test run with the older module's rates, and again with drawn ones.
pub fn each_rates(line: Study, seed: u64) -> Bands {
  if each(false, true) { rates_for(line, seed) } else { legacy.braking_rates() }
}

// Adds up to five stations. Many are at an end of the line, or at or near a restriction or another
// station. Some of the restrictions become stops, which can tie with them.
pub fn with_stations(take line: Study, seed: u64) -> Study {
  var rng = random.new(seed +% 1), places: List<Int> = [0, study.line_end(line.slopes)]
  end = places[1]
  for edit given in line.restrictions {
    if rng.below(8) == 0 { given.speed = 0 }
    places.extend([given.from, given.to, given.to + line.train.length])
  }

  var chosen = List<Int>()
  for _ in 0..=rng.below(5) {
    near = if rng.below(2) == 0 { places[rng.below(places.size)] } else { rng.below(end + 1) }
    at = (near + rng.below(2) * (rng.below(25) - 12)).clamp(0, end)
    chosen.push_unique(at)
    places.push(at)
  }

  Study { ..line, stations: chosen.sorted().map(at => station(at)) }
}

// Expects each speed and cause to be what it would be if the stations at or ahead of its position
// were 0 km/h restrictions, listed before the others, and those behind it didn't exist.
pub fn expect_stations_as_stops(line: Study, profile_of: fn(Study) -> List<Permitted>) {
  actual = profile_of(line)
  var first = 0
  for passed in 0..=line.stations.size {
    stops = line.stations[passed..].map(ahead => limit(ahead.at, ahead.at, 0))
    plain = profile_of(Study { ..line, stations: [], restrictions: stops + line.restrictions })
    last = line.stations.get(passed)?.at else actual.size - 1
    for at in first..last + 1 {
      expect actual[at].speed == plain[at].speed
      expect actual[at].cause == plain[at].cause.map(index => index + passed)
    }

    first = last + 1
  }
}

// A line with at least two stations, and a train that has an acceleration.
pub fn timed_line(take drawn: Study, seed: u64) -> Study {
  var line = with_stations(drawn, seed)
  if line.stations.size < 2 {
    line.stations = [station(0), station(study.line_end(line.slopes))]
  }

  line.train.acceleration = Acceleration.units(1 + Int(seed % 500))
  line
}

// Eases each section that the command would refuse to the steepest that today's rates allow.
pub fn with_accepted_sections(take line: Study) -> Study {
  for edit section in line.sections { section.rise = max(section.rise, -112.1) }
  line
}
