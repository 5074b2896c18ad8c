import random
import ./samples { each_line, each_rates, limit, timed_line }
import ./study { Kmh, Permille }

// A run that permits these speeds between its two stations. The second is named everywhere.
fn run_of(speeds: [Speed]) -> List<Permitted> {
  List.filled_by(speeds.size + 2, at => {
    if at == 0 { return Permitted { speed: 0, cause: 0 } }
    Permitted { speed: speeds.get(at - 1) else 0, cause: 1 }
  })
}

// The times here were worked out by hand.
test "a train accelerates from rest, keeps to the permitted speed and has its time rounded up" {
  // It takes 10 s to reach 10 m/s in 50 m, and 4.9 s for 49 m more. Then it takes 2/19 s to slow to
  // 9 m/s, and 2/9 s to stop.
  expect run_time(run_of(List.filled(99, Speed(36)) + [32.4]), 1, 1) == 15.3  // 15.227
}

test "a time that's exactly a tenth isn't rounded if no metre's is" {
  expect run_time(run_of(List.filled(99, Speed(0.1))), 1, 5) == 2988  // 72 + 79 × 36 + 20 × 3.6
}

test "a train that can't move is blocked" {
  expect run_time(run_of([]), 1, 1) is none
  expect run_time(run_of([0, 10]), 1, 1) is none
  expect run_time(run_of([3.6, 0]), 1, 1) == 7.6
}

test "a train has arrived if it stops up to 10 m short, and each of those metres takes 3.6 s" {
  moving = List.filled(5, Speed(3.6))
  (short, time) = each((0, Time(8)), (1, Time(11.6)), (10, Time(44)))
  expect run_time(run_of(moving + List.filled(short, Speed(0))), 1, 1) == time
  expect run_time(run_of(moving + List.filled(11, Speed(0))), 1, 1) is none
}

test "the last 20 m are counted from the station, even on a run that's no longer or ends short" {
  creeping = List.filled(19, Speed(0.1))
  expect run_time(run_of(creeping), 1, 1) == 72
  expect run_time(run_of(creeping + [0.1]), 1, 1) == 144   // The first metre takes 72 s.
  expect run_time(run_of(creeping + [0, 0]), 1, 1) == 180  // And the second takes 36 s.
}

test "a train that's stopped by anything but the station is blocked, however near it is" {
  var speeds = run_of([3.6, 3.6, 0])
  speeds[3].cause = each(none, some(0), some(2))
  expect run_time(speeds, 1, 1) is none
}

// The sum in floating point, in metres and seconds. It calls nothing of the real one's.
fn plain_time(speeds: [Speed], acceleration: Acceleration) -> F64 {
  var entry = 0.0, total = 0.0, lost = 0.0
  for at in 0..=speeds.size {
    permitted = F64(speeds.get(at)?.units else 0) / 36.0
    exit = min(permitted, (entry * entry + 2.0 * F64(acceleration.units) / 100.0).sqrt())
    longest = if speeds.size - at < 20 { 3.6 } else { F64.infinity() }
    term = min(2.0 / (entry + exit), longest) + lost
    lost = term - ((total + term) - total)
    total += term
    entry = exit
  }

  total
}

// The 1e-7 allows for the error in floating point.
fn expect_accurate_time(speeds: [Speed], acceleration: Acceleration) {
  time = run_time(run_of(speeds), 1, acceleration) else panic("nothing blocks the train")
  excess = F64(time.units) / 10.0 - plain_time(speeds, acceleration)
  expect -1e-7 <= excess < 0.102
}

test "a time is never below the exact sum, and little more than 0.1 s above it" (seed: u64) {
  var rng = random.new(seed), speeds = List<Speed>()
  fastest = [10, 1200, 10_000][rng.below(3)]
  for _ in 0..=rng.below(20) {
    speeds.grow_by(1 + rng.below(3) * rng.below(200), Kmh.units(1 + rng.below(fastest)))
  }

  expect_accurate_time(speeds, Acceleration.units([1, 500, 1 + rng.below(500)][rng.below(3)]))
}

// An error in a speed costs most where the train is slowest.
test "a time is accurate over 1,000 km, even for a train that's always creeping away from 0.1 km/h" {
  period = each(2, 1000, 1_000_000)
  speeds = List.filled_by(999_999, at => if at % period == 0 { Speed(0.1) } else { Speed(1000) })
  expect_accurate_time(speeds, each(0.01, 5))
}

fn new_times(line: Study, bands: Bands) -> List<Time?> {
  speeds = profile.permitted_speeds(line, bands)
  acceleration = line.train.acceleration else panic("the line is timed")
  List.filled_by(line.stations.size - 1, index => {
    run_time(
      speeds[line.stations[index].at..line.stations[index + 1].at + 1],
      id_of_station(index + 1),
      acceleration,
    )
  })
}

// Each line gets a slow restriction near a station, where it may end a run early or be named in the
// station's place. Then restrictions are lowered and lengthened, a little at a time.
test "tightening a restriction never shortens a new run time, or unblocks one" (seed: u64) {
  var rng = random.new(~seed), line = timed_line(each_line(seed), seed)
  bands = each_rates(line, seed)
  var loose = new_times(line, bands)
  for round in 0..6 {
    if round == 0 {
      near = max(line.stations[1].at - rng.below(15), 0)
      line.restrictions.push(limit(near, near, Kmh.units(rng.below(100))))
    } else {
      last = line.restrictions.size - 1
      edit given = line.restrictions[if rng.below(2) == 0 { last } else { rng.below(last + 1) }]
      given.speed = Kmh.units(rng.below(given.speed.units + 1))
      given.from = max(given.from - rng.below(3), 0)
      given.to = min(given.to + rng.below(3), study.line_end(line.slopes))
    }

    tight = new_times(line, bands)
    for index, time in tight {
      if time is some(longer) { expect loose[index] is some(shorter) and shorter <= longer }
    }

    loose = tight
  }
}

// A steeper descent moves the place where a train has to stop for a station. So the descents are
// steepened a little at a time, up to 110 per mille, which today's rates still hold a train on.
test "a steeper descent never shortens a new run time" (seed: u64) {
  var rng = random.new(~seed), line = timed_line(each_line(seed), seed), steps = List<Study>()
  line.restrictions.truncate(rng.below(4))
  for _ in 0..8 {
    steps.push(line)
    drop = Permille.units(1 + rng.below([10, 100][rng.below(2)]))
    for edit slope in line.slopes {
      if rng.below(4) > 0 { slope.rise = max(slope.rise - drop, -110) }
    }

    line.rise_behind = line.rise_behind.map(rise => max(rise - drop, -110))
  }

  bands = each_rates(line, seed)
  times = steps.map(step => new_times(step, bands))
  for step in 1..times.size {
    for index, time in times[step] {
      if (times[step - 1][index], time) is (some(gentle), some(steep)) { expect gentle <= steep }
    }
  }
}
