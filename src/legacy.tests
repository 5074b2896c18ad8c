// These tests call the real C code. Their speeds were worked out by hand, from v² = u² + 2as.
import ./samples { even_line, limit }
import ./study { Slope }

test "the braking rates weaken with speed" {
  bands = Legacy.braking_rates()
  expect bands.first() == Band { top: 30, rate: 1100 }
  expect bands.last() == Band { top: 120, rate: 700 }
}

test "it rounds to the nearest speed" {
  profile = Legacy.profile(even_line(0, [limit(1000, 1000, 0)]))
  expect profile.size == 1001
  expect profile[1000] == study.Permitted { speed: 0, cause: 0 }
  expect profile[990] == study.Permitted { speed: 16.9, cause: 0 }  // 16.885
  expect profile[999] == study.Permitted { speed: 5.3, cause: 0 }   // 5.340
  expect profile[0] == study.Permitted { speed: 80, cause: none }
}

test "it lifts a restriction as soon as the front has passed" {
  profile = Legacy.profile(even_line(0, [limit(100, 200, 60), limit(500, 600, 40)]))
  expect profile[600] == study.Permitted { speed: 40, cause: 1 }
  expect profile[601] == study.Permitted { speed: 80, cause: none }
}

test "it uses each section's slope, and not the survey's" {
  var line = even_line(50, [limit(500, 500, 0), limit(1000, 1000, 0)])
  line.sections = [Slope { from: 0, to: 500, rise: -40 }, Slope { from: 500, to: 1000, rise: 20 }]
  profile = Legacy.profile(line)
  expect profile[490].speed == 13.5  // 13.543
  expect profile[990].speed == 18.3  // 18.330
}
