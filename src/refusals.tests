import ./samples { even_line }

test "a train that's faster than the braking rates go is refused" {
  var line = even_line(0, [])
  line.train.top_speed = 120
  expect check(line, legacy.braking_rates()) succeeds
  line.train.top_speed = 120.1
  expect check(line, legacy.braking_rates()) fails InvalidStudy {
    message: "there's no braking rate for speeds above 120.0 km/h",
  }
}

test "a slope on which no speed is safe is refused" {
  expect check(even_line(-112.1, []), legacy.braking_rates()) succeeds
  expect check(even_line(-112.2, []), legacy.braking_rates()) fails InvalidStudy {
    message: "the brakes can't hold a standing train on the slope at 0 m",
  }
}

test "of the slope behind and the first surveyed one, the first that's too steep is named" {
  bands = legacy.braking_rates()
  expect check(even_line(0, [], behind: -112.1), bands) succeeds
  expect check(even_line(each(0, -200), [], behind: -112.2), bands) fails InvalidStudy {
    message: "the brakes can't hold a standing train on the slope behind 0 m",
  }

  expect check(even_line(-112.2, [], behind: -112.1), bands) fails InvalidStudy {
    message: "the brakes can't hold a standing train on the slope at 0 m",
  }
}
