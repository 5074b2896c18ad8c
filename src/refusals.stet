// Refuses a study that's well formed, but that the braking rates don't cover.
import ./braking
import ./legacy { Bands }
import ./study { InvalidStudy, Permille, Slope, Study }
import ./track

// Whether the brakes can hold a standing train on each of these.
pub spec fn all_hold(slopes: [Slope], bands: Bands) -> Bool {
  every slope in slopes { track.rounded_up(track.pull_of(slope.rise)) <= bands[0].rate }
}

// What the new calculation needs: a braking rate for the train's top speed, and brakes that hold on
// every slope that it uses.
pub spec fn rates_cover(study: Study, bands: Bands) -> Bool {
  study.train.top_speed <= bands[bands.size - 1].top
    and all_hold(study.slopes, bands)
    and if study.rise_behind is some(rise) {
      track.rounded_up(track.pull_of(rise)) <= bands[0].rate
    }
}

// Fails with the first refusal that applies, in the order that they have here.
pub fn check(study: Study, bands: Bands) {
  claim succeeds == (rates_cover(study, bands) and all_hold(study.sections, bands))

  last_rated = bands[bands.size - 1].top
  if study.train.top_speed > last_rated {
    fail InvalidStudy { message: "there's no braking rate for speeds above {last_rated} km/h" }
  }

  if study.rise_behind is some(rise) and is_too_steep(rise, bands) {
    fail cant_hold("the slope behind 0 m")
  }

  if study.slopes.first_where(each => is_too_steep(each.rise, bands)) is some(slope) {
    fail cant_hold("the slope at {slope.from} m")
  }

  // Only the older module uses the sections, but they have to pass the same test.
  if study.sections.first_where(each => is_too_steep(each.rise, bands)) is some(section) {
    fail cant_hold("the section at {section.from} m")
  }
}

fn is_too_steep(rise: Permille, bands: Bands) -> Bool {
  not braking.holds(bands, track.pull_of(rise))
}

fn cant_hold(place: Str) -> InvalidStudy {
  InvalidStudy { message: "the brakes can't hold a standing train on {place}" }
}
