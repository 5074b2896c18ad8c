// The new calculation, from a study to the permitted speed at each metre.
import ./braking
import ./legacy { Bands }
import ./reaction
import ./study { InvalidStudy, Permitted, Study, line_end }
import ./track

// Returns an item for each whole metre, including both ends of the line. It fails if the braking
// rates don't cover the study.
pub fn permitted_speeds(study: Study, bands: Bands) -> List<Permitted> {
  claim if succeeds { result.size == line_end(study.slopes) + 1 }

  // No part of a train is ever permitted to go faster than a restriction that it's in.
  claim if succeeds {
    every front, permitted in result {
      permitted.speed <= study.train.top_speed and every restriction in study.restrictions {
        if restriction.from <= front <= restriction.to + study.train.length {
          permitted.speed <= restriction.speed
        }
      }
    }
  }

  last_rated = bands[bands.size - 1].top
  if study.train.top_speed > last_rated {
    fail InvalidStudy { message: "there's no braking rate for speeds above {last_rated} km/h" }
  }

  pulls = track.pulls(study.slopes, study.train)
  if pulls.find_where(pull => not braking.holds(bands, pull)) is some(front) {
    fail InvalidStudy {
      message: "the brakes can't hold a standing train on the slope at {front} m",
    }
  }

  limits = track.limits(study.restrictions, study.train, line_end(study.slopes))
  curve = braking.curve(limits, pulls, bands)
  List.filled_by(
    curve.size,
    front => reaction.permitted(curve[front..], pulls[front..], study.train.reaction),
  )
}
