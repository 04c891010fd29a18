// Solves a puzzle as a pupil with a pencil would: from left to right, drawing a leg only when every
// other speed for it soon runs into a report.
import ./meaning {
  fits_loosely, goes_on_at, grows_into, is_drawing, rules_forbid_going_back, some_speed_comes_next,
}
import ./race { Course, Race, Ride, with_leg }
import ./report { Report }

// Returns as much as can be drawn by thinking `foresight` legs beyond the one that's being drawn.
pub fn pencil_in(course: Course, reports: [Report], foresight: Size) -> Race {
  // The pupil never guesses: whatever they draw is part of every race that fits.
  claim every rides: List<Ride> {
    if fits_loosely(course, reports, rides) { grows_into(result, rides) }
  }

  var drawn = course.start()
  while with_sure_leg(course, reports, drawn, foresight) is some(longer) { drawn = longer }

  drawn
}

pub fn can_solve(course: Course, reports: [Report], foresight: Size) -> Bool {
  pencil_in(course, reports, foresight).all(ride => course.is_finished(ride))
}

fn with_sure_leg(course: Course, reports: [Report], drawn: [Ride], foresight: Size) -> Race? {
  proved require is_drawing(course, drawn)
  claim if result is some(longer) { is_drawing(course, longer) }
  claim every rides: List<Ride> {
    if result is some(longer)
        and fits_loosely(course, reports, rides)
        and grows_into(drawn, rides) {
      grows_into(longer, rides)
    }
  }

  for rider, ride in drawn {
    if course.is_finished(ride) { continue }
    possible = course.speeds.filter(speed => {
      not is_dead_end(course, reports, with_leg(drawn, rider, speed), foresight)
    })

    // The right speed is never ruled out.
    prove every rides: List<Ride> {
      if fits_loosely(course, reports, rides) and grows_into(drawn, rides) {
        every speed in course.speeds {
          if goes_on_at(drawn, rides, rider, speed) { possible.has(speed) }
        }
      }
    }

    if possible is [speed] { return with_leg(drawn, rider, speed) }
  }

  none
}

// Whether the drawing breaks a report, or is bound to within `foresight` more legs.
fn is_dead_end(course: Course, reports: [Report], drawn: [Ride], foresight: Size) -> Bool {
  proved require is_drawing(course, drawn)

  // No race that fits begins with a dead end.
  claim every rides: List<Ride> {
    if fits_loosely(course, reports, rides) and grows_into(drawn, rides) { not result }
  }

  proof rules_forbid_going_back(course)
  proof some_speed_comes_next(course, reports, drawn)
  if not reports.all(said => said.allows_loosely(course, drawn)) { return true }
  foresight > 0 and any rider in 0..drawn.size {
    not course.is_finished(drawn[rider]) and course.speeds.all(speed => {
      is_dead_end(course, reports, with_leg(drawn, rider, speed), foresight - 1)
    })
  }
}
