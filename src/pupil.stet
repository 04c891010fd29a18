// Solves a puzzle as a pupil with a pencil would: from left to right, drawing a leg only when every
// other speed for it soon runs into a report.
import ./race { Course, Race, Ride, with_leg }
import ./report { Report }

// Returns as much as can be drawn by thinking `foresight` legs beyond the one that's being drawn.
pub fn pencil_in(course: Course, reports: [Report], foresight: Size) -> Race {
  var drawn = course.start()
  while with_sure_leg(course, reports, drawn, foresight) is some(longer) { drawn = longer }
  drawn
}

pub fn can_solve(course: Course, reports: [Report], foresight: Size) -> Bool {
  pencil_in(course, reports, foresight).all(ride => course.is_finished(ride))
}

fn with_sure_leg(course: Course, reports: [Report], drawn: [Ride], foresight: Size) -> Race? {
  for rider, ride in drawn {
    if course.is_finished(ride) { continue }
    possible = course.speeds.filter(speed => {
      not is_dead_end(course, reports, with_leg(drawn, rider, speed), foresight)
    })

    if possible is [speed] { return with_leg(drawn, rider, speed) }
  }

  none
}

// Whether the drawing breaks a report, or is bound to within `foresight` more legs.
fn is_dead_end(course: Course, reports: [Report], drawn: [Ride], foresight: Size) -> Bool {
  if not reports.all(said => said.allows(course, drawn)) { return true }
  foresight > 0 and any rider in 0..drawn.size {
    not course.is_finished(drawn[rider]) and course.speeds.all(speed => {
      is_dead_end(course, reports, with_leg(drawn, rider, speed), foresight - 1)
    })
  }
}
