// A puzzle, and the search that shows it has exactly one answer.
import ./race { Course, Race, Ride, with_leg }
import ./report { Report }

pub type Puzzle {
  pub readonly course: Course,
  pub readonly reports: List<Report>,
  pub readonly answer: Race,
}

// Returns none unless exactly one race fits the reports.
pub fn Puzzle.of(course: Course, reports: [Report]) -> Puzzle? {
  [answer] = completions(course, reports, course.start()) else return none
  Puzzle { course, reports, answer }
}

// Returns every way to finish the drawing that fits the reports.
fn completions(course: Course, reports: [Report], drawn: [Ride]) -> List<Race> {
  if not reports.all(said => said.allows(course, drawn)) { return [] }

  // Drawing the shortest line next lets reports about two riders cut the search early.
  rider = drawn.find_min_by(ride => ride.size) else return [copy drawn]
  if course.is_finished(drawn[rider]) { return [copy drawn] }
  var found = List<Race>()
  for speed in course.speeds {
    found.append(completions(course, reports, with_leg(drawn, rider, speed)))
  }

  found
}
