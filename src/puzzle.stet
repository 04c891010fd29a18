// A puzzle, and the search that shows it has exactly one answer.
import ./meaning { fits_loosely, grows_into, is_drawing, never_goes_back, rules_forbid_going_back }
import ./race { Course, Race, Ride, with_leg }
import ./report { Report }

pub type Puzzle {
  pub readonly course: Course,
  pub readonly reports: List<Report>,
  pub readonly answer: Race,
}
  // The answer keeps the printed rules, and every report is true of it.
  claim fits_loosely(@course, @reports, @answer)

  // No other race does.
  claim every rides: List<Ride> {
    if fits_loosely(@course, @reports, rides) { rides == @answer }
  }

  // Nobody goes backward.
  claim every ride in @answer { never_goes_back(ride) }

// Returns none unless exactly one race fits the reports.
pub fn Puzzle.of(course: Course, reports: [Report]) -> Puzzle? {
  claim if result is some(made) { made.course == course and made.reports == reports }

  proof rules_forbid_going_back(course)
  [answer] = completions(course, reports, course.start()) else return none
  Puzzle { course, reports, answer }
}

// Returns every way to finish the drawing that fits the reports.
fn completions(course: Course, reports: [Report], drawn: [Ride]) -> List<Race> {
  proved require is_drawing(course, drawn)
  claim every rides in result { fits_loosely(course, reports, rides) }
  claim every rides: List<Ride> {
    if fits_loosely(course, reports, rides) and grows_into(drawn, rides) { result.has(rides) }
  }

  proof rules_forbid_going_back(course)
  if not reports.all(said => said.allows_loosely(course, drawn)) { return [] }

  // Drawing the shortest line next lets reports about two riders cut the search early.
  rider = drawn.find_min_by(ride => ride.size) else return [copy drawn]
  if course.is_finished(drawn[rider]) { return [copy drawn] }
  var found = List<Race>()
  for index, speed in course.speeds {
    // Every race whose next leg has one of the speeds tried so far has been found.
    invariant every rides: List<Ride> {
      if fits_loosely(course, reports, rides)
          and grows_into(drawn, rides)
          and any tried in 0..index {
            rides[rider][drawn[rider].size]
              == drawn[rider][drawn[rider].size - 1] + course.speeds[tried]
          } {
        found.has(rides)
      }
    }

    found.append(completions(course, reports, with_leg(drawn, rider, speed)))
  }

  found
}
