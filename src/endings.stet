// The ways of finishing a drawing, and a search among them for one that makes some reports true.
// The reports are read fairly here.
//
// A few reports leave billions of races open, and may say nothing until the last leg, so a search
// that draws leg by leg would take hours. This one keeps a list of whole rides for each rider, and
// lets each report in turn narrow the lists.
import ./meaning {
  begins, did_fairly, finishes, is_drawing, is_fairly_true, is_whole, keeps_rules, met_fairly,
  never_goes_back, overtook_at, rules_forbid_going_back,
}
import ./race { Course, Race, Ride, distance }
import ./report { Deed, Meeting, Report }

pub type Endings { pub readonly course: Course, pub readonly drawn: Race, rides: List<List<Ride>> }
  // Taking one ride from each list gives just the races that finish the drawing.
  claim every race: List<Ride> {
    finishes(@course, @drawn, race)
      == (race.size == @rides.size
        and every rider in 0..race.size { @rides[rider].has(race[rider]) })
  }

  claim every own in @rides {
    every ride in own { is_whole(@course, ride) }
  }

pub fn Endings.of(course: Course, drawn: [Ride]) -> Endings {
  proved require is_drawing(course, drawn)
  claim result.course == course and result.drawn == drawn

  proof rules_forbid_going_back(course)
  Endings { course, drawn, rides: drawn.map(start => rides_from(course, start)) }
}

fn rides_from(course: Course, start: [Int]) -> List<Ride> {
  proved require keeps_rules(course, start)
  claim every ride in result { is_ride_from(course, start, ride) }
  claim every ride: List<Int> {
    if is_ride_from(course, start, ride) { result.has(ride) }
  }

  if course.is_finished(start) { return [copy start] }
  var rides = List<Ride>()
  for index, speed in course.speeds {
    invariant every ride: List<Int> {
      if is_ride_from(course, start, ride) and any tried in 0..index {
        ride[start.size] == start[start.size - 1] + course.speeds[tried]
      } {
        rides.has(ride)
      }
    }

    rides.append(rides_from(course, start + [distance(start) + speed]))
  }

  rides
}

spec fn is_ride_from(course: Course, start: [Int], ride: [Int]) -> Bool {
  keeps_rules(course, ride) and ride.size == course.legs + 1 and begins(start, ride)
}

// Returns a way of finishing the drawing that makes all of the reports true, if there is one.
pub fn Endings.race_with(self, reports: [Report]) -> Race? {
  claim if result is some(race) {
    finishes(@course, @drawn, race) and are_fairly_true(reports, race)
  }

  claim every race: List<Ride> {
    if finishes(@course, @drawn, race) and are_fairly_true(reports, race) { result is not none }
  }

  lists = @rides.map(own => own.map(ride => ride[..]))
  search(@course, shortcuts(reports) + reports, lists.map(own => own[..]))
}

// A spell side by side splits the rides into hundreds of groups. That the two were level as it
// ended splits them into a few, and so shortens the lists cheaply if it's taken first.
fn shortcuts(reports: [Report]) -> List<Report> {
  claim every race: List<Ride> {
    if are_fairly_true(reports, race) { are_fairly_true(result, race) }
  }

  reports.filter_map(said => {
    :pair(rider, other, :joined(span)) = said else return none
    Report.pair(rider, other, :led(span.to, 0))
  })
}

pub spec fn are_fairly_true(reports: [Report], race: [Ride]) -> Bool {
  every said in reports { is_fairly_true(said, race) }
}

// The rides that a rider may still have.
type Choice = [[Int]]

spec fn are_whole(course: Course, choices: [Choice]) -> Bool {
  every own in choices {
    every ride in own { is_whole(course, ride) }
  }
}

spec fn is_among(choices: [Choice], race: [Ride]) -> Bool {
  race.size == choices.size and every rider in 0..race.size { choices[rider].has(race[rider]) }
}

fn search(course: Course, reports: [Report], choices: [Choice]) -> Race? {
  proved require are_whole(course, choices)
  claim if result is some(race) { is_among(choices, race) and are_fairly_true(reports, race) }
  claim every race: List<Ride> {
    if is_among(choices, race) and are_fairly_true(reports, race) { result is not none }
  }

  if choices.any(own => own.is_empty()) { return none }
  next =
    reports.find_min_by(said => effort(said, choices)) else return choices.map(own => copy own[0])
  rest = reports[..next] + reports[next + 1..]
  match reports[next] {
    :solo(rider, deed) => {
      kept = doers_of(course, deed, choices[rider])
      search(course, rest, narrowed(choices, rider, kept))
    }
    :pair(rider, other, meeting) => search_by_meeting(course, rider, other, meeting, rest, choices)
  }
}

// Returns the rides that the deed is true of.
fn doers_of(course: Course, deed: Deed, choice: Choice) -> List<[Int]> {
  proved require every ride in choice { is_whole(course, ride) }
  claim every ride in result { choice.has(ride) }
  claim every ride in choice { result.has(ride) == did_fairly(deed, ride) }

  choice.filter(ride => deed.holds_fairly(course, ride))
}

// The easiest report is taken first, since it shortens the lists for the others.
fn effort(said: Report, choices: [Choice]) -> Int {
  match said {
    :solo(_, _) => 0
    :pair(rider, other, _) => choices[rider].size * choices[other].size
  }
}

spec fn is_wanted(choices: [Choice], first: Report, rest: [Report], race: [Ride]) -> Bool {
  is_among(choices, race) and is_fairly_true(first, race) and are_fairly_true(rest, race)
}

// Splits the shorter of the two riders' lists into groups that the meeting can't tell apart, and
// tries each group with just the rides in the longer list that it could have met.
fn search_by_meeting(
  course: Course,
  rider: Size,
  other: Size,
  meeting: Meeting,
  rest: [Report],
  choices: [Choice],
) -> Race? {
  proved require are_whole(course, choices)
  claim if result is some(race) { is_wanted(choices, :pair(rider, other, meeting), rest, race) }
  claim every race: List<Ride> {
    if is_wanted(choices, :pair(rider, other, meeting), rest, race) { result is not none }
  }

  (few, many) = if choices[rider].size <= choices[other].size {
    (rider, other)
  } else {
    (other, rider)
  }

  var untried = copy choices[few]
  while untried.size > 0 {
    invariant every ride in untried { choices[few].has(ride) }
    invariant every race: List<Ride> {
      if is_wanted(choices, :pair(rider, other, meeting), rest, race) { untried.has(race[few]) }
    }

    ride = untried[0]
    group = group_of(course, ride, meeting, untried)
    grouped = narrowed(choices, few, group)
    partners = partners_of(course, ride, meeting, few == rider, grouped[many])

    // With this group, the partners are just the rides that make the meeting true.
    prove every race: List<Ride> {
      if is_among(grouped, race) {
        partners.has(race[many]) == met_fairly(meeting, race[rider], race[other])
      }
    }

    if search(course, rest, narrowed(grouped, many, partners)) is some(race) { return race }

    // Nothing in this group will do, and no other ride is dropped with it.
    spec before = untried
    spec tried = group
    untried.retain(twin => not sees_alike(meeting, ride, twin))
    prove every twin in before { tried.has(twin) or untried.has(twin) }
  }

  none
}

// Returns the rides that the meeting can't tell from `ride`.
fn group_of(course: Course, ride: [Int], meeting: Meeting, choice: Choice) -> List<[Int]> {
  proved require is_whole(course, ride), every twin in choice { is_whole(course, twin) }
  claim every twin in result { choice.has(twin) and can_stand_in(meeting, ride, twin) }
  claim every twin in choice {
    if sees_alike(meeting, ride, twin) { result.has(twin) }
  }

  choice.filter(twin => sees_alike(meeting, ride, twin))
}

// Returns the rides that `ride` has the meeting with, as its subject or else as its object.
fn partners_of(
  course: Course,
  ride: [Int],
  meeting: Meeting,
  is_subject: Bool,
  choice: Choice,
) -> List<[Int]> {
  proved require is_whole(course, ride), every partner in choice { is_whole(course, partner) }
  claim every partner in result { choice.has(partner) }
  claim every partner in choice {
    result.has(partner)
      == if is_subject {
        met_fairly(meeting, ride, partner)
      } else {
        met_fairly(meeting, partner, ride)
      }
  }

  if is_subject {
    return choice.filter(partner => meeting.holds_fairly(course, ride, partner))
  }

  choice.filter(partner => meeting.holds_fairly(course, partner, ride))
}

fn narrowed(choices: [Choice], rider: Int, kept: Choice) -> List<Choice> {
  proved require 0 <= rider < choices.size, every ride in kept { choices[rider].has(ride) }
  claim result.size == choices.size
  claim every course: Course {
    if are_whole(course, choices) { are_whole(course, result) }
  }

  claim every race: List<Ride> {
    is_among(result, race) == (is_among(choices, race) and kept.has(race[rider]))
  }

  var fewer = copy choices
  fewer[rider] = kept
  fewer
}

// Whether two finished rides are the same wherever the meeting's `holds_fairly` could look.
fn sees_alike(meeting: Meeting, ride: [Int], twin: [Int]) -> Bool {
  proved require ride.size == twin.size, never_goes_back(ride), never_goes_back(twin)
  claim if ride == twin { result }
  claim if result { can_stand_in(meeting, ride, twin) }

  match meeting {
    :led(mark, _) => are_level(ride, twin, mark, mark)
    :overtook_on(mark) => are_level(ride, twin, mark - 1, mark + 1)
    :overtook_during(leg) | :overtook_halfway(leg) => are_level(ride, twin, leg, leg + 1)
    :overtook_at(km) => pass_post_alike(ride, twin, km)
    :joined(span) => are_level(ride, twin, span.from - 1, span.to + 1)
  }
}

// Either ride would do as well as the other, on either side of the meeting, read fairly.
spec fn can_stand_in(meeting: Meeting, ride: [Int], twin: [Int]) -> Bool {
  every other: List<Int> {
    if never_goes_back(other) {
      met_fairly(meeting, ride, other) == met_fairly(meeting, twin, other)
        and met_fairly(meeting, other, ride) == met_fairly(meeting, other, twin)
    }
  }
}

// Whether the rides are level at all of the race's marks from `first` to `last`.
fn are_level(ride: [Int], other: [Int], first: Int, last: Int) -> Bool {
  every mark in max(first, 0)..min(last + 1, ride.size) { ride[mark] == other[mark] }
}

fn pass_post_alike(ride: [Int], twin: [Int], km: Int) -> Bool {
  proved require ride.size == twin.size, never_goes_back(ride), never_goes_back(twin)
  claim if ride == twin { result }
  claim every other: List<Int>, mark: Int {
    if result and other.size == ride.size and never_goes_back(other) {
      overtook_at(ride, other, mark, km) == overtook_at(twin, other, mark, km)
        and overtook_at(other, ride, mark, km) == overtook_at(other, twin, mark, km)
    }
  } by {
    only_legs_at_the_post_matter(ride, twin, other, km, mark)
    only_legs_at_the_post_matter(twin, ride, other, km, mark)
  }

  every leg in 0..ride.size - 1 {
    are_level(ride, twin, leg, leg + 1) or not (touches(ride, leg, km) or touches(twin, leg, km))
  }
}

fn touches(ride: [Int], leg: Int, km: Int) -> Bool { ride[leg] <= km <= ride[leg + 1] }

// An overtaking at a post depends only on the legs that touch that post.
proof fn only_legs_at_the_post_matter(ride: [Int], twin: [Int], other: [Int], km: Int, mark: Int) {
  require ride.size == twin.size == other.size
  require never_goes_back(ride), never_goes_back(other)
  require every leg in 0..ride.size - 1 {
    if ride[leg] <= km <= ride[leg + 1] {
      ride[leg] == twin[leg] and ride[leg + 1] == twin[leg + 1]
    }
  }

  claim if overtook_at(ride, other, mark, km) { overtook_at(twin, other, mark, km) }
  claim if overtook_at(other, ride, mark, km) { overtook_at(other, twin, mark, km) }

  // Whichever of the two overtakes, `ride` passes the post in that leg.
  prove if overtook_at(ride, other, mark, km) or overtook_at(other, ride, mark, km) {
    ride[mark] <= km <= ride[mark + 1]
  }
}
