// What the sheet's rules and the reports mean, for claims. None of this is run, and it shares no
// code with the search that's proved against it.
//
// A report can be read in three ways, and a function's name says which. Here's what each makes of
// "Lena waited from minute 20 to minute 30" and "Lena sped up at minute 30".
//
//   Reading | The wait        | Setting off        | What it's for
//   loose   | may be longer   | is speeding up     | showing that only one race fits
//   fair    | is just as said | is speeding up     | reasons, which blame a drawing on its reports
//   strict  | is just as said | isn't speeding up  | what the reporter may say of the answer
//
// Strict implies fair, and fair implies loose, as `each_reading_implies_the_looser` proves. The
// answer fits strictly, and no other race fits even loosely, so all three give the same answer.
import ./race { Course, Ride }
import ./report { Deed, Meeting, Report }

// The race keeps the printed rules, and every report is loosely true of it.
pub spec fn fits_loosely(course: Course, reports: [Report], rides: [Ride]) -> Bool {
  is_race(course, rides) and every said in reports { is_loosely_true(said, rides) }
}

// The rides keep the printed rules, and are finished.
pub spec fn is_race(course: Course, rides: [Ride]) -> Bool {
  is_drawing(course, rides) and every ride in rides { ride.size == course.legs + 1 }
}

// The rides keep the printed rules, but may not be finished.
pub spec fn is_drawing(course: Course, rides: [Ride]) -> Bool {
  rides.size == course.riders and every ride in rides { keeps_rules(course, ride) }
}

pub spec fn keeps_rules(course: Course, ride: [Int]) -> Bool {
  1 <= ride.size <= course.legs + 1 and ride[0] == 0 and every leg in 0..ride.size - 1 {
    any speed in course.speeds { ride[leg + 1] == ride[leg] + speed }
  }
}

// Each rider has a line from the start, which isn't too long, but may go at any speed.
pub spec fn is_attempt(course: Course, rides: [Ride]) -> Bool {
  rides.size == course.riders
    and every ride in rides { 1 <= ride.size <= course.legs + 1 and ride[0] == 0 }
}

pub spec fn never_goes_back(ride: [Int]) -> Bool {
  every later in 0..ride.size {
    every earlier in 0..later { ride[earlier] <= ride[later] }
  }
}

pub spec fn is_whole(course: Course, ride: [Int]) -> Bool {
  ride.size == course.legs + 1 and never_goes_back(ride)
}

pub proof fn rules_forbid_going_back(course: Course) {
  claim every ride: List<Int> {
    if keeps_rules(course, ride) { never_goes_back(ride) }
  }
}

pub spec fn begins(start: [Int], ride: [Int]) -> Bool {
  start.size <= ride.size and every mark in 0..start.size { start[mark] == ride[mark] }
}

pub spec fn grows_into(drawn: [Ride], rides: [Ride]) -> Bool {
  drawn.size == rides.size and every rider in 0..drawn.size { begins(drawn[rider], rides[rider]) }
}

// The race is a way of finishing the drawing by the printed rules.
pub spec fn finishes(course: Course, drawn: [Ride], rides: [Ride]) -> Bool {
  is_race(course, rides) and grows_into(drawn, rides)
}

// These are places in the list of reports, each once and in order.
pub spec fn is_set_of(reports: [Report], cited: [Int]) -> Bool {
  every at in 0..cited.size {
    0 <= cited[at] < reports.size and (at == 0 or cited[at - 1] < cited[at])
  }
}

// No way of finishing the drawing makes all of the cited reports true, read fairly.
pub spec fn rules_out_fairly(
  course: Course,
  reports: [Report],
  cited: [Int],
  drawn: [Ride],
) -> Bool {
  is_set_of(reports, cited) and every rides: List<Ride> {
    if finishes(course, drawn, rides) {
      any index in cited { not is_fairly_true(reports[index], rides) }
    }
  }
}

// The cited reports rule out the drawing, and no fewer do.
pub spec fn is_reason(course: Course, reports: [Report], cited: [Int], drawn: [Ride]) -> Bool {
  rules_out_fairly(course, reports, cited, drawn) and every other: List<Int> {
    if other.size < cited.size { not rules_out_fairly(course, reports, other, drawn) }
  }
}

// In `rides`, the first leg that's missing from this rider's drawing has this speed.
pub spec fn goes_on_at(drawn: [Ride], rides: [Ride], rider: Int, speed: Int) -> Bool {
  0 <= rider < min(drawn.size, rides.size)
    and 0 < drawn[rider].size < rides[rider].size
    and rides[rider][drawn[rider].size] == drawn[rider][drawn[rider].size - 1] + speed
}

// `longer` is the drawing with this rider's next leg at this speed, and nothing else added.
pub spec fn adds_leg(drawn: [Ride], rider: Int, speed: Int, longer: [Ride]) -> Bool {
  grows_into(drawn, longer)
    and goes_on_at(drawn, longer, rider, speed)
    and every each in 0..drawn.size {
      longer[each].size == drawn[each].size + if each == rider { 1 } else { 0 }
    }
}

pub proof fn some_speed_comes_next(course: Course, reports: [Report], drawn: [Ride]) {
  require is_drawing(course, drawn)

  claim every rides: List<Ride> {
    if fits_loosely(course, reports, rides) and grows_into(drawn, rides) {
      every rider in 0..drawn.size {
        if drawn[rider].size <= course.legs {
          any speed in course.speeds { goes_on_at(drawn, rides, rider, speed) }
        }
      }
    }
  }
}

// The loose reading, which is as generous as the words allow.
pub spec fn is_loosely_true(said: Report, rides: [Ride]) -> Bool {
  match said {
    :solo(rider, deed) => rider < rides.size and did_loosely(deed, rides[rider])
    :pair(rider, other, meeting) =>
      rider < rides.size and other < rides.size and met_loosely(meeting, rides[rider], rides[other])
  }
}

pub spec fn did_loosely(deed: Deed, ride: [Int]) -> Bool {
  match deed {
    :reached(mark, km) => mark < ride.size and ride[mark] == km
    :waited(span) => span.to < ride.size
      and every leg in span.from..span.to { ride[leg + 1] == ride[leg] }
    :waited_at(km, legs) => any mark in 0..ride.size - legs {
      ride[mark] == km and ride[mark + legs] == km
    }
    :kept_pace(span) => span.to < ride.size
      and ride[span.from + 1] > ride[span.from]
      and every leg in span.from..span.to {
        ride[leg + 1] - ride[leg] == ride[span.from + 1] - ride[span.from]
      }
    :sped_up(mark) =>
      0 < mark < ride.size - 1 and ride[mark + 1] - ride[mark] > ride[mark] - ride[mark - 1]
    :slowed(mark) =>
      0 < mark < ride.size - 1 and ride[mark + 1] - ride[mark] < ride[mark] - ride[mark - 1]
  }
}

pub spec fn met_loosely(meeting: Meeting, ride: [Int], other: [Int]) -> Bool {
  ride.size == other.size and match meeting {
    :led(mark, km) => mark < ride.size and ride[mark] == other[mark] + km
    :overtook_on(mark) => overtook_on(ride, other, mark)
    :overtook_during(leg) => overtook_during(ride, other, leg)
    :overtook_halfway(leg) =>
      overtook_during(ride, other, leg) and ride[leg] + ride[leg + 1] == other[leg] + other[leg + 1]
    :overtook_at(km) => any mark in 0..ride.size { overtook_at(ride, other, mark, km) }
    :joined(span) => span.to < ride.size
      and (span.from == 0 or ride[span.from - 1] < other[span.from - 1])
      and every mark in span.from..span.to + 1 { ride[mark] == other[mark] }
  }
}

pub spec fn overtook_on(ride: [Int], other: [Int], mark: Int) -> Bool {
  0 < mark < min(ride.size, other.size) - 1
    and ride[mark - 1] < other[mark - 1]
    and ride[mark] == other[mark]
    and ride[mark + 1] > other[mark + 1]
}

pub spec fn overtook_during(ride: [Int], other: [Int], leg: Int) -> Bool {
  0 <= leg < min(ride.size, other.size) - 1
    and ride[leg] < other[leg]
    and ride[leg + 1] > other[leg + 1]
}

// The overtaking is at this post, on this mark or in the leg after it. In a leg, that means that
// both riders take the same time to reach the post.
pub spec fn overtook_at(ride: [Int], other: [Int], mark: Int, km: Int) -> Bool {
  (overtook_on(ride, other, mark) and ride[mark] == km)
    or (overtook_during(ride, other, mark)
      and (km - ride[mark]) * (other[mark + 1] - other[mark])
        == (km - other[mark]) * (ride[mark + 1] - ride[mark]))
}

// The fair reading, which a pupil may be held to.
pub spec fn is_fairly_true(said: Report, rides: [Ride]) -> Bool {
  is_loosely_true(said, rides) and match said {
    :solo(rider, deed) => did_fairly(deed, rides[rider])
    :pair(rider, other, meeting) => met_fairly(meeting, rides[rider], rides[other])
  }
}

// A wait is exactly as long as is said, and begins and ends at any times that are given.
pub spec fn did_fairly(deed: Deed, ride: [Int]) -> Bool {
  did_loosely(deed, ride) and match deed {
    :waited(span) => is_at_post_only(ride, ride[span.from], span.from, span.to)
    :waited_at(km, legs) => any mark in 0..ride.size - legs {
      is_at_post_only(ride, km, mark, mark + legs)
    }
    :reached(_, _) | :kept_pace(_) | :sped_up(_) | :slowed(_) => true
  }
}

// The rider is at the post from the one mark to the other, and at no other time.
pub spec fn is_at_post_only(ride: [Int], km: Int, from: Int, to: Int) -> Bool {
  every mark in 0..ride.size { (ride[mark] == km) == (from <= mark <= to) }
}

// Two who rode side by side were both moving throughout. Unless the race ended then, they aren't
// level at the next mark.
pub spec fn met_fairly(meeting: Meeting, ride: [Int], other: [Int]) -> Bool {
  met_loosely(meeting, ride, other) and match meeting {
    :joined(span) => (span.to == ride.size - 1 or ride[span.to + 1] != other[span.to + 1])
      and every leg in span.from..span.to {
        ride[leg] < ride[leg + 1] and other[leg] < other[leg + 1]
      }
    :led(_, _) | :overtook_on(_) | :overtook_during(_) | :overtook_halfway(_) | :overtook_at(_) =>
      true
  }
}

// The strict reading, which the reporter is held to.
pub spec fn is_strictly_true(said: Report, rides: [Ride]) -> Bool {
  is_loosely_true(said, rides) and match said {
    :solo(rider, deed) => did_strictly(deed, rides[rider])
    :pair(rider, other, meeting) =>
      rider != other and met_strictly(meeting, rides[rider], rides[other])
  }
}

// A wait or a steady stretch lasted no longer than is said, and a change of pace was on the move.
pub spec fn did_strictly(deed: Deed, ride: [Int]) -> Bool {
  did_loosely(deed, ride) and match deed {
    :reached(_, _) => true
    :waited(span) | :kept_pace(span) => bends_at(ride, span.from) and bends_at(ride, span.to)
    :waited_at(km, legs) => legs > 0
      and every mark in 0..ride.size - legs - 1 { ride[mark] != km or ride[mark + legs + 1] != km }
    :sped_up(mark) | :slowed(mark) => ride[mark - 1] < ride[mark] < ride[mark + 1]
  }
}

// The line begins, ends or changes its slope on this mark.
pub spec fn bends_at(ride: [Int], mark: Int) -> Bool {
  mark <= 0 or mark >= ride.size - 1 or ride[mark + 1] - ride[mark] != ride[mark] - ride[mark - 1]
}

// A rider who led was in front, and two who rode side by side kept moving, and then parted.
pub spec fn met_strictly(meeting: Meeting, ride: [Int], other: [Int]) -> Bool {
  met_loosely(meeting, ride, other) and match meeting {
    :led(_, km) => km > 0
    :overtook_on(_) | :overtook_during(_) | :overtook_halfway(_) | :overtook_at(_) => true
    :joined(span) => (span.to == ride.size - 1 or ride[span.to + 1] != other[span.to + 1])
      and every leg in span.from..span.to { ride[leg] < ride[leg + 1] }
  }
}

pub proof fn each_reading_implies_the_looser(said: Report, rides: [Ride]) {
  require every ride in rides { never_goes_back(ride) }

  claim if is_strictly_true(said, rides) { is_fairly_true(said, rides) }
  claim if is_fairly_true(said, rides) { is_loosely_true(said, rides) }
}

// Nobody is said to overtake a rider whom they never got ahead of, however close they came.
pub proof fn catching_up_is_not_overtaking(ride: [Int], other: [Int], meeting: Meeting) {
  require ride.size == other.size, every mark in 0..ride.size { ride[mark] <= other[mark] }
  require meeting is not :led(_, _) | :joined(_)

  claim not met_loosely(meeting, ride, other)
}

// If two riders are alongside for a leg, then whatever they did before and after, no overtaking can
// be reported at any time or post in that leg, including its two ends.
pub proof fn riding_alongside_is_not_overtaking(ride: [Int], other: [Int], leg: Size, km: Int) {
  require leg + 1 < ride.size, ride.size == other.size
  require never_goes_back(ride), never_goes_back(other)
  require ride[leg] == other[leg], ride[leg + 1] == other[leg + 1]
  require ride[leg] <= km <= ride[leg + 1]

  claim not met_loosely(:overtook_on(leg), ride, other)
    and not met_loosely(:overtook_on(leg + 1), ride, other)
  claim not met_loosely(:overtook_during(leg), ride, other)
    and not met_loosely(:overtook_halfway(leg), ride, other)
  claim not met_loosely(:overtook_at(km), ride, other)
}

// A rider who catches up, rides alongside for a leg or more and then pulls ahead for good isn't
// said to have overtaken, in any words, at any time or post in the whole race.
pub proof fn pulling_ahead_later_is_not_overtaking(
  ride: [Int],
  other: [Int],
  leg: Size,
  meeting: Meeting,
) {
  require leg + 1 < ride.size, ride.size == other.size
  require every mark in 0..leg { ride[mark] <= other[mark] }
  require ride[leg] == other[leg], ride[leg + 1] == other[leg + 1]
  require every mark in leg + 2..ride.size { ride[mark] >= other[mark] }
  require meeting is not :led(_, _) | :joined(_)

  claim not met_loosely(meeting, ride, other) and not met_loosely(meeting, other, ride)
}
