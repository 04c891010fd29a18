// What a reporter can say, and which drawings agree with it, read loosely or fairly. meaning.stet
// says how the readings differ, and what each is for.
import ./meaning {
  begins, did_fairly, did_loosely, grows_into, is_drawing, is_fairly_true, is_loosely_true,
  is_whole, met_fairly, met_loosely, never_goes_back,
}
import ./race { Course, Ride, distance, speed_in }

// The time from one mark to a later one.
pub data Span { from: Size, to: Size } where from < to

// Something that one rider did.
pub type Deed =
  | reached(mark: Size, km: Int)
  | waited(Span)
  | waited_at(km: Int, legs: Size)  // It doesn't say when.
  | kept_pace(Span)
  | sped_up(mark: Size)
  | slowed(mark: Size)

// Something that one rider did to another.
pub type Meeting =
  | led(mark: Size, km: Int)
  | overtook_on(mark: Size)
  | overtook_during(leg: Size)
  | overtook_halfway(leg: Size)
  | overtook_at(km: Int)  // It doesn't say when.
  | joined(Span)          // caught up, or set off together, and then rode alongside

pub type Report = solo(rider: Size, Deed) | pair(rider: Size, other: Size, Meeting)

pub type Topic = distance | pace | wait | gap | overtaking | company

pub fn Report.topic(self) -> Topic {
  match self {
    :solo(_, :reached(_, _)) => :distance
    :solo(_, :waited(_) | :waited_at(_, _)) => :wait
    :solo(_, :kept_pace(_) | :sped_up(_) | :slowed(_)) => :pace
    :pair(_, _, :led(_, _)) => :gap
    :pair(_, _, :joined(_)) => :company
    :pair(_, _, :overtook_on(_) | :overtook_during(_) | :overtook_halfway(_) | :overtook_at(_)) =>
      :overtaking
  }
}

// Whether the rides, as far as they've been drawn, agree with the report. For a finished race,
// that's whether the report is loosely true.
pub fn Report.allows_loosely(self, course: Course, drawn: [Ride]) -> Bool {
  // In a finished race, it allows only what's true.
  claim if result and every ride in drawn { ride.size == course.legs + 1 } {
    is_loosely_true(self, drawn)
  }

  // It never rules out the beginning of a race that the report is true of.
  claim every rides: List<Ride> {
    if is_drawing(course, drawn)
        and grows_into(drawn, rides)
        and every ride in rides { ride.size == course.legs + 1 and never_goes_back(ride) }
        and is_loosely_true(self, rides) {
      result
    }
  }

  match self {
    :solo(rider, deed) => rider < drawn.size and deed.allows_loosely(course.legs, drawn[rider])
    :pair(rider, other, meeting) => rider < drawn.size
      and other < drawn.size
      and meeting.allows_loosely(course.legs, drawn[rider], drawn[other])
  }
}

spec fn is_start(legs: Int, start: [Int], whole: [Int]) -> Bool {
  start.size > 0 and begins(start, whole) and whole.size == legs + 1 and never_goes_back(whole)
}

pub fn Deed.allows_loosely(self, legs: Size, ride: [Int]) -> Bool {
  claim if result and ride.size == legs + 1 { did_loosely(self, ride) }
  claim every whole: List<Int> {
    if is_start(legs, ride, whole) and did_loosely(self, whole) { result }
  }

  last = ride.size - 1
  match self {
    :reached(mark, km) => mark <= legs and (last < mark or ride[mark] == km)
    :waited(span) => span.to <= legs
      and every leg in span.from..min(span.to, last) { speed_in(ride, leg) == 0 }
    :waited_at(km, length) => may_yet_be_at(legs, ride, km)
      or any mark in 0..ride.size - length { ride[mark] == km and ride[mark + length] == km }
    :kept_pace(span) => span.to <= legs and every leg in span.from..min(span.to, last) {
      0 < speed_in(ride, leg) == speed_in(ride, span.from)
    }
    :sped_up(mark) =>
      0 < mark < legs and (last <= mark or speed_in(ride, mark - 1) < speed_in(ride, mark))
    :slowed(mark) =>
      0 < mark < legs and (last <= mark or speed_in(ride, mark - 1) > speed_in(ride, mark))
  }
}

pub fn Meeting.allows_loosely(self, legs: Size, ride: [Int], other: [Int]) -> Bool {
  claim if result and ride.size == other.size == legs + 1 { met_loosely(self, ride, other) }
  claim every whole: List<Int>, whole_other: List<Int> {
    if is_start(legs, ride, whole)
        and is_start(legs, other, whole_other)
        and met_loosely(self, whole, whole_other) {
      result
    }
  }

  last = min(ride.size, other.size) - 1
  match self {
    :led(mark, km) => mark <= legs and (last < mark or ride[mark] - other[mark] == km)
    :overtook_on(mark) => 0 < mark < legs
      and (last < mark - 1 or ride[mark - 1] < other[mark - 1])
      and (last < mark or ride[mark] == other[mark])
      and (last <= mark or ride[mark + 1] > other[mark + 1])
    :overtook_during(leg) => leg < legs
      and (last < leg or ride[leg] < other[leg])
      and (last <= leg or ride[leg + 1] > other[leg + 1])
    :overtook_halfway(leg) => leg < legs
      and (last < leg or ride[leg] < other[leg])
      and (last <= leg or ride[leg + 1] - other[leg + 1] == other[leg] - ride[leg])
    :overtook_at(km) => may_yet_be_at(legs, ride, km)
      or may_yet_be_at(legs, other, km)
      or any leg in 0..last { crosses_at(ride, other, leg, km) }
      or any mark in 1..last { passes_on(ride, other, mark) and ride[mark] == km }
    :joined(span) => span.to <= legs
      and (span.from == 0 or last < span.from - 1 or ride[span.from - 1] < other[span.from - 1])
      and every mark in span.from..min(span.to, last) + 1 { ride[mark] == other[mark] }
  }
}

// Whether the report is true of a finished race, read fairly.
pub fn Report.holds_fairly(self, course: Course, race: [Ride]) -> Bool {
  proved require every ride in race { is_whole(course, ride) }
  claim result == is_fairly_true(self, race)

  match self {
    :solo(rider, deed) => rider < race.size and deed.holds_fairly(course, race[rider])
    :pair(rider, other, meeting) => rider < race.size
      and other < race.size
      and meeting.holds_fairly(course, race[rider], race[other])
  }
}

pub fn Deed.holds_fairly(self, course: Course, ride: [Int]) -> Bool {
  proved require is_whole(course, ride)
  claim result == did_fairly(self, ride)

  @allows_loosely(course.legs, ride) and match self {
    :waited(span) => (span.from == 0 or speed_in(ride, span.from - 1) > 0)
      and (span.to == course.legs or speed_in(ride, span.to) > 0)
    :waited_at(km, length) => every mark in length + 1..ride.size {
      ride[mark - length - 1] != km or ride[mark] != km
    }
    :reached(_, _) | :kept_pace(_) | :sped_up(_) | :slowed(_) => true
  }
}

pub fn Meeting.holds_fairly(self, course: Course, ride: [Int], other: [Int]) -> Bool {
  proved require is_whole(course, ride), is_whole(course, other)
  claim result == met_fairly(self, ride, other)

  if not @allows_loosely(course.legs, ride, other) { return false }
  :joined(span) = self else return true
  (span.to == course.legs or speed_in(ride, span.to) != speed_in(other, span.to))
    and every leg in span.from..span.to { speed_in(ride, leg) > 0 }
}

// Nobody goes backward, so a ride that has passed a post is done with it.
fn may_yet_be_at(legs: Size, ride: [Int], km: Int) -> Bool {
  ride.size <= legs and distance(ride) <= km
}

// Whether `ride` overtakes `other` exactly on this mark.
pub fn passes_on(ride: [Int], other: [Int], mark: Int) -> Bool {
  ride[mark - 1] < other[mark - 1]
    and ride[mark] == other[mark]
    and ride[mark + 1] > other[mark + 1]
}

// Whether `ride` overtakes `other` between this leg's two marks.
pub fn crosses(ride: [Int], other: [Int], leg: Int) -> Bool {
  ride[leg] < other[leg] and ride[leg + 1] > other[leg + 1]
}

// Whether that happens exactly at this post, which may be at any fraction of a minute.
pub fn crosses_at(ride: [Int], other: [Int], leg: Int, km: Int) -> Bool {
  crosses(ride, other, leg)
    and (km - ride[leg]) * speed_in(other, leg) == (km - other[leg]) * speed_in(ride, leg)
}
