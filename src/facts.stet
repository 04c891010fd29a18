// Finds everything that a reporter could say about a race.
//
// A fact has to be true however strictly it's read. So a wait or a steady stretch is reported
// whole, and stopping or setting off again isn't called a change of pace.
import ./meaning { bends_at, did_strictly, is_strictly_true, met_strictly, never_goes_back }
import ./race { Ride, speed_in }
import ./report { Deed, Meeting, Report, Span, crosses, crosses_at, passes_on }

// A place on the graph. Its time is a mark, and a share of the leg after that, from 0 up to 1.
pub data Point { mark: Int, share: F64, km: F64 }

pub fn Point.at(mark: Int, km: Int) -> Point { Point { mark, share: 0.0, km: F64(km) } }

// Returns how many legs it is from the start.
pub fn Point.time(self) -> F64 { F64(@mark) + @share }

// A report and the part of the graph that it describes. That's one point for a moment, the two
// riders' points for a gap, and a point at each mark for something that lasted.
pub data Fact { report: Report, points: List<Point> }

pub fn facts_of(race: [Ride]) -> List<Fact> {
  proved require every ride in race { ride.size == race[0].size and never_goes_back(ride) }
  claim every fact in result { is_strictly_true(fact.report, race) }

  var facts = List<Fact>()
  for rider, ride in race {
    for (deed, points) in deeds(ride) { facts.push(Fact { report: :solo(rider, deed), points }) }
    for other in 0..race.size {
      if other == rider { continue }
      meetings = gaps(ride, race[other])
        + overtakings(ride, race[other])
        + company(ride, race[other], is_named_first: rider < other)
      for (meeting, points) in meetings {
        facts.push(Fact { report: :pair(rider, other, meeting), points })
      }
    }
  }

  facts
}

fn point_on(ride: [Int], mark: Int) -> Point { Point.at(mark, ride[mark]) }

fn points_along(ride: [Int], span: Span) -> List<Point> {
  List.filled_by(span.to - span.from + 1, index => point_on(ride, span.from + index))
}

spec fn is_stretch(ride: [Int], span: Span) -> Bool {
  span.to < ride.size
    and bends_at(ride, span.from)
    and bends_at(ride, span.to)
    and every leg in span.from..span.to {
      ride[leg + 1] - ride[leg] == ride[span.from + 1] - ride[span.from]
    }
}

// Splits a ride wherever its speed changes.
fn stretches(ride: [Int]) -> List<Span> {
  claim every span in result { is_stretch(ride, span) }

  var spans = List<Span>(), from = 0
  for to in 1..ride.size {
    if to == ride.size - 1 or speed_in(ride, to) != speed_in(ride, from) {
      spans.push(Span { from, to })
      from = to
    }
  }

  spans
}

fn deeds(ride: [Int]) -> List<(Deed, List<Point>)> {
  proved require never_goes_back(ride)
  claim every told in result { did_strictly(told.0, ride) }

  var found = List<(Deed, List<Point>)>()
  for mark in 1..ride.size {
    found.push((:reached(mark, ride[mark]), [point_on(ride, mark)]))
  }

  for span in stretches(ride) {
    speed = speed_in(ride, span.from)
    length = span.to - span.from
    if speed == 0 {
      found.push((:waited(span), points_along(ride, span)))
      found.push((:waited_at(ride[span.from], length), points_along(ride, span)))
      continue
    }

    if length > 1 { found.push((:kept_pace(span), points_along(ride, span))) }
    if span.from > 0 and speed_in(ride, span.from - 1) > 0 {
      is_faster = speed > speed_in(ride, span.from - 1)
      change: Deed = if is_faster { :sped_up(span.from) } else { :slowed(span.from) }
      found.push((change, [point_on(ride, span.from)]))
    }
  }

  found
}

fn gaps(ride: [Int], other: [Int]) -> List<(Meeting, List<Point>)> {
  proved require ride.size == other.size
  claim every told in result { met_strictly(told.0, ride, other) }

  var found = List<(Meeting, List<Point>)>()
  for mark in 1..ride.size {
    lead = ride[mark] - other[mark]
    if lead > 0 {
      found.push((:led(mark, lead), [point_on(other, mark), point_on(ride, mark)]))
    }
  }

  found
}

fn overtakings(ride: [Int], other: [Int]) -> List<(Meeting, List<Point>)> {
  proved require ride.size == other.size
  claim every told in result { met_strictly(told.0, ride, other) }

  var found = List<(Meeting, List<Point>)>()
  for leg in 0..ride.size - 1 {
    if leg > 0 and passes_on(ride, other, leg) {
      found.push((:overtook_on(leg), [point_on(ride, leg)]))
      found.push((:overtook_at(ride[leg]), [point_on(ride, leg)]))
    }

    if not crosses(ride, other, leg) { continue }
    behind = other[leg] - ride[leg]
    ahead = ride[leg + 1] - other[leg + 1]
    share = F64(behind) / F64(behind + ahead)
    crossing = Point { mark: leg, share, km: F64(ride[leg]) + share * F64(speed_in(ride, leg)) }

    // A time or a post is only named if it's exact, and is on a line of the grid.
    found.push(
      (if behind == ahead { :overtook_halfway(leg) } else { :overtook_during(leg) }, [crossing])
    )
    for km in other[leg]..=other[leg + 1] {
      if crosses_at(ride, other, leg, km) { found.push((:overtook_at(km), [crossing])) }
    }
  }

  found
}

// Finds each time that `ride` came up to `other` and they rode on together. Neither of them caught
// up if they set off together, so that's only found for the one who is named first.
fn company(ride: [Int], other: [Int], is_named_first: Bool) -> List<(Meeting, List<Point>)> {
  proved require ride.size == other.size
  claim every told in result { met_strictly(told.0, ride, other) }

  var found = List<(Meeting, List<Point>)>()
  for from in 0..ride.size - 1 {
    has_joined = if from == 0 { is_named_first } else { ride[from - 1] < other[from - 1] }
    if not has_joined or ride[from] != other[from] { continue }
    var to = from
    while to + 1 < ride.size and ride[to + 1] == other[to + 1] { to += 1 }
    if to > from and every leg in from..to { speed_in(ride, leg) > 0 } {
      span = Span { from, to }
      found.push((:joined(span), points_along(ride, span)))
    }
  }

  found
}
