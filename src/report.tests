import ./model

const course = Course { riders: 2, legs: 3, speeds: [0, 1, 2, 4] }

// Every report about the first rider, including some about times after the race.
fn all_reports() -> List<Report> {
  var deeds = List<Deed>(), meetings = List<Meeting>()
  for mark in 0..=4 {
    deeds.append([:sped_up(mark), :slowed(mark)])
    meetings.append([:overtook_on(mark), :overtook_during(mark), :overtook_halfway(mark)])
    for km in 0..=5 {
      deeds.push(:reached(mark, km))
      meetings.push(:led(mark, km))
      if mark > 0 { deeds.push(:waited_at(km, mark)) }
    }

    for from in 0..mark {
      span = Span { from, to: mark }
      deeds.append([:waited(span), :kept_pace(span)])
      meetings.push(:joined(span))
    }
  }

  for km in 0..=9 { meetings.push(:overtook_at(km)) }
  deeds.map(deed => Report.solo(0, deed)) + meetings.map(meeting => Report.pair(0, 1, meeting))
}

test "each report agrees with the model on every small race, and on each part of one" {
  reports = all_reports()
  rides = model.all_rides(3, [0, 1, 2, 4])
  for ride in rides {
    for other in rides {
      for report in reports {
        is_loosely_true = model.is_loosely_true(report, [ride, other])
        expect report.allows_loosely(course, [ride, other]) == is_loosely_true
        expect report.holds_fairly(course, [ride, other])
          == model.is_fairly_true(report, [ride, other])
        if not is_loosely_true { continue }
        for size in 1..=4 {
          for other_size in 1..=4 {
            expect report.allows_loosely(course, [copy ride[..size], copy other[..other_size]])
          }
        }
      }
    }
  }
}

fn overtakings_allowed(ride: Ride, other: Ride) -> List<Report> {
  all_reports().filter(report => {
    report.topic() == :overtaking and report.allows_loosely(course, [ride, other])
  })
}

test "going straight past is overtaking" {
  expect overtakings_allowed([0, 1, 3, 7], [0, 2, 3, 4])
    == [:pair(0, 1, :overtook_on(2)), :pair(0, 1, :overtook_at(3))]
  expect overtakings_allowed([0, 1, 3, 4], [0, 2, 2, 3]) == [
    :pair(0, 1, :overtook_during(1)),
    :pair(0, 1, :overtook_halfway(1)),
    :pair(0, 1, :overtook_at(2)),
  ]
}

test "catching up isn't overtaking" {
  expect overtakings_allowed([0, 1, 3, 5], [0, 2, 3, 5]).is_empty()  // They ride on together.
  expect overtakings_allowed([0, 1, 3, 4], [0, 2, 3, 5]).is_empty()  // The chaser drops back.
  expect overtakings_allowed([0, 1, 2, 4], [0, 2, 3, 4]).is_empty()  // It's on the final mark.
  expect overtakings_allowed([0, 2, 4, 8], [0, 2, 4, 5]).is_empty()  // Nobody was behind.
}

test "a report rules out a drawing as soon as the drawing goes wrong" {
  expect not Report.solo(0, :waited(Span { from: 1, to: 3 }))
    .allows_loosely(course, [[0, 2, 3], [0]])
  expect not Report.solo(0, :waited_at(3, 1)).allows_loosely(course, [[0, 2, 4], [0]])
  expect not Report.pair(0, 1, :overtook_on(2)).allows_loosely(course, [[0, 4], [0, 2]])
}
