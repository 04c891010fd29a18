import ./model
import ./report { Report }

test "a puzzle's reports are true, in order, enough for a pupil, and all needed" {
  level = each(Level.all)
  var rng = random.new(each(0..8))
  Made { puzzle, facts } = make(edit rng, level)
  expect puzzle.answer.size == level.riders and puzzle.answer[0].size == level.legs + 1
  expect puzzle.reports == facts.map(fact => fact.report)
  expect puzzle.reports.all(
    said => model.is_loosely_true(said, puzzle.answer) and model.is_fairly_true(said, puzzle.answer)
  )
  expect every later in 1..facts.size {
    facts[later - 1].points[0].time() <= facts[later].points[0].time()
  }

  expect pencil_in(puzzle.course, puzzle.reports, level.foresight) == puzzle.answer
  for index in 0..puzzle.reports.size {
    fewer = puzzle.reports[..index] + puzzle.reports[index + 1..]
    expect not can_solve(puzzle.course, fewer, level.foresight)
  }

  topics = puzzle.reports.map(said => said.topic())
  expect topics.has(:overtaking) and topics.has(:wait) and topics.has(:gap)
  gap_marks =
    puzzle.reports.filter_map(said => if said is :pair(_, _, :led(mark, _)) { mark } else { none })
  expect Set.of(gap_marks).size == gap_marks.size
}

// Who an event is about and when it was, whatever words it's told in.
fn event_of(said: Report, rides: [Ride]) -> (Topic, List<Size>, List<Int>) {
  riders: List<Size> = match said {
    :solo(rider, _) => [rider]
    :pair(rider, other, _) => [min(rider, other), max(rider, other)]
  }

  (said.topic(), riders, model.ticks_described(said, rides))
}

test "the reporter tells each event once, in the order that they began" (level: Level, seed: u64) {
  var rng = random.new(seed)
  puzzle = make(edit rng, level).puzzle
  events = puzzle.reports.map(said => event_of(said, puzzle.answer))
  for index, event in events { expect not events[..index].has(event) }
  expect events.map(event => event.2[0]).is_sorted()
}

// The selection would drop most repeats anyway, so the test above seldom meets one.
test "no event is a candidate twice" (seed: u32) {
  var rng = random.new(seed)
  rides = invent_race(edit rng, Course { riders: 3, legs: 6, speeds: [0, 1, 2, 4] })
  events = candidates(edit rng, rides).map(fact => event_of(fact.report, rides))
  for index, event in events { expect not events[..index].has(event) }
}
