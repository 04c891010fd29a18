import ./model
import ./pupil { pencil_in }

test "a puzzle's reports are true, in order, enough for a pupil, and all needed" {
  level = each(Level.all)
  var rng = random.new(each(0..8))
  Made { puzzle, facts } = make(edit rng, level)
  expect puzzle.answer.size == level.riders and puzzle.answer[0].size == level.legs + 1
  expect puzzle.reports == facts.map(fact => fact.report)
  expect puzzle.reports.all(said => model.is_true(said, puzzle.answer))
  expect facts
    .map(fact => fact.points[0].minute.round().to_int() else panic("it's finite"))
    .is_sorted()
  expect pencil_in(puzzle.course, puzzle.reports, level.foresight) == puzzle.answer
  for index in 0..puzzle.reports.size {
    fewer = puzzle.reports[..index] + puzzle.reports[index + 1..]
    expect not can_solve(puzzle.course, fewer, level.foresight)
  }

  topics = puzzle.reports.map(said => said.topic())
  expect topics.has(:overtaking) and topics.has(:wait) and topics.has(:gap)
  gap_marks =
    puzzle.reports.filter_map(said => if said is :pair(_, _, :led(mark, _)) { mark } else { none })
  expect Set.of(gap_marks).size == gap_marks.size
}
