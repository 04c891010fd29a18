import random
import ./maker { Level }
import ./model
import ./report { Span }

const solo = Course { riders: 1, legs: 4, speeds: [0, 2, 5] }

test "of equal sets, the reason is the first in number order: 1, 4 before 2, 3" {
  reports: List<Report> = [
    :solo(0, :sped_up(3)),
    :solo(0, :sped_up(1)),
    :solo(0, :reached(2, 4)),
    :solo(0, :slowed(3)),
  ]
  expect reason_for(solo, reports, [[0, 2]], 4) == [0, 3]
  expect reason_for(solo, reports[..3], [[0, 2]], 4) == [1, 2]
  expect reason_for(solo, reports, [[0, 5]], 4) == [1]
  expect reason_for(solo, reports, [[0, 2]], 1) is none
}

test "a longer wait is ruled out, but setting off counts as speeding up" {
  reports: List<Report> = [:solo(0, :waited(Span { from: 1, to: 2 })), :solo(0, :sped_up(3))]
  expect lone_reasons(solo, reports, [[0, 2, 2, 2, 4]]) == [0]
  expect reason_for(solo, reports[1..], [[0, 2, 2, 2, 4]], 1) is none
}

test "a wait at a post may be at any time, even the start or the end, but is just as long as is said" {
  reports: List<Report> = [:solo(0, :waited_at(0, 2)), :solo(0, :waited_at(2, 1))]
  expect lone_reasons(solo, reports, [[0, 0, 0, 2, 2]]).is_empty()
  expect lone_reasons(solo, reports, [[0, 0, 2, 2]]) == [0]
  expect lone_reasons(solo, reports, [[0, 0, 2, 2, 2]]) == [0, 1]
  expect lone_reasons(solo, reports[..1], [[0, 0, 0, 0]]) == [0]
}

test "any drawing's reason is the one that trying every race gives" (seed: u64, is_easy: Bool) {
  var rng = random.new(seed)
  puzzle = maker.make(edit rng, if is_easy { Level.easy } else { Level.medium }).puzzle
  drawn = model.scribble(edit rng, puzzle.course, puzzle.answer)
  expect reason_for(puzzle.course, puzzle.reports, drawn, puzzle.reports.size)
    == model.reason(puzzle.course, puzzle.reports, drawn)
}
