import random
import ./maker { Level }
import ./model

// The verdict on a drawing at the printed speeds. It tries every race, and doesn't look at
// the answer to tell whether the drawing is right.
fn model_verdict(puzzle: Puzzle, drawn: [Ride]) -> Verdict {
  lone = model.sets_ruling_out(puzzle.course, puzzle.reports, drawn).filter(set => set.size == 1)
  if not lone.is_empty() { return :ruled_out_by_each(lone.flatten().sorted()) }
  if model.reason(puzzle.course, puzzle.reports, drawn) is some(reason) {
    return :ruled_out_together(reason)
  }

  move = model.next_move(puzzle.course, puzzle.reports, puzzle.answer, drawn) else return :finished
  cited = List
    .filled_by(puzzle.reports.size, index => index)
    .filter(index => move.wrong.any(((_, reason)) => reason.has(index)))
  :right_so_far(Hint { rider: move.rider, leg: move.leg, cited })
}

test "any drawing's verdict is the one that trying every race gives" (level: Level, seed: u64) {
  var rng = random.new(seed)
  puzzle = maker.make(edit rng, level).puzzle
  drawn = model.scribble(edit rng, puzzle.course, puzzle.answer)
  expect judge(puzzle, drawn) == model_verdict(puzzle, drawn)
}

test "every line that one rider can have in an easy puzzle gets that verdict too" {
  var rng = random.new(each(7, 35))
  puzzle = maker.make(edit rng, :easy).puzzle
  rider = each(0, 1)
  for ride in model.all_rides(each(0..=4), puzzle.course.speeds.map(speed => Int(speed))) {
    var drawn = puzzle.course.start()
    drawn[rider] = ride
    expect judge(puzzle, drawn) == model_verdict(puzzle, drawn)
  }
}

test "legs that aren't at a printed speed come before any other fault" {
  var rng = random.new(7)
  puzzle = maker.make(edit rng, :easy).puzzle
  expect puzzle.course.speeds == [0, 3, 5]
  expect judge(puzzle, [[0, 0, 0, 0, 99], [0, 1, 0]]) == :odd_legs([
    OddLeg { rider: 0, leg: 3, from_km: 0, to_km: 99 },
    OddLeg { rider: 1, leg: 0, from_km: 0, to_km: 1 },
    OddLeg { rider: 1, leg: 1, from_km: 1, to_km: 0 },
  ])
}
