import random
import ./maker { Level }
import ./model { Move }

fn move_of(step: Step) -> Move {
  wrong = step.objections.map(objection => (Int(objection.speed), copy objection.reason))
  Move { rider: step.rider, leg: step.leg(), speed: step.speed, wrong }
}

// The model tries every race, so it can only join in when few legs are left. In an easy puzzle,
// that's from the start.
test "each step is the one that trying every race gives" (level: Level, seed: u64) {
  var rng = random.new(seed)
  puzzle = maker.make(edit rng, level).puzzle
  steps = work_out(puzzle)
  expect steps.size == level.riders * level.legs

  var drawn = puzzle.course.start()
  for index, step in steps {
    if steps.size - index <= if level == :hard { 6 } else { 8 } {
      expect move_of(step) == model.next_move(puzzle.course, puzzle.reports, puzzle.answer, drawn)
    }

    drawn[step.rider].push(drawn[step.rider][step.leg()] + step.speed)
  }

  expect drawn == puzzle.answer
}
