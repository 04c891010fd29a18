// The working: the steps from a blank grid to the answer, with the reasons for each.
import ./meaning { adds_leg, goes_on_at, grows_into, is_drawing, is_reason }
import ./puzzle { Puzzle }
import ./race { Race, Ride, Speed, speed_in, with_leg }
import ./reason { Cited, reason_for }

// A speed that a leg can't have, and why not.
pub data Objection { speed: Speed, reason: Cited }

// Adds a rider's next leg to the drawing `before`.
pub data Step { before: Race, rider: Size, speed: Speed, objections: List<Objection> }

pub fn Step.leg(self) -> Int { @before[@rider].size - 1 }

// The drawing is the answer, or a beginning of it.
pub spec fn is_right(puzzle: Puzzle, drawn: [Ride]) -> Bool {
  is_drawing(puzzle.course, drawn) and grows_into(drawn, puzzle.answer)
}

// The step draws a leg of the answer, and has a reason against each other speed, which takes no
// more for granted than the drawing before it.
pub spec fn is_sound(puzzle: Puzzle, step: Step) -> Bool {
  is_right(puzzle, step.before)
    and goes_on_at(step.before, puzzle.answer, step.rider, step.speed)
    and every speed in puzzle.course.speeds {
      speed == step.speed or any objection in step.objections { objection.speed == speed }
    }
    and every objection in step.objections { is_upheld(puzzle, step.before, step.rider, objection) }
}

pub spec fn is_upheld(puzzle: Puzzle, drawn: [Ride], rider: Int, objection: Objection) -> Bool {
  any tried: List<Ride> {
    adds_leg(drawn, rider, objection.speed, tried)
      and is_reason(puzzle.course, puzzle.reports, objection.reason, tried)
  }
}

// Returns every step from the blank grid to the finished race.
pub fn work_out(puzzle: Puzzle) -> List<Step> {
  claim every step in result { is_sound(puzzle, step) }

  // The steps begin at the blank grid, each builds on just those before it, and they end at the
  // answer.
  claim leads_to(puzzle, result, puzzle.answer)

  var steps = List<Step>(), drawn = puzzle.course.start()
  while next_step(puzzle, drawn) is some(step) {
    invariant is_right(puzzle, drawn) and leads_to(puzzle, steps, drawn)

    drawn = with_leg(drawn, step.rider, step.speed)
    steps.push(step)
  }

  steps
}

// Taking the steps in turn, from the blank grid, gives this drawing.
pub spec fn leads_to(puzzle: Puzzle, steps: [Step], drawn: [Ride]) -> Bool {
  last = steps.last()
    else return drawn.size == puzzle.course.riders and every ride in drawn { ride == [0] }
  adds_leg(last.before, last.rider, last.speed, drawn)
    and leads_to(puzzle, steps[..steps.size - 1], last.before)
}

// Returns the step whose longest reason is shortest, and of those the one for the earliest leg, and
// then for the first rider. Returns none if the drawing is finished.
pub fn next_step(puzzle: Puzzle, drawn: [Ride]) -> Step? {
  proved require is_right(puzzle, drawn)
  claim (result is none) == (drawn == puzzle.answer)
  claim if result is some(step) { step.before == drawn and is_sound(puzzle, step) }

  if drawn == puzzle.answer { return none }
  riders = List.filled_by(drawn.size, rider => rider).sorted_by(rider => (drawn[rider].size, rider))

  // Long reasons are the slowest to find, so none is looked for while a shorter one may do.
  for most in 1..=puzzle.reports.size {
    for rider in riders {
      if puzzle.course.is_finished(drawn[rider]) { continue }
      if step_for(puzzle, drawn, rider, most) is some(step) { return step }
    }
  }

  panic("only one graph fits, so every wrong speed has a reason")
}

// Returns none if any of the step's reasons would have more than `most` reports.
fn step_for(puzzle: Puzzle, drawn: [Ride], rider: Size, most: Size) -> Step? {
  proved require is_right(puzzle, drawn),
    rider < drawn.size,
    drawn[rider].size <= puzzle.course.legs
  claim if result is some(step) { step.before == drawn and is_sound(puzzle, step) }

  right = speed_in(puzzle.answer[rider], drawn[rider].size - 1)
  var objections = List<Objection>()
  for speed in puzzle.course.speeds {
    invariant every objection in objections { is_upheld(puzzle, drawn, rider, objection) }

    if speed == right { continue }
    reason = try reason_for(puzzle.course, puzzle.reports, with_leg(drawn, rider, speed), most)
    objections.push(Objection { speed, reason })
  }

  Step { before: drawn, rider, speed: right, objections }
}
