// Judges a pupil's drawing.
import ./meaning { grows_into, is_attempt, is_drawing, is_reason, keeps_rules, rules_out_fairly }
import ./puzzle { Puzzle }
import ./race { Course, Ride, speed_in }
import ./reason { Cited, lone_reasons, reason_for }
import ./working { next_step }

// A leg that isn't at a printed speed.
pub data OddLeg { rider: Int, leg: Int, from_km: Int, to_km: Int }

// Where to go on, and with which reports. It has no speed, so its words can't give one away.
pub data Hint { rider: Int, leg: Int, cited: Cited }

pub type Verdict =
  | odd_legs(List<OddLeg>)
  | ruled_out_by_each(Cited)
  | ruled_out_together(Cited)
  | finished
  | right_so_far(Hint)

pub fn judge(puzzle: Puzzle, drawn: [Ride]) -> Verdict {
  proved require is_attempt(puzzle.course, drawn)

  // A drawing is called right just when it's the answer, or a beginning of it.
  claim (result is :finished | :right_so_far(_)) == grows_into(drawn, puzzle.answer)
  claim (result is :finished) == (drawn == puzzle.answer)
  claim (result is :odd_legs(_)) == not is_drawing(puzzle.course, drawn)

  // No report is blamed wrongly, and none that's enough by itself is left out.
  claim if result is :ruled_out_by_each(cited) {
    cited.size > 0 and every index: Int {
      cited.has(index) == rules_out_fairly(puzzle.course, puzzle.reports, [index], drawn)
    }
  }

  claim if result is :ruled_out_together(cited) {
    is_reason(puzzle.course, puzzle.reports, cited, drawn) and every index: Int {
      not rules_out_fairly(puzzle.course, puzzle.reports, [index], drawn)
    }
  }

  odd = odd_legs(puzzle.course, drawn)
  if not odd.is_empty() { return :odd_legs(odd) }

  if any rider in 0..drawn.size { not puzzle.answer[rider].starts_with(drawn[rider]) } {
    lone = lone_reasons(puzzle.course, puzzle.reports, drawn)
    if not lone.is_empty() { return :ruled_out_by_each(lone) }
    reason = reason_for(puzzle.course, puzzle.reports, drawn, puzzle.reports.size)
      else panic("only one graph fits, so every other drawing has a reason")
    return :ruled_out_together(reason)
  }

  step = next_step(puzzle, drawn) else return :finished
  var cited = step.objections.flat_map(objection => objection.reason).sorted()
  cited.dedup()
  :right_so_far(Hint { rider: step.rider, leg: step.leg(), cited })
}

// Returns them by rider, and then by time.
fn odd_legs(course: Course, drawn: [Ride]) -> List<OddLeg> {
  proved require is_attempt(course, drawn)
  claim result.is_empty() == is_drawing(course, drawn)

  var odd = List<OddLeg>()
  for rider, ride in drawn {
    invariant odd.is_empty() == every done in drawn[..rider] { keeps_rules(course, done) }

    for leg in 0..ride.size - 1 {
      if not course.speeds.any(speed => speed == speed_in(ride, leg)) {
        odd.push(OddLeg { rider, leg, from_km: ride[leg], to_km: ride[leg + 1] })
      }
    }
  }

  odd
}
