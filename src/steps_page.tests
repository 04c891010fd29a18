import ./reader { sentences_on, steps_on }
import ./svg
import ./tutor { tell_steps, working_text }
import ./working { Objection, Step }

// No seed is known to give a reason of more than 3 reports in its working.
test "however long the reasons are, nothing on the page is cut off or overlaps" {
  course = Course { riders: 1, legs: 6, speeds: [0, 1, 2, 6] }
  told = Commentary {
    names: ["Omar"],
    lines: List.filled(20, "Omar sped up at minute 10."),
    timing: :every_10,
  }

  size = each(1..=20)
  first = each(0, 20 - size)
  reason = List.filled_by(size, index => first + index)
  objections = course.speeds[..3].map(speed => Objection { speed, reason })
  steps =
    tell_steps(told, List.filled(18, Step { before: [[0, 6]], rider: 0, speed: 6, objections }))

  picture = svg.open(draw_steps(course, steps, told, "Puzzle 1 (hard)"))
  expect steps_on(picture).join("\n") == working_text(steps).lines()[1..].join("\n")
  expect sentences_on(picture) == told.lines
}
