// The page of steps: the speeds, then the working, then the reports that it cites.
import markup
import ./commentary { Commentary }
import ./drawing { Spot, label }
import ./frame { body_bottom, body_top, page, panel, panel_text_left, subtitle }
import ./race { Course }
import ./tutor { ToldStep }

const line_height = 16.0

// This many letters of a step's reasons fit across the page.
const max_line_length = 100

pub fn draw_steps(course: Course, steps: [ToldStep], told: Commentary, name: Str) -> Text {
  // The room that the lines leave is shared out among the steps.
  line_count = steps.sum(step => 1 + reason_lines(step).size)
  spare = body_bottom - body_top - line_height * F64(line_count)
  padding = (spare / F64(steps.size)).clamp(4.0, 28.0)

  var parts: List<Html> = [subtitle(told.speeds_rule(course))]
  var top = body_top
  for index, step in steps {
    lines = reason_lines(step)
    height = line_height * F64(1 + lines.size) + padding
    if index % 2 == 0 { parts.push(panel(top, height)) }

    // A step is in its rider's colour from the key.
    start = Spot { x: panel_text_left, y: top + padding / 2.0 + 12.5 }
    parts.push("<g class='rider{step.rider}'>\n{label("name bold", start, step.leg)}</g>\n")
    for row, words in lines {
      parts.push(label("rule", start.moved(0.0, line_height * F64(1 + row)), words))
    }

    top += height
  }

  page("The Bicycle Race: Working", name, Html.join(parts), told, body_end: top)
}

// If the reasons don't fit on one line, each wrong speed gets a line of its own.
fn reason_lines(step: ToldStep) -> List<Text> {
  sentence = step.clauses.join(" ")
  if sentence.size <= max_line_length { [sentence] } else { copy step.clauses }
}
