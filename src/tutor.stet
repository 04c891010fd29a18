// Puts the working into words.
import ./commentary { Commentary }
import ./race { minute_of }
import ./working { Objection, Step }

// A step in two sentences. The second is in clauses, so that a page can break it between them.
pub data ToldStep { rider: Size, leg: Text, clauses: List<Text> }

pub fn tell_steps(told: Commentary, steps: [Step]) -> List<ToldStep> {
  List.filled_by(steps.size, index => tell_step(told, index + 1, steps[index]))
}

fn tell_step(told: Commentary, number: Int, step: Step) -> ToldStep {
  action = if step.speed == 0 { "is stopped" } else { "rides {step.speed} km" }
  last = step.objections.size - 1
  ToldStep {
    rider: step.rider,
    leg: "Step {number}: {told.names[step.rider]} {action} {when(step)}.",
    clauses: List.filled_by(last + 1, index => {
      opening = if index == 0 { "Not" } else { "nor" }
      "{opening} {tell_objection(step.objections[index])}{if index == last { "." } else { "," }}"
    }),
  }
}

fn when(step: Step) -> Text {
  "from minute {minute_of(step.leg())} to {minute_of(step.leg() + 1)}"
}

fn tell_objection(objection: Objection) -> Text {
  speed = if objection.speed == 0 { "stopped" } else { "{objection.speed} km" }
  noun = if objection.reason.size == 1 { "report" } else { "reports" }
  "{speed} ({noun} {objection.reason.map(index => "{index + 1}").join(", ")})"
}

// Returns the working as plain text.
pub fn working_text(steps: [ToldStep]) -> Text {
  var text = "Working\n"
  for step in steps { text.add("{step.leg} {step.clauses.join(" ")}\n") }
  text
}
