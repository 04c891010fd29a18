// Puts the working, and the verdict on a drawing, into words.
import ./commentary { Commentary }
import ./verdict { OddLeg, Verdict }
import ./working { Objection, Step }

// A step in two sentences. The second is in clauses, so that a page can break it between them.
pub data ToldStep { rider: Size, leg: Text, clauses: List<Text> }

pub fn tell_steps(told: Commentary, steps: [Step]) -> List<ToldStep> {
  List.filled_by(steps.size, index => tell_step(told, index + 1, steps[index]))
}

fn tell_step(told: Commentary, number: Int, step: Step) -> ToldStep {
  action = if step.speed == 0 { "is stopped" } else { "rides {step.speed} km" }
  last = step.objections.size - 1
  ToldStep {
    rider: step.rider,
    leg: "Step {number}: {told.names[step.rider]} {action} {when(told, step.leg())}.",
    clauses: List.filled_by(last + 1, index => {
      opening = if index == 0 { "Not" } else { "nor" }
      "{opening} {tell_objection(step.objections[index])}{if index == last { "." } else { "," }}"
    }),
  }
}

fn when(told: Commentary, leg: Int) -> Text {
  "from minute {told.timing.minute_of(leg)} to {told.timing.minute_of(leg + 1)}"
}

fn tell_objection(objection: Objection) -> Text {
  speed = if objection.speed == 0 { "stopped" } else { "{objection.speed} km" }
  noun = if objection.reason.size == 1 { "report" } else { "reports" }
  "{speed} ({noun} {objection.reason.map(index => "{index + 1}").join(", ")})"
}

// Returns the working as plain text.
pub fn working_text(steps: [ToldStep]) -> Text {
  var text = "Working\n"
  for step in steps { text.add("{step.leg} {step.clauses.join(" ")}\n") }
  text
}

pub fn verdict_text(told: Commentary, verdict: Verdict) -> Text {
  match verdict {
    :odd_legs(legs) => legs.map(odd => tell_odd_leg(told, odd)).join("")
    :ruled_out_by_each(cited) => "Each report below rules out this drawing:\n{quote(told, cited)}"
    :ruled_out_together(cited) =>
      "Together, the reports below rule out this drawing:\n{quote(told, cited)}"
    :finished => "Right! That's the whole race.\n"
    :right_so_far(hint) => "Right so far. Next, try {told.names[hint.rider]} {when(told, hint.leg)}, using:\n{quote(told, hint.cited)}"
  }
}

fn tell_odd_leg(told: Commentary, odd: OddLeg) -> Text {
  "{told.names[odd.rider]} can't go from {odd.from_km} km to {odd.to_km} km between minutes {told.timing.minute_of(odd.leg)} and {told.timing.minute_of(odd.leg + 1)}.\n"
}

fn quote(told: Commentary, cited: [Int]) -> Text {
  cited.map(index => told.numbered(index)).join("")
}
