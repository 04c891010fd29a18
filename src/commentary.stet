// Puts a puzzle into words.
import random { Rng }
import ./puzzle { Puzzle }
import ./race { Course, Speed }
import ./report { Deed, Meeting }
import ./timing { Timing }

// The riders' names, a sentence for each of the puzzle's reports, and the timing that they go by.
pub data Commentary { names: List<Text>, lines: List<Text>, timing: Timing }

// No two begin with the same letter, so a pupil can label a line with an initial.
const rider_names: List<Text> = [
  "Ana", "Ben", "Cleo", "Dev", "Elif", "Finn", "Gita", "Hugo", "Ines", "Jun",
  "Kofi", "Lena", "Mo", "Nia", "Omar", "Pia", "Rosa", "Sami", "Tom", "Yara",
]

const excuses: List<Text> = [
  "mending a puncture",
  "wrestling with a slipped chain",
  "queueing for an ice cream",
  "held up by a flock of sheep",
  "looking for a lost shoe",
  "puzzling over the map",
  "signing autographs",
  "letting some ducks cross",
]

pub fn Commentary.rules(self) -> List<Text> {
  [
    "Everyone starts together at 0 km, and nobody goes backward.",
    "Riders only change speed, stop or set off at the marked times, every {@timing.leg_minutes} minutes.",
    "To overtake is to go straight past. Catching up and riding alongside doesn't count.",
    "A rider who is pedalling is moving, never stopped. To catch up is to come level from behind.",
    "The reporter didn't see everything, but exactly one graph fits.",
  ]
}

pub fn commentate(edit rng: Rng, puzzle: Puzzle, timing: Timing) -> Commentary {
  names = rng.sample(rider_names, puzzle.course.riders).sorted()
  var lines = List<Text>(), next_excuse = rng.below(excuses.size)
  for said in puzzle.reports {
    is_plain = rng.float() < 0.5
    excuse = excuses[next_excuse % excuses.size]
    if said.topic() == :wait { next_excuse += 1 }
    lines.push(match said {
      :solo(rider, deed) => tell_deed(deed, names[rider], excuse, is_plain, timing)
      :pair(rider, other, meeting) =>
        tell_meeting(meeting, names[rider], names[other], is_plain, timing)
    })
  }

  Commentary { names, lines, timing }
}

// Most reports have a plain wording and a livelier one, which mean the same.
fn tell_deed(deed: Deed, name: Str, excuse: Str, is_plain: Bool, timing: Timing) -> Text {
  match deed {
    :reached(mark, km) if is_plain =>
      "After {timing.minute_of(mark)} minutes, {name} had covered {km} km."
    :reached(mark, km) =>
      "At minute {timing.minute_of(mark)}, {name} was spotted at the {km} km post."
    :waited(span) => "{name} waited from minute {timing.minute_of(span.from)} to minute {timing.minute_of(span.to)}, {excuse}."
    :waited_at(km, legs) =>
      "{name} waited at the {km} km post for {timing.minute_of(legs)} minutes, {excuse}."
    :kept_pace(span) => "From minute {timing.minute_of(span.from)} to minute {timing.minute_of(span.to)}, {name} pedalled along at one steady speed."
    :sped_up(mark) if is_plain => "{name} sped up at minute {timing.minute_of(mark)}."
    :sped_up(mark) => "At minute {timing.minute_of(mark)}, {name} found fresh legs and sped up."
    :slowed(mark) if is_plain => "{name} slowed down at minute {timing.minute_of(mark)}."
    :slowed(mark) => "At minute {timing.minute_of(mark)}, {name} ran out of puff and slowed down."
  }
}

fn tell_meeting(meeting: Meeting, name: Str, other: Str, is_plain: Bool, timing: Timing) -> Text {
  flourish = if is_plain { "" } else { "With a ring of the bell, " }
  match meeting {
    :led(mark, km) if is_plain =>
      "At minute {timing.minute_of(mark)}, {name} was {km} km ahead of {other}."
    :led(mark, km) => "At minute {timing.minute_of(mark)}, {other} was trailing {name} by {km} km."
    :overtook_on(mark) => "{flourish}{name} overtook {other} at minute {timing.minute_of(mark)}!"
    :overtook_halfway(leg) if timing.halfway_minute(leg) is some(minute) =>
      "{flourish}{name} overtook {other} at minute {minute}!"

    // The puzzle may need to say that it was halfway, and can't mention a fraction of a minute.
    :overtook_halfway(leg) => "{flourish}{name} overtook {other} exactly halfway between minute {timing.minute_of(leg)} and minute {timing.minute_of(leg + 1)}!"
    :overtook_during(leg) => "{name} overtook {other}, going from behind at minute {timing.minute_of(leg)} to ahead at minute {timing.minute_of(leg + 1)}!"
    :overtook_at(km) => "{flourish}{name} overtook {other} right at the {km} km post!"
    :joined(span) if span.from == 0 => "{name} and {other} rode side by side from the start until minute {timing.minute_of(span.to)}."
    :joined(span) => "{name} caught up with {other} at minute {timing.minute_of(span.from)}, and they rode side by side until minute {timing.minute_of(span.to)}."
  }
}

// Lists two or more things as a sentence does, as in "Jun, Mo and Nia".
pub fn joined_with_and(things: [Text]) -> Text {
  last = things.size - 1
  "{things[..last].join(", ")} and {things[last]}"
}

pub fn Commentary.riders(self) -> Text { joined_with_and(@names) }

pub fn Commentary.task(self, course: Course) -> Text {
  "{@riders()} raced to see who could get furthest in {@timing.minute_of(course.legs)} minutes. Draw each rider's line."
}

fn speed_label(speed: Speed, timing: Timing) -> Text {
  if speed == 0 { "stopped" } else { "{speed} km in {timing.leg_minutes} minutes" }
}

pub fn Commentary.speeds_rule(self, course: Course) -> Text {
  "The only speeds are: {course.speeds.map(speed => speed_label(speed, @timing)).join(", ")}."
}

// Returns the whole puzzle as plain text, for a pupil who has squared paper.
pub fn Commentary.page(self, course: Course) -> Text {
  var page = "{@task(course)}\n\n"
  for rule in @rules() { page.add("{rule}\n") }
  page.add("{@speeds_rule(course)}\n\n")
  for index in 0..@lines.size { page.add(@numbered(index)) }
  page
}

// Returns a report's line as the puzzle prints it.
pub fn Commentary.numbered(self, index: Int) -> Text {
  "{"{index + 1}".pad_start(2)}. {@lines[index]}\n"
}
