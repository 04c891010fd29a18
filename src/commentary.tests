import ./grid { Grid }
import ./maker { Level }
import ./reader { read_back }
import ./report { Span }
import ./sheet { draw_sheet }
import ./svg

const span = Span { from: 2, to: 4 }

// Its times may have three digits.
const last_leg = Span { from: 5, to: 6 }

const deeds: List<Deed> = [
  :reached(2, 17),
  :waited(span),
  :waited_at(17, 2),
  :kept_pace(span),
  :sped_up(3),
  :slowed(3),
  :reached(6, 36),
  :waited(last_leg),
  :waited_at(17, 5),
  :kept_pace(last_leg),
  :sped_up(5),
  :slowed(5),
]

const meetings: List<Meeting> = [
  :led(2, 17),
  :overtook_on(2),
  :overtook_during(2),
  :overtook_halfway(2),
  :overtook_at(17),
  :joined(span),
  :joined(Span { from: 0, to: 1 }),
  :led(6, 30),
  :overtook_on(5),
  :overtook_during(5),
  :overtook_halfway(5),
  :joined(last_leg),
  :joined(Span { from: 0, to: 6 }),
]

test "every wording reads back as the report that it was made from" {
  is_plain = each(true, false)
  timing = each(Timing.all)
  names: List<Text> = ["Ana", "Ben"]
  for deed in deeds {
    for excuse in excuses {
      sentence = tell_deed(deed, "Ben", excuse, is_plain, timing)
      expect read_back(sentence, names, timing.leg_minutes) == :solo(1, deed)
    }
  }

  for meeting in meetings {
    sentence = tell_meeting(meeting, "Ben", "Ana", is_plain, timing)
    expect read_back(sentence, names, timing.leg_minutes) == :pair(1, 0, meeting)
  }
}

test "an overtaking halfway through a leg is given by its minute only if that's whole" {
  expect Timing.all.map(timing => tell_meeting(:overtook_halfway(1), "Ben", "Ana", true, timing))
    == [
      "Ben overtook Ana at minute 15!",
      "Ben overtook Ana exactly halfway between minute 15 and minute 30!",
      "Ben overtook Ana at minute 30!",
    ]
}

// No distance has more than two digits, and no race has more than six legs, so no puzzle has a
// wider sentence than these.
test "every wording fits on the sheet, with any name and any excuse" {
  is_plain = each(true, false)
  name = rider_names[each(0..rider_names.size)]
  timing = each(Timing.all)
  lines = meetings.map(meeting => tell_meeting(meeting, name, name, is_plain, timing))
    + deeds.flat_map(deed => excuses.map(excuse => tell_deed(deed, name, excuse, is_plain, timing)))
  grid = Grid { course: Course { riders: 3, legs: 6, speeds: [0, 2, 4, 6] }, top_km: 35 }
  for some_lines in lines.chunks(12) {
    told = Commentary { names: [name, name, name], lines: some_lines, timing }
    expect svg.open(draw_sheet(grid, told, "Puzzle")).has_every_word_on_paper()
  }
}

test "a puzzle's commentary says just what its reports do" {
  var rng = random.new(each(0..5))
  made = maker.make(edit rng, each(Level.all))
  timing = each(Timing.all)
  told = commentate(edit rng, made.puzzle, timing)
  expect told.lines.map(line => read_back(line, told.names, timing.leg_minutes))
    == made.puzzle.reports
}

expect Set.of(rider_names.map(name => name[0])).size == rider_names.size

test "the page has the task, the speeds and the numbered reports" {
  told = Commentary { names: ["Ana", "Ben", "Mo"], lines: ["First.", "Second."], timing: :every_10 }
  page = told.page(Course { riders: 3, legs: 5, speeds: [0, 2, 5] })
  expect page.starts_with("Ana, Ben and Mo raced to see who could get furthest in 50 minutes.")
  expect page.ends_with(
    "are: stopped, 2 km in 10 minutes, 5 km in 10 minutes.\n\n 1. First.\n 2. Second.\n"
  )
}
