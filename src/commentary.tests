import ./grid { Grid }
import ./maker { Level }
import ./reader { read_back }
import ./report { Span }
import ./sheet { draw_sheet }
import ./svg

const span = Span { from: 2, to: 4 }

const deeds: List<Deed> = [
  :reached(2, 17),
  :waited(span),
  :waited_at(17, 2),
  :kept_pace(span),
  :sped_up(3),
  :slowed(3),
]

const meetings: List<Meeting> = [
  :led(2, 17),
  :overtook_on(2),
  :overtook_during(2),
  :overtook_halfway(2),
  :overtook_at(17),
  :joined(span),
  :joined(Span { from: 0, to: 1 }),
]

test "every wording reads back as the report that it was made from" {
  is_plain = each(true, false)
  names: List<Text> = ["Ana", "Ben"]
  for deed in deeds {
    for excuse in excuses {
      expect read_back(tell_deed(deed, "Ben", excuse, is_plain), names) == :solo(1, deed)
    }
  }

  for meeting in meetings {
    expect read_back(tell_meeting(meeting, "Ben", "Ana", is_plain), names) == :pair(1, 0, meeting)
  }
}

// No time or distance has more than two digits, so no puzzle has a wider sentence than these.
test "every wording fits on the sheet, with any name and any excuse" {
  is_plain = each(true, false)
  name = rider_names[each(0..rider_names.size)]
  lines = meetings.map(meeting => tell_meeting(meeting, name, name, is_plain))
    + deeds.flat_map(deed => excuses.map(excuse => tell_deed(deed, name, excuse, is_plain)))
  grid = Grid { course: Course { riders: 3, legs: 6, speeds: [0, 2, 4, 6] }, top_km: 35 }
  for some_lines in lines.chunks(12) {
    told = Commentary { names: [name, name, name], lines: some_lines }
    expect svg.open(draw_sheet(grid, told, "Puzzle")).has_every_word_on_paper()
  }
}

test "a puzzle's commentary says just what its reports do" {
  var rng = random.new(each(0..5))
  made = maker.make(edit rng, each(Level.all))
  told = commentate(edit rng, made.puzzle)
  expect told.lines.map(line => read_back(line, told.names)) == made.puzzle.reports
}

expect Set.of(rider_names.map(name => name[0])).size == rider_names.size

test "the page has the task, the speeds and the numbered reports" {
  told = Commentary { names: ["Ana", "Ben", "Mo"], lines: ["First.", "Second."] }
  page = told.page(Course { riders: 3, legs: 5, speeds: [0, 2, 5] })
  expect page.starts_with("Ana, Ben and Mo raced to see who could get furthest in 50 minutes.")
  expect page.ends_with(
    "are: stopped, 2 km in 10 minutes, 5 km in 10 minutes.\n\n 1. First.\n 2. Second.\n"
  )
}
