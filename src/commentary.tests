import ./maker { Level }
import ./reader { read_back, span_of }

test "every wording reads back as the report that it was made from" {
  is_plain = each(true, false)
  names: List<Text> = ["Ana", "Ben"]
  span = span_of(20, 40)
  deeds: List<Deed> = [
    :reached(2, 7),
    :waited(span),
    :waited_at(7, 2),
    :kept_pace(span),
    :sped_up(3),
    :slowed(3),
  ]
  for deed in deeds {
    for excuse in excuses {
      expect read_back(tell_deed(deed, "Ben", excuse, is_plain), names) == :solo(1, deed)
    }
  }

  meetings: List<Meeting> = [
    :led(2, 7),
    :overtook_on(2),
    :overtook_during(2),
    :overtook_halfway(2),
    :overtook_at(7),
    :joined(span),
    :joined(span_of(0, 10)),
  ]
  for meeting in meetings {
    expect read_back(tell_meeting(meeting, "Ben", "Ana", is_plain), names) == :pair(1, 0, meeting)
  }
}

test "a puzzle's commentary says just what its reports do" {
  var rng = random.new(each(0..5))
  made = maker.make(edit rng, each(Level.all))
  told = commentate(edit rng, made.puzzle)
  expect told.lines.map(line => read_back(line, told.names)) == made.puzzle.reports
}

expect Set.of(rider_names.map(name => name[0])).size == rider_names.size

test "the page has the task, the speeds and the numbered reports" {
  told = Commentary { names: ["Ana", "Ben", "Mo"], lines: ["First.", "Second."] }
  page = told.page(Course { riders: 3, legs: 5, speeds: [0, 2, 5] })
  expect page.starts_with("Ana, Ben and Mo raced to see who could get furthest in 50 minutes.")
  expect page.ends_with(
    "are: stopped, 2 km in 10 minutes, 5 km in 10 minutes.\n\n 1. First.\n 2. Second.\n"
  )
}
