import ./maker { Level }
import ./report { Report, Span }

fn span_of(from: Int, to: Int) -> Span { Span { from: mark_of(from), to: mark_of(to) } }

fn mark_of(minute: Int) -> Size {
  expect minute % 10 == 0
  minute / 10
}

// Works out what a sentence says from its words alone, as a pupil has to.
fn read_back(sentence: Str, names: [Text]) -> Report {
  words = sentence.words().map(word => word.trim_chars(ascii_set(",.!")))
  who = words.filter_map(word => names.find_where(name => name == word))
  numbers = words.filter_map(word => word.to_int())

  // A fraction would be a word that has a digit and isn't a whole number.
  expect words.count(word => word.bytes.any(byte => byte.is_digit())) == numbers.size
  match (who[..], numbers[..]) {
    ([a], [t, km]) if words.has("covered") or words.has("spotted") =>
      :solo(a, :reached(mark_of(t), km))
    ([a], [t, u]) if sentence.contains("waited from") => :solo(a, :waited(span_of(t, u)))
    ([a], [km, t]) if sentence.contains("waited at") => :solo(a, :waited_at(km, mark_of(t)))
    ([a], [t, u]) if words.has("steady") => :solo(a, :kept_pace(span_of(t, u)))
    ([a], [t]) if words.has("sped") => :solo(a, :sped_up(mark_of(t)))
    ([a], [t]) if words.has("slowed") => :solo(a, :slowed(mark_of(t)))
    ([a, b], [t, km]) if sentence.contains("km ahead of") => :pair(a, b, :led(mark_of(t), km))
    ([a, b], [t, km]) if words.has("trailing") => :pair(b, a, :led(mark_of(t), km))
    ([a, b], [km]) if words.has("overtook") and words.has("post") => :pair(a, b, :overtook_at(km))
    ([a, b], [t]) if words.has("overtook") and t % 10 == 5 =>
      :pair(a, b, :overtook_halfway(mark_of(t - 5)))
    ([a, b], [t]) if words.has("overtook") => :pair(a, b, :overtook_on(mark_of(t)))
    ([a, b], [t, u]) if words.has("overtook") and u == t + 10 =>
      :pair(a, b, :overtook_during(mark_of(t)))
    ([a, b], [t]) if sentence.contains("side by side from the start") =>
      :pair(a, b, :joined(span_of(0, t)))
    ([a, b], [t, u]) if sentence.contains("caught up") => :pair(a, b, :joined(span_of(t, u)))
    else => panic("a pupil can't read this: {sentence}")
  }
}

test "every wording reads back as the report that it was made from" {
  is_plain = each(true, false)
  names: List<Text> = ["Ana", "Ben"]
  span = span_of(20, 40)
  deeds: List<Deed> = [
    :reached(2, 7),
    :waited(span),
    :waited_at(7, 2),
    :kept_pace(span),
    :sped_up(3),
    :slowed(3),
  ]
  for deed in deeds {
    for excuse in excuses {
      expect read_back(tell_deed(deed, "Ben", excuse, is_plain), names) == :solo(1, deed)
    }
  }

  meetings: List<Meeting> = [
    :led(2, 7),
    :overtook_on(2),
    :overtook_during(2),
    :overtook_halfway(2),
    :overtook_at(7),
    :joined(span),
    :joined(span_of(0, 10)),
  ]
  for meeting in meetings {
    expect read_back(tell_meeting(meeting, "Ben", "Ana", is_plain), names) == :pair(1, 0, meeting)
  }
}

test "a puzzle's commentary says just what its reports do" {
  var rng = random.new(each(0..5))
  made = maker.make(edit rng, each(Level.all))
  told = commentate(edit rng, made.puzzle)
  expect told.lines.map(line => read_back(line, told.names)) == made.puzzle.reports
}

expect Set.of(rider_names.map(name => name[0])).size == rider_names.size

test "the page has the task, the speeds and the numbered reports" {
  told = Commentary { names: ["Ana", "Ben", "Mo"], lines: ["First.", "Second."] }
  page = told.page(Course { riders: 3, legs: 5, speeds: [0, 2, 5] })
  expect page.starts_with("Ana, Ben and Mo raced to see who could get furthest in 50 minutes.")
  expect page.ends_with(
    "are: stopped, 2 km in 10 minutes, 5 km in 10 minutes.\n\n 1. First.\n 2. Second.\n"
  )
}
