const course = Course { riders: 3, legs: 2, speeds: [0, 3, 5] }

fn read_typed(typed: Str) -> Race {
  read_attempt(typed, course, Commentary {
    names: ["Jun", "Mo", "Nia"],
    lines: [],
    timing: :every_10,
  })
}

test "riders come in any order and any letter case, and spare spaces and commas don't matter" {
  typed = each(
    "Jun 0 5 99, Nia 0 3",
    "nIA 0 3,JUN 0 5 99",
    "  Nia\t0   3 , Mo 0,jun 0 05 99 ",
    ",Jun 0 5 99,, Nia 0 3,",
  )
  expect read_typed(typed) == [[0, 5, 99], [0], [0, 3]]
}

test "nothing typed is a blank grid" { expect read_typed(each("", "  ")) == course.start() }

fn complaint(typed: Str) -> Text {
  _ = read_typed(typed) catch e { return e.message }
  "none"
}

test "a rider who's unknown or repeated is refused" {
  name = each("Omar", "Ju", "Jun0", "0", "Jün")
  expect complaint("Mo 0, {name} 0 3")
    == "nobody is called \"{name}\" in this puzzle. Its riders are Jun, Mo and Nia."
  expect complaint("Mo 0, Jun 0 3, MO 0") == "Mo is given twice."
}

test "distances that are missing, don't begin with 0 or are too many are refused" {
  expect complaint("Jun 0, mo") == "Mo's distances are missing."
  expect complaint("Mo 3 5") == "Mo's distances have to begin with 0."
  expect complaint("Mo 0 3 3 3")
    == "Mo has 4 distances, but there are only 3 marked times, from minute 0 to 20."
}

test "a distance that isn't a whole number from 0 to 99 is refused" {
  word =
    each("100", "-1", "-0", "+5", "2.5", "5.0", "5km", "1_0", "five", "Nia", "18446744073709551616")
  expect complaint("Mo 0 {word}") == "Mo's distance \"{word}\" isn't a whole number from 0 to 99."
}

test "whatever is typed is read or refused" (typed: Text) {
  _ = complaint(each(typed, "Mo {typed}", "Mo 0 {typed}"))
}
