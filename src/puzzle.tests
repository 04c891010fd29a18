import random
import ./commentary { commentate }
import ./facts
import ./maker { Level }
import ./model
import ./report { Span }

const small = Course { riders: 2, legs: 3, speeds: [0, 2, 5] }

// Rider 0 leads by 3 km at mark 1, and then keeps one speed. Rider 1 waits for a leg, and ends 2 km
// behind.
const opening: List<Report> = [
  :pair(0, 1, :led(1, 3)),
  :solo(1, :waited(Span { from: 1, to: 2 })),
  :solo(0, :kept_pace(Span { from: 1, to: 3 })),
  :pair(0, 1, :led(3, 2)),
]

test "reports that one race fits make a puzzle" {
  expect Puzzle.of(small, opening)?.answer == [[0, 5, 7, 9], [0, 2, 2, 7]]
}

test "reports that several races fit, or none, make no puzzle" {
  expect Puzzle.of(small, opening[..3]) is none
  expect Puzzle.of(small, opening + [:solo(0, :reached(2, 10))]) is none
}

test "the search finds the same races as trying them all" (seed: u32, count: u8) {
  var rng = random.new(seed)
  rides = model.all_rides(3, [0, 2, 5])
  real = [rides[rng.below(rides.size)], rides[rng.below(rides.size)]]
  reports = rng.sample(facts.facts_of(real), count % 8).map(fact => fact.report)

  var expected = List<Race>()
  for first in rides {
    for second in rides {
      if reports.all(said => model.is_loosely_true(said, [first, second])) {
        expected.push([first, second])
      }
    }
  }

  expect completions(small, reports, small.start()).sorted() == expected
  expect (Puzzle.of(small, reports) is not none) == (expected.size == 1)
}

// Returns what a pupil may take the report to allow, apart from its own meaning, if these words are
// all that they're told.
fn misreading(said: Report, page: Str) -> List<Report>? {
  match said {
    // Stopped is one of the speeds, and it's steady.
    :solo(rider, :kept_pace(span)) if not page.contains("pedalling is moving, never stopped") => [
      :solo(rider, :waited(span)),
    ]

    // The two were level, however that came about.
    :pair(rider, other, :joined(span)) if not page.contains("to come level from behind") =>
      List.filled_by(
        span.to - span.from + 1,
        step => :pair(rider, other, :led(span.from + step, 0)),
      )
    else => none
  }
}

fn has_second_graph(puzzle: Puzzle, page: Str) -> Bool {
  for index, said in puzzle.reports {
    taken = misreading(said, page) else continue
    reports = puzzle.reports[..index] + taken + puzzle.reports[index + 1..]
    graphs = completions(puzzle.course, reports, puzzle.course.start())
    if graphs.any(rides => rides != puzzle.answer) { return true }
  }

  false
}

test "no reading that the printed rules allow gives a second graph" (level: Level, seed: u64) {
  var rng = random.new(seed)
  puzzle = maker.make(edit rng, level).puzzle
  expect not has_second_graph(puzzle, commentate(edit rng, puzzle, :every_10).page(puzzle.course))
}

test "a pupil who isn't told what pedalling and catching up mean finds a second graph" {
  (level, seed) = each((Level.easy, u64(35)), (Level.medium, u64(47)))
  var rng = random.new(seed)
  expect has_second_graph(maker.make(edit rng, level).puzzle, "")
}
