import random
import ./facts
import ./model
import ./report { Span }

const small = Course { riders: 2, legs: 3, speeds: [0, 2, 5] }

// Ana leads by 3 km, Ben waits, and Ana slows down.
const opening: List<Report> = [
  :pair(0, 1, :led(1, 3)),
  :solo(1, :waited(Span { from: 1, to: 2 })),
  :solo(0, :kept_pace(Span { from: 1, to: 3 })),
  :pair(0, 1, :led(3, 2)),
]

test "reports that one race fits make a puzzle" {
  expect Puzzle.of(small, opening)?.answer == [[0, 5, 7, 9], [0, 2, 2, 7]]
}

test "reports that several races fit, or none, make no puzzle" {
  expect Puzzle.of(small, opening[..3]) is none
  expect Puzzle.of(small, opening + [:solo(0, :reached(2, 10))]) is none
}

test "the search finds the same races as trying them all" (seed: u32, count: u8) {
  var rng = random.new(seed)
  rides = model.all_rides(3, [0, 2, 5])
  real = [rides[rng.below(rides.size)], rides[rng.below(rides.size)]]
  reports = rng.sample(facts.facts_of(real), count % 8).map(fact => fact.report)

  var expected = List<Race>()
  for first in rides {
    for second in rides {
      if reports.all(said => model.is_true(said, [first, second])) {
        expected.push([first, second])
      }
    }
  }

  expect completions(small, reports, small.start()).sorted() == expected
  expect (Puzzle.of(small, reports) is not none) == (expected.size == 1)
}
