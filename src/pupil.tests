import random
import ./facts
import ./invent

const solo = Course { riders: 1, legs: 3, speeds: [0, 2, 5] }

test "a pupil draws what's certain, and then stops" {
  expect pencil_in(solo, [:solo(0, :reached(1, 5))], 2) == [[0, 5]]

  // 7 km could be 2 and then 5, or 5 and then 2.
  expect pencil_in(solo, [:solo(0, :reached(2, 7))], 2) == [[0]]
  expect pencil_in(solo, [:solo(0, :reached(2, 7)), :solo(0, :slowed(1))], 1) == [[0, 5, 7]]
}

test "a report that's further ahead takes more foresight" {
  reports: List<Report> = [:solo(0, :reached(3, 15))]
  expect not can_solve(solo, reports, 1)
  expect can_solve(solo, reports, 2)
}

test "a pupil never draws a wrong leg" (seed: u32, count: u8) {
  var rng = random.new(seed)
  course = Course { riders: 3, legs: 5, speeds: invent.invent_speeds(edit rng, 3) }
  real = invent.invent_race(edit rng, course)
  reports = rng.sample(facts.facts_of(real), count % 40).map(fact => fact.report)
  for rider, ride in pencil_in(course, reports, rng.below(3)) {
    expect ride == real[rider][..ride.size]
  }
}
