import random
import ./facts
import ./model
import ./report { Span }

const course = Course { riders: 3, legs: 3, speeds: [0, 1, 4] }

test "a drawing can be ruled out by a report that's far ahead of it" {
  // 7 km can't be made of three legs, though it's neither too far nor too near.
  blank = Endings.of(course, course.start())
  expect blank.race_with([:solo(2, :reached(3, 7))]) is none
  expect blank.race_with([:solo(2, :reached(3, 12))])?.last() == [0, 4, 8, 12]

  // Any two of these can be true together.
  circle: List<Report> = [:pair(0, 1, :led(3, 1)), :pair(1, 2, :led(3, 1)), :pair(2, 0, :led(3, 1))]
  expect blank.race_with(circle[1..]) is not none and blank.race_with(circle) is none
}

test "the search finds an ending just when trying them all does" (seed: u32) {
  var rng = random.new(seed)
  rides = model.all_rides(3, [0, 1, 4])
  real = List.filled_by(3, _ => rides[rng.below(rides.size)])
  reports = rng.sample(facts.facts_of(real), rng.below(5)).map(fact => fact.report)
  drawn: Race = List.filled_by(3, _ => copy rides[rng.below(rides.size)][..1 + rng.below(3)])

  fitting = model.all_races(3, [0, 1, 4], drawn)
    .filter(race => { reports.all(said => model.is_fairly_true(said, race)) })

  match Endings.of(course, drawn).race_with(reports) {
    some(race) => expect fitting.has(race)
    none => expect fitting.is_empty()
  }
}

test "the search reads every spell side by side as the model does, however much is drawn" {
  two = Course { riders: 2, legs: 3, speeds: [0, 1, 4] }
  to = each(1..=3)
  said = Report.pair(0, 1, :joined(Span { from: each(0..to), to }))
  starts = [0, 1, 2, 3].flat_map(legs => model.all_rides(legs, [0, 1, 4]))
  for ride in starts {
    for other in starts {
      fitting = model.all_races(3, [0, 1, 4], [ride, other])
        .filter(race => model.is_fairly_true(said, race))
      match Endings.of(two, [ride, other]).race_with([said]) {
        some(race) => expect fitting.has(race)
        none => expect fitting.is_empty()
      }
    }
  }
}
