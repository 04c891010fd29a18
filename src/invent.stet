// Invents races that are worth reporting.
import random { Rng }
import ./meaning { is_race, keeps_rules }
import ./race { Course, Race, Ride, Speed, distance, speed_in, winner }

// The fastest speed in a race is from 3 to 6 km in a leg, however long a leg lasts.
const min_top_speed = 3
const max_speed = 6

// Returns a rest and `moving` other speeds, slowest first. Each is at least a third faster than the
// one before, so that a change of pace is a bend that a pupil can see.
pub fn invent_speeds(edit rng: Rng, moving: Size) -> List<Speed> {
  require 1 <= moving <= 3

  riding = List.filled_by(max_speed, index => Speed(index + 1))
  loop {
    var speeds = rng.sample(riding, moving)
    speeds.push(0)
    speeds.sort()
    are_distinct = every index in 1..speeds.size { 3 * speeds[index] >= 4 * speeds[index - 1] }
    if are_distinct and speeds[moving] >= min_top_speed { return speeds }
  }
}

// Returns steady stretches and rests. It begins and ends on the move, and each stretch has a
// different speed from the one before.
fn invent_ride(edit rng: Rng, course: Course) -> Ride {
  claim keeps_rules(course, result) and result.size == course.legs + 1

  var ride: Ride = [0], previous = 0
  while ride.size <= course.legs {
    invariant keeps_rules(course, ride)

    left = course.legs + 1 - ride.size
    length = min(if rng.float() < 0.3 { 2 } else { 1 }, left)
    choices = course.speeds.filter(speed => speed != previous and (speed > 0 or length < left))
    speed = choices[rng.below(choices.size)]
    for _ in 0..length { ride.push(distance(ride) + speed) }
    previous = speed
  }

  ride
}

fn marks_shared(ride: [Int], other: [Int]) -> Int {
  var shared = 0
  for mark in 1..ride.size {
    if ride[mark] == other[mark] { shared += 1 }
  }

  shared
}

// Whether the lines are easy to tell apart, and somebody wins.
fn is_clear(rides: [Ride], legs: Size) -> Bool {
  for rider, ride in rides {
    for other in rides[..rider] {
      if marks_shared(ride, other) > legs / 2 { return false }
    }
  }

  winner(rides) is not none
}

fn has_rest(ride: [Int]) -> Bool {
  for leg in 0..ride.size - 1 {
    if speed_in(ride, leg) == 0 { return true }
  }

  false
}

// Returns a race with one winner, in which somebody stops.
pub fn invent_race(edit rng: Rng, course: Course) -> Race {
  claim is_race(course, result)

  loop {
    var rides = List<Ride>()
    for _ in 0..course.riders { rides.push(invent_ride(edit rng, course)) }
    if is_clear(rides, course.legs) and rides.any(ride => has_rest(ride)) { return rides }
  }
}
