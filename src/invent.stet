// Invents races that are worth reporting.
import random { Rng }
import ./race { Course, Race, Ride, Speed, distance, speed_in, winner }

const max_speed = 6  // This is 36 km/h.

// Returns a rest and `moving` other speeds, slowest first.
pub fn invent_speeds(edit rng: Rng, moving: Size) -> List<Speed> {
  require moving <= max_speed

  riding = List.filled_by(max_speed, index => Speed(index + 1))
  var speeds = rng.sample(riding, moving)
  speeds.push(0)
  speeds.sorted()
}

// Returns steady stretches and rests. It begins and ends on the move, and each stretch has a
// different speed from the one before.
fn invent_ride(edit rng: Rng, course: Course) -> Ride {
  var ride: Ride = [0], previous = 0
  while ride.size <= course.legs {
    left = course.legs + 1 - ride.size
    length = min(if rng.chance(0.3) { 2 } else { 1 }, left)
    choices = course.speeds.filter(speed => speed != previous and (speed > 0 or length < left))
    speed = rng.choice(choices) else panic("a course has at least two riding speeds")
    for _ in 0..length { ride.push(distance(ride) + speed) }
    previous = speed
  }

  ride
}

fn marks_shared(ride: [Int], other: [Int]) -> Int {
  var shared = 0
  for mark in 1..ride.size {
    if ride[mark] == other[mark] { shared += 1 }
  }

  shared
}

// Whether the lines are easy to tell apart, and somebody wins.
fn is_clear(rides: [Ride], legs: Size) -> Bool {
  for rider, ride in rides {
    for other in rides[..rider] {
      if marks_shared(ride, other) > legs / 2 { return false }
    }
  }

  winner(rides) is not none
}

fn has_rest(ride: [Int]) -> Bool {
  for leg in 0..ride.size - 1 {
    if speed_in(ride, leg) == 0 { return true }
  }

  false
}

// Returns a race with one winner, in which somebody stops.
pub fn invent_race(edit rng: Rng, course: Course) -> Race {
  loop {
    var rides = List<Ride>()
    for _ in 0..course.riders { rides.push(invent_ride(edit rng, course)) }
    if is_clear(rides, course.legs) and rides.any(ride => has_rest(ride)) { return rides }
  }
}
