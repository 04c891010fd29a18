// What a race is, and the rules that every rider keeps.
//
// The marked times are called marks, and mark 0 is the start. Leg n runs from mark n to mark n + 1.
import ./meaning { goes_on_at, grows_into }

// The kilometres that a rider covers in one leg. A rest has speed 0.
pub type Speed = Int where it >= 0

// The kilometres that a rider has covered at each mark. The graph is straight between marks, so a
// ride has no way to change speed anywhere else.
pub type Ride = List<Int>

// A ride for each rider.
pub type Race = List<Ride>

// All that a pupil is told, apart from the reports and how long a leg lasts.
pub data Course { riders: Size, legs: Size, speeds: List<Speed> }

pub fn speed_in(ride: [Int], leg: Int) -> Int { ride[leg + 1] - ride[leg] }

pub fn distance(ride: [Int]) -> Int { ride[ride.size - 1] }

// Returns the rider who got furthest, or none if there's a tie.
pub fn winner(race: [Ride]) -> Int? {
  best = try race.map(ride => distance(ride)).max()
  if race.count(ride => distance(ride) == best) > 1 { return none }
  race.find_where(ride => distance(ride) == best)
}

expect winner([[0, 5, 5], [0, 2, 7]]) == 1
expect winner([[0, 5, 7], [0, 2, 7], [0, 2, 4]]) is none

// Returns the drawing before any leg is drawn, with everyone on the start line.
pub fn Course.start(self) -> Race { List.filled(@riders, [0]) }

pub fn Course.is_finished(self, ride: [Int]) -> Bool { ride.size > @legs }

// Returns the drawing with one more leg for this rider.
pub fn with_leg(drawn: [Ride], rider: Int, speed: Speed) -> Race {
  claim every rides: List<Ride> {
    if grows_into(drawn, rides) and goes_on_at(drawn, rides, rider, speed) {
      grows_into(result, rides)
    }
  }

  var longer = copy drawn
  longer[rider].push(distance(drawn[rider]) + speed)
  longer
}

expect with_leg([[0, 2], [0, 5]], 1, 3) == [[0, 2], [0, 5, 8]]
