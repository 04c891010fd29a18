// Reads a pupil's attempt at the graph, such as "Lena 0 5 5, Pia 0 3".
import ./commentary { Commentary }
import ./meaning { is_attempt }
import ./race { Course, Race, Ride }
import ./timing { Timing }

const max_km = 99

pub data Unreadable { message: Text }

// Returns each rider's kilometres, in the sheet's order. A rider who's left out is at the start.
pub fn read_attempt(typed: Str, course: Course, told: Commentary) -> Race {
  claim if succeeds { is_attempt(course, result) }

  var drawn = course.start(), named = Set<Int>()
  for entry in typed.split(',') {
    words = entry.words().list()
    word = words.first() else continue
    rider = told.names.find_where(name => name.equals_no_case_ascii(word)) else fail Unreadable {
      message: "nobody is called \"{word}\" in this puzzle. Its riders are {told.riders()}.",
    }

    name = told.names[rider]
    if named.has(rider) { fail Unreadable { message: "{name} is given twice." } }
    named.add(rider)
    drawn[rider] = read_ride(words[1..], course, name, told.timing)
  }

  drawn
}

fn read_ride(words: [Str], course: Course, name: Str, timing: Timing) -> Ride {
  claim if succeeds { 1 <= result.size <= course.legs + 1 and result[0] == 0 }

  var ride: Ride = []
  for word in words {
    ride.push(read_km(word) else fail Unreadable {
      message: "{name}'s distance \"{word}\" isn't a whole number from 0 to {max_km}.",
    })
  }

  if ride.is_empty() {
    fail Unreadable { message: "{name}'s distances are missing." }
  }

  if ride[0] != 0 {
    fail Unreadable { message: "{name}'s distances have to begin with 0." }
  }

  if ride.size > course.legs + 1 {
    fail Unreadable {
      message: "{name} has {ride.size} distances, but there are only {course.legs + 1} marked times, from minute 0 to {timing.minute_of(course.legs)}.",
    }
  }

  ride
}

fn read_km(word: Str) -> Int? {
  km = try word.parse_digits(10)
  if km <= max_km { Int(km) } else { none }
}
