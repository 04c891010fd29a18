// A slow, plain model of a race, for tests. It watches the riders tick by tick, and calls nothing
// of the program's.
import random
import ./race { Course }
import ./report { Report }

// Speeds differ by 6 at most, and 1 to 6 all divide 60, so lines only ever cross on a tick.
pub const ticks_per_leg = 60

// Returns the rider's position in sixtieths of a kilometre.
pub fn position(ride: [Int], tick: Int) -> Int {
  leg = min(tick / 60, ride.size - 2)
  ride[leg] * 60 + (ride[leg + 1] - ride[leg]) * (tick - leg * 60)
}

fn pace(ride: [Int], tick: Int) -> Int { position(ride, tick + 1) - position(ride, tick) }

fn lead(ride: [Int], other: [Int], tick: Int) -> Int {
  position(ride, tick) - position(other, tick)
}

// Returns the ticks at which `ride` goes from behind `other` straight to being ahead.
pub fn overtakings(ride: [Int], other: [Int]) -> List<Int> {
  var ticks = List<Int>()
  for tick in 1..(ride.size - 1) * 60 {
    if lead(ride, other, tick - 1) < 0 and lead(ride, other, tick + 1) > 0 { ticks.push(tick) }
  }

  ticks
}

// Reads the report loosely.
pub fn is_loosely_true(report: Report, race: [List<Int>]) -> Bool {
  end = (race[0].size - 1) * 60
  match report {
    :solo(rider, deed) => {
      ride = race[rider]
      match deed {
        :reached(mark, km) => mark * 60 <= end and position(ride, mark * 60) == km * 60
        :waited(span) => span.to * 60 <= end
          and every tick in span.from * 60..span.to * 60 { pace(ride, tick) == 0 }
        :waited_at(km, legs) => {
          var ticks_there = 0
          for tick in 0..=end {
            if position(ride, tick) == km * 60 { ticks_there += 1 }
          }

          ticks_there > legs * 60
        }
        :kept_pace(span) => span.to * 60 <= end
          and pace(ride, span.from * 60) > 0
          and every tick in span.from * 60 + 1..span.to * 60 {
            pace(ride, tick) == pace(ride, tick - 1)
          }
        :sped_up(mark) => 0 < mark * 60 < end and pace(ride, mark * 60) > pace(ride, mark * 60 - 1)
        :slowed(mark) => 0 < mark * 60 < end and pace(ride, mark * 60) < pace(ride, mark * 60 - 1)
      }
    }
    :pair(first, second, meeting) => {
      ride = race[first]
      other = race[second]
      match meeting {
        :led(mark, km) => mark * 60 <= end and lead(ride, other, mark * 60) == km * 60
        :overtook_on(mark) => overtakings(ride, other).has(mark * 60)
        :overtook_during(leg) => overtakings(ride, other).any(t => leg * 60 < t < leg * 60 + 60)
        :overtook_halfway(leg) => overtakings(ride, other).has(leg * 60 + 30)
        :overtook_at(km) => overtakings(ride, other).any(tick => position(ride, tick) == km * 60)
        :joined(span) => span.to * 60 <= end
          and (span.from == 0 or lead(ride, other, span.from * 60 - 1) < 0)
          and every tick in span.from * 60..span.to * 60 + 1 { lead(ride, other, tick) == 0 }
      }
    }
  }
}

// Returns the first and the last tick of each time that the rider stands still.
fn waits(ride: [Int]) -> List<(Int, Int)> {
  var found = List<(Int, Int)>()
  for tick in 0..(ride.size - 1) * 60 {
    if pace(ride, tick) > 0 { continue }
    if found.last()?.1 == tick {
      found[found.size - 1].1 += 1
    } else {
      found.push((tick, tick + 1))
    }
  }

  found
}

// Reads the report as a reason does.
pub fn is_fairly_true(report: Report, race: [List<Int>]) -> Bool {
  match report {
    :solo(rider, :waited(span)) => waits(race[rider]).has((span.from * 60, span.to * 60))
    :solo(rider, :waited_at(km, legs)) => waits(race[rider]).any(((from, to)) => {
      position(race[rider], from) == km * 60 and to - from == legs * 60
    })
    :pair(rider, other, :joined(span)) => is_loosely_true(report, race)
      and every tick in span.from * 60..span.to * 60 {
        pace(race[rider], tick) > 0 and pace(race[other], tick) > 0
      }
      and (span.to == race[0].size - 1 or lead(race[rider], race[other], span.to * 60 + 60) != 0)
    else => is_loosely_true(report, race)
  }
}

// Returns the ticks that a report describes.
pub fn ticks_described(said: Report, race: [List<Int>]) -> List<Int> {
  match said {
    :solo(_, :reached(mark, _) | :sped_up(mark) | :slowed(mark)) => [mark * 60]
    :solo(_, :waited(span) | :kept_pace(span)) | :pair(_, _, :joined(span)) =>
      List.filled_by(span.to - span.from + 1, index => (span.from + index) * 60)
    :solo(rider, :waited_at(km, legs)) => {
      arrival = race[rider].find(km) else panic("the rider was there")
      List.filled_by(legs + 1, index => (arrival + index) * 60)
    }
    :pair(_, _, :led(mark, _)) => [mark * 60, mark * 60]
    :pair(_, _, :overtook_on(mark)) => [mark * 60]
    :pair(rider, other, :overtook_during(leg) | :overtook_halfway(leg)) =>
      overtakings(race[rider], race[other]).filter(tick => tick / 60 == leg)
    :pair(rider, other, :overtook_at(km)) =>
      overtakings(race[rider], race[other]).filter(tick => position(race[rider], tick) == km * 60)
  }
}

pub fn all_rides(legs: Int, speeds: [Int]) -> List<List<Int>> {
  if legs == 0 { return [[0]] }
  var rides = List<List<Int>>()
  for start in all_rides(legs - 1, speeds) {
    for speed in speeds { rides.push(start + [start[legs - 1] + speed]) }
  }

  rides
}

// Returns every way of finishing the drawing.
pub fn all_races(legs: Int, speeds: [Int], drawn: [List<Int>]) -> List<List<List<Int>>> {
  var races: List<List<List<Int>>> = [[]]
  for start in drawn {
    rides = all_rides(legs, speeds).filter(ride => ride.starts_with(start))
    races = races.flat_map(race => rides.map(ride => race + [ride]))
  }

  races
}

// Returns, for each way of finishing the drawing, a bit for each report that it makes true.
fn truths_of(course: Course, reports: [Report], drawn: [List<Int>]) -> List<Int> {
  races = all_races(course.legs, course.speeds.map(speed => Int(speed)), drawn)
  Set.of(races.map(race => {
    List
      .filled_by(reports.size, at => if is_fairly_true(reports[at], race) { 1 << at } else { 0 })
      .sum()
  })).keys()
}

// Returns every set of reports that rules out the drawing, by their places in the list.
pub fn sets_ruling_out(course: Course, reports: [Report], drawn: [List<Int>]) -> List<List<Int>> {
  truths = truths_of(course, reports, drawn)
  List
    .filled_by(1 << reports.size, bits => bits)
    .filter(bits => not truths.any(met => (met & bits) == bits))
    .map(bits => List.filled_by(reports.size, at => at).filter(at => (bits & (1 << at)) != 0))
}

pub fn reason(course: Course, reports: [Report], drawn: [List<Int>]) -> List<Int>? {
  sets = sets_ruling_out(course, reports, drawn)
  fewest = try sets.map(set => set.size).min()
  sets.filter(set => set.size == fewest).min()
}

// Returns a drawing that's mostly like the answer, and long enough to try all of its endings.
pub fn scribble(edit rng: random.Rng, course: Course, answer: [List<Int>]) -> List<List<Int>> {
  var drawn = answer.map(_ => List.filled(1, 0))
  left = rng.below(9)
  while drawn.sum(ride => course.legs + 1 - ride.size) > left {
    rider = rng.below(drawn.size)
    leg = drawn[rider].size - 1
    if leg == course.legs { continue }
    right = answer[rider][leg + 1] - answer[rider][leg]
    speed = if rng.below(6) == 0 { course.speeds[rng.below(course.speeds.size)] } else { right }
    drawn[rider].push(drawn[rider][leg] + speed)
  }

  drawn
}

// A rider's next leg, with its right speed, and each wrong one with its reason.
pub data Move { rider: Int, leg: Int, speed: Int, wrong: List<(Int, List<Int>)> }

pub fn next_move(
  course: Course,
  reports: [Report],
  answer: [List<Int>],
  drawn: [List<Int>],
) -> Move? {
  var moves = List<Move>()
  for rider, ride in drawn {
    leg = ride.size - 1
    if leg == course.legs { continue }
    speed = answer[rider][leg + 1] - answer[rider][leg]
    wrong = course.speeds.sorted().filter(other => other != speed).map(other => {
      var tried = copy drawn
      tried[rider].push(ride[leg] + other)
      (Int(other), reason(course, reports, tried) else panic("only one graph fits"))
    })

    moves.push(Move { rider, leg, speed, wrong })
  }

  copy moves.min_by(
    move => (move.wrong.map(((_, why)) => why.size).max() else 0, move.leg, move.rider)
  )
}

// Returns what words about a race with 10-minute legs become when a leg lasts `minutes`.
pub fn stretched(text: Str, minutes: Int) -> Text {
  text.split('\n').map(line => stretched_line(line, minutes)).join("\n")
}

fn stretched_line(line: Str, minutes: Int) -> Text {
  var told = List<Text>()
  words = line.split(' ').list()
  for at, word in words {
    digits = word.trim_chars(ascii_set(",.!"))
    if digits.to_int() is some(time) and is_time(words, at) {
      if time * minutes % 10 == 0 {
        told.push(word.replace(digits, "{time * minutes / 10}"))
      } else {
        // "At minute 15" would be a fraction.
        told.truncate(told.size - 2)
        span = "minute {(time - 5) * minutes / 10} and minute {(time + 5) * minutes / 10}"
        told.push(word.replace(digits, "exactly halfway between {span}"))
      }
    } else {
      told.push(word)
    }
  }

  told.join(" ")
}

// Times are in "20 minutes", "minute 20", "minute 20 to 30" and "minutes 20 and 30".
fn is_time(words: [Str], at: Int) -> Bool {
  words.get(at + 1)?.starts_with("minutes") == true
    or words[..at] is [.., "minute" | "minutes"]
      | [.., "minute", _, "to"]
      | [.., "minutes", _, "and"]
}

expect stretched("After 20 minutes, Mo had covered 10 km.", 15)
  == "After 30 minutes, Mo had covered 10 km."

expect stretched("10. Mo overtook Jun at minute 15!", 20) == "10. Mo overtook Jun at minute 30!"
