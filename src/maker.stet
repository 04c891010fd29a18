// Makes a puzzle: invents a race, and selects the facts that give it away.
import random { Rng }
import ./facts { Fact, facts_of }
import ./invent { invent_race, invent_speeds }
import ./meaning {
  fits_loosely, is_fairly_true, is_race, is_strictly_true, never_goes_back, rules_forbid_going_back,
}
import ./pupil { can_solve, pencil_in }
import ./puzzle { Puzzle }
import ./race { Course, Ride }
import ./report { Topic }

// `foresight` is how many legs a pupil may have to think ahead.
pub table Level | riders: Size | legs: Size | riding_speeds: Size | foresight: Size {
  easy          | 2            | 4          | 2                   | 1
  medium        | 3            | 5          | 2                   | 1
  hard          | 3            | 6          | 3                   | 2
}

// `facts` has the puzzle's reports, in the same order, with their places on the graph.
pub type Made { pub readonly puzzle: Puzzle, pub readonly facts: List<Fact> }
  // So the pin with a report's number is made from that report's fact.
  claim @facts.map(fact => fact.report) == @puzzle.reports

  // Each report is true of the answer in its strict sense too, so a wait is reported whole.
  claim every said in @puzzle.reports { is_strictly_true(said, @puzzle.answer) }

  // No report, read as a reason reads it, can be held against a drawing that's right.
  claim every said in @puzzle.reports { is_fairly_true(said, @puzzle.answer) }

// The puzzle with the fewest reports is chosen from this many.
const drafts_per_puzzle = 6

// Every puzzle tells of who passed whom, who waited and how far apart they were.
const required_topics: List<Topic> = [:overtaking, :wait, :gap]

// Facts with a low cost tend to be selected first. Bare distances are the dullest to read.
table cost(topic: Topic) -> F64 {
  :overtaking => 0.3
  :company    => 0.3
  :wait       => 0.5
  :pace       => 1.0
  :gap        => 1.6
  :distance   => 2.2
}

// Any change to what's drawn from `rng`, or to how it's used, gives old sheets' numbers new
// puzzles. So use only the draws that `random` keeps the same between releases, such as `below`,
// `float` and `sample`, and not `chance` or `choice`.
pub fn make(edit rng: Rng, level: Level) -> Made {
  // A pupil can draw the answer from the reports, in the order that they're printed.
  claim pencil_in(result.puzzle.course, result.puzzle.reports, level.foresight)
    == result.puzzle.answer

  speeds = invent_speeds(edit rng, level.riding_speeds)
  course = Course { riders: level.riders, legs: level.legs, speeds }
  var drafts = List<List<Fact>>()
  proof rules_forbid_going_back(course)
  while drafts.size < drafts_per_puzzle {
    invariant every draft in drafts { tells_strictly_of_a_race(course, draft) }

    rides = invent_race(edit rng, course)
    draft = select(course, candidates(edit rng, rides), level.foresight)
    if required_topics.all(topic => draft.any(fact => fact.report.topic() == topic)) {
      drafts.push(draft)
    }
  }

  shortest = drafts.min_by(draft => draft.size) else panic("there's at least one draft")
  facts =
    shortest.sorted_by(fact => (fact.points[0].time(), fact.points[fact.points.size - 1].time()))
  puzzle = Puzzle.of(course, facts.map(fact => fact.report))
    else panic("a puzzle that a pupil can solve has one answer")
  if pencil_in(course, puzzle.reports, level.foresight) != puzzle.answer {
    panic("a pupil can solve the reports in any order")
  }

  prove every rides: List<Ride> {
    if is_race(course, rides) and tells_strictly_of(rides, shortest) {
      tells_strictly_of(puzzle.answer, facts)
    }
  } by {
    prove tells_strictly_of(rides, facts)

    // The invented race fits the reports, so it's the answer that the search found.
    prove rides == puzzle.answer
  }

  Made { puzzle, facts }
}

spec fn tells_strictly_of(rides: [Ride], facts: [Fact]) -> Bool {
  every fact in facts { is_strictly_true(fact.report, rides) }
}

spec fn tells_strictly_of_a_race(course: Course, facts: [Fact]) -> Bool {
  any rides: List<Ride> { is_race(course, rides) and tells_strictly_of(rides, facts) }
}

// Returns the race's facts in the order to try them, without any that repeat an earlier one.
fn candidates(edit rng: Rng, rides: [Ride]) -> List<Fact> {
  proved require every ride in rides { ride.size == rides[0].size and never_goes_back(ride) }
  claim tells_strictly_of(rides, result)

  var ranked = List<(F64, Fact)>()
  for fact in facts_of(rides) {
    invariant every entry in ranked { is_strictly_true(entry.1.report, rides) }

    ranked.push((rng.float() * cost(fact.report.topic()), fact))
  }

  ranked.sort_by(((rank, _)) => rank)

  var distinct = List<Fact>()
  for (_, fact) in ranked {
    if not distinct.any(earlier => repeats(fact, earlier)) { distinct.push(fact) }
  }

  distinct
}

// The reporter tells each event once, and gives at most one gap for each marked time.
fn repeats(fact: Fact, earlier: Fact) -> Bool {
  topic = fact.report.topic()
  topic == earlier.report.topic() and match topic {
    :distance => false  // These are all kept, so that any race can be given away.
    :gap => fact.points[0].time() == earlier.points[0].time()
    :pace | :wait | :overtaking | :company => fact.points == earlier.points
  }
}

// Adds facts until a pupil can draw the whole race, and then drops those that weren't needed. The
// distances alone are enough, so the candidates don't run out.
fn select(course: Course, candidates: [Fact], foresight: Size) -> List<Fact> {
  claim every rides: List<Ride> {
    if tells_strictly_of(rides, candidates) { tells_strictly_of(rides, result) }
  }

  var chosen = List<Fact>()
  while not is_enough(course, chosen, foresight) { chosen.push(candidates[chosen.size]) }
  for index in reverse 0..chosen.size {
    fact = chosen.remove(index)
    if not is_enough(course, chosen, foresight) { chosen.insert(index, fact) }
  }

  chosen
}

fn is_enough(course: Course, facts: [Fact], foresight: Size) -> Bool {
  can_solve(course, facts.map(fact => fact.report), foresight)
}
