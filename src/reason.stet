// Why a drawing is wrong: the fewest reports that rule it out, read fairly.
import ./endings { Endings }
import ./meaning { finishes, is_drawing, is_fairly_true, is_reason, is_set_of, rules_out_fairly }
import ./race { Course, Ride }
import ./report { Report }

// Some of a puzzle's reports, by their places in its list, in order. Report 1 has place 0.
pub type Cited = List<Int>

// Returns the fewest reports that rule out the drawing, or none if it takes more than `most`. Of
// equal sets, it's the first in number order.
pub fn reason_for(course: Course, reports: [Report], drawn: [Ride], most: Size) -> Cited? {
  proved require is_drawing(course, drawn)
  claim if result is some(cited) {
    is_reason(course, reports, cited, drawn) and cited.size <= most
  }

  claim every cited: List<Int> {
    if cited.size <= most and rules_out_fairly(course, reports, cited, drawn) { result is not none }
  }

  endings = Endings.of(course, drawn)

  // Which reports are true of each ending that's been found. Most sets are true of one of these,
  // and so need no search.
  var found = List<List<Bool>>()
  for size in 0..most + 1 {
    invariant every truths in found { is_ending(course, reports, drawn, truths) }
    invariant every cited: List<Int> {
      if cited.size < size { not rules_out_fairly(course, reports, cited, drawn) }
    }

    sets = sets_of(reports, size)
    for at, cited in sets {
      invariant every tried in sets[..at] { not rules_out_fairly(course, reports, tried, drawn) }

      if found.any(truths => cited.all(index => truths[index])) { continue }
      found.push(truths_with(endings, reports, cited) else return copy cited)
    }
  }

  none
}

// Returns all of the reports that rule out the drawing by themselves.
pub fn lone_reasons(course: Course, reports: [Report], drawn: [Ride]) -> Cited {
  proved require is_drawing(course, drawn)
  claim every index: Int {
    result.has(index) == rules_out_fairly(course, reports, [index], drawn)
  }

  endings = Endings.of(course, drawn)
  var cited: Cited = []
  for index in 0..reports.size {
    invariant every other: Int {
      cited.has(other) == (other < index and rules_out_fairly(course, reports, [other], drawn))
    }

    if truths_with(endings, reports, [index]) is none { cited.push(index) }
  }

  cited
}

// Some way of finishing the drawing makes all of the marked reports true.
spec fn is_ending(course: Course, reports: [Report], drawn: [Ride], truths: [Bool]) -> Bool {
  truths.size == reports.size and any race: List<Ride> {
    finishes(course, drawn, race) and every index in 0..reports.size {
      if truths[index] { is_fairly_true(reports[index], race) }
    }
  }
}

// Finds an ending that makes the cited reports true, and returns which of all the reports it does.
fn truths_with(endings: Endings, reports: [Report], cited: [Int]) -> List<Bool>? {
  proved require is_set_of(reports, cited)
  claim (result is none) == rules_out_fairly(endings.course, reports, cited, endings.drawn)
  claim if result is some(truths) { is_ending(endings.course, reports, endings.drawn, truths) }

  race = try endings.race_with(cited.map(index => reports[index]))
  reports.map(said => said.holds_fairly(endings.course, race))
}

// Returns every set of this many reports, in number order.
fn sets_of(reports: [Report], size: Size) -> List<Cited> {
  claim every cited in result { is_set_of(reports, cited) and cited.size == size }
  claim every cited: List<Int> {
    if is_set_of(reports, cited) and cited.size == size { result.has(cited) }
  }

  if size == 0 { return [[]] }
  shorter = sets_of(reports, size - 1)
  var sets = List<Cited>()
  for at, start in shorter {
    invariant every cited: List<Int> {
      if is_set_of(reports, cited) and cited.size == size and shorter[..at].has(cited[..size - 1]) {
        sets.has(cited)
      }
    }

    sets.append(with_one_more(reports, start))
  }

  sets
}

fn with_one_more(reports: [Report], start: [Int]) -> List<Cited> {
  proved require is_set_of(reports, start)
  claim every cited in result { is_set_of(reports, cited) and cited.size == start.size + 1 }
  claim every cited: List<Int> {
    if is_set_of(reports, cited) and cited.size == start.size + 1 and cited[..start.size] == start {
      result.has(cited)
    }
  } by {
    prove cited == result[cited[start.size] - ((start.last() else -1) + 1)]
  }

  first = (start.last() else -1) + 1
  List.filled_by(reports.size - first, step => start + [first + step])
}
