import random
import ./commentary { Commentary }
import ./facts { Point, facts_of }
import ./invent { invent_race, invent_speeds }
import ./maker { Level }
import ./race { Course }
import ./reader { bands_on, check_band_ends, pins_on }
import ./svg { Picture }

test "each pin marks its report's place, and no head covers another" {
  var rng = random.new(each(0..8))
  made = maker.make(edit rng, each(Level.all))
  grid = Grid.for_race(made.puzzle.course, made.puzzle.answer)
  pins = place_pins(grid, made.puzzle.answer, made.facts)
  expect pins.size == made.facts.size
  for index, pin in pins {
    spots = made.facts[index].points.map(point => grid.spot(point))
    match pin.shape {
      :dot => expect spots == [pin.tip]
      :band => {
        expect spots == pin.outline
        expect any leg in 1..spots.size {
          apart_from_segment(pin.tip, spots[leg - 1], spots[leg]) < 0.01
        }
      }
      :bracket => {
        expect spots == [pin.outline[0], pin.outline[3]]
        expect apart_from_segment(pin.tip, pin.outline[1], pin.outline[2]) < 0.01
      }
    }

    expect grid.holds(pin.head, badge_radius)
    expect pins[..index].all(other => apart(pin.head, other.head) >= 2.0 * badge_radius)
  }
}

test "a pin is drawn from its moment to its report's number" {
  grid = Grid { course: Course { riders: 1, legs: 4, speeds: [0, 2, 5] }, top_km: 10 }
  facts = [
    Fact { report: :solo(0, :reached(2, 5)), points: [Point.at(2, 5)] },
    Fact { report: :solo(0, :reached(4, 7)), points: [Point.at(4, 7)] },
  ]
  drawn = draw_pins(grid, [[0, 5, 5, 5, 7]], facts).over.into_text()
  [_, first, second] = drawn.split_text("<line class='needle' ").list() else panic("two needles")
  expect first.starts_with("x1='320' y1='485'") and first.contains(">1</text>")
  expect second.starts_with("x1='556' y1='391'") and second.contains(">2</text>")
}

fn hard_race(edit rng: random.Rng) -> (Course, List<Ride>) {
  course = Course { riders: 3, legs: 6, speeds: invent_speeds(edit rng, 3) }
  (course, invent_race(edit rng, course))
}

fn has_lasted(fact: Fact) -> Bool { fact.points.size > 1 and fact.report.topic() != :gap }

// Returns a key that has only these facts' pins and their marks.
fn pinned_key(course: Course, rides: [Ride], facts: [Fact]) -> Picture {
  layers = draw_pins(Grid.for_race(course, rides), rides, facts)
  told = Commentary { names: [], lines: ["A report."], timing: :every_10 }
  svg.open(frame.page("Key", "Puzzle", Html.join([layers.under, layers.over]), told))
}

// A puzzle reports only a few of its race's moments, so its key is seldom as crowded as this.
test "with a dot on every moment of a race, each pin still leads to its own mark" (seed: u32) {
  var rng = random.new(seed)
  (course, rides) = hard_race(edit rng)
  everything = facts_of(rides)
  var facts = rng.sample(everything.filter(fact => has_lasted(fact)), 2)
  facts.append(rng.sample(everything.filter(fact => fact.report.topic() == :gap), 1))
  for fact in everything {
    if fact.points.size == 1 and not facts.any(other => other.points == fact.points) {
      facts.push(fact)
    }
  }

  key = pinned_key(course, rides, facts)
  marks = bands_on(key) + key.all("polyline", "bracket") + key.all("circle", "dot")
  expect marks.size == facts.size
  for index, pin in pins_on(key) { expect pin.is_clearly_on(marks[index], key) }
}

test "with a band on all that lasted in a race, both ends of each are plain to see" (seed: u32) {
  var rng = random.new(seed)
  (course, rides) = hard_race(edit rng)
  facts = facts_of(rides).filter(fact => has_lasted(fact))
  key = pinned_key(course, rides, facts)
  expect bands_on(key).size == facts.size
  check_band_ends(key)
}
