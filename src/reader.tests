// Reads the pages as a person does, for tests: by the numbers and words that are printed on them.
// It uses some of the program's types, and calls none of its code.
import ./race { Course, Speed }
import ./report { Report, Span }
import ./svg { Area, Picture, Shape, Xy }

// Where the lines that are numbered 0 and `minutes`, and 0 and `km`, cross on the page. `leg` is
// the minutes from one numbered time to the next.
pub data Axes { origin: Xy, corner: Xy, minutes: Int, leg: Int, km: Int }

// A place on the graph, in the model's ticks and sixtieths of a kilometre.
pub data Place { tick: Int, position: Int }

fn grid_lines(page: Picture) -> List<Shape> {
  page.shapes.filter(shape => shape.tag == "line" and (shape.is_a("major") or shape.is_a("minor")))
}

fn number_in(words: Str) -> Int { words.to_int() else panic("{words} isn't a whole number") }

// Fails unless there's an even grid, with a numbered line for each kilometre and each marked time.
pub fn axes_of(page: Picture) -> Axes {
  rows = grid_lines(page).filter(line => line.points[0].y == line.points[1].y)
  columns = grid_lines(page).filter(line => line.points[0].x == line.points[1].x)
  expect rows.size + columns.size == grid_lines(page).size

  numbers = page.texts().filter(text => text.words.to_int() is not none)
  posts = numbers.filter(text => text.is_a("km")).map(text => {
    row = rows.first_where(line => (line.at().y - text.middle().y).abs() < 2.0)
      else panic("{text.words} km has no line")
    expect 0.0 < row.at().x - text.at().x < 15.0
    (number_in(text.words), row.at().y)
  })

  marks = numbers.filter(text => text.is_a("minute")).map(text => {
    column = columns.first_where(line => (line.at().x - text.at().x).abs() < 2.0)
      else panic("minute {text.words} has no line")
    expect 10.0 < text.at().y - column.at().y < 30.0
    (number_in(text.words), column.at().x)
  })

  expect posts.size > 1 and marks.size > 1
  (km, top) = posts[posts.size - 1]
  (minutes, right) = marks[marks.size - 1]
  axes = Axes {
    origin: Xy { x: marks[0].1, y: posts[0].1 },
    corner: Xy { x: right, y: top },
    minutes,
    leg: marks[1].0,
    km,
  }

  expect axes.origin.x < right and top < axes.origin.y
  for index, (post, y) in posts {
    expect post == index and axes.place(Xy { x: right, y }).position == 60 * post
  }

  for index, (minute, x) in marks {
    expect minute == axes.leg * index and axes.place(Xy { x, y: top }).tick == 60 * index
  }

  // An overtaking may be reported halfway between marks, so there's a line there too.
  expect rows.size == km + 1 and columns.size == 2 * axes.legs() + 1
  for post, row in rows {
    expect axes.places(row)
      == [0, 60 * axes.legs()].map(tick => Place { tick, position: 60 * post })
  }

  for step, column in columns {
    expect axes.places(column) == [0, 60 * km].map(position => Place { tick: 30 * step, position })
  }

  expect page.saying("Time (minutes)").at().y > axes.origin.y
  expect page.saying("Distance (km)").at().y < top
  axes
}

pub fn Axes.legs(self) -> Int { @minutes / @leg }

// Fails unless the point is on a whole tick and a whole sixtieth, but for the file's rounding.
pub fn Axes.place(self, point: Xy) -> Place {
  Place {
    tick: whole(F64(60 * @legs()) * (point.x - @origin.x) / (@corner.x - @origin.x)),
    position: whole(F64(60 * @km) * (point.y - @origin.y) / (@corner.y - @origin.y)),
  }
}

pub fn Axes.places(self, shape: Shape) -> List<Place> { shape.points.map(point => @place(point)) }

fn whole(value: F64) -> Int {
  expect (value - value.round()).abs() < 0.1
  value.round().to_int() else panic("it's finite")
}

// Returns each line's kilometres at each mark. It fails if a line bends anywhere else, stops short
// or leaves the grid.
pub fn rides_on(key: Picture) -> List<List<Int>> {
  axes = axes_of(key)
  key.all("polyline", "ride").map(line => {
    places = axes.places(line)
    expect places.map(place => place.tick) == List.filled_by(axes.legs() + 1, n => 60 * n)
    expect places.all(place => place.position % 60 == 0 and 0 <= place.position <= 60 * axes.km)
    places.map(place => place.position / 60)
  })
}

fn span_of(from: Int, to: Int, leg: Int) -> Span {
  Span { from: mark_of(from, leg), to: mark_of(to, leg) }
}

fn mark_of(minute: Int, leg: Int) -> Size {
  expect minute % leg == 0
  minute / leg
}

const punctuation = ascii_set(",.!")

// Returns the sentence with @ for each name and # for each whole number. It leaves off the bell
// before an overtaking and the excuse after a wait, which say nothing of the graph.
fn wording_of(sentence: Str, names: [Text]) -> Text {
  var wording = sentence.words()
    .map(word => {
      bare = word.trim_chars(punctuation)
      if names.any(name => name == bare) { return word.replace(bare, "@") }
      if bare.to_int() is none { copy word } else { word.replace(bare, "#") }
    })
    .join(" ")

  if wording.starts_with("@ waited ") { wording = "{wording.cut_last(',').0}." }
  wording.trim_prefix("With a ring of the bell, ")
}

// Works out what a sentence says from its words alone, as a pupil has to. A pupil takes every word
// as a clue, so this knows only whole wordings. Add one only if it says no more than its report:
// nothing about other times, as "still" would, or other riders, as a bare "was ahead" would.
// `leg` is the minutes between marked times.
pub fn read_back(sentence: Str, names: [Text], leg: Int) -> Report {
  words = sentence.words().map(word => word.trim_chars(punctuation))
  who = words.filter_map(word => names.find_where(name => name == word))
  numbers = words.filter_map(word => word.to_int())

  // A fraction would be a word that has a digit and isn't a whole number.
  expect words.count(word => word.bytes.any(byte => byte.is_digit())) == numbers.size
  match (wording_of(sentence, names)[..], who[..], numbers[..]) {
    ("After # minutes, @ had covered # km.", [a], [t, km]) =>
      :solo(a, :reached(mark_of(t, leg), km))
    ("At minute #, @ was spotted at the # km post.", [a], [t, km]) =>
      :solo(a, :reached(mark_of(t, leg), km))
    ("@ waited from minute # to minute #.", [a], [t, u]) => :solo(a, :waited(span_of(t, u, leg)))
    ("@ waited at the # km post for # minutes.", [a], [km, t]) =>
      :solo(a, :waited_at(km, mark_of(t, leg)))
    ("From minute # to minute #, @ pedalled along at one steady speed.", [a], [t, u]) =>
      :solo(a, :kept_pace(span_of(t, u, leg)))
    ("@ sped up at minute #." | "At minute #, @ found fresh legs and sped up.", [a], [t]) =>
      :solo(a, :sped_up(mark_of(t, leg)))
    ("@ slowed down at minute #." | "At minute #, @ ran out of puff and slowed down.", [a], [t]) =>
      :solo(a, :slowed(mark_of(t, leg)))
    ("At minute #, @ was # km ahead of @.", [a, b], [t, km]) =>
      :pair(a, b, :led(mark_of(t, leg), km))
    ("At minute #, @ was trailing @ by # km.", [a, b], [t, km]) =>
      :pair(b, a, :led(mark_of(t, leg), km))
    ("@ overtook @ right at the # km post!", [a, b], [km]) => :pair(a, b, :overtook_at(km))
    ("@ overtook @ at minute #!", [a, b], [t]) if 2 * (t % leg) == leg =>
      :pair(a, b, :overtook_halfway(t / leg))
    ("@ overtook @ exactly halfway between minute # and minute #!", [a, b], [t, u])
      if u == t + leg and leg % 2 == 1 => :pair(a, b, :overtook_halfway(mark_of(t, leg)))
    ("@ overtook @ at minute #!", [a, b], [t]) => :pair(a, b, :overtook_on(mark_of(t, leg)))
    ("@ overtook @, going from behind at minute # to ahead at minute #!", [a, b], [t, u])
      if u == t + leg => :pair(a, b, :overtook_during(mark_of(t, leg)))
    ("@ and @ rode side by side from the start until minute #.", [a, b], [t]) =>
      :pair(a, b, :joined(span_of(0, t, leg)))
    (
      "@ caught up with @ at minute #, and they rode side by side until minute #.",
      [a, b],
      [t, u],
    ) => :pair(a, b, :joined(span_of(t, u, leg)))
    else => panic("a pupil can't be sure what this means: {sentence}")
  }
}

// What the sheet's words tell a pupil.
pub data Told { names: List<Text>, course: Course, reports: List<Report> }

// The search takes the first four for granted, so a pupil who isn't told one can draw another
// graph.
fn rules(leg: Int) -> List<Text> {
  [
    "Everyone starts together at 0 km, and nobody goes backward.",
    "Riders only change speed, stop or set off at the marked times, every {leg} minutes.",
    "To overtake is to go straight past. Catching up and riding alongside doesn't count.",
    "A rider who is pedalling is moving, never stopped. To catch up is to come level from behind.",
    "The reporter didn't see everything, but exactly one graph fits.",
  ]
}

// Fails unless the sheet has every rule, and its words go by the times on its axis.
pub fn read_sheet(sheet: Picture) -> Told {
  lines = sheet.texts().map(text => text.words)
  leg = axes_of(sheet).leg
  for rule in rules(leg) { expect lines.has(rule) }

  [task] = lines.filter_map(line => line.strip_suffix(" minutes. Draw each rider's line."))
    else panic("the sheet sets one task")
  (who, some(length)) =
    task.cut_text(" raced to see who could get furthest in ") else panic("the task has a time")
  names: List<Text> = who.replace(" and ", ", ").split_text(", ").map(name => copy name)
  expect Set.of(names).size == names.size

  [choice] = lines.filter_map(line => line.strip_prefix("The only speeds are: "))
    else panic("the sheet has one choice of speeds")
  speeds = choice.trim_suffix(".").split_text(", ").map(speed => {
    if speed == "stopped" {
      Speed(0)
    } else {
      Speed(number_in(speed.trim_suffix(" km in {leg} minutes")))
    }
  })

  course = Course { riders: names.size, legs: mark_of(number_in(length), leg), speeds }
  Told {
    names,
    course,
    reports: sentences_on(sheet).map(sentence => read_back(sentence, names, leg)),
  }
}

// Returns the reports' sentences. It fails unless they're numbered 1, 2, 3 and so on down the page.
pub fn sentences_on(page: Picture) -> List<Text> {
  var sentences = List<Text>(), above = page.saying("From our reporter at the race").at().y
  for index, sentence in page.all("text", "report") {
    [number] = page.texts().filter(text => {
      text != sentence and (text.at().y - sentence.at().y).abs() < 9.0
    }) else panic("a report shares its line with just its number")

    expect number_in(number.words) == index + 1 and number.at().x < sentence.at().x
    expect sentence.at().y >= above + 18.0
    above = sentence.at().y
    sentences.push(sentence.words)
  }

  sentences
}

// Returns the speeds that the slopes are labelled with. It fails unless each slope, laid on the
// grid, goes that far in one leg.
pub fn slopes_on(sheet: Picture) -> List<Int> {
  axes = axes_of(sheet)
  labels = sheet.texts().filter(text => text.words.ends_with(" km"))
  slopes = sheet.all("line", "slope")
  expect labels.size == slopes.size
  slopes.map(slope => {
    [from, to] = slope.points else panic("a line has two ends")
    label = labels.min_by(text => text.middle().apart(to)) else panic("there are labels")
    speed = number_in(label.words.trim_suffix(" km"))
    laid = Xy { x: axes.origin.x + to.x - from.x, y: axes.origin.y + to.y - from.y }
    expect axes.place(laid) == Place { tick: 60, position: 60 * speed }
    expect label.middle().apart(to) < 10.0 and from.x > axes.corner.x
    expect from.x < sheet.saying("{axes.leg} minutes").at().x < to.x
    speed
  })
}

// A pin's number, the middle of its head, and where its needle points.
pub data Pin { number: Int, head: Xy, tip: Xy }

pub fn pins_on(key: Picture) -> List<Pin> {
  key.all("line", "needle").map(needle => {
    [tip, head] = needle.points else panic("a line has two ends")
    expect key.all("circle", "badge").any(badge => badge.at() == head)
    [number] = key.texts().filter(text => text.middle().apart(head) < 2.0)
      else panic("a head has one number")
    Pin { number: number_in(number.words), head, tip }
  })
}

// Returns the stretch of the graph that each band lies along, as a line down its middle. That runs
// from the tip of its first cap, halfway between its two sides, and can only bend at a mark.
pub fn bands_on(key: Picture) -> List<Shape> {
  key.all("polygon", "band").map(band => {
    caps = key.all("polyline", "cap").filter(cap => cap.points.all(point => band.points.has(point)))
    tips = caps.map(cap => cap.points[cap.points.size / 2]).sorted_by(tip => tip.x)
    [from, .., to] = tips else panic("a band has two caps")
    start = band.points.find(from) else panic("a cap is on its band")
    corners = band.points[start + 1..] + band.points[..start]
    middles = List.filled_by(corners.size / 2, index => {
      corners[index].toward(corners[corners.size - 1 - index], 0.5)
    })

    bends = middles.filter(point => min(point.apart(from), point.apart(to)) > 40.0)
    Shape { ..band, tag: "polyline", points: [from] + bends + [to] }
  })
}

// From a dot's middle to the outside of its rim.
const dot_reach = 5.25

// Returns the dots that the needle ends on or runs through.
fn Pin.dots_met(self, key: Picture) -> List<Xy> {
  needle = List.filled_by(101, step => @tip.toward(@head, F64(step) / 100.0))
  key.all("circle", "dot")
    .map(dot => dot.at())
    .filter(dot => needle.any(at => at.apart(dot) < dot_reach))
}

// Whether someone who follows the needle arrives at this mark, and not at another report's. It
// meets no other dot, and if a band has a leg to itself, it doesn't end on another band's line.
pub fn Pin.is_clearly_on(self, mark: Shape, key: Picture) -> Bool {
  if not mark.touches(@tip) { return false }
  for dot in @dots_met(key) {
    // Two overtakings may be so close that their dots overlap. Each head is then on its own side.
    if not mark.is_a("dot") or dot.apart(@tip) >= dot_reach { return false }
    if @head.apart(dot) < @head.apart(@tip) { return false }
  }

  if not mark.is_a("band") { return true }
  others = bands_on(key).filter(band => band != mark)
  has_own_leg = any end in 1..mark.points.size {
    not others.any(band => band.has_leg(mark.points[end - 1], mark.points[end]))
  }

  not (has_own_leg and others.any(band => band.touches(@tip)))
}

// From a head's middle to the outside of its rim.
const head_reach = 9.5

// Whether it shows on a black-and-white copy, and is at least this wide.
fn is_dark_line(shape: Shape, width: F64) -> Bool {
  shape.greyness("stroke") > 128.0 and shape.number("stroke-width", 1.0) >= width
}

fn middle_of(band: Shape, leg: Int) -> Xy { band.points[leg].toward(band.points[leg + 1], 0.5) }

// Returns the closed line that goes round just this band, evenly on both sides of each leg.
fn rim_of(band: Shape, key: Picture) -> Shape {
  key.shapes.first_where(shape => {
    shape.tag == "polygon"
      and is_dark_line(shape, 1.0)
      and shape.apart(band.at()) < 0.1
      and shape.apart(band.points[band.points.size - 1]) < 0.1
      and every leg in 0..band.points.size - 1 { is_evenly_round(shape, middle_of(band, leg)) }
  }) else panic("nothing shows how far a band goes")
}

fn is_evenly_round(rim: Shape, middle: Xy) -> Bool {
  nearest = rim.trace().min_by(point => point.apart(middle)) else panic("a rim has some length")
  dot_reach < nearest.apart(middle) < 30.0 and rim.apart(nearest.toward(middle, 2.0)) < 0.1
}

// Returns the bold part of the rim that reaches this end of its band, and goes no further.
fn cap_of(rim: Shape, end: Xy, inward: Xy, key: Picture) -> Shape {
  key.shapes.first_where(shape => {
    shape.tag == "polyline"
      and is_dark_line(shape, 2.0 * rim.number("stroke-width", 1.0))
      and shape.apart(end) < 0.1
      and shape.points.all(point => rim.apart(point) < 0.1 and point.depth(end, inward) > -0.1)
  }) else panic("nothing marks the end of a band")
}

data BandEnd { place: Xy, is_start: Bool, cap: Shape }

// Fails unless a person can see both ends of every band, and follow its rim from one to the other.
// Bands over the very same stretch may share a rim.
pub fn check_band_ends(key: Picture) {
  bands = bands_on(key)
  rims = bands.map(band => rim_of(band, key))
  var ends = List<BandEnd>()
  for index, band in bands {
    last = band.points.size - 1
    for (end, inward) in [(0, 1), (last, last - 1)] {
      cap = cap_of(rims[index], band.points[end], band.points[inward], key)
      ends.push(BandEnd { place: band.points[end], is_start: end == 0, cap })
    }

    for leg in 0..last {
      middle = middle_of(band, leg)
      for other, rim in rims {
        if rim != rims[index] and bands[other].has_leg(band.points[leg], band.points[leg + 1]) {
          expect (rim.apart(middle) - rims[index].apart(middle)).abs() > 3.0
        }
      }
    }
  }

  heads = key.all("circle", "badge")
  dots = key.all("circle", "dot")
  for end in ends {
    points = end.cap.trace()
    expect points.all(point => heads.all(head => head.at().apart(point) > head_reach))

    // Bands that begin together, or end together, may do so on one line, since it's true of both.
    others = ends.filter(other => other.place != end.place or other.is_start != end.is_start)
    lines = key.all("polyline", "ride") + others.map(other => other.cap)
    in_the_clear = points.count(point => {
      dots.all(dot => dot.at().apart(point) > dot_reach)
        and lines.all(line => line.apart(point) > line.number("stroke-width", 1.0) / 2.0)
    })

    expect in_the_clear >= 10
  }
}

// Returns the words in the table's row that has this heading, each with its distance from the left.
pub fn row_of(key: Picture, heading: Str) -> List<(F64, Text)> {
  start = key.saying(heading).at()
  cells = key.texts().filter(text => text.at().y == start.y and text.at().x > start.x)
  cells.map(cell => (cell.at().x, cell.words))
}

// Returns the steps, reading down the page. It fails unless every word is inside the margins, dark
// and clear of the others, and each step is in large type and wholly on a panel or off them all.
pub fn steps_on(page: Picture) -> List<Text> {
  texts = page.texts().sorted_by(text => text.at().y)
  printable = Area {
    from: Xy { x: 20.0, y: 20.0 },
    to: Xy { x: page.corner.x - 40.0, y: page.corner.y - 20.0 },
  }

  for index, text in texts {
    expect printable.holds(text.word_area()) and text.darkness("fill") > 128.0
    expect not texts[..index].any(other => other.word_area().overlaps(text.word_area()))
  }

  first = texts.find_where(text => text.words.starts_with("Step 1: ")) else panic("it has steps")
  heading = page.saying("From our reporter at the race")
  var steps = List<Text>()
  for text in texts[first..].filter(text => text.at().y < heading.at().y) {
    expect text.type_size() >= 13.0
    for rect in page.all("rect", "panel") {
      panel = Area { from: rect.points[0], to: rect.points[1] }
      if panel.overlaps(text.word_area()) {
        expect panel.holds(text.word_area())
          and page.shapes.first_where(shape => shape == rect or shape == text) == rect
      }
    }

    if text.words.starts_with("Step ") {
      steps.push(text.words)
    } else {
      steps[steps.size - 1].add(" {text.words}")
    }
  }

  steps
}
