// What has to be true of any sheet and key, for tests. The pages are read by reader.tests.
import ./maker { Level }
import ./model
import ./pupil { pencil_in }
import ./puzzle { Puzzle }
import ./reader {
  Place, axes_of, bands_on, check_band_ends, pins_on, read_sheet, rides_on, row_of, sentences_on,
  slopes_on,
}
import ./report { Report }
import ./svg { Area, Picture, Shape }

// All that a teacher gets from one run.
pub data Handout { printed: Text, sheet: Picture, key: Picture }

pub fn check_handout(handout: Handout, level: Level, name: Str, minutes: Int) {
  check_solution(handout, level)
  check_agreement(handout, name)
  check_sheet(handout.sheet, minutes)
  told = read_sheet(handout.sheet)
  check_names(handout.key, told.names, minutes)
  check_pins(handout.key, told.reports)
  check_band_ends(handout.key)
  check_panels(handout, told.names)
  for page in [handout.sheet, handout.key] { check_ink(page) }
}

// The words on the sheet lead to the lines on the key, and to no others.
fn check_solution(handout: Handout, level: Level) {
  told = read_sheet(handout.sheet)
  rides = rides_on(handout.key)
  expect told.reports.all(said => model.is_loosely_true(said, rides))
  expect Puzzle.of(told.course, told.reports)?.answer == rides
  expect pencil_in(told.course, told.reports, level.foresight) == rides
}

// The sheet, the key and the printed text are about the same puzzle, with the same numbering.
fn check_agreement(handout: Handout, name: Str) {
  sentences = sentences_on(handout.sheet)
  expect sentences_on(handout.key) == sentences
  expect numbered_lines(handout.printed).join("\n")
    == List.filled_by(sentences.size, index => "{index + 1}. {sentences[index]}").join("\n")
  expect axes_of(handout.sheet) == axes_of(handout.key)
  for page in [handout.sheet, handout.key] { _ = page.saying(name) }

  // Apart from the reports, each printed line is a line of the sheet.
  expect handout.printed.starts_with("{name}\n")
  for line in handout.printed.lines() {
    if not line.is_empty() and numbered_lines(line).is_empty() { _ = handout.sheet.saying(line) }
  }
}

pub fn numbered_lines(text: Str) -> List<Str> {
  text.lines().map(line => line.trim()).filter(line => line.cut('.').0.to_int() is not none)
}

fn check_sheet(sheet: Picture, minutes: Int) {
  course = read_sheet(sheet).course
  axes = axes_of(sheet)
  expect axes.leg == minutes and axes.minutes == minutes * course.legs
  expect slopes_on(sheet) == course.speeds.map(speed => Int(speed))

  expect not sheet.shapes.any(shape => shape.tag == "polyline" or shape.is_a("needle"))

  // Nothing but its own lines is on the grid, or reaches across it.
  for shape in sheet.shapes {
    if shape.tag == "line" and ["major", "minor"].any(class => shape.is_a(class)) { continue }
    expect shape.points.all(point => point.x <= axes.origin.x)
      or shape.points.all(point => point.x > axes.corner.x)
      or shape.points.all(point => point.y >= axes.origin.y)
      or shape.points.all(point => point.y < axes.corner.y)
  }
}

// Each line is named at its end and in the table, and the table and the result agree with it.
pub fn check_names(key: Picture, names: [Text], minutes: Int) {
  rides = rides_on(key)
  end = rides[0].size - 1
  header = row_of(key, "Minute")
  expect header.map(cell => cell.1) == List.filled_by(end + 1, mark => "{minutes * mark}")
  lines = key.all("polyline", "ride")
  for rider, ride in rides {
    name = names[rider]
    expect row_of(key, name) == List.filled_by(end + 1, mark => (header[mark].0, "{ride[mark]} km"))
    [sample] = key.all("line", "ride").filter(line => line.group == lines[rider].group)
      else panic("each kind of line has one sample")
    expect (sample.at().y - key.saying(name).middle().y).abs() < 2.0

    // A name may have been pushed down by one line of text, to make room.
    label = key.saying("{name}, {ride[end]} km")
    expect label.group == lines[rider].group and label.group == "rider{rider}"
    expect label.middle().apart(lines[rider].points[end]) < 25.0

    // All of a rider's words are in that rider's colour.
    own = key.texts().filter(text => text.group == label.group).map(text => text.words)
    expect own == [label.words, name] + ride.map(km => "{km} km")

    result = "{name} won, covering {ride[end]} km in {minutes * end} minutes."
    has_won = rides.count(other => other[end] >= ride[end]) == 1
    expect key.texts().count(text => text.words == result) == if has_won { 1 } else { 0 }
  }
}

// Returns the class of the mark that a report should have, and the places that it should be on.
fn mark_for(said: Report, rides: [List<Int>]) -> (Str, List<Place>) {
  ticks = model.ticks_described(said, rides)
  riders: List<Size> = match said {
    :pair(rider, other, :led(_, _)) => [other, rider]
    :solo(rider, _) | :pair(rider, _, _) => List.filled(ticks.size, rider)
  }

  places = List.filled_by(ticks.size, index => {
    Place { tick: ticks[index], position: model.position(rides[riders[index]], ticks[index]) }
  })

  (if ticks.size == 1 { "dot" } else if ticks[0] == ticks[1] { "bracket" } else { "band" }, places)
}

// The pin with each report's number points to a mark of its own, on the part of the graph that the
// report's words describe.
fn check_pins(key: Picture, reports: [Report]) {
  axes = axes_of(key)
  rides = rides_on(key)
  pins = pins_on(key)
  expect pins.map(pin => pin.number) == List.filled_by(reports.size, index => index + 1)
  var marks = key.all("circle", "dot") + bands_on(key) + key.all("polyline", "bracket")
  for index, pin in pins {
    (class, places) = mark_for(reports[index], rides)
    found = marks.find_where(mark => {
      ends = if mark.is_a("bracket") { [mark.at(), mark.points[3]] } else { copy mark.points }
      mark.is_a(class) and ends.map(point => axes.place(point)) == places and mark.touches(pin.tip)
    }) else panic("pin {pin.number} isn't on a {class} at {places}")

    own = marks.remove(found)
    expect pin.is_clearly_on(own, key)

    // A head is 9 pixels from its middle to its edge.
    expect pins[..index].all(other => pin.head.apart(other.head) >= 18.0)
    expect pins.all(other => pin.head.apart(other.tip) > 9.0)
  }

  expect marks.is_empty()
}

// All that the other checks have read is on the paper, shows there, and isn't painted over.
fn check_ink(page: Picture) {
  expect page.has_every_word_on_paper()
  for index, shape in page.shapes {
    expect shape.points.all(at => 0.0 < at.x < page.corner.x and 0.0 < at.y < page.corner.y)
    match shape.tag {
      "line" | "polyline" => {
        expect shape.darkness("stroke") > 30.0 and shape.number("stroke-width", 1.0) > 0.5
        expect shape.tag == "line" or shape.style.get("fill") == "none"
      }
      "text" => {
        expect shape.darkness("fill") > 128.0 and shape.type_size() >= 10.0
        expect page.shapes[..index].all(other => {
          other.tag != "text" or other.at().apart(shape.at()) >= 10.0
        })

        if shape.is_a("km") { expect shape.style.get("text-anchor") == "end" }
        if shape.is_a("minute") { expect shape.style.get("text-anchor") == "middle" }
      }
      "polygon" => {
        // A band's colour is pale, and is under every rim.
        is_rim = shape.style.get("fill") == "none"
        expect is_rim or 30.0 < shape.darkness("fill") < 128.0
        expect is_rim or not page.shapes[..index].any(under => under.is_a("rim"))
      }
      "circle" => expect shape.darkness("stroke") > 128.0 and shape.darkness("fill") < 128.0
      else => {
        // The paper comes first, and only the title comes before the panel that's under it.
        expect shape.darkness("fill") < 30.0
        expect page.shapes[..index].all(under => under.tag == "rect" or under.is_a("title"))
      }
    }

    if ["band", "rim", "cap"].any(class => shape.is_a(class)) {
      on_top = ["ride", "dot", "bracket", "needle", "badge"]
      expect not page.shapes[..index].any(under => on_top.any(class => under.is_a(class)))
    }
  }

  // Each rider's line differs from the others in colour, and in a black-and-white copy too.
  lines = page.all("polyline", "ride")
  for property in ["stroke", "stroke-dasharray"] {
    expect Set.of(lines.map(line => "{line.style.get(property) else ""}")).size == lines.size
  }
}

// These words are inside the panel and clear of each other, and no other words reach into it.
fn check_panel(page: Picture, belongs: fn(Shape) -> Bool) {
  [rect] = page.all("rect", "panel") else panic("a page has one panel")
  panel = Area { from: rect.points[0], to: rect.points[1] }
  inside = page.texts().filter(text => belongs(text)).map(text => text.word_area())
  for index, area in inside {
    expect panel.holds(area) and not inside[..index].any(other => other.overlaps(area))
  }

  expect page.texts().count(text => panel.overlaps(text.word_area())) == inside.size
}

// The sheet's panel has the rules, and the key's has the table.
fn check_panels(handout: Handout, names: [Text]) {
  rules = handout.printed.split_text("\n\n").list()[2].lines()
  expect rules.all(rule => handout.sheet.saying(rule).type_size() >= 13.0)
  check_panel(handout.sheet, text => rules.has(text.words))

  rows = names.map(name => handout.key.saying(name).at().y) + [handout.key.saying("Minute").at().y]
  check_panel(handout.key, text => rows.has(text.at().y))
}
