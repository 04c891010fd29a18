// Takes a saved picture apart, for tests. It calls nothing of the program's, and fails on any SVG
// that it doesn't understand, so that what it reports is what a viewer would show.

pub data Xy { x: F64, y: F64 }

// `group` is the class of the <g> that it's in, and `points` are its corners, ends or centre.
// `style` has the properties that the style sheet gives it.
pub data Shape {
  tag: Text,
  classes: List<Text>,
  group: Text,
  points: List<Xy>,
  words: Text,
  style: Map<Text, Text>,
}

// The shapes are in the order that they're painted.
pub data Picture { corner: Xy, shapes: List<Shape> }

pub fn Shape.is_a(self, class: Str) -> Bool { @classes.any(own => own == class) }

pub fn Shape.at(self) -> Xy { @points[0] }

// The middle of a line of text is about this far above where it's said to be.
pub fn Shape.middle(self) -> Xy { Xy { x: @at().x, y: @at().y - 4.0 } }

// Whether the point is on the shape's centre, or on a line between its corners.
pub fn Shape.touches(self, point: Xy) -> Bool {
  point == @at() or any index in 1..@points.size {
    point.apart(@points[index - 1]) + point.apart(@points[index])
      < @points[index - 1].apart(@points[index]) + 0.001
  }
}

// Whether the shape's line goes straight from one point to the other, but for the file's rounding.
pub fn Shape.has_leg(self, from: Xy, to: Xy) -> Bool {
  @sides().any(side => side.0.apart(from) < 0.05 and side.1.apart(to) < 0.05)
}

// The straight pieces of a line, or the sides of a polygon.
fn Shape.sides(self) -> List<(Xy, Xy)> {
  corners = if @tag == "polygon" { @points + [@at()] } else { copy @points }
  List.filled_by(corners.size - 1, index => (corners[index], corners[index + 1]))
}

// Returns points all along the shape's line, at most a pixel apart.
pub fn Shape.trace(self) -> List<Xy> {
  @sides().flat_map(((from, to)) => {
    steps = from.apart(to).ceil().to_int() else panic("it's finite")
    List.filled_by(steps, step => from.toward(to, F64(step) / F64(steps)))
  })
}

// How far the point is from the shape's line.
pub fn Shape.apart(self, point: Xy) -> F64 {
  @sides()
      .map(((from, to)) => {
        point.apart(from.toward(to, (point.depth(from, to) / from.apart(to)).clamp(0.0, 1.0)))
      })
      .min()
    else panic("it has a line")
}

// An upright rectangle, from its top left corner to its bottom right.
pub data Area { from: Xy, to: Xy }

pub fn Area.holds(self, other: Area) -> Bool {
  @from.x < other.from.x and other.to.x < @to.x and @from.y < other.from.y and other.to.y < @to.y
}

pub fn Area.overlaps(self, other: Area) -> Bool {
  @from.x < other.to.x and other.from.x < @to.x and @from.y < other.to.y and other.from.y < @to.y
}

// A little more than the letter's width in Arial, as a share of the type's size.
table width_of(letter: Char) -> F64 {
  ' ' or '.' or ',' or ':' or '!' or '\'' or 'i' or 'j' or 'l' => 0.3
  'f' or 'r' or 't'        => 0.4
  'm' or 'w' or 'M' or 'W' => 0.95
  'a'..='z' or '0'..='9'   => 0.58
  'A'..='Z'                => 0.8
  else                     => 1.0
}

pub fn Shape.type_size(self) -> F64 { @number("font-size", 16.0) }

// Returns a cautious estimate of the room that a text's words take.
pub fn Shape.word_area(self) -> Area {
  boldness = if (@style.get("font-weight") else "normal") == "normal" { 1.0 } else { 1.1 }
  width = boldness * @type_size() * @words.char_list().sum(letter => width_of(letter))
  left = match @style.get("text-anchor") else "start" {
    "start" => @at().x
    "middle" => @at().x - width / 2.0
    "end" => @at().x - width
    else => panic("these tests can't place {@words}")
  }

  Area {
    from: Xy { x: left, y: @at().y - 0.9 * @type_size() },
    to: Xy { x: left + width, y: @at().y + 0.25 * @type_size() },
  }
}

pub fn Picture.has_every_word_on_paper(self) -> Bool {
  paper = Area { from: Xy { x: 0.0, y: 0.0 }, to: @corner }
  @texts().all(text => paper.holds(text.word_area()))
}

pub fn Picture.all(self, tag: Str, class: Str) -> List<Shape> {
  @shapes.filter(shape => shape.tag == tag and shape.is_a(class))
}

pub fn Picture.texts(self) -> List<Shape> { @shapes.filter(shape => shape.tag == "text") }

pub fn Picture.saying(self, words: Str) -> Shape {
  [only] = @texts().filter(text => text.words == words) else panic("it should say once: {words}")
  only
}

pub fn Xy.apart(self, other: Xy) -> F64 { ((@x - other.x).powi(2) + (@y - other.y).powi(2)).sqrt() }

pub fn Xy.toward(self, other: Xy, share: F64) -> Xy {
  Xy { x: @x + share * (other.x - @x), y: @y + share * (other.y - @y) }
}

// How far this point is past `from`, in the direction of `to`.
pub fn Xy.depth(self, from: Xy, to: Xy) -> F64 {
  ((@x - from.x) * (to.x - from.x) + (@y - from.y) * (to.y - from.y)) / from.apart(to)
}

pub fn open(svg: Str) -> Picture {
  var picture = Picture { corner: Xy { x: 0.0, y: 0.0 }, shapes: [] }
  var unclosed = List<Text>(), group = "", rules = List<StyleRule>()
  for piece in svg.split('<').list()[1..] {
    (inside, some(after)) = piece.cut('>') else panic("this tag doesn't end: {piece}")
    if inside.strip_prefix("/") is some(closed) {
      expect unclosed.pop() == closed
      if closed == "g" { group = "" }
      continue
    }

    tag = inside.cut(' ').0
    if not inside.ends_with("/") { unclosed.push(tag) }
    var attributes = attributes_in(inside)
    class: Text = copy attributes.get("class") else ""
    attributes.retain((name, _) => name != "class")
    match tag {
      "svg" => {
        expect attributes.get("xmlns") == "http://www.w3.org/2000/svg"
        expect attributes.get("width") == "210mm" and attributes.get("height") == "297mm"
        [origin, corner] = points_in(attributes.get("viewBox") else "") else panic("it has a box")
        expect origin == Xy { x: 0.0, y: 0.0 }
        picture.corner = corner
      }
      "title" => {}
      "style" => rules = rules_in(after)
      "g" => {
        // The bicycle is an ornament, and is the only thing that may be moved.
        expect group == "" and (attributes.is_empty() or class == "bicycle")
        group = class
      }
      else => if group != "bicycle" {
        var shape = Shape {
          tag,
          classes: class.words().map(word => copy word),
          group,
          points: points_of(tag, attributes),
          words: unescaped(after.trim()),
          style: Map(),
        }

        for rule in rules {
          if selects(rule.selector, shape) { shape.style[rule.property] = rule.value }
        }

        picture.shapes.push(shape)
      }
    }
  }

  expect unclosed.is_empty() and svg.starts_with("<svg ")
  picture
}

data StyleRule { selector: Text, property: Text, value: Text }

// Any other property, such as `display` or `transform`, might hide a shape or move it.
const known_properties: List<Text> = [
  "fill", "font", "font-size", "font-weight", "opacity", "stroke", "stroke-dasharray",
  "stroke-linecap", "stroke-linejoin", "stroke-width", "text-anchor",
]

// Returns the rules in the order to apply them, with the most specific last.
fn rules_in(style_sheet: Str) -> List<StyleRule> {
  var rules = List<StyleRule>()
  for line in style_sheet.trim().lines() {
    (selectors, some(body)) = line.cut('{') else panic("each line is a rule: {line}")
    for selector in selectors.split(',') {
      for setting in body.trim_suffix("}").split(';') {
        (property, some(value)) = setting.trim().cut(':') else panic("it has no value: {setting}")
        expect known_properties.any(known => known == property)
        for (name, own) in longhand(property, value.trim()) {
          rules.push(StyleRule { selector: selector.trim(), property: name, value: own })
        }
      }
    }
  }

  rules.sorted_by(rule => rule.selector.count("."))
}

// `font` sets a weight and a size at once. Any other typeface might be wider than is estimated.
fn longhand(property: Str, value: Str) -> List<(Text, Text)> {
  if property != "font" { return [(property, value)] }
  match value.words().list()[..] {
    [size, "Arial," | "Georgia,", ..] => [("font-weight", "normal"), ("font-size", size)]
    [weight, size, "Arial," | "Georgia,", ..] => [("font-weight", weight), ("font-size", size)]
    else => panic("these tests can't measure the font {value}")
  }
}

fn selects(selector: Str, shape: Shape) -> Bool {
  match selector.split('.').list()[..] {
    ["text"] => shape.tag == "text"
    ["", class] => shape.is_a(class)
    ["", group, class] if group.ends_with(" ") => shape.group == group.trim() and shape.is_a(class)
    else => panic("these tests can't read the selector {selector}")
  }
}

// How far a colour is from white paper, from 0 to 255, in the ink that it has most of.
pub fn Shape.darkness(self, property: Str) -> F64 {
  @inks(property).max() else panic("there are three")
}

// The same, on a black-and-white copy, where yellow all but vanishes.
pub fn Shape.greyness(self, property: Str) -> F64 {
  inks = @inks(property)
  0.3 * inks[0] + 0.59 * inks[1] + 0.11 * inks[2]
}

// How much of the paper's red, green and blue a colour takes away.
fn Shape.inks(self, property: Str) -> List<F64> {
  digits = @style.get(property)?.strip_prefix("#") else return [0.0, 0.0, 0.0]
  [0, 2, 4].map(at => {
    light = digits[at..at + 2].parse_digits(16) else panic("{digits} is a colour")
    F64(255 - Int(light)) * @number("opacity", 1.0)
  })
}

pub fn Shape.number(self, property: Str, usual: F64) -> F64 {
  value = @style.get(property) else return usual
  value.trim_suffix("px").to_float() else panic("{value} isn't a number")
}

fn attributes_in(inside: Str) -> Map<Text, Text> {
  pieces = inside.split('\'').list()
  var attributes = Map<Text, Text>()
  for index in 1..pieces.size by 2 {
    name = pieces[index - 1].cut_last(' ').1?.strip_suffix("=") else panic("it's broken: {inside}")
    attributes[name] = pieces[index]
  }

  expect 2 * attributes.size + 1 == pieces.size
  attributes
}

fn points_of(tag: Str, attributes: Map<Text, Text>) -> List<Xy> {
  values = attributes.values()
  match (tag, attributes.keys().join(" ")[..]) {
    ("line", "x1 y1 x2 y2") | ("polyline" | "polygon", "points") | ("text", "x y") =>
      points_in(values.join(" "))
    ("circle", "cx cy r") if values[2].to_float() is some(radius) and 3.0 <= radius <= 9.0 =>
      points_in(values[..2].join(" "))
    ("rect", "x y width height rx") => {
      [from, size] = points_in(values[..4].join(" ")) else panic("that's four numbers")
      [from, Xy { x: from.x + size.x, y: from.y + size.y }]
    }
    ("rect", "width height fill") if values[2] == "white" => []  // the paper
    else => panic("these tests can't read a {tag} with {attributes}")
  }
}

fn points_in(text: Str) -> List<Xy> {
  numbers = text.split_in(ascii_set(" ,")).map(word => word.to_float() else panic("{word}?"))
  numbers.chunks(2).map(pair => Xy { x: pair[0], y: pair[1] })
}

fn unescaped(words: Str) -> Text {
  plain = words.replace("&#39;", "'")
  expect not plain.has('&')
  plain
}
