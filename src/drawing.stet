// Places on a page, their geometry, and the SVG for lines and words.
import markup

// A place on the page, in pixels from its top left corner.
pub data Spot { x: F64, y: F64 }

pub fn Spot.moved(self, right: F64, down: F64) -> Spot { Spot { x: @x + right, y: @y + down } }

// The angle is clockwise from the right, in radians.
pub fn Spot.stepped(self, angle: F64, length: F64) -> Spot {
  @moved(length * angle.cos(), length * angle.sin())
}

pub fn part_way(from: Spot, to: Spot, share: F64) -> Spot {
  from.moved(share * (to.x - from.x), share * (to.y - from.y))
}

pub fn apart(a: Spot, b: Spot) -> F64 { ((a.x - b.x).powi(2) + (a.y - b.y).powi(2)).sqrt() }

pub fn apart_from_segment(spot: Spot, from: Spot, to: Spot) -> F64 {
  if from == to { return apart(spot, from) }
  along = (spot.x - from.x) * (to.x - from.x) + (spot.y - from.y) * (to.y - from.y)
  apart(spot, part_way(from, to, (along / apart(from, to).powi(2)).clamp(0.0, 1.0)))
}

// Rounds a coordinate, to keep the file short.
pub fn px(value: F64) -> F64 { (value * 100.0).round() / 100.0 }

pub fn line(class: Str, from: Spot, to: Spot) -> Html {
  "<line class='{class}' x1='{px(from.x)}' y1='{px(from.y)}' x2='{px(to.x)}' y2='{px(to.y)}'/>\n"
}

fn listed(spots: [Spot]) -> Text { spots.map(spot => "{px(spot.x)},{px(spot.y)}").join(" ") }

pub fn polyline(class: Str, spots: [Spot]) -> Html {
  "<polyline class='{class}' points='{listed(spots)}'/>\n"
}

pub fn polygon(class: Str, spots: [Spot]) -> Html {
  "<polygon class='{class}' points='{listed(spots)}'/>\n"
}

pub fn label(class: Str, at: Spot, words: Str) -> Html {
  "<text class='{class}' x='{px(at.x)}' y='{px(at.y)}'>{words}</text>\n"
}
