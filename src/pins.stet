// Pins each report to the part of the graph that it describes.
import markup
import math { tau }
import ./bands { Band, bands_along, draw_bands }
import ./drawing { Spot, apart, apart_from_segment, line, part_way, polyline, px }
import ./facts { Fact }
import ./frame { badge, badge_radius }
import ./grid { Grid }
import ./race { Ride }

// A dot on a moment, a band along something that lasted, or a bracket across a gap.
type Shape = dot | band | bracket

// A pin's needle runs from its head, a numbered badge, to its tip, which is on the outline. For a
// band, that's the stretch of line down its middle.
data Pin { shape: Shape, outline: List<Spot>, tip: Spot, head: Spot }

// The bands go under the riders' lines, and the rest goes over them.
pub data Layers { under: Html, over: Html }

const dot_radius = 4.5
const needle_lengths = [24.0, 34.0, 46.0, 60.0, 78.0]
const needle_directions = 24

// How far a tip may be along one leg of a band, or up a bracket.
const tip_shares = [0.05, 0.2, 0.35, 0.5, 0.65, 0.8, 0.95]

pub fn draw_pins(grid: Grid, rides: [Ride], facts: [Fact]) -> Layers {
  pins = place_pins(grid, rides, facts)
  var over = List<Html>(), heads = List<Html>()
  for index, pin in pins {
    match pin.shape {
      :dot => over.push(
        "<circle class='dot' cx='{px(pin.tip.x)}' cy='{px(pin.tip.y)}' r='{dot_radius}'/>\n"
      )
      :band => {}  // They're drawn together, since each makes room for the others.
      :bracket => over.push(polyline("bracket", pin.outline))
    }

    heads.append([line("needle", pin.tip, pin.head), badge(pin.head, index + 1)])
  }

  Layers { under: draw_bands(bands_of(pins)), over: Html.join(over + heads) }
}

fn bands_of(pins: [Pin]) -> List<Band> {
  bands_along(pins.filter(pin => pin.shape == :band).map(pin => pin.outline))
}

fn place_pins(grid: Grid, rides: [Ride], facts: [Fact]) -> List<Pin> {
  var pins = facts.map(fact => outline(grid, fact))
  lines = rides.map(ride => grid.along(ride)) + pins.map(pin => pin.outline)
  caps = bands_of(pins).flat_map(band => band.caps[0] + band.caps[1])

  for index in 0..pins.size {
    tip = clearest_tip(pins[index], pins[..index] + pins[index + 1..])
    pins[index].tip = tip
    pins[index].head = tip
  }

  // The second round lets the first heads make way for the later ones.
  for _ in 0..2 {
    for index in 0..pins.size {
      others = pins[..index] + pins[index + 1..]
      tip = pins[index].tip
      pins[index].head = places_around(grid, tip)
          .min_by(head => crowding(head, tip, others, lines, caps))
        else panic("some direction leads into the grid")
    }
  }

  pins
}

// Returns the fact's pin, as if it were the only one, with its head still on its tip.
fn outline(grid: Grid, fact: Fact) -> Pin {
  spots = fact.points.map(point => grid.spot(point))
  if spots is [spot] {
    return Pin { shape: :dot, outline: spots, tip: spot, head: spot }
  }

  if fact.report.topic() != :gap {
    // This keeps clear of the marks and the halfway lines, where dots tend to be.
    leg = (spots.size - 1) / 2
    tip = part_way(spots[leg], spots[leg + 1], 0.35)
    return Pin { shape: :band, outline: spots, tip, head: tip }
  }

  // The last mark has the riders' names on its right.
  depth = if spots[0].x < grid.right() { 10.0 } else { -10.0 }
  low = spots[0].moved(depth, 0.0)
  high = spots[1].moved(depth, 0.0)
  tip = part_way(low, high, 0.5)
  Pin { shape: :bracket, outline: [spots[0], low, high, spots[1]], tip, head: tip }
}

// Returns a place on the pin's own mark that won't be taken for another's, near its tip if it can.
fn clearest_tip(pin: Pin, others: [Pin]) -> Spot {
  spots = match pin.shape {
    :dot => return pin.tip
    :band => pin.outline[..]
    :bracket => pin.outline[1..3]
  }

  var tips = List<Spot>()
  for index in 1..spots.size {
    for share in tip_shares { tips.push(part_way(spots[index - 1], spots[index], share)) }
  }

  tips.min_by(tip => apart(tip, pin.tip) + others.sum(other => confusion(tip, other)))
    else panic("a band or a bracket has some length")
}

// Scores how much a tip seems to be on another pin's mark. A dot is worst, since it's drawn on top.
fn confusion(tip: Spot, other: Pin) -> F64 {
  if other.shape == :dot {
    return 500.0 * shortfall(apart(tip, other.tip), 2.0 * dot_radius)
  }

  var room = F64.infinity()
  for index in 1..other.outline.size {
    room = min(room, apart_from_segment(tip, other.outline[index - 1], other.outline[index]))
  }

  50.0 * shortfall(room, 8.0)
}

// Returns the places for a head that don't cover the axes' numbers or the riders' names.
fn places_around(grid: Grid, tip: Spot) -> List<Spot> {
  var places = List<Spot>()
  for length in needle_lengths {
    for direction in 0..needle_directions {
      // The half step keeps needles from lying along the grid's lines.
      angle = tau * (F64(direction) + 0.5) / F64(needle_directions)
      places.push(tip.stepped(angle, length))
    }
  }

  places.filter(place => grid.holds(place, badge_radius))
}

// Scores a place for a head, where lower is better. Running through a dot is worst, then covering
// another pin or a band's cap, then covering a line, and then a long needle.
fn crowding(head: Spot, tip: Spot, others: [Pin], lines: [List<Spot>], caps: [Spot]) -> F64 {
  var score = apart(head, tip)
  for other in others {
    score += 100.0 * shortfall(apart(head, other.head), 2.0 * badge_radius + 4.0)
    score += 20.0 * shortfall(apart_from_segment(head, other.tip, other.head), badge_radius + 5.0)
    score += 20.0 * shortfall(apart_from_segment(other.head, tip, head), badge_radius + 5.0)
    score += 5.0 * shortfall(apart_from_segment(other.tip, tip, head), 6.0)
    if other.shape == :dot {
      score += 1000.0 * shortfall(apart_from_segment(other.tip, tip, head), dot_radius + 2.0)
    }
  }

  for spot in caps {
    score += 100.0 * shortfall(apart(head, spot), badge_radius + 4.0)
  }

  for spots in lines {
    for index in 1..spots.size {
      from = spots[index - 1]
      to = spots[index]
      score += 6.0 * shortfall(apart_from_segment(head, from, to), badge_radius + 9.0)
      score += 3.0 * shortfall(apart_from_segment(part_way(tip, head, 0.5), from, to), 8.0)
    }
  }

  score
}

fn shortfall(room: F64, wanted: F64) -> F64 {
  if room < wanted { wanted - room } else { 0.0 }
}
