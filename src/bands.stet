// The key's bands. Each has a thin rim with a bold round cap at each end, whose tip is just where
// the report begins or ends. So bands that meet end to end pinch in, and ones that overlap nest.
import markup
import math { pi }
import ./drawing { Spot, polygon, polyline }

pub data Band { rim: List<Spot>, caps: List<List<Spot>> }

// From a band's middle to its rim, and how much more it takes to tell two rims apart.
const least_radius = 9.0
const radius_step = 4.0

// A cap goes this far along each side, so that it still shows with a dot on its tip.
const cap_arm = 7.0

const steps_per_half_turn = 12

// Returns a band for each stretch of the graph. A stretch has a spot at each mark.
pub fn bands_along(stretches: [List<Spot>]) -> List<Band> {
  radii = radii_of(stretches)
  List.filled_by(stretches.size, index => band_along(stretches[index], radii[index]))
}

// The lines go on after all the colour, so that no band fades another's.
pub fn draw_bands(bands: [Band]) -> Html {
  colours = bands.map(band => polygon("band", band.rim))
  rims = bands.map(band => polygon("rim", band.rim))
  caps = bands.flat_map(band => band.caps.map(cap => polyline("cap", cap)))
  Html.join(colours + rims + caps)
}

// Stretches that overlap get different radii. The short ones choose first, so they lie inside.
fn radii_of(stretches: [List<Spot>]) -> List<F64> {
  var radii = List.filled(stretches.size, 0.0)
  order = List.filled_by(stretches.size, index => index).sorted_by(index => stretches[index].size)
  for index in order {
    rivals = order.filter(other => overlap(stretches[index], stretches[other]))
    var radius = least_radius
    while rivals.any(other => radii[other] == radius) { radius += radius_step }
    radii[index] = radius
  }

  radii
}

// Whether they share a leg, and aren't the very same stretch.
fn overlap(stretch: [Spot], other: [Spot]) -> Bool {
  stretch != other
    and any end in 1..stretch.size { other.has(stretch[end - 1]) and other.has(stretch[end]) }
}

fn band_along(stretch: [Spot], radius: F64) -> Band {
  last = stretch.size - 1
  start = cap_at(stretch[0], heading(stretch, 0) + pi, radius)
  end = cap_at(stretch[last], heading(stretch, last - 1), radius)
  rim = start + bends(stretch, -radius) + end + bends(stretch, radius).reversed()
  Band { rim, caps: [start, end] }
}

fn heading(stretch: [Spot], leg: Int) -> F64 {
  (stretch[leg + 1].y - stretch[leg].y).atan2(stretch[leg + 1].x - stretch[leg].x)
}

// Returns a U that bulges in this direction as far as `tip`. It runs clockwise.
fn cap_at(tip: Spot, direction: F64, radius: F64) -> List<Spot> {
  centre = tip.stepped(direction, -radius)
  turn = List.filled_by(steps_per_half_turn + 1, step => {
    centre.stepped(direction + pi * (F64(step) / F64(steps_per_half_turn) - 0.5), radius)
  })

  arms = [turn[0], turn[steps_per_half_turn]].map(spot => spot.stepped(direction, -cap_arm))
  [arms[0]] + turn + [arms[1]]
}

// Returns the corners of a side that keeps this far below the stretch, or above if it's negative.
fn bends(stretch: [Spot], offset: F64) -> List<Spot> {
  List.filled_by(stretch.size - 2, leg => {
    half_bend = (heading(stretch, leg + 1) - heading(stretch, leg)) / 2.0
    stretch[leg + 1].stepped(heading(stretch, leg) + half_bend + pi / 2.0, offset / half_bend.cos())
  })
}
