// The distance-and-time grid. It's in the same place on the sheet and the key, so that a teacher
// can lay one over the other.
import markup
import ./drawing { Spot, label, line }
import ./facts { Point }
import ./race { Course, Ride, distance }
import ./timing { Timing }

pub data Grid { course: Course, top_km: Int } where top_km > 0

const left = 84.0
const top = 250.0
const bottom = 720.0

// The grid shares this width with the fan of speeds, which is one leg wide.
const width_with_fan = 590.0
const fan_gap = 40.0

const km_per_bold_line = 5

pub fn Grid.for_race(course: Course, rides: [Ride]) -> Grid {
  furthest = rides.map(ride => distance(ride)).max() else panic("a race has riders")
  Grid { course, top_km: (furthest + 1).round_up(km_per_bold_line) }
}

pub fn Grid.spot(self, point: Point) -> Spot {
  // The tens cancel, but they decide how the last bit of x is rounded, and that breaks ties between
  // places for a pin. Without them, a few keys, such as medium 29's, would be saved differently.
  tenths = 10.0 * F64(point.mark) + 10.0 * point.share
  Spot {
    x: left + width_with_fan * tenths / (10.0 * F64(@course.legs + 1)),
    y: bottom - (bottom - top) * point.km / F64(@top_km),
  }
}

pub fn Grid.at(self, mark: Int, km: Int) -> Spot { @spot(Point.at(mark, km)) }

// Returns the spot that's this many half legs from the start.
fn Grid.at_halves(self, halves: Int, km: Int) -> Spot {
  @spot(Point { mark: halves / 2, share: F64(halves % 2) / 2.0, km: F64(km) })
}

pub fn Grid.along(self, ride: [Int]) -> List<Spot> {
  List.filled_by(ride.size, mark => @at(mark, ride[mark]))
}

pub fn Grid.right(self) -> F64 { @at(@course.legs, 0).x }

// Whether a circle around this spot is inside the grid.
pub fn Grid.holds(self, spot: Spot, radius: F64) -> Bool {
  left + radius <= spot.x <= @right() - radius and top + radius <= spot.y <= bottom - radius
}

pub fn Grid.draw(self, timing: Timing) -> Html {
  end = @course.legs
  var parts = List<Html>()
  for km in 0..=@top_km {
    is_bold = km % km_per_bold_line == 0
    parts.push(line(if is_bold { "major" } else { "minor" }, @at(0, km), @at(end, km)))
    parts.push(
      label(if is_bold { "km bold" } else { "km faint" }, @at(0, km).moved(-8.0, 4.0), "{km}")
    )
  }

  // An overtaking may be reported halfway between two marks, so there's a faint line there too.
  for halves in 0..=2 * end {
    is_mark = halves % 2 == 0
    foot = @at_halves(halves, 0)
    parts.push(line(if is_mark { "major" } else { "minor" }, foot, @at_halves(halves, @top_km)))
    if is_mark {
      parts.push(line("axis", foot, foot.moved(0.0, 6.0)))
      parts.push(label("minute bold", foot.moved(0.0, 20.0), "{timing.minute_of(halves / 2)}"))
    }
  }

  parts.push(line("axis", @at(0, 0), @at(end, 0)))
  parts.push(line("axis", @at(0, 0), @at(0, @top_km)))
  parts.push(label("minute", @at_halves(end, 0).moved(0.0, 40.0), "Time (minutes)"))
  parts.push(label("", Spot { x: left - 36.0, y: top - 14.0 }, "Distance (km)"))
  Html.join(parts)
}

// Draws the slope of each speed beside the grid, at the grid's scale.
pub fn Grid.draw_fan(self, timing: Timing) -> Html {
  shift = @right() - left + fan_gap
  origin = @at(0, 0).moved(shift, 0.0)
  var parts = List<Html>()
  for speed in @course.speeds {
    tip = @at(1, speed).moved(shift, 0.0)
    parts.push(line("slope", origin, tip))
    parts.push(label("small", tip.moved(6.0, 4.0), "{speed} km"))
  }

  fastest = @course.speeds.max() else panic("a course has speeds")
  parts.push(label("bold", @at(0, fastest).moved(shift, -20.0), "Slopes to use"))
  parts.push(
    label("minute small", @at_halves(1, 0).moved(shift, 20.0), "{timing.leg_minutes} minutes")
  )
  Html.join(parts)
}
