// The teacher's key: every rider's line, a pin for each report, and a table of their distances.
import markup
import ./commentary { Commentary }
import ./drawing { Spot, label, line, polyline }
import ./frame { margin, page, panel_text_left, subtitle, top_panel }
import ./grid { Grid }
import ./maker { Made }
import ./pins { draw_pins }
import ./race { Ride, distance, winner }

const name_height = 16.0

pub fn draw_key(grid: Grid, made: Made, told: Commentary, name: Str) -> Text {
  rides = made.puzzle.answer
  first = winner(rides) else panic("an invented race has a winner")
  result = "{told.names[first]} won, covering {distance(rides[first])} km in {told.timing.minute_of(grid.course.legs)} minutes."
  var parts: List<Html> = [top_panel(), subtitle(result), grid.draw(told.timing)]
  parts.push(
    table_row(
      0,
      "Minute",
      List.filled_by(grid.course.legs + 1, mark => "{told.timing.minute_of(mark)}"),
    )
  )

  layers = draw_pins(grid, rides, made.facts)
  parts.push(layers.under)

  // Each line is thinner or more broken than the one under it, so both show where they overlap.
  name_spots = finish_spots(grid, rides)
  for rider, ride in rides {
    sample = Spot { x: margin + 70.0, y: row_y(rider + 1) - 5.0 }
    pieces: List<Html> = [
      polyline("ride", grid.along(ride)),
      label("name bold", name_spots[rider], "{told.names[rider]}, {distance(ride)} km"),
      table_row(rider + 1, told.names[rider], ride.map(km => "{km} km")),
      line("ride", sample, sample.moved(45.0, 0.0)),
    ]
    parts.push("<g class='rider{rider}'>\n{pieces}</g>\n")
  }

  parts.push(layers.over)
  page("The Bicycle Race: Answer Key", name, Html.join(parts), told)
}

fn row_y(row: Int) -> F64 { 132.0 + 22.0 * F64(row) }

fn table_row(row: Int, heading: Str, cells: [Text]) -> Html {
  var parts: List<Html> = [label("name bold", Spot { x: panel_text_left, y: row_y(row) }, heading)]
  for column, cell in cells {
    at = Spot { x: margin + 200.0 + 76.0 * F64(column), y: row_y(row) }
    parts.push(label(if row == 0 { "end bold" } else { "end" }, at, cell))
  }

  Html.join(parts)
}

// Returns where to write each name: at the end of the line, or lower if that place is taken.
fn finish_spots(grid: Grid, rides: [Ride]) -> List<Spot> {
  end = grid.course.legs
  var spots = rides.map(ride => grid.at(end, distance(ride)).moved(14.0, 5.0))
  order = List.filled_by(rides.size, rider => rider).sorted_by(rider => -distance(rides[rider]))
  for place in 1..order.size {
    highest = spots[order[place - 1]].y + name_height
    if spots[order[place]].y < highest { spots[order[place]].y = highest }
  }

  spots
}
