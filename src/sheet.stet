// The pupil's sheet: the task, the rules, a blank grid and the slope of each speed.
import markup
import ./commentary { Commentary }
import ./drawing { Spot, label }
import ./frame { page, panel_text_left, subtitle, top_panel }
import ./grid { Grid }

// The sheet is given only the grid and the words, so it has no way to show the answer.
pub fn draw_sheet(grid: Grid, told: Commentary, name: Str) -> Text {
  var parts: List<Html> = [top_panel(), subtitle(told.task(grid.course))]
  for index, rule in [told.speeds_rule(grid.course)] + told.rules() {
    class = if index == 0 { "rule bold" } else { "rule" }
    parts.push(label(class, Spot { x: panel_text_left, y: 124.0 + 16.0 * F64(index) }, rule))
  }

  parts.append([grid.draw(told.timing), grid.draw_fan(told.timing)])
  page("Reconstruct the Bicycle Race", name, Html.join(parts), told)
}
