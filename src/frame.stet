// What the sheet, the key and the page of steps share: the paper, the heading, the panels and the
// numbered reports.
import markup
import ./commentary { Commentary }
import ./drawing { Spot, label, px }

const style: Html = embed "style.html"

// The page is A4, at 96 pixels to the inch.
const page_width = 794.0
const page_height = 1123.0
pub const margin = 48.0
pub const panel_text_left = margin + 14.0

// A page's own part is between these heights.
pub const body_top = 108.0
pub const body_bottom = 766.0

const reports_top = 822.0
const reports_height = 264.0

// A report's number is in a badge, both beside its words and as the head of its pin.
pub const badge_radius = 9.0

pub fn badge(at: Spot, number: Int) -> Html {
  digits = label("number", at.moved(0.0, 4.0), "{number}")
  "<circle class='badge' cx='{px(at.x)}' cy='{px(at.y)}' r='{badge_radius}'/>{digits}"
}

// The line under the title.
pub fn subtitle(words: Str) -> Html { label("", Spot { x: margin, y: 94.0 }, words) }

pub fn panel(top: F64, height: F64) -> Html {
  "<rect class='panel' x='{margin}' y='{px(top)}' width='{page_width - 2.0 * margin}' height='{px(height)}' rx='8'/>\n"
}

// The sheet has its rules here, and the key its table.
pub fn top_panel() -> Html { panel(body_top, 104.0) }

// Puts a heading above the body, and the reports below it.
pub fn page(
  title: Str,
  name: Str,
  body: Html,
  told: Commentary,
  body_end: F64 = body_bottom,
) -> Text {
  // If the body runs over, or the reports don't fit at their closest, the whole drawing shrinks to
  // stay on the paper.
  overrun = if body_end > body_bottom { body_end - body_bottom } else { 0.0 }
  top = reports_top + overrun
  spacing = (reports_height / F64(told.lines.size)).clamp(20.0, 30.0)
  overflow = spacing * F64(told.lines.size - 1) - reports_height
  height = page_height + overrun + if overflow > 0.0 { overflow } else { 0.0 }
  var reports = List<Html>()
  for index, words in told.lines {
    at = Spot { x: margin + badge_radius, y: top + spacing * F64(index) - 5.0 }
    reports.push(badge(at, index + 1))
    reports.push(label("report", at.moved(19.0, 5.0), words))
  }

  svg: Html = """
    <svg xmlns='http://www.w3.org/2000/svg' width='210mm' height='297mm' viewBox='0 0 {page_width} {px(height)}'>
    <title>{title}: {name}</title>
    {style}<rect width='100%' height='100%' fill='white'/>
    {label("title", Spot { x: margin, y: 66.0 }, title)}
    <g class='bicycle' transform='translate(682 30)'>
    <circle cx='12' cy='28' r='12'/><circle cx='52' cy='28' r='12'/>
    <path stroke='#c2410c' d='M12 28H29L45 11H23ZM29 28L21 5M52 28L43 3'/>
    <path d='M17 5H26M43 3H50q4 2 0 6'/>
    </g>
    {body}
    {label("bold", Spot { x: margin, y: top - 30.0 }, "From our reporter at the race")}
    {label("small end", Spot { x: page_width - margin, y: top - 30.0 }, name)}
    {reports}</svg>

    """
  svg.xml()
}
