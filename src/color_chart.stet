// The students' chart of the minerals' colors in plain light.
import markup
import unicode
import ./minerals { Mineral }
import ./picture { Rgb }
import ./sheet

const font_size = 17
const margin = 20
const row_height = 40
const column_width = 160
const swatch_width = 140

// It shows only names and colors, in the sheet's order, so it gives no answers away.
pub fn svg(minerals: [Mineral]) -> Text {
  // The names get room for the widest letters, so that none runs under a swatch.
  var longest = 0
  for mineral in minerals { longest = max(longest, unicode.display_width(mineral.name)) }
  level = 2 * margin + font_size * longest
  upright = level + column_width

  var rows = List<Html>()
  for index, mineral in sheet.in_order(minerals) {
    top = 50 + row_height * index
    name: Html = "<text x='{margin}' y='{top + 21}'>{mineral.name}</text>"
    rows.push(
      "{name}{swatch(level, top, mineral.color)}{swatch(upright, top, mineral.color_across)}\n"
    )
  }

  (width, height) = (upright + column_width, 60 + row_height * minerals.size)
  page: Html = """
    <svg xmlns='http://www.w3.org/2000/svg' width='{width}' height='{height}' viewBox='0 0 {width} {height}' font-family='sans-serif' font-size='{font_size}'>
    <rect width='100%' height='100%' fill='white'/>
    <text x='{level}' y='36' font-weight='bold'>Length level</text>
    <text x='{upright}' y='36' font-weight='bold'>Length upright</text>
    {rows}</svg>

    """
  page.xml()
}

// The border lets a colorless mineral's swatch show on the white page.
fn swatch(left: Int, top: Int, color: Rgb) -> Html {
  "<rect x='{left}' y='{top}' width='{swatch_width}' height='30' fill='{color}' stroke='black'/>"
}
