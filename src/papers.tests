// Reads the sheet, the chart, the key and its map from their text, with none of the code that wrote
// them.

pub data Answer { number: Int, mineral: Text, pause: Int, retardation: Int, others: List<Text> }
pub data Choice { mineral: Text, highest: Int, twins: Text }

fn number(text: Str) -> Int {
  text.replace(",", "").trim_suffix("°").to_int() else panic("expected a number")
}

fn between(text: Str, opening: Str, closing: Str) -> Str {
  (text.cut_text(opening).1 else panic("expected {opening}")).cut_text(closing).0
}

// Returns the cells of each row below the table's header. No name may have two spaces in a row.
fn rows_under(paper: Str, heading: Str) -> List<List<Text>> {
  between(paper, heading, "\n\n").lines()[1..].map(line => {
    line.split_text("  ").filter(cell => cell != "").map(cell => copy cell.trim())
  })
}

fn nanometers(cell: Str) -> Int {
  if cell == "none" { 0 } else { number(cell.cut(' ').0) }
}

pub fn answers(key: Str) -> List<Answer> {
  rows_under(key, "Dark at").map(cells => Answer {
    number: number(cells[0]),
    mineral: cells[1],
    pause: number(cells[2]),
    retardation: nanometers(cells[3]),
    others: cells[5..].flat_map(cell => cell.split_text(" or ").map(name => copy name)),
  })
}

pub fn choices(sheet: Str) -> List<Choice> {
  rows_under(sheet, "Highest retardation")
    .map(cells => Choice { mineral: cells[0], highest: nanometers(cells[2]), twins: cells[3] })
}

fn attribute(tag: Str, name: Str) -> Int { number(between(tag, " {name}='", "'")) }

// Returns the column and row of the picture that have this number on the map.
pub fn badge(svg: Str, label: Int) -> (Int, Int) {
  [line] = svg.lines()
      .filter(line => line.starts_with("<circle") and line.ends_with(">{label}</text>"))
    else panic("expected one badge for each number")
  (x, y) = (attribute(line, "cx"), attribute(line, "cy"))
  expect attribute(line, "x") == x and (attribute(line, "y") - y).abs() < attribute(line, "r")

  // The map is a picture of its own, which is scaled to fit the page.
  map = between(svg, "\n<svg", ">")
  side = number(between(map, "viewBox='0 0 ", " "))
  (x * side / attribute(map, "width"), y * side / attribute(map, "height"))
}

fn places(path: Str) -> List<(Int, Int)> {
  path.split('z').filter(run => not run.is_empty()).flat_map(run => {
    (left, row) = (number(between(run, "M", " ")), number(between(run, " ", "h")))
    List.filled_by(number(between(run, "h", "v")), right => (left + right, row))
  })
}

pub fn page_width(svg: Str) -> Int { number(between(svg, "viewBox='0 0 ", " ")) }

// Returns the mineral that the legend gives for the color of each column and row on the map.
pub fn mapped_minerals(svg: Str) -> Map<(Int, Int), Text> {
  var minerals = Map<(Int, Int), Text>()
  page_height = number(between(svg, "viewBox='", "'").cut_last(' ').1 else "")
  for entry in svg.lines().filter(line => line.starts_with("<rect x=")) {
    label = between(entry, "<text", "</text>")
    top = attribute(entry, "y")
    expect top < attribute(label, "y") <= top + attribute(entry, "height") <= page_height

    path = between(svg, "<path fill='{between(entry, "fill='", "'")}' d='", "'")
    for place in places(path) { minerals[place] = between(label, ">", ":") }
  }

  minerals
}

pub fn boundaries(svg: Str) -> Set<(Int, Int)> {
  Set.of(places(between(between(svg, "<path fill='black'", "/>"), " d='", "'")))
}

// Returns each row's name, and then the colors that are under "Length level" and "Length upright".
pub fn charted_colors(svg: Str) -> List<Text> {
  lines = svg.lines()
  lefts = ["Length level", "Length upright"].map(heading => {
    attribute(lines.first_where(line => line.contains(">{heading}<")) else panic("no heading"), "x")
  })

  var rows = List<Text>(), bottom = 0
  for line in lines.filter(line => line.contains("</text><rect")) {
    var row: Text = between(line, ">", "<")

    // No character is wider than the font is high.
    expect attribute(line, "x") + attribute(svg, "font-size") * row.char_count() < lefts[0]
    above = bottom
    for left in lefts {
      swatch = between(line, "<rect x='{left}'", "/>")
      bottom = attribute(swatch, "y") + attribute(swatch, "height")
      expect above
        < attribute(swatch, "y")
        < attribute(line, "y")
        < bottom
        < attribute(svg, "height")
      expect left + attribute(swatch, "width") < page_width(svg)
      expect swatch.contains("stroke='black'")
      row.add(" {between(swatch, "fill='", "'")}")
    }

    rows.push(row)
  }

  rows
}
