// The key's picture: the pixels that were counted, colored by mineral, with the quiz's numbers.
import colors
import markup
import unicode
import ./census { Census }
import ./crystal
import ./key
import ./microscope { Microscope }
import ./quiz { Question }
import ./stage

// The map is drawn this wide, whatever the frames' size is, and the legend is beside it.
const map_width = 600
const line_height = 30

pub fn svg(scope: Microscope, questions: [Question], census: Census) -> Text {
  minerals = scope.slice.minerals
  var areas = List<Html>(), legend = List<Html>(), longest = 0
  for index, path in area_paths(census, scope.side) {
    color = mineral_color(index)
    label = "{minerals[index].name}: {key.percent(census.share(index))}"
    top = 70 + line_height * index
    longest = max(longest, unicode.display_width(label))
    areas.push("<path fill='{color}' d='{path}'><title>{label}</title></path>\n")
    legend.push(
      "<rect x='610' y='{top}' width='20' height='20' fill='{color}'/><text x='640' y='{top + 16}'>{label}</text>\n"
    )
  }

  numbers =
    List.filled_by(questions.size, index => number_badge(scope, questions[index], index + 1))
  width = 660 + 11 * max(longest, 14)
  height = max(map_width, 90 + line_height * minerals.size)
  page: Html = """
    <svg xmlns='http://www.w3.org/2000/svg' viewBox='0 0 {width} {height}' font-family='sans-serif' font-size='17'>
    <rect width='100%' height='100%' fill='white'/>
    <svg width='{map_width}' height='{map_width}' viewBox='0 0 {scope.side} {scope.side}' shape-rendering='crispEdges'>
    {areas}<path fill='black' opacity='0.55' d='{boundary_path(scope)}'/>
    </svg>
    <text x='610' y='48' font-weight='bold'>The slice at 0°</text>
    {legend}{numbers}</svg>

    """
  page.xml()
}

// Steps of the golden angle keep the first eight minerals' colors apart. From the ninth on, each
// nearly repeats the color that came eight before it.
fn mineral_color(index: Int) -> Text {
  hue = crystal.unit_vector(50 + 137 * index).scale(0.115)
  "{colors.oklab(if index % 2 == 0 { 0.72 } else { 0.84 }, hue.x, hue.y)}"
}

// Returns a path for each mineral, which has a rectangle for each run of its pixels in a row.
fn area_paths(census: Census, side: Int) -> List<Text> {
  var paths = List.filled(census.counts.size, Text()), start = 0
  for run in census.map.chunks_by(shown => shown) {
    // No run in the field goes past the end of a row, since the dial is there.
    if run[0] is some(mineral) { paths[mineral].add(rectangle(start, run.size, side)) }
    start += run.size
  }

  paths
}

fn boundary_path(scope: Microscope) -> Text {
  side = scope.side
  shown = List.filled_by(side * side, pixel => scope.grain_at(0, pixel))
  var path = ""
  for pixel in 0..side * (side - 1) {
    if shown[pixel] != shown[pixel + 1] or shown[pixel] != shown[pixel + side] {
      path.add(rectangle(pixel, 1, side))
    }
  }

  path
}

fn rectangle(pixel: Int, width: Int, side: Int) -> Text {
  "M{pixel % side} {pixel / side}h{width}v1h-{width}z"
}

fn number_badge(scope: Microscope, question: Question, number: Int) -> Html {
  (column, row) = stage.pixel_over(scope.side, 0, scope.slice.grains[question.grain].core)
  (x, y) = (column * map_width / scope.side, row * map_width / scope.side)
  "<circle cx='{x}' cy='{y}' r='10' fill='white' stroke='black'/><text x='{x}' y='{y + 5}' font-size='13' text-anchor='middle'>{number}</text>\n"
}
