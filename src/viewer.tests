// Reads a picture as a person would, with none of the code that drew it.
import ./picture { Picture, Rgb }

pub fn from_ppm(file: [u8], side: Int) -> Picture {
  bytes = file.strip_prefix("P6\n{side} {side}\n255\n") else panic("expected a PPM header")
  Picture {
    side,
    pixels: bytes.chunks(3).map(rgb => Rgb { red: rgb[0], green: rgb[1], blue: rgb[2] }),
  }
}

// Returns the column and row to which a clockwise turn about the middle takes a pixel.
pub fn turned(side: Int, place: (Int, Int), degrees: Int) -> (Int, Int) {
  middle = F64(side - 1) / 2.0
  (x, y) = (F64(place.0) - middle, F64(place.1) - middle)
  (sine, cosine) = (F64(degrees).to_radians().sin(), F64(degrees).to_radians().cos())
  (
    (middle + x * cosine - y * sine).round().to_int_clamped(),
    (middle + x * sine + y * cosine).round().to_int_clamped(),
  )
}

const yellow = Rgb { red: 255, green: 214, blue: 64 }

// Returns the places that are inside the same yellow line as this one, or none if no line
// closes it in.
pub fn outlined_with(page: Picture, start: (Int, Int)) -> List<(Int, Int)>? {
  var found = Set.of([start]), waiting: List<(Int, Int)> = [start]
  while waiting.pop() is some((column, row)) {
    for (x, y) in [(column - 1, row), (column + 1, row), (column, row - 1), (column, row + 1)] {
      if not (0 <= x < page.side and 0 <= y < page.side) { return none }
      if page.pixels[y * page.side + x] != yellow and found.add((x, y)) { waiting.push((x, y)) }
    }
  }

  found.keys()
}

const alphabet = "0123456789Gaimnr°"

const font = """
  .###. ..#.. .###. ####. ...#. ##### ..##. ##### .###. .###. .###. ..... ..#.. ..... ..... ..... .##..
  #...# .##.. #...# ....# ..##. #.... .#... ....# #...# #...# #...# ..... ..... ..... ..... ..... #..#.
  #...# ..#.. ....# ....# .#.#. ####. #.... ...#. #...# #...# #.... .###. .##.. ##.#. #.##. #.##. #..#.
  #...# ..#.. ...#. .###. #..#. ....# ####. ..#.. .###. .#### #.### ....# ..#.. #.#.# ##..# ##..# .##..
  #...# ..#.. ..#.. ....# ##### ....# #...# .#... #...# ....# #...# .#### ..#.. #.#.# #...# #.... .....
  #...# ..#.. .#... ....# ...#. #...# #...# .#... #...# ...#. #...# #...# ..#.. #.#.# #...# #.... .....
  .###. .###. ##### ####. ...#. .###. .###. .#... .###. .##.. .#### .#### .###. #.#.# #...# #.... .....
  """

pub type Corner = top_left | top_right | bottom_left

// Returns each line of marks that's in the corner beyond the dial, as rows of "#" and ".".
fn lines_in(page: Picture, corner: Corner) -> List<List<Text>> {
  half = page.side / 2
  left = if corner is :top_right { half } else { 0 }
  top = if corner is :bottom_left { half } else { 0 }
  rows = List.filled_by(half, down => {
    List
      .filled_by(half, right => if is_mark(page, left + right, top + down) { "#" } else { "." })
      .join("")
  })

  rows.split_where(row => not row.has('#')).filter(line => line.size > 0).map(line => copy line)
}

fn is_mark(page: Picture, column: Int, row: Int) -> Bool {
  middle = F64(page.side - 1) / 2.0
  (F64(column) - middle).hypot(F64(row) - middle) > 0.49 * F64(page.side) + 1.0
    and page.pixels[row * page.side + column] != page.pixels[0]
}

// Returns a letter's columns of dots, without the blank ones.
fn shape(rows: [Text], from: Int, to: Int, dot: Int) -> List<List<Bool>> {
  List
    .filled_by(
      (to - from) / dot,
      column => List.filled_by(7, row => rows[row * dot][from + column * dot] == '#'),
    )
    .filter(column => column.has(true))
}

// Returns the corner's first line of writing, with "?" for a shape that isn't a letter.
pub fn text_in(page: Picture, corner: Corner) -> Text {
  lines = lines_in(page, corner)
  rows = lines.first() else return ""
  dot = rows.size / 7
  known = font.lines().map(row => copy row)
  var text = "", from = 0
  is_inked = List.filled_by(rows[0].size, column => rows.any(row => row[column] == '#'))
  for run in is_inked.chunks_by(inked => inked) {
    to = from + run.size
    if run[0] {
      seen = shape(rows, from, to, dot)
      is_match =
        List.filled_by(alphabet.char_count(), at => shape(known, 6 * at, 6 * at + 5, 1) == seen)
      text.push_char(is_match.find(true).map(at => alphabet.char_list()[at]) else '?')
    } else if run.size > 5 * dot and 0 < from and to < is_inked.size {
      text.push(' ')
    }

    from = to
  }

  text
}

// In pixels. The bar is under its label.
pub fn scale_bar_length(page: Picture) -> Int { lines_in(page, :bottom_left)[1][0].count("#") }
