// Reads a picture as a person would, with none of the code that drew it.
import ./picture { Picture }

const alphabet = "0123456789Gaimnr°"

const font = """
  .###. ..#.. .###. ####. ...#. ##### ..##. ##### .###. .###. .###. ..... ..#.. ..... ..... ..... .##..
  #...# .##.. #...# ....# ..##. #.... .#... ....# #...# #...# #...# ..... ..... ..... ..... ..... #..#.
  #...# ..#.. ....# ....# .#.#. ####. #.... ...#. #...# #...# #.... .###. .##.. ##.#. #.##. #.##. #..#.
  #...# ..#.. ...#. .###. #..#. ....# ####. ..#.. .###. .#### #.### ....# ..#.. #.#.# ##..# ##..# .##..
  #...# ..#.. ..#.. ....# ##### ....# #...# .#... #...# ....# #...# .#### ..#.. #.#.# #...# #.... .....
  #...# ..#.. .#... ....# ...#. #...# #...# .#... #...# ...#. #...# #...# ..#.. #.#.# #...# #.... .....
  .###. .###. ##### ####. ...#. .###. .###. .#... .###. .##.. .#### .#### .###. #.#.# #...# #.... .....
  """

pub type Corner = top_left | top_right | bottom_left

// Returns each line of marks that's in the corner beyond the dial, as rows of "#" and ".".
fn lines_in(page: Picture, corner: Corner) -> List<List<Text>> {
  half = page.side / 2
  left = if corner is :top_right { half } else { 0 }
  top = if corner is :bottom_left { half } else { 0 }
  rows = List.filled_by(half, down => {
    List
      .filled_by(half, right => if is_mark(page, left + right, top + down) { "#" } else { "." })
      .join("")
  })

  rows.split_where(row => not row.has('#')).filter(line => line.size > 0).map(line => copy line)
}

fn is_mark(page: Picture, column: Int, row: Int) -> Bool {
  middle = F64(page.side - 1) / 2.0
  (F64(column) - middle).hypot(F64(row) - middle) > 0.49 * F64(page.side) + 1.0
    and page.pixels[row * page.side + column] != page.pixels[0]
}

// Returns a letter's columns of dots, without the blank ones.
fn shape(rows: [Text], from: Int, to: Int, dot: Int) -> List<List<Bool>> {
  List
    .filled_by(
      (to - from) / dot,
      column => List.filled_by(7, row => rows[row * dot][from + column * dot] == '#'),
    )
    .filter(column => column.has(true))
}

// Returns the corner's first line of writing, with "?" for a shape that isn't a letter.
pub fn text_in(page: Picture, corner: Corner) -> Text {
  lines = lines_in(page, corner)
  rows = lines.first() else return ""
  dot = rows.size / 7
  known = font.lines().map(row => copy row)
  var text = "", from = 0
  is_inked = List.filled_by(rows[0].size, column => rows.any(row => row[column] == '#'))
  for run in is_inked.chunks_by(inked => inked) {
    to = from + run.size
    if run[0] {
      seen = shape(rows, from, to, dot)
      is_match =
        List.filled_by(alphabet.char_count(), at => shape(known, 6 * at, 6 * at + 5, 1) == seen)
      text.push_char(is_match.find(true).map(at => alphabet.char_list()[at]) else '?')
    } else if run.size > 5 * dot and 0 < from and to < is_inked.size {
      text.push(' ')
    }

    from = to
  }

  text
}

// In pixels. The bar is under its label.
pub fn scale_bar_length(page: Picture) -> Int { lines_in(page, :bottom_left)[1][0].count("#") }
