// Writes captions on a picture, in a font of 5 by 7 dots that has just the characters they need.
import ./picture { Picture, Rgb }

pub const height = 7
const advance = 6

// Each row is five bits, with the leftmost dot first.
fn glyph(char: Char) -> [u8; 7] {
  match char {
    '0' => [0x0e, 0x11, 0x11, 0x11, 0x11, 0x11, 0x0e]
    '1' => [0x04, 0x0c, 0x04, 0x04, 0x04, 0x04, 0x0e]
    '2' => [0x0e, 0x11, 0x01, 0x02, 0x04, 0x08, 0x1f]
    '3' => [0x1e, 0x01, 0x01, 0x0e, 0x01, 0x01, 0x1e]
    '4' => [0x02, 0x06, 0x0a, 0x12, 0x1f, 0x02, 0x02]
    '5' => [0x1f, 0x10, 0x1e, 0x01, 0x01, 0x11, 0x0e]
    '6' => [0x06, 0x08, 0x10, 0x1e, 0x11, 0x11, 0x0e]
    '7' => [0x1f, 0x01, 0x02, 0x04, 0x08, 0x08, 0x08]
    '8' => [0x0e, 0x11, 0x11, 0x0e, 0x11, 0x11, 0x0e]
    '9' => [0x0e, 0x11, 0x11, 0x0f, 0x01, 0x02, 0x0c]
    'G' => [0x0e, 0x11, 0x10, 0x17, 0x11, 0x11, 0x0f]
    'a' => [0x00, 0x00, 0x0e, 0x01, 0x0f, 0x11, 0x0f]
    'i' => [0x04, 0x00, 0x0c, 0x04, 0x04, 0x04, 0x0e]
    'm' => [0x00, 0x00, 0x1a, 0x15, 0x15, 0x15, 0x15]
    'n' => [0x00, 0x00, 0x16, 0x19, 0x11, 0x11, 0x11]
    'r' => [0x00, 0x00, 0x16, 0x19, 0x10, 0x10, 0x10]
    '°' => [0x0c, 0x12, 0x12, 0x0c, 0x00, 0x00, 0x00]
    ' ' => [0; 7]
    else => panic("a caption only uses the font's characters")
  }
}

// In dots.
pub fn width(text: Str) -> Int { text.char_count() * advance }

// Each dot is a square that's `dot` pixels wide.
pub fn write(edit page: Picture, text: Str, left: Int, top: Int, dot: Int, color: Rgb) {
  for position, char in text.char_list() {
    for row, bits in glyph(char) {
      for column in 0..5 {
        if ((bits >> (4 - column)) & 1) == 0 { continue }
        page.fill(left + (position * advance + column) * dot, top + row * dot, dot, dot, color)
      }
    }
  }
}

test "a caption reads from left to right" {
  var page = Picture { side: 12, pixels: List.filled(144, picture.black) }
  write(edit page, "17", 0, 1, 1, Rgb { red: 1, green: 1, blue: 1 })
  rows = page.pixels.chunks(12)
    .map(row => row.map(pixel => if pixel.red == 1 { "#" } else { "." }).join(""))
  expect rows[..9].join("\n") == """
    ............
    ..#...#####.
    .##.......#.
    ..#......#..
    ..#.....#...
    ..#....#....
    ..#....#....
    .###...#....
    ............
    """
}
