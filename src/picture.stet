// Square pictures, and their PPM files.
import codec

pub data Rgb { red: u8, green: u8, blue: u8 }

pub Rgb is Shown {
  fn text(self) -> Text { "#{codec.hex([@red, @green, @blue])}" }
}

pub Rgb is FromText {
  misfit = "must be written #rrggbb"

  fn read(text: Str) -> Rgb? {
    bytes = try codec.from_hex(try text.strip_prefix("#"))
    [red, green, blue] = bytes else return none
    Rgb { red, green, blue }
  }
}

pub const black = Rgb { red: 0, green: 0, blue: 0 }
pub const white = Rgb { red: 255, green: 255, blue: 255 }

// Returns the color that's this part of the way to the other. A part beyond 0 or 1 counts as 0
// or 1.
pub fn Rgb.mixed(self, other: Rgb, part: F64) -> Rgb {
  Rgb {
    red: mix(@red, other.red, part),
    green: mix(@green, other.green, part),
    blue: mix(@blue, other.blue, part),
  }
}

fn mix(from: u8, to: u8, part: F64) -> u8 {
  claim if part >= 1.0 { result == to }

  if part >= 1.0 { return to }
  u8((F64(from) + (F64(to) - F64(from)) * max(part, 0.0)).round().to_int_clamped(0, 255))
}

// A picture's width and height, in pixels.
pub type Side = Int where 1 <= it <= 4000

// The pixels are in rows, from the top left.
pub data Picture { side: Side, pixels: List<Rgb> } where pixels.size == side * side

pub fn Picture.fill(edit self, left: Int, top: Int, width: Int, height: Int, color: Rgb) {
  require 0 <= left and left + width <= @side

  for row in top..top + height {
    for column in left..left + width { @pixels[row * @side + column] = color }
  }
}

pub fn Picture.ppm(self) -> List<u8> {
  spec header = "P6\n{@side} {@side}\n255\n"
  claim result == header.bytes + @pixels.flat_map(pixel => [pixel.red, pixel.green, pixel.blue])

  var file = copy "P6\n{@side} {@side}\n255\n".bytes
  file.reserve(3 * @pixels.size)
  for pixel in @pixels { file.extend([pixel.red, pixel.green, pixel.blue]) }
  file
}

test "a PPM file is a header and three bytes for each pixel" {
  pixels: List<Rgb> = [
    Rgb { red: 1, green: 2, blue: 3 },
    black,
    black,
    Rgb { red: 7, green: 8, blue: 9 },
  ]
  expect Picture { side: 2, pixels }.ppm()
    == concat(["P6\n2 2\n255\n", [1, 2, 3, 0, 0, 0, 0, 0, 0, 7, 8, 9]])
}
