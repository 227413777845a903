// The turntable's geometry: which cell of the slice is under each pixel, at each angle.
//
// Positions here are in half pixels from the picture's middle, which is also the size of a cell.
// Whole quarter turns only swap and negate them, so they lose nothing to rounding.
import vectors { vec2 }
import ./crystal { Point }
import ./growth { GridSide }

// How far the stage has turned clockwise, in degrees.
pub type Angle = Int where 0 <= it < 360

pub type PictureSide = Int where 200 <= it <= 2160

// The degrees from one frame to the next. It divides 90, so that each quarter has the same frames.
pub type Step = Int
  where 1 <= it <= 30 and 90 % it == 0, "has to be 1, 2, 3, 5, 6, 9, 10, 15, 18 or 30"

pub fn turned(angle: Angle, degrees: u16) -> Angle { (angle + degrees) % 360 }

// The round field of view is this many millimeters of rock across, at any picture size.
pub const field_mm = 4

// In pixels. It leaves room around the field for the dial.
pub fn field_width(side: PictureSide) -> Int { side * 9 / 10 }

// The slice is two cells wider all round than the field, so that rounding never looks past it.
pub fn grid_side(side: PictureSide) -> GridSide { 2 * field_width(side) + 4 }

pub fn cells_per_mm(side: PictureSide) -> F64 { F64(2 * field_width(side)) / F64(field_mm) }

// Returns the position of a column's or a row's middle.
pub fn centered(side: PictureSide, line: Int) -> Int { 2 * line + 1 - side }

pub fn is_in_field(side: PictureSide, column: Int, row: Int) -> Bool {
  (x, y) = (centered(side, column), centered(side, row))
  x * x + y * y <= field_width(side) * field_width(side)
}

// The dial keeps the field about a twentieth of the picture from each of its sides.
pub proof fn field_has_margin(side: PictureSide, column: Int, row: Int) {
  require 0 <= column < side, 0 <= row < side

  spec margin = side / 20 - 1
  claim if is_in_field(side, column, row) {
    margin <= column < side - margin and margin <= row < side - margin
  }

  spec x = centered(side, column)
  spec y = centered(side, row)
  prove x * x >= 0 and y * y >= 0
}

// A column and a row make one of the picture's pixels, and can be worked out from it again.
pub proof fn pixel_index_round_trips(side: PictureSide, column: Int, row: Int) {
  require 0 <= column < side, 0 <= row < side

  spec pixel = row * side + column
  claim 0 <= pixel < side * side and pixel % side == column and pixel / side == row
}

// Returns the index of the cell that a pixel shows, or none if the pixel is outside the field.
pub fn cell_under(side: PictureSide, angle: Angle, column: Int, row: Int) -> Int? {
  if not is_in_field(side, column, row) { return none }
  (x, y) = (centered(side, column), centered(side, row))
  (back_x, back_y) = match angle / 90 {
    0 => (x, y)
    1 => (y, -x)
    2 => (-x, -y)
    else => (-y, x)
  }

  cell_turned_back(grid_side(side), angle % 90, back_x, back_y)
}

// Returns the column and row at which a point of the slice is seen.
pub fn pixel_over(side: PictureSide, angle: Angle, point: Point) -> (Int, Int) {
  middle = F64(grid_side(side)) / 2.0
  offset = point - vec2(middle, middle)
  seen =
    crystal.unit_vector(angle).scale(offset.x) + crystal.unit_vector(angle + 90).scale(offset.y)
  (line_at(side, seen.x), line_at(side, seen.y))
}

fn line_at(side: PictureSide, position: F64) -> Int {
  ((position + F64(side)) / 2.0).floor().to_int() else panic("a point of the slice is finite")
}

fn cell_turned_back(grid: GridSide, degrees: Int, x: Int, y: Int) -> Int {
  (sine, cosine) = (sines[degrees], sines[90 - degrees])
  column = ((cosine * x + sine * y) >> fraction_bits) + grid / 2
  row = ((cosine * y - sine * x) >> fraction_bits) + grid / 2
  row * grid + column
}

const fraction_bits = 24

const sines: List<Int> = List.filled_by(
  91,
  degrees => (crystal.unit_vector(degrees).y * F64(1 << fraction_bits)).round().to_int()
    else panic("a sine is finite"),
)

test "the stage turns clockwise" {
  // The pixel that's 50 to the right of the middle goes down, then left and then up.
  start = cell_under(201, 0, 150, 100)
  expect start == 182 * 364 + 282
  expect cell_under(201, 90, 100, 150) == start
  expect cell_under(201, 180, 50, 100) == start
  expect cell_under(201, 270, 100, 50) == start
}

test "a pixel shows the cell that ordinary trigonometry puts there" (
  side: PictureSide,
  angle: Angle,
  across: u16,
  down: u16,
) {
  (column, row) = (Int(across) * 37 % side, Int(down) * 41 % side)
  cell = cell_under(side, angle, column, row) else return
  (x, y) = (F64(centered(side, column)), F64(centered(side, row)))
  heading = y.atan2(x) - F64(angle).to_radians()
  middle = F64(grid_side(side)) / 2.0
  center = growth.cell_center(grid_side(side), cell)
  expect center.x.is_near(middle + x.hypot(y) * heading.cos(), 0.501)
  expect center.y.is_near(middle + x.hypot(y) * heading.sin(), 0.501)
  expect pixel_over(side, angle, center) == (column, row)
}
