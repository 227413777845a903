// What's seen of a slice, at each angle of the stage.
part proofs/microscope

import parallel
import random
import ./dial
import ./growth
import ./light { Level, Thickness }
import ./minerals { Mineral }
import ./picture { Picture, Rgb }
import ./slice { Cell, Grain, Slice }
import ./stage { Angle, PictureSide }

pub type Microscope { pub readonly side: PictureSide, pub readonly slice: Slice }

// In plain light, the upper filter is out.
pub type View = crossed | plain

// Grows a rock, and puts a slice of it on the stage.
pub fn prepare(
  edit rng: random.Rng,
  minerals: [Mineral],
  side: PictureSide,
  thickness: Thickness,
) -> Microscope {
  claim result.side == side and result.slice.thickness == thickness
  claim identical(result.slice.minerals, minerals)

  rock = growth.grow(edit rng, minerals, stage.grid_side(side), stage.cells_per_mm(side))
  Microscope { side, slice: slice.cut(edit rng, minerals, rock, thickness) }
}

// Returns none outside the field of view. A pixel inside it shows just one grain, never a blend.
pub fn Microscope.cell_at(self, angle: Angle, pixel: Int) -> Cell? {
  index = try stage.cell_under(@side, angle, pixel % @side, pixel / @side)
  @slice.cells[index] else panic("the slice is wider than the field of view")
}

pub fn Microscope.grain_at(self, angle: Angle, pixel: Int) -> u32? { @cell_at(angle, pixel)?.grain }

// Returns the grain that each pixel shows, in rows.
pub fn Microscope.grains_at(self, angle: Angle) -> List<u32?> {
  claim result.size == @side * @side
  claim every pixel in 0..result.size { result[pixel] == @grain_at(angle, pixel) }

  parallel.filled_by(@side * @side, pixel => @grain_at(angle, pixel))
}

pub fn Microscope.mineral_at(self, angle: Angle, pixel: Int) -> Size? {
  // The rules about a mineral's pixels leave out no part of the field.
  claim (result is not none) == stage.is_in_field(@side, pixel % @side, pixel / @side)

  @slice.grains[try @grain_at(angle, pixel)].mineral
}

pub fn Microscope.frame(self, angle: Angle, caption: Str = "", view: View = :crossed) -> Picture {
  claim result.side == @side
  claim every pixel in 0..@side * @side {
    @color_at(angle, pixel, view) returns _
      and if @color_at(angle, pixel, view) is some(color) { result.pixels[pixel] == color }
  }

  var pixels = dial.draw(@side, angle, caption).pixels
  pixels.parallel_each((pixel, edit color) => {
    if @color_at(angle, pixel, view) is some(seen) { color = seen }
  })

  Picture { side: @side, pixels }
}

fn Microscope.color_at(self, angle: Angle, pixel: Int, view: View) -> Rgb? {
  cell = try @cell_at(angle, pixel)
  grain = @slice.grains[cell.grain]
  match view {
    :crossed => crossed_color(grain, cell, angle)
    :plain => plain_color(@slice.minerals[grain.mineral], grain, cell.clarity, angle)
  }
}

fn crossed_color(grain: Grain, cell: Cell, angle: Angle) -> Rgb {
  host = light.brightness(grain.host_direction + angle)
  twin = light.brightness(grain.twin_direction + angle)
  mixed: Level = (host * (255 - Int(cell.twin_part)) + twin * cell.twin_part) / 255
  grain.tint.at(mixed * cell.clarity / 255)
}

fn plain_color(mineral: Mineral, grain: Grain, clarity: u8, angle: Angle) -> Rgb {
  tint = light.plain_tint(mineral.color, mineral.color_across, grain.cut, grain.direction + angle)
  tint.at(light.full * Int(clarity) / 255)
}
