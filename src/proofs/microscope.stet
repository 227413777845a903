// Why each view repeats as the stage turns, why black minerals stay black, and why the two views
// agree.
part of microscope

// A quarter turn later, the crossed field of view is the same picture turned by a quarter, pixel
// for pixel. That includes the turn from the end of the loop to its start.
pub proof fn repeats_every_quarter_turn(
  scope: Microscope,
  angle: Angle,
  caption: Str,
  column: Int,
  row: Int,
) {
  require 0 <= column < scope.side, 0 <= row < scope.side

  spec side = scope.side
  spec later = stage.turned(angle, 90)
  spec pixel = row * side + column
  spec moved = column * side + (side - 1 - row)
  claim if scope.frame(angle, caption) returns before
      and scope.frame(later, caption) returns after {
    if stage.is_in_field(side, column, row) { after.pixels[moved] == before.pixels[pixel] }
  }

  stage.pixel_index_round_trips(side, column, row)
  stage.pixel_index_round_trips(side, side - 1 - row, column)
  prove stage.cell_under(side, later, side - 1 - row, column)
    == stage.cell_under(side, angle, column, row)
  prove every direction in -1000..1000 {
    light.brightness(direction + later) == light.brightness(direction + angle)
  }

  if scope.color_at(angle, pixel, :crossed) returns first
      and scope.color_at(later, moved, :crossed) returns second {
    prove second == first
    prove if stage.is_in_field(side, column, row) { first is not none }
  }
}

// In plain light, it takes a half turn for the field of view to repeat, pixel for pixel.
pub proof fn plain_repeats_every_half_turn(
  scope: Microscope,
  angle: Angle,
  caption: Str,
  column: Int,
  row: Int,
) {
  require 0 <= column < scope.side, 0 <= row < scope.side

  spec side = scope.side
  spec later = stage.turned(angle, 180)
  spec pixel = row * side + column
  spec moved = (side - 1 - row) * side + (side - 1 - column)
  claim if scope.frame(angle, caption, :plain) returns before
      and scope.frame(later, caption, :plain) returns after {
    if stage.is_in_field(side, column, row) { after.pixels[moved] == before.pixels[pixel] }
  }

  stage.pixel_index_round_trips(side, column, row)
  stage.pixel_index_round_trips(side, side - 1 - column, side - 1 - row)
  prove stage.cell_under(side, later, side - 1 - column, side - 1 - row)
    == stage.cell_under(side, angle, column, row)
  if scope.color_at(angle, pixel, :plain) returns first
      and scope.color_at(later, moved, :plain) returns second {
    prove second == first
  }
}

// A quarter turn takes each pixel's grain with it.
pub proof fn grains_turn(scope: Microscope, angle: Angle, column: Int, row: Int) {
  require 0 <= column < scope.side, 0 <= row < scope.side

  spec side = scope.side
  spec later = stage.turned(angle, 90)
  claim if scope.grains_at(angle) returns before and scope.grains_at(later) returns after {
    after[column * side + side - 1 - row] == before[row * side + column]
  }

  stage.pixel_index_round_trips(side, column, row)
  stage.pixel_index_round_trips(side, side - 1 - row, column)
  prove stage.cell_under(side, later, side - 1 - row, column)
    == stage.cell_under(side, angle, column, row)
}

// Between crossed filters, every pixel of a mineral that doesn't split light is pure black.
pub proof fn stays_black(scope: Microscope, angle: Angle, caption: Str, pixel: Int) {
  require 0 <= pixel < scope.side * scope.side

  claim if scope.frame(angle, caption) returns frame
      and scope.mineral_at(angle, pixel) returns some(mineral) {
    if scope.slice.minerals[mineral].birefringence == 0.0 { frame.pixels[pixel] == picture.black }
  }
}

// In plain light, every pixel of an opaque mineral is pure black, at every angle.
pub proof fn opaque_stays_black(scope: Microscope, angle: Angle, caption: Str, pixel: Int) {
  require 0 <= pixel < scope.side * scope.side

  claim if scope.frame(angle, caption, :plain) returns frame
      and scope.mineral_at(angle, pixel) returns some(index) {
    spec mineral = scope.slice.minerals[index]
    if mineral.color == picture.black and mineral.color_across == picture.black {
      frame.pixels[pixel] == picture.black
    }
  }
}

// At any angle, both views take a pixel's color from the same place in the same grain.
pub proof fn views_show_the_same_grain(scope: Microscope, angle: Angle, caption: Str, pixel: Int) {
  require 0 <= pixel < scope.side * scope.side

  claim if scope.frame(angle, caption, :crossed) returns crossed
      and scope.frame(angle, caption, :plain) returns plain
      and scope.cell_at(angle, pixel) returns some(cell)
      and scope.mineral_at(angle, pixel) returns some(mineral) {
    spec grain = scope.slice.grains[cell.grain]
    crossed.pixels[pixel] == crossed_color(grain, cell, angle)
      and plain.pixels[pixel]
        == plain_color(scope.slice.minerals[mineral], grain, cell.clarity, angle)
  }
}
