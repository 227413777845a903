// Why a marked frame still repeats as the stage turns, and its black minerals stay black.
part of marking

// A crossed quiz frame's field of view also repeats after a quarter turn, with its outline and
// dimming.
pub proof fn repeats_every_quarter_turn(
  scope: Microscope,
  questions: [Question],
  shot: Shot,
  column: Int,
  row: Int,
) {
  require 0 <= column < scope.side, 0 <= row < scope.side, shot.question < questions.size
  require shot.view is :crossed

  spec side = scope.side
  spec later = Shot { ..shot, angle: stage.turned(shot.angle, 90) }
  spec pixel = row * side + column
  spec moved = column * side + side - 1 - row
  claim if draw(scope, questions, shot) returns before
      and draw(scope, questions, later) returns after {
    if stage.is_in_field(side, column, row) { after.pixels[moved] == before.pixels[pixel] }
  }

  stage.pixel_index_round_trips(side, column, row)
  stage.pixel_index_round_trips(side, side - 1 - row, column)
  microscope.repeats_every_quarter_turn(scope, shot.angle, "Grain {shot.question + 1}", column, row)
  marks_turn(scope, shot.angle, questions[shot.question].grain, column, row)
}

// A plain quiz frame's field of view repeats after a half turn, with its outline. The proof goes by
// way of the frame that's halfway between the two, which every plain turn also has.
pub proof fn plain_repeats_every_half_turn(
  scope: Microscope,
  questions: [Question],
  shot: Shot,
  column: Int,
  row: Int,
) {
  require 0 <= column < scope.side, 0 <= row < scope.side, shot.question < questions.size
  require shot.view is :plain

  spec side = scope.side
  spec halfway = Shot { ..shot, angle: stage.turned(shot.angle, 90) }
  spec later = Shot { ..shot, angle: stage.turned(shot.angle, 180) }
  spec pixel = row * side + column
  spec moved = (side - 1 - row) * side + (side - 1 - column)
  claim if draw(scope, questions, shot) returns before
      and draw(scope, questions, halfway) returns _
      and draw(scope, questions, later) returns after {
    if stage.is_in_field(side, column, row) { after.pixels[moved] == before.pixels[pixel] }
  }

  stage.pixel_index_round_trips(side, column, row)
  stage.pixel_index_round_trips(side, side - 1 - row, column)
  prove stage.turned(halfway.angle, 90) == later.angle
  prove stage.is_in_field(side, side - 1 - row, column) == stage.is_in_field(side, column, row)
  microscope.plain_repeats_every_half_turn(
    scope,
    shot.angle,
    "Grain {shot.question + 1}",
    column,
    row,
  )
  marks_turn(scope, shot.angle, questions[shot.question].grain, column, row)
  marks_turn(scope, halfway.angle, questions[shot.question].grain, side - 1 - row, column)
}

// In either view, a quarter turn takes each pixel's grain with it, and its gap from the outlined
// one.
proof fn marks_turn(scope: Microscope, angle: Angle, grain: u32, column: Int, row: Int) {
  require 0 <= column < scope.side, 0 <= row < scope.side

  spec side = scope.side
  spec later = stage.turned(angle, 90)
  spec pixel = row * side + column
  spec moved = column * side + side - 1 - row
  claim if stage.is_in_field(side, column, row)
      and scope.grains_at(angle) returns first
      and scope.grains_at(later) returns second
      and outline.gaps(first, side, grain) returns before
      and outline.gaps(second, side, grain) returns after {
    second[moved] == first[pixel] and after[moved]?.squared() == before[pixel]?.squared()
  }

  stage.field_has_margin(side, column, row)
  microscope.grains_turn(scope, angle, column, row)
  if stage.is_in_field(side, column, row)
      and scope.grains_at(angle) returns first
      and scope.grains_at(later) returns second {
    prove every y in 0..side {
      every x in 0..side { outline.is_turned_at(first, second, side, x, y) }
    } by {
      microscope.grains_turn(scope, angle, x, y)
    }

    outline.gaps_turn(first, second, side, grain, column, row)
  }
}

// In a crossed quiz frame too, a mineral that doesn't split light is pure black. The one exception
// is where the outline of another grain may lie over it.
pub proof fn stays_black(scope: Microscope, questions: [Question], shot: Shot, pixel: Int) {
  require 0 <= pixel < scope.side * scope.side, shot.question < questions.size
  require shot.view is :crossed

  spec asked = questions[shot.question].grain
  claim if draw(scope, questions, shot) returns frame
      and scope.mineral_at(shot.angle, pixel) returns some(mineral) {
    if scope.slice.minerals[mineral].birefringence == 0.0
        and (shows(scope, shot.angle, asked, pixel)
          or not is_near(scope, shot.angle, asked, pixel)) {
      frame.pixels[pixel] == picture.black
    }
  }

  microscope.stays_black(scope, shot.angle, "Grain {shot.question + 1}", pixel)
}

// In a plain quiz frame, an opaque mineral is pure black, with the same exception for an outline.
pub proof fn opaque_stays_black(scope: Microscope, questions: [Question], shot: Shot, pixel: Int) {
  require 0 <= pixel < scope.side * scope.side, shot.question < questions.size
  require shot.view is :plain

  spec asked = questions[shot.question].grain
  claim if draw(scope, questions, shot) returns frame
      and scope.mineral_at(shot.angle, pixel) returns some(index) {
    spec mineral = scope.slice.minerals[index]
    if mineral.color == picture.black
        and mineral.color_across == picture.black
        and (shows(scope, shot.angle, asked, pixel)
          or not is_near(scope, shot.angle, asked, pixel)) {
      frame.pixels[pixel] == picture.black
    }
  }

  microscope.opaque_stays_black(scope, shot.angle, "Grain {shot.question + 1}", pixel)
}
