// The quiz's frames: the stage turns with a grain outlined, and then pauses on it.
import parallel
import ./dial
import ./microscope { Microscope, View }
import ./outline { Gap }
import ./picture { Picture, Rgb }
import ./quiz { Question }
import ./stage { Angle, PictureSide, Step }

pub type PauseFrames = Int where 1 <= it <= 600

pub data Shot {
  question: Size,  // Its position in the quiz.
  angle: Angle,
  view: View = :crossed,
  is_pause: Bool,
  frame_count: Int,
}

// The stage starts at 0°, and turns by one step from each shot to the next. With `has_plain`,
// each question begins with a whole turn in plain light.
pub fn shots(
  questions: [Question],
  step: Step,
  pause_frames: PauseFrames,
  has_plain: Bool,
) -> List<Shot> {
  // Each question has one pause, in their order, at the angle where its grain's size was checked.
  claim result.filter(shot => shot.is_pause).size == questions.size
  claim every question, shot in result.filter(shot => shot.is_pause) {
    shot.question == question
      and shot.angle == questions[question].pause
      and shot.frame_count == pause_frames
  }

  // No pause is in plain light, so no plain frame is dimmed or repeated.
  claim every shot in result {
    if shot.view is :plain { has_plain and not shot.is_pause and shot.frame_count == 1 }
  }

  var all = List<Shot>(), angle: Angle = 0
  for question, asked in questions {
    if has_plain { all.append(plain_turn(question, angle, step)) }

    for _ in 0..(asked.pause - angle).floor_mod(360) / step {
      all.push(Shot { question, angle, is_pause: false, frame_count: 1 })
      angle = stage.turned(angle, u16(step))
    }

    all.push(Shot { question, angle: asked.pause, is_pause: true, frame_count: pause_frames })
    angle = stage.turned(asked.pause, u16(step))
  }

  all
}

fn plain_turn(question: Size, from: Angle, step: Step) -> List<Shot> {
  List.filled_by(360 / step, number => Shot {
    question,
    angle: stage.turned(from, u16(number * step)),
    view: :plain,
    is_pause: false,
    frame_count: 1,
  })
}

// Some pixel of the grain is within the outline's reach of this one.
pub spec fn is_near(scope: Microscope, angle: Angle, grain: u32, pixel: Int) -> Bool {
  any gap: Gap {
    gap.is_in_reach(scope.side)
      and shows(scope, angle, grain, pixel - gap.down * scope.side - gap.right)
  }
}

// The pixel is above, below or beside one of the grain's.
pub spec fn touches(scope: Microscope, angle: Angle, grain: u32, pixel: Int) -> Bool {
  shows(scope, angle, grain, pixel - 1)
    or shows(scope, angle, grain, pixel + 1)
    or shows(scope, angle, grain, pixel - scope.side)
    or shows(scope, angle, grain, pixel + scope.side)
}

pub spec fn shows(scope: Microscope, angle: Angle, grain: u32, pixel: Int) -> Bool {
  0 <= pixel < scope.side * scope.side and scope.grain_at(angle, pixel) == grain
}

// The outline is outside the grain, so that it hides none of it. A pause also dims all the others.
pub fn draw(scope: Microscope, questions: [Question], shot: Shot) -> Picture {
  claim result.side == scope.side

  spec asked = questions[shot.question].grain

  // The grain that's asked about looks just as it does in that view's loop.
  claim if scope.frame(shot.angle, "Grain {shot.question + 1}", shot.view) returns view {
    every pixel in 0..scope.side * scope.side {
      if shows(scope, shot.angle, asked, pixel) { result.pixels[pixel] == view.pixels[pixel] }
    }
  }

  // The outline has no holes.
  claim every pixel in 0..scope.side * scope.side {
    if not shows(scope, shot.angle, asked, pixel) and touches(scope, shot.angle, asked, pixel) {
      result.pixels[pixel] == dial.highlight
    }
  }

  // Nothing else is outlined, a pause dims the other grains, and the caption counts from 1.
  claim if scope.frame(shot.angle, "Grain {shot.question + 1}", shot.view) returns view {
    every pixel in 0..scope.side * scope.side {
      if not is_near(scope, shot.angle, asked, pixel) {
        if shot.is_pause and scope.grain_at(shot.angle, pixel) is not none {
          is_dimmed(result.pixels[pixel], view.pixels[pixel])
        } else {
          result.pixels[pixel] == view.pixels[pixel]
        }
      }
    }
  }

  grain = questions[shot.question].grain
  unmarked = scope.frame(shot.angle, "Grain {shot.question + 1}", shot.view)
  shown = scope.grains_at(shot.angle)
  gaps = gaps_to(scope, shot.angle, grain, shown)
  pixels = parallel.filled_by(shown.size, pixel => {
    color = unmarked.pixels[pixel]
    if shown[pixel] == grain { return color }
    backdrop(color, shot.is_pause and shown[pixel] is not none, scope.side, gaps[pixel]?.squared())
  })

  prove every pixel in 0..shown.size {
    if not is_near(scope, shot.angle, grain, pixel) { gaps[pixel] is none }
  }

  prove every pixel in 0..shown.size {
    if not is_near(scope, shot.angle, grain, pixel) { shown[pixel] != grain }
  } by {
    spec zero = Gap { right: 0, down: 0 }
    prove zero.is_in_reach(scope.side)
    prove if shown[pixel] == grain {
      shows(scope, shot.angle, grain, pixel - zero.down * scope.side - zero.right)
    }
  }

  Picture { side: scope.side, pixels }
}

// This is `outline.gaps`, with its claims put in terms of what the microscope shows.
fn gaps_to(scope: Microscope, angle: Angle, grain: u32, shown: [u32?]) -> List<Gap?> {
  proved require shown.size == scope.side * scope.side
  proved require every pixel in 0..shown.size { shown[pixel] == scope.grain_at(angle, pixel) }

  claim result.size == shown.size
  claim every pixel in 0..shown.size {
    if result[pixel] is not none { is_near(scope, angle, grain, pixel) }
  }

  claim every pixel in 0..shown.size {
    if shown[pixel] != grain and touches(scope, angle, grain, pixel) {
      outline.is_within(result, pixel, 1)
    }
  }

  side = scope.side
  gaps = outline.gaps(shown, side, grain)
  prove every pixel in 0..shown.size {
    if shown[pixel] == grain { side <= pixel < shown.size - side }
  } by {
    stage.field_has_margin(side, pixel % side, pixel / side)
  }

  prove every pixel in 0..shown.size {
    if shown[pixel] != grain and touches(scope, angle, grain, pixel) {
      outline.is_within(gaps, pixel, 1)
    }
  } by {
    if shown[pixel] != grain {
      if shows(scope, angle, grain, pixel - 1) {
        outline.closes_in(shown, side, grain, gaps, pixel, 1, 0)
      }

      if shows(scope, angle, grain, pixel + 1) {
        outline.closes_in(shown, side, grain, gaps, pixel, -1, 0)
      }

      if shows(scope, angle, grain, pixel - side) {
        outline.closes_in(shown, side, grain, gaps, pixel, 0, 1)
      }

      if shows(scope, angle, grain, pixel + side) {
        outline.closes_in(shown, side, grain, gaps, pixel, 0, -1)
      }
    }
  }

  gaps
}

// Returns the color of a pixel that isn't in the grain.
fn backdrop(color: Rgb, dims: Bool, side: PictureSide, squared_gap: Int?) -> Rgb {
  claim if squared_gap is some(squared) and 0 <= squared <= 1 { result == dial.highlight }
  claim if squared_gap is none {
    if dims { is_dimmed(result, color) } else { result == color }
  }

  behind = if dims { dimmed(color) } else { color }
  outlined(behind, side, squared_gap else return behind)
}

fn dimmed(color: Rgb) -> Rgb {
  claim is_dimmed(result, color)

  color.mixed(picture.black, 0.55)
}

// Each primary is from 4 to 5 tenths of what it was, give or take a half for rounding.
pub spec fn is_dimmed(color: Rgb, was: Rgb) -> Bool {
  opaque
  4 * was.red - 5 <= 10 * color.red <= 5 * was.red + 5
    and 4 * was.green - 5 <= 10 * color.green <= 5 * was.green + 5
    and 4 * was.blue - 5 <= 10 * color.blue <= 5 * was.blue + 5
}

// The line has a black border, so that it shows against any color.
fn outlined(behind: Rgb, side: PictureSide, squared_gap: Int) -> Rgb {
  claim if 0 <= squared_gap <= 1 { result == dial.highlight }

  width = F64(max(side / 240, 1))
  gap = F64(squared_gap).sqrt()

  // Next to the grain, the yellow is at full strength, so nothing behind it shows.
  prove if 0 <= squared_gap <= 1 { width + 1.3 - gap >= 1.0 }
  behind.mixed(picture.black, width + 2.5 - gap).mixed(dial.highlight, width + 1.3 - gap)
}

// A crossed quiz frame's field of view also repeats after a quarter turn, with its outline and
// dimming.
pub proof fn repeats_every_quarter_turn(
  scope: Microscope,
  questions: [Question],
  shot: Shot,
  column: Int,
  row: Int,
) {
  require 0 <= column < scope.side, 0 <= row < scope.side, shot.question < questions.size
  require shot.view is :crossed

  spec side = scope.side
  spec later = Shot { ..shot, angle: stage.turned(shot.angle, 90) }
  spec pixel = row * side + column
  spec moved = column * side + side - 1 - row
  claim if draw(scope, questions, shot) returns before
      and draw(scope, questions, later) returns after {
    if stage.is_in_field(side, column, row) { after.pixels[moved] == before.pixels[pixel] }
  }

  stage.is_in_picture(side, column, row)
  stage.is_in_picture(side, side - 1 - row, column)
  microscope.repeats_every_quarter_turn(scope, shot.angle, "Grain {shot.question + 1}", column, row)
  marks_turn(scope, shot.angle, questions[shot.question].grain, column, row)
}

// In either view, a quarter turn takes each pixel's grain with it, and its gap from the outlined
// one.
proof fn marks_turn(scope: Microscope, angle: Angle, grain: u32, column: Int, row: Int) {
  require 0 <= column < scope.side, 0 <= row < scope.side

  spec side = scope.side
  spec later = stage.turned(angle, 90)
  spec pixel = row * side + column
  spec moved = column * side + side - 1 - row
  claim if stage.is_in_field(side, column, row)
      and scope.grains_at(angle) returns first
      and scope.grains_at(later) returns second
      and outline.gaps(first, side, grain) returns before
      and outline.gaps(second, side, grain) returns after {
    second[moved] == first[pixel] and after[moved]?.squared() == before[pixel]?.squared()
  }

  stage.field_has_margin(side, column, row)
  microscope.grains_turn(scope, angle, column, row)
  if stage.is_in_field(side, column, row)
      and scope.grains_at(angle) returns first
      and scope.grains_at(later) returns second {
    prove every y in 0..side {
      every x in 0..side { outline.is_turned_at(first, second, side, x, y) }
    } by {
      microscope.grains_turn(scope, angle, x, y)
    }

    outline.gaps_turn(first, second, side, grain, column, row)
  }
}

// In a crossed quiz frame too, a mineral that doesn't split light is pure black. The one exception
// is where the outline of another grain may lie over it.
pub proof fn stays_black(scope: Microscope, questions: [Question], shot: Shot, pixel: Int) {
  require 0 <= pixel < scope.side * scope.side, shot.question < questions.size
  require shot.view is :crossed

  spec asked = questions[shot.question].grain
  claim if draw(scope, questions, shot) returns frame
      and scope.mineral_at(shot.angle, pixel) returns some(mineral) {
    if scope.slice.minerals[mineral].birefringence == 0.0
        and (shows(scope, shot.angle, asked, pixel)
          or not is_near(scope, shot.angle, asked, pixel)) {
      frame.pixels[pixel] == picture.black
    }
  }

  microscope.stays_black(scope, shot.angle, "Grain {shot.question + 1}", pixel)
}

// A plain quiz frame's field of view repeats after a half turn, with its outline. The proof goes by
// way of the frame that's halfway between the two, which every plain turn also has.
pub proof fn plain_repeats_every_half_turn(
  scope: Microscope,
  questions: [Question],
  shot: Shot,
  column: Int,
  row: Int,
) {
  require 0 <= column < scope.side, 0 <= row < scope.side, shot.question < questions.size
  require shot.view is :plain

  spec side = scope.side
  spec halfway = Shot { ..shot, angle: stage.turned(shot.angle, 90) }
  spec later = Shot { ..shot, angle: stage.turned(shot.angle, 180) }
  spec pixel = row * side + column
  spec moved = (side - 1 - row) * side + (side - 1 - column)
  claim if draw(scope, questions, shot) returns before
      and draw(scope, questions, halfway) returns _
      and draw(scope, questions, later) returns after {
    if stage.is_in_field(side, column, row) { after.pixels[moved] == before.pixels[pixel] }
  }

  stage.is_in_picture(side, column, row)
  stage.is_in_picture(side, side - 1 - row, column)
  prove stage.turned(halfway.angle, 90) == later.angle
  prove stage.is_in_field(side, side - 1 - row, column) == stage.is_in_field(side, column, row)
  microscope.plain_repeats_every_half_turn(
    scope,
    shot.angle,
    "Grain {shot.question + 1}",
    column,
    row,
  )
  marks_turn(scope, shot.angle, questions[shot.question].grain, column, row)
  marks_turn(scope, halfway.angle, questions[shot.question].grain, side - 1 - row, column)
}

// In a plain quiz frame, an opaque mineral is pure black, with the same exception for an outline.
pub proof fn opaque_stays_black(scope: Microscope, questions: [Question], shot: Shot, pixel: Int) {
  require 0 <= pixel < scope.side * scope.side, shot.question < questions.size
  require shot.view is :plain

  spec asked = questions[shot.question].grain
  claim if draw(scope, questions, shot) returns frame
      and scope.mineral_at(shot.angle, pixel) returns some(index) {
    spec mineral = scope.slice.minerals[index]
    if mineral.color == picture.black
        and mineral.color_across == picture.black
        and (shows(scope, shot.angle, asked, pixel)
          or not is_near(scope, shot.angle, asked, pixel)) {
      frame.pixels[pixel] == picture.black
    }
  }

  microscope.opaque_stays_black(scope, shot.angle, "Grain {shot.question + 1}", pixel)
}
